import keys
import server/scenarios
import ./scenes {
  Team, a, b, emergency_policy, enter, inflow_policy, lake_table, low_fullness, low_rank,
  policy_with, with_lakes, with_policy,
}

with scenarios
with Keys, keys.KeyChecks = scenes.test_keys()

test "a drought comes at once, and goes after a recovery" {
  with_policy(team => {
    expect team.report().json_at("recommendation") == "null"
    team.fill("2027-02-01", "2027-02-09", 500)
    team.fill("2027-02-10", "2027-02-10", 199)
    team.fill("2027-02-11", "2027-02-19", 549)
    team.fill("2027-02-20", "2027-02-24", 550)
    expect team.stage("2027-02-09") == "normal" and team.stage("2027-02-10") == "emergency"
    expect team.stage("2027-02-14") == "emergency" and team.stage("2027-02-15") == "warning"
    expect team.report("2027-02-19").text_at("recommendation.triggers.0.status") == "within_margin"

    nearly = team.report("2027-02-23")
    expect nearly.text_at("recommendation.since") == "2027-02-15"
    expect nearly.int_at("recommendation.recovery_days_counted") == 4
    expect team.stage() == "normal"
  })
}

test "a missing level or inflow holds the stage until it's entered" {
  with_policy(team => {
    team.fill("2027-02-10", "2027-02-10", 400)
    for missing in [`"level_mm":null`, `"inflow_m3":null`, `"level_mm":null,"inflow_m3":null`] {
      team.fill("2027-02-11", "2027-02-17", 900)
      expect team.stage() == "normal"
      expect enter(team.operator, 2, `{"day":"2027-02-13",` + missing + "}").status() == 204
      expect team.stage() == "warning"
      expect team.report().int_at("recommendation.recovery_days_counted") == 4
    }

    // Nor do days that nobody has entered anything for complete the recovery.
    expect team.stage("2027-03-01") == "warning"
  })
}

test "a broken gauge on a pond doesn't hide an empty lake" {
  with_policy(team => {
    pond = scenes.simple_table.replace("11500", "115")
    team.set_table(2, "1900-01-01", pond)
    expect enter(team.operator, 1, `{"day":"2027-03-01","level_mm":100}`).status() == 204
    expect team.stage() == "emergency"
  })
}

test "a report lists only the triggers for its own month" {
  scenes.with_zone(team => {
    policy = `{"recovery_days":5,"triggers":[{"stage":"watch","measure":"fullness","below":60,"months":[3]},{"stage":"watch","measure":"fullness","below":30}]}`
    team.set_policy(policy)
    team.fill("2027-02-28", "2027-03-01", 500)
    expect team.report("2027-02-28").json_at("recommendation.triggers")
      == `[{"stage":"watch","measure":"fullness","below":30.00,"status":"clear"}]`
    expect team.report().text_at("recommendation.triggers.0.status") == "crossed"
  })
}

// ## Percentile triggers

test "a young zone eases once it has refilled" {
  with_lakes([a], emergency_policy, team => {
    team.gauge(a, 50, "2025-06-01")
    team.gauge(a, 80, "2025-06-02", "2025-06-04")
    expect team.outcome("2025-06-03") == (:watch, 2, :waiting)
    expect team.outcome("2025-06-04") == (:normal, 0, :waiting)
  })
}

test "once a percentile has had a value, a gap in an earlier year holds the stage" {
  with_lakes([a], emergency_policy, team => {
    team.gauge(a, 90, "2023-06-01")
    team.gauge(a, 90, "2024-06-01", "2024-06-04")
    team.gauge(a, 70, "2025-06-01", "2025-06-04")
    expect team.outcome("2025-06-01") == (:emergency, 0, :crossed)
    expect team.outcome("2025-06-04") == (:emergency, 0, :unknown)
  })
}

test "the wait goes by the records as they've been corrected" {
  with_lakes([a], emergency_policy, team => {
    for day in ["2023-06-01", "2024-06-01"] { team.gauge(a, 90, day) }
    team.gauge(a, 70, "2025-06-01")
    team.confirm("2025-06-01", :emergency)
    team.gauge(a, 70, "2025-06-02", "2025-06-03")
    expect enter(team.operator, 1, `{"day":"2023-06-01","level_mm":null}`).status() == 204
    expect team.outcome("2025-06-02") == (:emergency, 2, :waiting)
    expect team.outcome("2025-06-03") == (:normal, 0, :waiting)
  })
}

test "a zone whose triggers are all waiting isn't called normal" {
  with_lakes([a], policy_with([low_rank(:emergency)]), team => {
    team.gauge(a, 0, "2025-06-01", "2025-06-04")
    expect team.report().json_at("recommendation") == "null"
    refusal = team.try_to_confirm("2025-06-04", :normal)
    expect refusal.status() == 409 and refusal.text_at("code") == "not_recommended"
  })
}

test "a day whose triggers are all waiting doesn't count toward a recovery" {
  with_lakes([a], emergency_policy, team => {
    team.gauge(a, 50, "2025-06-01")
    team.confirm("2025-06-01", :watch)
    team.set_policy(policy_with([low_rank(:emergency)]))
    team.gauge(a, 80, "2025-06-02", "2025-06-04")
    expect team.outcome("2025-06-04") == (:watch, 0, :waiting)
  })
}

test "a trigger for another month is nothing to go by" {
  in_may = `{"stage":"emergency","measure":"fullness","below":60,"months":[5]}`
  with_lakes([a], policy_with([low_rank(:emergency), in_may]), team => {
    team.gauge(a, 80, "2025-05-30", "2025-06-04")
    expect team.stage("2025-05-31") == "normal"
    expect team.report("2025-06-01").json_at("recommendation") == "null"

    team.gauge(a, 50, "2025-05-30")
    expect team.outcome("2025-05-31") == (:emergency, 1, :waiting)
    expect team.outcome("2025-06-04") == (:emergency, 0, :waiting)
  })
}

test "a brim-full reservoir stays normal after a survey finds less capacity" {
  with_lakes([a], emergency_policy, team => {
    for day in ["2023-06-01", "2024-06-01", "2025-06-01"] { team.gauge(a, 100, day) }
    surveyed = lake_table.replace("1200000", "1198800")
    team.set_table(a, "2025-01-01", surveyed)
    expect team.report().json_at("totals.fullness_percent") == "100.00"
    expect team.report().json_at("storage_rank.percentile") == "0.00"
    expect team.outcome("2025-06-01") == (:normal, 0, :clear)
  })
}

test "ample water clears a storage trigger on dates with too few earlier years" {
  with_lakes([a], emergency_policy, team => {
    team.gauge(a, 90, "2023-06-01")
    team.gauge(a, 90, "2024-06-01", "2024-06-04")
    team.gauge(a, 70, "2025-06-01")
    team.gauge(a, 96, "2025-06-02", "2025-06-04")
    expect team.outcome("2025-06-03") == (:emergency, 2, :clear)
    expect team.outcome("2025-06-04") == (:normal, 0, :clear)

    // However full the zone is, a missing reading restarts the recovery.
    expect enter(team.operator, a, `{"day":"2025-06-03","inflow_m3":null}`).status() == 204
    expect team.outcome("2025-06-04") == (:emergency, 1, :clear)
    expect enter(team.operator, a, `{"day":"2025-06-04","level_mm":null}`).status() == 204
    expect team.outcome("2025-06-04") == (:emergency, 0, :unknown)
  })
}

test "water is ample from exactly the policy's fullness" {
  with_lakes([a], emergency_policy, team => {
    for day in ["2023-06-01", "2024-06-01"] { team.gauge(a, 100, day) }
    team.gauge(a, 95, "2025-06-01")
    expect team.outcome("2024-06-01") == (:normal, 0, :waiting)
    expect team.stage() == "normal"
    expect enter(team.operator, a, `{"day":"2025-06-01","level_mm":10499}`).status() == 204
    expect team.stage() == "emergency"

    policy = team.viewer.get("/zones/1/policy").body
    for (ample, status) in [("90", 200), ("0", 400), ("100.01", 400)] {
      expect team.hydrologist.put("/zones/1/policy", policy.replace("95.00", ample)).status()
        == status
      expect team.stage() == "normal"
    }
  })
}

test "a storage trigger is unknown if an unread reservoir could make the water ample" {
  with_lakes([a, b], emergency_policy, team => {
    for day in ["2023-06-01", "2024-06-01"] {
      for id in [a, b] { team.gauge(id, 100, day) }
    }

    team.gauge(a, 90, "2025-06-01")
    team.expect_no_recommendation("2025-06-01")
    for id in [a, b] { team.gauge(id, 50, "2025-05-31") }
    expect team.outcome("2025-06-01") == (:watch, 0, :unknown)
    team.gauge(a, 89, "2025-06-01")
    expect team.outcome("2025-06-01") == (:emergency, 0, :crossed)
  })
}

// ## Running dry

test "a lake that runs dry stays at the bottom, though an earlier year was empty too" {
  with_lakes([a], team => {
    team.gauge(a, 90, "2023-06-01", "2023-06-04")
    team.gauge(a, 2, "2024-06-01")
    team.gauge(a, 0, "2024-06-02", "2024-06-04")
    team.gauge(a, 1, "2025-06-01")
    team.confirm("2025-06-01", :severe)
    for (day, percent) in [(2, -1), (3, -3), (4, -5)] { team.gauge(a, percent, "2025-06-0{day}") }

    expect team.standing("2025-06-04") == "severe since 2025-06-01, 0 counted"
    expect team.trigger("2025-06-04") == :crossed
    expect team.report().json_at("storage_rank")
      == `{"value_m3":0,"years_lower":0,"years_equal":1,"years_higher":1,"percentile":0.00}`
    expect team.try_to_confirm("2025-06-04", :watch).status() == 409
  })
}

test "thirty days of no inflow are no recovery, though they rank as before" {
  with_lakes([a], inflow_policy, team => {
    for (year, inflow) in [(2023, 100), (2024, 0), (2025, 0)] {
      team.gauge(a, 50, "{year}-05-03", "{year}-06-04", inflow)
    }

    team.gauge(a, 50, "2024-05-03", inflow: 3000)
    expect team.trigger("2025-06-01", :inflow_percentile) == :crossed
    expect team.standing("2025-06-04") == "severe since 2025-05-26, 0 counted"
    expect team.trigger("2025-06-04", :inflow_percentile) == :within_margin
    expect team.report().json_at("inflow_rank")
      == `{"value_m3":0,"years_lower":0,"years_equal":1,"years_higher":1,"percentile":25.00}`
  })
}

// ## The second look

// Severe is below percentile 40, with no margin. 1 to 4 June are 50% in 2022 and 90% in 2023.
fn with_two_years(scene: fn(Team)) {
  with_lakes([a], policy_with([low_fullness, low_rank(:severe, below: 40)], margin: 0), team => {
    team.gauge(a, 50, "2022-06-01", "2022-06-04")
    team.gauge(a, 90, "2023-06-01", "2023-06-04")
    scene(team)
  })
}

test "a gap in a wetter year doesn't lift a stage" {
  with_two_years(team => {
    team.gauge(a, 90, "2024-06-01")
    team.gauge(a, 80, "2025-06-01")
    expect team.report().json_at("storage_rank.percentile") == "33.33"
    team.confirm("2025-06-01", :severe)
    for day in 2..=4 { team.gauge(a, 81 - day, "2025-06-0{day}") }

    expect team.standing("2025-06-04") == "severe since 2025-06-01, 0 counted"
    expect team.trigger("2025-06-04") == :unknown
    expect team.report().json_at("storage_rank")
      == `{"value_m3":770000,"years_lower":1,"years_equal":0,"years_higher":1,"percentile":50.00}`

    team.gauge(a, 70, "2024-06-02")
    expect team.trigger("2025-06-04") == :clear and team.stage() == "normal"
  })
}

test "the second look goes back 90 days, and never tightens a stage" {
  with_two_years(team => {
    team.gauge(a, 90, "2024-03-03")
    team.gauge(a, 80, "2025-06-01", "2025-06-02")
    expect team.trigger("2025-06-01") == :unknown and team.stage("2025-06-01") == "normal"
    expect team.trigger("2025-06-02") == :clear and team.stage("2025-06-02") == "normal"
  })
}

// Severe is confirmed after two months with no inflow but 2,700 m³ on 30 May. Earlier years had 100
// a day. Then 1 to 4 June have no inflow entered, and 5 to 7 June have 0.
fn with_unread_inflows(scene: fn(Team)) {
  with_lakes([a], inflow_policy, team => {
    for year in [2023, 2024] {
      team.gauge(a, 50, "{year}-04-01", "{year}-06-30", inflow: 100)
    }

    team.gauge(a, 50, "2025-04-01", "2025-05-31", inflow: 0)
    team.gauge(a, 50, "2025-05-30", inflow: 2700)
    team.confirm("2025-05-31", :severe)
    for day in 1..=4 {
      entry = json.object().put("day", "2025-06-0{day}").put("level_mm", 6000)
      expect enter(team.operator, a, entry.finish()).status() == 204
    }

    team.gauge(a, 50, "2025-06-05", "2025-06-07", inflow: 0)
    scene(team)
  })
}

test "unread inflows that raise this year's mean don't lift a stage" {
  with_unread_inflows(team => {
    expect team.standing("2025-06-07") == "severe since 2025-04-24, 0 counted"
    expect team.trigger("2025-06-07", :inflow_percentile) == :unknown
    expect team.report().json_at("inflow_rank")
      == `{"value_m3":103,"years_lower":2,"years_equal":0,"years_higher":0,"percentile":100.00}`

    team.gauge(a, 50, "2025-05-30", inflow: 3000)
    expect team.report().int_at("inflow_rank.value_m3") == 115
    expect team.trigger("2025-06-07", :inflow_percentile) == :clear
    expect team.standing("2025-06-07") == "normal since 2025-06-07, 0 counted"
  })
}

test "the second look counts one reservoir's inflow on a day when another's is unread" {
  with_lakes([a, b], policy_with([low_fullness, low_rank(:severe, :inflow_percentile)]), team => {
    for year in 2023..=2025 {
      team.gauge(a, 50, "{year}-06-01", "{year}-06-30", inflow: 100)
      team.gauge(b, 50, "{year}-06-01", "{year}-06-30", inflow: 0)
    }

    unread = `{"day":"2025-06-10","inflow_m3":null}`
    expect enter(team.operator, b, unread).status() == 204
    expect team.trigger("2025-06-30", :inflow_percentile) == :clear
    expect enter(team.operator, a, unread).status() == 204
    expect team.trigger("2025-06-30", :inflow_percentile) == :unknown
  })
}

// ## Unknown water

test "a zone isn't called normal while a gauge is out" {
  with_lakes([a, b], team => {
    for id in [a, b] { team.gauge(id, 70, "2025-06-01") }
    team.gauge(a, 21, "2025-06-02")
    team.expect_no_recommendation("2025-06-02")
    expect team.stage("2025-06-01") == "normal"
    team.expect_no_recommendation("2026-12-01")

    estimate = `{"day":"2025-06-02","estimated_level_mm":11000}`
    expect enter(team.operator, b, estimate).status() == 204
    expect team.report().json_at("totals.fullness_percent") == "60.50"
    expect team.standing("2025-06-02") == "normal since 2025-06-01, 0 counted"

    expect enter(team.operator, b, estimate.replace("11000", "null")).status() == 204
    team.gauge(a, 19, "2025-06-02")
    expect team.report().json_at("totals.fullness_percent") == "null"
    expect team.standing("2025-06-02") == "watch since 2025-06-02, 0 counted"
  })
}

test "a zone isn't called normal on a day when no trigger can be judged, and `since` runs on" {
  with_lakes([a], policy_with([low_rank(:emergency)]), team => {
    for year in 2023..=2025 { team.gauge(a, 70, "{year}-06-01") }
    team.gauge(a, 5, "2025-06-02")
    team.expect_no_recommendation("2025-06-02")

    for year in 2023..=2025 { team.gauge(a, 70, "{year}-06-03") }
    expect team.standing("2025-06-03") == "normal since 2023-06-01, 0 counted"
  })
}
