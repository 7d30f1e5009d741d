import keys
import server/scenarios
import ./scenes { a, b, enter, low_rank, policy_with, with_lakes, with_policy }

with scenarios
with Keys, keys.KeyChecks = scenes.test_keys()

test "a drought comes at once, and goes after a recovery" {
  with_policy(team => {
    expect team.report().json_at("recommendation") == "null"
    team.fill("2027-02-01", "2027-02-09", 500)
    team.fill("2027-02-10", "2027-02-10", 199)
    team.fill("2027-02-11", "2027-02-19", 549)
    team.fill("2027-02-20", "2027-02-24", 550)
    expect team.stage("2027-02-09") == "normal" and team.stage("2027-02-10") == "emergency"
    expect team.stage("2027-02-14") == "emergency" and team.stage("2027-02-15") == "warning"
    expect team.report("2027-02-19").text_at("recommendation.triggers.0.status") == "within_margin"

    nearly = team.report("2027-02-23")
    expect nearly.text_at("recommendation.since") == "2027-02-15"
    expect nearly.int_at("recommendation.recovery_days_counted") == 4
    expect team.stage() == "normal"
  })
}

test "a missing level or inflow holds the stage until it's entered" {
  with_policy(team => {
    team.fill("2027-02-10", "2027-02-10", 400)
    for missing in [`"level_mm":null`, `"inflow_m3":null`, `"level_mm":null,"inflow_m3":null`] {
      team.fill("2027-02-11", "2027-02-17", 900)
      expect team.stage() == "normal"
      expect enter(team.operator, 2, `{"day":"2027-02-13",` + missing + "}").status() == 204
      expect team.stage() == "warning"
      expect team.report().int_at("recommendation.recovery_days_counted") == 4
    }

    // Nor do days that nobody has entered anything for complete the recovery.
    expect team.stage("2027-03-01") == "warning"
  })
}

test "a broken gauge on a pond doesn't hide an empty lake" {
  with_policy(team => {
    pond = scenes.simple_table.replace("11500", "115")
    team.set_table(2, "1900-01-01", pond)
    expect enter(team.operator, 1, `{"day":"2027-03-01","level_mm":100}`).status() == 204
    expect team.stage() == "emergency"
  })
}

test "a report lists only the triggers for its own month" {
  scenes.with_zone(team => {
    policy = `{"recovery_days":5,"triggers":[{"stage":"watch","measure":"fullness","below":60,"months":[3]},{"stage":"watch","measure":"fullness","below":30}]}`
    team.set_policy(policy)
    team.fill("2027-02-28", "2027-03-01", 500)
    expect team.report("2027-02-28").json_at("recommendation.triggers")
      == `[{"stage":"watch","measure":"fullness","below":30.00,"status":"clear"}]`
    expect team.report().text_at("recommendation.triggers.0.status") == "crossed"
  })
}

// ## Unknown water

test "a zone isn't called normal while a gauge is out" {
  with_lakes([a, b], team => {
    for id in [a, b] { team.gauge(id, 70, "2025-06-01") }
    team.gauge(a, 21, "2025-06-02")
    team.expect_no_recommendation("2025-06-02")
    expect team.stage("2025-06-01") == "normal"
    team.expect_no_recommendation("2026-12-01")

    estimate = `{"day":"2025-06-02","estimated_level_mm":11000}`
    expect enter(team.operator, b, estimate).status() == 204
    expect team.report().json_at("totals.fullness_percent") == "60.50"
    expect team.standing("2025-06-02") == "normal since 2025-06-01, 0 counted"

    expect enter(team.operator, b, estimate.replace("11000", "null")).status() == 204
    team.gauge(a, 19, "2025-06-02")
    expect team.report().json_at("totals.fullness_percent") == "null"
    expect team.standing("2025-06-02") == "watch since 2025-06-02, 0 counted"
  })
}

test "a zone isn't called normal on a day when no trigger can be judged, and `since` runs on" {
  with_lakes([a], policy_with([low_rank(:emergency)]), team => {
    for year in 2023..=2025 { team.gauge(a, 70, "{year}-06-01") }
    team.gauge(a, 5, "2025-06-02")
    team.expect_no_recommendation("2025-06-02")

    for year in 2023..=2025 { team.gauge(a, 70, "{year}-06-03") }
    expect team.standing("2025-06-03") == "normal since 2023-06-01, 0 counted"
  })
}
