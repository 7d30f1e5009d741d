// Ample water sets a storage percentile's trigger aside.
import keys
import sql { Sql }
import server/scenarios
import server/test_db
import ./database { Migrations }
import ./main
import ./policy { Policy, Trigger }
import ./samples { history_of, judge, policy_of, reading }
import ./scenes {
  Team, a, b, emergency_policy, enter, lake_table, simple_policy, with_lakes, with_zone,
}
import ./triggers { Status }

with scenarios
with Keys, keys.KeyChecks = scenes.test_keys()

// ## The policy's setting

fn policy_with_ample(fullness: Str) -> Text {
  `{"ample_fullness":` + fullness + "," + simple_policy[1..]
}

test "ample fullness is over 0 and up to 100, with two places, and is 95 if it's left out" {
  with_zone(team => {
    path = "/zones/1/policy"
    for (sent, shown) in [("0.01", "0.01"), ("87.5", "87.50"), ("100", "100.00")] {
      team.set_policy(policy_with_ample(sent))
      expect team.viewer.get(path).json_at("ample_fullness") == shown
    }

    for sent in ["0", "-0.01", "100.01", "0.001", "94.999", "1e30"] {
      expect team.hydrologist.put(path, policy_with_ample(sent)).status() == 400
    }

    expect team.viewer.get(path).json_at("ample_fullness") == "100.00"
    team.set_policy(simple_policy)
    expect team.viewer.get(path).json_at("ample_fullness") == "95.00"
  })
}

test "a policy that an older build saved has an ample fullness of 95" {
  add_zone: Sql = "insert into supply_zone (name, season_starts) values ('North', array[10])"
  add_policy: Sql = "insert into drought_policy values (1, {simple_policy}::text::jsonb)"
  test_db.run(main.main, Migrations.steps, inserts: [add_zone, add_policy], () => {
    expect scenes.admin().get("/zones/1/policy").json_at("ample_fullness") == "95.00"
  })
}

// ## What it clears

test "a brim-full reservoir stays normal after a survey finds less capacity" {
  with_lakes([a], emergency_policy, team => {
    for day in ["2023-06-01", "2024-06-01", "2025-06-01"] { team.gauge(a, 100, day) }
    surveyed = lake_table.replace("1200000", "1198800")
    team.set_table(a, "2025-01-01", surveyed)
    expect team.report().json_at("totals.fullness_percent") == "100.00"
    expect team.report().json_at("storage_rank.percentile") == "0.00"
    expect team.outcome("2025-06-01") == (:normal, 0, :clear)
  })
}

test "ample water clears a storage trigger on dates with too few earlier years" {
  with_lakes([a], emergency_policy, team => {
    team.gauge(a, 90, "2023-06-01")
    team.gauge(a, 90, "2024-06-01", "2024-06-04")
    team.gauge(a, 70, "2025-06-01")
    team.gauge(a, 96, "2025-06-02", "2025-06-04")
    expect team.outcome("2025-06-03") == (:emergency, 2, :clear)
    expect team.outcome("2025-06-04") == (:normal, 0, :clear)

    // However full the zone is, a missing reading restarts the recovery.
    expect enter(team.operator, a, `{"day":"2025-06-03","inflow_m3":null}`).status() == 204
    expect team.outcome("2025-06-04") == (:emergency, 1, :clear)
    expect enter(team.operator, a, `{"day":"2025-06-04","level_mm":null}`).status() == 204
    expect team.outcome("2025-06-04") == (:emergency, 0, :unknown)
  })
}

test "water is ample from exactly the policy's fullness" {
  with_lakes([a], emergency_policy, team => {
    for day in ["2023-06-01", "2024-06-01"] { team.gauge(a, 100, day) }
    team.gauge(a, 95, "2025-06-01")
    expect team.outcome("2024-06-01") == (:normal, 0, :waiting)
    expect team.stage() == "normal"
    expect enter(team.operator, a, `{"day":"2025-06-01","level_mm":10499}`).status() == 204
    expect team.stage() == "emergency"

    policy = team.viewer.get("/zones/1/policy").body
    for (ample, status) in [("90", 200), ("0", 400), ("100.01", 400)] {
      expect team.hydrologist.put("/zones/1/policy", policy.replace("95.00", ample)).status()
        == status
      expect team.stage() == "normal"
    }
  })
}

test "a storage trigger is unknown if an unread reservoir could make the water ample" {
  with_lakes([a, b], emergency_policy, team => {
    for day in ["2023-06-01", "2024-06-01"] {
      for id in [a, b] { team.gauge(id, 100, day) }
    }

    team.gauge(a, 90, "2025-06-01")
    team.expect_no_recommendation("2025-06-01")
    for id in [a, b] { team.gauge(id, 50, "2025-05-31") }
    expect team.outcome("2025-06-01") == (:watch, 0, :unknown)
    team.gauge(a, 89, "2025-06-01")
    expect team.outcome("2025-06-01") == (:emergency, 0, :crossed)
  })
}

test "ample water doesn't affect a fullness or an inflow trigger" {
  trigger = Trigger { stage: :watch, measure: each(:fullness, :inflow_percentile), below: 60 }

  policy = Policy { ..policy_of([trigger]), ample_fullness: 40 }
  past = history_of("2022-01-01", "2024-04-15", day => reading(500, 2100 - day.year))
  expect judge(policy, past, "2024-04-15") == (:watch, :watch)
}

// ## With an unranked reservoir

// A, which alone is ranked, was brim-full on the last two firsts of June. B has joined it since.
fn with_two_lakes(scene: fn(Team)) {
  with_lakes([a], team => {
    for day in ["2023-06-01", "2024-06-01"] { team.gauge(a, 100, day) }
    team.change("2025-01-01", `{"reservoir_ids":[1,2],"ranked_ids":[1]}`)
    scene(team)
  })
}

test "water is ample if either the whole zone or its ranked reservoirs are full enough" {
  with_two_lakes(team => {
    for (in_a, in_b, fullness, status, stage) in [
      (96, 40, "68.00", Status.clear, "normal"),
      (92, 40, "66.00", :crossed, "severe"),
      (92, 98, "95.00", :clear, "normal"),
    ] {
      team.gauge(a, in_a, "2025-06-01")
      team.gauge(b, in_b, "2025-06-01")
      expect team.report().json_at("totals.fullness_percent") == fullness
      expect team.trigger("2025-06-01") == status and team.stage() == stage
    }
  })
}

test "ample water only clears a trigger if its own levels were read" {
  with_two_lakes(team => {
    // The zone is at watch, so that its triggers are shown while a level is missing.
    for id in [a, b] { team.gauge(id, 50, "2025-05-31") }
    for (in_a, status) in [(95, Status.clear), (94, :unknown), (90, :unknown), (89, :crossed)] {
      team.gauge(a, in_a, "2025-06-01")
      expect team.trigger("2025-06-01") == status
    }

    team.gauge(b, 10, "2025-06-01")
    expect enter(team.operator, a, `{"day":"2025-06-01","level_mm":null}`).status() == 204
    expect team.trigger("2025-06-01") == :unknown
  })
}

test "an unranked reservoir with no table doesn't hide a low rank" {
  with_two_lakes(team => {
    expect team.hydrologist.delete("/reservoirs/{b}/tables/2000-01-01").status() == 204
    team.gauge(a, 94, "2025-06-01")
    expect team.trigger("2025-06-01") == :crossed and team.stage() == "severe"
  })
}
