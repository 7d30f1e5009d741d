import keys
import tasks
import server/scenarios { kill, start }
import ./scenes { Team, a, add_account, add_reservoir, enter, with_lakes, with_policy }

with scenarios
with Keys, keys.KeyChecks = scenes.test_keys()

const path: Str = "/zones/1/confirmations"

test "the duty manager can confirm only what's recommended now" {
  with_policy(team => {
    expect team.try_to_confirm("2027-03-01", :normal).text_at("code") == "not_recommended"
    team.fill("2027-02-27", "2027-02-28", 450)
    expect team.report().json_at("needs_confirmation") == "true"
    impostor = Team { ..team, manager: team.hydrologist }
    expect impostor.try_to_confirm("2027-02-28", :warning).status() == 403
    expect team.try_to_confirm("2027-02-27", :warning).text_at("code") == "not_current"
    expect team.try_to_confirm("2027-02-28", :normal).text_at("code") == "not_recommended"
    team.confirm("2027-02-28", :warning)

    kill()
    start([])
    expect team.report().json_at("needs_confirmation") == "false"
    expect team.report().int_at("confirmed.confirmed_by") == 5
    expect team.report("2027-02-27").json_at("confirmed") == "null"

    team.fill("2027-02-28", "2027-02-28", 150)
    expect team.report().json_at("needs_confirmation") == "true"
    team.confirm("2027-02-28", :emergency)
    expect team.viewer.get(path).json_at("items.1.fullness_percent") == "45.00"
  })
}

test "a confirmed stage outlasts the loss of what triggered it" {
  with_policy(team => {
    team.fill("2027-02-01", "2027-02-19", 900)
    team.fill("2027-02-20", "2027-02-20", 450)
    team.confirm("2027-02-20", :warning)
    withdrawn = `{"day":"2027-02-20","level_mm":null,"inflow_m3":null}`
    for id in [1, 2] { expect enter(team.operator, id, withdrawn).status() == 204 }
    expect team.stage() == "warning"

    _ = add_reservoir(team.hydrologist, "New Tarn")
    expect team.hydrologist.put("/zones/1", `{"name":"North","reservoir_ids":[3]}`).status() == 200
    expect enter(team.operator, 3, `{"day":"2027-03-01","level_mm":900,"inflow_m3":1}`).status()
      == 204
    expect team.stage() == "warning"
  })
}

test "a stage that was confirmed on a mistyped level ends when that's corrected" {
  with_policy(team => {
    team.fill("2027-02-01", "2027-02-19", 900)
    team.fill("2027-02-20", "2027-02-20", 90)
    team.confirm("2027-02-20", :emergency)
    team.fill("2027-02-20", "2027-02-20", 900)
    team.confirm("2027-02-20", :normal)
    expect team.report().text_at("confirmed.stage") == "normal" and team.stage() == "normal"
  })
}

test "a stage that was lifted doesn't come back when a new reservoir joins the zone" {
  with_policy(team => {
    team.fill("2026-07-01", "2026-07-01", 100)
    team.confirm("2026-07-01", :emergency)
    team.fill("2026-07-02", "2026-07-06", 900)
    team.confirm("2026-07-06", :normal)
    team.fill("2026-07-07", "2027-03-01", 900)

    hydrologist = team.hydrologist
    expect hydrologist.post("/reservoirs", `{"name":"New Tarn"}`).status() == 201
    expect hydrologist.put("/reservoirs/3/tables/2027-03-01", scenes.simple_table).status() == 200
    expect enter(team.operator, 3, `{"day":"2027-03-01","level_mm":900,"inflow_m3":1}`).status()
      == 204
    expect hydrologist.put("/zones/1", `{"name":"North","reservoir_ids":[1,2,3]}`).status() == 200

    expect team.stage() == "normal"
    expect team.report().text_at("recommendation.since") == "2026-07-06"
    expect team.stage("2026-07-05") == "emergency"
  })
}

test "a stage that was replaced on the same day doesn't come back when a reading is withdrawn" {
  with_policy(team => {
    team.fill("2027-02-01", "2027-02-19", 900)
    team.fill("2027-02-20", "2027-02-20", 90)
    team.confirm("2027-02-20", :emergency)
    team.fill("2027-02-20", "2027-02-20", 900)
    team.confirm("2027-02-20", :normal)
    expect enter(team.operator, 1, `{"day":"2027-02-18","inflow_m3":null}`).status() == 204
    expect team.stage() == "normal"
  })
}

test "a confirmation records no fullness while a level is missing" {
  with_policy(team => {
    team.fill("2027-02-28", "2027-02-28", 450)
    expect enter(team.operator, 1, `{"day":"2027-03-01","level_mm":450}`).status() == 204
    saved = team.try_to_confirm("2027-03-01", :warning)
    expect saved.json_at("fullness_percent") == "null"
  })
}

test "a new drought needs confirming, though the last one had the same stage" {
  with_lakes([a], team => {
    team.gauge(a, 50, "2025-06-01")
    team.confirm("2025-06-01", :watch)
    team.gauge(a, 50, "2025-06-02")
    expect team.report().json_at("needs_confirmation") == "false"
    team.gauge(a, 90, "2025-06-03", "2025-06-05")
    expect team.stage() == "normal" and team.report().json_at("needs_confirmation") == "true"

    team.gauge(a, 50, "2025-06-06")
    expect team.standing("2025-06-06") == "watch since 2025-06-06, 0 counted"
    expect team.report().json_at("needs_confirmation") == "true"
    team.confirm("2025-06-06", :watch)
    expect team.report().json_at("needs_confirmation") == "false"
  })
}

test "normal needs no confirming again after a drought that nobody confirmed" {
  with_lakes([a], team => {
    team.gauge(a, 90, "2025-06-01")
    team.confirm("2025-06-01", :normal)
    team.gauge(a, 50, "2025-06-02")
    team.gauge(a, 90, "2025-06-03", "2025-06-05")
    expect team.standing("2025-06-05") == "normal since 2025-06-05, 0 counted"
    expect team.report().json_at("needs_confirmation") == "false"
  })
}

test "when two managers confirm at once, one confirmation is kept" {
  with_policy(team => {
    shifts = [team, Team { ..team, manager: add_account("dan", :duty_manager) }]
    team.fill("2027-03-01", "2027-03-01", 450)
    statuses = tasks.map_index(2, i => shifts[i].try_to_confirm("2027-03-01", :warning).status())
    expect statuses.sorted() == [201, 409]
    expect team.viewer.get(path).int_at("items.size") == 1
  })
}

test "a retry after a lost reply confirms once" {
  with_policy(team => {
    keyed = Team { ..team, manager: team.manager.with_header("idempotency-key", "k") }
    team.fill("2027-03-01", "2027-03-01", 450)
    _ = simulate(only: [:lost_reply], () => keyed.try_to_confirm("2027-03-01", :warning))
    keyed.confirm("2027-03-01", :warning)
    expect team.viewer.get(path).int_at("items.size") == 1
  })
}

test "a confirmation that races a correction is saved as it was seen, or not at all" {
  with_policy(team => {
    team.fill("2027-03-01", "2027-03-01", 300)
    statuses = simulate(only: [], () => tasks.map_index(2, i => {
      if i == 0 { return team.try_to_confirm("2027-03-01", :warning).status() }
      enter(team.operator, 1, `{"day":"2027-03-01","level_mm":0}`).status()
    }))

    saved = team.viewer.get(path)
    if statuses == [201, 204] {
      expect saved.text_at("items.0.stage") == "warning"
      expect saved.json_at("items.0.fullness_percent") == "30.00"
    } else {
      expect statuses == [409, 204] and saved.int_at("items.size") == 0
    }

    expect team.stage() == "emergency" and team.report().json_at("needs_confirmation") == "true"
  })
}
