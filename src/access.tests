import server/access_test { Customer }
import server/db
import server/scenarios
import server/test_db
import ./scenes { add_account, add_reservoir, admin, enter, with_policy, with_server }

with scenarios
with Keys, keys.KeyChecks = scenes.test_keys()

// This has every field and measure, so that the test can try them all.
const full_policy: Str = `{"recovery_days":5,"recovery_margin":5,"min_years":3,"ample_fullness":90,"triggers":[{"stage":"warning","measure":"fullness","below":50},{"stage":"warning","measure":"storage_percentile","below":20,"months":[4]},{"stage":"watch","measure":"inflow_percentile","below":20}]}`

fn set_up_team(name: Str) -> Customer {
  hydrologist = add_account("{name} hydrologist", :hydrologist)
  operator = add_account("{name} operator", :operator)
  manager = add_account("{name} manager", :duty_manager)
  viewer = add_account("{name} viewer", :viewer)

  reservoir_ids: List<Int> = [add_reservoir(hydrologist, name)]
  new_zone = json.object().put("name", name).put("reservoir_ids", reservoir_ids).finish()
  zone = "/zones/{hydrologist.post("/zones", new_zone).int_at("id")}"
  expect hydrologist.put(zone, new_zone).status() == 200
  expect hydrologist.put("{zone}/policy", full_policy).status() == 200
  ids = json.encode(reservoir_ids + [add_reservoir(hydrologist, "{name} pond")])
  change = `{"reservoir_ids":` + ids + `,"ranked_ids":` + ids + `,"policy":` + full_policy + "}"
  expect hydrologist.put("{zone}/changes/2027-04-01", change).status() == 200
  expect enter(operator, reservoir_ids[0], `{"day":"2027-03-01","level_mm":450}`).status() == 204
  expect manager.post("{zone}/confirmations", `{"day":"2027-03-01","stage":"warning"}`).status()
    == 201

  writes = "POST PUT PATCH DELETE /*"
  Customer {
    people: [hydrologist, operator, manager, viewer],
    staff: [admin()],
    staff_only: ["/accounts/*"],
    refused: [
      (viewer, writes),
      (admin(), "{writes} except /accounts/*"),
      (operator, "{writes} except /reservoirs/:id/readings"),
      (manager, "{writes} except /zones/:id/confirmations"),
      (hydrologist, "PATCH /reservoirs/:id/readings"),
      (hydrologist, "POST /zones/:id/confirmations"),
    ],
  }
}

// This finds each route by itself, so it also covers those that are added later.
test "each role changes only what's its job" {
  set_time_limit(5m)
  access_test.run(with_server, set_up_team, [:shared("/*")])
}

test "the database refuses to change or delete a confirmation" {
  with_policy(team => {
    team.fill("2027-03-01", "2027-03-01", 450)
    team.confirm("2027-03-01", :warning)

    with db.Pool = db.new_pool(), db.Db = test_db.of_scene() {
      rows = confirmations_for(DutyManager { account_id: 1 })
      expect db.transaction(
        tx => tx.execute("update {rows} set stage = 'normal' where id = 1")
      ) fails error.Error { status: 500, .. }
      expect db.transaction(tx => tx.execute("delete from {rows} where id = 1")) fails error.Error {
        status: 500,
        ..,
      }
    }

    expect team.report().text_at("confirmed.stage") == "warning"
  })
}
