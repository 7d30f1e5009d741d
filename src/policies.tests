import keys
import sql { Sql }
import server/scenarios
import server/test_db
import ./database { Migrations }
import ./main
import ./scenes { simple_policy, with_zone }

with scenarios
with Keys, keys.KeyChecks = scenes.test_keys()

test "a zone has a recommendation once it has a policy, and follows changes to that" {
  with_zone(team => {
    path = "/zones/1/policy"
    team.fill("2027-03-01", "2027-03-01", 450)
    expect team.viewer.get(path).status() == 404
    expect team.report().json_at("recommendation") == "null"

    team.set_policy(simple_policy)
    expect team.stage() == "warning"
    team.set_policy(simple_policy.replace("20", "45.01"))
    expect team.stage() == "emergency"

    flawed = simple_policy.replace("warning", "normal")
    expect team.hydrologist.put(path, flawed).text_at("code") == "normal_trigger"
    expect team.hydrologist.put("/zones/2/policy", simple_policy).status() == 404
    expect team.viewer.get(path).json_at("triggers.1.below") == "45.01"
  })
}

fn policy_with_ample(fullness: Str) -> Text {
  `{"ample_fullness":` + fullness + "," + simple_policy[1..]
}

test "ample fullness is over 0 and up to 100, with two places, and is 95 if it's left out" {
  with_zone(team => {
    path = "/zones/1/policy"
    for (sent, shown) in [("0.01", "0.01"), ("87.5", "87.50"), ("100", "100.00")] {
      team.set_policy(policy_with_ample(sent))
      expect team.viewer.get(path).json_at("ample_fullness") == shown
    }

    for sent in ["0", "-0.01", "100.01", "0.001", "94.999", "1e30"] {
      expect team.hydrologist.put(path, policy_with_ample(sent)).status() == 400
    }

    expect team.viewer.get(path).json_at("ample_fullness") == "100.00"
    team.set_policy(simple_policy)
    expect team.viewer.get(path).json_at("ample_fullness") == "95.00"
  })
}

test "a policy that an older build saved has an ample fullness of 95" {
  add_zone: Sql = "insert into supply_zone (name, season_starts) values ('North', array[10])"
  add_policy: Sql = "insert into drought_policy values (1, {simple_policy}::text::jsonb)"
  test_db.run(main.main, Migrations.steps, inserts: [add_zone, add_policy], () => {
    expect scenes.admin().get("/zones/1/policy").json_at("ample_fullness") == "95.00"
  })
}

test "the largest policy is accepted when it's indented" {
  with_zone(team => {
    trigger = `{"stage":"emergency","measure":"storage_percentile","below":10.25,"months":[1,2,3,4,5,6,7,8,9,10,11,12]}`
    policy = `{"recovery_days":5,"triggers":[` + List.filled(200, trigger).join(",") + "]}"
    indented = json.pretty(policy).replace("  ", "    ")
    team.set_policy(indented)
  })
}
