import keys
import server/scenarios
import ./scenes { simple_policy, with_zone }

with scenarios
with Keys, keys.KeyChecks = scenes.test_keys()

test "a zone has a recommendation once it has a policy, and follows changes to that" {
  with_zone(team => {
    path = "/zones/1/policy"
    team.fill("2027-03-01", "2027-03-01", 450)
    expect team.viewer.get(path).status() == 404
    expect team.report().json_at("recommendation") == "null"

    team.set_policy(simple_policy)
    expect team.stage() == "warning"
    team.set_policy(simple_policy.replace("20", "45.01"))
    expect team.stage() == "emergency"

    flawed = simple_policy.replace("warning", "normal")
    expect team.hydrologist.put(path, flawed).text_at("code") == "normal_trigger"
    expect team.hydrologist.put("/zones/2/policy", simple_policy).status() == 404
    expect team.viewer.get(path).json_at("triggers.1.below") == "45.01"
  })
}

test "the largest policy is accepted when it's indented" {
  with_zone(team => {
    trigger = `{"stage":"emergency","measure":"storage_percentile","below":10.25,"months":[1,2,3,4,5,6,7,8,9,10,11,12]}`
    policy = `{"recovery_days":5,"triggers":[` + List.filled(200, trigger).join(",") + "]}"
    indented = json.pretty(policy).replace("  ", "    ")
    team.set_policy(indented)
  })
}
