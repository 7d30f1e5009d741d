import keys
import server/scenarios
import ./scenes { simple_policy, with_zone }

with scenarios
with Keys, keys.KeyChecks = scenes.test_keys()

test "a zone has a recommendation once it has a policy, and follows changes to that" {
  with_zone(team => {
    path = "/zones/1/policy"
    team.fill("2027-03-01", "2027-03-01", 450)
    expect team.viewer.get(path).status() == 404
    expect team.report().json_at("recommendation") == "null"

    expect team.hydrologist.put(path, simple_policy).status() == 200
    expect team.stage() == "warning"
    expect team.hydrologist.put(path, simple_policy.replace("20", "45.01")).status() == 200
    expect team.stage() == "emergency"

    flawed = simple_policy.replace("warning", "normal")
    expect team.hydrologist.put(path, flawed).text_at("code") == "normal_trigger"
    expect team.hydrologist.put("/zones/2/policy", simple_policy).status() == 404
    expect team.viewer.get(path).json_at("triggers.1.below") == "45.01"
  })
}
