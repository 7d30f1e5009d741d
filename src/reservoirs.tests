import keys
import server/scenarios
import ./scenes { add_account, admin, with_server }

with scenarios
with Keys, keys.KeyChecks = scenes.test_keys()

test "a hydrologist adds a reservoir, and everyone sees it" {
  with_server(() => {
    (hydrologist, viewer) = (add_account("hana", :hydrologist), add_account("vic", :viewer))
    body = `{"name":"High Tarn"}`
    expect viewer.post("/reservoirs", body).status() == 403
    expect admin().post("/reservoirs", body).status() == 403
    expect hydrologist.post("/reservoirs", body).status() == 201
    expect hydrologist.post("/reservoirs", body).text_at("code") == "name_taken"
    expect hydrologist.post("/reservoirs", `{"name":" "}`).status() == 400
    expect viewer.get("/reservoirs").json_at("items") == `[{"id":1,"name":"High Tarn"}]`
  })
}
