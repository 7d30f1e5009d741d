import keys
import server/scenarios
import ./scenes { add_account, add_reservoir, with_server }

with scenarios
with Keys, keys.KeyChecks = scenes.test_keys()

test "a hydrologist says which reservoirs serve a zone" {
  with_server(() => {
    hydrologist = add_account("hana", :hydrologist)
    for name in ["High Tarn", "Low Tarn"] { _ = add_reservoir(hydrologist, name) }
    added = hydrologist.post("/zones", `{"name":"North","reservoir_ids":[2,1]}`)
    expect added.body == `{"id":1,"name":"North","reservoir_ids":[1,2],"season_starts":[3,6,9,12]}`
    expect hydrologist.post("/zones", `{"name":"South","reservoir_ids":[1]}`).status() == 201

    changed = `{"name":"North","reservoir_ids":[2],"season_starts":[10]}`
    expect hydrologist.put("/zones/1", changed).status() == 200
    expect hydrologist.get("/zones/1").json_at("reservoir_ids") == "[2]"
    expect hydrologist.get("/zones/1").json_at("season_starts") == "[10]"
    expect hydrologist.get("/zones").json_at("items.1.reservoir_ids") == "[1]"
    expect hydrologist.put("/zones/2", changed).text_at("code") == "name_taken"
    expect hydrologist.put("/zones/3", changed.replace("North", "East")).status() == 404
  })
}

test "a zone that's replaced without its seasons gets the usual ones" {
  with_server(() => {
    hydrologist = add_account("hana", :hydrologist)
    _ = add_reservoir(hydrologist, "High Tarn")
    water_year = `{"name":"North","reservoir_ids":[1],"season_starts":[10]}`
    expect hydrologist.post("/zones", water_year).json_at("season_starts") == "[10]"
    expect hydrologist.put("/zones/1", `{"name":"North","reservoir_ids":[1]}`).status() == 200
    expect hydrologist.get("/zones/1").json_at("season_starts") == "[3,6,9,12]"
  })
}

test "a zone can't count a reservoir twice, or have none" {
  with_server(() => {
    hydrologist = add_account("hana", :hydrologist)
    _ = add_reservoir(hydrologist, "High Tarn")
    for rest in ["[1,1]", "[]", "[1,2]", `[1],"season_starts":[]`, `[1],"season_starts":[13]`] {
      body = `{"name":"North","reservoir_ids":` + rest + "}"
      expect hydrologist.post("/zones", body).status() == 400
    }

    expect hydrologist.get("/zones").int_at("items.size") == 0
  })
}
