import keys
import server/scenarios
import ./scenes { add_account, add_reservoir, simple_table, with_server }

with scenarios
with Keys, keys.KeyChecks = scenes.test_keys()

test "a hydrologist adds, replaces and removes a reservoir's tables" {
  with_server(() => {
    hydrologist = add_account("hana", :hydrologist)
    path = "/reservoirs/{add_reservoir(hydrologist, "High Tarn")}/tables"
    expect hydrologist.put("{path}/2020-01-01", simple_table).int_at("usable_capacity_m3") == 10_000

    silted = simple_table.replace("11500", "5750")
    expect hydrologist.put("{path}/2020-01-01", silted).status() == 200
    listed = hydrologist.get(path)
    expect listed.int_at("items.size") == 2
    expect listed.int_at("items.0.usable_capacity_m3") == 10_000
    expect listed.int_at("items.1.usable_capacity_m3") == 5000

    expect hydrologist.delete("{path}/2020-01-01").status() == 204
    expect hydrologist.delete("{path}/2020-01-01").status() == 404
    expect hydrologist.get(path).int_at("items.size") == 1
  })
}

test "a table that's refused leaves the old one in place" {
  with_server(() => {
    hydrologist = add_account("hana", :hydrologist)
    path = "/reservoirs/{add_reservoir(hydrologist, "High Tarn")}/tables"
    refused = hydrologist.put("{path}/1900-01-01", simple_table.replace("-50", "50"))
    expect refused.status() == 400 and refused.text_at("code") == "not_covered"
    expect hydrologist.get(path).int_at("items.0.points.0.level_mm") == -50
    expect hydrologist.put("/reservoirs/9/tables/1900-01-01", simple_table).status() == 404
  })
}

test "at the limit, a table can be replaced but not added" {
  with_server(() => {
    hydrologist = add_account("hana", :hydrologist)
    path = "/reservoirs/{add_reservoir(hydrologist, "High Tarn")}/tables"
    for year in 1901..1950 {
      expect hydrologist.put("{path}/{year}-01-01", simple_table).status() == 200
    }

    expect hydrologist.put("{path}/1950-01-01", simple_table).text_at("code") == "too_many_tables"
    expect hydrologist.put("{path}/1949-01-01", simple_table).status() == 200

    // The limit is for each reservoir.
    other = add_reservoir(hydrologist, "Low Tarn")
    expect hydrologist.put("/reservoirs/{other}/tables/1950-01-01", simple_table).status() == 200
  })
}

test "removing a table leaves other reservoirs' alone" {
  scenes.with_zone(team => {
    expect team.hydrologist.delete("/reservoirs/1/tables/1900-01-01").status() == 204
    expect team.viewer.get("/reservoirs/1/tables").int_at("items.size") == 0
    expect team.viewer.get("/reservoirs/2/tables").int_at("items.size") == 1
  })
}
