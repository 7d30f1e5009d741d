import keys
import tasks
import server/scenarios { Reply }
import ./scenes { Team, a, b, cautious_policy, simple_policy, with_lakes, with_policy }

with scenarios
with Keys, keys.KeyChecks = scenes.test_keys()

const path: Str = "/zones/1/changes"

fn Team.send(self, day: Str, body: Str) -> Reply { @hydrologist.put("{path}/{day}", body) }

fn Team.listed(self) -> Text { @viewer.get(path).json_at("items") }

fn giving(ids: [Int]) -> Text { json.object().put("reservoir_ids", ids).finish() }

fn numbers(from: Int, to: Int) -> List<Int> { List.filled_by(to + 1 - from, i => from + i) }

// Adds reservoirs 3 to 51.
fn Team.add_ponds(self) {
  for id in 3..=51 {
    pond = json.object().put("name", "Pond {id}").finish()
    expect @hydrologist.post("/reservoirs", pond).int_at("id") == id
  }
}

test "a hydrologist saves, replaces and removes changes, which are listed oldest first" {
  with_policy(team => {
    expect team.send("9999-12-31", `{"policy":` + simple_policy + "}").status() == 200
    saved = team.send("1900-01-01", giving([2, 1]))
    expect saved.body
      == `{"from_day":"1900-01-01","reservoir_ids":[1,2],"ranked_ids":[1,2],"policy":null}`

    listed = team.viewer.get(path)
    expect listed.json_at("items.0") == saved.body and listed.int_at("items.size") == 2
    expect listed.json_at("items.1.reservoir_ids") == "null"
    expect listed.json_at("items.1.policy") == team.viewer.get("/zones/1/policy").body

    replaced = team.send("9999-12-31", `{"reservoir_ids":[1,2],"ranked_ids":[2]}`)
    expect replaced.json_at("ranked_ids") == "[2]" and replaced.json_at("policy") == "null"
    expect team.hydrologist.delete("{path}/1900-01-01").status() == 204
    expect team.listed() == "[{replaced.body}]"
  })
}

test "a change that's replaced loses what the new one leaves out" {
  with_lakes([a], cautious_policy, team => {
    team.gauge(a, 70, "2025-06-01")
    team.gauge(b, 10, "2025-06-01")
    team.change("2025-06-01", giving([a, b]))
    expect team.report().json_at("totals.fullness_percent") == "40.00" and team.stage() == "watch"

    team.change("2025-06-01", `{"policy":` + cautious_policy + "}")
    expect team.viewer.get(path).json_at("items.0.reservoir_ids") == "null"
    expect team.report().json_at("totals.fullness_percent") == "70.00" and team.stage() == "normal"
  })
}

test "a change leaves the undated reservoirs and policy, and other zones, as they were" {
  with_policy(team => {
    hydrologist = team.hydrologist
    expect hydrologist.post("/zones", `{"name":"South","reservoir_ids":[2]}`).status() == 201
    expect hydrologist.put("/zones/2/policy", simple_policy).status() == 200
    revised = `{"reservoir_ids":[2],"policy":` + simple_policy.replace("50", "60") + "}"
    expect team.send("2025-01-01", revised).status() == 200
    expect team.viewer.get("/zones/1").json_at("reservoir_ids") == "[1,2]"
    expect team.viewer.get("/zones/1/policy").json_at("triggers.0.below") == "50.00"
    expect team.viewer.get("/zones/2/changes").int_at("items.size") == 0

    before = team.listed()
    expect hydrologist.put("/zones/2/changes/2025-01-01", giving([1])).status() == 200
    expect hydrologist.delete("/zones/2/changes/2025-01-01").status() == 204
    expect team.listed() == before
  })
}

test "a change that breaks the rules is refused, and alters nothing" {
  with_policy(team => {
    expect team.send("2025-01-01", giving([2])).status() == 200
    before = team.listed()
    expect team.operator.put("{path}/2025-01-01", giving([1])).status() == 403
    for body in [
      "\{}",
      `{"reservoir_ids":null,"policy":null}`,
      `{"ranked_ids":[1],"policy":` + simple_policy + "}",
      `{"reservoir_ids":[1],"ranked_ids":[2]}`,
      `{"reservoir_ids":[1],"ranked_ids":[]}`,
      `{"reservoir_ids":[1],"ranked_ids":[1,1]}`,
      `{"policy":` + simple_policy.replace("warning", "normal") + "}",
      `{"policy":{"recovery_days":5}}`,
      `{"reservoir_ids":[],"policy":` + simple_policy + "}",
      giving([1, 1]),
      giving([3]),
    ] {
      expect team.send("2025-01-01", body).status() == 400
    }

    expect team.send("1899-12-31", giving([1])).status() == 400
    expect team.hydrologist.delete("{path}/2025-01-02").status() == 404
    expect team.hydrologist.put("/zones/2/changes/2025-01-01", giving([1])).status() == 404
    expect team.viewer.get("/zones/2/changes").status() == 404
    expect team.listed() == before
  })
}

test "a path with no date or one before 1900 gets 404, except that saving an early change gets 400" {
  with_lakes([a], cautious_policy, team => {
    expect team.send("1899-12-31", giving([a])).status() == 400
    expect team.hydrologist.delete("{path}/1899-12-31").status() == 404
    expect team.hydrologist.put("/reservoirs/1/tables/1899-12-31", scenes.lake_table).status()
      == 404
    expect team.send("soon", giving([a])).status() == 404
  })
}

test "a zone with no policy can't have a change" {
  scenes.with_zone(team => {
    for body in [giving([1]), `{"policy":` + simple_policy + "}"] {
      refusal = team.send("2025-01-01", body)
      expect refusal.status() == 409 and refusal.text_at("code") == "no_policy"
    }

    expect team.listed() == "[]"
  })
}

test "a zone can have 20 changes, even when two race for the last place" {
  with_policy(team => {
    for year in 2001..=2019 {
      expect team.send("{year}-01-01", giving([1])).status() == 200
    }

    statuses = tasks.map_index(2, i => team.send("{2020 + i}-01-01", giving([1])).status())
    expect statuses.sorted() == [200, 409]

    before = team.listed()
    expect team.send("2030-01-01", giving([1])).status() == 409 and team.listed() == before
    expect team.send("2010-01-01", giving([2])).status() == 200
    expect team.viewer.get(path).int_at("items.size") == 20
  })
}

test "a zone can have 50 different reservoirs across all dates" {
  with_policy(team => {
    team.add_ponds()
    zone = `{"name":"North","reservoir_ids":[1]}`
    expect team.hydrologist.put("/zones/1", zone).status() == 200
    expect team.send("2025-01-01", giving(numbers(2, 51))).status() == 409
    expect team.listed() == "[]"
    expect team.send("2025-01-01", giving(numbers(2, 50))).status() == 200

    before = team.viewer.get("/zones/1").body
    wider = `{"name":"Wider","reservoir_ids":[1,51]}`
    expect team.hydrologist.put("/zones/1", wider).status() == 409
    expect team.viewer.get("/zones/1").body == before
    expect team.send("2099-01-01", giving([51])).status() == 409

    // What a request replaces no longer counts.
    expect team.send("2025-01-01", giving(numbers(3, 51))).status() == 200
    expect team.hydrologist.put("/zones/1", zone.replace("[1]", "[2]")).status() == 200
  })
}

test "a change and a correction can't both take a zone's 50th place" {
  with_policy(team => {
    team.add_ponds()
    expect team.send("2025-01-01", giving(numbers(1, 49))).status() == 200
    statuses = tasks.map_index(2, i => {
      if i == 0 { return team.send("2026-01-01", giving([50])).status() }
      team.hydrologist.put("/zones/1", `{"name":"North","reservoir_ids":[51]}`).status()
    })

    expect statuses.sorted() == [200, 409]
  })
}
