// Helpers for the tests that run the real server beside an empty database, on a simulated network
// and clock. The clock starts on 2027-03-01.
import json
import keys { FakeKeys }
import server/db { Schema }
import server/scenarios { Reply, TestClient, as_user }
import server/test_db
import ./access { Role }
import ./database
import ./main
import ./samples { date }
import ./stages { Stage }

const admin_token: Str = "the admin's token for tests"

// The test database accepts any client, so its password is empty.
pub fn test_keys() -> FakeKeys {
  FakeKeys.with_keys([("DATABASE_URL", "".bytes), ("ADMIN_TOKEN", admin_token.bytes)])
}

pub fn with_server(scene: fn()) { test_db.run(main.main, database.Migrations.steps, scene) }

fn with_token(name: Str, token: Str) -> TestClient {
  as_user(name).with_header("authorization", "Bearer {token}")
}

pub fn admin() -> TestClient { with_token("admin", admin_token) }

pub fn add_account(name: Str, role: Role) -> TestClient {
  body = json.object().put("name", name).put("role", role).finish()
  id = admin().post("/accounts", body).int_at("id")
  with_token(name, admin().post("/accounts/{id}/token", "").text_at("token"))
}

// The outlet is at level 0, with 500 m³ below it. Each millimetre above it holds 10 m³, up to the
// full level of 1000. So a level of 450 is 45% full.
pub const simple_table: Str = `{"outlet_level_mm":0,"full_level_mm":1000,"points":[{"level_mm":-50,"volume_m3":0},{"level_mm":1100,"volume_m3":11500}]}`

// It can hold 1,000,000 m³, and is p% full at a level of 1000 + 100p.
pub const lake_table: Str = `{"outlet_level_mm":1000,"full_level_mm":11000,"points":[{"level_mm":0,"volume_m3":0},{"level_mm":12000,"volume_m3":1200000}]}`

// Adds a reservoir that has always had `simple_table`, and returns its id.
pub fn add_reservoir(hydrologist: TestClient, name: Str) -> Int {
  id = hydrologist.post("/reservoirs", json.object().put("name", name).finish()).int_at("id")
  expect hydrologist.put("/reservoirs/{id}/tables/1900-01-01", simple_table).status() == 200
  id
}

// `entries` are JSON objects, separated by commas.
pub fn enter(operator: TestClient, reservoir_id: Int, entries: Str) -> Reply {
  operator.patch("/reservoirs/{reservoir_id}/readings", `{"readings":[` + entries + "]}")
}

pub data Team { hydrologist: TestClient, operator: TestClient, viewer: TestClient }

// Runs a scene in which reservoirs 1 and 2 serve zone 1. Both have `simple_table`.
pub fn with_zone(scene: fn(Team)) {
  with_server(() => {
    hydrologist = add_account("hana", :hydrologist)
    for name in ["High Tarn", "Low Tarn"] { _ = add_reservoir(hydrologist, name) }
    expect hydrologist.post("/zones", `{"name":"North","reservoir_ids":[1,2]}`).status() == 201
    scene(Team {
      hydrologist,
      operator: add_account("omar", :operator),
      viewer: add_account("vic", :viewer),
    })
  })
}

// Enters the same reading at both reservoirs, for each of these days.
pub fn Team.fill(self, from: Str, to: Str, level: Int, inflow: Int = 10) {
  entries = date(from).through(date(to)).map(day => {
    json.object().put("day", day).put("level_mm", level).put("inflow_m3", inflow).finish()
  })

  for id in [1, 2] {
    expect enter(@operator, id, entries.join(",")).status() == 204
  }
}

// Zone 1's report, for its latest day unless one is given.
pub fn Team.report(self, day: Str = "") -> Reply { @viewer.get("/zones/1/report?day={day}") }

// A warning under 50% and an emergency under 20%. Each eases after 5 days at 5 points over that.
pub const simple_policy: Str = `{"recovery_days":5,"recovery_margin":5,"triggers":[{"stage":"warning","measure":"fullness","below":50},{"stage":"emergency","measure":"fullness","below":20}]}`

pub fn with_policy(scene: fn(Team)) {
  with_zone(team => {
    expect team.hydrologist.put("/zones/1/policy", simple_policy).status() == 200
    scene(team)
  })
}

pub fn Team.stage(self, day: Str = "") -> Text { @report(day).text_at("recommendation.stage") }

// ## A zone with a lake

// A and B can each hold 1,000,000 m³, and the pond 10,000.
pub const a = 1
pub const b = 2
pub const pond = 3

pub const usual_policy: Str = `{"recovery_days":3,"recovery_margin":5,"min_years":2,"triggers":[{"stage":"watch","measure":"fullness","below":60},{"stage":"severe","measure":"storage_percentile","below":10}]}`

// Runs a scene in which zone 1 has A alone, and `usual_policy`.
pub fn with_lake(scene: fn(Team)) {
  with_zone(team => {
    hydrologist = team.hydrologist
    expect add_reservoir(hydrologist, "Pond") == pond
    for id in [a, b, pond] {
      volumes = lake_table.replace("1200000", if id == pond { "12000" } else { "1200000" })
      expect hydrologist.put("/reservoirs/{id}/tables/2000-01-01", volumes).status() == 200
    }

    expect hydrologist.put("/zones/1", `{"name":"North","reservoir_ids":[1]}`).status() == 200
    expect hydrologist.put("/zones/1/policy", usual_policy).status() == 200
    scene(team)
  })
}

// Enters the level that's this full, and an inflow, for one day or for each up to `to`.
pub fn Team.gauge(self, id: Int, percent: Int, from: Str, to: Str? = none, inflow: Int = 10) {
  entries = date(from).through(date(to else from)).map(day => {
    entry = json.object().put("day", day).put("level_mm", 1000 + 100 * percent)
    entry.put("inflow_m3", inflow).finish()
  })

  expect enter(@operator, id, entries.join(",")).status() == 204
}

pub fn Team.try_to_confirm(self, day: Str, stage: Stage) -> Int {
  seen = json.object().put("day", day).put("stage", stage).finish()
  add_account("{stage} {day}", :duty_manager).post("/zones/1/confirmations", seen).status()
}

pub fn Team.confirm(self, day: Str, stage: Stage) { expect @try_to_confirm(day, stage) == 201 }

// The stage, the day that it began, and the recovery days counted.
pub fn Team.standing(self, day: Str) -> Text {
  found = json.parse(@report(day).body).at("recommendation").decode<Standing>()
  "{found.stage} since {found.since}, {found.recovery_days_counted} counted"
}

data Standing is json.Json { stage: Stage, since: Text, recovery_days_counted: Int }

// The status of the policy's last trigger, which is the one on a percentile.
pub fn Team.trigger(self, day: Str) -> Text {
  report = @report(day)
  last = report.int_at("recommendation.triggers.size") - 1
  report.text_at("recommendation.triggers.{last}.status")
}
