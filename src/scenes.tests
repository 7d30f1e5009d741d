// Helpers for the tests that run the real server beside an empty database, on a simulated network
// and clock. The clock starts on 2027-03-01.
import json
import keys { FakeKeys }
import server/db { Schema }
import server/scenarios { Reply, TestClient, as_user }
import server/test_db
import ./access { Role }
import ./database
import ./main
import ./policy { Measure }
import ./recommendation { Recommendation }
import ./samples { date }
import ./stages { Stage }
import ./triggers { Status }

const admin_token: Str = "the admin's token for tests"

// The test database accepts any client, so its password is empty.
pub fn test_keys() -> FakeKeys {
  FakeKeys.with_keys([("DATABASE_URL", "".bytes), ("ADMIN_TOKEN", admin_token.bytes)])
}

pub fn with_server(scene: fn()) { test_db.run(main.main, database.Migrations.steps, scene) }

fn with_token(name: Str, token: Str) -> TestClient {
  as_user(name).with_header("authorization", "Bearer {token}")
}

pub fn admin() -> TestClient { with_token("admin", admin_token) }

pub fn add_account(name: Str, role: Role) -> TestClient {
  body = json.object().put("name", name).put("role", role).finish()
  id = admin().post("/accounts", body).int_at("id")
  with_token(name, admin().post("/accounts/{id}/token", "").text_at("token"))
}

// The outlet is at level 0, with 500 m³ below it. Each millimetre above it holds 10 m³, up to the
// full level of 1000. So a level of 450 is 45% full.
pub const simple_table: Str = `{"outlet_level_mm":0,"full_level_mm":1000,"points":[{"level_mm":-50,"volume_m3":0},{"level_mm":1100,"volume_m3":11500}]}`

// Adds a reservoir that has always had `simple_table`, and returns its id.
pub fn add_reservoir(hydrologist: TestClient, name: Str) -> Int {
  id = hydrologist.post("/reservoirs", json.object().put("name", name).finish()).int_at("id")
  expect hydrologist.put("/reservoirs/{id}/tables/1900-01-01", simple_table).status() == 200
  id
}

// `entries` are JSON objects, separated by commas.
pub fn enter(operator: TestClient, reservoir_id: Int, entries: Str) -> Reply {
  operator.patch("/reservoirs/{reservoir_id}/readings", `{"readings":[` + entries + "]}")
}

// ## A zone and its team

pub data Team {
  hydrologist: TestClient,
  operator: TestClient,
  viewer: TestClient,
  manager: TestClient,
}

// Their accounts are numbered from 2, in this order.
fn add_team() -> Team {
  Team {
    hydrologist: add_account("hana", :hydrologist),
    operator: add_account("omar", :operator),
    viewer: add_account("vic", :viewer),
    manager: add_account("dee", :duty_manager),
  }
}

fn Team.add_zone(self, reservoir_ids: [Int]) {
  north = json.object().put("name", "North").put("reservoir_ids", reservoir_ids).finish()
  expect @hydrologist.post("/zones", north).status() == 201
}

// Runs a scene in which reservoirs 1 and 2 serve zone 1. Both have `simple_table`.
pub fn with_zone(scene: fn(Team)) {
  with_server(() => {
    team = add_team()
    for name in ["High Tarn", "Low Tarn"] { _ = add_reservoir(team.hydrologist, name) }
    team.add_zone([1, 2])
    scene(team)
  })
}

// A warning under 50% and an emergency under 20%. Each eases after 5 days at 5 points over that.
pub const simple_policy: Str = `{"recovery_days":5,"recovery_margin":5,"triggers":[{"stage":"warning","measure":"fullness","below":50},{"stage":"emergency","measure":"fullness","below":20}]}`

pub fn with_policy(scene: fn(Team)) {
  with_zone(team => {
    team.set_policy(simple_policy)
    scene(team)
  })
}

// ## A zone of lakes

// A and B can each hold 1,000,000 m³, and the pond 10,000.
pub const a = 1
pub const b = 2
pub const pond = 3

// It's p% full at a level of 1000 + 100p.
pub const lake_table: Str = `{"outlet_level_mm":1000,"full_level_mm":11000,"points":[{"level_mm":0,"volume_m3":0},{"level_mm":12000,"volume_m3":1200000}]}`

pub const low_fullness: Str = `{"stage":"watch","measure":"fullness","below":60}`

pub fn low_rank(stage: Stage, measure: Measure = :storage_percentile, below: Int = 10) -> Text {
  json.object().put("stage", stage).put("measure", measure).put("below", below).finish()
}

// A recovery takes 3 days, and a percentile takes 2 earlier years.
pub fn policy_with(listed: [Str], margin: Int = 5) -> Text {
  `{"recovery_days":3,"recovery_margin":`
    + "{margin}"
    + `,"min_years":2,"triggers":[`
    + listed.join(",")
    + "]}"
}

pub const usual_policy: Text = policy_with([low_fullness, low_rank(:severe)])
pub const cautious_policy: Text = policy_with([low_fullness, low_rank(:severe, below: 40)])
pub const emergency_policy: Text = policy_with([low_rank(:emergency), low_fullness])
pub const inflow_policy: Text = policy_with([low_rank(:severe, :inflow_percentile)])

// Runs a scene that has A, B and the pond, each with its table from 2000. `ids` serve zone 1.
pub fn with_lakes(ids: [Int], policy: Str = usual_policy, scene: fn(Team)) {
  with_server(() => {
    team = add_team()
    for (id, most) in [(a, "1200000"), (b, "1200000"), (pond, "12000")] {
      lake = json.object().put("name", "Lake {id}").finish()
      expect team.hydrologist.post("/reservoirs", lake).int_at("id") == id
      team.set_table(id, "2000-01-01", lake_table.replace("1200000", most))
    }

    team.add_zone(ids)
    team.set_policy(policy)
    scene(team)
  })
}

// ## What the team does

pub fn Team.set_table(self, id: Int, from_day: Str, volumes: Str) {
  expect @hydrologist.put("/reservoirs/{id}/tables/{from_day}", volumes).status() == 200
}

pub fn Team.set_policy(self, policy: Str) {
  expect @hydrologist.put("/zones/1/policy", policy).status() == 200
}

pub fn Team.change(self, day: Str, body: Str) {
  expect @hydrologist.put("/zones/1/changes/{day}", body).status() == 200
}

// Gives `usual_policy` from this day, with one piece of its text replaced.
pub fn Team.revise(self, day: Str, piece: Str, replacement: Str) {
  @change(day, `{"policy":` + usual_policy.replace(piece, replacement) + "}")
}

fn Team.enter_daily(self, id: Int, from: Str, to: Str, field: Str, level: Int, inflow: Int) {
  entries = date(from).through(date(to)).map(day => {
    json.object().put("day", day).put(field, level).put("inflow_m3", inflow).finish()
  })

  expect enter(@operator, id, entries.join(",")).status() == 204
}

// Enters the same reading at reservoirs 1 and 2, for each of these days.
pub fn Team.fill(self, from: Str, to: Str, level: Int, inflow: Int = 10) {
  for id in [1, 2] { @enter_daily(id, from, to, "level_mm", level, inflow) }
}

// Enters the level at which a lake is this full, and an inflow, for one day or for each up to `to`.
pub fn Team.gauge(self, id: Int, percent: Int, from: Str, to: Str? = none, inflow: Int = 10) {
  @enter_daily(id, from, to else from, "level_mm", 1000 + 100 * percent, inflow)
}

// Like `gauge`, but the level is an estimate.
pub fn Team.estimate(self, id: Int, percent: Int, from: Str, to: Str? = none) {
  @enter_daily(id, from, to else from, "estimated_level_mm", 1000 + 100 * percent, 10)
}

pub fn Team.try_to_confirm(self, day: Str, stage: Stage) -> Reply {
  seen = json.object().put("day", day).put("stage", stage).finish()
  @manager.post("/zones/1/confirmations", seen)
}

pub fn Team.confirm(self, day: Str, stage: Stage) {
  expect @try_to_confirm(day, stage).status() == 201
}

// ## What the team sees

// Zone 1's report, for its latest day unless one is given.
pub fn Team.report(self, day: Str = "") -> Reply { @viewer.get("/zones/1/report?day={day}") }

pub fn Team.stage(self, day: Str = "") -> Text { @report(day).text_at("recommendation.stage") }

fn Team.recommended(self, day: Str) -> Recommendation {
  json.decode<Recommendation>(@report(day).json_at("recommendation"))
}

// The stage, the day that it began, and the recovery days counted.
pub fn Team.standing(self, day: Str) -> Text {
  found = @recommended(day)
  "{found.stage} since {found.since}, {found.recovery_days_counted} counted"
}

// The status of the day's one trigger on this measure.
pub fn Team.trigger(self, day: Str, measure: Measure = :storage_percentile) -> Status {
  listed = @recommended(day).triggers.filter(shown => shown.measure == measure)
  expect listed.size == 1
  listed[0].status
}

// The stage, the recovery days counted, and the status of the storage percentile's trigger.
pub fn Team.outcome(self, day: Str) -> (Stage, Int, Status) {
  found = @recommended(day)
  (found.stage, found.recovery_days_counted, @trigger(day))
}

// Checks that there's nothing for the duty manager to go by, or to confirm.
pub fn Team.expect_no_recommendation(self, day: Str) {
  expect @report(day).json_at("recommendation") == "null"
  expect @report(day).json_at("needs_confirmation") == "false"
  expect @try_to_confirm(day, :normal).status() == 409
}
