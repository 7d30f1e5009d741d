// Runs generated edits on both the server and a plain model of its rules, and compares their
// reports. This covers what no proof can see, which is the rows that each statement reads and
// writes.
import json
import server/scenarios { TestClient }
import ./scenes { Team, enter, simple_policy, with_policy }
import ./stages { Stage }

with scenarios
with Keys, keys.KeyChecks = scenes.test_keys()

// There are few of each, so that edits often meet.
type Id = Int where 1 <= it <= 2
type Day = Int where 1 <= it <= 7
type Recovery = Int where 1 <= it <= 3

// Under `simple_table`, these are on either side of `simple_policy`'s thresholds and margins.
table Gauge | level: Int? {
  high      | 550
  very_low  | 199
  low       | 499
  marginal  | 549
  broken    | none
}

table Sources | ids: List<Int> {
  both        | [1, 2]
  first       | [1]
  second      | [2]
}

type Gives = reservoirs(Sources) | policy(Recovery) | everything(Sources, Recovery)

type Action =
  | fill(from: Day, to: Day, gauge: Gauge)
  | set_level(reservoir: Id, day: Day, gauge: Gauge)
  | set_estimate(reservoir: Id, day: Day, gauge: Gauge)
  | withdraw_inflow(reservoir: Id, day: Day)
  | set_sources(zone: Id, sources: Sources)
  | set_recovery(zone: Id, days: Recovery)
  | set_change(zone: Id, day: Day, gives: Gives)
  | remove_change(zone: Id, day: Day)
  | confirm(zone: Id)

type Actions = List<Action> where 6 <= it.size <= 14

fn date_of(day: Int) -> Text { "2027-02-0{day}" }

// ## The model

data Signed { day: Int, stage: Stage }
data ModelChange { sources: List<Int>? = none, recovery_days: Int? = none }

data ModelZone {
  sources: List<Int>,
  recovery_days: Int,
  signed: List<Signed> = [],
  changes: Map<Int, ModelChange> = Map(),
}

data Terms { sources: List<Int>, recovery_days: Int, changed_on: Int? = none }

fn ModelZone.on(self, day: Int) -> Terms {
  var terms = Terms { sources: @sources, recovery_days: @recovery_days }
  for earlier in 1..=day {
    change = @changes.get(earlier) else continue
    terms.changed_on = earlier
    if change.sources is some(ids) { terms.sources = ids }
    if change.recovery_days is some(days) { terms.recovery_days = days }
  }

  terms
}

// Readings are kept by reservoir and day.
data Model {
  zones: Map<Int, ModelZone>,
  levels: Map<(Int, Int), Int> = Map(),
  estimates: Map<(Int, Int), Int> = Map(),
  inflows: Set<(Int, Int)> = Set(),
}

fn Model.level(self, id: Int, day: Int) -> Int? {
  @levels.get((id, day)) else @estimates.get((id, day))
}

fn Model.estimated_ids(self, supplied: ModelZone, day: Int) -> List<Int> {
  supplied.on(day).sources.filter(id => @estimates.has((id, day)) and not @levels.has((id, day)))
}

fn Model.is_complete(self, supplied: ModelZone, day: Int) -> Bool {
  supplied.on(day).sources.all(id => @levels.has((id, day)) and @inflows.has((id, day)))
}

// The strictest stage whose threshold, with this margin added, the zone is sure to be under.
fn Model.called_for(self, supplied: ModelZone, day: Int, margin: Int) -> Int {
  sources = supplied.on(day).sources
  percent = sources.sum(id => @level(id, day) else 1000) / (10 * sources.size)
  if percent < 20 + margin { return Int(Stage.emergency) }
  if percent < 50 + margin { Int(Stage.warning) } else { Int(Stage.normal) }
}

// How far a stage that stood on one day has eased by another.
fn Model.eased(self, supplied: ModelZone, start: Int, from: Int, last: Int) -> Int {
  var stage = start
  for day in from..=last {
    terms = supplied.on(day)
    recovery = List.filled_by(terms.recovery_days, back => day - back)
    if terms.changed_on is some(changed) and recovery.any(each => each < changed) { continue }
    while recovery.all(
      each => @is_complete(supplied, each) and @called_for(supplied, each, 5) < stage
    ) {
      stage -= 1
    }
  }

  stage
}

// The strictest that's left of each day's trigger and of the latest confirmation.
fn Model.stage(self, supplied: ModelZone, last: Int) -> Stage? {
  var stage = 0
  if supplied.signed.last_where(each => each.day <= last) is some(signed) {
    stage = @eased(supplied, Int(signed.stage), signed.day, last)
  }

  for day in 1..=last {
    stage = max(stage, @eased(supplied, @called_for(supplied, day, 0), day, last))
  }

  has_fullness = supplied.on(last).sources.all(id => @level(id, last) is not none)
  if has_fullness or stage > 0 { Stage.all[stage] } else { none }
}

// A drought's confirmation only lasts for as long as its stage does, without a break.
fn Model.needs_confirmation(self, supplied: ModelZone, day: Int) -> Bool {
  stage = @stage(supplied, day) else return false
  signed = supplied.signed.last_where(each => each.day <= day) else return true
  for earlier in signed.day..day {
    if stage != :normal and @stage(supplied, earlier) != stage { return true }
  }

  signed.stage != stage
}

fn Model.current_day(self, supplied: ModelZone) -> Int? {
  for day in reverse 1..8 {
    is_read =
      supplied.on(day).sources.any(id => @level(id, day) is not none or @inflows.has((id, day)))
    if is_read or supplied.signed.any(signed => signed.day == day) { return day }
  }

  none
}

// ## Driving both

fn Model.set_estimate(edit self, team: Team, id: Int, day: Int, gauge: Gauge) {
  entry = `{"day":"` + date_of(day) + `","estimated_level_mm":` + json.encode(gauge.level) + "}"
  expect enter(team.operator, id, entry).status() == 204
  if gauge.level is some(known) {
    @estimates[(id, day)] = known
  } else {
    _ = @estimates.swap_remove((id, day))
  }
}

fn Model.set_level(edit self, team: Team, id: Int, day: Int, gauge: Gauge) {
  level = if gauge.level is some(known) { "{known}" } else { "null" }
  expect enter(team.operator, id, `{"day":"` + date_of(day) + `","level_mm":` + level + "}")
      .status()
    == 204
  if gauge.level is some(known) {
    @levels[(id, day)] = known
  } else {
    _ = @levels.swap_remove((id, day))
  }
}

fn Model.set_inflow(edit self, team: Team, id: Int, day: Int, is_read: Bool) {
  inflow = if is_read { "10" } else { "null" }
  expect enter(team.operator, id, `{"day":"` + date_of(day) + `","inflow_m3":` + inflow + "}")
      .status()
    == 204
  if is_read { @inflows.add((id, day)) } else { _ = @inflows.swap_remove((id, day)) }
}

fn policy_of(recovery_days: Int) -> Text {
  simple_policy.replace(`"recovery_days":5`, `"recovery_days":` + "{recovery_days}")
}

fn Model.set_change(edit self, team: Team, id: Int, day: Int, gives: Gives) {
  change = match gives {
    :reservoirs(sources) => ModelChange { sources: sources.ids }
    :policy(days) => ModelChange { recovery_days: days }
    :everything(sources, days) => ModelChange { sources: sources.ids, recovery_days: days }
  }

  policy = change.recovery_days.map(days => policy_of(days)) else "null"
  body = `{"reservoir_ids":` + json.encode(change.sources) + `,"policy":` + policy + "}"
  expect team.hydrologist.put("/zones/{id}/changes/{date_of(day)}", body).status() == 200
  @zones[id].changes[day] = change
}

// Checks that an edit leaves every byte of the report for the eve of this day as it was.
fn keeps_the_past(team: Team, id: Int, day: Int, edit_change: fn()) {
  path = "/zones/{id}/report?day={if day == 1 { "2027-01-31" } else { date_of(day - 1) }}"
  before = team.viewer.get(path).body
  edit_change()
  expect team.viewer.get(path).body == before
}

// Tries every stage. Only the recommended one is accepted, and not twice in a row.
fn Model.confirm(edit self, manager: TestClient, id: Int) {
  day = @current_day(@zones[id]) else return
  for stage in Stage.all {
    signed = Signed { day, stage }
    is_accepted = @stage(@zones[id], day) == stage and @zones[id].signed.last() != signed
    seen = json.object().put("day", date_of(day)).put("stage", stage).finish()
    expect manager.post("/zones/{id}/confirmations", seen).status()
      == if is_accepted { 201 } else { 409 }
    if is_accepted { @zones[id].signed.push(signed) }
  }
}

fn Model.act(edit self, team: Team, action: Action) {
  match action {
    :fill(from, to, gauge) => for day in min(from, to)..=max(from, to) {
      for id in [1, 2] {
        @set_level(team, id, day, gauge)
        @set_inflow(team, id, day, true)
      }
    }
    :set_level(id, day, gauge) => @set_level(team, id, day, gauge)
    :set_estimate(id, day, gauge) => @set_estimate(team, id, day, gauge)
    :withdraw_inflow(id, day) => @set_inflow(team, id, day, false)
    :set_sources(id, sources) => {
      @zones[id].sources = sources.ids
      body = json.object().put("name", "{id}").put("reservoir_ids", @zones[id].sources).finish()
      expect team.hydrologist.put("/zones/{id}", body).status() == 200
    }
    :set_recovery(id, days) => {
      @zones[id].recovery_days = days
      expect team.hydrologist.put("/zones/{id}/policy", policy_of(days)).status() == 200
    }
    :set_change(id, day, gives) =>
      keeps_the_past(team, id, day, () => @set_change(team, id, day, gives))
    :remove_change(id, day) => keeps_the_past(team, id, day, () => {
      expect team.hydrologist.delete("/zones/{id}/changes/{date_of(day)}").status()
        == if @zones[id].changes.swap_remove(day) is none { 404 } else { 204 }
    })
    :confirm(id) => @confirm(team.manager, id)
  }
}

fn Model.compare(self, viewer: TestClient, id: Int) {
  supplied = @zones[id]
  expect viewer.get("/zones/{id}/confirmations").int_at("items.size") == supplied.signed.size
  current = @current_day(supplied).map(day => date_of(day)) else "2027-03-01"
  expect viewer.get("/zones/{id}/report").text_at("day") == current

  for day in 1..=7 {
    report = json.parse(viewer.get("/zones/{id}/report?day={date_of(day)}").body)
    signed = supplied.signed.last_where(each => each.day <= day)
    expect report.at("is_complete").bool() == @is_complete(supplied, day)
    expect report.at("recommendation").decode<Staged?>()?.stage == @stage(supplied, day)
    expect report.at("estimated_ids").decode<List<Int>>() == @estimated_ids(supplied, day)
    expect report.at("ranked_ids").decode<List<Int>>() == supplied.on(day).sources
    expect report.at("changed_on").opt_text() == supplied.on(day).changed_on.map(date_of)
    expect report.at("confirmed").decode<Staged?>()?.stage == signed?.stage
    expect report.at("needs_confirmation").bool() == @needs_confirmation(supplied, day)
  }
}

data Staged is json.Json { stage: Stage }

fn play(actions: [Action]) {
  with_policy(team => {
    expect team.hydrologist.post("/zones", `{"name":"South","reservoir_ids":[2]}`).status() == 201
    var model = Model {
      zones: Map.of_pairs([
        (1, ModelZone { sources: [1, 2], recovery_days: 5 }),
        (2, ModelZone { sources: [2], recovery_days: 2 }),
      ]),
    }

    model.act(team, :set_recovery(2, 2))
    for action in actions { model.act(team, action) }
    for id in [1, 2] { model.compare(team.viewer, id) }
  })
}

test "the server agrees with a plain model" (actions: Actions) {
  set_time_limit(5m)
  play(actions)
}

test "zones that share a reservoir keep their own policies" {
  play([:fill(1, 1, :low), :fill(2, 7, :high)])
}

test "one zone's confirmation moves neither the stage nor the current day of another" {
  play([:set_sources(1, :first), :fill(1, 2, :high), :set_level(1, 4, :very_low), :confirm(1)])
}

test "a confirmation holds from its own day, and after all its readings are withdrawn" {
  play([
    :set_level(2, 3, :low),
    :confirm(2),
    :set_level(2, 3, :broken),
    :fill(5, 7, :high),
    :confirm(2),
  ])
}

test "with a gap in its recovery, a lifted stage is back only if its trigger is still on record" {
  play([
    :fill(1, 1, :very_low),
    :confirm(2),
    :fill(2, 3, :high),
    :confirm(2),
    :withdraw_inflow(2, 2),
    :set_level(2, 1, each(Gauge.all)),
  ])
}

test "a stage that was confirmed on an estimate stands after that's overridden or withdrawn" {
  play([
    :set_estimate(2, 1, :very_low),
    :confirm(2),
    each(Action.fill(1, 1, :high), Action.set_estimate(2, 1, :broken)),
    :fill(2, 7, :high),
    :set_level(2, 2, :broken),
    :set_estimate(2, 2, :high),
  ])
}

test "a confirmation lapses once the stage has moved either way" {
  play([:fill(1, 1, :low), :confirm(2), :fill(2, 3, each(Gauge.all)), :fill(4, 7, :low)])
}

test "a drought outlasts the reservoir that caused it, until a recovery after the change" {
  play([
    :fill(1, 7, :high),
    :set_level(2, 2, :very_low),
    :set_change(2, 3, :everything(:first, 3)),
    :set_change(2, each(4, 5, 6), :policy(2)),
    :set_change(1, 2, :reservoirs(:second)),
    :remove_change(1, 2),
  ])
}
