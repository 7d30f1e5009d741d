// The routes for changes to a zone's reservoirs or policy. Each applies from a day, so a new
// reservoir or a revised drought plan doesn't rewrite the years before it.
import error
import json { AsText, Json }
import sql { Row }
import time { Date }
import server/db { Tx }
import server/http { SignedIn }
import server/verbs { Verbs }
import ./access { Hydrologist }
import ./policies
import ./policy { Policy }
import ./route_limits
import ./schedule { Change, Lineup, Schedule }
import ./values { RecordDay }
import ./zones { ReservoirIds, Zone }

const max_changes = 20  // for each zone

pub fn add_routes(edit router: http.Router<Text>) {
  router.query("GET /zones/:id/changes", list_changes)
  router.change("DELETE /zones/:id/changes/:from_day", remove_change)
  router.with(route_limits.large_body, group => {
    group.change("PUT /zones/:id/changes/:from_day", put_change)
  })
}

data ChangeRow is Row {
  zone_id: Int,
  from_day: Date,
  reservoir_ids: List<Int>?,
  ranked_ids: List<Int>?,
  policy: AsText<Policy>?,
}

fn ChangeRow.lineup(self) -> Lineup? {
  Lineup { reservoir_ids: try @reservoir_ids, ranked_ids: try @ranked_ids }
}

pub fn load(edit tx: Tx, zone: Zone) -> Schedule {
  claim if succeeds { result.zone_id == zone.id.value }
  claim if succeeds {
    result.undated.reservoir_ids == zone.reservoir_ids
      and result.undated.ranked_ids == zone.reservoir_ids
  }

  rows = tx.all<ChangeRow>(
    "select * from {access.changes()} where zone_id = {zone.id} order by from_day"
  )

  Schedule {
    zone_id: zone.id.value,
    undated: Lineup { reservoir_ids: zone.reservoir_ids, ranked_ids: zone.reservoir_ids },
    changes: rows.map(saved => Change {
      from_day: saved.from_day,
      lineup: saved.lineup(),
      policy: saved.policy?.value,
    }),
  }
}

// Call this after a write. Its failure rolls that back.
pub fn require_within_limits(edit tx: Tx, zone: Zone) {
  planned = load(edit tx, zone)
  if planned.changes.size > max_changes {
    fail error.conflict("a zone can have {max_changes} changes", code: "too_many_changes")
  }

  if planned.reservoir_ids().size > zones.max_reservoirs {
    fail error.conflict(
      "a zone can have {zones.max_reservoirs} different reservoirs across all dates",
      code: "too_many_reservoirs",
    )
  }
}

data ChangeView {
  from_day: Date,
  reservoir_ids: List<Int>?,
  ranked_ids: List<Int>?,
  policy: Policy?,
}

ChangeView is Json { writes_null = true }

fn view(change: Change) -> ChangeView {
  ChangeView {
    from_day: change.from_day,
    reservoir_ids: change.lineup?.reservoir_ids,
    ranked_ids: change.lineup?.ranked_ids,
    policy: change.policy,
  }
}

data ChangeList is Json { items: List<ChangeView> }

fn list_changes(_: SignedIn<Text>, edit tx: Tx, id: Int) -> ChangeList {
  zone = zones.load(edit tx, id)
  ChangeList { items: load(edit tx, zone).changes.map(view) }
}

data NewChange is Json { reservoir_ids: ReservoirIds?, ranked_ids: ReservoirIds?, policy: Policy? }

fn NewChange.checked(self, from_day: Date) -> Change {
  error.check(RecordDay.of(from_day) is not none, "the day is before 1900", code: "before_1900")
  error.check(
    @reservoir_ids is not none or @policy is not none,
    "a change needs reservoir_ids, a policy or both",
    code: "empty_change",
  )

  if @ranked_ids is some(ranked) {
    error.check(
      @reservoir_ids is some(serving) and ranked.all(id => serving.has(id)),
      "each of ranked_ids has to be in the change's reservoir_ids",
      code: "not_serving",
    )
  }

  if @policy is some(policy) { policies.require_sound(policy) }
  lineup = @reservoir_ids.map(serving => Lineup {
    reservoir_ids: serving.sorted(),
    ranked_ids: (@ranked_ids else serving).sorted(),
  })

  Change { from_day, lineup, policy: @policy }
}

// The day isn't a RecordDay, since one that's too early gets 400 here, and not a path's 404.
fn put_change(
  hydrologist: Hydrologist,
  edit tx: Tx,
  id: Int,
  from_day: Date,
  new: NewChange,
) -> ChangeView {
  zone = zones.load(edit tx, id)
  change = new.checked(from_day)
  if change.lineup is some(lineup) { zones.require_known(edit tx, lineup.reservoir_ids) }
  if policies.load(edit tx, id) is none {
    fail error.conflict("the zone has no policy yet", code: "no_policy")
  }

  rows = access.changes_for(hydrologist)
  tx.execute("delete from {rows} where zone_id = {id} and from_day = {from_day}")
  tx.insert(rows, ChangeRow {
    zone_id: id,
    from_day,
    reservoir_ids: change.lineup?.reservoir_ids,
    ranked_ids: change.lineup?.ranked_ids,
    policy: change.policy.map(policy => AsText(policy)),
  })

  require_within_limits(edit tx, zone)
  view(change)
}

fn remove_change(hydrologist: Hydrologist, edit tx: Tx, id: Int, from_day: RecordDay) {
  rows = access.changes_for(hydrologist)
  tx.must_change("delete from {rows} where zone_id = {id} and from_day = {from_day}")
}
