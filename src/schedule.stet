// A zone's dated changes, and which reservoirs they give it on each day.
import time { Date }
import ./calendar
import ./policy { Policy }

// The reservoirs that serve a zone, and those of them that its ranks go by. Each is in rising
// order.
pub data Lineup { reservoir_ids: List<Int>, ranked_ids: List<Int> }
  where every id in @ranked_ids { @reservoir_ids.has(id) }

pub data Change { from_day: Date, lineup: Lineup?, policy: Policy? }

// A zone's changes, oldest first. A proof can't see a query's order, so it's checked here.
pub type Changes = List<Change>
  where every j in 0..it.size {
    every i in 0..j { it[i].from_day < it[j].from_day }
  }

// A zone's reservoirs. `undated` applies until a change gives others.
pub data Schedule { zone_id: Int, undated: Lineup, changes: Changes }
  where @undated.ranked_ids == @undated.reservoir_ids

pub fn Schedule.on(self, day: Date) -> read Lineup {
  claim if every change in @changes { change.lineup is none or day < change.from_day } {
    result == @undated
  }

  // Reservoirs serve from their own day, until others take over.
  claim every change in @changes {
    is_replaced = any next in @changes {
      next.lineup is not none and change.from_day < next.from_day <= day
    }

    if change.lineup is some(lineup) and change.from_day <= day and not is_replaced {
      result == lineup
    }
  }

  @changes.last_where(change => change.from_day <= day and change.lineup is not none)?.lineup
    else @undated
}

// All that a report for this day may go by.
pub fn Schedule.up_to(self, day: Date) -> Schedule {
  claim result.zone_id == @zone_id and result.undated == @undated
  claim result.changes == @changes.filter(change => change.from_day <= day)

  Schedule { ..self, changes: @changes.filter(change => change.from_day <= day) }
}

// So saving, replacing or removing a change gives the report for an earlier day nothing new.
pub proof fn a_change_never_reaches_back(then: Schedule, now: Schedule, changed: Date, day: Date) {
  require then.zone_id == now.zone_id and then.undated == now.undated and day < changed
  require then.changes.filter(change => change.from_day != changed)
    == now.changes.filter(change => change.from_day != changed)
  claim then.up_to(day) == now.up_to(day)

  earlier_changes_are_others(then.changes, changed, day)
  earlier_changes_are_others(now.changes, changed, day)
}

proof fn earlier_changes_are_others(changes: [Change], changed: Date, day: Date) {
  require day < changed
  claim changes.filter(change => change.from_day <= day)
    == changes.filter(change => change.from_day != changed).filter(change => change.from_day <= day)
}

pub fn Schedule.lineups(self) -> List<Lineup> {
  claim every day: Date { result.has(@on(day)) }

  [@undated] + @changes.filter_map(change => change.lineup)
}

// Every reservoir that the zone has on any day.
pub fn Schedule.reservoir_ids(self) -> List<Int> {
  claim every day: Date {
    every id in @on(day).reservoir_ids { result.has(id) }
  }

  claim every j in 0..result.size {
    every i in 0..j { result[i] != result[j] }
  }

  ids = @lineups().flat_map(lineup => lineup.reservoir_ids)
  distinct_ids = Set.of(ids).keys()
  prove every id in ids { distinct_ids.has(id) }
  distinct_ids
}

// Days on which a reservoir serves a zone, including both ends.
pub data Spell { reservoir_id: Int, from: Date, to: Date }

const earliest_day = Date { year: 1900, month: 1, day: 1 }
const latest_day = Date { year: 9999, month: 12, day: 31 }

pub fn Schedule.spells(self) -> List<Spell> {
  var spells = List<Spell>(), to = latest_day
  for change in reverse @changes {
    lineup = change.lineup else continue
    for id in lineup.reservoir_ids {
      spells.push(Spell { reservoir_id: id, from: change.from_day, to })
    }

    to = calendar.shifted(change.from_day, -1)
  }

  spells + @undated.reservoir_ids.map(id => Spell { reservoir_id: id, from: earliest_day, to })
}
