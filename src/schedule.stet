// Which reservoirs and policy a zone has on each day.
import time { Date }
import ./triggers { Policy }

// The reservoirs that serve a zone, and those of them that its ranks go by. Each is in rising
// order.
pub data Lineup { reservoir_ids: List<Int>, ranked_ids: List<Int> }

pub data Change { from_day: Date, lineup: Lineup?, policy: Policy? }

// A zone's changes, oldest first. A proof can't see a query's order, so it's checked here.
pub type Changes = List<Change>
  where every j in 0..it.size {
    every i in 0..j { it[i].from_day < it[j].from_day }
  }

// A zone's reservoirs. `undated` applies until a change gives others.
pub data Schedule { zone_id: Int, undated: Lineup, changes: Changes }

// All that a report for this day may go by.
pub fn Schedule.up_to(self, day: Date) -> Schedule {
  claim result.zone_id == @zone_id and result.undated == @undated
  claim result.changes == @changes.filter(change => change.from_day <= day)

  Schedule { ..self, changes: @changes.filter(change => change.from_day <= day) }
}

fn Schedule.lineups(self) -> List<Lineup> {
  [@undated] + @changes.filter_map(change => change.lineup)
}

// Every reservoir that the zone has on any day.
pub fn Schedule.reservoir_ids(self) -> List<Int> {
  Set.of(@lineups().flat_map(lineup => lineup.reservoir_ids)).keys()
}
