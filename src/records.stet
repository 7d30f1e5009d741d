// Reads a zone's history from the database. Nothing that's worked out is stored, so a correction to
// a reading or a table shows in the next report.
part records/queries, records/sums, records/histories
part proofs/records

import sql { Row }
import time { Date }
import server/db { Tx }
import server/row
import ./access
import ./history { History, Tally, Totals }
import ./schedule { Schedule }
import ./values { Level, Volume }
import ./volume_tables { DatedTables }
import ./zone_history { Ranked, ZoneHistory }

// `reservoirs` has the last day's, each with its own totals, by its id.
pub data Records { history: ZoneHistory, reservoirs: Map<Int, Totals> }

pub fn load(edit tx: Tx, so_far: Schedule, last: Date) -> Records {
  // No report can go by a change that comes after its day.
  proved require every change in so_far.changes { change.from_day <= last }
  claim if succeeds { result.history.schedule == so_far }

  // The history has every day from the first on record to `last`.
  claim if succeeds {
    any span(_, asked) returned found {
      identical(asked, so_far)
        and result.history.first_on_record == min(found.first else last, last)
        and result.history.own.first <= result.history.first_on_record
    }
  }

  // Each day has its own reservoirs' totals, and is ranked by the same reservoirs in every year.
  claim if succeeds {
    last add_up(_, so_far, _, last) returned sums
      and sums.last == last
      and sums.is_served_by(result.history.own, so_far)
      and every day: Date {
        sums.is_history_of(result.history.ranked_on(day), so_far.on(day).ranked_ids)
      }
  }

  // Each reservoir that serves the zone on the last day has its own totals.
  claim if succeeds {
    last add_up(_, so_far, _, last) returned sums and every id in so_far.on(last).reservoir_ids {
      result.reservoirs.get(id) == sums.last_day.get(id)
    }
  }

  first = find_first_days(edit tx, so_far, last)
  sums = add_up(edit tx, so_far, first.earliest(), last)
  Records {
    history: sums.zone_history(so_far, first),
    reservoirs: sums.last_day_of(so_far.on(last).reservoir_ids),
  }
}
