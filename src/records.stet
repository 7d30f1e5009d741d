// Reads a zone's history from the database. Nothing that's worked out is stored, so a correction to
// a reading or a table shows in the next report.
part records/queries, records/sums, records/histories

import error
import sql { Row }
import time { Date }
import server/db { Tx }
import server/row
import ./access
import ./calendar
import ./changes
import ./day_totals { Totals }
import ./history { History }
import ./schedule { Schedule }
import ./tally { Tally, on_day }
import ./values { Level, Volume }
import ./volume_tables { DatedTables }
import ./zone_history { Ranked, ZoneHistory }
import ./zones { Zone }

// `reservoirs` has the last day's, each with its own totals, by its id.
pub data Records { history: ZoneHistory, reservoirs: Map<Int, Totals> }

// The zone's latest day on record, since today's readings may not be in yet.
fn current_day(edit tx: Tx, planned: Schedule) -> Date {
  span(edit tx, planned).last else calendar.today()
}

// The day that a zone is loaded up to.
pub type LastDay =
  | current
  | given(Date)          // It's refused if it's in the future.
  | still_current(Date)  // It's refused unless it's the current day.

fn LastDay.resolve(self, edit tx: Tx, planned: Schedule) -> Date {
  match self {
    :current => current_day(edit tx, planned)
    :given(day) => {
      error.check(day <= calendar.today(), "the day is in the future", code: "future_day")
      day
    }
    :still_current(day) => {
      if day != current_day(edit tx, planned) {
        fail error.conflict("the current report is for another day", code: "not_current")
      }

      day
    }
  }
}

// Returns the zone, the day that was asked for, and the zone's records up to that day.
pub fn load_zone(edit tx: Tx, id: Int, last: LastDay) -> (Zone, Date, Records) {
  zone = zones.load(edit tx, id)
  planned = changes.load(edit tx, zone)
  day = last.resolve(edit tx, planned)
  (zone, day, load(edit tx, planned.up_to(day), day))
}

fn load(edit tx: Tx, so_far: Schedule, last: Date) -> Records {
  // No report can go by a change that comes after its day.
  proved require every change in so_far.changes { change.from_day <= last }
  claim if succeeds { result.history.schedule == so_far }

  // The history has every day from the first on record to `last`.
  claim if succeeds {
    any span(_, asked) returned found {
      identical(asked, so_far)
        and result.history.first_on_record == min(found.first else last, last)
        and result.history.own.first <= result.history.first_on_record
    }
  }

  // Each day has its own reservoirs' totals, and is ranked by the same reservoirs in every year.
  claim if succeeds {
    last add_up(_, so_far, _, last) returned sums
      and sums.last == last
      and sums.is_served_by(result.history.own, so_far)
      and every day: Date {
        sums.is_history_of(result.history.ranked_on(day), so_far.on(day).ranked_ids)
      }
  }

  // Each reservoir that serves the zone on the last day has its own totals.
  claim if succeeds {
    last add_up(_, so_far, _, last) returned sums and every id in so_far.on(last).reservoir_ids {
      result.reservoirs.get(id) == sums.last_day.get(id)
    }
  }

  first = find_first_days(edit tx, so_far, last)
  sums = add_up(edit tx, so_far, first.earliest(), last)
  Records {
    history: sums.zone_history(so_far, first),
    reservoirs: sums.last_day_of(so_far.on(last).reservoir_ids),
  }
}
