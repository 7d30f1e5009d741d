// Running totals for the season so far.
import json { Json }
import time { Date }
import ./calendar
import ./history { History }
import ./ranking { Rank }
import ./values { Months }
import ./zone_history { ZoneHistory }

// The first day of the season that has this day in it.
pub fn start_of(day: Date, starts: Months) -> Date {
  claim result <= day and result.day == 1 and starts.has(result.month)
  claim every later: Date {
    if result < later <= day { later.day != 1 or not starts.has(later.month) }
  }

  if starts.filter(month => month <= day.month).max() is some(month) {
    return Date { year: day.year, month, day: 1 }
  }

  Date { year: day.year - 1, month: starts.max() else panic("Months isn't empty"), day: 1 }
}

// `inflow_m3` leaves out the days that lack one. The change is since the eve of the season.
pub data SeasonTotals {
  start: Date,
  inflow_m3: Int?,
  days_read: Int,
  days_missing: Int,
  storage_change_m3: Int?,
  inflow_rank: Rank?,
}

pub SeasonTotals is Json { writes_null = true }

fn mean_so_far(past: History, day: Date, starts: Months) -> Int? {
  // It goes by this season's own days, and none from before or after.
  spec season = range_list(
    time.days_between(past.first, start_of(day, starts)),
    time.days_between(past.first, day) + 1,
  )
  spec days_read = season.count(i => past.days.get(i)?.inflow.total() is not none)
  claim (result is not none) == (days_read > 0 and days_read * 5 >= season.size * 4)
  claim if result is some(mean) {
    mean == season.sum(i => past.days.get(i)?.inflow.total() else 0) / days_read
  }

  past.inflow(start_of(day, starts), day).daily_mean()
}

// Seasons are ranked by their daily means, so one with a gap doesn't look drier than it was.
fn inflow_rank(past: History, day: Date, starts: Months) -> Rank? {
  claim ranking.is_rank_of(
    result,
    mean_so_far(past, day, starts),
    ranking.earlier_dates(past, day).filter_map(other => mean_so_far(past, other, starts)),
  )

  mean = try mean_so_far(past, day, starts)
  earlier = ranking.earlier_dates(past, day)
  ranking.rank(mean, earlier.filter_map(other => mean_so_far(past, other, starts)))
}

// A reservoir that joins or leaves the zone is no gain or loss of water.
fn storage_change(past: ZoneHistory, from: Date, to: Date) -> Int? {
  if past.schedule.on(from).reservoir_ids != past.schedule.on(to).reservoir_ids { return none }
  (try past.own.storage(to)).usable - (try past.own.storage(from)).usable
}

pub fn totals(past: ZoneHistory, day: Date, starts: Months) -> SeasonTotals {
  claim result.start == start_of(day, starts)
  claim result.inflow_rank == inflow_rank(past.ranked_on(day), day, starts)
  claim if past.own.inflow(result.start, day) returns so_far {
    result.days_read == so_far.days_read
      and result.days_read + result.days_missing == so_far.days
      and if so_far.days_read == 0 {
        result.inflow_m3 is none
      } else {
        result.inflow_m3 == so_far.total
      }
  }

  start = start_of(day, starts)
  inflow = past.own.inflow(start, day)
  SeasonTotals {
    start,
    inflow_m3: if inflow.days_read > 0 { inflow.total } else { none },
    days_read: inflow.days_read,
    days_missing: inflow.days - inflow.days_read,
    storage_change_m3: storage_change(past, calendar.shifted(start, -1), day),
    inflow_rank: inflow_rank(past.ranked_on(day), day, starts),
  }
}
