// How a day compares with the same date in earlier years.
import json { Json }
import time { Date }
import ./calendar
import ./history { History }
import ./values { Percent }

// How many earlier years had less than a value, the same, and more.
pub data Rank is Json {
  value_m3: Int,
  years_lower: Size,
  years_equal: Size,
  years_higher: Size,
  percentile: Percent,
}

pub fn Rank.years(self) -> Int { @years_lower + @years_equal + @years_higher }

// The share of `earlier` that's lower than the value, in whole hundredths of a percent. A tie
// counts as half, so a reservoir that's full every March is ordinary, and not a record low.
pub spec fn share_lower(value: Int, earlier: [Int]) -> Int {
  if earlier.is_empty() { return 0 }
  lower = earlier.count(other => other < value)
  tied = earlier.count(other => other == value)
  (10_000 * lower + 5000 * tied) / earlier.size
}

// No usable water is as low as storage can go, so a tie with an empty year doesn't raise it.
pub spec fn storage_share(usable: Int, earlier: [Int]) -> Int {
  if usable == 0 { 0 } else { share_lower(usable, earlier) }
}

// Whether `found` has this value's counts among `earlier`. It takes both to have a rank.
spec fn has_counts_of(found: Rank?, value: Int?, earlier: [Int]) -> Bool {
  ranked = found else return value is none or earlier.is_empty()
  value is some(known)
    and not earlier.is_empty()
    and ranked.value_m3 == known
    and ranked.years_lower == earlier.count(other => other < known)
    and ranked.years_equal == earlier.count(other => other == known)
    and ranked.years_higher == earlier.count(other => other > known)
    and ranked.years() == earlier.size
}

pub spec fn is_rank_of(found: Rank?, value: Int?, earlier: [Int]) -> Bool {
  has_counts_of(found, value, earlier)
    and if found is some(ranked) {
      ranked.percentile.units == share_lower(ranked.value_m3, earlier)
    }
}

pub spec fn is_storage_rank_of(found: Rank?, usable: Int?, earlier: [Int]) -> Bool {
  has_counts_of(found, usable, earlier)
    and if found is some(ranked) {
      ranked.percentile.units == storage_share(ranked.value_m3, earlier)
    }
}

pub fn rank(value: Int, earlier: [Int]) -> Rank? {
  claim is_rank_of(result, value, earlier)

  // A record low is at the very bottom, so it's under any threshold but 0.
  claim if result is some(found) and every other in earlier { value < other } {
    found.percentile == 0
  }

  if earlier.is_empty() { return none }
  years_lower = earlier.count(other => other < value)
  years_equal = earlier.count(other => other == value)
  Rank {
    value_m3: value,
    years_lower,
    years_equal,
    years_higher: earlier.size - years_lower - years_equal,
    percentile: values.percent(2 * years_lower + years_equal, 2 * earlier.size),
  }
}

fn storage_rank(usable: Int, earlier: [Int]) -> Rank? {
  claim is_storage_rank_of(result, usable, earlier)

  found = try rank(usable, earlier)
  if usable == 0 { Rank { ..found, percentile: 0 } } else { found }
}

// So a trigger that's crossed with an ungauged reservoir taken as full is crossed at its true
// level.
pub proof fn less_water_never_ranks_higher(less: Int, more: Int, earlier: [Int]) {
  require less <= more
  claim share_lower(less, earlier) <= share_lower(more, earlier)
  claim if less >= 0 { storage_share(less, earlier) <= storage_share(more, earlier) }
  claim if not earlier.is_empty() {
    rank(less, earlier) is some(low)
      and rank(more, earlier) is some(high)
      and low.percentile <= high.percentile
  }
}

// This date in each earlier year of the history, oldest first.
pub fn earlier_dates(past: History, day: Date) -> List<Date> {
  claim every other in result { other.year < day.year and other.month == day.month }
  claim every other in result {
    other.day == day.day or (day.month == 2 and day.day == 29 and other.day == 28)
  }

  claim every other in result {
    other.day == day.day or Date.of(other.year, day.month, day.day) is none
  }

  // No year is left out, or counted twice.
  claim result.size == max(day.year - past.first.year, 0)
  claim every i, other in result { other.year == past.first.year + i }

  List.filled_by(
    max(day.year - past.first.year, 0),
    i => calendar.in_year(day, past.first.year + i),
  )
}

// The usable water on this date in each earlier year that has every level for it.
pub spec fn earlier_storage(past: History, day: Date) -> [Int] {
  earlier_dates(past, day).filter_map(other => past.storage(other)?.usable)
}

// The mean inflow on this date in each earlier year that has one.
pub spec fn earlier_inflows(past: History, day: Date) -> [Int] {
  earlier_dates(past, day).filter_map(other => past.mean_inflow(other))
}

// Where this much usable water would stand on this day.
pub fn of_volume(past: History, day: Date, usable: Int) -> Rank? {
  claim is_storage_rank_of(result, usable, earlier_storage(past, day))

  storage_rank(usable, earlier_dates(past, day).filter_map(other => past.storage(other)?.usable))
}

pub fn of_storage(past: History, day: Date) -> Rank? {
  claim is_storage_rank_of(result, past.storage(day)?.usable, earlier_storage(past, day))

  // An empty zone is at the very bottom, whatever the earlier years held.
  claim if result is some(found) and past.storage(day)?.usable == 0 { found.percentile == 0 }

  of_volume(past, day, (try past.storage(day)).usable)
}

pub fn of_inflow(past: History, day: Date) -> Rank? {
  claim is_rank_of(result, past.mean_inflow(day), earlier_inflows(past, day))

  rank(
    try past.mean_inflow(day),
    earlier_dates(past, day).filter_map(other => past.mean_inflow(other)),
  )
}

// No reading from another time of year, or from a later year, can move a day's rank.
pub proof fn other_dates_never_move_a_rank(a: History, b: History, day: Date) {
  require a.first == b.first
  require every other: Date {
    is_same_date = other.month == day.month
      and (other.day == day.day or (day.month == 2 and day.day == 29 and other.day == 28))
    if is_same_date and other.year <= day.year { a.storage(other) == b.storage(other) }
  }

  claim of_storage(a, day) == of_storage(b, day)
}

// ## The second look
// A year that lacks a value for the date drops out of the rank, which raises the percentile if it
// was a wet one. So here such a year has its latest value instead, if that's recent enough.

pub spec fn second_storage_share(past: History, day: Date) -> Int? {
  earlier = earlier_dates(past, day).filter_map(other => past.latest_usable(other))
  if earlier.is_empty() { return none }
  storage_share((try past.storage(day)).usable, earlier)
}

// Leaving out this year's unread days can raise its mean too, so here it's the least it could be.
pub spec fn second_inflow_share(past: History, day: Date) -> Int? {
  earlier = earlier_dates(past, day).filter_map(other => past.latest_mean_inflow(other))
  if earlier.is_empty() or past.mean_inflow(day) is none { return none }
  share_lower(past.least_mean(day), earlier)
}

pub fn second_look_at_storage(past: History, day: Date) -> Percent? {
  claim result?.units == second_storage_share(past, day)

  storage_rank(
    (try past.storage(day)).usable,
    earlier_dates(past, day).filter_map(other => past.latest_usable(other)),
  )?.percentile
}

pub fn second_look_at_inflow(past: History, day: Date) -> Percent? {
  claim result?.units == second_inflow_share(past, day)

  if past.mean_inflow(day) is none { return none }
  rank(
    past.least_mean_inflow(day),
    earlier_dates(past, day).filter_map(other => past.latest_mean_inflow(other)),
  )?.percentile
}
