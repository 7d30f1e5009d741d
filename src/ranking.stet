// How a day compares with the same date in earlier years.
import json { Json }
import time { Date }
import ./calendar
import ./history { History }
import ./values { Percent }

// How many earlier years had less than a value, the same, and more.
pub data Rank is Json {
  value_m3: Int,
  years_lower: Size,
  years_equal: Size,
  years_higher: Size,
  percentile: Percent,
}

pub fn Rank.years(self) -> Int { @years_lower + @years_equal + @years_higher }

// A tie counts as half, so a reservoir that's full every March is ordinary, and not a record low.
pub fn rank(value: Int, earlier: [Int]) -> Rank? {
  claim (result is none) == earlier.is_empty()
  claim if result is some(found) {
    found.years_lower == earlier.count(other => other < value)
      and found.years_equal == earlier.count(other => other == value)
      and found.years_higher == earlier.count(other => other > value)
  }

  if earlier.is_empty() { return none }
  years_lower = earlier.count(other => other < value)
  years_equal = earlier.count(other => other == value)
  Rank {
    value_m3: value,
    years_lower,
    years_equal,
    years_higher: earlier.size - years_lower - years_equal,
    percentile: values.percent(2 * years_lower + years_equal, 2 * earlier.size),
  }
}

// This date in each earlier year of the history, oldest first.
pub fn earlier_dates(past: History, day: Date) -> List<Date> {
  claim every other in result { other.year < day.year and other.month == day.month }
  claim every other in result {
    other.day == day.day or (day.month == 2 and day.day == 29 and other.day == 28)
  }

  // No year is left out, or counted twice.
  claim result.size == max(day.year - past.first.year, 0)
  claim every i, other in result { other.year == past.first.year + i }

  List.filled_by(
    max(day.year - past.first.year, 0),
    i => calendar.in_year(day, past.first.year + i),
  )
}

// Where this much usable water would stand on this day.
pub fn of_volume(past: History, day: Date, usable: Int) -> Rank? {
  rank(usable, earlier_dates(past, day).filter_map(other => past.storage(other)?.usable))
}

pub fn of_storage(past: History, day: Date) -> Rank? {
  of_volume(past, day, (try past.storage(day)).usable)
}

pub fn of_inflow(past: History, day: Date) -> Rank? {
  rank(
    try past.recent_inflow(day),
    earlier_dates(past, day).filter_map(other => past.recent_inflow(other)),
  )
}
