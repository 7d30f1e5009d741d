// The earlier years that looked most like this one, in the weeks up to the same date.
import json { Json }
import time { Date }
import ./calendar
import ./history { History, window_days }
import ./ranking
import ./values { Percent }

const years_shown = 3

pub data SimilarYear {
  year: Int,
  difference_m3: Int,
  fullness_percent: Percent?,
  fullness_90_days_later_percent: Percent?,
}

pub SimilarYear is Json { writes_null = true }

// The mean distance between the usable volumes of two windows, on the days that both have one.
fn storage_gap(past: History, day: Date, other: Date) -> Int? {
  var gaps = List<Int>()
  for back in 0..window_days {
    ours = past.storage(calendar.shifted(day, -back)) else continue
    theirs = past.storage(calendar.shifted(other, -back)) else continue
    gaps.push((ours.usable - theirs.usable).abs())
  }

  if history.is_covered(gaps.size, window_days) { gaps.sum() / gaps.size } else { none }
}

// How much more water flowed in during one window than during the other.
fn inflow_gap(past: History, day: Date, other: Date) -> Int? {
  ((try past.mean_inflow(day)) - (try past.mean_inflow(other))).abs() * window_days
}

// Both gaps are volumes of water, so they add up without weights.
fn compare(past: History, day: Date, other: Date) -> SimilarYear? {
  SimilarYear {
    year: other.year,
    difference_m3: (try storage_gap(past, day, other)) + (try inflow_gap(past, day, other)),
    fullness_percent: past.storage(other)?.fullness(),
    fullness_90_days_later_percent: past.storage(calendar.shifted(other, 90))?.fullness(),
  }
}

// The closest come first, and the later of two that tie.
pub fn closest(past: History, day: Date) -> List<SimilarYear> {
  claim every similar in result { similar.year < day.year }

  var years = ranking.earlier_dates(past, day).filter_map(other => compare(past, day, other))
  years.sort_by(similar => (similar.difference_m3, -similar.year))
  years.truncate(years_shown)
  years
}
