// A zone's past, through all the changes to its reservoirs.
import time { Date }
import ./history { History }
import ./schedule { Schedule }

// The whole history of the reservoirs that are ranked from a day, even from before they joined.
pub data Ranked { from_day: Date, history: History }

// It ends on the day of a report, and has no change that's later.
pub data ZoneHistory {
  schedule: Schedule,
  first_on_record: Date,
  own: History,          // Each day's totals, of the reservoirs that served the zone that day.
  undated: History,      // Those of the undated reservoirs.
  ranked: List<Ranked>,  // There's one for each change.
}

// The zone's history if it had always been just this day's ranked reservoirs.
pub fn ZoneHistory.ranked_on(self, day: Date) -> read History {
  @ranked.last_where(each => each.from_day <= day)?.history else @undated
}
