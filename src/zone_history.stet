// A zone's past, through all the changes to its reservoirs.
import ./history { History }
import ./schedule { Schedule }

// It ends on the day of a report, and has no change that's later.
pub data ZoneHistory {
  schedule: Schedule,
  own: History,  // Each day's totals, of the reservoirs that served the zone that day.
}
