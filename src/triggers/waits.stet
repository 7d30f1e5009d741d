// How long each percentile waits before its triggers are acted on.
part of triggers

// The first day on which each percentile has a value, if there is one.
pub type Starts { storage: Date?, inflow: Date? }

fn Starts.is_waiting(self, day: Date, measure: Measure) -> Bool {
  start = match measure {
    :fullness => return false
    :storage_percentile => @storage
    :inflow_percentile => @inflow
  }

  time.days_between(day, start else return true) > 0
}

fn Plan.start_of(self, past: ZoneHistory, last: Date, measure: Measure) -> Date? {
  claim if result is some(start) {
    time.epoch_day(past.own.first) <= time.epoch_day(start)
      and @value_on(past, start, measure) is not none
  }

  claim every day: Date {
    if time.epoch_day(past.own.first) <= time.epoch_day(day) <= time.epoch_day(last)
        and @value_on(past, day, measure) is not none {
      result is some(start) and time.epoch_day(start) <= time.epoch_day(day)
    }
  }

  past.own.first.through(last).first_where(day => @value(past, day, measure) is not none)
}

pub fn Plan.starts(self, past: ZoneHistory, last: Date) -> Starts {
  claim every day: Date {
    if time.epoch_day(day) <= time.epoch_day(last) { result.is_right_on(self, past, day) }
  }

  Starts {
    storage: @start_of(past, last, :storage_percentile),
    inflow: @start_of(past, last, :inflow_percentile),
  }
}
