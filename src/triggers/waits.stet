// How long each percentile waits before its triggers are acted on.
part of triggers

// Each waits until the first day on which it has a value. Without such a day, it's still waiting.
pub type Waits { storage_until: Date?, inflow_until: Date? }

fn Waits.is_waiting(self, day: Date, measure: Measure) -> Bool {
  end = match measure {
    :fullness => return false
    :storage_percentile => @storage_until
    :inflow_percentile => @inflow_until
  }

  time.days_between(day, end else return true) > 0
}

fn Plan.end_of_wait(self, past: ZoneHistory, last: Date, measure: Measure) -> Date? {
  claim if result is some(end) {
    time.epoch_day(past.own.first) <= time.epoch_day(end)
      and @value_on(past, end, measure) is not none
  }

  claim every day: Date {
    if time.epoch_day(past.own.first) <= time.epoch_day(day) <= time.epoch_day(last)
        and @value_on(past, day, measure) is not none {
      result is some(end) and time.epoch_day(end) <= time.epoch_day(day)
    }
  }

  past.own.first.through(last).first_where(day => @value(past, day, measure) is not none)
}

pub fn Plan.waits(self, past: ZoneHistory, last: Date) -> Waits {
  claim every day: Date {
    if time.epoch_day(day) <= time.epoch_day(last) { result.is_right_on(self, past, day) }
  }

  Waits {
    storage_until: @end_of_wait(past, last, :storage_percentile),
    inflow_until: @end_of_wait(past, last, :inflow_percentile),
  }
}
