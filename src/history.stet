// The totals for a run of days, and what can be looked up in them.
import time { Date }
import ./day_totals { Totals, no_readings }
import ./storage { Storage }

// Every day from `first` to the day of a report. It has nothing later, so no report looks ahead.
pub type History {
  pub readonly first: Date,
  pub readonly days: List<Totals>,
  mean_inflows: List<Int?>,
}
  claim @mean_inflows.size == @days.size
  claim every i, mean in @mean_inflows { mean == window_mean(@days, i) }

pub fn History.new(first: Date, take days: List<Totals>) -> History {
  claim result.first == first and result.days == days

  mean_inflows =
    List.filled_by(days.size, i => inflow_between(days, i + 1 - window_days, i).daily_mean())
  History { first, days, mean_inflows }
}

fn History.position(self, day: Date) -> Int { time.days_between(@first, day) }

pub fn History.on(self, day: Date) -> Totals {
  spec position = time.epoch_day(day) - time.epoch_day(@first)
  claim if 0 <= position < @days.size {
    result == @days[position]
  } else {
    result.stock is :unknown and result.inflow.total() is none
  }

  @days.get(@position(day)) else no_readings
}

pub fn History.storage(self, day: Date) -> Storage? {
  claim if @on(day).stock is :measured(stored) | :estimated(stored) {
    result == stored
  } else {
    result is none
  }

  @on(day).stock.read_or_estimated()
}

// ## Inflow over a period

// Whether enough of a period was read for its average to stand for the whole: four days in five.
pub fn is_covered(days_read: Int, days: Int) -> Bool { days_read > 0 and days_read * 5 >= days * 4 }

// The inflow over a period. `total` only has the days on which every reservoir's was read.
pub data PeriodInflow { total: Int, days_read: Int, days: Int }

pub fn PeriodInflow.daily_mean(self) -> Int? {
  claim (result is not none) == (@days_read > 0 and @days - @days_read <= @days_read / 4)

  // A day that wasn't read doesn't dilute the mean.
  claim if result is some(mean) and @total >= 0 {
    mean * @days_read <= @total < (mean + 1) * @days_read
  }

  if is_covered(@days_read, @days) { @total / @days_read } else { none }
}

// Whether this is the inflow from one position in `days` to another, including both.
spec fn PeriodInflow.is_over(self, days: [Totals], from: Int, to: Int) -> Bool {
  period = range_list(from, to + 1)
  @days == to + 1 - from
    and @days_read == period.count(i => days.get(i)?.inflow.total() is not none)
    and @total == period.sum(i => days.get(i)?.inflow.total() else 0)
}

// Positions before the first of `days` count as days that weren't read.
fn inflow_between(days: [Totals], from: Int, to: Int) -> PeriodInflow {
  claim result.is_over(days, from, to)

  var inflow = PeriodInflow { total: 0, days_read: 0, days: to - from + 1 }
  for position in from..=to {
    amount = days.get(position)?.inflow.total() else continue
    inflow.total += amount
    inflow.days_read += 1
  }

  inflow
}

pub fn History.inflow(self, from: Date, to: Date) -> PeriodInflow {
  claim result.is_over(@days, time.days_between(@first, from), time.days_between(@first, to))

  inflow_between(@days, @position(from), @position(to))
}

// ## The 30-day mean inflow

// One day's inflow says more about the weather than the season, so years are compared over this
// many.
pub const window_days = 30

// The mean of the inflows that were read in the 30 days up to this position, if 24 or more were.
spec fn window_mean(days: [Totals], last: Int) -> Int? {
  window = range_list(last - 29, last + 1)
  days_read = window.count(i => days.get(i)?.inflow.total() is not none)
  if days_read < 24 {
    none
  } else {
    window.sum(i => days.get(i)?.inflow.total() else 0) / days_read
  }
}

// The mean daily inflow over the window that ends on this day.
pub fn History.mean_inflow(self, day: Date) -> Int? {
  spec last = time.days_between(@first, day)
  claim if 0 <= last < @days.size { result == window_mean(@days, last) } else { result is none }

  try @mean_inflows.get(@position(day))
}

// ## What the second look goes by

// The least that the window's mean could be, whatever the inflows that weren't read.
pub spec fn History.least_mean(self, day: Date) -> Int {
  last = time.days_between(@first, day)
  range_list(last - 29, last + 1).sum(i => @days.get(i)?.inflow.least() else 0) / 30
}

pub fn History.least_mean_inflow(self, day: Date) -> Int {
  claim result == @least_mean(day)

  last = @position(day)
  var total = 0
  for position in last + 1 - window_days..=last {
    total += @days.get(position)?.inflow.least() else continue
  }

  total / window_days
}

// How old a value may be, and still stand in for a day that has none.
const stand_in_days = 90

// The value at this position, or else the nearest that's recent enough to stand in for it.
fn latest(last: Int, value_at: fn(Int) -> Int?) -> Int? {
  for position in reverse last - stand_in_days..last + 1 {
    if value_at(position) is some(value) { return value }
  }

  none
}

// Whether `found` is the last of these values that's from this position or the 90 before it.
spec fn is_latest(found: Int?, values: [Int?], last: Int) -> Bool {
  if found is none {
    return every i in last - 90..last + 1 { (values.get(i) else none) is none }
  }

  any i in last - 90..last + 1 {
    (values.get(i) else none) == found
      and every j in i + 1..last + 1 { (values.get(j) else none) is none }
  }
}

pub fn History.latest_usable(self, day: Date) -> Int? {
  spec usable = @days.map(totals => totals.stock.read_or_estimated()?.usable)
  claim is_latest(result, usable, time.days_between(@first, day))

  latest(@position(day), i => @days.get(i)?.stock.read_or_estimated()?.usable)
}

pub fn History.latest_mean_inflow(self, day: Date) -> Int? {
  claim is_latest(result, @mean_inflows, time.days_between(@first, day))

  latest(@position(day), i => try @mean_inflows.get(i))
}

// ## Later days make no difference

// Whether these are the same up to this day.
pub spec fn History.agrees_with(self, other: History, day: Date) -> Bool {
  @first == other.first
    and every i in 0..time.days_between(@first, day) + 1 { @days.get(i) == other.days.get(i) }
}

pub proof fn a_day_never_depends_on_later_ones(a: History, b: History, day: Date) {
  require a.agrees_with(b, day)
  claim a.on(day) == b.on(day) and a.mean_inflow(day) == b.mean_inflow(day)
  claim a.latest_usable(day) == b.latest_usable(day)
  claim a.latest_mean_inflow(day) == b.latest_mean_inflow(day)
  claim a.least_mean(day) == b.least_mean(day)

  last = time.days_between(a.first, day)
  prove every i in 0..last + 1 { window_mean(a.days, i) == window_mean(b.days, i) }
}
