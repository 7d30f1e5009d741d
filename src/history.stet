// A zone's totals for each day, from its reservoirs' readings.
import time { Date }
import ./storage { Storage, VolumeTable }
import ./values { Level }

// What's known of a day's storage. `estimated` has an estimate for each level that wasn't read.
// `at_most` takes each reservoir with neither to be full, so a broken gauge on a pond can't hide an
// empty lake. `unknown` means that one has no table.
pub type Stock = measured(Storage) | estimated(Storage) | at_most(Storage) | unknown

pub fn stock_of(volumes: read VolumeTable?, level: Level?, estimate: Level? = none) -> Stock {
  claim if level is none { result is not :measured(_) }
  claim if result is :measured(stored) {
    volumes is some(known) and level is some(height) and known.usable(height) == stored.usable
  }

  claim if result is :estimated(stored) {
    volumes is some(known) and estimate is some(height) and known.usable(height) == stored.usable
  }

  claim (result is :unknown) == (volumes is none)
  claim (result is :measured(_))
    == (volumes is some(known) and level is some(height) and height <= known.top())
  claim (result is :estimated(_))
    == (level is none
      and volumes is some(known)
      and estimate is some(height)
      and height <= known.top())
  claim if result is :measured(stored) | :estimated(stored) | :at_most(stored) {
    volumes is some(known) and stored.capacity == known.capacity()
  }

  // A missing level is never taken for an empty reservoir.
  claim if result is :at_most(stored) { stored.usable == stored.capacity }

  known = volumes else return :unknown
  capacity = known.capacity()
  if (level else estimate) is some(height) and known.usable(height) is some(usable) {
    stored = Storage { usable, capacity }
    return if level is none { :estimated(stored) } else { :measured(stored) }
  }

  :at_most(Storage { usable: capacity, capacity })
}

// That goes even for a level that the table no longer covers.
pub proof fn an_estimate_never_overrides_a_level(
  volumes: VolumeTable?,
  level: Level,
  estimate: Level,
) {
  require volumes?.capacity() != 0  // VolumeTable.new refuses any other.
  claim stock_of(volumes, level, estimate) == stock_of(volumes, level, none)
}

// Whether every level was read or estimated.
pub fn Stock.has_levels(self) -> Bool {
  claim result == (@read_or_estimated() is not none)

  self is :measured(_) | :estimated(_)
}

pub fn Stock.read_or_estimated(self) -> Storage? {
  if self is :measured(stored) | :estimated(stored) { stored } else { none }
}

pub fn Stock.upper_bound(self) -> Storage? {
  match self {
    :measured(stored) | :estimated(stored) | :at_most(stored) => stored
    :unknown => none
  }
}

fn Stock.plus(self, other: Stock) -> Stock {
  (some(ours), some(theirs)) = (@upper_bound(), other.upper_bound()) else return :unknown
  total = ours.plus(theirs)
  if self is :measured(_) and other is :measured(_) { return :measured(total) }
  if @has_levels() and other.has_levels() { :estimated(total) } else { :at_most(total) }
}

// What's known of a day's inflow. If a reservoir lacks its reading, this has what was read at the
// others. No inflow is negative, so there was `at_least` that much.
pub type Inflow = measured(Int) | at_least(Int)

pub fn inflow_of(reading: Int?) -> Inflow {
  claim result.total() == reading and result.least() == (reading else 0)

  if reading is some(amount) { :measured(amount) } else { :at_least(0) }
}

pub fn Inflow.total(self) -> Int? {
  // Part of a day's inflow is never given as all of it.
  claim result == if self is :measured(_) { @least() } else { none }

  if self is :measured(amount) { amount } else { none }
}

pub fn Inflow.least(self) -> Int {
  match self {
    :measured(amount) | :at_least(amount) => amount
  }
}

fn Inflow.plus(self, other: Inflow) -> Inflow {
  sum = @least() + other.least()
  if self is :measured(_) and other is :measured(_) { :measured(sum) } else { :at_least(sum) }
}

// One day at a reservoir, or at several together.
pub data Totals { stock: Stock, inflow: Inflow }

pub const no_readings = Totals { stock: :unknown, inflow: :at_least(0) }

// An estimate isn't a reading, so a day that needs one can't count toward a recovery.
pub fn Totals.is_complete(self) -> Bool { @stock is :measured(_) and @inflow is :measured(_) }

// The most usable water that there can be.
pub spec fn Stock.most(self) -> Int {
  if self is :measured(stored) | :estimated(stored) | :at_most(stored) { stored.usable } else { 0 }
}

pub spec fn Stock.capacity(self) -> Int {
  if self is :measured(stored) | :estimated(stored) | :at_most(stored) {
    stored.capacity
  } else {
    0
  }
}

// Whether these are the totals of all the parts together. What one part lacks, the whole lacks.
pub spec fn Totals.is_sum_of(self, parts: [Totals]) -> Bool {
  has_every_table = every part in parts { part.stock is not :unknown }
  has_every_level = every part in parts { part.stock is :measured(_) }
  has_every_volume = every part in parts { part.stock is :measured(_) | :estimated(_) }
  has_every_inflow = every part in parts { part.inflow is :measured(_) }
  storage_adds_up = @stock.most() == parts.sum(part => part.stock.most())
    and @stock.capacity() == parts.sum(part => part.stock.capacity())
  inflow_adds_up = (@inflow.total() else 0) == parts.sum(part => part.inflow.total() else 0)

  (@stock is not :unknown) == has_every_table
    and (@stock is :measured(_)) == has_every_level
    and (@stock is :measured(_) | :estimated(_)) == has_every_volume
    and (@inflow is :measured(_)) == has_every_inflow
    and (storage_adds_up or not has_every_table)
    and (inflow_adds_up or not has_every_inflow)
    and @inflow.least() == parts.sum(part => part.inflow.least())
}

pub fn Totals.plus(self, other: Totals) -> Totals {
  // One missing reading leaves the whole zone's day incomplete.
  claim result.is_complete() == (@is_complete() and other.is_complete())
  claim if result.stock is :measured(total) {
    @stock is :measured(a)
      and other.stock is :measured(b)
      and total.usable == a.usable + b.usable
      and total.capacity == a.capacity + b.capacity
  }

  claim if result.inflow is :measured(total) {
    @inflow is :measured(a) and other.inflow is :measured(b) and total == a + b
  }

  Totals { stock: @stock.plus(other.stock), inflow: @inflow.plus(other.inflow) }
}

// Daily totals, added up one reservoir at a time so that only one's days need be in memory.
pub type Tally {
  pub readonly days: List<Totals> = [],
  pub readonly parts: ProofOnly<List<List<Totals>>> = proof_only([]),
}
  claim @days.is_empty() == @parts.is_empty()
  claim every part in @parts { part.size == @days.size }
  claim every i, totals in @days { totals.is_sum_of(on_day(@parts, i)) }

// Each part's totals for the day at this position.
pub spec fn on_day(parts: [List<Totals>], position: Int) -> [Totals] {
  parts.map(part => part.get(position) else no_readings)
}

pub fn Tally.new() -> Tally { Tally {} }

pub fn Tally.add(edit self, part: [Totals]) {
  require not part.is_empty() and (@days.is_empty() or part.size == @days.size)
  claim @parts == old @parts + [part]

  if @days.is_empty() {
    @days = part
  } else {
    for i, more in part { @days[i] = @days[i].plus(more) }
  }

  @parts = proof_only(@parts + [part])
}

// One day's inflow says more about the weather than the season, so years are compared over this
// many.
pub const window_days = 30

// Whether enough of a period was read for its average to stand for the whole: four days in five.
pub fn is_covered(days_read: Int, days: Int) -> Bool { days_read > 0 and days_read * 5 >= days * 4 }

// The inflow over a period. `total` only has the days on which every reservoir's was read.
pub data PeriodInflow { total: Int, days_read: Int, days: Int }

pub fn PeriodInflow.daily_mean(self) -> Int? {
  claim (result is not none) == (@days_read > 0 and @days - @days_read <= @days_read / 4)

  // A day that wasn't read doesn't dilute the mean.
  claim if result is some(mean) and @total >= 0 {
    mean * @days_read <= @total < (mean + 1) * @days_read
  }

  if is_covered(@days_read, @days) { @total / @days_read } else { none }
}

// Whether this is the inflow from one position in `days` to another, including both.
spec fn PeriodInflow.is_over(self, days: [Totals], from: Int, to: Int) -> Bool {
  period = range_list(from, to + 1)
  @days == to + 1 - from
    and @days_read == period.count(i => days.get(i)?.inflow.total() is not none)
    and @total == period.sum(i => days.get(i)?.inflow.total() else 0)
}

// Positions before the first of `days` count as days that weren't read.
fn inflow_between(days: [Totals], from: Int, to: Int) -> PeriodInflow {
  claim result.is_over(days, from, to)

  var inflow = PeriodInflow { total: 0, days_read: 0, days: to - from + 1 }
  for position in from..=to {
    amount = days.get(position)?.inflow.total() else continue
    inflow.total += amount
    inflow.days_read += 1
  }

  inflow
}

// The mean of the inflows that were read in the 30 days up to this position, if 24 or more were.
spec fn window_mean(days: [Totals], last: Int) -> Int? {
  window = range_list(last - 29, last + 1)
  days_read = window.count(i => days.get(i)?.inflow.total() is not none)
  if days_read < 24 {
    none
  } else {
    window.sum(i => days.get(i)?.inflow.total() else 0) / days_read
  }
}

// Every day from `first` to the day of a report. It has nothing later, so no report looks ahead.
pub type History {
  pub readonly first: Date,
  pub readonly days: List<Totals>,
  mean_inflows: List<Int?>,
}
  claim @mean_inflows.size == @days.size
  claim every i, mean in @mean_inflows { mean == window_mean(@days, i) }

pub fn History.new(first: Date, take days: List<Totals>) -> History {
  claim result.first == first and result.days == days

  mean_inflows =
    List.filled_by(days.size, i => inflow_between(days, i + 1 - window_days, i).daily_mean())
  History { first, days, mean_inflows }
}

fn History.position(self, day: Date) -> Int { time.days_between(@first, day) }

pub fn History.on(self, day: Date) -> Totals {
  spec position = time.epoch_day(day) - time.epoch_day(@first)
  claim if 0 <= position < @days.size {
    result == @days[position]
  } else {
    result.stock is :unknown and result.inflow.total() is none
  }

  @days.get(@position(day)) else no_readings
}

pub fn History.storage(self, day: Date) -> Storage? {
  claim if @on(day).stock is :measured(stored) | :estimated(stored) {
    result == stored
  } else {
    result is none
  }

  @on(day).stock.read_or_estimated()
}

pub fn History.inflow(self, from: Date, to: Date) -> PeriodInflow {
  claim result.is_over(@days, time.days_between(@first, from), time.days_between(@first, to))

  inflow_between(@days, @position(from), @position(to))
}

// The mean daily inflow over the window that ends on this day.
pub fn History.mean_inflow(self, day: Date) -> Int? {
  spec last = time.days_between(@first, day)
  claim if 0 <= last < @days.size { result == window_mean(@days, last) } else { result is none }

  try @mean_inflows.get(@position(day))
}

// The least that the window's mean could be, whatever the inflows that weren't read.
pub spec fn History.least_mean(self, day: Date) -> Int {
  last = time.days_between(@first, day)
  range_list(last - 29, last + 1).sum(i => @days.get(i)?.inflow.least() else 0) / 30
}

pub fn History.least_mean_inflow(self, day: Date) -> Int {
  claim result == @least_mean(day)

  last = @position(day)
  var total = 0
  for position in last + 1 - window_days..=last {
    total += @days.get(position)?.inflow.least() else continue
  }

  total / window_days
}

// How old a value may be, and still stand in for a day that has none.
const stand_in_days = 90

// The value at this position, or else the nearest that's recent enough to stand in for it.
fn latest(last: Int, value_at: fn(Int) -> Int?) -> Int? {
  for position in reverse last - stand_in_days..last + 1 {
    if value_at(position) is some(value) { return value }
  }

  none
}

// Whether `found` is the last of these values that's from this position or the 90 before it.
spec fn is_latest(found: Int?, values: [Int?], last: Int) -> Bool {
  if found is none {
    return every i in last - 90..last + 1 { (values.get(i) else none) is none }
  }

  any i in last - 90..last + 1 {
    (values.get(i) else none) == found
      and every j in i + 1..last + 1 { (values.get(j) else none) is none }
  }
}

pub fn History.latest_usable(self, day: Date) -> Int? {
  spec usable = @days.map(totals => totals.stock.read_or_estimated()?.usable)
  claim is_latest(result, usable, time.days_between(@first, day))

  latest(@position(day), i => @days.get(i)?.stock.read_or_estimated()?.usable)
}

pub fn History.latest_mean_inflow(self, day: Date) -> Int? {
  claim is_latest(result, @mean_inflows, time.days_between(@first, day))

  latest(@position(day), i => try @mean_inflows.get(i))
}

// Whether these are the same up to this day.
pub spec fn History.agrees_with(self, other: History, day: Date) -> Bool {
  @first == other.first
    and every i in 0..time.days_between(@first, day) + 1 { @days.get(i) == other.days.get(i) }
}

pub proof fn a_day_never_depends_on_later_ones(a: History, b: History, day: Date) {
  require a.agrees_with(b, day)
  claim a.on(day) == b.on(day) and a.mean_inflow(day) == b.mean_inflow(day)
  claim a.latest_usable(day) == b.latest_usable(day)
  claim a.latest_mean_inflow(day) == b.latest_mean_inflow(day)
  claim a.least_mean(day) == b.least_mean(day)

  last = time.days_between(a.first, day)
  prove every i in 0..last + 1 { window_mean(a.days, i) == window_mean(b.days, i) }
}
