// One day's storage and inflow, and how those of several reservoirs add up.
import ./storage { Storage, VolumeTable }
import ./values { Level }

// ## Storage

// What's known of a day's storage. `estimated` has an estimate for each level that wasn't read.
// `at_most` takes each reservoir with neither to be full, so a broken gauge on a pond can't hide an
// empty lake. `unknown` means that one has no table.
pub type Stock = measured(Storage) | estimated(Storage) | at_most(Storage) | unknown

pub fn stock_of(volumes: read VolumeTable?, level: Level?, estimate: Level? = none) -> Stock {
  claim if level is none { result is not :measured(_) }
  claim if result is :measured(stored) {
    volumes is some(known) and level is some(height) and known.usable(height) == stored.usable
  }

  claim if result is :estimated(stored) {
    volumes is some(known) and estimate is some(height) and known.usable(height) == stored.usable
  }

  claim (result is :unknown) == (volumes is none)
  claim (result is :measured(_))
    == (volumes is some(known) and level is some(height) and height <= known.top())
  claim (result is :estimated(_))
    == (level is none
      and volumes is some(known)
      and estimate is some(height)
      and height <= known.top())
  claim if result is :measured(stored) | :estimated(stored) | :at_most(stored) {
    volumes is some(known) and stored.capacity == known.capacity()
  }

  // A missing level is never taken for an empty reservoir.
  claim if result is :at_most(stored) { stored.usable == stored.capacity }

  known = volumes else return :unknown
  capacity = known.capacity()
  if (level else estimate) is some(height) and known.usable(height) is some(usable) {
    stored = Storage { usable, capacity }
    return if level is none { :estimated(stored) } else { :measured(stored) }
  }

  :at_most(Storage { usable: capacity, capacity })
}

// That goes even for a level that the table no longer covers.
pub proof fn an_estimate_never_overrides_a_level(
  volumes: VolumeTable?,
  level: Level,
  estimate: Level,
) {
  require volumes?.capacity() != 0  // VolumeTable.new refuses any other.
  claim stock_of(volumes, level, estimate) == stock_of(volumes, level, none)
}

// Whether every level was read or estimated.
pub fn Stock.has_levels(self) -> Bool {
  claim result == (@read_or_estimated() is not none)

  self is :measured(_) | :estimated(_)
}

pub fn Stock.read_or_estimated(self) -> Storage? {
  if self is :measured(stored) | :estimated(stored) { stored } else { none }
}

pub fn Stock.upper_bound(self) -> Storage? {
  match self {
    :measured(stored) | :estimated(stored) | :at_most(stored) => stored
    :unknown => none
  }
}

fn Stock.plus(self, other: Stock) -> Stock {
  (some(ours), some(theirs)) = (@upper_bound(), other.upper_bound()) else return :unknown
  total = ours.plus(theirs)
  if self is :measured(_) and other is :measured(_) { return :measured(total) }
  if @has_levels() and other.has_levels() { :estimated(total) } else { :at_most(total) }
}

// The most usable water that there can be.
pub spec fn Stock.most(self) -> Int {
  if self is :measured(stored) | :estimated(stored) | :at_most(stored) { stored.usable } else { 0 }
}

pub spec fn Stock.capacity(self) -> Int {
  if self is :measured(stored) | :estimated(stored) | :at_most(stored) {
    stored.capacity
  } else {
    0
  }
}

// ## Inflow

// What's known of a day's inflow. If a reservoir lacks its reading, this has what was read at the
// others. No inflow is negative, so there was `at_least` that much.
pub type Inflow = measured(Int) | at_least(Int)

pub fn inflow_of(reading: Int?) -> Inflow {
  claim result.total() == reading and result.least() == (reading else 0)

  if reading is some(amount) { :measured(amount) } else { :at_least(0) }
}

pub fn Inflow.total(self) -> Int? {
  // Part of a day's inflow is never given as all of it.
  claim result == if self is :measured(_) { @least() } else { none }

  if self is :measured(amount) { amount } else { none }
}

pub fn Inflow.least(self) -> Int {
  match self {
    :measured(amount) | :at_least(amount) => amount
  }
}

fn Inflow.plus(self, other: Inflow) -> Inflow {
  sum = @least() + other.least()
  if self is :measured(_) and other is :measured(_) { :measured(sum) } else { :at_least(sum) }
}

// ## Both together

// One day at a reservoir, or at several together.
pub data Totals { stock: Stock, inflow: Inflow }

pub const no_readings = Totals { stock: :unknown, inflow: :at_least(0) }

// An estimate isn't a reading, so a day that needs one can't count toward a recovery.
pub fn Totals.is_complete(self) -> Bool { @stock is :measured(_) and @inflow is :measured(_) }

// Whether these are the totals of all the parts together. What one part lacks, the whole lacks.
pub spec fn Totals.is_sum_of(self, parts: [Totals]) -> Bool {
  has_every_table = every part in parts { part.stock is not :unknown }
  has_every_level = every part in parts { part.stock is :measured(_) }
  has_every_volume = every part in parts { part.stock is :measured(_) | :estimated(_) }
  has_every_inflow = every part in parts { part.inflow is :measured(_) }
  storage_adds_up = @stock.most() == parts.sum(part => part.stock.most())
    and @stock.capacity() == parts.sum(part => part.stock.capacity())
  inflow_adds_up = (@inflow.total() else 0) == parts.sum(part => part.inflow.total() else 0)

  (@stock is not :unknown) == has_every_table
    and (@stock is :measured(_)) == has_every_level
    and (@stock is :measured(_) | :estimated(_)) == has_every_volume
    and (@inflow is :measured(_)) == has_every_inflow
    and (storage_adds_up or not has_every_table)
    and (inflow_adds_up or not has_every_inflow)
    and @inflow.least() == parts.sum(part => part.inflow.least())
}

pub fn Totals.plus(self, other: Totals) -> Totals {
  // One missing reading leaves the whole zone's day incomplete.
  claim result.is_complete() == (@is_complete() and other.is_complete())
  claim if result.stock is :measured(total) {
    @stock is :measured(a)
      and other.stock is :measured(b)
      and total.usable == a.usable + b.usable
      and total.capacity == a.capacity + b.capacity
  }

  claim if result.inflow is :measured(total) {
    @inflow is :measured(a) and other.inflow is :measured(b) and total == a + b
  }

  Totals { stock: @stock.plus(other.stock), inflow: @inflow.plus(other.inflow) }
}
