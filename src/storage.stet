// How much usable water a reservoir holds at a level, and how full that makes a zone.
import json { Json }
import ./values { Level, Percent, Volume }

pub data Point is Json { level_mm: Level, volume_m3: Volume }

// A hydrologist's table for converting a level to a volume. Water is usable between the lowest
// outlet and the full level. Rows above the full level allow readings during a flood.
pub type VolumeTable {
  pub readonly points: List<Point>,
  pub readonly outlet: Level,
  pub readonly full: Level,
}
  claim @points.size >= 2 and rises(@points)
  claim @points[0].level_mm <= @outlet < @full <= @points[@points.size - 1].level_mm

spec fn rises(points: [Point]) -> Bool {
  every i in 0..points.size {
    every j in i + 1..points.size {
      points[i].level_mm < points[j].level_mm and points[i].volume_m3 <= points[j].volume_m3
    }
  }
}

pub table Flaw   | message: Literal {
  too_few_points | "a table needs at least two points"
  not_rising     | "each point needs a higher level than the one before, and no less volume"
  not_covered    | "the points have to cover the outlet level and the full level"
  no_capacity    | "the reservoir has to hold more at its full level than at its outlet"
}

pub fn VolumeTable.new(points: [Point], outlet: Level, full: Level) -> VolumeTable {
  claim if succeeds {
    result.points == points and result.outlet == outlet and result.full == full
  }

  if points.size < 2 { fail Flaw.too_few_points }
  for i in 1..points.size {
    if points[i].level_mm <= points[i - 1].level_mm { fail Flaw.not_rising }
    if points[i].volume_m3 < points[i - 1].volume_m3 { fail Flaw.not_rising }
  }

  if outlet < points[0].level_mm or full > points[points.size - 1].level_mm {
    fail Flaw.not_covered
  }

  if full <= outlet { fail Flaw.no_capacity }
  volumes = VolumeTable { points: copy points, outlet, full }
  if volumes.capacity() == 0 { fail Flaw.no_capacity }
  volumes
}

pub fn VolumeTable.top(self) -> Level {
  claim every point in @points { point.level_mm <= result }
  claim any point in @points { point.level_mm == result }

  @points[@points.size - 1].level_mm
}

// Whether the straight line between two points has this many whole cubic metres at this level.
spec fn is_on_line(low: Point, high: Point, level: Int, volume: Int) -> Bool {
  depth = high.level_mm - low.level_mm
  weighted = low.volume_m3 * (high.level_mm - level) + high.volume_m3 * (level - low.level_mm)
  volume * depth <= weighted < (volume + 1) * depth
}

// The volume on the straight line between two points, rounded down.
fn interpolate(low: Point, high: Point, level: Level) -> Volume {
  require low.level_mm <= level <= high.level_mm and low.level_mm < high.level_mm
  require low.volume_m3 <= high.volume_m3
  claim is_on_line(low, high, level, result)
  claim low.volume_m3 <= result <= high.volume_m3
  claim if level == low.level_mm { result == low.volume_m3 }
  claim if level == high.level_mm { result == high.volume_m3 }

  gain = (high.volume_m3 - low.volume_m3) * (level - low.level_mm)
  low.volume_m3 + gain / (high.level_mm - low.level_mm)
}

// The position of the point that ends the stretch of the table which has this level.
fn VolumeTable.point_above(self, level: Level) -> Int {
  require @outlet <= level <= @full
  claim 1 <= result < @points.size
  claim @points[result - 1].level_mm <= level <= @points[result].level_mm
  claim result == 1 or @points[result - 1].level_mm < level

  max(@points.partition_point(point => point.level_mm < level), 1)
}

// Whether the table gives this volume for this level, counting the water below the outlet too.
spec fn VolumeTable.shows(self, level: Int, volume: Int) -> Bool {
  every i in 1..@points.size {
    if @points[i - 1].level_mm <= level <= @points[i].level_mm {
      is_on_line(@points[i - 1], @points[i], level, volume)
    }
  }
}

fn VolumeTable.volume_at(self, level: Level) -> Volume {
  require @outlet <= level <= @full
  claim @shows(level, result)
  claim every volume: Volume {
    if @shows(level, volume) { result == volume }
  }

  above = @point_above(level)
  interpolate(@points[above - 1], @points[above], level)
}

pub fn VolumeTable.capacity(self) -> Int {
  claim result >= 0
  claim every dead: Volume {
    every whole: Volume {
      if @shows(@outlet, dead) and @shows(@full, whole) { result == whole - dead }
    }
  }

  @volume_at(@full) - @volume_at(@outlet)
}

// Water above the full level is on its way over the spillway, so it isn't counted. A level above
// the whole table is likelier a slip than a flood, so it has no volume.
pub fn VolumeTable.usable(self, level: Level) -> Int? {
  claim (result is none) == (level > @top())
  claim if level <= @outlet { result == 0 }
  claim if @full <= level <= @top() { result == @capacity() }
  claim if result is some(usable) { 0 <= usable <= @capacity() }
  claim every dead: Volume {
    every whole: Volume {
      if @outlet <= level <= @full and @shows(@outlet, dead) and @shows(level, whole) {
        result is some(usable) and usable == whole - dead
      }
    }
  }

  // Whatever the table shows below the outlet is left out.
  claim every dead in @points {
    every above in @points {
      if dead.level_mm <= @outlet <= level <= above.level_mm {
        result is some(usable) and usable <= above.volume_m3 - dead.volume_m3
      }
    }
  }

  // So is the water between an outlet and the point below it. Rounding adds less than 1 m³.
  claim every i in 1..@points.size {
    (low, high) = (@points[i - 1], @points[i])
    if low.level_mm <= @outlet <= level <= high.level_mm {
      result is some(usable)
        and (usable - 1) * (high.level_mm - low.level_mm)
          < (high.volume_m3 - low.volume_m3) * (level - @outlet)
    }
  }

  if level > @top() { return none }
  @volume_at(level.clamp(@outlet, @full)) - @volume_at(@outlet)
}

pub proof fn a_lower_level_never_shows_more_water(volumes: VolumeTable, low: Level, high: Level) {
  require low <= high
  claim if volumes.usable(low) is some(less) and volumes.usable(high) is some(more) { less <= more }
}

// The usable water in a reservoir or a zone, and how much it could hold.
pub data Storage { usable: Int, capacity: Int } where 0 <= usable <= capacity and capacity > 0

pub fn Storage.fullness(self) -> Percent {
  claim result.units == @usable * 10_000 / @capacity

  values.percent(@usable, @capacity)
}

// A zone's volumes are summed before they're divided, so a large reservoir outweighs a small one.
pub fn Storage.plus(self, other: Storage) -> Storage {
  claim result.usable == @usable + other.usable and result.capacity == @capacity + other.capacity

  Storage { usable: @usable + other.usable, capacity: @capacity + other.capacity }
}
