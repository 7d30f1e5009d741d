// Turns readings into daily totals, and adds those up for each list of reservoirs that a zone has.
part of records

// ## One reservoir

fn daily_totals(tables: DatedTables, readings: [Reading], days: [Date]) -> List<Totals> {
  claim result.size == days.size

  // Each day has its own reading, or else none, and goes by the table that was in force on it.
  claim every i, totals in result {
    volumes = volume_tables.in_force(tables, days[i])
    reading = readings.last_where(each => each.position == i)
    totals.stock == day_totals.stock_of(volumes, reading?.level_mm, reading?.estimated_level_mm)
      and totals.inflow.total() == reading?.inflow_m3
      and totals.inflow.least() == (reading?.inflow_m3 else 0)
  }

  // A gap is never filled in, with zero or from another day.
  claim every i, totals in result {
    not totals.is_complete() or any reading in readings {
      reading.position == i and reading.level_mm is not none and reading.inflow_m3 is not none
    }
  }

  var by_day = List<Reading?>.filled(days.size, none)
  for done, reading in readings {
    invariant every i, placed in by_day {
      placed == readings[..done].last_where(each => each.position == i)
    }

    by_day[reading.position] = reading
  }

  List.filled_by(days.size, i => Totals {
    stock: day_totals.stock_of(
      volume_tables.in_force(tables, days[i]),
      by_day[i]?.level_mm,
      by_day[i]?.estimated_level_mm,
    ),
    inflow: day_totals.inflow_of(by_day[i]?.inflow_m3),
  })
}

// One reservoir's totals for each of these consecutive days.
fn reservoir_days(edit tx: Tx, id: Int, days: [Date]) -> List<Totals> {
  claim if succeeds { result.size == days.size }
  claim if succeeds {
    last volume_tables.load(_, id) returned tables
      and last load_readings(_, id, days) returned readings
      and result == daily_totals(tables, readings, days)
  }

  tables = volume_tables.load(edit tx, id)
  daily_totals(tables, load_readings(edit tx, id, days), days)
}

// ## Several together

// `groups` has the daily totals of each list of reservoirs, and `last_day` has each one's own.
data Sums { first: Date, last: Date, groups: Map<List<Int>, Tally>, last_day: Map<Int, Totals> }

// A part is one reservoir's days. These are the ones that have been read so far, in order.
spec fn parts_read() -> [List<Totals>] { reservoir_days.calls.map(call => call.result else []) }

// The parts that are a group's, where each part is of the reservoir at the same position in `ids`.
spec fn parts_of(group: [Int], ids: [Int], parts: [List<Totals>]) -> [List<Totals>] {
  part = parts.last() else return []
  earlier = parts_of(group, ids, parts[..parts.size - 1])
  if ids.get(parts.size - 1) is some(id) and group.has(id) { earlier + [part] } else { earlier }
}

// Adds up each lineup's reservoirs, and its ranked ones, on every day from `first` to `last`.
fn add_up(edit tx: Tx, planned: Schedule, first: Date, last: Date) -> Sums {
  claim if succeeds { result.first == first and result.last == last }

  // Each of the zone's reservoirs is read once, for every one of these days, and no other is.
  claim before reservoir_days(_, id, days) {
    planned.reservoir_ids().get(reservoir_days.calls.size) == id and days == first.through(last)
  }

  claim if succeeds { reservoir_days.calls.size == planned.reservoir_ids().size }

  // Each day of a group is the sum of what was read for that day, of just the group's reservoirs.
  claim if succeeds {
    every group, tally in result.groups {
      parts = parts_of(group, planned.reservoir_ids(), parts_read())
      every i, totals in tally.days { totals.is_sum_of(on_day(parts, i)) }
    }
  }

  // Each reservoir's own totals are the last day of what was read for it.
  claim if succeeds {
    every i, id in planned.reservoir_ids() {
      result.last_day.get(id) == parts_read().get(i)?.last()
    }
  }

  days = first.through(last)
  ids = planned.reservoir_ids()
  var groups = empty_groups(planned), last_day = Map<Int, Totals>()
  for done, id in ids {
    invariant reservoir_days.calls.size == done
    invariant every group, tally in groups { tally.parts == parts_of(group, ids, parts_read()) }

    spec before = parts_read()
    own = reservoir_days(edit tx, id, days)
    prove parts_read() == before + [own]

    last_day[id] = own[own.size - 1]
    add_to_groups(edit groups, id, own)
  }

  Sums { first, last, groups, last_day }
}

fn empty_groups(planned: Schedule) -> Map<List<Int>, Tally> {
  claim every _, tally in result { tally.parts.is_empty() }

  var groups = Map<List<Int>, Tally>()
  for lineup in planned.lineups() {
    groups[lineup.reservoir_ids] = Tally()
    groups[lineup.ranked_ids] = Tally()
  }

  groups
}

fn add_to_groups(edit groups: Map<List<Int>, Tally>, id: Int, part: [Totals]) {
  claim every group, tally in groups {
    (old groups).get(group) is some(was)
      and tally.parts == if group.has(id) { was.parts + [part] } else { was.parts }
  }

  for group, edit tally in groups {
    invariant every other, sum in groups {
      (old groups).get(other) is some(was)
        and sum.parts
          == if other.has(id) and not _rest.has(other) { was.parts + [part] } else { was.parts }
    }

    if group.has(id) { tally.add(part) }
  }
}

fn Sums.last_day_of(self, ids: [Int]) -> Map<Int, Totals> {
  claim every id in ids { result.get(id) == @last_day.get(id) }

  Map.of(ids, id => (id, @last_day[id]))
}
