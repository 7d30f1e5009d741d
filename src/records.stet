// Reads a zone's history from the database. Nothing that's worked out is stored, so a correction to
// a reading or a table shows in the next report.
import json { Json }
import sql { Row }
import time { Date }
import server/db { Tx }
import server/row
import ./access
import ./history { History, Tally, Totals }
import ./recommendation { ConfirmedStage }
import ./schedule { Schedule }
import ./stages { Stage }
import ./values { Level, Percent, Volume }
import ./volume_tables { DatedTables }
import ./zone_history { Ranked, ZoneHistory }

// The first and the last day that have a confirmation, or a reading of a reservoir that served the
// zone then. Confirmations count so that withdrawing readings can't leave one outside the history.
pub data Span is Row { first: Date?, last: Date? }

pub fn span(edit tx: Tx, planned: Schedule) -> Span {
  spells = planned.spells()

  // Asking for each spell apart lets the database use the ends of its index.
  row.required(tx.one<Span>("""
    select min(first) as first, max(last) as last from (
      select read.first, read.last
      from unnest(
        {spells.map(spell => spell.reservoir_id)}::int8[],
        {spells.map(spell => spell.from)}::date[],
        {spells.map(spell => spell.to)}::date[]
      ) as spell (id, from_day, to_day), lateral (
        select min(day) as first, max(day) as last from {access.readings()}
        where reservoir_id = spell.id and day between spell.from_day and spell.to_day
      ) as read
      union all
      select min(day), max(day) from {access.confirmations()} where zone_id = {planned.zone_id}
    ) as spans
    """))
}

// The first day on which any of these reservoirs was read, whatever zone it served then.
fn first_reading(edit tx: Tx, ids: [Int]) -> Date? {
  tx.one<Date>("""
    select day from unnest({ids}::int8[]) as source (id), lateral (
      select day from {access.readings()} where reservoir_id = source.id order by day limit 1
    ) as firsts
    order by day limit 1
    """)
}

data Reading is Row {
  position: Int,
  level_mm: Level?,
  estimated_level_mm: Level?,
  inflow_m3: Volume?,
}

// One reservoir's readings on these consecutive days, each with its day's position among them.
fn load_readings(edit tx: Tx, id: Int, days: [Date]) -> List<Reading> {
  require not days.is_empty()

  tx.all<Reading>("""
    select day - {days[0]}::date as position, level_mm, estimated_level_mm, inflow_m3
    from {access.readings()}
    where reservoir_id = {id} and day between {days[0]} and {days[days.size - 1]}
    """)
}

fn daily_totals(tables: DatedTables, readings: [Reading], days: [Date]) -> List<Totals> {
  claim result.size == days.size

  // Each day has its own reading, or else none, and goes by the table that was in force on it.
  claim every i, totals in result {
    volumes = volume_tables.in_force(tables, days[i])
    reading = readings.last_where(each => each.position == i)
    totals.stock == history.stock_of(volumes, reading?.level_mm, reading?.estimated_level_mm)
      and totals.inflow == reading?.inflow_m3
      and totals.least_inflow() == (reading?.inflow_m3 else 0)
  }

  // A gap is never filled in, with zero or from another day.
  claim every i, totals in result {
    not totals.is_complete() or any reading in readings {
      reading.position == i and reading.level_mm is not none and reading.inflow_m3 is not none
    }
  }

  var by_day = List<Reading?>.filled(days.size, none)
  for done, reading in readings {
    invariant every i, placed in by_day {
      placed == readings[..done].last_where(each => each.position == i)
    }

    by_day[reading.position] = reading
  }

  List.filled_by(days.size, i => Totals {
    stock: history.stock_of(
      volume_tables.in_force(tables, days[i]),
      by_day[i]?.level_mm,
      by_day[i]?.estimated_level_mm,
    ),
    inflow: by_day[i]?.inflow_m3,
  })
}

// One reservoir's totals for each of these consecutive days.
fn reservoir_days(edit tx: Tx, id: Int, days: [Date]) -> List<Totals> {
  claim if succeeds { result.size == days.size }
  claim if succeeds {
    last volume_tables.load(_, id) returned tables
      and last load_readings(_, id, days) returned readings
      and result == daily_totals(tables, readings, days)
  }

  tables = volume_tables.load(edit tx, id)
  daily_totals(tables, load_readings(edit tx, id, days), days)
}

// `groups` has the daily totals of each list of reservoirs, and `last_day` has each one's own.
data Sums { first: Date, last: Date, groups: Map<List<Int>, Tally>, last_day: Map<Int, Totals> }

// The parts that are a group's, where each part is of the reservoir at the same position in `ids`.
spec fn parts_of(group: [Int], ids: [Int], parts: [List<Totals>]) -> [List<Totals>] {
  part = parts.last() else return []
  earlier = parts_of(group, ids, parts[..parts.size - 1])
  if ids.get(parts.size - 1) is some(id) and group.has(id) { earlier + [part] } else { earlier }
}

// Adds up each lineup's reservoirs, and its ranked ones, on every day from `first` to `last`.
fn add_up(edit tx: Tx, planned: Schedule, first: Date, last: Date) -> Sums {
  claim if succeeds { result.first == first and result.last == last }

  // Each of the zone's reservoirs is read once, for every one of these days, and no other is.
  claim before reservoir_days(_, id, days) {
    planned.reservoir_ids().get(reservoir_days.calls.size) == id and days == first.through(last)
  }

  claim if succeeds { reservoir_days.calls.size == planned.reservoir_ids().size }

  // Each day of a group is the sum of what was read for that day, of just the group's reservoirs.
  claim if succeeds {
    parts = reservoir_days.calls.map(call => call.result else [])
    every group, tally in result.groups {
      every i, totals in tally.days {
        totals.is_sum_of(history.on_day(parts_of(group, planned.reservoir_ids(), parts), i))
      }
    }
  }

  // Each reservoir's own totals are the last day of what was read for it.
  claim if succeeds {
    parts = reservoir_days.calls.map(call => call.result else [])
    every i, id in planned.reservoir_ids() { result.last_day.get(id) == parts.get(i)?.last() }
  }

  var groups = Map<List<Int>, Tally>(), last_day = Map<Int, Totals>()
  for lineup in planned.lineups() {
    invariant every _, tally in groups { tally.parts.is_empty() }

    groups[lineup.reservoir_ids] = Tally()
    groups[lineup.ranked_ids] = Tally()
  }

  days = first.through(last)
  ids = planned.reservoir_ids()
  for done, id in ids {
    invariant reservoir_days.calls.size == done
    invariant every group, tally in groups {
      tally.parts == parts_of(group, ids, reservoir_days.calls.map(call => call.result else []))
    }

    invariant every i, part in reservoir_days.calls.map(call => call.result else []) {
      last_day.get(ids[i]) == part.last()
    }

    spec before = reservoir_days.calls.map(call => call.result else [])
    own = reservoir_days(edit tx, id, days)
    prove reservoir_days.calls.map(call => call.result else []) == before + [own]
    prove ids.get(before.size) == id
    prove every group, _ in groups {
      parts_of(group, ids, before + [own])
        == if group.has(id) {
          parts_of(group, ids, before) + [own]
        } else {
          parts_of(group, ids, before)
        }
    }

    last_day[id] = own[own.size - 1]
    add_to_groups(edit groups, id, own)
  }

  Sums { first, last, groups, last_day }
}

fn add_to_groups(edit groups: Map<List<Int>, Tally>, id: Int, part: [Totals]) {
  claim every group, tally in groups {
    (old groups).get(group) is some(was)
      and tally.parts == if group.has(id) { was.parts + [part] } else { was.parts }
  }

  for group, edit tally in groups {
    invariant every other, sum in groups {
      (old groups).get(other) is some(was)
        and sum.parts
          == if other.has(id) and not _rest.has(other) { was.parts + [part] } else { was.parts }
    }

    if group.has(id) { tally.add(part) }
  }
}

// Whether the day at this position in `past` has these reservoirs' totals for that day.
spec fn Sums.gives(self, past: History, position: Int, ids: [Int]) -> Bool {
  @groups.get(ids)?.days.get(time.days_between(@first, past.first) + position)
    == past.days.get(position)
}

// Whether `past` runs to the last day, and has the totals of the same reservoirs on every day.
spec fn Sums.is_history_of(self, past: History, ids: [Int]) -> Bool {
  past.days.size == time.days_between(past.first, @last) + 1
    and every i in 0..past.days.size { @gives(past, i, ids) }
}

fn Sums.since(self, first: Date, ids: [Int]) -> [Totals] {
  @groups[ids].days[time.days_between(@first, first)..time.days_between(@first, @last) + 1]
}

fn Sums.history_of(self, first: Date, ids: [Int]) -> History {
  claim result.first == first and @is_history_of(result, ids)

  History(first, @since(first, ids))
}

// Whether `past` runs to the last day, and has on each the reservoirs that served the zone then.
spec fn Sums.is_served_by(self, past: History, planned: Schedule) -> Bool {
  past.days.size == time.days_between(past.first, @last) + 1
    and every i, day in past.first.through(@last) { @gives(past, i, planned.on(day).reservoir_ids) }
}

fn Sums.served(self, first: Date, planned: Schedule) -> History {
  require first <= @last
  claim result.first == first and @is_served_by(result, planned)

  days = first.through(@last)
  totals = List.filled_by(days.size, i => @since(first, planned.on(days[i]).reservoir_ids)[i])
  History(first, totals)
}

// The zone's own history begins at `first`, and that of each change's ranked reservoirs at its
// start.
fn Sums.zone_history(
  self,
  planned: Schedule,
  first_on_record: Date,
  first: Date,
  starts: [Date],
) -> ZoneHistory {
  require starts.size == planned.changes.size
  claim result.schedule == planned and result.first_on_record == first_on_record
  claim result.own.first == first and @is_served_by(result.own, planned)

  // Whichever day is ranked, all of its years have the same reservoirs, which are that day's.
  claim every day: Date {
    @is_history_of(result.ranked_on(day), planned.on(day).ranked_ids)
  }

  undated = @history_of(first, planned.undated.ranked_ids)
  own = if planned.changes.is_empty() { undated } else { @served(first, planned) }
  ranked = List.filled_by(starts.size, i => {
    from_day = planned.changes[i].from_day
    Ranked { from_day, history: @history_of(starts[i], planned.on(from_day).ranked_ids) }
  })

  ZoneHistory { schedule: planned, first_on_record, own, undated, ranked }
}

fn Sums.last_day_of(self, ids: [Int]) -> Map<Int, Totals> {
  claim every id in ids { result.get(id) == @last_day.get(id) }

  Map.of(ids, id => (id, @last_day[id]))
}

// `reservoirs` has the last day's, each with its own totals, by its id.
pub data Records { history: ZoneHistory, reservoirs: Map<Int, Totals> }

pub fn load(edit tx: Tx, so_far: Schedule, last: Date) -> Records {
  // No report can go by a change that comes after its day.
  proved require every change in so_far.changes { change.from_day <= last }
  claim if succeeds { result.history.schedule == so_far }

  // The history has every day from the first on record to `last`.
  claim if succeeds {
    any span(_, asked) returned found {
      identical(asked, so_far)
        and result.history.first_on_record == min(found.first else last, last)
        and result.history.own.first <= result.history.first_on_record
    }
  }

  // Each day has its own reservoirs' totals, and is ranked by the same reservoirs in every year.
  claim if succeeds {
    last add_up(_, so_far, _, last) returned sums
      and sums.last == last
      and sums.is_served_by(result.history.own, so_far)
      and every day: Date {
        sums.is_history_of(result.history.ranked_on(day), so_far.on(day).ranked_ids)
      }
  }

  // Each reservoir that serves the zone on the last day has its own totals.
  claim if succeeds {
    last add_up(_, so_far, _, last) returned sums and every id in so_far.on(last).reservoir_ids {
      result.reservoirs.get(id) == sums.last_day.get(id)
    }
  }

  first_on_record = min(span(edit tx, so_far).first else last, last)
  first_reads = so_far.changes.map(change => {
    first_reading(edit tx, so_far.on(change.from_day).ranked_ids)
  })

  // What a reservoir read before it joined can cross a trigger before the zone has a record.
  var first = first_on_record
  for i, change in so_far.changes {
    invariant first <= first_on_record

    if first_reads[i] is some(day) { first = min(first, max(day, change.from_day)) }
  }

  starts = first_reads.map(day => min(day else first, first))
  sums = add_up(edit tx, so_far, starts.min() else first, last)
  Records {
    history: sums.zone_history(so_far, first_on_record, first, starts),
    reservoirs: sums.last_day_of(so_far.on(last).reservoir_ids),
  }
}

// `fullness_percent` is as it stood then, whatever has been corrected since.
pub data Confirmation is Row {
  id: Int,
  day: Date,
  stage: Stage,
  fullness_percent: Percent?,
  confirmed_by: Int,
  confirmed_at: Moment,
}

pub Confirmation is Json { writes_null = true }

pub fn last_confirmation(edit tx: Tx, zone_id: Int, day: Date) -> Confirmation? {
  tx.one<Confirmation>("""
    select * from {access.confirmations()} where zone_id = {zone_id} and day <= {day}
    order by id desc limit 1
    """)
}

// In the order that they were made.
pub fn confirmed_stages(edit tx: Tx, zone_id: Int, last: Date) -> List<ConfirmedStage> {
  tx.all<ConfirmedStage>("""
    select day, stage from {access.confirmations()} where zone_id = {zone_id} and day <= {last}
    order by id
    """)
}
