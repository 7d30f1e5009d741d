// Reads a zone's history from the database. Nothing that's worked out is stored, so a correction to
// a reading or a table shows in the next report.
import json { Json }
import sql { Row }
import time { Date }
import server/db { Tx }
import server/row
import ./access
import ./history { History, Tally, Totals }
import ./recommendation { ConfirmedStage }
import ./schedule { Schedule }
import ./stages { Stage }
import ./values { Level, Percent, Volume }
import ./volume_tables { DatedTables }
import ./zone_history { Ranked, ZoneHistory }

// The first and the last day that have a confirmation, or a reading of a reservoir that served the
// zone then. Confirmations count so that withdrawing readings can't leave one outside the history.
pub data Span is Row { first: Date?, last: Date? }

pub fn span(edit tx: Tx, planned: Schedule) -> Span {
  spells = planned.spells()

  // Asking for each spell apart lets the database use the ends of its index.
  row.required(tx.one<Span>("""
    select min(first) as first, max(last) as last from (
      select read.first, read.last
      from unnest(
        {spells.map(spell => spell.reservoir_id)}::int8[],
        {spells.map(spell => spell.from)}::date[],
        {spells.map(spell => spell.to)}::date[]
      ) as spell (id, from_day, to_day), lateral (
        select min(day) as first, max(day) as last from {access.readings()}
        where reservoir_id = spell.id and day between spell.from_day and spell.to_day
      ) as read
      union all
      select min(day), max(day) from {access.confirmations()} where zone_id = {planned.zone_id}
    ) as spans
    """))
}

// The first day on which any of these reservoirs was read, whatever zone it served then.
fn first_reading(edit tx: Tx, ids: [Int]) -> Date? {
  tx.one<Date>("""
    select day from unnest({ids}::int8[]) as source (id), lateral (
      select day from {access.readings()} where reservoir_id = source.id order by day limit 1
    ) as firsts
    order by day limit 1
    """)
}

data Reading is Row { position: Int, level_mm: Level?, inflow_m3: Volume? }

// One reservoir's readings on these consecutive days, each with its day's position among them.
fn load_readings(edit tx: Tx, id: Int, days: [Date]) -> List<Reading> {
  require not days.is_empty()

  tx.all<Reading>("""
    select day - {days[0]}::date as position, level_mm, inflow_m3 from {access.readings()}
    where reservoir_id = {id} and day between {days[0]} and {days[days.size - 1]}
    """)
}

fn daily_totals(tables: DatedTables, readings: [Reading], days: [Date]) -> List<Totals> {
  claim result.size == days.size

  // Each day has its own reading, or else none, and goes by the table that was in force on it.
  claim every i, totals in result {
    volumes = volume_tables.in_force(tables, days[i])
    reading = readings.last_where(each => each.position == i)
    totals.stock == history.stock_of(volumes, reading?.level_mm)
      and totals.inflow == reading?.inflow_m3
  }

  // A gap is never filled in, with zero or from another day.
  claim every i, totals in result {
    not totals.is_complete() or any reading in readings {
      reading.position == i and reading.level_mm is not none and reading.inflow_m3 is not none
    }
  }

  var by_day = List<Reading?>.filled(days.size, none)
  for done, reading in readings {
    invariant every i, placed in by_day {
      placed == readings[..done].last_where(each => each.position == i)
    }

    by_day[reading.position] = reading
  }

  List.filled_by(days.size, i => Totals {
    stock: history.stock_of(volume_tables.in_force(tables, days[i]), by_day[i]?.level_mm),
    inflow: by_day[i]?.inflow_m3,
  })
}

// One reservoir's totals for each of these consecutive days.
fn reservoir_days(edit tx: Tx, id: Int, days: [Date]) -> List<Totals> {
  claim if succeeds { result.size == days.size }
  claim if succeeds {
    last volume_tables.load(_, id) returned tables
      and last load_readings(_, id, days) returned readings
      and result == daily_totals(tables, readings, days)
  }

  tables = volume_tables.load(edit tx, id)
  daily_totals(tables, load_readings(edit tx, id, days), days)
}

// `groups` has the daily totals of each list of reservoirs, and `last_day` has each one's own.
data Sums { first: Date, groups: Map<List<Int>, Tally>, last_day: Map<Int, Totals> }

fn Sums.since(self, from: Date, ids: [Int]) -> [Totals] {
  @groups[ids].days[time.days_between(@first, from)..]
}

// Takes each day from the reservoirs that served the zone that day.
fn Sums.served(self, planned: Schedule, first: Date, last: Date) -> History {
  days = first.through(last)
  History(
    first,
    List.filled_by(days.size, i => @since(first, planned.on(days[i]).reservoir_ids)[i]),
  )
}

// The parts that are a group's, where each part is of the reservoir at the same position in `ids`.
spec fn parts_of(group: [Int], ids: [Int], parts: [List<Totals>]) -> [List<Totals>] {
  range_list(0, parts.size)
    .filter(i => ids.get(i) is some(id) and group.has(id))
    .map(i => parts.get(i) else [])
}

// Adds up each lineup's reservoirs, and its ranked ones, on every day from `first` to `last`.
fn add_up(edit tx: Tx, planned: Schedule, first: Date, last: Date) -> Sums {
  days = first.through(last)
  var groups = Map<List<Int>, Tally>(), last_day = Map<Int, Totals>()
  for lineup in planned.lineups() {
    groups[lineup.reservoir_ids] = Tally()
    groups[lineup.ranked_ids] = Tally()
  }

  for id in planned.reservoir_ids() {
    own = reservoir_days(edit tx, id, days)
    last_day[id] = own[own.size - 1]
    for ids, edit tally in groups {
      if ids.has(id) { tally.add(own) }
    }
  }

  Sums { first, groups, last_day }
}

// `reservoirs` has the last day's, each with its own totals, by its id.
pub data Records { history: ZoneHistory, reservoirs: Map<Int, Totals> }

pub fn load(edit tx: Tx, planned: Schedule, last: Date) -> Records {
  spec so_far = planned.up_to(last)
  claim if succeeds { result.history.schedule == so_far }

  // The history has every day from the first on record to `last`.
  claim if succeeds {
    any span(_, asked) returned found {
      asked == so_far
        and result.history.first_on_record == min(found.first else last, last)
        and result.history.own.first <= result.history.first_on_record
    }
  }

  claim if succeeds {
    result.history.own.days.size == time.days_between(result.history.own.first, last) + 1
  }

  // Each of the zone's reservoirs is read once, and no other is.
  claim before reservoir_days(_, id, _) {
    so_far.reservoir_ids().get(reservoir_days.calls.size) == id
  }

  claim if succeeds { reservoir_days.calls.size == so_far.reservoir_ids().size }

  // It's read for every day of the history, and each day is the sum of what was read for that day,
  // of that day's reservoirs.
  claim if succeeds {
    parts = reservoir_days.calls.map(call => call.result else [])
    every reservoir_days(_, _, days) returned _ {
      every i, day in days {
        serving = parts_of(so_far.on(day).reservoir_ids, so_far.reservoir_ids(), parts)
        day < result.history.own.first
          or result.history.own.on(day).is_sum_of(history.on_day(serving, i))
      }
    }
  }

  schedule = planned.up_to(last)
  first_on_record = min(span(edit tx, schedule).first else last, last)
  first_reads = schedule.changes.map(change => {
    first_reading(edit tx, schedule.on(change.from_day).ranked_ids)
  })

  // What a reservoir read before it joined can cross a trigger before the zone has a record.
  var first = first_on_record
  for i, change in schedule.changes {
    if first_reads[i] is some(day) { first = min(first, max(day, change.from_day)) }
  }

  starts = first_reads.map(day => min(day else first, first))
  sums = add_up(edit tx, schedule, starts.min() else first, last)
  undated = History(first, sums.since(first, schedule.undated.ranked_ids))
  own = if schedule.changes.is_empty() { undated } else { sums.served(schedule, first, last) }
  ranked = List.filled_by(starts.size, i => {
    from_day = schedule.changes[i].from_day
    ids = schedule.on(from_day).ranked_ids
    Ranked { from_day, history: History(starts[i], sums.since(starts[i], ids)) }
  })

  Records {
    history: ZoneHistory { schedule, first_on_record, own, undated, ranked },
    reservoirs: Map.of(schedule.on(last).reservoir_ids, id => (id, sums.last_day[id])),
  }
}

// `fullness_percent` is as it stood then, whatever has been corrected since.
pub data Confirmation is Row {
  id: Int,
  day: Date,
  stage: Stage,
  fullness_percent: Percent?,
  confirmed_by: Int,
  confirmed_at: Moment,
}

pub Confirmation is Json { writes_null = true }

pub fn last_confirmation(edit tx: Tx, zone_id: Int, day: Date) -> Confirmation? {
  tx.one<Confirmation>("""
    select * from {access.confirmations()} where zone_id = {zone_id} and day <= {day}
    order by id desc limit 1
    """)
}

// In the order that they were made.
pub fn confirmed_stages(edit tx: Tx, zone_id: Int, last: Date) -> List<ConfirmedStage> {
  tx.all<ConfirmedStage>("""
    select day, stage from {access.confirmations()} where zone_id = {zone_id} and day <= {last}
    order by id
    """)
}
