// The routes for daily levels, estimates of them, and inflows.
import error
import json { Json }
import sql { Row }
import time { Date }
import server/db { Page, Tx }
import server/http { SignedIn }
import server/owned
import server/verbs { Verbs }
import ./access { Operator }
import ./calendar
import ./reservoirs
import ./route_limits
import ./values { Level, RecordDay, Volume }
import ./volume_tables { DatedTables }

const max_entries = 4000  // in one request, which is over ten years

pub fn add_routes(edit router: http.Router<Text>) {
  router.query("GET /reservoirs/:id/readings", list_readings)
  router.with(route_limits.large_body, group => {
    group.change("PATCH /reservoirs/:id/readings", enter_readings)
  })
}

// A value that's left out stays as it was, so a day's values can be entered apart. A null withdraws
// it.
data Entry is Json {
  day: RecordDay,
  level_mm: Level??,
  estimated_level_mm: Level??,
  inflow_m3: Volume??,
}

type Entries = List<Entry> where 1 <= it.size <= max_entries
data Batch is Json { readings: Entries }

data ReadingRow is Row {
  reservoir_id: Int,
  day: Date,
  level_mm: Level?,
  estimated_level_mm: Level?,
  inflow_m3: Volume?,
  entered_by: Int,
}

fn ReadingRow.values(self) -> (Level?, Level?, Volume?) {
  (@level_mm, @estimated_level_mm, @inflow_m3)
}

fn check_entry(entry: Entry, tables: DatedTables, today: Date) {
  error.check(entry.day <= today, "the day is in the future", code: "future_day")
  if entry.level_mm is some(some(level)) { check_level(level, tables, entry.day) }
  if entry.estimated_level_mm is some(some(level)) { check_level(level, tables, entry.day) }
}

fn check_level(level: Level, tables: DatedTables, day: Date) {
  volumes = volume_tables.in_force(tables, day)
    else fail error.conflict("the reservoir has no table for that day", code: "no_table")
  error.check(
    level <= volumes.top(),
    "the level is above the table, which ends at {volumes.top()} mm",
    code: "above_table",
  )
}

fn check_entries(entries: [Entry], tables: DatedTables, today: Date) {
  var seen = Set<Date>()
  for index, entry in entries {
    {
      error.check(not seen.has(entry.day), "the day is given twice", code: "repeated_day")
      check_entry(entry, tables, today)
    } catch e {
      fail error.with_field(e, "readings[{index}]")
    }

    seen.add(entry.day)
  }
}

fn enter_readings(operator: Operator, edit tx: Tx, id: Int, batch: Batch) {
  reservoirs.require_known(edit tx, id)
  check_entries(batch.readings, volume_tables.load(edit tx, id), calendar.today())

  readings = access.readings_for(operator)
  days: List<Date> = batch.readings.map(entry => entry.day)
  saved = tx.all<ReadingRow>(
    "select * from {readings} where reservoir_id = {id} and day = any({days}::date[])"
  )

  earlier = Map.of(saved, reading => (reading.day, reading))
  var merged = batch.readings.map(entry => ReadingRow {
    reservoir_id: id,
    day: entry.day,
    level_mm: entry.level_mm else earlier.get(entry.day)?.level_mm,
    estimated_level_mm: entry.estimated_level_mm else earlier.get(entry.day)?.estimated_level_mm,
    inflow_m3: entry.inflow_m3 else earlier.get(entry.day)?.inflow_m3,
    entered_by: operator.account_id,
  })

  // A reading that's sent as it already stands keeps its author and its time.
  merged.retain(reading => reading.values() != earlier.get(reading.day)?.values())

  changed = merged.map(reading => reading.day)
  tx.execute("delete from {readings} where reservoir_id = {id} and day = any({changed}::date[])")
  merged.retain(reading => reading.values() is not (none, none, none))
  _ = tx.insert_all(readings, merged)
}

data ReadingView is Row {
  day: Date,
  level_mm: Level?,
  estimated_level_mm: Level?,
  inflow_m3: Volume?,
  entered_by: Int,
  entered_at: Moment,
}

ReadingView is Json { writes_null = true }

data Period is http.Query { from: RecordDay? = none, to: RecordDay? = none }

fn list_readings(
  _: SignedIn<Text>,
  edit tx: Tx,
  id: Int,
  period: Period,
  paging: owned.Wanted<1000>,
) -> Page<ReadingView> {
  reservoirs.require_known(edit tx, id)
  var rows = access.readings().where("reservoir_id = {id}")
  if period.from is some(from) { rows = rows.where("day >= {from}") }
  if period.to is some(to) { rows = rows.where("day <= {to}") }
  tx.page<ReadingView>(rows, "day", paging.page())
}
