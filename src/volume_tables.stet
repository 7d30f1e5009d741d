// The routes for level-to-volume tables. Each applies from a day until the next one's, so a new
// survey of a silted reservoir doesn't rewrite the years before it.
import error
import json { Json }
import sql { Row }
import time { Date }
import server/db { Tx }
import server/http { SignedIn }
import server/row
import server/verbs { Verbs }
import ./access { Hydrologist }
import ./reservoirs
import ./route_limits
import ./storage { Point, VolumeTable }
import ./values { Level, RecordDay, Volume }

const max_points = 2000
const max_tables = 50  // for each reservoir

pub fn add_routes(edit router: http.Router<Text>) {
  router.query("GET /reservoirs/:id/tables", list_tables)
  router.change("DELETE /reservoirs/:id/tables/:from_day", remove_table)
  router.with(route_limits.large_body, group => {
    group.change("PUT /reservoirs/:id/tables/:from_day", put_table)
  })
}

data TableRow is Row {
  reservoir_id: Int,
  from_day: Date,
  outlet_level_mm: Level,
  full_level_mm: Level,
  levels_mm: List<Level>,
  volumes_m3: List<Volume>,
}

pub data DatedTable { from_day: Date, volumes: VolumeTable }

fn TableRow.dated(self) -> DatedTable {
  claim result.from_day == @from_day
  claim result.volumes.outlet == @outlet_level_mm and result.volumes.full == @full_level_mm
  claim result.volumes.points.size == @levels_mm.size
  claim every i, point in result.volumes.points {
    point.level_mm == @levels_mm[i] and point.volume_m3 == @volumes_m3.get(i)
  }

  points = List.filled_by(@levels_mm.size, i => {
    Point { level_mm: @levels_mm[i], volume_m3: @volumes_m3[i] }
  })

  volumes = VolumeTable(points, @outlet_level_mm, @full_level_mm) catch _ {
    panic("a table is checked before it's saved")
  }

  DatedTable { from_day: @from_day, volumes }
}

// A reservoir's tables, oldest first. A proof can't see a query's order, so it's checked here.
pub type DatedTables = List<DatedTable>
  where every j in 0..it.size {
    every i in 0..j { it[i].from_day < it[j].from_day }
  }

pub fn load(edit tx: Tx, reservoir_id: Int) -> DatedTables {
  rows = tx.all<TableRow>(
    "select * from {access.volume_tables()} where reservoir_id = {reservoir_id} order by from_day"
  )

  rows.map(saved => saved.dated())
}

pub fn in_force(tables: DatedTables, day: Date) -> read VolumeTable? {
  claim (result is none) == every dated in tables { day < dated.from_day }

  // A table applies from its own day, until another takes over.
  claim every dated in tables {
    if dated.from_day <= day and not any next in tables { dated.from_day < next.from_day <= day } {
      result is some(volumes) and volumes == dated.volumes
    }
  }

  (try tables.last_where(dated => dated.from_day <= day)).volumes
}

data TableView is Json {
  from_day: Date,
  outlet_level_mm: Level,
  full_level_mm: Level,
  usable_capacity_m3: Int,
  points: List<Point>,
}

data Tables is Json { items: List<TableView> }

fn DatedTable.view(self) -> TableView {
  TableView {
    from_day: @from_day,
    outlet_level_mm: @volumes.outlet,
    full_level_mm: @volumes.full,
    usable_capacity_m3: @volumes.capacity(),
    points: @volumes.points,
  }
}

fn list_tables(_: SignedIn<Text>, edit tx: Tx, id: Int) -> Tables {
  reservoirs.require_known(edit tx, id)
  Tables { items: load(edit tx, id).map(dated => dated.view()) }
}

type Points = List<Point> where it.size <= max_points
data NewTable is Json { outlet_level_mm: Level, full_level_mm: Level, points: Points }

fn put_table(
  hydrologist: Hydrologist,
  edit tx: Tx,
  id: Int,
  from_day: RecordDay,
  new: NewTable,
) -> TableView {
  reservoirs.require_known(edit tx, id)
  volumes = VolumeTable(new.points, new.outlet_level_mm, new.full_level_mm) catch flaw {
    fail error.bad_request("{flaw.message}", code: "{flaw}")
  }

  tables = access.volume_tables_for(hydrologist)
  tx.execute("delete from {tables} where reservoir_id = {id} and from_day = {from_day}")
  others = row.required(tx.one<Int>("select count(*) from {tables} where reservoir_id = {id}"))
  if others >= max_tables {
    fail error.conflict("a reservoir can have {max_tables} tables", code: "too_many_tables")
  }

  tx.insert(tables, TableRow {
    reservoir_id: id,
    from_day,
    outlet_level_mm: volumes.outlet,
    full_level_mm: volumes.full,
    levels_mm: volumes.points.map(point => point.level_mm),
    volumes_m3: volumes.points.map(point => point.volume_m3),
  })

  DatedTable { from_day, volumes }.view()
}

fn remove_table(hydrologist: Hydrologist, edit tx: Tx, id: Int, from_day: RecordDay) {
  tables = access.volume_tables_for(hydrologist)
  tx.must_change("delete from {tables} where reservoir_id = {id} and from_day = {from_day}")
}
