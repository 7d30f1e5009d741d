// The routes for supply zones, and the reservoirs that serve them.
import error
import json { Json }
import sql { Row }
import server/db { Page, Tx }
import server/http { Created, SignedIn }
import server/owned
import server/row
import server/row_ids { Id }
import server/verbs { Verbs }
import ./access { Hydrologist, Zones }
import ./changes
import ./values { Months, Name }

pub fn add_routes(edit router: http.Router<Text>) {
  router.read("GET /zones", list_zones)
  router.query("GET /zones/:id", show_zone)
  router.change("POST /zones", add_zone)
  router.change("PUT /zones/:id", replace_zone)
}

pub data Zone is Json, Row {
  id: Id<Zones>,
  name: Text,
  reservoir_ids: List<Int>,
  season_starts: Months,
}

fn with_sources() -> sql.Rows<Zone> {
  """
    select id, name, season_starts, array(
      select reservoir_id from {access.sources()} where zone_id = supply_zone.id order by 1
    ) as reservoir_ids
    from {access.zones()}
    """
}

// Fails with 404 if there's no such zone.
pub fn load(edit tx: Tx, id: Int) -> Zone { error.found(tx.find<Zone>(with_sources(), id)) }

fn list_zones(_: SignedIn<Text>, paging: owned.Wanted<100>) -> Page<Zone> {
  db.page<Zone>(with_sources(), "id", paging.page())
}

fn show_zone(_: SignedIn<Text>, edit tx: Tx, id: Int) -> Zone { load(edit tx, id) }

pub const max_reservoirs = 50

pub type ReservoirIds = List<Int>
  where 1 <= it.size <= max_reservoirs and values.has_no_repeats(it),
    "needs 1 to 50 reservoirs, and no repeats"

// A season starts on the first of each of `season_starts`, so [10] is a water year from October.
data NewZone is Json {
  name: Name,
  reservoir_ids: ReservoirIds,
  season_starts: Months = [3, 6, 9, 12],
}

fn add_zone(hydrologist: Hydrologist, edit tx: Tx, new: NewZone) -> Created<Zone> {
  require_free_name(edit tx, new.name, none)
  id = row.required(tx.execute_one<Int>("""
    insert into {access.zones_for(hydrologist)} (name, season_starts)
    values ({new.name}, {new.season_starts}::int8[]) returning id
    """))

  set_sources(hydrologist, edit tx, id, new.reservoir_ids)
  Created(load(edit tx, id))
}

fn replace_zone(hydrologist: Hydrologist, edit tx: Tx, id: Int, new: NewZone) -> Zone {
  require_free_name(edit tx, new.name, id)
  tx.must_change("""
    update {access.zones_for(hydrologist)}
    set name = {new.name}, season_starts = {new.season_starts}::int8[] where id = {id}
    """)

  set_sources(hydrologist, edit tx, id, new.reservoir_ids)
  zone = load(edit tx, id)
  changes.require_within_limits(edit tx, zone)
  zone
}

fn require_free_name(edit tx: Tx, name: Str, own_id: Int?) {
  holder = tx.one<Int>("select id from {access.zones()} where name = {name}") else return
  if own_id != holder {
    fail error.conflict("a zone has that name", code: "name_taken")
  }
}

// Fails with 400 unless each of these is a reservoir.
pub fn require_known(edit tx: Tx, reservoir_ids: [Int]) {
  known = tx.all<Int>("select id from {access.reservoirs()} where id = any({reservoir_ids})")
  for id in reservoir_ids {
    error.check(known.has(id), "there's no reservoir {id}", code: "unknown_reservoir")
  }
}

data Source is Row { zone_id: Int, reservoir_id: Int }

fn set_sources(hydrologist: Hydrologist, edit tx: Tx, zone_id: Int, reservoir_ids: [Int]) {
  require_known(edit tx, reservoir_ids)
  sources = access.sources_for(hydrologist)
  tx.execute("delete from {sources} where zone_id = {zone_id}")
  _ = tx.insert_all(sources, reservoir_ids.map(reservoir_id => Source { zone_id, reservoir_id }))
}
