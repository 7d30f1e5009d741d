// The routes for reservoirs.
import error
import json { Json }
import sql { Row }
import server/db { Page, Tx }
import server/http { Created, SignedIn }
import server/owned
import server/row_ids { Id }
import server/verbs { Verbs }
import ./access { Hydrologist, Reservoirs }
import ./values { Name }

pub fn add_routes(edit router: http.Router<Text>) {
  router.read("GET /reservoirs", list_reservoirs)
  router.change("POST /reservoirs", add_reservoir)
}

data Reservoir is Json, Row { id: Id<Reservoirs>, name: Text }

fn list_reservoirs(_: SignedIn<Text>, paging: owned.Wanted<100>) -> Page<Reservoir> {
  db.page<Reservoir>(access.reservoirs(), "id", paging.page())
}

data NewReservoir is Json { name: Name }

fn add_reservoir(hydrologist: Hydrologist, edit tx: Tx, new: NewReservoir) -> Created<Reservoir> {
  added = tx.execute_one<Reservoir>("""
    insert into {access.reservoirs_for(hydrologist)} (name) values ({new.name})
    on conflict (name) do nothing returning *
    """)
  Created(added else fail error.conflict("a reservoir has that name", code: "name_taken"))
}

// Fails with 404 if there's no such reservoir.
pub fn require_known(edit tx: Tx, id: Int) {
  _ = error.found(tx.find<Reservoir>(access.reservoirs(), id))
}
