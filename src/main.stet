// An HTTP service on Postgres that recommends a drought stage for each supply zone. Any number of
// copies can share the database. NOTES.md lists the rules that must always hold, and README.md
// says what checks each of them.

import cores
import keys
import settings
import system
import zone
import server/config
import server/db { Db, Tx }
import server/http
import ./access { Role }
import ./accounts
import ./changes
import ./database
import ./reservoirs
import ./confirmations
import ./policies
import ./records
import ./reports
import ./zones
import ./readings
import ./volume_tables

// A stage is only confirmed if the same transaction found it recommended, on the zone's current
// day. It records that day's fullness, measured or estimated, or else none.
claim before confirmations.save(_, _, id, seen, fullness) inside db.change {
  last zones.load(_, id) returned supplied
    and last changes.load(_, supplied) returned planned
    and last records.current_day(_, planned) returned day
    and last records.load(_, planned.up_to(day), day) returned loaded
    and last reports.recommend(_, id, loaded.history, day) returned some(recommended)
    and seen.day == day
    and seen.stage == recommended.stage
    and fullness == loaded.history.own.storage(day)?.fullness()
}

// No record says that a zone was normal without saying how full it was.
claim before confirmations.save(_, _, _, seen, fullness) inside db.change {
  seen.stage != :normal or fullness is not none
}

claim never uses access.confirmations_for except [confirmations.save]

fn add_routes(edit router: http.Router<Text>) {
  accounts.add_routes(edit router)
  reservoirs.add_routes(edit router)
  volume_tables.add_routes(edit router)
  readings.add_routes(edit router)
  zones.add_routes(edit router)
  reports.add_routes(edit router)
  policies.add_routes(edit router)
  changes.add_routes(edit router)
  confirmations.add_routes(edit router)
  router.health("/healthz", () => true)
}

// HOSTS lists the names that the server answers to, and DATABASE_URL names the database.
pub fn main() {
  system.private_file_modes()  // so that this machine's other users can't read what it saves
  host = settings.host("HOST") else "127.0.0.1"
  port = settings.port("PORT") else 8080
  admin_token = Keys.get("ADMIN_TOKEN") else fail config.invalid("ADMIN_TOKEN", "it isn't set")
  if not keys.has_min_size(admin_token, 16) {
    fail config.invalid("ADMIN_TOKEN", "it's under 16 bytes, so it could be guessed")
  }

  time_zone = zone.local(system.time_zone())
  http_config = http.Config { max_body: 65_536, staff_role: Int(Role.admin) }

  // Check the settings first, since a migration can't be undone.
  http_config.validate(host)

  // Transactions behave as if they ran one at a time, across all copies of the server. So what a
  // handler has checked is still true when it commits.
  var opened = db.open_from_settings(db.all_serializable())
  opened.migrate<database.Migrations>()

  // Up to four cores serve requests. They share what's created above, and the database's
  // connections. Each has its own copy of anything that's created inside this call
  // (`stet doc SERVICE.cores`).
  cores.each(config.core_count(port), _ => {
    with Db = opened, settings.Given = settings.give(time_zone) {
      http.serve(
        host,
        port,
        http_config,
        request => access.sign_in(request, admin_token),
        http.json_errors,
        add_routes,
      )
    }
  })
}
