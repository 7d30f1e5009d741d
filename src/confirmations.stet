// The routes for the duty manager's confirmations.
import error
import json { Json }
import time { Date }
import server/db { Page, Tx }
import server/http { Created, SignedIn }
import server/owned
import server/row
import server/verbs { Verbs }
import ./access { DutyManager }
import ./confirmation_log { Confirmation }
import ./records
import ./reports
import ./route_limits
import ./stages { Stage }
import ./values { Percent }
import ./zones

pub fn add_routes(edit router: http.Router<Text>) {
  router.query("GET /zones/:id/confirmations", list_confirmations)
  router.with(route_limits.whole_history, group => {
    group.change("POST /zones/:id/confirmations", confirm)
  })
}

fn list_confirmations(
  _: SignedIn<Text>,
  edit tx: Tx,
  id: Int,
  paging: owned.Wanted<100>,
) -> Page<Confirmation> {
  _ = zones.load(edit tx, id)
  tx.page<Confirmation>(access.confirmations().where("zone_id = {id}"), "id desc", paging.page())
}

// The manager says what they saw, so that a reading which has come in since can't change what
// they're signing for.
data Seen is Json { day: Date, stage: Stage }

fn confirm(manager: DutyManager, edit tx: Tx, id: Int, seen: Seen) -> Created<Confirmation> {
  claim if succeeds { save(manager, _, id, seen, _) returned _ }
  claim save.calls.size <= 1

  (_, day, loaded) = records.load_zone(edit tx, id, :still_current(seen.day))
  past = loaded.history
  recommended = reports.recommend(edit tx, id, past, day)?.stage
    else fail error.conflict("the zone has no recommendation", code: "not_recommended")
  if seen.stage != recommended {
    fail error.conflict("the recommended stage is {recommended}", code: "not_recommended")
  }

  if confirmation_log.latest(edit tx, id, day) is some(last)
      and last.day == day
      and last.stage == recommended {
    fail error.conflict("that has been confirmed already", code: "already_confirmed")
  }

  Created(save(manager, edit tx, id, seen, past.own.storage(day)?.fullness()))
}

// main.stet has the claims on when this may be called.
fn save(
  manager: DutyManager,
  edit tx: Tx,
  zone_id: Int,
  seen: Seen,
  fullness: Percent?,
) -> Confirmation {
  row.required(tx.execute_one<Confirmation>("""
    insert into {access.confirmations_for(manager)} (zone_id, day, stage, fullness_percent, confirmed_by)
    values ({zone_id}, {seen.day}, {seen.stage}, {fullness}, {manager.account_id})
    returning *
    """))
}
