// The routes for a zone's drought policy, which is its triggers and its rule for recovery.
import error
import json { AsText }
import server/db { Tx }
import server/http { SignedIn }
import server/verbs { Verbs }
import ./access { Hydrologist }
import ./policy { Policy }
import ./route_limits
import ./zones

pub fn add_routes(edit router: http.Router<Text>) {
  router.query("GET /zones/:id/policy", show_policy)
  router.with(route_limits.large_body, group => {
    group.change("PUT /zones/:id/policy", put_policy)
  })
}

pub fn load(edit tx: Tx, zone_id: Int) -> Policy? {
  tx.one<AsText<Policy>>("select policy from {access.policies()} where zone_id = {zone_id}")?.value
}

fn show_policy(_: SignedIn<Text>, edit tx: Tx, id: Int) -> Policy { error.found(load(edit tx, id)) }

pub fn require_sound(policy: Policy) {
  if policy.flaw() is some(flaw) { fail error.bad_request("{flaw.message}", code: "{flaw}") }
}

fn put_policy(hydrologist: Hydrologist, edit tx: Tx, id: Int, policy: Policy) -> Policy {
  _ = zones.load(edit tx, id)
  require_sound(policy)
  tx.execute("""
    insert into {access.policies_for(hydrologist)} (zone_id, policy) values ({id}, {AsText(policy)})
    on conflict (zone_id) do update set policy = excluded.policy
    """)

  policy
}
