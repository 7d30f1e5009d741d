// Who is calling, and what they may change. Everyone who is signed in works for the one authority
// and may read all of its water data. A table can only be written with the caller whose job it is.

import error
import json { Json }
import keys
import sql { Row }
import server/auth
import server/http { SignedIn, Staff }
import server/row_ids
import server/tables
import server/verbs { NoDatabase }

// ## Callers

// The library knows a role by its position, and treats the last as staff. No role includes another.
pub type Role = viewer | operator | hydrologist | duty_manager | admin
pub Role is Json
pub Role is Row

// The first migration adds this account, whose token is ADMIN_TOKEN.
pub const admin_id = 1

data TokenOwner is Row { id: Int, role: Role }

// The admin's token is a setting. Every other is stored, as its hash.
pub fn sign_in(request: http.SignInRequest, admin_token: keys.Key) -> auth.SignIn<Text> {
  proof = auth.verify_key("ADMIN_TOKEN", request.bearer(), admin_token) catch e {
    return auth.key_unavailable(e)
  }

  if proof is not none {
    return auth.by_proof_lookup(proof, _ => :found("{admin_id}", Int(Role.admin)))
  }

  auth.by_hash(request.bearer(), hash => {
    owner = Accounts.whole().find_by_token<TokenOwner>("token_hash", hash) else return :unknown
    :found("{owner.id}", Int(owner.role))
  })
}

fn require_role(caller: SignedIn<Text>, role: Role) {
  claim succeeds == (caller.role == Int(role))

  if caller.role != Int(role) { fail error.forbidden("this needs the role {role}") }
}

pub check Hydrologist {}

pub Hydrologist is verbs.Caller<Text> {
  checks = ["hydrologist"]
  fn admit(take by: SignedIn<Text>, _given: (), edit _tx: NoDatabase) -> Hydrologist {
    claim succeeds == (by.role == Int(Role.hydrologist))

    require_role(by, :hydrologist)
    Hydrologist {}
  }
}

fn account_of(caller: SignedIn<Text>) -> Int {
  caller.id.to_int() else panic("sign_in only gives numbers as ids")
}

pub check Operator { pub account_id: Int }

pub Operator is verbs.Caller<Text> {
  checks = ["operator"]
  fn admit(take by: SignedIn<Text>, _given: (), edit _tx: NoDatabase) -> Operator {
    claim succeeds == (by.role == Int(Role.operator))

    require_role(by, :operator)
    Operator { account_id: account_of(by) }
  }
}

pub check DutyManager { pub account_id: Int }

pub DutyManager is verbs.Caller<Text> {
  checks = ["duty_manager"]
  fn admit(take by: SignedIn<Text>, _given: (), edit _tx: NoDatabase) -> DutyManager {
    claim succeeds == (by.role == Int(Role.duty_manager))

    require_role(by, :duty_manager)
    DutyManager { account_id: account_of(by) }
  }
}

// ## Tables

pub type Accounts {}

Accounts is tables.OfMember {
  name = "account"
  member_column = "id"
}

pub fn accounts_for_staff(staff: Staff<Text>) -> sql.Writable<Accounts, sql.Everyone> {
  Accounts.whole().for_staff(staff)
}

pub type Reservoirs {}
Reservoirs is tables.Shared { name = "reservoir" }

pub Reservoirs is row_ids.Table {
  Key = Int
  fn column() -> row_ids.Column { Reservoirs.whole().ids_in("id") }
}

pub fn reservoirs() -> sql.Rows<Reservoirs> { Reservoirs.rows().read_only() }

pub fn reservoirs_for(_: Hydrologist) -> sql.Writable<Reservoirs, sql.Everyone> {
  Reservoirs.rows()
}

pub type VolumeTables {}
VolumeTables is tables.Shared { name = "volume_table" }

pub fn volume_tables() -> sql.Rows<VolumeTables> { VolumeTables.rows().read_only() }

pub fn volume_tables_for(_: Hydrologist) -> sql.Writable<VolumeTables, sql.Everyone> {
  VolumeTables.rows()
}

pub type Readings {}
Readings is tables.Shared { name = "reading" }

pub fn readings() -> sql.Rows<Readings> { Readings.rows().read_only() }

pub fn readings_for(_: Operator) -> sql.Writable<Readings, sql.Everyone> { Readings.rows() }

pub type Zones {}
Zones is tables.Shared { name = "supply_zone" }

pub Zones is row_ids.Table {
  Key = Int
  fn column() -> row_ids.Column { Zones.whole().ids_in("id") }
}

pub fn zones() -> sql.Rows<Zones> { Zones.rows().read_only() }

pub fn zones_for(_: Hydrologist) -> sql.Writable<Zones, sql.Everyone> { Zones.rows() }

// Which reservoirs serve which zones.
pub type Sources {}
Sources is tables.Shared { name = "zone_source" }

pub fn sources() -> sql.Rows<Sources> { Sources.rows().read_only() }

pub fn sources_for(_: Hydrologist) -> sql.Writable<Sources, sql.Everyone> { Sources.rows() }

pub type Policies {}
Policies is tables.Shared { name = "drought_policy" }

pub fn policies() -> sql.Rows<Policies> { Policies.rows().read_only() }

pub fn policies_for(_: Hydrologist) -> sql.Writable<Policies, sql.Everyone> { Policies.rows() }

pub type Changes {}
Changes is tables.Shared { name = "zone_change" }

pub fn changes() -> sql.Rows<Changes> { Changes.rows().read_only() }

pub fn changes_for(_: Hydrologist) -> sql.Writable<Changes, sql.Everyone> { Changes.rows() }

pub type Confirmations {}
Confirmations is tables.Shared { name = "confirmation" }

pub fn confirmations() -> sql.Rows<Confirmations> { Confirmations.rows().read_only() }

pub fn confirmations_for(_: DutyManager) -> sql.Writable<Confirmations, sql.Everyone> {
  Confirmations.rows()
}
