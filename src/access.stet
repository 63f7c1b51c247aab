// Who is calling, and the tables that they reach. Every dealer and the maker have to see the same
// count, so all who are signed in may read everything, and roles only limit what they change.

import json { Json }
import keys
import sql { Row }
import server/auth
import server/http { SignedIn, Staff }
import server/tables
import server/verbs

// ## Callers

// In order of rank. Each role may do all that the ones before it may.
pub type Role = adviser | officer | admin
pub Role is Json
pub Role is Row

pub type Adviser = SignedIn<Text>
pub type Officer = verbs.HasRole<Text, 1>
pub type Admin = Staff<Text>

expect Int(Role.officer) == 1

// The first migration adds this account.
const admin_id: Str = "1"

data TokenOwner is Row { id: Int, role: Role }

// The first admin's token is a setting. Every other is stored, as its hash.
pub fn sign_in(request: http.SignInRequest, admin_token: keys.Key) -> auth.SignIn<Text> {
  proof = auth.verify_key("ADMIN_TOKEN", request.bearer(), admin_token) catch e {
    return auth.key_unavailable(e)
  }

  if proof is not none {
    return auth.by_proof_lookup(proof, _ => :found(copy admin_id, Int(Role.admin)))
  }

  auth.by_hash(request.bearer(), hash => {
    owner = Accounts.whole().find_by_token<TokenOwner>("token_hash", hash) else return :unknown
    :found("{owner.id}", Int(owner.role))
  })
}

pub fn account_id(caller: Adviser) -> Int {
  caller.id.to_int() else panic("sign_in names each caller by their account's id")
}

// ## Tables

pub type Accounts {}

Accounts is tables.OfMember {
  name = "account"
  member_column = "id"
}

pub fn accounts(admin: Admin) -> sql.Writable<Accounts, sql.Everyone> {
  Accounts.whole().for_staff(admin)
}

pub type Programs {}
Programs is tables.Shared { name = "program" }

pub fn programs() -> sql.Rows<Programs> { Programs.rows().read_only() }
pub fn programs_to_edit(_: Officer) -> sql.Writable<Programs, sql.Everyone> { Programs.rows() }

pub type Vehicles {}
Vehicles is tables.Shared { name = "vehicle" }

pub fn vehicles() -> sql.Rows<Vehicles> { Vehicles.rows().read_only() }
pub fn vehicles_to_edit() -> sql.Writable<Vehicles, sql.Everyone> { Vehicles.rows() }

pub type Claims {}
Claims is tables.Shared { name = "claim" }

pub fn claims() -> sql.Rows<Claims> { Claims.rows().read_only() }

pub type Visits {}
Visits is tables.Shared { name = "visit" }

pub fn visits() -> sql.Rows<Visits> { Visits.rows().read_only() }

pub type VisitChanges {}
VisitChanges is tables.Shared { name = "visit_change" }

pub fn visit_changes() -> sql.Rows<VisitChanges> { VisitChanges.rows().read_only() }
pub fn visit_changes_to_add() -> sql.Writable<VisitChanges, sql.Everyone> { VisitChanges.rows() }

pub type Flags {}

Flags is tables.Shared {
  name = "flag"
  fixed = [
    "vin", "visit_id", "defect", "date_in", "date_out", "rule", "total", "threshold", "raised_at",
    "mail_key",
  ]
}

pub fn flags() -> sql.Rows<Flags> { Flags.rows().read_only() }
pub fn flags_to_notify() -> sql.Writable<Flags, sql.Everyone> { Flags.rows() }
