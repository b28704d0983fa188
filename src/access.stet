// Who is calling, and which rows they may reach. A statement takes each table from one of these
// functions, so a handler can only write to the catalog if it has a Curator.

import json { Json }
import keys
import sql { Row }
import server/auth
import server/http { SignedIn, Staff }
import server/row_ids { Id }
import server/tables
import server/verbs

// ## Callers
// In order of rank, since the library knows a role by its number. A researcher reads the catalog, a
// curator changes it too, and an admin also manages the accounts.
pub type Role = researcher | curator | admin
pub Role is Json
pub Role is Row

pub type Reader = SignedIn<Text>
pub type Curator = verbs.HasRole<Text, 1>

expect Int(Role.curator) == 1

// The first migration adds this account.
const admin_id: Str = "1"

data TokenOwner is Row { id: Int, role: Role }

// The admin's token is a setting. Every other is stored, as its hash.
pub fn sign_in(request: http.SignInRequest, admin_token: keys.Key) -> auth.SignIn<Text> {
  proof = auth.verify_key("ADMIN_TOKEN", request.bearer(), admin_token) catch e {
    return auth.key_unavailable(e)
  }

  if proof is not none {
    return auth.by_proof_lookup(proof, _ => :found(copy admin_id, Int(Role.admin)))
  }

  auth.by_hash(request.bearer(), hash => {
    owner = Accounts.whole().find_by_token<TokenOwner>("token_hash", hash) else return :unknown
    :found("{owner.id}", Int(owner.role))
  })
}

// ## Tables
pub type Accounts {}

Accounts is tables.OfMember {
  name = "account"
  member_column = "id"
}

pub fn accounts_for_staff(staff: Staff<Text>) -> sql.Writable<Accounts, sql.Everyone> {
  Accounts.whole().for_staff(staff)
}

pub type Specimens {}

Specimens is tables.Shared {
  name = "specimen"
  fixed = ["label_collector", "label_place", "label_date"]
}

pub Specimens is row_ids.Table {
  Key = Int
  fn column() -> row_ids.Column { Specimens.whole().ids_in("id") }
}

pub fn specimens() -> sql.Rows<Specimens> { Specimens.rows().read_only() }
pub fn specimens_for(_: Curator) -> sql.Writable<Specimens, sql.Everyone> { Specimens.rows() }

pub type Memberships {}
Memberships is tables.Shared { name = "membership" }

pub fn memberships() -> sql.Rows<Memberships> { Memberships.rows().read_only() }
pub fn memberships_for(_: Curator) -> sql.Writable<Memberships, sql.Everyone> { Memberships.rows() }

pub type Events {}
Events is tables.Shared { name = "event" }

pub Events is row_ids.Table {
  Key = Int
  fn column() -> row_ids.Column { Events.whole().ids_in("id") }
}

pub fn events() -> sql.Rows<Events> { Events.rows().read_only() }
pub fn events_for(_: Curator) -> sql.Writable<Events, sql.Everyone> { Events.rows() }

pub type Collectors {}
Collectors is tables.Shared { name = "collector" }

pub Collectors is row_ids.Table {
  Key = Int
  fn column() -> row_ids.Column { Collectors.whole().ids_in("id") }
}

pub fn collectors() -> sql.Rows<Collectors> { Collectors.rows().read_only() }
pub fn collectors_for(_: Curator) -> sql.Writable<Collectors, sql.Everyone> { Collectors.rows() }

pub type Places {}
Places is tables.Shared { name = "place" }

pub Places is row_ids.Table {
  Key = Int
  fn column() -> row_ids.Column { Places.whole().ids_in("id") }
}

pub fn places() -> sql.Rows<Places> { Places.rows().read_only() }
pub fn places_for(_: Curator) -> sql.Writable<Places, sql.Everyone> { Places.rows() }

pub type Entries {}
Entries is tables.Shared { name = "gazetteer_entry" }

pub fn entries() -> sql.Rows<Entries> { Entries.rows().read_only() }
pub fn entries_for(_: Curator) -> sql.Writable<Entries, sql.Everyone> { Entries.rows() }
