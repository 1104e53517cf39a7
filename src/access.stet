// Who is calling, and what they may change. Everyone who works on the farm may read its records.
// A statement takes each table from one of these functions.

import error
import json { Json }
import keys
import sql { Row }
import server/auth
import server/http { MaybeStaff, Staff }
import server/row_ids { Id }
import server/tables
import ./event { Event }

// ## Callers

// In order of rank, since the library knows a role by its number.
pub type Role = hand | manager
pub Role is Json
pub Role is Row

// The first migration adds this account, which is a manager.
pub const admin_id = 1

data TokenOwner is Row { id: Int, role: Role }

// The admin's token is a setting. Every other is stored, as its hash.
pub fn sign_in(request: http.SignInRequest, admin_token: keys.Key) -> auth.SignIn<Text> {
  proof = auth.verify_key("ADMIN_TOKEN", request.bearer(), admin_token) catch e {
    return auth.key_unavailable(e)
  }

  if proof is not none {
    return auth.by_proof_lookup(proof, _ => :found("{admin_id}", Int(Role.manager)))
  }

  auth.by_hash(request.bearer(), hash => {
    owner = Accounts.whole().find_by_token<TokenOwner>("token_hash", hash) else return :unknown
    :found("{owner.id}", Int(owner.role))
  })
}

pub fn account_id(caller_id: Str) -> Int {
  caller_id.to_int() else panic("sign_in gives an account's id")
}

// ## Tables

pub type Accounts {}
Accounts is tables.Shared { name = "account" }

pub fn accounts_to_manage(_: Staff<Text>) -> sql.Writable<Accounts, sql.Everyone> {
  Accounts.rows()
}

pub type Pens {}
Pens is tables.Shared { name = "pen" }

pub Pens is row_ids.Table {
  Key = Int
  fn column() -> row_ids.Column { Pens.whole().ids_in("id") }
}

pub fn pens() -> sql.Rows<Pens> { Pens.rows().read_only() }

pub fn pens_to_manage(_: Staff<Text>) -> sql.Writable<Pens, sql.Everyone> { Pens.rows() }

pub type Hatcheries {}
Hatcheries is tables.Shared { name = "hatchery" }

pub Hatcheries is row_ids.Table {
  Key = Int
  fn column() -> row_ids.Column { Hatcheries.whole().ids_in("id") }
}

pub fn hatcheries() -> sql.Rows<Hatcheries> { Hatcheries.rows().read_only() }

pub fn hatcheries_to_manage(_: Staff<Text>) -> sql.Writable<Hatcheries, sql.Everyone> {
  Hatcheries.rows()
}

pub type Entries {}

Entries is tables.Shared {
  name = "entry"
  fixed = ["recorded_by", "recorded_at"]
}

pub Entries is row_ids.Table {
  Key = Int
  fn column() -> row_ids.Column { Entries.whole().ids_in("id") }
}

pub fn entries() -> sql.Rows<Entries> { Entries.rows().read_only() }

// Only a manager records a stocking or a harvest. A hand records the rest, even counted sortings.
pub fn entries_to_record(
  user: MaybeStaff<Text>,
  event: Event,
) -> sql.Writable<Entries, sql.Everyone> {
  is_for_managers = match event {
    :stocking(_) | :harvest(_) => true
    :feed(_) | :deaths(_) | :sample(_) | :sorting(_) => false
  }

  if is_for_managers and user.staff is none { fail error.forbidden() }
  Entries.rows()
}

pub fn entries_to_amend(_: Staff<Text>) -> sql.Writable<Entries, sql.Everyone> { Entries.rows() }

pub type Revisions {}
Revisions is tables.Shared { name = "revision" }

pub fn revisions() -> sql.Rows<Revisions> { Revisions.rows().read_only() }

pub fn revisions_to_add(_: Staff<Text>) -> sql.Writable<Revisions, sql.Everyone> {
  Revisions.rows()
}

// ## Estimates
// package.stet lets only estimates.stet write these.

pub type FarmLock {}
FarmLock is tables.Shared { name = "farm_lock" }

pub fn farm_lock() -> sql.Writable<FarmLock, sql.Everyone> { FarmLock.rows() }

pub type PenStates {}
PenStates is tables.Shared { name = "pen_state" }

pub fn pen_states() -> sql.Rows<PenStates> { PenStates.rows().read_only() }
pub fn pen_states_to_replay() -> sql.Writable<PenStates, sql.Everyone> { PenStates.rows() }

pub type Postings {}
Postings is tables.Shared { name = "posting" }

pub fn postings() -> sql.Rows<Postings> { Postings.rows().read_only() }
pub fn postings_to_replay() -> sql.Writable<Postings, sql.Everyone> { Postings.rows() }
