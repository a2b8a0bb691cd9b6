// Who is calling, and which rows they may reach. A statement takes each table from one of these
// functions. All staff work for one issuer, so they share everything but the accounts.

import error
import json { Json }
import keys
import sql { Row }
import server/auth
import server/db { Tx }
import server/http { SignedIn, Staff }
import server/marks
import server/slots
import server/tables

// ## Callers
// A handler that takes a SignedIn is for all compliance staff. One that takes a Staff is for
// admins.

// In order of rank, since the library knows a role by its number.
pub type Role = compliance | admin
pub Role is Json
pub Role is Row

// The first migration adds this account, which is an admin.
const admin_id: Str = "1"

data TokenOwner is Row { id: Int, role: Role }

// The admin's token is a setting. Every other is stored, as its hash.
pub fn sign_in(request: http.SignInRequest, admin_token: keys.Key) -> auth.SignIn<Text> {
  proof = auth.verify_key("ADMIN_TOKEN", request.bearer(), admin_token) catch e {
    return auth.key_unavailable(e)
  }

  if proof is not none {
    return auth.by_proof_lookup(proof, _ => :found(copy admin_id, Int(Role.admin)))
  }

  auth.by_hash(request.bearer(), hash => {
    owner = Accounts.whole().find_by_token<TokenOwner>("token_hash", hash) else return :unknown
    :found("{owner.id}", Int(owner.role))
  })
}

pub fn account_id(caller: SignedIn<Text>) -> Int {
  caller.id.to_int() else panic("sign_in only returns accounts' ids")
}

// ## Tables

pub type Accounts {}

Accounts is tables.OfMember {
  name = "account"
  member_column = "id"
}

pub fn accounts_for_admin(admin: Staff<Text>) -> sql.Writable<Accounts, sql.Everyone> {
  Accounts.whole().for_staff(admin)
}

pub type States {}
States is tables.Shared { name = "state" }

pub fn states() -> sql.Rows<States> { States.rows().read_only() }

// Fails with 404 unless there's a state with this code.
pub fn require_state(edit tx: Tx, code: Str) {
  _ = error.found(tx.one<Text>("select code from {states()} where code = {code}"))
}

// A draft depends on its state's cards, rules, year ends and earlier reports. Changing any of those
// takes one of these, so a state's writes take turns, and what one of them has read stays true
// until it commits.
pub check LockedState { pub code: Text }

// Half of the database's connections, so that the rest are free for reads.
const max_states_at_once = 8

// Waits for the state's other writes, and then runs `change` in one transaction. Fails with 404
// unless there's a state with this code.
pub fn change_state<R: Owned>(
  code: Str,
  change: pure fn(edit Tx, LockedState) -> R fails error.Error allowing marks.InTx,
) -> R {
  // A wait for the lock holds a connection, so this copy's writes queue here first.
  in_turn("state {code}", 1, () => in_turn("any state", max_states_at_once, () => {
    db.transaction(tx => change(edit tx, lock_state(edit tx, code)))
  }))
}

fn in_turn<R>(queue: Str, at_once: Int, work: fn() -> R fails error.Error) -> R {
  slots.run_when_free(queue, () => at_once, forever, work) else fail error.unavailable(code: "busy")
}

fn lock_state(edit tx: Tx, code: Str) -> LockedState {
  found = tx.one<Text>("select code from {States.rows()} where code = {code} for update")
  LockedState { code: error.found(found) }
}

pub type Cards {}

// A card's details can be corrected, but not which card it is, or whose. A filed report's export
// shows them, so a correction has to call `cards.check_unreported` first.
Cards is tables.Shared {
  name = "card"
  fixed = ["number", "state", "duplicate"]
}

// For looking cards up by number. Don't join a year's lines to `cards(state)`: until Postgres has
// statistics on a new year, it expects one row of each, and compares every pair.
pub fn all_cards() -> sql.Rows<Cards> { Cards.rows().read_only() }

pub fn cards(state: Str) -> sql.Rows<Cards> { Cards.rows().where("state = {state}").read_only() }

pub fn cards_to_change(locked: LockedState) -> sql.Writable<Cards, sql.Everyone> {
  Cards.rows().where("state = {locked.code}")
}

pub type Rules {}

Rules is tables.Shared {
  name = "rule"
  fixed = ["state", "effective_on", "exempt_if"]
}

pub fn rules(state: Str) -> sql.Rows<Rules> { Rules.rows().where("state = {state}").read_only() }

pub fn rules_to_change(locked: LockedState) -> sql.Writable<Rules, sql.Everyone> {
  Rules.rows().where("state = {locked.code}")
}

pub type YearEnds {}

YearEnds is tables.Shared {
  name = "year_end"
  fixed = ["state", "from_year"]
}

pub fn year_ends(state: Str) -> sql.Rows<YearEnds> {
  YearEnds.rows().where("state = {state}").read_only()
}

pub fn year_ends_to_change(locked: LockedState) -> sql.Writable<YearEnds, sql.Everyone> {
  YearEnds.rows().where("state = {locked.code}")
}

// These four can only be read here. drafting.stet changes them, a whole year at a time.
pub type Reports {}
Reports is tables.Shared { name = "report" }

pub type Remittances {}
Remittances is tables.Shared { name = "remittance" }

pub type Refunds {}
Refunds is tables.Shared { name = "refund" }

pub type Reopenings {}
Reopenings is tables.Shared { name = "reopening" }

pub fn reports() -> sql.Rows<Reports> { Reports.rows().read_only() }
pub fn remittances() -> sql.Rows<Remittances> { Remittances.rows().read_only() }
pub fn refunds() -> sql.Rows<Refunds> { Refunds.rows().read_only() }
pub fn reopenings() -> sql.Rows<Reopenings> { Reopenings.rows().read_only() }
