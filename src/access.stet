// Who is calling, and which rows they may reach. A statement takes each table from one of these
// functions, so a handler can't reach a table without the right kind of caller.

import error
import sql
import server/api_keys_sql
import server/auth
import server/db { Tx }
import server/http { SignedIn, Staff }
import server/members_sql
import server/row_ids
import server/tables
import server/verbs
import ./database

// In order of rank, since the library knows a role by its number.
pub type Role = operator | admin

// The same people as `Staff`, for the library's calls that need their session.
pub type AdminSession = verbs.HasRole<Text, admin_rank>
const admin_rank = 1
claim admin_rank == Int(Role.admin)

pub fn sign_in(request: http.SignInRequest) -> auth.SignIn<Text> {
  // A machine's key and a person's session are both bearer tokens.
  machine = api_keys_sql.by_api_key(request.bearer(), members_sql.account_of)
  if machine is :unknown {
    members_sql.identify_caller(request, database.accounts)
  } else {
    machine
  }
}

// A route under these options takes only machines' keys, and any other takes only people's
// sessions.
pub const machines_only: http.Options = http.Options { caller_kinds: ["device"] }

// Returns the id of the machine whose key this is.
pub fn own_machine(caller: SignedIn<Text>) -> Int { machine_id(api_keys_sql.device_of(caller)) }

// The same, for a change. The key can't be revoked until the commit.
pub fn lock_own_machine(edit tx: Tx, caller: SignedIn<Text>) -> Int {
  machine_id(api_keys_sql.lock_device(edit tx, caller))
}

fn machine_id(device: Str) -> Int {
  device.to_int() else panic("a key's device is a machine's id")
}

pub type Machines {}
Machines is tables.Shared { name = "machine" }

pub Machines is row_ids.Table {
  Key = Int
  fn column() -> row_ids.Column { Machines.whole().ids_in("id") }
}

// Everyone who works on the line sees every machine.
pub fn machines() -> sql.Rows<Machines> { Machines.rows().read_only() }

pub fn machines_for_admin(_: Staff<Text>) -> sql.Writable<Machines, sql.Everyone> {
  Machines.rows()
}

// Fails with 404 if there's no such machine. The lock doesn't hold up a report or a move.
pub fn lock_machine(edit tx: Tx, _: AdminSession, id: Int) {
  _ = error.found(tx.one<Int>("select id from {Machines.rows()} where id = {id} for no key update"))
}
