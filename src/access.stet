// Who is calling, and which rows they may reach. A statement takes each table from one of these
// functions, so a handler can't reach a table without the right kind of caller.

import sql
import server/auth
import server/http { Staff }
import server/members_sql
import server/row_ids
import server/tables
import ./database

// In order of rank, since the library knows a role by its number.
pub type Role = operator | admin

pub fn sign_in(request: http.SignInRequest) -> auth.SignIn<Text> {
  members_sql.identify_caller(request, database.accounts)
}

pub type Machines {}
Machines is tables.Shared { name = "machine" }

pub Machines is row_ids.Table {
  Key = Int
  fn column() -> row_ids.Column { Machines.whole().ids_in("id") }
}

// Everyone who works on the line sees every machine.
pub fn machines() -> sql.Rows<Machines> { Machines.rows().read_only() }

pub fn machines_for_admin(_: Staff<Text>) -> sql.Writable<Machines, sql.Everyone> {
  Machines.rows()
}
