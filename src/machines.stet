// The routes that register machines.
import error
import json { Json }
import sql { Row }
import server/db { Page, Tx }
import server/http { Created, SignedIn, Staff }
import server/owned
import server/row_ids { Id }
import server/verbs { Verbs }
import ./access { Machines }
import ./names { MachineName }

pub fn add_routes(edit router: http.Router<Text>) {
  router.read("GET /machines", list_machines)
  router.change("POST /machines", add_machine)
}

data NewMachine is Json { name: MachineName }
data Listed is Json, Row { id: Id<Machines>, name: Text }

fn list_machines(_: SignedIn<Text>, paging: owned.Wanted<100>) -> Page<Listed> {
  db.page<Listed>(access.machines(), "id", paging.page())
}

fn add_machine(admin: Staff<Text>, edit tx: Tx, new: NewMachine) -> Created<Listed> {
  added = tx.execute_one<Listed>("""
    insert into {access.machines_for_admin(admin)} (name) values ({new.name})
    on conflict (name) do nothing returning *
    """)
  Created(added else fail error.conflict("Another machine has that name.", code: "name_taken"))
}
