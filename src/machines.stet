// The routes that register machines.
import error
import json { Json }
import sql { Row }
import server/db { Tx }
import server/http { Created, Staff }
import server/row_ids { Id }
import server/verbs { Verbs }
import ./access { Machines }

pub fn add_routes(edit router: http.Router<Text>) { router.change("POST /machines", add_machine) }

type MachineName = Text where not it.is_blank() and it.char_count() <= 100

data NewMachine is Json { name: MachineName }
data Listed is Json, Row { id: Id<Machines>, name: Text }

fn add_machine(admin: Staff<Text>, edit tx: Tx, new: NewMachine) -> Created<Listed> {
  added = tx.execute_one<Listed>("""
    insert into {access.machines_for_admin(admin)} (name) values ({new.name})
    on conflict (name) do nothing returning *
    """)
  Created(added else fail error.conflict("Another machine has that name.", code: "name_taken"))
}
