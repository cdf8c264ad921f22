// Loads and saves a machine's State. No other module can reach its tables.
import error
import sql { Row }
import server/db { Tx }
import server/db_group
import server/tables
import ./access
import ./state { Confirmed, Loading, Machine, Plan, State }

fn add_tables(edit state: State, edit group: db_group.Tables) {
  group.required_row("machine (id)", edit state.machine)
  group.row("plan (machine_id)", edit state.plan)
  group.row("loading (machine_id)", edit state.loading)
  group.rows("confirmed_move (machine_id, id)", edit state.confirmed)
}

// Changes to one machine take turns, across all copies of the server. This fails with 404 if
// there's no such machine, and saves nothing if `change` fails.
pub fn update(edit tx: Tx, id: Int, change: pure fn(edit State) fails error.Error) {
  key = db_group.key(["{id}"])
  _ = db_group.update(edit tx, key, State {}, add_tables, _ => true, change)
}

type Plans {}
Plans is tables.Shared { name = "plan" }

type Loadings {}
Loadings is tables.Shared { name = "loading" }

type ConfirmedMoves {}
ConfirmedMoves is tables.Shared { name = "confirmed_move" }

data NumberedMove is Row { id: Int, confirmed: Confirmed }

// This takes no lock, so call it in a snapshot.
pub fn load(edit tx: Tx, id: Int) -> State {
  moves = tx.all<NumberedMove>(
    "select * from {ConfirmedMoves.rows()} where machine_id = {id} order by id"
  )
  State {
    machine: error.found(tx.one<Machine>("select * from {access.machines()} where id = {id}")),
    plan: tx.one<Plan>("select * from {Plans.rows()} where machine_id = {id}"),
    loading: tx.one<Loading>("select * from {Loadings.rows()} where machine_id = {id}"),
    confirmed: Map.of(moves, row => (row.id, row.confirmed)),
  }
}
