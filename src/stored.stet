// Loads and saves a machine's State. No other module can reach its tables.
import error
import sql { Row }
import server/db { Tx }
import server/db_group
import server/http { SignedIn }
import server/tables
import ./access
import ./layout { Layout, Move }
import ./progress { Report }
import ./state { Confirmed, Loading, Machine, Plan, RefusedReport, State }

fn add_tables(edit state: State, edit group: db_group.Tables) {
  group.required_row("machine (id)", edit state.machine)
  group.row("plan (machine_id)", edit state.plan)
  group.row("loading (machine_id)", edit state.loading)
  group.row("refused_report (machine_id)", edit state.refused)
  group.rows("confirmed_move (machine_id, id)", edit state.confirmed)
}

// Changes to one machine take turns, across all copies of the server. This fails with 404 if
// there's no such machine, and saves nothing if `change` fails.
fn save(edit tx: Tx, id: Int, change: pure fn(edit State) fails error.Error) {
  key = db_group.key(["{id}"])
  _ = db_group.update(edit tx, key, State {}, add_tables, _ => true, change)
}

// This is the only way to replace a layout, and it takes the machine from the caller's key.
pub fn report(edit tx: Tx, machine: SignedIn<Text>, sent: Report) {
  id = access.lock_own_machine(edit tx, machine)
  now = Clock.now()
  save(edit tx, id, state => state.report(sent, now))
}

// Every other change goes through here.
pub fn update(edit tx: Tx, id: Int, change: pure fn(edit State) fails error.Error) {
  save(edit tx, id, state => keep_report(edit state, change))
}

// These claims are proved for each `change` that a route passes, including any that's added later.
fn keep_report(edit state: State, change: pure fn(edit State) fails error.Error) {
  spec was = old state

  // The layout is still the last report, changed by just the confirmed moves.
  claim every reported: Layout {
    if succeeds and was.stems_from(reported) { state.stems_from(reported) }
  }

  // No report is made up, lost or made to look newer.
  claim if succeeds { state.loading?.reported_at == was.loading?.reported_at }

  // After a report is refused, only a good one makes the layout current again.
  claim if succeeds and was.report_error() is not none { state.report_error() is not none }

  // No confirmed move is lost or rewritten.
  claim if succeeds { was.confirmed_moves().is_prefix_of(state.confirmed_moves()) }

  // One move at most is added, and only in its turn.
  claim if succeeds and state.confirmed_moves() != was.confirmed_moves() {
    any move: Move {
      was.in_turn(move) is some(made) and state.confirmed_moves() == was.confirmed_moves() + [made]
    }
  }

  // A move that an operator may be making keeps its turn until one is recorded, whatever the plan.
  claim if succeeds and state.confirmed_moves() == was.confirmed_moves() {
    every move: Move {
      if not was.shows(move) and was.in_turn(move) is some(made) {
        state.in_turn(move) == made or state.fetches_next(move)
      }
    }
  }

  // Only a report can put a move under way, which would give it a turn.
  claim if succeeds {
    every move in state.turns().moves_under_way() { was.turns().is_under_way(move) }
  }

  // No later move from an old list gets a turn, and an old list's turns end once a move is
  // recorded.
  claim if succeeds {
    every move: Move {
      if state.turns().is_kept(move) {
        was.may_be_making(move) and state.confirmed_moves() == was.confirmed_moves()
      }
    }
  }

  // So none of that list's moves is left under way, where it would keep its turn for longer.
  claim if succeeds and state.plan?.layout.value != was.plan?.layout.value {
    state.turns().moves_under_way().is_empty()
  }

  // A new table won't compile until it's listed here. Decide what its rules are then.
  State { machine: _, plan: _, loading: _, refused: _, confirmed: _ } = state
  change(edit state)
}

type Plans {}
Plans is tables.Shared { name = "plan" }

type Loadings {}
Loadings is tables.Shared { name = "loading" }

type RefusedReports {}
RefusedReports is tables.Shared { name = "refused_report" }

type ConfirmedMoves {}
ConfirmedMoves is tables.Shared { name = "confirmed_move" }

data NumberedMove is Row { id: Int, confirmed: Confirmed }

// This takes no lock, so call it in a snapshot.
pub fn load(edit tx: Tx, id: Int) -> State {
  moves = tx.all<NumberedMove>(
    "select * from {ConfirmedMoves.rows()} where machine_id = {id} order by id"
  )
  State {
    machine: error.found(tx.one<Machine>("select * from {access.machines()} where id = {id}")),
    plan: tx.one<Plan>("select * from {Plans.rows()} where machine_id = {id}"),
    loading: tx.one<Loading>("select * from {Loadings.rows()} where machine_id = {id}"),
    refused: tx.one<RefusedReport>("select * from {RefusedReports.rows()} where machine_id = {id}"),
    confirmed: Map.of(moves, row => (row.id, row.confirmed)),
  }
}
