// The routes that take a machine from its reported layout to the planned one.
import error
import json { AsText, Json }
import server/db { Tx }
import server/http { Later, Noted, Request, SignedIn, Staff }
import server/idempotency_sql
import server/verbs { Verbs }
import ./access
import ./layout { Layout, Move, Place, Reel }
import ./names { Name }
import ./progress { Report, Spare }
import ./state { Plan, Scan, State, Status }
import ./stored

pub fn add_routes(edit router: http.Router<Text>) {
  // Each of these plans a changeover, and the largest can take longer than the usual 250 ms.
  router.with(http.Options { cpu: 10s }, planning => {
    planning.query("GET /machines/:id", show_machine)
    planning.change_then("POST /machines/:id/confirmations", confirm, show_changed)
    planning.with(http.Options { max_body: 2 << 20 }, group => {
      group.change_then("PUT /machines/:id/plan", set_plan, show_changed)
      group.with(access.machines_only, own => own.write("PUT /report", report))
    })
  })
}

// ## Requests

const max_reels = 1_000

type SlotNumber = Int where 0 <= it <= 999_999_999

data SentReel is Json { slot: SlotNumber, part: Name }
type SentReels = List<SentReel> where it.size <= max_reels, "can't have over 1,000 reels"

fn layout_of(sent: SentReels) -> Layout {
  claim succeeds == sent.all_distinct(reel => reel.slot)
  claim if succeeds { has_just(result, sent) }

  Layout.of(sent.map(reel => Reel { slot: reel.slot, part: reel.part })) catch repeated {
    fail error.bad_request("slots[{repeated.at}] repeats a slot.", code: "duplicate_slot")
  }
}

spec fn has_just(layout: Layout, sent: [SentReel]) -> Bool {
  (every reel in sent { layout.part_in(:slot(reel.slot)) == reel.part }) and every place: Place {
    layout.has_room(place) or any reel in sent { place == :slot(reel.slot) }
  }
}

// ## Replies

data View {
  id: Int,
  name: Text,
  status: Status,
  report_error: Text?,
  job: Text?,
  plan: List<Reel>?,
  layout: Layout?,
  reported_at: Moment?,
  confirmed: List<Move>,
  // These are null, and not empty, unless there's both a current report and a plan.
  moves: List<Move>?,
  misplaced: List<Text>?,
  cycles: List<List<Text>>?,
}

View is Json { writes_null = true }

fn view(id: Int, state: State) -> View {
  claim result.status == state.status() and result.report_error == state.report_error()
  claim result.moves == if state.report_error() is none { state.changeover()?.moves } else { none }
  claim identical(result.layout, state.loading?.layout.value)
  claim result.confirmed == state.confirmed_moves()
  claim result.reported_at == state.loading?.reported_at

  report_error = state.report_error()
  changeover = if report_error is none { state.changeover() } else { none }
  View {
    id,
    name: state.machine.name,
    status: state.status(),
    report_error,
    job: state.plan?.job,
    plan: state.plan.map(plan => plan.layout.value.stand_in().slots),
    layout: state.loading?.layout.value,
    reported_at: state.loading?.reported_at,
    confirmed: state.confirmed.map((_, row) => row.move.value),
    moves: changeover?.moves,
    misplaced: changeover?.misplaced,
    cycles: changeover?.cycles,
  }
}

// ## Handlers

fn show_machine(_: SignedIn<Text>, edit tx: Tx, id: Int) -> View {
  view(id, stored.load(edit tx, id))
}

// A change returns its machine's id, and the reply shows that machine as it is by then. So a
// repeat under the same idempotency key never gets an old list of moves.
type Changed = Noted<db.NoNote, Int>

fn changed(id: Int) -> Changed { Noted { note: (), reply: id } }

fn show_changed<Caller>(_: Caller, edit tx: Tx, id: Int) -> View? {
  view(id, stored.load(edit tx, id))
}

data NewPlan is Json { job: Name, slots: SentReels }

fn set_plan(_: Staff<Text>, edit tx: Tx, id: Int, new: NewPlan) -> Changed {
  plan = Plan { job: new.job, layout: AsText(layout_of(new.slots)) }
  stored.update(edit tx, id, state => state.set_plan(plan))
  changed(id)
}

// `spare` is null if the spare slot is empty, and left out if the machine can't see it.
data NewReport is Json { slots: SentReels, spare: Name?? }

fn NewReport.checked(self) -> Report {
  claim succeeds == @slots.all_distinct(reel => reel.slot)
  claim if succeeds {
    has_just(result.slots, @slots) and match result.spare {
      :unseen => @spare is none
      :empty => @spare is some(none)
      :holds(part) => @spare is some(some(sent)) and sent == part
    }
  }

  slots = layout_of(@slots)
  spare: Spare = match @spare {
    none => :unseen
    some(none) => :empty
    some(some(part)) => :holds(part)
  }

  Report { slots, spare }
}

// A refusal is saved too, so this can't be a `change_then`, which would roll it back.
fn report(machine: SignedIn<Text>, request: Request, new: Later<NewReport>) -> View {
  id = access.own_machine(machine)  // Once the report is saved, the key may have been revoked.
  sent = new.read().checked() catch refusal {
    record_refusal(machine, refusal)
    fail refusal
  }

  _ = idempotency_sql.write(request, machine, tx => {
    stored.report(edit tx, machine, sent)
    http.empty(204)
  }) catch failure {
    // A fault of the service's isn't a refusal, and nor is the answer to a true retry.
    if failure.status < 500 and failure.cause is not :already_done {
      db.beside_the_request(() => record_refusal(machine, failure))
    }

    fail failure
  }

  db.snapshot(tx => view(id, stored.load(edit tx, id)))
}

fn record_refusal(machine: SignedIn<Text>, refusal: error.Error) {
  message = refusal.public_message()
  db.transaction(tx => {
    id = access.lock_own_machine(edit tx, machine)
    stored.update(edit tx, id, state => state.refuse_report(message))
  })
}

// A scanner gives the part and where it went, but not `from`.
data Confirmation is Json { part: Text, from: Place?, to: Place }

fn Confirmation.apply(self, edit state: State) {
  from = @from else return state.confirm_scan(Scan { part: @part, to: @to })
  state.confirm(Move { part: @part, from, to: @to })
}

// The operator names the move, so a screen that's out of date can't confirm a different one.
fn confirm(_: SignedIn<Text>, edit tx: Tx, id: Int, sent: Confirmation) -> Changed {
  stored.update(edit tx, id, state => sent.apply(edit state) catch refusal {
    fail match refusal {
      :not_next => error.conflict("That isn't the next move. Get the list again.", code: "not_next")
      :from_needed =>
        error.conflict("That fits more than one move. Send it with `from`.", code: "from_needed")
      :too_many_unreported =>
        error.conflict("The machine has to report first.", code: "report_needed")
    }
  })

  changed(id)
}
