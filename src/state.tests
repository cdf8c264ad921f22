// The helpers that the tests in src/state/ share, and then a model of a machine and its operator,
// which tries every kind of change together.
import random
import ./layout { drawn, place_named }
import ./progress { Spare }

// ## Helpers

// A machine that has the plan, and has reported these feeders and an empty spare slot.
fn state_with(loaded: Str, planned: Str) -> State {
  var state = State {}
  state.plan_drawn(planned)
  state.report_drawn(loaded, spare: :empty)
  state
}

fn State.plan_for(edit self, layout: Layout) {
  @set_plan(Plan { job: "job", layout: AsText(layout) })
}

fn State.plan_drawn(edit self, planned: Str) { @plan_for(drawn(planned)) }

fn State.receive(edit self, report: Report) { @report(report, Moment.epoch()) }

fn State.report_drawn(edit self, feeders: Str, spare: Spare = :unseen) {
  @receive(Report { slots: drawn(feeders), spare })
}

fn State.layout(self) -> Layout {
  @loading?.layout.value else panic("the machine has reported")
}

fn State.listed(self) -> List<Move> { @changeover()?.moves else [] }

fn State.recorded(self) -> List<Move> { @confirmed.map((_, row) => row.move.value) }

// Reads a part and where it went, as in "B spare".
fn scan_of(words: Str) -> Scan {
  [part, to] = words.words().list() else panic("a scan has two words")
  Scan { part, to: place_named(to) }
}

fn Move.scan(self) -> Scan { Scan { part: @part, to: @to } }

fn as_layout(parts: Map<Place, Text>) -> Layout {
  var layout = Layout()
  for place, part in parts { layout.make(Move { part, from: :holding, to: place }) }
  layout
}

// Deals the letters out to slots 1 and up. A dot leaves its slot empty.
fn dealt(edit rng: random.Rng, letters: Str) -> Map<Place, Text> {
  var shuffled = letters.char_list(), parts = Map<Place, Text>()
  rng.shuffle(edit shuffled)
  for index, letter in shuffled {
    if letter != '.' { parts[:slot(index + 1)] = "{letter}" }
  }

  parts
}

fn any_word(edit rng: random.Rng, words: Str) -> Text {
  choices = words.words().list()
  choices[rng.below(choices.size)]
}

// ## The model

// A plain model of the real machine and its operator, who may work several moves down the list
// before confirming them.
data Floor {
  // A part that isn't listed is off the machine.
  parts: Map<Place, Text> = Map(),
  to_make: List<Move> = [],
  to_confirm: List<Move> = [],
  accepted: List<Move> = [],
  has_scanner: Bool = false,
  // How often the planned slots have changed since a reel was last picked up.
  new_plans: Int = 0,
  // Something has happened that README.md says the feeders can't show.
  is_spare_a_guess: Bool = false,
}

// `planned` is the plan that the move was listed for.
fn Floor.pick_up(edit self, planned: Layout) {
  move = @to_make[0]
  @new_plans = 0
  if move.from == :holding {
    expect @parts.values().count(part => part == move.part) < planned.count(move.part)
  } else {
    expect @parts.swap_remove(move.from) == move.part
  }
}

fn Floor.put_down(edit self) {
  move = @to_make.remove(0)
  expect not @parts.has(move.to)
  if move.to != :holding { @parts[move.to] = move.part }
  @to_confirm.push(move)
}

fn Floor.report(self, sees_spare: Bool) -> Report {
  var feeders = copy @parts
  spare: Spare = if feeders.swap_remove(:spare) is some(part) { :holds(part) } else { :empty }
  Report { slots: as_layout(feeders), spare: if sees_spare { spare } else { :unseen } }
}

fn Floor.confirm_move(edit self, edit state: State) {
  move = @to_confirm.remove(0)

  // It's too late to confirm a move to the spare slot once a report has shown the next for its
  // reel.
  if move.to == :spare
      and @to_confirm.first_where(later => later.from == :spare) is some(later)
      and state.shows(later) {
    expect state.confirm(move) fails :not_next
    return
  }

  if @has_scanner { @scan_or_confirm(edit state, move) } else { state.confirm(move) }
  @accepted.push(move)
}

// A scan of a move that was really made is only told that it isn't next once it's two plans late.
fn Floor.scan_or_confirm(self, edit state: State, move: Move) {
  state.confirm_scan(move.scan()) catch refusal {
    expect refusal == :from_needed or (move.to == :holding and state.shows(move) and @new_plans > 1)
    state.confirm(move)
  }
}

// A retry or a second operator may send any earlier confirmation again, at any time.
fn Floor.check_repeats(self, state: State) {
  for move in @accepted {
    var repeated = copy state
    repeated.confirm(move) catch _ {}
    expect repeated == state
    if @has_scanner {
      repeated.confirm_scan(move.scan()) catch _ {}
    }

    expect repeated == state
  }
}

// The reels that a machine may start with, and that a plan may need.
table Stock | loads: Str                       | spares: Str | needs: Str {
  one_each  | "ABCDEF ABCDEF. ABCDEFX ABCDXY." | "N S"       | "ABCDEF ABCDEFN ABCDN.."
  several   | "AABBCC AABBCC. AAABBCX AABBCCD" | "A B N"     | "AABBCC AAABBCC AABC... AABBCCD"
}

fn Stock.loaded(self, edit rng: random.Rng) -> Floor {
  letters = any_word(edit rng, @loads)
  Floor { parts: dealt(edit rng, letters) }
}

fn Stock.planned(self, edit rng: random.Rng) -> Layout {
  letters = any_word(edit rng, @needs)
  as_layout(dealt(edit rng, letters))
}

// ## An operator who gets ahead of their confirmations

// The machine can't see the spare slot, and may report before or after each confirmation.
test "whenever a machine reports, following the list is safe and ends at the plan" (seed: u64) {
  var rng = random.new(seed), letters = "ABCDEF".char_list()
  rng.shuffle(edit letters)
  planned = letters.map(letter => "{letter}").join("")
  var state = state_with("ABCDEF", planned), real = drawn("ABCDEF"), left = 9

  while state.next_move() is some(next) {
    move = copy next

    expect real.place_of(move.part) == move.from
    expect real.part_in(move.to) is none and left > 0
    real.make(move)
    left -= 1

    seen = Report { slots: Layout.of(real.stand_in().slots), spare: :unseen }
    if rng.below(3) == 0 { state.receive(seen) }
    state.confirm(move)
    if rng.below(3) == 0 { state.receive(seen) }
  }

  expect real == drawn(planned)
}

fn run_changeover(edit rng: random.Rng, stock: Stock, has_scanner: Bool) {
  var floor = Floor { ..stock.loaded(edit rng), has_scanner }
  if rng.below(2) == 0 { floor.parts[:spare] = any_word(edit rng, stock.spares) }
  planned = stock.planned(edit rng)

  var state = State {}
  state.plan_for(planned)
  state.receive(floor.report(sees_spare: true))
  var left = state.changeover()?.moves.size else panic("there's a report and a plan")

  // The operator confirms after about this many moves, and the machine sees the spare slot never,
  // sometimes or always.
  (patience, sight) = (1 + rng.below(6), rng.below(3))
  loop {
    // Whenever the operator has confirmed all that they did, the service has it right.
    if floor.to_confirm.is_empty() {
      expect state.layout() == as_layout(floor.parts)
      floor.to_make = state.listed()
      expect floor.to_make.size == left
      if left == 0 { break }
    }

    if floor.to_confirm.is_empty() or (not floor.to_make.is_empty() and rng.below(patience) > 0) {
      floor.pick_up(planned)
      while rng.below(3) == 0 {
        state.receive(floor.report(rng.below(2) < sight))
        floor.check_repeats(state)
      }

      floor.put_down()
      left -= 1
    } else {
      floor.confirm_move(edit state)
    }

    if rng.below(3) == 0 { state.receive(floor.report(rng.below(2) < sight)) }

    floor.check_repeats(state)
    if state.status() == :ready { expect as_layout(floor.parts) == planned }
  }

  expect as_layout(floor.parts) == planned
  state.receive(floor.report(sees_spare: false))
  expect state.status() == :ready
}

test "however far the operator gets ahead, reports never lead them astray" (seed: u64) {
  has_scanner = each(false, true)
  var rng = random.new(seed)
  for stock in Stock.all {
    for _ in 0..10 { run_changeover(edit rng, stock, has_scanner) }
  }
}

// ## Plans and reports that come during a move

// Plans and reports come in any order, and the machine sees its spare slot as in `run_changeover`.
fn Floor.interrupt(edit self, edit state: State, edit rng: random.Rng, stock: Stock, sight: Int) {
  while rng.below(2) == 0 {
    if rng.below(2) == 0 {
      planned = stock.planned(edit rng)
      if state.plan?.layout.value != planned { @new_plans += 1 }
      state.plan_for(planned)
    } else {
      state.receive(@report(rng.below(2) < sight or @looks_like_a_fetch(state)))
    }

    @check_stale_repeats(state)
  }
}

// Feeders can't show whether a reel came from the spare slot or the holding area. So if both moves
// have a turn, only a machine that sees its spare slot can put the service right.
fn Floor.looks_like_a_fetch(self, state: State) -> Bool {
  move = @to_confirm.first() else return false
  fetch = Move { ..move, from: :holding }
  with_turns = state.turns().waiting() + [fetch]
  state.reel_of(move) == :spare and with_turns.any(other => state.in_turn(other) == fetch)
}

// An earlier move is a new one if a list asks for it again. Any other mustn't count twice.
fn Floor.check_stale_repeats(edit self, state: State) {
  listed = state.listed()
  @accepted.retain(move => not listed.has(move))
  for move in @accepted {
    var repeated = copy state
    repeated.confirm(move) catch _ {}
    expect repeated.confirmed == state.confirmed
  }
}

// The next move is refused under any other part's name, wherever that part is, unless that makes it
// a move that has a turn of its own.
fn check_wrong_reels(state: State, next: Move) {
  for part in "ABCDEFNXYZ".char_list().map(letter => "{letter}") {
    wrong = Move { ..next, part }
    if wrong == next or state.turns().waiting().has(wrong) { continue }

    var tried = copy state
    expect tried.confirm(wrong) fails :not_next
    expect tried == state
  }
}

test "if I make the next move and confirm it, no plan or report in between loses it" (seed: u64) {
  (stock, has_scanner) = (each(Stock.all), each(false, true))
  var rng = random.new(seed), state = state_with("", "ABCDEF")
  var floor = Floor { ..stock.loaded(edit rng), has_scanner }
  state.receive(floor.report(sees_spare: true))
  sight = rng.below(3)
  for _ in 0..30 {
    floor.to_make = [state.next_move() else break]
    planned = copy (state.plan?.layout.value else panic("there's a plan"))
    check_wrong_reels(state, floor.to_make[0])
    floor.interrupt(edit state, edit rng, stock, sight)
    floor.pick_up(planned)
    floor.interrupt(edit state, edit rng, stock, sight)
    floor.put_down()
    floor.interrupt(edit state, edit rng, stock, sight)
    floor.confirm_move(edit state)

    expect state.layout() == as_layout(floor.parts)
    floor.check_stale_repeats(state)
  }
}

// ## Reels that run out during a move

// Any reel in a feeder may run out, but for the one that's being moved. Each is reported.
fn Floor.run_out(edit self, edit state: State, edit rng: random.Rng, move: Move, sees_spare: Bool) {
  while rng.below(3) == 0 {
    others =
      @parts.keys().filter(place => place is :slot(_) and place != move.from and place != move.to)
    if rng.choice(others) is some(place) {
      @parts.swap_remove(place)
      listed = state.listed()
      if listed.any(later => later.from == place and later.to == :spare) {
        @is_spare_a_guess = true
      }
    }

    if @looks_like_a_fetch(state) { @is_spare_a_guess = true }
    state.receive(@report(sees_spare))
    @check_stale_repeats(state)
  }
}

test "if I make the next move and confirm it, no reel that runs out loses it" (seed: u64) {
  (stock, has_scanner, sees_spare) = (each(Stock.all), each(false, true), each(true, false))
  var rng = random.new(seed), state = State {}
  var floor = Floor { ..stock.loaded(edit rng), has_scanner }
  if rng.below(2) == 0 { floor.parts[:spare] = any_word(edit rng, stock.spares) }
  planned = stock.planned(edit rng)
  state.plan_for(planned)
  state.receive(floor.report(sees_spare: true))
  for _ in 0..20 {
    move = state.next_move() else break
    floor.to_make = [move]
    floor.run_out(edit state, edit rng, move, sees_spare)
    floor.pick_up(planned)
    floor.run_out(edit state, edit rng, move, sees_spare)
    floor.put_down()
    floor.run_out(edit state, edit rng, move, sees_spare)
    floor.confirm_move(edit state)

    expect Layout.of(state.layout().stand_in().slots) == floor.report(sees_spare).slots
    if replace(edit floor.is_spare_a_guess, false) and not sees_spare {
      state.receive(floor.report(sees_spare: true))
    }

    expect state.layout() == as_layout(floor.parts)
    floor.check_stale_repeats(state)
  }
}
