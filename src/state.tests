import random
import ./gone { max_losses }
import ./layout { Reel, drawn, move_of, moves_of, place_named }
import ./progress { Spare }

// ## Helpers

// A machine that has the plan, and has reported these feeders and an empty spare slot.
fn state_with(loaded: Str, planned: Str) -> State {
  var state = State {}
  state.plan_drawn(planned)
  state.report_drawn(loaded, spare: :empty)
  state
}

fn State.plan_for(edit self, layout: Layout) {
  @set_plan(Plan { job: "job", layout: AsText(layout) })
}

fn State.plan_drawn(edit self, planned: Str) { @plan_for(drawn(planned)) }

fn State.receive(edit self, report: Report) { @report(report, Moment.epoch()) }

fn State.report_drawn(edit self, feeders: Str, spare: Spare = :unseen) {
  @receive(Report { slots: drawn(feeders), spare })
}

fn State.layout(self) -> Layout {
  @loading?.layout.value else panic("the machine has reported")
}

fn State.listed(self) -> List<Move> { @changeover()?.moves else [] }

fn State.recorded(self) -> List<Move> { @confirmed.map((_, row) => row.move.value) }

// Reads a part and where it went, as in "B spare".
fn scan_of(words: Str) -> Scan {
  [part, to] = words.words().list() else panic("a scan has two words")
  Scan { part, to: place_named(to) }
}

fn Move.scan(self) -> Scan { Scan { part: @part, to: @to } }

test "nothing can be confirmed before there's a report" {
  var state = State {}
  expect state.confirm(move_of("A 1 holding")) fails :not_next
}

test "a machine that never reports can't pile up moves without end" {
  var state = state_with("A", ".A")
  move = move_of("A 1 2")
  for id in 0..max_unreported { state.confirmed[id] = Confirmed { move: AsText(move) } }
  expect state.confirm(move) fails :too_many_unreported

  state.report_drawn("A")
  state.confirm(move)
}

// The machine can't see the spare slot, and may report before or after each confirmation.
test "whenever a machine reports, following the list is safe and ends at the plan" (seed: u64) {
  var rng = random.new(seed), letters = "ABCDEF".char_list()
  rng.shuffle(edit letters)
  planned = letters.map(letter => "{letter}").join("")
  var state = state_with("ABCDEF", planned), real = drawn("ABCDEF"), left = 9

  while state.next_move() is some(next) {
    move = copy next

    expect real.place_of(move.part) == move.from
    expect real.part_in(move.to) is none and left > 0
    real.make(move)
    left -= 1

    seen = Report { slots: Layout.of(real.stand_in().slots), spare: :unseen }
    if rng.below(3) == 0 { state.receive(seen) }
    state.confirm(move)
    if rng.below(3) == 0 { state.receive(seen) }
  }

  expect real == drawn(planned)
}

test "a part is taken to be in the spare slot after several moves that aren't confirmed yet" {
  var state = state_with("ABX", "BA")
  state.report_drawn("A")
  expect state.layout() == drawn("A", spare: "B")

  state.confirm(move_of("X 3 holding"))
  state.confirm(move_of("B 2 spare"))
  expect state.next_move() == move_of("A 1 2")
}

test "a part that goes missing before its turn isn't taken to be in the spare slot" {
  var state = state_with("ABX", "BA")
  state.report_drawn("A.X")
  expect state.layout() == drawn("A.X")
}

test "a part stays in the spare slot until something shows that it has left" {
  var state = state_with("AB", "BA")
  state.report_drawn("AB", spare: :holds("X"))
  state.report_drawn("BA")
  expect state.layout() == drawn("BA", spare: "X") and state.status() == :needs_moves
}

test "a move still counts if a report comes while its reel is in the operator's hand" {
  var state = state_with("AB", ".AB")
  move = move_of("B 2 3")
  expect state.next_move() == move

  // The list is planned again, and starts with another part.
  for _ in 0..each(1, 2) { state.report_drawn("A") }
  expect state.next_move() == move_of("A 1 2")

  for _ in 0..2 { state.confirm(move) }
  expect state.layout() == drawn("A.B")
  expect state.recorded() == [Move { ..move, from: :holding }]
}

test "a missing reel doesn't let a move count out of turn or into a full slot" {
  move = move_of("B 2 3")
  var early = state_with("AB.X", ".AB")
  early.report_drawn("A..X")
  expect early.confirm(move) fails :not_next

  var blocked = state_with("AB", ".AB")
  blocked.report_drawn("A.X")
  expect blocked.confirm(move) fails :not_next
}

test "a move that a report caught halfway keeps its turn under a new plan, until another counts" {
  move = move_of("B 2 3")
  var state = state_with("AB", ".AB")
  state.report_drawn("A")
  state.plan_drawn("BA")

  var overtaken = copy state
  overtaken.confirm(move_of("A 1 2"))
  expect overtaken.confirm(move) fails :not_next

  state.confirm(move)
  expect state.layout() == drawn("A.B")
}

test "a move that kept its turn comes from wherever its part is, unless that's another feeder" {
  move = move_of("B 2 3")
  var state = state_with("AB", "A.B")
  state.plan_drawn("AB")
  state.report_drawn("A..B")
  expect state.confirm(move) fails :not_next

  state.report_drawn("A", spare: :holds("B"))
  state.confirm(move)
  expect state.recorded() == [Move { ..move, from: :spare }]
}

test "a move that kept its turn is confirmed once, even if a report showed it first" {
  move = move_of("B 2 3")
  var state = state_with("AB", "A.B")
  state.plan_drawn("AB")
  state.report_drawn("A.B")
  state.confirm(move)

  state.report_drawn("AB")
  expect state.confirm(move) fails :not_next
}

test "another reel to take off the same slot refuses a move that kept its turn, unless that loses it" {
  move = move_of("X 3 holding")
  var state = state_with("ABX", "AB")
  state.plan_drawn("ABNX")
  state.report_drawn("ABY")
  expect state.confirm(move) fails :not_next

  state.report_drawn("ABY", spare: :holds("X"))
  expect state.next_move() == Move { ..move, part: "Y" }
  state.confirm(move)
  expect state.layout() == drawn("ABY")
}

test "a confirmation to the holding area takes one reel off, however often it's sent" {
  var state = state_with("AAA", "A")
  expect state.confirm(move_of("A 3 holding")) fails :not_next
  for _ in 0..3 { state.confirm(move_of("A 2 holding")) }
  expect state.recorded() == moves_of("A 2 holding") and state.next_move() == move_of("A 3 holding")
}

test "a slip in where a reel came off is a repeat, but one in the next reel's name is refused" {
  var state = state_with("AB", "A")
  before = copy state
  state.confirm(move_of(each("B 1 holding", "B 3 holding", "B spare holding")))
  expect state.confirm(move_of("A 2 holding")) fails :not_next
  expect state == before
}

test "a repeat for one reel doesn't end the turn of another that's to come off" {
  var state = state_with("AAA", "A")
  state.confirm(move_of("A 2 holding"))
  state.plan_drawn("A.A")
  state.confirm(move_of("A 2 holding"))
  state.confirm(move_of("A 3 holding"))
  expect state.recorded() == moves_of("A 2 holding, A 3 holding")
}

test "a move to a feeder is a repeat once that holds the part, whichever reel it names" {
  var state = state_with("AA", "..AA")
  first = move_of("A 1 3")
  expect state.confirm(Move { ..first, from: :slot(2) }) fails :not_next
  state.confirm(first)
  state.confirm(Move { ..first, from: :slot(2) })
  expect state.recorded() == [first]
}

test "a reel that's missing in its turn is in the spare slot, though its part is in a feeder" {
  var state = state_with("BAA", "ABA")
  for _ in 0..2 {
    state.report_drawn("B.A")
    expect state.layout() == drawn("B.A", spare: "A")
  }

  // It leaves when it reaches its slot, goes back or turns up somewhere else.
  feeders = each("ABA", "BAA", "B.AA")
  state.report_drawn(feeders)
  expect state.layout() == drawn(feeders)
}

test "the spare slot keeps its reel while others of the part move, arrive or come off" {
  (loaded, planned, feeders) = each(("A", "AAA", "AA"), ("AB", "BA", "B"), ("A", "AA", "..A"))
  var state = state_with("", planned)
  state.report_drawn(loaded, spare: :holds("A"))
  state.report_drawn(feeders)
  expect state.layout() == drawn(feeders, spare: "A")
}

test "a reel in the operator's hand keeps its turn while another of its part is fetched" {
  var state = state_with("AB", "BAA")
  state.report_drawn(".B")
  state.confirm(move_of("B 2 1"))
  state.confirm(move_of("A holding 2"))
  if each(false, true) { state.report_drawn("BA") }

  state.confirm(move_of("A 1 3"))
  expect state.layout() == drawn("BAA")
}

test "a reel that was in the operator's hand loses its turn once it's put in another feeder" {
  var state = state_with("BAA", "ABA")
  state.report_drawn("B.A", spare: :empty)
  while state.next_move() is some(next) { state.confirm(copy next) }
  expect state.confirm(move_of("A 2 spare")) fails :not_next
}

test "a move that kept its turn is about its own reel, wherever the part's others are" {
  move = move_of("A 2 3")
  var state = state_with("AA", "A.A")
  state.plan_drawn("AA")
  state.report_drawn("A..A")
  expect state.confirm(move) fails :not_next

  state.report_drawn("A")
  state.confirm(move)
  expect state.recorded() == [Move { ..move, from: :holding }]
}

test "clearing an unseen spare slot still counts when another reel of its part is in hand" {
  var state = state_with("", ".A")
  state.report_drawn("A", spare: :holds("A"))
  moves = state.listed()
  state.report_drawn("")
  expect state.next_move() == move_of("A spare 2")

  for move in moves { state.confirm(move) }
  expect state.layout() == drawn(".A") and state.recorded().size == 2
}

test "of two reels that went missing, the one that was bound for the spare slot is the one there" {
  var state = state_with("CDBAABC", "CBAACDB")
  state.report_drawn("CD.AABC", spare: :empty)
  state.report_drawn("CDAAC")
  state.report_drawn("CDAAC", spare: :holds("B"))
  state.report_drawn("C.AAC.B")
  expect state.layout() == drawn("C.AAC.B", spare: "B")
}

test "a move that kept its turn isn't taken to be made if another reel has filled its slot" {
  var state = state_with("", "AA")
  state.report_drawn("A", spare: :holds("A"))
  if each(false, true) { state.plan_drawn("AAA") }
  state.plan_drawn(".AA")
  expect state.next_move() == move_of("A 1 2")
  state.report_drawn(".A")
  expect state.layout() == drawn(".A", spare: "A")
}

test "a reel that may have come from the spare slot or the holding area is taken to be fetched" {
  (first, second) = each(("AA", "AAA"), ("AAA", "AA"))
  var state = state_with("", first)
  state.report_drawn("A", spare: :holds("A"))
  state.plan_drawn(second)
  state.report_drawn("AA")
  expect state.layout() == drawn("AA", spare: "A")
}

test "a fetch that the new list starts with is recorded as listed, whatever the spare slot has" {
  fetch = move_of("A holding 1")
  var state = state_with("", "A")
  state.plan_drawn("")
  state.report_drawn("", spare: :holds("A"))
  state.plan_drawn("AA")
  state.confirm(fetch)
  expect state.layout() == drawn("A", spare: "A")
}

test "a reel is known to have come off until a move is recorded and its part has no surplus" {
  var state = state_with("AAAB", "AB")
  expect not state.has_taken_off("A")
  if each(false, true) { state.confirm(move_of("A 2 holding")) } else { state.report_drawn("A.AB") }
  expect state.has_taken_off("A") and not state.has_taken_off("B")

  state.plan_drawn("A")
  for _ in 0..2 { state.report_drawn("A.AB") }
  expect state.has_taken_off("A")

  state.confirm(move_of("A 3 holding"))
  state.report_drawn("A..B")
  expect not state.has_taken_off("A")
}

test "a reel hasn't come off if the machine still has as many, or had no plan" {
  var state = state_with("AAA", "A")
  state.confirm(move_of("A 2 holding"))
  state.report_drawn(each("AAA", "A.AA", "AAAA"))
  expect not state.has_taken_off("A")

  var unplanned = State {}
  for feeders in ["AAA", "AA"] { unplanned.report_drawn(feeders) }
  expect not unplanned.has_taken_off("A")
}

test "a scan is held to the limit on unreported moves" {
  var state = state_with("A", ".A")
  move = move_of("A 1 2")
  for id in 0..max_unreported { state.confirmed[id] = Confirmed { move: AsText(move) } }
  expect state.confirm_scan(move.scan()) fails :too_many_unreported
}

test "a scan that a report showed first ends the turn of the move that had kept it" {
  (planned, feeders) = each(("A.B", "A.B"), ("A", "A"))
  var state = state_with("AB", planned)
  scan = (state.next_move() else panic("B has to move")).scan()
  state.plan_drawn("AB")
  state.report_drawn(feeders)
  state.confirm_scan(scan)

  state.report_drawn("AB")
  expect state.confirm_scan(scan) fails :not_next
}

test "a scan that's a repeat ends a kept turn whose reel was taken to be in another feeder" {
  var state = state_with("AA", "A")
  state.plan_drawn("A.A")
  for feeders in ["A.A", "..A"] { state.report_drawn(feeders) }
  state.confirm_scan(scan_of("A holding"))

  state.report_drawn(".A")
  expect state.confirm(move_of("A 2 holding")) fails :not_next
}

test "a new plan doesn't let a scan that's sent again take another reel off" {
  var state = state_with("AA", "A")
  state.confirm_scan(scan_of("A holding"))
  state.plan_drawn("")
  expect state.confirm_scan(scan_of("A holding")) fails :from_needed
}

test "a scan that's behind a report and a new plan doesn't take another reel off" {
  var state = state_with("AA", "A")
  if each(false, true) { state.plan_drawn("AAB") }
  for _ in 0..each(1, 2) { state.report_drawn("A") }
  state.plan_drawn("")
  expect state.confirm_scan(scan_of("A holding")) fails :from_needed
}

test "a reel that ran out doesn't stop a scan from taking off another of its part" {
  var state = state_with("AA", "AA")
  state.report_drawn("A")
  state.plan_drawn("")
  state.confirm_scan(scan_of("A holding"))
  expect state.recorded() == moves_of("A 1 holding")
}

test "a scan takes a reel off for the next job, or again if a report undid the move" {
  (feeders, planned, slot) = each(("A", "", 1), ("AA", "A", 2))
  var state = state_with("AA", "A")
  state.confirm_scan(scan_of("A holding"))
  state.report_drawn(feeders)
  state.plan_drawn(planned)
  state.confirm_scan(scan_of("A holding"))
  expect state.recorded() == moves_of("A {slot} holding")
}

test "a scan of a reel that has gone is a repeat through any reports and one new plan, but not two" {
  var state = state_with("AAB", "AB")
  if each(false, true) { state.confirm(move_of("A 2 holding")) }
  for _ in 0..max_losses + 1 { state.report_drawn("A.B") }
  for planned in ["AB", "A.B", "A.B"] { state.plan_drawn(planned) }
  for feeders in ["A", "A.B"] { state.report_drawn(feeders) }
  state.confirm_scan(scan_of("A holding"))

  state.plan_drawn("AB")
  expect state.confirm_scan(scan_of("A holding")) fails :not_next
}

test "a scan isn't a repeat once the machine has as many of its part again" {
  var state = state_with("AB", "AB")
  for feeders in [".B", "AB"] { state.report_drawn(feeders) }
  expect state.confirm_scan(scan_of("A holding")) fails :not_next
}

fn report_numbered(edit state: State, first: Int, count: Size, spare: Spare = :empty) {
  reels = List.filled_by(count, at => Reel { slot: at, part: "{first + at}" })
  state.receive(Report { slots: Layout.of(reels), spare })
}

fn State.has_lost(self, part: Text) -> Bool { @shows_scan(Scan { part, to: :holding }) }

test "the last 1,000 losses are remembered, and all that one report shows" {
  var state = State {}
  report_numbered(edit state, 0, 1_000, :holds("S"))
  for _ in 0..2 { report_numbered(edit state, 1_000, 2) }
  expect state.has_lost("S") and every n in 0..1_000 { state.has_lost("{n}") }

  report_numbered(edit state, 0, 0)
  expect state.loading?.gone.losses.value.size == 1_000
    and state.has_lost("1000")
    and state.has_lost("1001")
  expect not state.has_lost("2") and state.has_lost("3")
}

fn places_up_to(last_slot: Size) -> List<Place> {
  List.filled_by(last_slot, at => Place.slot(at + 1)) + [:spare, :holding]
}

// Works out a scan's answer from README.md's rules, by sending a full confirmation from every
// place. `before` has every layout that the machine has had since the plan before this one was set.
fn check_scan(state: State, scan: Scan, before: [Layout]) {
  outcomes = places_up_to(4).filter_map(from => {
    var tried = copy state
    tried.confirm(Move { part: scan.part, from, to: scan.to }) catch _ {}
    if tried.confirmed == state.confirmed { none } else { tried }
  })

  is_repeat = if scan.to == :holding {
    before.any(layout => state.layout().count(scan.part) < layout.count(scan.part))
      or state.recorded().any(move => move.scan() == scan)
  } else {
    state.layout().part_in(scan.to) == scan.part
  }

  var scanned = copy state
  if outcomes.is_empty() and is_repeat {
    scanned.confirm_scan(scan)
    expect scanned.confirmed == state.confirmed and scanned.layout() == state.layout()
  } else if outcomes.is_empty() {
    expect scanned.confirm_scan(scan) fails :not_next
  } else if outcomes.any(other => other.recorded() != outcomes[0].recorded())
      or (scan.to == :holding and state.has_taken_off(scan.part)) {
    expect scanned.confirm_scan(scan) fails :from_needed
  } else {
    scanned.confirm_scan(scan)
    expect outcomes.all(outcome => outcome == scanned)
  }
}

test "whatever has happened, a scan does what the full confirmations that fit it would" (
  seed: u64,
) {
  var rng = random.new(seed), state = state_with("AAB", "BA")
  var last_job = List<Layout>(), this_job: List<Layout> = [state.layout()]
  for _ in 0..30 {
    letters = any_word(edit rng, "A... AA.. AB.. AAB. AAAB")
    layout = as_layout(dealt(edit rng, letters))
    spares: List<Spare> = [:unseen, :empty, :holds("A")]
    match rng.below(3) {
      0 => {
        if state.plan?.layout.value != layout { last_job = replace(edit this_job, []) }
        state.plan_for(layout)
      }
      1 => state.receive(Report { slots: layout, spare: spares[rng.below(3)] })
      else => if state.next_move() is some(next) { state.confirm(copy next) }
    }

    this_job.push(state.layout())
    before = last_job + this_job
    for part in ["A", "B", "Z"] {
      for to in places_up_to(4) { check_scan(state, Scan { part, to }, before) }
    }
  }
}

// A plain model of the real machine and its operator, who may work several moves down the list
// before confirming them.
data Floor {
  // A part that isn't listed is off the machine.
  parts: Map<Place, Text> = Map(),
  to_make: List<Move> = [],
  to_confirm: List<Move> = [],
  accepted: List<Move> = [],
  has_scanner: Bool = false,
  // How often the planned slots have changed since a reel was last picked up.
  new_plans: Int = 0,
  // Something has happened that README.md says the feeders can't show.
  is_spare_a_guess: Bool = false,
}

// `planned` is the plan that the move was listed for.
fn Floor.pick_up(edit self, planned: Layout) {
  move = @to_make[0]
  @new_plans = 0
  if move.from == :holding {
    expect @parts.values().count(part => part == move.part) < planned.count(move.part)
  } else {
    expect @parts.swap_remove(move.from) == move.part
  }
}

fn Floor.put_down(edit self) {
  move = @to_make.remove(0)
  expect not @parts.has(move.to)
  if move.to != :holding { @parts[move.to] = move.part }
  @to_confirm.push(move)
}

fn as_layout(parts: Map<Place, Text>) -> Layout {
  var layout = Layout()
  for place, part in parts { layout.make(Move { part, from: :holding, to: place }) }
  layout
}

fn Floor.report(self, sees_spare: Bool) -> Report {
  var feeders = copy @parts
  spare: Spare = if feeders.swap_remove(:spare) is some(part) { :holds(part) } else { :empty }
  Report { slots: as_layout(feeders), spare: if sees_spare { spare } else { :unseen } }
}

fn Floor.confirm_move(edit self, edit state: State) {
  move = @to_confirm.remove(0)

  // It's too late to confirm a move to the spare slot once a report has shown the next for its
  // reel.
  if move.to == :spare
      and @to_confirm.first_where(later => later.from == :spare) is some(later)
      and state.shows(later) {
    expect state.confirm(move) fails :not_next
    return
  }

  if @has_scanner { @scan_or_confirm(edit state, move) } else { state.confirm(move) }
  @accepted.push(move)
}

// A scan of a move that was really made is only told that it isn't next once it's two plans late.
fn Floor.scan_or_confirm(self, edit state: State, move: Move) {
  state.confirm_scan(move.scan()) catch refusal {
    expect refusal == :from_needed or (move.to == :holding and state.shows(move) and @new_plans > 1)
    state.confirm(move)
  }
}

// A retry or a second operator may send any earlier confirmation again, at any time.
fn Floor.check_repeats(self, state: State) {
  for move in @accepted {
    var repeated = copy state
    repeated.confirm(move) catch _ {}
    expect repeated == state
    if @has_scanner {
      repeated.confirm_scan(move.scan()) catch _ {}
    }

    expect repeated == state
  }
}

// Deals the letters out to slots 1 and up. A dot leaves its slot empty.
fn dealt(edit rng: random.Rng, letters: Str) -> Map<Place, Text> {
  var shuffled = letters.char_list(), parts = Map<Place, Text>()
  rng.shuffle(edit shuffled)
  for index, letter in shuffled {
    if letter != '.' { parts[:slot(index + 1)] = "{letter}" }
  }

  parts
}

// The reels that a machine may start with, and that a plan may need.
table Stock | loads: Str                       | spares: Str | needs: Str {
  one_each  | "ABCDEF ABCDEF. ABCDEFX ABCDXY." | "N S"       | "ABCDEF ABCDEFN ABCDN.."
  several   | "AABBCC AABBCC. AAABBCX AABBCCD" | "A B N"     | "AABBCC AAABBCC AABC... AABBCCD"
}

fn any_word(edit rng: random.Rng, words: Str) -> Text {
  choices = words.words().list()
  choices[rng.below(choices.size)]
}

fn Stock.loaded(self, edit rng: random.Rng) -> Floor {
  letters = any_word(edit rng, @loads)
  Floor { parts: dealt(edit rng, letters) }
}

fn Stock.planned(self, edit rng: random.Rng) -> Layout {
  letters = any_word(edit rng, @needs)
  as_layout(dealt(edit rng, letters))
}

fn run_changeover(edit rng: random.Rng, stock: Stock, has_scanner: Bool) {
  var floor = Floor { ..stock.loaded(edit rng), has_scanner }
  if rng.below(2) == 0 { floor.parts[:spare] = any_word(edit rng, stock.spares) }
  planned = stock.planned(edit rng)

  var state = State {}
  state.plan_for(planned)
  state.receive(floor.report(sees_spare: true))
  var left = state.changeover()?.moves.size else panic("there's a report and a plan")

  // The operator confirms after about this many moves, and the machine sees the spare slot never,
  // sometimes or always.
  (patience, sight) = (1 + rng.below(6), rng.below(3))
  loop {
    // Whenever the operator has confirmed all that they did, the service has it right.
    if floor.to_confirm.is_empty() {
      expect state.layout() == as_layout(floor.parts)
      floor.to_make = state.listed()
      expect floor.to_make.size == left
      if left == 0 { break }
    }

    if floor.to_confirm.is_empty() or (not floor.to_make.is_empty() and rng.below(patience) > 0) {
      floor.pick_up(planned)
      while rng.below(3) == 0 {
        state.receive(floor.report(rng.below(2) < sight))
        floor.check_repeats(state)
      }

      floor.put_down()
      left -= 1
    } else {
      floor.confirm_move(edit state)
    }

    if rng.below(3) == 0 { state.receive(floor.report(rng.below(2) < sight)) }

    floor.check_repeats(state)
    if state.status() == :ready { expect as_layout(floor.parts) == planned }
  }

  expect as_layout(floor.parts) == planned
  state.receive(floor.report(sees_spare: false))
  expect state.status() == :ready
}

test "however far the operator gets ahead, reports never lead them astray" (seed: u64) {
  has_scanner = each(false, true)
  var rng = random.new(seed)
  for stock in Stock.all {
    for _ in 0..10 { run_changeover(edit rng, stock, has_scanner) }
  }
}

// Plans and reports come in any order, and the machine sees its spare slot as in `run_changeover`.
fn Floor.interrupt(edit self, edit state: State, edit rng: random.Rng, stock: Stock, sight: Int) {
  while rng.below(2) == 0 {
    if rng.below(2) == 0 {
      planned = stock.planned(edit rng)
      if state.plan?.layout.value != planned { @new_plans += 1 }
      state.plan_for(planned)
    } else {
      state.receive(@report(rng.below(2) < sight or @looks_like_a_fetch(state)))
    }

    @check_stale_repeats(state)
  }
}

// Feeders can't show whether a reel came from the spare slot or the holding area. So if both moves
// have a turn, only a machine that sees its spare slot can put the service right.
fn Floor.looks_like_a_fetch(self, state: State) -> Bool {
  move = @to_confirm.first() else return false
  fetch = Move { ..move, from: :holding }
  with_turns = state.turns().waiting() + [fetch]
  state.reel_of(move) == :spare and with_turns.any(other => state.in_turn(other) == fetch)
}

// An earlier move is a new one if a list asks for it again. Any other mustn't count twice.
fn Floor.check_stale_repeats(edit self, state: State) {
  listed = state.listed()
  @accepted.retain(move => not listed.has(move))
  for move in @accepted {
    var repeated = copy state
    repeated.confirm(move) catch _ {}
    expect repeated.confirmed == state.confirmed
  }
}

// The next move is refused under any other part's name, wherever that part is, unless that makes it
// a move that has a turn of its own.
fn check_wrong_reels(state: State, next: Move) {
  for part in "ABCDEFNXYZ".char_list().map(letter => "{letter}") {
    wrong = Move { ..next, part }
    if wrong == next or state.turns().waiting().has(wrong) { continue }

    var tried = copy state
    expect tried.confirm(wrong) fails :not_next
    expect tried == state
  }
}

test "if I make the next move and confirm it, no plan or report in between loses it" (seed: u64) {
  (stock, has_scanner) = (each(Stock.all), each(false, true))
  var rng = random.new(seed), state = state_with("", "ABCDEF")
  var floor = Floor { ..stock.loaded(edit rng), has_scanner }
  state.receive(floor.report(sees_spare: true))
  sight = rng.below(3)
  for _ in 0..30 {
    floor.to_make = [state.next_move() else break]
    planned = copy (state.plan?.layout.value else panic("there's a plan"))
    check_wrong_reels(state, floor.to_make[0])
    floor.interrupt(edit state, edit rng, stock, sight)
    floor.pick_up(planned)
    floor.interrupt(edit state, edit rng, stock, sight)
    floor.put_down()
    floor.interrupt(edit state, edit rng, stock, sight)
    floor.confirm_move(edit state)

    expect state.layout() == as_layout(floor.parts)
    floor.check_stale_repeats(state)
  }
}

// Any reel in a feeder may run out, but for the one that's being moved. Each is reported.
fn Floor.run_out(edit self, edit state: State, edit rng: random.Rng, move: Move, sees_spare: Bool) {
  while rng.below(3) == 0 {
    others =
      @parts.keys().filter(place => place is :slot(_) and place != move.from and place != move.to)
    if rng.choice(others) is some(place) {
      @parts.swap_remove(place)
      listed = state.listed()
      if listed.any(later => later.from == place and later.to == :spare) {
        @is_spare_a_guess = true
      }
    }

    if @looks_like_a_fetch(state) { @is_spare_a_guess = true }
    state.receive(@report(sees_spare))
    @check_stale_repeats(state)
  }
}

test "if I make the next move and confirm it, no reel that runs out loses it" (seed: u64) {
  (stock, has_scanner, sees_spare) = (each(Stock.all), each(false, true), each(true, false))
  var rng = random.new(seed), state = State {}
  var floor = Floor { ..stock.loaded(edit rng), has_scanner }
  if rng.below(2) == 0 { floor.parts[:spare] = any_word(edit rng, stock.spares) }
  planned = stock.planned(edit rng)
  state.plan_for(planned)
  state.receive(floor.report(sees_spare: true))
  for _ in 0..20 {
    move = state.next_move() else break
    floor.to_make = [move]
    floor.run_out(edit state, edit rng, move, sees_spare)
    floor.pick_up(planned)
    floor.run_out(edit state, edit rng, move, sees_spare)
    floor.put_down()
    floor.run_out(edit state, edit rng, move, sees_spare)
    floor.confirm_move(edit state)

    expect Layout.of(state.layout().stand_in().slots) == floor.report(sees_spare).slots
    if replace(edit floor.is_spare_a_guess, false) and not sees_spare {
      state.receive(floor.report(sees_spare: true))
    }

    expect state.layout() == as_layout(floor.parts)
    floor.check_stale_repeats(state)
  }
}

// The reels run out from the top down, so each report's list starts with another fetch.
fn run_out_down_to(edit state: State, left: Size) {
  while state.count("A") > left {
    feeders = "A".repeat(state.count("A") - 1)
    for _ in 0..2 { state.report_drawn(feeders) }
  }
}

test "reports keep the turns of the last 100 moves that they displaced" {
  var state = state_with("A".repeat(150), "A".repeat(151))
  run_out_down_to(edit state, 50)
  expect state.in_turn(move_of("A holding 151")) == move_of("A holding 151")

  run_out_down_to(edit state, 49)
  expect state.confirm(move_of("A holding 151")) fails :not_next
  expect every slot in 51..=150 {
    state.in_turn(move_of("A holding {slot}")) == move_of("A holding {slot}")
  }
}

test "no number of reports ends a turn that was kept through a new plan" {
  var state = state_with("A".repeat(150), "A".repeat(151))
  if each(false, true) {
    run_out_down_to(edit state, 149)
    state.report_drawn("A".repeat(150))
  }

  state.plan_drawn("A".repeat(150))
  run_out_down_to(edit state, 0)
  state.confirm(move_of("A holding 151"))
  expect state.recorded() == moves_of("A holding 151")
}

test "a move that reports displace again and again only counts once against the limit" {
  var state = state_with("AAA", "AAAA")
  state.report_drawn("AA")
  for _ in 0..200 {
    for feeders in [".A", "A"] { state.report_drawn(feeders) }
  }

  state.confirm(move_of("A holding 4"))
  expect state.recorded() == moves_of("A holding 4")
}

test "a report keeps no turn for a move that's still next, or that it shows made" {
  (loaded, planned, feeders) = each(("AB", "ABC", "AB"), ("AB", "ABC", ".BC"), ("ABX", "AB", ".B"))
  var state = state_with(loaded, planned)
  state.report_drawn(feeders)
  expect not state.turns().waiting().any(move => state.turns().is_kept(move))
}

test "a kept move whose reel has gone to another feeder doesn't explain a later arrival" {
  var state = state_with("A.A", "AA")
  for feeders in ["..A", "A"] { state.report_drawn(feeders) }
  state.report_drawn("A", spare: :holds("A"))
  state.report_drawn(".A")
  expect state.layout() == drawn(".A")
}

test "a displaced move empties an unseen spare slot, even if another reel of its part runs out" {
  var state = state_with("", "BAB")
  state.report_drawn("BA", spare: :holds("B"))
  for feeders in ["B", "..B"] { state.report_drawn(feeders) }
  expect state.layout() == drawn("..B")
}

test "a fetch that a report displaced is about the reel that then turns up" {
  var state = state_with("A", "AA")
  state.report_drawn("A.A")
  expect state.confirm(move_of("A holding 2")) fails :not_next
  state.confirm_scan(scan_of("A 2"))
  expect state.layout() == drawn("AA")
}

test "a move that a report caught halfway doesn't count again when its reel is next picked up" {
  var state = state_with("AB", "BA")
  park = move_of("B 2 spare")
  state.report_drawn("A", spare: :empty)
  state.confirm(park)
  state.confirm(move_of("A 1 2"))

  // B is on its way out of the spare slot when the first confirmation comes again.
  state.report_drawn(".A", spare: :empty)
  expect state.confirm(park) fails :not_next
  expect state.layout() == drawn(".A")
}

test "sending the same plan again doesn't refuse the move that's in the operator's hand" {
  var state = state_with("AB", ".AB")
  state.report_drawn("A")
  state.set_plan(Plan { job: each("job", "the job, renamed"), layout: AsText(drawn(".AB")) })
  state.confirm(move_of("B 2 3"))
  expect state.layout() == drawn("A.B")
}

test "a confirmation from the holding area to itself ends the turns that a repeated scan would" {
  var state = state_with("AA", "A")
  state.plan_drawn("A.A")
  nowhere = move_of("A holding holding")
  state.confirm(nowhere)
  expect state.in_turn(move_of("A 2 holding")) == move_of("A 2 holding")

  for feeders in ["A.A", "..A"] { state.report_drawn(feeders) }
  state.confirm(nowhere)
  state.report_drawn(".A")
  expect state.confirm(move_of("A 2 holding")) fails :not_next
}
