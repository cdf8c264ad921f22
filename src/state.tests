import random
import ./gone { max_losses }
import ./layout { Reel, drawn }
import ./progress { Spare }

fn state_with(loaded: Str, planned: Str) -> State {
  var state = State {}
  state.set_plan(Plan { job: "job", layout: AsText(drawn(planned)) })
  state.report(Report { slots: drawn(loaded), spare: :empty }, Moment.epoch())
  state
}

test "nothing can be confirmed before there's a report" {
  var state = State {}
  expect state.confirm(Move { part: "A", from: :slot(1), to: :holding }) fails :not_next
}

test "a machine that never reports can't pile up moves without end" {
  var state = state_with("A", ".A")
  move = Move { part: "A", from: :slot(1), to: :slot(2) }
  for id in 0..max_unreported { state.confirmed[id] = Confirmed { move: AsText(move) } }
  expect state.confirm(move) fails :too_many_unreported

  state.report(Report { slots: drawn("A"), spare: :unseen }, Moment.epoch())
  state.confirm(move)
}

// The machine can't see the spare slot, and may report before or after each confirmation.
test "whenever a machine reports, following the list is safe and ends at the plan" (seed: u64) {
  var rng = random.new(seed), letters = "ABCDEF".char_list()
  rng.shuffle(edit letters)
  planned = letters.map(letter => "{letter}").join("")
  var state = state_with("ABCDEF", planned), real = drawn("ABCDEF"), left = 9

  while state.next_move() is some(next) {
    move = copy next

    expect real.place_of(move.part) == move.from
    expect real.part_in(move.to) is none and left > 0
    real.make(move)
    left -= 1

    seen = Report { slots: Layout.of(real.stand_in().slots), spare: :unseen }
    if rng.below(3) == 0 { state.report(seen, Moment.epoch()) }
    state.confirm(move)
    if rng.below(3) == 0 { state.report(seen, Moment.epoch()) }
  }

  expect real == drawn(planned)
}

fn report_unseen(edit state: State, feeders: Str) {
  state.report(Report { slots: drawn(feeders), spare: :unseen }, Moment.epoch())
}

test "a part is taken to be in the spare slot after several moves that aren't confirmed yet" {
  var state = state_with("ABX", "BA")
  report_unseen(edit state, "A")
  expect state.loading?.layout.value == drawn("A", spare: "B")

  state.confirm(Move { part: "X", from: :slot(3), to: :holding })
  state.confirm(Move { part: "B", from: :slot(2), to: :spare })
  expect state.next_move() == Move { part: "A", from: :slot(1), to: :slot(2) }
}

test "a part that goes missing before its turn isn't taken to be in the spare slot" {
  var state = state_with("ABX", "BA")
  report_unseen(edit state, "A.X")
  expect state.loading?.layout.value == drawn("A.X")
}

test "a part stays in the spare slot until something shows that it has left" {
  var state = state_with("AB", "BA")
  state.report(Report { slots: drawn("AB"), spare: :holds("X") }, Moment.epoch())
  report_unseen(edit state, "BA")
  expect state.loading?.layout.value == drawn("BA", spare: "X") and state.status() == :needs_moves
}

test "a move still counts if a report comes while its reel is in the operator's hand" {
  var state = state_with("AB", ".AB")
  move = Move { part: "B", from: :slot(2), to: :slot(3) }
  expect state.next_move() == move

  // The list is planned again, and starts with another part.
  for _ in 0..each(1, 2) { report_unseen(edit state, "A") }
  expect state.next_move() == Move { part: "A", from: :slot(1), to: :slot(2) }

  for _ in 0..2 { state.confirm(move) }
  expect state.loading?.layout.value == drawn("A.B")
  expect state.confirmed.map((_, row) => row.move.value) == [Move { ..move, from: :holding }]
}

test "a missing reel doesn't let a move count out of turn or into a full slot" {
  move = Move { part: "B", from: :slot(2), to: :slot(3) }
  var early = state_with("AB.X", ".AB")
  report_unseen(edit early, "A..X")
  expect early.confirm(move) fails :not_next

  var blocked = state_with("AB", ".AB")
  report_unseen(edit blocked, "A.X")
  expect blocked.confirm(move) fails :not_next
}

fn replan(edit state: State, planned: Str) {
  state.set_plan(Plan { job: "another", layout: AsText(drawn(planned)) })
}

test "a move that a report caught halfway keeps its turn under a new plan, until another counts" {
  move = Move { part: "B", from: :slot(2), to: :slot(3) }
  var state = state_with("AB", ".AB")
  report_unseen(edit state, "A")
  replan(edit state, "BA")

  var overtaken = copy state
  overtaken.confirm(Move { part: "A", from: :slot(1), to: :slot(2) })
  expect overtaken.confirm(move) fails :not_next

  state.confirm(move)
  expect state.loading?.layout.value == drawn("A.B")
}

test "a move that's held over comes from wherever its part is, unless that's another feeder" {
  move = Move { part: "B", from: :slot(2), to: :slot(3) }
  var state = state_with("AB", "A.B")
  replan(edit state, "AB")
  report_unseen(edit state, "A..B")
  expect state.confirm(move) fails :not_next

  state.report(Report { slots: drawn("A"), spare: :holds("B") }, Moment.epoch())
  state.confirm(move)
  expect state.confirmed.map((_, row) => row.move.value) == [Move { ..move, from: :spare }]
}

test "a move that's held over is confirmed once, even if a report showed it first" {
  move = Move { part: "B", from: :slot(2), to: :slot(3) }
  var state = state_with("AB", "A.B")
  replan(edit state, "AB")
  report_unseen(edit state, "A.B")
  state.confirm(move)

  report_unseen(edit state, "AB")
  expect state.confirm(move) fails :not_next
}

test "another reel to take off the same slot refuses a move that's held over, unless that loses it" {
  move = Move { part: "X", from: :slot(3), to: :holding }
  var state = state_with("ABX", "AB")
  replan(edit state, "ABNX")
  report_unseen(edit state, "ABY")
  expect state.confirm(move) fails :not_next

  state.report(Report { slots: drawn("ABY"), spare: :holds("X") }, Moment.epoch())
  expect state.next_move() == Move { ..move, part: "Y" }
  state.confirm(move)
  expect state.loading?.layout.value == drawn("ABY")
}

fn State.recorded(self) -> List<Move> { @confirmed.map((_, row) => row.move.value) }

fn take_a_off(slot: Int) -> Move { Move { part: "A", from: :slot(slot), to: :holding } }

test "a confirmation to the holding area takes one reel off, however often it's sent" {
  var state = state_with("AAA", "A")
  expect state.confirm(take_a_off(3)) fails :not_next
  for _ in 0..3 { state.confirm(take_a_off(2)) }
  expect state.recorded() == [take_a_off(2)] and state.next_move() == take_a_off(3)
}

test "a slip in where a reel came off is a repeat, but one in the next reel's name is refused" {
  var state = state_with("AB", "A")
  before = copy state
  state.confirm(Move { part: "B", from: each(:slot(1), :slot(3), :spare), to: :holding })
  expect state.confirm(take_a_off(2)) fails :not_next
  expect state == before
}

test "a repeat for one reel doesn't end the turn of another that's to come off" {
  var state = state_with("AAA", "A")
  state.confirm(take_a_off(2))
  replan(edit state, "A.A")
  state.confirm(take_a_off(2))
  state.confirm(take_a_off(3))
  expect state.recorded() == [take_a_off(2), take_a_off(3)]
}

test "a move to a feeder is a repeat once that holds the part, whichever reel it names" {
  var state = state_with("AA", "..AA")
  first = Move { part: "A", from: :slot(1), to: :slot(3) }
  expect state.confirm(Move { ..first, from: :slot(2) }) fails :not_next
  state.confirm(first)
  state.confirm(Move { ..first, from: :slot(2) })
  expect state.recorded() == [first]
}

fn State.layout(self) -> Layout {
  @loading?.layout.value else panic("the machine has reported")
}

test "a reel that's missing in its turn is in the spare slot, though its part is in a feeder" {
  var state = state_with("BAA", "ABA")
  for _ in 0..2 {
    report_unseen(edit state, "B.A")
    expect state.layout() == drawn("B.A", spare: "A")
  }

  // It leaves when it reaches its slot, goes back or turns up somewhere else.
  feeders = each("ABA", "BAA", "B.AA")
  report_unseen(edit state, feeders)
  expect state.layout() == drawn(feeders)
}

test "the spare slot keeps its reel while others of the part move, arrive or come off" {
  (loaded, planned, feeders) = each(("A", "AAA", "AA"), ("AB", "BA", "B"), ("A", "AA", "..A"))
  var state = state_with("", planned)
  state.report(Report { slots: drawn(loaded), spare: :holds("A") }, Moment.epoch())
  report_unseen(edit state, feeders)
  expect state.layout() == drawn(feeders, spare: "A")
}

test "a reel in the operator's hand keeps its turn while another of its part is fetched" {
  var state = state_with("AB", "BAA")
  report_unseen(edit state, ".B")
  state.confirm(Move { part: "B", from: :slot(2), to: :slot(1) })
  state.confirm(Move { part: "A", from: :holding, to: :slot(2) })
  if each(false, true) { report_unseen(edit state, "BA") }

  state.confirm(Move { part: "A", from: :slot(1), to: :slot(3) })
  expect state.layout() == drawn("BAA")
}

test "a reel that was in the operator's hand loses its turn once it's put in another feeder" {
  var state = state_with("BAA", "ABA")
  state.report(Report { slots: drawn("B.A"), spare: :empty }, Moment.epoch())
  while state.next_move() is some(next) { state.confirm(copy next) }
  expect state.confirm(Move { part: "A", from: :slot(2), to: :spare }) fails :not_next
}

test "a move that's held over is about its own reel, wherever the part's others are" {
  move = Move { part: "A", from: :slot(2), to: :slot(3) }
  var state = state_with("AA", "A.A")
  replan(edit state, "AA")
  report_unseen(edit state, "A..A")
  expect state.confirm(move) fails :not_next

  report_unseen(edit state, "A")
  state.confirm(move)
  expect state.recorded() == [Move { ..move, from: :holding }]
}

test "clearing an unseen spare slot still counts when another reel of its part is in hand" {
  var state = state_with("", ".A")
  state.report(Report { slots: drawn("A"), spare: :holds("A") }, Moment.epoch())
  moves = state.changeover()?.moves else []
  report_unseen(edit state, "")
  expect state.next_move() == Move { part: "A", from: :spare, to: :slot(2) }

  for move in moves { state.confirm(move) }
  expect state.layout() == drawn(".A") and state.recorded().size == 2
}

test "of two reels that went missing, the one that was bound for the spare slot is the one there" {
  var state = state_with("CDBAABC", "CBAACDB")
  state.report(Report { slots: drawn("CD.AABC"), spare: :empty }, Moment.epoch())
  report_unseen(edit state, "CDAAC")
  state.report(Report { slots: drawn("CDAAC"), spare: :holds("B") }, Moment.epoch())
  report_unseen(edit state, "C.AAC.B")
  expect state.layout() == drawn("C.AAC.B", spare: "B")
}

test "a move that's held over isn't taken to be made if another reel has filled its slot" {
  var state = state_with("", "AA")
  state.report(Report { slots: drawn("A"), spare: :holds("A") }, Moment.epoch())
  if each(false, true) { replan(edit state, "AAA") }
  replan(edit state, ".AA")
  expect state.next_move() == Move { part: "A", from: :slot(1), to: :slot(2) }
  report_unseen(edit state, ".A")
  expect state.layout() == drawn(".A", spare: "A")
}

test "a reel that may have come from the spare slot or the holding area is taken to be fetched" {
  (first, second) = each(("AA", "AAA"), ("AAA", "AA"))
  var state = state_with("", first)
  state.report(Report { slots: drawn("A"), spare: :holds("A") }, Moment.epoch())
  replan(edit state, second)
  report_unseen(edit state, "AA")
  expect state.layout() == drawn("AA", spare: "A")
}

test "a fetch that the new list starts with is recorded as listed, whatever the spare slot has" {
  fetch = Move { part: "A", from: :holding, to: :slot(1) }
  var state = state_with("", "A")
  replan(edit state, "")
  state.report(Report { slots: drawn(""), spare: :holds("A") }, Moment.epoch())
  replan(edit state, "AA")
  state.confirm(fetch)
  expect state.layout() == drawn("A", spare: "A")
}

test "a reel is known to have come off until a move is recorded and its part has no surplus" {
  var state = state_with("AAAB", "AB")
  expect not state.has_taken_off("A")
  if each(false, true) { state.confirm(take_a_off(2)) } else { report_unseen(edit state, "A.AB") }
  expect state.has_taken_off("A") and not state.has_taken_off("B")

  replan(edit state, "A")
  for _ in 0..2 { report_unseen(edit state, "A.AB") }
  expect state.has_taken_off("A")

  state.confirm(take_a_off(3))
  report_unseen(edit state, "A..B")
  expect not state.has_taken_off("A")
}

test "a reel hasn't come off if the machine still has as many, or had no plan" {
  var state = state_with("AAA", "A")
  state.confirm(take_a_off(2))
  report_unseen(edit state, each("AAA", "A.AA", "AAAA"))
  expect not state.has_taken_off("A")

  var unplanned = State {}
  for feeders in ["AAA", "AA"] { report_unseen(edit unplanned, feeders) }
  expect not unplanned.has_taken_off("A")
}

fn scan_of(move: Move) -> Scan { Scan { part: move.part, to: move.to } }

test "a scan is held to the limit on unreported moves" {
  var state = state_with("A", ".A")
  move = Move { part: "A", from: :slot(1), to: :slot(2) }
  for id in 0..max_unreported { state.confirmed[id] = Confirmed { move: AsText(move) } }
  expect state.confirm_scan(scan_of(move)) fails :too_many_unreported
}

test "a scan that a report showed first ends the turn of the move that was held over" {
  (planned, feeders) = each(("A.B", "A.B"), ("A", "A"))
  var state = state_with("AB", planned)
  scan = scan_of(state.next_move() else panic("B has to move"))
  replan(edit state, "AB")
  report_unseen(edit state, feeders)
  state.confirm_scan(scan)

  report_unseen(edit state, "AB")
  expect state.confirm_scan(scan) fails :not_next
}

test "a scan that's a repeat ends a kept turn whose reel was taken to be in another feeder" {
  var state = state_with("AA", "A")
  replan(edit state, "A.A")
  for feeders in ["A.A", "..A"] { report_unseen(edit state, feeders) }
  state.confirm_scan(scan_of(take_a_off(2)))

  report_unseen(edit state, ".A")
  expect state.confirm(take_a_off(2)) fails :not_next
}

test "a new plan doesn't let a scan that's sent again take another reel off" {
  var state = state_with("AA", "A")
  state.confirm_scan(scan_of(take_a_off(2)))
  replan(edit state, "")
  expect state.confirm_scan(scan_of(take_a_off(2))) fails :from_needed
}

test "a scan that's behind a report and a new plan doesn't take another reel off" {
  var state = state_with("AA", "A")
  if each(false, true) { replan(edit state, "AAB") }
  for _ in 0..each(1, 2) { report_unseen(edit state, "A") }
  replan(edit state, "")
  expect state.confirm_scan(scan_of(take_a_off(2))) fails :from_needed
}

test "a reel that ran out doesn't stop a scan from taking off another of its part" {
  var state = state_with("AA", "AA")
  report_unseen(edit state, "A")
  replan(edit state, "")
  state.confirm_scan(scan_of(take_a_off(1)))
  expect state.recorded() == [take_a_off(1)]
}

test "a scan takes a reel off for the next job, or again if a report undid the move" {
  (feeders, planned, slot) = each(("A", "", 1), ("AA", "A", 2))
  var state = state_with("AA", "A")
  state.confirm_scan(scan_of(take_a_off(2)))
  report_unseen(edit state, feeders)
  replan(edit state, planned)
  state.confirm_scan(scan_of(take_a_off(slot)))
  expect state.recorded() == [take_a_off(slot)]
}

test "a scan of a reel that has gone is a repeat through any reports and one new plan, but not two" {
  var state = state_with("AAB", "AB")
  if each(false, true) { state.confirm(take_a_off(2)) }
  for _ in 0..max_losses + 1 { report_unseen(edit state, "A.B") }
  for planned in ["AB", "A.B", "A.B"] { replan(edit state, planned) }
  for feeders in ["A", "A.B"] { report_unseen(edit state, feeders) }
  state.confirm_scan(scan_of(take_a_off(2)))

  replan(edit state, "AB")
  expect state.confirm_scan(scan_of(take_a_off(2))) fails :not_next
}

test "a scan isn't a repeat once the machine has as many of its part again" {
  var state = state_with("AB", "AB")
  for feeders in [".B", "AB"] { report_unseen(edit state, feeders) }
  expect state.confirm_scan(scan_of(take_a_off(1))) fails :not_next
}

fn report_numbered(edit state: State, first: Int, count: Size, spare: Spare = :empty) {
  reels = List.filled_by(count, at => Reel { slot: at, part: "{first + at}" })
  state.report(Report { slots: Layout.of(reels), spare }, Moment.epoch())
}

fn State.has_lost(self, part: Text) -> Bool { @shows_scan(Scan { part, to: :holding }) }

test "the last 1,000 losses are remembered, and all that one report shows" {
  var state = State {}
  report_numbered(edit state, 0, 1_000, :holds("S"))
  for _ in 0..2 { report_numbered(edit state, 1_000, 2) }
  expect state.has_lost("S") and every n in 0..1_000 { state.has_lost("{n}") }

  report_numbered(edit state, 0, 0)
  expect state.loading?.gone.losses.value.size == 1_000
    and state.has_lost("1000")
    and state.has_lost("1001")
  expect not state.has_lost("2") and state.has_lost("3")
}

fn places_up_to(last_slot: Size) -> List<Place> {
  List.filled_by(last_slot, at => Place.slot(at + 1)) + [:spare, :holding]
}

// Works out a scan's answer in the ticket's words, by sending a full confirmation from every place.
// `before` has every layout that the machine has had since the plan before this one was set.
fn check_scan(state: State, scan: Scan, before: [Layout]) {
  outcomes = places_up_to(4).filter_map(from => {
    var tried = copy state
    tried.confirm(Move { part: scan.part, from, to: scan.to }) catch _ {}
    if tried.confirmed == state.confirmed { none } else { tried }
  })

  is_repeat = if scan.to == :holding {
    before.any(layout => state.layout().count(scan.part) < layout.count(scan.part))
      or state.recorded().any(move => scan_of(move) == scan)
  } else {
    state.layout().part_in(scan.to) == scan.part
  }

  var scanned = copy state
  if outcomes.is_empty() and is_repeat {
    scanned.confirm_scan(scan)
    expect scanned.confirmed == state.confirmed and scanned.layout() == state.layout()
  } else if outcomes.is_empty() {
    expect scanned.confirm_scan(scan) fails :not_next
  } else if outcomes.any(other => other.recorded() != outcomes[0].recorded())
      or (scan.to == :holding and state.has_taken_off(scan.part)) {
    expect scanned.confirm_scan(scan) fails :from_needed
  } else {
    scanned.confirm_scan(scan)
    expect outcomes.all(outcome => outcome == scanned)
  }
}

test "whatever has happened, a scan does what the full confirmations that fit it would" (
  seed: u64,
) {
  var rng = random.new(seed), state = state_with("AAB", "BA")
  var last_job = List<Layout>(), this_job: List<Layout> = [state.layout()]
  for _ in 0..30 {
    letters = any_word(edit rng, "A... AA.. AB.. AAB. AAAB")
    layout = as_layout(dealt(edit rng, letters))
    spares: List<Spare> = [:unseen, :empty, :holds("A")]
    match rng.below(3) {
      0 => {
        if state.plan?.layout.value != layout { last_job = replace(edit this_job, []) }
        state.set_plan(Plan { job: "another", layout: AsText(layout) })
      }
      1 => state.report(Report { slots: layout, spare: spares[rng.below(3)] }, Moment.epoch())
      else => if state.next_move() is some(next) { state.confirm(copy next) }
    }

    this_job.push(state.layout())
    before = last_job + this_job
    for part in ["A", "B", "Z"] {
      for to in places_up_to(4) { check_scan(state, Scan { part, to }, before) }
    }
  }
}

// A plain model of the real machine and its operator, who may work several moves down the list
// before confirming them.
data Floor {
  // A part that isn't listed is off the machine.
  parts: Map<Place, Text> = Map(),
  to_make: List<Move> = [],
  to_confirm: List<Move> = [],
  accepted: List<Move> = [],
  has_scanner: Bool = false,
  // How often the planned slots have changed since a reel was last picked up.
  new_plans: Int = 0,
  // Something has happened that README.md says the feeders can't show.
  is_spare_a_guess: Bool = false,
}

// `planned` is the plan that the move was listed for.
fn Floor.pick_up(edit self, planned: Layout) {
  move = @to_make[0]
  @new_plans = 0
  if move.from == :holding {
    expect @parts.values().count(part => part == move.part) < planned.count(move.part)
  } else {
    expect @parts.swap_remove(move.from) == move.part
  }
}

fn Floor.put_down(edit self) {
  move = @to_make.remove(0)
  expect not @parts.has(move.to)
  if move.to != :holding { @parts[move.to] = move.part }
  @to_confirm.push(move)
}

fn as_layout(parts: Map<Place, Text>) -> Layout {
  var layout = Layout()
  for place, part in parts { layout.make(Move { part, from: :holding, to: place }) }
  layout
}

fn Floor.report(self, sees_spare: Bool) -> Report {
  var feeders = copy @parts
  spare: Spare = if feeders.swap_remove(:spare) is some(part) { :holds(part) } else { :empty }
  Report { slots: as_layout(feeders), spare: if sees_spare { spare } else { :unseen } }
}

fn Floor.confirm_move(edit self, edit state: State) {
  move = @to_confirm.remove(0)

  // It's too late to confirm a move to the spare slot once a report has shown the next for its
  // reel.
  if move.to == :spare
      and @to_confirm.first_where(later => later.from == :spare) is some(later)
      and state.shows(later) {
    expect state.confirm(move) fails :not_next
    return
  }

  if @has_scanner { @scan_or_confirm(edit state, move) } else { state.confirm(move) }
  @accepted.push(move)
}

// A scan of a move that was really made is only told that it isn't next once it's two plans late.
fn Floor.scan_or_confirm(self, edit state: State, move: Move) {
  state.confirm_scan(scan_of(move)) catch refusal {
    expect refusal == :from_needed or (move.to == :holding and state.shows(move) and @new_plans > 1)
    state.confirm(move)
  }
}

// A retry or a second operator may send any earlier confirmation again, at any time.
fn Floor.check_repeats(self, state: State) {
  for move in @accepted {
    var repeated = copy state
    repeated.confirm(move) catch _ {}
    expect repeated == state
    if @has_scanner {
      repeated.confirm_scan(scan_of(move)) catch _ {}
    }

    expect repeated == state
  }
}

// Deals the letters out to slots 1 and up. A dot leaves its slot empty.
fn dealt(edit rng: random.Rng, letters: Str) -> Map<Place, Text> {
  var shuffled = letters.char_list(), parts = Map<Place, Text>()
  rng.shuffle(edit shuffled)
  for index, letter in shuffled {
    if letter != '.' { parts[:slot(index + 1)] = "{letter}" }
  }

  parts
}

// The reels that a machine may start with, and that a plan may need.
table Stock | loads: Str                       | spares: Str | needs: Str {
  one_each  | "ABCDEF ABCDEF. ABCDEFX ABCDXY." | "N S"       | "ABCDEF ABCDEFN ABCDN.."
  several   | "AABBCC AABBCC. AAABBCX AABBCCD" | "A B N"     | "AABBCC AAABBCC AABC... AABBCCD"
}

fn any_word(edit rng: random.Rng, words: Str) -> Text {
  choices = words.words().list()
  choices[rng.below(choices.size)]
}

fn Stock.loaded(self, edit rng: random.Rng) -> Floor {
  letters = any_word(edit rng, @loads)
  Floor { parts: dealt(edit rng, letters) }
}

fn Stock.planned(self, edit rng: random.Rng) -> Layout {
  letters = any_word(edit rng, @needs)
  as_layout(dealt(edit rng, letters))
}

fn run_changeover(edit rng: random.Rng, stock: Stock, has_scanner: Bool) {
  var floor = Floor { ..stock.loaded(edit rng), has_scanner }
  if rng.below(2) == 0 { floor.parts[:spare] = any_word(edit rng, stock.spares) }
  planned = stock.planned(edit rng)

  var state = State {}
  state.set_plan(Plan { job: "job", layout: AsText(planned) })
  state.report(floor.report(sees_spare: true), Moment.epoch())
  var left = state.changeover()?.moves.size else panic("there's a report and a plan")

  // The operator confirms after about this many moves, and the machine sees the spare slot never,
  // sometimes or always.
  (patience, sight) = (1 + rng.below(6), rng.below(3))
  loop {
    // Whenever the operator has confirmed all that they did, the service has it right.
    if floor.to_confirm.is_empty() {
      expect state.loading?.layout.value == as_layout(floor.parts)
      floor.to_make = state.changeover()?.moves else []
      expect floor.to_make.size == left
      if left == 0 { break }
    }

    if floor.to_confirm.is_empty() or (not floor.to_make.is_empty() and rng.below(patience) > 0) {
      floor.pick_up(planned)
      while rng.below(3) == 0 {
        state.report(floor.report(rng.below(2) < sight), Moment.epoch())
        floor.check_repeats(state)
      }

      floor.put_down()
      left -= 1
    } else {
      floor.confirm_move(edit state)
    }

    if rng.below(3) == 0 {
      state.report(floor.report(rng.below(2) < sight), Moment.epoch())
    }

    floor.check_repeats(state)
    if state.status() == :ready { expect as_layout(floor.parts) == planned }
  }

  expect as_layout(floor.parts) == planned
  state.report(floor.report(sees_spare: false), Moment.epoch())
  expect state.status() == :ready
}

test "however far the operator gets ahead, reports never lead them astray" (seed: u64) {
  has_scanner = each(false, true)
  var rng = random.new(seed)
  for stock in Stock.all {
    for _ in 0..10 { run_changeover(edit rng, stock, has_scanner) }
  }
}

// Plans and reports come in any order, and the machine sees its spare slot as in `run_changeover`.
fn Floor.interrupt(edit self, edit state: State, edit rng: random.Rng, stock: Stock, sight: Int) {
  while rng.below(2) == 0 {
    if rng.below(2) == 0 {
      planned = stock.planned(edit rng)
      if state.plan?.layout.value != planned { @new_plans += 1 }
      state.set_plan(Plan { job: "another", layout: AsText(planned) })
    } else {
      state.report(@report(rng.below(2) < sight or @looks_like_a_fetch(state)), Moment.epoch())
    }

    @check_stale_repeats(state)
  }
}

// Feeders can't show whether a reel came from the spare slot or the holding area. So if both moves
// have a turn, only a machine that sees its spare slot can put the service right.
fn Floor.looks_like_a_fetch(self, state: State) -> Bool {
  move = @to_confirm.first() else return false
  fetch = Move { ..move, from: :holding }
  with_turns = state.turns().waiting() + [fetch]
  state.reel_of(move) == :spare and with_turns.any(other => state.in_turn(other) == fetch)
}

// An earlier move is a new one if a list asks for it again. Any other mustn't count twice.
fn Floor.check_stale_repeats(edit self, state: State) {
  listed = state.changeover()?.moves else []
  @accepted.retain(move => not listed.has(move))
  for move in @accepted {
    var repeated = copy state
    repeated.confirm(move) catch _ {}
    expect repeated.confirmed == state.confirmed
  }
}

// The next move is refused under any other part's name, wherever that part is, unless that makes it
// a move that has a turn of its own.
fn check_wrong_reels(state: State, next: Move) {
  for part in "ABCDEFNXYZ".char_list().map(letter => "{letter}") {
    wrong = Move { ..next, part }
    if wrong == next or state.turns().waiting().has(wrong) { continue }

    var tried = copy state
    expect tried.confirm(wrong) fails :not_next
    expect tried == state
  }
}

test "if I make the next move and confirm it, no plan or report in between loses it" (seed: u64) {
  (stock, has_scanner) = (each(Stock.all), each(false, true))
  var rng = random.new(seed), state = state_with("", "ABCDEF")
  var floor = Floor { ..stock.loaded(edit rng), has_scanner }
  state.report(floor.report(sees_spare: true), Moment.epoch())
  sight = rng.below(3)
  for _ in 0..30 {
    floor.to_make = [state.next_move() else break]
    planned = copy (state.plan?.layout.value else panic("there's a plan"))
    check_wrong_reels(state, floor.to_make[0])
    floor.interrupt(edit state, edit rng, stock, sight)
    floor.pick_up(planned)
    floor.interrupt(edit state, edit rng, stock, sight)
    floor.put_down()
    floor.interrupt(edit state, edit rng, stock, sight)
    floor.confirm_move(edit state)

    expect state.loading?.layout.value == as_layout(floor.parts)
    floor.check_stale_repeats(state)
  }
}

// Any reel in a feeder may run out, but for the one that's being moved. Each is reported.
fn Floor.run_out(edit self, edit state: State, edit rng: random.Rng, move: Move, sees_spare: Bool) {
  while rng.below(3) == 0 {
    others =
      @parts.keys().filter(place => place is :slot(_) and place != move.from and place != move.to)
    if rng.choice(others) is some(place) {
      @parts.swap_remove(place)
      listed = state.changeover()?.moves else []
      if listed.any(later => later.from == place and later.to == :spare) {
        @is_spare_a_guess = true
      }
    }

    if @looks_like_a_fetch(state) { @is_spare_a_guess = true }
    state.report(@report(sees_spare), Moment.epoch())
    @check_stale_repeats(state)
  }
}

test "if I make the next move and confirm it, no reel that runs out loses it" (seed: u64) {
  (stock, has_scanner, sees_spare) = (each(Stock.all), each(false, true), each(true, false))
  var rng = random.new(seed), state = State {}
  var floor = Floor { ..stock.loaded(edit rng), has_scanner }
  if rng.below(2) == 0 { floor.parts[:spare] = any_word(edit rng, stock.spares) }
  planned = stock.planned(edit rng)
  state.set_plan(Plan { job: "job", layout: AsText(planned) })
  state.report(floor.report(sees_spare: true), Moment.epoch())
  for _ in 0..20 {
    move = state.next_move() else break
    floor.to_make = [move]
    floor.run_out(edit state, edit rng, move, sees_spare)
    floor.pick_up(planned)
    floor.run_out(edit state, edit rng, move, sees_spare)
    floor.put_down()
    floor.run_out(edit state, edit rng, move, sees_spare)
    floor.confirm_move(edit state)

    expect Layout.of(state.layout().stand_in().slots) == floor.report(sees_spare).slots
    if replace(edit floor.is_spare_a_guess, false) and not sees_spare {
      state.report(floor.report(sees_spare: true), Moment.epoch())
    }

    expect state.layout() == as_layout(floor.parts)
    floor.check_stale_repeats(state)
  }
}

fn fetch_a(slot: Int) -> Move { Move { part: "A", from: :holding, to: :slot(slot) } }

// The reels run out from the top down, so each report's list starts with another fetch.
fn run_out_down_to(edit state: State, left: Size) {
  while state.count("A") > left {
    slots = drawn("A".repeat(state.count("A") - 1))
    for _ in 0..2 {
      state.report(Report { slots, spare: :unseen }, Moment.epoch())
    }
  }
}

test "reports keep the turns of the last 100 moves that they displaced" {
  var state = state_with("A".repeat(150), "A".repeat(151))
  run_out_down_to(edit state, 50)
  expect state.in_turn(fetch_a(151)) == fetch_a(151)

  run_out_down_to(edit state, 49)
  expect state.confirm(fetch_a(151)) fails :not_next
  expect every slot in 51..=150 { state.in_turn(fetch_a(slot)) == fetch_a(slot) }
}

test "no number of reports ends a turn that was kept through a new plan" {
  var state = state_with("A".repeat(150), "A".repeat(151))
  if each(false, true) {
    run_out_down_to(edit state, 149)
    report_unseen(edit state, "A".repeat(150))
  }

  replan(edit state, "A".repeat(150))
  run_out_down_to(edit state, 0)
  state.confirm(fetch_a(151))
  expect state.recorded() == [fetch_a(151)]
}

test "a move that reports displace again and again only counts once against the limit" {
  var state = state_with("AAA", "AAAA")
  report_unseen(edit state, "AA")
  for _ in 0..200 {
    for feeders in [".A", "A"] { report_unseen(edit state, feeders) }
  }

  state.confirm(fetch_a(4))
  expect state.recorded() == [fetch_a(4)]
}

test "a report keeps no turn for a move that's still next, or that it shows made" {
  (loaded, planned, feeders) = each(("AB", "ABC", "AB"), ("AB", "ABC", ".BC"), ("ABX", "AB", ".B"))
  var state = state_with(loaded, planned)
  report_unseen(edit state, feeders)
  expect not state.turns().waiting().any(move => state.turns().is_kept(move))
}

test "a kept move whose reel has gone to another feeder doesn't explain a later arrival" {
  var state = state_with("A.A", "AA")
  for feeders in ["..A", "A"] { report_unseen(edit state, feeders) }
  state.report(Report { slots: drawn("A"), spare: :holds("A") }, Moment.epoch())
  report_unseen(edit state, ".A")
  expect state.layout() == drawn(".A")
}

test "a displaced move empties an unseen spare slot, even if another reel of its part runs out" {
  var state = state_with("", "BAB")
  state.report(Report { slots: drawn("BA"), spare: :holds("B") }, Moment.epoch())
  for feeders in ["B", "..B"] { report_unseen(edit state, feeders) }
  expect state.layout() == drawn("..B")
}

test "a fetch that a report displaced is about the reel that then turns up" {
  var state = state_with("A", "AA")
  report_unseen(edit state, "A.A")
  expect state.confirm(fetch_a(2)) fails :not_next
  state.confirm_scan(scan_of(fetch_a(2)))
  expect state.layout() == drawn("AA")
}

test "a move that a report caught halfway doesn't count again when its reel is next picked up" {
  var state = state_with("AB", "BA")
  park = Move { part: "B", from: :slot(2), to: :spare }
  state.report(Report { slots: drawn("A"), spare: :empty }, Moment.epoch())
  state.confirm(park)
  state.confirm(Move { part: "A", from: :slot(1), to: :slot(2) })

  // B is on its way out of the spare slot when the first confirmation comes again.
  state.report(Report { slots: drawn(".A"), spare: :empty }, Moment.epoch())
  expect state.confirm(park) fails :not_next
  expect state.loading?.layout.value == drawn(".A")
}

test "sending the same plan again doesn't refuse the move that's in the operator's hand" {
  var state = state_with("AB", ".AB")
  report_unseen(edit state, "A")
  state.set_plan(Plan { job: each("job", "the job, renamed"), layout: AsText(drawn(".AB")) })
  state.confirm(Move { part: "B", from: :slot(2), to: :slot(3) })
  expect state.loading?.layout.value == drawn("A.B")
}

test "a confirmation from the holding area to itself ends the turns that a repeated scan would" {
  var state = state_with("AA", "A")
  replan(edit state, "A.A")
  nowhere = Move { part: "A", from: :holding, to: :holding }
  state.confirm(nowhere)
  expect state.in_turn(take_a_off(2)) == take_a_off(2)

  for feeders in ["A.A", "..A"] { report_unseen(edit state, feeders) }
  state.confirm(nowhere)
  report_unseen(edit state, ".A")
  expect state.confirm(take_a_off(2)) fails :not_next
}
