// Scans, and the two memories of a reel that has gone.
import random
import ../gone { max_losses }
import ../layout { Reel, move_of, moves_of }
import ../progress { Spare }

// ## Which move a scan is about

test "a scan is held to the limit on unreported moves" {
  var state = state_with("A", ".A")
  move = move_of("A 1 2")
  for id in 0..max_unreported { state.confirmed[id] = Confirmed { move: AsText(move) } }
  expect state.confirm_scan(move.scan()) fails :too_many_unreported
}

test "a scan that a report showed first ends the turn of the move that had kept it" {
  (planned, feeders) = each(("A.B", "A.B"), ("A", "A"))
  var state = state_with("AB", planned)
  scan = (state.next_move() else panic("B has to move")).scan()
  state.plan_drawn("AB")
  state.report_drawn(feeders)
  state.confirm_scan(scan)

  state.report_drawn("AB")
  expect state.confirm_scan(scan) fails :not_next
}

test "a scan that's a repeat ends a kept turn whose reel was taken to be in another feeder" {
  var state = state_with("AA", "A")
  state.plan_drawn("A.A")
  for feeders in ["A.A", "..A"] { state.report_drawn(feeders) }
  state.confirm_scan(scan_of("A holding"))

  state.report_drawn(".A")
  expect state.confirm(move_of("A 2 holding")) fails :not_next
}

// ## Take-offs, which decide when a scan needs `from`

test "a reel is known to have come off until a move is recorded and its part has no surplus" {
  var state = state_with("AAAB", "AB")
  expect not state.has_taken_off("A")
  if each(false, true) { state.confirm(move_of("A 2 holding")) } else { state.report_drawn("A.AB") }
  expect state.has_taken_off("A") and not state.has_taken_off("B")

  state.plan_drawn("A")
  for _ in 0..2 { state.report_drawn("A.AB") }
  expect state.has_taken_off("A")

  state.confirm(move_of("A 3 holding"))
  state.report_drawn("A..B")
  expect not state.has_taken_off("A")
}

test "a reel hasn't come off if the machine still has as many, or had no plan" {
  var state = state_with("AAA", "A")
  state.confirm(move_of("A 2 holding"))
  state.report_drawn(each("AAA", "A.AA", "AAAA"))
  expect not state.has_taken_off("A")

  var unplanned = State {}
  for feeders in ["AAA", "AA"] { unplanned.report_drawn(feeders) }
  expect not unplanned.has_taken_off("A")
}

test "a new plan doesn't let a scan that's sent again take another reel off" {
  var state = state_with("AA", "A")
  state.confirm_scan(scan_of("A holding"))
  state.plan_drawn("")
  expect state.confirm_scan(scan_of("A holding")) fails :from_needed
}

test "a scan that's behind a report and a new plan doesn't take another reel off" {
  var state = state_with("AA", "A")
  if each(false, true) { state.plan_drawn("AAB") }
  for _ in 0..each(1, 2) { state.report_drawn("A") }
  state.plan_drawn("")
  expect state.confirm_scan(scan_of("A holding")) fails :from_needed
}

test "a reel that ran out doesn't stop a scan from taking off another of its part" {
  var state = state_with("AA", "AA")
  state.report_drawn("A")
  state.plan_drawn("")
  state.confirm_scan(scan_of("A holding"))
  expect state.recorded() == moves_of("A 1 holding")
}

test "a scan takes a reel off for the next job, or again if a report undid the move" {
  (feeders, planned, slot) = each(("A", "", 1), ("AA", "A", 2))
  var state = state_with("AA", "A")
  state.confirm_scan(scan_of("A holding"))
  state.report_drawn(feeders)
  state.plan_drawn(planned)
  state.confirm_scan(scan_of("A holding"))
  expect state.recorded() == moves_of("A {slot} holding")
}

// ## Losses, which decide when a scan is a repeat

test "a scan of a reel that has gone is a repeat through any reports and one new plan, but not two" {
  var state = state_with("AAB", "AB")
  if each(false, true) { state.confirm(move_of("A 2 holding")) }
  for _ in 0..max_losses + 1 { state.report_drawn("A.B") }
  for planned in ["AB", "A.B", "A.B"] { state.plan_drawn(planned) }
  for feeders in ["A", "A.B"] { state.report_drawn(feeders) }
  state.confirm_scan(scan_of("A holding"))

  state.plan_drawn("AB")
  expect state.confirm_scan(scan_of("A holding")) fails :not_next
}

test "a scan isn't a repeat once the machine has as many of its part again" {
  var state = state_with("AB", "AB")
  for feeders in [".B", "AB"] { state.report_drawn(feeders) }
  expect state.confirm_scan(scan_of("A holding")) fails :not_next
}

fn report_numbered(edit state: State, first: Int, count: Size, spare: Spare = :empty) {
  reels = List.filled_by(count, at => Reel { slot: at, part: "{first + at}" })
  state.receive(Report { slots: Layout.of(reels), spare })
}

fn State.has_lost(self, part: Text) -> Bool { @shows_scan(Scan { part, to: :holding }) }

test "the last 1,000 losses are remembered, and all that one report shows" {
  var state = State {}
  report_numbered(edit state, 0, 1_000, :holds("S"))
  for _ in 0..2 { report_numbered(edit state, 1_000, 2) }
  expect state.has_lost("S") and every n in 0..1_000 { state.has_lost("{n}") }

  report_numbered(edit state, 0, 0)
  expect state.loading?.gone.losses.value.size == 1_000
    and state.has_lost("1000")
    and state.has_lost("1001")
  expect not state.has_lost("2") and state.has_lost("3")
}

// ## A slow model of a scan

fn places_up_to(last_slot: Size) -> List<Place> {
  List.filled_by(last_slot, at => Place.slot(at + 1)) + [:spare, :holding]
}

// Works out a scan's answer from README.md's rules, by sending a full confirmation from every
// place. `before` has every layout that the machine has had since the plan before this one was set.
fn check_scan(state: State, scan: Scan, before: [Layout]) {
  outcomes = places_up_to(4).filter_map(from => {
    var tried = copy state
    tried.confirm(Move { part: scan.part, from, to: scan.to }) catch _ {}
    if tried.confirmed == state.confirmed { none } else { tried }
  })

  is_repeat = if scan.to == :holding {
    before.any(layout => state.layout().count(scan.part) < layout.count(scan.part))
      or state.recorded().any(move => move.scan() == scan)
  } else {
    state.layout().part_in(scan.to) == scan.part
  }

  var scanned = copy state
  if outcomes.is_empty() and is_repeat {
    scanned.confirm_scan(scan)
    expect scanned.confirmed == state.confirmed and scanned.layout() == state.layout()
  } else if outcomes.is_empty() {
    expect scanned.confirm_scan(scan) fails :not_next
  } else if outcomes.any(other => other.recorded() != outcomes[0].recorded())
      or (scan.to == :holding and state.has_taken_off(scan.part)) {
    expect scanned.confirm_scan(scan) fails :from_needed
  } else {
    scanned.confirm_scan(scan)
    expect outcomes.all(outcome => outcome == scanned)
  }
}

test "whatever has happened, a scan does what the full confirmations that fit it would" (
  seed: u64,
) {
  var rng = random.new(seed), state = state_with("AAB", "BA")
  var last_job = List<Layout>(), this_job: List<Layout> = [state.layout()]
  for _ in 0..30 {
    letters = any_word(edit rng, "A... AA.. AB.. AAB. AAAB")
    layout = as_layout(dealt(edit rng, letters))
    spares: List<Spare> = [:unseen, :empty, :holds("A")]
    match rng.below(3) {
      0 => {
        if state.plan?.layout.value != layout { last_job = replace(edit this_job, []) }
        state.plan_for(layout)
      }
      1 => state.receive(Report { slots: layout, spare: spares[rng.below(3)] })
      else => if state.next_move() is some(next) { state.confirm(copy next) }
    }

    this_job.push(state.layout())
    before = last_job + this_job
    for part in ["A", "B", "Z"] {
      for to in places_up_to(4) { check_scan(state, Scan { part, to }, before) }
    }
  }
}
