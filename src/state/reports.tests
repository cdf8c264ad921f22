// What a report is taken to show, and what that does to turns.
import ../layout { drawn, move_of, moves_of }

// ## A spare slot that the machine can't see

test "a part is taken to be in the spare slot after several moves that aren't confirmed yet" {
  var state = state_with("ABX", "BA")
  state.report_drawn("A")
  expect state.layout() == drawn("A", spare: "B")

  state.confirm(move_of("X 3 holding"))
  state.confirm(move_of("B 2 spare"))
  expect state.next_move() == move_of("A 1 2")
}

test "a part that goes missing before its turn isn't taken to be in the spare slot" {
  var state = state_with("ABX", "BA")
  state.report_drawn("A.X")
  expect state.layout() == drawn("A.X")
}

test "a part stays in the spare slot until something shows that it has left" {
  var state = state_with("AB", "BA")
  state.report_drawn("AB", spare: :holds("X"))
  state.report_drawn("BA")
  expect state.layout() == drawn("BA", spare: "X") and state.status() == :needs_moves
}

test "a reel that's missing in its turn is in the spare slot, though its part is in a feeder" {
  var state = state_with("BAA", "ABA")
  for _ in 0..2 {
    state.report_drawn("B.A")
    expect state.layout() == drawn("B.A", spare: "A")
  }

  // It leaves when it reaches its slot, goes back or turns up somewhere else.
  feeders = each("ABA", "BAA", "B.AA")
  state.report_drawn(feeders)
  expect state.layout() == drawn(feeders)
}

test "the spare slot keeps its reel while others of the part move, arrive or come off" {
  (loaded, planned, feeders) = each(("A", "AAA", "AA"), ("AB", "BA", "B"), ("A", "AA", "..A"))
  var state = state_with("", planned)
  state.report_drawn(loaded, spare: :holds("A"))
  state.report_drawn(feeders)
  expect state.layout() == drawn(feeders, spare: "A")
}

test "clearing an unseen spare slot still counts when another reel of its part is in hand" {
  var state = state_with("", ".A")
  state.report_drawn("A", spare: :holds("A"))
  moves = state.listed()
  state.report_drawn("")
  expect state.next_move() == move_of("A spare 2")

  for move in moves { state.confirm(move) }
  expect state.layout() == drawn(".A") and state.recorded().size == 2
}

test "of two reels that went missing, the one that was bound for the spare slot is the one there" {
  var state = state_with("CDBAABC", "CBAACDB")
  state.report_drawn("CD.AABC", spare: :empty)
  state.report_drawn("CDAAC")
  state.report_drawn("CDAAC", spare: :holds("B"))
  state.report_drawn("C.AAC.B")
  expect state.layout() == drawn("C.AAC.B", spare: "B")
}

// ## A move that a report catches halfway

test "a move still counts if a report comes while its reel is in the operator's hand" {
  var state = state_with("AB", ".AB")
  move = move_of("B 2 3")
  expect state.next_move() == move

  // The list is planned again, and starts with another part.
  for _ in 0..each(1, 2) { state.report_drawn("A") }
  expect state.next_move() == move_of("A 1 2")

  for _ in 0..2 { state.confirm(move) }
  expect state.layout() == drawn("A.B")
  expect state.recorded() == [Move { ..move, from: :holding }]
}

test "a missing reel doesn't let a move count out of turn or into a full slot" {
  move = move_of("B 2 3")
  var early = state_with("AB.X", ".AB")
  early.report_drawn("A..X")
  expect early.confirm(move) fails :not_next

  var blocked = state_with("AB", ".AB")
  blocked.report_drawn("A.X")
  expect blocked.confirm(move) fails :not_next
}

test "a reel in the operator's hand keeps its turn while another of its part is fetched" {
  var state = state_with("AB", "BAA")
  state.report_drawn(".B")
  state.confirm(move_of("B 2 1"))
  state.confirm(move_of("A holding 2"))
  if each(false, true) { state.report_drawn("BA") }

  state.confirm(move_of("A 1 3"))
  expect state.layout() == drawn("BAA")
}

test "a reel that was in the operator's hand loses its turn once it's put in another feeder" {
  var state = state_with("BAA", "ABA")
  state.report_drawn("B.A", spare: :empty)
  while state.next_move() is some(next) { state.confirm(copy next) }
  expect state.confirm(move_of("A 2 spare")) fails :not_next
}

test "a move that a report caught halfway doesn't count again when its reel is next picked up" {
  var state = state_with("AB", "BA")
  park = move_of("B 2 spare")
  state.report_drawn("A", spare: :empty)
  state.confirm(park)
  state.confirm(move_of("A 1 2"))

  // B is on its way out of the spare slot when the first confirmation comes again.
  state.report_drawn(".A", spare: :empty)
  expect state.confirm(park) fails :not_next
  expect state.layout() == drawn(".A")
}

// ## A move that a report displaces

test "a report keeps no turn for a move that's still next, or that it shows made" {
  (loaded, planned, feeders) = each(("AB", "ABC", "AB"), ("AB", "ABC", ".BC"), ("ABX", "AB", ".B"))
  var state = state_with(loaded, planned)
  state.report_drawn(feeders)
  expect not state.turns().waiting().any(move => state.turns().is_kept(move))
}

test "a fetch that a report displaced is about the reel that then turns up" {
  var state = state_with("A", "AA")
  state.report_drawn("A.A")
  expect state.confirm(move_of("A holding 2")) fails :not_next
  state.confirm_scan(scan_of("A 2"))
  expect state.layout() == drawn("AA")
}

// The reels run out from the top down, so each report's list starts with another fetch.
fn run_out_down_to(edit state: State, left: Size) {
  while state.count("A") > left {
    feeders = "A".repeat(state.count("A") - 1)
    for _ in 0..2 { state.report_drawn(feeders) }
  }
}

test "reports keep the turns of the last 100 moves that they displaced" {
  var state = state_with("A".repeat(150), "A".repeat(151))
  run_out_down_to(edit state, 50)
  expect state.in_turn(move_of("A holding 151")) == move_of("A holding 151")

  run_out_down_to(edit state, 49)
  expect state.confirm(move_of("A holding 151")) fails :not_next
  expect every slot in 51..=150 {
    state.in_turn(move_of("A holding {slot}")) == move_of("A holding {slot}")
  }
}

test "no number of reports ends a turn that was kept through a new plan" {
  var state = state_with("A".repeat(150), "A".repeat(151))
  if each(false, true) {
    run_out_down_to(edit state, 149)
    state.report_drawn("A".repeat(150))
  }

  state.plan_drawn("A".repeat(150))
  run_out_down_to(edit state, 0)
  state.confirm(move_of("A holding 151"))
  expect state.recorded() == moves_of("A holding 151")
}

test "a move that reports displace again and again only counts once against the limit" {
  var state = state_with("AAA", "AAAA")
  state.report_drawn("AA")
  for _ in 0..200 {
    for feeders in [".A", "A"] { state.report_drawn(feeders) }
  }

  state.confirm(move_of("A holding 4"))
  expect state.recorded() == moves_of("A holding 4")
}

// ## A report that may show a move that kept its turn

test "a move that kept its turn isn't taken to be made if another reel has filled its slot" {
  var state = state_with("", "AA")
  state.report_drawn("A", spare: :holds("A"))
  if each(false, true) { state.plan_drawn("AAA") }
  state.plan_drawn(".AA")
  expect state.next_move() == move_of("A 1 2")
  state.report_drawn(".A")
  expect state.layout() == drawn(".A", spare: "A")
}

test "a reel that may have come from the spare slot or the holding area is taken to be fetched" {
  (first, second) = each(("AA", "AAA"), ("AAA", "AA"))
  var state = state_with("", first)
  state.report_drawn("A", spare: :holds("A"))
  state.plan_drawn(second)
  state.report_drawn("AA")
  expect state.layout() == drawn("AA", spare: "A")
}

test "a kept move whose reel has gone to another feeder doesn't explain a later arrival" {
  var state = state_with("A.A", "AA")
  for feeders in ["..A", "A"] { state.report_drawn(feeders) }
  state.report_drawn("A", spare: :holds("A"))
  state.report_drawn(".A")
  expect state.layout() == drawn(".A")
}

test "a displaced move empties an unseen spare slot, even if another reel of its part runs out" {
  var state = state_with("", "BAB")
  state.report_drawn("BA", spare: :holds("B"))
  for feeders in ["B", "..B"] { state.report_drawn(feeders) }
  expect state.layout() == drawn("..B")
}
