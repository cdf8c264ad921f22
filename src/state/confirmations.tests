// Full confirmations: when one is refused, and when it is a repeat.
import ../layout { move_of, moves_of }

test "nothing can be confirmed before there's a report" {
  var state = State {}
  expect state.confirm(move_of("A 1 holding")) fails :not_next
}

test "a machine that never reports can't pile up moves without end" {
  var state = state_with("A", ".A")
  move = move_of("A 1 2")
  for id in 0..max_unreported { state.confirmed[id] = Confirmed { move: AsText(move) } }
  expect state.confirm(move) fails :too_many_unreported

  state.report_drawn("A")
  state.confirm(move)
}

test "a confirmation to the holding area takes one reel off, however often it's sent" {
  var state = state_with("AAA", "A")
  expect state.confirm(move_of("A 3 holding")) fails :not_next
  for _ in 0..3 { state.confirm(move_of("A 2 holding")) }
  expect state.recorded() == moves_of("A 2 holding") and state.next_move() == move_of("A 3 holding")
}

test "a slip in where a reel came off is a repeat, but one in the next reel's name is refused" {
  var state = state_with("AB", "A")
  before = copy state
  state.confirm(move_of(each("B 1 holding", "B 3 holding", "B spare holding")))
  expect state.confirm(move_of("A 2 holding")) fails :not_next
  expect state == before
}

test "a move to a feeder is a repeat once that holds the part, whichever reel it names" {
  var state = state_with("AA", "..AA")
  first = move_of("A 1 3")
  expect state.confirm(Move { ..first, from: :slot(2) }) fails :not_next
  state.confirm(first)
  state.confirm(Move { ..first, from: :slot(2) })
  expect state.recorded() == [first]
}

test "a repeat for one reel doesn't end the turn of another that's to come off" {
  var state = state_with("AAA", "A")
  state.confirm(move_of("A 2 holding"))
  state.plan_drawn("A.A")
  state.confirm(move_of("A 2 holding"))
  state.confirm(move_of("A 3 holding"))
  expect state.recorded() == moves_of("A 2 holding, A 3 holding")
}

test "a confirmation from the holding area to itself ends the turns that a repeated scan would" {
  var state = state_with("AA", "A")
  state.plan_drawn("A.A")
  nowhere = move_of("A holding holding")
  state.confirm(nowhere)
  expect state.in_turn(move_of("A 2 holding")) == move_of("A 2 holding")

  for feeders in ["A.A", "..A"] { state.report_drawn(feeders) }
  state.confirm(nowhere)
  state.report_drawn(".A")
  expect state.confirm(move_of("A 2 holding")) fails :not_next
}
