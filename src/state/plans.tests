// A move that keeps its turn through a new plan.
import ../layout { drawn, move_of }

test "a move that a report caught halfway keeps its turn under a new plan, until another counts" {
  move = move_of("B 2 3")
  var state = state_with("AB", ".AB")
  state.report_drawn("A")
  state.plan_drawn("BA")

  var overtaken = copy state
  overtaken.confirm(move_of("A 1 2"))
  expect overtaken.confirm(move) fails :not_next

  state.confirm(move)
  expect state.layout() == drawn("A.B")
}

test "a move that kept its turn comes from wherever its part is, unless that's another feeder" {
  move = move_of("B 2 3")
  var state = state_with("AB", "A.B")
  state.plan_drawn("AB")
  state.report_drawn("A..B")
  expect state.confirm(move) fails :not_next

  state.report_drawn("A", spare: :holds("B"))
  state.confirm(move)
  expect state.recorded() == [Move { ..move, from: :spare }]
}

test "a move that kept its turn is about its own reel, wherever the part's others are" {
  move = move_of("A 2 3")
  var state = state_with("AA", "A.A")
  state.plan_drawn("AA")
  state.report_drawn("A..A")
  expect state.confirm(move) fails :not_next

  state.report_drawn("A")
  state.confirm(move)
  expect state.recorded() == [Move { ..move, from: :holding }]
}

test "a move that kept its turn is confirmed once, even if a report showed it first" {
  move = move_of("B 2 3")
  var state = state_with("AB", "A.B")
  state.plan_drawn("AB")
  state.report_drawn("A.B")
  state.confirm(move)

  state.report_drawn("AB")
  expect state.confirm(move) fails :not_next
}

test "another reel to take off the same slot refuses a move that kept its turn, unless that loses it" {
  move = move_of("X 3 holding")
  var state = state_with("ABX", "AB")
  state.plan_drawn("ABNX")
  state.report_drawn("ABY")
  expect state.confirm(move) fails :not_next

  state.report_drawn("ABY", spare: :holds("X"))
  expect state.next_move() == Move { ..move, part: "Y" }
  state.confirm(move)
  expect state.layout() == drawn("ABY")
}

test "a fetch that the new list starts with is recorded as listed, whatever the spare slot has" {
  fetch = move_of("A holding 1")
  var state = state_with("", "A")
  state.plan_drawn("")
  state.report_drawn("", spare: :holds("A"))
  state.plan_drawn("AA")
  state.confirm(fetch)
  expect state.layout() == drawn("A", spare: "A")
}

test "sending the same plan again doesn't refuse the move that's in the operator's hand" {
  var state = state_with("AB", ".AB")
  state.report_drawn("A")
  state.set_plan(Plan { job: each("job", "the job, renamed"), layout: AsText(drawn(".AB")) })
  state.confirm(move_of("B 2 3"))
  expect state.layout() == drawn("A.B")
}
