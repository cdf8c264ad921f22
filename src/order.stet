// The order that moves come in, for claims to use. Like the rules, it doesn't call the planner.
import ./layout { Layout, Move, Place }
import ./rules { lead_to, place_after }

// When a part that's out of place gets to move. The lowest goes first.
pub spec fn turn(now: Place, planned: Place, has_room: Bool) -> (Int, Int) {
  if planned is :slot(needed) {
    return (if has_room { 2 } else { 3 }, needed)
  }

  if now is :slot(taken) { (1, taken) } else { (0, 0) }
}

spec fn has_room_after(start: Layout, made: [Move], place: Place) -> Bool {
  place == :holding or every part: Text { place_after(start, made, part) != place }
}

spec fn turn_after(start: Layout, made: [Move], plan: Layout, part: Text) -> (Int, Int) {
  planned = plan.place_of(part)
  turn(place_after(start, made, part), planned, has_room_after(start, made, planned))
}

// The part whose turn it is goes to its planned place, or to the spare slot if that's occupied.
pub spec fn is_next(start: Layout, made: [Move], plan: Layout, move: Move) -> Bool {
  opaque
  planned = plan.place_of(move.part)
  move.from == place_after(start, made, move.part)
    and move.from != planned
    and move.to == (if has_room_after(start, made, planned) { planned } else { :spare })
    and every other: Text {
      other == move.part
        or place_after(start, made, other) == plan.place_of(other)
        or turn_after(start, made, plan, move.part) < turn_after(start, made, plan, other)
    }
}

// Unneeded parts come out first. Then empty slots are filled, and then cycles are turned, each
// lowest first.
pub spec fn are_in_order(start: Layout, plan: Layout, moves: [Move]) -> Bool {
  last = moves.last() else return true
  earlier = moves[..moves.size - 1]
  are_in_order(start, plan, earlier) and is_next(start, earlier, plan, last)
}

spec fn turn_in(layout: Layout, plan: Layout, part: Text) -> (Int, Int) {
  turn(layout.place_of(part), plan.place_of(part), layout.has_room(plan.place_of(part)))
}

// No other part that's out of place has an earlier turn.
pub spec fn goes_first(layout: Layout, plan: Layout, part: Text) -> Bool {
  opaque
  every other: Text {
    other == part
      or layout.place_of(other) == plan.place_of(other)
      or turn_in(layout, plan, part) < turn_in(layout, plan, other)
  }
}

pub proof fn first_is_next(start: Layout, made: [Move], now: Layout, plan: Layout, move: Move) {
  require lead_to(start, made, now), goes_first(now, plan, move.part)
  require move.from == now.place_of(move.part), move.from != plan.place_of(move.part)
  require move.to
    == if now.has_room(plan.place_of(move.part)) { plan.place_of(move.part) } else { :spare }
  claim is_next(start, made, plan, move)

  prove every place: Place { has_room_after(start, made, place) == now.has_room(place) } by {
    if now.part_in(place) is some(part) { prove place_after(start, made, part) == place }
  }
}

// Equal plans may list their slots in different orders, which makes no difference.
pub proof fn equal_plan_has_same_order(start: Layout, plan: Layout, same: Layout, moves: [Move]) {
  require plan == same, are_in_order(start, plan, moves)
  claim are_in_order(start, same, moves)

  if not moves.is_empty() {
    equal_plan_has_same_order(start, plan, same, moves[..moves.size - 1])
  }
}

// The order leaves no choice, so a list that starts partway through another is the rest of it.
pub proof fn order_fixes_the_rest(
  start: Layout,
  plan: Layout,
  moves: [Move],
  made: Int,
  now: Layout,
  rest: [Move],
) {
  require are_in_order(start, plan, moves), lead_to(start, moves, plan)
  require 0 <= made <= moves.size, lead_to(start, moves[..made], now)
  require are_in_order(now, plan, rest), lead_to(now, rest, plan)
  claim rest == moves[made..]

  lists_keep_step(start, plan, moves, made, now, rest)
  done = made + rest.size
  if done < moves.size { each_is_next(start, plan, moves, done) }
}

proof fn lists_keep_step(
  start: Layout,
  plan: Layout,
  moves: [Move],
  made: Int,
  now: Layout,
  rest: [Move],
) {
  require are_in_order(start, plan, moves), lead_to(start, moves, plan)
  require 0 <= made <= moves.size, lead_to(start, moves[..made], now)
  require are_in_order(now, plan, rest)
  claim made + rest.size <= moves.size and rest == moves[made..made + rest.size]
  claim agree(start, moves[..made + rest.size], now, rest)

  last = rest.last() else return
  earlier = rest[..rest.size - 1]
  lists_keep_step(start, plan, moves, made, now, earlier)

  at = made + earlier.size
  each_is_next(start, plan, moves, at)
  one_move_is_next(start, moves[..at], moves[at], now, earlier, last, plan)
}

// Both lists leave every part in the same place.
spec fn agree(a: Layout, made_a: [Move], b: Layout, made_b: [Move]) -> Bool {
  every part: Text { place_after(a, made_a, part) == place_after(b, made_b, part) }
}

proof fn each_is_next(start: Layout, plan: Layout, moves: [Move], at: Int) {
  require are_in_order(start, plan, moves), 0 <= at < moves.size
  claim is_next(start, moves[..at], plan, moves[at])

  if at < moves.size - 1 { each_is_next(start, plan, moves[..moves.size - 1], at) }
}

// Two parts can't each have an earlier turn than the other.
proof fn one_move_is_next(
  a: Layout,
  made_a: [Move],
  next_a: Move,
  b: Layout,
  made_b: [Move],
  next_b: Move,
  plan: Layout,
) {
  require agree(a, made_a, b, made_b)
  require is_next(a, made_a, plan, next_a), is_next(b, made_b, plan, next_b)
  claim next_a == next_b
}
