// The order that moves come in, for claims to use. Like the rules, it doesn't call the planner.
import ./layout { Layout, Move, Place }
import ./rules { is_closed, is_cut_off, is_misplaced, lead_to, part_after }

// Moving this reel would leave others of its part in a cycle, which costs an extra move.
pub spec fn strands(now: Layout, plan: Layout, part: Text, from: Place) -> Bool {
  (any other: Place { other != from and is_misplaced(now, plan, part, other) })
    and is_cut_off(now, plan, part, from)
}

pub spec fn may_move(now: Layout, plan: Layout, part: Text, from: Place) -> Bool {
  is_misplaced(now, plan, part, from) and not strands(now, plan, part, from)
}

pub spec fn may_come_off(now: Layout, plan: Layout, from: Place) -> Bool {
  now.part_in(from) is some(part)
    and now.count(part) > plan.count(part)
    and may_move(now, plan, part, from)
}

pub spec fn has_nothing_unneeded(now: Layout, plan: Layout) -> Bool {
  every part: Text { now.count(part) <= plan.count(part) }
}

pub spec fn has_no_empty_slot(now: Layout, plan: Layout) -> Bool {
  every slot: Place { plan.has_room(slot) or not now.has_room(slot) }
}

pub spec fn comes_off_first(now: Layout, plan: Layout, move: Move) -> Bool {
  move.to == :holding
    and now.part_in(move.from) == move.part
    and may_come_off(now, plan, move.from)
    and every other: Place {
      not (other.is_before(move.from) and may_come_off(now, plan, other))
    }
}

// The lowest feeder whose reel may move. If no feeder has one, it's the holding area while the
// machine has too few, and otherwise the spare slot.
pub spec fn is_source(now: Layout, plan: Layout, part: Text, from: Place) -> Bool {
  if from is :slot(_) {
    return may_move(now, plan, part, from) and every other: Place {
      not (other != :spare and other.is_before(from) and may_move(now, plan, part, other))
    }
  }

  (every other: Place { other == :spare or not is_misplaced(now, plan, part, other) })
    and (from == :holding) == (now.count(part) < plan.count(part))
}

pub spec fn is_lowest_empty(now: Layout, plan: Layout, slot: Place) -> Bool {
  not plan.has_room(slot) and now.has_room(slot) and every other: Place {
    not (other.is_before(slot) and not plan.has_room(other) and now.has_room(other))
  }
}

pub spec fn fills_first(now: Layout, plan: Layout, move: Move) -> Bool {
  is_lowest_empty(now, plan, move.to)
    and plan.part_in(move.to) == move.part
    and is_source(now, plan, move.part, move.from)
}

pub spec fn is_lowest_wrong(now: Layout, plan: Layout, slot: Place) -> Bool {
  now.part_in(slot) != plan.part_in(slot) and every other: Place {
    not other.is_before(slot) or now.part_in(other) == plan.part_in(other)
  }
}

pub spec fn parks_first(now: Layout, plan: Layout, move: Move) -> Bool {
  move.to == :spare
    and (any slot: Place {
      is_lowest_wrong(now, plan, slot) and plan.part_in(slot) == move.part
    })
    and is_misplaced(now, plan, move.part, move.from)
    and every other: Place {
      not (other.is_before(move.from) and is_misplaced(now, plan, move.part, other))
    }
}

// Unneeded reels come off first. Then empty slots are filled, and then cycles are turned.
pub spec fn is_next(now: Layout, plan: Layout, move: Move) -> Bool {
  opaque
  if not has_nothing_unneeded(now, plan) { return comes_off_first(now, plan, move) }
  if not has_no_empty_slot(now, plan) { return fills_first(now, plan, move) }
  parks_first(now, plan, move)
}

spec fn is_next_after(start: Layout, made: [Move], plan: Layout, move: Move) -> Bool {
  any now: Layout { lead_to(start, made, now) and is_next(now, plan, move) }
}

pub spec fn are_in_order(start: Layout, plan: Layout, moves: [Move]) -> Bool {
  last = moves.last() else return true
  earlier = moves[..moves.size - 1]
  are_in_order(start, plan, earlier) and is_next_after(start, earlier, plan, last)
}

// The order leaves no choice, so a list that starts partway through another is the rest of it.
// Equal plans may list their slots in different orders, which makes no difference.
pub proof fn order_fixes_the_rest(
  start: Layout,
  plan: Layout,
  moves: [Move],
  made: Int,
  now: Layout,
  same: Layout,
  rest: [Move],
) {
  require are_in_order(start, plan, moves), lead_to(start, moves, plan)
  require 0 <= made <= moves.size, lead_to(start, moves[..made], now)
  require plan == same, are_in_order(now, same, rest), lead_to(now, rest, same)
  claim rest == moves[made..]

  lists_keep_step(start, plan, moves, made, now, same, rest)
  done = made + rest.size
  if done < moves.size {
    each_is_next(start, plan, moves, done)
    none_is_next_at_the_end(start, moves[..done], plan, moves[done])
  }
}

// No move is first if the layout is already the plan.
pub spec fn is_first(start: Layout, plan: Layout, first: Move?) -> Bool {
  if first is some(move) { is_next(start, plan, move) } else { lead_to(start, [], plan) }
}

pub proof fn one_move_is_first(start: Layout, plan: Layout, a: Move?, same: Layout, b: Move?) {
  require plan == same, is_first(start, plan, a), is_first(start, same, b)
  claim a == b

  prove lead_to(start, [], start)

  if a is some(first) and b is some(again) {
    one_move_is_next(start, plan, first, start, same, again)
  } else if a is some(first) {
    none_is_next_at_the_end(start, [], plan, first)
  } else if b is some(again) {
    none_is_next_at_the_end(start, [], same, again)
  }
}

pub proof fn order_fixes_the_first(start: Layout, plan: Layout, moves: [Move], first: Move?) {
  require are_in_order(start, plan, moves), lead_to(start, moves, plan)
  require is_first(start, plan, first)
  claim moves.first() == first

  if first is some(move) {
    lists_keep_step(start, plan, moves, 0, start, plan, [move])
  } else {
    order_fixes_the_rest(start, plan, moves, 0, start, plan, [])
  }
}

proof fn lists_keep_step(
  start: Layout,
  plan: Layout,
  moves: [Move],
  made: Int,
  now: Layout,
  same: Layout,
  rest: [Move],
) {
  require are_in_order(start, plan, moves), lead_to(start, moves, plan)
  require 0 <= made <= moves.size, lead_to(start, moves[..made], now)
  require plan == same, are_in_order(now, same, rest)
  claim made + rest.size <= moves.size and rest == moves[made..made + rest.size]
  claim agree(start, moves[..made + rest.size], now, rest)

  last = rest.last() else return
  earlier = rest[..rest.size - 1]
  lists_keep_step(start, plan, moves, made, now, same, earlier)

  at = made + earlier.size
  if at == moves.size { none_is_next_at_the_end(now, earlier, same, last) }
  each_is_next(start, plan, moves, at)
  prove moves[at] == last by {
    prove every a: Layout {
      if lead_to(start, moves[..at], a) and is_next(a, plan, moves[at]) { moves[at] == last }
    } by {
      prove every b: Layout {
        if lead_to(now, earlier, b) and is_next(b, same, last) { moves[at] == last }
      } by {
        layout.same_reels_are_equal(a, b)
        one_move_is_next(a, plan, moves[at], b, same, last)
      }
    }
  }
}

// Both lists leave the same part in every place.
spec fn agree(a: Layout, made_a: [Move], b: Layout, made_b: [Move]) -> Bool {
  every place: Place { part_after(a, made_a, place) == part_after(b, made_b, place) }
}

proof fn each_is_next(start: Layout, plan: Layout, moves: [Move], at: Int) {
  require are_in_order(start, plan, moves), 0 <= at < moves.size
  claim is_next_after(start, moves[..at], plan, moves[at])

  if at < moves.size - 1 { each_is_next(start, plan, moves[..moves.size - 1], at) }
}

proof fn none_is_next_at_the_end(start: Layout, made: [Move], plan: Layout, move: Move) {
  require lead_to(start, made, plan)
  claim not is_next_after(start, made, plan, move)
}

spec fn are_alike(a: Layout, b: Layout) -> Bool {
  (every place: Place { a.part_in(place) == b.part_in(place) })
    and every part: Text { a.count(part) == b.count(part) }
}

proof fn alike_may_move(a: Layout, plan: Layout, b: Layout, same: Layout, part: Text, from: Place) {
  require are_alike(a, b), are_alike(plan, same)
  claim may_move(a, plan, part, from) == may_move(b, same, part, from)

  prove every parts: List<Text> {
    is_closed(a, plan, parts, from) == is_closed(b, same, parts, from)
  }
}

// Two places can't each be the lowest.
proof fn one_move_is_next(
  a: Layout,
  plan: Layout,
  next_a: Move,
  b: Layout,
  same: Layout,
  next_b: Move,
) {
  require a == b, plan == same, is_next(a, plan, next_a), is_next(b, same, next_b)
  claim next_a == next_b

  prove are_alike(a, b) and are_alike(plan, same)
  prove has_nothing_unneeded(a, plan) == has_nothing_unneeded(b, same)
  prove has_no_empty_slot(a, plan) == has_no_empty_slot(b, same)

  alike_may_move(a, plan, b, same, next_a.part, next_a.from)
  alike_may_move(a, plan, b, same, next_b.part, next_b.from)
  if not has_nothing_unneeded(a, plan) {
    prove comes_off_first(a, plan, next_a) and comes_off_first(b, same, next_b)
    prove may_come_off(b, same, next_a.from) and may_come_off(a, plan, next_b.from)
  } else if not has_no_empty_slot(a, plan) {
    prove fills_first(a, plan, next_a) and fills_first(b, same, next_b)
    prove next_a.to == next_b.to and next_a.part == next_b.part
  } else {
    prove parks_first(a, plan, next_a) and parks_first(b, same, next_b)
    prove next_a.part == next_b.part
  }
}
