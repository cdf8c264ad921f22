// The order that moves come in, for claims to use. Like the rules, it doesn't call the planner.
import ./layout { Layout, Move, Place }
import ./rules { is_closed, is_misplaced, lead_to }

// Moving this reel would leave others of its part in a cycle, which costs an extra move.
pub spec fn strands(now: Layout, plan: Layout, part: Text, from: Place) -> Bool {
  (any other: Place { other != from and is_misplaced(now, plan, part, other) })
    and any parts: List<Text> { parts.has(part) and is_closed(now, plan, parts, from) }
}

pub spec fn may_move(now: Layout, plan: Layout, part: Text, from: Place) -> Bool {
  is_misplaced(now, plan, part, from) and not strands(now, plan, part, from)
}

pub spec fn may_come_off(now: Layout, plan: Layout, from: Place) -> Bool {
  now.part_in(from) is some(part)
    and now.count(part) > plan.count(part)
    and may_move(now, plan, part, from)
}

pub spec fn has_nothing_unneeded(now: Layout, plan: Layout) -> Bool {
  every part: Text { now.count(part) <= plan.count(part) }
}

pub spec fn has_no_empty_slot(now: Layout, plan: Layout) -> Bool {
  every slot: Place { plan.has_room(slot) or not now.has_room(slot) }
}

pub spec fn comes_off_first(now: Layout, plan: Layout, move: Move) -> Bool {
  move.to == :holding
    and now.part_in(move.from) == move.part
    and may_come_off(now, plan, move.from)
    and every other: Place {
      not (other.is_before(move.from) and may_come_off(now, plan, other))
    }
}

// The lowest feeder whose reel may move. If no feeder has one, it's the holding area while the
// machine has too few, and otherwise the spare slot.
pub spec fn is_source(now: Layout, plan: Layout, part: Text, from: Place) -> Bool {
  if from is :slot(_) {
    return may_move(now, plan, part, from) and every other: Place {
      not (other != :spare and other.is_before(from) and may_move(now, plan, part, other))
    }
  }

  (every other: Place { other == :spare or not is_misplaced(now, plan, part, other) })
    and (from == :holding) == (now.count(part) < plan.count(part))
}

pub spec fn is_lowest_empty(now: Layout, plan: Layout, slot: Place) -> Bool {
  not plan.has_room(slot) and now.has_room(slot) and every other: Place {
    not (other.is_before(slot) and not plan.has_room(other) and now.has_room(other))
  }
}

pub spec fn fills_first(now: Layout, plan: Layout, move: Move) -> Bool {
  is_lowest_empty(now, plan, move.to)
    and plan.part_in(move.to) == move.part
    and is_source(now, plan, move.part, move.from)
}

pub spec fn is_lowest_wrong(now: Layout, plan: Layout, slot: Place) -> Bool {
  now.part_in(slot) != plan.part_in(slot) and every other: Place {
    not other.is_before(slot) or now.part_in(other) == plan.part_in(other)
  }
}

pub spec fn parks_first(now: Layout, plan: Layout, move: Move) -> Bool {
  move.to == :spare
    and (any slot: Place {
      is_lowest_wrong(now, plan, slot) and plan.part_in(slot) == move.part
    })
    and is_misplaced(now, plan, move.part, move.from)
    and every other: Place {
      not (other.is_before(move.from) and is_misplaced(now, plan, move.part, other))
    }
}

// Unneeded reels come off first. Then empty slots are filled, and then cycles are turned.
pub spec fn is_next(now: Layout, plan: Layout, move: Move) -> Bool {
  opaque
  if not has_nothing_unneeded(now, plan) { return comes_off_first(now, plan, move) }
  if not has_no_empty_slot(now, plan) { return fills_first(now, plan, move) }
  parks_first(now, plan, move)
}

pub spec fn are_in_order(start: Layout, plan: Layout, moves: [Move]) -> Bool {
  last = moves.last() else return true
  earlier = moves[..moves.size - 1]
  are_in_order(start, plan, earlier)
    and any now: Layout { lead_to(start, earlier, now) and is_next(now, plan, last) }
}
