// Facts about groups of parts that can only trade places with each other, which is what a cycle is.
import ./layout { Layout, Move, Place }
import ./order
import ./rules { has_misplaced, is_closed, is_cut_off, is_misplaced }

spec fn places_with(layout: Layout, parts: [Text]) -> [Place] {
  claim every place: Place {
    result.has(place) == (layout.part_in(place) is some(part) and parts.has(part))
  }

  claim result.all_distinct(place => place)

  last = parts.last() else return []
  earlier = parts[..parts.size - 1]
  if earlier.has(last) { return places_with(layout, earlier) }
  places_with(layout, earlier) + layout.places_of(last)
}

// If none of the parts is lacking, they have at least as many reels over as any one of them has.
proof fn surplus_adds_up(now: Layout, plan: Layout, parts: [Text]) {
  require every part in parts { now.count(part) >= plan.count(part) }

  spec over = places_with(now, parts).size - places_with(plan, parts).size
  claim over >= 0 and every part in parts { now.count(part) - plan.count(part) <= over }

  if not parts.is_empty() { surplus_adds_up(now, plan, parts[..parts.size - 1]) }
}

// A closed group has no reel over, and its own reels fill every slot that's planned for it.
pub proof fn is_balanced(now: Layout, plan: Layout, parts: [Text]) {
  require is_closed(now, plan, parts, :holding)
  claim every part in parts { now.count(part) == plan.count(part) }
  claim is_closed(plan, now, parts, :holding)

  surplus_adds_up(now, plan, parts)
  pigeonhole(places_with(now, parts), place => place, places_with(plan, parts))
}

proof fn is_nearly_balanced(now: Layout, plan: Layout, parts: [Text], except: Place) {
  require is_closed(now, plan, parts, except)
  claim every part in parts { now.count(part) <= plan.count(part) + 1 }

  surplus_adds_up(now, plan, parts)
  pigeonhole(places_with(now, parts), place => place, places_with(plan, parts) + [except])
}

pub proof fn nothing_misplaced(now: Layout, plan: Layout, part: Text) {
  require not has_misplaced(now, plan, part), now.count(part) >= plan.count(part)
  claim now.count(part) == plan.count(part)
  claim every slot: Place {
    if plan.part_in(slot) == part { now.part_in(slot) == part }
  }

  is_balanced(now, plan, [part])
}

// Every planned slot is full, so there's no reel left over to be anywhere else.
pub spec fn is_shuffled(now: Layout, plan: Layout) -> Bool {
  (every part: Text { now.count(part) == plan.count(part) })
    and every place: Place { now.has_room(place) == plan.has_room(place) }
}

pub proof fn full_slots_hold_every_reel(now: Layout, plan: Layout) {
  require order.has_nothing_unneeded(now, plan), order.has_no_empty_slot(now, plan)
  claim is_shuffled(now, plan)

  is_balanced(plan, now, plan.all_parts() + now.all_parts())
}

pub proof fn shuffled_is_cut_off(now: Layout, plan: Layout, part: Text) {
  require is_shuffled(now, plan), has_misplaced(now, plan, part)
  claim is_cut_off(now, plan, part, :holding)

  prove is_closed(now, plan, plan.all_parts(), :holding) and plan.all_parts().has(part)
}

// The part has a reel over, or an empty slot.
pub spec fn is_loose(now: Layout, plan: Layout, part: Text) -> Bool {
  now.count(part) > plan.count(part)
    or any slot: Place { plan.part_in(slot) == part and now.has_room(slot) }
}

// Were a loose part cut off without either of two reels, it would be cut off with both.
proof fn one_of_two_is_free(now: Layout, plan: Layout, part: Text, a: Place, b: Place) {
  require is_loose(now, plan, part), a != b, now.part_in(a) == part, now.part_in(b) == part
  claim not (is_cut_off(now, plan, part, a) and is_cut_off(now, plan, part, b))

  prove every first: List<Text> {
    if first.has(part) and is_closed(now, plan, first, a) { not is_cut_off(now, plan, part, b) }
  } by {
    prove every second: List<Text> {
      not (second.has(part) and is_closed(now, plan, second, b))
    } by {
      if second.has(part) and is_closed(now, plan, second, b) {
        is_balanced(now, plan, first + second)
      }
    }
  }
}

// So a loose part that has a misplaced reel has one that may move.
pub proof fn some_reel_may_move(now: Layout, plan: Layout, part: Text, from: Place) {
  require is_loose(now, plan, part), is_misplaced(now, plan, part, from)
  claim any place: Place { order.may_move(now, plan, part, place) }

  if order.strands(now, plan, part, from) {
    prove every other: Place {
      if other != from and is_misplaced(now, plan, part, other) {
        order.may_move(now, plan, part, other)
      }
    } by {
      one_of_two_is_free(now, plan, part, from, other)
    }
  }
}

// If no feeder's reel may fill an empty slot, it's because none has one. So the machine has too
// few, or else the spare slot has it.
pub proof fn no_feeder_has_one(now: Layout, plan: Layout, part: Text, slot: Place) {
  require plan.part_in(slot) == part, now.has_room(slot), plan.has_room(:spare)
  require every place: Place {
    place == :spare or not order.may_move(now, plan, part, place)
  }

  claim every place: Place { place == :spare or not is_misplaced(now, plan, part, place) }
  claim now.count(part) < plan.count(part) or now.part_in(:spare) == part

  prove every place: Place { place == :spare or not is_misplaced(now, plan, part, place) } by {
    if place != :spare and is_misplaced(now, plan, part, place) {
      some_reel_may_move(now, plan, part, place)
    }
  }

  if now.count(part) >= plan.count(part) and now.part_in(:spare) != part {
    nothing_misplaced(now, plan, part)
  }
}

pub proof fn nothing_is_unneeded(now: Layout, plan: Layout) {
  require every place: Place { not order.may_come_off(now, plan, place) }
  claim order.has_nothing_unneeded(now, plan)

  prove every part: Text { now.count(part) <= plan.count(part) } by {
    if now.count(part) > plan.count(part) {
      if rules.misplaced_places(now, plan, part).first() is some(from) {
        some_reel_may_move(now, plan, part, from)
      } else {
        nothing_misplaced(now, plan, part)
      }
    }
  }
}

// Taking one surplus reel off never frees another to come off.
pub proof fn still_stays_on(before: Layout, after: Layout, plan: Layout, move: Move, from: Place) {
  require after.is_after(before, move), move.to == :holding, move.from != :holding
  require before.count(move.part) > plan.count(move.part)
  require not order.may_come_off(before, plan, from)
  claim not order.may_come_off(after, plan, from)

  part = after.part_in(from) else return
  if after.count(part) <= plan.count(part) or plan.part_in(from) == part { return }
  prove every parts: List<Text> {
    if parts.has(part) and is_closed(before, plan, parts, from) {
      part != move.part and is_cut_off(after, plan, part, from)
    }
  } by {
    is_nearly_balanced(before, plan, parts, from)
  }
}

// The move strands no reel. If it's a fetch, that's because no feeder has one to strand.
pub spec fn strands_nothing(now: Layout, plan: Layout, move: Move) -> Bool {
  if move.from != :holding { return not order.strands(now, plan, move.part, move.from) }
  every other: Place {
    other == :spare or not is_misplaced(now, plan, move.part, other)
  }
}

// A part that's cut off after a move is another part, and was cut off before it.
pub proof fn makes_no_cycle(before: Layout, after: Layout, plan: Layout, move: Move, part: Text) {
  require after.is_after(before, move), plan.has_room(:spare)
  require move.to == :spare
    or ((move.to == :holding or plan.part_in(move.to) == move.part)
      and strands_nothing(before, plan, move))
  require has_misplaced(after, plan, part), is_cut_off(after, plan, part, :holding)
  claim part != move.part and is_cut_off(before, plan, part, :holding)

  prove every parts: List<Text> {
    if parts.has(part) and is_closed(after, plan, parts, :holding) {
      part != move.part and is_cut_off(before, plan, part, :holding)
    }
  } by {
    if parts.has(move.part) { mover_is_finished(before, after, plan, move, parts) }
    others = parts.filter(other => other != move.part)
    if parts.has(move.part) { nothing_misplaced(after, plan, move.part) }
    prove is_closed(after, plan, others, :holding)
    prove others.has(part) and is_closed(before, plan, others, :holding)
  }
}

proof fn mover_is_finished(
  before: Layout,
  after: Layout,
  plan: Layout,
  move: Move,
  parts: List<Text>,
) {
  require after.is_after(before, move), plan.has_room(:spare)
  require move.to == :spare
    or ((move.to == :holding or plan.part_in(move.to) == move.part)
      and strands_nothing(before, plan, move))
  require parts.has(move.part), is_closed(after, plan, parts, :holding)
  claim not has_misplaced(after, plan, move.part)

  // The group was closed but for the reel that moved, so any other of its part would be stranded.
  prove move.from == :holding or is_closed(before, plan, parts, move.from)
}
