// What's true partway through the planner's list, and why each of its moves keeps it so.
import ./closed { is_shuffled }
import ./layout { Layout, Move, Place }
import ./order
import ./rules {
  blocks, has_misplaced, is_called_for, is_closed, is_cut_off, is_cycle, is_misplaced,
  misplaced_count, misplaced_places,
}

// `arrived` has a part for each reel that has been moved to its last place.
pub spec fn is_on_the_way(start: Layout, now: Layout, plan: Layout, arrived: [Text]) -> Bool {
  opaque
  are_counted(start, now, plan, arrived)
    and (every part: Text {
      is_between(start.count(part), now.count(part), plan.count(part))
    })
    and (every part: Text {
      arrived.has(part) or now.part_in(:spare) == part or is_untouched(start, now, part)
    })
    and has_no_new_cycle(now, plan, arrived)
}

spec fn are_counted(start: Layout, now: Layout, plan: Layout, arrived: [Text]) -> Bool {
  every part: Text {
    arrived.count_of(part) + misplaced_count(now, plan, part) == misplaced_count(start, plan, part)
  }
}

spec fn is_between(first: Int, middle: Int, last: Int) -> Bool {
  first <= middle <= last or first >= middle >= last
}

spec fn is_untouched(start: Layout, now: Layout, part: Text) -> Bool {
  now.count(part) == start.count(part) and every place: Place {
    (now.part_in(place) == part) == (start.part_in(place) == part)
  }
}

// Once one of a part's reels has arrived, the rest aren't in a cycle. So any cycle that's left is
// one that the machine started with, and that every list has to pay for.
spec fn has_no_new_cycle(now: Layout, plan: Layout, arrived: [Text]) -> Bool {
  every part in arrived {
    not (has_misplaced(now, plan, part) and is_cut_off(now, plan, part, :holding))
  }
}

pub proof fn ends_the_way(start: Layout, now: Layout, plan: Layout, arrived: [Text]) {
  require is_on_the_way(start, now, plan, arrived), is_shuffled(now, plan)
  require every place: Place { now.part_in(place) == plan.part_in(place) }
  claim rules.are_the_misplaced(start, plan, arrived)

  prove every part: Text { misplaced_count(now, plan, part) == 0 }
}

proof fn none_left(now: Layout, plan: Layout, part: Text) {
  require not has_misplaced(now, plan, part), now.count(part) >= plan.count(part)
  claim misplaced_count(now, plan, part) == 0
}

// The move parks a misplaced reel, or takes one to its last place without stranding another.
pub spec fn is_sound(now: Layout, plan: Layout, move: Move) -> Bool {
  (if move.from == :holding {
    now.count(move.part) < plan.count(move.part)
  } else {
    is_misplaced(now, plan, move.part, move.from)
  })
    and match move.to {
      :spare => move.from != :holding and plan.count(move.part) > 0
      :slot(_) => plan.part_in(move.to) == move.part and closed.strands_nothing(now, plan, move)
      :holding =>
        now.count(move.part) > plan.count(move.part) and closed.strands_nothing(now, plan, move)
    }
}

pub proof fn next_is_sound(now: Layout, plan: Layout, move: Move) {
  require order.is_next(now, plan, move), now.allows(move), plan.has_room(:spare)
  claim is_sound(now, plan, move)

  prove order.comes_off_first(now, plan, move)
    or order.fills_first(now, plan, move)
    or order.parks_first(now, plan, move)
}

pub proof fn stays_on_the_way(
  start: Layout,
  before: Layout,
  after: Layout,
  plan: Layout,
  arrived: [Text],
  move: Move,
) {
  require is_on_the_way(start, before, plan, arrived), plan.has_room(:spare)
  require is_sound(before, plan, move), after.is_after(before, move)

  spec now_arrived = if move.to == :spare { arrived } else { arrived + [move.part] }
  claim is_on_the_way(start, after, plan, now_arrived)
  claim is_called_for(start, plan, move)

  prove is_between(start.count(move.part), before.count(move.part), plan.count(move.part))
  prove plan.all_parts().has(move.part) or move.to == :holding
  prove are_counted(start, before, plan, arrived) and has_no_new_cycle(before, plan, arrived)
  prove every part: Text {
    now_arrived.count_of(part) + misplaced_count(after, plan, part)
      == misplaced_count(start, plan, part)
  } by {
    one_fewer_misplaced(before, after, plan, move, part)
  }

  prove every part: Text {
    now_arrived.has(part) or after.part_in(:spare) == part or is_untouched(start, after, part)
  } by {
    prove arrived.has(part) or before.part_in(:spare) == part or is_untouched(start, before, part)
    prove part == move.part or is_untouched(before, after, part)
  }

  prove every part in now_arrived {
    not (has_misplaced(after, plan, part) and is_cut_off(after, plan, part, :holding))
  } by {
    if has_misplaced(after, plan, part) and is_cut_off(after, plan, part, :holding) {
      closed.makes_no_cycle(before, after, plan, move, part)
      prove arrived.has(part) and has_misplaced(before, plan, part)
    }
  }
}

proof fn one_fewer_misplaced(before: Layout, after: Layout, plan: Layout, move: Move, part: Text) {
  require is_sound(before, plan, move), after.is_after(before, move), plan.has_room(:spare)
  claim misplaced_count(after, plan, part)
    == misplaced_count(before, plan, part) - Int(part == move.part and move.to != :spare)

  parked: [Place] = if part == move.part and move.to == :spare { [move.to] } else { [] }
  left: [Place] = if part == move.part and move.from != :holding { [move.from] } else { [] }
  same_size(
    misplaced_places(before, plan, part) + parked,
    misplaced_places(after, plan, part) + left,
  )
}

proof fn same_size(a: [Place], b: [Place]) {
  require a.all_distinct(place => place), b.all_distinct(place => place)
  require every place: Place { a.has(place) == b.has(place) }
  claim a.size == b.size

  pigeonhole(a, place => place, b)
  pigeonhole(b, place => place, a)
}

// ## Turning a cycle

// Once only cycles are left, none of their parts has moved yet.
proof fn cycles_are_untouched(
  start: Layout,
  now: Layout,
  plan: Layout,
  arrived: [Text],
  part: Text,
) {
  require is_on_the_way(start, now, plan, arrived), is_shuffled(now, plan), plan.has_room(:spare)
  require has_misplaced(now, plan, part)
  claim not arrived.has(part) and is_untouched(start, now, part)

  closed.shuffled_is_cut_off(now, plan, part)
}

// Each place that has changed since `was` had one of the cycle's parts, and now has another, as
// planned.
spec fn has_only_turned(
  was: Layout,
  now: Layout,
  plan: Layout,
  cycle: [Text],
  place: Place,
) -> Bool {
  now.part_in(place) == was.part_in(place)
    or (now.part_in(place) == plan.part_in(place)
      and was.part_in(place) is some(part)
      and cycle.has(part)
      and plan.part_in(place) is some(needed)
      and cycle.has(needed))
}

// The cycle's first reel is in the spare slot, and its last has just left the only empty slot.
pub spec fn is_turning(was: Layout, now: Layout, plan: Layout, cycle: [Text], gap: Place) -> Bool {
  opaque
  cycle.size >= 1
    and is_shuffled(was, plan)
    and plan.has_room(:spare)
    and now.part_in(:spare) == cycle[0]
    and now.has_room(gap)
    and is_misplaced(was, plan, cycle[cycle.size - 1], gap)
    and (every part: Text { now.count(part) == plan.count(part) })
    and (every i in 1..cycle.size { blocks(was, plan, cycle[i - 1], cycle[i]) })
    and every place: Place {
      place == gap or place == :spare or has_only_turned(was, now, plan, cycle, place)
    }
}

pub spec fn has_turned(was: Layout, now: Layout, plan: Layout, cycle: [Text]) -> Bool {
  opaque
  cycle.size >= 2
    and (every i in 1..cycle.size { blocks(was, plan, cycle[i - 1], cycle[i]) })
    and blocks(was, plan, cycle[cycle.size - 1], cycle[0])
    and every place: Place { has_only_turned(was, now, plan, cycle, place) }
}

pub proof fn gap_is_next(was: Layout, now: Layout, plan: Layout, cycle: [Text], gap: Place) {
  require is_turning(was, now, plan, cycle, gap)
  claim order.has_nothing_unneeded(now, plan) and order.is_lowest_empty(now, plan, gap)
}

pub proof fn turn_goes_on(
  was: Layout,
  before: Layout,
  after: Layout,
  plan: Layout,
  cycle: [Text],
  move: Move,
) {
  require is_turning(was, before, plan, cycle, move.to), order.fills_first(before, plan, move)
  require after.is_after(before, move), move.from != :spare
  claim is_turning(was, after, plan, cycle + [move.part], move.from)
}

pub proof fn turn_ends(
  was: Layout,
  before: Layout,
  after: Layout,
  plan: Layout,
  cycle: [Text],
  move: Move,
) {
  require is_turning(was, before, plan, cycle, move.to), order.fills_first(before, plan, move)
  require after.is_after(before, move), move.from == :spare
  claim move.part == cycle[0] and has_turned(was, after, plan, cycle) and is_shuffled(after, plan)

  prove is_shuffled(was, plan) and was.has_room(:spare)

  prove every place: Place { after.has_room(place) == plan.has_room(place) }
}

// A turn leaves only untouched cycles, so it has put every reel of its own parts right.
pub proof fn makes_a_cycle(
  start: Layout,
  was: Layout,
  now: Layout,
  plan: Layout,
  earlier: [Text],
  arrived: [Text],
  cycle: [Text],
) {
  require is_on_the_way(start, was, plan, earlier), is_on_the_way(start, now, plan, arrived)
  require is_shuffled(was, plan), is_shuffled(now, plan), plan.has_room(:spare)
  require has_turned(was, now, plan, cycle)
  require every part: Text {
    arrived.count_of(part) == earlier.count_of(part) + cycle.count_of(part)
  }

  claim is_cycle(start, plan, cycle)
  claim every part in cycle { arrived.has(part) and not earlier.has(part) }
  claim every place: Place {
    now.part_in(place) == plan.part_in(place)
      or (now.part_in(place) == was.part_in(place) and plan.part_in(place) != cycle[0])
  }

  prove every i in 0..cycle.size {
    blocks(was, plan, cycle[i], cycle[if i == cycle.size - 1 { 0 } else { i + 1 }])
  }

  prove every part in cycle { not earlier.has(part) and is_untouched(start, was, part) } by {
    cycles_are_untouched(start, was, plan, earlier, part)
  }

  // Its parts have moved, so none of them can be in a cycle that's left.
  prove every part in cycle { arrived.has(part) and not has_misplaced(now, plan, part) } by {
    count_of_positive(cycle, part)
    count_of_positive(arrived, part)
    if has_misplaced(now, plan, part) { cycles_are_untouched(start, now, plan, arrived, part) }
  }

  prove are_counted(start, now, plan, arrived)
  prove every part in cycle { cycle.count_of(part) == misplaced_count(start, plan, part) } by {
    none_left(now, plan, part)
  }

  prove every place: Place {
    if start.part_in(place) is some(part) and cycle.has(part) {
      plan.part_in(place) is some(needed) and cycle.has(needed)
    }
  }

  prove is_closed(start, plan, cycle, :holding)
  prove every i in 1..cycle.size { blocks(start, plan, cycle[i - 1], cycle[i]) } by {
    prove is_untouched(start, was, cycle[i - 1]) and blocks(was, plan, cycle[i - 1], cycle[i])
  }

  prove blocks(start, plan, cycle[cycle.size - 1], cycle[0])

  closed.nothing_misplaced(now, plan, cycle[0])
}
