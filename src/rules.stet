// The spec's rules about a list of moves, for claims to use. They say what moves do without
// calling the code that plans or makes them.
import ./layout { Layout, Move, Place }

// A part is wherever it was last put.
pub spec fn place_after(start: Layout, moves: [Move], part: Text) -> Place {
  last = moves.last() else return start.place_of(part)
  if last.part == part { last.to } else { place_after(start, moves[..moves.size - 1], part) }
}

// Each move takes its part from where it is at that step, and puts it where there's room.
pub spec fn are_possible(start: Layout, moves: [Move]) -> Bool {
  last = moves.last() else return true
  earlier = moves[..moves.size - 1]
  are_possible(start, earlier)
    and place_after(start, earlier, last.part) == last.from
    and (last.to == :holding or every part: Text { place_after(start, earlier, part) != last.to })
}

pub proof fn first_is_allowed(start: Layout, moves: [Move]) {
  require are_possible(start, moves)
  claim if moves.first() is some(first) { start.allows(first) }

  if moves.size > 1 { first_is_allowed(start, moves[..moves.size - 1]) }
}

pub spec fn lead_to(start: Layout, moves: [Move], end: Layout) -> Bool {
  every part: Text { place_after(start, moves, part) == end.place_of(part) }
}

// This lists each part that isn't where the plan wants it, once.
pub spec fn are_the_misplaced(start: Layout, plan: Layout, parts: [Text]) -> Bool {
  parts.all_distinct(part => part) and every part: Text {
    parts.has(part) == (start.place_of(part) != plan.place_of(part))
  }
}

// `blocker` is in the slot that `part` needs.
pub spec fn blocks(start: Layout, plan: Layout, blocker: Text, part: Text) -> Bool {
  blocker != part
    and plan.place_of(part) != :holding
    and start.place_of(blocker) == plan.place_of(part)
}

// Each part blocks the next, and the last blocks the first.
pub spec fn is_cycle(start: Layout, plan: Layout, parts: [Text]) -> Bool {
  parts.size >= 2
    and parts.all_distinct(part => part)
    and (every i in 1..parts.size { blocks(start, plan, parts[i - 1], parts[i]) })
    and blocks(start, plan, parts[parts.size - 1], parts[0])
}

// These are cycles, and no two have a part in common.
pub spec fn are_cycles(start: Layout, plan: Layout, cycles: [List<Text>]) -> Bool {
  (every cycle in cycles { is_cycle(start, plan, cycle) }) and every j in 0..cycles.size {
    every i in 0..j {
      every part in cycles[i] { not cycles[j].has(part) }
    }
  }
}

// However it's done, reaching the plan takes a move for each misplaced part and one for each cycle.
pub proof fn moves_needed(
  start: Layout,
  plan: Layout,
  misplaced: [Text],
  cycles: [List<Text>],
  moves: [Move],
) {
  require are_the_misplaced(start, plan, misplaced), are_cycles(start, plan, cycles)
  require are_possible(start, moves), lead_to(start, moves, plan)
  claim moves.size >= misplaced.size + cycles.size

  progress_is_slow(start, plan, misplaced, cycles, moves)
  prove every cycle in cycles { is_broken(cycle, moves) } by {
    unmoved_part_stays(start, moves, cycle[0])
  }
}

spec fn is_broken(cycle: [Text], moves: [Move]) -> Bool {
  any move in moves { cycle.has(move.part) }
}

spec fn is_settled(start: Layout, plan: Layout, moves: [Move], part: Text) -> Bool {
  place_after(start, moves, part) == plan.place_of(part)
}

// A move can settle one part or break one cycle, but never both.
proof fn progress_is_slow(
  start: Layout,
  plan: Layout,
  misplaced: [Text],
  cycles: [List<Text>],
  moves: [Move],
) {
  require are_the_misplaced(start, plan, misplaced), are_cycles(start, plan, cycles)
  require are_possible(start, moves)
  claim misplaced.count(part => is_settled(start, plan, moves, part))
      + cycles.count(cycle => is_broken(cycle, moves))
    <= moves.size

  last = moves.last() else return
  earlier = moves[..moves.size - 1]
  progress_is_slow(start, plan, misplaced, cycles, earlier)

  if misplaced.find(last.part) is some(at) {
    count_differs_at(
      misplaced,
      at,
      part => is_settled(start, plan, moves, part),
      part => is_settled(start, plan, earlier, part),
    )
  } else {
    count_same(
      misplaced,
      part => is_settled(start, plan, moves, part),
      part => is_settled(start, plan, earlier, part),
    )
  }

  if cycles.find_where(cycle => cycle.has(last.part) and not is_broken(cycle, earlier))
      is some(at) {
    unbroken_cycle_blocks(start, plan, cycles[at], earlier, last.part)

    // The first of a cycle's parts to move can't go where it's needed.
    prove not is_settled(start, plan, moves, last.part)
    count_differs_at(
      cycles,
      at,
      cycle => is_broken(cycle, moves),
      cycle => is_broken(cycle, earlier),
    )
  }
}

// Until one of a cycle's parts has moved, the slot that each needs is occupied.
proof fn unbroken_cycle_blocks(
  start: Layout,
  plan: Layout,
  cycle: [Text],
  moves: [Move],
  part: Text,
) {
  require is_cycle(start, plan, cycle), not is_broken(cycle, moves), cycle.has(part)
  claim plan.place_of(part) != :holding
  claim any blocker: Text { place_after(start, moves, blocker) == plan.place_of(part) }

  at = cycle.find(part) else return
  unmoved_part_stays(start, moves, cycle[if at == 0 { cycle.size - 1 } else { at - 1 }])
}

proof fn unmoved_part_stays(start: Layout, moves: [Move], part: Text) {
  claim place_after(start, moves, part) == start.place_of(part)
    or any move in moves { move.part == part }
}
