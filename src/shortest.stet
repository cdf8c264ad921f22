// Why no list of moves is shorter than one for each misplaced reel and one for each cycle.
import ./closed
import ./layout { Layout, Move, Place }
import ./rules {
  are_cycles, are_possible, are_the_misplaced, is_closed, is_cycle, is_misplaced, lead_to,
  misplaced_count, misplaced_places, part_after,
}

pub proof fn moves_needed(
  start: Layout,
  plan: Layout,
  misplaced: [Text],
  cycles: [List<Text>],
  moves: [Move],
) {
  require are_the_misplaced(start, plan, misplaced), are_cycles(start, plan, cycles)
  require are_possible(start, moves), lead_to(start, moves, plan)
  claim moves.size >= misplaced.size + cycles.size

  moved = moves.map(move => move.part)
  prove every part: Text { moved.count_of(part) == moves_of(moves, part).size }

  prove every part: Text { misplaced.count_of(part) <= moved.count_of(part) } by {
    each_reel_moves(start, plan, moves, part)
  }

  prove every cycle in cycles {
    any part in cycle { misplaced.count_of(part) < moved.count_of(part) }
  } by {
    cycle_costs_a_move(start, plan, cycle, moves)
  }

  adds_up(misplaced, cycles, moved)
}

spec fn moves_of(moves: [Move], part: Text) -> [Move] { moves.filter(move => move.part == part) }

// `moved` has each of `misplaced`, and one more from each cycle.
proof fn adds_up(misplaced: [Text], cycles: [List<Text>], moved: [Text]) {
  require every part: Text { misplaced.count_of(part) <= moved.count_of(part) }
  require every cycle in cycles {
    any part in cycle { misplaced.count_of(part) < moved.count_of(part) }
  }

  require every j in 0..cycles.size {
    every i in 0..j {
      every part in cycles[i] { not cycles[j].has(part) }
    }
  }

  claim misplaced.size + cycles.size <= moved.size
  decreases cycles.size

  fewer_of_each(misplaced, moved)
  cycle = cycles.last() else return
  at = cycle.find_where(part => misplaced.count_of(part) < moved.count_of(part)) else return
  earlier = cycles[..cycles.size - 1]
  extra = moved.find(cycle[at]) else return
  rest = moved.without(extra)
  prove every part: Text {
    rest.count_of(part) == moved.count_of(part) - Int(part == cycle[at])
  }

  adds_up(misplaced, earlier, rest)
}

proof fn fewer_of_each(few: [Text], many: [Text]) {
  require every part: Text { few.count_of(part) <= many.count_of(part) }
  claim few.size <= many.size
  decreases few.size

  last = few.last() else return
  at = many.find(last) else return
  fewer_of_each(few[..few.size - 1], many.without(at))
}

// What's in a place only changes by a move from it or to it.
proof fn changes_by_moves(start: Layout, moves: [Move], place: Place, part: Text) {
  require are_possible(start, moves)
  claim if start.part_in(place) == part and part_after(start, moves, place) != part {
    any move in moves { move.part == part and move.from == place }
  }

  claim if start.part_in(place) != part and part_after(start, moves, place) == part {
    any move in moves { move.part == part and move.to == place }
  }

  if not moves.is_empty() {
    changes_by_moves(start, moves[..moves.size - 1], place, part)
  }
}

// The slots that lack a part are its misplaced reels, plus those that the machine lacks, less any
// surplus.
proof fn slots_match_reels(start: Layout, plan: Layout, part: Text) {
  claim misplaced_places(plan, start, part).size - misplaced_places(start, plan, part).size
    == plan.count(part) - start.count(part)

  kept = start.places_of(part).filter(place => plan.part_in(place) == part)
  same = plan.places_of(part).filter(place => start.part_in(place) == part)
  pigeonhole(kept, place => place, same)
  pigeonhole(same, place => place, kept)
  prove kept.size + misplaced_places(start, plan, part).size == start.count(part)
  prove same.size + misplaced_places(plan, start, part).size == plan.count(part)
}

spec fn destinations(moves: [Move], part: Text) -> [Place] {
  claim result.size == moves_of(moves, part).size
  claim every move in moves { move.part != part or result.has(move.to) }

  moves_of(moves, part).map(move => move.to)
}

spec fn sources(moves: [Move], part: Text) -> [Place] {
  claim result.size == moves_of(moves, part).size
  claim every move in moves { move.part != part or result.has(move.from) }

  moves_of(moves, part).map(move => move.from)
}

// The move puts its reel anywhere but in a slot that lacked its part.
spec fn is_detour(start: Layout, plan: Layout, move: Move) -> Bool {
  not is_misplaced(plan, start, move.part, move.to)
}

// Each misplaced reel has to leave its place, and each slot that lacks the part has to get one.
proof fn each_reel_moves(start: Layout, plan: Layout, moves: [Move], part: Text) {
  require are_possible(start, moves), lead_to(start, moves, plan)
  claim misplaced_count(start, plan, part) <= moves_of(moves, part).size
  claim every move in moves {
    if move.part == part
        and is_detour(start, plan, move)
        and start.count(part) == plan.count(part) {
      misplaced_count(start, plan, part) < moves_of(moves, part).size
    }
  }

  prove every place in misplaced_places(start, plan, part) { sources(moves, part).has(place) } by {
    changes_by_moves(start, moves, place, part)
  }

  prove every slot in misplaced_places(plan, start, part) {
    destinations(moves, part).has(slot)
  } by {
    changes_by_moves(start, moves, slot, part)
  }

  pigeonhole(misplaced_places(start, plan, part), place => place, sources(moves, part))
  pigeonhole(misplaced_places(plan, start, part), place => place, destinations(moves, part))
  slots_match_reels(start, plan, part)
}

// Until one of a cycle's reels has moved, every slot that's planned for its parts is occupied.
proof fn first_move_is_a_detour(start: Layout, plan: Layout, cycle: [Text], moves: [Move]) {
  require is_closed(plan, start, cycle, :holding), are_possible(start, moves)
  claim (any move in moves { cycle.has(move.part) and is_detour(start, plan, move) })
    or every place: Place {
      if start.part_in(place) is some(part) and cycle.has(part) {
        part_after(start, moves, place) == part
      }
    }

  if not moves.is_empty() {
    first_move_is_a_detour(start, plan, cycle, moves[..moves.size - 1])
  }
}

proof fn cycle_costs_a_move(start: Layout, plan: Layout, cycle: [Text], moves: [Move]) {
  require is_cycle(start, plan, cycle), are_possible(start, moves), lead_to(start, moves, plan)
  claim any part in cycle {
    misplaced_count(start, plan, part) < moves_of(moves, part).size
  }

  closed.is_balanced(start, plan, cycle)
  first_move_is_a_detour(start, plan, cycle, moves)
  at = moves.find_where(move => cycle.has(move.part) and is_detour(start, plan, move)) else return
  each_reel_moves(start, plan, moves, moves[at].part)
}
