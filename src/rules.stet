// The spec's rules about a list of moves, for claims to use. They say what moves do without
// calling the code that plans or makes them.
import ./layout { Layout, Move, Place }

// A place has whatever was last put there, until that's taken away.
pub spec fn part_after(start: Layout, moves: [Move], place: Place) -> Text? {
  last = moves.last() else return start.part_in(place)
  if place == :holding or place == last.from { return none }
  if place == last.to { last.part } else { part_after(start, moves[..moves.size - 1], place) }
}

pub spec fn count_after(start: Layout, moves: [Move], part: Text) -> Int {
  last = moves.last() else return start.count(part)
  change = if last.part == part { Int(last.from == :holding) - Int(last.to == :holding) } else { 0 }
  count_after(start, moves[..moves.size - 1], part) + change
}

// Each move takes a reel from where one is at that step, and puts it where there's room.
pub spec fn are_possible(start: Layout, moves: [Move]) -> Bool {
  last = moves.last() else return true
  earlier = moves[..moves.size - 1]
  are_possible(start, earlier)
    and (last.from == :holding or part_after(start, earlier, last.from) == last.part)
    and part_after(start, earlier, last.to) is none
}

pub spec fn lead_to(start: Layout, moves: [Move], end: Layout) -> Bool {
  every place: Place { part_after(start, moves, place) == end.part_in(place) }
}

// The move takes no reel from its planned slot. It only takes a part off if the machine starts with
// too many, and only fetches one if it starts with too few. An unplanned part goes nowhere else.
pub spec fn is_called_for(start: Layout, plan: Layout, move: Move) -> Bool {
  plan.part_in(move.from) != move.part
    and (move.to != :holding or start.count(move.part) > plan.count(move.part))
    and (move.from != :holding or start.count(move.part) < plan.count(move.part))
    and (move.to == :holding or plan.count(move.part) > 0)
}

pub spec fn is_misplaced(layout: Layout, plan: Layout, part: Text, place: Place) -> Bool {
  layout.part_in(place) == part and plan.part_in(place) != part
}

pub spec fn has_misplaced(layout: Layout, plan: Layout, part: Text) -> Bool {
  any place: Place { is_misplaced(layout, plan, part, place) }
}

pub spec fn misplaced_places(layout: Layout, plan: Layout, part: Text) -> [Place] {
  claim every place: Place { result.has(place) == is_misplaced(layout, plan, part, place) }
  claim result.all_distinct(place => place)

  layout.places_of(part).filter(place => plan.part_in(place) != part)
}

// The reels that the machine lacks count as misplaced too.
pub spec fn misplaced_count(layout: Layout, plan: Layout, part: Text) -> Int {
  misplaced_places(layout, plan, part).size + max(plan.count(part) - layout.count(part), 0)
}

// This names a part once for each of its misplaced reels.
pub spec fn are_the_misplaced(start: Layout, plan: Layout, parts: [Text]) -> Bool {
  every part: Text { parts.count_of(part) == misplaced_count(start, plan, part) }
}

// `blocker` is in a slot that `part` needs.
pub spec fn blocks(start: Layout, plan: Layout, blocker: Text, part: Text) -> Bool {
  blocker != part and any slot: Place {
    start.part_in(slot) == blocker and plan.part_in(slot) == part
  }
}

// These parts can only trade places with each other. The machine lacks none of them, and each of
// their reels, but for any at `except`, is in a slot that's planned for one of them.
pub spec fn is_closed(layout: Layout, plan: Layout, parts: [Text], except: Place) -> Bool {
  (every part in parts { layout.count(part) >= plan.count(part) }) and every place: Place {
    if place != except and layout.part_in(place) is some(part) and parts.has(part) {
      plan.part_in(place) is some(needed) and parts.has(needed)
    }
  }
}

pub spec fn is_cut_off(layout: Layout, plan: Layout, part: Text, except: Place) -> Bool {
  any parts: List<Text> { parts.has(part) and is_closed(layout, plan, parts, except) }
}

// Each reel blocks the next, and the last blocks the first. No other move shares a part with them.
pub spec fn is_cycle(start: Layout, plan: Layout, parts: [Text]) -> Bool {
  parts.size >= 2
    and (every part in parts { parts.count_of(part) == misplaced_count(start, plan, part) })
    and (every i in 1..parts.size { blocks(start, plan, parts[i - 1], parts[i]) })
    and blocks(start, plan, parts[parts.size - 1], parts[0])
    and is_closed(start, plan, parts, :holding)
}

// These are cycles, and no two have a part in common.
pub spec fn are_cycles(start: Layout, plan: Layout, cycles: [List<Text>]) -> Bool {
  (every cycle in cycles { is_cycle(start, plan, cycle) }) and every j in 0..cycles.size {
    every i in 0..j {
      every part in cycles[i] { not cycles[j].has(part) }
    }
  }
}
