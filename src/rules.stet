// The spec's rules about a list of moves, for claims to use. They say what moves do without
// calling the code that plans or makes them.
import ./layout { Layout, Move, Place }

// A part is wherever it was last put.
pub spec fn place_after(start: Layout, moves: [Move], part: Text) -> Place {
  last = moves.last() else return start.place_of(part)
  if last.part == part { last.to } else { place_after(start, moves[..moves.size - 1], part) }
}

// Each move takes its part from where it is at that step, and puts it where there's room.
pub spec fn are_possible(start: Layout, moves: [Move]) -> Bool {
  last = moves.last() else return true
  earlier = moves[..moves.size - 1]
  are_possible(start, earlier)
    and place_after(start, earlier, last.part) == last.from
    and (last.to == :holding or every part: Text { place_after(start, earlier, part) != last.to })
}

pub spec fn lead_to(start: Layout, moves: [Move], end: Layout) -> Bool {
  every part: Text { place_after(start, moves, part) == end.place_of(part) }
}
