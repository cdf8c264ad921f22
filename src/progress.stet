// What a report's feeders say about how far the operator has got, since a report can get here ahead
// of any number of confirmations.
import ./layout { Layout, Move }

// A move from the spare slot to the holding area leaves no trace, so it always passes.
fn is_past(feeders: Layout, move: Move) -> Bool {
  now = feeders.place_of(move.part)
  if move.to == :spare { now != move.from } else { now == move.to }
}

// The feeders show every move before this one.
spec fn is_reached(feeders: Layout, moves: [Move], at: Int) -> Bool {
  0 <= at < moves.size and every move in moves[..at] {
    match move.to {
      :spare => feeders.place_of(move.part) != move.from
      :slot(_) => feeders.part_in(move.to) == move.part
      :holding => feeders.place_of(move.part) == :holding
    }
  }
}

// The list has got as far as moving this part to the spare slot, and it's in no feeder.
pub spec fn is_parked(feeders: Layout, moves: [Move], part: Text) -> Bool {
  feeders.place_of(part) == :holding and any at in 0..moves.size {
    is_reached(feeders, moves, at) and moves[at].part == part and moves[at].to == :spare
  }
}

// The moves that the feeders show, and the one after them, which may be under way.
fn reached(feeders: Layout, moves: [Move]) -> [Move] {
  claim result.is_prefix_of(moves)
  claim every at in 0..moves.size { is_reached(feeders, moves, at) == (at < result.size) }

  next = moves.find_where(move => not is_past(feeders, move)) else return moves
  moves[..=next]
}

pub fn parked_part(feeders: Layout, moves: [Move]) -> Text? {
  claim if result is some(part) {
    is_parked(feeders, moves, part)
  } else {
    every part: Text { not is_parked(feeders, moves, part) }
  }

  reached(feeders, moves)
    .first_where(move => {
      move.to == :spare and feeders.place_of(move.part) == :holding
    })?.part
}

// The move takes its part from one place on the machine to another, and that part is in no feeder.
fn is_in_the_air(feeders: Layout, move: Move) -> Bool {
  move.from != :holding and move.to != :holding and feeders.place_of(move.part) == :holding
}

// The list has got as far as this move.
pub spec fn has_had_its_turn(feeders: Layout, moves: [Move], move: Move) -> Bool {
  any at in 0..moves.size { is_reached(feeders, moves, at) and moves[at] == move }
}

// The moves whose reels may be in the operator's hand. `earlier` has those that the last report
// found, which a list that's planned from that report no longer has.
pub fn under_way(feeders: Layout, moves: [Move], earlier: [Move]) -> List<Move> {
  claim every move: Move {
    result.has(move)
      == ((earlier.has(move) or has_had_its_turn(feeders, moves, move))
        and move.from != :holding
        and move.to != :holding
        and feeders.place_of(move.part) == :holding)
  }

  kept = earlier.filter(move => is_in_the_air(feeders, move))
  kept + reached(feeders, moves).filter(move => is_in_the_air(feeders, move) and not kept.has(move))
}
