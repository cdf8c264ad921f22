// Plans the moves that turn one layout into another.
import ./layout { Layout, Move, Place }
import ./order { are_in_order }
import ./reels { Reels }
import ./rules { are_cycles, are_possible, are_the_misplaced, is_called_for, lead_to }

pub data Changeover {
  moves: List<Move> = [],
  // A part for each reel that isn't where the plan wants it, in the order that they get there.
  misplaced: List<Text> = [],
  // In a cycle, each reel takes the slot of the one before it, and the first takes the last's.
  cycles: List<List<Text>> = [],
}

// Each choice depends only on where the reels are at that point. So planning again halfway through
// gives the rest of the same list, and the list never has to be stored.
pub fn between(start: Layout, plan: Layout) -> Changeover {
  require plan.part_in(:spare) is none

  claim are_possible(start, result.moves)
  claim lead_to(start, result.moves, plan)
  claim are_in_order(start, plan, result.moves)
  claim every move in result.moves { is_called_for(start, plan, move) }

  // No part is both taken off and fetched.
  claim every off in result.moves {
    every on in result.moves {
      not (off.part == on.part and off.to == :holding and on.from == :holding)
    }
  }

  claim are_the_misplaced(start, plan, result.misplaced) and are_cycles(start, plan, result.cycles)
  claim result.moves.size == result.misplaced.size + result.cycles.size

  // There's no shorter way, and no cycle is left out.
  claim every other: List<Move> {
    if are_possible(start, other) and lead_to(start, other, plan) {
      other.size >= result.moves.size
    }
  }

  claim every cycles: List<List<Text>> {
    if are_cycles(start, plan, cycles) { cycles.size <= result.cycles.size }
  }

  claim terminates
  claim never panics

  var work = Work { start, now: Reels(start, plan) }
  work.remove_unneeded()
  work.fill_empty_slots()
  work.rotate_cycles()
  work.done
}

// After any number of the moves, planning again gives just the ones that are left.
pub proof fn planning_again_gives_the_rest(start: Layout, plan: Layout, made: Int, now: Layout) {
  require plan.part_in(:spare) is none
  claim if between(start, plan) returns first and between(now, plan) returns again {
    if 0 <= made <= first.moves.size and lead_to(start, first.moves[..made], now) {
      again.moves == first.moves[made..]
    }
  }
}

pub proof fn equal_plans_give_the_same_moves(start: Layout, plan: Layout, same: Layout) {
  require plan.part_in(:spare) is none, plan == same
  claim if between(start, plan) returns first and between(start, same) returns again {
    again.moves == first.moves
  }
}

// The moves so far, and the reels as they leave them.
type Work { start: Layout, now: Reels, done: Changeover = Changeover {} }

// A reel that's passed over stays in its cycle's way, so one pass is enough.
fn Work.remove_unneeded(edit self) {
  for from in @now.layout.loaded_places() {
    if @now.layout.part_in(from) is some(part)
        and @now.surplus(part) > 0
        and @now.plan.part_in(from) != part
        and not @now.would_strand(part, from) {
      @settle(Move { part, from, to: :holding })
    }
  }
}

// Filling one slot may empty another. Once none is empty, only cycles are left.
fn Work.fill_empty_slots(edit self) {
  slots = @now.plan.loaded_places()
  while slots.find_where(slot => @now.layout.has_room(slot)) is some(at) {
    @settle(@now.move_to_fill(slots[at]))
  }
}

fn Work.rotate_cycles(edit self) {
  for slot in @now.plan.loaded_places() {
    if @now.plan.part_in(slot) is some(part) and @now.layout.part_in(slot) != part { @rotate(part) }
  }
}

// A reel of `first` waits in the spare slot while the rest of its cycle moves up.
fn Work.rotate(edit self, first: Text) {
  var cycle: List<Text> = [first], gap = @now.feeders_with(first)[0]
  @park(Move { part: first, from: gap, to: :spare })
  loop {
    move = @now.move_to_fill(gap)
    @settle(move)
    if move.from == :spare { break }
    cycle.push(move.part)
    gap = move.from
  }

  @done.cycles.push(cycle)
}

// Moves a reel to where the plan wants it.
fn Work.settle(edit self, move: Move) {
  @now.make(move)
  @done.moves.push(move)
  @done.misplaced.push(move.part)
}

fn Work.park(edit self, move: Move) {
  @now.make(move)
  @done.moves.push(move)
}
