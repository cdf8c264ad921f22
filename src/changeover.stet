// Plans the moves that turn one layout into another.
import ./closed { is_shuffled }
import ./layout { Layout, Move, Place }
import ./midway { is_on_the_way, is_turning }
import ./order { are_in_order, has_no_empty_slot, has_nothing_unneeded, is_next }
import ./reels { Reels }
import ./rules {
  are_cycles, are_possible, are_the_misplaced, blocks, has_misplaced, is_called_for, is_cut_off,
  is_cycle, is_misplaced, lead_to, misplaced_count, misplaced_places,
}
import ./shortest

pub data Changeover {
  moves: List<Move> = [],
  // A part for each reel that isn't where the plan wants it, in the order that they get there.
  misplaced: List<Text> = [],
  // In a cycle, each reel takes the slot of the one before it, and the first takes the last's.
  cycles: List<List<Text>> = [],
}

// Each choice depends only on where the reels are at that point. So planning again halfway through
// gives the rest of the same list, and the list never has to be stored.
pub fn between(start: Layout, plan: Layout) -> Changeover {
  require plan.part_in(:spare) is none

  claim are_possible(start, result.moves)
  claim lead_to(start, result.moves, plan)
  claim are_in_order(start, plan, result.moves)
  claim every move in result.moves { is_called_for(start, plan, move) }

  // No part is both taken off and fetched.
  claim every off in result.moves {
    every on in result.moves {
      not (off.part == on.part and off.to == :holding and on.from == :holding)
    }
  }

  claim are_the_misplaced(start, plan, result.misplaced) and are_cycles(start, plan, result.cycles)
  claim result.moves.size == result.misplaced.size + result.cycles.size

  // There's no shorter way, and no cycle is left out.
  claim every other: List<Move> {
    if are_possible(start, other) and lead_to(start, other, plan) {
      other.size >= result.moves.size
    }
  } by {
    shortest.moves_needed(start, plan, result.misplaced, result.cycles, other)
  }

  claim every cycles: List<List<Text>> {
    if are_cycles(start, plan, cycles) { cycles.size <= result.cycles.size }
  } by {
    shortest.moves_needed(start, plan, result.misplaced, cycles, result.moves)
  }

  claim terminates
  claim never panics

  var work = Work { start, now: Reels(start, plan) }
  work.remove_unneeded()
  work.fill_empty_slots()
  proof closed.full_slots_hold_every_reel(work.now.layout, plan)
  work.rotate_cycles()
  proof midway.ends_the_way(start, work.now.layout, plan, work.done.misplaced)
  work.done
}

// The list's first move, which is far quicker to find than the rest.
pub fn first_move(start: Layout, plan: Layout) -> Move? {
  require plan.part_in(:spare) is none
  claim result == between(start, plan).moves.first()
  claim order.is_first(start, plan, result)
  claim if result is some(move) { start.allows(move) and move.from != move.to }
  claim if result is some(move) and move.from == :holding { move.to is :slot(_) }
  claim terminates
  claim never panics

  first = Reels(start, plan).next_move()
  proof order.order_fixes_the_first(start, plan, between(start, plan).moves, first)
  first
}

// After any number of the moves, planning again gives just the ones that are left.
pub proof fn planning_again_gives_the_rest(start: Layout, plan: Layout, made: Int, now: Layout) {
  require plan.part_in(:spare) is none
  claim if between(start, plan) returns first and between(now, plan) returns again {
    if 0 <= made <= first.moves.size and lead_to(start, first.moves[..made], now) {
      again.moves == first.moves[made..]
    }
  }

  if between(start, plan) returns first and between(now, plan) returns again {
    if 0 <= made <= first.moves.size and lead_to(start, first.moves[..made], now) {
      order.order_fixes_the_rest(start, plan, first.moves, made, now, plan, again.moves)
    }
  }
}

pub proof fn equal_plans_give_the_same_first(start: Layout, plan: Layout, same: Layout) {
  require plan.part_in(:spare) is none, plan == same
  claim first_move(start, same) == first_move(start, plan)

  order.one_move_is_first(start, plan, first_move(start, plan), same, first_move(start, same))
}

// The moves so far, and the reels as they leave them.
type Work { start: Layout, now: Reels, done: Changeover = Changeover {} }
  claim are_possible(@start, @done.moves) and lead_to(@start, @done.moves, @now.layout)
  claim are_in_order(@start, @now.plan, @done.moves)
  claim every move in @done.moves { is_called_for(@start, @now.plan, move) }
  claim is_on_the_way(@start, @now.layout, @now.plan, @done.misplaced)
  claim are_cycles(@start, @now.plan, @done.cycles)
  claim every cycle in @done.cycles {
    every part in cycle { @done.misplaced.has(part) }
  }
  claim every method {
    identical(@start, old @start) and identical(@now.plan, old @now.plan)
  }

// How many of the moves so far are neither a reel's last move nor owed to a finished cycle.
spec fn Work.extra_moves(self) -> Int {
  @done.moves.size - @done.misplaced.size - @done.cycles.size
}

spec fn Work.unsettled(self, slots: [Place]) -> Int {
  slots.count(slot => @now.layout.part_in(slot) != @now.plan.part_in(slot))
}

// A reel that's passed over would strand others whatever else comes off, so one pass is enough.
fn Work.remove_unneeded(edit self) {
  claim has_nothing_unneeded(@now.layout, @now.plan)
  claim @extra_moves() == (old self).extra_moves()

  loaded = @now.layout.loaded_places()
  for at, from in loaded {
    invariant every place: Place { @now.layout.has_room(place) or loaded.has(place) }
    invariant every passed in loaded[..at] {
      not order.may_come_off(@now.layout, @now.plan, passed)
    }

    invariant @extra_moves() == (old self).extra_moves()

    if @now.move_off(from) is some(move) {
      spec before = @now.layout
      prove every other in loaded {
        if other.is_before(from) { loaded[..at].has(other) }
      }

      prove order.comes_off_first(before, @now.plan, move)
      prove is_next(before, @now.plan, move)
      @settle(move)
      prove every passed in loaded[..at] {
        not order.may_come_off(@now.layout, @now.plan, passed)
      } by {
        closed.still_stays_on(before, @now.layout, @now.plan, move, passed)
      }
    }
  }

  proof closed.nothing_is_unneeded(@now.layout, @now.plan)
}

// Filling one slot may empty another. Once none is empty, only cycles are left.
fn Work.fill_empty_slots(edit self) {
  proved require has_nothing_unneeded(@now.layout, @now.plan)
  claim has_nothing_unneeded(@now.layout, @now.plan) and has_no_empty_slot(@now.layout, @now.plan)
  claim @extra_moves() == (old self).extra_moves()

  slots = @now.plan.loaded_places()
  while slots.find_where(slot => @now.layout.has_room(slot)) is some(at) {
    decreases @unsettled(slots)

    prove every other in slots {
      if other.is_before(slots[at]) { slots[..at].has(other) }
    }

    _ = @fill(slots[at])
  }
}

fn Work.rotate_cycles(edit self) {
  proved require is_shuffled(@now.layout, @now.plan)
  claim every place: Place { @now.layout.part_in(place) == @now.plan.part_in(place) }
  claim is_shuffled(@now.layout, @now.plan) and @extra_moves() == (old self).extra_moves()

  slots = @now.plan.loaded_places()
  for at, slot in slots {
    invariant is_shuffled(@now.layout, @now.plan) and @extra_moves() == (old self).extra_moves()
    invariant every earlier in slots[..at] {
      @now.layout.part_in(earlier) == @now.plan.part_in(earlier)
    }

    if @now.layout.part_in(slot) != @now.plan.part_in(slot) {
      prove every other in slots {
        if other.is_before(slot) { slots[..at].has(other) }
      }

      @rotate(slot)
    }
  }
}

// A reel of the part that this slot needs waits in the spare slot while the rest of its cycle moves
// up.
fn Work.rotate(edit self, slot: Place) {
  proved require is_shuffled(@now.layout, @now.plan),
    order.is_lowest_wrong(@now.layout, @now.plan, slot)
  spec was = old self
  claim is_shuffled(@now.layout, @now.plan) and @now.layout.part_in(slot) == @now.plan.part_in(slot)
  claim every place: Place {
    @now.layout.part_in(place) == was.now.layout.part_in(place)
      or @now.layout.part_in(place) == @now.plan.part_in(place)
  }

  claim @extra_moves() == was.extra_moves()

  parked = @park(slot)
  spec first = parked.part
  var cycle: List<Text> = [parked.part], gap = parked.from
  spec slots = @now.plan.loaded_places()
  loop {
    decreases @unsettled(slots)
    invariant @extra_moves() == was.extra_moves() + 1 and @done.cycles == was.done.cycles
    invariant is_turning(was.now.layout, @now.layout, @now.plan, cycle, gap)
    invariant cycle.size >= 1 and cycle[0] == first
    invariant every part: Text {
      @done.misplaced.count_of(part) + Int(part == first)
        == was.done.misplaced.count_of(part) + cycle.count_of(part)
    }

    spec before = @now.layout
    proof midway.gap_is_next(was.now.layout, before, @now.plan, cycle, gap)
    move = @fill(gap)
    if move.from == :spare {
      proof midway.turn_ends(was.now.layout, before, @now.layout, @now.plan, cycle, move)
      break
    }

    proof midway.turn_goes_on(was.now.layout, before, @now.layout, @now.plan, cycle, move)
    cycle.push(move.part)
    gap = move.from
  }

  proof midway.makes_a_cycle(
    @start, was.now.layout, @now.layout, @now.plan, was.done.misplaced, @done.misplaced, cycle,
  )
  prove every part: Text {
    if was.done.misplaced.has(part) { @done.misplaced.has(part) }
  } by {
    count_of_positive(was.done.misplaced, part)
    count_of_positive(@done.misplaced, part)
  }

  @done.cycles.push(cycle)
}

fn Work.park(edit self, slot: Place) -> Move {
  proved require is_shuffled(@now.layout, @now.plan),
    order.is_lowest_wrong(@now.layout, @now.plan, slot)
  claim @now.plan.part_in(slot) == result.part
  claim is_turning(old @now.layout, @now.layout, @now.plan, [result.part], result.from)
  claim @extra_moves() == (old self).extra_moves() + 1
  claim @done.misplaced == old @done.misplaced and @done.cycles == old @done.cycles

  move = @now.move_to_park(slot)
  spec before = @now.layout
  proof midway.next_is_sound(before, @now.plan, move)
  @now.make(move)
  proof midway.stays_on_the_way(@start, before, @now.layout, @now.plan, @done.misplaced, move)
  @done.moves.push(move)
  move
}

fn Work.fill(edit self, slot: Place) -> Move {
  proved require has_nothing_unneeded(@now.layout, @now.plan)
  proved require order.is_lowest_empty(@now.layout, @now.plan, slot)
  claim @now.layout.is_after(old @now.layout, result)
    and order.fills_first(old @now.layout, @now.plan, result)
  claim result.to == slot and has_nothing_unneeded(@now.layout, @now.plan)
  claim @done.misplaced == old @done.misplaced + [result.part] and @done.cycles == old @done.cycles
  claim @extra_moves() == (old self).extra_moves()
  claim every slots: List<Place> {
    if slots.has(slot) { @unsettled(slots) < (old self).unsettled(slots) }
  }

  move = @now.move_to_fill(slot)
  @settle(move)
  move
}

// Moves a reel to where the plan wants it.
fn Work.settle(edit self, move: Move) {
  proved require is_next(@now.layout, @now.plan, move), @now.layout.allows(move), move.to != :spare
  claim @now.layout.is_after(old @now.layout, move)
  claim @done.misplaced == old @done.misplaced + [move.part] and @done.cycles == old @done.cycles
  claim @extra_moves() == (old self).extra_moves()

  spec before = @now.layout
  proof midway.next_is_sound(before, @now.plan, move)
  @now.make(move)
  proof midway.stays_on_the_way(@start, before, @now.layout, @now.plan, @done.misplaced, move)
  @done.moves.push(move)
  @done.misplaced.push(move.part)
}
