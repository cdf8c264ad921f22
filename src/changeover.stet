// Plans the moves that turn one layout into another.
import ./layout { Layout, Move, Place }
import ./order { are_in_order, goes_first }
import ./rules { are_cycles, are_possible, are_the_misplaced, blocks, is_cycle, lead_to }

pub data Changeover {
  moves: List<Move> = [],
  // The parts that aren't where the plan wants them, in the order that they get there.
  misplaced: List<Text> = [],
  // In a cycle, each part needs the slot of the one before it, and the first needs the last's.
  cycles: List<List<Text>> = [],
}

// Each choice depends only on where the parts are at that point. So planning again halfway through
// gives the rest of the same list, and the list never has to be stored.
pub fn between(start: Layout, plan: Layout) -> Changeover {
  require plan.part_in(:spare) is none

  claim are_possible(start, result.moves)
  claim lead_to(start, result.moves, plan)
  claim are_in_order(start, plan, result.moves)
  claim every move in result.moves {
    if plan.place_of(move.part) == :holding { move.to == :holding }
  }

  claim are_the_misplaced(start, plan, result.misplaced) and are_cycles(start, plan, result.cycles)
  claim result.moves.size == result.misplaced.size + result.cycles.size

  // There's no shorter way, and no cycle is left out.
  claim every other: List<Move> {
    if are_possible(start, other) and lead_to(start, other, plan) {
      other.size >= result.moves.size
    }
  } by {
    rules.moves_needed(start, plan, result.misplaced, result.cycles, other)
  }

  claim every cycles: List<List<Text>> {
    if are_cycles(start, plan, cycles) { cycles.size <= result.cycles.size }
  } by {
    rules.moves_needed(start, plan, result.misplaced, cycles, result.moves)
  }

  claim terminates
  claim never panics

  var work = Work { start, plan, layout: start }
  work.remove_unneeded()
  work.fill_empty_slots()
  proof full_slots_hold_every_part(work.layout, plan)
  work.rotate_cycles()
  work.done
}

// After any number of the moves, planning again gives just the ones that are left.
pub proof fn planning_again_gives_the_rest(start: Layout, plan: Layout, made: Int, now: Layout) {
  require plan.part_in(:spare) is none
  claim if between(start, plan) returns first and between(now, plan) returns again {
    if 0 <= made <= first.moves.size and lead_to(start, first.moves[..made], now) {
      again.moves == first.moves[made..]
    }
  }

  if between(start, plan) returns first and between(now, plan) returns again {
    if 0 <= made <= first.moves.size and lead_to(start, first.moves[..made], now) {
      order.order_fixes_the_rest(start, plan, first.moves, made, now, again.moves)
    }
  }
}

pub proof fn equal_plans_give_the_same_moves(start: Layout, plan: Layout, same: Layout) {
  require plan.part_in(:spare) is none, plan == same
  claim if between(start, plan) returns first and between(start, same) returns again {
    again.moves == first.moves
  }

  if between(start, plan) returns first and between(start, same) returns again {
    order.equal_plan_has_same_order(start, plan, same, first.moves)
    order.order_fixes_the_rest(start, same, first.moves, 0, start, again.moves)
  }
}

// The moves so far, and the layout that they leave.
type Work { start: Layout, plan: Layout, layout: Layout, done: Changeover = Changeover {} }
  claim @plan.part_in(:spare) is none
  claim are_possible(@start, @done.moves) and lead_to(@start, @done.moves, @layout)
  claim are_in_order(@start, @plan, @done.moves)
  claim every move in @done.moves {
    if @plan.place_of(move.part) == :holding { move.to == :holding }
  }
  // A part is listed as misplaced once it has been moved to its planned place.
  claim @done.misplaced.all_distinct(part => part)
  claim every part: Text {
    @done.misplaced.has(part)
      == (@start.place_of(part) != @plan.place_of(part)
        and @layout.place_of(part) == @plan.place_of(part))
  }
  // Any other part is where it started, unless it's waiting in the spare slot.
  claim every part: Text {
    @done.misplaced.has(part)
      or @layout.place_of(part) == @start.place_of(part)
      or (@layout.place_of(part) == :spare and @start.place_of(part) != @plan.place_of(part))
  }
  claim are_cycles(@start, @plan, @done.cycles)
  claim every cycle in @done.cycles {
    every part in cycle { @done.misplaced.has(part) }
  }
  claim every method {
    identical(@start, old @start) and identical(@plan, old @plan)
  }

// How many of the moves so far are neither a part's last move nor owed to a finished cycle.
spec fn Work.extra_moves(self) -> Int {
  @done.moves.size - @done.misplaced.size - @done.cycles.size
}

spec fn Work.unsettled(self, parts: [Text]) -> Int {
  parts.count(part => @layout.place_of(part) != @plan.place_of(part))
}

spec fn has_nothing_unneeded(layout: Layout, plan: Layout) -> Bool {
  every part: Text {
    if plan.place_of(part) == :holding { layout.place_of(part) == :holding }
  }
}

spec fn has_no_empty_slot(layout: Layout, plan: Layout) -> Bool {
  every part: Text {
    if plan.place_of(part) != :holding { layout.part_in(plan.place_of(part)) is not none }
  }
}

spec fn is_full_except(layout: Layout, plan: Layout, gap: Place) -> Bool {
  every place: Place {
    place == gap or plan.has_room(place) or not layout.has_room(place)
  }
}

// The planned parts are in the planned slots, in some order, and no other part is loaded.
spec fn is_shuffled(layout: Layout, plan: Layout) -> Bool {
  has_nothing_unneeded(layout, plan) and every part: Text {
    if plan.place_of(part) != :holding { plan.part_in(layout.place_of(part)) is not none }
  }
}

// There are as many planned parts as planned slots, so none is left over to be anywhere else.
proof fn full_slots_hold_every_part(layout: Layout, plan: Layout) {
  require has_nothing_unneeded(layout, plan), has_no_empty_slot(layout, plan)
  claim is_shuffled(layout, plan)

  needed = plan.loaded_parts()
  pigeonhole(needed, part => layout.part_in(plan.place_of(part)) else part, needed)
}

proof fn spare_is_free(layout: Layout, plan: Layout) {
  require is_shuffled(layout, plan), plan.part_in(:spare) is none
  claim layout.part_in(:spare) is none

  if layout.part_in(:spare) is some(part) { prove layout.place_of(part) == :spare }
}

fn Work.remove_unneeded(edit self) {
  claim has_nothing_unneeded(@layout, @plan)
  claim @extra_moves() == (old self).extra_moves()

  loaded = @layout.loaded_parts()
  for at, part in loaded {
    invariant every other: Text {
      if @plan.place_of(other) == :holding {
        (@layout.place_of(other) != :holding) == loaded[at..].has(other)
      }
    }

    invariant every other in loaded[at..] {
      @layout.place_of(other) == (old @layout).place_of(other)
    }

    if @plan.place_of(part) == :holding { @settle(part) }
  }
}

// Filling one slot may empty another. Once none is empty, only cycles are left.
fn Work.fill_empty_slots(edit self) {
  proved require has_nothing_unneeded(@layout, @plan)
  claim has_nothing_unneeded(@layout, @plan) and has_no_empty_slot(@layout, @plan)
  claim @extra_moves() == (old self).extra_moves()

  needed = @plan.loaded_parts()
  slots = needed.map(part => @plan.place_of(part))  // so that each search looks up no names
  loop {
    decreases @unsettled(needed)
    invariant has_nothing_unneeded(@layout, @plan)
    invariant @extra_moves() == (old self).extra_moves()

    at = slots.find_where(slot => @layout.has_room(slot)) else return
    @settle(needed[at])
  }
}

fn Work.rotate_cycles(edit self) {
  proved require is_shuffled(@layout, @plan), has_no_empty_slot(@layout, @plan)
  claim every part: Text { @layout.place_of(part) == @plan.place_of(part) }
  claim @extra_moves() == (old self).extra_moves()

  needed = @plan.loaded_parts()
  for at, part in needed {
    invariant is_shuffled(@layout, @plan) and has_no_empty_slot(@layout, @plan)
    invariant every earlier in needed[..at] { @layout.place_of(earlier) == @plan.place_of(earlier) }

    if @layout.place_of(part) != @plan.place_of(part) { @rotate(part) }
  }
}

// `first` waits in the spare slot while the rest of its cycle moves up.
fn Work.rotate(edit self, first: Text) {
  proved require is_shuffled(@layout, @plan), @layout.place_of(first) != @plan.place_of(first)
  proved require has_no_empty_slot(@layout, @plan), goes_first(@layout, @plan, first)
  claim is_shuffled(@layout, @plan) and @layout.place_of(first) == @plan.place_of(first)
  claim has_no_empty_slot(@layout, @plan)
  claim every part: Text {
    @layout.place_of(part) == (old @layout).place_of(part)
      or @layout.place_of(part) == @plan.place_of(part)
  }

  claim @extra_moves() == (old self).extra_moves()

  var cycle: List<Text> = [first], gap = @layout.place_of(first)
  spec needed = @plan.loaded_parts()
  prove @layout.part_in(:spare) is none by { spare_is_free(@layout, @plan) }
  @park(first)
  prove @layout.part_in(gap) is none
  while gap != @plan.place_of(first) {
    decreases @unsettled(needed)
    invariant @layout.place_of(first) == :spare
    invariant has_nothing_unneeded(@layout, @plan) and is_full_except(@layout, @plan, gap)
    invariant every part: Text {
      part == first
        or @plan.place_of(part) == :holding
        or @plan.part_in(@layout.place_of(part)) is not none
    }

    invariant @extra_moves() == (old self).extra_moves() + 1 and @done.cycles == (old @done).cycles
    invariant cycle.size >= 1
      and cycle[0] == first
      and gap == @start.place_of(cycle[cycle.size - 1])
    invariant cycle.all_distinct(part => part)
    invariant every i in 1..cycle.size {
      blocks(@start, @plan, cycle[i - 1], cycle[i]) and @done.misplaced.has(cycle[i])
    }

    invariant every part in cycle { not (old @done).misplaced.has(part) }
    invariant @layout.part_in(gap) is none and @plan.part_in(gap) is not none
    invariant every part: Text {
      part == first
        or @layout.place_of(part) == (old @layout).place_of(part)
        or @layout.place_of(part) == @plan.place_of(part)
    }

    part = @plan.part_in(gap) else panic("only planned slots have parts by now")

    // The gap is where the last part started, so this one is the next in the cycle.
    prove blocks(@start, @plan, cycle[cycle.size - 1], part) and not cycle.has(part)
    gap = @layout.place_of(part)
    @settle(part)
    cycle.push(part)
  }

  @settle(first)
  prove has_no_empty_slot(@layout, @plan) by { prove is_full_except(@layout, @plan, :spare) }
  prove is_cycle(@start, @plan, cycle)
  @done.cycles.push(cycle)
}

// Moves a part to where the plan wants it.
fn Work.settle(edit self, part: Text) {
  proved require @layout.place_of(part) != @plan.place_of(part)
  proved require @layout.part_in(@plan.place_of(part)) is none
  proved require goes_first(@layout, @plan, part)
  claim @layout.place_of(part) == @plan.place_of(part)
  claim @layout.part_in((old @layout).place_of(part)) is none
  claim @extra_moves() == (old self).extra_moves()
  claim if is_full_except(old @layout, @plan, @plan.place_of(part)) {
    is_full_except(@layout, @plan, (old @layout).place_of(part))
  }

  claim every parts: List<Text> {
    if parts.has(part) { @unsettled(parts) < (old self).unsettled(parts) }
  }

  claim every other: Text {
    other == part or @layout.place_of(other) == (old @layout).place_of(other)
  }

  move = Move { part, from: @layout.place_of(part), to: @plan.place_of(part) }
  proof order.first_is_next(@start, @done.moves, @layout, @plan, move)
  @layout.make(move)
  @done.moves.push(move)
  @done.misplaced.push(part)
}

fn Work.park(edit self, part: Text) {
  proved require @plan.place_of(part) != :holding and @layout.part_in(:spare) is none
  proved require @layout.place_of(part) != @plan.place_of(part)
  proved require goes_first(@layout, @plan, part), not @layout.has_room(@plan.place_of(part))
  claim @layout.place_of(part) == :spare
  claim @layout.part_in((old @layout).place_of(part)) is none
  claim every other: Text {
    other == part or @layout.place_of(other) == (old @layout).place_of(other)
  }

  move = Move { part, from: @layout.place_of(part), to: :spare }
  proof order.first_is_next(@start, @done.moves, @layout, @plan, move)
  @layout.make(move)
  @done.moves.push(move)
}
