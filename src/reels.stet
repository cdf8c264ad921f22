// Finds a part's misplaced reels, and says which of them can move at no extra cost.
import ./closed
import ./layout { Layout, Move, Place }
import ./order
import ./rules { is_closed, is_misplaced }

// A machine's reels, on their way to a plan.
pub type Reels {
  pub readonly layout: Layout,
  pub readonly plan: Layout,
  misplaced: Map<Text, List<Place>>,
}
  claim @plan.has_room(:spare)
  claim every part: Text, place: Place {
    listed(@misplaced, part).has(place)
      == (place != :spare and is_misplaced(@layout, @plan, part, place))
  }
  claim every _, feeders in @misplaced { is_ascending(feeders) }

spec fn listed(misplaced: Map<Text, List<Place>>, part: Text) -> [Place] {
  if misplaced.get(part) is some(feeders) { feeders } else { [] }
}

pub spec fn is_ascending(places: [Place]) -> Bool {
  every j in 0..places.size {
    every i in 0..j { places[i].is_before(places[j]) }
  }
}

pub fn Reels.new(layout: Layout, plan: Layout) -> Reels {
  proved require plan.has_room(:spare)
  claim identical(result.layout, layout) and identical(result.plan, plan)

  var misplaced = Map<Text, List<Place>>()
  loaded = layout.loaded_places()
  for at, place in loaded {
    invariant every part: Text, other: Place {
      listed(misplaced, part).has(other)
        == (loaded[..at].has(other) and other != :spare and is_misplaced(layout, plan, part, other))
    }

    invariant every _, feeders in misplaced { is_ascending(feeders) }

    if place != :spare and layout.part_in(place) is some(part) and plan.part_in(place) != part {
      prove every other in listed(misplaced, part) { other.is_before(place) }
      misplaced.get_or_insert(part, []).push(place)
    }
  }

  Reels { layout, plan, misplaced }
}

// The feeders that have a misplaced reel of this part, lowest first.
pub fn Reels.feeders_with(self, part: Text) -> [Place] {
  claim every place: Place {
    result.has(place) == (place != :spare and is_misplaced(@layout, @plan, part, place))
  }

  claim is_ascending(result)

  if @misplaced.get(part) is some(feeders) { feeders } else { [] }
}

// This is negative if the machine has too few.
pub fn Reels.surplus(self, part: Text) -> Int { @layout.count(part) - @plan.count(part) }

pub fn Reels.make(edit self, move: Move) {
  proved require @layout.allows(move),
    move.to is not :slot(_) or @plan.part_in(move.to) == move.part
  claim @layout.is_after(old @layout, move) and identical(@plan, old @plan)

  @layout.make(move)
  if edit @misplaced.get(move.part) is some(feeders) { feeders.retain(slot => slot != move.from) }
}

// This is none once the layout is the plan.
pub fn Reels.next_move(self) -> Move? {
  claim if result is some(move) {
    order.is_next(@layout, @plan, move) and @layout.allows(move)
  } else {
    every place: Place { @layout.part_in(place) == @plan.part_in(place) }
  }

  loaded = @layout.loaded_places()
  for at, from in loaded {
    invariant every passed in loaded[..at] { not order.may_come_off(@layout, @plan, passed) }

    if @move_off(from) is some(move) {
      prove every other in loaded {
        if other.is_before(from) { loaded[..at].has(other) }
      }

      return move
    }
  }

  proof closed.nothing_is_unneeded(@layout, @plan)
  slots = @plan.loaded_places()
  if slots.find_where(slot => @layout.has_room(slot)) is some(at) {
    prove every other in slots {
      if other.is_before(slots[at]) { slots[..at].has(other) }
    }

    return @move_to_fill(slots[at])
  }

  proof closed.full_slots_hold_every_reel(@layout, @plan)
  at = try slots.find_where(slot => @layout.part_in(slot) != @plan.part_in(slot))
  prove every other in slots {
    if other.is_before(slots[at]) { slots[..at].has(other) }
  }

  @move_to_park(slots[at])
}

// This is none unless the reel may come off now.
pub fn Reels.move_off(self, from: Place) -> Move? {
  claim (result is not none) == order.may_come_off(@layout, @plan, from)
  claim if result is some(move) {
    @layout.part_in(from) == move.part and move.from == from and move.to == :holding
  }

  part = try @layout.part_in(from)
  if @surplus(part) <= 0 or @plan.part_in(from) == part or @would_strand(part, from) { return none }
  Move { part, from, to: :holding }
}

// Moves the lowest misplaced reel of the part that `slot` needs to the spare slot.
pub fn Reels.move_to_park(self, slot: Place) -> Move {
  proved require closed.is_shuffled(@layout, @plan), order.is_lowest_wrong(@layout, @plan, slot)
  claim @plan.part_in(slot) == result.part and order.parks_first(@layout, @plan, result)

  part = @plan.part_in(slot) else panic("only planned slots have reels by now")
  proof if not rules.has_misplaced(@layout, @plan, part) {
    closed.nothing_misplaced(@layout, @plan, part)
  }

  Move { part, from: @feeders_with(part)[0], to: :spare }
}

pub fn Reels.move_to_fill(self, slot: Place) -> Move {
  proved require @layout.has_room(slot), not @plan.has_room(slot)
  claim result.to == slot and @plan.part_in(slot) == result.part
  claim @layout.allows(result) and order.is_source(@layout, @plan, result.part, result.from)

  part = @plan.part_in(slot) else panic("only planned slots are filled")
  feeders = @feeders_with(part)
  for at, from in feeders {
    invariant every passed in feeders[..at] { order.strands(@layout, @plan, part, passed) }

    if not @would_strand(part, from) {
      prove every other in feeders {
        if other.is_before(from) { feeders[..at].has(other) }
      }

      return Move { part, from, to: slot }
    }
  }

  proof closed.no_feeder_has_one(@layout, @plan, part, slot)
  Move { part, from: if @surplus(part) < 0 { :holding } else { :spare }, to: slot }
}

// Whether moving this reel would leave others of its part in a cycle, which costs an extra move.
// Each of those is in a slot that some part needs, whose own misplaced reels are in slots that
// other parts need, and so on. It's a cycle unless that comes to a loose end.
pub fn Reels.would_strand(self, part: Text, from: Place) -> Bool {
  claim result == order.strands(@layout, @plan, part, from)

  if @feeders_with(part).all(slot => slot == from) { return false }

  var reached = Set<Text>(), done: Size = 0
  reached.add(part)
  while done < reached.size {
    decreases @plan.all_parts().size + 1 - done
    invariant reached.has(part) and done <= reached.size
    invariant every other in reached { other == part or @plan.all_parts().has(other) }
    invariant @are_in_any_cycle(reached, part, from)
    invariant every i in 0..done { @stays_among(reached, reached.key_at(i), from) }

    proof pigeonhole(reached.keys(), other => other, @plan.all_parts() + [part])
    next = copy reached.key_at(done)
    if @surplus(next) < 0 or (from != :spare and @layout.part_in(:spare) == next) { return false }
    spec earlier = reached
    feeders = @feeders_with(next)
    for at, slot in feeders {
      invariant earlier.keys().is_prefix_of(reached.keys())
      invariant every other in earlier { reached.has(other) }
      invariant every other in reached { other == part or @plan.all_parts().has(other) }
      invariant @are_in_any_cycle(reached, part, from)
      invariant every seen in feeders[..at] {
        seen == from or (@plan.part_in(seen) is some(needed) and reached.has(needed))
      }

      if slot != from { reached.add(@plan.part_in(slot) else return false) }
    }

    prove @stays_among(reached, next, from)
    done += 1
  }

  prove reached.keys().has(part) and is_closed(@layout, @plan, reached.keys(), from)
  true
}

spec fn Reels.are_in_any_cycle(self, reached: Set<Text>, part: Text, from: Place) -> Bool {
  every parts: List<Text> {
    if parts.has(part) and is_closed(@layout, @plan, parts, from) {
      every other in reached { parts.has(other) }
    }
  }
}

spec fn Reels.stays_among(self, reached: Set<Text>, part: Text, from: Place) -> Bool {
  @layout.count(part) >= @plan.count(part) and every place: Place {
    if place != from and is_misplaced(@layout, @plan, part, place) {
      @plan.part_in(place) is some(needed) and reached.has(needed)
    }
  }
}
