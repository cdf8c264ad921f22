// Plans the moves that turn one layout into another.
import ./layout { Layout, Move, Place }

pub data Changeover {
  moves: List<Move> = [],
  // The parts that aren't where the plan wants them, in the order that they get there.
  misplaced: List<Text> = [],
  // In a cycle, each part needs the slot of the one before it, and the first needs the last's.
  cycles: List<List<Text>> = [],
}

// Each choice depends only on where the parts are at that point. So planning again halfway through
// gives the rest of the same list, and the list never has to be stored.
pub fn between(start: Layout, plan: Layout) -> Changeover {
  require plan.part_in(:spare) is none

  var work = Work { layout: start }
  work.remove_unneeded(plan)
  work.fill_empty_slots(plan)
  work.rotate_cycles(plan)
  work.done
}

// The moves so far, and the layout that they leave.
type Work { layout: Layout, done: Changeover = Changeover {} }

fn Work.remove_unneeded(edit self, plan: Layout) {
  for part in @layout.loaded_parts() {
    if plan.place_of(part) == :holding { @settle(part, plan) }
  }
}

// Filling one slot may empty another. Once none is empty, only cycles are left.
fn Work.fill_empty_slots(edit self, plan: Layout) {
  needed = plan.loaded_parts()
  loop {
    part = needed.first_where(each => @layout.part_in(plan.place_of(each)) is none) else return
    @settle(part, plan)
  }
}

fn Work.rotate_cycles(edit self, plan: Layout) {
  for part in plan.loaded_parts() {
    if @layout.place_of(part) != plan.place_of(part) { @rotate(part, plan) }
  }
}

// `first` waits in the spare slot while the rest of its cycle moves up.
fn Work.rotate(edit self, first: Text, plan: Layout) {
  var cycle: List<Text> = [first], gap = @layout.place_of(first)
  @move(first, :spare)
  while gap != plan.place_of(first) {
    part = plan.part_in(gap) else panic("only planned slots have parts by now")
    gap = @layout.place_of(part)
    @settle(part, plan)
    cycle.push(part)
  }

  @settle(first, plan)
  @done.cycles.push(cycle)
}

// Moves a part to where the plan wants it.
fn Work.settle(edit self, part: Text, plan: Layout) {
  @move(part, plan.place_of(part))
  @done.misplaced.push(part)
}

fn Work.move(edit self, part: Text, to: Place) {
  move = Move { part, from: @layout.place_of(part), to }
  @layout.make(move)
  @done.moves.push(move)
}
