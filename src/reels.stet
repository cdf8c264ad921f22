// Finds a part's misplaced reels, and says which of them can move at no extra cost.
import ./layout { Layout, Move, Place }

// A machine's reels, on their way to a plan.
pub type Reels {
  pub readonly layout: Layout,
  pub readonly plan: Layout,
  misplaced: Map<Text, List<Place>>,
}

pub fn Reels.new(layout: Layout, plan: Layout) -> Reels {
  var misplaced = Map<Text, List<Place>>()
  for place in layout.loaded_places() {
    if place != :spare and layout.part_in(place) is some(part) and plan.part_in(place) != part {
      misplaced.get_or_insert(part, []).push(place)
    }
  }

  Reels { layout, plan, misplaced }
}

// The feeders that have a misplaced reel of this part, lowest first.
pub fn Reels.feeders_with(self, part: Text) -> [Place] {
  if @misplaced.get(part) is some(feeders) { feeders } else { [] }
}

// This is negative if the machine has too few.
pub fn Reels.surplus(self, part: Text) -> Int { @layout.count(part) - @plan.count(part) }

pub fn Reels.make(edit self, move: Move) {
  @layout.make(move)
  if edit @misplaced.get(move.part) is some(feeders) { feeders.retain(slot => slot != move.from) }
}

pub fn Reels.move_to_fill(self, slot: Place) -> Move {
  part = @plan.part_in(slot) else panic("only planned slots are filled")
  from: Place = @feeders_with(part).first_where(feeder => not @would_strand(part, feeder))
    else if @surplus(part) < 0 { :holding } else { :spare }
  Move { part, from, to: slot }
}

// Whether moving this reel would leave others of its part in a cycle, which costs an extra move.
// Each of those is in a slot that some part needs, whose own misplaced reels are in slots that
// other parts need, and so on. It's a cycle unless that comes to a loose end.
pub fn Reels.would_strand(self, part: Text, from: Place) -> Bool {
  if @feeders_with(part).all(slot => slot == from) { return false }

  var reached = Set<Text>(), done: Size = 0
  reached.add(part)
  while done < reached.size {
    next = copy reached.key_at(done)
    if @surplus(next) < 0 or (from != :spare and @layout.part_in(:spare) == next) { return false }
    for slot in @feeders_with(next) {
      if slot != from { reached.add(@plan.part_in(slot) else return false) }
    }

    done += 1
  }

  true
}
