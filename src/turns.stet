// A move can only be recorded in its turn. The list's next move always has that. This module keeps
// the other moves that an operator may be making, which are said to be waiting.
import json { AsText }
import sql { Row }
import ./layout { Layout, Move, Place }

// A waiting move is under way, or else its turn was kept when a plan or a report changed which move
// is next. Recording any move ends every kept turn, but other moves stay under way.
pub type Turns {
  // A report caught these halfway, with the reel out of its slot.
  under_way: AsText<List<Move>> = AsText([]),
  // These were next or under way when the planned slots changed.
  kept_by_plans: AsText<List<Move>> = AsText([]),
  // These are the latest that reports took off the top of the list, oldest first.
  kept_by_reports: AsText<List<Move>> = AsText([]),
  // Where the reel of each of those moves is thought to be, since its part may have others.
  reel_places: AsText<Map<Move, Place>> = AsText(Map()),
}

pub Turns is Row {
  kept_by_plans as "held_over"
  kept_by_reports as "displaced"
}

pub fn Turns.new() -> Turns { Turns {} }

pub fn Turns.is_under_way(self, move: Move) -> Bool { @under_way.value.has(move) }
pub fn Turns.is_kept_by_a_plan(self, move: Move) -> Bool { @kept_by_plans.value.has(move) }
pub fn Turns.is_kept_by_a_report(self, move: Move) -> Bool { @kept_by_reports.value.has(move) }

pub fn Turns.is_kept(self, move: Move) -> Bool {
  @is_kept_by_a_plan(move) or @is_kept_by_a_report(move)
}

pub fn Turns.waiting(self) -> List<Move> {
  claim every move: Move { result.has(move) == (@is_under_way(move) or @is_kept(move)) }

  @under_way.value + @kept_by_plans.value + @kept_by_reports.value
}

pub fn Turns.moves_under_way(self) -> [Move] { @under_way.value }

// The parts whose moves to the holding area have kept their turns.
pub fn Turns.parts_to_come_off(self) -> Set<Text> {
  kept = @kept_by_plans.value + @kept_by_reports.value
  Set.of(kept.filter(move => move.to == :holding).map(move => move.part))
}

// Where a waiting move's reel is thought to be. A row from before that was saved has only one reel
// of each part.
pub fn Turns.reel_of(self, now: Layout, move: Move) -> Place {
  if now.part_in(move.from) == move.part { return move.from }
  @reel_places.value.get(move) else now.place_of(move.part)
}

pub fn is_in_another_feeder(reel: Place, move: Move) -> Bool {
  reel is :slot(_) and reel != move.from
}

// What to record for a waiting move, or none if it isn't waiting or can't be made now. It comes
// from wherever its reel is, which is the holding area if that's in the operator's hand.
pub fn Turns.as_made(self, now: Layout, move: Move) -> Move? {
  from = @reel_of(now, move)
  has_turn = (@is_under_way(move) and from == :holding)
    or (@is_kept(move) and not is_in_another_feeder(from, move))
  made = Move { ..move, from }
  if has_turn and from != move.to and now.allows(made) { made } else { none }
}

// ## How a move gains its turn and loses it

pub fn Turns.keep_through_plan(edit self, next: Move?) {
  var begun = copy @under_way.value
  if next is some(move) {
    begun.push(move)
    @reel_places.value[move] = move.from
  }

  @kept_by_plans.value += begun.filter(move => not @is_kept_by_a_plan(move))
  @under_way.value.clear()
}

// An operator's move only loses its turn if reports displace this many others while they make it.
pub const max_kept_by_reports = 100

// `find` says where the report leaves each waiting move's reel.
pub fn Turns.after_report(
  self,
  under_way: [Move],
  displaced: [Move],
  find: pure fn(Move) -> Place,
) -> Turns {
  require displaced.size <= max_kept_by_reports

  kept_by_reports = with_latest(@kept_by_reports.value, displaced)
  waiting = under_way + @kept_by_plans.value + kept_by_reports
  Turns {
    under_way: AsText(copy under_way),
    kept_by_plans: @kept_by_plans,
    kept_by_reports: AsText(kept_by_reports),
    reel_places: AsText(Map.of(waiting, move => (move, find(move)))),
  }
}

// The oldest make room for the latest.
fn with_latest(kept: [Move], latest: [Move]) -> List<Move> {
  require latest.size <= max_kept_by_reports
  claim result.size <= max_kept_by_reports
  claim every move in latest { result.has(move) }
  claim every move in result { latest.has(move) or kept.has(move) }
  claim result.size == max_kept_by_reports or every move in kept { result.has(move) }

  older = kept.filter(move => not latest.has(move))
  older.last_items(max_kept_by_reports - latest.size) + latest
}

// Reports can't pile turns up, and only end one to stay within their limit. It's never one that was
// kept through a plan.
pub spec fn Turns.is_within_limit_after(self, was: Turns) -> Bool {
  @kept_by_reports.value.size <= max_kept_by_reports
    and (@kept_by_reports.value.size == max_kept_by_reports
      or every move in was.kept_by_reports.value { @is_kept_by_a_report(move) })
    and @kept_by_plans.value == was.kept_by_plans.value
}

// `made` was recorded, and turned `before` into `after`.
pub fn Turns.note_move(edit self, made: Move, before: Layout, after: Layout, plan: Layout) {
  @reel_places.value = Map.of(@under_way.value, move => {
    (move, follow(move.part, @reel_of(before, move), [made], after, plan))
  })

  @kept_by_plans.value.clear()
  @kept_by_reports.value.clear()
}

// What a confirmation says was done. `reel` is the place on the machine that it names, so that's
// none for a scan, and for a move from the holding area.
pub data Done { part: Text, reel: Place?, to: Place }

pub fn Done.of(move: Move) -> Done {
  Done { part: move.part, reel: if move.from == :holding { none } else { move.from }, to: move.to }
}

fn Done.names(self, move: Move) -> Bool { move.part == @part and move.to == @to }

// The waiting moves that this confirmation is about have had their turn, even if it's a repeat.
pub fn Turns.end(edit self, now: Layout, done: Done) {
  @under_way.value.retain(move => not done.names(move))
  @kept_by_plans.value = @kept_by_plans.value.filter(move => not @is_about(now, done, move))
  @kept_by_reports.value = @kept_by_reports.value.filter(move => not @is_about(now, done, move))
}

// The holding area takes any number of a part's reels, so taking one off says nothing of another
// that's still on the machine.
pub fn Turns.is_about(self, now: Layout, done: Done, kept: Move) -> Bool {
  if not done.names(kept) { return false }
  if kept.to != :holding { return true }

  reel = @reel_of(now, kept)
  if reel == :holding { return true }
  if done.reel is some(named) { named == kept.from } else { is_in_another_feeder(reel, kept) }
}

pub spec fn Turns.waits_for(self, now: Layout, done: Done) -> Bool {
  (any move in @under_way.value { move.part == done.part and move.to == done.to })
    or any move: Move { @is_kept(move) and @is_about(now, done, move) }
}

// ## Following a reel

// Where a reel is once some moves have led to `now`. One in the holding area is only taken to have
// been fetched once the machine no longer has too few.
pub fn follow(part: Text, reel: Place, moves: [Move], now: Layout, plan: Layout) -> Place {
  claim result
    == if reel == :holding and now.count(part) < plan.count(part) {
      reel
    } else {
      place_after(part, reel, moves)
    }

  if reel == :holding and now.count(part) < plan.count(part) { return reel }
  var place = reel
  for move in moves {
    if move.from == place and move.part == part { place = move.to }
  }

  place
}

spec fn place_after(part: Text, reel: Place, moves: [Move]) -> Place {
  last = moves.last() else return reel
  place = place_after(part, reel, moves[..moves.size - 1])
  if last.part == part and last.from == place { last.to } else { place }
}
