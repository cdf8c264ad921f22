// How a report is read. It can get here ahead of any number of confirmations, so this works out
// what it says about how far the operator has got.
import ./changeover
import ./layout { Layout, Move, Place }
import ./rules { lead_to }
import ./turns { Turns, follow, is_in_another_feeder }

// What a machine says of the spare slot, which it may not be able to see.
pub type Spare = unseen | empty | holds(Text)

pub data Report { slots: Layout, spare: Spare } where slots.part_in(:spare) is none

pub spec fn Report.has_no_new_reel(self, before: Layout) -> Bool {
  (@spare is not :holds(_) or (@spare is :holds(part) and before.part_in(:spare) == part))
    and every place: Place {
      @slots.has_room(place) or @slots.part_in(place) == before.part_in(place)
    }
}

// ## Which moves a report shows

// A report is read as if the moves that it shows were made as listed.
pub type Progress {
  pub readonly before: Layout,
  pub readonly plan: Layout,
  pub readonly feeders: Layout,
  pub readonly shown: List<Move>,
  // The move after those, which may be under way.
  pub readonly next: Move?,
  // What the moves that are shown would leave.
  pub readonly expected: Layout,
}
  claim lead_to(@before, @shown, @expected)

// Reads a report against the list, after any waiting moves that have to be read first. There's no
// list until the machine has both a layout and a plan.
pub fn of(report: Report, take layout: Layout?, take planned: Layout?, turns: Turns) -> Progress {
  require planned?.part_in(:spare) is none
  claim identical(result.feeders, report.slots) and identical(result.before, layout else Layout())
  claim if layout is some(before) and planned is some(plan) {
    identical(result.plan, plan)
      and if arrivals(report, before, plan, turns) returns first
          and changeover.between(first.layout, plan) returns rest {
            result.is_reading_of(first.moves + rest.moves)
          }
  } else {
    result.is_reading_of([])
  }

  claim if layout is some(before)
      and planned is some(plan)
      and report.has_no_new_reel(before)
      and changeover.first_move(before, plan) is some(next)
      and next.from == :holding {
    result.shown.is_empty()
  }

  before = take layout else return Progress(Layout(), Layout(), report.slots, [])
  plan = take planned else return Progress(before, Layout(), report.slots, [])
  first = arrivals(report, before, plan, turns)
  moves = first.moves + changeover.between(first.layout, plan).moves
  Progress(before, plan, report.slots, moves)
}

fn Progress.new(
  take before: Layout,
  take plan: Layout,
  feeders: Layout,
  moves: [Move],
) -> Progress {
  claim identical(result.before, before) and identical(result.plan, plan)
  claim identical(result.feeders, feeders)
  claim result.is_reading_of(moves)

  var expected = before, shown = List<Move>()
  for at, move in moves {
    invariant shown == moves[..at] and lead_to(before, shown, expected)
    invariant every part: Text {
      expected.count(part) == rules.count_after(before, shown, part)
    }

    invariant every i in 0..at { is_shown(before, feeders, moves[..i], moves[i]) }

    if not is_past(expected, feeders, move) { break }
    expected.make(move)
    shown.push(move)
  }

  Progress { before, plan, feeders, next: moves.get(shown.size), shown, expected }
}

// The feeders show each of the first moves, and not the one after them.
pub spec fn Progress.is_reading_of(self, moves: [Move]) -> Bool {
  @shown.is_prefix_of(moves)
    and @next == moves.get(@shown.size)
    and (every at in 0..@shown.size { is_shown(@before, @feeders, moves[..at], moves[at]) })
    and not (@next is some(next) and is_shown(@before, @feeders, @shown, next))
}

// A move from the spare slot to the holding area leaves no trace, so it passes unless its reel
// turns up in a feeder.
fn is_past(until_then: Layout, feeders: Layout, move: Move) -> Bool {
  feeders.part_in(move.from) != move.part and match move.to {
    :spare => true
    :slot(_) => feeders.part_in(move.to) == move.part
    :holding => feeders.count(move.part) < until_then.count(move.part)
  }
}

spec fn is_shown(before: Layout, feeders: Layout, earlier: [Move], move: Move) -> Bool {
  feeders.part_in(move.from) != move.part
    and (move.to is not :slot(_) or feeders.part_in(move.to) == move.part)
    and (move.to != :holding
      or feeders.count(move.part) < rules.count_after(before, earlier, move.part))
}

// ## Waiting moves that have to be read before the list

data Arrivals { moves: List<Move>, layout: Layout }

// The waiting moves that the report shows, and the layout that they leave.
fn arrivals(report: Report, before: Layout, plan: Layout, turns: Turns) -> Arrivals {
  claim lead_to(before, result.moves, result.layout)
  claim if result.moves.first() is some(made) {
    before.allows(made)
  } else {
    identical(result.layout, before)
  }

  claim every made in result.moves {
    report.shows_arrival(made)
      and has_other_reels(before, plan, made)
      and any move in turns.waiting() { made == Move { ..move, from: turns.reel_of(before, move) } }
  }

  var layout = copy before, moves = List<Move>()
  for move in turns.waiting() {
    made = Move { ..move, from: turns.reel_of(before, move) }

    // This is only needed where the list would take another of the part's reels for this one.
    if not has_other_reels(before, plan, made) { continue }

    can_be_made = not is_in_another_feeder(made.from, move) and layout.allows(made)
    if not can_be_made or not report.shows_arrival(made) { continue }

    // A move that kept its turn may never have been started, and another reel may have taken its
    // slot. So something has to point to this reel.
    was_in_hand = turns.is_under_way(move) and made.from == :holding
    if was_in_hand
        or report.shows_source(layout, made)
        or (turns.is_kept_by_a_report(move) and report.implies_spare(layout, plan, made)) {
      layout.make(made)
      moves.push(made)
    }
  }

  Arrivals { moves, layout }
}

fn has_other_reels(loaded: Layout, plan: Layout, move: Move) -> Bool {
  loaded.count(move.part) > Int(move.from != :holding) or plan.count(move.part) > 1
}

fn Report.shows_arrival(self, move: Move) -> Bool {
  if move.to == :spare { @spare == :holds(move.part) } else { @slots.part_in(move.to) == move.part }
}

// The reel has left its place. One more reel in the feeders is put down to a fetch, since that
// leaves the spare slot full.
fn Report.shows_source(self, before: Layout, move: Move) -> Bool {
  in_feeders = before.count(move.part) - Int(before.part_in(:spare) == move.part)
  match move.from {
    :slot(_) => @slots.part_in(move.from) != move.part
    :spare => false
    :holding => move.to == :spare or @slots.count(move.part) > in_feeders
  }
}

// The feeders have no more of the part than before. But if the list would fill this slot from the
// spare slot too, that's where its reel came from, and another has run out.
fn Report.implies_spare(self, before: Layout, plan: Layout, move: Move) -> Bool {
  move.from == :spare
    and @slots.count(move.part) < before.count(move.part)
    and changeover.between(before, plan).moves.has(move)
}

// ## Where that leaves each reel

// Where the reel that was at `reel` before the report should be by now.
pub fn Progress.due_at(self, part: Text, reel: Place) -> Place {
  follow(part, reel, @shown, @expected, @plan)
}

// The reel is where it's due, or else the feeders have more of its part than the others account
// for.
pub spec fn Progress.is_in_a_feeder(self, part: Text, due: Place) -> Bool {
  others = @expected.count(part) - Int(@expected.part_in(:spare) == part) - Int(due is :slot(_))
  @feeders.part_in(due) == part
    or (@feeders.count(part) > others and any place: Place {
      @feeders.part_in(place) == part and @expected.part_in(place) != part
    })
}

fn Progress.feeder_with(self, part: Text, due: Place) -> Place? {
  claim (result is not none) == @is_in_a_feeder(part, due)
  claim if result is some(place) { @feeders.part_in(place) == part }

  if @feeders.part_in(due) == part { return due }
  others = @expected.count(part) - Int(@expected.part_in(:spare) == part) - Int(due is :slot(_))
  if @feeders.count(part) <= others { return none }
  @feeders.loaded_places().first_where(place => {
    @feeders.part_in(place) == part and @expected.part_in(place) != part
  })
}

// What a spare slot that the machine can't see is taken to hold. That's the reel that the moves
// leave there, or else the one that it had, but never one that's now in a feeder.
pub fn Progress.in_spare(self) -> Text? {
  claim result
    == if @expected.part_in(:spare) is some(part) and not @is_in_a_feeder(part, :spare) {
      some(part)
    } else if @before.part_in(:spare) is some(part)
        and not @is_in_a_feeder(part, @due_at(part, :spare)) {
          some(part)
        } else {
          none
        }

  if @expected.part_in(:spare) is some(part) and @feeder_with(part, :spare) is none { return part }
  part = try @before.part_in(:spare)
  if @feeder_with(part, @due_at(part, :spare)) is none { part } else { none }
}

// The report's feeders, with what the spare slot is known or taken to hold.
pub fn Report.layout(self, seen: Progress) -> Layout {
  in_spare: Text? = match @spare {
    :unseen => seen.in_spare()
    :empty => none
    :holds(part) => part
  }

  var layout = @slots
  if in_spare is some(part) { layout.make(Move { part, from: :holding, to: :spare }) }
  layout
}

// Feeders can't show that the spare slot was cleared, so its reel is still taken to be there. If
// another of its part then goes missing, it's no longer surplus, and the list drops this move.
pub fn Progress.dropped_move(self) -> Move? {
  claim every move: Move {
    (result == move)
      == (move.from == :spare
        and move.to == :holding
        and @shown.has(move)
        and @in_spare() == move.part
        and @feeders.count(move.part) < @plan.count(move.part))
  }

  move = Move { part: try @in_spare(), from: :spare, to: :holding }
  if @shown.has(move) and @feeders.count(move.part) < @plan.count(move.part) { move } else { none }
}

// The move takes a reel from one place on the machine to another, and that reel is in no feeder.
pub fn Progress.is_in_the_air(self, move: Move, reel: Place) -> Bool {
  claim result
    == (move.from != :holding
      and move.to != :holding
      and @feeders.part_in(move.from) != move.part
      and @feeders.part_in(move.to) != move.part
      and not @is_in_a_feeder(move.part, @due_at(move.part, reel)))

  move.from != :holding and move.to != :holding and @feeder_of(move, reel) is none
}

fn Progress.feeder_of(self, move: Move, reel: Place) -> Place? {
  if @feeders.part_in(move.from) == move.part { return move.from }
  if @feeders.part_in(move.to) == move.part { return move.to }
  @feeder_with(move.part, @due_at(move.part, reel))
}

// The listed moves whose reels have gone missing in their turn, and may be in the operator's hand.
pub fn Progress.under_way(self) -> List<Move> {
  claim every move: Move {
    result.has(move) == ((@shown.has(move) or @next == move) and @is_in_the_air(move, move.from))
  }

  var moves = @shown.filter(move => @is_in_the_air(move, move.from))
  if @next is some(next) and @is_in_the_air(next, next.from) { moves.push(next) }
  moves
}

// Where the move's reel is now, given what the spare slot is known or taken to hold.
pub fn Progress.find(self, move: Move, reel: Place, in_spare: Text?) -> Place {
  claim @feeders.part_in(result) == move.part
    or result == :holding
    or (result == :spare and in_spare == move.part)
  claim if @is_in_the_air(move, reel) { result is not :slot(_) }
  claim if @is_in_a_feeder(move.part, @due_at(move.part, reel)) {
    @feeders.part_in(result) == move.part
  }

  if @feeder_of(move, reel) is some(feeder) { return feeder }
  is_due = move.to == :spare or reel == :spare or @due_at(move.part, reel) == :spare
  is_new = @before.part_in(:spare) != move.part and @expected.part_in(:spare) != move.part
  if in_spare == move.part and (is_due or is_new) { :spare } else { :holding }
}

// If a report shows no move and no new reel, the reel of a fetch is still off the machine.
pub proof fn fetch_is_not_found(report: Report, seen: Progress, fetch: Move, in_spare: Text?) {
  require identical(seen.feeders, report.slots) and report.has_no_new_reel(seen.before)
  require seen.shown.is_empty() and fetch.from == :holding and fetch.to is :slot(_)
  require seen.before.allows(fetch)
    and (in_spare is none or in_spare == seen.before.part_in(:spare))
  claim seen.find(fetch, :holding, in_spare) == :holding

  prove every place: Place { seen.expected.part_in(place) == seen.before.part_in(place) }
}
