// All that's known about one machine, and each way in which that can change.
import json { AsText, Json }
import maps
import sql { Row }
import ./changeover { Changeover }
import ./gone { Activity, Gone }
import ./layout { Layout, Move, Place, same_reels_are_equal }
import ./order { are_in_order }
import ./progress { Progress, Report }
import ./rules { are_possible, lead_to }
import ./turns { Done, Turns }

pub data Machine is Row { name: Text }

pub data Plan { job: Text, layout: AsText<Layout> } where layout.value.part_in(:spare) is none
pub Plan is Row

// What's on the machine: its last report, changed by each move that's been confirmed since.
pub data Loading is Row {
  layout: AsText<Layout>,
  reported_at: Moment,
  turns: Turns,
  gone: Gone,
  // The machine has since sent a report that was refused, so anything may have changed.
  is_outdated: Bool,
}

pub data Confirmed is Row { move: AsText<Move> }

// What the machine was told when its latest report was refused. It may never have sent a good one.
pub data RefusedReport is Row { message: Text }

pub data State {
  machine: Machine = Machine { name: "" },
  plan: Plan? = none,
  loading: Loading? = none,
  refused: RefusedReport? = none,
  // The moves since the last report, oldest first.
  confirmed: Map<Int, Confirmed> = Map(),
}

pub spec fn State.confirmed_moves(self) -> [Move] { @confirmed.values().map(row => row.move.value) }

// The layout is `reported`, changed by just the confirmed moves. Each move says where its part was,
// so only one layout fits, and the report needn't be saved as well.
pub spec fn State.stems_from(self, reported: Layout) -> Bool {
  @loading is some(loading)
    and are_possible(reported, @confirmed_moves())
    and lead_to(reported, @confirmed_moves(), loading.layout.value)
}

// This is none until there's both a report and a plan.
pub fn State.changeover(self) -> Changeover? {
  claim if @loading is some(loading) and @plan is some(plan) {
    result is some(found)
      and are_possible(loading.layout.value, found.moves)
      and lead_to(loading.layout.value, found.moves, plan.layout.value)
      and are_in_order(loading.layout.value, plan.layout.value, found.moves)
  } else {
    result is none
  }

  claim if @loading is some(loading) and @plan is some(plan) {
    if changeover.between(loading.layout.value, plan.layout.value) returns found { result == found }
  }

  changeover.between((try @loading).layout.value, (try @plan).layout.value)
}

pub fn State.is_outdated(self) -> Bool { @loading is some(loading) and loading.is_outdated }

// Older builds set and clear only `is_outdated`, so that decides once there's been a good report.
pub fn State.report_error(self) -> Text? {
  claim if @loading is not none { (result is not none) == @is_outdated() }
  claim if result is not none { @status() == :needs_report }

  loading = @loading else return @refused?.message
  if loading.is_outdated { @refused?.message else "The report was refused." } else { none }
}

pub type Status = needs_report | needs_plan | needs_moves | ready
pub Status is Json

pub fn State.status(self) -> Status {
  claim (result == :ready)
    == (@confirmed.is_empty()
      and @loading is some(loading)
      and not loading.is_outdated
      and @plan is some(plan)
      and same_places(loading.layout.value, plan.layout.value))

  // No number of confirmations makes a machine ready. Its own report has to match the plan.
  claim every reported: Layout {
    if result == :ready and @stems_from(reported) {
      @plan is some(plan) and same_places(reported, plan.layout.value)
    }
  }

  claim (result == :needs_plan)
    == (@loading is some(loading) and not loading.is_outdated and @plan is none)
  claim (result == :needs_moves)
    == (@loading is some(loading)
      and not loading.is_outdated
      and @plan is some(plan)
      and not same_places(loading.layout.value, plan.layout.value))

  loading = @loading else return :needs_report
  if loading.is_outdated { return :needs_report }
  plan = @plan else return :needs_plan
  proof if same_places(loading.layout.value, plan.layout.value) {
    same_reels_are_equal(loading.layout.value, plan.layout.value)
  }

  if loading.layout.value != plan.layout.value { return :needs_moves }
  if @confirmed.is_empty() { :ready } else { :needs_report }
}

spec fn same_places(a: Layout, b: Layout) -> Bool {
  every place: Place { a.part_in(place) == b.part_in(place) }
}

pub fn State.set_plan(edit self, take plan: Plan) {
  claim identical(self, State { ..old self, plan, loading: @loading })
  claim identical(@loading?.layout, (old @loading)?.layout)
  claim @loading?.reported_at == (old @loading)?.reported_at
  claim @report_error() == (old self).report_error()
  claim @gone().has_same_take_offs((old self).gone())

  // A change of slots keeps the turns of the moves that an operator may be making, and no later
  // one.
  claim if (old @plan)?.layout.value == plan.layout.value {
    identical(@loading, old @loading)
  } else {
    every move: Move {
      not @turns().is_under_way(move) and @turns().is_kept(move) == (old self).may_be_making(move)
    }
  }

  // Even if a report had displaced one of the moves that it keeps, reports can't end that now.
  claim every move: Move {
    if (old @plan)?.layout.value != plan.layout.value
        and ((old self).next_move() == move or (old self).turns().is_under_way(move)) {
      @turns().is_kept_by_a_plan(move)
    }
  }

  // No plan costs a move its turn, or changes what's recorded for it, unless it's a fetch that the
  // new list starts with. That one is recorded as listed.
  claim every move: Move {
    if (old self).in_turn(move) is some(made) { @in_turn(move) == made or @fetches_next(move) }
  }

  proof if @loading is some(loading)
      and @plan is some(last)
      and last.layout.value == plan.layout.value {
    changeover.equal_plans_give_the_same_first(
      loading.layout.value, last.layout.value, plan.layout.value,
    )
  }

  if @plan?.layout.value != plan.layout.value {
    next = @next_move()
    if edit @loading is some(loading) {
      loading.turns.keep_through_plan(next)
      loading.gone.note_new_plan()
    }
  }

  @plan = plan
  prove if (old @plan)?.layout.value == @plan?.layout.value {
    @next_move() == (old self).next_move()
  }

  prove every move: Move {
    if (old self).next_move() == move { @in_turn(move) == move }
  }

  prove every move: Move {
    if (old self).in_waiting_turn(move) is some(made) and (old self).next_move() != move {
      @in_waiting_turn(move) == made
    }
  }
}

pub spec fn State.fetches_next(self, move: Move) -> Bool {
  move.from == :holding and @next_move() == move
}

fn State.loaded(self) -> Layout? { @loading?.layout.value }

fn State.planned(self) -> Layout? { @plan?.layout.value }

fn State.in_spare(self) -> Text? { @loading?.layout.value.part_in(:spare) }

pub fn State.turns(self) -> Turns { @loading?.turns else Turns() }

spec fn State.gone(self) -> Gone { @loading?.gone else Gone() }

pub spec fn State.may_be_making(self, move: Move) -> Bool {
  @next_move() == move or @turns().is_under_way(move) or @turns().is_kept(move)
}

fn State.count(self, part: Text) -> Int { @loading?.layout.value.count(part) else 0 }

pub fn State.has_taken_off(self, part: Text) -> Bool {
  @loading is some(loading) and loading.gone.has_taken_off(loading.layout.value, part)
}

spec fn State.count_before_take_offs(self, part: Text) -> Int {
  loading = @loading else return 0
  loading.gone.count_before_take_offs(loading.layout.value, part)
}

fn State.gone_after(self, reported: Layout) -> Gone {
  last = @loading else return Gone()
  plan = @plan else return last.gone.after_report(last.layout.value, reported, none)
  activity = Activity {
    plan: plan.layout.value,
    kept_to_come_off: last.turns.parts_to_come_off(),
    has_recorded: not @confirmed.is_empty(),
  }

  last.gone.after_report(last.layout.value, reported, activity)
}

// The next move, if the list for the reported layout starts with another, and that layout doesn't
// show this one made or begun.
fn State.move_displaced_by(self, reported: Layout) -> Move? {
  claim every move: Move {
    (result == move)
      == (@next_move() == move
        and @plan is some(plan)
        and changeover.first_move(reported, plan.layout.value) != move
        and (move.from == :holding or reported.part_in(move.from) == move.part)
        and reported.part_in(move.to) != move.part)
  }

  move = try @next_move()
  is_begun = move.from != :holding and reported.part_in(move.from) != move.part
  if is_begun or reported.part_in(move.to) == move.part { return none }
  if changeover.first_move(reported, (try @plan).layout.value) == move { none } else { move }
}

spec fn State.has_displaced(self, was: State, move: Move) -> Bool {
  was.next_move() == move
    and @next_move() != move
    and @loading is some(loading)
    and (move.from == :holding or loading.layout.value.part_in(move.from) == move.part)
    and loading.layout.value.part_in(move.to) != move.part
}

// A report replaces whatever was believed before.
pub fn State.report(edit self, report: Report, now: Moment) {
  spec was = old self
  claim @loading is some(loading) and every slot: Int {
    loading.layout.value.part_in(:slot(slot)) == report.slots.part_in(:slot(slot))
  }

  claim if report.spare is :holds(part) { @in_spare() == part }
  claim if report.spare is :empty { @in_spare() is none }

  claim if report.spare is :unseen
      and progress.of(report, was.loaded(), was.planned(), was.turns()) returns seen {
    @in_spare() == seen.in_spare()
  }

  // A move is under way once its reel goes missing in its turn, and not once that's in a feeder.
  claim if progress.of(report, was.loaded(), was.planned(), was.turns()) returns seen {
    every move: Move {
      @turns().is_under_way(move)
        == (((old self).turns().is_under_way(move)
            and seen.is_in_the_air(move, (old self).reel_of(move)))
          or ((seen.shown.has(move) or seen.next == move) and seen.is_in_the_air(move, move.from)))
    }
  }

  // A move gains a turn if it was next and the report neither leaves it so nor shows it made or
  // begun, or if an unseen spare slot hides it. No other move does.
  claim if progress.of(report, was.loaded(), was.planned(), was.turns()) returns seen {
    every move: Move {
      if @has_displaced(old self, move)
          or (report.spare is :unseen and seen.dropped_move() == move) {
        @turns().is_kept_by_a_report(move)
      } else if @turns().is_kept_by_a_report(move) {
        (old self).turns().is_kept_by_a_report(move)
      }
    }
  }

  claim @turns().is_within_limit_after((old self).turns())

  // If the next move can still be made, it can still be confirmed, whatever else has run out. A
  // fetch needs no more than that, unless a reel has turned up, which may be its own.
  claim if (old self).next_move() is some(move)
      and @loading is some(loading)
      and loading.layout.value.allows(move)
      and (move.from != :holding or report.has_no_new_reel(was.loaded() else Layout())) {
    @in_turn(move) == move
  }

  // The reel of each of those moves is taken to be where the layout has one, or else off the
  // machine.
  claim @loading is some(loading) and every move in @turns().waiting() {
    @reel_of(move) == :holding or loading.layout.value.part_in(@reel_of(move)) == move.part
  }

  // While a part has too many reels, no report hides that one of them has come off.
  claim every part: Text {
    if @plan is some(plan)
        and plan.layout.value.count(part) < @count(part) < (old self).count_before_take_offs(part) {
      @has_taken_off(part)
    }
  }

  // The scan of a reel that the report finds gone is a repeat. One of a part that's had no reel
  // come off is no more a repeat than it was.
  claim every part: Text {
    if @count(part) < (old self).count(part) {
      @shows_gone(part)
    } else if @shows_gone(part) {
      (old self).shows_gone(part)
    }
  }

  claim @report_error() is none
  claim @confirmed.is_empty() and identical(@plan, old @plan)
  claim @loading is some(loading)
    and loading.reported_at == now
    and not loading.is_outdated
    and @stems_from(loading.layout.value)

  turns = @turns()
  seen = progress.of(report, @loaded(), @planned(), turns)
  in_spare: Text? = match report.spare {
    :unseen => seen.in_spare()
    :empty => none
    :holds(part) => part
  }

  var layout = report.slots
  if in_spare is some(part) { layout.make(Move { part, from: :holding, to: :spare }) }

  begun = seen.under_way()
  earlier = turns.moves_under_way().filter(move => seen.is_in_the_air(move, @reel_of(move)))
  under_way = earlier + begun.filter(move => not earlier.has(move))
  was_next = @move_displaced_by(layout)

  // A report with no new reel shows no move made, so the reel of a fetch is still off the machine.
  proof if was_next is some(move)
      and move.from == :holding
      and report.has_no_new_reel(seen.before) {
    prove @next_move() == move and seen.before.allows(move) and report.slots.has_room(move.to)
    prove seen.shown.is_empty()
    prove every place: Place { seen.expected.part_in(place) == seen.before.part_in(place) }
    prove seen.due_at(move.part, :holding) == :holding
    prove not seen.is_in_a_feeder(move.part, :holding)
    prove seen.find(move, :holding, in_spare) == :holding
  }

  var latest = List<Move>()
  if report.spare is :unseen and seen.dropped_move() is some(move) { latest.push(move) }
  if was_next is some(move) { latest.push_unique(move) }
  new_turns = turns.after_report(under_way, latest, move => {
    reel = if begun.has(move) or was_next == move { move.from } else { @reel_of(move) }
    seen.find(move, reel, in_spare)
  })

  gone = @gone_after(layout)
  @loading = Loading {
    layout: AsText(layout),
    reported_at: now,
    turns: new_turns,
    gone,
    is_outdated: false,
  }

  @refused = none
  @confirmed.clear()

  // The move that was next keeps its turn, with its reel where it was.
  prove if (old self).next_move() is some(move)
      and @loading is some(loading)
      and loading.layout.value.allows(move)
      and @next_move() != move {
    was_next == move
  }

  prove if was_next is some(move) { @turns().is_kept(move) }
  prove if was_next is some(move) and move.from != :holding { @reel_of(move) == move.from }
  prove if was_next is some(move)
      and move.from == :holding
      and report.has_no_new_reel(was.loaded() else Layout()) {
    @reel_of(move) == :holding
  }
}

// The layout is kept, since the next report may need it to tell what's in the spare slot.
pub fn State.refuse_report(edit self, message: Text) {
  claim @status() == :needs_report and @is_outdated() == (@loading is not none)
  claim @report_error() == message

  @refused = RefusedReport { message }
  if edit @loading is some(loading) { loading.is_outdated = true }
}

pub type Refusal = not_next | from_needed | too_many_unreported

// This is enough for five of the largest changeovers with no report between them.
pub const max_unreported = 10_000

pub fn State.next_move(self) -> Move? {
  claim if @loading is some(loading) and @plan is some(plan) {
    result == changeover.between(loading.layout.value, plan.layout.value).moves.first()
  } else {
    result is none
  }

  claim if result is some(move) {
    @loading is some(loading) and loading.layout.value.allows(move) and move.from != move.to
  }

  claim if result is some(move) and move.from == :holding { move.to is :slot(_) }

  changeover.first_move((try @loading).layout.value, (try @plan).layout.value)
}

// Whether this move is already known to have been made. That's so when a confirmation is sent
// twice, or the machine's report gets here first.
pub fn State.shows(self, move: Move) -> Bool {
  claim result
    == (@loading is some(loading)
      and if move.to == :holding {
        loading.layout.value.part_in(move.from) != move.part and @in_turn(move) is none
      } else {
        loading.layout.value.part_in(move.to) == move.part
      })

  layout = (@loading else return false).layout.value
  if move.to != :holding { return layout.part_in(move.to) == move.part }
  layout.part_in(move.from) != move.part and @in_waiting_turn(move) is none
}

pub fn State.reel_of(self, move: Move) -> Place {
  loading = @loading else return :holding
  loading.turns.reel_of(loading.layout.value, move)
}

// What to record for this move, or none if it isn't its turn. It comes from wherever its reel is
// thought to be, which is the holding area if a report caught the reel in the operator's hand.
pub fn State.in_turn(self, move: Move) -> Move? {
  spec from = @reel_of(move)
  claim if @next_move() == move {
    result == move
  } else if @loading is some(loading)
      and from != move.to
      and loading.layout.value.allows(Move { ..move, from })
      and ((loading.turns.is_under_way(move) and from == :holding)
        or (loading.turns.is_kept(move) and not is_another_feeder(from, move))) {
    result == Move { ..move, from }
  } else {
    result is none
  }

  if @next_move() == move { move } else { @in_waiting_turn(move) }
}

fn State.in_waiting_turn(self, move: Move) -> Move? {
  loading = try @loading
  loading.turns.as_made(loading.layout.value, move)
}

spec fn is_another_feeder(place: Place, move: Move) -> Bool {
  place is :slot(slot) and move.from != :slot(slot)
}

// `shows` can't tell a repeat from a slip in the name of the reel that's to come off next, since
// that part isn't in its place either.
fn State.names_wrong_reel(self, move: Move) -> Bool {
  move.to == :holding
    and @next_move() is some(next)
    and next.part != move.part
    and next.from == move.from
    and next.to == :holding
}

spec fn State.must_clear(self, place: Place) -> Bool {
  @next_move() is some(next) and next.from == place and next.to == :holding
}

spec fn State.ends_turn(self, done: Done, kept: Move) -> Bool {
  @loading is some(loading) and loading.turns.is_about(loading.layout.value, done, kept)
}

spec fn State.has_ended_turns(self, was: State, done: Done) -> Bool {
  every move: Move {
    @turns().is_kept(move) == (was.turns().is_kept(move) and not was.ends_turn(done, move))
      and @turns().is_under_way(move)
        == (was.turns().is_under_way(move) and (move.part != done.part or move.to != done.to))
  }
}

spec fn State.is_repeat(self, move: Move) -> Bool {
  @shows(move)
    and @loading is some(loading)
    and not loading.turns.waits_for(loading.layout.value, Done.of(move))
}

pub fn State.confirm(edit self, move: Move) {
  spec was = old self
  claim succeeds
    == if was.shows(move) {
      not was.names_wrong_reel(move)
    } else {
      was.in_turn(move) is not none and was.confirmed.size < max_unreported
    }

  // Nobody is told that they've taken a reel off a place, with nothing recorded, while taking a
  // reel off that place is still the next thing to do. Every other repeat succeeds.
  claim if succeeds and move.to == :holding and @confirmed_moves() == was.confirmed_moves() {
    not was.must_clear(move.from)
  }

  claim if fails and was.shows(move) { move.to == :holding and was.must_clear(move.from) }

  // A refusal or a repeat changes nothing, and a second confirmation is a repeat.
  claim if fails or was.is_repeat(move) { identical(self, was) }
  claim if succeeds { @is_repeat(move) }

  // Its turn is over, even if its reel is picked up again. Other moves stay under way.
  claim if succeeds {
    every other: Move {
      @turns().is_under_way(other)
        == (was.turns().is_under_way(other) and (other.part != move.part or other.to != move.to))
    }
  }

  // Other moves keep their turns only if nothing is recorded.
  claim if succeeds {
    every other: Move {
      @turns().is_kept(other)
        == (was.turns().is_kept(other)
          and was.shows(move)
          and not was.ends_turn(Done.of(move), other))
    }
  }

  // Unless it's already shown, it's recorded once, and only its reel moves.
  claim if was.shows(move) {
    identical(@confirmed, was.confirmed) and identical(@loading?.layout, was.loading?.layout)
  }

  claim if succeeds and not was.shows(move) {
    was.in_turn(move) is some(made) and @confirmed_moves() == was.confirmed_moves() + [made]
  }

  claim if succeeds and not was.shows(move) and was.loading is some(before) {
    was.in_turn(move) is some(made)
      and made == Move { ..move, from: made.from }
      and @loading is some(after)
      and after.layout.value.is_after(before.layout.value, made)
  }

  claim if succeeds and not was.shows(move) and move.to == :holding {
    @count(move.part) == 0 or @has_taken_off(move.part)
  }

  // What's left is the rest of the same list.
  claim if succeeds and not was.shows(move) and was.next_move() == move {
    if was.changeover() returns some(before) and @changeover() returns some(after) {
      before.moves == [move] + after.moves
    }
  }

  claim identical(@plan, was.plan) and @loading?.reported_at == was.loading?.reported_at
  claim @report_error() == was.report_error()
  claim every reported: Layout {
    if was.stems_from(reported) { @stems_from(reported) }
  }

  if @shows(move) {
    if @names_wrong_reel(move) { fail Refusal.not_next }
  } else {
    made = @in_turn(move) else fail Refusal.not_next
    if @confirmed.size >= max_unreported { fail Refusal.too_many_unreported }

    @record(made)
  }

  @end_turns(Done.of(move))
  proof if was.loading is some(before) and @loading is some(after) and @plan is some(plan) {
    changeover.planning_again_gives_the_rest(
      before.layout.value,
      plan.layout.value,
      1,
      after.layout.value,
    )
  }
}

fn State.end_turns(edit self, done: Done) {
  if edit @loading is some(loading) { loading.turns.end(loading.layout.value, done) }
}

fn State.record(edit self, made: Move) {
  plan = @plan?.layout.value else Layout()
  edit loading = @loading else panic("a move only has a turn after a report")
  before = copy loading.layout.value
  loading.layout.value.make(made)
  loading.gone.note_move(made, before, loading.layout.value)
  loading.turns.note_move(made, before, loading.layout.value, plan)
  maps.add(edit @confirmed, Confirmed { move: AsText(made) })
}

// ## A confirmation that doesn't say where its reel came from

pub data Scan { part: Text, to: Place }

fn Scan.names(self, move: Move) -> Bool { move.part == @part and move.to == @to }

spec fn State.fits(self, scan: Scan, move: Move) -> Bool {
  move.part == scan.part and move.to == scan.to and @in_turn(move) is not none
}

spec fn State.has_fit(self, scan: Scan) -> Bool {
  any move: Move { @fits(scan, move) }
}

spec fn State.needs_from(self, scan: Scan) -> Bool {
  any move: Move {
    @fits(scan, move)
      and ((scan.to == :holding and @has_taken_off(scan.part))
        or any other: Move { @fits(scan, other) and @in_turn(other) != @in_turn(move) })
  }
}

// A move that a scan fits, and what would be recorded for it.
data Fit { move: Move, made: Move }

// This plans once, where `in_turn` would for each move.
fn State.fits_for(self, scan: Scan) -> List<Fit> {
  claim every fit in result { @fits(scan, fit.move) and @in_turn(fit.move) == fit.made }
  claim every move: Move {
    if @fits(scan, move) {
      any fit in result { fit.move == move }
    }
  }

  next = @next_move()
  var moves = @loading?.turns.waiting() else []
  if next is some(move) { moves.push(move) }
  moves.filter(move => scan.names(move)).filter_map(move => {
    Fit { move, made: if next == move { move } else { try @in_waiting_turn(move) } }
  })
}

fn State.shows_scan(self, scan: Scan) -> Bool {
  claim result
    == (@loading is some(loading)
      and if scan.to == :holding {
        (any loss in loading.gone.losses.value {
          loss.part == scan.part and @count(scan.part) < loss.had
        }) or any move in @confirmed_moves() { move.part == scan.part and move.to == :holding }
      } else {
        loading.layout.value.part_in(scan.to) == scan.part
      })

  loading = @loading else return false
  layout = loading.layout.value
  if scan.to != :holding { return layout.part_in(scan.to) == scan.part }
  loading.gone.has_lost(layout, scan.part) or @confirmed.any((_, row) => scan.names(row.move.value))
}

spec fn State.shows_gone(self, part: Text) -> Bool { @shows_scan(Scan { part, to: :holding }) }

// The move that a scan stands for, or none if it fits none.
fn State.move_for(self, scan: Scan) -> Move? {
  claim if @needs_from(scan) {
    fails Refusal.from_needed
  } else if @has_fit(scan) {
    succeeds and result is some(move) and @fits(scan, move)
  } else {
    succeeds and result is none
  }

  fits = @fits_for(scan)
  first = try fits.first()
  if fits.any(other => other.made != first.made) { fail Refusal.from_needed }

  // It may be about the reel that has come off, and then it mustn't count for another.
  if scan.to == :holding and @has_taken_off(scan.part) { fail Refusal.from_needed }
  first.move
}

pub fn State.confirm_scan(edit self, scan: Scan) {
  spec was = old self
  claim succeeds
    == if was.has_fit(scan) {
      not was.needs_from(scan) and was.confirmed.size < max_unreported
    } else {
      was.shows_scan(scan)
    }

  claim if was.needs_from(scan) { fails Refusal.from_needed }
  claim if not was.has_fit(scan) and not was.shows_scan(scan) { fails Refusal.not_next }
  claim if fails { identical(self, was) }

  // It records just what the full confirmation of each move that fits would, and nothing if none
  // do.
  claim every move: Move {
    if succeeds and was.fits(scan, move) {
      not was.shows(move)
        and was.in_turn(move) is some(made)
        and @confirmed_moves() == was.confirmed_moves() + [made]
    }
  }

  claim if not was.has_fit(scan) {
    identical(@confirmed, was.confirmed) and identical(@loading?.layout, was.loading?.layout)
  }

  // A repeat ends the turns of just the waiting moves that it's about.
  claim if succeeds and not was.has_fit(scan) {
    @has_ended_turns(was, Done { part: scan.part, reel: none, to: scan.to })
  }

  if @move_for(scan) is some(move) { return @confirm(move) }
  if not @shows_scan(scan) { fail Refusal.not_next }
  @end_turns(Done { part: scan.part, reel: none, to: scan.to })
}

// Once a move is recorded, its scan can't straight away count for another reel.
pub fn scan_after_its_move_records_nothing(take state: State, move: Move) -> Bool {
  claim if succeeds { result }

  if state.shows(move) { return true }
  state.confirm(move)
  recorded = state.confirmed.size
  state.confirm_scan(Scan { part: move.part, to: move.to }) catch _ {}
  state.confirmed.size == recorded
}

pub fn second_scan_records_nothing(take state: State, scan: Scan) -> Bool {
  claim if succeeds { result }

  spec was = state
  state.confirm_scan(scan)
  prove if not was.has_fit(scan) { state.next_move() == was.next_move() }
  prove if not was.has_fit(scan) { not state.has_fit(scan) }
  prove if was.has_fit(scan) and scan.to != :holding { not state.has_fit(scan) }
  prove if was.has_fit(scan) and scan.to == :holding {
    state.count(scan.part) == 0 or state.has_taken_off(scan.part)
  }

  recorded = state.confirmed.size
  state.confirm_scan(scan) catch _ {}
  state.confirmed.size == recorded
}
