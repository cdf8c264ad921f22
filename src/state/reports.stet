// What a good report does to a machine. src/progress.stet works out what it shows.
part of state

// A report replaces whatever was believed before.
pub fn State.report(edit self, report: Report, now: Moment) {
  spec was = old self
  claim @loading is some(loading) and every slot: Int {
    loading.layout.value.part_in(:slot(slot)) == report.slots.part_in(:slot(slot))
  }

  claim if report.spare is :holds(part) { @in_spare() == part }
  claim if report.spare is :empty { @in_spare() is none }

  claim if report.spare is :unseen
      and progress.of(report, was.loaded(), was.planned(), was.turns()) returns seen {
    @in_spare() == seen.in_spare()
  }

  // A move is under way once its reel goes missing in its turn, and not once that's in a feeder.
  claim if progress.of(report, was.loaded(), was.planned(), was.turns()) returns seen {
    every move: Move {
      @turns().is_under_way(move)
        == (((old self).turns().is_under_way(move)
            and seen.is_in_the_air(move, (old self).reel_of(move)))
          or ((seen.shown.has(move) or seen.next == move) and seen.is_in_the_air(move, move.from)))
    }
  }

  // A move gains a turn if it was next and the report neither leaves it so nor shows it made or
  // begun, or if an unseen spare slot hides it. No other move does.
  claim if progress.of(report, was.loaded(), was.planned(), was.turns()) returns seen {
    every move: Move {
      if @has_displaced(old self, move)
          or (report.spare is :unseen and seen.dropped_move() == move) {
        @turns().is_kept_by_a_report(move)
      } else if @turns().is_kept_by_a_report(move) {
        (old self).turns().is_kept_by_a_report(move)
      }
    }
  }

  claim @turns().is_within_limit_after((old self).turns())

  // If the next move can still be made, it can still be confirmed, whatever else has run out. A
  // fetch needs no more than that, unless a reel has turned up, which may be its own.
  claim if (old self).next_move() is some(move)
      and @loading is some(loading)
      and loading.layout.value.allows(move)
      and (move.from != :holding or report.has_no_new_reel(was.loaded() else Layout())) {
    @in_turn(move) == move
  }

  // The reel of each of those moves is taken to be where the layout has one, or else off the
  // machine.
  claim @loading is some(loading) and every move in @turns().waiting() {
    @reel_of(move) == :holding or loading.layout.value.part_in(@reel_of(move)) == move.part
  }

  // While a part has too many reels, no report hides that one of them has come off.
  claim every part: Text {
    if @plan is some(plan)
        and plan.layout.value.count(part) < @count(part) < (old self).count_before_take_offs(part) {
      @has_taken_off(part)
    }
  }

  // The scan of a reel that the report finds gone is a repeat. One of a part that's had no reel
  // come off is no more a repeat than it was.
  claim every part: Text {
    if @count(part) < (old self).count(part) {
      @shows_gone(part)
    } else if @shows_gone(part) {
      (old self).shows_gone(part)
    }
  }

  claim @report_error() is none
  claim @confirmed.is_empty() and identical(@plan, old @plan)
  claim @loading is some(loading)
    and loading.reported_at == now
    and not loading.is_outdated
    and @stems_from(loading.layout.value)

  turns = @turns()
  seen = progress.of(report, @loaded(), @planned(), turns)
  in_spare: Text? = match report.spare {
    :unseen => seen.in_spare()
    :empty => none
    :holds(part) => part
  }

  var layout = report.slots
  if in_spare is some(part) { layout.make(Move { part, from: :holding, to: :spare }) }

  begun = seen.under_way()
  earlier = turns.moves_under_way().filter(move => seen.is_in_the_air(move, @reel_of(move)))
  under_way = earlier + begun.filter(move => not earlier.has(move))
  was_next = @move_displaced_by(layout)

  // A report with no new reel shows no move made, so the reel of a fetch is still off the machine.
  proof if was_next is some(move)
      and move.from == :holding
      and report.has_no_new_reel(seen.before) {
    prove @next_move() == move and seen.before.allows(move) and report.slots.has_room(move.to)
    prove seen.shown.is_empty()
    prove every place: Place { seen.expected.part_in(place) == seen.before.part_in(place) }
    prove seen.due_at(move.part, :holding) == :holding
    prove not seen.is_in_a_feeder(move.part, :holding)
    prove seen.find(move, :holding, in_spare) == :holding
  }

  var latest = List<Move>()
  if report.spare is :unseen and seen.dropped_move() is some(move) { latest.push(move) }
  if was_next is some(move) { latest.push_unique(move) }
  new_turns = turns.after_report(under_way, latest, move => {
    reel = if begun.has(move) or was_next == move { move.from } else { @reel_of(move) }
    seen.find(move, reel, in_spare)
  })

  gone = @gone_after(layout)
  @loading = Loading {
    layout: AsText(layout),
    reported_at: now,
    turns: new_turns,
    gone,
    is_outdated: false,
  }

  @refused = none
  @confirmed.clear()

  // The move that was next keeps its turn, with its reel where it was.
  prove if (old self).next_move() is some(move)
      and @loading is some(loading)
      and loading.layout.value.allows(move)
      and @next_move() != move {
    was_next == move
  }

  prove if was_next is some(move) { @turns().is_kept(move) }
  prove if was_next is some(move) and move.from != :holding { @reel_of(move) == move.from }
  prove if was_next is some(move)
      and move.from == :holding
      and report.has_no_new_reel(was.loaded() else Layout()) {
    @reel_of(move) == :holding
  }
}

fn State.gone_after(self, reported: Layout) -> Gone {
  last = @loading else return Gone()
  plan = @plan else return last.gone.after_report(last.layout.value, reported, none)
  activity = Activity {
    plan: plan.layout.value,
    kept_to_come_off: last.turns.parts_to_come_off(),
    has_recorded: not @confirmed.is_empty(),
  }

  last.gone.after_report(last.layout.value, reported, activity)
}

// The next move, if the list for the reported layout starts with another, and that layout doesn't
// show this one made or begun.
fn State.move_displaced_by(self, reported: Layout) -> Move? {
  claim every move: Move {
    (result == move)
      == (@next_move() == move
        and @plan is some(plan)
        and changeover.first_move(reported, plan.layout.value) != move
        and (move.from == :holding or reported.part_in(move.from) == move.part)
        and reported.part_in(move.to) != move.part)
  }

  move = try @next_move()
  is_begun = move.from != :holding and reported.part_in(move.from) != move.part
  if is_begun or reported.part_in(move.to) == move.part { return none }
  if changeover.first_move(reported, (try @plan).layout.value) == move { none } else { move }
}

spec fn State.has_displaced(self, was: State, move: Move) -> Bool {
  was.next_move() == move
    and @next_move() != move
    and @loading is some(loading)
    and (move.from == :holding or loading.layout.value.part_in(move.from) == move.part)
    and loading.layout.value.part_in(move.to) != move.part
}
