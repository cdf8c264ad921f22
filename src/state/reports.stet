// What a good report does to a machine. src/progress.stet works out what it shows.
part of state

// A report replaces whatever was believed before.
pub fn State.report(edit self, report: Report, now: Moment) {
  spec was = old self
  claim @has_layout_of(report)
  claim if progress.of(
    report,
    was.loading?.layout.value,
    was.plan?.layout.value,
    was.turns(),
  ) returns seen {
    (report.spare is not :unseen or @in_spare() == seen.in_spare())
      and @loading is some(loading)
      and has_right_moves_under_way(loading.turns, was, seen)
      and has_right_moves_kept(loading.turns, was, report, seen, loading.layout.value)
  }

  claim @turns().is_within_limit_after(was.turns())
  claim @loading is some(loading) and places_each_reel(loading.turns, loading.layout.value)
  claim @keeps_next_move(was, report)
  claim @remembers_take_offs(was) and @remembers_losses(was)
  claim @report_error() is none
  claim @confirmed.is_empty() and identical(@plan, was.plan)
  claim @loading is some(loading)
    and loading.reported_at == now
    and @stems_from(loading.layout.value)

  seen = progress.of(report, @loading?.layout.value, @plan?.layout.value, @turns())
  layout = report.layout(seen)
  turns = @turns_after(report, seen, layout)
  gone = @gone_after(layout)
  proof if @next_move() is some(next)
      and next.from == :holding
      and report.has_no_new_reel(seen.before) {
    progress.fetch_is_not_found(report, seen, next, layout.part_in(:spare))
  }

  @loading = Loading { layout: AsText(layout), reported_at: now, turns, gone, is_outdated: false }
  @refused = none
  @confirmed.clear()
}

// `seen` is the reading of `report`, and `reported` is the layout that it leaves.
fn State.turns_after(self, report: Report, seen: Progress, reported: Layout) -> Turns {
  claim has_right_moves_under_way(result, self, seen)
  claim has_right_moves_kept(result, self, report, seen, reported)
  claim result.is_within_limit_after(@turns())
  claim if includes(reported, seen.feeders) { places_each_reel(result, reported) }
  claim if @move_displaced_by(reported) is some(move) and move.from == :holding {
    result.reel_of(reported, move) == seen.find(move, :holding, reported.part_in(:spare))
  }

  (turns, begun) = (@turns(), seen.under_way())
  earlier = turns.moves_under_way().filter(move => seen.is_in_the_air(move, @reel_of(move)))
  under_way = earlier + begun.filter(move => not earlier.has(move))

  was_next = @move_displaced_by(reported)
  var displaced = List<Move>()
  if report.spare is :unseen and seen.dropped_move() is some(move) { displaced.push(move) }
  if was_next is some(move) { displaced.push_unique(move) }

  turns.after_report(under_way, displaced, move => {
    reel = if begun.has(move) or was_next == move { move.from } else { @reel_of(move) }
    seen.find(move, reel, reported.part_in(:spare))
  })
}

// The next move, if the list for the reported layout starts with another, and that layout doesn't
// show this one made or begun.
fn State.move_displaced_by(self, reported: Layout) -> Move? {
  claim every move: Move { (result == move) == is_displaced(move, self, reported) }

  move = try @next_move()
  is_begun = move.from != :holding and reported.part_in(move.from) != move.part
  if is_begun or reported.part_in(move.to) == move.part { return none }
  if changeover.first_move(reported, (try @plan).layout.value) == move { none } else { move }
}

fn State.gone_after(self, reported: Layout) -> Gone {
  last = @loading else return Gone()
  plan = @plan else return last.gone.after_report(last.layout.value, reported, none)
  activity = Activity {
    plan: plan.layout.value,
    kept_to_come_off: last.turns.parts_to_come_off(),
    has_recorded: not @confirmed.is_empty(),
  }

  last.gone.after_report(last.layout.value, reported, activity)
}

// ## What's claimed of a report, where `was` is the machine before it

spec fn State.has_layout_of(self, report: Report) -> Bool {
  @loading is some(loading)
    and (every slot: Int {
      loading.layout.value.part_in(:slot(slot)) == report.slots.part_in(:slot(slot))
    })
    and match report.spare {
      :holds(part) => @in_spare() == part
      :empty => @in_spare() is none
      :unseen => true
    }
}

// A move is under way once its reel goes missing in its turn, and not once that's in a feeder.
spec fn has_right_moves_under_way(turns: Turns, was: State, seen: Progress) -> Bool {
  every move: Move {
    turns.is_under_way(move)
      == ((was.turns().is_under_way(move) and seen.is_in_the_air(move, was.reel_of(move)))
        or ((seen.shown.has(move) or seen.next == move) and seen.is_in_the_air(move, move.from)))
  }
}

// A move gains a turn if the report displaces it, or an unseen spare slot hides it. No other does.
spec fn has_right_moves_kept(
  turns: Turns,
  was: State,
  report: Report,
  seen: Progress,
  reported: Layout,
) -> Bool {
  every move: Move {
    if is_displaced(move, was, reported)
        or (report.spare is :unseen and seen.dropped_move() == move) {
      turns.is_kept_by_a_report(move)
    } else if turns.is_kept_by_a_report(move) {
      was.turns().is_kept_by_a_report(move)
    }
  }
}

// It was next, and the report neither leaves it so nor shows it made or begun.
spec fn is_displaced(move: Move, was: State, reported: Layout) -> Bool {
  was.next_move() == move
    and was.plan is some(plan)
    and changeover.first_move(reported, plan.layout.value) != move
    and (move.from == :holding or reported.part_in(move.from) == move.part)
    and reported.part_in(move.to) != move.part
}

// A waiting move's reel is taken to be where the layout has one, or else off the machine.
spec fn places_each_reel(turns: Turns, now: Layout) -> Bool {
  every move in turns.waiting() {
    turns.reel_of(now, move) == :holding or now.part_in(turns.reel_of(now, move)) == move.part
  }
}

spec fn includes(layout: Layout, feeders: Layout) -> Bool {
  every place: Place {
    feeders.has_room(place) or layout.part_in(place) == feeders.part_in(place)
  }
}

// If the next move can still be made, it can still be confirmed, whatever else has run out. A fetch
// needs no more than that, unless a reel has turned up, which may be its own.
spec fn State.keeps_next_move(self, was: State, report: Report) -> Bool {
  if was.next_move() is some(move)
      and @loading is some(loading)
      and loading.layout.value.allows(move)
      and (move.from != :holding
        or report.has_no_new_reel(was.loading?.layout.value else Layout())) {
    @in_turn(move) == move
  }
}

// While a part has too many reels, no report hides that one of them was taken off.
spec fn State.remembers_take_offs(self, was: State) -> Bool {
  every part: Text {
    if @plan is some(plan)
        and plan.layout.value.count(part) < @count(part) < was.count_before_take_offs(part) {
      @has_taken_off(part)
    }
  }
}

// The scan of a reel that the report finds gone is a repeat. One of a part that's had no reel go is
// no more a repeat than it was.
spec fn State.remembers_losses(self, was: State) -> Bool {
  every part: Text {
    if @count(part) < was.count(part) {
      @shows_gone(part)
    } else if @shows_gone(part) {
      was.shows_gone(part)
    }
  }
}
