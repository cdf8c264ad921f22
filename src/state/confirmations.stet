// What a full confirmation, which names its reel by `from`, does to a machine.
part of state

pub type Refusal = not_next | from_needed | too_many_unreported

// This is enough for five of the largest changeovers with no report between them.
pub const max_unreported = 10_000

pub fn State.confirm(edit self, move: Move) {
  spec was = old self
  claim succeeds
    == if was.shows(move) {
      not was.names_wrong_reel(move)
    } else {
      was.in_turn(move) is not none and was.confirmed.size < max_unreported
    }

  // Nobody is told that they've taken a reel off a place, with nothing recorded, while taking a
  // reel off that place is still the next thing to do. Every other repeat succeeds.
  claim if succeeds and move.to == :holding and @confirmed_moves() == was.confirmed_moves() {
    not was.must_clear(move.from)
  }

  claim if fails and was.shows(move) { move.to == :holding and was.must_clear(move.from) }

  // A refusal or a repeat changes nothing, and a second confirmation is a repeat.
  claim if fails or was.is_repeat(move) { identical(self, was) }
  claim if succeeds { @is_repeat(move) }

  // Its turn is over, even if its reel is picked up again. Other moves stay under way.
  claim if succeeds {
    every other: Move {
      @turns().is_under_way(other)
        == (was.turns().is_under_way(other) and (other.part != move.part or other.to != move.to))
    }
  }

  // Other moves keep their turns only if nothing is recorded.
  claim if succeeds {
    every other: Move {
      @turns().is_kept(other)
        == (was.turns().is_kept(other)
          and was.shows(move)
          and not was.ends_turn(Done.of(move), other))
    }
  }

  // Unless it's already shown, it's recorded once, and only its reel moves.
  claim if was.shows(move) {
    identical(@confirmed, was.confirmed) and identical(@loading?.layout, was.loading?.layout)
  }

  claim if succeeds and not was.shows(move) {
    was.in_turn(move) is some(made) and @confirmed_moves() == was.confirmed_moves() + [made]
  }

  claim if succeeds and not was.shows(move) and was.loading is some(before) {
    was.in_turn(move) is some(made)
      and made == Move { ..move, from: made.from }
      and @loading is some(after)
      and after.layout.value.is_after(before.layout.value, made)
  }

  claim if succeeds and not was.shows(move) and move.to == :holding {
    @count(move.part) == 0 or @has_taken_off(move.part)
  }

  // What's left is the rest of the same list.
  claim if succeeds and not was.shows(move) and was.next_move() == move {
    if was.changeover() returns some(before) and @changeover() returns some(after) {
      before.moves == [move] + after.moves
    }
  }

  claim identical(@plan, was.plan) and @loading?.reported_at == was.loading?.reported_at
  claim @report_error() == was.report_error()
  claim every reported: Layout {
    if was.stems_from(reported) { @stems_from(reported) }
  }

  if @shows(move) {
    if @names_wrong_reel(move) { fail Refusal.not_next }
  } else {
    made = @in_turn(move) else fail Refusal.not_next
    if @confirmed.size >= max_unreported { fail Refusal.too_many_unreported }

    @record(made)
  }

  @end_turns(Done.of(move))
  proof if was.loading is some(before) and @loading is some(after) and @plan is some(plan) {
    changeover.planning_again_gives_the_rest(
      before.layout.value,
      plan.layout.value,
      1,
      after.layout.value,
    )
  }
}

// Whether this move is already known to have been made. That's so when a confirmation is sent
// twice, or the machine's report gets here first.
pub fn State.shows(self, move: Move) -> Bool {
  claim result
    == (@loading is some(loading)
      and if move.to == :holding {
        loading.layout.value.part_in(move.from) != move.part and @in_turn(move) is none
      } else {
        loading.layout.value.part_in(move.to) == move.part
      })

  layout = (@loading else return false).layout.value
  if move.to != :holding { return layout.part_in(move.to) == move.part }
  layout.part_in(move.from) != move.part and @in_waiting_turn(move) is none
}

// `shows` can't tell a repeat from a slip in the name of the reel that's to come off next, since
// that part isn't in its place either.
fn State.names_wrong_reel(self, move: Move) -> Bool {
  move.to == :holding
    and @next_move() is some(next)
    and next.part != move.part
    and next.from == move.from
    and next.to == :holding
}

fn State.record(edit self, made: Move) {
  plan = @plan?.layout.value else Layout()
  edit loading = @loading else panic("a move only has a turn after a report")
  before = copy loading.layout.value
  loading.layout.value.make(made)
  loading.gone.note_move(made, before, loading.layout.value)
  loading.turns.note_move(made, before, loading.layout.value, plan)
  maps.add(edit @confirmed, Confirmed { move: AsText(made) })
}

fn State.end_turns(edit self, done: Done) {
  if edit @loading is some(loading) { loading.turns.end(loading.layout.value, done) }
}

spec fn State.must_clear(self, place: Place) -> Bool {
  @next_move() is some(next) and next.from == place and next.to == :holding
}

spec fn State.ends_turn(self, done: Done, kept: Move) -> Bool {
  @loading is some(loading) and loading.turns.is_about(loading.layout.value, done, kept)
}

spec fn State.is_repeat(self, move: Move) -> Bool {
  @shows(move)
    and @loading is some(loading)
    and not loading.turns.waits_for(loading.layout.value, Done.of(move))
}
