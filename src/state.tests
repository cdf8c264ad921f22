import random
import ./layout { drawn }

fn state_with(loaded: Str, planned: Str) -> State {
  var state = State {}
  state.set_plan(Plan { job: "job", layout: AsText(drawn(planned)) })
  state.report(Report { slots: drawn(loaded), spare: :empty }, Moment.epoch())
  state
}

test "nothing can be confirmed before there's a report" {
  var state = State {}
  expect state.confirm(Move { part: "A", from: :slot(1), to: :holding }) fails :not_next
}

test "a machine that never reports can't pile up moves without end" {
  var state = state_with("A", ".A")
  move = Move { part: "A", from: :slot(1), to: :slot(2) }
  for id in 0..max_unreported { state.confirmed[id] = Confirmed { move: AsText(move) } }
  expect state.confirm(move) fails :too_many_unreported

  state.report(Report { slots: drawn("A"), spare: :unseen }, Moment.epoch())
  state.confirm(move)
}

// The machine can't see the spare slot, and may report before or after each confirmation.
test "whenever a machine reports, following the list is safe and ends at the plan" (seed: u64) {
  var rng = random.new(seed), letters = "ABCDEF".char_list()
  rng.shuffle(edit letters)
  planned = letters.map(letter => "{letter}").join("")
  var state = state_with("ABCDEF", planned), real = drawn("ABCDEF"), left = 9

  while state.next_move() is some(next) {
    move = copy next

    expect real.place_of(move.part) == move.from
    expect real.part_in(move.to) is none and left > 0
    real.make(move)
    left -= 1

    seen = Report { slots: Layout.of(real.stand_in().slots), spare: :unseen }
    if rng.below(3) == 0 { state.report(seen, Moment.epoch()) }
    state.confirm(move)
    if rng.below(3) == 0 { state.report(seen, Moment.epoch()) }
  }

  expect real == drawn(planned)
}
