// What a scan does to a machine. That's a confirmation that doesn't say where its reel came from.
part of state

pub data Scan { part: Text, to: Place }

fn Scan.names(self, move: Move) -> Bool { move.part == @part and move.to == @to }

pub fn State.confirm_scan(edit self, scan: Scan) {
  spec was = old self
  claim succeeds
    == if was.has_fit(scan) {
      not was.needs_from(scan) and was.confirmed.size < max_unreported
    } else {
      was.shows_scan(scan)
    }

  claim if was.needs_from(scan) { fails Refusal.from_needed }
  claim if not was.has_fit(scan) and not was.shows_scan(scan) { fails Refusal.not_next }
  claim if fails { identical(self, was) }

  // It records just what the full confirmation of each move that fits would, and nothing if none
  // do.
  claim every move: Move {
    if succeeds and was.fits(scan, move) {
      not was.shows(move)
        and was.in_turn(move) is some(made)
        and @confirmed_moves() == was.confirmed_moves() + [made]
    }
  }

  claim if not was.has_fit(scan) {
    identical(@confirmed, was.confirmed) and identical(@loading?.layout, was.loading?.layout)
  }

  // A repeat ends the turns of just the waiting moves that it's about.
  claim if succeeds and not was.has_fit(scan) {
    @has_ended_turns(was, Done { part: scan.part, reel: none, to: scan.to })
  }

  if @move_for(scan) is some(move) { return @confirm(move) }
  if not @shows_scan(scan) { fail Refusal.not_next }
  @end_turns(Done { part: scan.part, reel: none, to: scan.to })
}

// The move that a scan stands for, or none if it fits none.
fn State.move_for(self, scan: Scan) -> Move? {
  claim if @needs_from(scan) {
    fails Refusal.from_needed
  } else if @has_fit(scan) {
    succeeds and result is some(move) and @fits(scan, move)
  } else {
    succeeds and result is none
  }

  fits = @fits_for(scan)
  first = try fits.first()
  if fits.any(other => other.made != first.made) { fail Refusal.from_needed }

  // It may be about the reel that has come off, and then it mustn't count for another.
  if scan.to == :holding and @has_taken_off(scan.part) { fail Refusal.from_needed }
  first.move
}

// A move that a scan fits, and what would be recorded for it.
data Fit { move: Move, made: Move }

// This plans once, where `in_turn` would for each move.
fn State.fits_for(self, scan: Scan) -> List<Fit> {
  claim every fit in result { @fits(scan, fit.move) and @in_turn(fit.move) == fit.made }
  claim every move: Move {
    if @fits(scan, move) {
      any fit in result { fit.move == move }
    }
  }

  next = @next_move()
  var moves = @loading?.turns.waiting() else []
  if next is some(move) { moves.push(move) }
  moves.filter(move => scan.names(move)).filter_map(move => {
    Fit { move, made: if next == move { move } else { try @in_waiting_turn(move) } }
  })
}

fn State.shows_scan(self, scan: Scan) -> Bool {
  claim result
    == (@loading is some(loading)
      and if scan.to == :holding {
        (any loss in loading.gone.losses.value {
          loss.part == scan.part and @count(scan.part) < loss.had
        }) or any move in @confirmed_moves() { move.part == scan.part and move.to == :holding }
      } else {
        loading.layout.value.part_in(scan.to) == scan.part
      })

  loading = @loading else return false
  layout = loading.layout.value
  if scan.to != :holding { return layout.part_in(scan.to) == scan.part }
  loading.gone.has_lost(layout, scan.part) or @confirmed.any((_, row) => scan.names(row.move.value))
}

// ## Terms for the claims

spec fn State.fits(self, scan: Scan, move: Move) -> Bool {
  move.part == scan.part and move.to == scan.to and @in_turn(move) is not none
}

spec fn State.has_fit(self, scan: Scan) -> Bool {
  any move: Move { @fits(scan, move) }
}

spec fn State.needs_from(self, scan: Scan) -> Bool {
  any move: Move {
    @fits(scan, move)
      and ((scan.to == :holding and @has_taken_off(scan.part))
        or any other: Move { @fits(scan, other) and @in_turn(other) != @in_turn(move) })
  }
}

spec fn State.shows_gone(self, part: Text) -> Bool { @shows_scan(Scan { part, to: :holding }) }

spec fn State.has_ended_turns(self, was: State, done: Done) -> Bool {
  every move: Move {
    @turns().is_kept(move) == (was.turns().is_kept(move) and not was.ends_turn(done, move))
      and @turns().is_under_way(move)
        == (was.turns().is_under_way(move) and (move.part != done.part or move.to != done.to))
  }
}

// ## No scan counts twice in a row

// Once a move is recorded, its scan can't straight away count for another reel.
pub fn scan_after_its_move_records_nothing(take state: State, move: Move) -> Bool {
  claim if succeeds { result }

  if state.shows(move) { return true }
  state.confirm(move)
  recorded = state.confirmed.size
  state.confirm_scan(Scan { part: move.part, to: move.to }) catch _ {}
  state.confirmed.size == recorded
}

pub fn second_scan_records_nothing(take state: State, scan: Scan) -> Bool {
  claim if succeeds { result }

  spec was = state
  state.confirm_scan(scan)
  prove if not was.has_fit(scan) { state.next_move() == was.next_move() }
  prove if not was.has_fit(scan) { not state.has_fit(scan) }
  prove if was.has_fit(scan) and scan.to != :holding { not state.has_fit(scan) }
  prove if was.has_fit(scan) and scan.to == :holding {
    state.count(scan.part) == 0 or state.has_taken_off(scan.part)
  }

  recorded = state.confirmed.size
  state.confirm_scan(scan) catch _ {}
  state.confirmed.size == recorded
}
