// What a new plan does to a machine.
part of state

pub fn State.set_plan(edit self, take plan: Plan) {
  claim identical(self, State { ..old self, plan, loading: @loading })
  claim identical(@loading?.layout, (old @loading)?.layout)
  claim @loading?.reported_at == (old @loading)?.reported_at
  claim @report_error() == (old self).report_error()
  claim @gone().has_same_take_offs((old self).gone())

  // A change of slots keeps the turns of the moves that an operator may be making, and no later
  // one.
  claim if (old @plan)?.layout.value == plan.layout.value {
    identical(@loading, old @loading)
  } else {
    every move: Move {
      not @turns().is_under_way(move) and @turns().is_kept(move) == (old self).may_be_making(move)
    }
  }

  // Even if a report had displaced one of the moves that it keeps, reports can't end that now.
  claim every move: Move {
    if (old @plan)?.layout.value != plan.layout.value
        and ((old self).next_move() == move or (old self).turns().is_under_way(move)) {
      @turns().is_kept_by_a_plan(move)
    }
  }

  // No plan costs a move its turn, or changes what's recorded for it, unless it's a fetch that the
  // new list starts with. That one is recorded as listed.
  claim every move: Move {
    if (old self).in_turn(move) is some(made) { @in_turn(move) == made or @fetches_next(move) }
  }

  proof if @loading is some(loading)
      and @plan is some(last)
      and last.layout.value == plan.layout.value {
    changeover.equal_plans_give_the_same_first(
      loading.layout.value, last.layout.value, plan.layout.value,
    )
  }

  if @plan?.layout.value != plan.layout.value {
    next = @next_move()
    if edit @loading is some(loading) {
      loading.turns.keep_through_plan(next)
      loading.gone.note_new_plan()
    }
  }

  @plan = plan
  prove if (old @plan)?.layout.value == @plan?.layout.value {
    @next_move() == (old self).next_move()
  }

  prove every move: Move {
    if (old self).next_move() == move { @in_turn(move) == move }
  }

  prove every move: Move {
    if (old self).in_waiting_turn(move) is some(made) and (old self).next_move() != move {
      @in_waiting_turn(move) == made
    }
  }
}

pub spec fn State.may_be_making(self, move: Move) -> Bool {
  @next_move() == move or @turns().is_under_way(move) or @turns().is_kept(move)
}

pub spec fn State.fetches_next(self, move: Move) -> Bool {
  move.from == :holding and @next_move() == move
}
