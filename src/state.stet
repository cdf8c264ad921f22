// All that's known about one machine. The parts in src/state/ have its status, and each way in
// which it can change.
part state/status, state/plans, state/reports, state/confirmations, state/scans

import json { AsText, Json }
import maps
import sql { Row }
import ./changeover { Changeover }
import ./gone { Activity, Gone }
import ./layout { Layout, Move, Place, same_reels_are_equal }
import ./order { are_in_order }
import ./progress { Progress, Report }
import ./rules { are_possible, lead_to }
import ./turns { Done, Turns }

pub data Machine is Row { name: Text }

pub data Plan { job: Text, layout: AsText<Layout> } where layout.value.part_in(:spare) is none
pub Plan is Row

// What's on the machine: its last report, changed by each move that's been confirmed since.
pub data Loading is Row {
  layout: AsText<Layout>,
  reported_at: Moment,
  turns: Turns,
  gone: Gone,
  // The machine has since sent a report that was refused. Ask `report_error`, and not this.
  is_outdated: Bool,
}

pub data Confirmed is Row { move: AsText<Move> }

// What the machine was told when its latest report was refused. It may never have sent a good one.
pub data RefusedReport is Row { message: Text }

pub data State {
  machine: Machine = Machine { name: "" },
  plan: Plan? = none,
  loading: Loading? = none,
  refused: RefusedReport? = none,
  // The moves since the last report, oldest first.
  confirmed: Map<Int, Confirmed> = Map(),
}

pub spec fn State.confirmed_moves(self) -> [Move] { @confirmed.values().map(row => row.move.value) }

// The layout is `reported`, changed by just the confirmed moves. Each move says where its part was,
// so only one layout fits, and the report needn't be saved as well.
pub spec fn State.stems_from(self, reported: Layout) -> Bool {
  @loading is some(loading)
    and are_possible(reported, @confirmed_moves())
    and lead_to(reported, @confirmed_moves(), loading.layout.value)
}

fn State.in_spare(self) -> Text? { @loading?.layout.value.part_in(:spare) }

fn State.count(self, part: Text) -> Int { @loading?.layout.value.count(part) else 0 }

spec fn State.gone(self) -> Gone { @loading?.gone else Gone() }

// A reel of the part was taken off lately, so a scan to the holding area could be about that one.
pub fn State.has_taken_off(self, part: Text) -> Bool {
  @loading is some(loading) and loading.gone.has_taken_off(loading.layout.value, part)
}

spec fn State.count_before_take_offs(self, part: Text) -> Int {
  loading = @loading else return 0
  loading.gone.count_before_take_offs(loading.layout.value, part)
}

// ## The moves, and whose turn it is

// This is none until there's both a report and a plan.
pub fn State.changeover(self) -> Changeover? {
  claim if @loading is some(loading) and @plan is some(plan) {
    result is some(found)
      and are_possible(loading.layout.value, found.moves)
      and lead_to(loading.layout.value, found.moves, plan.layout.value)
      and are_in_order(loading.layout.value, plan.layout.value, found.moves)
  } else {
    result is none
  }

  claim if @loading is some(loading) and @plan is some(plan) {
    if changeover.between(loading.layout.value, plan.layout.value) returns found { result == found }
  }

  changeover.between((try @loading).layout.value, (try @plan).layout.value)
}

pub fn State.next_move(self) -> Move? {
  claim if @loading is some(loading) and @plan is some(plan) {
    result == changeover.between(loading.layout.value, plan.layout.value).moves.first()
  } else {
    result is none
  }

  claim if result is some(move) {
    @loading is some(loading) and loading.layout.value.allows(move) and move.from != move.to
  }

  claim if result is some(move) and move.from == :holding { move.to is :slot(_) }

  changeover.first_move((try @loading).layout.value, (try @plan).layout.value)
}

pub fn State.turns(self) -> Turns { @loading?.turns else Turns() }

pub fn State.reel_of(self, move: Move) -> Place {
  loading = @loading else return :holding
  loading.turns.reel_of(loading.layout.value, move)
}

// What to record for this move, or none if it isn't its turn. It comes from wherever its reel is
// thought to be, which is the holding area if a report caught the reel in the operator's hand.
pub fn State.in_turn(self, move: Move) -> Move? {
  spec from = @reel_of(move)
  claim if @next_move() == move {
    result == move
  } else if @loading is some(loading)
      and from != move.to
      and loading.layout.value.allows(Move { ..move, from })
      and ((loading.turns.is_under_way(move) and from == :holding)
        or (loading.turns.is_kept(move) and not is_another_feeder(from, move))) {
    result == Move { ..move, from }
  } else {
    result is none
  }

  if @next_move() == move { move } else { @in_waiting_turn(move) }
}

fn State.in_waiting_turn(self, move: Move) -> Move? {
  loading = try @loading
  loading.turns.as_made(loading.layout.value, move)
}

spec fn is_another_feeder(place: Place, move: Move) -> Bool {
  place is :slot(slot) and move.from != :slot(slot)
}
