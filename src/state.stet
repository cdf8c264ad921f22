// All that's known about one machine, and each way in which that can change.
import json { AsText, Json }
import sql { Row }
import ./changeover { Changeover }
import ./layout { Layout, Move }
import ./rules { are_possible, lead_to }

pub data Machine is Row { name: Text }

pub data Plan { job: Text, layout: AsText<Layout> } where layout.value.part_in(:spare) is none
pub Plan is Row

// What's on the machine, and when it last reported.
pub data Loading is Row { layout: AsText<Layout>, reported_at: Moment }

pub data State {
  machine: Machine = Machine { name: "" },
  plan: Plan? = none,
  loading: Loading? = none,
}

// This is none until there's both a report and a plan.
pub fn State.changeover(self) -> Changeover? {
  claim if @loading is some(loading) and @plan is some(plan) {
    result is some(found)
      and are_possible(loading.layout.value, found.moves)
      and lead_to(loading.layout.value, found.moves, plan.layout.value)
  } else {
    result is none
  }

  changeover.between((try @loading).layout.value, (try @plan).layout.value)
}

pub type Status = needs_report | needs_plan | needs_moves | ready
pub Status is Json

pub fn State.status(self) -> Status {
  claim (result == :ready)
    == (@loading is some(loading)
      and @plan is some(plan)
      and same_places(loading.layout.value, plan.layout.value))

  loading = @loading else return :needs_report
  plan = @plan else return :needs_plan
  if loading.layout.value == plan.layout.value { :ready } else { :needs_moves }
}

spec fn same_places(a: Layout, b: Layout) -> Bool {
  every part: Text { a.place_of(part) == b.place_of(part) }
}

pub fn State.set_plan(edit self, take plan: Plan) { @plan = plan }

// What a machine says of the spare slot, which it may not be able to see.
pub type Spare = unseen | empty | holds(Text)

pub data Report { slots: Layout, spare: Spare } where slots.part_in(:spare) is none

// A report replaces whatever was believed before.
pub fn State.report(edit self, report: Report, now: Moment) {
  claim @loading is some(loading) and every slot: Int {
    loading.layout.value.part_in(:slot(slot)) == report.slots.part_in(:slot(slot))
  }

  in_spare: Text? = match report.spare {
    :unseen => @loading?.layout.value.part_in(:spare)
    :empty => none
    :holds(part) => part
  }

  // A part that was last known to be in the spare slot may since have turned up in a feeder.
  var layout = report.slots
  if in_spare is some(part) and layout.place_of(part) == :holding {
    layout.make(Move { part, from: :holding, to: :spare })
  }

  @loading = Loading { layout: AsText(layout), reported_at: now }
}
