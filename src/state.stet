// All that's known about one machine, and each way in which that can change.
import json { AsText }
import sql { Row }
import ./layout { Layout, Move }

pub data Machine is Row { name: Text }

pub data Plan { job: Text, layout: AsText<Layout> } where layout.value.part_in(:spare) is none
pub Plan is Row

// What's on the machine, and when it last reported.
pub data Loading is Row { layout: AsText<Layout>, reported_at: Moment }

pub data State {
  machine: Machine = Machine { name: "" },
  plan: Plan? = none,
  loading: Loading? = none,
}

pub fn State.set_plan(edit self, take plan: Plan) { @plan = plan }

// What a machine says of the spare slot, which it may not be able to see.
pub type Spare = unseen | empty | holds(Text)

pub data Report { slots: Layout, spare: Spare } where slots.part_in(:spare) is none

// A report replaces whatever was believed before.
pub fn State.report(edit self, report: Report, now: Moment) {
  claim @loading is some(loading) and every slot: Int {
    loading.layout.value.part_in(:slot(slot)) == report.slots.part_in(:slot(slot))
  }

  in_spare: Text? = match report.spare {
    :unseen => @loading?.layout.value.part_in(:spare)
    :empty => none
    :holds(part) => part
  }

  // A part that was last known to be in the spare slot may since have turned up in a feeder.
  var layout = report.slots
  if in_spare is some(part) and layout.place_of(part) == :holding {
    layout.make(Move { part, from: :holding, to: :spare })
  }

  @loading = Loading { layout: AsText(layout), reported_at: now }
}
