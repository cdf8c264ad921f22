// All that's known about one machine, and each way in which that can change.
import json { AsText }
import sql { Row }
import ./layout { Layout }

pub data Machine is Row { name: Text }

pub data Plan { job: Text, layout: AsText<Layout> } where layout.value.part_in(:spare) is none
pub Plan is Row

pub data State { machine: Machine = Machine { name: "" }, plan: Plan? = none }

pub fn State.set_plan(edit self, take plan: Plan) { @plan = plan }
