// Turns a wall that has been checked into a plan.

import ./materials
import ./misfits
import ./plan { Plan, Row }
import ./rows
import ./wall { Wall }

pub fn make_plan(wall: Wall) -> Plan { plan_for(wall, rows.lay_rows(wall)) }

// Returns the plan of a first try, which is quicker, but may have a flaw that `make_plan` avoids.
pub fn make_draft(wall: Wall) -> Plan { plan_for(wall, rows.lay_from_base(wall)) }

fn plan_for(wall: Wall, take laid: List<Row>) -> Plan {
  Plan {
    misfits: misfits.find(wall, laid),
    cuts: materials.cutting_list(wall, laid),
    quantities: materials.quantities(wall, laid),
    rows: laid,
  }
}
