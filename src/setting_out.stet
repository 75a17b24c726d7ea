// Turns a wall that has been checked into a plan.

import ./materials
import ./misfits
import ./plan { Plan }
import ./rows
import ./wall { Wall }

pub fn make_plan(wall: Wall) -> Plan {
  laid = rows.lay_rows(wall)
  Plan {
    rows: laid,
    misfits: misfits.find(wall, laid),
    cuts: materials.cutting_list(wall, laid),
    quantities: materials.quantities(wall, laid),
  }
}
