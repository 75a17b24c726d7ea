// Sets out a brick wall around its doors and windows. All lengths are whole millimeters.

import ./src/plan { Plan }
import ./src/problem { Problem }
import ./src/rules
import ./src/setting_out
import ./src/wall { Wall }

// Sets out every row, with each opening just where it's drawn.
export fn set_out(wall: Wall) -> Plan fails Problem {
  claim if succeeds { rules.keeps_rules(wall, result.rows) }

  problem.check(wall)
  made = setting_out.make_plan(wall)
  if not rules.check(wall, made.rows) { panic("the rows that were laid break a rule") }
  made
}

// Returns a sentence for the user, which counts openings and courses from 1.
export fn describe(refusal: Problem) -> Text { "{refusal}" }
