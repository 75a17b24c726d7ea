// Sets out a brick wall around its doors and windows, or a job of walls that meet at corners. All
// lengths are whole millimeters.

import ./src/job { Corners, Job }
import ./src/job_problem { JobProblem }
import ./src/job_rules
import ./src/plan { JobPlan, JobSuggestion, Plan, Suggestion }
import ./src/problem { Problem }
import ./src/rules
import ./src/setting_out
import ./src/shift_promises { job_with_moves, with_moves }
import ./src/shifts
import ./src/wall { Wall }

// Sets out every row, with each opening just where it's drawn.
export fn set_out(wall: Wall) -> Plan fails Problem {
  claim succeeds == problem.makes_sense(wall)
  claim if succeeds { rules.keeps_rules(wall, result.rows, Corners {}) }
  claim if succeeds { setting_out.is_true_of_its_rows(wall, result) }

  problem.check(wall)
  made = setting_out.make_plan(wall)
  insist_on_rules(wall, made)
  made
}

// Looks for moves of the openings that aren't fixed, by up to `max_shift` along and up or down,
// that leave less area unbuilt, or as much with fewer cuts. Openings that are drawn in line, or
// touching, move together. If it finds no such moves, it returns the wall as drawn.
export fn suggest_shifts(wall: Wall, max_shift: Int) -> Suggestion fails Problem {
  claim succeeds == (problem.makes_sense(wall) and max_shift >= 0)
  claim if succeeds {
    shift_promises.moves_are_allowed(wall.openings, result.shifts, result.openings, max_shift)
  }

  claim if succeeds { shift_promises.keeps_the_design(wall, result.openings) }
  claim if succeeds { shift_promises.stay_in_line(wall.openings, result.openings) }
  claim if succeeds { problem.makes_sense(with_moves(wall, result)) }
  claim if succeeds {
    rules.keeps_rules(with_moves(wall, result), result.plan.rows, Corners {})
  }

  claim if succeeds {
    setting_out.is_true_of_its_rows(with_moves(wall, result), result.plan)
  }

  claim if succeeds {
    if set_out(with_moves(wall, result)) returns redrawn { result.plan == redrawn }
  }

  claim if set_out(wall) returns as_drawn {
    if succeeds { shift_promises.is_worthwhile(result, as_drawn) }
  }

  problem.check(wall)
  if max_shift < 0 { fail :bad_max_shift }
  suggestion = shifts.suggest(wall, max_shift)
  insist_on_rules(Wall { ..wall, openings: suggestion.openings }, suggestion.plan)
  suggestion
}

// Sets out two, three or four walls together, on the same rows and bonded at their corners.
export fn set_out_job(job: Job) -> JobPlan fails JobProblem {
  claim succeeds == job_problem.makes_sense(job)
  claim if succeeds { job_rules.keeps_rules(job, result.walls) }
  claim if succeeds { setting_out.is_true_of_all_rows(job, result) }

  job_problem.check(job)
  made = setting_out.make_job_plan(job)
  insist_on_job_rules(job, made)
  made
}

// Looks for shifts as `suggest_shifts` does, and judges them on the whole job. Openings with level
// sills or heads move up or down together even in different walls, and none comes nearer to a
// corner than a brick's length.
export fn suggest_job_shifts(job: Job, max_shift: Int) -> JobSuggestion fails JobProblem {
  claim succeeds == (job_problem.makes_sense(job) and max_shift >= 0)
  claim if succeeds {
    shift_promises.all_moves_are_allowed(job, result.shifts, result.walls, max_shift)
  }

  claim if succeeds { shift_promises.keeps_the_job(job, result.walls) }
  claim if succeeds { job_problem.makes_sense(job_with_moves(job, result)) }
  claim if succeeds {
    job_rules.keeps_rules(job_with_moves(job, result), result.plan.walls)
  }

  claim if succeeds {
    setting_out.is_true_of_all_rows(job_with_moves(job, result), result.plan)
  }

  claim if succeeds {
    if set_out_job(job_with_moves(job, result)) returns redrawn { result.plan == redrawn }
  }

  claim if set_out_job(job) returns as_drawn {
    if succeeds { shift_promises.is_worthwhile_for_job(result, as_drawn) }
  }

  job_problem.check(job)
  if max_shift < 0 { fail JobProblem { reason: :as_for_one_wall(:bad_max_shift) } }
  suggestion = shifts.suggest_for_job(job, max_shift)
  insist_on_job_rules(Job { ..job, walls: suggestion.walls }, suggestion.plan)
  suggestion
}

// Only a bug in the search can fail this, and a wrong plan mustn't reach a quote.
fn insist_on_rules(wall: Wall, made: Plan) {
  claim rules.keeps_rules(wall, made.rows, Corners {})

  if not rules.check(wall, made.rows) { panic("the rows that were laid break a rule") }
}

fn insist_on_job_rules(job: Job, made: JobPlan) {
  claim job_rules.keeps_rules(job, made.walls)

  if not job_rules.check(job, made.walls) { panic("the rows that were laid break a rule") }
}

// Returns a sentence for the user, which counts openings and courses from 1.
export fn describe(refusal: Problem) -> Text { "{refusal}" }

// Returns a sentence for the user, which names any wall at fault.
export fn describe_job_problem(refusal: JobProblem) -> Text { "{refusal}" }
