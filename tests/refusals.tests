// What makes no sense is refused, with a reason.

import ../brickwall {
  describe, describe_job_problem, set_out, set_out_job, suggest_job_shifts, suggest_shifts,
}
import ../src/job { Job }
import ../src/job_problem { JobProblem }
import ../src/samples { fixed, job_of, plain_job, side, stretcher_bond }
import ../src/wall { Wall }
import ./checks { has_no_misfits }

test "a wall that makes no sense is refused, with a reason" {
  expect set_out(stretcher_bond(900, 900, [fixed(800, 0, 200, 200)])) fails :bad_opening(0)
  expect suggest_shifts(stretcher_bond(0, 900), 10) fails :bad_wall_size
  expect suggest_shifts(stretcher_bond(900, 900), -1) fails :bad_max_shift
  expect describe(:bad_opening(0)) == "opening 1 is empty, or isn't inside the wall"
}

test "a job that's only just large enough is set out, and one that isn't is refused" {
  (margin, is_accepted) = each((0, true), (1, false))
  job = each(
    plain_job([3000, 860 - margin, 3000]),
    plain_job([3000, 430 - margin]),
    job_of([side(3000), side(3000, [fixed(215 - margin, 1050, 900, 1050)])]),
  )

  made = set_out_job(job) catch why {
    expect not is_accepted and describe_job_problem(why).starts_with("wall 2: ")
    return
  }

  expect is_accepted and has_no_misfits(made)
}

test "a job's limit for shifts can't be negative" {
  expect suggest_job_shifts(plain_job([890, 665]), -1) fails JobProblem {
    wall_number: 0,
    reason: :as_for_one_wall(:bad_max_shift),
  }

  expect suggest_job_shifts(plain_job([890]), 10) fails JobProblem { reason: :bad_wall_count, .. }
}

test "a cut step that's negative or over a kilometer is refused, and names no wall" {
  cut_step = each(Int.min_value(), -1, 1_000_001, Int.max_value())
  wall = Wall { ..stretcher_bond(792, 150), cut_step }
  expect set_out(wall) fails :bad_cut_step
  expect suggest_shifts(wall, 50) fails :bad_cut_step
  expect describe(:bad_cut_step) == "the cut step must be from 0 to 1000000 mm"

  job = Job { ..plain_job([890, 665]), cut_step }
  expect set_out_job(job) fails JobProblem {
    wall_number: 0,
    reason: :as_for_one_wall(:bad_cut_step),
  }

  expect suggest_job_shifts(job, 50) fails JobProblem {
    wall_number: 0,
    reason: :as_for_one_wall(:bad_cut_step),
  }
}
