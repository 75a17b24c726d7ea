// What a suggestion promises, in the terms that its claims use. None of this runs, and it's written
// apart from the code that it judges.

import ./job { Job, JobWall }
import ./job_problem
import ./plan { JobPlan, JobSuggestion, Plan, Shift, Suggestion }
import ./problem
import ./wall { Opening, Wall }

// Each opening is where it was drawn plus its shift, which is within the limit, and is nothing if
// it's fixed.
pub spec fn moves_are_allowed(
  drawn: [Opening],
  shifts: [Shift],
  moved: [Opening],
  max_shift: Int,
) -> Bool {
  shifts.size == drawn.size
    and moved.size == drawn.size
    and every i in 0..drawn.size { is_allowed_move(drawn[i], shifts[i], moved[i], max_shift) }
}

spec fn is_allowed_move(drawn: Opening, shift: Shift, moved: Opening, max_shift: Int) -> Bool {
  moved.x == drawn.x + shift.dx
    and moved.y == drawn.y + shift.dy
    and moved.width == drawn.width
    and moved.height == drawn.height
    and moved.is_fixed == drawn.is_fixed
    and is_allowed_shift(drawn, shift, max_shift)
}

pub spec fn is_allowed_shift(drawn: Opening, shift: Shift, max_shift: Int) -> Bool {
  -max_shift <= shift.dx <= max_shift
    and -max_shift <= shift.dy <= max_shift
    and (not drawn.is_fixed or (shift.dx == 0 and shift.dy == 0))
}

// The moved openings are inside the wall and clear of each other. Each touches just the edges of
// the wall, and the other openings, that it was drawn touching, and passes none of them.
pub spec fn keeps_the_design(wall: Wall, moved: [Opening]) -> Bool {
  drawn = wall.openings
  moved.size == drawn.size
    and problem.openings_fit(wall, moved)
    and (every i in 0..drawn.size { are_on_same_edges(wall, drawn[i], moved[i]) })
    and every j in 0..drawn.size {
      every i in 0..j {
        have_space(moved[i], moved[j]) == have_space(drawn[i], drawn[j])
          and keep_their_order(drawn[i], drawn[j], moved[i], moved[j])
          and keep_their_order(drawn[j], drawn[i], moved[j], moved[i])
      }
    }
}

spec fn are_on_same_edges(wall: Wall, a: Opening, b: Opening) -> Bool {
  (a.x == 0) == (b.x == 0)
    and (a.y == 0) == (b.y == 0)
    and (a.x + a.width == wall.length) == (b.x + b.width == wall.length)
    and (a.y + a.height == wall.height) == (b.y + b.height == wall.height)
}

spec fn have_space(a: Opening, b: Opening) -> Bool {
  a.x + a.width < b.x or b.x + b.width < a.x or a.y + a.height < b.y or b.y + b.height < a.y
}

// If a was drawn wholly to the left of b, or under it, it doesn't end up on the other side.
spec fn keep_their_order(a: Opening, b: Opening, moved_a: Opening, moved_b: Opening) -> Bool {
  (a.x + a.width > b.x or moved_a.x < moved_b.x + moved_b.width)
    and (a.y + a.height > b.y or moved_a.y < moved_b.y + moved_b.height)
}

// Sills, heads, jambs and center lines that were drawn in line still are, and openings that were
// drawn touching have moved as one. This is true of every pair, and so of any chain of them.
pub spec fn stay_in_line(drawn: [Opening], moved: [Opening]) -> Bool {
  moved.size == drawn.size and every j in 0..drawn.size {
    every i in 0..j { pair_stays_in_line(drawn[i], drawn[j], moved[i], moved[j]) }
  }
}

spec fn pair_stays_in_line(a: Opening, b: Opening, moved_a: Opening, moved_b: Opening) -> Bool {
  is_plumb = a.x == b.x or a.x + a.width == b.x + b.width or 2 * a.x + a.width == 2 * b.x + b.width
  (if are_level(a, b) or not have_space(a, b) { moved_a.y - a.y == moved_b.y - b.y })
    and (if is_plumb or not have_space(a, b) { moved_a.x - a.x == moved_b.x - b.x })
}

spec fn are_level(a: Opening, b: Opening) -> Bool { a.y == b.y or a.y + a.height == b.y + b.height }

// Sills and heads that were drawn level in two different walls still are.
pub spec fn stay_level(a: [Opening], b: [Opening], moved_a: [Opening], moved_b: [Opening]) -> Bool {
  moved_a.size == a.size and moved_b.size == b.size and every i in 0..a.size {
    every j in 0..b.size {
      if are_level(a[i], b[j]) { moved_a[i].y - a[i].y == moved_b[j].y - b[j].y }
    }
  }
}

// Each wall keeps its own design, with no opening too near a corner, and stays level with the rest.
pub spec fn keeps_the_job(job: Job, moved: [JobWall]) -> Bool {
  drawn = job.walls
  moved.size == drawn.size and every w in 0..drawn.size {
    moved[w].length == drawn[w].length
      and keeps_the_design(job.wall(drawn[w]), moved[w].openings)
      and stay_in_line(drawn[w].openings, moved[w].openings)
      and (every opening in moved[w].openings { job_problem.is_clear_of_corners(job, w, opening) })
      and every v in 0..w {
        stay_level(drawn[v].openings, drawn[w].openings, moved[v].openings, moved[w].openings)
      }
  }
}

pub spec fn all_moves_are_allowed(
  job: Job,
  shifts: [List<Shift>],
  moved: [JobWall],
  max_shift: Int,
) -> Bool {
  shifts.size == job.walls.size and moved.size == job.walls.size and every w in 0..job.walls.size {
    moves_are_allowed(job.walls[w].openings, shifts[w], moved[w].openings, max_shift)
  }
}

pub spec fn unbuilt(plan: Plan) -> Int { plan.misfits.sum(misfit => misfit.width * misfit.height) }

pub spec fn is_better(plan: Plan, other: Plan) -> Bool {
  unbuilt(plan) < unbuilt(other)
    or (unbuilt(plan) == unbuilt(other)
      and plan.quantities.cut_pieces < other.quantities.cut_pieces)
}

// It's either better than the plan as drawn, or is that plan with nothing moved.
pub spec fn is_worthwhile(suggestion: Suggestion, as_drawn: Plan) -> Bool {
  is_better(suggestion.plan, as_drawn)
    or (identical(suggestion.plan, as_drawn)
      and every shift in suggestion.shifts { shift.dx == 0 and shift.dy == 0 })
}

pub spec fn with_moves(wall: Wall, suggestion: Suggestion) -> Wall {
  Wall { ..wall, openings: suggestion.openings }
}

pub spec fn unbuilt_in_job(plan: JobPlan) -> Int {
  plan.walls.sum(own => own.misfits.sum(misfit => misfit.width * misfit.height))
}

// It's either better than the plan as drawn, over all the walls, or is that plan with nothing
// moved.
pub spec fn is_worthwhile_for_job(suggestion: JobSuggestion, as_drawn: JobPlan) -> Bool {
  plan = suggestion.plan
  unbuilt_in_job(plan) < unbuilt_in_job(as_drawn)
    or (unbuilt_in_job(plan) == unbuilt_in_job(as_drawn)
      and plan.quantities.cut_pieces < as_drawn.quantities.cut_pieces)
    or (identical(plan, as_drawn) and every own in suggestion.shifts {
      every shift in own { shift.dx == 0 and shift.dy == 0 }
    })
}

pub spec fn job_with_moves(job: Job, suggestion: JobSuggestion) -> Job {
  Job { ..job, walls: suggestion.walls }
}
