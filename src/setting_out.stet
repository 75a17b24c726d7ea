// Turns a wall or a job that has been checked into a plan.

import ./elevation { Elevation }
import ./gauge
import ./job { Corners, Job }
import ./job_problem
import ./job_rules
import ./materials
import ./misfits
import ./plan { JobPlan, Plan, Row, WallPlan, area_of }
import ./problem
import ./rounding
import ./row_parts
import ./rows
import ./rules
import ./turns { Score }
import ./wall { Wall }

pub spec fn is_true_of_its_rows(wall: Wall, plan: Plan) -> Bool {
  misfits.cover_the_unbuilt(wall, plan.rows, plan.misfits)
    and materials.lists_the_cuts(wall, plan.rows, plan.cuts)
    and materials.are_the_quantities(wall, plan.rows, plan.quantities)
}

// A search makes several plans, and only the one that's returned has its rows checked.
pub spec fn is_true_once_checked(wall: Wall, plan: Plan) -> Bool {
  opaque

  not (problem.makes_sense(wall) and rules.keeps_rules(wall, plan.rows, Corners {}))
    or is_true_of_its_rows(wall, plan)
}

pub fn make_plan(wall: Wall) -> Plan { plan_for(wall, lay_and_round(Elevation.alone(wall))) }

// Rounding changes no gap and no count of cuts, so corners and shifts are judged without it.
fn lay_and_round(elevation: Elevation) -> List<Row> {
  var laid = rows.lay_rows(elevation)
  rounding.round_cuts(elevation.wall, edit laid)
  laid
}

// Returns the area of the strips, and of the piers that are too narrow, which no layout can build.
// It's far quicker than laying the rows.
pub fn least_unbuilt(job: Job) -> Int {
  levels = gauge.levels(job)
  var total = 0
  for index in 0..job.walls.size {
    areas = turns.ways(job, index, levels).map(way => {
      area_of(
        misfits.find(way.wall, row_parts.outline(way)).filter(misfit => misfit.kind is not :no_bond)
      )
    })

    total += areas.min() else panic("a wall has at least one way")
  }

  total
}

fn plan_for(wall: Wall, take laid: List<Row>) -> Plan {
  claim is_true_once_checked(wall, result)

  Plan {
    misfits: misfits.find(wall, laid),
    cuts: materials.cutting_list(wall, laid),
    quantities: materials.quantities(wall, laid),
    rows: laid,
  }
}

// Each wall's misfits are those of its rows, and the materials are those of all the rows together.
pub spec fn is_true_of_all_rows(job: Job, plan: JobPlan) -> Bool {
  plan.walls.size == job.walls.size
    and (every i in 0..job.walls.size {
      misfits.cover_the_unbuilt(job.wall(job.walls[i]), plan.walls[i].rows, plan.walls[i].misfits)
    })
    and has_the_materials(job, plan)
}

spec fn has_the_materials(job: Job, plan: JobPlan) -> Bool {
  all_rows = plan.walls.flat_map(own => own.rows)
  materials.lists_the_cuts(job.shared(), all_rows, plan.cuts)
    and materials.are_the_quantities(job.shared(), all_rows, plan.quantities)
}

pub spec fn is_true_of_job_once_checked(job: Job, plan: JobPlan) -> Bool {
  opaque

  not (job_problem.makes_sense(job) and job_rules.keeps_rules(job, plan.walls))
    or is_true_of_all_rows(job, plan)
}

pub fn make_job_plan(job: Job) -> JobPlan {
  claim is_true_of_job_once_checked(job, result)

  chosen = turns.choose(job, gauge.levels(job), way => Score.of(way.wall, rows.lay_rows(way)))
  job_plan_for(job, chosen.map(lay_and_round))
}

fn job_plan_for(job: Job, take laid: List<List<Row>>) -> JobPlan {
  claim is_true_of_job_once_checked(job, result)

  var walls = List<WallPlan>()
  for index, own in take laid {
    invariant walls.size == index and index <= job.walls.size
    invariant every i in 0..index { has_true_misfits(job.wall(job.walls[i]), walls[i]) }

    walls.push(wall_plan_for(job.wall(job.walls[index]), own))
  }

  all_rows = walls.flat_map(own => own.rows)
  JobPlan {
    cuts: materials.cutting_list(job.shared(), all_rows),
    quantities: materials.quantities(job.shared(), all_rows),
    walls,
  }
}

fn wall_plan_for(wall: Wall, take laid: List<Row>) -> WallPlan {
  claim has_true_misfits(wall, result)

  WallPlan { misfits: misfits.find(wall, laid), rows: laid }
}

spec fn has_true_misfits(wall: Wall, plan: WallPlan) -> Bool {
  not (problem.makes_sense(wall) and rules.are_arranged(wall, plan.rows))
    or misfits.cover_the_unbuilt(wall, plan.rows, plan.misfits)
}
