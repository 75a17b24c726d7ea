// A suggestion keeps the design, and leaves a wall or a job better off.

import ../brickwall { set_out, set_out_job, suggest_job_shifts, suggest_shifts }
import ../src/job { Job }
import ../src/plan { Cut, Plan, Shift }
import ../src/samples {
  Digit, ToyJob, fixed, header_bond, house_front, job_of, movable, side, with_rules,
}
import ./checks { has_no_misfits }

fn unbuilt(made: Plan) -> Int { made.misfits.sum(misfit => misfit.width * misfit.height) }

test "a fanlight doesn't slide along its fixed door" {
  wall = house_front(2564, 2700, [fixed(937, 0, 910, 2100), movable(937, 2100, 910, 300)])
  expect suggest_shifts(wall, 50).shifts == List.filled(2, Shift { dx: 0, dy: 0 })
}

test "a door and its fanlight move as one" {
  wall = house_front(3090, 2700, [movable(950, 0, 910, 2100), movable(950, 2100, 910, 300)])
  expect set_out(wall).quantities.cut_pieces == 150
  found = suggest_shifts(wall, 50)
  expect found.shifts[0] == found.shifts[1]
  expect found.plan.misfits == [] and found.plan.quantities.cut_pieces <= 70
}

test "a window's head stays level with a fixed door's, even though that leaves a misfit" {
  wall = house_front(4660, 2400, [fixed(1080, 0, 910, 2100), movable(2730, 1090, 1200, 1010)])
  as_drawn = set_out(wall)
  expect unbuilt(as_drawn) == 48_000 and as_drawn.quantities.cut_pieces == 118
  found = suggest_shifts(wall, 50)
  expect found.shifts[1].dy == 0
  expect unbuilt(found.plan) == 48_000 and found.plan.quantities.cut_pieces < 118
}

test "each window upstairs stays plumb with the opening under it" {
  openings = [
    movable(587, 0, 910, 2100),
    movable(587, 3600, 910, 1050),
    movable(2454, 1050, 1200, 1050),
    movable(2454, 3600, 1200, 1050),
  ]

  wall = house_front(4587, 4950, openings)
  expect set_out(wall).quantities.cut_pieces == 185
  found = suggest_shifts(wall, 50)
  expect found.shifts[0].dx == found.shifts[1].dx and found.shifts[2].dx == found.shifts[3].dx
  expect found.plan.misfits == [] and found.plan.quantities.cut_pieces < 185
}

test "a window stays centered over a fixed door" {
  wall = house_front(3450, 4950, [fixed(1100, 0, 910, 2100), movable(955, 3600, 1200, 1050)])
  expect suggest_shifts(wall, 50).shifts[1].dx == 0
}

test "a strip under a window isn't traded for a larger one over it" {
  wall = house_front(3080, 2400, [movable(670, 1015, 1200, 1090)])
  expect unbuilt(set_out(wall)) == 45_600
  expect unbuilt(suggest_shifts(wall, 50).plan) <= 16_800
}

test "a shift may narrow a pier to 1 mm, but never closes it" {
  wall = house_front(4040, 2400, [fixed(665, 0, 910, 2100), movable(1595, 1050, 1135, 1050)])
  found = suggest_shifts(wall, 30)
  expect found.shifts == [Shift { dx: 0, dy: 0 }, Shift { dx: -19, dy: 0 }]
  for (made, width) in [(set_out(wall), 20), (found.plan, 1)] {
    expect made.misfits.map(misfit => (misfit.kind, misfit.width))
      == List.filled(14, (:sliver, width))
    expect made.quantities.cut_pieces == 67
  }
}

test "a wall with no openings gets its own plan as its suggestion" {
  wall = with_rules(header_bond(8980, 2400), 65, 46)
  found = suggest_shifts(wall, 50)
  expect found.shifts == [] and found.plan == set_out(wall)
  expect found.plan.cuts == [
    Cut { face: :stretcher, length: 158, count: 32 },
    Cut { face: :stretcher, length: 132, count: 32 },
    Cut { face: :header, length: 76, count: 16 },
  ]

  expect found.plan.quantities.bricks == 2592
}

test "a window stays level with a door in the next wall, and moves along to save cuts" {
  job = job_of([
    side(2690, [fixed(665, 0, 910, 2100)]),
    side(3590, [movable(1140, 1090, 1360, 1010)]),
  ])

  expect suggest_shifts(job.wall(job.walls[1]), 50).shifts[0].dy == -12
  found = suggest_job_shifts(job, 50)
  expect found.shifts[0] == [Shift { dx: 0, dy: 0 }]
  expect found.shifts[1][0].dy == 0 and found.shifts[1][0].dx != 0
  expect found.plan.quantities.cut_pieces <= 74
}

test "level windows in different walls move down together, and along by themselves" {
  // These would be plumb, and would touch, if they were in one wall.
  windows = [movable(920, 250, 910, 450), movable(920, 250, 460, 450)]
  job = Job { ..job_of([side(2690, windows[..1]), side(2690, windows[1..])]), height: 900 }
  found = suggest_job_shifts(job, 50)
  expect has_no_misfits(found.plan)
  expect found.shifts[0][0].dy == -19 and found.shifts[1][0].dy == -19

  held = Job { ..job, walls: [job.walls[0], side(2690, [fixed(920, 250, 460, 450)])] }
  shift = suggest_job_shifts(held, 50).shifts[0][0]
  expect shift.dy == 0 and shift.dx != 0
}

test "a window moves onto the rows that another wall's sill has set" {
  job = job_of([
    side(2690, [fixed(665, 1036, 1360, 1064)]),
    side(2690, [movable(1115, 1064, 685, 912)]),
  ])

  expect not has_no_misfits(set_out_job(job))
  expect has_no_misfits(suggest_job_shifts(job, 50).plan)
}

test "a sliver at a corner is closed from either side, but never by cutting the corner brick" {
  (pier, max_shift, moved) = each((232, 30, 215), (271, 17, 288), (250, 20, 230))
  doorway = side(2690, [movable(pier, 0, 910, 300)])
  found = suggest_job_shifts(Job { ..job_of([side(890), doorway]), height: 300 }, max_shift)
  expect found.walls[1].openings[0].x == moved
  expect has_no_misfits(found.plan) == (moved != 230)
}

test "a job's suggestion is a job that's accepted, with that job's plan" (
  toy: ToyJob,
  max_shift: Digit,
) {
  set_time_limit(120s)
  job = toy.job()
  found = suggest_job_shifts(job, max_shift)
  expect found.plan == set_out_job(Job { ..job, walls: found.walls })
}
