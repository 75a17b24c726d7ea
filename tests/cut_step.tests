// A cut step rounds the cut pieces, and changes nothing else but the joints beside them.

import ../brickwall { set_out, set_out_job, suggest_shifts }
import ../src/job { Job }
import ../src/plan { Cut, Plan, Row, Shift }
import ../src/samples {
  Digit, Toy, english_bond, fixed, house_front, movable, plain_job, with_step,
}
import ../src/wall { JointLimits, Wall }
import ./checks { is_cut }

fn stretchers(count: Int, length: Int) -> Cut { Cut { face: :stretcher, length, count } }

// For rows that each have a cut piece at one end, returns its length and that of its joint.
fn pieces_and_joints(made: Plan) -> List<(Int, Int)> {
  made.rows.map(row => {
    parts = if is_cut(row.parts[0]) { copy row.parts } else { row.parts.reversed() }
    (parts[0].length, parts[1].length)
  })
}

// Returns all that a step mustn't change in a wall's rows.
fn fixed_parts(rows: [Row]) -> List<Row> {
  rows.map(row => Row {
    ..row,
    parts: row.parts.filter(part => part.kind is not :joint and not is_cut(part)),
  })
}

test "pieces go to the nearer multiple of the step, and their joints take up the difference" {
  wall = house_front(792, 150, [])
  expect set_out(wall).cuts == [stretchers(1, 117), stretchers(1, 113)]
  expect set_out(with_step(wall, each(1, 1_000_000))) == set_out(wall)
  made = set_out(with_step(wall, 5))
  expect made.cuts == [stretchers(2, 115)]
  expect pieces_and_joints(made) == [(115, 12), (115, 8)]
  expect made.quantities.bricks == 8 and made.quantities.mortar_cubic_mm == 2_040_000
}

test "a piece that's halfway between two multiples goes to the shorter" {
  made = set_out(with_step(house_front(792, 150, []), 2))
  expect pieces_and_joints(made) == [(116, 11), (112, 11)]
  expect made.quantities.mortar_cubic_mm == 2_053_260
}

test "two rounded pieces come from one brick" {
  wall = house_front(332, 150, [])
  (before, after) = (set_out(wall), set_out(with_step(wall, 5)))
  expect before.cuts == [stretchers(2, 107)] and after.cuts == [stretchers(2, 105)]
  expect before.quantities.bricks == 4 and before.quantities.mortar_cubic_mm == 809_880
  expect after.quantities.bricks == 3 and after.quantities.mortar_cubic_mm == 836_400
}

test "rounding adds bricks if two rounded halves no longer come from one" {
  wall = Wall { ..house_front(2132, 2400, [fixed(554, 0, 910, 2100)]), saw_kerf: 6 }
  (before, after) = (set_out(wall), set_out(with_step(wall, 5)))
  expect before.quantities.whole_bricks == 162
  expect before.cuts == [stretchers(60, 102)] and before.quantities.bricks == 192
  expect after.cuts == [stretchers(58, 105), stretchers(2, 100)] and after.quantities.bricks == 220
  expect set_out(Wall { ..wall, cut_step: 5, saw_kerf: 3 }).quantities.bricks == 192
}

test "a piece isn't rounded up to a whole brick" {
  vertical_joint = JointLimits { min: 10, ideal: 10, max: 14 }
  wall = Wall { ..house_front(438, 75, []), vertical_joint }
  expect set_out(wall).cuts == [stretchers(1, 213)]
  expect pieces_and_joints(set_out(with_step(wall, 5))) == [(210, 13)]
}

test "headers are rounded too, and so are the stretchers behind the face" {
  wall = english_bond(912, 150)
  header = Cut { face: :header, length: 69, count: 1 }
  expect set_out(wall).cuts == [stretchers(2, 158), stretchers(2, 126), header]
  made = set_out(with_step(wall, 5))
  expect made.cuts == [stretchers(2, 160), stretchers(2, 125), Cut { ..header, length: 70 }]
  expect made.quantities.bricks == 18 and made.quantities.mortar_cubic_mm == 6_123_800
}

test "a job's pieces are rounded in every wall" {
  job = plain_job([3100, 4500, 3100, 4500])
  expect set_out_job(job).cuts == [stretchers(32, 176), stretchers(32, 175)]
  made = set_out_job(Job { ..job, cut_step: 5 })
  expect made.cuts == [stretchers(64, 175)]
  expect made.quantities.bricks == 2112 and made.quantities.mortar_cubic_mm == 627_504_000
}

test "a suggestion has the same shifts with a step, and a rounded plan" {
  wall = house_front(3000, 2400, [movable(1140, 0, 910, 2100)])
  found = suggest_shifts(with_step(wall, 5), 50)
  expect found.shifts == [Shift { dx: -30, dy: 0 }]
  expect found.shifts == suggest_shifts(wall, 50).shifts
  expect found.plan.cuts == [stretchers(30, 100), stretchers(14, 85), stretchers(16, 80)]
  expect found.plan.quantities.bricks == 320
  expect found.plan.quantities.mortar_cubic_mm == 89_831_400
}

test "a step changes none of a wall's shifts, whole bricks or misfits, nor how many cuts it has" (
  toy: Toy,
  step: Digit,
  max_shift: Digit,
) {
  set_time_limit(120s)
  unrounded = suggest_shifts(toy.wall(), max_shift / 3)
  found = suggest_shifts(with_step(toy.wall(), step), max_shift / 3)
  expect found.shifts == unrounded.shifts
  expect fixed_parts(found.plan.rows) == fixed_parts(unrounded.plan.rows)
  expect found.plan.misfits == unrounded.plan.misfits
  expect found.plan.quantities.cut_pieces == unrounded.plan.quantities.cut_pieces
}
