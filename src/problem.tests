import ./samples { english_bond, fixed, flemish_bond, stretcher_bond }
import ./wall { Face }

fn plain() -> Wall { stretcher_bond(3000, 2400) }

test "the common bonds are accepted" {
  check(plain())
  check(english_bond(3000, 2400))
  check(flemish_bond(max_length, max_length))
}

test "a size out of range is refused" {
  size = each(Int.min_value(), -1, 0, max_length + 1, Int.max_value())
  expect check(Wall { ..plain(), length: size }) fails :bad_wall_size
  expect check(Wall { ..plain(), height: size }) fails :bad_wall_size
  expect check(Wall {
    ..plain(),
    brick: Brick { ..plain().brick, width: size },
  }) fails :bad_brick_size

  expect check(Wall { ..plain(), min_piece: size }) fails :bad_min_piece
  expect check(stretcher_bond(3000, 2400, [fixed(0, 0, size, 100)])) fails :bad_opening(0)
}

test "joints, offsets and kerfs out of range are refused" {
  joint = each(
    JointLimits { min: 0, ideal: 10, max: 12 },
    JointLimits { min: 11, ideal: 10, max: 12 },
    JointLimits { min: 8, ideal: 10, max: 9 },
  )

  expect check(Wall { ..plain(), vertical_joint: joint }) fails :bad_vertical_joint
  expect check(Wall { ..plain(), bed_joint: joint }) fails :bad_bed_joint
  expect check(Wall { ..plain(), min_offset: -1 }) fails :bad_min_offset
  expect check(Wall { ..plain(), saw_kerf: -1 }) fails :bad_saw_kerf
}

test "a pattern needs courses, each with faces and an indent under one brick" {
  course = each(Course { faces: [], indent: 0 }, Course { faces: [:stretcher], indent: 12 })
  expect check(Wall { ..plain(), pattern: [] }) fails :empty_pattern
  expect check(Wall { ..plain(), pattern: [course] }) fails :bad_course(0)
  expect check(Wall { ..plain(), pattern: plain().pattern + [course] }) fails :bad_course(2)
}

test "a reason counts openings and courses from 1" {
  (problem, start) = each(
    (Problem.bad_course(1), "course 2 needs"),
    (Problem.pattern_breaks_offset(1), "course 2 laps"),
    (Problem.bad_opening(1), "opening 2 is empty"),
    (Problem.overlapping_opening(1), "opening 2 overlaps"),
  )

  expect "{problem}".starts_with(start)
}

test "headers have to pair up with a stretcher, and be no smaller than the minimum" {
  english = english_bond(3000, 2400)
  expect check(Wall {
    ..english,
    brick: Brick { ..english.brick, width: 90 },
  }) fails :headers_dont_fit

  expect check(Wall { ..english, min_piece: 103 }) fails :bad_min_piece
}

test "the offset can be as large as the pattern's own lap, and no larger" {
  (wall, lap) = each((plain(), 102), (english_bond(900, 900), 46), (flemish_bond(900, 900), 46))
  check(Wall { ..wall, min_offset: lap })
  expect check(Wall { ..wall, min_offset: lap + 1 }) fails :pattern_breaks_offset(0)
}

test "stack bond needs an offset of 0" {
  stack = Wall { ..plain(), pattern: [Course { faces: [:stretcher], indent: 0 }] }
  expect check(stack) fails :pattern_breaks_offset(0)
  check(Wall { ..stack, min_offset: 0 })
}

test "openings may touch the edges and each other, but not cross them" {
  door = fixed(0, 0, 900, 2400)
  check(stretcher_bond(3000, 2400, [door, fixed(900, 900, 2100, 600)]))
  expect check(stretcher_bond(3000, 2400, [door, fixed(901, 900, 2100, 600)])) fails :bad_opening(1)
  expect check(stretcher_bond(3000, 2400, [
    door,
    fixed(899, 900, 600, 600),
  ])) fails :overlapping_opening(1)
}

test "any description is accepted or refused without a panic" (wall: Wall) {
  check(wall) catch problem { expect not "{problem}".is_empty() }
}

type Twelfths = Int where 0 <= it <= 11

// Returns where a course's joints fall in a long wall, by walking along it.
fn joints_along(course: Course) -> List<Int> {
  var joints: List<Int> = [course.indent]
  for i in 0..60 {
    joints.push(joints[i] + if course.faces[i % course.faces.size] is :header { 6 } else { 12 })
  }

  joints
}

test "two courses' joints come as close as a walk along the wall finds" (
  first: Face,
  lower_faces: List<Face>,
  upper_faces: List<Face>,
  lower_indent: Twelfths,
  upper_indent: Twelfths,
) {
  lower = Course { faces: [first] + lower_faces.first_items(3), indent: lower_indent }
  upper = Course { faces: upper_faces.first_items(3) + [first], indent: upper_indent }
  above = joints_along(upper)
  distances = joints_along(lower).flat_map(below => above.map(joint => (joint - below).abs()))
  expect distances.min() == closest_joints(lower, upper)
}

test "the last course has to lap the first too" {
  pattern = plain().pattern + [Course { faces: [:stretcher], indent: 1 }]
  expect check(Wall { ..plain(), pattern }) fails :pattern_breaks_offset(2)
}
