import ./samples { english_bond, fixed, flemish_bond, stretcher_bond }
import ./wall { Brick }

fn plain() -> Wall { stretcher_bond(3000, 2400) }

test "the common bonds are accepted" {
  check(plain())
  check(english_bond(3000, 2400))
  check(flemish_bond(max_length, max_length))
}

test "a size out of range is refused" {
  size = each(Int.min_value(), -1, 0, max_length + 1, Int.max_value())
  expect check(Wall { ..plain(), length: size }) fails :bad_wall_size
  expect check(Wall { ..plain(), height: size }) fails :bad_wall_size
  expect check(Wall {
    ..plain(),
    brick: Brick { ..plain().brick, width: size },
  }) fails :bad_brick_size

  expect check(Wall { ..plain(), min_piece: size }) fails :bad_min_piece
  expect check(stretcher_bond(3000, 2400, [fixed(0, 0, size, 100)])) fails :bad_opening(0)
}

test "joints, offsets and kerfs out of range are refused" {
  joint = each(
    JointLimits { min: 0, ideal: 10, max: 12 },
    JointLimits { min: 11, ideal: 10, max: 12 },
    JointLimits { min: 8, ideal: 10, max: 9 },
  )

  expect check(Wall { ..plain(), vertical_joint: joint }) fails :bad_vertical_joint
  expect check(Wall { ..plain(), bed_joint: joint }) fails :bad_bed_joint
  expect check(Wall { ..plain(), min_offset: -1 }) fails :bad_min_offset
  expect check(Wall { ..plain(), saw_kerf: -1 }) fails :bad_saw_kerf
}

test "a pattern needs courses, each with faces and an indent under one brick" {
  course = each(Course { faces: [], indent: 0 }, Course { faces: [:stretcher], indent: 12 })
  expect check(Wall { ..plain(), pattern: [] }) fails :empty_pattern
  expect check(Wall { ..plain(), pattern: [course] }) fails :bad_course(0)
}

test "headers have to pair up with a stretcher, and be no smaller than the minimum" {
  english = english_bond(3000, 2400)
  expect check(Wall {
    ..english,
    brick: Brick { ..english.brick, width: 90 },
  }) fails :headers_dont_fit

  expect check(Wall { ..english, min_piece: 103 }) fails :bad_min_piece
}

test "the offset can be as large as the pattern's own lap, and no larger" {
  (wall, lap) = each((plain(), 102), (english_bond(900, 900), 46), (flemish_bond(900, 900), 46))
  check(Wall { ..wall, min_offset: lap })
  expect check(Wall { ..wall, min_offset: lap + 1 }) fails :pattern_breaks_offset(0)
}

test "stack bond needs an offset of 0" {
  stack = Wall { ..plain(), pattern: [Course { faces: [:stretcher], indent: 0 }] }
  expect check(stack) fails :pattern_breaks_offset(0)
  check(Wall { ..stack, min_offset: 0 })
}

test "openings may touch the edges and each other, but not cross them" {
  door = fixed(0, 0, 900, 2400)
  check(stretcher_bond(3000, 2400, [door, fixed(900, 900, 2100, 600)]))
  expect check(stretcher_bond(3000, 2400, [door, fixed(901, 900, 2100, 600)])) fails :bad_opening(1)
  expect check(stretcher_bond(3000, 2400, [
    door,
    fixed(899, 900, 600, 600),
  ])) fails :overlapping_opening(1)
}

test "any description is accepted or refused without a panic" (wall: Wall) {
  check(wall) catch problem { expect not "{problem}".is_empty() }
}
