import ./elevation { Showing }
import ./samples { House, fixed, stretcher_bond }

fn lay_ideal(wall: Wall) -> List<List<Span>>? { lay(Elevation.alone(wall), bond.ideal_rod(wall)) }

// Checks that the course can be cut off at both ends of a stretch, and leave only legal pieces.
fn expect_legal_pieces(wall: Wall, joints: [Span], start: Int, end: Int) {
  var at = start
  for joint in joints.filter(each_joint => start < each_joint.end and each_joint.start < end) {
    expect wall.min_piece <= joint.start - at <= 215
    expect 8 <= joint.end - joint.start <= 12
    at = joint.end
  }

  expect wall.min_piece <= end - at <= 215
}

test "a wall of whole bricks is set out in the pattern" {
  courses = lay_ideal(stretcher_bond(665, 150)) else panic("no bond")
  expect courses.map(joints => joints.map(joint => joint.end)) == [[225, 450], [112, 337, 562]]
}

test "there's no dry bond where two rows can't be bonded" {
  expect lay_ideal(Wall { ..stretcher_bond(250, 150), min_piece: 100, min_offset: 56 }) is none
}

test "a pier that's too narrow doesn't stop the rest from being set out" {
  wall = stretcher_bond(2000, 150, [fixed(30, 0, 900, 75)])
  for joints in lay_ideal(wall) else panic("no bond") {
    expect_legal_pieces(wall, joints, 930, 2000)
  }
}

test "every row of a house wall can be cut out of two courses that keep the offset" (house: House) {
  set_time_limit(120s)
  for (min_piece, min_offset) in [(102, 56), (65, 75)] {
    wall = Wall { ..house.wall(stretcher_bond), min_piece, min_offset }
    courses = lay_ideal(wall) else panic("no bond")
    for a in courses[0] {
      expect courses[1].all(b => max(a.start - b.end, b.start - a.end) >= min_offset)
    }

    starts = [0] + wall.openings.map(opening => opening.right())
    ends = wall.openings.map(opening => opening.x) + [wall.length]
    for joints in courses {
      expect_legal_pieces(wall, joints, 0, wall.length)
      for pier, start in starts { expect_legal_pieces(wall, joints, start, ends[pier]) }
    }
  }
}

test "the two courses take turns to have a whole stretcher and an end at each corner" {
  wall = stretcher_bond(each(1000, 1777), 150)
  (left, right) = (each(Showing.all), each(Showing.all))
  elevation = Elevation.new(wall, Elevation.alone(wall).levels, left, right)
  for course, joints in lay(elevation, bond.ideal_rod(wall)) else panic("no bond") {
    expect joints.first()?.start == elevation.left_brick(course)?.length
    expect joints.last()?.end == elevation.right_brick(course)?.x
  }
}
