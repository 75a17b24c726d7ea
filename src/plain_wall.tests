import ./measure { pieces }
import ./samples { Lap, Piece, garden_wall_bond, header_bond, raking_bond, stretcher_bond }

fn all_pieces(wall: Wall) -> List<List<Int>> {
  courses = lay(wall) else panic("no bond")
  courses.map(joints => pieces(Span { start: 0, end: wall.length }, joints))
}

test "a wall that suits its bricks starts as its indents say" {
  expect all_pieces(Wall { ..header_bond(550, 150), min_offset: 46 })
    == [[102, 102, 102, 102, 102], [158, 102, 102, 158]]
}

test "a plain wall isn't set out if two rows can't be bonded" {
  expect lay(Wall { ..header_bond(250, 150), min_piece: 102, min_offset: 46 }) is none
}

type Length = Int where 2000 <= it <= 9000

// The courses repeat, so this holds of a wall of any height.
test "each course has its own face from one end piece to the other" (
  length: Length,
  min_piece: Piece,
  min_offset: Lap,
) {
  set_time_limit(120s)
  for sample in [garden_wall_bond(length, 300), header_bond(length, 150)] {
    wall = Wall { ..sample, min_piece, min_offset: each(min_offset, 46) }
    for index, course in all_pieces(wall) {
      face = if wall.pattern[index].faces == [:header] { 102 } else { 215 }
      expect course[1..course.size - 1].all(piece => piece == face)
    }
  }
}

// Expects each joint to be about this far past the one before it in the course below.
fn expect_lap(lower: [Span], upper: [Span], distance: Int) {
  for joint in upper {
    before = lower.last_where(other => other.start < joint.start) else continue
    expect (joint.start - before.start - distance).abs() <= 25
  }
}

test "the stretchers of garden wall bond lap by about half, though the offset would allow less" (
  length: Length,
) {
  set_time_limit(120s)
  courses = lay(Wall { ..garden_wall_bond(length, 300), min_offset: 46 }) else panic("no bond")
  expect_lap(courses[0], courses[1], 112)
  expect_lap(courses[1], courses[2], 112)
}

test "stretcher bond has whole bricks that lap by about half, however the offset is eased" (
  length: Length,
  min_piece: Piece,
  easing: Lap,
) {
  set_time_limit(120s)
  widest = if length < 3000 { 100 } else { 102 }
  wall = Wall { ..stretcher_bond(length, 150), min_piece, min_offset: widest - each(0, easing) }
  courses = lay(wall) else panic("no bond")
  expect_lap(courses[0], courses[1], 112)
  for course in all_pieces(wall) { expect course[1..course.size - 1].all(piece => piece == 215) }
}

test "raking bond repeats every three rows if whole bricks can reach both ends" {
  courses = lay(Wall { ..raking_bond(3850, 225), min_offset: 56 }) else panic("no bond")
  expect courses.size == 3
  for row in 0..3 { expect_lap(courses[row], courses[(row + 1) % 3], 75) }
}

test "a line of cut pieces rakes through raking bond if whole bricks can't reach both ends" {
  courses = all_pieces(Wall { ..raking_bond(2050, 225), min_offset: 56 })
  places = courses.map(course => course[1..course.size - 1].find_where(piece => piece != 215))
  expect places[3..12] == [0, 0, 0, 1, 1, 1, 2, 2, 2]
}

// The courses repeat, so this holds of a wall of any height.
fn expect_raking(wall: Wall, distance: Int) {
  courses = lay(wall) else panic("no bond")
  for row, joints in courses {
    expect pieces(Span { start: 0, end: wall.length }, joints).count(piece => piece != 215) <= 4
    above = courses[(row + 1) % courses.size]
    if distance > 0 {
      expect_lap(joints, above, distance)
    } else {
      expect_lap(above, joints, -distance)
    }
  }
}

test "every row of raking bond laps the last by about a third, and has few cuts" (
  length: Length,
  min_piece: Piece,
  easing: Lap,
) {
  set_time_limit(120s)
  wall = Wall { ..raking_bond(length, 225), min_piece, min_offset: 65 - easing }
  expect_raking(wall, 75)
}

test "raking bond laps by about a third at its full lap, whichever way it rakes" {
  set_time_limit(120s)
  for length in 2000..2225 by 7 {
    wall = Wall { ..raking_bond(length, 225), min_offset: 65 }
    expect_raking(wall, 75)
    expect_raking(Wall { ..wall, pattern: wall.pattern.reversed() }, -75)
  }
}
