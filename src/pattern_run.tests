import ./bond
import ./samples { english_bond, flemish_bond }

// Returns the lengths of the pieces in a run of one course.
fn pieces(wall: Wall, course: Int, start: Int, end: Int) -> List<Int> {
  joints = lay(wall, Span { start, end }, bond.guides_on(wall, bond.ideal_rod(wall))[course])
  starts = [start] + joints.map(joint => joint.end)
  ends = joints.map(joint => joint.start) + [end]
  List.filled_by(starts.size, index => ends[index] - starts[index])
}

test "a run has the pattern's bricks, cut off at its ends" {
  wall = flemish_bond(2000, 150)
  expect pieces(wall, 0, 0, 777) == [102, 215, 102, 215, 102]
  expect pieces(wall, 1, 0, 777) == [158, 102, 215, 102, 159]
  expect pieces(wall, 0, 262, 740) == [65, 102, 215, 65]
}

test "a sliver goes to the header beside it" {
  expect pieces(english_bond(2000, 150), 0, 38, 514) == [176, 102, 177]
}

test "a sliver and the stretcher beside it are laid as two pieces" {
  expect pieces(english_bond(2000, 150), 1, 94, 907) == [177, 104, 215, 103, 178]
}
