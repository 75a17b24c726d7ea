import ./bond
import ./measure { pieces }
import ./samples { english_bond, flemish_bond }

// Returns the lengths of the pieces in a run of one course.
fn cut_run(wall: Wall, course: Int, start: Int, end: Int) -> List<Int> {
  run = Span { start, end }
  pieces(run, lay(wall, run, bond.guides_on(wall, bond.ideal_rod(wall))[course]))
}

test "a run has the pattern's bricks, cut off at its ends" {
  wall = flemish_bond(2000, 150)
  expect cut_run(wall, 0, 0, 777) == [102, 215, 102, 215, 102]
  expect cut_run(wall, 1, 0, 777) == [158, 102, 215, 102, 159]
  expect cut_run(wall, 0, 262, 740) == [65, 102, 215, 65]
}

test "a sliver goes to the header beside it" {
  expect cut_run(english_bond(2000, 150), 0, 38, 514) == [176, 102, 177]
}

test "a sliver and the stretcher beside it are laid as two pieces" {
  expect cut_run(english_bond(2000, 150), 1, 94, 907) == [177, 104, 215, 103, 178]
}
