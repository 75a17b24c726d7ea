import ./plan { PartKind }
import ./samples { fixed, stretcher_bond }

fn row(y: Int, kinds_and_lengths: [(PartKind, Int)]) -> Row {
  var parts = List<Part>(), x = 0
  for (kind, length) in kinds_and_lengths {
    parts.push(Part { kind, x, length })
    x += length
  }

  Row { y, bed_joint: 10, parts }
}

// Returns a row of two cut pieces.
fn pair(y: Int, left: Int, joint: Int, right: Int) -> Row {
  row(y, [(:cut_stretcher, left), (:joint, joint), (:cut_stretcher, right)])
}

fn pier() -> Wall { stretcher_bond(260, 150) }

test "rows that are just within every rule pass" {
  expect check(pier(), [pair(0, 65, 8, 187), pair(75, 113, 12, 135)])
  expect check(pier(), [pair(0, 113, 12, 135), pair(75, 65, 8, 187)])
}

test "a row that's a millimeter outside one rule doesn't" {
  expect not check(pier(), [
    each(
      pair(0, 65, 8, 186),
      pair(0, 65, 8, 188),
      pair(0, 64, 8, 188),
      pair(0, 65, 7, 188),
      pair(0, 65, 13, 182),
      pair(1, 65, 8, 187),
      Row { ..pair(0, 65, 8, 187), bed_joint: 13 },
      row(0, [(:cut_stretcher, 130), (:cut_stretcher, 130)]),
      row(0, [(:stretcher, 260)]),
    ),
  ])
}

test "joints that are too close don't, on either side" {
  expect not check(pier(), [pair(0, 65, 8, 187), pair(75, 112, 12, 136)])
  expect not check(pier(), [pair(0, 112, 12, 136), pair(75, 65, 8, 187)])
}

test "a brick in an opening or above the wall doesn't" {
  expect not check(stretcher_bond(260, 150, [fixed(259, 74, 1, 1)]), [pair(0, 65, 8, 187)])
  expect not check(stretcher_bond(260, 74), [pair(0, 65, 8, 187)])
}

test "nor do two joints side by side, or one at the wall's end" {
  expect not check(stretcher_bond(260, 75), [
    each(
      row(0, [(:cut_stretcher, 120), (:joint, 10), (:joint, 10), (:cut_stretcher, 120)]),
      row(0, [(:joint, 10), (:cut_stretcher, 120), (:joint, 10), (:cut_stretcher, 120)]),
      row(0, [(:cut_stretcher, 120), (:joint, 10), (:cut_stretcher, 120), (:joint, 10)]),
    ),
  ])
}

test "a run meets its jamb with a brick, and not with a joint" {
  wall = stretcher_bond(500, 75, [fixed(200, 0, 100, 75)])
  expect check(wall, [row(0, [(:cut_stretcher, 200), (:opening, 100), (:cut_stretcher, 200)])])
  expect not check(wall, [
    each(
      row(0, [(:cut_stretcher, 190), (:joint, 10), (:opening, 100), (:cut_stretcher, 200)]),
      row(0, [(:cut_stretcher, 200), (:opening, 100), (:joint, 10), (:cut_stretcher, 190)]),
    ),
  ])
}
