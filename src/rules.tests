import ./plan { PartKind }
import ./samples { english_bond, fixed, stretcher_bond }

fn row(y: Int, kinds_and_lengths: [(PartKind, Int)]) -> Row {
  var parts = List<Part>(), x = 0
  for (kind, length) in kinds_and_lengths {
    parts.push(Part { kind, x, length })
    x += length
  }

  Row { y, bed_joint: 10, parts }
}

// Returns a row of two cut pieces.
fn pair(y: Int, left: Int, joint: Int, right: Int) -> Row {
  row(y, [(:cut_stretcher, left), (:joint, joint), (:cut_stretcher, right)])
}

fn pier() -> Wall { stretcher_bond(260, 150) }

// This has room for a thick bed joint, but not for a second row.
fn one_row() -> Wall { stretcher_bond(260, 100) }

test "rows that are just within every rule pass the check" {
  expect check(pier(), [pair(0, 65, 8, 187), pair(75, 113, 12, 135)])
  expect check(pier(), [pair(0, 113, 12, 135), pair(75, 65, 8, 187)])
}

test "a row that's a millimeter outside one rule fails the check" {
  expect check(one_row(), [pair(0, 65, 8, 187)])
  expect not check(one_row(), [
    each(
      pair(0, 65, 8, 186),
      pair(0, 65, 8, 188),
      pair(0, 64, 8, 188),
      pair(0, 65, 7, 188),
      pair(0, 65, 13, 182),
      pair(1, 65, 8, 187),
      Row { ..pair(0, 65, 8, 187), bed_joint: 13 },
      row(0, [(:cut_stretcher, 130), (:cut_stretcher, 130)]),
      row(0, [(:stretcher, 260)]),
      Row { ..pair(0, 65, 8, 187), parts: pair(0, 65, 8, 187).parts.reversed() },
    ),
  ])
}

test "joints that are too close fail the check, on either side" {
  expect not check(pier(), [pair(0, 65, 8, 187), pair(75, 112, 12, 136)])
  expect not check(pier(), [pair(0, 112, 12, 136), pair(75, 65, 8, 187)])
}

test "a brick in an opening or above the wall fails the check" {
  expect not check(stretcher_bond(260, 75, [fixed(259, 74, 1, 1)]), [pair(0, 65, 8, 187)])
  expect not check(stretcher_bond(260, 74), [pair(0, 65, 8, 187)])
}

test "two joints side by side, or one at the wall's end, fail the check" {
  expect not check(stretcher_bond(260, 75), [
    each(
      row(0, [(:cut_stretcher, 120), (:joint, 10), (:joint, 10), (:cut_stretcher, 120)]),
      row(0, [(:joint, 10), (:cut_stretcher, 120), (:joint, 10), (:cut_stretcher, 120)]),
      row(0, [(:cut_stretcher, 120), (:joint, 10), (:cut_stretcher, 120), (:joint, 10)]),
    ),
  ])
}

test "a run meets its jamb with a brick, and not with a joint" {
  wall = stretcher_bond(500, 75, [fixed(200, 0, 100, 75)])
  expect check(wall, [row(0, [(:cut_stretcher, 200), (:opening, 100), (:cut_stretcher, 200)])])
  expect not check(wall, [
    each(
      row(0, [(:cut_stretcher, 190), (:joint, 10), (:opening, 100), (:cut_stretcher, 200)]),
      row(0, [(:cut_stretcher, 200), (:opening, 100), (:joint, 10), (:cut_stretcher, 190)]),
    ),
  ])
}

test "the rows don't stop while there's room for another" {
  expect check(stretcher_bond(260, 74), []) and not check(stretcher_bond(260, 75), [])
  expect check(stretcher_bond(260, 149), [pair(0, 65, 8, 187)])
  expect not check(stretcher_bond(260, 150), [pair(0, 65, 8, 187)])
}

test "a row is only open where the wall has an opening" {
  open = [row(0, [(:opening, 260)])]
  expect check(stretcher_bond(260, 100, [fixed(100, 74, 160, 1), fixed(0, 0, 100, 1)]), open)
  openings: List<Opening> = each(
    [],
    [fixed(1, 0, 259, 75)],
    [fixed(0, 0, 259, 75)],
    [fixed(0, 0, 100, 75), fixed(101, 0, 159, 75)],
    [fixed(0, 75, 260, 25)],
  )

  expect not check(stretcher_bond(260, 100, openings), open)
}

test "there's no gap that one piece would fill" {
  (length, passes) = each((64, true), (65, false), (215, false), (216, true))
  expect check(stretcher_bond(length, 75), [row(0, [(:gap, length)])]) == passes
}

test "a header is only laid in a wall that's thick enough for it" {
  (kind, length) = each((PartKind.header, 102), (PartKind.cut_header, 80))
  expect check(english_bond(length, 75), [row(0, [(kind, length)])])
  expect not check(stretcher_bond(length, 75), [row(0, [(kind, length)])])
}

test "an end is as long as a brick is wide, and is only at a corner, whatever the minimum piece" {
  wall = Wall { ..stretcher_bond(260, 75), min_piece: 140 }
  rows = [row(0, [(:end, 102), (:joint, 10), (:cut_stretcher, 148)])]
  expect check(wall, rows, Corners { left: true })
  expect not check(wall, rows) and not check(wall, rows, Corners { right: true })
  wrong = each(
    row(0, [(:end, 103), (:joint, 10), (:cut_stretcher, 147)]),
    row(0, [(:end, 102), (:cut_stretcher, 158)]),
  )

  expect not check(wall, [wrong], Corners { left: true })
}

test "a gap that one piece would fill is only beside a corner brick, with no room for a joint" {
  (gap, passes) = each((8, true), (9, false))
  wall = Wall { ..stretcher_bond(430, 75, [fixed(0, 0, 215 - gap, 75)]), min_piece: 1 }
  rows = [row(0, [(:opening, 215 - gap), (:gap, gap), (:stretcher, 215)])]
  expect check(wall, rows, Corners { right: true }) == passes
  expect not check(wall, rows, Corners { left: true })
}
