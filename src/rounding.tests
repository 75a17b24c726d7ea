import ./elevation { Elevation }
import ./plan { PartKind }
import ./rows as laying
import ./rules
import ./samples { Digit, Toy, english_bond, fixed, stretcher_bond }
import ./wall { JointLimits }

// Returns a row from the lengths of its pieces and the joints between them.
fn row_of(level: Int, lengths: [Int]) -> Row {
  parts = List.filled_by(lengths.size, i => {
    kind: PartKind = if i % 2 == 1 {
      :joint
    } else if lengths[i] == 215 {
      :stretcher
    } else {
      :cut_stretcher
    }

    Part { kind, x: lengths[..i].sum(), length: lengths[i] }
  })

  Row { y: 75 * level, bed_joint: 10, parts }
}

fn in_fives() -> Wall { Wall { ..stretcher_bond(1, 1), cut_step: 5 } }

// Rounds these rows in a wall of just their size. They keep the rules before and after.
fn rounded(like: Wall, lengths: [List<Int>]) -> List<List<Int>> {
  wall = Wall { ..like, length: lengths[0].sum(), height: 75 * lengths.size }
  var rows = List.filled_by(lengths.size, level => row_of(level, lengths[level]))
  expect rules.check(wall, rows)
  round_cuts(wall, edit rows)
  expect rules.check(wall, rows)
  rows.map(row => row.parts.map(part => part.length))
}

test "two joints share the difference as evenly as their limits allow" {
  expect rounded(in_fives(), [[215, 10, 117, 10, 215]]) == [[215, 11, 115, 11, 215]]
  expect rounded(in_fives(), [[215, 10, 113, 10, 215]]) == [[215, 9, 115, 9, 215]]
  expect rounded(in_fives(), [[215, 12, 117, 10, 215]]) == [[215, 12, 115, 12, 215]]
  expect rounded(in_fives(), [[215, 10, 116, 12, 215]]) == [[215, 11, 115, 12, 215]]
}

test "a piece takes its further multiple, or stays, to keep its joint within the limits" {
  expect rounded(in_fives(), [[215, 11, 117]]) == [[215, 8, 120]]
  expect rounded(in_fives(), [[113, 9, 215]]) == [[110, 12, 215]]
  expect rounded(Wall { ..in_fives(), cut_step: 10 }, [[215, 10, 117]]) == [[215, 10, 117]]
}

test "a piece isn't rounded to under the minimum" {
  wall = Wall { ..in_fives(), min_piece: 102 }
  expect rounded(wall, [[102, 11, 215]]) == [[105, 8, 215]]
  expect rounded(wall, [[102, 10, 215]]) == [[102, 10, 215]]
}

test "a piece keeps its lap with the rows under it and over it, on either side" {
  (min_offset, piece, joint) = each((0, 155, 12), (45, 155, 12), (46, 157, 10))
  other: List<Int> = [100, 10, 160, 12, 100]
  var laid: List<List<Int>> = [other, [157, 10, 215]]
  var expected: List<List<Int>> = [other, [piece, joint, 215]]
  if each(false, true) {
    laid.reverse()
    expected.reverse()
  }

  wall = Wall { ..in_fives(), min_offset }
  expect rounded(wall, laid) == expected
  expect rounded(wall, laid.map(row => row.reversed())) == expected.map(row => row.reversed())
}

test "a cut header isn't rounded up to a whole header, or past one" {
  (cut_step, length) = each((3, 99), (7, 98))
  wall = Wall { ..english_bond(324, 75), cut_step }
  var rows: List<Row> = [row_of(0, [215, 8, 101])]
  rows[0].parts[2].kind = :cut_header
  round_cuts(wall, edit rows)
  expect rows[0].parts[2] == Part { kind: :cut_header, x: 324 - length, length }
}

test "a piece takes the room that a later one makes" {
  expect rounded(in_fives(), [[212, 11, 113, 10, 215]]) == [[210, 12, 115, 9, 215]]
}

test "two pieces that share a joint both get their nearer multiple" {
  expect rounded(in_fives(), [[116, 12, 113, 10, 215]]) == [[115, 12, 115, 9, 215]]
}

test "pieces are rounded together where none could be alone" {
  wall = Wall { ..in_fives(), vertical_joint: JointLimits { min: 10, ideal: 10, max: 10 } }
  expect rounded(wall, [[107, 10, 113]]) == [[105, 10, 115]]
  expect rounded(wall, [[106, 10, 113, 10, 121]]) == [[105, 10, 115, 10, 120]]
  expect rounded(wall, [[107, 10, 114]]) == [[107, 10, 114]]
}

test "a piece takes its further multiple, so that one in the next row can be rounded" {
  wall = Wall { ..in_fives(), min_offset: 101 }
  expect rounded(wall, [[100, 11, 207], [212, 10, 96]]) == [[100, 8, 210], [210, 8, 100]]
}

test "a piece's middle doesn't cross a jamb to make a fifth cut on that side" {
  (last, is_full) = each((215, false), (200, true))
  is_mirrored = each(false, true)

  // The 212 can only be shortened at one end, which takes its middle toward the other cuts.
  var lengths: List<Int> = [215, 10, 212, 12, 100, 10, 100, 10, 100, 10, last]
  if is_mirrored { lengths.reverse() }
  index = if is_mirrored { 8 } else { 2 }
  var rows: List<Row> = [row_of(0, lengths)]
  jamb = rows[0].parts[index].x + if is_mirrored { 106 } else { 107 }
  wall = Wall { ..english_bond(lengths.sum(), 100, [fixed(0, 90, jamb, 10)]), cut_step: 5 }
  round_cuts(wall, edit rows)
  expect rules.check(wall, rows)
  expect rows[0].parts[index].length == if is_full { 212 } else { 210 }
}

// Returns the rows with a piece's edges moved, or none if an edge has no joint to take that up.
fn with_edges(take rows: List<Row>, place: Place, start: Int, end: Int) -> List<Row>? {
  edit parts = rows[place.row].parts
  (i, piece) = (place.index, parts[place.index])
  if start != piece.x {
    if parts.get(i - 1)?.kind != :joint { return none }
    parts[i - 1].length = start - parts[i - 1].x
  }

  if end != piece.end() {
    if parts.get(i + 1)?.kind != :joint { return none }
    parts[i + 1] = Part { kind: :joint, x: end, length: parts[i + 1].end() - end }
  }

  parts[i] = Part { ..piece, x: start, length: end - start }
  rows
}

// On the step is best, then nearer, then shorter, and then an even share.
fn merit(step: Int, laid: Part, start: Int, end: Int) -> List<Int> {
  length = end - start
  uneven = (start + end - laid.x - laid.end()).abs()
  [min(1, length % step), (length - laid.length).abs(), length, uneven]
}

test "no piece could be rounded any better, with the rest left as they are" (
  toy: Toy,
  extra: Digit,
) {
  set_time_limit(120s)
  step = 2 + extra % 5
  wall = Wall { ..toy.wall(), cut_step: step }
  as_laid = laying.lay_rows(Elevation.alone(wall))
  var rows = copy as_laid
  round_cuts(wall, edit rows)
  expect rules.check(wall, rows)
  for row in 0..rows.size {
    for index, laid in as_laid[row].parts {
      if not laid.is_cut() { continue }
      now = rows[row].parts[index]
      if laid.length % step == 0 { expect now == laid }
      for change in 1 - step..step {
        for share in min(0, change)..=max(0, change) {
          (start, end) = (laid.x - share, laid.end() + change - share)
          if (end - start) % step != 0 { continue }
          if merit(step, laid, start, end) >= merit(step, laid, now.x, now.end()) { continue }
          better = with_edges(rows, Place { row, index }, start, end) else continue
          expect not rules.check(wall, better)
        }
      }
    }
  }
}
