import ./flaws { Flaws }
import ./job { Corners }
import ./materials
import ./methods { cut_from_pattern, lay_from_base, lay_from_top, lay_over_dry_bond }
import ./plan { PartKind }
import ./rules
import ./samples { House, Toy, cornered, english_bond, fixed, flemish_bond, stretcher_bond }
import ./wall { Course, Wall }

fn has_gap(wall: Wall) -> Bool {
  lay_rows(Elevation.alone(wall)).any(row => row.parts.any(part => part.kind is :gap))
}

test "a hole is closed from the top down, where that takes fewer cuts than a dry bond" {
  window = fixed(500, 1050, 630, 1050)
  wall = Wall { ..stretcher_bond(1800, each(2325, 2400), [window]), min_piece: 100, min_offset: 56 }
  expect Flaws.of(wall, lay_from_base(Elevation.alone(wall))).gaps > 0 and not has_gap(wall)
  rows = lay_rows(Elevation.alone(wall))
  dry = lay_over_dry_bond(Elevation.alone(wall), bond.ideal_rod(wall)) else panic("no bond")
  expect materials.quantities(wall, rows).cut_pieces < materials.quantities(wall, dry).cut_pieces

  // The pattern still starts from the bottom row.
  expect [rows[0].parts[0].length, rows[1].parts[0].length] == [215, 102]
}

fn count_gaps(rows: [Row]) -> Int { rows.sum(row => row.parts.count(part => part.kind is :gap)) }

test "laying a wall again never adds a gap" (toy: Toy) {
  wall = toy.wall()
  expect count_gaps(lay_rows(Elevation.alone(wall)))
    <= count_gaps(lay_from_base(Elevation.alone(wall)))
}

test "a wall is never laid again with more cuts, unless it has a flaw that's worth them" (
  house: House,
) {
  set_time_limit(120s)
  walls = [
    Wall { ..house.wall(stretcher_bond), min_offset: 75 },
    Wall { ..house.wall(english_bond), min_offset: 45 },
    Wall { ..house.wall(flemish_bond), min_offset: 46 },
  ]

  for wall in walls {
    first = Layout.new(wall, lay_from_base(Elevation.alone(wall)))
    if first.flaws.outweigh_cuts() or not first.keeps_promises() { continue }
    expect materials.quantities(wall, lay_rows(Elevation.alone(wall))).cut_pieces
      <= materials.quantities(wall, first.rows).cut_pieces
  }
}

test "a bond that's lost is kept with fewer cuts than cutting it from the pattern takes" {
  wall = Wall {
    ..english_bond(2726, 2400, [fixed(635, 450, 598, 1650)]),
    min_piece: 56,
    min_offset: 46,
  }

  expect Flaws.of(wall, lay_from_base(Elevation.alone(wall))).off_bond() > 0
  laid = Layout.new(wall, lay_rows(Elevation.alone(wall)))
  (_, cut) = cut_from_pattern(Elevation.alone(wall)) else panic("a rule was broken")
  expect not laid.flaws.outweigh_cuts()
  expect materials.quantities(wall, laid.rows).cut_pieces
    < materials.quantities(wall, cut).cut_pieces
}

test "a pier is tied with fewer cuts than cutting the wall from the pattern takes" {
  wall = flemish_bond(2380, 2400, [fixed(687, 0, 1135, 2100)])
  expect Flaws.of(wall, lay_rows(Elevation.alone(wall), :mended)).untied == 27
  laid = Layout.new(wall, lay_rows(Elevation.alone(wall)))
  (_, cut) = cut_from_pattern(Elevation.alone(wall)) else panic("a rule was broken")
  expect laid.keeps_promises()
  expect materials.quantities(wall, laid.rows).cut_pieces
    < materials.quantities(wall, cut).cut_pieces
}

test "mended rows are only given up if they break a promise, and for rows that keep all" (
  toy: Toy,
) {
  wall = toy.wall()
  mended = Layout.new(wall, lay_rows(Elevation.alone(wall), :mended))
  finished = Layout.new(wall, lay_rows(Elevation.alone(wall)))
  expect finished.rows == mended.rows or (finished.keeps_promises() and not mended.keeps_promises())
}

const headers_under_three_stretcher_courses: List<Course> = [
  Course { faces: [:header], indent: 0 },
  Course { faces: [:stretcher], indent: 9 },
  Course { faces: [:stretcher], indent: 3 },
  Course { faces: [:stretcher], indent: 9 },
]

test "rows aren't cut from a pattern if that would break the offset" {
  // The middle of a stretcher is where the next course of stretchers has a joint.
  wall = Wall { ..english_bond(1100, 300), pattern: headers_under_three_stretcher_courses }
  expect cut_from_pattern(Elevation.alone(wall)) is none
}

test "a pattern that rows can't be cut from is still kept around a window" {
  english = english_bond(3198, 2400, [fixed(1289, 1350, 697, 675)])
  wall = Wall {
    ..english,
    pattern: headers_under_three_stretcher_courses,
    min_piece: 56,
    min_offset: 46,
  }

  expect Flaws.of(wall, lay_from_base(Elevation.alone(wall))).off_bond() > 0
  expect not Flaws.of(wall, lay_rows(Elevation.alone(wall))).outweigh_cuts()
}

fn lengths(rows: [Row]) -> List<List<Int>> {
  rows.map(row => row.parts.filter(part => part.kind is not :joint).map(part => part.length))
}

test "a corner shows a stretcher and an end by turns, and the bond starts from it" {
  rows = lay_rows(cornered(stretcher_bond(777, 150), :end, :stretcher))
  expect lengths(rows) == [[102, 215, 215, 215], [215, 215, 215, 102]]
  expect rows.map(row => row.parts[0].kind) == [:end, :stretcher]
  expect rows.map(row => row.parts[6].kind) == [:stretcher, :end]
}

test "an odd cut is never on the corner" {
  rows = lay_rows(cornered(stretcher_bond(850, 150), none, :stretcher))
  expect lengths(rows) == [[215, 215, 175, 215], [69, 215, 215, 215, 102]]
}

test "a wall that's laid from the top down has the same corner bricks" {
  elevation = cornered(stretcher_bond(890, each(150, 225)), :end, :end)
  expect lengths(lay_from_top(elevation)) == lengths(lay_from_base(elevation))
}

test "a narrow pier keeps its corner brick, and the rest is a gap if no joint and piece fit" {
  (pier, min_piece, rest): (Int, Int, List<PartKind>) = each(
    (215, 65, [:opening]),
    (216, 1, [:gap, :opening]),
    (223, 1, [:gap, :opening]),
    (224, 1, [:joint, :cut_stretcher, :opening]),
    (287, 65, [:joint, :gap, :opening]),
    (288, 65, [:joint, :cut_stretcher, :opening]),
  )

  wall = Wall { ..stretcher_bond(900, 150, [fixed(pier, 0, 900 - pier, 150)]), min_piece }
  rows = lay_rows(cornered(wall, :stretcher, none))
  expect rows[0].parts.map(part => part.kind) == [:stretcher] + rest
  expect rules.check(wall, rows, Corners { left: true })
}
