import ./elevation { Elevation }
import ./rows
import ./samples { Toy, english_bond, stretcher_bond }

test "a half-brick wall, worked by hand" {
  wall = stretcher_bond(665, 150)
  laid = rows.lay_rows(Elevation.alone(wall))
  expect cutting_list(wall, laid) == [Cut { face: :stretcher, length: 102, count: 2 }]
  expect quantities(wall, laid) == Quantities {
    bricks: 6,
    whole_bricks: 5,
    bricks_to_cut: 1,
    cut_pieces: 2,
    mortar_cubic_mm: (2 * 665 * 10 + 51 * 65) * 102,
    mortar_liters: 2,
    wall_thickness: 102,
  }

  expect quantities(Wall { ..wall, saw_kerf: 11 }, laid).bricks == 6
  expect quantities(Wall { ..wall, saw_kerf: 12 }, laid).bricks == 7
}

test "the trade's rule of thumb holds: 60 bricks a square meter, or 120 in a one-brick wall" {
  (wall, bricks) = each((stretcher_bond(8990, 3000), 1600), (english_bond(8877, 3000), 3180))
  expect quantities(wall, rows.lay_rows(Elevation.alone(wall))).bricks == bricks
}

test "the cuts, the bricks and the mortar are those of the rows" (toy: Toy) {
  wall = toy.wall()
  laid = rows.lay_rows(Elevation.alone(wall))
  is_thick = toy.bond % 3 != 0
  var whole = 0, cut = Map<(Face, Int), Int>(), built = 0, clay = 0
  for row in laid {
    for part in row.parts {
      if part.kind is :opening | :gap { continue }
      built += part.length * (row.bed_joint + 3) * if is_thick { 22 } else { 10 }
      if part.kind is :joint { continue }
      face: Face = if part.kind is :header | :cut_header { :header } else { :stretcher }
      count = if is_thick and face is :stretcher { 2 } else { 1 }
      clay += count * part.length * 3 * if face is :header { 22 } else { 10 }
      if part.kind is :stretcher | :header {
        whole += count
      } else {
        cut.get_or_insert((face, part.length), 0) += count
      }
    }
  }

  list = cutting_list(wall, laid)
  expect list.size == cut.size
  expect list.map(line => (Int(line.face), -line.length)).is_sorted()
  expect Map.of(list, line => ((line.face, line.length), line.count)) == cut
  totals = quantities(wall, laid)
  expect totals.whole_bricks == whole and totals.cut_pieces == cut.values().sum()
  expect totals.mortar_cubic_mm == built - clay
  expect totals.bricks * 22 * 10 * 3 >= clay
}

type Piece = Int where 1 <= it <= 11

// Tries every way to pair the pieces, from bricks of 12 with a kerf of 1.
fn fewest_bricks(lengths: [Int]) -> Int {
  first = lengths.first() else return 0
  var fewest = 1 + fewest_bricks(lengths[1..])
  for other in 1..lengths.size {
    if first + 1 + lengths[other] > 12 { continue }
    fewest = min(fewest, 1 + fewest_bricks(lengths[1..other] + lengths[other + 1..]))
  }

  fewest
}

test "no pairing of offcuts takes fewer bricks" (generated: List<Piece>) {
  lengths = generated.first_items(8).map(piece => Int(piece))
  expect bricks_for(lengths, 12, 1) == fewest_bricks(lengths)
}
