// How a wall's rows follow its pattern and its openings, and what's reported as a misfit. The other
// promises in README.md each have a file in tests/.

import ./src/plan { Misfit }
import ./src/samples {
  House, Rise, Stretch, Toy, english_bond, fixed, flemish_bond, stretcher_bond, with_rules,
}
import ./tests/checks { paint, sketch }

fn sketches(wall: Wall) -> List<Text> { set_out(wall).rows.map(sketch) }

// Divides each opening into as many as four that touch.
fn in_panes(wall: Wall, across: Int, up: Int) -> Wall {
  panes = wall.openings.flat_map(hole => {
    (left, lower) = (across % hole.width, up % hole.height)
    (right, upper) = (hole.width - left, hole.height - lower)
    [
      fixed(hole.x, hole.y, left, lower),
      fixed(hole.x + left, hole.y, right, lower),
      fixed(hole.x, hole.y + lower, left, upper),
      fixed(hole.x + left, hole.y + lower, right, upper),
    ].filter(pane => pane.width > 0 and pane.height > 0)
  })

  Wall { ..wall, openings: panes }
}

test "each bond repeats up a plain wall" {
  expect sketches(stretcher_bond(665, 225)) == ["215 215 215", "102 215 215 102", "215 215 215"]
  expect sketches(english_bond(552, 150)) == ["102 102 102 102 102", "158 215 158"]
  expect sketches(flemish_bond(777, 150)) == ["102 215 102 215 102", "158 102 215 102 158"]
}

test "a header breaks the bond where the pattern would end in a 47 mm sliver" {
  expect sketches(english_bond(665, 150)) == ["102 102 102 102 102 102", "155 215 102 167"]
}

test "the bond carries on under, beside and over a window" {
  wall = stretcher_bond(1340, 300, [fixed(440, 75, 460, 150)])
  expect set_out(wall).misfits.is_empty()
  expect sketches(wall) == [
    "215 215 215 215 215 215",
    "102 215 102 [460] 102 215 102",
    "215 215 [460] 215 215",
    "102 215 215 215 215 215 102",
  ]
}

test "openings that touch each other or the wall's end leave no pier" {
  wall = stretcher_bond(1115, 75, [fixed(0, 0, 450, 75), fixed(450, 0, 450, 75)])
  expect sketches(wall) == ["[900] 215"]
  expect sketches(stretcher_bond(900, 75, [fixed(0, 0, 900, 75)])) == ["[900]"]
}

test "a pier that's too narrow is left out and reported" {
  wall = stretcher_bond(930, 75, [fixed(30, 0, 685, 75)])
  expect sketches(wall) == ["30? [685] 215"]
  expect set_out(wall).misfits == [Misfit { kind: :sliver, x: 0, y: 0, width: 30, height: 75 }]
}

test "a gap that's a millimeter short of the minimum piece is a sliver" {
  expect set_out(stretcher_bond(64, 75)).misfits.map(misfit => misfit.kind) == [:sliver]
  expect set_out(stretcher_bond(65, 75)).misfits == []
}

test "a row that can't be bonded is laid as far as it can be, and the rest is reported" {
  wall = Wall { ..stretcher_bond(890, 150), min_piece: 200 }
  expect sketches(wall) == ["215 215 215 215", "102? 215 215 215 103?"]
  expect set_out(wall).misfits == [
    Misfit { kind: :sliver, x: 0, y: 75, width: 102, height: 75 },
    Misfit { kind: :sliver, x: 787, y: 75, width: 103, height: 75 },
  ]
}

test "a stretch with no place for a joint is reported" {
  wall = Wall { ..stretcher_bond(220, 150), min_piece: 100, min_offset: 102 }
  expect sketches(wall) == ["110 100", "220?"]
  expect set_out(wall).misfits == [Misfit { kind: :no_bond, x: 0, y: 75, width: 220, height: 75 }]
}

test "a sill, a head or a top that falls inside a row is reported" {
  expect set_out(stretcher_bond(1340, 330, [fixed(440, 100, 460, 100)])).misfits == [
    Misfit { kind: :sill, x: 440, y: 75, width: 460, height: 25 },
    Misfit { kind: :head, x: 440, y: 200, width: 460, height: 25 },
    Misfit { kind: :top, x: 0, y: 300, width: 1340, height: 30 },
  ]
}

test "a door with a fanlight on top of it has no misfit where they meet" {
  wall = stretcher_bond(1340, 450, [fixed(440, 0, 460, 260), fixed(440, 260, 460, 115)])
  expect set_out(wall).misfits == []
}

test "the rows meet a fanlight's head, and not the line where it stands on its door" {
  wall = stretcher_bond(2690, 2700, [fixed(890, 0, 910, 2040), fixed(890, 2040, 910, 360)])
  expect set_out(wall).misfits == []
}

test "the line between two windows that touch costs no cuts" {
  pair = stretcher_bond(4198, 2700, [fixed(890, 900, 1677, 1200), fixed(2567, 900, 603, 1200)])
  expect set_out(with_rules(pair, 100, 56)).quantities.cut_pieces <= 52
}

test "a hole gets the same rows, whether it's drawn as one opening or as several" (
  toy: Toy,
  house: House,
  across: Stretch,
  up: Rise,
) {
  set_time_limit(120s)
  walls = [
    toy.wall(),
    with_rules(house.wall(stretcher_bond), 100, 56),
    with_rules(house.wall(flemish_bond), 65, 46),
  ]

  for wall in walls {
    expect set_out(in_panes(wall, across, up)).rows == set_out(wall).rows
  }
}

test "every square millimeter is just one of: built, an opening or a misfit" (toy: Toy) {
  wall = toy.wall()
  made = set_out(wall)
  var coats = List.filled(wall.height, List.filled(wall.length, 0))
  for row in made.rows {
    for part in row.parts {
      if part.kind is :opening | :gap { continue }
      paint(edit coats, part.x, row.y, part.length, row.bed_joint + wall.brick.height)
    }
  }

  for hole in wall.openings { paint(edit coats, hole.x, hole.y, hole.width, hole.height) }
  for misfit in made.misfits {
    paint(edit coats, misfit.x, misfit.y, misfit.width, misfit.height)
  }

  expect coats.all(line => line.all(count => count == 1))
}
