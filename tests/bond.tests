// Within README.md's limits, English and Flemish bond are kept around openings, with every pier
// tied.

import ../brickwall { set_out, suggest_shifts }
import ../src/samples {
  House, Lap, Piece, english_bond, fixed, flemish_bond, movable, with_rules, with_step,
}
import ../src/wall { Course, Opening, Wall }
import ./checks { expect_in_bond, expect_whole_rows, is_cut }

fn expect_32_rows_in_bond(wall: Wall) {
  expect_whole_rows(wall, 32)
  expect_in_bond(wall, set_out(wall).rows)
}

fn sound_flemish_wall() -> Wall {
  window = Opening { x: 1000, y: 1050, width: 1200, height: 1050, is_fixed: false }
  with_rules(flemish_bond(4500, 2400, [window]), 65, 46)
}

test "a header course stays one, over stretchers that have shifted to save a cut" {
  openings = [fixed(500, 0, 900, 2040), fixed(1700, 900, 1200, 1140), fixed(3300, 1400, 600, 640)]
  rows = set_out(english_bond(4200, 2400, openings)).rows
  for index in 12..18 by 2 {
    expect not rows[index].parts.any(part => part.kind is :stretcher and 3100 < part.x < 3900)
  }
}

test "a Flemish house front has no row of headers" {
  openings = [fixed(872, 0, 910, 2100), fixed(2531, 1050, 1200, 1050), fixed(4623, 900, 1770, 1200)]
  expect_32_rows_in_bond(with_rules(flemish_bond(6714, 2400, openings), 65, 45))
}

test "Flemish bond has no string of stretchers over a window" {
  wall = flemish_bond(4500, 2400, [fixed(2500, 1050, 1200, 1050)])
  expect_32_rows_in_bond(with_rules(wall, 65, 46))
}

test "a stretcher course doesn't turn to headers under a window" {
  wall = english_bond(3400, 2400, [fixed(1400, 1050, 1200, 1050)])
  expect_32_rows_in_bond(with_rules(wall, 65, 45))
}

test "a header course doesn't turn to stretchers over a door and a window" {
  wall = english_bond(5160, 2400, [fixed(1250, 0, 910, 2100), fixed(3350, 1050, 1200, 1050)])
  expect_32_rows_in_bond(with_rules(wall, 65, 46))
}

test "a wall that's in its bond takes no more cuts to stay there" {
  expect_32_rows_in_bond(sound_flemish_wall())
  expect set_out(sound_flemish_wall()).quantities.cut_pieces <= 131
}

test "English bond is kept at its full lap if the header course has the indent" {
  openings = [
    fixed(1420, 0, 1200, 2100),
    fixed(3270, 1050, 1770, 1050),
    fixed(6360, 1050, 630, 1050),
    fixed(7440, 900, 630, 1200),
  ]

  wall = each(
    english_bond(2710, 2400, [fixed(1130, 1050, 630, 1050)]),
    english_bond(8540, 2400, openings),
  )

  pattern = [
    Course { faces: [:stretcher], indent: 0 },
    Course { faces: [:header], indent: each(3, 9) },
  ]
  expect_32_rows_in_bond(Wall { ..wall, pattern, min_offset: 46 })
}

test "English and Flemish bond are kept if the piers and openings are 450 mm or more" (
  house: House,
  min_piece: Piece,
  min_offset: Lap,
) {
  set_time_limit(120s)
  for wall in [house.wall(english_bond), house.wall(flemish_bond)] {
    for (piece, offset) in [(min_piece, min_offset), (min_piece, 45), (65, 46)] {
      expect_in_bond(wall, set_out(with_rules(wall, piece, offset)).rows)
    }
  }
}

test "English and Flemish bond are kept however they're written" (house: House, way: Size) {
  set_time_limit(120s)
  patterns = samples.english_and_flemish_patterns()
  wall = Wall { ..house.wall(english_bond), pattern: patterns[way % patterns.size], min_offset: 46 }
  expect_in_bond(wall, set_out(wall).rows)
}

test "a pier in Flemish bond has headers to tie its two skins" {
  expect_32_rows_in_bond(flemish_bond(2380, 2400, [fixed(687, 0, 1135, 2100)]))
}

test "a pier in English bond has headers at its full lap, with a step or without" {
  english = with_rules(english_bond(2405, 2400, [fixed(588, 0, 1135, 2100)]), 65, 46)
  expect_32_rows_in_bond(with_step(english, each(0, 5)))
}

test "a tight pier and one that's too narrow don't leave the rest of the wall chopped up" {
  doors = [fixed(3100, 0, 900, 2400), fixed(4262, 0, 900, 2400)]
  made = set_out(with_rules(english_bond(5192, 2400, doors), 100, 46))
  expect made.misfits.size == 32 and made.misfits.all(misfit => misfit.width == 30)
  for row in made.rows {
    expect row.parts.count(part => is_cut(part) and part.x < 3100) <= 4
  }
}

test "a row isn't chopped up under openings whose jambs are close together" {
  openings = [
    fixed(807, 825, 338, 975),
    fixed(178, 3300, 1110, 675),
    fixed(995, 2400, 917, 450),
    fixed(472, 2925, 1576, 375),
    fixed(1802, 300, 815, 1125),
  ]
  second_row = set_out(with_rules(english_bond(2722, 4800, openings), 65, 46)).rows[1]
  expect second_row.parts.count(part => part.kind is :stretcher) > second_row.parts.count(is_cut)
}

test "a shift doesn't lead a sound wall out of its bond" {
  wall = sound_flemish_wall()
  suggestion = suggest_shifts(wall, 50)
  expect suggestion.plan.misfits == [] and suggestion.plan.rows.size == 32
  expect_in_bond(Wall { ..wall, openings: suggestion.openings }, suggestion.plan.rows)
}

test "a suggestion is still found if the way to it leads through a wall that has to be tied" {
  windows = [movable(695, 613, 837, 1487), movable(2116, 1050, 603, 960)]
  wall = with_rules(english_bond(3279, 2400, windows), 65, 45)
  found = suggest_shifts(wall, 40)
  expect_in_bond(Wall { ..wall, openings: found.openings }, found.plan.rows)
  expect found.plan.misfits == [] and found.plan.quantities.cut_pieces <= 132
}
