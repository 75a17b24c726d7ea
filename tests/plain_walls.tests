// Within README.md's limits, a wall with no openings keeps its bond, with only a few cuts.

import ../brickwall { set_out }
import ../src/samples {
  Digit, Easing, Lap, Piece, english_bond, flemish_bond, garden_wall_bond, header_bond, raking_bond,
  stretcher_bond, with_rules, with_step,
}
import ../src/wall { Wall }
import ./checks { expect_in_pattern, is_cut }

// What README.md promises of a wall with no openings. Its height has to suit its rows.
fn expect_plain_promise(wall: Wall) {
  made = set_out(wall)
  expect made.misfits == []
  expect_in_pattern(wall, made.rows)
}

test "English bond isn't chopped up at its own lap" {
  expect_plain_promise(with_rules(english_bond(3100, 2400), 65, 46))
}

test "Flemish bond isn't chopped up at its own lap" {
  expect_plain_promise(with_rules(flemish_bond(5600, 2400), 65, 46))
}

test "a plain wall doesn't give up its bond to save a cut" {
  expect_plain_promise(with_rules(flemish_bond(8617, 2400), 65, 46))
  expect_plain_promise(with_rules(flemish_bond(5096, 2400), 65, 45))
  expect_plain_promise(with_rules(english_bond(1695, 2400), 65, 45))
}

type PlainLength = Int where 1000 <= it <= 6000

test "a plain wall in English or Flemish bond has no gap, few cuts and few bricks out of order" (
  length: PlainLength,
  min_piece: Piece,
  min_offset: Lap,
) {
  set_time_limit(120s)
  for wall in [english_bond(length, 450), flemish_bond(length, 450)] {
    for offset in [min_offset, 45, 46] { expect_plain_promise(with_rules(wall, min_piece, offset)) }
  }
}

test "English garden wall bond keeps its headers at their full lap" {
  wall = with_rules(garden_wall_bond(4840, 2400), 65, 46)
  expect_plain_promise(wall)
  expect set_out(wall).rows[3].parts.count(part => part.kind is :header) >= 40
}

test "header bond keeps its headers at their full lap" {
  expect_plain_promise(with_rules(header_bond(8980, 2400), 65, 46))
}

test "a millimeter under their full lap, garden wall and header bond take no extra cuts" {
  expect set_out(with_rules(garden_wall_bond(4840, 2400), 65, 45)).quantities.cut_pieces <= 32
  expect set_out(with_rules(header_bond(8980, 2400), 65, 45)).quantities.cut_pieces <= 64
}

type PromisedLength = Int where 2000 <= it <= 9000
type RowCount = Int where 1 <= it <= 40

test "a plain wall in garden wall or header bond has no gap, few cuts and few bricks out of order" (
  length: PromisedLength,
  rows: RowCount,
  min_piece: Piece,
  min_offset: Lap,
  cut_step: Digit,
) {
  set_time_limit(120s)
  for wall in [garden_wall_bond(length, 75 * rows), header_bond(length, 75 * rows)] {
    expect_plain_promise(with_rules(wall, min_piece, min_offset))
    expect_plain_promise(with_step(with_rules(wall, min_piece, 46), cut_step))
  }
}

test "a plain wall in raking bond isn't chopped up, however high it is" {
  rows = each(32, 64)
  wall = with_rules(raking_bond(3850, 75 * rows), 65, 56)
  expect_plain_promise(wall)
  expect set_out(wall).quantities.cut_pieces <= 2 * rows
}

test "a plain wall in raking bond takes no extra cuts at lengths that suit it" {
  wall = with_rules(raking_bond(each(3840, 3860), 2400), 65, 56)
  expect set_out(wall).misfits == [] and set_out(wall).quantities.cut_pieces <= 42
}

test "raking bond needn't repeat every three rows" {
  wall = with_rules(raking_bond(2035, 2400), 65, 65)
  expect_plain_promise(wall)
  made = set_out(wall)
  expect made.rows.all(row => row.parts.count(is_cut) <= 3)
  expect made.quantities.cut_pieces == 73 and made.cuts.size == 14
  expect made.quantities.bricks == 298
}

test "near a full half lap, a plain wall in stretcher bond has no string of shaved bricks" {
  (length, offset, cut_pieces) = each((5640, 102, 48), (2260, 100, 64))
  wall = with_rules(stretcher_bond(length, 2400), 65, offset)
  expect_plain_promise(wall)
  expect set_out(wall).quantities.cut_pieces <= cut_pieces
}

test "a plain wall in stretcher or raking bond has no gap and few cuts" (
  length: PromisedLength,
  rows: RowCount,
  min_piece: Piece,
  easing: Easing,
  cut_step: Digit,
) {
  set_time_limit(120s)
  walls = [
    Wall { ..stretcher_bond(length, 75 * rows), min_offset: if length < 3000 { 100 } else { 102 } },
    Wall { ..raking_bond(length, 75 * rows), min_offset: 65 },
  ]

  for wall in walls {
    expect_plain_promise(with_step(wall, cut_step))
    expect_plain_promise(with_rules(wall, min_piece, wall.min_offset - easing))
  }
}
