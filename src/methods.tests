import ./flaws { Flaws }
import ./samples { Piece, english_bond, fixed, flemish_bond }
import ./wall { Course }

type Width = Int where 450 <= it <= 1500

// Wider runs only have more of the pattern between their ends.
fn expect_cut_in_bond(pattern: [Course], x: Int, width: Int, last_pier: Int, min_piece: Int) {
  // Each course is laid beside the window, and through the wall next to a row that isn't.
  (length, window) = (x + width + last_pier, fixed(x, 75, width, 150))
  wall = Wall { ..english_bond(length, 300, [window]), pattern, min_piece, min_offset: 46 }
  (_, rows) = cut_from_pattern(Elevation.alone(wall)) else panic("a rule was broken")

  // No run has more than four pieces that are cut or out of order, and every pier is tied.
  expect Flaws.of(wall, rows) == Flaws {}
}

test "rows that are cut from the pattern have no flaw, wherever a jamb or the wall's end falls" {
  set_time_limit(120s)

  // Both patterns repeat to the millimeter every 675 mm.
  for x in 450..450 + 675 {
    for min_piece in [1, 30, 65] {
      for bond in [english_bond(1, 1), flemish_bond(1, 1)] {
        expect_cut_in_bond(bond.pattern, x, 450, 450, min_piece)
      }
    }
  }
}

test "rows that are cut from the pattern have no flaw, however it's written and with any widths" (
  x: Width,
  width: Width,
  last_pier: Width,
  min_piece: Piece,
) {
  set_time_limit(120s)
  for pattern in samples.english_and_flemish_patterns() {
    expect_cut_in_bond(pattern, x, width, last_pier, min_piece)
  }
}
