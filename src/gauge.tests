import ./samples { fixed, stretcher_bond }

fn tops(wall: Wall) -> List<Int> { levels(wall).map(level => level.top) }

expect tops(stretcher_bond(900, 300)) == [75, 150, 225, 300]
expect tops(stretcher_bond(900, 306)) == [76, 153, 229, 306]
expect tops(stretcher_bond(900, 292)) == [73, 146, 219, 292]

// Where no joints reach the top, they stay ideal.
expect tops(stretcher_bond(900, 260)) == [75, 150, 225]
expect tops(stretcher_bond(900, 72)).is_empty()

test "of two numbers of rows that fit, the one with the better joints is chosen" {
  expect levels(stretcher_bond(900, 3020)).size == 40
  expect levels(stretcher_bond(900, 3060)).size == 41
}

test "bed joints differ below, beside and above a window" {
  expect tops(stretcher_bond(900, 450, [fixed(300, 154, 300, 146)]))
    == [77, 154, 227, 300, 375, 450]
}

test "of two sills that can't both be met, the longer one is" {
  (left, right, sill) = each((300, 600, 148), (600, 300, 152))
  openings = [fixed(0, 152, left, 298), fixed(900, 148, right, 302)]
  expect tops(stretcher_bond(2000, 450, openings))[1] == sill
}

test "the top is met, unless a greater length of sills and heads can be" {
  (width, last_top) = each((900, 306), (1100, 294))
  expect tops(stretcher_bond(2000, 306, [fixed(300, 146, width, 73)])).last() == last_top
}

type Height = Int where 1 <= it <= 3000

test "the top is met whenever some rows add up to it" (height: Height) {
  can_be_met = any rows in 1..50 { 73 * rows <= height <= 77 * rows }
  expect (tops(stretcher_bond(900, height)).last() == height) == can_be_met
}

test "bed joints keep to their limits" (sill: Height, window: Height, above: Height) {
  wall = stretcher_bond(900, sill + window + above, [fixed(300, sill, 300, window)])
  expect levels(wall).all(level => 73 <= level.top - level.bottom <= 77)
}
