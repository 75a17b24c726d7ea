import ./samples { english_bond, fixed, flemish_bond, stretcher_bond }

test "a wall of whole bricks keeps the ideal joints" {
  expect guides(stretcher_bond(665, 300)) == [[0, 225, 450, 675], [112, 337, 562, 787]]
  expect guides(english_bond(440, 300)) == [[0, 112, 225, 337, 450], [168, 393, 618]]
  expect guides(flemish_bond(665, 300)) == [[0, 112, 337, 450, 675], [168, 281, 506, 618, 843]]
}

test "the joints are opened evenly to reach the end" {
  expect guides(stretcher_bond(896, 300))[0] == [0, 226, 453, 679, 906]
}

test "if no joints reach the end, they stay ideal" {
  expect guides(stretcher_bond(940, 300))[0] == [0, 225, 450, 675, 900, 1125]
}

test "the joints are tightened on one side of a door and opened on the other" {
  wall = stretcher_bond(2690, 2100, [fixed(884, 0, 910, 2100)])
  expect guides(wall)[0] == [0, 223, 447, 670, 894, 1119, 1344, 1569, 1794, 2020, 2247, 2473, 2700]
}
