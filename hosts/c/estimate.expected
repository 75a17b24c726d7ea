One wall, as drawn: 32 rows, 0 misfits
  cut   7 stretchers to 185 mm
  cut   7 stretchers to 170 mm
  cut   7 stretchers to 133 mm
  cut  60 stretchers to 102 mm
  cut   7 stretchers to 73 mm
  cut   7 stretchers to 65 mm
  398 bricks, of which 55 are cut into 95 pieces, and 114 liters of mortar
Move opening 2 by -26 mm along and +0 mm up
Then: 32 rows, 0 misfits
  cut  74 stretchers to 102 mm
  394 bricks, of which 37 are cut into 74 pieces, and 114 liters of mortar
A garage, as drawn, with a cut step of 5 mm:
  wall 1: 32 rows, 0 misfits
  wall 2: 32 rows, 0 misfits
  wall 3: 32 rows, 0 misfits
  wall 4: 32 rows, 0 misfits
  cut   7 stretchers to 185 mm
  cut   7 stretchers to 170 mm
  cut   7 stretchers to 135 mm
  cut  14 stretchers to 105 mm
  cut  14 stretchers to 100 mm
  cut   7 stretchers to 70 mm
  cut   7 stretchers to 65 mm
  2278 bricks, of which 39 are cut into 63 pieces, and 672 liters of mortar
Move opening 1 of wall 2 by -12 mm along and +0 mm up
Then:
  wall 1: 32 rows, 0 misfits
  wall 2: 32 rows, 0 misfits
  wall 3: 32 rows, 0 misfits
  wall 4: 32 rows, 0 misfits
  cut  21 stretchers to 105 mm
  cut  21 stretchers to 100 mm
  2274 bricks, of which 21 are cut into 42 pieces, and 672 liters of mortar
