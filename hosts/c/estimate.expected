As drawn: 32 rows, 0 misfits
  cut   7 stretchers to 185 mm
  cut   7 stretchers to 170 mm
  cut   7 stretchers to 133 mm
  cut  60 stretchers to 102 mm
  cut   7 stretchers to 73 mm
  cut   7 stretchers to 65 mm
  398 bricks, of which 55 are cut into 95 pieces, and 114 liters of mortar
Move opening 2 by -26 mm along and +0 mm up
Then: 32 rows, 0 misfits
  cut  74 stretchers to 102 mm
  394 bricks, of which 37 are cut into 74 pieces, and 114 liters of mortar
