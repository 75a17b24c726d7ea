As drawn: 32 rows, 0 misfits
  cut   7 stretchers to 190 mm
  cut   7 stretchers to 165 mm
  cut   7 stretchers to 153 mm
  cut  23 stretchers to 103 mm
  cut  30 stretchers to 102 mm
  cut   7 stretchers to 96 mm
  cut  14 stretchers to 65 mm
  401 bricks, of which 58 are cut into 95 pieces, and 114 liters of mortar
