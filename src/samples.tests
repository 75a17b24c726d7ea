// Walls for the tests to start from, in British bricks with 10 mm joints.

import ./elevation { Elevation, Showing }
import ./job { Job, JobWall }
import ./wall { Brick, Course, Face, JointLimits, Opening, Wall }

pub fn stretcher_bond(length: Int, height: Int, openings: [Opening] = []) -> Wall {
  Wall {
    length,
    height,
    openings,
    brick: Brick { length: 215, width: 102, height: 65 },
    pattern: [Course { faces: [:stretcher], indent: 0 }, Course { faces: [:stretcher], indent: 6 }],
    vertical_joint: JointLimits { min: 8, ideal: 10, max: 12 },
    bed_joint: JointLimits { min: 8, ideal: 10, max: 12 },
    min_piece: 65,
    min_offset: 40,
    saw_kerf: 3,
    cut_step: 0,
  }
}

pub fn english_bond(length: Int, height: Int, openings: [Opening] = []) -> Wall {
  Wall {
    ..stretcher_bond(length, height, openings),
    pattern: [Course { faces: [:header], indent: 0 }, Course { faces: [:stretcher], indent: 9 }],
  }
}

pub fn flemish_bond(length: Int, height: Int, openings: [Opening] = []) -> Wall {
  Wall {
    ..stretcher_bond(length, height, openings),
    pattern: [
      Course { faces: [:header, :stretcher], indent: 0 },
      Course { faces: [:header, :stretcher], indent: 9 },
    ],
  }
}

pub fn raking_bond(length: Int, height: Int) -> Wall {
  pattern = [0, 4, 8].map(indent => Course { faces: [:stretcher], indent })
  Wall { ..stretcher_bond(length, height), pattern }
}

pub fn garden_wall_bond(length: Int, height: Int) -> Wall {
  stretchers = [0, 6, 0].map(indent => Course { faces: [:stretcher], indent })
  Wall {
    ..stretcher_bond(length, height),
    pattern: stretchers + [Course { faces: [:header], indent: 9 }],
  }
}

pub fn header_bond(length: Int, height: Int) -> Wall {
  Wall {
    ..stretcher_bond(length, height),
    pattern: [0, 9].map(indent => Course { faces: [:header], indent }),
  }
}

// Returns every way to write English or Flemish bond, with either course first, either face first
// and any indents that center the headers on the stretchers.
pub fn english_and_flemish_patterns() -> List<List<Course>> {
  var patterns = List<List<Course>>()
  for first in 0..12 {
    for second in 0..12 {
      for (lower, upper, repeat, lap) in ways_to_write {
        if (second - first).floor_mod(repeat) != lap { continue }
        patterns.push([
          Course { faces: lower, indent: first },
          Course { faces: upper, indent: second },
        ])
      }
    }
  }

  patterns
}

// The faces of two courses, and the twelfths by which the second's indent is past the first's, as
// the remainder of some repeat.
const ways_to_write: List<(List<Face>, List<Face>, Int, Int)> = [
  ([:header], [:stretcher], 6, 3),
  ([:stretcher], [:header], 6, 3),
  ([:header, :stretcher], [:header, :stretcher], 18, 9),
  ([:stretcher, :header], [:stretcher, :header], 18, 9),
  ([:header, :stretcher], [:stretcher, :header], 18, 15),
  ([:stretcher, :header], [:header, :stretcher], 18, 3),
]

pub fn fixed(x: Int, y: Int, width: Int, height: Int) -> Opening {
  Opening { x, y, width, height, is_fixed: true }
}

pub fn movable(x: Int, y: Int, width: Int, height: Int) -> Opening {
  Opening { x, y, width, height, is_fixed: false }
}

pub fn with_rules(wall: Wall, min_piece: Int, min_offset: Int) -> Wall {
  Wall { ..wall, min_piece, min_offset }
}

pub fn with_step(wall: Wall, cut_step: Int) -> Wall { Wall { ..wall, cut_step } }

pub fn house_front(length: Int, height: Int, openings: [Opening]) -> Wall {
  with_rules(stretcher_bond(length, height, openings), 65, 56)
}

// Returns a wall outside README.md's limits for gaps. Its fourth row has a gap from 340 to 659 mm,
// which pieces of 210 and 101 would fill.
pub fn wall_with_avoidable_gap() -> Wall {
  openings = [
    fixed(1194, 419, 211, 132),
    fixed(659, 231, 114, 56),
    fixed(1046, 131, 58, 181),
    fixed(525, 57, 69, 81),
  ]

  with_rules(stretcher_bond(1608, 554, openings), 65, 100)
}

pub type Digit = Int where 0 <= it <= 9
pub type Place = Int where 0 <= it <= 59

// A minimum piece and an offset within the limits that are promised for bonds with headers.
pub type Piece = Int where 1 <= it <= 65
pub type Lap = Int where 0 <= it <= 46

// How far under its promised limit a minimum piece or an offset is.
pub type Easing = Int where 0 <= it <= 56

pub data Hole { x: Place, y: Digit, width: Place, height: Digit, is_fixed: Bool }

// What a test generates to get a toy wall, which is small enough to check by the square millimeter.
pub data Toy {
  length: Place,
  height: Place,
  holes: List<Hole>,
  bond: Digit,
  play: Digit,
  min_piece: Digit,
  min_offset: Digit,
  saw_kerf: Digit,
}

// Returns a wall that makes sense, whatever was generated. Its bricks are 22 by 10 by 3.
pub fn Toy.wall(self) -> Wall {
  (length, height) = (1 + 3 * @length + @play, 1 + @height / 2)
  var openings = List<Opening>()
  for hole in @holes {
    (x, y) = (3 * hole.x % length, hole.y * 2 % height)
    opening = Opening {
      x,
      y,
      width: min(1 + hole.width, length - x),
      height: min(1 + 2 * hole.height, height - y),
      is_fixed: hole.is_fixed,
    }

    if not openings.any(other => other.overlaps(opening)) { openings.push(opening) }
  }

  (sample, lap, shortest_face) = match @bond % 3 {
    0 => (stretcher_bond(length, height, openings), 10, 22)
    1 => (english_bond(length, height, openings), 4, 10)
    else => (flemish_bond(length, height, openings), 4, 10)
  }

  Wall {
    ..sample,
    brick: Brick { length: 22, width: 10, height: 3 },
    vertical_joint: JointLimits { min: 2 - @play % 2, ideal: 2, max: 2 + @play % 3 },
    bed_joint: JointLimits { min: 1, ideal: 1 + @play / 7, max: 1 + @play / 4 },
    min_piece: min(1 + 2 * @min_piece, shortest_face),
    min_offset: min(@min_offset, lap),
    saw_kerf: @saw_kerf,
  }
}

pub type Stretch = Int where 450 <= it <= 1500
pub type Rise = Int where 0 <= it <= 899

// A pier and the opening after it.
pub data Bay { pier: Stretch, width: Stretch, sill: Rise, height: Rise }

// What a test generates to get a low house wall, with up to four openings side by side. They and
// the piers are at least 450 mm wide.
pub data House { bays: List<Bay>, last_pier: Stretch }

pub fn House.wall(self, bond: fn(Int, Int, [Opening]) -> Wall) -> Wall {
  wall_height = 900
  var openings = List<Opening>(), x = 0
  for bay in @bays.first_items(4) {
    height = 1 + bay.height % (wall_height - bay.sill)
    openings.push(fixed(x + bay.pier, bay.sill, bay.width, height))
    x += bay.pier + bay.width
  }

  bond(x + @last_pier, wall_height, openings)
}

// Returns a wall with the first two openings of each house, and a band of exactly 1200 mm between
// the two storeys. The shorter storey's last pier is widened to suit.
pub fn two_storeys(lower: House, upper: House) -> Wall {
  [below, above] = [lower, upper].map(house => {
    House { ..house, bays: copy house.bays.first_items(2) }.wall(stretcher_bond)
  }) else panic("a storey is missing")

  band = below.openings.map(opening => opening.head()).max() else 0
  lift = band + 1200 - (above.openings.map(opening => opening.y).min() else 0)
  raised = above.openings.map(opening => Opening { ..opening, y: opening.y + lift })
  stretcher_bond(max(below.length, above.length), above.height + lift, below.openings + raised)
}

pub fn side(length: Int, openings: [Opening] = []) -> JobWall { JobWall { length, openings } }

// Returns the wall by itself, but with a corner at each end that shows something.
pub fn cornered(wall: Wall, left: Showing?, right: Showing?) -> Elevation {
  Elevation.new(wall, Elevation.alone(wall).levels, left, right)
}

// Returns a job in stretcher bond, 2400 mm high, with an offset of 56 mm.
pub fn job_of(walls: [JobWall]) -> Job {
  Job { ..Job.of(stretcher_bond(1, 2400)), walls, min_offset: 56 }
}

pub fn plain_job(lengths: [Int]) -> Job { job_of(lengths.map(length => side(length))) }

// What a test generates to get a toy job. Its walls share all but the openings of the first.
pub data ToyJob { first: Toy, second: Toy, others: List<Toy> }

// Returns a job that makes sense, whatever was generated. Each toy gets a brick more at a corner.
pub fn ToyJob.job(self) -> Job {
  toys = [@first, @second] + copy @others.first_items(@others.size % 3)
  var job = Job { ..Job.of(Toy { ..@first, bond: 0 }.wall()), walls: toys.map(_ => side(0)) }
  for index, toy in toys {
    length = toys[if toys.size == 4 { index % 2 } else { index }].length
    wall = Toy { ..toy, length, height: @first.height, play: @first.play }.wall()
    corners = job.corners(index)
    (left, right) = (if corners.left { 22 } else { 0 }, if corners.right { 22 } else { 0 })
    openings = wall.openings.map(hole => Opening { ..hole, x: hole.x + left })
    job.walls[index] = side(left + right + max(wall.length, left + right), openings)
  }

  job
}

// Returns a low job of these houses' walls, whose piers at corners are at least 665 mm wide. With
// four, the shorter of two opposite walls has its last pier widened to suit.
pub fn job_of_houses(houses: [House]) -> Job {
  var job = Job { ..job_of(houses.map(_ => side(0))), height: 900 }
  for index, house in houses {
    wall = House { ..house, bays: copy house.bays.first_items(1) }.wall(stretcher_bond)
    corners = job.corners(index)
    (left, right) = (if corners.left { 215 } else { 0 }, if corners.right { 215 } else { 0 })
    openings = wall.openings.map(hole => Opening { ..hole, x: hole.x + left })
    job.walls[index] = side(left + wall.length + right, openings)
  }

  if houses.size < 4 { return job }
  for index in 0..4 {
    job.walls[index].length = max(job.walls[index].length, job.walls[(index + 2) % 4].length)
  }

  job
}
