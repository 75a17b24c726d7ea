// What the caller says about walls that meet at corners.

import ./wall { Brick, Course, JointLimits, Opening, Wall }

// The length is along the outside face, and the openings are measured from that face's left end.
pub data JobWall { length: Int, openings: List<Opening> }

// Every field but the first is shared by all the walls, and means what it does in a Wall.
pub data Job {
  // From left to right, as seen from outside. Each one's right end meets the next one's left end
  // at a square outside corner, and four close into a rectangle.
  walls: List<JobWall>,
  height: Int,
  brick: Brick,
  pattern: List<Course>,
  vertical_joint: JointLimits,
  bed_joint: JointLimits,
  min_piece: Int,
  min_offset: Int,
  saw_kerf: Int,
  cut_step: Int,
}

// Which of a wall's ends meet another wall.
pub data Corners { left: Bool = false, right: Bool = false }

pub fn Job.corners(self, index: Int) -> Corners {
  is_closed = @walls.size == 4
  Corners { left: is_closed or index > 0, right: is_closed or index < @walls.size - 1 }
}

// Returns one wall with all that it shares.
pub fn Job.wall(self, own: JobWall) -> Wall {
  Wall {
    length: own.length,
    height: @height,
    openings: own.openings,
    brick: @brick,
    pattern: @pattern,
    vertical_joint: @vertical_joint,
    bed_joint: @bed_joint,
    min_piece: @min_piece,
    min_offset: @min_offset,
    saw_kerf: @saw_kerf,
    cut_step: @cut_step,
  }
}

// Returns a wall that has only what they all share, for work that needs no length or openings.
pub fn Job.shared(self) -> Wall { @wall(JobWall { length: 1, openings: [] }) }

// Returns a job of just this wall, which has no corners. A caller's job needs at least two.
pub fn Job.of(wall: Wall) -> Job {
  Job {
    walls: [JobWall { length: wall.length, openings: wall.openings }],
    height: wall.height,
    brick: wall.brick,
    pattern: wall.pattern,
    vertical_joint: wall.vertical_joint,
    bed_joint: wall.bed_joint,
    min_piece: wall.min_piece,
    min_offset: wall.min_offset,
    saw_kerf: wall.saw_kerf,
    cut_step: wall.cut_step,
  }
}
