// What the caller says about a wall. All lengths are whole millimeters, with x measured from the
// wall's left end and y from its base.

// No length may be more than this, so that a volume in cubic millimeters fits in 64 bits.
export const max_length = 1_000_000

// A pattern is measured in twelfths of a brick and its joint, which gives halves, thirds and
// quarters whatever the brick's size.
pub const twelfths_per_brick = 12

pub data Brick { length: Int, width: Int, height: Int }

// The acceptable thicknesses of a mortar joint.
pub data JointLimits { min: Int, ideal: Int, max: Int }

// The side of a brick that shows: its length for a stretcher, and its width for a header.
pub type Face = stretcher | header

// One row of the repeating pattern.
pub data Course {
  // These repeat along the row.
  faces: List<Face>,
  // The row starts with a cut piece of this many twelfths of a brick, from 0 for none to 11.
  indent: Int,
}

// A door or a window. x and y are its lower left corner.
pub data Opening { x: Int, y: Int, width: Int, height: Int, is_fixed: Bool }

pub data Wall {
  length: Int,
  height: Int,
  openings: List<Opening>,
  brick: Brick,
  // These repeat up the wall, from the bottom row.
  pattern: List<Course>,
  vertical_joint: JointLimits,
  bed_joint: JointLimits,
  // The shortest piece of brick that may be laid.
  min_piece: Int,
  // The least distance, edge to edge, between vertical joints in neighboring rows. 0 is no rule.
  min_offset: Int,
  // What a cut wastes, which decides whether a brick gives two pieces.
  saw_kerf: Int,
  // Cut pieces are rounded to a multiple of this, where the rules allow. 0 or 1 is no rounding.
  cut_step: Int,
}

pub fn Opening.right(self) -> Int { @x + @width }

pub fn Opening.head(self) -> Int { @y + @height }

pub fn Opening.overlaps(self, other: Opening) -> Bool {
  @x < other.right() and other.x < @right() and @y < other.head() and other.y < @head()
}

pub fn Wall.course_of(self, row: Int) -> read Course { @pattern[row % @pattern.size] }

pub fn Wall.has_headers(self) -> Bool { @pattern.any(course => course.faces.has(:header)) }

// Returns whether each course is all stretchers, and laps the next by half a brick.
pub fn Wall.is_stretcher_bond(self) -> Bool {
  not @has_headers() and every i in 0..@pattern.size {
    (@pattern[i].indent - @pattern[(i + 1) % @pattern.size].indent).abs() == twelfths_per_brick / 2
  }
}

// In raking bond, each course is all stretchers and is a third of a brick along from the last.
// Returns that distance in twelfths, which is negative if it's to the left.
pub fn Wall.rake(self) -> Int? {
  if @has_headers() { return none }
  [twelfths_per_brick / 3, -twelfths_per_brick / 3].first_where(
    rake => every row in 0..@pattern.size {
      (@course_of(row).indent + rake).floor_mod(twelfths_per_brick) == @course_of(row + 1).indent
    }
  )
}

// Returns the lengths that can be laid without a cut.
pub fn Wall.whole_faces(self) -> List<Int> {
  if @has_headers() { [@brick.length, @brick.width] } else { [@brick.length] }
}

// Returns the length of a stretcher and its ideal joint.
pub fn Wall.pitch(self) -> Int { @brick.length + @vertical_joint.ideal }

// Returns where the course's joints fall in one repeat, in twelfths from the wall's left end.
pub fn Course.joints(self) -> List<Int> {
  var joints = List<Int>(), at = @indent
  for face in @faces {
    joints.push(at)
    at += twelfths(face)
  }

  joints
}

// Returns the length of one repeat, in twelfths.
pub fn Course.repeat(self) -> Int { @faces.sum(face => twelfths(face)) }

table twelfths(face: Face) -> Int {
  :stretcher => twelfths_per_brick
  :header    => twelfths_per_brick / 2
}
