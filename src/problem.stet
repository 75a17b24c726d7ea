// Refuses a wall whose description makes no sense, before any work is done on it.

import ./rules
import ./wall { Brick, Course, JointLimits, Opening, Wall, max_length, twelfths_per_brick }

// Why a wall was refused. A number is an index into its openings or its pattern.
pub type Problem =
  | bad_wall_size
  | bad_brick_size
  | bad_vertical_joint
  | bad_bed_joint
  | bad_min_piece
  | bad_min_offset
  | bad_saw_kerf
  | bad_max_shift
  | empty_pattern
  | bad_course(Size)
  | headers_dont_fit
  | pattern_breaks_offset(Size)
  | bad_opening(Size)
  | overlapping_opening(Size)
  | bad_cut_step

Problem is Shown {
  fn text(self) -> Text {
    sizes = "from 1 to {max_length} mm"
    match self {
      :bad_wall_size => "the wall's length and height must be {sizes}"
      :bad_brick_size => "the brick's length, width and height must be {sizes}"
      :bad_vertical_joint => "the vertical joint needs min <= ideal <= max, {sizes}"
      :bad_bed_joint => "the bed joint needs min <= ideal <= max, {sizes}"
      :bad_min_piece => "the minimum piece must be from 1 mm to the pattern's shortest whole face"
      :bad_min_offset => "the offset must be from 0 to {max_length} mm"
      :bad_saw_kerf => "the saw's kerf must be from 0 to {max_length} mm"
      :bad_max_shift => "the largest shift can't be negative"
      :empty_pattern => "the pattern has no courses"
      :bad_course(index) => "course {index + 1} needs a face, and an indent from 0 to 11"
      :headers_dont_fit => "two headers and an acceptable joint must make one stretcher"
      :pattern_breaks_offset(index) => "course {index + 1} laps the next by less than the offset"
      :bad_opening(index) => "opening {index + 1} is empty, or isn't inside the wall"
      :overlapping_opening(index) => "opening {index + 1} overlaps an earlier one"
      :bad_cut_step => "the cut step must be from 0 to {max_length} mm"
    }
  }
}

pub spec fn makes_sense(wall: Wall) -> Bool {
  has_sensible_sizes(wall) and has_sensible_pattern(wall) and openings_fit(wall, wall.openings)
}

spec fn has_sensible_sizes(wall: Wall) -> Bool {
  is_between(1, wall.length, max_length)
    and is_between(1, wall.height, max_length)
    and is_between(1, wall.brick.length, max_length)
    and is_between(1, wall.brick.width, max_length)
    and is_between(1, wall.brick.height, max_length)
    and is_sensible_joint(wall.vertical_joint)
    and is_sensible_joint(wall.bed_joint)
    and is_between(1, wall.min_piece, wall.brick.length)
    and is_between(0, wall.min_offset, max_length)
    and is_between(0, wall.saw_kerf, max_length)
    and is_between(0, wall.cut_step, max_length)
}

spec fn is_between(low: Int, length: Int, high: Int) -> Bool { low <= length <= high }

spec fn is_sensible_joint(joint: JointLimits) -> Bool {
  is_between(1, joint.min, joint.ideal) and is_between(joint.ideal, joint.max, max_length)
}

// This shares `find_short_lap` with the code, so how far a pattern laps is only tested.
spec fn has_sensible_pattern(wall: Wall) -> Bool {
  wall.pattern.size > 0
    and (every course in wall.pattern { course.faces.size > 0 and 0 <= course.indent <= 11 })
    and (not rules.is_one_brick_thick(wall) or headers_fit(wall))
    and find_short_lap(wall.pattern, wall.brick, wall.vertical_joint, wall.min_offset) is none
}

spec fn headers_fit(wall: Wall) -> Bool {
  two_headers = 2 * wall.brick.width
  wall.min_piece <= wall.brick.width
    and two_headers + wall.vertical_joint.min <= wall.brick.length
    and wall.brick.length <= two_headers + wall.vertical_joint.max
}

// Each is inside the wall, and clear of the others.
pub spec fn openings_fit(wall: Wall, openings: [Opening]) -> Bool {
  (every opening in openings { lies_inside(opening, wall) }) and every j in 0..openings.size {
    every i in 0..j { are_apart(openings[i], openings[j]) }
  }
}

spec fn lies_inside(opening: Opening, wall: Wall) -> Bool {
  0 <= opening.x < opening.x + opening.width <= wall.length
    and 0 <= opening.y < opening.y + opening.height <= wall.height
}

spec fn are_apart(a: Opening, b: Opening) -> Bool {
  a.x + a.width <= b.x or b.x + b.width <= a.x or a.y + a.height <= b.y or b.y + b.height <= a.y
}

pub fn check(wall: Wall) fails Problem {
  claim succeeds == makes_sense(wall)

  if not [wall.length, wall.height].all(is_size) { fail :bad_wall_size }
  if not [wall.brick.length, wall.brick.width, wall.brick.height].all(is_size) {
    fail :bad_brick_size
  }

  if not are_in_order(wall.vertical_joint) { fail :bad_vertical_joint }
  if not are_in_order(wall.bed_joint) { fail :bad_bed_joint }
  if not 1 <= wall.min_piece <= wall.brick.length { fail :bad_min_piece }
  if not 0 <= wall.min_offset <= max_length { fail :bad_min_offset }
  if not 0 <= wall.saw_kerf <= max_length { fail :bad_saw_kerf }
  if not 0 <= wall.cut_step <= max_length { fail :bad_cut_step }
  check_pattern(wall)
  check_openings(wall)
}

fn is_size(length: Int) -> Bool { 1 <= length <= max_length }

fn are_in_order(joint: JointLimits) -> Bool {
  1 <= joint.min <= joint.ideal <= joint.max <= max_length
}

fn check_pattern(wall: Wall) fails Problem {
  proved require has_sensible_sizes(wall)
  claim succeeds == has_sensible_pattern(wall)

  if wall.pattern.is_empty() { fail :empty_pattern }
  for index, course in wall.pattern {
    if course.faces.is_empty() or not 0 <= course.indent < twelfths_per_brick {
      fail :bad_course(index)
    }
  }

  if wall.has_headers() {
    // Otherwise the headers would drift out of step with the stretchers.
    joint = wall.brick.length - 2 * wall.brick.width
    if not wall.vertical_joint.min <= joint <= wall.vertical_joint.max { fail :headers_dont_fit }
    if wall.min_piece > wall.brick.width { fail :bad_min_piece }
  }

  // Such a pattern could only be laid by cutting bricks all along the wall.
  if find_short_lap(wall.pattern, wall.brick, wall.vertical_joint, wall.min_offset) is some(index) {
    fail :pattern_breaks_offset(index)
  }
}

// Returns the first course that laps the next by less than the offset, at the ideal joint.
fn find_short_lap(pattern: [Course], brick: Brick, joint: JointLimits, offset: Int) -> Size? {
  for index, course in pattern {
    next = pattern[(index + 1) % pattern.size]
    distance = closest_joints(course, next) * (brick.length + joint.ideal) / twelfths_per_brick
    if offset > 0 and distance - joint.ideal < offset { return index }
  }

  none
}

// Returns how close the joints of two courses come along an endless wall, in twelfths.
fn closest_joints(lower: Course, upper: Course) -> Int {
  // Whole repeats slide one course along the other by every multiple of this.
  slide = lower.repeat().gcd(upper.repeat())
  upper_joints = upper.joints()
  var closest = slide
  for below in lower.joints() {
    for above in upper_joints {
      distance = (above - below).floor_mod(slide)
      closest = min(closest, min(distance, slide - distance))
    }
  }

  closest
}

fn check_openings(wall: Wall) fails Problem {
  proved require has_sensible_sizes(wall)
  claim succeeds == openings_fit(wall, wall.openings)

  for index, opening in wall.openings {
    if not is_inside(opening, wall) { fail :bad_opening(index) }
    if wall.openings[..index].any(other => other.overlaps(opening)) {
      fail :overlapping_opening(index)
    }
  }
}

pub fn is_inside(opening: Opening, wall: Wall) -> Bool {
  is_size(opening.width)
    and is_size(opening.height)
    and 0 <= opening.x <= wall.length - opening.width
    and 0 <= opening.y <= wall.height - opening.height
}
