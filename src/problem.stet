// Refuses a wall whose description makes no sense, before any work is done on it.

import ./wall { Course, JointLimits, Opening, Wall, max_length, twelfths_per_brick }

// Why a wall was refused. A number is an index into its openings or its pattern.
pub type Problem =
  | bad_wall_size
  | bad_brick_size
  | bad_vertical_joint
  | bad_bed_joint
  | bad_min_piece
  | bad_min_offset
  | bad_saw_kerf
  | bad_max_shift
  | empty_pattern
  | bad_course(Size)
  | headers_dont_fit
  | pattern_breaks_offset(Size)
  | bad_opening(Size)
  | overlapping_opening(Size)

Problem is Shown {
  fn text(self) -> Text {
    sizes = "from 1 to {max_length} mm"
    match self {
      :bad_wall_size => "the wall's length and height must be {sizes}"
      :bad_brick_size => "the brick's length, width and height must be {sizes}"
      :bad_vertical_joint => "the vertical joint needs min <= ideal <= max, {sizes}"
      :bad_bed_joint => "the bed joint needs min <= ideal <= max, {sizes}"
      :bad_min_piece => "the minimum piece must be from 1 mm to the pattern's shortest whole face"
      :bad_min_offset => "the offset must be from 0 to {max_length} mm"
      :bad_saw_kerf => "the saw's kerf must be from 0 to {max_length} mm"
      :bad_max_shift => "the largest shift can't be negative"
      :empty_pattern => "the pattern has no courses"
      :bad_course(index) => "course {index + 1} needs a face, and an indent from 0 to 11"
      :headers_dont_fit => "two headers and an acceptable joint must make one stretcher"
      :pattern_breaks_offset(index) => "course {index + 1} laps the next by less than the offset"
      :bad_opening(index) => "opening {index + 1} is empty, or isn't inside the wall"
      :overlapping_opening(index) => "opening {index + 1} overlaps an earlier one"
    }
  }
}

pub fn check(wall: Wall) fails Problem {
  if not [wall.length, wall.height].all(is_size) { fail :bad_wall_size }
  if not [wall.brick.length, wall.brick.width, wall.brick.height].all(is_size) {
    fail :bad_brick_size
  }

  if not are_in_order(wall.vertical_joint) { fail :bad_vertical_joint }
  if not are_in_order(wall.bed_joint) { fail :bad_bed_joint }
  if not 1 <= wall.min_piece <= wall.brick.length { fail :bad_min_piece }
  if not 0 <= wall.min_offset <= max_length { fail :bad_min_offset }
  if not 0 <= wall.saw_kerf <= max_length { fail :bad_saw_kerf }
  check_pattern(wall)
  check_openings(wall)
}

fn is_size(length: Int) -> Bool { 1 <= length <= max_length }

fn are_in_order(joint: JointLimits) -> Bool {
  1 <= joint.min <= joint.ideal <= joint.max <= max_length
}

fn check_pattern(wall: Wall) fails Problem {
  if wall.pattern.is_empty() { fail :empty_pattern }
  for index, course in wall.pattern {
    if course.faces.is_empty() or not 0 <= course.indent < twelfths_per_brick {
      fail :bad_course(index)
    }
  }

  if wall.has_headers() {
    // Otherwise the headers would drift out of step with the stretchers.
    joint = wall.brick.length - 2 * wall.brick.width
    if not wall.vertical_joint.min <= joint <= wall.vertical_joint.max { fail :headers_dont_fit }
    if wall.min_piece > wall.brick.width { fail :bad_min_piece }
  }

  // Such a pattern could only be laid by cutting bricks all along the wall.
  for index, course in wall.pattern {
    next = wall.pattern[(index + 1) % wall.pattern.size]
    distance = closest_joints(course, next) * wall.pitch() / twelfths_per_brick
    if wall.min_offset > 0 and distance - wall.vertical_joint.ideal < wall.min_offset {
      fail :pattern_breaks_offset(index)
    }
  }
}

// Returns how close the joints of two courses come along an endless wall, in twelfths.
fn closest_joints(lower: Course, upper: Course) -> Int {
  // Whole repeats slide one course along the other by every multiple of this.
  slide = lower.repeat().gcd(upper.repeat())
  upper_joints = upper.joints()
  var closest = slide
  for below in lower.joints() {
    for above in upper_joints {
      distance = (above - below).floor_mod(slide)
      closest = min(closest, min(distance, slide - distance))
    }
  }

  closest
}

fn check_openings(wall: Wall) fails Problem {
  for index, opening in wall.openings {
    if not is_inside(opening, wall) { fail :bad_opening(index) }
    if wall.openings[..index].any(other => other.overlaps(opening)) {
      fail :overlapping_opening(index)
    }
  }
}

pub fn is_inside(opening: Opening, wall: Wall) -> Bool {
  is_size(opening.width)
    and is_size(opening.height)
    and 0 <= opening.x <= wall.length - opening.width
    and 0 <= opening.y <= wall.height - opening.height
}
