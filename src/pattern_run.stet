// Cuts a run straight out of the pattern. There's no search, so no joint moves to save a cut, and
// only the two pieces at each end can differ from those of an endless wall.
//
// In English and Flemish bond, a header lies across the middle of every stretcher. So a joint there
// keeps the offset as well as the pattern's own do, and any two such runs bond with each other. In
// other patterns they may not.

import ./run { Span }
import ./wall { Wall }

// Returns the run's joints in order. `guide` is where the pattern would start each brick.
pub fn lay(wall: Wall, run: Span, guide: [Int]) -> List<Span> {
  var joints = List<Span>(), piece_start = run.start
  for index in guide.partition_point(start => start <= run.start)..guide.size {
    joint = joint_before(wall, guide, index)
    if run.end - joint.end < wall.min_piece { break }
    if joint.start - piece_start < wall.min_piece { continue }
    joints.push(joint)
    piece_start = joint.end
  }

  // A sliver at either end has gone to the brick beside it, which is too long if it's a stretcher.
  if joints.first() is some(first) and first.start - run.start > wall.brick.length {
    joints.insert(0, joint_across(wall, first.start - wall.brick.length))
  }

  if joints.last() is some(last) and run.end - last.end > wall.brick.length {
    joints.push(joint_across(wall, last.end))
  }

  joints
}

// The joint takes up whatever room a whole brick leaves, if that's within its limits.
fn joint_before(wall: Wall, guide: [Int], index: Int) -> Span {
  (end, limits) = (guide[index], wall.vertical_joint)
  room = if index == 0 { end } else { end - guide[index - 1] }
  widths = wall.whole_faces().map(face => room - face)
  width = widths.first_where(each_width => limits.min <= each_width <= limits.max) else limits.ideal
  Span { start: end - width, end }
}

// Returns a tight joint in the middle of the stretcher that would start at this place.
fn joint_across(wall: Wall, stretcher: Int) -> Span {
  start = stretcher + (wall.brick.length - wall.vertical_joint.min) / 2
  Span { start, end: start + wall.vertical_joint.min }
}
