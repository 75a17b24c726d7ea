// Finds joints for two rows of a tight pier at once, where laying one row and then the other fails.
//
// The two rows' joints take turns along the pier. Once their number is chosen, every rule says that
// one side of a joint is at least some distance from another. So the joints can start at the left
// and be pushed right until no rule is broken, or until one has gone too far.

import ./run { Span }
import ./wall { Wall }

// Returns some layouts of the span, as their joints, each of which another row can bond with.
pub fn layouts(wall: Wall, span: Span) -> List<List<Span>> {
  length = span.end - span.start
  fewest = 2 * (length / (wall.brick.length + wall.vertical_joint.max))

  // Any more joints than this would only add a brick to both rows.
  var found = List<List<Span>>()
  for count in fewest..fewest + 4 {
    joints = leftmost_joints(wall, length, count) else continue
    for first in [0, 1] {
      var row = List<Span>()
      for index in first..count by 2 { row.push(joints[index]) }
      found.push(row.map(joint => Span {
        start: span.start + joint.start,
        end: span.start + joint.end,
      }))

      found.push(row.reversed()
        .map(joint => Span { start: span.end - joint.end, end: span.end - joint.start }))
    }
  }

  found
}

// Returns `count` joints that belong to each row in turn, or none if that many can't keep the
// rules.
fn leftmost_joints(wall: Wall, length: Int, count: Int) -> List<Span>? {
  // With fewer than two, a row would be one piece, and that never blocks its neighbor.
  if count < 2 { return none }
  (shortest, longest) = (wall.min_piece, wall.brick.length)
  var joints = List.filled(count, Span { start: shortest, end: 0 })
  loop {
    before = copy joints
    for index in 0..count {
      var start = joints[index].start
      if index >= 1 { start = max(start, joints[index - 1].end + wall.min_offset) }
      if index >= 2 { start = max(start, joints[index - 2].end + shortest) }
      joints[index] = Span { start, end: max(joints[index].end, start + wall.vertical_joint.min) }
    }

    for index in reverse 0..count {
      next_start = joints.get(index + 2)?.start else length
      end = max(joints[index].end, next_start - longest)
      joints[index] = Span { start: max(joints[index].start, end - wall.vertical_joint.max), end }
    }

    if joints[1].start > longest or joints[count - 1].end > length - shortest { return none }
    if joints == before { return joints }
  }
}
