import ./bond
import ./measure { pieces }
import ./samples { english_bond, stretcher_bond }
import ./wall { Brick, JointLimits }

fn lay_course(wall: Wall, course: Int, neighbors: [Span] = []) -> List<Int> {
  run = Span { start: 0, end: wall.length }
  pieces(run, lay(wall, run, bond.guides(wall)[course], neighbors))
}

test "a run follows the pattern where that fits" {
  expect lay_course(stretcher_bond(665, 75), 0) == [215, 215, 215]
  expect lay_course(stretcher_bond(665, 75), 1) == [102, 215, 215, 102]
  expect lay_course(english_bond(440, 75), 0) == [102, 102, 102, 102]
}

test "joints take up a few millimeters, to save a cut" {
  expect lay_course(stretcher_bond(each(661..=669), 75), 0) == [215, 215, 215]
}

test "a sliver is avoided by tightening the joints, or else by a second cut" {
  expect lay_course(stretcher_bond(735, 75), 0) == [215, 215, 215, 65]
  expect lay_course(stretcher_bond(700, 75), 0) == [215, 215, 175, 65]
}

test "a run shorter than the minimum is a gap" {
  wall = stretcher_bond(64, 75)
  expect lay_course(wall, 0) == [64] and is_gap(wall, 64) and not is_gap(wall, 65)
}

test "a joint moves away from one in the row below, still with just one cut" {
  expect lay_course(stretcher_bond(300, 75), 0, [Span { start: 215, end: 225 }]) == [75, 215]
}

test "a joint leaves room for one that's reserved, but not at the price of a gap" {
  (wall, run) = (stretcher_bond(300, 75), Span { start: 0, end: 300 })
  guide = bond.guides(wall)[0]
  expect pieces(run, lay(wall, run, guide, [], [Span { start: 215, end: 225 }])) == [75, 215]
  expect pieces(run, lay(wall, run, guide, [], [run])) == [215, 75]
}

type Length = Int where 1 <= it <= 40
type Small = Int where 0 <= it <= 4

// Tries every piece and joint, to say whether the rest of the run can be laid at all.
fn can_lay(wall: Wall, start: Int, end: Int, neighbors: [Span]) -> Bool {
  var can_start = Set.of([start])
  for at in start..end {
    if not can_start.has(at) { continue }
    for piece in wall.min_piece..=wall.brick.length {
      if at + piece == end { return true }
      for width in wall.vertical_joint.min..=wall.vertical_joint.max {
        joint = Span { start: at + piece, end: at + piece + width }
        if is_clear(joint, neighbors, wall.min_offset) { can_start.add(joint.end) }
      }
    }
  }

  false
}

fn is_clear(joint: Span, neighbors: [Span], offset: Int) -> Bool {
  offset == 0
    or neighbors.all(other => max(other.start - joint.end, joint.start - other.end) >= offset)
}

test "a run is laid by the rules whenever it can be" (
  start: Small,
  length: Length,
  below: List<Length>,
  extra_piece: Small,
  min_offset: Small,
  play: Small,
) {
  wall = Wall {
    ..stretcher_bond(start + length, 75),
    brick: Brick { length: 10, width: 4, height: 3 },
    vertical_joint: JointLimits { min: 1, ideal: 1, max: 1 + play },
    min_piece: 2 + 2 * extra_piece,
    min_offset,
  }

  run = Span { start, end: wall.length }
  neighbors = below.first_items(4).map(at => Span { start: at, end: at + 1 })
  joints = lay(wall, run, bond.guides(wall)[0], neighbors)
  is_complete = pieces(run, joints).all(piece => wall.min_piece <= piece <= 10)
  expect is_complete == can_lay(wall, run.start, run.end, neighbors)
  expect pieces(run, joints).all(piece => piece > 0)
  expect joints.all(joint => 1 <= joint.end - joint.start <= 1 + play)
  expect joints.all(joint => is_clear(joint, neighbors, min_offset))
}
