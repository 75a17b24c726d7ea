// Sets out a plain wall, which is one with no openings. Each course has whole bricks between its
// two end pieces. The pattern slides along, and its joints open or tighten, until both ends work
// out.
//
// Once it's chosen which of the pattern's joints are in the wall, every rule says that one boundary
// is at least some distance beyond another. So the boundaries start where the pattern has them, and
// are pushed right until no rule is broken. The wall itself is pushed too, which slides the
// pattern.

import ./bond { EndlessCourse }
import ./run { Span }
import ./wall { Wall, twelfths_per_brick }

// Returns the joints of some courses that repeat up the wall, or none if it finds no way.
pub fn lay(wall: Wall) -> List<List<Span>>? {
  if fewest_cuts(wall, bond.endless_pattern(wall)) is some(courses) { return courses }
  fewest_cuts(wall, try raking_with_cuts(wall))
}

// A wall of more bricks than this has enough joints to take up any length.
const short_wall = 40

// Near its full lap, raking bond has so little play that three repeating rows can't reach both ends
// of some short walls. So this has a piece of about two thirds in each row, in a line that rakes
// with the bond. A new line starts at about the row where the last one leaves the wall.
fn raking_with_cuts(wall: Wall) -> List<EndlessCourse>? {
  rake = try wall.rake()
  bricks = wall.length / wall.pitch() - 1
  if not 1 <= bricks <= short_wall { return none }
  repeat = (bricks + 1) * twelfths_per_brick - rake.abs()
  List.filled_by(repeat / rake.abs(), row => {
    first = wall.pattern[0].indent + row * rake
    EndlessCourse {
      joints: List.filled_by(bricks + 1, brick => first + brick * twelfths_per_brick),
      repeat,
    }
  })
}

// The part of a pattern that's in the wall, which starts at one step and has its last joint at
// another. A course with a joint at the first of those may have to start with a whole brick.
data Extent { origin: Int, last: Int, starts_whole: Bool }

// Of two that take as many cuts, this prefers the one that starts nearer to the pattern's indents.
fn fewest_cuts(wall: Wall, pattern: [EndlessCourse]) -> List<List<Span>>? {
  steps = wall.length * twelfths_per_brick / pitch(wall)
  var found = List<List<List<Span>>>()
  for origin in 0..twelfths_per_brick {
    for last in origin + steps - twelfths_per_brick..=origin + steps + twelfths_per_brick / 3 {
      if not [origin, last].all(step => pattern.any(course => course.has_joint_at(step))) {
        continue
      }

      for starts_whole in [true, false] {
        frame = Frame.new(wall, pattern, Extent { origin, last, starts_whole })
        if frame.settle() is some(courses) { found.push(courses) }
      }
    }
  }

  found.min_by(courses => courses.sum(joints => count_cuts(wall, joints)))
}

// In a wall one brick thick, a cut stretcher has another behind it.
fn count_cuts(wall: Wall, joints: [Span]) -> Int {
  pieces = run.lengths_between(Span { start: 0, end: wall.length }, joints)
  faces = wall.whole_faces()
  cuts = pieces.filter(piece => not faces.has(piece))
  cuts.size + cuts.count(piece => wall.has_headers() and piece > wall.brick.width)
}

// An open joint would shorten a header's lap, so this suits whichever face is the tighter.
fn pitch(wall: Wall) -> Int {
  two_headers = 2 * (wall.brick.width + wall.vertical_joint.ideal)
  if wall.has_headers() { min(wall.pitch(), two_headers) } else { wall.pitch() }
}

fn millimeters(wall: Wall, steps: Int) -> Int { steps * pitch(wall) / twelfths_per_brick }

// One side of a joint, or an end of the wall. It pushes others to at least some distance beyond it.
data Boundary { at: Int, pushes: List<Push> = [] }

data Push { boundary: Int, distance: Int }

// A joint's step in the pattern, and the index of each of its boundaries.
data Joint { step: Int, start: Int, end: Int }

// These are the first two boundaries.
const left_end = 0
const right_end = 1

type Frame { wall: read Wall, boundaries: List<Boundary>, courses: List<List<Joint>> }

fn Frame.new(wall: Wall, pattern: [EndlessCourse], extent: Extent) -> Frame {
  var frame = Frame {
    wall,
    boundaries: [Boundary { at: 0 }, Boundary { at: wall.length }],
    courses: List.filled(pattern.size, List<Joint>()),
  }

  frame.link(left_end, right_end, wall.length, wall.length)
  for step in extent.origin + 1..=extent.last {
    end = millimeters(wall, step - extent.origin)

    // A sliver at the start goes to the brick beside it.
    if end - wall.vertical_joint.ideal < wall.min_piece { continue }
    for index, course in pattern {
      if not course.has_joint_at(step) { continue }
      is_whole = extent.starts_whole and course.has_joint_at(extent.origin)
      frame.add_joint(index, step, end, if is_whole { extent.origin } else { none })
    }
  }

  for index in 0..pattern.size {
    last = frame.courses[index].last()?.end else left_end
    frame.link(last, right_end, wall.min_piece, wall.brick.length)
  }

  frame
}

// Adds a course's next joint, with the rules that tie it to those before it. `first_step` is where
// the course's first brick starts, if that has to be whole.
fn Frame.add_joint(edit self, course: Int, step: Int, end: Int, first_step: Int?) {
  (wall, limits) = (@wall, @wall.vertical_joint)
  joint = Joint { step, start: @boundaries.size, end: @boundaries.size + 1 }
  @boundaries.extend([Boundary { at: end - limits.ideal }, Boundary { at: end }])
  @link(joint.start, joint.end, limits.min, limits.max)

  before = copy @courses[course].last()
  piece_step = before?.step else first_step
  (shortest, longest) = if piece_step == step - twelfths_per_brick {
    (wall.brick.length, wall.brick.length)
  } else if piece_step == step - twelfths_per_brick / 2 {
    (wall.brick.width, wall.brick.width)
  } else {
    (wall.min_piece, wall.brick.length)
  }

  @link(before?.end else left_end, joint.start, shortest, longest)
  for neighbor in [course - 1, course + 1] {
    lapped = copy @courses[neighbor.floor_mod(@courses.size)].last() else continue

    // Only a wall with no offset can have its joints in line.
    if lapped.step == step { continue }

    // However small the offset is, no lap is more than a step short of the pattern's.
    lap = max(wall.min_offset, millimeters(wall, step - lapped.step - 1) - limits.ideal)
    @boundaries[lapped.end].pushes.push(Push { boundary: joint.start, distance: lap })
  }

  @courses[course].push(joint)
}

// Keeps one boundary within a range of distances beyond another.
fn Frame.link(edit self, from: Int, to: Int, least: Int, most: Int) {
  @boundaries[from].pushes.push(Push { boundary: to, distance: least })
  @boundaries[to].pushes.push(Push { boundary: from, distance: -most })
}

// Returns each course's joints once no rule is broken. If the rules can't all be kept, the
// boundaries would push each other along for ever, so this gives up when one has gone a brick's
// length.
fn Frame.settle(self) -> List<List<Span>>? {
  var places = @boundaries.map(boundary => boundary.at)
  var waiting = Deque<Int>(), is_waiting = List.filled(@boundaries.size, true)
  for index in 0..@boundaries.size { waiting.push_back(index) }
  while waiting.pop_front() is some(from) {
    is_waiting[from] = false
    for push in @boundaries[from].pushes {
      place = places[from] + push.distance
      if place <= places[push.boundary] { continue }
      if place > @boundaries[push.boundary].at + @wall.brick.length { return none }
      places[push.boundary] = place
      if not is_waiting[push.boundary] { waiting.push_back(push.boundary) }
      is_waiting[push.boundary] = true
    }
  }

  slide = places[left_end]
  @courses.map(joints => {
    joints.map(joint => Span { start: places[joint.start] - slide, end: places[joint.end] - slide })
  })
}
