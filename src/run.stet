// Lays a run: the part of one row between two edges, which starts and ends with a brick. Where
// an edge is a corner brick, the run starts or ends with a joint instead.
//
// This is a shortest path over the run's millimeters, so it leaves no gap that it could avoid.

import ./job { Corners }
import ./wall { Wall, twelfths_per_brick }

pub data Span { start: Int, end: Int }

// A run once it's laid, with its joints in order.
pub data Run { span: Span, joints: List<Span> }

// Where no brick fits between two joints, because it would be a sliver or would have to be longer
// than a brick, there's a gap.
pub fn is_gap(wall: Wall, length: Int) -> Bool { not wall.min_piece <= length <= wall.brick.length }

// Returns the lengths between a run's joints, from left to right. Each is a piece or a gap, except
// that there's a 0 between a corner brick and its joint.
pub fn lengths_between(run: Span, joints: [Span]) -> List<Int> {
  starts = [run.start] + joints.map(joint => joint.end)
  ends = joints.map(joint => joint.start) + [run.end]
  List.filled_by(starts.size, index => ends[index] - starts[index])
}

// Measures the run's gaps as `lay` does, with a sliver counting for a whole brick.
pub fn Run.missing(self, wall: Wall) -> Int {
  gaps = lengths_between(@span, @joints).filter(length => length > 0 and is_gap(wall, length))
  gaps.sum(length => max(length, wall.brick.length))
}

// Returns a tight joint beside each of the run's corner bricks, unless the run is too short to have
// anything after it.
pub fn corner_joints(wall: Wall, run: Span, corners: Corners) -> List<Span> {
  width = wall.vertical_joint.min
  var joints = List<Span>()
  if run.end - run.start <= width { return joints }
  if corners.left {
    joints.push(Span { start: run.start, end: run.start + width })
  }

  if corners.right { joints.push(Span { start: run.end - width, end: run.end }) }
  joints
}

// Returns the run's joints in order, which keep the offset from `neighbors`. They leave as little
// as possible in gaps, keep the offset from `reserved` too wherever they can, and then balance few
// cuts against staying near `guide`, which is where the pattern would start each brick.
// The neighbors must leave room for its corner joints.
pub fn lay(
  wall: Wall,
  run: Span,
  guide: [Int],
  neighbors: [Span],
  reserved: [Span] = [],
  corners: Corners = Corners {},
) -> List<Span> {
  length = run.end - run.start
  if (corners.left or corners.right) and length < wall.vertical_joint.min + wall.min_piece {
    return corner_joints(wall, run, corners)
  }

  prices = Prices.new(wall)
  preferred = preferred_pieces(wall, prices)
  is_blocked = blocked_millimeters(run, neighbors, wall.min_offset)
  is_reserved = blocked_millimeters(run, reserved, wall.min_offset)

  // The best ways for a piece to start, and for one to end, at each distance into the run.
  var starts = List.filled(length + 1, no_way), ends = List.filled(length + 1, no_way)
  first = Way { missing: 0, cost: 0, from: 0 }
  if corners.left { ends[0] = first } else { starts[0] = first }

  var cut_starts = Window { nearest: wall.min_piece, furthest: wall.brick.length }
  var sliver_starts = Window { nearest: 1, furthest: wall.min_piece - 1 }
  var long_gap = no_way, clear = 0, unreserved = 0
  var nearest = max(0, guide.partition_point(start => start < run.start) - 1)
  for at in 1..=length {
    // A gap counts for its length. A sliver counts for a whole brick's, so that the rest of the row
    // isn't distorted just to shrink it.
    if at > wall.brick.length {
      from = at - wall.brick.length - 1
      long_gap.consider(starts[from], from, 0, missing: wall.brick.length)
      if long_gap.exists() { long_gap.missing += 1 }
      ends[at] = long_gap
    }

    if sliver_starts.best_for(at, starts) is some(from) {
      ends[at].consider(starts[from], from, 0, missing: wall.brick.length)
    }

    if cut_starts.best_for(at, starts) is some(from) {
      ends[at].consider(starts[from], from, prices.cut)
    }

    for (piece, price) in preferred {
      if at >= piece { ends[at].consider(starts[at - piece], at - piece, price) }
    }

    x = run.start + at
    while nearest + 1 < guide.size and guide[nearest + 1] - x <= x - guide[nearest] { nearest += 1 }
    clear = if is_blocked[at - 1] { 0 } else { clear + 1 }
    unreserved = if is_reserved[at - 1] { 0 } else { unreserved + 1 }
    for width in wall.vertical_joint.min..=min(wall.vertical_joint.max, clear) {
      price = prices.joint(width - wall.vertical_joint.ideal, x - guide[nearest])
      missing = if width > unreserved { 1 } else { 0 }
      starts[at].consider(ends[at - width], at - width, price, missing)
    }
  }

  var joints = List<Span>(), piece_start = if corners.right { length } else { ends[length].from }
  while piece_start > 0 {
    joint_start = starts[piece_start].from
    joints.push(Span { start: run.start + joint_start, end: run.start + piece_start })
    piece_start = ends[joint_start].from
  }

  joints.reversed()
}

// The best way to reach a place, and where its last piece or joint began. `missing` grows with the
// number and the length of its gaps, and by 1 for a joint that may cause one in another row. It
// counts before any cost.
pub data Way { missing: Int, cost: Int, from: Int }

pub const no_way = Way { missing: Int.max_value(), cost: 0, from: 0 }

pub fn Way.exists(self) -> Bool { @missing != no_way.missing }

fn Way.beats(self, other: Way) -> Bool {
  @missing < other.missing or (@missing == other.missing and @cost < other.cost)
}

pub fn Way.consider(edit self, before: Way, from: Int, price: Int, missing: Int = 0) {
  if not before.exists() { return }
  way = Way { missing: before.missing + missing, cost: before.cost + price, from }
  if way.beats(self) { self = way }
}

// The places within a range of distances behind a moving point. Its queue has the best one first,
// and leaves out any that a later one beats.
type Window { nearest: Int, furthest: Int, queue: Deque<Int> = Deque() }

// Moves the point on by one, to `at`, and returns the best start in range of it.
fn Window.best_for(edit self, at: Int, starts: [Way]) -> Int? {
  newest = at - @nearest
  if newest >= 0 and starts[newest].exists() {
    while @queue.last() is some(last) and starts[newest].beats(starts[last]) {
      _ = @queue.pop_back()
    }

    @queue.push_back(newest)
  }

  if @queue.first() is some(oldest) and at - oldest > @furthest { _ = @queue.pop_front() }
  @queue.first()
}

// Returns whether each millimeter of the run is too near a neighboring row's joint to be mortar.
fn blocked_millimeters(run: Span, neighbors: [Span], offset: Int) -> List<Bool> {
  var is_blocked = List.filled(run.end - run.start, false)
  if offset == 0 { return is_blocked }
  for joint in neighbors {
    for x in max(run.start, joint.start - offset)..min(run.end, joint.end + offset) {
      is_blocked[x - run.start] = true
    }
  }

  is_blocked
}

// What makes one layout better than another. Prices are in square millimeters, so that they scale
// with the brick, and so that many small adjustments are cheaper than one large one.
pub data Prices { cut: Int, joint_reward: Int }

pub fn Prices.new(wall: Wall) -> Prices {
  // It's worth moving one joint by a third of a brick to save a cut, and no further.
  cut = (wall.pitch() / 3).pow(2) + 1

  // Without a reward, a row would lay one stretcher in place of two headers whenever their joint
  // had to leave the guide. It's less than a cut, so that no brick is cut just to earn it.
  Prices { cut, joint_reward: cut / 2 }
}

// Returns the lengths that cost less than an ordinary cut, with their prices. Whole faces are free.
// The pattern's own cuts, such as a half, are a little cheaper than others, so that the joints take
// up a millimeter or two and the cutting list has fewer sizes.
fn preferred_pieces(wall: Wall, prices: Prices) -> List<(Int, Int)> {
  var pieces = wall.whole_faces().map(length => (length, 0))
  for course in wall.pattern {
    length = course.indent * wall.pitch() / twelfths_per_brick - wall.vertical_joint.ideal
    if not is_gap(wall, length) { pieces.push_unique((length, prices.cut - prices.cut / 50)) }
  }

  pieces
}

pub fn Prices.joint(self, off_ideal: Int, off_guide: Int) -> Int {
  2 * off_ideal * off_ideal + off_guide * off_guide - @joint_reward
}
