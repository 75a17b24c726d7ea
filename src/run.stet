// Lays a run: the part of one row between two edges, which starts and ends with a brick.
//
// This is a shortest path over the run's millimeters, so it finds a way whenever there is one.

import ./wall { Wall }

pub data Span { start: Int, end: Int }

// Returns the run's joints in order, or none if it can't be laid within the rules. They keep the
// offset from `neighbors`, and otherwise balance few cuts against staying near `guide`, which is
// where the pattern would start each brick.
pub fn lay(wall: Wall, run: Span, guide: [Int], neighbors: [Span]) -> List<Span>? {
  length = run.end - run.start
  prices = Prices.new(wall)
  whole_faces = wall.whole_faces()
  is_blocked = blocked_millimeters(run, neighbors, wall.min_offset)

  // The best ways for a piece to start, and for one to end, at each distance into the run.
  var starts = List.filled(length + 1, no_way), ends = List.filled(length + 1, no_way)
  starts[0] = Way { cost: 0, from: 0 }

  // Where a piece that ends here could start, cheapest first.
  var in_reach = Deque<Int>()
  var clear = 0, nearest = guide.partition_point(start => start < run.start)
  nearest = max(0, nearest - 1)
  for at in 1..=length {
    if at >= wall.min_piece { admit(edit in_reach, starts, at - wall.min_piece) }
    if in_reach.first() is some(from) and at - from > wall.brick.length { _ = in_reach.pop_front() }
    if in_reach.first() is some(from) { ends[at].consider(starts[from], from, prices.cut) }
    for face in whole_faces {
      if at >= face { ends[at].consider(starts[at - face], at - face, 0) }
    }

    x = run.start + at
    while nearest + 1 < guide.size and guide[nearest + 1] - x <= x - guide[nearest] { nearest += 1 }
    clear = if is_blocked[at - 1] { 0 } else { clear + 1 }
    for width in wall.vertical_joint.min..=min(wall.vertical_joint.max, clear) {
      price = prices.joint(width - wall.vertical_joint.ideal, x - guide[nearest])
      starts[at].consider(ends[at - width], at - width, price)
    }
  }

  if not ends[length].exists() { return none }
  var joints = List<Span>(), piece_start = ends[length].from
  while piece_start > 0 {
    joint_start = starts[piece_start].from
    joints.push(Span { start: run.start + joint_start, end: run.start + piece_start })
    piece_start = ends[joint_start].from
  }

  joints.reversed()
}

// The cheapest way to reach a place, and where its last piece or joint began.
data Way { cost: Int, from: Int }

const no_way = Way { cost: Int.max_value(), from: 0 }

fn Way.exists(self) -> Bool { @cost != no_way.cost }

fn Way.consider(edit self, before: Way, from: Int, price: Int) {
  if before.exists() and before.cost + price < @cost {
    self = Way { cost: before.cost + price, from }
  }
}

// Adds a start to the queue, and drops the earlier ones that can never be cheaper than it.
fn admit(edit queue: Deque<Int>, starts: [Way], at: Int) {
  if not starts[at].exists() { return }
  while queue.last() is some(last) and starts[last].cost > starts[at].cost { _ = queue.pop_back() }
  queue.push_back(at)
}

// Returns whether each millimeter of the run is too near a neighboring row's joint to be mortar.
fn blocked_millimeters(run: Span, neighbors: [Span], offset: Int) -> List<Bool> {
  var is_blocked = List.filled(run.end - run.start, false)
  if offset == 0 { return is_blocked }
  for joint in neighbors {
    for x in max(run.start, joint.start - offset)..min(run.end, joint.end + offset) {
      is_blocked[x - run.start] = true
    }
  }

  is_blocked
}

// What makes one layout better than another. Prices are in square millimeters, so that they scale
// with the brick, and so that many small adjustments are cheaper than one large one.
data Prices { cut: Int, joint_reward: Int }

fn Prices.new(wall: Wall) -> Prices {
  // It's worth moving one joint by a third of a brick to save a cut, and no further.
  cut = (wall.pitch() / 3).pow(2) + 1

  // Without a reward, a row would lay one stretcher in place of two headers whenever their joint
  // had to leave the guide. It's less than a cut, so that no brick is cut just to earn it.
  Prices { cut, joint_reward: cut / 2 }
}

fn Prices.joint(self, off_ideal: Int, off_guide: Int) -> Int {
  2 * off_ideal * off_ideal + off_guide * off_guide - @joint_reward
}
