// Sets out stretcher bond with its own dry course for every row, so that the joints can rack along
// from one storey's jambs to the next's.
//
// The joints of two neighboring rows take turns along the wall, so they stand in columns, each of
// which has a joint in every other row. Every rule then says that one side of a joint can be no
// further right than some place. So the joints start where the pattern has them, and are pulled
// left until no rule is broken. None is pulled further than it has to be, so if the rules can be
// met that way, they are.

import ./run { Span }
import ./wall { Wall, twelfths_per_brick }

// Every joint that reaches a pier that can't be bonded is pulled back out of it, which would go on
// until the whole wall before it was chopped up. So this gives up once so many columns in a row
// have got no further along.
const patience = 12

// Returns each row's joints, or none if they can't all be kept clear of slivers. `runs` has each
// row's runs, from left to right. A row's joints carry on across its openings and past the wall's
// end, as if those were to be cut out later.
pub fn lay(wall: Wall, runs: [List<Span>]) -> List<List<Span>>? {
  var rack = Rack { wall, runs, columns: [] }
  var furthest = 0, stalled = 0
  loop {
    rack.add_column()
    if not rack.settle() { return none }

    // Every row has a joint in one of the last two columns.
    front = rack.columns.last_items(2).flat_map(joints => joints.map(joint => joint.start)).min()
      else wall.length

    if rack.columns.size > 1 and front >= wall.length { break }
    stalled = if front > furthest { 0 } else { stalled + 1 }
    if stalled > patience { return none }
    furthest = max(furthest, front)
  }

  List.filled_by(runs.size, row => rack.joints_in(row))
}

// Each column has its joints from the bottom up.
type Rack { wall: read Wall, runs: [List<Span>], columns: List<List<Span>> }

// Returns the lowest row that has a joint in this column, which is 0 or 1.
fn Rack.first_row(self, column: Int) -> Int {
  starts_short = 0 < @wall.pattern[0].indent <= twelfths_per_brick / 2
  (column + if starts_short { 0 } else { 1 }) % 2
}

fn Rack.joint_at(self, column: Int, row: Int) -> Span? {
  if row < 0 { return none }
  joints = try @columns.get(column)
  joints.get(row / 2)
}

fn Rack.joints_in(self, row: Int) -> List<Span> {
  var joints = List<Span>()
  for column in (row + @first_row(0)) % 2..@columns.size by 2 {
    joints.push(@columns[column][row / 2])
  }

  joints
}

fn Rack.add_column(edit self) {
  end = (@columns.size + 1) * @wall.pitch() / 2
  count = (@runs.size + 1 - @first_row(@columns.size)) / 2
  @columns.push(List.filled(count, Span { start: end - @wall.vertical_joint.ideal, end }))
}

// Pulls on the last column, and on any others that this disturbs, until every rule is kept. Returns
// false if that leaves no room for a row's first piece.
fn Rack.settle(edit self) -> Bool {
  var column = @columns.size - 1
  while column < @columns.size {
    has_moved = @pull_column(column)
    if @columns[column].any(joint => joint.start < @wall.min_piece) { return false }
    column = if has_moved { max(0, column - 2) } else { column + 1 }
  }

  true
}

// Returns whether any joint moved.
fn Rack.pull_column(edit self, column: Int) -> Bool {
  var has_moved = false
  for row in @first_row(column)..@runs.size by 2 {
    joint = @pulled(column, row)
    if joint != @columns[column][row / 2] { has_moved = true }
    @columns[column][row / 2] = joint
  }

  has_moved
}

// Returns the joint, moved left as far as the joints and the jambs around it need.
fn Rack.pulled(self, column: Int, row: Int) -> Span {
  (joint, limits) = (@columns[column][row / 2], @wall.vertical_joint)
  piece_start = @joint_at(column - 2, row)?.end else 0
  start = min(joint.start, piece_start + @wall.brick.length)
  var end = min(joint.end, start + limits.max)
  if @joint_at(column + 2, row) is some(next) { end = min(end, next.start - @wall.min_piece) }
  for neighbor in [row - 1, row + 1] {
    if @joint_at(column + 1, neighbor) is some(next) {
      end = min(end, next.start - @wall.min_offset)
    }
  }

  // A joint that's too near a run's start goes out of it, and one too near its end goes further in.
  runs = @runs[row]
  if runs.get(runs.partition_point(span => span.start < end) - 1) is some(span)
      and start < span.end {
    end = if start < span.start + @wall.min_piece {
      span.start
    } else {
      min(end, span.end - @wall.min_piece)
    }
  }

  Span { start: min(start, end - limits.min), end }
}
