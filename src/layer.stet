// Lays the rows one after another, each bonded to the one before. Where that leaves a run with a
// gap, it lays the rows under it again to make room.

import ./bond { Guide }
import ./elevation { Elevation }
import ./interlock
import ./plan { Row }
import ./row_parts { to_row }
import ./run { Run, Span }

// All that decides how a run is laid.
data Task { span: Span, course: Int, neighbors: List<Span> }

type Layer {
  elevation: read Elevation,
  guides: List<Guide>,
  dry_courses: List<List<Span>>?,
  longest_repair: Int,
  // Most rows repeat an earlier one, so the answers are kept.
  answers: Map<Task, List<Span>> = Map(),
}

// Lays the levels in the order given. Those that are already laid count as the rows below.
//
// The rows aim for the `guides` in turn. If there are `dry_courses`, each row leaves room for the
// joints of the next one's. A repair is slow, so no run longer than `longest_repair` gets one.
pub fn lay_levels(
  elevation: Elevation,
  take guides: List<Guide>,
  longest_repair: Int,
  take dry_courses: List<List<Span>>? = none,
) -> List<Row> {
  var layer = Layer { elevation, guides, dry_courses, longest_repair }
  wall = elevation.wall
  var laid = List<List<Run>>()
  for row in 0..elevation.levels.size {
    var runs = List<Run>(), below = joints_in(laid, row - 1)
    for span in elevation.runs(row) {
      var next = layer.lay(span, row, below)
      if next.missing(wall) > 0 and layer.make_room(span, laid, runs) is some(repair) {
        next = repair.run
        for depth, again in repair.rows_below { laid[row - 1 - depth] = again }
        below = joints_in(laid, row - 1)
      }

      runs.push(next)
    }

    laid.push(runs)
  }

  // This pass is only for a job's walls. A single wall keeps such a gap, which it very rarely has,
  // and only outside README.md's limits. Closing it would change the plans that callers get.
  if elevation.has_corner() { layer.close_gaps(edit laid) }
  List.filled_by(laid.size, row => to_row(elevation, row, laid[row]))
}

// A repair can make room beside a gap that it doesn't lay again. So this tries each run with a gap
// between its two neighbors, until none gets any better.
fn Layer.close_gaps(edit self, edit laid: List<List<Run>>) {
  loop {
    var has_gained = false
    for row in 0..laid.size {
      for index in 0..laid[row].size {
        missing = laid[row][index].missing(@elevation.wall)
        if missing == 0 { continue }
        again =
          @lay(laid[row][index].span, row, joints_in(laid, row - 1) + joints_in(laid, row + 1))
        if again.missing(@elevation.wall) >= missing { continue }
        laid[row][index] = again
        has_gained = true
      }
    }

    if not has_gained { return }
  }
}

fn Layer.lay(edit self, span: Span, row: Int, neighbors: [Span]) -> Run {
  wall = @elevation.wall
  var nearby = neighbors.filter(joint => are_near(joint, span, wall.min_offset))

  // A corner brick is never cut, so the rows on both sides must always have room for its joint.
  if @elevation.is_near_corner(span) {
    nearby.append(@elevation.corner_joints(row - 1) + @elevation.corner_joints(row + 1))
  }

  task = Task { span, course: row % @guides.size, neighbors: nearby }
  if @answers.get(task) is some(joints) { return Run { span, joints } }
  reserved: [Span] = if @dry_courses is some(dry) { dry[(row + 1) % dry.size] } else { [] }
  corners = @elevation.corners_of(span)
  joints = run.lay(wall, span, @guides[task.course], task.neighbors, reserved, corners)
  @answers[task] = joints
  Run { span, joints }
}

// A run without gaps, and the rows that were laid again to suit it, from the nearest down.
data Repair { run: Run, rows_below: List<List<Run>> }

// The rows below were laid with no thought for this one, and may have left it nowhere for a joint.
// So this lays the span first, and then those rows again. It prefers the repair that changes the
// fewest. `beside` is what's been laid of the span's own row.
fn Layer.make_room(edit self, span: Span, laid: [List<Run>], beside: [Run]) -> Repair? {
  if span.end - span.start > @longest_repair { return none }
  unhindered = @lay(span, laid.size, [])
  if unhindered.missing(@elevation.wall) > 0 { return none }
  var repairs = List<Repair>(), layouts: List<List<Span>> = [unhindered.joints]

  // These take no account of corner bricks.
  if not @elevation.is_near_corner(span) {
    layouts.append(interlock.layouts(@elevation.wall, span))
  }

  for joints in layouts {
    rows_below = @lay_downward(laid, span, joints_of(beside) + joints) else continue
    repairs.push(Repair { run: Run { span, joints }, rows_below })
    if rows_below.size == 1 { break }
  }

  repairs.min_by(repair => repair.rows_below.size)
}

// Lays the top rows again, each to suit the one above it, until one also suits the row below it.
// `top_joints` are those of the row over them all, which has changed within `top_span`.
fn Layer.lay_downward(
  edit self,
  laid: [List<Run>],
  top_span: Span,
  top_joints: [Span],
) -> List<List<Run>>? {
  var rows = List<List<Run>>(), changed = top_span, above = copy top_joints
  for row in reverse 0..laid.size {
    if @lay_again(laid[row], row, changed, joints_in(laid, row - 1) + copy above) is some(runs) {
      return rows + [runs]
    }

    runs = try @lay_again(laid[row], row, changed, above)
    for index, each_run in runs {
      if each_run == laid[row][index] { continue }
      changed = Span {
        start: min(changed.start, each_run.span.start),
        end: max(changed.end, each_run.span.end),
      }
    }

    above = joints_of(runs)
    rows.push(runs)
  }

  rows
}

// Lays again those of a row's runs that are near `span`. Returns none if that would leave more in
// gaps.
fn Layer.lay_again(edit self, runs: [Run], row: Int, span: Span, neighbors: [Span]) -> List<Run>? {
  var again = copy runs
  for edit each_run in again {
    if not are_near(each_run.span, span, @elevation.wall.min_offset) { continue }
    missing_before = each_run.missing(@elevation.wall)
    each_run = @lay(each_run.span, row, neighbors)
    if each_run.missing(@elevation.wall) > missing_before { return none }
  }

  again
}

fn are_near(a: Span, b: Span, offset: Int) -> Bool {
  a.start < b.end + offset and b.start < a.end + offset
}

// Returns a row's joints. There are none below the first row.
fn joints_in(laid: [List<Run>], row: Int) -> List<Span> {
  runs = laid.get(row) else return []
  joints_of(runs)
}

fn joints_of(runs: [Run]) -> List<Span> { runs.flat_map(each_run => each_run.joints) }
