// Lays the rows from the bottom up, each one bonded to the one below.

import ./bond { Guide }
import ./gauge { Level }
import ./interlock
import ./plan { Part, PartKind, Row }
import ./run { Span }
import ./wall { Wall }

data Run { span: Span, joints: List<Span> }

// All that decides how a run is laid.
data Task { span: Span, course: Int, neighbors: List<Span> }

// Most rows repeat an earlier one, so the answers are kept.
type Layer { wall: read Wall, guides: List<Guide>, answers: Map<Task, List<Span>> = Map() }

pub fn lay_rows(wall: Wall) -> List<Row> {
  levels = gauge.levels(wall)
  var layer = Layer { wall, guides: bond.guides(wall) }, laid = List<List<Run>>()
  for row, level in levels {
    var runs = List<Run>(), below = joints_in(laid, row - 1)
    for span in run_spans(wall, level) {
      var next = layer.lay(span, row, below)
      if next.gaps(wall) > 0 and row > 0 and layer.make_room(span, laid, runs) is some(repair) {
        next = repair.run
        laid[row - 1] = repair.row_below
        below = joints_in(laid, row - 1)
      }

      runs.push(next)
    }

    laid.push(runs)
  }

  List.filled_by(levels.size, index => to_row(wall, levels[index], laid[index]))
}

fn Layer.lay(edit self, span: Span, row: Int, neighbors: [Span]) -> Run {
  nearby = neighbors.filter(joint => are_near(joint, span, @wall.min_offset))
  task = Task { span, course: row % @guides.size, neighbors: nearby }
  if @answers.get(task) is some(joints) { return Run { span, joints } }
  joints = run.lay(@wall, span, @guides[task.course], task.neighbors)
  @answers[task] = joints
  Run { span, joints }
}

data Repair { run: Run, row_below: List<Run> }

// The row below was laid with no thought for this one, and may have left it nowhere for a joint. So
// this lays the span first, and then the row below again to suit it. `beside` is what's been laid
// of the span's own row.
fn Layer.make_room(edit self, span: Span, laid: [List<Run>], beside: [Run]) -> Repair? {
  row = laid.size
  settled = joints_in(laid, row - 2) + joints_of(beside)
  unhindered = @lay(span, row, [])
  if unhindered.gaps(@wall) > 0 { return none }
  for joints in [unhindered.joints] + interlock.layouts(@wall, span) {
    if @lay_again(laid[row - 1], row - 1, span, copy settled + joints) is some(row_below) {
      return Repair { run: Run { span, joints }, row_below }
    }
  }

  none
}

// Lays again those of a row's runs that are near `span`. Returns none if that would add a gap.
fn Layer.lay_again(edit self, runs: [Run], row: Int, span: Span, neighbors: [Span]) -> List<Run>? {
  var again = copy runs
  for edit each_run in again {
    if not are_near(each_run.span, span, @wall.min_offset) { continue }
    gaps_before = each_run.gaps(@wall)
    each_run = @lay(each_run.span, row, neighbors)
    if each_run.gaps(@wall) > gaps_before { return none }
  }

  again
}

fn Run.gaps(self, wall: Wall) -> Int {
  var gaps = 0, start = @span.start
  for joint in @joints {
    if run.is_gap(wall, joint.start - start) { gaps += 1 }
    start = joint.end
  }

  gaps + if run.is_gap(wall, @span.end - start) { 1 } else { 0 }
}

fn are_near(a: Span, b: Span, offset: Int) -> Bool {
  a.start < b.end + offset and b.start < a.end + offset
}

// Returns a row's joints. There are none below the first row.
fn joints_in(laid: [List<Run>], row: Int) -> List<Span> {
  runs = laid.get(row) else return []
  joints_of(runs)
}

fn joints_of(runs: [Run]) -> List<Span> { runs.flat_map(each_run => each_run.joints) }

// Returns the stretches of a row that no opening reaches into, from left to right.
fn run_spans(wall: Wall, level: Level) -> List<Span> {
  openings = wall.openings.filter(opening => level.meets(opening))
  var spans = List<Span>(), start = 0
  for opening in openings.sorted_by(each_opening => each_opening.x) {
    if start < opening.x { spans.push(Span { start, end: opening.x }) }
    start = max(start, opening.right())
  }

  if start < wall.length { spans.push(Span { start, end: wall.length }) }
  spans
}

fn to_row(wall: Wall, level: Level, runs: [Run]) -> Row {
  has_headers = wall.has_headers()
  var row = Row {
    y: level.bottom,
    bed_joint: level.top - level.bottom - wall.brick.height,
    parts: [],
  }

  for each_run in runs {
    extend(edit row, each_run.span.start, _ => :opening)
    for joint in each_run.joints {
      extend(edit row, joint.start, length => piece_kind(wall, has_headers, length))
      extend(edit row, joint.end, _ => :joint)
    }

    extend(edit row, each_run.span.end, length => piece_kind(wall, has_headers, length))
  }

  extend(edit row, wall.length, _ => :opening)
  row
}

// Adds a part that reaches `end`, unless the row already does. Its kind may depend on its length.
fn extend(edit row: Row, end: Int, kind: fn(Int) -> PartKind) {
  x = row.parts.last()?.end() else 0
  if x < end {
    row.parts.push(Part { kind: kind(end - x), x, length: end - x })
  }
}

fn piece_kind(wall: Wall, has_headers: Bool, length: Int) -> PartKind {
  if run.is_gap(wall, length) { return :gap }
  if length == wall.brick.length { return :stretcher }
  if not has_headers or length > wall.brick.width { return :cut_stretcher }
  if length == wall.brick.width { :header } else { :cut_header }
}
