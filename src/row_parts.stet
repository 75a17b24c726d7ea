// Turns the joints of a row's runs into the parts that the caller sees.

import ./elevation { Elevation }
import ./job { Corners }
import ./plan { Part, PartKind, Row }
import ./run { Run }
import ./wall { Wall }

// Whatever lies between two runs is an opening.
pub fn to_row(elevation: Elevation, index: Int, runs: [Run]) -> Row {
  wall = elevation.wall
  level = elevation.levels[index]
  has_headers = wall.has_headers()
  var row = Row {
    y: level.bottom,
    bed_joint: level.top - level.bottom - wall.brick.height,
    parts: [],
  }

  if elevation.left_brick(index) is some(brick) { row.parts.push(brick) }
  for each_run in runs {
    extend(edit row, each_run.span.start, _ => :opening)

    // No piece can stand against a corner brick with no joint.
    if each_run.joints.is_empty() and elevation.corners_of(each_run.span) != Corners {} {
      extend(edit row, each_run.span.end, _ => :gap)
    }

    for joint in each_run.joints {
      extend(edit row, joint.start, length => piece_kind(wall, has_headers, length))
      extend(edit row, joint.end, _ => :joint)
    }

    extend(edit row, each_run.span.end, length => piece_kind(wall, has_headers, length))
  }

  last = elevation.right_brick(index)
  extend(edit row, last?.x else wall.length, _ => :opening)
  if last is some(brick) { row.parts.push(brick) }
  row
}

// Returns the rows with no vertical joints but those at corners, so that each run is a single piece
// or a gap.
pub fn outline(elevation: Elevation) -> List<Row> {
  List.filled_by(elevation.levels.size, row => {
    runs = elevation.runs(row).map(span => {
      Run { span, joints: run.corner_joints(elevation.wall, span, elevation.corners_of(span)) }
    })

    to_row(elevation, row, runs)
  })
}

// Adds a part that reaches `end`, unless the row already does. Its kind may depend on its length.
fn extend(edit row: Row, end: Int, kind: fn(Int) -> PartKind) {
  x = row.parts.last()?.end() else 0
  if x < end {
    row.parts.push(Part { kind: kind(end - x), x, length: end - x })
  }
}

fn piece_kind(wall: Wall, has_headers: Bool, length: Int) -> PartKind {
  if run.is_gap(wall, length) { return :gap }
  if length == wall.brick.length { return :stretcher }
  if not has_headers or length > wall.brick.width { return :cut_stretcher }
  if length == wall.brick.width { :header } else { :cut_header }
}
