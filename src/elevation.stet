// One wall as it's to be laid, with what the rest of its job decides for it.

import ./gauge { Level }
import ./job { Corners, Job }
import ./plan { Part }
import ./run { Span }
import ./wall { Course, Wall, twelfths_per_brick }

// What a wall shows of the brick at a corner: its stretcher if the wall runs through, or its end.
pub type Showing = stretcher | end

// Returns what the other wall shows of that brick, which is what this one shows in the next row.
pub table Showing.other(self) -> Showing {
  :stretcher => :end
  :end       => :stretcher
}

pub data Elevation {
  wall: Wall,
  levels: List<Level>,
  // What the first row shows at each of the wall's ends that's a corner.
  left: Showing? = none,
  right: Showing? = none,
}

pub fn Elevation.alone(wall: Wall) -> Elevation {
  Elevation { wall, levels: gauge.levels(Job.of(wall)) }
}

pub fn Elevation.new(
  take wall: Wall,
  levels: [Level],
  left: Showing?,
  right: Showing?,
) -> Elevation {
  if left is some(first) { wall.pattern = pattern_from(first) }
  Elevation { wall, levels, left, right }
}

// A corner on the left decides how each course starts, in place of the pattern's own indents.
pub fn pattern_from(first: Showing) -> List<Course> {
  [first, first.other()].map(showing => Course {
    faces: [:stretcher],
    indent: if showing is :end { twelfths_per_brick / 2 } else { 0 },
  })
}

pub fn Elevation.has_corner(self) -> Bool { @left is not none or @right is not none }

// Returns whether every row is one run, from one free end of the wall to the other.
pub fn Elevation.is_plain(self) -> Bool { @wall.openings.is_empty() and not @has_corner() }

// Returns the same rows from the top down.
pub fn Elevation.upside_down(self) -> Elevation {
  top = @levels.size - 1
  Elevation {
    ..self,
    levels: @levels.reversed(),
    left: in_row(@left, top),
    right: in_row(@right, top),
  }
}

fn in_row(first: Showing?, row: Int) -> Showing? {
  if row % 2 == 0 { first } else { first?.other() }
}

pub fn Elevation.left_brick(self, row: Int) -> Part? {
  match try in_row(@left, row) {
    :stretcher => Part { kind: :stretcher, x: 0, length: @wall.brick.length }
    :end => Part { kind: :end, x: 0, length: @wall.brick.width }
  }
}

pub fn Elevation.right_brick(self, row: Int) -> Part? {
  (length, brick) = (@wall.length, @wall.brick)
  match try in_row(@right, row) {
    :stretcher => Part { kind: :stretcher, x: length - brick.length, length: brick.length }
    :end => Part { kind: :end, x: length - brick.width, length: brick.width }
  }
}

// Returns the stretches of a row that no opening or corner brick takes up, from left to right.
pub fn Elevation.runs(self, row: Int) -> List<Span> {
  openings = @wall.openings.filter(opening => @levels[row].meets(opening))
  var spans = List<Span>(), start = @left_brick(row)?.end() else 0
  for opening in openings.sorted_by(each_opening => each_opening.x) {
    if start < opening.x { spans.push(Span { start, end: opening.x }) }
    start = max(start, opening.right())
  }

  end = @right_brick(row)?.x else @wall.length
  if start < end { spans.push(Span { start, end }) }
  spans
}

// Returns which ends of a run are against a corner brick. No opening is as near to a corner.
pub fn Elevation.corners_of(self, span: Span) -> Corners {
  @corners_within(span, @wall.brick.length)
}

// Returns whether a joint in this run could be in the way of one beside a corner brick.
pub fn Elevation.is_near_corner(self, span: Span) -> Bool {
  reach = @wall.brick.length + @wall.vertical_joint.min + @wall.min_offset
  @corners_within(span, reach) != Corners {}
}

fn Elevation.corners_within(self, span: Span, reach: Int) -> Corners {
  Corners {
    left: @left is not none and span.start <= reach,
    right: @right is not none and span.end >= @wall.length - reach,
  }
}

// Returns the joints that a row can't do without, which are beside its corner bricks. There are
// none for a row that the wall doesn't have.
pub fn Elevation.corner_joints(self, row: Int) -> List<Span> {
  if not 0 <= row < @levels.size { return [] }
  @runs(row).flat_map(span => run.corner_joints(@wall, span, @corners_of(span)))
}
