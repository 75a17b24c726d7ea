// One wall as it's to be laid, with what the rest of its job decides for it.

import ./gauge { Level }
import ./job { Job }
import ./run { Span }
import ./wall { Wall }

pub data Elevation { wall: Wall, levels: List<Level> }

pub fn Elevation.alone(wall: Wall) -> Elevation {
  Elevation { wall, levels: gauge.levels(Job.of(wall)) }
}

// Returns the stretches of a row that no opening reaches into, from left to right.
pub fn Elevation.runs(self, row: Int) -> List<Span> {
  openings = @wall.openings.filter(opening => @levels[row].meets(opening))
  var spans = List<Span>(), start = 0
  for opening in openings.sorted_by(each_opening => each_opening.x) {
    if start < opening.x { spans.push(Span { start, end: opening.x }) }
    start = max(start, opening.right())
  }

  if start < @wall.length { spans.push(Span { start, end: @wall.length }) }
  spans
}

// Returns the same rows from the top down.
pub fn Elevation.upside_down(self) -> Elevation { Elevation { ..self, levels: @levels.reversed() } }
