// Judges rows that keep the rules, to say whether another way of laying them is worth a try, and
// which of two is better.

import ./materials
import ./plan { Part, Row }
import ./wall { Wall }

pub data Flaws {
  // The gaps that some other layout might close, and their length. A sliver counts for a brick's.
  gaps: Int = 0,
  missing: Int = 0,
}

pub data Layout { rows: List<Row>, flaws: Flaws }

pub fn Layout.new(wall: Wall, take rows: List<Row>) -> Layout {
  Layout { flaws: count(wall, rows), rows }
}

pub fn Layout.keep_better(edit self, wall: Wall, take other: Layout) {
  if other.rank(wall) < @rank(wall) { self = other }
}

fn Layout.rank(self, wall: Wall) -> List<Int> {
  [@flaws.gaps, @flaws.missing, materials.quantities(wall, @rows).cut_pieces]
}

fn count(wall: Wall, rows: [Row]) -> Flaws {
  var flaws = Flaws {}
  for row in rows {
    for run in row.parts.split_where(part => part.kind is :opening) {
      // Nothing can be laid in a pier that's narrower than the minimum piece.
      if run is [only] and only.length < wall.min_piece { continue }
      for part in run {
        if part.kind is not :gap { continue }
        flaws.gaps += 1
        flaws.missing += max(part.length, wall.brick.length)
      }
    }
  }

  flaws
}
