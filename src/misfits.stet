// Finds what the rows leave unbuilt.

import ./gauge { Level }
import ./plan { Misfit, Row }
import ./wall { Opening, Wall }

// Returns the misfits from the bottom row up. None overlaps another, or an opening.
pub fn find(wall: Wall, rows: [Row]) -> List<Misfit> {
  var found = List<Misfit>(), built = 0
  for row in rows {
    level = Level { bottom: row.y, top: row.y + row.bed_joint + wall.brick.height }
    found.append(gaps(wall, row, level))
    openings = wall.openings.filter(opening => level.meets(opening))
    found.append(uncovered(openings.flat_map(opening => strips(opening, level)), openings))
    built = level.top
  }

  if built < wall.height {
    top = Misfit { kind: :top, x: 0, y: built, width: wall.length, height: wall.height - built }
    found.append(uncovered([top], wall.openings))
  }

  found
}

fn gaps(wall: Wall, row: Row, level: Level) -> List<Misfit> {
  row.parts.filter(part => part.kind is :gap).map(gap => Misfit {
    kind: if gap.length < wall.min_piece { :sliver } else { :no_bond },
    x: gap.x,
    y: level.bottom,
    width: gap.length,
    height: level.top - level.bottom,
  })
}

// An opening takes the bricks out of every row that it reaches into. This returns what it leaves
// of that row's height, below and above itself.
fn strips(opening: Opening, level: Level) -> List<Misfit> {
  (x, width) = (opening.x, opening.width)
  under = Misfit { kind: :sill, x, y: level.bottom, width, height: opening.y - level.bottom }
  over = Misfit { kind: :head, x, y: opening.head(), width, height: level.top - opening.head() }
  [under, over].filter(strip => strip.height > 0)
}

// Returns what's left of the strips outside the openings and each other. For example, a door with a
// fanlight right on top of it leaves nothing between them, wherever the rows fall.
fn uncovered(candidates: [Misfit], openings: [Opening]) -> List<Misfit> {
  var kept = List<Misfit>()
  for strip in candidates {
    var rest: List<Misfit> = [strip]
    for hole in openings {
      rest = rest.flat_map(part => without(part, hole.x, hole.y, hole.right(), hole.head()))
    }

    for other in kept {
      rest = rest.flat_map(
        part => without(part, other.x, other.y, other.x + other.width, other.y + other.height)
      )
    }

    kept.append(rest)
  }

  kept
}

// Returns the parts of a strip that lie to either side of a rectangle, under it and over it.
fn without(strip: Misfit, left: Int, bottom: Int, right: Int, top: Int) -> List<Misfit> {
  (strip_right, strip_top) = (strip.x + strip.width, strip.y + strip.height)
  (x, end) = (max(strip.x, left), min(strip_right, right))
  if end <= x or top <= strip.y or strip_top <= bottom { return [strip] }
  parts = [
    Misfit { ..strip, width: x - strip.x },
    Misfit { ..strip, x, width: end - x, height: bottom - strip.y },
    Misfit { ..strip, x, y: top, width: end - x, height: strip_top - top },
    Misfit { ..strip, x: end, width: strip_right - end },
  ]

  parts.filter(part => part.width > 0 and part.height > 0)
}
