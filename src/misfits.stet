// Finds what the rows leave unbuilt.

import ./gauge { Level }
import ./plan { Misfit, Row }
import ./wall { Opening, Wall }

// Returns the misfits from the bottom row up.
pub fn find(wall: Wall, rows: [Row]) -> List<Misfit> {
  var found = List<Misfit>(), built = 0
  for row in rows {
    level = Level { bottom: row.y, top: row.y + row.bed_joint + wall.brick.height }
    found.append(gaps(wall, row, level))
    for opening in wall.openings {
      if level.meets(opening) { found.append(strips(opening, level)) }
    }

    built = level.top
  }

  if built < wall.height {
    found.push(Misfit {
      kind: :top,
      x: 0,
      y: built,
      width: wall.length,
      height: wall.height - built,
    })
  }

  found
}

fn gaps(wall: Wall, row: Row, level: Level) -> List<Misfit> {
  row.parts.filter(part => part.kind is :gap).map(gap => Misfit {
    kind: if gap.length < wall.min_piece { :sliver } else { :no_bond },
    x: gap.x,
    y: level.bottom,
    width: gap.length,
    height: level.top - level.bottom,
  })
}

// An opening takes the bricks out of every row that it reaches into. This returns what it leaves
// of that row's height, below and above itself.
fn strips(opening: Opening, level: Level) -> List<Misfit> {
  (x, width) = (opening.x, opening.width)
  under = Misfit { kind: :sill, x, y: level.bottom, width, height: opening.y - level.bottom }
  over = Misfit { kind: :head, x, y: opening.head(), width, height: level.top - opening.head() }
  [under, over].filter(strip => strip.height > 0)
}
