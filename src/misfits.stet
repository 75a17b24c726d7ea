// Finds what the rows leave unbuilt.

part proofs/misfits

import ./gauge { Level }
import ./plan { Misfit, Part, Row }
import ./problem
import ./rules
import ./wall { Opening, Wall }

// A square millimeter, by its lower left corner.
data Spot { x: Int, y: Int }

// Each square millimeter that's unbuilt is in just one misfit, and no other is in any.
pub spec fn cover_the_unbuilt(wall: Wall, rows: [Row], misfits: [Misfit]) -> Bool {
  have_area(misfits) and every spot: Spot {
    times_reported(misfits, spot) == once_if(is_unbuilt(wall, rows, spot))
  }
}

spec fn is_unbuilt(wall: Wall, rows: [Row], spot: Spot) -> Bool {
  0 <= spot.x < wall.length
    and 0 <= spot.y < wall.height
    and not is_in_opening(wall.openings, spot)
    and not any row in rows { is_built_by(wall, row, spot) }
}

spec fn is_in_opening(openings: [Opening], spot: Spot) -> Bool {
  any opening in openings {
    opening.x <= spot.x < opening.x + opening.width
      and opening.y <= spot.y < opening.y + opening.height
  }
}

spec fn is_built_by(wall: Wall, row: Row, spot: Spot) -> Bool {
  row.y <= spot.y < rules.top_of(wall, row)
    and any part in row.parts { part.kind is not :opening | :gap and spans(part, spot.x) }
}

spec fn spans(part: Part, x: Int) -> Bool { part.x <= x < part.x + part.length }

spec fn have_area(misfits: [Misfit]) -> Bool {
  every misfit in misfits { misfit.width > 0 and misfit.height > 0 }
}

spec fn times_reported(misfits: [Misfit], spot: Spot) -> Int {
  misfits.count(misfit => covers(misfit, spot))
}

spec fn covers(misfit: Misfit, spot: Spot) -> Bool {
  misfit.x <= spot.x < misfit.x + misfit.width and misfit.y <= spot.y < misfit.y + misfit.height
}

spec fn once_if(condition: Bool) -> Int {
  if condition { 1 } else { 0 }
}

// Returns the misfits from the bottom row up.
pub fn find(wall: Wall, rows: [Row]) -> List<Misfit> {
  spec is_sound = problem.makes_sense(wall) and rules.are_arranged(wall, rows)
  claim if is_sound { cover_the_unbuilt(wall, rows, result) }

  var found = List<Misfit>(), built = 0
  for done, row in rows {
    invariant built == rules.built_height(wall, rows[..done])
    invariant if is_sound { have_area(found) and built >= 0 }
    invariant if is_sound {
      every earlier in rows[..done] { rules.top_of(wall, earlier) <= built }
    }

    invariant if is_sound {
      every spot: Spot {
        times_reported(found, spot)
          == once_if(spot.y < built and is_unbuilt(wall, rows[..done], spot))
      }
    }

    found.append(find_in_row(wall, row))
    built = row.y + row.bed_joint + wall.brick.height
  }

  if built < wall.height {
    top = Misfit { kind: :top, x: 0, y: built, width: wall.length, height: wall.height - built }
    found.append(uncovered([top], wall.openings))
  }

  found
}

fn find_in_row(wall: Wall, row: Row) -> List<Misfit> {
  spec is_sound = problem.makes_sense(wall) and rules.row_is_arranged(wall, row)
  claim if is_sound { have_area(result) }
  claim if is_sound {
    every spot: Spot {
      times_reported(result, spot) == once_if(is_left_by(wall, row, spot))
    }
  }

  level = Level { bottom: row.y, top: row.y + row.bed_joint + wall.brick.height }
  openings = wall.openings.filter(opening => level.meets(opening))
  beside = uncovered(strips(openings, level), openings)
  missing = gaps(wall, row, level)
  prove every spot: Spot {
    if is_sound {
      times_reported(missing, spot) + times_reported(beside, spot)
        == once_if(is_left_by(wall, row, spot))
    }
  } by {
    is_open_just_at_openings(wall, row, spot.x)

    // The strips account for where the row is open, and the gaps for the rest.
    prove times_reported(beside, spot) == once_if(
      is_level_with(level, spot)
        and rules.is_open_at(wall, row, spot.x)
        and not is_in_opening(wall.openings, spot)
    )
  }

  missing + beside
}

fn gaps(wall: Wall, row: Row, level: Level) -> List<Misfit> {
  claim if level.bottom < level.top and rules.adds_up(row.parts, wall.length) { have_area(result) }
  claim every spot: Spot {
    times_reported(result, spot)
      == if is_level_with(level, spot) {
        row.parts.count(part => part.kind is :gap and spans(part, spot.x))
      } else {
        0
      }
  }

  row.parts.filter(part => part.kind is :gap).map(gap => Misfit {
    kind: if gap.length > wall.brick.length { :no_bond } else { :sliver },
    x: gap.x,
    y: level.bottom,
    width: gap.length,
    height: level.top - level.bottom,
  })
}

// An opening takes the bricks out of every row that it reaches into. This returns what each leaves
// of that row's height, below and above itself.
fn strips(openings: [Opening], level: Level) -> List<Misfit> {
  proved require every opening in openings {
    opening.y < level.top and level.bottom < opening.y + opening.height
  }

  claim if every opening in openings { opening.width > 0 } { have_area(result) }
  claim every spot: Spot {
    (times_reported(result, spot) > 0)
      == (is_level_with(level, spot) and any opening in openings {
        opening.x <= spot.x < opening.x + opening.width
          and not opening.y <= spot.y < opening.y + opening.height
      })
  }

  var found = List<Misfit>()
  for done, opening in openings {
    invariant every spot: Spot {
      (times_reported(found, spot) > 0)
        == (is_level_with(level, spot) and any other in openings[..done] {
          other.x <= spot.x < other.x + other.width
            and not other.y <= spot.y < other.y + other.height
        })
    }

    (x, width) = (opening.x, opening.width)
    under = Misfit { kind: :sill, x, y: level.bottom, width, height: opening.y - level.bottom }
    over = Misfit { kind: :head, x, y: opening.head(), width, height: level.top - opening.head() }
    if under.height > 0 { found.push(under) }
    if over.height > 0 { found.push(over) }
  }

  found
}

// Returns what's left of the strips outside the openings and each other. For example, a door with a
// fanlight right on top of it leaves nothing between them, wherever the rows fall.
fn uncovered(candidates: [Misfit], openings: [Opening]) -> List<Misfit> {
  spec is_sound = have_area(candidates) and every opening in openings { opening.height > 0 }
  claim if is_sound { are_uncovered(result, candidates, openings) }

  var kept = List<Misfit>()
  for done, strip in candidates {
    invariant if is_sound { are_uncovered(kept, candidates[..done], openings) }

    var rest: List<Misfit> = [strip]
    for i, hole in openings {
      invariant if is_sound { is_rest_of(strip, rest, openings[..i], []) }

      rest = all_without(rest, hole.x, hole.y, hole.right(), hole.head())
    }

    for i, other in kept {
      invariant if is_sound { is_rest_of(strip, rest, openings, kept[..i]) }

      rest = all_without(rest, other.x, other.y, other.x + other.width, other.y + other.height)
    }

    kept.append(rest)
  }

  kept
}

fn all_without(pieces: [Misfit], left: Int, bottom: Int, right: Int, top: Int) -> List<Misfit> {
  claim if have_area(pieces) { have_area(result) }
  claim every spot: Spot {
    if bottom < top {
      times_reported(result, spot)
        == if left <= spot.x < right and bottom <= spot.y < top {
          0
        } else {
          times_reported(pieces, spot)
        }
    }
  }

  pieces.flat_map(piece => without(piece, left, bottom, right, top))
}

// Returns the parts of a strip that lie to either side of a rectangle, under it and over it.
fn without(strip: Misfit, left: Int, bottom: Int, right: Int, top: Int) -> List<Misfit> {
  claim if strip.width > 0 and strip.height > 0 { have_area(result) }
  claim every spot: Spot {
    if bottom < top {
      times_reported(result, spot)
        == once_if(covers(strip, spot) and not (left <= spot.x < right and bottom <= spot.y < top))
    }
  }

  (strip_right, strip_top) = (strip.x + strip.width, strip.y + strip.height)
  (x, end) = (max(strip.x, left), min(strip_right, right))
  if end <= x or top <= strip.y or strip_top <= bottom { return [strip] }
  parts = [
    Misfit { ..strip, width: x - strip.x },
    Misfit { ..strip, x, width: end - x, height: bottom - strip.y },
    Misfit { ..strip, x, y: top, width: end - x, height: strip_top - top },
    Misfit { ..strip, x: end, width: strip_right - end },
  ]

  parts.filter(part => part.width > 0 and part.height > 0)
}
