// Finds where the brickwork starts and stops.
//
// That isn't every side of every opening. Where one touches another, or the outside of the wall,
// there's no brickwork to suit, as between a door and its fanlight.

import ./wall { Wall }

// A level edge at a height, or an upright one at a distance along the wall. `length` is how much of
// it has brickwork against it, and is never 0.
pub data Edge { at: Int, length: Int }

// One side of an opening or of the wall.
data Side { at: Int, start: Int, end: Int }

// Returns the base, the sills, the heads and the top.
pub fn level(wall: Wall) -> List<Edge> {
  sills = wall.openings.map(hole => Side { at: hole.y, start: hole.x, end: hole.right() })
  heads = wall.openings.map(hole => Side { at: hole.head(), start: hole.x, end: hole.right() })
  stops = sills + [Side { at: wall.height, start: 0, end: wall.length }]
  starts = heads + [Side { at: 0, start: 0, end: wall.length }]
  exposed(stops, starts) + exposed(starts, stops)
}

// Returns the edges that have brickwork on their right.
pub fn run_starts(wall: Wall) -> List<Edge> { exposed(facing_right(wall), facing_left(wall)) }

// Returns the edges that have brickwork on their left.
pub fn run_ends(wall: Wall) -> List<Edge> { exposed(facing_left(wall), facing_right(wall)) }

// Returns where all the upright edges are, including the wall's ends, from left to right.
pub fn jambs(wall: Wall) -> List<Int> {
  (run_starts(wall) + run_ends(wall)).map(edge => edge.at).sorted()
}

fn facing_right(wall: Wall) -> List<Side> {
  jambs = wall.openings.map(hole => Side { at: hole.right(), start: hole.y, end: hole.head() })
  jambs + [Side { at: 0, start: 0, end: wall.height }]
}

fn facing_left(wall: Wall) -> List<Side> {
  jambs = wall.openings.map(hole => Side { at: hole.x, start: hole.y, end: hole.head() })
  jambs + [Side { at: wall.length, start: 0, end: wall.height }]
}

// Returns what's left of each side where it isn't against an opposite one.
fn exposed(sides: [Side], opposite: [Side]) -> List<Edge> {
  found = sides.map(side => Edge {
    at: side.at,
    length: side.end - side.start - opposite.sum(other => shared_length(side, other)),
  })

  found.filter(edge => edge.length > 0)
}

fn shared_length(a: Side, b: Side) -> Int {
  if a.at == b.at { max(0, min(a.end, b.end) - max(a.start, b.start)) } else { 0 }
}
