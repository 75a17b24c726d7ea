// The rules that every plan keeps, and a check that's proved to pass exactly the rows that keep
// them. It shares no code with the search that lays the rows.

import ./job { Corners }
import ./plan { Part, Row }
import ./wall { Opening, Wall }

pub spec fn keeps_rules(wall: Wall, rows: [Row], corners: Corners) -> Bool {
  are_arranged(wall, rows) and every row in rows {
    every part in row.parts { has_right_size(wall, corners, part) }
  }
}

// All the rules but those for the size of each part.
pub spec fn are_arranged(wall: Wall, rows: [Row]) -> Bool {
  are_well_laid(wall, rows) and has_no_room_for_a_row(wall, rows)
}

spec fn has_no_room_for_a_row(wall: Wall, rows: [Row]) -> Bool {
  built_height(wall, rows) + wall.bed_joint.ideal + wall.brick.height > wall.height
}

pub spec fn built_height(wall: Wall, rows: [Row]) -> Int {
  if rows.size == 0 { 0 } else { top_of(wall, rows[rows.size - 1]) }
}

spec fn are_well_laid(wall: Wall, rows: [Row]) -> Bool {
  (every row in rows { row_is_arranged(wall, row) })
    and (every i in 0..rows.size {
      rows[i].y == if i == 0 { 0 } else { top_of(wall, rows[i - 1]) }
    })
    and (every i in 1..rows.size { keeps_offset(wall, rows[i - 1].parts, rows[i].parts) })
}

pub spec fn row_is_arranged(wall: Wall, row: Row) -> Bool {
  adds_up(row.parts, wall.length)
    and wall.bed_joint.min <= row.bed_joint <= wall.bed_joint.max
    and top_of(wall, row) <= wall.height
    and (every i in 1..row.parts.size {
      not (is_brick(row.parts[i - 1]) and is_brick(row.parts[i]))
    })
    and joints_are_between_pieces(row.parts)
    and (every opening in wall.openings { leaves_clear(wall, row, opening) })
    and every part in row.parts { part.kind is not :opening or is_really_open(wall, row, part) }
}

pub spec fn top_of(wall: Wall, row: Row) -> Int { row.y + row.bed_joint + wall.brick.height }

spec fn is_brick(part: Part) -> Bool { part.kind is not :joint | :opening | :gap }

// So there's none at a jamb or the wall's end, and no two make one that's too thick. A gap stands
// for the piece that's missing there.
spec fn joints_are_between_pieces(parts: [Part]) -> Bool {
  every i in 0..parts.size {
    if parts[i].kind is :joint {
      0 < i < parts.size - 1
        and parts[i - 1].kind is not :joint | :opening
        and parts[i + 1].kind is not :joint | :opening
    }
  }
}

// Each part starts where those before it add up to, and together they make the length.
pub spec fn adds_up(parts: [Part], length: Int) -> Bool {
  parts.sum(part => part.length) == length and every i in 0..parts.size {
    parts[i].length > 0 and parts[i].x == parts[..i].sum(part => part.length)
  }
}

spec fn has_right_size(wall: Wall, corners: Corners, part: Part) -> Bool {
  (not is_brick(part) or part.kind is :end or part.length >= wall.min_piece) and match part.kind {
    :stretcher => part.length == wall.brick.length
    :header => is_one_brick_thick(wall) and part.length == wall.brick.width
    :cut_stretcher => part.length < wall.brick.length
    :cut_header => is_one_brick_thick(wall) and part.length < wall.brick.width
    :joint => wall.vertical_joint.min <= part.length <= wall.vertical_joint.max
    :gap => part.length < wall.min_piece
      or part.length > wall.brick.length
      or (part.length <= wall.vertical_joint.min and is_beside_corner_brick(wall, corners, part))
    :opening => true
    :end => part.length == wall.brick.width and is_from_corner(wall, corners, part, 0)
  }
}

spec fn is_beside_corner_brick(wall: Wall, corners: Corners, part: Part) -> Bool {
  is_from_corner(wall, corners, part, wall.brick.length)
    or is_from_corner(wall, corners, part, wall.brick.width)
}

spec fn is_from_corner(wall: Wall, corners: Corners, part: Part, distance: Int) -> Bool {
  (corners.left and part.x == distance)
    or (corners.right and part.x + part.length + distance == wall.length)
}

// Any other wall is half a brick thick, and a header would stick out of it.
pub spec fn is_one_brick_thick(wall: Wall) -> Bool {
  any course in wall.pattern { course.faces.has(:header) }
}

spec fn reaches_into(wall: Wall, row: Row, opening: Opening) -> Bool {
  opening.y < top_of(wall, row) and row.y < opening.y + opening.height
}

pub spec fn is_open_at(wall: Wall, row: Row, x: Int) -> Bool {
  any opening in wall.openings {
    reaches_into(wall, row, opening) and opening.x <= x < opening.x + opening.width
  }
}

spec fn is_really_open(wall: Wall, row: Row, part: Part) -> Bool {
  every x in part.x..part.x + part.length { is_open_at(wall, row, x) }
}

spec fn leaves_clear(wall: Wall, row: Row, opening: Opening) -> Bool {
  not reaches_into(wall, row, opening) or every part in row.parts {
    part.kind is :opening
      or part.x + part.length <= opening.x
      or opening.x + opening.width <= part.x
  }
}

spec fn keeps_offset(wall: Wall, lower: [Part], upper: [Part]) -> Bool {
  wall.min_offset == 0 or every above in upper { is_offset(above, lower, wall.min_offset) }
}

spec fn is_offset(above: Part, lower: [Part], offset: Int) -> Bool {
  above.kind is not :joint or every below in lower {
    below.kind is not :joint
      or above.x - (below.x + below.length) >= offset
      or below.x - (above.x + above.length) >= offset
  }
}

spec fn is_in_order(parts: [Part]) -> Bool {
  (every part in parts { part.length > 0 }) and every j in 0..parts.size {
    every i in 0..j { parts[i].x + parts[i].length <= parts[j].x }
  }
}

pub fn check(wall: Wall, rows: [Row], corners: Corners = Corners {}) -> Bool {
  claim result == keeps_rules(wall, rows, corners)

  has_headers = wall.has_headers()
  check_arrangement(wall, rows)
    and rows.all(row => row.parts.all(part => check_size(wall, corners, has_headers, part)))
}

fn check_arrangement(wall: Wall, rows: [Row]) -> Bool {
  claim result == are_arranged(wall, rows)

  var y = 0
  for i, row in rows {
    invariant are_well_laid(wall, rows[..i])
    invariant y == if i == 0 { 0 } else { top_of(wall, rows[i - 1]) }

    if row.y != y or not check_sum(row.parts, wall.length) or not check_row(wall, row) {
      return false
    }

    if i > 0 and not check_offset(wall, rows[i - 1].parts, row.parts) { return false }
    y += row.bed_joint + wall.brick.height
  }

  y + wall.bed_joint.ideal + wall.brick.height > wall.height
}

fn check_sum(parts: [Part], length: Int) -> Bool {
  claim result == adds_up(parts, length)
  claim if result { is_in_order(parts) }

  var x = 0
  for part in parts {
    if part.x != x or part.length <= 0 { return false }
    x += part.length
  }

  x == length
}

fn check_row(wall: Wall, row: Row) -> Bool {
  claim if adds_up(row.parts, wall.length) { result == row_is_arranged(wall, row) }

  top = row.y + row.bed_joint + wall.brick.height
  wall.bed_joint.min <= row.bed_joint <= wall.bed_joint.max
    and top <= wall.height
    and (every i in 1..row.parts.size {
      not (row.parts[i - 1].is_brick() and row.parts[i].is_brick())
    })
    and check_joints(row.parts)
    and wall.openings.all(opening => {
      top <= opening.y or opening.head() <= row.y or check_clear(row.parts, opening)
    })
    and row.parts.all(part => part.kind is not :opening or check_open(wall, row, part))
}

fn check_size(wall: Wall, corners: Corners, has_headers: Bool, part: Part) -> Bool {
  proved require has_headers == is_one_brick_thick(wall)
  claim result == has_right_size(wall, corners, part)

  match part.kind {
    :stretcher => wall.min_piece <= part.length and part.length == wall.brick.length
    :header => has_headers and wall.min_piece <= part.length and part.length == wall.brick.width
    :cut_stretcher => wall.min_piece <= part.length < wall.brick.length
    :cut_header => has_headers and wall.min_piece <= part.length < wall.brick.width
    :joint => wall.vertical_joint.min <= part.length <= wall.vertical_joint.max
    :gap => not wall.min_piece <= part.length <= wall.brick.length
      or (part.length <= wall.vertical_joint.min
        and (check_place(wall, corners, part, wall.brick.length)
          or check_place(wall, corners, part, wall.brick.width)))
    :opening => true
    :end => part.length == wall.brick.width and check_place(wall, corners, part, 0)
  }
}

fn check_place(wall: Wall, corners: Corners, part: Part, from_corner: Int) -> Bool {
  (corners.left and part.x == from_corner)
    or (corners.right and wall.length - part.end() == from_corner)
}

fn check_joints(parts: [Part]) -> Bool {
  claim result == joints_are_between_pieces(parts)

  for i, part in parts {
    if part.kind is not :joint { continue }
    if i == 0 or i == parts.size - 1 { return false }
    if parts[i - 1].kind is :joint | :opening or parts[i + 1].kind is :joint | :opening {
      return false
    }
  }

  true
}

fn check_clear(parts: [Part], opening: Opening) -> Bool {
  parts.all(part => part.kind is :opening or part.end() <= opening.x or opening.right() <= part.x)
}

// Openings that touch make one part, so this steps from each to the next.
fn check_open(wall: Wall, row: Row, part: Part) -> Bool {
  claim result == is_really_open(wall, row, part)

  top = row.y + row.bed_joint + wall.brick.height
  var x = part.x
  while x < part.end() {
    here = wall.openings.first_where(opening => {
      opening.x <= x < opening.right() and opening.y < top and row.y < opening.head()
    })

    x = here?.right() else return false
  }

  true
}

// Walks along both rows together, so that a long wall takes no more than a pass over each.
fn check_offset(wall: Wall, lower: [Part], upper: [Part]) -> Bool {
  proved require is_in_order(lower) and is_in_order(upper)
  claim result == keeps_offset(wall, lower, upper)

  offset = wall.min_offset
  if offset == 0 { return true }
  var next = 0
  for i, above in upper {
    invariant i == upper.size or is_behind(lower[..next], upper[i].x - offset)

    if above.kind is not :joint { continue }
    while next < lower.size
        and (lower[next].kind is not :joint or lower[next].end() <= above.x - offset) {
      next += 1
    }

    if next < lower.size and lower[next].x < above.end() + offset { return false }
  }

  true
}

spec fn is_behind(parts: [Part], x: Int) -> Bool {
  every part in parts { part.kind is not :joint or part.x + part.length <= x }
}
