// Judges rows that keep the rules, to say whether another way of laying them is worth a try, and
// which of two is better.

import ./materials
import ./plan { Part, Row }
import ./wall { Course, Face, Wall }

// How many pieces a row may need to get from one jamb or end of the wall to the next, besides the
// pattern's whole bricks.
const few_pieces = 4

pub data Flaws {
  // The gaps that some other layout might close, and their length. A sliver counts for a brick's.
  gaps: Int = 0,
  missing: Int = 0,
  // The cut pieces beyond a few to each stretch of a row, in a pattern with headers.
  chopped: Int = 0,
  // The same in any pattern, and also counting whole bricks that are out of the pattern's order.
  out_of_bond: Int = 0,
}

pub data Layout { rows: List<Row>, flaws: Flaws }

pub fn Layout.new(wall: Wall, take rows: List<Row>) -> Layout {
  jambs = wall.openings.flat_map(opening => [opening.x, opening.right()]).sorted()
  var flaws = Flaws {}
  for index, row in rows {
    flaws.add_gaps(wall, row)
    pieces = row.parts.filter(part => part.is_piece())
    for stretch in pieces.chunks_by(piece => jambs.partition_point(x => x <= middle(piece))) {
      flaws.add_stretch(wall, wall.pattern[index % wall.pattern.size], stretch)
    }
  }

  Layout { rows, flaws }
}

pub fn Layout.keep_better(edit self, wall: Wall, take other: Layout) {
  if other.rank(wall) < @rank(wall) { self = other }
}

// Only a gap or chopping is worth more cuts to be rid of.
fn Layout.rank(self, wall: Wall) -> List<Int> {
  cut_pieces = materials.quantities(wall, @rows).cut_pieces
  [@flaws.gaps, @flaws.missing, @flaws.chopped, cut_pieces, @flaws.out_of_bond]
}

fn Flaws.add_gaps(edit self, wall: Wall, row: Row) {
  for run in row.parts.split_where(part => part.kind is :opening) {
    // Nothing can be laid in a pier that's narrower than the minimum piece.
    if run is [only] and only.length < wall.min_piece { continue }
    for part in run {
      if part.kind is not :gap { continue }
      @gaps += 1
      @missing += max(part.length, wall.brick.length)
    }
  }
}

fn Flaws.add_stretch(edit self, wall: Wall, course: Course, pieces: [Part]) {
  cuts = pieces.count(piece => whole_face(piece) is none)
  var strays = 0
  for i in 1..pieces.size {
    left = whole_face(pieces[i - 1]) else continue
    right = whole_face(pieces[i]) else continue
    if not are_in_order(course, left, right) { strays += 1 }
  }

  if wall.has_headers() { @chopped += max(0, cuts - few_pieces) }
  @out_of_bond += max(0, cuts + strays - few_pieces)
}

fn middle(part: Part) -> Int { part.x + part.length / 2 }

fn whole_face(piece: Part) -> Face? {
  match piece.kind {
    :stretcher => :stretcher
    :header => :header
    :cut_stretcher | :cut_header | :joint | :opening | :gap => none
  }
}

fn are_in_order(course: Course, left: Face, right: Face) -> Bool {
  faces = course.faces
  any i in 0..faces.size { faces[i] == left and faces[(i + 1) % faces.size] == right }
}
