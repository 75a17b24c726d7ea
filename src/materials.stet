// Works out the cutting list, and the bricks and mortar that the rows take.
//
// A pattern with headers makes a wall one brick thick. Its headers go right through, and each
// stretcher has a twin behind it. Any other wall is half a brick thick.

import ./plan { Cut, PartKind, Quantities, Row }
import ./rules
import ./wall { Face, Wall }

// Each size of cut piece in the rows has just one line, with its count, and there's no other line.
pub spec fn lists_the_cuts(wall: Wall, rows: [Row], cuts: [Cut]) -> Bool {
  lists_face(wall, rows, cuts, :stretcher, :cut_stretcher)
    and lists_face(wall, rows, cuts, :header, :cut_header)
}

spec fn lists_face(wall: Wall, rows: [Row], cuts: [Cut], face: Face, kind: PartKind) -> Bool {
  (every cut in cuts {
    cut.face != face or cut.count == count_size(wall, rows, kind, cut.length)
  })
    and every length: Int {
      lines_for(cuts, face, length) == min(1, count_size(wall, rows, kind, length))
    }
}

spec fn lines_for(cuts: [Cut], face: Face, length: Int) -> Int {
  cuts.count(cut => cut.face == face and cut.length == length)
}

spec fn count_size(wall: Wall, rows: [Row], kind: PartKind, length: Int) -> Int {
  layers(wall, kind)
    * rows.sum(row => row.parts.count(part => part.kind == kind and part.length == length))
}

spec fn lengths_of(wall: Wall, rows: [Row], kind: PartKind) -> [Int] {
  if layers(wall, kind) == 2 { shown(rows, kind) + shown(rows, kind) } else { shown(rows, kind) }
}

spec fn shown(rows: [Row], kind: PartKind) -> [Int] {
  rows.flat_map(row => row.parts.filter(part => part.kind == kind).map(part => part.length))
}

spec fn layers(wall: Wall, kind: PartKind) -> Int {
  if rules.is_one_brick_thick(wall) and kind is :stretcher | :cut_stretcher { 2 } else { 1 }
}

// Returns the cut stretchers and then the cut headers, each from the longest down.
pub fn cutting_list(wall: Wall, rows: [Row]) -> List<Cut> {
  claim lists_the_cuts(wall, rows, result)

  tally(:stretcher, pieces(wall, rows, :cut_stretcher))
    + tally(:header, pieces(wall, rows, :cut_header))
}

pub fn quantities(wall: Wall, rows: [Row]) -> Quantities {
  whole_bricks = pieces(wall, rows, :stretcher).size + pieces(wall, rows, :header).size
  stretchers = pieces(wall, rows, :cut_stretcher)
  headers = pieces(wall, rows, :cut_header)
  bricks_to_cut = bricks_for(stretchers, wall.brick.length, wall.saw_kerf)
    + bricks_for(headers, wall.brick.width, wall.saw_kerf)

  mortar = mortar_volume(wall, rows)
  Quantities {
    bricks: whole_bricks + bricks_to_cut,
    whole_bricks,
    bricks_to_cut,
    cut_pieces: stretchers.size + headers.size,
    mortar_cubic_mm: mortar,
    mortar_liters: mortar.ceil_div(1_000_000),
    wall_thickness: thickness(wall),
  }
}

fn thickness(wall: Wall) -> Int {
  if wall.has_headers() { wall.brick.length } else { wall.brick.width }
}

// Returns the length of every piece of one kind, including those behind the face.
fn pieces(wall: Wall, rows: [Row], kind: PartKind) -> List<Int> {
  claim result == lengths_of(wall, rows, kind)
  claim every length: Int {
    result.count(other => other == length) == count_size(wall, rows, kind, length)
  } by {
    counted_by_row(rows, kind, length)
  }

  face = rows.flat_map(row => row.parts.filter(part => part.kind == kind).map(part => part.length))
  if wall.has_headers() and kind is :stretcher | :cut_stretcher { face + face } else { face }
}

fn tally(face: Face, lengths: [Int]) -> List<Cut> {
  // Every piece is listed, and each line has the true count of its size.
  claim every length in lengths {
    any cut in result { cut.length == length }
  }

  claim every cut in result {
    cut.face == face and cut.count == lengths.count(length => length == cut.length)
  }

  claim every length: Int {
    lines_for(result, face, length) == min(1, lengths.count(other => other == length))
  }

  var counts = Map<Int, Int>()
  for done, length in lengths {
    invariant every size: Int {
      (counts.get(size) else 0) == lengths[..done].count(other => other == size)
    }

    invariant every size: Int { counts.has(size) == lengths[..done].has(size) }

    counts.increment(length)
  }

  counts.map((length, count) => Cut { face, length, count }).sorted_by(cut => -cut.length)
}

// Returns the fewest bricks of size `whole` that the pieces can be cut from. A brick gives at most
// two, so that each keeps a finished end.
fn bricks_for(lengths: [Int], whole: Int, kerf: Int) -> Int {
  // There's never less brick than the pieces need, nor more than one for each.
  claim if kerf >= 0 and (every length in lengths { length <= whole }) {
    result * whole >= lengths.sum()
  }

  claim result <= lengths.size <= 2 * result

  // The longest piece that's left shares its brick with the shortest, if it can.
  sorted = lengths.sorted()
  var bricks = 0, low = 0, high = sorted.size
  while low < high {
    invariant if kerf >= 0 and (every length in sorted { length <= whole }) {
      bricks * whole >= sorted[..low].sum() + sorted[high..].sum()
    }

    high -= 1
    if low < high and sorted[low] + kerf + sorted[high] <= whole { low += 1 }
    bricks += 1
  }

  bricks
}

fn mortar_volume(wall: Wall, rows: [Row]) -> Int {
  depth = thickness(wall)

  // The joint between a stretcher and its twin.
  collar = if wall.has_headers() { depth - 2 * wall.brick.width } else { 0 }
  var volume = 0
  for row in rows {
    for part in row.parts {
      filled_depth = match part.kind {
        :joint => depth
        :stretcher | :cut_stretcher => collar
        :header | :cut_header => 0
        :opening | :gap => continue
      }

      volume += part.length * (row.bed_joint * depth + wall.brick.height * filled_depth)
    }
  }

  volume
}

proof fn counted_by_row(rows: [Row], kind: PartKind, length: Int) {
  claim shown(rows, kind).count(other => other == length)
    == rows.sum(row => row.parts.count(part => part.kind == kind and part.length == length))

  if rows.last() is some(last) {
    counted_by_row(rows[..rows.size - 1], kind, length)
    prove last.parts
        .filter(part => part.kind == kind)
        .map(part => part.length)
        .count(other => other == length)
      == last.parts.count(part => part.kind == kind and part.length == length)
  }
}
