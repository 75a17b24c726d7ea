// Works out the cutting list, and the bricks and mortar that the rows take.
//
// A pattern with headers makes a wall one brick thick. Its headers go right through, and each
// stretcher has a twin behind it. Any other wall is half a brick thick.
//
// A corner brick, and the mortar under it, count in the wall that shows it as a stretcher. Its end
// counts for nothing.

import ./plan { Cut, Part, PartKind, Quantities, Row }
import ./rules
import ./wall { Face, Wall }

// Each size of cut piece in the rows has just one line, with its count, and there's no other line.
pub spec fn lists_the_cuts(wall: Wall, rows: [Row], cuts: [Cut]) -> Bool {
  lists_face(wall, rows, cuts, :stretcher, :cut_stretcher)
    and lists_face(wall, rows, cuts, :header, :cut_header)
}

spec fn lists_face(wall: Wall, rows: [Row], cuts: [Cut], face: Face, kind: PartKind) -> Bool {
  (every cut in cuts {
    cut.face != face or cut.count == count_size(wall, rows, kind, cut.length)
  })
    and every length: Int {
      lines_for(cuts, face, length) == min(1, count_size(wall, rows, kind, length))
    }
}

spec fn lines_for(cuts: [Cut], face: Face, length: Int) -> Int {
  cuts.count(cut => cut.face == face and cut.length == length)
}

spec fn count_size(wall: Wall, rows: [Row], kind: PartKind, length: Int) -> Int {
  layers(wall, kind)
    * rows.sum(row => row.parts.count(part => part.kind == kind and part.length == length))
}

spec fn lengths_of(wall: Wall, rows: [Row], kind: PartKind) -> [Int] {
  if layers(wall, kind) == 2 { shown(rows, kind) + shown(rows, kind) } else { shown(rows, kind) }
}

spec fn shown(rows: [Row], kind: PartKind) -> [Int] {
  rows.flat_map(row => row.parts.filter(part => part.kind == kind).map(part => part.length))
}

spec fn layers(wall: Wall, kind: PartKind) -> Int {
  if rules.is_one_brick_thick(wall) and kind is :stretcher | :cut_stretcher { 2 } else { 1 }
}

pub spec fn are_the_quantities(wall: Wall, rows: [Row], totals: Quantities) -> Bool {
  totals.whole_bricks == count_kind(wall, rows, :stretcher) + count_kind(wall, rows, :header)
    and totals.cut_pieces
      == count_kind(wall, rows, :cut_stretcher) + count_kind(wall, rows, :cut_header)
    and are_just_enough_to_cut(wall, rows, totals.bricks_to_cut)
    and totals.bricks == totals.whole_bricks + totals.bricks_to_cut
    and totals.mortar_cubic_mm == mortar_in(wall, rows)
    and (totals.mortar_liters - 1) * 1_000_000
      < totals.mortar_cubic_mm
      <= totals.mortar_liters * 1_000_000
    and totals.wall_thickness == thickness_of(wall)
}

spec fn count_kind(wall: Wall, rows: [Row], kind: PartKind) -> Int {
  layers(wall, kind) * rows.sum(row => row.parts.count(part => part.kind == kind))
}

// Some of the bricks are for the cut stretchers, and the rest for the cut headers.
spec fn are_just_enough_to_cut(wall: Wall, rows: [Row], bricks: Int) -> Bool {
  any some_bricks in 0..=bricks {
    are_just_enough(
      some_bricks,
      lengths_of(wall, rows, :cut_stretcher),
      wall.brick.length,
      wall.saw_kerf,
    )
      and are_just_enough(
        bricks - some_bricks,
        lengths_of(wall, rows, :cut_header),
        wall.brick.width,
        wall.saw_kerf,
      )
  }
}

spec fn are_just_enough(bricks: Int, lengths: [Int], whole: Int, kerf: Int) -> Bool {
  pairs = lengths.size - bricks
  any sorted: List<Int> {
    is_permutation(sorted, lengths)
      and (every i in 1..sorted.size { sorted[i - 1] <= sorted[i] })
      and can_pair(sorted, pairs, whole, kerf)
      and not can_pair(sorted, pairs + 1, whole, kerf)
  }
}

// The shortest pieces make this many pairs, from the outside in, and each pair fits in one brick.
spec fn can_pair(sorted: [Int], pairs: Int, whole: Int, kerf: Int) -> Bool {
  0 <= 2 * pairs <= sorted.size
    and every i in 0..pairs { sorted[i] + kerf + sorted[2 * pairs - 1 - i] <= whole }
}

spec fn thickness_of(wall: Wall) -> Int {
  if rules.is_one_brick_thick(wall) { wall.brick.length } else { wall.brick.width }
}

// Whatever is built and isn't clay is mortar.
spec fn mortar_in(wall: Wall, rows: [Row]) -> Int {
  rows.sum(row => row.parts.sum(part => volume_built(wall, row, part) - volume_of_clay(wall, part)))
}

spec fn volume_built(wall: Wall, row: Row, part: Part) -> Int {
  if part.kind is :opening | :gap | :end { return 0 }
  part.length * (row.bed_joint + wall.brick.height) * thickness_of(wall)
}

spec fn volume_of_clay(wall: Wall, part: Part) -> Int {
  match part.kind {
    :stretcher | :cut_stretcher =>
      layers(wall, part.kind) * part.length * wall.brick.height * wall.brick.width
    :header | :cut_header => part.length * wall.brick.height * thickness_of(wall)
    :joint | :opening | :gap | :end => 0
  }
}

// Returns the cut stretchers and then the cut headers, each from the longest down.
pub fn cutting_list(wall: Wall, rows: [Row]) -> List<Cut> {
  claim lists_the_cuts(wall, rows, result)

  tally(:stretcher, pieces(wall, rows, :cut_stretcher))
    + tally(:header, pieces(wall, rows, :cut_header))
}

pub fn quantities(wall: Wall, rows: [Row]) -> Quantities {
  claim are_the_quantities(wall, rows, result)

  whole_bricks = pieces(wall, rows, :stretcher).size + pieces(wall, rows, :header).size
  stretchers = pieces(wall, rows, :cut_stretcher)
  headers = pieces(wall, rows, :cut_header)
  bricks_to_cut = bricks_for(stretchers, wall.brick.length, wall.saw_kerf)
    + bricks_for(headers, wall.brick.width, wall.saw_kerf)

  mortar = mortar_volume(wall, rows)
  Quantities {
    bricks: whole_bricks + bricks_to_cut,
    whole_bricks,
    bricks_to_cut,
    cut_pieces: stretchers.size + headers.size,
    mortar_cubic_mm: mortar,
    mortar_liters: mortar.ceil_div(1_000_000),
    wall_thickness: thickness(wall),
  }
}

fn thickness(wall: Wall) -> Int {
  if wall.has_headers() { wall.brick.length } else { wall.brick.width }
}

// Returns the length of every piece of one kind, including those behind the face.
fn pieces(wall: Wall, rows: [Row], kind: PartKind) -> List<Int> {
  claim result == lengths_of(wall, rows, kind)
  claim result.size == count_kind(wall, rows, kind) by { counted_by_row(rows, kind, 0) }
  claim every length: Int {
    result.count(other => other == length) == count_size(wall, rows, kind, length)
  } by {
    counted_by_row(rows, kind, length)
  }

  face = rows.flat_map(row => row.parts.filter(part => part.kind == kind).map(part => part.length))
  if wall.has_headers() and kind is :stretcher | :cut_stretcher { face + face } else { face }
}

fn tally(face: Face, lengths: [Int]) -> List<Cut> {
  // Every piece is listed, and each line has the true count of its size.
  claim every length in lengths {
    any cut in result { cut.length == length }
  }

  claim every cut in result {
    cut.face == face and cut.count == lengths.count(length => length == cut.length)
  }

  claim every length: Int {
    lines_for(result, face, length) == min(1, lengths.count(other => other == length))
  }

  var counts = Map<Int, Int>()
  for done, length in lengths {
    invariant every size: Int {
      (counts.get(size) else 0) == lengths[..done].count(other => other == size)
    }

    invariant every size: Int { counts.has(size) == lengths[..done].has(size) }

    counts.increment(length)
  }

  counts.map((length, count) => Cut { face, length, count }).sorted_by(cut => -cut.length)
}

// Returns the fewest bricks of size `whole` that the pieces can be cut from. A brick gives at most
// two, so that each keeps a finished end.
fn bricks_for(lengths: [Int], whole: Int, kerf: Int) -> Int {
  // There's never less brick than the pieces need, nor more than one for each.
  claim if kerf >= 0 and (every length in lengths { length <= whole }) {
    result * whole >= lengths.sum()
  }

  claim result <= lengths.size <= 2 * result
  claim are_just_enough(result, lengths, whole, kerf)

  // The longest piece that's left shares its brick with the shortest, if it can.
  sorted = lengths.sorted()
  var bricks = 0, low = 0, high = sorted.size
  while low < high {
    invariant if kerf >= 0 and (every length in sorted { length <= whole }) {
      bricks * whole >= sorted[..low].sum() + sorted[high..].sum()
    }

    // Each short piece so far had a partner, so it also fits with a shorter one.
    invariant every i in 0..low { sorted[i] + kerf + sorted[high + low - 1 - i] <= whole }

    // A piece is only cut alone if no larger pairing needs it.
    invariant every pairs in low + 1..=sorted.size {
      if can_pair(sorted, pairs, whole, kerf) { 2 * pairs <= low + high }
    }

    high -= 1
    if low < high and sorted[low] + kerf + sorted[high] <= whole { low += 1 }
    bricks += 1
  }

  bricks
}

fn mortar_volume(wall: Wall, rows: [Row]) -> Int {
  claim result == mortar_in(wall, rows)

  depth = thickness(wall)

  // The joint between a stretcher and its twin.
  collar = if wall.has_headers() { depth - 2 * wall.brick.width } else { 0 }
  var volume = 0
  for done, row in rows {
    invariant volume == mortar_in(wall, rows[..done])

    for i, part in row.parts {
      invariant volume
        == mortar_in(wall, rows[..done]) + row.parts[..i].sum(
          other => volume_built(wall, row, other) - volume_of_clay(wall, other)
        )

      filled_depth = match part.kind {
        :joint => depth
        :stretcher | :cut_stretcher => collar
        :header | :cut_header => 0
        :opening | :gap | :end => continue
      }

      volume += part.length * (row.bed_joint * depth + wall.brick.height * filled_depth)
    }
  }

  volume
}

proof fn counted_by_row(rows: [Row], kind: PartKind, length: Int) {
  claim shown(rows, kind).count(other => other == length)
    == rows.sum(row => row.parts.count(part => part.kind == kind and part.length == length))

  claim shown(rows, kind).size == rows.sum(row => row.parts.count(part => part.kind == kind))

  if rows.last() is some(last) { counted_by_row(rows[..rows.size - 1], kind, length) }
}
