// Judges rows that keep the rules, to say whether another way of laying them is worth a try, and
// which of two is better.

import ./edges
import ./materials
import ./plan { Part, Row }
import ./run { Span }
import ./wall { Course, Face, Wall }

// How many cut pieces, or whole ones out of the pattern's order, are too few to be a flaw.
pub const few_pieces = 4

pub data Flaws {
  // The gaps that some other layout might close, and their length. A sliver counts for a brick's.
  gaps: Int = 0,
  missing: Int = 0,
  // In a pattern with headers, the stray bricks beyond a few to each run, and the cut pieces beyond
  // a few between one jamb and the next. Any opening's jambs will do, since their cuts are carried
  // through other rows.
  off_bond: Int = 0,
  // In such a pattern, the cut pieces beyond a few that are side by side, even across a jamb.
  chopped: Int = 0,
  // The cut pieces and stray bricks beyond a few to each run. There may be a good reason for these.
  irregular: Int = 0,
  // The pairs of runs, one on the other, that have no header where the pattern does. Nothing ties
  // the wall's two skins together there.
  untied: Int = 0,
  // In a wall with no openings, the cut pieces beyond a few to each row.
  overcut: Int = 0,
}

// Returns whether there's a flaw that's worth more cuts to be rid of.
pub fn Flaws.are_serious(self) -> Bool { @gaps > 0 or @off_bond > 0 or @chopped > 0 }

pub data Layout { rows: List<Row>, flaws: Flaws }

pub fn Layout.new(wall: Wall, take rows: List<Row>) -> Layout {
  jambs = edges.jambs(wall)
  var flaws = Flaws {}
  for index, row in rows {
    for run in row.parts.split_where(part => part.kind is :opening) {
      pieces = run.filter(part => part.kind is not :joint)
      flaws.add_run(wall, wall.course_of(index), pieces, jambs)
    }

    if index > 0
        and [index - 1, index].any(each_row => wall.course_of(each_row).faces.has(:header)) {
      flaws.untied += count_untied(wall, rows[index - 1], row)
    }
  }

  Layout { rows, flaws }
}

// Returns whether the rows have no gap and keep the bond, as README.md promises within its limits.
pub fn Layout.is_sound(self) -> Bool {
  @flaws.gaps == 0 and @flaws.off_bond == 0 and @flaws.untied == 0 and @flaws.overcut == 0
}

// Takes the other layout only if it's sound, so this never leaves more unbuilt.
pub fn Layout.keep_sound(edit self, wall: Wall, take other: Layout) {
  if not other.is_sound() { return }
  if @is_sound() { @keep_better(wall, other) } else { self = other }
}

pub fn Layout.keep_better(edit self, wall: Wall, take other: Layout) {
  if other.rank(wall) < @rank(wall) { self = other }
}

fn Layout.rank(self, wall: Wall) -> List<Int> {
  cut_pieces = materials.quantities(wall, @rows).cut_pieces
  [@flaws.gaps, @flaws.missing, @flaws.off_bond + @flaws.chopped, cut_pieces, @flaws.irregular]
}

// Adds the flaws of one run, given as its pieces and gaps.
fn Flaws.add_run(edit self, wall: Wall, course: Course, run: [Part], jambs: [Int]) {
  // Nothing can be laid in a pier that's narrower than the minimum piece.
  if run is [only] and only.length < wall.min_piece { return }
  for gap in run.filter(part => part.kind is :gap) {
    @gaps += 1
    @missing += max(gap.length, wall.brick.length)
  }

  strays = count_strays(course, run)
  @irregular += excess(run.count(Part.is_cut) + strays)
  if wall.openings.is_empty() { @overcut += excess(run.count(Part.is_cut)) }
  if not wall.has_headers() { return }
  between_jambs = run.chunks_by(part => jambs.partition_point(x => x <= part.middle()))
  @off_bond += excess(strays) + between_jambs.sum(stretch => excess(stretch.count(Part.is_cut)))
  @chopped += run.split_where(part => not part.is_cut()).sum(cuts => excess(cuts.size))
}

fn count_untied(wall: Wall, lower: Row, upper: Row) -> Int {
  above = runs_without_headers(wall, upper)
  runs_without_headers(wall, lower).sum(a => above.count(b => a.start < b.end and b.start < a.end))
}

// This leaves out any run under two bricks long, which may have no room for a header.
fn runs_without_headers(wall: Wall, row: Row) -> List<Span> {
  var spans = List<Span>()
  for parts in row.parts.split_where(part => part.kind is :opening) {
    if parts.sum(part => part.length) < 2 * wall.pitch() { continue }
    if parts.any(part => part.kind is :header | :cut_header) { continue }
    spans.push(Span { start: parts[0].x, end: parts[parts.size - 1].end() })
  }

  spans
}

// Counts the whole bricks that follow one which they never do in the pattern.
fn count_strays(course: Course, run: [Part]) -> Int {
  var strays = 0
  for i in 1..run.size {
    left = whole_face(run[i - 1]) else continue
    right = whole_face(run[i]) else continue
    if not are_in_order(course, left, right) { strays += 1 }
  }

  strays
}

fn excess(pieces: Int) -> Int { max(0, pieces - few_pieces) }

fn whole_face(piece: Part) -> Face? {
  match piece.kind {
    :stretcher => :stretcher
    :header => :header
    :cut_stretcher | :cut_header | :joint | :opening | :gap | :end => none
  }
}

fn are_in_order(course: Course, left: Face, right: Face) -> Bool {
  faces = course.faces
  any i in 0..faces.size { faces[i] == left and faces[(i + 1) % faces.size] == right }
}
