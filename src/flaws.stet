// Judges rows that keep the rules. It answers two separate questions: whether a layout keeps
// README.md's promises, and which of two layouts ranks better. Not every flaw counts in both.
//
//   Flaw                          Breaks a promise   In the rank
//   gaps                          yes                first
//   surplus.strays                yes                before the number of cuts
//   surplus.cuts_between_jambs    yes                before the number of cuts
//   surplus.cuts_side_by_side     no                 before the number of cuts
//   surplus.cuts_and_strays       no                 after the number of cuts
//   surplus.cuts_in_plain_row     yes                not at all
//   untied                        yes                not at all
//
// The last two take many cuts to be rid of, which is only worth it if the whole wall then keeps its
// promises. If they were ranked, a wall would pay those cuts even while it still had other flaws.

import ./edges
import ./materials
import ./plan { Part, Row }
import ./run { Span }
import ./wall { Course, Face, Wall }

// How many cut pieces or strays are too few to be a flaw. A stray is a whole brick that's out of
// the pattern's order.
pub const few_pieces = 4

pub data Flaws {
  // The gaps that some other layout might close, and their length. A sliver counts for a brick's.
  gaps: Int = 0,
  missing: Int = 0,
  surplus: Surplus = Surplus {},
  // The pairs of runs, one on the other, that have no header where the pattern does. Nothing ties
  // the wall's two skins together there.
  untied: Int = 0,
}

// Each of these counts pieces beyond a few in one place, over all such places in the wall.
pub data Surplus {
  // In a run of a pattern with headers.
  strays: Int = 0,
  // In a row of such a pattern, between one jamb and the next. Any opening's jambs will do, since
  // their cuts are carried through other rows.
  cuts_between_jambs: Int = 0,
  // In a row of such a pattern, with no whole brick between them, even across a jamb.
  cuts_side_by_side: Int = 0,
  // In a run of any pattern. A long run may have a good reason for these.
  cuts_and_strays: Int = 0,
  // In a row of a wall with no openings.
  cuts_in_plain_row: Int = 0,
}

pub fn Flaws.of(wall: Wall, rows: [Row]) -> Flaws {
  jambs = edges.jambs(wall)
  var flaws = Flaws {}
  for index, row in rows {
    for run in row.parts.split_where(part => part.kind is :opening) {
      pieces = run.filter(part => part.kind is not :joint)
      flaws.add_run(wall, wall.course_of(index), pieces, jambs)
    }

    if index > 0
        and [index - 1, index].any(each_row => wall.course_of(each_row).faces.has(:header)) {
      flaws.untied += count_untied(wall, rows[index - 1], row)
    }
  }

  flaws
}

// Counts the pieces that take a pattern with headers out of its bond.
pub fn Flaws.off_bond(self) -> Int { @surplus.strays + @surplus.cuts_between_jambs }

// The start of a layout's rank, which comes before its number of cuts.
fn Flaws.weight(self) -> (Int, Int, Int) {
  (@gaps, @missing, @off_bond() + @surplus.cuts_side_by_side)
}

// Returns whether a layout without these flaws would rank better, however many more cuts it took.
pub fn Flaws.outweigh_cuts(self) -> Bool { @weight() != (0, 0, 0) }

pub data Layout { rows: List<Row>, flaws: Flaws }

pub fn Layout.new(wall: Wall, take rows: List<Row>) -> Layout {
  Layout { flaws: Flaws.of(wall, rows), rows }
}

// Returns whether the rows have no gap and keep the bond, as README.md promises within its limits.
pub fn Layout.keeps_promises(self) -> Bool {
  @flaws.gaps == 0
    and @flaws.off_bond() == 0
    and @flaws.surplus.cuts_in_plain_row == 0
    and @flaws.untied == 0
}

// The lower is the better.
fn Layout.rank(self, wall: Wall) -> ((Int, Int, Int), Int, Int) {
  (@flaws.weight(), materials.quantities(wall, @rows).cut_pieces, @flaws.surplus.cuts_and_strays)
}

// Takes the other rows, if there are any and they rank better.
pub fn Layout.take_if_better(edit self, wall: Wall, take rows: List<Row>?) {
  other = Layout.new(wall, rows else return)
  if other.rank(wall) < @rank(wall) { self = other }
}

// Takes the other rows only if they keep the promises, so this never leaves more unbuilt. If these
// keep them too, the better rank wins.
pub fn Layout.take_if_promises_kept(edit self, wall: Wall, take rows: List<Row>?) {
  other = Layout.new(wall, rows else return)
  if not other.keeps_promises() { return }
  if not @keeps_promises() or other.rank(wall) < @rank(wall) { self = other }
}

// Adds the flaws of one run, given as its pieces and gaps.
fn Flaws.add_run(edit self, wall: Wall, course: Course, run: [Part], jambs: [Int]) {
  // Nothing can be laid in a pier that's narrower than the minimum piece.
  if run is [only] and only.length < wall.min_piece { return }
  for gap in run.filter(part => part.kind is :gap) {
    @gaps += 1
    @missing += max(gap.length, wall.brick.length)
  }

  (cuts, strays) = (run.count(Part.is_cut), count_strays(course, run))
  @surplus.cuts_and_strays += surplus_of(cuts + strays)
  if wall.openings.is_empty() { @surplus.cuts_in_plain_row += surplus_of(cuts) }
  if not wall.has_headers() { return }
  @surplus.strays += surplus_of(strays)
  for stretch in run.chunks_by(part => jambs.partition_point(x => x <= part.middle())) {
    @surplus.cuts_between_jambs += surplus_of(stretch.count(Part.is_cut))
  }

  for side_by_side in run.split_where(part => not part.is_cut()) {
    @surplus.cuts_side_by_side += surplus_of(side_by_side.size)
  }
}

fn count_untied(wall: Wall, lower: Row, upper: Row) -> Int {
  above = runs_without_headers(wall, upper)
  runs_without_headers(wall, lower).sum(a => above.count(b => a.start < b.end and b.start < a.end))
}

// This leaves out any run under two bricks long, which may have no room for a header.
fn runs_without_headers(wall: Wall, row: Row) -> List<Span> {
  var spans = List<Span>()
  for parts in row.parts.split_where(part => part.kind is :opening) {
    if parts.sum(part => part.length) < 2 * wall.pitch() { continue }
    if parts.any(part => part.kind is :header | :cut_header) { continue }
    spans.push(Span { start: parts[0].x, end: parts[parts.size - 1].end() })
  }

  spans
}

// Counts the whole bricks that follow one which they never do in the pattern.
fn count_strays(course: Course, run: [Part]) -> Int {
  var strays = 0
  for i in 1..run.size {
    left = whole_face(run[i - 1]) else continue
    right = whole_face(run[i]) else continue
    if not are_in_order(course, left, right) { strays += 1 }
  }

  strays
}

fn surplus_of(pieces: Int) -> Int { max(0, pieces - few_pieces) }

fn whole_face(piece: Part) -> Face? {
  match piece.kind {
    :stretcher => :stretcher
    :header => :header
    :cut_stretcher | :cut_header | :joint | :opening | :gap | :end => none
  }
}

fn are_in_order(course: Course, left: Face, right: Face) -> Bool {
  faces = course.faces
  any i in 0..faces.size { faces[i] == left and faces[(i + 1) % faces.size] == right }
}
