// What the tests of the whole library share. These judge a plan by README.md's words, so they
// mustn't call the library's own checks.

import ../brickwall { set_out }
import ../src/plan { JobPlan, Part, PartKind, Row, WallPlan }
import ../src/wall { Wall }

// Shows a row's pieces by their lengths, its openings in brackets, its gaps with a question mark
// and the ends of corner bricks as "end".
pub fn sketch(row: Row) -> Text {
  words = row.parts.filter(part => part.kind is not :joint).map(part => match part.kind {
    :opening => "[{part.length}]"
    :gap => "{part.length}?"
    :end => "end"
    else => "{part.length}"
  })

  words.join(" ")
}

pub fn paint(edit coats: List<List<Int>>, x: Int, y: Int, width: Int, height: Int) {
  for up in y..y + height {
    for across in x..x + width { coats[up][across] += 1 }
  }
}

pub fn is_cut(part: Part) -> Bool { part.kind is :cut_stretcher | :cut_header }

pub fn has_no_misfits(made: JobPlan) -> Bool { made.walls.all(own => own.misfits.is_empty()) }

pub fn count_parts(own: WallPlan, kind: PartKind) -> Int {
  own.rows.sum(row => row.parts.count(part => part.kind == kind))
}

pub fn expect_whole_rows(wall: Wall, count: Int) {
  made = set_out(wall)
  expect made.misfits == []
  expect made.rows.size == count
}

// Counts the places in a run where two whole bricks meet as they never do in that row's course,
// which has one face or has both by turns.
fn out_of_order(wall: Wall, index: Int, run: [Part]) -> Int {
  kinds = run.filter(part => part.is_piece()).map(part => part.kind)
  pairs = List.filled_by(kinds.size - 1, i => (kinds[i], kinds[i + 1]))
  whole = pairs.filter(pair => pair is (:header | :stretcher, :header | :stretcher))
  match wall.pattern[index % wall.pattern.size].faces {
    [:header] => whole.count(pair => pair != (:header, :header))
    [:stretcher] => whole.count(pair => pair != (:stretcher, :stretcher))
    else => whole.count(((left, right)) => left == right)
  }
}

// No row has a gap, more than four bricks out of order in a run, or more than four cut pieces in
// one pier's or opening's width. The wall's openings have to be in order from the left.
pub fn expect_in_pattern(wall: Wall, rows: [Row]) {
  jambs = [0] + wall.openings.flat_map(opening => [opening.x, opening.right()]) + [wall.length]
  for index, row in rows {
    expect not row.parts.any(part => part.kind is :gap)
    for run in row.parts.split_where(part => part.kind is :opening) {
      expect out_of_order(wall, index, run) <= 4
    }

    middles = row.parts.filter(is_cut).map(part => part.x + part.length / 2)
    for i in 1..jambs.size { expect middles.count(x => jambs[i - 1] <= x < jambs[i]) <= 4 }
  }
}

// Returns each run of a row, as its two ends and whether it has a header, whole or cut.
fn runs_of(row: Row) -> List<(Int, Int, Bool)> {
  runs = row.parts.split_where(part => part.kind is :opening).filter(run => not run.is_empty())
  runs.map(run => {
    (run[0].x, run[run.size - 1].end(), run.any(part => part.kind is :header | :cut_header))
  })
}

fn expect_tied(rows: [Row]) {
  for index in 1..rows.size {
    for (start, end, has_header) in runs_of(rows[index - 1]) {
      for (upper_start, upper_end, upper_has_header) in runs_of(rows[index]) {
        if start < upper_end and upper_start < end { expect has_header or upper_has_header }
      }
    }
  }
}

// The four things that README.md promises of English and Flemish bond.
pub fn expect_in_bond(wall: Wall, rows: [Row]) {
  expect_in_pattern(wall, rows)
  expect_tied(rows)
}
