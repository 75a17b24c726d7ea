// Lays the rows from the bottom up, each one bonded to the one below.
//
// That gives few cuts, but a row can leave the next with no good way to be laid. So a wall that
// comes out with a flaw is laid again in other ways, and the best is kept. If even that breaks a
// promise, it's laid straight from the pattern.

import ./bond
import ./dry_bond
import ./elevation { Elevation }
import ./flaws { Layout }
import ./layer { lay_levels }
import ./pattern_run
import ./plain_wall
import ./plan { Row }
import ./racking
import ./rod { Rod }
import ./row_parts { to_row }
import ./rules
import ./run { Run, Span }
import ./wall { Wall }

pub fn lay_rows(elevation: Elevation) -> List<Row> {
  wall = elevation.wall
  var best = search(elevation)
  if elevation.is_plain() and not best.keeps_promises() {
    best.take_if_promises_kept(wall, lay_plain_wall(elevation))
  }

  if wall.has_headers() and not best.keeps_promises() { restore_bond(edit best, elevation) }
  take best.rows
}

// Returns the rows that `lay_rows` does, unless they break a promise.
pub fn lay_by_search(elevation: Elevation) -> List<Row> { take search(elevation).rows }

fn search(elevation: Elevation) -> Layout {
  wall = elevation.wall
  var best = Layout.new(wall, lay_from_base(elevation))
  first_gaps = best.flaws.gaps

  // The tight rod meets more jambs, and so takes fewer cuts. But only the ideal one is sure to keep
  // the lap that the wall was accepted for.
  if best.flaws.surplus.cuts_and_strays > 0 {
    best.take_if_better(wall, lay_over_dry_bond(elevation, bond.tight_rod(wall)))
  }

  if best.flaws.outweigh_cuts() {
    best.take_if_better(wall, lay_over_dry_bond(elevation, bond.ideal_rod(wall)))
  }

  // A dry bond carries each jamb's cuts through every row. Now that it has shown that gaps can be
  // closed, it's worth trying a slower way that often closes them with fewer cuts.
  if best.flaws.gaps < first_gaps { best.take_if_better(wall, lay_from_top(elevation)) }

  // A dry bond may also step out of order at each jamb, and a long run has all of those.
  if best.flaws.off_bond() > 0 {
    for rod in [bond.tight_rod(wall), bond.ideal_rod(wall)] {
      best.take_if_better(wall, lay_over_pattern(elevation, rod))
    }
  }

  // Every search is free to leave the pattern, and this isn't.
  if wall.has_headers() and (best.flaws.gaps > 0 or best.flaws.off_bond() > 0) {
    best.take_if_better(wall, cut_on(elevation, bond.ideal_rod(wall)))
  }

  // No one dry bond may suit the jambs of two storeys. Racking takes more cuts, so it comes last.
  if wall.is_stretcher_bond() and best.flaws.gaps > 0 {
    best.take_if_better(wall, lay_racked(elevation))
  }

  best
}

// Rows that are cut from the pattern keep the bond wherever it's promised. Once they've shown
// that this wall can keep it, it's worth looking for a way that does so with fewer cuts.
fn restore_bond(edit best: Layout, elevation: Elevation) {
  wall = elevation.wall
  (ideal, cut) = cut_from_pattern(elevation) else return
  best.take_if_promises_kept(wall, cut)
  if not best.keeps_promises() { return }
  for rod in [bond.tight_rod(wall), ideal] {
    best.take_if_promises_kept(wall, lay_over_pattern(elevation, rod))
    best.take_if_promises_kept(wall, lay_over_dry_bond(elevation, rod))
  }
}

pub fn lay_from_base(elevation: Elevation) -> List<Row> {
  wall = elevation.wall
  lay_levels(elevation, bond.guides(wall), longest_repair: wall.length)
}

// Most gaps are over an opening, where the piers on its two sides have got out of step. Working
// down lays the rows over it first.
fn lay_from_top(elevation: Elevation) -> List<Row> {
  wall = elevation.wall
  (top_row, guides) = (elevation.levels.size - 1, bond.guides(wall))
  downward = List.filled_by(guides.size, depth => guides[(top_row - depth).floor_mod(guides.size)])
  lay_levels(elevation.upside_down(), downward, longest_repair: wall.length).reversed()
}

// Each row leaves room for the next one's dry course, so that row can always do as well as that
// course. If no jamb cuts a sliver from the dry courses, no row has a gap.
fn lay_over_dry_bond(elevation: Elevation, rod: Rod) -> List<Row>? {
  lay_over(elevation, rod, try dry_bond.lay(elevation, rod))
}

// Each row leaves room for the pattern itself, so a jamb only disturbs the rows that stop at it.
fn lay_over_pattern(elevation: Elevation, rod: Rod) -> List<Row> {
  wall = elevation.wall
  whole = Span { start: 0, end: wall.length }
  lay_over(
    elevation,
    rod,
    bond.guides_on(wall, rod).map(guide => pattern_run.lay(wall, whole, guide)),
  )
}

// Each row has its own dry course, and aims for that in place of the pattern. As it leaves room for
// the next one's, the only gaps are piers that are narrower than the minimum piece.
fn lay_racked(elevation: Elevation) -> List<Row>? {
  wall = elevation.wall
  courses = try racking.lay(wall, List.filled_by(elevation.levels.size, row => elevation.runs(row)))
  guides = courses.map(joints => joints.map(joint => joint.end))

  // There's no course to leave room for over the top row.
  lay_levels(elevation, guides, longest_repair: 0, dry_courses: courses + [[]])
}

// Every course is set out at once, so no row can leave the next worse off.
fn lay_plain_wall(elevation: Elevation) -> List<Row>? {
  require elevation.is_plain()

  courses = try plain_wall.lay(elevation.wall)
  span = Span { start: 0, end: elevation.wall.length }
  List.filled_by(elevation.levels.size, row => {
    to_row(elevation, row, [Run { span, joints: courses[row % courses.size] }])
  })
}

fn lay_over(elevation: Elevation, rod: Rod, take dry_courses: List<List<Span>>) -> List<Row> {
  wall = elevation.wall
  lay_levels(elevation, bond.guides_on(wall, rod), tight_pier(wall), dry_courses)
}

// Returns a rod that the rows can be cut on, and those rows. There may be none with other bricks or
// patterns than the usual.
fn cut_from_pattern(elevation: Elevation) -> (Rod, List<Row>)? {
  for rod in bond.ideal_rods(elevation.wall) {
    if cut_on(elevation, rod) is some(rows) { return (rod, rows) }
  }

  none
}

// Cuts each run out of the pattern. Returns none if that would break a rule.
fn cut_on(elevation: Elevation, rod: Rod) -> List<Row>? {
  wall = elevation.wall
  guides = bond.guides_on(wall, rod)
  var rows = List<Row>()
  for row in 0..elevation.levels.size {
    guide = guides[row % guides.size]
    runs = elevation.runs(row).map(span => Run { span, joints: pattern_run.lay(wall, span, guide) })
    rows.push(to_row(elevation, row, runs))
  }

  if rules.check(wall, rows) { rows } else { none }
}

// A pier up to this wide may only bond to the millimeter, which is finer than a dry bond goes.
fn tight_pier(wall: Wall) -> Int { 3 * wall.pitch() }
