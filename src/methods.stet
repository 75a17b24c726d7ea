// The methods of laying a whole wall. Each gives rows that keep the rules, or none if it can't be
// used on that wall. rows.stet says when each is tried, and which promise rests on it.

import ./bond
import ./dry_bond
import ./elevation { Elevation }
import ./layer { lay_levels }
import ./pattern_run
import ./plain_wall
import ./plan { Row }
import ./racking
import ./rod { Rod }
import ./row_parts { to_row }
import ./rules
import ./run { Run, Span }
import ./wall { Wall }

// Lays each row to suit the one below. That gives few cuts, but a row can leave the next with no
// good way to be laid.
pub fn lay_from_base(elevation: Elevation) -> List<Row> {
  wall = elevation.wall
  lay_levels(elevation, bond.guides(wall), longest_repair: wall.length)
}

// Most gaps are over an opening, where the piers on its two sides have got out of step. Working
// down lays the rows over it first.
pub fn lay_from_top(elevation: Elevation) -> List<Row> {
  wall = elevation.wall
  (top_row, guides) = (elevation.levels.size - 1, bond.guides(wall))
  downward = List.filled_by(guides.size, depth => guides[(top_row - depth).floor_mod(guides.size)])
  lay_levels(elevation.upside_down(), downward, longest_repair: wall.length).reversed()
}

// Each row leaves room for the next one's dry course, so that row can always do as well as that
// course. If no jamb cuts a sliver from the dry courses, no row has a gap.
pub fn lay_over_dry_bond(elevation: Elevation, rod: Rod) -> List<Row>? {
  lay_over(elevation, rod, try dry_bond.lay(elevation, rod))
}

// Each row leaves room for the pattern itself, so a jamb only disturbs the rows that stop at it.
pub fn lay_over_pattern(elevation: Elevation, rod: Rod) -> List<Row> {
  wall = elevation.wall
  whole = Span { start: 0, end: wall.length }
  courses = bond.guides_on(wall, rod).map(guide => pattern_run.lay(wall, whole, guide))
  lay_over(elevation, rod, courses)
}

// Each row has its own dry course, and aims for that in place of the pattern. As it leaves room for
// the next one's, the only gaps are piers that are narrower than the minimum piece.
pub fn lay_racked(elevation: Elevation) -> List<Row>? {
  wall = elevation.wall
  courses = try racking.lay(wall, List.filled_by(elevation.levels.size, row => elevation.runs(row)))
  guides = courses.map(joints => joints.map(joint => joint.end))

  // There's no course to leave room for over the top row.
  lay_levels(elevation, guides, longest_repair: 0, dry_courses: courses + [[]])
}

// Every course is set out at once, so no row can leave the next worse off.
pub fn lay_plain_wall(elevation: Elevation) -> List<Row>? {
  require elevation.is_plain()

  courses = try plain_wall.lay(elevation.wall)
  span = Span { start: 0, end: elevation.wall.length }
  List.filled_by(elevation.levels.size, row => {
    to_row(elevation, row, [Run { span, joints: courses[row % courses.size] }])
  })
}

// Cuts each run out of the pattern. Returns none if that would break a rule.
pub fn cut_on(elevation: Elevation, rod: Rod) -> List<Row>? {
  wall = elevation.wall
  guides = bond.guides_on(wall, rod)
  var rows = List<Row>()
  for row in 0..elevation.levels.size {
    guide = guides[row % guides.size]
    runs = elevation.runs(row).map(span => Run { span, joints: pattern_run.lay(wall, span, guide) })
    rows.push(to_row(elevation, row, runs))
  }

  if rules.check(wall, rows) { rows } else { none }
}

// Returns a rod that the rows can be cut on, and those rows. There may be none with other bricks or
// patterns than the usual.
pub fn cut_from_pattern(elevation: Elevation) -> (Rod, List<Row>)? {
  for rod in bond.ideal_rods(elevation.wall) {
    if cut_on(elevation, rod) is some(rows) { return (rod, rows) }
  }

  none
}

fn lay_over(elevation: Elevation, rod: Rod, take dry_courses: List<List<Span>>) -> List<Row> {
  wall = elevation.wall
  lay_levels(elevation, bond.guides_on(wall, rod), tight_pier(wall), dry_courses)
}

// A pier up to this wide may only bond to the millimeter, which is finer than a dry bond goes.
fn tight_pier(wall: Wall) -> Int { 3 * wall.pitch() }
