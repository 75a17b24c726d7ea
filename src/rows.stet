// Lays the rows from the bottom up, each one bonded to the one below.
//
// That gives few cuts, but a row can leave the next with no good way to be laid. So a wall that
// comes out with a flaw is laid again in other ways, and the best is kept. If even that isn't
// sound, it's laid straight from the pattern.

import ./bond { Guide }
import ./dry_bond
import ./elevation { Elevation }
import ./flaws { Layout }
import ./interlock
import ./pattern_run
import ./plain_wall
import ./plan { Row }
import ./racking
import ./rod { Rod }
import ./row_parts { to_row }
import ./rules
import ./run { Run, Span }
import ./wall { Wall }

// All that decides how a run is laid.
data Task { span: Span, course: Int, neighbors: List<Span> }

type Layer {
  elevation: read Elevation,
  guides: List<Guide>,
  // The joints that each course can count on, if the wall was set out dry.
  dry_courses: List<List<Span>>? = none,
  // The longest run that rows below are laid again for, which is slow.
  longest_repair: Int,
  // Most rows repeat an earlier one, so the answers are kept.
  answers: Map<Task, List<Span>> = Map(),
}

pub fn lay_rows(elevation: Elevation) -> List<Row> {
  wall = elevation.wall
  var best = search(elevation)
  if elevation.is_plain() and not best.is_sound() {
    if lay_plain_wall(elevation) is some(rows) { best.keep_sound(wall, Layout.new(wall, rows)) }
  }

  if wall.has_headers() and not best.is_sound() { restore_bond(edit best, elevation) }
  take best.rows
}

// Returns the rows that `lay_rows` does, unless they aren't sound.
pub fn lay_by_search(elevation: Elevation) -> List<Row> { take search(elevation).rows }

fn search(elevation: Elevation) -> Layout {
  wall = elevation.wall
  var best = Layout.new(wall, lay_from_base(elevation))
  first_gaps = best.flaws.gaps

  // The tight rod meets more jambs, and so takes fewer cuts. But only the ideal one is sure to keep
  // the lap that the wall was accepted for.
  if best.flaws.irregular > 0 { try_dry_bond(edit best, elevation, bond.tight_rod(wall)) }
  if best.flaws.are_serious() { try_dry_bond(edit best, elevation, bond.ideal_rod(wall)) }

  // A dry bond carries each jamb's cuts through every row. Now that it has shown that gaps can be
  // closed, it's worth trying a slower way that often closes them with fewer cuts.
  if best.flaws.gaps < first_gaps {
    best.keep_better(wall, Layout.new(wall, lay_from_top(elevation)))
  }

  // A dry bond may also step out of order at each jamb, and a long run has all of those.
  if best.flaws.off_bond > 0 {
    for rod in [bond.tight_rod(wall), bond.ideal_rod(wall)] {
      best.keep_better(wall, Layout.new(wall, lay_over_pattern(elevation, rod)))
    }
  }

  // Every search is free to leave the pattern, and this isn't.
  if wall.has_headers() and (best.flaws.gaps > 0 or best.flaws.off_bond > 0) {
    if cut_on(elevation, bond.ideal_rod(wall)) is some(rows) {
      best.keep_better(wall, Layout.new(wall, rows))
    }
  }

  // No one dry bond may suit the jambs of two storeys. Racking takes more cuts, so it comes last.
  if wall.is_stretcher_bond() and best.flaws.gaps > 0 {
    if lay_racked(elevation) is some(rows) { best.keep_better(wall, Layout.new(wall, rows)) }
  }

  best
}

// Rows that are cut from the pattern are sound wherever the bond is promised. Once they've shown
// that this wall can be, it's worth looking for a sound way that takes fewer cuts.
fn restore_bond(edit best: Layout, elevation: Elevation) {
  wall = elevation.wall
  (ideal, cut) = cut_from_pattern(elevation) else return
  best.keep_sound(wall, Layout.new(wall, cut))
  if not best.is_sound() { return }
  for rod in [bond.tight_rod(wall), ideal] {
    best.keep_sound(wall, Layout.new(wall, lay_over_pattern(elevation, rod)))
    dry = lay_over_dry_bond(elevation, rod) else continue
    best.keep_sound(wall, Layout.new(wall, dry))
  }
}

fn try_dry_bond(edit best: Layout, elevation: Elevation, rod: Rod) {
  wall = elevation.wall
  if lay_over_dry_bond(elevation, rod) is some(rows) {
    best.keep_better(wall, Layout.new(wall, rows))
  }
}

pub fn lay_from_base(elevation: Elevation) -> List<Row> {
  wall = elevation.wall
  lay_levels(Layer { elevation, guides: bond.guides(wall), longest_repair: wall.length })
}

// Most gaps are over an opening, where the piers on its two sides have got out of step. Working
// down lays the rows over it first.
fn lay_from_top(elevation: Elevation) -> List<Row> {
  wall = elevation.wall
  (top_row, guides) = (elevation.levels.size - 1, bond.guides(wall))
  downward = List.filled_by(guides.size, depth => guides[(top_row - depth).floor_mod(guides.size)])
  upside_down = elevation.upside_down()
  lay_levels(Layer { elevation: upside_down, guides: downward, longest_repair: wall.length })
    .reversed()
}

// Each row leaves room for the next one's dry course, so that row can always do as well as that
// course. If no jamb cuts a sliver from the dry courses, no row has a gap.
fn lay_over_dry_bond(elevation: Elevation, rod: Rod) -> List<Row>? {
  lay_over(elevation, rod, try dry_bond.lay(elevation, rod))
}

// Each row leaves room for the pattern itself, so a jamb only disturbs the rows that stop at it.
fn lay_over_pattern(elevation: Elevation, rod: Rod) -> List<Row> {
  wall = elevation.wall
  whole = Span { start: 0, end: wall.length }
  lay_over(
    elevation,
    rod,
    bond.guides_on(wall, rod).map(guide => pattern_run.lay(wall, whole, guide)),
  )
}

// Each row has its own dry course, and aims for that in place of the pattern. As it leaves room for
// the next one's, the only gaps are piers that are narrower than the minimum piece.
fn lay_racked(elevation: Elevation) -> List<Row>? {
  wall = elevation.wall
  courses = try racking.lay(wall, List.filled_by(elevation.levels.size, row => elevation.runs(row)))
  guides = courses.map(joints => joints.map(joint => joint.end))

  // There's no course to leave room for over the top row.
  lay_levels(Layer { elevation, guides, dry_courses: courses + [[]], longest_repair: 0 })
}

// Every course is set out at once, so no row can leave the next worse off.
fn lay_plain_wall(elevation: Elevation) -> List<Row>? {
  require elevation.is_plain()

  courses = try plain_wall.lay(elevation.wall)
  span = Span { start: 0, end: elevation.wall.length }
  List.filled_by(elevation.levels.size, row => {
    to_row(elevation, row, [Run { span, joints: courses[row % courses.size] }])
  })
}

fn lay_over(elevation: Elevation, rod: Rod, take dry_courses: List<List<Span>>) -> List<Row> {
  wall = elevation.wall
  layer = Layer {
    elevation,
    guides: bond.guides_on(wall, rod),
    dry_courses,
    longest_repair: tight_pier(wall),
  }

  lay_levels(layer)
}

// Returns a rod that the rows can be cut on, and those rows. There may be none with other bricks or
// patterns than the usual.
fn cut_from_pattern(elevation: Elevation) -> (Rod, List<Row>)? {
  for rod in bond.ideal_rods(elevation.wall) {
    if cut_on(elevation, rod) is some(rows) { return (rod, rows) }
  }

  none
}

// Cuts each run out of the pattern. Returns none if that would break a rule.
fn cut_on(elevation: Elevation, rod: Rod) -> List<Row>? {
  wall = elevation.wall
  guides = bond.guides_on(wall, rod)
  var rows = List<Row>()
  for row in 0..elevation.levels.size {
    guide = guides[row % guides.size]
    runs = elevation.runs(row).map(span => Run { span, joints: pattern_run.lay(wall, span, guide) })
    rows.push(to_row(elevation, row, runs))
  }

  if rules.check(wall, rows) { rows } else { none }
}

// A pier up to this wide may only bond to the millimeter, which is finer than a dry bond goes.
fn tight_pier(wall: Wall) -> Int { 3 * wall.pitch() }

// Lays the levels in the order given. Those that are already laid count as the rows below.
fn lay_levels(take layer: Layer) -> List<Row> {
  elevation = layer.elevation
  wall = elevation.wall
  var laid = List<List<Run>>()
  for row in 0..elevation.levels.size {
    var runs = List<Run>(), below = joints_in(laid, row - 1)
    for span in elevation.runs(row) {
      var next = layer.lay(span, row, below)
      if next.missing(wall) > 0 and layer.make_room(span, laid, runs) is some(repair) {
        next = repair.run
        for depth, again in repair.rows_below { laid[row - 1 - depth] = again }
        below = joints_in(laid, row - 1)
      }

      runs.push(next)
    }

    laid.push(runs)
  }

  // A wall by itself goes without this, so that its plans stay as they've always been.
  if elevation.left is not none or elevation.right is not none { layer.close_gaps(edit laid) }
  List.filled_by(laid.size, row => to_row(elevation, row, laid[row]))
}

// A repair can make room beside a gap that it doesn't lay again. So this tries each run with a gap
// between its two neighbors, until none gets any better.
fn Layer.close_gaps(edit self, edit laid: List<List<Run>>) {
  loop {
    var has_gained = false
    for row in 0..laid.size {
      for index in 0..laid[row].size {
        missing = laid[row][index].missing(@elevation.wall)
        if missing == 0 { continue }
        again =
          @lay(laid[row][index].span, row, joints_in(laid, row - 1) + joints_in(laid, row + 1))
        if again.missing(@elevation.wall) >= missing { continue }
        laid[row][index] = again
        has_gained = true
      }
    }

    if not has_gained { return }
  }
}

fn Layer.lay(edit self, span: Span, row: Int, neighbors: [Span]) -> Run {
  wall = @elevation.wall
  var nearby = neighbors.filter(joint => are_near(joint, span, wall.min_offset))

  // A corner brick is never cut, so the rows on both sides must always have room for its joint.
  if @elevation.is_near_corner(span) {
    nearby.append(@elevation.corner_joints(row - 1) + @elevation.corner_joints(row + 1))
  }

  task = Task { span, course: row % @guides.size, neighbors: nearby }
  if @answers.get(task) is some(joints) { return Run { span, joints } }
  reserved: [Span] = if @dry_courses is some(dry) { dry[(row + 1) % dry.size] } else { [] }
  corners = @elevation.corners_of(span)
  joints = run.lay(wall, span, @guides[task.course], task.neighbors, reserved, corners)
  @answers[task] = joints
  Run { span, joints }
}

// A run without gaps, and the rows that were laid again to suit it, from the nearest down.
data Repair { run: Run, rows_below: List<List<Run>> }

// The rows below were laid with no thought for this one, and may have left it nowhere for a joint.
// So this lays the span first, and then those rows again. It prefers the repair that changes the
// fewest. `beside` is what's been laid of the span's own row.
fn Layer.make_room(edit self, span: Span, laid: [List<Run>], beside: [Run]) -> Repair? {
  if span.end - span.start > @longest_repair { return none }
  unhindered = @lay(span, laid.size, [])
  if unhindered.missing(@elevation.wall) > 0 { return none }
  var repairs = List<Repair>(), layouts: List<List<Span>> = [unhindered.joints]

  // These take no account of corner bricks.
  if not @elevation.is_near_corner(span) {
    layouts.append(interlock.layouts(@elevation.wall, span))
  }

  for joints in layouts {
    rows_below = @lay_downward(laid, span, joints_of(beside) + joints) else continue
    repairs.push(Repair { run: Run { span, joints }, rows_below })
    if rows_below.size == 1 { break }
  }

  repairs.min_by(repair => repair.rows_below.size)
}

// Lays the top rows again, each to suit the one above it, until one also suits the row below it.
// `top_joints` are those of the row over them all, which has changed within `top_span`.
fn Layer.lay_downward(
  edit self,
  laid: [List<Run>],
  top_span: Span,
  top_joints: [Span],
) -> List<List<Run>>? {
  var rows = List<List<Run>>(), changed = top_span, above = copy top_joints
  for row in reverse 0..laid.size {
    if @lay_again(laid[row], row, changed, joints_in(laid, row - 1) + copy above) is some(runs) {
      return rows + [runs]
    }

    runs = try @lay_again(laid[row], row, changed, above)
    for index, each_run in runs {
      if each_run == laid[row][index] { continue }
      changed = Span {
        start: min(changed.start, each_run.span.start),
        end: max(changed.end, each_run.span.end),
      }
    }

    above = joints_of(runs)
    rows.push(runs)
  }

  rows
}

// Lays again those of a row's runs that are near `span`. Returns none if that would leave more in
// gaps.
fn Layer.lay_again(edit self, runs: [Run], row: Int, span: Span, neighbors: [Span]) -> List<Run>? {
  var again = copy runs
  for edit each_run in again {
    if not are_near(each_run.span, span, @elevation.wall.min_offset) { continue }
    missing_before = each_run.missing(@elevation.wall)
    each_run = @lay(each_run.span, row, neighbors)
    if each_run.missing(@elevation.wall) > missing_before { return none }
  }

  again
}

fn are_near(a: Span, b: Span, offset: Int) -> Bool {
  a.start < b.end + offset and b.start < a.end + offset
}

// Returns a row's joints. There are none below the first row.
fn joints_in(laid: [List<Run>], row: Int) -> List<Span> {
  runs = laid.get(row) else return []
  joints_of(runs)
}

fn joints_of(runs: [Run]) -> List<Span> { runs.flat_map(each_run => each_run.joints) }
