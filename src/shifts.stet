// Looks for small moves of the openings that leave less unbuilt or save cuts.
//
// It moves one opening at a time, along or up, with all those that have to go with it. Then it
// judges the whole job again, and keeps the move if that's better. It stops when no move that it
// tries helps. A wall by itself is a job of one.

import ./bond
import ./edges
import ./elevation
import ./gauge
import ./job { Job, JobWall }
import ./job_problem
import ./judge { Judge, Trouble }
import ./plan { JobPlan, JobSuggestion, Plan, Shift, Suggestion, area_of }
import ./problem
import ./setting_out { is_true_once_checked, least_unbuilt, make_job_plan, make_plan }
import ./wall { Opening, Wall }

// Each opening is where it was drawn plus its shift, which is within the limit, and is nothing if
// it's fixed.
pub spec fn moves_are_allowed(
  drawn: [Opening],
  shifts: [Shift],
  moved: [Opening],
  max_shift: Int,
) -> Bool {
  shifts.size == drawn.size
    and moved.size == drawn.size
    and every i in 0..drawn.size { is_allowed_move(drawn[i], shifts[i], moved[i], max_shift) }
}

spec fn is_allowed_move(drawn: Opening, shift: Shift, moved: Opening, max_shift: Int) -> Bool {
  moved.x == drawn.x + shift.dx
    and moved.y == drawn.y + shift.dy
    and moved.width == drawn.width
    and moved.height == drawn.height
    and moved.is_fixed == drawn.is_fixed
    and is_allowed_shift(drawn, shift, max_shift)
}

spec fn are_allowed(job: Job, shifts: [List<Shift>], max_shift: Int) -> Bool {
  shifts.size == job.walls.size and every w in 0..shifts.size {
    drawn = job.walls[w].openings
    shifts[w].size == drawn.size
      and every i in 0..drawn.size { is_allowed_shift(drawn[i], shifts[w][i], max_shift) }
  }
}

spec fn is_allowed_shift(drawn: Opening, shift: Shift, max_shift: Int) -> Bool {
  -max_shift <= shift.dx <= max_shift
    and -max_shift <= shift.dy <= max_shift
    and (not drawn.is_fixed or (shift.dx == 0 and shift.dy == 0))
}

// The moved openings are inside the wall and clear of each other. Each touches just the edges of
// the wall, and the other openings, that it was drawn touching, and passes none of them.
pub spec fn keeps_the_design(wall: Wall, moved: [Opening]) -> Bool {
  drawn = wall.openings
  moved.size == drawn.size
    and problem.openings_fit(wall, moved)
    and (every i in 0..drawn.size { are_on_same_edges(wall, drawn[i], moved[i]) })
    and every j in 0..drawn.size {
      every i in 0..j {
        have_space(moved[i], moved[j]) == have_space(drawn[i], drawn[j])
          and keep_their_order(drawn[i], drawn[j], moved[i], moved[j])
          and keep_their_order(drawn[j], drawn[i], moved[j], moved[i])
      }
    }
}

spec fn are_on_same_edges(wall: Wall, a: Opening, b: Opening) -> Bool {
  (a.x == 0) == (b.x == 0)
    and (a.y == 0) == (b.y == 0)
    and (a.x + a.width == wall.length) == (b.x + b.width == wall.length)
    and (a.y + a.height == wall.height) == (b.y + b.height == wall.height)
}

spec fn have_space(a: Opening, b: Opening) -> Bool {
  a.x + a.width < b.x or b.x + b.width < a.x or a.y + a.height < b.y or b.y + b.height < a.y
}

// If a was drawn wholly to the left of b, or under it, it doesn't end up on the other side.
spec fn keep_their_order(a: Opening, b: Opening, moved_a: Opening, moved_b: Opening) -> Bool {
  (a.x + a.width > b.x or moved_a.x < moved_b.x + moved_b.width)
    and (a.y + a.height > b.y or moved_a.y < moved_b.y + moved_b.height)
}

// Sills, heads, jambs and center lines that were drawn in line still are, and openings that were
// drawn touching have moved as one. This is true of every pair, and so of any chain of them.
pub spec fn stay_in_line(drawn: [Opening], moved: [Opening]) -> Bool {
  moved.size == drawn.size and every j in 0..drawn.size {
    every i in 0..j { pair_stays_in_line(drawn[i], drawn[j], moved[i], moved[j]) }
  }
}

spec fn pair_stays_in_line(a: Opening, b: Opening, moved_a: Opening, moved_b: Opening) -> Bool {
  is_plumb = a.x == b.x or a.x + a.width == b.x + b.width or 2 * a.x + a.width == 2 * b.x + b.width
  (if are_level(a, b) or not have_space(a, b) { moved_a.y - a.y == moved_b.y - b.y })
    and (if is_plumb or not have_space(a, b) { moved_a.x - a.x == moved_b.x - b.x })
}

spec fn are_level(a: Opening, b: Opening) -> Bool { a.y == b.y or a.y + a.height == b.y + b.height }

// Sills and heads that were drawn level in two different walls still are.
spec fn stay_level(a: [Opening], b: [Opening], moved_a: [Opening], moved_b: [Opening]) -> Bool {
  moved_a.size == a.size and moved_b.size == b.size and every i in 0..a.size {
    every j in 0..b.size {
      if are_level(a[i], b[j]) { moved_a[i].y - a[i].y == moved_b[j].y - b[j].y }
    }
  }
}

// Each wall keeps its own design, with no opening too near a corner, and stays level with the rest.
pub spec fn keeps_the_job(job: Job, moved: [JobWall]) -> Bool {
  drawn = job.walls
  moved.size == drawn.size and every w in 0..drawn.size {
    moved[w].length == drawn[w].length
      and keeps_the_design(job.wall(drawn[w]), moved[w].openings)
      and stay_in_line(drawn[w].openings, moved[w].openings)
      and (every opening in moved[w].openings { job_problem.is_clear_of_corners(job, w, opening) })
      and every v in 0..w {
        stay_level(drawn[v].openings, drawn[w].openings, moved[v].openings, moved[w].openings)
      }
  }
}

pub spec fn all_moves_are_allowed(
  job: Job,
  shifts: [List<Shift>],
  moved: [JobWall],
  max_shift: Int,
) -> Bool {
  shifts.size == job.walls.size and moved.size == job.walls.size and every w in 0..job.walls.size {
    moves_are_allowed(job.walls[w].openings, shifts[w], moved[w].openings, max_shift)
  }
}

pub spec fn unbuilt(plan: Plan) -> Int { plan.misfits.sum(misfit => misfit.width * misfit.height) }

pub spec fn is_better(plan: Plan, other: Plan) -> Bool {
  unbuilt(plan) < unbuilt(other)
    or (unbuilt(plan) == unbuilt(other)
      and plan.quantities.cut_pieces < other.quantities.cut_pieces)
}

// It's either better than the plan as drawn, or is that plan with nothing moved.
pub spec fn is_worthwhile(suggestion: Suggestion, as_drawn: Plan) -> Bool {
  is_better(suggestion.plan, as_drawn)
    or (identical(suggestion.plan, as_drawn)
      and every shift in suggestion.shifts { shift.dx == 0 and shift.dy == 0 })
}

pub spec fn with_moves(wall: Wall, suggestion: Suggestion) -> Wall {
  Wall { ..wall, openings: suggestion.openings }
}

spec fn unbuilt_in_job(plan: JobPlan) -> Int {
  plan.walls.sum(own => own.misfits.sum(misfit => misfit.width * misfit.height))
}

// It's either better than the plan as drawn, over all the walls, or is that plan with nothing
// moved.
pub spec fn is_worthwhile_for_job(suggestion: JobSuggestion, as_drawn: JobPlan) -> Bool {
  plan = suggestion.plan
  unbuilt_in_job(plan) < unbuilt_in_job(as_drawn)
    or (unbuilt_in_job(plan) == unbuilt_in_job(as_drawn)
      and plan.quantities.cut_pieces < as_drawn.quantities.cut_pieces)
    or (identical(plan, as_drawn) and every own in suggestion.shifts {
      every shift in own { shift.dx == 0 and shift.dy == 0 }
    })
}

pub spec fn job_with_moves(job: Job, suggestion: JobSuggestion) -> Job {
  Job { ..job, walls: suggestion.walls }
}

// Some shifts for each wall, the walls once they're made, and how the job would then come out.
data Trial { shifts: List<List<Shift>>, walls: List<JobWall>, trouble: Trouble }

// What holds at every stage of the search.
spec fn may_suggest(job: Job, trial: Trial, max_shift: Int) -> Bool {
  all_moves_are_allowed(job, trial.shifts, trial.walls, max_shift)
    and keeps_the_job(job, trial.walls)
}

type Axis = along | up

// An opening, by the index of its wall and its own index there.
data Member { wall: Size, index: Size }

// Openings that all go the same distance from where they were drawn, on one axis.
data Move { members: List<Member>, axis: Axis }

pub fn suggest(wall: Wall, max_shift: Int) -> Suggestion {
  require max_shift >= 0
  proved require problem.makes_sense(wall)
  claim moves_are_allowed(wall.openings, result.shifts, result.openings, max_shift)
  claim keeps_the_design(wall, result.openings) and stay_in_line(wall.openings, result.openings)
  claim is_true_once_checked(with_moves(wall, result), result.plan)
  claim is_worthwhile(result, make_plan(wall))
  claim result.plan == make_plan(with_moves(wall, result))

  as_drawn = Suggestion {
    shifts: no_shifts(wall.openings),
    openings: wall.openings,
    plan: make_plan(wall),
  }

  best = find_shifts(Job.of(wall), max_shift) else return as_drawn
  openings = best.walls[0].openings
  found = Suggestion {
    shifts: best.shifts[0],
    openings,
    plan: make_plan(Wall { ..wall, openings }),
  }

  if trouble(found.plan) < trouble(as_drawn.plan) { found } else { as_drawn }
}

pub fn suggest_for_job(job: Job, max_shift: Int) -> JobSuggestion {
  require max_shift >= 0
  proved require job_problem.makes_sense(job)
  claim all_moves_are_allowed(job, result.shifts, result.walls, max_shift)
  claim keeps_the_job(job, result.walls)
  claim setting_out.is_true_of_job_once_checked(job_with_moves(job, result), result.plan)
  claim is_worthwhile_for_job(result, make_job_plan(job))
  claim result.plan == make_job_plan(job_with_moves(job, result))

  unmoved = job.walls.map(own => no_shifts(own.openings))
  as_drawn = JobSuggestion { shifts: unmoved, walls: job.walls, plan: make_job_plan(job) }
  best = find_shifts(job, max_shift) else return as_drawn
  plan = make_job_plan(Job { ..job, walls: best.walls })
  if job_trouble(plan) >= job_trouble(as_drawn.plan) { return as_drawn }
  JobSuggestion { shifts: best.shifts, walls: best.walls, plan }
}

fn no_shifts(openings: [Opening]) -> List<Shift> {
  List.filled(openings.size, Shift { dx: 0, dy: 0 })
}

// Returns none if every opening is best left where it is.
fn find_shifts(job: Job, max_shift: Int) -> Trial? {
  proved require max_shift >= 0 and keeps_the_job(job, job.walls)
  claim if result is some(best) { may_suggest(job, best, max_shift) }

  moves = possible_moves(job)
  if moves.is_empty() or max_shift == 0 { return none }

  // Drafts are a first try at laying each wall. They're quick, and mostly the same as the plans.
  var drafts = Judge.new(:draft)
  unmoved = job.walls.map(own => no_shifts(own.openings))
  var best = Trial { shifts: unmoved, walls: job.walls, trouble: drafts.trouble(job) }
  search(edit best, job, moves, max_shift, edit drafts)

  // The cuts that restore a bond are counted last, or they could bar the way to a good sound wall.
  var searched = Judge.new(:mended), plans = Judge.new(:finished)
  carry_on(edit best, job, moves, max_shift, edit drafts, edit searched)
  carry_on(edit best, job, moves, max_shift, edit searched, edit plans)
  if best.shifts == unmoved { none } else { best }
}

// If two judges disagree, the earlier may have misled the search, so it carries on with the later.
fn carry_on(
  edit best: Trial,
  job: Job,
  moves: [Move],
  max_shift: Int,
  edit earlier: Judge,
  edit later: Judge,
) {
  proved require max_shift >= 0 and keeps_the_job(job, job.walls)
  proved require may_suggest(job, best, max_shift)
  claim may_suggest(job, best, max_shift)

  redrawn = Job { ..job, walls: best.walls }
  if earlier.scores_of(job) == later.scores_of(job)
      and earlier.scores_of(redrawn) == later.scores_of(redrawn) {
    return
  }

  best.trouble = later.trouble(redrawn)
  unmoved = job.walls.map(own => no_shifts(own.openings))
  as_drawn = Trial { shifts: unmoved, walls: job.walls, trouble: later.trouble(job) }
  if rank(as_drawn) < rank(best) { best = as_drawn }
  search(edit best, job, moves, max_shift, edit later)
}

fn search(edit best: Trial, job: Job, moves: [Move], max_shift: Int, edit judge: Judge) {
  proved require may_suggest(job, best, max_shift)
  claim may_suggest(job, best, max_shift)

  lifts = moves.filter(move => move.axis is :up)
  loop {
    before = rank(best)
    for move in moves { improve(edit best, job, move, max_shift, edit judge) }
    if rank(best) == before and lifts.size > 1 and best.trouble.0 > 0 {
      improve_in_pairs(edit best, job, lifts, max_shift, edit judge)
    }

    if rank(best) == before { return }
  }
}

// Returns a move for each group of openings on each axis, unless one of them can't go that way.
fn possible_moves(job: Job) -> List<Move> {
  var moves = List<Move>()
  for member in all_members(job) {
    for axis in [Axis.up, Axis.along] {
      if moves.any(move => move.axis == axis and move.members.has(member)) { continue }
      moves.push(Move { members: group_of(job, member, axis), axis })
    }
  }

  moves.filter(move => move.members.all(member => is_free(job, member, move.axis)))
}

fn all_members(job: Job) -> List<Member> {
  var members = List<Member>()
  for wall, own in job.walls {
    for index in 0..own.openings.size { members.push(Member { wall, index }) }
  }

  members
}

fn Member.opening(self, job: Job) -> Opening { job.walls[@wall].openings[@index] }

fn is_free(job: Job, member: Member, axis: Axis) -> Bool {
  opening = member.opening(job)
  not opening.is_fixed and match axis {
    :along => 0 < opening.x and opening.right() < job.walls[member.wall].length
    :up => 0 < opening.y and opening.head() < job.height
  }
}

// Returns the opening, and every one that it goes with, directly or through others.
fn group_of(job: Job, first: Member, axis: Axis) -> List<Member> {
  members = all_members(job)
  var group: List<Member> = [first], done = 0
  while done < group.size {
    member = group[done]
    for other in members {
      (a, b) = (member.opening(job), other.opening(job))
      is_tied = if member.wall == other.wall {
        go_together(a, b, axis)
      } else {
        axis is :up and is_level(a, b)
      }

      if is_tied { group.push_unique(other) }
    }

    done += 1
  }

  group
}

// Returns whether two openings in one wall, as they're drawn, have to move the same distance on
// this axis.
fn go_together(a: Opening, b: Opening, axis: Axis) -> Bool {
  touch(a, b) or match axis {
    :along => a.x == b.x or a.right() == b.right() or a.x + a.right() == b.x + b.right()
    :up => is_level(a, b)
  }
}

fn is_level(a: Opening, b: Opening) -> Bool { a.y == b.y or a.head() == b.head() }

fn trouble(plan: Plan) -> Trouble {
  claim result.0 == unbuilt(plan) and result.1 == plan.quantities.cut_pieces

  (area_of(plan.misfits), plan.quantities.cut_pieces)
}

fn job_trouble(plan: JobPlan) -> Trouble {
  claim result.0 == unbuilt_in_job(plan) and result.1 == plan.quantities.cut_pieces

  (
    plan.walls.sum(own => own.misfits.sum(misfit => misfit.width * misfit.height)),
    plan.quantities.cut_pieces,
  )
}

// Of two that are as good, the one that moves less wins.
fn rank(trial: Trial) -> (Trouble, Int) {
  (trial.trouble, trial.shifts.sum(own => own.sum(shift => shift.dx.abs() + shift.dy.abs())))
}

// Tries other distances for one move, and keeps the best.
fn improve(edit best: Trial, job: Job, move: Move, max_shift: Int, edit judge: Judge) {
  proved require may_suggest(job, best, max_shift)
  claim may_suggest(job, best, max_shift)

  for distance in worth_trying(job, best.shifts, move, max_shift) {
    consider(edit best, job, after_move(job, best.shifts, move, distance), max_shift, edit judge)
  }
}

// Shrinking one opening's strips can take the rows that another needs, and then neither gains by
// moving alone. So this tries each move up or down together with the next.
fn improve_in_pairs(edit best: Trial, job: Job, lifts: [Move], max_shift: Int, edit judge: Judge) {
  proved require may_suggest(job, best, max_shift)
  claim may_suggest(job, best, max_shift)

  // Beyond a row's height, the strips are much the same again.
  reach = min(max_shift, job.brick.height + job.bed_joint.max)
  for index, lift in lifts {
    invariant may_suggest(job, best, max_shift)

    next = lifts[(index + 1) % lifts.size]
    for distance in worth_trying(job, best.shifts, lift, reach) {
      halfway = after_move(job, best.shifts, lift, distance)
      for next_distance in worth_trying(job, halfway, next, reach) {
        consider(
          edit best,
          job,
          after_move(job, halfway, next, next_distance),
          max_shift,
          edit judge,
        )
      }
    }
  }
}

// Keeps these shifts if they keep the design, and are better.
fn consider(
  edit best: Trial,
  job: Job,
  take shifts: List<List<Shift>>,
  max_shift: Int,
  edit judge: Judge,
) {
  proved require may_suggest(job, best, max_shift)
  proved require are_allowed(job, shifts, max_shift)
  claim may_suggest(job, best, max_shift)

  walls = shifted(job, shifts)
  if shifts == best.shifts or not can_all_stand(job, walls) { return }
  redrawn = Job { ..copy job, walls }
  if least_unbuilt(redrawn) > best.trouble.0 { return }
  trial = Trial { shifts, walls, trouble: judge.trouble(redrawn) }
  if rank(trial) < rank(best) { best = trial }
}

// Besides the shifts that change how the wall fits its bricks, the search tries each multiple of
// this, which can turn a sliver into a piece that may be laid.
const regular_step = 10

// A distance that a move could go, and the least that it would leave unbuilt.
data Place { distance: Int, unbuilt: Int }

// Returns the distances at which to try a move. Setting out a wall is too slow to try every
// millimeter. So for each way that it can fit, this gives the smallest shift, and the one whose
// strips and slivers are the smallest.
fn worth_trying(job: Job, now: [List<Shift>], move: Move, max_shift: Int) -> List<Int> {
  claim every distance in result { -max_shift <= distance <= max_shift }

  room = if move.axis is :along { job.walls[move.members[0].wall].length } else { job.height }
  var trial = copy job
  var distances = List<Int>(), best_by_fit = Map<List<Int>, Place>()
  for size in 0..=min(max_shift, room) {
    for distance in [-size, size] {
      trial.walls = shifted(job, after_move(job, now, move, distance))
      if distances.last() == distance or not can_all_stand(job, trial.walls) { continue }
      fit = fit_of(trial, move)
      is_regular_step = move.axis is :along and (size % regular_step == 0 or size == max_shift)
      if is_regular_step or not best_by_fit.has(fit) { distances.push(distance) }
      place = Place { distance, unbuilt: least_unbuilt(trial) }
      edit best = best_by_fit.get_or_insert(fit, place)
      if place.unbuilt < best.unbuilt { best = place }
    }
  }

  for _, best in best_by_fit { distances.push_unique(best.distance) }
  distances
}

// Sums up how the job suits its bricks on the move's axis, which is quick to find. Along a wall,
// that includes which edges, and which corner bricks, are too near a moved opening for a piece to
// stand between them.
fn fit_of(job: Job, move: Move) -> List<Int> {
  if move.axis is :up { return gauge.fit(job) }

  // Openings only go along together within one wall.
  index = move.members[0].wall
  corners = job.corners(index)
  var wall = job.wall(job.walls[index])
  if corners.left { wall.pattern = elevation.pattern_from(:stretcher) }
  (starts, ends) = (edges.run_starts(wall), edges.run_ends(wall))
  var fit = bond.fit(wall)
  for member in move.members {
    opening = member.opening(job)
    piers = starts.map(edge => opening.x - edge.at) + ends.map(edge => edge.at - opening.right())
    fit.append(piers.map(width => if 0 < width < wall.min_piece { 1 } else { 0 }))
    if corners.left { fit.push(count_slivers(wall, opening.x)) }
    if corners.right { fit.push(count_slivers(wall, wall.length - opening.right())) }
  }

  fit
}

// Counts how many of the two kinds of row have a sliver in a pier of this width at a corner.
fn count_slivers(wall: Wall, pier: Int) -> Int {
  [wall.brick.length, wall.brick.width].count(
    brick => 0 < pier - brick < wall.vertical_joint.min + wall.min_piece
  )
}

// Returns the shifts once the move is made. No move can take a fixed opening with it.
fn after_move(job: Job, shifts: [List<Shift>], move: Move, distance: Int) -> List<List<Shift>> {
  List.filled_by(shifts.size, wall => List.filled_by(shifts[wall].size, index => {
    member = Member { wall, index }
    takes_part = move.members.has(member) and not member.opening(job).is_fixed
    if takes_part {
      with_distance(shifts[wall][index], move.axis, distance)
    } else {
      shifts[wall][index]
    }
  }))
}

fn shifted(job: Job, shifts: [List<Shift>]) -> List<JobWall> {
  List.filled_by(shifts.size, wall => {
    drawn = job.walls[wall]
    openings =
      List.filled_by(shifts[wall].size, index => moved(drawn.openings[index], shifts[wall][index]))
    JobWall { length: drawn.length, openings }
  })
}

fn with_distance(shift: Shift, axis: Axis, distance: Int) -> Shift {
  match axis {
    :along => Shift { ..shift, dx: distance }
    :up => Shift { ..shift, dy: distance }
  }
}

fn moved(opening: Opening, shift: Shift) -> Opening {
  Opening { ..opening, x: opening.x + shift.dx, y: opening.y + shift.dy }
}

fn can_all_stand(job: Job, walls: [JobWall]) -> Bool {
  claim if result { keeps_the_job(job, walls) }

  drawn = job.walls
  walls.size == drawn.size and every w in 0..drawn.size {
    walls[w].length == drawn[w].length
      and can_stand(job.wall(drawn[w]), walls[w].openings)
      and not walls[w].openings.any(opening => job_problem.is_near_corner(job, w, opening))
      and every v in 0..w {
        are_still_level(drawn[v].openings, drawn[w].openings, walls[v].openings, walls[w].openings)
      }
  }
}

fn are_still_level(a: [Opening], b: [Opening], moved_a: [Opening], moved_b: [Opening]) -> Bool {
  claim if result { stay_level(a, b, moved_a, moved_b) }

  moved_a.size == a.size and moved_b.size == b.size and every i in 0..a.size {
    every j in 0..b.size {
      not is_level(a[i], b[j]) or moved_a[i].y - a[i].y == moved_b[j].y - b[j].y
    }
  }
}

// A move mustn't change the design. So a door stays on the ground, no pier opens up or closes, and
// no opening jumps over another or leaves its line.
fn can_stand(wall: Wall, openings: [Opening]) -> Bool {
  claim if result {
    keeps_the_design(wall, openings) and stay_in_line(wall.openings, openings)
  }

  drawn = wall.openings
  openings.size == drawn.size and every j in 0..drawn.size {
    problem.is_inside(openings[j], wall)
      and edges_touched(wall, openings[j]) == edges_touched(wall, drawn[j])
      and every i in 0..j {
        not openings[i].overlaps(openings[j])
          and touch(openings[i], openings[j]) == touch(drawn[i], drawn[j])
          and not have_passed(drawn[i], drawn[j], openings[i], openings[j])
          and not have_parted(drawn[i], drawn[j], openings[i], openings[j])
      }
  }
}

fn edges_touched(wall: Wall, opening: Opening) -> [Bool; 4] {
  [opening.x == 0, opening.y == 0, opening.right() == wall.length, opening.head() == wall.height]
}

fn touch(a: Opening, b: Opening) -> Bool {
  a.x <= b.right() and b.x <= a.right() and a.y <= b.head() and b.y <= a.head()
}

// Returns whether two openings have changed sides since they were drawn, along the wall or up it.
fn have_passed(a: Opening, b: Opening, moved_a: Opening, moved_b: Opening) -> Bool {
  (a.right() <= b.x and moved_b.right() <= moved_a.x)
    or (b.right() <= a.x and moved_a.right() <= moved_b.x)
    or (a.head() <= b.y and moved_b.head() <= moved_a.y)
    or (b.head() <= a.y and moved_a.head() <= moved_b.y)
}

// Returns whether two openings that go together have moved by different distances.
fn have_parted(a: Opening, b: Opening, moved_a: Opening, moved_b: Opening) -> Bool {
  (moved_a.x - a.x != moved_b.x - b.x and go_together(a, b, :along))
    or (moved_a.y - a.y != moved_b.y - b.y and go_together(a, b, :up))
}
