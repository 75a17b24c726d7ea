// Looks for small moves of the openings that leave less unbuilt or save cuts.
//
// It moves one opening at a time, along or up, with all those that have to go with it. Then it
// judges the whole job again, and keeps the move if that's better. It stops when no move that it
// tries helps. A wall by itself is a job of one.

import ./bond
import ./design { Axis, can_all_stand, go_together, is_level }
import ./edges
import ./elevation
import ./gauge
import ./job { Job, JobWall }
import ./job_problem
import ./judge { Judge, Trouble }
import ./plan { JobPlan, JobSuggestion, Plan, Shift, Suggestion, area_of }
import ./problem
import ./rows { Stage }
import ./setting_out { is_true_once_checked, least_unbuilt, make_job_plan, make_plan }
import ./shift_promises {
  all_moves_are_allowed, is_allowed_shift, is_worthwhile, is_worthwhile_for_job, job_with_moves,
  keeps_the_design, keeps_the_job, moves_are_allowed, stay_in_line, unbuilt, unbuilt_in_job,
  with_moves,
}
import ./wall { Opening, Wall }

// Some shifts for each wall, the walls once they're made, and how the job would then come out.
data Trial { shifts: List<List<Shift>>, walls: List<JobWall>, trouble: Trouble }

fn Trial.as_drawn(job: Job, edit judge: Judge) -> Trial {
  claim identical(result.shifts, unmoved(job)) and identical(result.walls, job.walls)

  Trial { shifts: unmoved(job), walls: job.walls, trouble: judge.trouble(job) }
}

// What holds all through the search.
spec fn may_suggest(job: Job, trial: Trial, max_shift: Int) -> Bool {
  all_moves_are_allowed(job, trial.shifts, trial.walls, max_shift)
    and keeps_the_job(job, trial.walls)
}

spec fn are_allowed(job: Job, shifts: [List<Shift>], max_shift: Int) -> Bool {
  shifts.size == job.walls.size and every w in 0..shifts.size {
    drawn = job.walls[w].openings
    shifts[w].size == drawn.size
      and every i in 0..drawn.size { is_allowed_shift(drawn[i], shifts[w][i], max_shift) }
  }
}

// An opening, by the index of its wall and its own index there.
data Member { wall: Size, index: Size }

// Openings that all go the same distance from where they were drawn, on one axis.
data Move { members: List<Member>, axis: Axis }

pub fn suggest(wall: Wall, max_shift: Int) -> Suggestion {
  require max_shift >= 0
  proved require problem.makes_sense(wall)
  claim moves_are_allowed(wall.openings, result.shifts, result.openings, max_shift)
  claim keeps_the_design(wall, result.openings) and stay_in_line(wall.openings, result.openings)
  claim is_true_once_checked(with_moves(wall, result), result.plan)
  claim is_worthwhile(result, make_plan(wall))
  claim result.plan == make_plan(with_moves(wall, result))

  as_drawn = Suggestion {
    shifts: no_shifts(wall.openings),
    openings: wall.openings,
    plan: make_plan(wall),
  }

  best = find_shifts(Job.of(wall), max_shift) else return as_drawn
  openings = best.walls[0].openings
  found = Suggestion {
    shifts: best.shifts[0],
    openings,
    plan: make_plan(Wall { ..wall, openings }),
  }

  if trouble(found.plan) < trouble(as_drawn.plan) { found } else { as_drawn }
}

pub fn suggest_for_job(job: Job, max_shift: Int) -> JobSuggestion {
  require max_shift >= 0
  proved require job_problem.makes_sense(job)
  claim all_moves_are_allowed(job, result.shifts, result.walls, max_shift)
  claim keeps_the_job(job, result.walls)
  claim setting_out.is_true_of_job_once_checked(job_with_moves(job, result), result.plan)
  claim is_worthwhile_for_job(result, make_job_plan(job))
  claim result.plan == make_job_plan(job_with_moves(job, result))

  as_drawn = JobSuggestion { shifts: unmoved(job), walls: job.walls, plan: make_job_plan(job) }
  best = find_shifts(job, max_shift) else return as_drawn
  plan = make_job_plan(Job { ..job, walls: best.walls })
  if job_trouble(plan) >= job_trouble(as_drawn.plan) { return as_drawn }
  JobSuggestion { shifts: best.shifts, walls: best.walls, plan }
}

fn no_shifts(openings: [Opening]) -> List<Shift> {
  List.filled(openings.size, Shift { dx: 0, dy: 0 })
}

fn unmoved(job: Job) -> List<List<Shift>> { job.walls.map(own => no_shifts(own.openings)) }

// Returns none if every opening is best left where it is.
//
// It judges each stage of the rows in turn. Drafts are quick, so most of the search is on those.
// Finished rows come last, since the cuts that restore a bond could bar the way to a place where
// the wall keeps it without them.
fn find_shifts(job: Job, max_shift: Int) -> Trial? {
  proved require max_shift >= 0 and keeps_the_job(job, job.walls)
  claim if result is some(best) { may_suggest(job, best, max_shift) }

  moves = possible_moves(job)
  if moves.is_empty() or max_shift == 0 { return none }

  var judge = Judge.new(:draft)
  var best = Trial.as_drawn(job, edit judge)
  search(edit best, job, moves, max_shift, edit judge)
  for stage in [Stage.mended, Stage.finished] {
    // Whichever judge is asked, the search only ever holds shifts that it may suggest.
    invariant may_suggest(job, best, max_shift)

    var earlier = replace(edit judge, Judge.new(stage))
    redrawn = Job { ..copy job, walls: copy best.walls }
    if judge.agrees_with(edit earlier, job) and judge.agrees_with(edit earlier, redrawn) {
      continue
    }

    // The earlier judge may have misled the search, so it carries on with this one.
    best.trouble = judge.trouble(redrawn)
    as_drawn = Trial.as_drawn(job, edit judge)
    if rank(as_drawn) < rank(best) { best = as_drawn }
    search(edit best, job, moves, max_shift, edit judge)
  }

  if best.shifts == unmoved(job) { none } else { best }
}

fn search(edit best: Trial, job: Job, moves: [Move], max_shift: Int, edit judge: Judge) {
  proved require may_suggest(job, best, max_shift)
  claim may_suggest(job, best, max_shift)

  lifts = moves.filter(move => move.axis is :up)
  loop {
    before = rank(best)
    for move in moves { improve(edit best, job, move, max_shift, edit judge) }
    if rank(best) == before and lifts.size > 1 and best.trouble.0 > 0 {
      improve_in_pairs(edit best, job, lifts, max_shift, edit judge)
    }

    if rank(best) == before { return }
  }
}

// Returns a move for each group of openings on each axis, unless one of them can't go that way.
fn possible_moves(job: Job) -> List<Move> {
  var moves = List<Move>()
  for member in all_members(job) {
    for axis in [Axis.up, Axis.along] {
      if moves.any(move => move.axis == axis and move.members.has(member)) { continue }
      moves.push(Move { members: group_of(job, member, axis), axis })
    }
  }

  moves.filter(move => move.members.all(member => is_free(job, member, move.axis)))
}

fn all_members(job: Job) -> List<Member> {
  var members = List<Member>()
  for wall, own in job.walls {
    for index in 0..own.openings.size { members.push(Member { wall, index }) }
  }

  members
}

fn Member.opening(self, job: Job) -> Opening { job.walls[@wall].openings[@index] }

fn is_free(job: Job, member: Member, axis: Axis) -> Bool {
  opening = member.opening(job)
  not opening.is_fixed and match axis {
    :along => 0 < opening.x and opening.right() < job.walls[member.wall].length
    :up => 0 < opening.y and opening.head() < job.height
  }
}

// Returns the opening, and every one that it goes with, directly or through others.
fn group_of(job: Job, first: Member, axis: Axis) -> List<Member> {
  members = all_members(job)
  var group: List<Member> = [first], done = 0
  while done < group.size {
    member = group[done]
    for other in members {
      (a, b) = (member.opening(job), other.opening(job))
      is_tied = if member.wall == other.wall {
        go_together(a, b, axis)
      } else {
        axis is :up and is_level(a, b)
      }

      if is_tied { group.push_unique(other) }
    }

    done += 1
  }

  group
}

fn trouble(plan: Plan) -> Trouble {
  claim result.0 == unbuilt(plan) and result.1 == plan.quantities.cut_pieces

  (area_of(plan.misfits), plan.quantities.cut_pieces)
}

fn job_trouble(plan: JobPlan) -> Trouble {
  claim result.0 == unbuilt_in_job(plan) and result.1 == plan.quantities.cut_pieces

  (plan.walls.sum(own => area_of(own.misfits)), plan.quantities.cut_pieces)
}

// Of two that are as good, the one that moves less wins.
fn rank(trial: Trial) -> (Trouble, Int) {
  (trial.trouble, trial.shifts.sum(own => own.sum(shift => shift.dx.abs() + shift.dy.abs())))
}

// Tries other distances for one move, and keeps the best.
fn improve(edit best: Trial, job: Job, move: Move, max_shift: Int, edit judge: Judge) {
  proved require may_suggest(job, best, max_shift)
  claim may_suggest(job, best, max_shift)

  for distance in worth_trying(job, best.shifts, move, max_shift) {
    consider(edit best, job, after_move(job, best.shifts, move, distance), max_shift, edit judge)
  }
}

// Shrinking one opening's strips can take the rows that another needs, and then neither gains by
// moving alone. So this tries each move up or down together with the next.
fn improve_in_pairs(edit best: Trial, job: Job, lifts: [Move], max_shift: Int, edit judge: Judge) {
  proved require may_suggest(job, best, max_shift)
  claim may_suggest(job, best, max_shift)

  // Beyond a row's height, the strips are much the same again.
  reach = min(max_shift, job.brick.height + job.bed_joint.max)
  for index, lift in lifts {
    invariant may_suggest(job, best, max_shift)

    next = lifts[(index + 1) % lifts.size]
    for distance in worth_trying(job, best.shifts, lift, reach) {
      halfway = after_move(job, best.shifts, lift, distance)
      for next_distance in worth_trying(job, halfway, next, reach) {
        consider(
          edit best,
          job,
          after_move(job, halfway, next, next_distance),
          max_shift,
          edit judge,
        )
      }
    }
  }
}

// Keeps these shifts if they keep the design, and are better.
fn consider(
  edit best: Trial,
  job: Job,
  take shifts: List<List<Shift>>,
  max_shift: Int,
  edit judge: Judge,
) {
  proved require may_suggest(job, best, max_shift)
  proved require are_allowed(job, shifts, max_shift)
  claim may_suggest(job, best, max_shift)

  walls = shifted(job, shifts)
  if shifts == best.shifts or not can_all_stand(job, walls) { return }
  redrawn = Job { ..copy job, walls }
  if least_unbuilt(redrawn) > best.trouble.0 { return }
  trial = Trial { shifts, walls, trouble: judge.trouble(redrawn) }
  if rank(trial) < rank(best) { best = trial }
}

// Besides the shifts that change how the wall fits its bricks, the search tries each multiple of
// this, which can turn a sliver into a piece that may be laid.
const regular_step = 10

// A distance that a move could go, and the least that it would leave unbuilt.
data Place { distance: Int, unbuilt: Int }

// Returns the distances at which to try a move. Setting out a wall is too slow to try every
// millimeter. So for each way that it can fit, this gives the smallest shift, and the one whose
// strips and slivers are the smallest.
fn worth_trying(job: Job, now: [List<Shift>], move: Move, max_shift: Int) -> List<Int> {
  claim every distance in result { -max_shift <= distance <= max_shift }

  room = if move.axis is :along { job.walls[move.members[0].wall].length } else { job.height }
  var trial = copy job
  var distances = List<Int>(), best_by_fit = Map<List<Int>, Place>()
  for size in 0..=min(max_shift, room) {
    for distance in [-size, size] {
      trial.walls = shifted(job, after_move(job, now, move, distance))
      if distances.last() == distance or not can_all_stand(job, trial.walls) { continue }
      fit = fit_of(trial, move)
      is_regular_step = move.axis is :along and (size % regular_step == 0 or size == max_shift)
      if is_regular_step or not best_by_fit.has(fit) { distances.push(distance) }
      place = Place { distance, unbuilt: least_unbuilt(trial) }
      edit best = best_by_fit.get_or_insert(fit, place)
      if place.unbuilt < best.unbuilt { best = place }
    }
  }

  for _, best in best_by_fit { distances.push_unique(best.distance) }
  distances
}

// Sums up how the job suits its bricks on the move's axis, which is quick to find. Along a wall,
// that includes which edges, and which corner bricks, are too near a moved opening for a piece to
// stand between them.
fn fit_of(job: Job, move: Move) -> List<Int> {
  if move.axis is :up { return gauge.fit(job) }

  // Openings only go along together within one wall.
  index = move.members[0].wall
  corners = job.corners(index)
  var wall = job.wall(job.walls[index])
  if corners.left { wall.pattern = elevation.pattern_from(:stretcher) }
  (starts, ends) = (edges.run_starts(wall), edges.run_ends(wall))
  var fit = bond.fit(wall)
  for member in move.members {
    opening = member.opening(job)
    piers = starts.map(edge => opening.x - edge.at) + ends.map(edge => edge.at - opening.right())
    fit.append(piers.map(width => if 0 < width < wall.min_piece { 1 } else { 0 }))
    if corners.left { fit.push(count_slivers(wall, opening.x)) }
    if corners.right { fit.push(count_slivers(wall, wall.length - opening.right())) }
  }

  fit
}

// Counts how many of the two kinds of row have a sliver in a pier of this width at a corner.
fn count_slivers(wall: Wall, pier: Int) -> Int {
  [wall.brick.length, wall.brick.width].count(
    brick => 0 < pier - brick < wall.vertical_joint.min + wall.min_piece
  )
}

// Returns the shifts once the move is made. No move can take a fixed opening with it.
fn after_move(job: Job, shifts: [List<Shift>], move: Move, distance: Int) -> List<List<Shift>> {
  List.filled_by(shifts.size, wall => List.filled_by(shifts[wall].size, index => {
    member = Member { wall, index }
    takes_part = move.members.has(member) and not member.opening(job).is_fixed
    if takes_part {
      with_distance(shifts[wall][index], move.axis, distance)
    } else {
      shifts[wall][index]
    }
  }))
}

fn shifted(job: Job, shifts: [List<Shift>]) -> List<JobWall> {
  List.filled_by(shifts.size, wall => {
    drawn = job.walls[wall]
    openings =
      List.filled_by(shifts[wall].size, index => moved(drawn.openings[index], shifts[wall][index]))
    JobWall { length: drawn.length, openings }
  })
}

fn with_distance(shift: Shift, axis: Axis, distance: Int) -> Shift {
  match axis {
    :along => Shift { ..shift, dx: distance }
    :up => Shift { ..shift, dy: distance }
  }
}

fn moved(opening: Opening, shift: Shift) -> Opening {
  Opening { ..opening, x: opening.x + shift.dx, y: opening.y + shift.dy }
}
