// Looks for small moves of the openings that leave less unbuilt or save cuts.
//
// It moves one opening at a time, along or up, with all those that have to go with it. Then it sets
// the whole wall out again, and keeps the move if that's better. It stops when no move that it
// tries helps.

import ./bond
import ./edges
import ./gauge
import ./job { Job }
import ./plan { Plan, Shift, Suggestion, area_of }
import ./problem
import ./setting_out { is_true_once_checked, least_unbuilt, make_draft, make_plan }
import ./wall { Opening, Wall }

// Each opening is where it was drawn plus its shift, which is within the limit, and is nothing if
// it's fixed.
pub spec fn moves_are_allowed(drawn: [Opening], suggestion: Suggestion, max_shift: Int) -> Bool {
  suggestion.shifts.size == drawn.size
    and suggestion.openings.size == drawn.size
    and every i in 0..drawn.size {
      is_allowed_move(drawn[i], suggestion.shifts[i], suggestion.openings[i], max_shift)
    }
}

spec fn is_allowed_move(drawn: Opening, shift: Shift, moved: Opening, max_shift: Int) -> Bool {
  moved.x == drawn.x + shift.dx
    and moved.y == drawn.y + shift.dy
    and moved.width == drawn.width
    and moved.height == drawn.height
    and moved.is_fixed == drawn.is_fixed
    and is_allowed_shift(drawn, shift, max_shift)
}

spec fn are_allowed(drawn: [Opening], shifts: [Shift], max_shift: Int) -> Bool {
  shifts.size == drawn.size
    and every i in 0..drawn.size { is_allowed_shift(drawn[i], shifts[i], max_shift) }
}

spec fn is_allowed_shift(drawn: Opening, shift: Shift, max_shift: Int) -> Bool {
  -max_shift <= shift.dx <= max_shift
    and -max_shift <= shift.dy <= max_shift
    and (not drawn.is_fixed or (shift.dx == 0 and shift.dy == 0))
}

// The moved openings are inside the wall and clear of each other. Each touches just the edges of
// the wall, and the other openings, that it was drawn touching, and passes none of them.
pub spec fn keeps_the_design(wall: Wall, moved: [Opening]) -> Bool {
  drawn = wall.openings
  moved.size == drawn.size
    and problem.openings_fit(wall, moved)
    and (every i in 0..drawn.size { are_on_same_edges(wall, drawn[i], moved[i]) })
    and every j in 0..drawn.size {
      every i in 0..j {
        have_space(moved[i], moved[j]) == have_space(drawn[i], drawn[j])
          and keep_their_order(drawn[i], drawn[j], moved[i], moved[j])
          and keep_their_order(drawn[j], drawn[i], moved[j], moved[i])
      }
    }
}

spec fn are_on_same_edges(wall: Wall, a: Opening, b: Opening) -> Bool {
  (a.x == 0) == (b.x == 0)
    and (a.y == 0) == (b.y == 0)
    and (a.x + a.width == wall.length) == (b.x + b.width == wall.length)
    and (a.y + a.height == wall.height) == (b.y + b.height == wall.height)
}

spec fn have_space(a: Opening, b: Opening) -> Bool {
  a.x + a.width < b.x or b.x + b.width < a.x or a.y + a.height < b.y or b.y + b.height < a.y
}

// If a was drawn wholly to the left of b, or under it, it doesn't end up on the other side.
spec fn keep_their_order(a: Opening, b: Opening, moved_a: Opening, moved_b: Opening) -> Bool {
  (a.x + a.width > b.x or moved_a.x < moved_b.x + moved_b.width)
    and (a.y + a.height > b.y or moved_a.y < moved_b.y + moved_b.height)
}

// Sills, heads, jambs and center lines that were drawn in line still are, and openings that were
// drawn touching have moved as one. This is true of every pair, and so of any chain of them.
pub spec fn stay_in_line(drawn: [Opening], moved: [Opening]) -> Bool {
  moved.size == drawn.size and every j in 0..drawn.size {
    every i in 0..j { pair_stays_in_line(drawn[i], drawn[j], moved[i], moved[j]) }
  }
}

spec fn pair_stays_in_line(a: Opening, b: Opening, moved_a: Opening, moved_b: Opening) -> Bool {
  is_level = a.y == b.y or a.y + a.height == b.y + b.height
  is_plumb = a.x == b.x or a.x + a.width == b.x + b.width or 2 * a.x + a.width == 2 * b.x + b.width
  (if is_level or not have_space(a, b) { moved_a.y - a.y == moved_b.y - b.y })
    and (if is_plumb or not have_space(a, b) { moved_a.x - a.x == moved_b.x - b.x })
}

pub spec fn unbuilt(plan: Plan) -> Int { plan.misfits.sum(misfit => misfit.width * misfit.height) }

pub spec fn is_better(plan: Plan, other: Plan) -> Bool {
  unbuilt(plan) < unbuilt(other)
    or (unbuilt(plan) == unbuilt(other)
      and plan.quantities.cut_pieces < other.quantities.cut_pieces)
}

// It's either better than the plan as drawn, or is that plan with nothing moved.
pub spec fn is_worthwhile(suggestion: Suggestion, as_drawn: Plan) -> Bool {
  is_better(suggestion.plan, as_drawn)
    or (identical(suggestion.plan, as_drawn)
      and every shift in suggestion.shifts { shift.dx == 0 and shift.dy == 0 })
}

pub spec fn with_moves(wall: Wall, suggestion: Suggestion) -> Wall {
  Wall { ..wall, openings: suggestion.openings }
}

// What holds at every stage of the search.
spec fn may_suggest(wall: Wall, suggestion: Suggestion, max_shift: Int) -> Bool {
  problem.makes_sense(wall)
    and moves_are_allowed(wall.openings, suggestion, max_shift)
    and keeps_the_design(wall, suggestion.openings)
    and stay_in_line(wall.openings, suggestion.openings)
    and is_true_once_checked(with_moves(wall, suggestion), suggestion.plan)
}

type Axis = along | up

// Openings that all go the same distance from where they were drawn, on one axis.
data Move { indexes: List<Size>, axis: Axis }

pub fn suggest(wall: Wall, max_shift: Int) -> Suggestion {
  require max_shift >= 0
  proved require problem.makes_sense(wall)
  claim may_suggest(wall, result, max_shift)
  claim is_worthwhile(result, make_plan(wall))
  claim result.plan == make_plan(with_moves(wall, result))

  unmoved = List.filled(wall.openings.size, Shift { dx: 0, dy: 0 })
  as_drawn = Suggestion { shifts: unmoved, openings: wall.openings, plan: make_plan(wall) }

  // Drafts are quick, and for most walls they're the same as the plans.
  var best = Suggestion { ..copy as_drawn, plan: make_draft(wall) }
  is_sound = best.plan == as_drawn.plan
  search(edit best, wall, max_shift, make_draft)

  // Otherwise a flaw may have misled the search, so it carries on with the plans themselves.
  draft = replace(edit best.plan, make_plan(Wall { ..copy wall, openings: best.openings }))
  if not is_sound or best.plan != draft {
    if rank(as_drawn) < rank(best) { best = as_drawn }
    search(edit best, wall, max_shift, make_plan)
  }

  if trouble(best.plan) < trouble(as_drawn.plan) { best } else { as_drawn }
}

fn search(edit best: Suggestion, wall: Wall, max_shift: Int, plan_of: fn(Wall) -> Plan) {
  proved require may_suggest(wall, best, max_shift)
  claim may_suggest(wall, best, max_shift)
  claim if (old best).plan == plan_of(with_moves(wall, old best)) {
    best.plan == plan_of(with_moves(wall, best))
  }

  moves = possible_moves(wall)
  lifts = moves.filter(move => move.axis is :up)
  loop {
    before = rank(best)
    for move in moves { improve(edit best, wall, move, max_shift, plan_of) }
    if rank(best) == before and lifts.size > 1 and not best.plan.misfits.is_empty() {
      improve_in_pairs(edit best, wall, lifts, max_shift, plan_of)
    }

    if rank(best) == before { return }
  }
}

// Returns a move for each group of openings on each axis, unless one of them can't go that way.
fn possible_moves(wall: Wall) -> List<Move> {
  var moves = List<Move>()
  for index in 0..wall.openings.size {
    for axis in [Axis.up, Axis.along] {
      if moves.any(move => move.axis == axis and move.indexes.has(index)) { continue }
      moves.push(Move { indexes: group_of(wall, index, axis), axis })
    }
  }

  moves.filter(move => move.indexes.all(index => is_free(wall, wall.openings[index], move.axis)))
}

fn is_free(wall: Wall, opening: Opening, axis: Axis) -> Bool {
  not opening.is_fixed and match axis {
    :along => 0 < opening.x and opening.right() < wall.length
    :up => 0 < opening.y and opening.head() < wall.height
  }
}

// Returns the opening, and every one that it goes with, directly or through others.
fn group_of(wall: Wall, first: Size, axis: Axis) -> List<Size> {
  var group: List<Size> = [first], done = 0
  while done < group.size {
    member = wall.openings[group[done]]
    for index, other in wall.openings {
      if go_together(member, other, axis) { group.push_unique(index) }
    }

    done += 1
  }

  group
}

// Returns whether two openings, as they're drawn, have to move the same distance on this axis.
fn go_together(a: Opening, b: Opening, axis: Axis) -> Bool {
  touch(a, b) or match axis {
    :along => a.x == b.x or a.right() == b.right() or a.x + a.right() == b.x + b.right()
    :up => a.y == b.y or a.head() == b.head()
  }
}

fn trouble(plan: Plan) -> (Int, Int) { (area_of(plan.misfits), plan.quantities.cut_pieces) }

// Of two that are as good, the one that moves less wins.
fn rank(suggestion: Suggestion) -> ((Int, Int), Int) {
  (trouble(suggestion.plan), suggestion.shifts.sum(shift => shift.dx.abs() + shift.dy.abs()))
}

// Tries other distances for one move, and keeps the best.
fn improve(
  edit best: Suggestion,
  wall: Wall,
  move: Move,
  max_shift: Int,
  plan_of: fn(Wall) -> Plan,
) {
  proved require may_suggest(wall, best, max_shift)
  claim may_suggest(wall, best, max_shift)
  claim if (old best).plan == plan_of(with_moves(wall, old best)) {
    best.plan == plan_of(with_moves(wall, best))
  }

  for distance in worth_trying(wall, best.shifts, move, max_shift) {
    consider(edit best, wall, after_move(wall, best.shifts, move, distance), max_shift, plan_of)
  }
}

// Shrinking one opening's strips can take the rows that another needs, and then neither gains by
// moving alone. So this tries each move up or down together with the next.
fn improve_in_pairs(
  edit best: Suggestion,
  wall: Wall,
  lifts: [Move],
  max_shift: Int,
  plan_of: fn(Wall) -> Plan,
) {
  proved require may_suggest(wall, best, max_shift)
  claim may_suggest(wall, best, max_shift)
  claim if (old best).plan == plan_of(with_moves(wall, old best)) {
    best.plan == plan_of(with_moves(wall, best))
  }

  // Beyond a row's height, the strips are much the same again.
  reach = min(max_shift, wall.brick.height + wall.bed_joint.max)
  for index, lift in lifts {
    invariant may_suggest(wall, best, max_shift)

    next = lifts[(index + 1) % lifts.size]
    for distance in worth_trying(wall, best.shifts, lift, reach) {
      halfway = after_move(wall, best.shifts, lift, distance)
      for next_distance in worth_trying(wall, halfway, next, reach) {
        consider(
          edit best,
          wall,
          after_move(wall, halfway, next, next_distance),
          max_shift,
          plan_of,
        )
      }
    }
  }
}

// Keeps these shifts if they keep the design, and are better.
fn consider(
  edit best: Suggestion,
  wall: Wall,
  take shifts: List<Shift>,
  max_shift: Int,
  plan_of: fn(Wall) -> Plan,
) {
  proved require may_suggest(wall, best, max_shift)
  proved require are_allowed(wall.openings, shifts, max_shift)
  claim may_suggest(wall, best, max_shift)
  claim if (old best).plan == plan_of(with_moves(wall, old best)) {
    best.plan == plan_of(with_moves(wall, best))
  }

  openings = shifted(wall, shifts)
  if shifts == best.shifts or not can_stand(wall, openings) { return }
  redrawn = Wall { ..copy wall, openings }
  if least_unbuilt(Job.of(redrawn)) > area_of(best.plan.misfits) { return }
  trial = Suggestion { shifts, openings, plan: plan_of(redrawn) }
  if rank(trial) < rank(best) { best = trial }
}

// Besides the shifts that change how the wall fits its bricks, the search tries each multiple of
// this, which can turn a sliver into a piece that may be laid.
const plain_step = 10

// A distance that a move could go, and the least that it would leave unbuilt.
data Place { distance: Int, unbuilt: Int }

// Returns the distances at which to try a move. Setting out a wall is too slow to try every
// millimeter. So for each way that it can fit, this gives the smallest shift, and the one whose
// strips and slivers are the smallest.
fn worth_trying(wall: Wall, now: [Shift], move: Move, max_shift: Int) -> List<Int> {
  proved require now.size == wall.openings.size
  claim every distance in result { -max_shift <= distance <= max_shift }

  var trial = copy wall
  var distances = List<Int>(), best_by_fit = Map<List<Int>, Place>()
  for size in 0..=min(max_shift, if move.axis is :along { wall.length } else { wall.height }) {
    for distance in [-size, size] {
      trial.openings = shifted(wall, after_move(wall, now, move, distance))
      if distances.last() == distance or not can_stand(wall, trial.openings) { continue }
      fit = fit_of(trial, move)
      is_plain_step = move.axis is :along and (size % plain_step == 0 or size == max_shift)
      if is_plain_step or not best_by_fit.has(fit) { distances.push(distance) }
      place = Place { distance, unbuilt: least_unbuilt(Job.of(trial)) }
      edit best = best_by_fit.get_or_insert(fit, place)
      if place.unbuilt < best.unbuilt { best = place }
    }
  }

  for _, best in best_by_fit { distances.push_unique(best.distance) }
  distances
}

// Sums up how the wall suits its bricks on the move's axis, which is quick to find. Along the wall,
// that includes which edges are too near a moved opening for a piece to stand between them.
fn fit_of(wall: Wall, move: Move) -> List<Int> {
  if move.axis is :up { return gauge.fit(Job.of(wall)) }
  (starts, ends) = (edges.run_starts(wall), edges.run_ends(wall))
  piers = move.indexes.flat_map(index => {
    opening = wall.openings[index]
    starts.map(edge => opening.x - edge.at) + ends.map(edge => edge.at - opening.right())
  })

  bond.fit(wall) + piers.map(width => if 0 < width < wall.min_piece { 1 } else { 0 })
}

// Returns the shifts once the move is made. No move can take a fixed opening with it.
fn after_move(wall: Wall, shifts: [Shift], move: Move, distance: Int) -> List<Shift> {
  List.filled_by(shifts.size, index => {
    takes_part = move.indexes.has(index) and not wall.openings[index].is_fixed
    if takes_part { with_distance(shifts[index], move.axis, distance) } else { shifts[index] }
  })
}

fn shifted(wall: Wall, shifts: [Shift]) -> List<Opening> {
  List.filled_by(shifts.size, index => moved(wall.openings[index], shifts[index]))
}

fn with_distance(shift: Shift, axis: Axis, distance: Int) -> Shift {
  match axis {
    :along => Shift { ..shift, dx: distance }
    :up => Shift { ..shift, dy: distance }
  }
}

fn moved(opening: Opening, shift: Shift) -> Opening {
  Opening { ..opening, x: opening.x + shift.dx, y: opening.y + shift.dy }
}

// A move mustn't change the design. So a door stays on the ground, no pier opens up or closes, and
// no opening jumps over another or leaves its line.
fn can_stand(wall: Wall, openings: [Opening]) -> Bool {
  proved require openings.size == wall.openings.size
  claim if result {
    keeps_the_design(wall, openings) and stay_in_line(wall.openings, openings)
  }

  drawn = wall.openings
  every j in 0..drawn.size {
    problem.is_inside(openings[j], wall)
      and edges_touched(wall, openings[j]) == edges_touched(wall, drawn[j])
      and every i in 0..j {
        not openings[i].overlaps(openings[j])
          and touch(openings[i], openings[j]) == touch(drawn[i], drawn[j])
          and not have_passed(drawn[i], drawn[j], openings[i], openings[j])
          and not have_parted(drawn[i], drawn[j], openings[i], openings[j])
      }
  }
}

fn edges_touched(wall: Wall, opening: Opening) -> [Bool; 4] {
  [opening.x == 0, opening.y == 0, opening.right() == wall.length, opening.head() == wall.height]
}

fn touch(a: Opening, b: Opening) -> Bool {
  a.x <= b.right() and b.x <= a.right() and a.y <= b.head() and b.y <= a.head()
}

// Returns whether two openings have changed sides since they were drawn, along the wall or up it.
fn have_passed(a: Opening, b: Opening, moved_a: Opening, moved_b: Opening) -> Bool {
  (a.right() <= b.x and moved_b.right() <= moved_a.x)
    or (b.right() <= a.x and moved_a.right() <= moved_b.x)
    or (a.head() <= b.y and moved_b.head() <= moved_a.y)
    or (b.head() <= a.y and moved_a.head() <= moved_b.y)
}

// Returns whether two openings that go together have moved by different distances.
fn have_parted(a: Opening, b: Opening, moved_a: Opening, moved_b: Opening) -> Bool {
  (moved_a.x - a.x != moved_b.x - b.x and go_together(a, b, :along))
    or (moved_a.y - a.y != moved_b.y - b.y and go_together(a, b, :up))
}
