import ./design { can_stand }
import ./rows
import ./samples { Digit, Toy, english_bond, fixed, flemish_bond, movable, stretcher_bond }

fn moves(wall: Wall, max_shift: Int) -> List<(Int, Int)> {
  suggest(wall, max_shift).shifts.map(shift => (shift.dx, shift.dy))
}

test "an opening that already suits the bricks stays where it is" {
  expect moves(stretcher_bond(2690, 900, [movable(890, 225, 910, 450)]), 100) == [(0, 0)]
}

test "a window moves just far enough for the joints to take up the rest" {
  wall = stretcher_bond(2690, 900, [movable(920, 225, 910, 450)])
  expect moves(wall, 50) == [(-24, 0)]
  expect suggest(wall, 50).plan.quantities.cut_pieces < make_plan(wall).quantities.cut_pieces
  expect moves(wall, 0) == [(0, 0)]
}

test "a window moves down onto a row" {
  wall = stretcher_bond(2690, 900, [movable(890, 250, 910, 450)])
  expect make_plan(wall).misfits.size == 2
  expect moves(wall, 30) == [(0, -19)]
  expect suggest(wall, 30).plan.misfits.is_empty()
}

test "a window moves down into line with a door's head" {
  wall = stretcher_bond(4040, 2400, [fixed(665, 0, 910, 2100), movable(2240, 1060, 1135, 1050)])
  expect moves(wall, 50) == [(0, 0), (0, -10)]
  expect suggest(wall, 50).plan.misfits == []
}

test "a window moves along into line with the one under it" {
  wall = english_bond(2297, 1500, [fixed(701, 225, 1041, 450), movable(719, 900, 1041, 450)])
  expect suggest(wall, 50).plan.quantities.cut_pieces <= 50
}

test "a window moves to the one place where both its piers can be built" {
  wall = flemish_bond(634, 2400, [movable(90, 1350, 504, 750)])
  expect moves(wall, 50) == [(-25, 0)]
  expect suggest(wall, 50).plan.misfits == []
}

test "windows that are level move down together" {
  windows = [movable(2240, 1060, 1810, 1050), movable(4715, 1060, 1810, 1050)]
  wall = stretcher_bond(7190, 2400, [fixed(665, 0, 910, 2100)] + copy windows)
  expect moves(wall, 50) == [(0, 0), (0, -10), (0, -10)]
  expect suggest(wall, 50).plan.misfits == []
}

test "shrinking one window's strips doesn't stop two windows from having none" {
  wall = stretcher_bond(5506, 2386, [movable(554, 958, 1575, 988), movable(3026, 862, 1544, 1142)])
  expect suggest(wall, 50).plan.misfits == []
}

test "windows that touch move along together" {
  panes = [movable(920, 225, 300, 450), movable(1220, 225, 310, 450), movable(1530, 225, 300, 450)]
  expect moves(stretcher_bond(2690, 900, panes), 50) == List.filled(3, (-24, 0))
}

test "a whole chain of openings is held by one that's fixed, or that would leave the ground" {
  // The first window's head is level with the door's, and its sill with the second window's.
  windows = [movable(1790, 235, 460, 450), movable(2690, 235, 460, 375)]
  expect moves(stretcher_bond(3590, 900, windows), 50).all(((_, dy)) => dy != 0)
  holder = each(movable(440, 0, 910, 685), fixed(440, 225, 910, 460))
  expect moves(stretcher_bond(3590, 900, windows + [holder]), 50).all(((_, dy)) => dy == 0)
}

test "openings that meet at a corner get the same shift" {
  wall = stretcher_bond(2690, 900, [movable(920, 250, 450, 225), movable(1370, 475, 460, 225)])
  [first, second] = moves(wall, 50) else panic("a shift is missing")
  expect first == second and first.0 != 0 and first.1 != 0
}

test "windows with one center line move along together, and half a millimeter off isn't plumb" {
  lower = movable(920, 150, 910, 225)
  centered = stretcher_bond(2690, 900, [lower, movable(1145, 525, 460, 225)])
  [first, second] = moves(centered, 50) else panic("a shift is missing")
  expect first == second and first.0 != 0
  off_center = Job.of(stretcher_bond(2690, 900, [lower, movable(1145, 525, 461, 225)]))
  expect group_of(off_center, Member { wall: 0, index: 0 }, :along)
    == [Member { wall: 0, index: 0 }]
}

test "of two suggestions that are as good, the one that moves less on either axis wins" {
  still = Trial { shifts: [[Shift { dx: 0, dy: 0 }]], walls: [], trouble: (0, 12) }
  (dx, dy) = each((1, 0), (-1, 0), (0, 1), (0, -1))
  expect rank(still) < rank(Trial { ..still, shifts: [[Shift { dx, dy }]] })
}

test "a narrow pier is widened if its opening can move, and reported if it's fixed" {
  expect suggest(stretcher_bond(2000, 300, [movable(40, 0, 900, 300)]), 25).plan.misfits.is_empty()
  stuck = suggest(stretcher_bond(2000, 300, [fixed(40, 0, 900, 300)]), 25)
  expect stuck.openings == [fixed(40, 0, 900, 300)]
  expect stuck.plan.misfits.map(misfit => (misfit.kind, misfit.width))
    == List.filled(4, (:sliver, 40))
}

test "a narrow pier isn't got rid of by closing it" {
  expect suggest(stretcher_bond(2000, 300, [movable(5, 0, 900, 300)]), 10).plan.misfits.size == 4
  wall = stretcher_bond(2700, 300, [fixed(440, 0, 900, 300), movable(1345, 0, 900, 300)])
  expect suggest(wall, 10).plan.misfits.size == 4
}

test "a pier that can't be widened enough is narrowed, since that leaves less unbuilt" {
  expect moves(stretcher_bond(2000, 300, [movable(40, 0, 900, 300)]), 13) == [(-13, 0)]
}

test "a door stays on the ground, even if its head is between rows" {
  expect moves(stretcher_bond(2690, 900, [movable(890, 0, 910, 430)]), 30) == [(0, 0)]
}

test "a sound wall's suggestion isn't led astray by the plans of other places" {
  wall = english_bond(3302, 2400, [movable(482, 1050, 955, 1050), movable(1927, 0, 647, 2025)])
  expect suggest(wall, 30).plan.quantities.cut_pieces <= 153
}

test "a wall whose draft is flawed gets a suggestion with its real plan" {
  wall = each(
    Wall {
      ..stretcher_bond(1800, 2400, [movable(500, 1050, 630, 1050)]),
      min_piece: 100,
      min_offset: 56,
    },
    Wall { ..english_bond(4400, 2400, [movable(3100, 0, 900, 2100)]), min_offset: 46 },
  )

  expect rows.lay_rows(elevation.Elevation.alone(wall), :draft) != make_plan(wall).rows
  suggestion = suggest(wall, 10)
  expect suggestion.plan == make_plan(Wall { ..wall, openings: suggestion.openings })
  expect suggestion.plan.misfits == []
}

test "a suggestion is a wall that makes sense, with that wall's plan" (toy: Toy, max_shift: Digit) {
  wall = toy.wall()
  suggestion = suggest(wall, max_shift)
  shifted = Wall { ..wall, openings: suggestion.openings }
  problem.check(shifted)
  expect suggestion.plan == make_plan(shifted)
  for index, opening in wall.openings {
    if opening.is_fixed { expect suggestion.openings[index] == opening }
    if opening.y == 0 { expect suggestion.openings[index].y == 0 }
  }
}

test "openings that share a jamb don't part, and one at the wall's end stays there" {
  wall = stretcher_bond(2690, 900, [fixed(440, 0, 480, 675), movable(920, 225, 910, 450)])
  expect moves(wall, 50) == [(0, 0), (0, 0)]
  expect moves(stretcher_bond(2690, 900, [movable(1750, 225, 940, 450)]), 80) == [(0, 0)]
}

test "a window doesn't change places with a door, however far it may move" {
  wall = stretcher_bond(2690, 900, [fixed(665, 0, 910, 675), movable(105, 225, 460, 450)])
  expect suggest(wall, 3000).openings[1].right() < 665
}

test "a window doesn't change places with an opening that's over it" {
  wall = stretcher_bond(1340, 900, [fixed(440, 225, 460, 150), movable(440, 20, 460, 150)])
  expect suggest(wall, 900).openings[1].head() < 225
}

type Narrow = Int where 1 <= it <= 130
type Drift = Int where -30 <= it <= 30

fn area_left(plan: Plan) -> Int { plan.misfits.sum(misfit => misfit.width * misfit.height) }

// Returns the plan with the second opening at each place within 30 mm, on one axis.
fn plans_nearby(wall: Wall, shift: Shift, axis: Axis) -> List<Plan> {
  places = List.filled_by(61, i => moved(wall.openings[1], with_distance(shift, axis, i - 30)))
  places
    .filter(place => can_stand(wall, [wall.openings[0], place]))
    .map(place => make_plan(Wall { ..wall, openings: [wall.openings[0], place] }))
}

test "no further move of a window, by any millimeter along or up, would leave less unbuilt" (
  left_pier: Narrow,
  right_pier: Narrow,
  door_head: Drift,
  sill: Drift,
  head: Drift,
  top: Drift,
) {
  set_time_limit(120s)
  door = fixed(0, 0, 460, 450 + door_head)
  window = movable(460 + left_pier, 225 + sill, 685, 225 + head - sill)
  wall = stretcher_bond(window.right() + right_pier, 675 + top, [door, window])
  suggestion = suggest(wall, 30)
  for axis in Axis.all {
    for other in plans_nearby(wall, suggestion.shifts[1], axis) {
      expect area_left(suggestion.plan) <= area_left(other)
    }
  }
}

type Windows = Int where 2 <= it <= 3

test "no other height for a line of level windows would leave less unbuilt" (
  count: Windows,
  sill: Drift,
  head: Drift,
  top: Drift,
) {
  set_time_limit(120s)
  at_height = List.filled_by(61, i => {
    windows = List.filled_by(count, k => movable(675 + 675 * k, 195 + sill + i, 460, 225 + head))
    stretcher_bond(675 * count + 675, 675 + top, [fixed(0, 0, 460, 450)] + windows)
  })

  // The door holds them where they are, if their heads are drawn level with its own.
  allowed = if sill + head == 0 { at_height[30..31] } else { at_height[..] }
  least = area_left(suggest(at_height[30], 30).plan)
  for other in allowed { expect least <= area_left(make_plan(other)) }
}
