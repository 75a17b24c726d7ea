// Within README.md's limits, no row has a gap: in a wall of one storey or two, and in a job of one.

import ../brickwall { set_out, set_out_job, suggest_shifts }
import ../src/job { Job }
import ../src/plan { Misfit }
import ../src/samples {
  Easing, House, fixed, flemish_bond, job_of_houses, plain_job, stretcher_bond, two_storeys,
  wall_with_avoidable_gap, with_rules,
}
import ../src/wall { Opening, Wall }
import ./checks { count_parts, expect_whole_rows }

fn gaps(wall: Wall) -> List<Misfit> {
  set_out(wall).misfits.filter(misfit => misfit.kind is :sliver | :no_bond)
}

fn has_gap(job: Job) -> Bool {
  set_out_job(job).walls.any(own => count_parts(own, :gap) > 0)
}

test "there's no hole in the brickwork over a window" {
  wall = stretcher_bond(1800, 2400, [fixed(500, 1050, 630, 1050)])
  expect_whole_rows(with_rules(wall, 100, 56), 32)
}

test "there's no sliver at the wall's end, where the first pier starts" {
  windows = [
    fixed(673, 1200, 915, 900),
    fixed(2311, 1050, 1200, 1050),
    fixed(4307, 900, 1770, 1200),
  ]

  expect_whole_rows(with_rules(stretcher_bond(7209, 2400, windows), 100, 56), 32)
}

test "there's no hole over a door, with a third of a brick's lap" {
  expect_whole_rows(with_rules(stretcher_bond(2710, 2400, [fixed(1040, 0, 910, 2100)]), 65, 75), 32)
}

test "a wall that can't be bonded still has its misfits" {
  made = set_out(with_rules(stretcher_bond(250, 300), 100, 56))
  expect made.rows.size == 4 and made.misfits.size == 2
}

test "outside the promised limits, a single wall may have a gap that's avoidable" {
  made = set_out(wall_with_avoidable_gap())
  expect made.rows.size == 7 and made.quantities.cut_pieces == 24 and made.quantities.bricks == 46
  expect made.misfits.has(Misfit { kind: :no_bond, x: 340, y: 231, width: 319, height: 75 })
}

test "a window that may not move gets the plan as drawn, with no hole" {
  window = Opening { x: 500, y: 1050, width: 630, height: 1050, is_fixed: false }
  wall = with_rules(stretcher_bond(1800, 2400, [window]), 100, 56)
  suggestion = suggest_shifts(wall, 0)
  expect suggestion.plan.misfits == []
  expect suggestion.openings == [window]
  expect suggestion.plan
    == set_out(with_rules(stretcher_bond(1800, 2400, [fixed(500, 1050, 630, 1050)]), 100, 56))
}

type Pier = Int where 65 <= it <= 1200
type Width = Int where 400 <= it <= 1500

test "with ordinary rules, a door and a window fit wherever they stand" (
  left: Pier,
  door: Width,
  middle: Pier,
  window: Width,
  right: Pier,
) {
  openings = [fixed(left, 0, door, 450), fixed(left + door + middle, 225, window, 225)]
  length = left + door + middle + window + right
  for wall in [stretcher_bond(length, 600, openings), flemish_bond(length, 600, openings)] {
    expect set_out(wall).misfits == []
  }
}

test "stretcher bond has no gap if its piers and openings are 450 mm or more" (
  house: House,
  piece_easing: Easing,
  offset_easing: Easing,
) {
  set_time_limit(120s)
  wall = house.wall(stretcher_bond)
  for (min_piece, min_offset) in [(102, 56), (65, 75)] {
    expect gaps(with_rules(wall, min_piece, min_offset)) == []
    expect gaps(with_rules(wall, min_piece - piece_easing, min_offset - offset_easing)) == []
  }
}

test "there's no gap between two storeys whose windows are out of line" {
  openings = [
    fixed(701, 1200, 746, 900),
    fixed(1939, 1050, 1736, 1050),
    fixed(832, 3600, 927, 1050),
    fixed(2298, 3600, 1048, 1050),
  ]

  expect_whole_rows(with_rules(stretcher_bond(4872, 4950, openings), 100, 56), 66)
}

test "there's no gap between two storeys with a third of a brick's lap" {
  openings = [
    fixed(1500, 0, 566, 2100),
    fixed(3065, 1200, 1868, 900),
    fixed(616, 3600, 1607, 1050),
    fixed(3375, 3600, 667, 1050),
  ]

  expect_whole_rows(with_rules(stretcher_bond(6336, 4950, openings), 65, 75), 66)
}

test "two storeys of stretcher bond have no gap, if each is within the limits by itself" (
  lower: House,
  upper: House,
  piece_easing: Easing,
  offset_easing: Easing,
) {
  set_time_limit(120s)
  wall = two_storeys(lower, upper)
  for (min_piece, min_offset) in [(102, 56), (65, 75)] {
    expect gaps(with_rules(wall, min_piece, min_offset)) == []
    expect gaps(with_rules(wall, min_piece - piece_easing, min_offset - offset_easing)) == []
  }
}

test "plain walls have no gap at a third of a brick's lap, even if only one start suits them" {
  lengths: List<Int> = each([1587, 764], [1695, 1700, 1695, 1700], [920, 1020, 920, 1020])
  expect not has_gap(Job { ..plain_job(lengths), min_offset: 75 })
}

type WallCount = Int where 2 <= it <= 4

test "a job of one storey has no gap, if its piers at corners are 665 mm or more" (
  houses: [House; 4],
  count: WallCount,
  is_wide_lap: Bool,
) {
  set_time_limit(120s)
  (min_piece, min_offset) = if is_wide_lap { (65, 75) } else { (102, 56) }
  expect not has_gap(Job { ..job_of_houses(houses[..count]), min_piece, min_offset })
}
