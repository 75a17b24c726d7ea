import ./samples { english_bond, fixed, job_of, plain_job, side }
import ./wall { Brick, Course, max_length }

fn refusal(job: Job) -> Text {
  check(job) catch why { return "{why}" }
  "accepted"
}

fn two_walls() -> Job { plain_job([3000, 3000]) }

test "a job has two, three or four walls" {
  count = each(0..=5)
  expect refusal(plain_job(List.filled(count, 3000)))
    == if 2 <= count <= 4 { "accepted" } else { "a job needs two, three or four walls" }
}

test "opposite walls are the same length, but only if there are four" {
  expect refusal(plain_job([3000, 4000, 3000, 4001]))
    == "wall 2: it must be as long as wall 4, which is opposite"

  expect refusal(plain_job([3001, 4000, 3000, 4000]))
    == "wall 1: it must be as long as wall 3, which is opposite"

  check(plain_job([3001, 4000, 3000]))
}

test "a job is in stretcher bond, with any indents that lap by half a brick" {
  english = Job { ..two_walls(), pattern: english_bond(1, 1).pattern, min_offset: 40 }
  expect refusal(english) == "a job's pattern must be stretcher bond"
  (indents, is_accepted) = each(([6, 0], true), ([3, 9], true), ([0, 4], false))
  pattern = indents.map(indent => Course { faces: [:stretcher], indent })
  expect (refusal(Job { ..two_walls(), pattern }) == "accepted") == is_accepted
}

test "a corner brick has to lap the end under it by the offset" {
  check(Job { ..two_walls(), brick: Brick { length: 215, width: 149, height: 65 } })
  (width, min_offset) = each((150, 56), (206, 0))
  wide = Job { ..two_walls(), brick: Brick { length: 215, width, height: 65 }, min_offset }
  expect check(wide) fails JobProblem { wall_number: 0, reason: :corner_breaks_offset }
}

test "a wall is two bricks long for each of its corners" {
  why = "wall 2: it must be at least two bricks long for each of its corners"
  expect refusal(plain_job([3000, 859, 3000])) == why
  expect refusal(plain_job([3000, 429])) == why
  expect check(plain_job([859, 860, 859, 860])) fails JobProblem { wall_number: 1, .. }
  check(plain_job([430, 860, 430]))
  check(plain_job([3000, 430]))
}

test "an opening is a brick's length from a corner, and may be at an outer end" {
  expect refusal(job_of([side(3000), side(3000, [fixed(214, 1050, 900, 1050)])]))
    == "wall 2: opening 1 is nearer to a corner than a brick's length"

  doors = [fixed(0, 0, 900, 2100), fixed(1886, 0, 900, 2100)]
  expect check(job_of([side(3000, doors), side(3000)])) fails JobProblem {
    wall_number: 1,
    reason: :opening_near_corner(1),
  }

  check(job_of([side(3001, doors), side(3000, [fixed(215, 1050, 2785, 1050)])]))
  expect check(job_of([side(3001, doors), side(3000), side(3001), side(3000)])) fails JobProblem {
    wall_number: 1,
    reason: :opening_near_corner(0),
  }
}

test "what's wrong with one wall names it, and what they all share names none" {
  expect refusal(job_of([side(3000), side(3000, [fixed(Int.max_value(), 0, 900, 2100)])]))
    == "wall 2: opening 1 is empty, or isn't inside the wall"

  length = each(Int.min_value(), 0, max_length + 1, Int.max_value())
  expect check(plain_job([3000, 3000, length])) fails JobProblem {
    wall_number: 3,
    reason: :as_for_one_wall(:bad_wall_size),
  }

  expect check(Job { ..two_walls(), height: length }) fails JobProblem {
    wall_number: 0,
    reason: :as_for_one_wall(:bad_wall_size),
  }

  expect refusal(Job { ..two_walls(), pattern: [] }) == "the pattern has no courses"
}
