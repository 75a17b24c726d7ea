// Refuses a job whose description makes no sense, before any work is done on it.

import ./job { Job }
import ./problem { Problem }
import ./rules
import ./wall { Opening }

pub type JobReason =
  | bad_wall_count
  | not_stretcher_bond
  | corner_breaks_offset
  | unequal_to_opposite
  | short_wall
  // This has an index into the wall's openings.
  | opening_near_corner(Size)
  // A wall by itself would be refused for this too.
  | as_for_one_wall(Problem)

// Why a job was refused.
pub data JobProblem {
  // The wall at fault, counting from 1. It's 0 if the fault is in something that they all share.
  wall_number: Size = 0,
  reason: JobReason,
}

JobProblem is Shown {
  fn text(self) -> Text {
    why = match @reason {
      :bad_wall_count => "a job needs two, three or four walls"
      :not_stretcher_bond => "a job's pattern must be stretcher bond"
      :corner_breaks_offset =>
        "a brick's length, less its width and an ideal joint, must be at least the offset"
      :unequal_to_opposite => "it must be as long as wall {@wall_number + 2}, which is opposite"
      :short_wall => "it must be at least two bricks long for each of its corners"
      :opening_near_corner(index) =>
        "opening {index + 1} is nearer to a corner than a brick's length"
      :as_for_one_wall(refusal) => "{refusal}"
    }

    if @wall_number == 0 { why } else { "wall {@wall_number}: {why}" }
  }
}

pub spec fn makes_sense(job: Job) -> Bool {
  2 <= job.walls.size <= 4
    and (job.walls.size < 4
      or (job.walls[0].length == job.walls[2].length
        and job.walls[1].length == job.walls[3].length))
    and is_stretcher_bond(job)
    and job.brick.length - job.brick.width - job.vertical_joint.ideal >= job.min_offset
    and every i in 0..job.walls.size { wall_makes_sense(job, i) }
}

spec fn is_stretcher_bond(job: Job) -> Bool {
  not rules.is_one_brick_thick(job.shared()) and every i in 0..job.pattern.size {
    lap = job.pattern[i].indent - job.pattern[(i + 1) % job.pattern.size].indent
    lap == 6 or lap == -6
  }
}

spec fn wall_makes_sense(job: Job, index: Int) -> Bool {
  0 <= index < job.walls.size
    and problem.makes_sense(job.wall(job.walls[index]))
    and job.walls[index].length >= job.brick.length * fewest_bricks(job, index)
    and every opening in job.walls[index].openings { is_clear_of_corners(job, index, opening) }
}

spec fn fewest_bricks(job: Job, index: Int) -> Int {
  if job.walls.size == 4 or 0 < index < job.walls.size - 1 { 4 } else { 2 }
}

pub spec fn is_clear_of_corners(job: Job, index: Int, opening: Opening) -> Bool {
  0 <= index < job.walls.size
    and (if job.walls.size == 4 or index > 0 { opening.x >= job.brick.length })
    and if job.walls.size == 4 or index < job.walls.size - 1 {
      job.walls[index].length - (opening.x + opening.width) >= job.brick.length
    }
}

pub fn check(job: Job) fails JobProblem {
  claim succeeds == makes_sense(job)

  if not 2 <= job.walls.size <= 4 { fail JobProblem { reason: :bad_wall_count } }
  problem.check(job.shared()) catch refusal {
    fail JobProblem { reason: :as_for_one_wall(refusal) }
  }

  if not job.shared().is_stretcher_bond() { fail JobProblem { reason: :not_stretcher_bond } }
  if job.brick.length - job.brick.width - job.vertical_joint.ideal < job.min_offset {
    fail JobProblem { reason: :corner_breaks_offset }
  }

  for index in 0..job.walls.size {
    check_wall(job, index) catch reason { fail JobProblem { wall_number: index + 1, reason } }
  }

  if job.walls.size < 4 { return }
  for index in 0..2 {
    if job.walls[index].length != job.walls[index + 2].length {
      fail JobProblem { wall_number: index + 1, reason: :unequal_to_opposite }
    }
  }
}

fn check_wall(job: Job, index: Size) fails JobReason {
  proved require 2 <= job.walls.size and index < job.walls.size
  claim succeeds == wall_makes_sense(job, index)

  (wall, corners) = (job.wall(job.walls[index]), job.corners(index))
  problem.check(wall) catch refusal { fail :as_for_one_wall(refusal) }
  count = if corners.left and corners.right { 2 } else { 1 }
  if wall.length < 2 * wall.brick.length * count { fail :short_wall }
  if wall.openings.find_where(opening => is_near_corner(job, index, opening)) is some(near) {
    fail :opening_near_corner(near)
  }
}

// Returns whether an opening in this wall would cut into a corner brick.
pub fn is_near_corner(job: Job, index: Size, opening: Opening) -> Bool {
  corners = job.corners(index)
  (corners.left and opening.x < job.brick.length)
    or (corners.right and opening.right() > job.walls[index].length - job.brick.length)
}
