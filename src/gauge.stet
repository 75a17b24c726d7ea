// Chooses the heights of the rows, so that sills, heads and the top of the wall fall between two.
// All the walls of a job have the same rows.

import ./edges { Edge }
import ./job { Job }
import ./rod { Mark, Rod, Scale }
import ./wall { Opening }

// The height that one row takes up: its bed joint, and then its bricks.
pub data Level { bottom: Int, top: Int }

// Returns whether the opening reaches into this row at all.
pub fn Level.meets(self, opening: Opening) -> Bool { opening.y < @top and @bottom < opening.head() }

fn level_edges(job: Job) -> List<Edge> { job.walls.flat_map(own => edges.level(job.wall(own))) }

// Returns a rod with one step for each row. A mark weighs as much as the strip that a miss would
// leave is long.
fn gauge_rod(job: Job) -> Rod {
  marks = level_edges(job).map(edge => Mark { at: edge.at, weight: edge.length })
  scale = Scale {
    brick: job.brick.height,
    joint: job.bed_joint,
    steps_per_brick: 1,
    rigid_steps: 0,
  }

  Rod.new(scale, marks, _ => true)
}

// Returns where each level edge falls, as twice the number of rows under it, and one more if it's
// partway up the next.
pub fn fit(job: Job) -> List<Int> {
  gauge = gauge_rod(job)
  level_edges(job).map(edge => {
    rows = gauge.last_step_by(edge.at)
    2 * rows + if gauge.position(rows) < edge.at { 1 } else { 0 }
  })
}

// Returns every row that fits in the wall's height, from the bottom.
pub fn levels(job: Job) -> List<Level> {
  gauge = gauge_rod(job)
  var found = List<Level>()
  loop {
    level = Level { bottom: gauge.position(found.size), top: gauge.position(found.size + 1) }
    if level.top > job.height { return found }
    found.push(level)
  }
}
