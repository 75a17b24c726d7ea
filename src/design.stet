// Checks that moving the openings has kept the design that was drawn. The search may propose any
// move, and this is proved to pass only those that keep a suggestion's promises about the design.

import ./job { Job, JobWall }
import ./job_problem
import ./problem
import ./shift_promises { keeps_the_design, keeps_the_job, stay_in_line, stay_level }
import ./wall { Opening, Wall }

pub type Axis = along | up

pub fn can_all_stand(job: Job, walls: [JobWall]) -> Bool {
  claim if result { keeps_the_job(job, walls) }

  drawn = job.walls
  walls.size == drawn.size and every w in 0..drawn.size {
    walls[w].length == drawn[w].length
      and can_stand(job.wall(drawn[w]), walls[w].openings)
      and not walls[w].openings.any(opening => job_problem.is_near_corner(job, w, opening))
      and every v in 0..w {
        are_still_level(drawn[v].openings, drawn[w].openings, walls[v].openings, walls[w].openings)
      }
  }
}

fn are_still_level(a: [Opening], b: [Opening], moved_a: [Opening], moved_b: [Opening]) -> Bool {
  claim if result { stay_level(a, b, moved_a, moved_b) }

  moved_a.size == a.size and moved_b.size == b.size and every i in 0..a.size {
    every j in 0..b.size {
      not is_level(a[i], b[j]) or moved_a[i].y - a[i].y == moved_b[j].y - b[j].y
    }
  }
}

// A move mustn't change the design. So a door stays on the ground, no pier opens up or closes, and
// no opening jumps over another or leaves its line.
pub fn can_stand(wall: Wall, openings: [Opening]) -> Bool {
  claim if result {
    keeps_the_design(wall, openings) and stay_in_line(wall.openings, openings)
  }

  drawn = wall.openings
  openings.size == drawn.size and every j in 0..drawn.size {
    problem.is_inside(openings[j], wall)
      and edges_touched(wall, openings[j]) == edges_touched(wall, drawn[j])
      and every i in 0..j {
        not openings[i].overlaps(openings[j])
          and touch(openings[i], openings[j]) == touch(drawn[i], drawn[j])
          and not have_passed(drawn[i], drawn[j], openings[i], openings[j])
          and not have_parted(drawn[i], drawn[j], openings[i], openings[j])
      }
  }
}

// Returns whether two openings in one wall, as they're drawn, have to move the same distance on
// this axis.
pub fn go_together(a: Opening, b: Opening, axis: Axis) -> Bool {
  touch(a, b) or match axis {
    :along => a.x == b.x or a.right() == b.right() or a.x + a.right() == b.x + b.right()
    :up => is_level(a, b)
  }
}

pub fn is_level(a: Opening, b: Opening) -> Bool { a.y == b.y or a.head() == b.head() }

fn edges_touched(wall: Wall, opening: Opening) -> [Bool; 4] {
  [opening.x == 0, opening.y == 0, opening.right() == wall.length, opening.head() == wall.height]
}

fn touch(a: Opening, b: Opening) -> Bool {
  a.x <= b.right() and b.x <= a.right() and a.y <= b.head() and b.y <= a.head()
}

// Returns whether two openings have changed sides since they were drawn, along the wall or up it.
fn have_passed(a: Opening, b: Opening, moved_a: Opening, moved_b: Opening) -> Bool {
  (a.right() <= b.x and moved_b.right() <= moved_a.x)
    or (b.right() <= a.x and moved_a.right() <= moved_b.x)
    or (a.head() <= b.y and moved_b.head() <= moved_a.y)
    or (b.head() <= a.y and moved_a.head() <= moved_b.y)
}

// Returns whether two openings that go together have moved by different distances.
fn have_parted(a: Opening, b: Opening, moved_a: Opening, moved_b: Opening) -> Bool {
  (moved_a.x - a.x != moved_b.x - b.x and go_together(a, b, :along))
    or (moved_a.y - a.y != moved_b.y - b.y and go_together(a, b, :up))
}
