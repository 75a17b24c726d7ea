// The rules that every job's plan keeps, and a check that's proved to pass exactly those that do.

import ./job { Corners, Job }
import ./plan { PartKind, Row, WallPlan }
import ./rules

// Each wall keeps the rules on its own face, and is bonded to the one on its right.
pub spec fn keeps_rules(job: Job, walls: [WallPlan]) -> Bool {
  walls.size == job.walls.size
    and (every i in 0..walls.size { face_keeps_rules(job, i, walls[i].rows) })
    and (every i in 1..walls.size { are_bonded(walls[i - 1].rows, walls[i].rows) })
    and if walls.size == 4 { are_bonded(walls[3].rows, walls[0].rows) }
}

spec fn face_keeps_rules(job: Job, index: Int, rows: [Row]) -> Bool {
  count = job.walls.size
  corners = Corners { left: count == 4 or index > 0, right: count == 4 or index < count - 1 }
  0 <= index < count and rules.keeps_rules(job.wall(job.walls[index]), rows, corners)
}

// The rows are level. In each, one wall has a whole stretcher at the corner and the other has its
// end, and they swap at every row.
spec fn are_bonded(left: [Row], right: [Row]) -> Bool {
  left.size == right.size
    and (every i in 0..left.size {
      left[i].y == right[i].y
        and left[i].bed_joint == right[i].bed_joint
        and ((ends_with(left[i], :stretcher) and starts_with(right[i], :end))
          or (ends_with(left[i], :end) and starts_with(right[i], :stretcher)))
    })
    and every i in 1..left.size { ends_with(left[i], :end) != ends_with(left[i - 1], :end) }
}

spec fn starts_with(row: Row, kind: PartKind) -> Bool {
  row.parts.size > 0 and row.parts[0].kind == kind
}

spec fn ends_with(row: Row, kind: PartKind) -> Bool {
  row.parts.size > 0 and row.parts[row.parts.size - 1].kind == kind
}

pub fn check(job: Job, walls: [WallPlan]) -> Bool {
  claim result == keeps_rules(job, walls)

  if walls.size != job.walls.size { return false }
  for i, own in walls {
    invariant every done in 0..i { face_keeps_rules(job, done, walls[done].rows) }

    if not rules.check(job.wall(job.walls[i]), own.rows, job.corners(i)) { return false }
  }

  (every i in 1..walls.size { check_corner(walls[i - 1].rows, walls[i].rows) })
    and (walls.size != 4 or check_corner(walls[3].rows, walls[0].rows))
}

fn check_corner(left: [Row], right: [Row]) -> Bool {
  claim result == are_bonded(left, right)

  left.size == right.size and every i in 0..left.size {
    kinds = (left[i].parts.last()?.kind, right[i].parts.first()?.kind)
    left[i].y == right[i].y
      and left[i].bed_joint == right[i].bed_joint
      and kinds is (some(:stretcher), some(:end)) | (some(:end), some(:stretcher))
      and (i == 0 or kinds.0 != left[i - 1].parts.last()?.kind)
  }
}
