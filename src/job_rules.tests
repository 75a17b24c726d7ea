import ./samples { plain_job }
import ./setting_out { make_job_plan }

fn low_job(count: Size) -> Job { Job { ..plain_job(List.filled(count, 890)), height: 152 } }

test "a job's own plan passes, and doesn't with a wall left out" {
  job = low_job(each(2..=4))
  walls = make_job_plan(job).walls
  expect check(job, walls) and not check(job, walls[1..])
}

test "no wall's two rows can change places, which would give its corners two bricks or none" {
  job = low_job(each(2..=4))
  var walls = make_job_plan(job).walls
  edit rows = walls[each(0..job.walls.size)].rows
  swap(edit rows[0].parts, edit rows[1].parts)
  expect not check(job, walls)
}

test "the rows are level at a corner" {
  job = Job { ..low_job(2), height: 160 }
  var walls = make_job_plan(job).walls
  walls[1].rows[1].bed_joint += 1
  expect rules.check(job.wall(job.walls[1]), walls[1].rows, job.corners(1))
  expect not check(job, walls)
}

test "the walls take turns, even where no offset makes them" {
  job = Job { ..low_job(2), min_offset: 0 }
  var walls = make_job_plan(job).walls
  for edit own in walls { own.rows[1].parts = own.rows[0].parts }
  expect not check(job, walls)
}

test "a corner brick isn't cut" {
  job = low_job(2)
  var walls = make_job_plan(job).walls
  edit parts = walls[1].rows[1].parts
  parts[0].kind = :cut_stretcher
  parts[0].length -= 1
  parts[1].x -= 1
  parts[1].length += 1
  expect rules.check(job.wall(job.walls[1]), walls[1].rows, job.corners(1))
  expect not check(job, walls)
}
