import ./plan { area_of }
import ./samples { Digit, Toy, ToyJob }
import ./setting_out { least_unbuilt, make_job_plan }

fn expect_true_trouble(edit judge: Judge, job: Job) {
  made = make_job_plan(job)
  unbuilt = made.walls.sum(own => area_of(own.misfits))
  expect judge.trouble(job) == (unbuilt, made.quantities.cut_pieces)
  expect least_unbuilt(job) <= unbuilt
}

// Returns the job with every opening raised, and the top of the walls too.
fn lifted(job: Job, distance: Int) -> Job {
  var moved = Job { ..job, height: job.height + distance }
  for edit own in moved.walls {
    for edit opening in own.openings { opening.y += distance }
  }

  moved
}

test "a job's trouble is that of its plan, whatever was judged before it" (
  toy: ToyJob,
  alone: Toy,
  distance: Digit,
) {
  set_time_limit(120s)
  for job in [toy.job(), Job.of(alone.wall())] {
    var judge = Judge.new(:finished)
    expect_true_trouble(edit judge, job)
    expect_true_trouble(edit judge, lifted(job, distance))
  }
}
