// A job's walls share their rows and bond at their corners, where nothing is counted twice.

import ../brickwall { set_out, set_out_job }
import ../src/job { Job }
import ../src/plan { Cut, Misfit, Part }
import ../src/samples { ToyJob, fixed, job_of, plain_job, side }
import ../src/wall { Brick }
import ./checks { count_parts, has_no_misfits, is_cut, paint, sketch }

test "two walls take turns to run through their corner" {
  made = set_out_job(Job { ..plain_job([890, 665]), height: 150 })
  expect has_no_misfits(made)
  expect made.walls.map(own => own.rows.map(sketch))
    == [["215 215 215 215", "102 215 215 215 end"], ["end 215 215 102", "215 215 215"]]

  expect made.quantities.whole_bricks == 12 and made.quantities.cut_pieces == 2

  // One brick gives a piece for each wall.
  expect made.cuts == [Cut { face: :stretcher, length: 102, count: 2 }]
  expect made.quantities.bricks == 13
}

test "a garage that suits its bricks has no cuts, and each corner brick counts once" {
  job = plain_job([2802, 5840, 2802, 5840])
  made = set_out_job(job)
  expect has_no_misfits(made) and made.walls.all(own => own.rows.size == 32)
  expect made.cuts == [] and made.quantities.bricks == 2400
  expect made.quantities.mortar_cubic_mm == 710_164_800 and made.quantities.mortar_liters == 711
  alone = job.walls.map(own => set_out(job.wall(own)).quantities)
  expect alone.sum(own => own.bricks) == 2464 and alone.sum(own => own.cut_pieces) == 128
}

test "a garage's only cuts are in the piers beside its door" {
  front = side(3590, [fixed(665, 0, 2260, 2100)])
  made = set_out_job(job_of([front, side(5840), side(3590), side(5840)]))
  expect has_no_misfits(made)
  expect made.quantities.whole_bricks == 2330 and made.quantities.cut_pieces == 28
  expect made.walls[0].rows[..28].sum(row => row.parts.count(is_cut)) == 28
}

test "walls that don't suit their bricks have one cut in each row" {
  made = set_out_job(Job { ..plain_job([3100, 4550, 3100, 4550]), min_piece: 100 })
  expect has_no_misfits(made)
  expect made.walls.all(own => own.rows.all(row => row.parts.count(is_cut) == 1))
}

test "three walls have two corners, and two outer ends that are finished as a wall's are" {
  walls = [
    side(3000, [fixed(1135, 1050, 1200, 1050)]),
    side(4550, [fixed(665, 0, 910, 2100), fixed(2085, 1050, 1770, 1050)]),
    side(3000),
  ]

  made = set_out_job(Job { ..job_of(walls), min_piece: 102 })
  expect has_no_misfits(made)
  expect made.walls.map(own => count_parts(own, :end)) == [16, 32, 16]
}

test "the rows meet the longer of two walls' sills, and the other has a misfit" {
  job = job_of([
    side(2690, [fixed(665, 1036, 1360, 1064)]),
    side(2690, [fixed(1115, 1064, 685, 1036)]),
  ])

  expect job.walls.all(own => set_out(job.wall(own)).misfits == [])
  made = set_out_job(job)
  expect made.walls.all(own => own.rows.any(row => row.y == 1036))
  expect made.walls.map(own => own.misfits)
    == [[], [Misfit { kind: :sill, x: 1115, y: 1036, width: 685, height: 28 }]]
}

test "a strip under a job's top is a misfit in each wall" {
  made = set_out_job(Job { ..plain_job([890, 665]), height: 180 })
  expect made.walls.map(own => own.rows.size) == [2, 2]
  expect made.walls.map(own => own.misfits) == [
    [Misfit { kind: :top, x: 0, y: 150, width: 890, height: 30 }],
    [Misfit { kind: :top, x: 0, y: 150, width: 665, height: 30 }],
  ]

  expect made.quantities.bricks == 13
}

test "a pier of about a brick and a half at a corner has slivers" {
  (x, count, width) = each((329, 0, 0), (330, 14, 1), (351, 14, 14), (352, 0, 0))
  made = set_out_job(job_of([side(5840), side(3590, [fixed(x, 0, 2260, 2100)])]))
  expect made.walls[0].misfits == []
  expect made.walls[1].misfits.map(misfit => (misfit.kind, misfit.width))
    == List.filled(count, (:sliver, width))
}

test "a block's end isn't half its length, so there's a cut beside it" {
  made = set_out_job(Job {
    ..plain_job([2690, 2690]),
    height: 450,
    brick: Brick { length: 440, width: 100, height: 215 },
    min_piece: 100,
    min_offset: 100,
  })

  expect has_no_misfits(made)
  expect made.walls.map(own => own.rows.map(sketch)) == [
    ["440 440 440 440 440 440", "215 440 440 440 440 440 105 end"],
    ["end 103 440 440 440 440 440 215", "440 440 440 440 440 440"],
  ]

  expect made.quantities.bricks == 24 and made.quantities.whole_bricks == 22
}

// Returns where a part of a wall lies on the ground, as x, y, width and depth. The walls go
// counterclockwise around a rectangle of this size, and their thickness is inside it.
fn footprint(
  index: Int,
  part: Part,
  thickness: Int,
  width: Int,
  depth: Int,
) -> (Int, Int, Int, Int) {
  match index {
    0 => (part.x, 0, part.length, thickness)
    1 => (width - thickness, part.x, thickness, part.length)
    2 => (width - part.end(), depth - thickness, part.length, thickness)
    else => (0, depth - part.end(), thickness, part.length)
  }
}

test "seen from above, nothing is laid twice, and the quantities are what's there" (toy: ToyJob) {
  set_time_limit(120s)
  job = toy.job()
  made = set_out_job(job)

  // There's room on the left for a third wall that's longer than the first.
  (margin, depth) = (job.walls.get(2)?.length else 0, job.walls[1].length)
  width = job.walls[0].length
  var built = 0, whole = 0, cut = Map<Int, Int>()
  for level, row in made.walls[0].rows {
    var coats = List.filled(depth, List.filled(margin + width, 0))
    var ends = List<(Int, Int, Int, Int)>()
    for index, own in made.walls {
      for part in own.rows[level].parts {
        (x, y, across, deep) = footprint(index, part, 10, width, depth)
        if part.kind is :end { ends.push((margin + x, y, across, deep)) }
        if part.kind is :opening | :gap | :end { continue }
        paint(edit coats, margin + x, y, across, deep)
        if part.kind is :stretcher { whole += 1 }
        if part.kind is :cut_stretcher { cut.increment(part.length) }
      }
    }

    expect coats.all(line => line.all(count => count <= 1))
    expect ends.size == if job.walls.size == 4 { 4 } else { job.walls.size - 1 }
    for (x, y, across, deep) in ends {
      expect coats[y..y + deep].all(line => line[x..x + across].sum() == across)
    }

    built += coats.sum(line => line.sum()) * (row.bed_joint + 3)
  }

  expect Map.of(made.cuts, line => (line.length, line.count)) == cut
  expect made.quantities.whole_bricks == whole
  clay = (22 * whole + made.cuts.sum(line => line.length * line.count)) * 10 * 3
  expect made.quantities.mortar_cubic_mm == built - clay
}
