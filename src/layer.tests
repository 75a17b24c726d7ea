import ./bond
import ./rows { lay_rows }
import ./samples { cornered, fixed, stretcher_bond, wall_with_avoidable_gap }
import ./wall { Brick, JointLimits, Wall }

fn has_gap(wall: Wall) -> Bool {
  lay_rows(Elevation.alone(wall)).any(row => row.parts.any(part => part.kind is :gap))
}

test "the row below is laid again, to make room for a narrow pier's joint" {
  // The pier's one joint has to be near its middle, where the pattern puts one in the row below.
  wall = stretcher_bond(2240, 150, [fixed(0, 75, 560, 75), fixed(780, 75, 1460, 75)])
  expect not has_gap(Wall { ..wall, min_piece: 100 })
}

test "a repair reaches down through several rows if it has to" {
  openings = [fixed(843, 0, 1293, 2100), fixed(3031, 900, 1210, 1200), fixed(4623, 675, 497, 1425)]
  expect not has_gap(Wall {
    ..stretcher_bond(6291, 2400, openings),
    min_piece: 100,
    min_offset: 56,
  })
}

// Returns every way to lay one row with 1 mm joints, as the places of those joints.
fn every_row(wall: Wall, start: Int) -> List<List<Int>> {
  var rows = List<List<Int>>()
  for piece in wall.min_piece..=wall.brick.length {
    if start + piece == wall.length { rows.push([]) }
    if start + piece < wall.length {
      for rest in every_row(wall, start + piece + 1) { rows.push([start + piece] + rest) }
    }
  }

  rows
}

test "a plain pier has no gap if any two rows would bond" {
  var missed = List<(Int, Int, Int)>()
  for length in 1..=60 {
    for min_piece in 6..=12 {
      for min_offset in 1..=6 {
        wall = Wall {
          ..stretcher_bond(length, 300),
          brick: Brick { length: 17, width: 8, height: 65 },
          vertical_joint: JointLimits { min: 1, ideal: 1, max: 1 },
          min_piece,
          min_offset,
        }

        if not has_gap(wall) { continue }
        rows = every_row(wall, 0)
        can_bond = rows.any(lower => rows.any(upper => {
          lower.all(a => upper.all(b => (a - b).abs() - 1 >= min_offset))
        }))

        if can_bond { missed.push((length, min_piece, min_offset)) }
      }
    }
  }

  expect missed == []
}

test "in a wall with a corner, a gap is closed if a repair further up has made room for it" {
  wall = Wall {
    ..stretcher_bond(192, 35, [fixed(133, 10, 11, 9), fixed(35, 10, 4, 23)]),
    brick: Brick { length: 24, width: 3, height: 2 },
    vertical_joint: JointLimits { min: 3, ideal: 7, max: 9 },
    bed_joint: JointLimits { min: 1, ideal: 1, max: 1 },
    min_piece: 9,
    min_offset: 8,
  }

  rows = lay_rows(cornered(wall, :end, :stretcher))
  expect not rows[3].parts.any(part => part.kind is :gap and part.x >= 144)
}

test "a single wall goes without the pass that closes gaps, even where it would close one" {
  wall = wall_with_avoidable_gap()
  elevation = Elevation.alone(wall)
  made = lay_rows(elevation)
  var laid = List.filled_by(made.size, row => elevation.runs(row).map(span => {
    joints = made[row].parts.filter(part => part.kind is :joint and span.start <= part.x < span.end)
    Run { span, joints: joints.map(joint => Span { start: joint.x, end: joint.end() }) }
  }))

  expect laid[3][0].missing(wall) == 319
  var layer = Layer { elevation, guides: bond.guides(wall), dry_courses: none, longest_repair: 0 }
  layer.close_gaps(edit laid)
  expect laid[3][0].missing(wall) == 0
}
