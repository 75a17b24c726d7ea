import ./samples { Stretch, stretcher_bond }
import ./wall { Course }

fn plain_rows(wall: Wall, count: Size) -> List<List<Span>> {
  List.filled(count, [Span { start: 0, end: wall.length }])
}

fn joint_ends(wall: Wall, runs: [List<Span>]) -> List<List<Int>> {
  courses = lay(wall, runs) else panic("no bond")
  courses.map(joints => joints.map(joint => joint.end).filter(end => end < wall.length))
}

test "a wall of whole bricks is set out in the pattern, whichever course it starts with" {
  wall = stretcher_bond(665, 225)
  expect joint_ends(wall, plain_rows(wall, 3)) == [[225, 450], [112, 337, 562], [225, 450]]
  swapped = Wall { ..wall, pattern: wall.pattern.reversed() }
  expect joint_ends(swapped, plain_rows(wall, 2)) == [[112, 337, 562], [225, 450]]
}

test "a jamb moves the joints that it has to, and leaves the rows far from it in the pattern" {
  wall = stretcher_bond(1340, 450)
  var runs = plain_rows(wall, 6)

  // The pattern would leave 30 mm between a joint and this jamb.
  runs[0] = [Span { start: 0, end: 480 }]
  ends = joint_ends(wall, runs)
  expect ends[0][..2] == [225, 415]
  expect ends[4..] == joint_ends(wall, plain_rows(wall, 6))[4..]
}

// Returns the piers of a storey whose bays are all alike, so that their pulls add up.
fn piers(length: Int, pier: Int, opening: Int) -> List<Span> {
  count = (length - pier) / (pier + opening) + 1
  List.filled_by(count, i => {
    start = i * (pier + opening)
    Span { start, end: if i == count - 1 { length } else { start + pier } }
  })
}

test "two storeys can be racked however long they are, with the fewest rows that a band can have" (
  lower_pier: Stretch,
  lower_opening: Stretch,
  upper_pier: Stretch,
  upper_opening: Stretch,
) {
  set_time_limit(120s)
  for (min_piece, min_offset) in [(102, 56), (65, 75)] {
    wall = Wall { ..stretcher_bond(100_000, 1650), min_piece, min_offset }
    lower = List.filled(4, piers(wall.length, lower_pier, lower_opening))
    upper = List.filled(4, piers(wall.length, upper_pier, upper_opening))
    expect lay(wall, lower + plain_rows(wall, 14) + upper) is not none
  }
}

test "racking gives up at once on a pier that can't be bonded, however far along the wall that is" {
  wall = Wall { ..stretcher_bond(1_000_000, 300), min_piece: 100, min_offset: 56 }
  runs = [Span { start: 0, end: 999_000 }, Span { start: 999_750, end: 1_000_000 }]
  expect lay(wall, List.filled(4, copy runs)) is none
}

test "only a pattern of stretchers that lap by half a brick is stretcher bond" {
  wall = stretcher_bond(665, 225)
  (first, second) = (each(0..12), each(0..12))
  pattern = [first, second].map(indent => Course { faces: [:stretcher], indent })
  expect Wall { ..wall, pattern }.is_stretcher_bond() == ((first + 6) % 12 == second)
  expect not samples.flemish_bond(665, 225).is_stretcher_bond()
}
