import ./samples { Toy, fixed, job_of, side, stretcher_bond }
import ./wall { Wall }

fn tops(wall: Wall) -> List<Int> { levels(Job.of(wall)).map(level => level.top) }

expect tops(stretcher_bond(900, 300)) == [75, 150, 225, 300]
expect tops(stretcher_bond(900, 306)) == [76, 153, 229, 306]
expect tops(stretcher_bond(900, 292)) == [73, 146, 219, 292]

// Where no joints reach the top, they stay ideal.
expect tops(stretcher_bond(900, 260)) == [75, 150, 225]
expect tops(stretcher_bond(900, 72)).is_empty()

test "of two numbers of rows that fit, the one with the better joints is chosen" {
  expect levels(Job.of(stretcher_bond(900, 3020))).size == 40
  expect levels(Job.of(stretcher_bond(900, 3060))).size == 41
}

test "bed joints differ below, beside and above a window" {
  expect tops(stretcher_bond(900, 450, [fixed(300, 154, 300, 146)]))
    == [77, 154, 227, 300, 375, 450]
}

test "of two sills that can't both be met, the longer one is" {
  (left, right, sill) = each((300, 600, 148), (600, 300, 152))
  openings = [fixed(0, 152, left, 298), fixed(900, 148, right, 302)]
  expect tops(stretcher_bond(2000, 450, openings))[1] == sill
}

test "the top is met, unless a greater length of sills and heads can be" {
  (width, last_top) = each((900, 306), (1100, 294))
  expect tops(stretcher_bond(2000, 306, [fixed(300, 146, width, 73)])).last() == last_top
}

type Height = Int where 1 <= it <= 3000

test "the top is met whenever some rows add up to it" (height: Height) {
  can_be_met = any rows in 1..50 { 73 * rows <= height <= 77 * rows }
  expect (tops(stretcher_bond(900, height)).last() == height) == can_be_met
}

test "bed joints keep to their limits" (sill: Height, window: Height, above: Height) {
  wall = stretcher_bond(900, sill + window + above, [fixed(300, sill, 300, window)])
  expect levels(Job.of(wall)).all(level => 73 <= level.top - level.bottom <= 77)
}

fn is_brickwork(wall: Wall, x: Int, y: Int) -> Bool {
  y < wall.height
    and not wall.openings.any(hole => hole.x <= x < hole.right() and hole.y <= y < hole.head())
}

// Counts the millimeters along the wall where its brickwork starts or stops at this height.
fn edge_length(wall: Wall, y: Int) -> Int {
  List
    .filled_by(wall.length, x => is_brickwork(wall, x, y - 1) != is_brickwork(wall, x, y))
    .count(is_edge => is_edge)
}

// Tries every bed joint in every row, to find the greatest length of edges that rows can meet.
fn most_that_can_be_met(walls: [Wall]) -> Int {
  wall = walls[0]
  var met_up_to = Map.of_pairs([(0, 0)])
  for top in 1..=wall.height {
    for joint in wall.bed_joint.min..=wall.bed_joint.max {
      below = met_up_to.get(top - wall.brick.height - joint) else continue
      met = max(
        below + walls.sum(each_wall => edge_length(each_wall, top)),
        met_up_to.get(top) else 0,
      )
      met_up_to[top] = met
    }
  }

  met_up_to.values().max() else panic("the base is always there")
}

test "no other bed joints meet a greater length of the brickwork's edges" (toy: Toy) {
  wall = toy.wall()
  expect tops(wall).sum(top => edge_length(wall, top)) == most_that_can_be_met([wall])
}

test "each edge's fit says which row it's in, and whether it's at the bottom of it" (toy: Toy) {
  wall = toy.wall()
  row_tops = tops(wall)
  expect fit(Job.of(wall)) == edges.level(wall).map(edge => {
    is_met = edge.at == 0 or row_tops.has(edge.at)
    2 * row_tops.count(top => top <= edge.at) + if is_met { 0 } else { 1 }
  })
}

test "of two sills in different walls that can't both be met, the longer one is" {
  (left, right, sill) = each((300, 600, 148), (600, 300, 152))
  walls = [side(2000, [fixed(500, 152, left, 298)]), side(2000, [fixed(500, 148, right, 302)])]
  expect levels(Job { ..job_of(walls), height: 450 })[1].top == sill
}

test "no other bed joints meet a greater length of the edges of several walls" (
  first: Toy,
  others: List<Toy>,
) {
  toys = [first] + others.first_items(3).map(other => Toy { ..other, height: first.height })
  sides = toys.map(toy => side(toy.wall().length, toy.wall().openings))
  job = Job { ..Job.of(first.wall()), walls: sides }
  walls = sides.map(own => job.wall(own))
  met = levels(job).sum(level => walls.sum(wall => edge_length(wall, level.top)))
  expect met == most_that_can_be_met(walls)
}
