// Sets out two courses together along the whole wall, as a bricklayer does with dry bricks before
// any is laid.
//
// The two keep the offset from each other. Where it can be avoided, neither has a joint so near a
// jamb that it would leave a sliver, and then every row of the wall can be cut out of one of them.
//
// This is a shortest path over where both courses have got to. That would be too slow by the
// millimeter, so here a brick can only start on a rod's step, or halfway between two. Where
// the wall has a corner, the two courses take turns to have a stretcher and an end there.

import ./bond { Guide }
import ./edges
import ./elevation { Elevation }
import ./rod { Rod }
import ./run { Prices, Span, Way, no_way }
import ./wall { Wall, twelfths_per_brick }

// Returns the joints of each course of the pattern, or none if two courses can't be bonded.
pub fn lay(elevation: Elevation, rod: Rod) -> List<List<Span>>? {
  search = Search.new(elevation, rod)
  guides = bond.guides_on(elevation.wall, rod)
  var courses = List<List<Span>>()
  for first in 0..guides.size by 2 {
    courses.append(try search.lay_pair([guides[first], guides[(first + 1) % guides.size]]))
  }

  courses.truncate(guides.size)
  courses
}

type Search {
  wall: read Wall,
  elevation: read Elevation,
  faces: List<Int>,
  prices: Prices,
  // Where a brick may start, in order from 0.
  places: List<Int>,
  // For each place, the widest joint that can end there and leave no sliver at a jamb.
  clearances: List<Int>,
}

// The most places that a brick and its joint can cover, and so that one course can be ahead by.
const reach = 2 * twelfths_per_brick

fn Search.new(elevation: Elevation, rod: Rod) -> Search {
  wall = elevation.wall
  var places = List<Int>(), step = 0
  while rod.position(step) < wall.length {
    (here, next) = (rod.position(step), rod.position(step + 1))
    places.extend([here, (here + next) / 2])
    step += 1
  }

  places.retain(place => place < wall.length)

  // A corner brick isn't cut, so the nearest place moves to suit it.
  for course in 0..2 {
    if elevation.left_brick(course) is some(brick) {
      move_nearest(edit places, brick.end() + wall.vertical_joint.ideal)
    }

    if elevation.right_brick(course) is some(brick) { move_nearest(edit places, brick.x) }
  }

  places.dedup()
  pieces = edges.run_starts(wall).map(edge => edge.at)
    + edges.run_ends(wall).map(edge => edge.at - wall.min_piece)

  clearances = places.map(place => clearance(wall, pieces, place))
  Search {
    wall,
    elevation,
    faces: wall.whole_faces(),
    prices: Prices.new(wall),
    places,
    clearances,
  }
}

fn move_nearest(edit places: List<Int>, to: Int) {
  if places.find_min_by(place => (place - to).abs()) is some(index) and index > 0 {
    places[index] = to
  }
}

// `pieces` has where the shortest piece would start, against each edge.
fn clearance(wall: Wall, pieces: [Int], place: Int) -> Int {
  var clear = place
  for start in pieces {
    if start < place { clear = min(clear, place - (start + wall.min_piece)) }
  }

  clear
}

// For each of the two courses, the index of the place where its next piece starts.
type Fronts = [Int; 2]

// Fronts are numbered so that the number rises whenever either course moves on.
const leads = 2 * reach + 1

fn to_number(fronts: Fronts) -> Int { fronts[0] * leads + (fronts[1] - fronts[0] + reach) }

fn to_fronts(number: Int) -> Fronts { [number / leads, number / leads + number % leads - reach] }

// Joints are added from left to right, so each only has to clear the other course's last one.
fn Search.lay_pair(self, guides: [Guide]) -> List<List<Span>>? {
  off_guide = guides.map(guide => @places.map(place => distance_from(guide, place)))
  var ways = List.filled(@places.size * leads, no_way), finish = no_way
  ways[to_number([0, 0])] = Way { missing: 0, cost: 0, from: 0 }
  for number in 0..ways.size {
    way = ways[number]
    if not way.exists() { continue }
    fronts = to_fronts(number)
    for course in 0..2 {
      (from, other) = (fronts[course], fronts[1 - course])
      for to in max(from + 1, other)..min(min(from, other) + reach + 1, @places.size) {
        joint = @joint_between(course, from, to) else continue
        if other > 0 and not @keeps_offset(joint, @places[other]) { continue }
        width = joint.end - joint.start
        price = @piece_price(joint.start - @places[from])
          + @prices.joint(width - @wall.vertical_joint.ideal, off_guide[course][to])

        next = to_number(if course == 0 { [to, other] } else { [other, to] })
        ways[next].consider(
          way,
          number,
          price,
          missing: if width > @clearances[to] { 1 } else { 0 },
        )
      }
    }

    last_pieces = [@wall.length - @places[fronts[0]], @wall.length - @places[fronts[1]]]
    if @can_end_with(0, last_pieces[0]) and @can_end_with(1, last_pieces[1]) {
      finish.consider(way, number, last_pieces.sum(piece => @piece_price(piece)))
    }
  }

  if finish.exists() { @joints_leading_to(finish.from, ways) } else { none }
}

fn Search.can_end_with(self, course: Int, piece: Int) -> Bool {
  brick = @elevation.right_brick(course) else return not run.is_gap(@wall, piece)
  piece == brick.length
}

fn Search.joints_leading_to(self, last: Int, ways: [Way]) -> List<List<Span>> {
  var courses = List.filled(2, List<Span>()), number = last
  while to_fronts(number) != [0, 0] {
    (from, to) = (to_fronts(ways[number].from), to_fronts(number))
    course = if from[0] != to[0] { 0 } else { 1 }
    joint =
      @joint_between(course, from[course], to[course]) else panic("each step of a way has a joint")
    courses[course].push(joint)
    number = ways[number].from
  }

  courses.map(joints => joints.reversed())
}

// Returns the joint after one piece that fills the room between two places. The piece is whole if
// it can be. Otherwise the joint is tight, which leaves the most for the other course to lap.
fn Search.joint_between(self, course: Int, from: Int, to: Int) -> Span? {
  (start, end, limits) = (@places[from], @places[to], @wall.vertical_joint)
  if from == 0 and @elevation.left_brick(course) is some(brick) {
    if not limits.min <= end - brick.length <= limits.max { return none }
    return Span { start: brick.length, end }
  }

  whole = @faces.first_where(face => limits.min <= end - start - face <= limits.max)
  piece = whole else (end - start - limits.min)
  if run.is_gap(@wall, piece) { none } else { Span { start: start + piece, end } }
}

fn Search.keeps_offset(self, joint: Span, other_end: Int) -> Bool {
  @wall.min_offset == 0 or joint.start - other_end >= @wall.min_offset
}

fn Search.piece_price(self, piece: Int) -> Int {
  if @faces.has(piece) { 0 } else { @prices.cut }
}

fn distance_from(guide: Guide, place: Int) -> Int {
  next = guide.partition_point(start => start < place)
  min(guide[next] - place, (place - guide[max(0, next - 1)]).abs())
}
