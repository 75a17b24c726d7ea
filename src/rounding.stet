// Rounds the cut pieces of rows that have been laid to multiples of the cut step.
//
// The rules for pieces, joints, the offset and the bond come first. So a piece goes to the nearer
// multiple if it can, or else to the further one, or else keeps its length.

import ./edges
import ./flaws { few_pieces }
import ./plan { Part, Row }
import ./wall { Wall }

// Only cut pieces and the joints beside them have changed, and no part has changed its kind.
spec fn is_rounded_from(step: Int, laid: Row, row: Row) -> Bool {
  row.y == laid.y
    and row.bed_joint == laid.bed_joint
    and row.parts.size == laid.parts.size
    and every i in 0..laid.parts.size {
      (before, after) = (laid.parts[i], row.parts[i])
      after == before
        or (after.kind == before.kind and match before.kind {
          :cut_stretcher | :cut_header => is_next_multiple(step, before.length, after.length)
          :joint => is_cut_at(laid, i - 1) or is_cut_at(laid, i + 1)
          :stretcher | :header | :end | :opening | :gap => false
        })
    }
}

// A length that's on a multiple has no other within a step of it.
spec fn is_next_multiple(step: Int, before: Int, after: Int) -> Bool {
  step > 1 and after % step == 0 and before - step < after < before + step
}

spec fn is_cut_at(row: Row, index: Int) -> Bool {
  0 <= index < row.parts.size and row.parts[index].kind is :cut_stretcher | :cut_header
}

// A part, by the index of its row and its own index there.
data Place { row: Int, index: Int }

type Direction = down | up

// Which multiple a piece goes to, and where it then starts.
data Choice { direction: Direction, x: Int }

// A piece that isn't here stays as it was laid.
type Choices = Map<Place, Choice>

pub fn round_cuts(wall: Wall, edit rows: List<Row>) {
  claim rows.size == (old rows).size
  claim every i in 0..rows.size { is_rounded_from(wall.cut_step, (old rows)[i], rows[i]) }
  claim if wall.cut_step <= 1 { rows == old rows }

  if wall.cut_step <= 1 { return }
  choices = choose(wall, rows)
  for index in 0..rows.size {
    rows[index] = rounded_row(wall.cut_step, rows[index], index, choices)
  }
}

fn rounded_row(step: Int, laid: Row, row: Int, choices: Choices) -> Row {
  proved require step > 1
  claim is_rounded_from(step, laid, result)

  cut = List.filled_by(laid.parts.size, index => {
    rounded_part(step, laid.parts[index], Place { row, index }, choices)
  })

  parts = List.filled_by(cut.size, index => {
    if cut[index].kind is not :joint { return cut[index] }
    (left, right) = (cut[index - 1], cut[index + 1])
    if not (left.is_cut() or right.is_cut()) { return cut[index] }
    Part { kind: :joint, x: left.end(), length: right.x - left.end() }
  })

  Row { y: laid.y, bed_joint: laid.bed_joint, parts }
}

fn rounded_part(step: Int, laid: Part, place: Place, choices: Choices) -> Part {
  if not laid.is_cut() { return laid }
  choice = choices.get(place) else return laid
  Part { ..laid, x: choice.x, length: multiple(step, laid.length, choice.direction) }
}

fn multiple(step: Int, length: Int, direction: Direction) -> Int {
  claim if step > 1 { is_next_multiple(step, length, result) }

  match direction {
    :down => length.floor_div(step) * step
    :up => length.ceil_div(step) * step
  }
}

// The rows keep the rules with the choices that have been made so far.
type Search { wall: read Wall, rows: [Row], jambs: List<Int>, choices: Choices = Map() }

// Rounding one piece can make room for another, so this goes on until none gets any better.
fn choose(wall: Wall, rows: [Row]) -> Choices {
  var search = Search { wall, rows, jambs: edges.jambs(wall) }, waiting = List<Place>()
  for row in 0..rows.size {
    for index in 0..rows[row].parts.size {
      place = Place { row, index }
      if search.needs_rounding(place) { waiting.push(place) }
    }
  }

  loop {
    var has_gained = false
    for place in waiting {
      if search.improve(place) { has_gained = true }
    }

    if not has_gained { return take search.choices }
    waiting.retain(place => search.cost([place]) != (0, 0, 0))

    // Room may be passed from row to row downward, as well as upward.
    waiting.reverse()
  }
}

// Returns whether it found a better choice for the piece, either alone or with its neighbors.
fn Search.improve(edit self, place: Place) -> Bool {
  if @best_choice(place) is some(choice) and @consider(place, choice, []) { return true }

  // Two pieces that share a joint or a lap can each be in the other's way.
  var has_gained = false
  for (direction, length) in @lengths(place) {
    (low, high) = room(@limits(place, length).filter(limit => not @can_give_way(limit)))
    for x in low..=high {
      broken = @limits(place, length).filter(limit => not limit.low <= x <= limit.high)
      if not broken.all(limit => @can_give_way(limit)) { continue }
      in_the_way = broken.filter_map(limit => limit.neighbor)
      if @consider(place, Choice { direction, x }, in_the_way) { has_gained = true }
    }
  }

  has_gained
}

fn Search.can_give_way(self, limit: Limit) -> Bool {
  limit.neighbor is some(neighbor) and @needs_rounding(neighbor)
}

// Keeps this choice if the pieces in its way can be rounded to suit it, and that's better over all.
// Returns whether it did.
fn Search.consider(edit self, place: Place, choice: Choice, in_the_way: [Place]) -> Bool {
  var group: List<Place> = [place]
  for other in in_the_way { group.push_unique(other) }
  before = @cost(group)
  earlier = group.map(member => copy @choices.get(member))

  @choices[place] = choice
  if @round_all(group[1..]) and @cost(group) < before { return true }
  for index, member in group { @restore(member, earlier[index]) }
  false
}

// Returns false as soon as a piece can't be rounded.
fn Search.round_all(edit self, places: [Place]) -> Bool {
  for place in places {
    choice = @best_choice(place) else return false
    @choices[place] = choice
  }

  true
}

fn Search.restore(edit self, place: Place, earlier: Choice?) {
  if earlier is some(choice) { @choices[place] = choice } else { _ = @choices.swap_remove(place) }
}

// The pieces that are off the step, then those on their further multiple, and then the millimeters
// by which their joints' shares are off being even.
type Cost = (Int, Int, Int)

fn Search.cost(self, places: [Place]) -> Cost {
  var off_step = 0, further = 0, uneven = 0
  for place in places {
    choice = @choices.get(place) else {
      off_step += 1
      continue
    }

    if choice.direction != @nearer_first(place)[0] { further += 1 }
    if @joint_beside(place, :left) is none or @joint_beside(place, :right) is none { continue }
    (laid, now) = (@laid(place), @now(place))
    uneven += ((now.x - laid.x) - (laid.end() - now.end())).abs() / 2
  }

  (off_step, further, uneven)
}

// Returns the best way to round a piece, with every other left as it now is.
fn Search.best_choice(self, place: Place) -> Choice? {
  laid = @laid(place)
  for (direction, length) in @lengths(place) {
    (low, high) = room(@limits(place, length))
    even = laid.x + (laid.length - length) / 2
    if low <= high { return Choice { direction, x: even.clamp(low, high) } }
  }

  none
}

// Returns the multiples that a piece may be cut to, with the better first.
fn Search.lengths(self, place: Place) -> List<(Direction, Int)> {
  laid = @laid(place)
  whole = if laid.kind is :cut_header { @wall.brick.width } else { @wall.brick.length }
  @nearer_first(place)
    .map(direction => (direction, multiple(@wall.cut_step, laid.length, direction)))
    .filter(((_, length)) => @wall.min_piece <= length < whole)
}

fn Search.nearer_first(self, place: Place) -> [Direction; 2] {
  over = @laid(place).length % @wall.cut_step
  if 2 * over <= @wall.cut_step { [:down, :up] } else { [:up, :down] }
}

// Where one rule lets a piece start, and any other part whose edge decides that.
data Limit { low: Int = Int.min_value(), high: Int = Int.max_value(), neighbor: Place? = none }

// Returns the first and the last start that suit all the limits.
fn room(limits: [Limit]) -> (Int, Int) {
  var low = Int.min_value(), high = Int.max_value()
  for limit in limits {
    low = max(low, limit.low)
    high = min(high, limit.high)
  }

  (low, high)
}

fn Search.limits(self, place: Place, length: Int) -> List<Limit> {
  (width, offset) = (@wall.vertical_joint, @wall.min_offset)

  // The starts that would leave its left edge, and its right edge, where it was laid.
  (held_left, held_right) = (@laid(place).x, @laid(place).end() - length)
  var limits: List<Limit> = [
    Limit { low: min(held_left, held_right), high: max(held_left, held_right) },
  ]

  if @joint_beside(place, :left) is some(joint) {
    neighbor = Place { ..place, index: place.index - 2 }
    edge = @now(neighbor).end()
    limits.push(Limit { low: edge + width.min, high: edge + width.max, neighbor })
    for lapped in @lapped(place.row, joint, :right) {
      limits.push(Limit { high: @now(lapped).end() - offset, neighbor: lapped })
    }
  } else {
    limits.push(Limit { low: held_left, high: held_left })
  }

  if @joint_beside(place, :right) is some(joint) {
    neighbor = Place { ..place, index: place.index + 2 }
    edge = @now(neighbor).x - length
    limits.push(Limit { low: edge - width.max, high: edge - width.min, neighbor })
    for lapped in @lapped(place.row, joint, :left) {
      limits.push(Limit { low: @now(lapped).x + offset - length, neighbor: lapped })
    }
  } else {
    limits.push(Limit { low: held_right, high: held_right })
  }

  if @wall.has_headers() { limits.push(@bond_limit(place, length)) }
  limits
}

// The bond allows only a few cut pieces from one jamb to the next, and each counts where its middle
// is. So that mustn't cross into a stretch that's full.
fn Search.bond_limit(self, place: Place, length: Int) -> Limit {
  middle = @now(place).middle()
  stretch = @stretch_at(middle)
  (left, right) = (@jambs[stretch - 1], @jambs[stretch])
  var limit = Limit {}
  if middle - left < @wall.cut_step and @is_full(place.row, @stretch_at(left - 1)) {
    limit.low = left - length / 2
  }

  if right - middle < @wall.cut_step and @is_full(place.row, @stretch_at(right)) {
    limit.high = right - 1 - length / 2
  }

  limit
}

fn Search.stretch_at(self, x: Int) -> Int { @jambs.partition_point(jamb => jamb <= x) }

fn Search.is_full(self, row: Int, stretch: Int) -> Bool {
  // No part has moved by as much as a step.
  parts = @rows[row].parts
  first = parts.partition_point(part => @stretch_at(part.end() + @wall.cut_step) < stretch)
  end = parts.partition_point(part => @stretch_at(part.x - @wall.cut_step) <= stretch)
  nearby = List.filled_by(end - first, i => @now(Place { row, index: first + i }))
  nearby.count(part => part.is_cut() and @stretch_at(part.middle()) == stretch) >= few_pieces
}

table Side | sign: Int {
  left     | -1
  right    | 1
}

// In the rows under and over a joint, finds the next joint to one side of it. Returns the part on
// the near side of each of those.
fn Search.lapped(self, row: Int, joint: Part, side: Side) -> List<Place> {
  if @wall.min_offset == 0 { return [] }
  [row - 1, row + 1].filter_map(other => {
    parts = (try @rows.get(other)).parts
    split = parts.partition_point(part => part.x < joint.x)
    index = match side {
      :left => (try parts[..split].find_last_where(part => part.kind is :joint)) + 1
      :right => split + (try parts[split..].find_where(part => part.kind is :joint)) - 1
    }

    Place { row: other, index }
  })
}

fn Search.joint_beside(self, place: Place, side: Side) -> Part? {
  part = try @rows[place.row].parts.get(place.index + side.sign)
  if part.kind is :joint { part } else { none }
}

fn Search.needs_rounding(self, place: Place) -> Bool {
  @laid(place).is_cut() and @laid(place).length % @wall.cut_step != 0
}

fn Search.laid(self, place: Place) -> Part { @rows[place.row].parts[place.index] }

fn Search.now(self, place: Place) -> Part {
  rounded_part(@wall.cut_step, @laid(place), place, @choices)
}
