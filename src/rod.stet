// A bricklayer's rod: equal steps along or up a wall, opened or tightened a little so that they
// land on the marks that matter, such as a sill or a jamb.

import ./wall { JointLimits }

// How far the steps may stretch.
pub data Scale {
  brick: Int,
  joint: JointLimits,
  // How many steps make one brick and its joint.
  steps_per_brick: Int,
  // How many of the steps between two marks have no joint to adjust.
  rigid_steps: Int,
}

// A place for a step to land on. If they can't all be had, the rod favors the heavy ones.
pub data Mark { at: Int, weight: Int }

// A step that lands on a mark.
data Anchor { step: Int, at: Int }

// The anchors rise, starting from step 0 at 0. A step is rounded down to a whole millimeter, after
// adding `nudge` / `steps_per_brick` of one. Only a rod with no marks has a nudge.
pub type Rod { scale: Scale, anchors: List<Anchor>, nudge: Int = 0 }

// The best way that was found to land on one mark, and on some of those before it.
data Chain { anchor: Anchor, previous: Size?, weight: Int, strain: Int }

// Lands on as great a weight of marks as it can find, and then stays as near as it can to the ideal
// joint. A mark only counts if `can_land` accepts its step.
pub fn Rod.new(scale: Scale, marks: [Mark], can_land: fn(Int) -> Bool) -> Rod {
  start = Chain { anchor: Anchor { step: 0, at: 0 }, previous: none, weight: 0, strain: 0 }
  var chains: List<Chain> = [start]
  for mark in merged(marks) {
    var options = List<Chain>()
    for index, chain in chains {
      distance = mark.at - chain.anchor.at
      steps = scale.steps_in(distance, n => can_land(chain.anchor.step + n)) else continue
      options.push(Chain {
        anchor: Anchor { step: chain.anchor.step + steps, at: mark.at },
        previous: index,
        weight: chain.weight + mark.weight,
        strain: chain.strain + scale.strain(steps, distance),
      })
    }

    if options.min_by(rank) is some(best) { chains.push(best) }
  }

  var anchors = List<Anchor>(), next = chains.find_min_by(rank)
  while next is some(index) {
    anchors.push(chains[index].anchor)
    next = chains[index].previous
  }

  Rod { scale, anchors: anchors.reversed() }
}

// Returns a rod of ideal steps for each way that they can be rounded to whole millimeters.
pub fn each_rounding(scale: Scale) -> List<Rod> {
  grain = scale.pitch().gcd(scale.steps_per_brick)
  List.filled_by(scale.steps_per_brick / grain, index => {
    Rod { scale, anchors: [Anchor { step: 0, at: 0 }], nudge: index * grain }
  })
}

fn rank(chain: Chain) -> (Int, Int) { (-chain.weight, chain.strain) }

// Returns one mark for each place beyond 0, in order.
fn merged(marks: [Mark]) -> List<Mark> {
  var weights = Map<Int, Int>()
  for mark in marks.sorted_by(each_mark => each_mark.at) {
    if mark.at > 0 { weights.get_or_insert(mark.at, 0) += mark.weight }
  }

  weights.map((at, weight) => Mark { at, weight })
}

// Returns where a step falls. Steps are spread evenly between two anchors, and are ideal after the
// last.
pub fn Rod.position(self, step: Int) -> Int {
  require step >= 0

  (from, to) = @stretch_before(@anchors.partition_point(anchor => anchor.step <= step))
  from.at + ((step - from.step) * (to.at - from.at) + @nudge) / (to.step - from.step)
}

// Returns the last step that falls at this place or before it.
pub fn Rod.last_step_by(self, at: Int) -> Int {
  require at >= 0

  (from, to) = @stretch_before(@anchors.partition_point(anchor => anchor.at <= at))
  from.step + ((at + 1 - from.at) * (to.step - from.step) - 1 - @nudge) / (to.at - from.at)
}

// Returns the two ends of the stretch before an anchor. After the last, that's one ideal brick.
fn Rod.stretch_before(self, following: Int) -> (Anchor, Anchor) {
  from = @anchors[following - 1]
  to = @anchors.get(following)
    else Anchor { step: from.step + @scale.steps_per_brick, at: from.at + @scale.pitch() }

  (from, to)
}

// Returns the step that landed on a mark, or none if it was missed.
pub fn Rod.landing(self, mark: Mark) -> Int? {
  @anchors.first_where(anchor => anchor.at == mark.at)?.step
}

fn Scale.pitch(self) -> Int { @brick + @joint.ideal }

// Returns the allowed number of steps that spans the distance with the least strain.
fn Scale.steps_in(self, distance: Int, is_allowed: fn(Int) -> Bool) -> Int? {
  ideal = distance * @steps_per_brick / @pitch()
  var best: Int? = none
  for steps in max(1, ideal - @steps_per_brick)..=ideal + @steps_per_brick {
    if not (@can_span(steps, distance) and is_allowed(steps)) { continue }
    if best is some(other) and @strain(other, distance) <= @strain(steps, distance) { continue }
    best = steps
  }

  best
}

fn Scale.can_span(self, steps: Int, distance: Int) -> Bool {
  ideal = steps * @pitch()
  flexible = max(0, steps - @rigid_steps)
  shortest = (ideal - flexible * (@joint.ideal - @joint.min)).floor_div(@steps_per_brick)
  longest = (ideal + flexible * (@joint.max - @joint.ideal)).ceil_div(@steps_per_brick)
  shortest <= distance <= longest
}

fn Scale.strain(self, steps: Int, distance: Int) -> Int {
  (distance * @steps_per_brick - steps * @pitch()).abs()
}
