// Spreads the pattern along the wall, so that it works out at the jambs and at the far end. Every
// row aims for the joints that are marked here, which keeps them plumb.

import ./edges
import ./rod { Mark, Rod, Scale }
import ./wall { Course, JointLimits, Wall, twelfths_per_brick }

// Where the pattern would have bricks start in one course, in order. It runs past the wall's end.
pub type Guide = List<Int>

// A course of an endless wall. Its joints and its repeat are in steps of a twelfth of a brick.
pub data EndlessCourse { joints: List<Int>, repeat: Int }

pub fn EndlessCourse.has_joint_at(self, step: Int) -> Bool {
  @joints.any(joint => (step - joint).floor_mod(@repeat) == 0)
}

pub fn endless_pattern(wall: Wall) -> List<EndlessCourse> {
  wall.pattern.map(course => EndlessCourse { joints: course.joints(), repeat: course.repeat() })
}

// Returns a rod in twelfths of a brick.
pub fn bond_rod(wall: Wall) -> Rod {
  pattern = endless_pattern(wall)
  Rod.new(scale(wall), marks(wall), step => pattern.any(course => course.has_joint_at(step)))
}

// The rod marks where bricks start, so one that has to end at an edge is marked a joint later. A
// mark weighs as much as its edge is tall.
fn marks(wall: Wall) -> List<Mark> {
  joint = wall.vertical_joint.ideal
  edges.run_starts(wall).map(edge => Mark { at: edge.at, weight: edge.length })
    + edges.run_ends(wall).map(edge => Mark { at: edge.at + joint, weight: edge.length })
}

// Returns the step at which the bond works out for each upright edge, or 0 where it doesn't.
pub fn fit(wall: Wall) -> List<Int> {
  rod = bond_rod(wall)
  marks(wall).map(mark => rod.landing(mark) else 0)
}

// Returns a rod that never opens the joints. Open joints shorten the lap of a header, so at an
// offset near the pattern's own, whole bricks can't follow `bond_rod`.
pub fn tight_rod(wall: Wall) -> Rod {
  joint = wall.vertical_joint
  bond_rod(Wall { ..wall, vertical_joint: JointLimits { ..joint, max: joint.ideal } })
}

// Returns a rod that keeps the ideal joint all along, wherever the jambs are.
pub fn ideal_rod(wall: Wall) -> Rod { Rod.new(scale(wall), [], _ => true) }

// Returns `ideal_rod`, and then those that round its steps in other ways. A header's full lap has
// no millimeter to spare, and which of them keeps it depends on the pattern's indents.
pub fn ideal_rods(wall: Wall) -> List<Rod> { rod.each_rounding(scale(wall)) }

fn scale(wall: Wall) -> Scale {
  // The joint at a mark isn't really there, so it can't be adjusted.
  Scale {
    brick: wall.brick.length,
    joint: wall.vertical_joint,
    steps_per_brick: twelfths_per_brick,
    rigid_steps: twelfths_per_brick,
  }
}

// Returns a guide for each course of the pattern.
pub fn guides(wall: Wall) -> List<Guide> { guides_on(wall, bond_rod(wall)) }

pub fn guides_on(wall: Wall, bond: Rod) -> List<Guide> {
  wall.pattern.map(course => guide(course, bond, wall.length))
}

fn guide(course: Course, bond: Rod, length: Int) -> Guide {
  joints = course.joints()
  var starts = List<Int>(), repeats = 0
  loop {
    for joint in joints {
      start = bond.position(repeats * course.repeat() + joint)
      starts.push(start)
      if start > length { return starts }
    }

    repeats += 1
  }
}
