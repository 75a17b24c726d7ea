// The tests' own measure of a run. It's kept apart from `run.lengths_between`, which the code under
// test relies on, so that one slip can't change both.

import ./run { Span }

// Returns the lengths of the pieces between the joints.
pub fn pieces(run: Span, joints: [Span]) -> List<Int> {
  var lengths = List<Int>(), start = run.start
  for joint in joints {
    lengths.push(joint.start - start)
    start = joint.end
  }

  lengths + [run.end - start]
}
