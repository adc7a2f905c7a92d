// Laws about what a contact's wear is judged against.

part of proved

import ../core/wear { Wear }

// The same change teaches the same baseline under any settings, so none that's given gets into it.
pub fn settings_never_shape_baseline(
  wear: Wear,
  inputs: (Input, Input),
  is_on: Bool,
  bounce: Duration,
) -> (Wear, Wear) {
  claim result.0.baseline() == result.1.baseline()

  var one = wear, other = wear
  one.record(inputs.0, is_on, bounce)
  other.record(inputs.1, is_on, bounce)
  (one, other)
}
