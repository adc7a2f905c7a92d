// How a waiting time adapts. It follows an aim of twice the bounce. The aim rises at once, since a
// wait that's too short makes false edges, and falls slowly, since one that's too long only adds
// delay.
//
// The aim may go past max_wait, though the wait can't. Otherwise a bounce near that limit would
// have no margin, and one clean change would take the wait below it.

import ./settings { Input }

const safety_factor = 2

// Each change takes the aim down by one part in this many of the way to its target.
const decay_parts = 8

pub fn wait_for(input: Input, aim: Duration) -> Duration { min(aim, input.max_wait) }

// Returns the aim after a burst that changed the input's level.
pub fn after_change(input: Input, aim: Duration, bounce: Duration) -> Duration {
  target = aim_for(input, bounce)
  if target >= aim { return target }

  // The step is rounded up, so that the aim gets all the way there.
  aim - (aim - target).micros().ceil_div(decay_parts) * 1us
}

// Returns the aim after a burst that ended where it began, or whose start wasn't seen. The contact
// may bounce for far longer than either, so they never shorten the wait.
pub fn after_partial_bounce(input: Input, aim: Duration, length: Duration) -> Duration {
  max(aim, aim_for(input, length))
}

// Returns the aim for a burst that starts after a pause. A pause below max_wait is too short for a
// real press, so the wait has cut one bounce in two. Without this rule, each piece would look like
// a clean change, and the wait would never grow to cover them.
pub fn after_pause(input: Input, aim: Duration, pause: Duration) -> Duration {
  if pause < input.max_wait { max(aim, aim_for(input, pause)) } else { aim }
}

// Returns a saved aim, brought within limits that may have changed since.
pub fn after_restart(input: Input, aim: Duration) -> Duration {
  max(input.min_wait, min(aim, input.max_wait * safety_factor))
}

// Returns whether a burst that starts after a pause is learned as part of the bounce before it. The
// other methods only need a wait that covers each pause, but `integrate` adds the pauses up.
pub fn joins_bursts(input: Input, pause: Duration) -> Bool {
  input.method is :integrate and pause < input.max_wait
}

// A bounce counts for max_wait at most, so that a spell of chatter is soon forgotten.
fn aim_for(input: Input, bounce: Duration) -> Duration {
  max(input.min_wait, min(bounce, input.max_wait) * safety_factor)
}
