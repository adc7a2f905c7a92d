// How a waiting time adapts. It aims for twice the bounce. It rises at once, since a wait that's
// too short makes false edges, and falls slowly, since one that's too long only adds delay.

import ./settings { Input }

const safety_factor = 2

// Each change takes the wait down by one part in this many of the way to its target.
const decay_parts = 8

// Returns the wait after a burst that changed the input's level.
pub fn after_change(input: Input, wait: Duration, bounce: Duration) -> Duration {
  target = wait_for(input, bounce)
  if target >= wait { return target }

  // The step is rounded up, so that the wait gets all the way there.
  wait - (wait - target).micros().ceil_div(decay_parts) * 1us
}

// Returns the wait after a burst that ended where it began. A brief spike says nothing about how
// long the contact bounces, so it never shortens the wait.
pub fn after_glitch(input: Input, wait: Duration, length: Duration) -> Duration {
  max(wait, wait_for(input, length))
}

// Returns the wait for a burst that starts after a pause. A pause below max_wait is too short for a
// real press, so the wait has cut one bounce in two. Without this rule, each piece would look like
// a clean change, and the wait would never grow to cover them.
pub fn after_pause(input: Input, wait: Duration, pause: Duration) -> Duration {
  if pause < input.max_wait { max(wait, wait_for(input, pause)) } else { wait }
}

fn wait_for(input: Input, bounce: Duration) -> Duration {
  max(input.min_wait, min(bounce * safety_factor, input.max_wait))
}
