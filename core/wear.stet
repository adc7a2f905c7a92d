// Notices when a contact bounces for much longer than it used to.
//
// Turning on and turning off are judged apart, since most contacts bounce far more one way. Each is
// judged by a median, so that a few rough operations neither raise a flag nor spoil the baseline.

import bytes { Bytes }
import ./settings { BounceTimes, Input }

// How many changes in one direction a median covers.
const window = 15

// The bounce of a contact's changes in one direction.
type Trend {
  baseline: Duration?,
  // The median of `lengths`, once they've all been measured.
  recent: Duration? = none,
  lengths: [Duration; window] = [0s; window],
  next_slot: Int where 0 <= it < window = 0,
  is_worn: Bool = false,
}

pub type Wear { turning_on: Trend, turning_off: Trend }

// These are part of a saved history.
pub Trend is Bytes
pub Wear is Bytes

pub fn Wear.new(baseline: BounceTimes) -> Wear {
  Wear {
    turning_on: Trend { baseline: baseline.turning_on },
    turning_off: Trend { baseline: baseline.turning_off },
  }
}

// Returns saved wear, with any baselines that are given in place of its own.
pub fn Wear.with_baseline(self, given: BounceTimes) -> Wear {
  Wear {
    turning_on: Trend { ..@turning_on, baseline: given.turning_on else @turning_on.baseline },
    turning_off: Trend { ..@turning_off, baseline: given.turning_off else @turning_off.baseline },
  }
}

// Records how long the contact bounced on its way to a level.
pub fn Wear.record(edit self, input: Input, is_on: Bool, bounce: Duration) {
  edit trend = if is_on { @turning_on } else { @turning_off }
  trend.record(input, bounce)
}

pub fn Wear.is_worn(self) -> Bool { @turning_on.is_worn or @turning_off.is_worn }

pub fn Wear.baseline(self) -> BounceTimes {
  BounceTimes { turning_on: @turning_on.baseline, turning_off: @turning_off.baseline }
}

pub fn Wear.recent(self) -> BounceTimes {
  BounceTimes { turning_on: @turning_on.recent, turning_off: @turning_off.recent }
}

// Returns whether recording bounces could have led to this, which a text may only pretend.
pub fn Wear.is_possible(self) -> Bool { @turning_on.is_possible() and @turning_off.is_possible() }

fn Trend.is_possible(self) -> Bool {
  if @lengths.any(length => length < 0s) or (@baseline else 0s) < 0s { return false }
  recent = @recent else return not @is_worn
  recent == median(@lengths) and @baseline is not none
}

fn Trend.record(edit self, input: Input, bounce: Duration) {
  @lengths[@next_slot] = bounce
  @next_slot = (@next_slot + 1) % window
  if @recent is none and @next_slot != 0 { return }

  recent = median(@lengths)
  baseline = @baseline else recent
  limit = baseline * input.wear_factor + input.wear_margin
  @recent = recent
  @baseline = baseline

  // A worn contact has to get halfway back, so that one near its limit isn't flagged over and over.
  @is_worn = recent > if @is_worn { baseline + (limit - baseline) / 2 } else { limit }
}

fn median(take lengths: [Duration; window]) -> Duration {
  lengths.sort()
  lengths[window / 2]
}
