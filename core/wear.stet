// Notices when a contact bounces for much longer than it used to.
//
// Turning on and turning off are judged apart, since most contacts bounce far more one way. Each is
// judged by a median, so that a few rough operations neither raise a flag nor spoil the baseline.

import bytes { Bytes }
import ./settings { BounceTimes, Input }

// How many changes in one direction a median covers.
const window = 15

// What a direction's bounce is judged against. Each kind holds a typical bounce.
type Baseline =
  | learned(typical: Duration, third_longest: Duration)
  | from_version_1(typical: Duration)
  | given(typical: Duration)

fn Baseline.typical(self) -> Duration {
  match self {
    :learned(typical, _) | :from_version_1(typical) | :given(typical) => typical
  }
}

// A direction becomes worn once its recent bounce is over this.
fn Baseline.limit(self, input: Input) -> Duration {
  allowed = match self {
    // Polling may only sometimes see a bounce, so a learned median can be far below the real one.
    :learned(typical, third) => max(typical * input.wear_factor, third)
    :from_version_1(typical) | :given(typical) => typical * input.wear_factor
  }

  allowed + input.wear_margin
}

// It stays worn while it's over this, so that one near its limit isn't flagged over and over.
fn Baseline.halfway_back(self, input: Input) -> Duration {
  @typical() + (@limit(input) - @typical()) / 2
}

// The bounce of a contact's changes in one direction. Its fields are the saved text's, so the first
// two can't be a Baseline. Read them through `own_baseline`.
type Trend {
  // The median of the first lengths, and the third longest of them.
  baseline: Duration? = none,
  third_longest: Duration? = none,
  // The median of `lengths`, once they've all been measured.
  recent: Duration? = none,
  lengths: [Duration; window] = [0s; window],
  next_slot: Int where 0 <= it < window = 0,
  is_worn: Bool = false,
}

pub type Wear { turning_on: Trend, turning_off: Trend }

// These are part of a saved history.
pub Trend is Bytes
pub Wear is Bytes

pub fn Wear.new() -> Wear { Wear { turning_on: Trend {}, turning_off: Trend {} } }

// Records how long the contact bounced on its way to a level.
pub fn Wear.record(edit self, input: Input, is_on: Bool, bounce: Duration) {
  if is_on {
    @turning_on.record(input, input.baseline.turning_on, bounce)
  } else {
    @turning_off.record(input, input.baseline.turning_off, bounce)
  }
}

pub fn Wear.is_worn(self) -> Bool { @turning_on.is_worn or @turning_off.is_worn }

pub fn Wear.is_worn_toward(self, is_on: Bool) -> Bool {
  if is_on { @turning_on.is_worn } else { @turning_off.is_worn }
}

// Returns the baselines that are given, and the learned ones for any that aren't.
pub fn Wear.baseline(self, given: BounceTimes = BounceTimes {}) -> BounceTimes {
  BounceTimes {
    turning_on: given.turning_on else @turning_on.baseline,
    turning_off: given.turning_off else @turning_off.baseline,
  }
}

pub fn Wear.recent(self) -> BounceTimes {
  BounceTimes { turning_on: @turning_on.recent, turning_off: @turning_off.recent }
}

pub spec fn Wear.differs_only_in_flags(self, other: Wear) -> Bool {
  @turning_on == Trend { ..other.turning_on, is_worn: @turning_on.is_worn }
    and @turning_off == Trend { ..other.turning_off, is_worn: @turning_off.is_worn }
}

// Whether a new switch's first changes toward a level, up to 15, bounced for these lengths.
pub spec fn Wear.began_with(self, is_on: Bool, first: [Duration]) -> Bool {
  trend = if is_on { @turning_on } else { @turning_off }
  if first.size < window {
    trend.baseline is none
      and trend.recent is none
      and trend.next_slot == first.size
      and every index, length in first { trend.lengths[index] == length }
  } else {
    first.size == window
      and trend.baseline is not none
      and trend.third_longest is some(seen)
      and first.count(length => length > seen) <= 2
  }
}

// Returns whether recording bounces could have led to this, which a text may only pretend.
pub fn Wear.is_possible(self) -> Bool { @turning_on.is_possible() and @turning_off.is_possible() }

pub fn Wear.could_be_from_version_1(self) -> Bool {
  @turning_on.third_longest is none and @turning_off.third_longest is none
}

// Returns none while the direction is still learning. A baseline that's given is never kept here,
// since it would then be saved. But version 1 did keep one, even before any lengths.
fn Trend.own_baseline(self) -> Baseline? {
  typical = try @baseline
  if @third_longest is some(third) { :learned(typical, third) } else { :from_version_1(typical) }
}

fn Trend.is_possible(self) -> Bool {
  if @lengths.any(length => length < 0s) { return false }

  // A direction is only judged once it has a whole window of lengths.
  has_window = @recent is not none
  if has_window and @recent != median(@lengths) { return false }
  if @is_worn and not has_window { return false }

  // It learns its baseline from the first of those windows.
  match @own_baseline() {
    none => not has_window and @third_longest is none
    some(:learned(typical, third)) => has_window and 0s <= typical <= third
    some(:from_version_1(typical) | :given(typical)) => typical >= 0s
  }
}

fn Trend.record(edit self, input: Input, given: Duration?, bounce: Duration) {
  recent = @add_length(bounce) else return
  own = @own_baseline() else @learn_baseline(recent)
  baseline = given.map(typical => Baseline.given(typical)) else own
  @is_worn = recent > if @is_worn { baseline.halfway_back(input) } else { baseline.limit(input) }
}

// Returns the recent bounce, or none until there's a whole window of lengths.
fn Trend.add_length(edit self, length: Duration) -> Duration? {
  @lengths[@next_slot] = length
  @next_slot = (@next_slot + 1) % window
  if @recent is not none or @next_slot == 0 { @recent = median(@lengths) }
  @recent
}

fn Trend.learn_baseline(edit self, typical: Duration) -> Baseline {
  third = third_longest(@lengths)
  @baseline = typical
  @third_longest = third
  :learned(typical, third)
}

fn median(take lengths: [Duration; window]) -> Duration {
  lengths.sort()
  lengths[window / 2]
}

fn third_longest(take lengths: [Duration; window]) -> Duration {
  claim (old lengths).count(length => length > result) <= 2

  lengths.sort()
  lengths[window - 3]
}
