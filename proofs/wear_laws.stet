// Laws about what a contact's wear is judged against.

part of proved

import ../core/settings { BounceTimes }
import ../core/wear { Wear }

// Settings only ever decide the flags. So any number of changes teach the same baselines under any
// settings, and none that's given gets into them.
pub fn settings_never_shape_baseline(
  before: (Wear, Wear),
  inputs: (Input, Input),
  is_on: Bool,
  bounce: Duration,
) -> (Wear, Wear) {
  proved require before.0.differs_only_in_flags(before.1)
  claim result.0.differs_only_in_flags(result.1) and result.0.baseline() == result.1.baseline()

  var one = before.0, other = before.1
  one.record(inputs.0, is_on, bounce)
  other.record(inputs.1, is_on, bounce)
  (one, other)
}

// A change that's measured for wear. Each has its own settings, since a restart may come between.
pub data Change { input: Input, is_on: Bool, bounce: Duration }

// A new switch makes any changes, and then one more with no baseline given that way. It only
// becomes worn if its recent bounce is longer than all but two of its first 15 that way.
pub fn wear_is_beyond_first_bounces(changes: [Change], last: Change) -> Verdict {
  proved require last.input.wear_margin >= 0s, toward(last.is_on, last.input.baseline) is none
  claim if result.has_become_worn {
    result.first.size == 15
      and toward(last.is_on, result.recent) is some(recent)
      and result.first.count(bounce => bounce >= recent) <= 2
  }

  var wear = Wear.new(), first = List<Duration>()
  for change in changes {
    invariant wear.began_with(last.is_on, first)

    wear.record(change.input, change.is_on, change.bounce)
    if change.is_on == last.is_on and first.size < 15 { first.push(change.bounce) }
  }

  was_worn = wear.is_worn_toward(last.is_on)
  wear.record(last.input, last.is_on, last.bounce)
  if first.size < 15 { first.push(last.bounce) }
  Verdict {
    first,
    recent: wear.recent(),
    has_become_worn: wear.is_worn_toward(last.is_on) and not was_worn,
  }
}

pub data Verdict { first: List<Duration>, recent: BounceTimes, has_become_worn: Bool }

pub spec fn toward(is_on: Bool, times: BounceTimes) -> Duration? {
  if is_on { times.turning_on } else { times.turning_off }
}
