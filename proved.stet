// Laws about whole runs, each stated as a function that makes the real calls. The package's users
// can't import this. The laws are in the parts, and this file has what those share.

// About one Contact, or its Wear.
part proofs/edge_laws
part proofs/learning_laws
part proofs/wear_laws

// About one pair.
part proofs/pair_laws
part proofs/pair_timing

// That a Debouncer's inputs and pairs behave just as those lone ones do.
part proofs/independence_laws

// About a whole Debouncer, and what a replacement does to one Contact.
part proofs/fault_laws
part proofs/replacement_laws
part proofs/restart_laws

import ./core/contact { Contact }
import ./core/event { Event }
import ./core/settings { Input }
import ./debounce { Debouncer, Pair, SetupError, TimeWentBack }
import ./specs/events { level_after, levels_chain }

// What a Debouncer, a lone Contact and a lone pair are given.
pub data Sample { at: Duration, word: u64 }
pub data Reading { at: Duration, is_on: Bool }
pub data PairReading { at: Duration, first_is_on: Bool, second_is_on: Bool }

pub trait Timed { time(self) -> Duration }

Reading is Timed {
  fn time(self) -> Duration { @at }
}

PairReading is Timed {
  fn time(self) -> Duration { @at }
}

// Whether readings come in order of time, and none is from before a start.
pub spec fn follow<T: Timed>(start: Duration, readings: [T]) -> Bool {
  every index, reading in readings { time_before(start, readings, index) <= reading.time() }
}

pub spec fn time_before<T: Timed>(start: Duration, readings: [T], index: Int) -> Duration {
  readings.get(index - 1)?.time() else start
}
