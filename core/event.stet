// What the package reports.

import bytes { Bytes }
import ./settings { Bit }

// A confirmed change of one input.
pub data Edge {
  bit: Bit,
  is_on: Bool,
  // The first flicker of the burst that made the change.
  started_at: Duration,
  // When the input's method was satisfied, which may lie between two samples.
  confirmed_at: Duration,
}

// A worn contact bounces for much longer than it used to, and a chattering one won't hold still. A
// disagreeing pair has been out of step for its timeout.
pub type Fault = worn(Bit) | chattering(Bit) | disagreeing(Bit, Bit)

pub Fault is Bytes

Fault is Shown {
  fn text(self) -> Text {
    match self {
      :worn(bit) => "input {bit} is worn"
      :chattering(bit) => "input {bit} is chattering"
      :disagreeing(first, second) => "inputs {first} and {second} disagree"
    }
  }
}

// A fault is flagged once when it appears, and cleared once when it goes, each with its time.
pub type Event = edge(Edge) | flagged(Fault, Duration) | cleared(Fault, Duration)

// Returns the time at which the event became certain.
pub fn Event.confirmed_at(self) -> Duration {
  match self {
    :edge(edge) => edge.confirmed_at
    :flagged(_, at) | :cleared(_, at) => at
  }
}
