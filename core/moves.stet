// What a pair is told about each of its inputs after a sample.

import ../specs/events { events_of }
import ./deadlines { is_due, is_on_time }
import ./event { Edge, Event }
import ./settings { Bit }

// The edges that one sample gives an input. There's at most one from a burst that ended at its
// deadline, and then one from `eager` at the first flicker of the next.
pub data Moves { at_deadline: Duration? = none, at_flicker: Bool = false }

pub spec fn Moves.are_on_time(self, deadline: Duration?, now: Duration) -> Bool {
  if @at_deadline is some(at) { is_on_time(at, deadline, now) } else { true }
}

// Whether the moves of a sample at `now` have left the input at its other level, as of a time.
pub spec fn Moves.have_flipped(self, now: Duration, at: Duration) -> Bool {
  is_due(@at_deadline, at) != (@at_flicker and now <= at)
}

// Picks an input's edges out of a sample's events.
pub fn moves_of(bit: Bit, events: [Event]) -> Moves {
  claim result == moves_in(events_of(:input(bit), events))

  var moves = Moves {}
  for index, event in events {
    invariant moves == moves_in(events_of(:input(bit), events[..index]))

    if event is :edge(edge) and edge.bit == bit { moves = moves.with_edge(edge) }
  }

  moves
}

// The moves in one input's events.
pub spec fn moves_in(events: [Event]) -> Moves {
  claim if result.at_deadline is some(at) {
    any event in events { event.confirmed_at() == at }
  }

  last = events.last() else return Moves {}
  earlier = moves_in(events[..events.size - 1])
  if last is :edge(edge) { earlier.with_edge(edge) } else { earlier }
}

// Only `eager`'s edge at a first flicker is confirmed at its own date. Any other ends a burst,
// which takes at least a wait, and no wait is zero. `Contact.update` claims that the moves which
// are read from its edges in this way are the ones that it made.
fn Moves.with_edge(self, edge: Edge) -> Moves {
  if edge.confirmed_at == edge.started_at {
    Moves { ..self, at_flicker: true }
  } else {
    Moves { ..self, at_deadline: edge.confirmed_at }
  }
}
