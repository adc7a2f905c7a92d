// Times how long a pair's reported levels disagree. It only reads edges, so being in a pair never
// changes how an input is debounced.

import ./event { Event, Fault }
import ./settings { Pair }

type State = agreeing | disagreeing_since(Duration) | flagged

pub type PairWatch { pair: Pair, first_is_on: Bool, second_is_on: Bool, state: State }

pub fn PairWatch.new(
  pair: Pair,
  now: Duration,
  first_is_on: Bool,
  second_is_on: Bool,
) -> PairWatch {
  state: State = if pair.agrees(first_is_on, second_is_on) {
    :agreeing
  } else {
    :disagreeing_since(now)
  }

  PairWatch { pair, first_is_on, second_is_on, state }
}

// Reads the events since the last call, in order of confirmation, and returns the pair's own.
pub fn PairWatch.update(edit self, now: Duration, input_events: [Event]) -> List<Event> {
  claim every event in result {
    event is :flagged(:disagreeing(_, _), _) | :cleared(:disagreeing(_, _), _)
  }

  var events = List<Event>(), changed_at: Duration? = none
  for event in input_events {
    :edge(edge) = event else continue
    if edge.bit != @pair.first and edge.bit != @pair.second { continue }

    // Edges at the same instant are judged together. Otherwise two contacts that are shorted
    // together would seem to agree for a moment each time that they moved.
    if changed_at is some(at) and at < edge.confirmed_at { @judge(at, edit events) }
    if edge.bit == @pair.first { @first_is_on = edge.is_on } else { @second_is_on = edge.is_on }
    changed_at = edge.confirmed_at
  }

  if changed_at is some(at) { @judge(at, edit events) }
  @flag_if_overdue(now, edit events)
  events
}

// Returns when the pair will be flagged, if neither contact moves.
pub fn PairWatch.deadline(self) -> Duration? {
  if @state is :disagreeing_since(since) { since + @pair.timeout } else { none }
}

pub fn PairWatch.is_flagged(self) -> Bool { @state is :flagged }

pub fn PairWatch.fault(self) -> Fault { :disagreeing(@pair.first, @pair.second) }

// Takes account of the levels having changed at a given time.
fn PairWatch.judge(edit self, at: Duration, edit events: List<Event>) {
  @flag_if_overdue(at, edit events)
  if @pair.agrees(@first_is_on, @second_is_on) {
    if @is_flagged() { events.push(:cleared(@fault(), at)) }
    @state = :agreeing
  } else if @state is :agreeing {
    @state = :disagreeing_since(at)
  }
}

fn PairWatch.flag_if_overdue(edit self, now: Duration, edit events: List<Event>) {
  if @state is :disagreeing_since(since) and now - since >= @pair.timeout {
    @state = :flagged
    events.push(:flagged(@fault(), since + @pair.timeout))
  }
}
