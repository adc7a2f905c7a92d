// Times how long a pair's reported levels disagree. It only reads edges, so being in a pair never
// changes how an input is debounced.

import ../specs/events { Source, are_on_time, flag_after, is_about, is_in_order }
import ./deadlines { deadline_after, is_due, is_no_later }
import ./event { Event, Fault }
import ./moves { Moves }
import ./settings { Pair }

pub type PairWatch {
  pub readonly pair: Pair,
  pub readonly is_agreeing: Bool,
  pub readonly is_flagged: Bool = false,
  // When the latest disagreement began, and when the contacts last came to agree.
  pub readonly parted_at: Duration,
  pub readonly met_at: Duration,
  // Whether the latest disagreement was flagged in an earlier run, and so has served its timeout.
  pub readonly is_carried_over: Bool = false,
}
  claim @pair.timeout > 0s

// What holds between calls, where `now` is the time of the latest sample.
pub spec fn PairWatch.is_valid_at(self, now: Duration) -> Bool {
  @parted_at <= now and @met_at <= now
}

// Whether an input's moves are no earlier than any that the pair has seen, and no later than now.
pub spec fn PairWatch.can_take(self, moves: Moves, now: Duration) -> Bool {
  at = moves.at_deadline else now
  @is_valid_at(at) and at <= now
}

pub fn PairWatch.new(
  pair: Pair,
  now: Duration,
  first_is_on: Bool,
  second_is_on: Bool,
) -> PairWatch {
  require pair.timeout > 0s

  is_agreeing = pair.agrees(first_is_on, second_is_on)
  PairWatch { pair, is_agreeing, parted_at: now, met_at: now }
}

// Returns this new watch for a pair that an earlier run had flagged. It stays so if it disagrees.
pub fn PairWatch.with_saved_flag(self) -> PairWatch {
  if @is_agreeing {
    self
  } else {
    PairWatch { ..self, is_flagged: true, is_carried_over: true }
  }
}

// Takes the edges that a sample gave each contact, and returns the pair's own events.
//
// Edges at deadlines are judged before those that the sample's word caused, even at the same
// instant. Noise on another input could have brought a sample between the two, and mustn't matter.
pub fn PairWatch.update(edit self, now: Duration, first: Moves, second: Moves) -> List<Event> {
  proved require @can_take(first, now), @can_take(second, now)
  claim @is_valid_at(now) and @pair == old @pair
  claim is_in_order(result) and flag_after(@fault(), old @is_flagged, result) == @is_flagged
  claim every event in result { is_about(event, @source()) and event.confirmed_at() <= now }
  claim not is_due(@deadline(), now)
  claim every deadline: Duration? {
    if is_no_later(deadline, (old self).deadline())
        and first.are_on_time(deadline, now)
        and second.are_on_time(deadline, now) {
      are_on_time(result, deadline, now)
    }
  }

  // A sample that moves neither contact can be skipped until the deadline.
  claim if first == Moves {} and second == Moves {} and not is_due((old self).deadline(), now) {
    self == old self and result == []
  }

  // When both contacts move together, they agree no more and no less than they did.
  var events = List<Event>()
  if first.at_deadline is some(a) and second.at_deadline is some(b) {
    if a != b {
      @move_one(min(a, b), edit events)
      @move_one(max(a, b), edit events)
    }
  } else if (first.at_deadline else second.at_deadline) is some(at) {
    @move_one(at, edit events)
  }

  if first.at_flicker != second.at_flicker { @move_one(now, edit events) }
  @flag_if_overdue(now, edit events)
  events
}

// Returns what `update` would do, for claims to name.
pub fn PairWatch.updated(
  self,
  now: Duration,
  first: Moves,
  second: Moves,
) -> (PairWatch, List<Event>) {
  proved require @can_take(first, now), @can_take(second, now)

  var watch = self
  events = watch.update(now, first, second)
  (watch, events)
}

// Returns when the pair will be flagged, if neither contact moves.
pub fn PairWatch.deadline(self) -> Duration? {
  if @is_timing() { deadline_after(@parted_at, @allowance()) } else { none }
}

pub fn PairWatch.fault(self) -> Fault { :disagreeing(@pair.first, @pair.second) }

pub spec fn PairWatch.has_fault(self, fault: Fault) -> Bool { @is_flagged and fault == @fault() }

pub spec fn PairWatch.source(self) -> Source { :pair(@pair.first, @pair.second) }

fn PairWatch.is_timing(self) -> Bool { not @is_agreeing and not @is_flagged }

// Returns how long the latest disagreement may go on from `parted_at` before it's flagged.
fn PairWatch.allowance(self) -> Duration {
  if @is_carried_over { 0s } else { @pair.timeout }
}

// Takes account of one contact having moved without the other.
fn PairWatch.move_one(edit self, at: Duration, edit events: List<Event>) {
  @flag_if_overdue(at, edit events)
  @is_agreeing = not @is_agreeing
  if @is_agreeing {
    if @is_flagged { events.push(:cleared(@fault(), at)) }
    @is_flagged = false
    @met_at = at
  } else if at > @met_at {
    // If they agreed for no time at all, the old disagreement goes on.
    @parted_at = at
    @is_carried_over = false
  }
}

fn PairWatch.flag_if_overdue(edit self, now: Duration, edit events: List<Event>) {
  if @is_timing() and now - @parted_at >= @allowance() {
    @is_flagged = true

    // A flag that was cleared by an agreement of no length comes back at that instant.
    events.push(:flagged(@fault(), max(@parted_at + @allowance(), @met_at)))
  }
}
