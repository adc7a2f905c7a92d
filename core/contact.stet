// Debounces one input. A Contact knows nothing of any other input.

import ../specs/events { are_on_time, flag_after, is_about, is_in_order, level_after, level_at }
import ./burst { Burst, OpenBurst, one_more }
import ./deadlines { is_due }
import ./event { Edge, Event, Fault }
import ./history { SavedInput }
import ./learning
import ./moves { Moves, moves_in }
import ./settings { BounceTimes, Input }
import ./wear { Wear }

// What's known about one input, as of the latest sample.
pub data Status {
  // The level that was last reported.
  is_on: Bool,
  // Whether a burst is under way.
  is_bouncing: Bool,
  wait: Duration,
  // The latest burst that has ended.
  last_burst: Burst?,
  // How many bursts have ended at a new level, and how many where they began.
  changes: Int,
  glitches: Int,
  // The median bounce of the last 15 changes each way, and what that's judged against.
  recent_bounce: BounceTimes,
  baseline: BounceTimes,
  is_worn: Bool,
  is_chattering: Bool,
}

// The latest burst that has ended, and the first flicker of the bounce that it was part of.
data EndedBurst { burst: Burst, bounce_started_at: Duration }

pub type Contact {
  pub readonly input: Input,
  // The latest raw reading.
  pub readonly reads_on: Bool,
  // The level that was last reported.
  pub readonly is_on: Bool,
  // What has been learned, from which the wait follows.
  pub readonly aim: Duration,
  pub readonly burst: OpenBurst? = none,
  last: EndedBurst? = none,
  changes: Int = 0,
  glitches: Int = 0,
  pub readonly wear: Wear,
}
  claim 0s < @input.min_wait <= learning.wait_for(@input, @aim) <= @input.max_wait
  claim @input.has_valid_waits() and @input.max_burst >= 0s

  // Only a replaced switch's burst goes by a wait other than the input's.
  claim if @burst is some(burst) {
    if burst.origin is :old_switch(_) {
      learning.wait_for(@input, @aim) <= burst.wait <= @input.max_wait and @last is none
    } else {
      burst.wait == learning.wait_for(@input, @aim)
    }
  }

// What holds between calls, where `now` is the time of the latest reading.
pub spec fn Contact.is_valid_at(self, now: Duration) -> Bool {
  if @burst is some(burst) {
    burst.is_valid_at(@input.method, now)
  } else {
    @is_on == @reads_on and (@last?.bounce_started_at else now) <= now
  }
}

// Whether a burst is under way that belongs to a switch which has been replaced.
pub spec fn Contact.has_old_burst(self) -> Bool {
  @burst is some(burst) and burst.origin is :old_switch(_)
}

// Whether an edge is dated from the burst that's under way, and took at least a wait to confirm.
spec fn Contact.is_from_burst(self, edge: Edge, now: Duration) -> Bool {
  @burst is some(burst)
    and edge.started_at == burst.so_far.started_at
    and edge.is_on == @reads_on
    and edge.started_at + burst.wait <= edge.confirmed_at <= now
}

// Whether an edge is the one that `eager` reports for a burst that has just started.
spec fn Contact.is_eager_start(self, edge: Edge, now: Duration) -> Bool {
  @input.method is :eager
    and @burst?.so_far == Burst { started_at: now, last_flicker: now, flickers: 1 }
    and edge.is_on == @reads_on
    and edge.started_at == now
    and edge.confirmed_at == now
}

pub spec fn Contact.has_fault(self, fault: Fault) -> Bool {
  (fault == :worn(@input.bit) and @wear.is_worn())
    or (fault == :chattering(@input.bit) and @is_chattering())
}

// The edges that a reading will give.
pub spec fn Contact.moves(self, now: Duration, reads_on: Bool) -> Moves {
  has_ended = is_due(@deadline(), now)
  Moves {
    at_deadline: if has_ended and @reads_on != @is_on { @deadline() } else { none },
    at_flicker: @input.method is :eager and reads_on != @reads_on and (has_ended or @burst is none),
  }
}

pub fn Contact.new(input: Input, is_on: Bool) -> Contact {
  require input.has_valid_waits(), input.max_burst >= 0s
  claim result.input == input and result.is_on == is_on and result.burst is none
  claim every fault: Fault { not result.has_fault(fault) }

  // A history only holds what was measured, so it starts with no baseline, whatever is given.
  claim result.wear.baseline() == BounceTimes {}

  Contact { input, reads_on: is_on, is_on, aim: input.starting_wait(), wear: Wear.new() }
}

// Returns a contact at rest at its saved level. Give it its first reading next, by `update`, and
// then call `note_restart`.
pub fn Contact.restore(input: Input, saved: SavedInput) -> Contact {
  require input.has_valid_waits(), input.max_burst >= 0s
  claim result.input == input and result.is_on == saved.is_on and result.burst is none
  claim result.wear == saved.wear
  claim every fault: Fault {
    result.has_fault(fault) == (fault == :worn(input.bit) and saved.wear.is_worn())
  }

  Contact {
    input,
    reads_on: saved.is_on,
    is_on: saved.is_on,
    aim: learning.after_restart(input, saved.aim),
    changes: saved.changes,
    glitches: saved.glitches,
    wear: saved.wear,
  }
}

// Notes that any burst which a run's first reading has started really began before the run did.
pub fn Contact.note_restart(edit self) {
  if edit @burst is some(burst) and burst.origin is :seen { burst.origin = :restart }
}

// Takes a reading. The one before it is taken to have held until now.
pub fn Contact.update(edit self, now: Duration, reads_on: Bool) -> List<Event> {
  proved require @is_valid_at(now)
  spec before = old self

  claim @is_valid_at(now) and @input == before.input and @reads_on == reads_on
  claim is_in_order(result) and every event in result { is_about(event, :input(@input.bit)) }
  claim level_after(before.is_on, result) == @is_on
  claim moves_in(result) == before.moves(now, reads_on)
  claim every at: Duration {
    (level_at(before.is_on, result, at) != before.is_on)
      == before.moves(now, reads_on).have_flipped(now, at)
  }

  claim every fault: Fault {
    flag_after(fault, before.has_fault(fault), result) == @has_fault(fault)
  }

  // A burst starts at a flicker, and takes in each later one until a pause serves the rest of the
  // wait.
  spec has_flickered = reads_on != before.reads_on
  claim if before.burst is some(earlier)
      and now - earlier.so_far.last_flicker < earlier.wait_left() {
    @wait() == before.wait()
      and @burst is some(burst)
      and burst.wait == earlier.wait
      and burst.origin == earlier.origin
      and burst.so_far.started_at == earlier.so_far.started_at
      and burst.so_far.last_flicker
        == (if has_flickered { now } else { earlier.so_far.last_flicker })
      and burst.so_far.flickers == earlier.so_far.flickers + Int(has_flickered)
  } else if has_flickered {
    @burst is some(burst)
      and burst.origin is :seen
      and burst.so_far == Burst { started_at: now, last_flicker: now, flickers: 1 }
  } else {
    @burst is none
  }

  claim every event in result {
    if event is :edge(edge) {
      before.is_from_burst(edge, now) or @is_eager_start(edge, now)
    }
  }

  claim are_on_time(result, before.deadline(), now) and not is_due(@deadline(), now)

  // A replaced switch's burst adds nothing to the history, however long it goes on.
  claim if before.has_old_burst() {
    identical(@save(), SavedInput { ..before.save(), is_on: @is_on })
  }

  claim @has_old_burst() == (before.has_old_burst() and not is_due(before.deadline(), now))

  // Only a burst that ends is measured.
  claim if not is_due(before.deadline(), now) { @wear == before.wear }

  // A reading that repeats the last one can be skipped until the deadline.
  claim if reads_on == before.reads_on and not is_due(before.deadline(), now) {
    identical(self, before) and result == []
  }

  var events = @hold_until(now)
  if reads_on != @reads_on and @flicker(now) is some(event) { events.push(event) }
  events
}

// Returns what `update` would do, for claims to name.
pub fn Contact.updated(self, now: Duration, reads_on: Bool) -> (Contact, List<Event>) {
  proved require @is_valid_at(now)

  var contact = self
  events = contact.update(now, reads_on)
  (contact, events)
}

// Starts afresh from the latest reading, which was taken at `now`, and clears any faults.
pub fn Contact.replace_switch(edit self, now: Duration) -> List<Event> {
  proved require @is_valid_at(now)

  var events = List<Event>()
  if @wear.is_worn() { events.push(:cleared(:worn(@input.bit), now)) }
  if @is_chattering() { events.push(:cleared(:chattering(@input.bit), now)) }

  // A burst goes on at either level, or the rest of it would pass for another change.
  fresh = Contact.new(@input, @is_on)
  burst = @burst.map(open => open.after_replacement(now, fresh.wait()))
  self = Contact { ..fresh, reads_on: @reads_on, burst }
  events
}

pub fn Contact.wait(self) -> Duration { learning.wait_for(@input, @aim) }

// Returns the next time at which the contact changes if its reading doesn't.
pub fn Contact.deadline(self) -> Duration? { (try @burst).deadline() }

pub fn Contact.status(self) -> Status {
  Status {
    is_on: @is_on,
    is_bouncing: @burst is not none,
    wait: @wait(),
    last_burst: @last?.burst,
    changes: @changes,
    glitches: @glitches,
    recent_bounce: @wear.recent(),
    baseline: @wear.baseline(@input.baseline),
    is_worn: @wear.is_worn(),
    is_chattering: @is_chattering(),
  }
}

pub fn Contact.save(self) -> SavedInput {
  SavedInput {
    bit: @input.bit,
    is_on: @is_on,
    aim: @aim,
    changes: @changes,
    glitches: @glitches,
    wear: @wear,
  }
}

fn Contact.is_chattering(self) -> Bool {
  @burst is some(burst) and burst.time_flickering() > @input.max_burst
}

// Lets time pass with the reading unchanged.
fn Contact.hold_until(edit self, now: Duration) -> List<Event> {
  proved require @is_valid_at(now)
  claim moves_in(result) == (old self).moves(now, @reads_on)
  claim every at: Duration {
    (level_at(old @is_on, result, at) != old @is_on) == is_due(moves_in(result).at_deadline, at)
  }

  claim every fault: Fault {
    flag_after(fault, (old self).has_fault(fault), result) == @has_fault(fault)
  }

  burst = @burst else return []
  if now - burst.so_far.last_flicker < burst.wait_left() { return [] }

  ended_at = burst.so_far.last_flicker + burst.wait_left()
  var events = List<Event>()
  if @reads_on != @is_on { events.push(@confirm(burst.so_far.started_at, ended_at)) }
  if @is_chattering() { events.push(:cleared(:chattering(@input.bit), ended_at)) }
  if @end_burst(burst, ended_at) is some(event) { events.push(event) }
  events
}

fn Contact.flicker(edit self, now: Duration) -> Event? {
  @reads_on = not @reads_on
  was_chattering = @is_chattering()
  edit burst = @burst else return @start_burst(now)
  burst.add_flicker(@input.method, now)
  announce(:chattering(@input.bit), was_chattering, @is_chattering(), now)
}

fn Contact.start_burst(edit self, now: Duration) -> Event? {
  proved require @burst is none

  var bounce_started_at = now
  if @last is some(last) {
    pause = now - last.burst.last_flicker
    @aim = learning.after_pause(@input, @aim, pause)
    if learning.joins_bursts(@input, pause) { bounce_started_at = last.bounce_started_at }
  }

  so_far = Burst { started_at: now, last_flicker: now, flickers: 1 }
  @burst = OpenBurst { so_far, wait: @wait(), bounce_started_at }
  if @input.method is :eager { @confirm(now, now) } else { none }
}

// Adds what a burst can tell to the history, and returns any flag or clear of wear.
fn Contact.end_burst(edit self, burst: OpenBurst, ended_at: Duration) -> Event? {
  @burst = none
  match burst.origin {
    :seen if not burst.so_far.is_glitch() => {
      @tally(burst)
      @aim = learning.after_change(@input, @aim, burst.bounce_length())
      @judge_wear(burst, ended_at)
    }
    :seen | :restart => {
      @tally(burst)
      @aim = learning.after_partial_bounce(@input, @aim, burst.bounce_length())
      none
    }
    :old_switch(_) => none
  }
}

fn Contact.tally(edit self, ended: OpenBurst) {
  proved require @burst is none

  burst = ended.so_far
  @last = EndedBurst { burst, bounce_started_at: ended.bounce_started_at }
  if burst.is_glitch() { @glitches = one_more(@glitches) } else { @changes = one_more(@changes) }
}

fn Contact.judge_wear(edit self, burst: OpenBurst, at: Duration) -> Event? {
  // The end of a long bounce looks like a short one, and mustn't pass for a recovery.
  if burst.continues_bounce() and @wear.is_worn_toward(@is_on) { return none }

  // The wait learns from the whole bounce, but wear doesn't, since that may be a run of spikes.
  was_worn = @wear.is_worn()
  @wear.record(@input, @is_on, burst.so_far.length())
  announce(:worn(@input.bit), was_worn, @wear.is_worn(), at)
}

fn Contact.confirm(edit self, started_at: Duration, confirmed_at: Duration) -> Event {
  @is_on = not @is_on
  :edge(Edge { bit: @input.bit, is_on: @is_on, started_at, confirmed_at })
}

// Returns the event for a fault that has just come or gone.
table announce(fault: Fault, was_present: Bool, is_present: Bool, at: Duration) -> Event? {
  _ | false | true  | _ => :flagged(fault, at)
  _ | true  | false | _ => :cleared(fault, at)
  _ | _     | _     | _ => none
}
