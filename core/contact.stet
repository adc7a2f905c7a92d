// Debounces one input. A Contact knows nothing of any other input.

import ../specs/events { are_on_time, flag_after, is_about, is_in_order, level_after, level_at }
import ./deadlines { deadline_after, is_due }
import ./event { Edge, Event, Fault }
import ./history { SavedInput }
import ./learning
import ./moves { Moves, moves_in }
import ./settings { BounceTimes, Input }
import ./wear { Wear }

// A run of flickers. It ends once the input has been still for its waiting time, or with
// `integrate`, once time at either level, less time at the other, reaches that.
pub data Burst { started_at: Duration, last_flicker: Duration, flickers: Int }

// Returns how long the contact bounced, which is 0 for a clean change.
pub fn Burst.length(self) -> Duration { @last_flicker - @started_at }

// Returns whether the burst left the input where it found it.
pub fn Burst.is_glitch(self) -> Bool { @flickers % 2 == 0 }

// What's known about one input, as of the latest sample.
pub data Status {
  // The level that was last reported.
  is_on: Bool,
  // Whether a burst is under way.
  is_bouncing: Bool,
  wait: Duration,
  // The latest burst that has ended.
  last_burst: Burst?,
  // How many bursts have ended at a new level, and how many where they began.
  changes: Int,
  glitches: Int,
  // The median bounce of the last 15 changes each way, and what that's judged against.
  recent_bounce: BounceTimes,
  baseline: BounceTimes,
  is_worn: Bool,
  is_chattering: Bool,
}

// When a switch was replaced during a burst, and the wait that the rest of that burst goes by.
pub data Handover { at: Duration, wait: Duration }

pub type Contact {
  pub readonly input: Input,
  // The latest raw reading.
  pub readonly reads_on: Bool,
  // The level that was last reported.
  pub readonly is_on: Bool,
  // What has been learned, from which the wait follows.
  pub readonly aim: Duration,
  // The burst that's under way. It ends once either level has served the wait.
  pub readonly burst: Burst? = none,
  // How much of the wait had been served by the last flicker, for the level that's being read and
  // for the other. Only `integrate` earns any.
  pub readonly credit: Duration = 0s,
  pub readonly other_credit: Duration = 0s,
  // The first flicker of the bounce that the wait learns from. It's that of the latest burst,
  // unless `integrate` has joined that burst to earlier ones. It isn't read before the first burst.
  pub readonly bounce_started_at: Duration = 0s,
  // Whether the next burst to end began before this run did, so that its length isn't known.
  has_missed_start: Bool = false,
  // Set while the burst that's under way is a replaced switch's, and so only decides the level.
  pub readonly handover: Handover? = none,
  last_burst: Burst? = none,
  changes: Int = 0,
  glitches: Int = 0,
  pub readonly wear: Wear,
}
  claim 0s < @input.min_wait <= learning.wait_for(@input, @aim) <= @input.max_wait
  claim @input.has_valid_waits() and @input.max_burst >= 0s
  claim if @handover is some(handover) {
    @input.min_wait <= handover.wait <= @input.max_wait and @last_burst is none
  }

// What holds between calls, where `now` is the time of the latest reading.
pub spec fn Contact.is_valid_at(self, now: Duration) -> Bool {
  if @burst is some(burst) {
    @bounce_started_at <= burst.started_at <= burst.last_flicker <= now
      and @could_have_earned(@credit, burst)
      and @could_have_earned(@other_credit, burst)
  } else {
    @is_on == @reads_on
      and @credit == 0s
      and @other_credit == 0s
      and @handover is none
      and (@last_burst is none or @bounce_started_at <= now)
  }
}

spec fn Contact.could_have_earned(self, credit: Duration, burst: Burst) -> Bool {
  if @input.method is :integrate {
    0s <= credit < @wait() and credit <= burst.length()
  } else {
    credit == 0s
  }
}

// Whether an edge is dated from the burst that's under way, and took at least a wait to confirm.
spec fn Contact.is_from_burst(self, edge: Edge, now: Duration) -> Bool {
  @burst?.started_at == edge.started_at
    and edge.is_on == @reads_on
    and edge.started_at + @wait() <= edge.confirmed_at <= now
}

// Whether an edge is the one that `eager` reports for a burst that has just started.
spec fn Contact.is_eager_start(self, edge: Edge, now: Duration) -> Bool {
  @input.method is :eager
    and @burst == Burst { started_at: now, last_flicker: now, flickers: 1 }
    and edge.is_on == @reads_on
    and edge.started_at == now
    and edge.confirmed_at == now
}

pub spec fn Contact.has_fault(self, fault: Fault) -> Bool {
  (fault == :worn(@input.bit) and @wear.is_worn())
    or (fault == :chattering(@input.bit) and @is_chattering())
}

// The edges that a reading will give.
pub spec fn Contact.moves(self, now: Duration, reads_on: Bool) -> Moves {
  has_ended = is_due(@deadline(), now)
  Moves {
    at_deadline: if has_ended and @reads_on != @is_on { @deadline() } else { none },
    at_flicker: @input.method is :eager and reads_on != @reads_on and (has_ended or @burst is none),
  }
}

pub fn Contact.new(input: Input, is_on: Bool) -> Contact {
  require input.has_valid_waits(), input.max_burst >= 0s
  claim result.input == input and result.is_on == is_on and result.burst is none
  claim every fault: Fault { not result.has_fault(fault) }

  // A history only holds what was measured, so it starts with no baseline, whatever is given.
  claim result.wear.baseline() == BounceTimes {}

  Contact { input, reads_on: is_on, is_on, aim: input.starting_wait(), wear: Wear.new() }
}

// Returns a contact at rest at its saved level. Give it its first reading next, by `update`.
pub fn Contact.restore(input: Input, saved: SavedInput, first_reading: Bool) -> Contact {
  require input.has_valid_waits(), input.max_burst >= 0s
  claim result.input == input and result.is_on == saved.is_on and result.burst is none
  claim result.wear == saved.wear
  claim every fault: Fault {
    result.has_fault(fault) == (fault == :worn(input.bit) and saved.wear.is_worn())
  }

  Contact {
    input,
    reads_on: saved.is_on,
    is_on: saved.is_on,
    aim: learning.after_restart(input, saved.aim),
    has_missed_start: first_reading != saved.is_on,
    changes: saved.changes,
    glitches: saved.glitches,
    wear: saved.wear,
  }
}

// Takes a reading. The one before it is taken to have held until now.
pub fn Contact.update(edit self, now: Duration, reads_on: Bool) -> List<Event> {
  proved require @is_valid_at(now)
  spec before = old self

  claim @is_valid_at(now) and @input == before.input and @reads_on == reads_on
  claim is_in_order(result) and every event in result { is_about(event, :input(@input.bit)) }
  claim level_after(before.is_on, result) == @is_on
  claim moves_in(result) == before.moves(now, reads_on)
  claim every at: Duration {
    (level_at(before.is_on, result, at) != before.is_on)
      == before.moves(now, reads_on).have_flipped(now, at)
  }

  claim every fault: Fault {
    flag_after(fault, before.has_fault(fault), result) == @has_fault(fault)
  }

  // A burst starts at a flicker, and takes in each later one until a pause serves the rest of the
  // wait.
  spec has_flickered = reads_on != before.reads_on
  claim if before.burst is some(earlier)
      and now - earlier.last_flicker < before.wait() - before.credit {
    @wait() == before.wait()
      and @burst is some(burst)
      and burst.started_at == earlier.started_at
      and burst.last_flicker == (if has_flickered { now } else { earlier.last_flicker })
      and burst.flickers == earlier.flickers + Int(has_flickered)
  } else if has_flickered {
    @burst == Burst { started_at: now, last_flicker: now, flickers: 1 }
  } else {
    @burst is none
  }

  claim every event in result {
    if event is :edge(edge) {
      before.is_from_burst(edge, now) or @is_eager_start(edge, now)
    }
  }

  claim are_on_time(result, before.deadline(), now) and not is_due(@deadline(), now)

  // A replaced switch's burst adds nothing to the history, however long it goes on.
  claim if before.handover is not none {
    identical(@save(), SavedInput { ..before.save(), is_on: @is_on })
  }

  claim @handover == if is_due(before.deadline(), now) { none } else { before.handover }

  // Only a burst that ends is measured.
  claim if not is_due(before.deadline(), now) { @wear == before.wear }

  // A reading that repeats the last one can be skipped until the deadline.
  claim if reads_on == before.reads_on and not is_due(before.deadline(), now) {
    identical(self, before) and result == []
  }

  var events = @hold_until(now)
  if reads_on != @reads_on and @flicker(now) is some(event) { events.push(event) }
  events
}

// Returns what `update` would do, for claims to name.
pub fn Contact.updated(self, now: Duration, reads_on: Bool) -> (Contact, List<Event>) {
  proved require @is_valid_at(now)

  var contact = self
  events = contact.update(now, reads_on)
  (contact, events)
}

// Starts afresh from the latest reading, which was taken at `now`, and clears any faults.
pub fn Contact.replace_switch(edit self, now: Duration) -> List<Event> {
  proved require @is_valid_at(now)

  var events = List<Event>()
  if @wear.is_worn() { events.push(:cleared(:worn(@input.bit), now)) }
  if @is_chattering() { events.push(:cleared(:chattering(@input.bit), now)) }

  fresh = Contact.new(@input, @is_on)
  self = if @burst is none {
    fresh
  } else {
    // The burst goes on at either level, or the rest of it would pass for another change. A shorter
    // wait could have run out already.
    Contact {
      ..fresh,
      reads_on: @reads_on,
      burst: @burst,
      credit: @credit,
      other_credit: @other_credit,
      bounce_started_at: @bounce_started_at,
      handover: Handover { at: now, wait: max(@wait(), fresh.wait()) },
    }
  }

  events
}

pub fn Contact.wait(self) -> Duration { @handover?.wait else learning.wait_for(@input, @aim) }

// Returns the next time at which the contact changes if its reading doesn't.
pub fn Contact.deadline(self) -> Duration? {
  burst = try @burst
  deadline_after(burst.last_flicker, @wait_left())
}

pub fn Contact.status(self) -> Status {
  Status {
    is_on: @is_on,
    is_bouncing: @burst is not none,
    wait: learning.wait_for(@input, @aim),
    last_burst: @last_burst,
    changes: @changes,
    glitches: @glitches,
    recent_bounce: @wear.recent(),
    baseline: @wear.baseline(@input.baseline),
    is_worn: @wear.is_worn(),
    is_chattering: @is_chattering(),
  }
}

pub fn Contact.save(self) -> SavedInput {
  SavedInput {
    bit: @input.bit,
    is_on: @is_on,
    aim: @aim,
    changes: @changes,
    glitches: @glitches,
    wear: @wear,
  }
}

fn Contact.is_chattering(self) -> Bool {
  burst = @burst else return false
  burst.last_flicker - (@handover?.at else burst.started_at) > @input.max_burst
}

// Returns how long the input has to be still after its last flicker, for the burst to end.
fn Contact.wait_left(self) -> Duration { @wait() - @credit }

// Lets time pass with the reading unchanged.
fn Contact.hold_until(edit self, now: Duration) -> List<Event> {
  proved require @is_valid_at(now)
  claim moves_in(result) == (old self).moves(now, @reads_on)
  claim every at: Duration {
    (level_at(old @is_on, result, at) != old @is_on) == is_due(moves_in(result).at_deadline, at)
  }

  claim every fault: Fault {
    flag_after(fault, (old self).has_fault(fault), result) == @has_fault(fault)
  }

  burst = @burst else return []
  if now - burst.last_flicker < @wait_left() { return [] }

  ended_at = burst.last_flicker + @wait_left()
  var events = List<Event>()
  if @reads_on != @is_on { events.push(@confirm(burst.started_at, ended_at)) }
  events.append(@end_burst(burst, ended_at))
  events
}

fn Contact.flicker(edit self, now: Duration) -> Event? {
  event = if @burst is some(burst) { @extend_burst(burst, now) } else { @start_burst(now) }
  @reads_on = not @reads_on
  event
}

fn Contact.start_burst(edit self, now: Duration) -> Event? {
  var is_same_bounce = false
  if @last_burst is some(last) {
    pause = now - last.last_flicker
    @aim = learning.after_pause(@input, @aim, pause)
    is_same_bounce = learning.continues_bounce(@input, pause)
  }

  if not is_same_bounce { @bounce_started_at = now }
  @burst = Burst { started_at: now, last_flicker: now, flickers: 1 }
  if @input.method is :eager { @confirm(now, now) } else { none }
}

fn Contact.extend_burst(edit self, burst: Burst, now: Duration) -> Event? {
  if @input.method is :integrate {
    // The level that held gains that time, and the other loses it. Then they change places.
    held = now - burst.last_flicker
    @credit += held
    @other_credit = max(@other_credit - held, 0s)
    swap(edit @credit, edit @other_credit)
  }

  was_chattering = @is_chattering()
  @burst = Burst { ..burst, last_flicker: now, flickers: one_more(burst.flickers) }
  announce(:chattering(@input.bit), was_chattering, @is_chattering(), now)
}

fn Contact.end_burst(edit self, burst: Burst, ended_at: Duration) -> List<Event> {
  var events = List<Event>()
  if @is_chattering() { events.push(:cleared(:chattering(@input.bit), ended_at)) }
  @burst = none
  @credit = 0s
  @other_credit = 0s
  if @handover is not none {
    @handover = none
    return events
  }

  @last_burst = burst

  // The wait learns from the whole bounce, but wear doesn't, since that may be a run of spikes.
  whole_bounce = burst.last_flicker - @bounce_started_at
  if burst.is_glitch() { @glitches = one_more(@glitches) } else { @changes = one_more(@changes) }
  if burst.is_glitch() or @has_missed_start {
    @aim = learning.after_partial_bounce(@input, @aim, whole_bounce)
  } else {
    @aim = learning.after_change(@input, @aim, whole_bounce)
    if @judge_wear(burst, ended_at) is some(event) { events.push(event) }
  }

  @has_missed_start = false
  events
}

fn Contact.judge_wear(edit self, burst: Burst, at: Duration) -> Event? {
  // The end of a long bounce looks like a short one, and mustn't pass for a recovery.
  continues_bounce = @bounce_started_at < burst.started_at
  if continues_bounce and @wear.is_worn_toward(@is_on) { return none }

  was_worn = @wear.is_worn()
  @wear.record(@input, @is_on, burst.length())
  announce(:worn(@input.bit), was_worn, @wear.is_worn(), at)
}

fn Contact.confirm(edit self, started_at: Duration, confirmed_at: Duration) -> Event {
  @is_on = not @is_on
  :edge(Edge { bit: @input.bit, is_on: @is_on, started_at, confirmed_at })
}

// A sample adds at most one to a count, so at a sample every nanosecond, it lasts for 292 years.
fn one_more(count: Int) -> Int {
  count.checked_add(1) else panic("a count of flickers or bursts stays below 2^63")
}

// Returns the event for a fault that has just come or gone.
table announce(fault: Fault, was_present: Bool, is_present: Bool, at: Duration) -> Event? {
  _ | false | true  | _ => :flagged(fault, at)
  _ | true  | false | _ => :cleared(fault, at)
  _ | _     | _     | _ => none
}
