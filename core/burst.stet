// A run of flickers, both while it's under way and once it has ended.

import ./deadlines { deadline_after }
import ./settings { Method }

// A run of flickers. It ends once the input has been still for its waiting time, or with
// `integrate`, once time at either level, less time at the other, reaches that.
pub data Burst { started_at: Duration, last_flicker: Duration, flickers: Int }

// Returns how long the contact bounced, which is 0 for a clean change.
pub fn Burst.length(self) -> Duration { @last_flicker - @started_at }

// Returns whether the burst left the input where it found it.
pub fn Burst.is_glitch(self) -> Bool { @flickers % 2 == 0 }

// Where a burst came from. Every burst decides the level, but only one that was seen is measured.
//
// - seen began with a flicker of the present switch, in this run.
// - restart began before this run did, so its length isn't known.
// - old_switch was under way when the switch was replaced, and tells nothing about the new one.
pub type Origin = seen | restart | old_switch(replaced_at: Duration)

// A burst that's under way. It ends once either level has served its wait.
pub data OpenBurst {
  so_far: Burst,
  origin: Origin = :seen,
  // This is the input's wait when the burst began, unless a replacement has lengthened it.
  wait: Duration,
  // Integrate's counts as of the last flicker, for the level that's being read and for the other.
  // They stay at zero with the other methods.
  count: Duration = 0s,
  other_count: Duration = 0s,
  // The first flicker of the bounce that the wait will learn from. It's the burst's own, unless
  // `integrate` has joined the burst to earlier ones.
  bounce_started_at: Duration,
}

// What holds between calls, where `now` is the time of the latest reading.
pub spec fn OpenBurst.is_valid_at(self, method: Method, now: Duration) -> Bool {
  @bounce_started_at <= @so_far.started_at <= @so_far.last_flicker <= now
    and @could_have_reached(method, @count)
    and @could_have_reached(method, @other_count)
}

spec fn OpenBurst.could_have_reached(self, method: Method, count: Duration) -> Bool {
  if method is :integrate { 0s <= count < @wait and count <= @so_far.length() } else { count == 0s }
}

// Takes in another flicker, which has come before the deadline.
pub fn OpenBurst.add_flicker(edit self, method: Method, now: Duration) {
  if method is :integrate {
    // The level that held gains that time, and the other loses it. Then they change places.
    held = now - @so_far.last_flicker
    @count += held
    @other_count = max(@other_count - held, 0s)
    swap(edit @count, edit @other_count)
  }

  @so_far.last_flicker = now
  @so_far.flickers = one_more(@so_far.flickers)
}

// Returns the burst as it goes on after a replacement. It never takes a shorter wait, since that
// could have run out already.
pub fn OpenBurst.after_replacement(self, now: Duration, new_wait: Duration) -> OpenBurst {
  OpenBurst { ..self, origin: :old_switch(now), wait: max(@wait, new_wait) }
}

// Returns how long the input has to be still after its last flicker, for the burst to end.
pub fn OpenBurst.wait_left(self) -> Duration { @wait - @count }

pub fn OpenBurst.deadline(self) -> Duration? { deadline_after(@so_far.last_flicker, @wait_left()) }

// Returns how long the present switch has flickered in this burst, which is what counts as chatter.
pub fn OpenBurst.time_flickering(self) -> Duration {
  since = if @origin is :old_switch(replaced_at) { replaced_at } else { @so_far.started_at }
  @so_far.last_flicker - since
}

// Returns the length of the whole bounce, with any earlier bursts that this one was joined to.
pub fn OpenBurst.bounce_length(self) -> Duration { @so_far.last_flicker - @bounce_started_at }

pub fn OpenBurst.continues_bounce(self) -> Bool { @bounce_started_at < @so_far.started_at }

// A sample adds at most one to a count, so at a sample every nanosecond, it lasts for 292 years.
pub fn one_more(count: Int) -> Int {
  count.checked_add(1) else panic("a count of flickers or bursts stays below 2^63")
}
