// Debounces one input. A Contact knows nothing of any other input.

import ./event { Edge, Event }
import ./settings { Input }

// A burst that may still get more flickers. It ends once the input has been still for its wait.
data OpenBurst { started_at: Duration, last_flicker: Duration }

pub type Contact {
  pub readonly input: Input,
  // The latest raw reading.
  pub readonly reads_on: Bool,
  // The level that was last reported.
  pub readonly is_on: Bool,
  pub readonly wait: Duration,
  burst: OpenBurst? = none,
}

pub fn Contact.new(input: Input, is_on: Bool) -> Contact {
  Contact { input, reads_on: is_on, is_on, wait: input.max_wait }
}

// Takes a reading. The one before it is taken to have held until now.
pub fn Contact.update(edit self, now: Duration, reads_on: Bool) -> List<Event> {
  var events = List<Event>()
  @hold_until(now, edit events)
  if reads_on != @reads_on { @flicker(now) }
  events
}

// Returns the next time at which the contact changes if its reading doesn't.
pub fn Contact.deadline(self) -> Duration? {
  burst = try @burst
  burst.last_flicker + @wait
}

fn Contact.hold_until(edit self, now: Duration, edit events: List<Event>) {
  burst = @burst else return
  if now - burst.last_flicker < @wait { return }
  if @reads_on != @is_on {
    @confirm(burst.started_at, burst.last_flicker + @wait, edit events)
  }

  @burst = none
}

fn Contact.flicker(edit self, now: Duration) {
  @reads_on = not @reads_on
  if edit @burst is some(burst) {
    burst.last_flicker = now
  } else {
    @burst = OpenBurst { started_at: now, last_flicker: now }
  }
}

fn Contact.confirm(
  edit self,
  started_at: Duration,
  confirmed_at: Duration,
  edit events: List<Event>,
) {
  @is_on = not @is_on
  events.push(:edge(Edge { bit: @input.bit, is_on: @is_on, started_at, confirmed_at }))
}
