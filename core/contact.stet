// Debounces one input. A Contact knows nothing of any other input.

import ./event { Edge, Event }
import ./settings { Input }

// A burst that may still get more flickers. It ends once the input has been still for its wait.
data OpenBurst {
  started_at: Duration,
  last_flicker: Duration,
  // How much of the wait had been served by the last flicker. Only `integrate` earns any.
  credit: Duration = 0s,
}

pub type Contact {
  pub readonly input: Input,
  // The latest raw reading.
  pub readonly reads_on: Bool,
  // The level that was last reported.
  pub readonly is_on: Bool,
  pub readonly wait: Duration,
  burst: OpenBurst? = none,
}

pub fn Contact.new(input: Input, is_on: Bool) -> Contact {
  Contact { input, reads_on: is_on, is_on, wait: input.max_wait }
}

// Takes a reading. The one before it is taken to have held until now.
pub fn Contact.update(edit self, now: Duration, reads_on: Bool) -> List<Event> {
  var events = List<Event>()
  @hold_until(now, edit events)
  if reads_on != @reads_on { @flicker(now, edit events) }
  events
}

// Returns the next time at which the contact changes if its reading doesn't.
pub fn Contact.deadline(self) -> Duration? {
  burst = try @burst
  burst.last_flicker + if @reads_on != @is_on { @wait - burst.credit } else { @wait }
}

// Lets time pass with the reading unchanged.
fn Contact.hold_until(edit self, now: Duration, edit events: List<Event>) {
  burst = @burst else return
  still_for = now - burst.last_flicker
  needed = @wait - burst.credit
  if @reads_on != @is_on and still_for >= needed {
    @confirm(burst.started_at, burst.last_flicker + needed, edit events)
  }

  if still_for >= @wait { @burst = none }
}

fn Contact.flicker(edit self, now: Duration, edit events: List<Event>) {
  if edit @burst is some(burst) {
    if @input.method is :integrate {
      held = now - burst.last_flicker
      burst.credit = if @reads_on != @is_on {
        burst.credit + held
      } else {
        max(burst.credit - held, 0s)
      }
    }

    burst.last_flicker = now
  } else {
    @burst = OpenBurst { started_at: now, last_flicker: now }
    if @input.method is :eager { @confirm(now, now, edit events) }
  }

  @reads_on = not @reads_on
}

fn Contact.confirm(
  edit self,
  started_at: Duration,
  confirmed_at: Duration,
  edit events: List<Event>,
) {
  @is_on = not @is_on
  events.push(:edge(Edge { bit: @input.bit, is_on: @is_on, started_at, confirmed_at }))
}
