// A deadline is the time at which something is due, or none if it never is.

// Returns when a wait ends. A sum of Durations is clamped, so one that ends after the last Duration
// would seem to be due then, and a caller's timer would fire for it again and again.
pub fn deadline_after(start: Duration, wait: Duration) -> Duration? {
  end = start + wait
  if end - start == wait { end } else { none }
}

pub fn earlier(first: Duration?, second: Duration?) -> Duration? {
  at = second else return first
  min(first else at, at)
}

pub spec fn is_no_later(first: Duration?, second: Duration?) -> Bool {
  if second is some(b) { first is some(a) and a <= b } else { true }
}

pub spec fn is_due(deadline: Duration?, now: Duration) -> Bool {
  deadline is some(at) and at <= now
}

// Whether a sample could confirm something at a time. It's either the sample's own time, or a
// deadline had passed by then.
pub spec fn is_on_time(at: Duration, deadline: Duration?, now: Duration) -> Bool {
  at == now or (is_due(deadline, at) and at <= now)
}
