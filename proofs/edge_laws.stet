// Laws about when one Contact reports an edge, and how it dates it.

part of proved

// An input at rest flickers any number of times, and neither level serves its shortest wait.
// However late the next reading comes, every edge is dated from the first flicker.
pub fn edges_date_from_first_flicker(
  edit contact: Contact,
  flickers: [Duration],
  later: Duration,
) -> List<Event> {
  proved require flickers.size > 0, contact.is_valid_at(flickers[0]), contact.burst is none
  proved require flickers[flickers.size - 1] <= later
  proved require every index in 1..flickers.size {
    0s <= flickers[index] - flickers[index - 1] < contact.input.min_wait
  }

  proved require if contact.input.method is :integrate {
    every index in 1..flickers.size { lead(flickers, index) < contact.input.min_wait }
  }

  claim are_dated(result, flickers[0])

  var events = contact.update(flickers[0], not contact.reads_on)
  for index in 1..flickers.size {
    invariant contact.burst?.so_far.started_at == flickers[0]
    invariant contact.burst?.so_far.last_flicker == flickers[index - 1]
    invariant if contact.input.method is :integrate { has_counted(contact, flickers, index - 1) }

    events.extend(contact.update(flickers[index], not contact.reads_on))
  }

  events + contact.update(later, contact.reads_on)
}

// An integrate burst has just started, and flickers any number of times with neither level winning.
// It's over at a later reading just if a level has won by then, and its edge has the burst's date.
pub fn integrate_burst_ends_at_first_win(
  edit contact: Contact,
  flickers: [Duration],
  later: Duration,
) -> List<Event> {
  spec last = flickers.size - 1
  proved require contact.input.method is :integrate
  proved require flickers.size > 0, contact.is_valid_at(flickers[0]), flickers[last] <= later
  proved require contact.burst?.so_far.started_at == flickers[0]

  spec wait = (old contact).burst?.wait else 0s
  proved require every index in 1..flickers.size {
    flickers[index - 1] <= flickers[index] and lead(flickers, index) < wait
  }

  // Only the level that's being read can gain after the last flicker.
  spec count = count_at(flickers, last, last % 2 == 0) + (later - flickers[last])
  claim (contact.burst is none) == (count >= wait)
  claim contact.is_on == if contact.burst is none { contact.reads_on } else { old contact.is_on }
  claim are_dated(result, flickers[0])

  var events = List<Event>()
  for index in 1..flickers.size {
    invariant contact.burst?.so_far.started_at == flickers[0]
    invariant contact.burst?.so_far.last_flicker == flickers[index - 1]
    invariant has_counted(contact, flickers, index - 1)
    invariant contact.burst?.wait == wait and contact.is_on == old contact.is_on

    // Any edge so far has the burst's date.
    invariant are_dated(events, flickers[0])

    events.extend(contact.update(flickers[index], not contact.reads_on))
  }

  events + contact.update(later, contact.reads_on)
}

// Integrate's count for one level at a flicker of a burst. It's time at that level less time at the
// other, from zero at the first flicker, and it never goes below zero.
pub spec fn count_at(flickers: [Duration], index: Int, is_new_level: Bool) -> Duration {
  if index <= 0 or index >= flickers.size { return 0s }
  before = count_at(flickers, index - 1, is_new_level)
  held = flickers[index] - flickers[index - 1]
  was_at_new_level = index % 2 == 1
  if was_at_new_level == is_new_level { before + held } else { max(before - held, 0s) }
}

// The higher of the two levels' counts.
pub spec fn lead(flickers: [Duration], index: Int) -> Duration {
  max(count_at(flickers, index, true), count_at(flickers, index, false))
}

spec fn has_counted(contact: Contact, flickers: [Duration], index: Int) -> Bool {
  is_at_new_level = index % 2 == 0
  contact.burst?.count == count_at(flickers, index, is_at_new_level)
    and contact.burst?.other_count == count_at(flickers, index, not is_at_new_level)
}

pub spec fn are_dated(events: [Event], at: Duration) -> Bool {
  every event in events {
    if event is :edge(edge) { edge.started_at == at }
  }
}

// With settle or integrate, an edge is never dated before an earlier edge was confirmed.
pub fn edges_never_overlap(
  edit contact: Contact,
  start: Duration,
  readings: [Reading],
) -> List<Event> {
  proved require contact.is_valid_at(start), follow(start, readings)
  proved require contact.input.method is :settle | :integrate
  claim have_no_overlap(result)

  var events = List<Event>()
  for index, reading in readings {
    invariant have_no_overlap(events)
    invariant are_confirmed_by(
      events,
      contact.burst?.so_far.started_at else time_before(start, readings, index),
    )

    events.extend(contact.update(reading.at, reading.is_on))
  }

  events
}

pub spec fn have_no_overlap(events: [Event]) -> Bool {
  every index, event in events {
    if event is :edge(edge) { are_confirmed_by(events[..index], edge.started_at) }
  }
}

pub spec fn are_confirmed_by(events: [Event], at: Duration) -> Bool {
  every event in events {
    if event is :edge(edge) { edge.confirmed_at <= at }
  }
}

// A level that holds for the longest wait is reported, whatever came before it.
pub fn held_level_is_reported(edit contact: Contact, reading: Reading, later: Duration) {
  proved require contact.is_valid_at(reading.at), later - reading.at >= contact.input.max_wait
  claim contact.is_on == reading.is_on

  _ = contact.update(reading.at, reading.is_on)
  _ = contact.update(later, reading.is_on)
}
