// Turns the raw readings of up to 64 switches into clean edges.
//
// Times are Durations since any origin that you like, such as the start of the program.

pub module

import ./core/contact { Contact }
import ./core/event { add_in_order }
import ./core/pair_watch { PairWatch }
import ./core/settings

pub type Bit = settings.Bit
pub type Method = settings.Method
pub type Input = settings.Input
pub type BounceTimes = settings.BounceTimes
pub type Pair = settings.Pair
pub type Relation = settings.Relation
pub type SetupError = settings.SetupError
pub type Event = event.Event
pub type Edge = event.Edge
pub type Fault = event.Fault
pub type Status = contact.Status
pub type Burst = contact.Burst

pub data TimeWentBack { latest: Duration, given: Duration }

TimeWentBack is Shown {
  fn text(self) -> Text { "a sample dated {@given} came after one dated {@latest}" }
}

pub type Debouncer {
  contacts: List<Contact>,
  watches: List<PairWatch>,
  // The time and the word of the latest sample.
  now: Duration,
  word: u64,
  // Until this time, nothing happens unless the word changes. If you only sample when it changes,
  // set a timer for this time, and sample then too. It's none if there's nothing to wait for.
  pub readonly next_deadline: Duration?,
}

// Starts from a first sample, which gives each input its level and makes no edges.
pub fn Debouncer.new(inputs: [Input], now: Duration, word: u64, pairs: [Pair] = []) -> Debouncer
    fails SetupError {
  settings.check_inputs(inputs)
  settings.check_pairs(pairs)

  var watches = List<PairWatch>(), next_deadline: Duration? = none
  for pair in pairs {
    first = settings.find_input(inputs, pair.first)
    second = settings.find_input(inputs, pair.second)
    watch = PairWatch.new(pair, now, first.reads_on(word), second.reads_on(word))
    next_deadline = earlier(next_deadline, watch.deadline())
    watches.push(watch)
  }

  contacts = inputs.map(input => Contact.new(input, input.reads_on(word)))
  Debouncer { contacts, watches, now, word, next_deadline }
}

// Takes a sample, and returns what has been confirmed since the last one, in that order. The last
// word is taken to have held until now. Bits that aren't inputs are ignored.
pub fn Debouncer.update(edit self, now: Duration, word: u64) -> List<Event> fails TimeWentBack {
  if now < @now { fail TimeWentBack { latest: @now, given: now } }
  @now = now
  is_due = @next_deadline is some(deadline) and deadline <= now
  if word == @word and not is_due { return [] }

  var events = List<Event>()
  @word = word
  @next_deadline = none
  for edit contact in @contacts {
    for event in contact.update(now, contact.input.reads_on(word)) {
      add_in_order(edit events, event)
    }

    @next_deadline = earlier(@next_deadline, contact.deadline())
  }

  for edit watch in @watches {
    for event in watch.update(now, events) { add_in_order(edit events, event) }
    @next_deadline = earlier(@next_deadline, watch.deadline())
  }

  events
}

// Returns what's known about an input, or none if the bit isn't one.
pub fn Debouncer.status(self, bit: Bit) -> Status? {
  (try @contacts.first_where(contact => contact.input.bit == bit)).status()
}

// Returns the faults that have been flagged, and haven't been cleared since.
pub fn Debouncer.faults(self) -> List<Fault> {
  var faults = List<Fault>()
  for contact in @contacts {
    status = contact.status()
    if status.is_worn { faults.push(:worn(contact.input.bit)) }
    if status.is_chattering { faults.push(:chattering(contact.input.bit)) }
  }

  for watch in @watches {
    if watch.is_flagged() { faults.push(watch.fault()) }
  }

  faults
}

fn earlier(first: Duration?, second: Duration?) -> Duration? {
  if first is some(a) and second is some(b) { min(a, b) } else { first else second }
}
