// What a Debouncer carries across a restart, and how that's written as text. It holds no times,
// since the next run's clock is unrelated, and no settings, since the next run gives its own.

import bytes { Bytes }
import codec
import crc
import unicode
import ../specs/events { flag_after }
import ./event { Event, Fault }
import ./settings { Bit, Input, are_valid_inputs }
import ./wear { Wear }

pub data SavedInput {
  bit: Bit,
  // The level that was last reported.
  is_on: Bool,
  aim: Duration,
  changes: Int,
  glitches: Int,
  wear: Wear,
}

// A burst lasts a microsecond or more, so no run adds more than 2^61 to a count. One that starts
// below this can't overflow, and a real one takes over 100,000 years to get here.
const count_limit = 1 << 62

fn SavedInput.is_possible(self) -> Bool {
  @aim > 0s and 0 <= @changes < count_limit and 0 <= @glitches < count_limit and @wear.is_possible()
}

// The faults are in the order that they were listed. They're all that's kept of pairs, since
// whether a pair agrees follows from its inputs' levels, and its timer starts again.
pub data History { inputs: List<SavedInput>, faults: List<Fault> }

History is Bytes

// Returns whether a run could have saved this. A checksum only rules out accidents.
fn History.is_possible(self) -> Bool {
  claim if result { @is_consistent() }

  are_distinct(@inputs.map(saved => saved.bit))
    and are_distinct(@faults)
    and @inputs.all(saved => {
      saved.is_possible() and saved.wear.is_worn() == @faults.has(:worn(saved.bit))
    })
    and @faults.all(fault => @could_have(fault))
}

// The part of being possible that keeps flags and clears alternating.
pub spec fn History.is_consistent(self) -> Bool {
  (every index, fault in @faults { not @faults[..index].has(fault) })
    and every saved in @inputs { saved.wear.is_worn() == @faults.has(:worn(saved.bit)) }
}

fn History.could_have(self, fault: Fault) -> Bool {
  match fault {
    :worn(bit) | :chattering(bit) => @input(bit) is not none
    :disagreeing(first, second) =>
      first != second and @input(first) is not none and @input(second) is not none
  }
}

fn are_distinct<T: Equal>(items: [T]) -> Bool {
  claim result == every index, item in items { not items[..index].has(item) }

  for index, item in items {
    if items[..index].has(item) { return false }
  }

  true
}

pub fn History.input(self, bit: Bit) -> SavedInput? {
  @inputs.first_where(saved => saved.bit == bit)
}

// The level that an input starts from, in a run that resumes with a first word.
pub spec fn History.level(self, input: Input, word: u64) -> Bool {
  @input(input.bit)?.is_on else input.reads_on(word)
}

// Returns a word in which the saved inputs read as their saved levels, and the rest as in `word`.
pub fn History.saved_word(self, inputs: [Input], word: u64) -> u64 {
  proved require are_valid_inputs(inputs)
  claim every input in inputs { input.reads_on(result) == @level(input, word) }

  var saved_word = word
  for index, input in inputs {
    invariant every at, other in inputs {
      other.reads_on(saved_word)
        == if at < index { @level(other, word) } else { other.reads_on(word) }
    }

    if @input(input.bit) is some(saved) and saved.is_on != input.reads_on(word) {
      saved_word ^= u64(1) << input.bit
    }
  }

  saved_word
}

// Returns a clear for each saved fault that isn't kept, in the order that they were listed.
pub fn History.clears(self, kept: [Fault], now: Duration) -> List<Event> {
  proved require @is_consistent()
  claim every event in result { event is :cleared(_, at) and at == now }
  claim every fault: Fault {
    flag_after(fault, @faults.has(fault), result) == (@faults.has(fault) and kept.has(fault))
  }

  var events = List<Event>()
  for index, fault in @faults {
    invariant every other: Fault {
      flag_after(other, @faults.has(other), events)
        == (@faults.has(other) and (kept.has(other) or not @faults[..index].has(other)))
    }

    if not kept.has(fault) { events.push(:cleared(fault, now)) }
  }

  events
}

// A text is this header, the history in base64, a colon, and a checksum of all of those. Change the
// header's number if a saved type changes, and go on reading the old one.
const header = "debounce-history-2:"
const version_1_header = "debounce-history-1:"
const checksum_size = 8

pub fn History.to_text(self) -> Text {
  claim History.from_text(result) == if @is_possible() { some(self) } else { none }

  wrap(bytes.encode(self))
}

// Returns none unless the text is a history that could have been saved.
pub fn History.from_text(text: [u8]) -> History? {
  claim never panics
  claim if result is some(history) { history.is_consistent() }

  if unwrap(text, header) is some(contents) { return decode(contents) }

  // Version 1 only lacks an optional field.
  history = try decode(try unwrap(text, version_1_header))
  if history.inputs.all(saved => saved.wear.could_be_from_version_1()) { history } else { none }
}

fn decode(contents: [u8]) -> History? {
  history = try bytes.try_decode<History>(contents)
  if history.is_possible() { history } else { none }
}

fn wrap(contents: [u8]) -> Text {
  claim unwrap(result, header) == contents

  encoded = codec.base64_with(contents, codec.base64_standard)
  body = header + encoded + ":"
  text = body + checksum(body)

  // Neither end is white space.
  prove unicode.trim(text) == text
  text
}

// Returns none unless the text is just as `wrap` writes it with some header, apart from white space
// around it. One that's cut short doesn't have its second colon in the right place.
fn unwrap(text: [u8], expected_header: Str) -> List<u8>? {
  line = unicode.trim(try text.utf8()).bytes
  body = try line.slice(0, line.size - checksum_size)
  if line[body.size..] != checksum(body).bytes { return none }

  encoded = try (try body.strip_prefix(expected_header)).strip_suffix(":")
  codec.from_base64_exact(encoded, codec.base64_standard)
}

// A CRC changes whenever one byte does, which most hashes only make likely.
fn checksum(body: [u8]) -> Text {
  claim result.size == checksum_size
    and every digit in result.bytes { digit is '0'..='9' | 'a'..='f' }

  codec.hex(crc.crc32(0, body).be_bytes())
}
