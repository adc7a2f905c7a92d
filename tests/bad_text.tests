// Which texts `resume` refuses.

import bytes
import codec
import crc
import debounce { BadText, Debouncer, Fault, Input, Pair }
import ../core/history { History, SavedInput }
import ../core/wear { Wear }
import ./helpers { feed, plain, restart, status_of, watching }
import ./presses { press, steady }

// Returns the text that's saved after five runs, in the fourth of which the contact wore out.
fn worn_text() -> Text {
  var button = watching(plain)
  for run in 1..=5 {
    _ = restart(edit button, [plain], 0)
    _ = press(edit button, 1, 10, if run <= 3 { steady(1ms) } else { steady(6ms, 1ms) })
  }

  button.save()
}

fn resume(text: [u8]) -> Debouncer { Debouncer.resume(text, [plain], 0s, 0).0 }

test "white space around the text is ignored" {
  text = worn_text()
  (before, after) = each(("", "\n"), (" \t", "\r\n"), ("\u{b}\u{a0}", "\u{c}\u{2028}"))
  expect resume(before + text + after).save() == text
}

test "a text that's cut short is refused" {
  text = worn_text()
  for size in 0..text.size {
    expect resume(text[..size]) fails BadText {}
    expect resume(text[..size] + "\n") fails BadText {}
  }
}

test "a text with any one character changed is refused" {
  text = worn_text()
  for at, original in text.bytes {
    var damaged = copy text.bytes
    for byte in 0..256 {
      damaged[at] = u8(byte)
      if byte != original { expect resume(damaged) fails BadText {} }
    }

    for wide in ["é", "\u{a0}", "€", "😀"] {
      expect resume(text[..at] + wide + text[at + 1..]) fails BadText {}
    }
  }
}

test "other texts are refused" {
  expect resume(each("", " \n", "hello", "00000000", worn_text() + worn_text())) fails BadText {}
}

test "any bytes at all are refused" (text: List<u8>) { expect resume(text) fails BadText {} }

test "bad settings are reported ahead of bad text" {
  expect Debouncer.resume("hello", [plain, plain], 0s, 0) fails :repeated_bit(0)
  pair = Pair { first: 0, second: 1, should_be: :same, timeout: 1s }
  expect Debouncer.resume("hello", [plain], 0s, 0, [pair]) fails :not_an_input(1)
}

test "a saved input's first_wait still has to be valid" {
  expect Debouncer.resume(worn_text(), [Input { bit: 0, first_wait: 1s }], 0s, 0) fails :bad_waits(
    0
  )
}

// Returns a text with a right checksum.
fn forge(contents: [u8], version: Int = 2) -> Text {
  body = "debounce-history-{version}:{codec.base64(contents)}:"
  body + codec.hex(crc.crc32(0, body).be_bytes())
}

fn worn_history() -> History {
  History.from_text(worn_text()) else panic("it was just saved")
}

test "a text from another version is refused" {
  contents = bytes.encode(worn_history())
  expect forge(contents) == worn_text()
  expect resume(forge(contents, version: each(0, 1, 3, 11, 22))) fails BadText {}
}

// Returns the wear of a contact that bounced for some time when it was new, and now for 6ms.
fn worn_since(first_bounce: Duration) -> Wear {
  var wear = Wear.new()
  for change in 0..30 {
    wear.record(plain, true, if change < 15 { first_bounce } else { 6ms })
  }

  expect wear.is_worn()
  wear
}

test "a history that no run could have saved is refused, though its checksum is right" {
  history = worn_history()
  saved = history.inputs[0]
  var bounced_backward = saved.wear
  bounced_backward.record(plain, false, -1us)
  impossible = each(
    SavedInput { ..saved, aim: 0s },
    SavedInput { ..saved, changes: -1 },
    SavedInput { ..saved, changes: 1 << 62 },
    SavedInput { ..saved, glitches: -1 },
    SavedInput { ..saved, glitches: Int.max_value() },
    SavedInput { ..saved, wear: bounced_backward },
    SavedInput { ..saved, wear: worn_since(-1us) },
    SavedInput { ..saved, wear: Wear.new() },
  )
  expect resume(History { ..history, inputs: [impossible] }.to_text()) fails BadText {}
  expect resume(History { ..history, inputs: [saved, saved] }.to_text()) fails BadText {}
}

test "a text whose third longest bounce is below its baseline is refused" {
  var wear = Wear.new()
  for change in 0..30 {
    wear.record(plain, true, if change < 3 { 3ms } else { 1ms })
  }

  saved = SavedInput { ..worn_history().inputs[0], wear }
  contents = bytes.encode(History { inputs: [saved], faults: [] })
  _ = resume(forge(contents.replace(bytes.encode(3ms), bytes.encode(1ms))))
  expect resume(forge(contents.replace(bytes.encode(3ms), bytes.encode(999us)))) fails BadText {}
}

test "a text whose faults no run could have given is refused" {
  faults: List<Fault> = each(
    [],
    [:worn(0), :worn(0)],
    [:worn(0), :worn(1)],
    [:worn(0), :chattering(1)],
    [:worn(0), :disagreeing(0, 0)],
    [:worn(0), :disagreeing(0, 1)],
    [:worn(0), :disagreeing(1, 0)],
  )
  expect resume(History { ..worn_history(), faults }.to_text()) fails BadText {}
}

test "the largest counts that are accepted can go on rising" {
  history = worn_history()
  largest = (1 << 62) - 1
  saved = SavedInput { ..history.inputs[0], changes: largest, glitches: largest }
  var button = resume(History { ..history, inputs: [saved] }.to_text())
  _ = feed(edit button, [(1000, 1), (2000, 0), (2001, 1), (3000, 1)])
  expect status_of(button).changes == 1 << 62 and status_of(button).glitches == 1 << 62
}

test "damage behind a right checksum causes no panic, and no wait outside its limits" {
  contents = bytes.encode(worn_history())
  for at in 0..contents.size {
    var damaged = copy contents
    for byte in 0..256 {
      damaged[at] = u8(byte)
      var button = resume(forge(damaged)) catch BadText(_) { continue }
      expect 2ms <= status_of(button).wait <= 25ms
      _ = feed(edit button, [(1000, 1), (2000, 0), (3000, 0)])
      expect 2ms <= status_of(button).wait <= 25ms
    }
  }
}
