// Saves and resumes the most that the settings allow, which is 64 inputs with every fault and every
// pair of them flagged, and prints the text's size and how long that took. Then it replaces every
// switch.

import debounce { BounceTimes, Debouncer, Event, Input, Pair }

const all_on = u64.max_value()

fn main() {
  inputs = List.filled_by(64, bit => Input { bit, baseline: BounceTimes { turning_on: 0s } })
  var pairs = List<Pair>()
  for first in 0..64 {
    for second in 0..64 {
      if first != second {
        pairs.push(Pair { first, second, should_be: :opposite, timeout: 1s })
      }
    }
  }

  var panel = Debouncer.new(inputs, 0s, 0, pairs), word: u64 = 0
  var flickers = List<Duration>()
  for change in 1..=30 {
    flickers.extend([change * 1s, change * 1s + 5ms, change * 1s + 10ms])
  }

  for flicker in 0..120 { flickers.push(40s + flicker * 10ms) }
  for now in flickers {
    word ^= all_on
    _ = panel.update(now, word)
  }

  faults = panel.faults()
  if faults.size != 2 * inputs.size + pairs.size { panic("there were {faults.size} faults") }

  began = Clock.monotonic()
  text = panel.save()
  (kept, chatter_clears) = Debouncer.resume(text, inputs, 0s, word, pairs)
  Console.print("{text.size} bytes were saved and resumed in {Clock.monotonic() - began}")
  if text.size >= 64_000 { panic("the text is too long") }
  if chatter_clears.size != inputs.size or kept.faults().size != faults.size - inputs.size {
    panic("a fault other than chatter was cleared")
  }

  (_, clears) = Debouncer.resume(text, [], 0s, 0)
  if clears != faults.map(fault => Event.cleared(fault, 0s)) {
    panic("a dropped fault wasn't cleared")
  }

  replacing_began = Clock.monotonic()
  for input in inputs {
    if panel.replace_switch(input.bit).size != 2 { panic("a replaced switch kept a fault") }
  }

  Console.print("every switch was replaced in {Clock.monotonic() - replacing_began}")
  if panel.faults() != faults.last_items(pairs.size) { panic("a replacement changed a pair") }
}
