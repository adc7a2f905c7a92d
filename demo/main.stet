// Plays back a machine's recording. Its start button wears out, and then one of the two contacts on
// its guard door sticks.

import debounce { Debouncer, Event, Input, Pair }

const button = 0
const door_closed = 1
const door_open = 2
const names: List<Text> = ["button", "door closed", "door open"]
const first_word = u64(1) << door_closed

// In a real program, these come from a pin-change interrupt or a polling loop.
data Sample { at: Duration, word: u64 }

fn main() {
  inputs = [
    Input { bit: button, method: :eager },
    Input { bit: door_closed, max_wait: 50ms },
    Input { bit: door_open, max_wait: 50ms },
  ]
  door = Pair { first: door_closed, second: door_open, should_be: :opposite, timeout: 500ms }
  var panel = Debouncer.new(inputs, 0s, first_word, pairs: [door])

  for sample in recording() {
    for event in panel.update(sample.at, sample.word) {
      // To keep the output short, only the first press is shown.
      is_repeated_press = event is :edge(edge) and edge.bit == button and edge.started_at >= 2s
      if not is_repeated_press { Console.print(describe(event)) }
    }
  }

  for input in inputs {
    status = panel.status(input.bit) else panic("it's an input")
    Console.print(
      "{names[input.bit]}: {status.changes.with_noun("change", "changes")}, now waits {status.wait}"
    )
  }
}

fn describe(event: Event) -> Text {
  match event {
    :edge(edge) => {
      level = if edge.is_on { "on" } else { "off" }
      delay = edge.confirmed_at - edge.started_at
      "{edge.started_at}: {names[edge.bit]} went {level}, confirmed after {delay}"
    }
    :flagged(fault, at) => "{at}: flagged: {fault}"
    :cleared(fault, at) => "{at}: cleared: {fault}"
  }
}

fn recording() -> List<Sample> {
  var samples = List<Sample>()
  for press in 1..=60 {
    add_change(edit samples, button, press * 1s, 1ms + press * 100us)
    add_change(edit samples, button, press * 1s + 200ms, 500us)
  }

  add_change(edit samples, door_closed, 70s, 8ms)
  add_change(edit samples, door_open, 70.1s, 12ms)
  add_change(edit samples, door_closed, 80s, 9ms)
  add_change(edit samples, door_open, 83s, 7ms)

  // Time only passes when there's a sample, so the last change needs one more.
  samples.push(Sample { at: 90s, word: first_word })
  samples
}

fn add_change(edit samples: List<Sample>, bit: Int, start: Duration, bounce: Duration) {
  for flicker in 0..=4 {
    word = samples.last()?.word else first_word
    samples.push(Sample { at: start + bounce * flicker / 4, word: word ^ (u64(1) << bit) })
  }
}
