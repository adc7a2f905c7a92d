// Runs 64 bouncing switches for thousands of operations each, checks every edge against what really
// happened, and prints how long the package took. Only the last switch wears out.

import debounce { Debouncer, Input, Method }
import random

const input_count = 64
const worn_bit = 63
const round_count = 4000
const round_length = 200ms
const idle_sample_count = 20_000_000

data Flicker { at: Duration, bit: Int }

// Returns an odd number of flickers, the first of which is at the start.
fn bounce(
  edit rng: random.Rng,
  bit: Int,
  start: Duration,
  longest_pause: Duration,
) -> List<Flicker> {
  var flickers: List<Flicker> = [Flicker { at: start, bit }], at = start
  for _ in 0..2 * rng.between(1, 4) {
    at += rng.between(1, longest_pause.micros()) * 1us
    flickers.push(Flicker { at, bit })
  }

  flickers
}

fn main() {
  inputs = List.filled_by(input_count, bit => Input { bit, method: Method.all[bit % 3] })
  var panel = Debouncer.new(inputs, 0s, 0), rng = random.new(1), word: u64 = 0
  var edge_count = 0, sample_count = 0, busy_time = 0s

  // Each switch changes once in each round.
  for round in 0..round_count {
    starts = List.filled_by(input_count, _ => round * round_length + rng.below(50_000) * 1us)
    var flickers = List<Flicker>()
    for bit, start in starts {
      longest_pause = if bit == worn_bit { 600us + round * 1us } else { 600us }
      flickers.append(bounce(edit rng, bit, start, longest_pause))
    }

    flickers.sort_by(flicker => flicker.at)

    began = Clock.monotonic()
    var events = List<debounce.Event>()
    for flicker in flickers {
      word ^= u64(1) << flicker.bit
      events.append(panel.update(flicker.at, word))
    }

    events.append(panel.update((round + 1) * round_length, word))
    busy_time += Clock.monotonic() - began
    sample_count += flickers.size + 1

    for event in events {
      match event {
        :edge(edge) => {
          is_right = edge.started_at == starts[edge.bit] and edge.is_on == (round % 2 == 0)
          if not is_right { panic("a wrong edge on input {edge.bit} in round {round}") }
          edge_count += 1
        }
        :flagged(fault, _) | :cleared(fault, _) => {
          if fault != :worn(worn_bit) { panic("a false alarm in round {round}") }
        }
      }
    }
  }

  if edge_count != input_count * round_count { panic("there were {edge_count} edges") }
  if panel.faults() != [:worn(worn_bit)] { panic("the worn switch wasn't flagged") }
  Console.print("{sample_count} busy samples made {edge_count} edges in {busy_time}")
  time_idle_samples(edit panel, round_count * round_length, word)
}

fn time_idle_samples(edit panel: Debouncer, start: Duration, word: u64) {
  began = Clock.monotonic()
  for tick in 0..idle_sample_count {
    if not panel.update(start + tick * 1ms, word).is_empty() { panic("an event from nowhere") }
  }

  Console.print("{idle_sample_count} idle samples took {Clock.monotonic() - began}")
}
