// Draws settings and noisy words from a seed, on a clock whose tick is a microsecond.

import debounce { BounceTimes, Input, Method, Pair, Relation }
import random

pub data Sample { tick: Int, word: u64 }

// Some settings, a first word, and then at least one sample for each tick from 0.
pub data Recording {
  inputs: List<Input>,
  pairs: List<Pair>,
  first_word: u64,
  samples: List<Sample>,
}

fn random_input(edit rng: random.Rng, bit: Int) -> Input {
  min_wait = rng.between(1, 4)
  max_wait = min_wait + rng.below(12)
  baseline = BounceTimes {
    turning_on: if rng.chance(0.5) { 1us } else { none },
    turning_off: if rng.chance(0.3) { 2us } else { none },
  }

  Input {
    bit,
    method: Method.all[rng.below(3)],
    is_active_low: rng.chance(0.5),
    min_wait: min_wait * 1us,
    max_wait: max_wait * 1us,
    first_wait: if rng.chance(0.5) { min_wait * 1us } else { none },
    baseline,
    wear_factor: rng.between(1, 2),
    wear_margin: rng.below(3) * 1us,
    max_burst: rng.below(40) * 1us,
  }
}

// The noise comes in spells, from nearly still to constant. Bit 9 isn't an input. A quarter of the
// samples are followed by another at the same time.
pub fn random_recording(seed: Int) -> Recording {
  var rng = random.new(seed)
  inputs = [63, 0, 5].map(bit => random_input(edit rng, bit))
  pairs = [(0, 63), (5, 0)].map(((first, second)) => {
    Pair { first, second, should_be: Relation.all[rng.below(2)], timeout: rng.between(1, 30) * 1us }
  })

  first_word = rng.next()
  var samples = List<Sample>(), word = first_word, tick = 0
  for spell in 1..=20 {
    flicker_odds = rng.between(2, 30)
    while tick < spell * 150 {
      for bit in [0, 5, 9, 63] {
        if rng.below(flicker_odds) == 0 { word ^= u64(1) << bit }
      }

      samples.push(Sample { tick, word })
      if rng.chance(0.75) { tick += 1 }
    }
  }

  Recording { inputs, pairs, first_word, samples }
}

pub const recording_count = 200

// Returns part of a recording, with most of its inputs and pairs, listed in any order.
pub fn random_run(edit rng: random.Rng) -> Recording {
  var run = random_recording(rng.below(1 << 32))
  run.samples.truncate(rng.below([2, 20, 1000, 1000][rng.below(4)]))
  run.inputs = run.inputs.filter(_ => rng.chance(0.93))
  bits = run.inputs.map(input => input.bit)
  run.pairs =
    run.pairs.filter(pair => bits.has(pair.first) and bits.has(pair.second) and rng.chance(0.9))
  rng.shuffle(edit run.inputs)
  rng.shuffle(edit run.pairs)
  run
}
