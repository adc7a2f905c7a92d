// Compares the package with a slow model, which has no deadlines or shortcuts, and looks at every
// input on every tick. A tick is a microsecond.

import debounce { BounceTimes, Burst, Debouncer, Edge, Event, Fault, Input, Method, Pair, Relation }
import random
import ./helpers { status_of }

data ModelInput {
  input: Input,
  raw: Bool,
  level: Bool,
  wait: Int,
  // The ticks of the flickers in the burst that's under way.
  flickers: List<Int> = [],
  last_flicker: Int? = none,
  ended: List<Burst> = [],
  // These are for off, and then for on. Each counts up on a burst's ticks at its own level, and
  // down on those at the other.
  counters: [Int; 2] = [0, 0],
  is_chattering: Bool = false,
  // These are for turning off, and then for turning on.
  bounces: [List<Int>; 2] = [[], []],
  is_worn: [Bool; 2] = [false, false],
}

fn ModelInput.tick(edit self, tick: Int, word: u64, edit events: List<Event>) {
  if @flickers.last() is some(last) {
    @counters[Int(@raw)] += 1
    @counters[Int(not @raw)] = max(@counters[Int(not @raw)] - 1, 0)
    is_over = if @input.method is :integrate { @counters.has(@wait) } else { tick - last == @wait }
    if is_over { @finish(tick, edit events) }
  }

  if level_in(word, @input) == @raw { return }

  @raw = not @raw
  @flickers.push(tick)
  if @flickers.size == 1 {
    @counters = [0, 0]
    if @last_flicker is some(last) and (tick - last) * 1us < @input.max_wait {
      @wait = max(@wait, @target(tick - last))
    }

    if @input.method is :eager { @report(tick, edit events) }
  }

  @last_flicker = tick
  if (tick - @flickers[0]) * 1us > @input.max_burst and not @is_chattering {
    @is_chattering = true
    events.push(:flagged(:chattering(@input.bit), tick * 1us))
  }
}

fn ModelInput.report(edit self, tick: Int, edit events: List<Event>) {
  @level = @raw
  started_at = @flickers[0] * 1us
  events.push(:edge(Edge { bit: @input.bit, is_on: @raw, started_at, confirmed_at: tick * 1us }))
}

fn ModelInput.finish(edit self, tick: Int, edit events: List<Event>) {
  if @raw != @level { @report(tick, edit events) }
  if @is_chattering { events.push(:cleared(:chattering(@input.bit), tick * 1us)) }
  @is_chattering = false

  bounce = @flickers[@flickers.size - 1] - @flickers[0]
  target = @target(bounce)
  @wait = max(@wait, target)
  if @flickers.size % 2 == 1 {
    @wait = (7 * @wait + target) / 8
    was_worn = @is_worn.has(true)
    @add_bounce(bounce)
    announce(:worn(@input.bit), was_worn, @is_worn.has(true), tick, edit events)
  }

  started_at = @flickers[0] * 1us
  @ended.push(Burst {
    started_at,
    last_flicker: started_at + bounce * 1us,
    flickers: @flickers.size,
  })

  @flickers.clear()
}

fn ModelInput.target(self, bounce: Int) -> Int {
  (2 * bounce).clamp(@input.min_wait.micros(), @input.max_wait.micros())
}

fn ModelInput.add_bounce(edit self, bounce: Int) {
  way = Int(@level)
  @bounces[way].push(bounce)
  history = @bounces[way]
  if history.size < 15 { return }

  given = if @level { @input.baseline.turning_on } else { @input.baseline.turning_off }
  baseline = given?.micros() else history.first_items(15).sorted()[7]
  recent = history.last_items(15).sorted()[7]
  limit = baseline * @input.wear_factor + @input.wear_margin.micros()
  if recent > limit { @is_worn[way] = true }
  if 2 * recent <= baseline + limit { @is_worn[way] = false }
}

data ModelPair { pair: Pair, ticks_apart: Int = 0 }

fn ModelPair.tick(edit self, tick: Int, inputs: [ModelInput], edit events: List<Event>) {
  fault = Fault.disagreeing(@pair.first, @pair.second)
  if @ticks_apart * 1us == @pair.timeout { events.push(:flagged(fault, tick * 1us)) }

  on_count = inputs.count(each => each.level and [@pair.first, @pair.second].has(each.input.bit))
  if (on_count == 1) == (@pair.should_be is :opposite) {
    announce(fault, @ticks_apart * 1us >= @pair.timeout, false, tick, edit events)
    @ticks_apart = 0
  } else {
    @ticks_apart += 1
  }
}

fn announce(fault: Fault, had_it: Bool, has_it: Bool, tick: Int, edit events: List<Event>) {
  if has_it and not had_it { events.push(:flagged(fault, tick * 1us)) }
  if had_it and not has_it { events.push(:cleared(fault, tick * 1us)) }
}

fn level_in(word: u64, input: Input) -> Bool {
  is_low = (word & (u64(1) << input.bit)) == 0
  is_low == input.is_active_low
}

// Some settings, and the word at each tick.
data Recording { inputs: List<Input>, pairs: List<Pair>, words: List<u64> }

// Returns the model's events, and its inputs as they end up.
fn Recording.modeled(self) -> (List<Event>, List<ModelInput>) {
  var inputs = @inputs.map(input => {
    level = level_in(@words[0], input)
    ModelInput { input, raw: level, level, wait: (input.first_wait else input.max_wait).micros() }
  })

  var pairs = @pairs.map(pair => ModelPair { pair }), events = List<Event>()
  for tick, word in @words {
    for edit input in inputs { input.tick(tick, word, edit events) }
    for edit pair in pairs { pair.tick(tick, inputs, edit events) }
  }

  (events, inputs)
}

fn random_input(edit rng: random.Rng, bit: Int) -> Input {
  min_wait = rng.between(1, 4)
  max_wait = min_wait + rng.below(12)
  Input {
    bit,
    method: Method.all[rng.below(3)],
    is_active_low: rng.chance(0.5),
    min_wait: min_wait * 1us,
    max_wait: max_wait * 1us,
    first_wait: if rng.chance(0.5) { min_wait * 1us } else { none },
    baseline: if rng.chance(0.5) { BounceTimes { turning_on: 1us } } else { BounceTimes {} },
    wear_factor: rng.between(1, 2),
    wear_margin: rng.below(3) * 1us,
    max_burst: rng.below(40) * 1us,
  }
}

// The noise comes in spells, from nearly still to constant. Bit 9 isn't an input.
fn random_recording(seed: Int) -> Recording {
  var rng = random.new(seed)
  inputs = [63, 0, 5].map(bit => random_input(edit rng, bit))
  pairs = [(0, 63), (5, 0)].map(((first, second)) => {
    Pair { first, second, should_be: Relation.all[rng.below(2)], timeout: rng.between(1, 30) * 1us }
  })

  var words = List<u64>(), word = rng.next()
  for _ in 0..20 {
    flicker_odds = rng.between(2, 30)
    for _ in 0..150 {
      for bit in [0, 5, 9, 63] {
        if rng.below(flicker_odds) == 0 { word ^= u64(1) << bit }
      }

      words.push(word)
    }
  }

  Recording { inputs, pairs, words }
}

const recording_count = 200

type Sampling = every_tick | changes_and_deadlines | changes_only

test "the events are the model's, however often the word is sampled" {
  set_time_limit(120s)
  recording = random_recording(each(0..recording_count))
  (expected, models) = recording.modeled()
  words = recording.words
  for sampling in Sampling.all {
    var debouncer = Debouncer.new(recording.inputs, 0s, words[0], recording.pairs)
    var events = List<Event>()
    for tick in 1..words.size {
      now = tick * 1us
      is_needed = words[tick] != words[tick - 1] or tick == words.size - 1
      is_sampled = match sampling {
        :every_tick => true
        :changes_and_deadlines => is_needed or debouncer.next_deadline == now
        :changes_only => is_needed
      }

      if not is_sampled { continue }
      for event in debouncer.update(now, words[tick]) {
        // A caller that keeps to the deadlines hears of everything at once.
        expect sampling is :changes_only or event.confirmed_at() == now
        events.push(event)
      }
    }

    expect events == expected
    expect Set.of(debouncer.faults()) == standing_faults(expected)
    for model in models {
      status = status_of(debouncer, model.input.bit)
      expect status.is_bouncing == (model.flickers.size > 0) and status.wait == model.wait * 1us
      expect status.last_burst == model.ended.last()
      expect status.changes == model.ended.count(burst => burst.flickers % 2 == 1)
      expect status.changes + status.glitches == model.ended.size
    }
  }
}

fn standing_faults(events: [Event]) -> Set<Fault> {
  var faults = Set<Fault>()
  for event in events {
    if event is :flagged(fault, _) { faults.add(fault) }
    if event is :cleared(fault, _) { faults.swap_remove(fault) }
  }

  faults
}

test "the recordings reach every kind of fault, and clear it" {
  set_time_limit(120s)
  var cleared = Set<Fault>()
  for seed in 0..recording_count {
    for event in random_recording(seed).modeled().0 {
      if event is :cleared(fault, _) { cleared.add(fault) }
    }
  }

  expect cleared.has(:worn(0)) and cleared.has(:chattering(0)) and cleared.has(:disagreeing(0, 63))
}
