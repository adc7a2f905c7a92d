// Compares the package with a slow model, which has no deadlines or shortcuts, and looks at every
// input on every tick. A tick is a microsecond.

import debounce {
  BounceTimes, Burst, Debouncer, Edge, Event, Fault, Input, Method, NotAnInput, Pair, Relation,
  Status,
}
import random
import ./helpers { restart, status_of }

data ModelInput {
  input: Input,
  raw: Bool,
  level: Bool,
  aim: Int,
  // The ticks of the flickers in the burst that's under way.
  flickers: List<Int> = [],
  // Those of all the flickers since the last pause of max_wait or more.
  since_rest: List<Int> = [],
  last_flicker: Int? = none,
  last_burst: Burst? = none,
  changes: Int = 0,
  glitches: Int = 0,
  // Whether the burst that's under way began with a restart.
  is_from_restart: Bool = false,
  // The latest tick at which the switch was replaced during that burst, and the wait before that.
  replaced_at: Int? = none,
  old_wait: Int = 0,
  // These are for off, and then for on. Each counts up on a burst's ticks at its own level, and
  // down on those at the other.
  counters: [Int; 2] = [0, 0],
  is_chattering: Bool = false,
  // These are for turning off, and then for turning on.
  bounces: [List<Int>; 2] = [[], []],
  recent: [Duration?; 2] = [none, none],
  is_worn: [Bool; 2] = [false, false],
}

fn ModelInput.new(input: Input, level: Bool) -> ModelInput {
  aim = (input.first_wait else input.max_wait).micros()
  ModelInput { input, raw: level, level, aim }
}

fn ModelInput.replace_switch(edit self, tick: Int) -> List<Event> {
  var events = List<Event>(), fresh = ModelInput.new(@input, @raw)
  announce(:worn(@input.bit), @is_worn.has(true), false, tick, edit events)
  announce(:chattering(@input.bit), @is_chattering, false, tick, edit events)
  if @flickers.size > 0 {
    fresh.level = @level
    fresh.flickers = @flickers
    fresh.counters = @counters
    fresh.replaced_at = tick
    fresh.old_wait = max(@wait(), @old_wait)
  }

  self = fresh
  events
}

fn ModelInput.tick(edit self, tick: Int, edit events: List<Event>) {
  if @flickers.last() is some(last) {
    @counters[Int(@raw)] += 1
    @counters[Int(not @raw)] = max(@counters[Int(not @raw)] - 1, 0)
    wait = max(@wait(), @old_wait)
    is_over = if @input.method is :integrate { @counters.has(wait) } else { tick - last == wait }
    if is_over { @finish(tick, edit events) }
  }
}

fn ModelInput.read_word(edit self, tick: Int, word: u64, edit events: List<Event>) {
  if level_in(word, @input) == @raw { return }

  @raw = not @raw
  @flickers.push(tick)
  if @flickers.size == 1 {
    @counters = [0, 0]
    if @last_flicker is some(last) and (tick - last) * 1us < @input.max_wait {
      @aim = max(@aim, @target(tick - last))
    }

    if @input.method is :eager { @report(tick, edit events) }
  }

  if @last_flicker is some(last) and (tick - last) * 1us >= @input.max_wait { @since_rest.clear() }
  @since_rest.push(tick)
  @last_flicker = tick
  if (tick - (@replaced_at else @flickers[0])) * 1us > @input.max_burst and not @is_chattering {
    @is_chattering = true
    events.push(:flagged(:chattering(@input.bit), tick * 1us))
  }
}

fn ModelInput.report(edit self, tick: Int, edit events: List<Event>) {
  @level = @raw
  started_at = @flickers[0] * 1us
  events.push(:edge(Edge { bit: @input.bit, is_on: @raw, started_at, confirmed_at: tick * 1us }))
}

fn ModelInput.finish(edit self, tick: Int, edit events: List<Event>) {
  if @raw != @level { @report(tick, edit events) }
  if @is_chattering { events.push(:cleared(:chattering(@input.bit), tick * 1us)) }
  @is_chattering = false
  if @replaced_at is not none {
    self = ModelInput.new(@input, @raw)
    return
  }

  bounce = @flickers[@flickers.size - 1] - @flickers[0]
  learned_from = if @input.method is :integrate { @since_rest } else { @flickers }
  target = @target(learned_from[learned_from.size - 1] - learned_from[0])
  @aim = max(@aim, target)
  if @flickers.size % 2 == 1 { @changes += 1 } else { @glitches += 1 }
  if @flickers.size % 2 == 1 and not @is_from_restart {
    @aim = (7 * @aim + target) / 8
    was_worn = @is_worn.has(true)
    is_continued = learned_from.size > @flickers.size
    if not (is_continued and @is_worn[Int(@level)]) { @add_bounce(bounce) }
    announce(:worn(@input.bit), was_worn, @is_worn.has(true), tick, edit events)
  }

  @is_from_restart = false
  started_at = @flickers[0] * 1us
  @last_burst = Burst {
    started_at,
    last_flicker: started_at + bounce * 1us,
    flickers: @flickers.size,
  }

  @flickers.clear()
}

fn ModelInput.target(self, bounce: Int) -> Int {
  (2 * bounce).clamp(@input.min_wait.micros(), 2 * @input.max_wait.micros())
}

fn ModelInput.wait(self) -> Int {
  @aim.clamp(@input.min_wait.micros(), @input.max_wait.micros())
}

fn ModelInput.add_bounce(edit self, bounce: Int) {
  way = Int(@level)
  @bounces[way].push(bounce)
  history = @bounces[way]
  if history.size < 15 { return }

  baseline = @baseline(way)?.micros() else panic("15 changes give a baseline")
  recent = history.last_items(15).sorted()[7]
  rough = if @given(way) is none { history.first_items(15).sorted().reversed()[2] } else { 0 }
  limit = @input.wear_margin.micros() + max(baseline * @input.wear_factor, rough)
  if recent > limit { @is_worn[way] = true }
  if 2 * recent <= baseline + limit { @is_worn[way] = false }
  @recent[way] = recent * 1us
}

fn ModelInput.given(self, way: Int) -> Duration? {
  [@input.baseline.turning_off, @input.baseline.turning_on][way]
}

fn ModelInput.baseline(self, way: Int) -> Duration? {
  if @given(way) is not none or @bounces[way].size < 15 { return @given(way) }
  @bounces[way].first_items(15).sorted()[7] * 1us
}

fn ModelInput.status(self) -> Status {
  Status {
    is_on: @level,
    is_bouncing: @flickers.size > 0,
    wait: @wait() * 1us,
    last_burst: @last_burst,
    changes: @changes,
    glitches: @glitches,
    recent_bounce: BounceTimes { turning_off: @recent[0], turning_on: @recent[1] },
    baseline: BounceTimes { turning_off: @baseline(0), turning_on: @baseline(1) },
    is_worn: @is_worn.has(true),
    is_chattering: @is_chattering,
  }
}

// `ticks_apart` is for how many whole ticks in a row the contacts have disagreed.
data ModelPair { pair: Pair, ticks_apart: Int = 0, is_flagged: Bool = false }

fn ModelPair.is_apart(self, inputs: [ModelInput]) -> Bool {
  on_count = inputs.count(each => each.level and [@pair.first, @pair.second].has(each.input.bit))
  (on_count == 1) != (@pair.should_be is :opposite)
}

fn ModelPair.judge(edit self, tick: Int, inputs: [ModelInput], edit events: List<Event>) {
  is_overdue = @is_apart(inputs) and @ticks_apart * 1us >= @pair.timeout
  announce(:disagreeing(@pair.first, @pair.second), @is_flagged, is_overdue, tick, edit events)
  @is_flagged = is_overdue
}

fn announce(fault: Fault, had_it: Bool, has_it: Bool, tick: Int, edit events: List<Event>) {
  if has_it and not had_it { events.push(:flagged(fault, tick * 1us)) }
  if had_it and not has_it { events.push(:cleared(fault, tick * 1us)) }
}

fn level_in(word: u64, input: Input) -> Bool {
  is_low = (word & (u64(1) << input.bit)) == 0
  is_low == input.is_active_low
}

data Sample { tick: Int, word: u64 }

// Some settings, a first word, and then at least one sample for each tick from 0.
data Recording { inputs: List<Input>, pairs: List<Pair>, first_word: u64, samples: List<Sample> }

data Model { inputs: List<ModelInput>, pairs: List<ModelPair>, tick: Int = 0 }

fn Model.new(recording: Recording) -> Model {
  inputs =
    recording.inputs.map(input => ModelInput.new(input, level_in(recording.first_word, input)))
  Model { inputs, pairs: recording.pairs.map(pair => ModelPair { pair }) }
}

// Starts the next recording from what this one left, and reads its first word. `faults` is as the
// old run listed them.
fn Model.restart(edit self, recording: Recording, faults: [Fault]) -> List<Event> {
  var next = Model.new(recording), kept = Set<Fault>()
  for edit fresh in next.inputs {
    saved = @inputs.first_where(each => each.input.bit == fresh.input.bit) else continue
    fresh = ModelInput {
      input: fresh.input,
      raw: saved.level,
      level: saved.level,
      aim: saved.aim.clamp(fresh.input.min_wait.micros(), 2 * fresh.input.max_wait.micros()),
      changes: saved.changes,
      glitches: saved.glitches,
      is_from_restart: fresh.raw != saved.level,
      bounces: saved.bounces,
      recent: saved.recent,
      is_worn: saved.is_worn,
    }

    kept.add(:worn(saved.input.bit))
  }

  for edit pair in next.pairs {
    fault = Fault.disagreeing(pair.pair.first, pair.pair.second)
    if faults.has(fault) and pair.is_apart(next.inputs) {
      pair = ModelPair {
        pair: pair.pair,
        ticks_apart: pair.pair.timeout.micros(),
        is_flagged: true,
      }

      kept.add(fault)
    }
  }

  self = next
  clears = faults.filter(fault => not kept.has(fault)).map(fault => Event.cleared(fault, 0s))
  clears + @in_order(@update(Sample { tick: 0, word: recording.first_word }))
}

// Lets a tick pass if the sample is from the next one, and then reads its word. Pairs are judged at
// each stage.
fn Model.update(edit self, sample: Sample) -> List<Event> {
  Sample { tick, word } = sample
  var events = List<Event>()
  if tick > @tick {
    @tick = tick
    for edit pair in @pairs {
      pair.ticks_apart = if pair.is_apart(@inputs) { pair.ticks_apart + 1 } else { 0 }
    }

    @judge_pairs(tick, edit events)
    for edit input in @inputs { input.tick(tick, edit events) }
    @judge_pairs(tick, edit events)
  }

  for edit input in @inputs { input.read_word(tick, word, edit events) }
  @judge_pairs(tick, edit events)
  events
}

// Returns events in the order that one call gives them.
fn Model.in_order(self, events: [Event]) -> List<Event> {
  events.sorted_by(event => (event.confirmed_at(), @place_in_list(event)))
}

fn Model.judge_pairs(edit self, tick: Int, edit events: List<Event>) {
  for edit pair in @pairs { pair.judge(tick, @inputs, edit events) }
}

// Inputs come in the order that they were listed, and then pairs.
fn Model.place_in_list(self, event: Event) -> Int {
  place = match event {
    :edge(edge) => @inputs.find_where(each => each.input.bit == edge.bit)
    :flagged(fault, _) | :cleared(fault, _) => match fault {
      :worn(bit) | :chattering(bit) => @inputs.find_where(each => each.input.bit == bit)
      :disagreeing(first, second) => @pairs
        .find_where(each => each.pair.first == first and each.pair.second == second)
        .map(index => @inputs.size + index)
    }
  }

  place else panic("each event is from an input or a pair")
}

fn random_input(edit rng: random.Rng, bit: Int) -> Input {
  min_wait = rng.between(1, 4)
  max_wait = min_wait + rng.below(12)
  baseline = BounceTimes {
    turning_on: if rng.chance(0.5) { 1us } else { none },
    turning_off: if rng.chance(0.3) { 2us } else { none },
  }

  Input {
    bit,
    method: Method.all[rng.below(3)],
    is_active_low: rng.chance(0.5),
    min_wait: min_wait * 1us,
    max_wait: max_wait * 1us,
    first_wait: if rng.chance(0.5) { min_wait * 1us } else { none },
    baseline,
    wear_factor: rng.between(1, 2),
    wear_margin: rng.below(3) * 1us,
    max_burst: rng.below(40) * 1us,
  }
}

// The noise comes in spells, from nearly still to constant. Bit 9 isn't an input. A quarter of the
// samples are followed by another at the same time.
fn random_recording(seed: Int) -> Recording {
  var rng = random.new(seed)
  inputs = [63, 0, 5].map(bit => random_input(edit rng, bit))
  pairs = [(0, 63), (5, 0)].map(((first, second)) => {
    Pair { first, second, should_be: Relation.all[rng.below(2)], timeout: rng.between(1, 30) * 1us }
  })

  first_word = rng.next()
  var samples = List<Sample>(), word = first_word, tick = 0
  for spell in 1..=20 {
    flicker_odds = rng.between(2, 30)
    while tick < spell * 150 {
      for bit in [0, 5, 9, 63] {
        if rng.below(flicker_odds) == 0 { word ^= u64(1) << bit }
      }

      samples.push(Sample { tick, word })
      if rng.chance(0.75) { tick += 1 }
    }
  }

  Recording { inputs, pairs, first_word, samples }
}

const recording_count = 200

type Sampling = every_tick | changes_and_deadlines | changes_only

// A program that uses the package, with the model's events that it has yet to hear of.
type Caller { sampling: Sampling, debouncer: Debouncer, unheard: List<Event> = [] }

test "each sample gives the model's events, statuses and faults, however often the word is sampled" {
  set_time_limit(120s)
  recording = random_recording(each(0..recording_count))
  Recording { inputs, pairs, first_word, samples } = recording
  var model = Model.new(recording), faults = Set<Fault>()
  var callers = Sampling.all.map(sampling => {
    Caller { sampling, debouncer: Debouncer.new(inputs, 0s, first_word, pairs) }
  })

  for index, sample in samples {
    (now, word) = (sample.tick * 1us, sample.word)
    events = model.update(sample)
    follow_faults(edit faults, events)
    is_needed = word != (samples.get(index - 1)?.word else first_word) or index == samples.size - 1
    for edit caller in callers {
      caller.unheard.extend(events)
      is_sampled = match caller.sampling {
        :every_tick => true
        :changes_and_deadlines => is_needed or caller.debouncer.next_deadline == now
        :changes_only => is_needed
      }

      if is_sampled {
        expect caller.debouncer.update(now, word) == model.in_order(caller.unheard)
        caller.unheard.clear()
        expect_state(caller.debouncer, model, faults)
      }

      // A caller that keeps to the deadlines hears of everything at once.
      expect caller.sampling is :changes_only or caller.unheard == []
    }
  }
}

// Returns part of a recording, with most of its inputs and pairs, listed in any order.
fn random_run(edit rng: random.Rng) -> Recording {
  var run = random_recording(rng.below(1 << 32))
  run.samples.truncate(rng.below([2, 20, 1000, 1000][rng.below(4)]))
  run.inputs = run.inputs.filter(_ => rng.chance(0.93))
  bits = run.inputs.map(input => input.bit)
  run.pairs =
    run.pairs.filter(pair => bits.has(pair.first) and bits.has(pair.second) and rng.chance(0.9))
  rng.shuffle(edit run.inputs)
  rng.shuffle(edit run.pairs)
  run
}

test "restarts at any moment, with any new settings, give the model's events, statuses and faults" {
  set_time_limit(120s)
  var rng = random.new(each(0..60)), faults = Set<Fault>()
  var debouncer = Debouncer.new([], 0s, 0), model = Model { inputs: [], pairs: [] }
  for _ in 0..16 {
    run = random_run(edit rng)
    expected = model.restart(run, debouncer.faults())
    expect restart(edit debouncer, run.inputs, run.first_word, run.pairs) == expected
    follow_faults(edit faults, expected)
    expect_state(debouncer, model, faults)
    for sample in run.samples {
      events = model.update(sample)
      expect debouncer.update(sample.tick * 1us, sample.word) == model.in_order(events)
      follow_faults(edit faults, events)
      expect_state(debouncer, model, faults)
    }
  }
}

test "replacements at any moment, among restarts, give the model's events, statuses and faults" {
  set_time_limit(120s)
  var rng = random.new(1), faults = Set<Fault>(), cleared = Set<Fault>()
  var debouncer = Debouncer.new([], 0s, 0), model = Model { inputs: [], pairs: [] }
  for round in 0..600 {
    run = random_run(edit rng)
    expected = model.restart(run, debouncer.faults())
    expect restart(edit debouncer, run.inputs, run.first_word, run.pairs) == expected
    follow_faults(edit faults, expected)

    // Some switches are replaced again within a burst, and others last long enough to wear out.
    replacement_odds = [3, 50, 5000][min(round / 100, 2)]
    for sample in run.samples {
      events = model.update(sample)
      expect debouncer.update(sample.tick * 1us, sample.word) == model.in_order(events)
      follow_faults(edit faults, events)
      bit = [0, 5, 9, 63][rng.below(4)]
      if rng.below(if faults.has(:worn(bit)) { 10 } else { replacement_odds }) == 0 {
        clears = replace_in_both(edit debouncer, edit model, bit)
        follow_faults(edit faults, clears)
        for event in clears {
          if event is :cleared(fault, _) { cleared.add(fault) }
        }
      }

      expect_state(debouncer, model, faults)
    }
  }

  expect cleared.has(:worn(0)) and cleared.has(:chattering(0))
}

fn replace_in_both(edit debouncer: Debouncer, edit model: Model, bit: Int) -> List<Event> {
  index = model.inputs.find_where(each => each.input.bit == bit) else {
    expect debouncer.replace_switch(bit) fails NotAnInput { .. }
    return []
  }

  events = model.inputs[index].replace_switch(model.tick)
  expect debouncer.replace_switch(bit) == events
  events
}

// Passes in a recording's samples, on a clock that starts at some time, and returns their events.
fn play(edit debouncer: Debouncer, samples: [Sample], start: Duration) -> List<Event> {
  var events = List<Event>()
  for sample in samples {
    events.append(debouncer.update(start + sample.tick * 1us, sample.word))
  }

  events
}

fn shifted(event: Event, shift: Duration) -> Event {
  match event {
    :edge(edge) => :edge(Edge {
      ..edge,
      started_at: edge.started_at + shift,
      confirmed_at: edge.confirmed_at + shift,
    })
    :flagged(fault, at) => :flagged(fault, at + shift)
    :cleared(fault, at) => :cleared(fault, at + shift)
  }
}

test "quiet restarts change no later event" {
  set_time_limit(120s)
  Recording { inputs, pairs, first_word, samples } = random_recording(each(0..recording_count))
  stillness = (inputs.map(input => input.max_wait).max() else 0s) + 1us
  var unbroken = Debouncer.new(inputs, 0s, first_word, pairs), restarted = copy unbroken
  var now = 0s, shift = 0s
  for index, spell in samples.chunks(40) {
    // Each spell of noise starts at the very instant of the restart before it.
    start = now - spell[0].tick * 1us
    last = spell[spell.size - 1]
    var events = play(edit unbroken, spell, start)
    now = start + last.tick * 1us + stillness
    events.append(unbroken.update(now, last.word))
    while unbroken.next_deadline is some(deadline) {
      now = deadline
      events.append(unbroken.update(now, last.word))
    }

    expect play(edit restarted, spell, start + shift) + restarted.update(now + shift, last.word)
      == events.map(event => shifted(event, shift))

    shift = [0s, -5s, 24h, Duration.from_ms(Int.min_value()) - now][index % 4]
    (resumed, caused) = Debouncer.resume(restarted.save(), inputs, now + shift, last.word, pairs)
    expect caused == [] and resumed.faults() == unbroken.faults()
    restarted = resumed
  }
}

fn expect_state(debouncer: Debouncer, model: Model, faults: Set<Fault>) {
  listed = debouncer.faults()
  expect listed.size == faults.size and Set.of(listed) == faults
  for input in model.inputs {
    expect status_of(debouncer, input.input.bit) == input.status()
  }
}

fn follow_faults(edit faults: Set<Fault>, events: [Event]) {
  for event in events {
    if event is :flagged(fault, _) { faults.add(fault) }
    if event is :cleared(fault, _) { faults.swap_remove(fault) }
  }
}

test "the recordings reach every kind of fault, clear it, and flag a pair again at once" {
  set_time_limit(120s)
  var cleared = Set<Fault>(), came_straight_back = Set<Fault>()
  for seed in 0..recording_count {
    recording = random_recording(seed)
    var model = Model.new(recording), cleared_at = Map<Fault, Duration>()
    for sample in recording.samples {
      for event in model.update(sample) {
        if event is :cleared(fault, at) { cleared_at[fault] = at }
        if event is :flagged(fault, at) and cleared_at.get(fault) == at {
          came_straight_back.add(fault)
        }
      }
    }

    cleared.extend(cleared_at.keys())
  }

  expect cleared.has(:worn(0)) and cleared.has(:chattering(0)) and cleared.has(:disagreeing(0, 63))
  expect came_straight_back.has(:disagreeing(0, 63))
}
