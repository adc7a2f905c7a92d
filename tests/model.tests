// A slow model of the package, which has no deadlines or shortcuts, and looks at every input on
// every tick. It shares no code with the package. against_model.tests compares the two.

import debounce { BounceTimes, Burst, Edge, Event, Fault, Input, Pair, Status }
import ./recordings { Recording, Sample }

pub data ModelInput {
  input: Input,
  raw: Bool,
  level: Bool,
  aim: Int,
  // The ticks of the flickers in the burst that's under way.
  flickers: List<Int> = [],
  // Those of all the flickers since the last pause of max_wait or more.
  since_rest: List<Int> = [],
  last_flicker: Int? = none,
  last_burst: Burst? = none,
  changes: Int = 0,
  glitches: Int = 0,
  // Whether the burst that's under way began with a restart.
  is_from_restart: Bool = false,
  // The latest tick at which the switch was replaced during that burst, and the wait before that.
  replaced_at: Int? = none,
  old_wait: Int = 0,
  // These are for off, and then for on. Each counts up on a burst's ticks at its own level, and
  // down on those at the other.
  counters: [Int; 2] = [0, 0],
  is_chattering: Bool = false,
  // These are for turning off, and then for turning on.
  bounces: [List<Int>; 2] = [[], []],
  recent: [Duration?; 2] = [none, none],
  is_worn: [Bool; 2] = [false, false],
}

fn ModelInput.new(input: Input, level: Bool) -> ModelInput {
  aim = (input.first_wait else input.max_wait).micros()
  ModelInput { input, raw: level, level, aim }
}

pub fn ModelInput.replace_switch(edit self, tick: Int) -> List<Event> {
  var events = List<Event>(), fresh = ModelInput.new(@input, @raw)
  announce(:worn(@input.bit), @is_worn.has(true), false, tick, edit events)
  announce(:chattering(@input.bit), @is_chattering, false, tick, edit events)
  if @flickers.size > 0 {
    fresh.level = @level
    fresh.flickers = @flickers
    fresh.counters = @counters
    fresh.replaced_at = tick
    fresh.old_wait = max(@wait(), @old_wait)
  }

  self = fresh
  events
}

fn ModelInput.tick(edit self, tick: Int, edit events: List<Event>) {
  if @flickers.last() is some(last) {
    @counters[Int(@raw)] += 1
    @counters[Int(not @raw)] = max(@counters[Int(not @raw)] - 1, 0)
    wait = max(@wait(), @old_wait)
    is_over = if @input.method is :integrate { @counters.has(wait) } else { tick - last == wait }
    if is_over { @finish(tick, edit events) }
  }
}

fn ModelInput.read_word(edit self, tick: Int, word: u64, edit events: List<Event>) {
  if level_in(word, @input) == @raw { return }

  @raw = not @raw
  @flickers.push(tick)
  if @flickers.size == 1 {
    @counters = [0, 0]
    if @last_flicker is some(last) and (tick - last) * 1us < @input.max_wait {
      @aim = max(@aim, @target(tick - last))
    }

    if @input.method is :eager { @report(tick, edit events) }
  }

  if @last_flicker is some(last) and (tick - last) * 1us >= @input.max_wait { @since_rest.clear() }
  @since_rest.push(tick)
  @last_flicker = tick
  if (tick - (@replaced_at else @flickers[0])) * 1us > @input.max_burst and not @is_chattering {
    @is_chattering = true
    events.push(:flagged(:chattering(@input.bit), tick * 1us))
  }
}

fn ModelInput.report(edit self, tick: Int, edit events: List<Event>) {
  @level = @raw
  started_at = @flickers[0] * 1us
  events.push(:edge(Edge { bit: @input.bit, is_on: @raw, started_at, confirmed_at: tick * 1us }))
}

fn ModelInput.finish(edit self, tick: Int, edit events: List<Event>) {
  if @raw != @level { @report(tick, edit events) }
  if @is_chattering { events.push(:cleared(:chattering(@input.bit), tick * 1us)) }
  @is_chattering = false
  if @replaced_at is not none {
    self = ModelInput.new(@input, @raw)
    return
  }

  bounce = @flickers[@flickers.size - 1] - @flickers[0]
  learned_from = if @input.method is :integrate { @since_rest } else { @flickers }
  target = @target(learned_from[learned_from.size - 1] - learned_from[0])
  @aim = max(@aim, target)
  if @flickers.size % 2 == 1 { @changes += 1 } else { @glitches += 1 }
  if @flickers.size % 2 == 1 and not @is_from_restart {
    @aim = (7 * @aim + target) / 8
    was_worn = @is_worn.has(true)
    is_continued = learned_from.size > @flickers.size
    if not (is_continued and @is_worn[Int(@level)]) { @add_bounce(bounce) }
    announce(:worn(@input.bit), was_worn, @is_worn.has(true), tick, edit events)
  }

  @is_from_restart = false
  started_at = @flickers[0] * 1us
  @last_burst = Burst {
    started_at,
    last_flicker: started_at + bounce * 1us,
    flickers: @flickers.size,
  }

  @flickers.clear()
}

fn ModelInput.target(self, bounce: Int) -> Int {
  (2 * bounce).clamp(@input.min_wait.micros(), 2 * @input.max_wait.micros())
}

fn ModelInput.wait(self) -> Int {
  @aim.clamp(@input.min_wait.micros(), @input.max_wait.micros())
}

fn ModelInput.add_bounce(edit self, bounce: Int) {
  way = Int(@level)
  @bounces[way].push(bounce)
  history = @bounces[way]
  if history.size < 15 { return }

  baseline = @baseline(way)?.micros() else panic("15 changes give a baseline")
  recent = history.last_items(15).sorted()[7]
  rough = if @given(way) is none { history.first_items(15).sorted().reversed()[2] } else { 0 }
  limit = @input.wear_margin.micros() + max(baseline * @input.wear_factor, rough)
  if recent > limit { @is_worn[way] = true }
  if 2 * recent <= baseline + limit { @is_worn[way] = false }
  @recent[way] = recent * 1us
}

fn ModelInput.given(self, way: Int) -> Duration? {
  [@input.baseline.turning_off, @input.baseline.turning_on][way]
}

fn ModelInput.baseline(self, way: Int) -> Duration? {
  if @given(way) is not none or @bounces[way].size < 15 { return @given(way) }
  @bounces[way].first_items(15).sorted()[7] * 1us
}

pub fn ModelInput.status(self) -> Status {
  Status {
    is_on: @level,
    is_bouncing: @flickers.size > 0,
    wait: @wait() * 1us,
    last_burst: @last_burst,
    changes: @changes,
    glitches: @glitches,
    recent_bounce: BounceTimes { turning_off: @recent[0], turning_on: @recent[1] },
    baseline: BounceTimes { turning_off: @baseline(0), turning_on: @baseline(1) },
    is_worn: @is_worn.has(true),
    is_chattering: @is_chattering,
  }
}

// `ticks_apart` is for how many whole ticks in a row the contacts have disagreed.
pub data ModelPair { pair: Pair, ticks_apart: Int = 0, is_flagged: Bool = false }

fn ModelPair.is_apart(self, inputs: [ModelInput]) -> Bool {
  on_count = inputs.count(each => each.level and [@pair.first, @pair.second].has(each.input.bit))
  (on_count == 1) != (@pair.should_be is :opposite)
}

fn ModelPair.judge(edit self, tick: Int, inputs: [ModelInput], edit events: List<Event>) {
  is_overdue = @is_apart(inputs) and @ticks_apart * 1us >= @pair.timeout
  announce(:disagreeing(@pair.first, @pair.second), @is_flagged, is_overdue, tick, edit events)
  @is_flagged = is_overdue
}

fn announce(fault: Fault, had_it: Bool, has_it: Bool, tick: Int, edit events: List<Event>) {
  if has_it and not had_it { events.push(:flagged(fault, tick * 1us)) }
  if had_it and not has_it { events.push(:cleared(fault, tick * 1us)) }
}

fn level_in(word: u64, input: Input) -> Bool {
  is_low = (word & (u64(1) << input.bit)) == 0
  is_low == input.is_active_low
}

pub data Model { inputs: List<ModelInput>, pairs: List<ModelPair>, tick: Int = 0 }

pub fn Model.new(recording: Recording) -> Model {
  inputs =
    recording.inputs.map(input => ModelInput.new(input, level_in(recording.first_word, input)))
  Model { inputs, pairs: recording.pairs.map(pair => ModelPair { pair }) }
}

// Starts the next recording from what this one left, and reads its first word. `faults` is as the
// old run listed them.
pub fn Model.restart(edit self, recording: Recording, faults: [Fault]) -> List<Event> {
  var next = Model.new(recording), kept = Set<Fault>()
  for edit fresh in next.inputs {
    saved = @inputs.first_where(each => each.input.bit == fresh.input.bit) else continue
    fresh = ModelInput {
      input: fresh.input,
      raw: saved.level,
      level: saved.level,
      aim: saved.aim.clamp(fresh.input.min_wait.micros(), 2 * fresh.input.max_wait.micros()),
      changes: saved.changes,
      glitches: saved.glitches,
      is_from_restart: fresh.raw != saved.level,
      bounces: saved.bounces,
      recent: saved.recent,
      is_worn: saved.is_worn,
    }

    kept.add(:worn(saved.input.bit))
  }

  for edit pair in next.pairs {
    fault = Fault.disagreeing(pair.pair.first, pair.pair.second)
    if faults.has(fault) and pair.is_apart(next.inputs) {
      pair = ModelPair {
        pair: pair.pair,
        ticks_apart: pair.pair.timeout.micros(),
        is_flagged: true,
      }

      kept.add(fault)
    }
  }

  self = next
  clears = faults.filter(fault => not kept.has(fault)).map(fault => Event.cleared(fault, 0s))
  clears + @in_order(@update(Sample { tick: 0, word: recording.first_word }))
}

// Lets a tick pass if the sample is from the next one, and then reads its word. Pairs are judged at
// each stage.
pub fn Model.update(edit self, sample: Sample) -> List<Event> {
  Sample { tick, word } = sample
  var events = List<Event>()
  if tick > @tick {
    @tick = tick
    for edit pair in @pairs {
      pair.ticks_apart = if pair.is_apart(@inputs) { pair.ticks_apart + 1 } else { 0 }
    }

    @judge_pairs(tick, edit events)
    for edit input in @inputs { input.tick(tick, edit events) }
    @judge_pairs(tick, edit events)
  }

  for edit input in @inputs { input.read_word(tick, word, edit events) }
  @judge_pairs(tick, edit events)
  events
}

// Returns events in the order that one call gives them.
pub fn Model.in_order(self, events: [Event]) -> List<Event> {
  events.sorted_by(event => (event.confirmed_at(), @place_in_list(event)))
}

fn Model.judge_pairs(edit self, tick: Int, edit events: List<Event>) {
  for edit pair in @pairs { pair.judge(tick, @inputs, edit events) }
}

// Inputs come in the order that they were listed, and then pairs.
fn Model.place_in_list(self, event: Event) -> Int {
  place = match event {
    :edge(edge) => @inputs.find_where(each => each.input.bit == edge.bit)
    :flagged(fault, _) | :cleared(fault, _) => match fault {
      :worn(bit) | :chattering(bit) => @inputs.find_where(each => each.input.bit == bit)
      :disagreeing(first, second) => @pairs
        .find_where(each => each.pair.first == first and each.pair.second == second)
        .map(index => @inputs.size + index)
    }
  }

  place else panic("each event is from an input or a pair")
}
