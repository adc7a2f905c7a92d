// Compares the package with the slow model, on drawn recordings.

import debounce { Bit, Debouncer, Event, Fault, NotAnInput }
import random
import ./helpers { restart, status_of }
import ./model { Model }
import ./recordings { Recording, Sample, random_recording, random_run, recording_count }

type Sampling = every_tick | changes_and_deadlines | changes_only

// A program that uses the package, with the model's events that it has yet to hear of.
type Caller { sampling: Sampling, debouncer: Debouncer, unheard: List<Event> = [] }

test "each sample gives the model's events, statuses and faults, however often the word is sampled" {
  set_time_limit(120s)
  recording = random_recording(each(0..recording_count))
  Recording { inputs, pairs, first_word, samples } = recording
  var model = Model.new(recording), faults = Set<Fault>()
  var callers = Sampling.all.map(sampling => {
    Caller { sampling, debouncer: Debouncer.new(inputs, 0s, first_word, pairs) }
  })

  for index, sample in samples {
    (now, word) = (sample.tick * 1us, sample.word)
    events = model.update(sample)
    follow_faults(edit faults, events)
    is_needed = word != (samples.get(index - 1)?.word else first_word) or index == samples.size - 1
    for edit caller in callers {
      caller.unheard.extend(events)
      is_sampled = match caller.sampling {
        :every_tick => true
        :changes_and_deadlines => is_needed or caller.debouncer.next_deadline == now
        :changes_only => is_needed
      }

      if is_sampled {
        expect caller.debouncer.update(now, word) == model.in_order(caller.unheard)
        caller.unheard.clear()
        expect_state(caller.debouncer, model, faults)
      }

      // A caller that keeps to the deadlines hears of everything at once.
      expect caller.sampling is :changes_only or caller.unheard == []
    }
  }
}

// Makes each call on both the package and the model, and expects the same events and state.
type SideBySide {
  debouncer: Debouncer,
  model: Model,
  // The faults that the events so far have left flagged.
  faults: Set<Fault>,
}

fn SideBySide.new() -> SideBySide {
  SideBySide {
    debouncer: Debouncer.new([], 0s, 0),
    model: Model { inputs: [], pairs: [] },
    faults: Set(),
  }
}

fn SideBySide.restart(edit self, run: Recording) {
  expected = @model.restart(run, @debouncer.faults())
  expect restart(edit @debouncer, run.inputs, run.first_word, run.pairs) == expected
  @expect_state_after(expected)
}

fn SideBySide.update(edit self, sample: Sample) {
  expected = @model.update(sample)
  expect @debouncer.update(sample.tick * 1us, sample.word) == @model.in_order(expected)
  @expect_state_after(expected)
}

fn SideBySide.replace_switch(edit self, bit: Bit) -> List<Event> {
  var expected = List<Event>()
  if @model.inputs.find_where(each => each.input.bit == bit) is some(index) {
    expected = @model.inputs[index].replace_switch(@model.tick)
    expect @debouncer.replace_switch(bit) == expected
  } else {
    expect @debouncer.replace_switch(bit) fails NotAnInput { .. }
  }

  @expect_state_after(expected)
  expected
}

fn SideBySide.expect_state_after(edit self, events: [Event]) {
  follow_faults(edit @faults, events)
  expect_state(@debouncer, @model, @faults)
}

test "restarts at any moment, with any new settings, give the model's events, statuses and faults" {
  set_time_limit(120s)
  var rng = random.new(each(0..60)), both = SideBySide.new()
  for _ in 0..16 {
    run = random_run(edit rng)
    both.restart(run)
    for sample in run.samples { both.update(sample) }
  }
}

test "replacements at any moment, among restarts, give the model's events, statuses and faults" {
  set_time_limit(120s)
  var rng = random.new(1), both = SideBySide.new(), cleared = Set<Fault>()
  for round in 0..600 {
    run = random_run(edit rng)
    both.restart(run)

    // Some switches are replaced again within a burst, and others last long enough to wear out.
    replacement_odds = [3, 50, 5000][min(round / 100, 2)]
    for sample in run.samples {
      both.update(sample)
      bit = [0, 5, 9, 63][rng.below(4)]
      if rng.below(if both.faults.has(:worn(bit)) { 10 } else { replacement_odds }) == 0 {
        for event in both.replace_switch(bit) {
          if event is :cleared(fault, _) { cleared.add(fault) }
        }
      }
    }
  }

  expect cleared.has(:worn(0)) and cleared.has(:chattering(0))
}

test "the recordings reach every kind of fault, clear it, and flag a pair again at once" {
  set_time_limit(120s)
  var cleared = Set<Fault>(), came_straight_back = Set<Fault>()
  for seed in 0..recording_count {
    recording = random_recording(seed)
    var model = Model.new(recording), cleared_at = Map<Fault, Duration>()
    for sample in recording.samples {
      for event in model.update(sample) {
        if event is :cleared(fault, at) { cleared_at[fault] = at }
        if event is :flagged(fault, at) and cleared_at.get(fault) == at {
          came_straight_back.add(fault)
        }
      }
    }

    cleared.extend(cleared_at.keys())
  }

  expect cleared.has(:worn(0)) and cleared.has(:chattering(0)) and cleared.has(:disagreeing(0, 63))
  expect came_straight_back.has(:disagreeing(0, 63))
}

fn expect_state(debouncer: Debouncer, model: Model, faults: Set<Fault>) {
  listed = debouncer.faults()
  expect listed.size == faults.size and Set.of(listed) == faults
  for input in model.inputs {
    expect status_of(debouncer, input.input.bit) == input.status()
  }
}

fn follow_faults(edit faults: Set<Fault>, events: [Event]) {
  for event in events {
    if event is :flagged(fault, _) { faults.add(fault) }
    if event is :cleared(fault, _) { faults.swap_remove(fault) }
  }
}
