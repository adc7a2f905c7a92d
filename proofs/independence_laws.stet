// Laws that no input or pair is affected by the rest. The first two run a whole Debouncer beside
// one lone Contact or LonePair, and say that both give the same events. So the laws about those
// hold of what a caller gets.

part of proved

import ../specs/events { Source, events_of }

// Over any run, an input's events are those of a Contact that's given only its own bit. So its
// edges alternate, from its level in the first word to the one in its status.
pub fn input_runs_as_if_alone(
  inputs: [Input],
  pairs: [Pair],
  index: Int,
  first: Sample,
  samples: [Sample],
) -> (Debouncer, List<Event>, List<Event>) fails SetupError | TimeWentBack {
  proved require 0 <= index < inputs.size
  spec bit = inputs[index].bit
  claim if succeeds { events_of(:input(bit), result.1) == result.2 }
  claim if succeeds {
    result.0.status(bit) is some(status)
      and level_after(inputs[index].reads_on(first.word), result.2) == status.is_on
  }

  var debouncer = Debouncer.new(inputs, first.at, first.word, pairs)
  input = inputs[index]
  var contact = Contact.new(input, input.reads_on(first.word))
  var all = List<Event>(), own = List<Event>()
  for sample in samples {
    invariant debouncer.has_contact(index, contact) and contact.input == input
    invariant events_of(:input(bit), all) == own
    invariant level_after(input.reads_on(first.word), own) == contact.is_on

    all.extend(debouncer.update(sample.at, sample.word))
    more = contact.update(sample.at, input.reads_on(sample.word))
    proof levels_chain(input.reads_on(first.word), own, more)
    own.extend(more)
  }

  (debouncer, all, own)
}

// Over any run, a pair's events are those of a LonePair that's given only its own two bits.
pub fn pair_runs_as_if_alone(
  inputs: [Input],
  pairs: [Pair],
  index: Int,
  places: (Int, Int),
  first: Sample,
  samples: [Sample],
) -> (List<Event>, List<Event>) fails SetupError | TimeWentBack {
  proved require 0 <= index < pairs.size
  proved require 0 <= places.0 < inputs.size and inputs[places.0].bit == pairs[index].first
  proved require 0 <= places.1 < inputs.size and inputs[places.1].bit == pairs[index].second
  spec source = Source.pair(pairs[index].first, pairs[index].second)
  claim if succeeds { events_of(source, result.0) == result.1 }

  var debouncer = Debouncer.new(inputs, first.at, first.word, pairs)
  (one, other) = (inputs[places.0], inputs[places.1])
  (one_is_on, other_is_on) = (one.reads_on(first.word), other.reads_on(first.word))
  var lone = LonePair {
    first: Contact.new(one, one_is_on),
    second: Contact.new(other, other_is_on),
    watch: PairWatch.new(pairs[index], first.at, one_is_on, other_is_on),
  }

  var all = List<Event>(), own = List<Event>(), latest = first.at
  for Sample { at, word } in samples {
    invariant debouncer.has_contact(places.0, lone.first) and lone.first.input == one
    invariant debouncer.has_contact(places.1, lone.second) and lone.second.input == other
    invariant debouncer.has_watch(index, lone.watch) and lone.watch.pair == pairs[index]

    more = debouncer.update(at, word)
    reading = PairReading {
      at,
      first_is_on: one.reads_on(word),
      second_is_on: other.reads_on(word),
    }

    reported = lone.update(proof_only(latest), reading)
    prove events_of(:input(one.bit), more) == reported.first
    prove events_of(:input(other.bit), more) == reported.second
    prove events_of(source, more) == reported.pair
    all.extend(more)
    own.extend(reported.pair)
    latest = at
  }

  (all, own)
}

// Noise on other bits never reaches an input.
pub proof fn other_bits_are_ignored(input: Input, word: u64, noise: u64) {
  require (noise & (u64(1) << input.bit)) == 0
  claim input.reads_on(word ^ noise) == input.reads_on(word)
}

// Noise on other bits may also make a caller sample more often. That changes nothing either.
pub fn extra_reading_changes_nothing(contact: Contact, extra_at: Duration, next: Reading) -> Bool {
  proved require contact.is_valid_at(extra_at), extra_at <= next.at
  claim result

  (between, first_events) = contact.updated(extra_at, contact.reads_on)
  (disturbed, second_events) = between.updated(next.at, next.is_on)
  (undisturbed, events) = contact.updated(next.at, next.is_on)

  // The extra reading either does nothing, or ends the burst.
  prove disturbed == undisturbed
  prove if between.burst is none { first_events + second_events == events }

  disturbed == undisturbed and first_events + second_events == events
}
