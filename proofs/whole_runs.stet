// Laws that run a whole Debouncer beside one lone Contact or LonePair, and say that both give the
// same events. So the other laws hold of what a caller gets.

part of proved

import ../core/event { events_of }

// Over any run, an input's events are those of a Contact that's given only its own bit. So its
// edges alternate, from its level in the first word to the one in its status.
pub fn input_runs_as_if_alone(
  inputs: [Input],
  pairs: [Pair],
  index: Int,
  first: Sample,
  samples: [Sample],
) -> (Debouncer, List<Event>, List<Event>) fails SetupError | TimeWentBack {
  proved require 0 <= index < inputs.size
  spec bit = inputs[index].bit
  claim if succeeds { events_of(:input(bit), result.1) == result.2 }
  claim if succeeds {
    result.0.status(bit) is some(status)
      and level_after(inputs[index].reads_on(first.word), result.2) == status.is_on
  }

  var debouncer = Debouncer.new(inputs, first.at, first.word, pairs)
  input = inputs[index]
  var contact = Contact.new(input, input.reads_on(first.word))
  var all = List<Event>(), own = List<Event>()
  for sample in samples {
    invariant debouncer.has_contact(index, contact) and contact.input == input
    invariant events_of(:input(bit), all) == own
    invariant level_after(input.reads_on(first.word), own) == contact.is_on

    all.extend(debouncer.update(sample.at, sample.word))
    more = contact.update(sample.at, input.reads_on(sample.word))
    proof levels_chain(input.reads_on(first.word), own, more)
    own.extend(more)
  }

  (debouncer, all, own)
}
