// The law about a whole Debouncer's faults.

part of proved

import ../core/event { Fault }
import ../debounce { leads_to_faults }
import ../specs/events { flag_after, flags_chain }

// Over any run, each fault's flags and clears strictly alternate, beginning with a flag, and
// `faults` lists just those that were flagged last.
pub fn faults_match_events(
  inputs: [Input],
  pairs: [Pair],
  first: Sample,
  samples: [Sample],
) -> (List<Event>, List<Fault>) fails SetupError | TimeWentBack {
  claim if succeeds {
    every fault: Fault { flag_after(fault, false, result.0) == result.1.has(fault) }
  }

  var debouncer = Debouncer.new(inputs, first.at, first.word, pairs), events = List<Event>()
  spec start = debouncer
  for sample in samples {
    spec before = debouncer
    more = debouncer.update(sample.at, sample.word)
    proof faults_chain(start, events, before, more, debouncer)
    events.extend(more)
  }

  (events, debouncer.faults())
}

proof fn faults_chain(
  start: Debouncer,
  first: [Event],
  middle: Debouncer,
  second: [Event],
  end: Debouncer,
) {
  require leads_to_faults(start, first, middle), leads_to_faults(middle, second, end)
  claim leads_to_faults(start, first + second, end)

  prove every fault: Fault {
    flag_after(fault, start.has_fault(fault), first + second) == end.has_fault(fault)
  } by {
    flags_chain(fault, start.has_fault(fault), first, second)
  }
}
