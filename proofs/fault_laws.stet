// The law about a whole Debouncer's faults.

part of proved

import ../core/event { Fault }
import ../specs/events { flag_after, flags_chain }

// Over any run, each fault's flags and clears strictly alternate, beginning with a flag, and
// `faults` lists just those that were flagged last.
pub fn faults_match_events(
  inputs: [Input],
  pairs: [Pair],
  first: Sample,
  samples: [Sample],
) -> (List<Event>, List<Fault>) fails SetupError | TimeWentBack {
  claim if succeeds {
    every fault: Fault { flag_after(fault, false, result.0) == result.1.has(fault) }
  }

  var debouncer = Debouncer.new(inputs, first.at, first.word, pairs), events = List<Event>()
  for sample in samples {
    invariant every fault: Fault {
      flag_after(fault, false, events) == debouncer.has_fault(fault)
    }

    more = debouncer.update(sample.at, sample.word)
    prove every fault: Fault {
      flag_after(fault, false, events + more) == debouncer.has_fault(fault)
    } by {
      flags_chain(fault, false, events, more)
    }

    events.extend(more)
  }

  (events, debouncer.faults())
}
