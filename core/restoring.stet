// Rebuilds a Debouncer from a saved history, for `resume`.

part of debounce

// Returns a debouncer that's at rest at the saved levels, and is about to be given the first word.
fn Debouncer.restore(
  history: History,
  inputs: [Input],
  now: Duration,
  word: u64,
  pairs: [Pair],
) -> Debouncer {
  proved require settings.are_valid(inputs, pairs), history.is_consistent()
  claim result.now == now and result.has_resumed(history, inputs)
  claim every input in inputs { result.level(input.bit) == history.level(input, word) }
  claim every contact in result.contacts { contact.burst is none }
  claim every fault: Fault {
    if result.has_fault(fault) { history.faults.has(fault) }
  }

  contacts = inputs.map(input => {
    saved = history.input(input.bit) else return Contact.new(input, input.reads_on(word))
    Contact.restore(input, saved)
  })

  // The run starts as if it had just read the saved levels. So pairs go by those, and `update`
  // takes whatever differs in the real first word for an ordinary flicker.
  saved_word = history.saved_word(inputs, word)
  watches = start_watches(inputs, pairs, now, saved_word).map(watch => {
    if history.faults.has(watch.fault()) { watch.with_saved_flag() } else { watch }
  })

  next_deadline = earliest_deadline(contacts, watches)
  Debouncer { contacts, watches, now, word: saved_word, next_deadline }
}
