import debounce { Debouncer, Input, Method, Pair }
import ./helpers { longest, on, plain, status_of, without_edges }
import ./presses { press, rebound }

test "any input that's accepted copes with any times" (input: Input, times: List<Duration>) {
  sorted = times.sorted()
  var button = Debouncer.new([input], sorted.first() else 0s, 0) catch _ { return }
  var word: u64 = 0, is_on = input.is_active_low
  for now in sorted {
    word = ~word
    for event in button.update(now, word) {
      :edge(edge) = event else continue
      expect edge.is_on != is_on and sorted.has(edge.started_at)
      expect edge.started_at <= edge.confirmed_at <= now
      is_on = edge.is_on
    }

    expect input.min_wait <= status_of(button, input.bit).wait <= input.max_wait
  }
}

test "an edge keeps its date from one end of time to the other" {
  var button = Debouncer.new([plain], -longest, 0)
  expect button.update(-longest, 1) == []
  expect button.update(longest, 1) == [on(0, -longest, -longest + 25ms)]
}

test "a huge limit turns its flag off" {
  inputs = [
    Input { bit: 0, wear_factor: Int.max_value(), wear_margin: longest, max_burst: longest },
    Input { bit: 1 },
  ]
  pair = Pair { first: 0, second: 1, should_be: :same, timeout: longest }
  var panel = Debouncer.new(inputs, 0s, 0, [pair])
  _ = press(edit panel, 1, 15, rebound(1ms), rebound(1ms))
  expect without_edges(press(edit panel, 16, 45, rebound(3ms), rebound(3ms))) == []
}

test "all 64 inputs can change at once" {
  method = each(Method.all)
  var panel = Debouncer.new(List.filled_by(64, bit => Input { bit, method }), 0s, 0)
  events = panel.update(1s, u64.max_value()) + panel.update(2s, u64.max_value())
  confirmed_at = if method is :eager { 1s } else { 1025ms }
  expect events == List.filled_by(64, bit => on(bit, 1s, confirmed_at))
}

test "a wait or a timeout that runs past the end of time sets no deadline" {
  var button = Debouncer.new([plain], 0s, 0)
  expect button.update(longest, 1) == []
  expect button.next_deadline is none

  pair = Pair { first: 0, second: 1, should_be: :opposite, timeout: longest }
  var panel = Debouncer.new([Input { bit: 0 }, Input { bit: 1 }], 1s, 0, [pair])
  expect panel.update(longest, 0) == []
  expect panel.next_deadline is none
}

test "a deadline at the very end of time is kept" {
  var button = Debouncer.new([plain], 0s, 0)
  expect button.update(longest - 25ms, 1) == []
  expect button.next_deadline == longest
  expect button.update(longest, 1) == [on(0, longest - 25ms, longest)]
}
