import debounce { Input }
import ./helpers { feed, off, on, plain, watching }

test "eager confirms at the first flicker, and ignores the bounce" {
  var button = watching(Input { bit: 0, method: :eager })
  expect button.update(100ms, 1) == [on(0, 100ms, 100ms)]
  expect feed(edit button, [(101, 0), (103, 1), (200, 1)]) == []
  expect button.update(300ms, 0) == [off(0, 300ms, 300ms)]
}

test "eager takes a glitch back" {
  var button = watching(Input { bit: 0, method: :eager })
  events = feed(edit button, [(100, 1), (101, 0), (200, 0)])
  expect events == [on(0, 100ms, 100ms), off(0, 100ms, 126ms)]
}

test "integrate counts time at the new level, less time at the old" {
  var button = watching(Input { bit: 0, method: :integrate })
  expect feed(edit button, [(100, 1), (110, 0), (112, 1)]) == []
  expect button.next_deadline == 129ms
  expect button.update(129ms, 1) == [on(0, 100ms, 129ms)]
}

test "integrate keeps the first flicker's date, even after its count has run back to zero" {
  var button = watching(Input { bit: 0, method: :integrate })
  expect feed(edit button, [(100, 1), (101, 0), (110, 1), (200, 1)]) == [on(0, 100ms, 135ms)]
}

test "integrate gets through dropouts that never let settle finish" {
  var samples = List<(Int, u64)>()
  for ms in 100..600 by 10 { samples.extend([(ms, 1), (ms + 9, 0)]) }

  var settling = watching(plain)
  var integrating = watching(Input { bit: 0, method: :integrate })
  expect feed(edit settling, samples) == []
  expect feed(edit integrating, samples) == [on(0, 100ms, 129ms)]
}

test "integrate needs the whole wait again for a dropout just after an edge" {
  var button = watching(Input { bit: 0, method: :integrate })
  expect feed(edit button, [(100, 1), (120, 0), (121, 1), (127, 1)]) == [on(0, 100ms, 127ms)]
  expect feed(edit button, [(130, 0), (140, 1), (200, 1)]) == []
}
