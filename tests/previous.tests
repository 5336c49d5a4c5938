// Previous, in a source that hasn't been edited.
import ./helpers/letters { current, picture, playing, press_next, sorted, spelled }

test "Previous goes back through what played, and stops at the first" {
  var queue = playing("abc")
  queue.add_to_queue('X')
  press_next(edit queue, 2)
  for expected in ["a[X]bc", "[a]Xbc"] {
    expect queue.previous()
    expect picture(queue) == expected
  }

  expect not queue.previous()
  expect picture(queue) == "[a]Xbc"
}

test "hand-queued items stay ahead of a source entry that Previous puts back" {
  var queue = playing("abc", 2)
  queue.add_to_queue('X')
  queue.previous()
  expect picture(queue) == "[a]Xbc"
}

test "a hand-queued item that was skipped to goes back to the front of the queue" {
  var queue = playing("abc")
  for letter in "PQ".chars { queue.add_to_queue(letter) }
  queue.skip_to(1)
  queue.previous()
  expect picture(queue) == "[a]QPbc"
}

test "Previous undoes Next, across shuffled laps" (seed: u64) {
  var queue = playing(each("a", "ab", "abcd"))
  queue.set_repeat(:all)
  queue.shuffle(seed)
  var pictures = List<Text>()
  for _ in 0..10 {
    pictures.push(picture(queue, 12))
    queue.next()
  }

  for expected in reverse pictures {
    queue.previous()
    expect picture(queue, 12) == expected
  }
}

test "going back into the last lap makes its end the end again" {
  var queue = playing("ab", 2)
  queue.set_repeat(:all)
  queue.next()
  queue.previous()
  queue.set_repeat(:off)
  expect picture(queue) == "a[b]"
}

test "going back to before a shuffle still plays each entry once" (seed: u64) {
  var queue = playing("abcde", 3)
  queue.shuffle(seed)
  queue.previous()
  queue.previous()
  expect picture(queue, 2) == "[a]bc"
  expect sorted(press_next(edit queue, 9)) == "bcde"
}

test "after a shuffle is turned off, Previous finds what really played" (seed: u64) {
  var queue = playing("abcde", 0)
  queue.shuffle(seed)
  heard = press_next(edit queue, 3)
  queue.unshuffle()
  queue.previous()
  expect current(queue) == heard[1..2]
  expect "abcde".ends_with(current(queue) + spelled(queue.upcoming(9)))
}

test "a trimmed history goes back only as far as was kept" {
  var queue = playing("abcd", 2)
  queue.add_to_queue('X')
  press_next(edit queue, 3)
  queue.trim_history(9)
  expect picture(queue) == "abXc[d]"
  queue.trim_history(2)
  expect picture(queue) == "Xc[d]"
  expect queue.previous() and queue.previous() and not queue.previous()
  expect picture(queue) == "[X]cd"
}
