import ./helpers/letters { picture, playing, press_next }

test "repeat-all lists and plays lap after lap, without the hand-queued items" {
  var queue = playing("abc", 2)
  queue.add_to_queue('X')
  queue.set_repeat(:all)
  expect picture(queue) == "a[b]Xcabcabc"
  expect press_next(edit queue, 8) == "Xcabcabc"
}

test "turning repeat off lets the lap finish" {
  var queue = playing("abc", 3)
  queue.set_repeat(:all)
  queue.next()
  queue.set_repeat(:off)
  expect picture(queue) == "abc[a]bc"
}

test "repeat-all has nothing to repeat in an empty source" {
  var queue = playing("")
  queue.set_repeat(:all)
  expect not queue.next()
  expect picture(queue) == "[]"
}

test "repeat-one replays an item that finishes, but Next moves on" {
  var queue = playing("ab", 0)
  queue.set_repeat(:one)
  for _ in 0..3 {
    expect queue.finish()
    expect picture(queue) == "[a]b"
  }

  expect press_next(edit queue, 3) == "b"
}

test "repeat-one replays a hand-queued item too, which is in the history once" {
  var queue = playing("abc")
  queue.add_to_queue('Q')
  queue.next()
  queue.set_repeat(:one)
  for _ in 0..2 {
    expect queue.finish()
    expect picture(queue) == "a[Q]bc"
  }

  queue.next()
  expect picture(queue) == "aQ[b]c"
}

test "otherwise, an item that finishes gives way to the next" {
  var queue = playing("ab")
  expect queue.finish()
  expect not queue.finish()
  queue.set_repeat(:all)
  expect queue.finish()
  expect picture(queue, 2) == "ab[a]ba"
}
