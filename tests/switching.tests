// Switching to another list, and going back to before that.
import ./helpers/letters { current, picture, playing, press_next, sorted }

test "switching lists keeps the history, the current item and the hand-queued ones" {
  var queue = playing("abc", 2)
  queue.add_to_queue('X')
  queue.switch_source(['d', 'b', 'e'])
  expect picture(queue) == "a[b]Xdbe"
  queue.previous()
  expect picture(queue) == "[a]Xdbe"
}

test "switching lists under shuffle plays all of the new one" (seed: u64) {
  var queue = playing("abc")
  queue.shuffle(seed)
  queue.switch_source(['a', 'x', 'y'])
  expect current(queue) == "a"
  expect sorted(press_next(edit queue, 9)) == "axy"
}

test "a drag in one list has no effect on the list that replaces it" {
  var queue = playing("abc")
  queue.drag(1, 0)
  queue.switch_source(['x', 'y', 'z'])
  queue.move_source(2, 0)
  expect picture(queue) == "[a]zxy"
}

test "Previous goes to the new list's start after a switch, but not after an update" {
  is_switch = each(false, true)
  var queue = playing("abc")
  if is_switch { queue.switch_source(['d', 'e']) } else { queue.update_source(['d', 'e']) }
  queue.next()
  queue.insert_source(0, ['X'])
  queue.previous()
  expect picture(queue) == if is_switch { "[a]Xde" } else { "[a]de" }
}

test "after a switch to an empty list, only hand-queued items are left to play or go back over" {
  var queue = playing("abc", 2)
  queue.set_repeat(:all)
  queue.add_to_queue('Q')
  queue.switch_source([])
  expect queue.next() and current(queue) == "Q"
  expect not queue.next()
  for _ in 0..2 { queue.previous() }
  expect picture(queue) == "[a]Q"
}

test "going back to before a switch keeps the new list's lap as the listener left it" {
  var queue = playing("ab", 2)
  queue.set_repeat(:all)
  if each(false, true) { queue.shuffle(1) }
  press_next(edit queue, 1 + queue.remaining())
  queue.switch_source(['x', 'y', 'z'])
  queue.remove(1)
  listed = queue.upcoming(8)
  queue.previous()
  expect queue.remaining() == 2 and queue.upcoming(8) == listed
}
