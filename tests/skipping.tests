// Skipping to a row of the upcoming list.
import ./helpers/letters { picture, playing }

test "skipped entries aren't in the history" {
  var queue = playing("abcde")
  queue.skip_to(2)
  expect picture(queue) == "a[d]e"
  queue.previous()
  expect picture(queue) == "[a]bcde"
}

test "skipping never loses a hand-queued item" {
  var queue = playing("abcd")
  for letter in "XYZ".chars { queue.add_to_queue(letter) }
  queue.skip_to(1)
  expect picture(queue) == "a[Y]XZbcd"
  queue.skip_to(3)
  expect picture(queue) == "aY[c]XZd"
}

test "a skip into any lap lands on the listed row, and Previous undoes it" (seed: u64, row: u8) {
  var queue = playing(each("a", "ab", "abc", "abcde"))
  queue.set_repeat(:all)
  queue.shuffle(seed)
  listed = queue.upcoming(Int(row) + 9)
  queue.skip_to(row)
  expect queue.current() == listed[row]
  expect queue.upcoming(8) == listed.last_items(8)
  queue.previous()
  expect queue.upcoming(listed.size) == listed
}

test "the furthest row of an endless list is reached at once" {
  var queue = playing("abcde", 0)
  queue.set_repeat(:all)
  queue.skip_to(Int.max_value())
  expect picture(queue, 3) == "[c]dea"
  queue.shuffle(1)
  queue.skip_to(Int.max_value())
  expect queue.history().size == 1
}

test "a row or a position that isn't there is refused" {
  var queue = playing("abc", 0)
  at = each(Int.min_value(), -1, 3, Int.max_value())
  expect queue.skip_to(at) fails :no_such_row(_)
  expect queue.play_source(at) fails :no_such_position(_)
  expect picture(queue) == "[]abc"
}
