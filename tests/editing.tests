// Inserting, removing and moving entries of the source, and where that leaves playback in a lap
// that follows it.
import ./helpers/letters { picture, playing }

test "an entry that's inserted ahead plays in this lap, and one that's behind waits for the next" {
  var queue = playing("abc", 2)
  queue.set_repeat(:all)
  queue.insert_source(2, ['x', 'y'])
  queue.insert_source(1, ['z'])
  expect picture(queue) == "a[b]xycazbxy"
}

test "a removed entry plays on, and its successor comes next" {
  var queue = playing("abcd", 2)
  queue.remove_source(1)
  expect picture(queue) == "a[b]cd"
  queue.remove_source(1)
  queue.insert_source(1, ['x'])
  expect picture(queue) == "a[b]xd"
}

test "the place of a removed entry doesn't follow a neighbor that's moved" {
  (from, to, expected) = each((1, 4, "ab[c]defb"), (2, 4, "ab[c]efd"), (2, 0, "ab[c]ef"))
  var queue = playing("abcdef", 3)
  queue.remove_source(2)
  queue.move_source(from, to)
  expect picture(queue) == expected
}

test "if a removed entry's place is in doubt, an entry is played again rather than missed" {
  (version, expected) = each(("adbef", "ab[c]dbef"), ("fedba", "ab[c]fedba"))
  var queue = playing("abcdef", 3)
  queue.remove_source(2)
  queue.update_source(version.char_list())
  expect picture(queue) == expected
}

test "playback follows the current entry when it's moved" {
  var queue = playing("abcd", 3)
  queue.move_source(2, 0)
  expect picture(queue) == "ab[c]abd"
}

test "a source can be emptied and filled again" {
  var queue = playing("a")
  queue.set_repeat(:all)
  if each(false, true) { queue.shuffle(1) }
  queue.remove_source(0)
  expect not queue.next()
  queue.insert_source(0, ['x'])
  expect picture(queue, 3) == "[a]xxx"
}

test "an edit at a position that isn't there is refused" {
  var queue = playing("abc")
  expect queue.insert_source(4, ['x']) fails :no_such_position(4)
  expect queue.insert_source(-1, ['x']) fails :no_such_position(-1)
  expect queue.remove_source(3) fails :no_such_position(3)
  expect queue.move_source(0, 3) fails :no_such_position(3)
  expect queue.move_source(-1, 0) fails :no_such_position(-1)
  expect picture(queue) == "[a]bc"
}
