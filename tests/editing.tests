import playqueue { PlayQueue }
import random
import ./helpers/letters { current, picture, playing, press_next, sorted, spelled }

test "an entry that's inserted ahead plays in this lap, and one that's behind waits for the next" {
  var queue = playing("abc", 2)
  queue.set_repeat(:all)
  queue.insert_source(2, ['x', 'y'])
  queue.insert_source(1, ['z'])
  expect picture(queue) == "a[b]xycazbxy"
}

test "a removed entry plays on, and its successor comes next" {
  var queue = playing("abcd", 2)
  queue.remove_source(1)
  expect picture(queue) == "a[b]cd"
  queue.remove_source(1)
  queue.insert_source(1, ['x'])
  expect picture(queue) == "a[b]xd"
}

test "the place of a removed entry doesn't follow a neighbor that's moved" {
  (from, to, expected) = each((1, 4, "ab[c]defb"), (2, 4, "ab[c]efd"), (2, 0, "ab[c]ef"))
  var queue = playing("abcdef", 3)
  queue.remove_source(2)
  queue.move_source(from, to)
  expect picture(queue) == expected
}

test "if a removed entry's place is in doubt, an entry is played again rather than missed" {
  (version, expected) = each(("adbef", "ab[c]dbef"), ("fedba", "ab[c]fedba"))
  var queue = playing("abcdef", 3)
  queue.remove_source(2)
  queue.update_source(version.char_list())
  expect picture(queue) == expected
}

test "playback follows the current entry when it's moved" {
  var queue = playing("abcd", 3)
  queue.move_source(2, 0)
  expect picture(queue) == "ab[c]abd"
}

test "Previous reaches a removed entry, but doesn't put it back in the lap" {
  var queue = playing("abcd", 3)
  queue.remove_source(1)
  queue.previous()
  expect picture(queue) == "a[b]cd"
  queue.previous()
  expect picture(queue) == "[a]cd"
}

test "a source can be emptied and filled again" {
  var queue = playing("a")
  queue.set_repeat(:all)
  if each(false, true) { queue.shuffle(1) }
  queue.remove_source(0)
  expect not queue.next()
  queue.insert_source(0, ['x'])
  expect picture(queue, 3) == "[a]xxx"
}

test "a dragged lap keeps its order through edits" {
  var queue = playing("abcde")
  queue.drag(3, 0)
  queue.insert_source(5, ['x'])
  queue.insert_source(0, ['y'])
  queue.move_source(2, 4)
  expect picture(queue) == "[a]ebcdx"
}

test "in a dragged lap, a new entry goes beside a neighbor that wasn't dragged" {
  (position, expected) = each(
    (1, "a[b]fcde"),
    (2, "a[b]fXcde"),
    (3, "a[b]fcXde"),
    (4, "a[b]fcdXe"),
    (5, "a[b]fcdeX"),
    (6, "a[b]fcdeX"),
  )

  var queue = playing("abcdef", 2)
  queue.drag(3, 0)
  queue.insert_source(position, ['X'])
  expect picture(queue) == expected
}

test "new entries stay beside their neighbors through several edits" {
  var queue = playing("abcdef", 2)
  queue.drag(3, 0)
  queue.insert_source(4, ['X'])
  expect picture(queue) == "a[b]fcdXe"
  queue.insert_source(7, ['Y'])
  expect picture(queue) == "a[b]fcdXeY"
  queue.insert_source(2, ['Z'])
  expect picture(queue) == "a[b]fZcdXeY"
}

test "new entries don't follow a neighbor that was dragged to the end" {
  var queue = playing("abcdef")
  queue.drag(0, 4)
  if each(false, true) {
    queue.update_source("abXYcZdef".char_list())
  } else {
    queue.insert_source(2, ['X', 'Y'])
    expect picture(queue) == "[a]XYcdefb"
    queue.insert_source(5, ['Z'])
  }

  expect picture(queue) == "[a]XYcZdefb"
}

test "new entries go last if every waiting row was dragged" {
  var queue = playing("abc")
  queue.drag(0, 1)
  queue.drag(0, 1)
  queue.insert_source(each(1, 2, 3), ['X', 'Y'])
  expect picture(queue) == "[a]bcXY"
}

test "a lap that Previous reopens remembers its own drags, and not those of the lap after it" {
  var queue = playing("abcdef")
  queue.set_repeat(:all)
  queue.drag(0, 4)
  if each(false, true) { queue.play_source(0) } else { queue.skip_to(5) }
  queue.drag(1, 4)
  queue.previous()
  queue.insert_source(2, ['X'])
  expect picture(queue, 6) == "[a]Xcdefb"
}

test "while a dragged entry plays, a new one joins the lap if it follows any that's waiting" {
  (position, expected) = each((2, "ab[f]cde"), (3, "ab[f]cXde"), (6, "ab[f]cdeX"))
  var queue = playing("abcdef", 2)
  queue.drag(3, 0)
  queue.next()
  queue.insert_source(position, ['X'])
  expect picture(queue) == expected
}

test "a new entry just after the current one joins a lap whose first rows were removed" {
  var queue = playing("abcde", 2)
  queue.remove(0)
  queue.insert_source(2, ['X'])
  expect picture(queue) == "a[b]Xde"
}

test "a new version that only adds items reorders no row, even among duplicates" (seed: u64) {
  var queue = playing("abacabca", 2), rng = random.new(seed)
  match each("listed", "in a gap", "dragged", "shuffled") {
    "in a gap" => queue.remove_source(1)
    "dragged" => queue.drag(4, 1)
    "shuffled" => queue.shuffle(seed)
    else => {}
  }

  before = queue.upcoming(queue.remaining())
  var version = spelled(queue.source_entries()).char_list()
  for _ in 0..rng.below(9) {
    version.insert(rng.below(version.size + 1), "abc".char_list()[rng.below(3)])
  }

  queue.update_source(version)
  expect queue.upcoming(queue.remaining()).filter(entry => before.has(entry)) == before
}

test "edits don't reshuffle a lap" (seed: u64) {
  var queue = playing("abcdefg")
  queue.shuffle(seed)
  press_next(edit queue, 2)
  listed = spelled(queue.upcoming(9))
  queue.remove_source(3)
  queue.move_source(0, 4)
  queue.insert_source(0, ['x', 'x'])
  heard = press_next(edit queue, 9)
  expect heard.count("x") == 2
  expect heard.replace("x", "") == listed.replace("d", "")
}

test "a new entry is as likely at one row of a shuffled lap as at another" {
  var counts = [0; 4]
  for seed in 0..2000 {
    var queue = playing("abcdefghij", 0)
    queue.shuffle(seed)
    press_next(edit queue, 7)
    queue.insert_source(0, ['x'])
    counts[spelled(queue.upcoming(9)).find_or_end('x')] += 1
  }

  // Each should be 500, with a standard deviation of 19.
  expect counts.all(count => 424 <= count <= 576)
}

test "where one new entry lands in a shuffled lap says nothing about the next" {
  insertions = each("xy", "x y")
  var counts = Map<(Int, Int), Int>()
  for seed in 0..2000 {
    var queue = playing("abc", 0)
    queue.shuffle(seed)
    for letters in insertions.words() { queue.insert_source(0, letters.char_list()) }
    rows = spelled(queue.upcoming(9))
    counts.increment((rows.find_or_end('x'), rows.find_or_end('y')))
  }

  // Each of the 20 pairs of rows should come up 100 times, with a standard deviation of 10.
  expect counts.size == 20 and counts.all((_, count) => 60 <= count <= 140)
}

test "edits don't reshuffle the later laps, apart from how they open" (seed: u64) {
  var queue = playing("abcdefghij")
  queue.set_repeat(:all)
  queue.shuffle(seed)
  before = spelled(queue.upcoming(9 + 3 * 10)[9..])
  queue.remove_source(3)
  queue.move_source(0, 4)
  queue.insert_source(2, ['x'])
  after = spelled(queue.upcoming(9 + 3 * 10)[9..])
  for start in 0..30 by 10 {
    was = before[start..start + 10].replace("d", "")
    now = after[start..start + 10].replace("x", "")

    // Either lap may have had its first two swapped.
    expect now[2..] == was[2..]
  }
}

test "going back into the last lap doesn't lose an entry that was added since" {
  var queue = playing("abc", 0)
  queue.set_repeat(:all)
  if each(false, true) { queue.shuffle(1) }
  press_next(edit queue, 4)
  queue.insert_source(3, ['x'])
  queue.previous()
  queue.set_repeat(:off)
  expect press_next(edit queue, 9) == "x"
}

test "going back into the last lap doesn't take in an entry that was added behind playback" {
  var queue = playing("abc")
  if each(false, true) { queue.remove(0) } else { queue.next() }
  queue.set_repeat(:all)
  press_next(edit queue, 2)
  queue.insert_source(3, ['y'])
  queue.insert_source(0, ['x'])
  queue.previous()
  expect spelled(queue.upcoming(6)) == "yxabcy"
}

test "going back into a dragged lap takes in a new entry that follows one that was skipped" {
  var queue = playing("abcdef", 2)
  queue.set_repeat(:all)
  queue.drag(3, 0)
  queue.next()
  queue.skip_to(3)
  queue.insert_source(4, ['X'])
  queue.previous()
  expect picture(queue, 5) == "ab[f]cdeXa"
}

test "switching lists keeps the history, the current item and the hand-queued ones" {
  var queue = playing("abc", 2)
  queue.add_to_queue('X')
  queue.switch_source(['d', 'b', 'e'])
  expect picture(queue) == "a[b]Xdbe"
  queue.previous()
  expect picture(queue) == "[a]Xdbe"
}

test "going back to before a switch keeps the new list's lap as the listener left it" {
  var queue = playing("ab", 2)
  queue.set_repeat(:all)
  if each(false, true) { queue.shuffle(1) }
  press_next(edit queue, 1 + queue.remaining())
  queue.switch_source(['x', 'y', 'z'])
  queue.remove(1)
  listed = queue.upcoming(8)
  queue.previous()
  expect queue.remaining() == 2 and queue.upcoming(8) == listed
}

test "switching lists under shuffle plays all of the new one" (seed: u64) {
  var queue = playing("abc")
  queue.shuffle(seed)
  queue.switch_source(['a', 'x', 'y'])
  expect current(queue) == "a"
  expect sorted(press_next(edit queue, 9)) == "axy"
}

test "a new version of the list keeps the place, even among duplicates" {
  (version, expected) = each(
    ("abacad", "ab[a]cad"),
    ("bacad", "ab[a]cad"),
    ("abcad", "ab[a]cad"),
    ("axabacd", "ab[a]cd"),
    ("dabaxca", "ab[a]xca"),
    ("", "ab[a]"),
  )

  var queue = playing("abacad", 3)
  queue.update_source(version.char_list())
  expect spelled(queue.source_entries()) == version
  expect picture(queue) == expected
}

test "equal items that move together keep their order, so playback stays on the same one" {
  (presses, expected) = each((1, "[a]ae"), (2, "a[a]e"))
  var queue = playing("aabcde", presses)
  before = copy queue.source_entries()
  queue.update_source("bcdaae".char_list())
  expect queue.source_entries() == before[2..5] + before[..2] + before[5..]
  expect picture(queue) == expected
}

test "deleting much of a long list with repeats doesn't move playback" {
  // Each song is in the list three times. The new version lacks a stretch of it and both its ends.
  songs = List.filled_by(3000, position => position % 1000)
  appended = songs[5..5 + each(0, 1)]
  var queue = PlayQueue<Int>.new(songs)
  queue.play_source(2700)
  queue.update_source(songs[1..100] + songs[600..2999] + appended)
  expect queue.upcoming(3000).map(entry => entry.item) == songs[2701..2999] + appended
}

test "sorting the list another way changes no shuffled lap" (seed: u64) {
  var queue = playing("abcdef", 2)
  queue.set_repeat(:all)
  queue.shuffle(seed)
  listed = queue.upcoming(20)
  queue.update_source("fedcba".char_list())
  expect queue.upcoming(20) == listed
}

test "an edit at a position that isn't there is refused" {
  var queue = playing("abc")
  expect queue.insert_source(4, ['x']) fails :no_such_position(4)
  expect queue.insert_source(-1, ['x']) fails :no_such_position(-1)
  expect queue.remove_source(3) fails :no_such_position(3)
  expect queue.move_source(0, 3) fails :no_such_position(3)
  expect queue.move_source(-1, 0) fails :no_such_position(-1)
  expect picture(queue) == "[a]bc"
}

test "a drag in one list has no effect on the list that replaces it" {
  var queue = playing("abc")
  queue.drag(1, 0)
  queue.switch_source(['x', 'y', 'z'])
  queue.move_source(2, 0)
  expect picture(queue) == "[a]zxy"
}

test "going back to before the source began leaves all of it to play, however it was edited" {
  var queue = playing("abc", 0)
  queue.add_to_queue('X')
  press_next(edit queue, 2)
  queue.move_source(0, 2)
  queue.previous()
  expect picture(queue) == "[X]bca"
}
