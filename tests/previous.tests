import ./helpers/letters { Letters, current, picture, playing, press_next, sorted, spelled }
import ./helpers/saves { restored }

test "Previous goes back through what played, and stops at the first" {
  var queue = playing("abc")
  queue.add_to_queue('X')
  press_next(edit queue, 2)
  for expected in ["a[X]bc", "[a]Xbc"] {
    expect queue.previous()
    expect picture(queue) == expected
  }

  expect not queue.previous()
  expect picture(queue) == "[a]Xbc"
}

test "hand-queued items stay ahead of a source entry that Previous puts back" {
  var queue = playing("abc", 2)
  queue.add_to_queue('X')
  queue.previous()
  expect picture(queue) == "[a]Xbc"
}

test "Previous undoes Next, across shuffled laps" (seed: u64) {
  var queue = playing(each("a", "ab", "abcd"))
  queue.set_repeat(:all)
  queue.shuffle(seed)
  var pictures = List<Text>()
  for _ in 0..10 {
    pictures.push(picture(queue, 12))
    queue.next()
  }

  for expected in reverse pictures {
    queue.previous()
    expect picture(queue, 12) == expected
  }
}

test "going back into the last lap makes its end the end again" {
  var queue = playing("ab", 2)
  queue.set_repeat(:all)
  queue.next()
  queue.previous()
  queue.set_repeat(:off)
  expect picture(queue) == "a[b]"
}

test "going back to before a shuffle still plays each entry once" (seed: u64) {
  var queue = playing("abcde", 3)
  queue.shuffle(seed)
  queue.previous()
  queue.previous()
  expect picture(queue, 2) == "[a]bc"
  expect sorted(press_next(edit queue, 9)) == "bcde"
}

test "after a shuffle is turned off, Previous finds what really played" (seed: u64) {
  var queue = playing("abcde", 0)
  queue.shuffle(seed)
  heard = press_next(edit queue, 3)
  queue.unshuffle()
  queue.previous()
  expect current(queue) == heard[1..2]
  expect "abcde".ends_with(current(queue) + spelled(queue.upcoming(9)))
}

test "a trimmed history goes back only as far as was kept" {
  var queue = playing("abcd", 2)
  queue.add_to_queue('X')
  press_next(edit queue, 3)
  queue.trim_history(9)
  expect picture(queue) == "abXc[d]"
  queue.trim_history(2)
  expect picture(queue) == "Xc[d]"
  expect queue.previous() and queue.previous() and not queue.previous()
  expect picture(queue) == "[X]cd"
}

test "going back to a removed entry brings back what a skip passed over" {
  (version, expected) = each(
    ("acdef", "a[b]cdef"),
    // The entry that followed it has gone too.
    ("adef", "a[b]def"),
    ("adf", "a[b]df"),
    ("ad", "a[b]d"),
    ("af", "a[b]f"),
    // The entry that followed it is now the last.
    ("adefc", "a[b]defc"),
    ("afc", "a[b]fc"),
  )

  var queue = playing("abcdef", 2)
  queue.skip_to(2)
  queue.update_source(version.char_list())
  queue.previous()
  expect picture(queue) == expected
}

test "going back to a removed entry loses nothing, though shuffle has been on since" (seed: u64) {
  (version, expected) = each(
    ("adefc", "a[b]defc"),
    ("adef", "a[b]def"),
    // The entry that Previous leaves is now the first, or has gone.
    ("aedfc", "a[b]edfc"),
    ("afc", "a[b]fc"),
  )

  var queue = playing("abcdef", 2)
  queue.skip_to(2)
  queue.shuffle(seed)
  queue.unshuffle()
  queue.update_source(version.char_list())
  queue.previous()
  expect picture(queue) == expected
}

test "a dragged lap also gets back what a skip passed over before shuffle was on" {
  (version, expected) = each(
    ("adefg", "a[b]degf"),
    // It gains just what lies between where it carries on and e, the entry that Previous leaves.
    ("adefgc", "a[b]degf"),
    ("fadeg", "a[b]fadeg"),
  )

  var queue = playing("abcdefg", 2)
  queue.skip_to(2)
  queue.shuffle(1)
  queue.unshuffle()
  queue.drag(1, 0)
  queue.update_source(version.char_list())
  queue.previous()
  expect picture(queue) == expected
}

test "going back to a removed entry keeps the chosen one, if the old lap isn't restored" {
  var queue = playing("abcdef", 2)
  queue.play_source(4)
  if each(false, true) {
    queue.shuffle(1)
    queue.unshuffle()
  } else {
    for _ in 0..10 { queue.play_source(0) }
    for _ in 0..10 { queue.previous() }
  }

  queue.remove_source(1)
  queue.move_source(1, 4)
  queue.previous()
  expect picture(queue) == "a[b]efc"
}

test "going back to a removed entry of the last lap brings back the rest of that lap" {
  (version, expected) = each(("adef", "a[b]def"), ("adefc", "a[b]defc"))
  var queue = playing("abcdef", 2)
  queue.set_repeat(:all)
  queue.skip_to(4)
  queue.set_repeat(:off)
  queue.update_source(version.char_list())
  queue.previous()
  expect picture(queue) == expected
}

test "going back to the removed end of the last lap leaves what was appended since" {
  (version, expected) =
    each(("abxy", "ab[c]xy"), ("zabx", "ab[c]x"), ("ab", "ab[c]"), ("xy", "ab[c]xy"))

  var queue = playing("abc", 3)
  queue.set_repeat(:all)
  queue.next()
  queue.set_repeat(:off)
  queue.update_source(version.char_list())
  queue.previous()
  expect picture(queue) == expected
}

test "entries that were added since a shuffled lap ended are shuffled in it too" (seed: u64) {
  // With this many entries, a shuffle never leaves them in order by chance.
  added = "cdefghijklmnopqrstuvwxyz"
  var queue = playing("ab", 0)
  queue.set_repeat(:all)
  queue.shuffle(seed)
  press_next(edit queue, 3)
  queue.set_repeat(:off)
  queue.insert_source(2, added.char_list())
  queue.previous()
  heard = press_next(edit queue, 99)
  expect sorted(heard) == added and heard != added
}

test "going back to a removed first entry doesn't take in one that was added behind playback" {
  saved_at = each("never", "the removal", "Previous")
  var queue = playing("abcdef")
  queue.remove_source(0)
  if saved_at == "the removal" { queue = restored(queue) }
  queue.next()
  queue.insert_source(0, ['X'])
  if saved_at == "Previous" { queue = restored(queue) }
  queue.previous()
  expect picture(queue) == "[a]bcdef"
}

test "going back to before any entry of the list had played takes in one that was added first" {
  var queue = playing("abc", 0)
  if each(false, true) {
    queue.add_to_queue('Q')
    queue.next()
  } else {
    queue = playing("Q")
    queue.switch_source("abc".char_list())
  }

  if each(false, true) { queue = restored(queue) }
  queue.next()
  queue.insert_source(0, ['X'])
  queue.previous()
  expect picture(queue) == "[Q]Xabc"
}
