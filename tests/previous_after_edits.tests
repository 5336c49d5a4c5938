// Where Previous carries on once the source has been edited: within a lap, then in one that had
// ended, and then from before a change of shuffle or an old choice.
import random
import ./helpers/letters {
  Letters, lap_ids, picture, playing, press_next, sorted, source_ids, spelled,
}
import ./helpers/random_calls { edit_source }
import ./helpers/saves { restored }

test "Previous reaches a removed entry, but doesn't put it back in the lap" {
  var queue = playing("abcd", 3)
  queue.remove_source(1)
  queue.previous()
  expect picture(queue) == "a[b]cd"
  queue.previous()
  expect picture(queue) == "[a]cd"
}

test "going back to an entry that was moved to the end leaves the rest for the next lap" {
  var queue = playing("abcdef", 2)
  queue.move_source(0, 5)
  queue.previous()
  expect picture(queue) == "[a]"
  queue.set_repeat(:all)
  expect picture(queue, 6) == "[a]bcdefa"
}

test "going back to a removed entry brings back what a skip passed over" {
  (version, expected) = each(
    ("acdef", "a[b]cdef"),
    // The entry that followed it has gone too.
    ("adef", "a[b]def"),
    ("adf", "a[b]df"),
    ("ad", "a[b]d"),
    ("af", "a[b]f"),
    // The entry that followed it is now the last.
    ("adefc", "a[b]defc"),
    ("afc", "a[b]fc"),
  )

  var queue = playing("abcdef", 2)
  queue.skip_to(2)
  queue.update_source(version.char_list())
  queue.previous()
  expect picture(queue) == expected
}

test "going back to a removed first entry doesn't take in one that was added behind playback" {
  saved_at = each("never", "the removal", "Previous")
  var queue = playing("abcdef")
  queue.remove_source(0)
  if saved_at == "the removal" { queue = restored(queue) }
  queue.next()
  queue.insert_source(0, ['X'])
  if saved_at == "Previous" { queue = restored(queue) }
  queue.previous()
  expect picture(queue) == "[a]bcdef"
}

test "going back to before the source began leaves all of it to play, however it was edited" {
  var queue = playing("abc", 0)
  queue.add_to_queue('X')
  press_next(edit queue, 2)
  queue.move_source(0, 2)
  queue.previous()
  expect picture(queue) == "[X]bca"
}

test "going back to before any entry of the list had played takes in one that was added first" {
  var queue = playing("abc", 0)
  if each(false, true) {
    queue.add_to_queue('Q')
    queue.next()
  } else {
    queue = playing("Q")
    queue.switch_source("abc".char_list())
  }

  if each(false, true) { queue = restored(queue) }
  queue.next()
  queue.insert_source(0, ['X'])
  queue.previous()
  expect picture(queue) == "[Q]Xabc"
}

test "going back into the last lap doesn't lose an entry that was added since" {
  var queue = playing("abc", 0)
  queue.set_repeat(:all)
  if each(false, true) { queue.shuffle(1) }
  press_next(edit queue, 4)
  queue.insert_source(3, ['x'])
  queue.previous()
  queue.set_repeat(:off)
  expect press_next(edit queue, 9) == "x"
}

test "going back into the last lap doesn't take in an entry that was added behind playback" {
  var queue = playing("abc")
  if each(false, true) { queue.remove(0) } else { queue.next() }
  queue.set_repeat(:all)
  press_next(edit queue, 2)
  queue.insert_source(3, ['y'])
  queue.insert_source(0, ['x'])
  queue.previous()
  expect spelled(queue.upcoming(6)) == "yxabcy"
}

test "going back into a dragged lap takes in a new entry that follows one that was skipped" {
  var queue = playing("abcdef", 2)
  queue.set_repeat(:all)
  queue.drag(3, 0)
  queue.next()
  queue.skip_to(3)
  queue.insert_source(4, ['X'])
  queue.previous()
  expect picture(queue, 5) == "ab[f]cdeXa"
}

test "a lap that Previous reopens remembers its own drags, and not those of the lap after it" {
  var queue = playing("abcdef")
  queue.set_repeat(:all)
  queue.drag(0, 4)
  if each(false, true) { queue.play_source(0) } else { queue.skip_to(5) }
  queue.drag(1, 4)
  queue.previous()
  queue.insert_source(2, ['X'])
  expect picture(queue, 6) == "[a]Xcdefb"
}

test "entries that were added since a shuffled lap ended are shuffled in it too" (seed: u64) {
  // With this many entries, a shuffle never leaves them in order by chance.
  added = "cdefghijklmnopqrstuvwxyz"
  var queue = playing("ab", 0)
  queue.set_repeat(:all)
  queue.shuffle(seed)
  press_next(edit queue, 3)
  queue.set_repeat(:off)
  queue.insert_source(2, added.char_list())
  queue.previous()
  heard = press_next(edit queue, 99)
  expect sorted(heard) == added and heard != added
}

test "going back to a removed entry of the last lap brings back the rest of that lap" {
  (version, expected) = each(("adef", "a[b]def"), ("adefc", "a[b]defc"))
  var queue = playing("abcdef", 2)
  queue.set_repeat(:all)
  queue.skip_to(4)
  queue.set_repeat(:off)
  queue.update_source(version.char_list())
  queue.previous()
  expect picture(queue) == expected
}

test "going back to the removed end of the last lap leaves what was appended since" {
  (version, expected) =
    each(("abxy", "ab[c]xy"), ("zabx", "ab[c]x"), ("ab", "ab[c]"), ("xy", "ab[c]xy"))

  var queue = playing("abc", 3)
  queue.set_repeat(:all)
  queue.next()
  queue.set_repeat(:off)
  queue.update_source(version.char_list())
  queue.previous()
  expect picture(queue) == expected
}

test "under shuffle, a removed entry's place is lost if the entry after it has gone too" {
  (version, expected) = each(("acdef", "a[b]cdef"), ("adef", "a[b]"))
  var queue = playing("abcdef", 2)
  queue.shuffle(1)
  queue.play_source(4)
  queue.update_source(version.char_list())
  queue.previous()
  queue.unshuffle()
  expect picture(queue) == expected
}

test "going back to a removed entry loses nothing, though shuffle has been on since" (seed: u64) {
  (version, expected) = each(
    ("adefc", "a[b]defc"),
    ("adef", "a[b]def"),
    // The entry that Previous leaves is now the first, or has gone.
    ("aedfc", "a[b]edfc"),
    ("afc", "a[b]fc"),
  )

  var queue = playing("abcdef", 2)
  queue.skip_to(2)
  queue.shuffle(seed)
  queue.unshuffle()
  queue.update_source(version.char_list())
  queue.previous()
  expect picture(queue) == expected
}

test "a dragged lap also gets back what a skip passed over before shuffle was on" {
  (version, expected) = each(
    ("adefg", "a[b]degf"),
    // It gains just what lies between where it carries on and e, the entry that Previous leaves.
    ("adefgc", "a[b]degf"),
    ("fadeg", "a[b]fadeg"),
  )

  var queue = playing("abcdefg", 2)
  queue.skip_to(2)
  queue.shuffle(1)
  queue.unshuffle()
  queue.drag(1, 0)
  queue.update_source(version.char_list())
  queue.previous()
  expect picture(queue) == expected
}

test "going back to a removed entry keeps the chosen one, if the old lap isn't reopened" {
  var queue = playing("abcdef", 2)
  queue.play_source(4)
  if each(false, true) {
    queue.shuffle(1)
    queue.unshuffle()
  } else {
    for _ in 0..10 { queue.play_source(0) }
    for _ in 0..10 { queue.previous() }
  }

  queue.remove_source(1)
  queue.move_source(1, 4)
  queue.previous()
  expect picture(queue) == "a[b]efc"
}

// A play of an entry of the current list, which took these rows from the lap, itself last.
type Play { taken: List<Int> }

// This checks an unshuffled lap that follows the source against plain lists.
test "Previous carries on where the listener was, however the list has been edited" (seed: u64) {
  var rng = random.new(seed), queue = playing("abcdef", 0), plays = List<Play>()
  for _ in 0..100 {
    match rng.below(12) {
      0..=2 => {
        taken = copy lap_ids(queue).first_items(1 + rng.below(2))
        if taken.is_empty() { continue }
        queue.skip_to(queue.remaining() - lap_ids(queue).size + taken.size - 1)
        plays.push(Play { taken })
      }
      3..=5 => check_previous(edit queue, edit plays)
      6..=9 => if edit_source(edit queue, edit rng) is :switch { plays.clear() }
      else => change_no_row(edit queue, edit rng)
    }
  }
}

fn check_previous(edit queue: Letters, edit plays: List<Play>) {
  waiting = lap_ids(queue)
  left = queue.current()
  if not queue.previous() { return }
  undone = if left?.origin == :source { plays.pop() } else { none }
  ids = source_ids(queue)
  expect lap_ids(queue) == match (undone, plays.last()) {
    // Playback left a hand-queued item, or an entry of an earlier list.
    (none, _) => waiting
    // No entry of this list had played.
    (_, none) => ids
    (some(play), some(earlier)) => {
      first = ids.find_where(id => play.taken.has(id) or waiting.has(id)) else ids.size
      ids[(ids.find_where(id => earlier.taken.last() == id).map(at => at + 1) else first)..]
    }
  }
}

// Does something that hides what has played, and should make no difference to the lap.
fn change_no_row(edit queue: Letters, edit rng: random.Rng) {
  match rng.below(3) {
    0 => {
      queue.play_next('Q')
      queue.next()
    }
    1 => {
      queue.shuffle(rng.next())
      queue.unshuffle()
    }
    else => queue = restored(queue, max_history: rng.below(6))
  }
}
