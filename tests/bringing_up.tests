import playqueue { PlayQueue, Repeat }
import ./helpers/letters { Letters, picture, playing, press_next, spelled }
import ./helpers/saves { restored }

// Whether the top row is the source's own entry at this position, with its id.
fn is_on_top(queue: Letters, position: Int) -> Bool {
  queue.upcoming(1) == [queue.source_entries()[position]]
}

test "an entry that's brought up plays next, and Previous returns it to the top" {
  var queue = playing("abcdef")
  queue.bring_up(4)
  expect picture(queue) == "[a]ebcdf" and is_on_top(queue, 4)
  expect spelled(queue.source_entries()) == "abcdef"
  queue.next()
  expect picture(queue) == "a[e]bcdf"
  queue.previous()
  expect picture(queue) == "[a]ebcdf"
}

test "a shuffled lap keeps its other rows in order" (seed: u64) {
  var queue = PlayQueue<Int>.new(List.filled_by(50, position => position))
  queue.shuffle(seed)
  for _ in 0..10 { queue.next() }
  rows = queue.upcoming(50)
  queue.bring_up(rows[39].item)
  expect queue.remaining() == 40 and queue.upcoming(50) == [rows[39]] + rows[..39]
}

test "an entry that's brought up ahead of a hand-queued item is hand-queued too" {
  (position, expected) = each((3, "[a]dQbcef"), (1, "[a]bQcdef"))
  var queue = playing("abcdef")
  queue.add_to_queue('Q')
  queue.bring_up(position)
  expect picture(queue) == expected
  expect queue.upcoming(1)[0].origin == :queued and queue.upcoming(1)[0].id == 7
}

test "an entry that's behind playback gets a row in this lap, and keeps its row in the next" {
  var queue = playing("abcdef", 0)
  queue.set_repeat(:all)
  press_next(edit queue, 4)
  queue.bring_up(1)
  expect picture(queue, 9) == "abc[d]befabcdef" and queue.remaining() == 3 and is_on_top(queue, 1)
  queue.next()
  expect picture(queue, queue.remaining()) == "abcd[b]ef"
}

test "an entry whose row was removed gets one, and counts as dragged" {
  var queue = playing("abcdef")
  queue.remove(1)
  queue.bring_up(2)
  expect picture(queue) == "[a]cbdef" and is_on_top(queue, 2)
  queue.insert_source(3, ['X'])
  expect picture(queue) == "[a]cbXdef"
}

test "bringing up the top row changes nothing, so the lap still follows the source" {
  var queue = playing("abcdef")
  before = queue.save()
  queue.bring_up(1)
  expect queue.save() == before
  queue.move_source(5, 1)
  expect picture(queue) == "[a]fbcde"
}

test "entries can be brought up before the first play" {
  var queue = playing("abcdef", 0)
  queue.bring_up(2)
  queue.bring_up(4)
  expect picture(queue) == "[]ecabdf"
}

test "a position that isn't there is refused, and so is the latest source entry to play" {
  var queue = playing("abcdef", 3)
  for position in [-1, 6, Int.min_value(), Int.max_value()] {
    expect queue.bring_up(position) fails :no_such_position(position)
    expect picture(queue) == "ab[c]def"
  }

  expect queue.bring_up(2) fails :latest_to_play(2)
  expect picture(queue) == "ab[c]def"
  queue.add_to_queue('Q')
  queue.next()
  expect queue.bring_up(2) fails :latest_to_play(2)
  expect picture(queue) == "abc[Q]def"
}

test "another copy of the song that's playing can be brought up" {
  var queue = playing("aba")
  queue.bring_up(2)
  expect picture(queue) == "[a]ab" and is_on_top(queue, 2)
}

test "under repeat-one, an entry that's brought up waits for Next" {
  var queue = playing("abc")
  queue.set_repeat(:one)
  queue.bring_up(2)
  expect queue.finish() and picture(queue) == "[a]cb"
  expect press_next(edit queue, 9) == "cb"
}

test "bringing up the top row changes nothing, even if it opens the next lap" {
  var queue = playing("abc", 3)
  queue.set_repeat(:all)
  before = queue.save()
  queue.bring_up(0)
  expect picture(queue, 3) == "ab[c]abc" and queue.remaining() == 0 and queue.save() == before
  queue.bring_up(1)
  expect picture(queue, 4) == "ab[c]babc"
}

test "the entry that opens the next shuffled lap isn't queued by hand, though it has played" {
  var queue = playing("abc", 0)
  queue.set_repeat(:all)
  queue.shuffle(1)
  press_next(edit queue, 3)
  before = queue.save()
  queue.bring_up(1)
  expect picture(queue, 3) == "ab[c]bca" and is_on_top(queue, 1) and queue.save() == before
}

test "the entry that opens the next lap is still brought up if it isn't the top row" {
  (repeat, queued, expected) = each((Repeat.off, "", "a"), (:one, "", "a"), (:all, "Q", "aQabc"))
  var queue = playing("abc", 3)
  queue.set_repeat(repeat)
  for letter in queued.chars { queue.add_to_queue(letter) }
  queue.bring_up(0)
  expect spelled(queue.upcoming(5)) == expected
}

test "the latest source entry to play is refused, even if it's the top row" {
  var queue = playing("a")
  queue.set_repeat(:all)
  expect is_on_top(queue, 0)
  expect queue.bring_up(0) fails :latest_to_play(0)
}

test "going back to an entry that was brought up takes its row" {
  var queue = playing("abcdef", 4)
  queue.bring_up(1)
  for expected in ["ab[c]dbef", "a[b]cdef", "[a]bcdef"] {
    queue.previous()
    expect picture(queue) == expected
  }
}

test "an entry that has played in this shuffled lap is queued by hand instead" (seed: u64) {
  var queue = playing("abcdef")
  queue.shuffle(seed)
  press_next(edit queue, 3)
  played = queue.history()[each(0..3)]
  queue.trim_history(each(0, 9))
  if each(false, true) { queue = restored(queue) }

  var by_hand = copy queue
  by_hand.play_next(played.item)
  queue.bring_up(played.id)
  expect queue.save() == by_hand.save()
}

test "an entry that a shuffled lap missed gets its own row back, but plays only once" (seed: u64) {
  var queue = playing("abcdef")
  queue.set_repeat(:all)
  queue.shuffle(seed)

  // Row 6 is in the next lap.
  (row, is_skipped) = each((1, false), (1, true), (6, true))
  missed = queue.upcoming(9)[row]
  if is_skipped { queue.skip_to(row + 1) } else { queue.remove(row) }
  queue.trim_history(each(0, 9))
  has_detour = each(false, true)
  if has_detour { queue.play_source(missed.id) }
  queue = restored(queue)
  if has_detour { queue.previous() }

  rows = queue.upcoming(queue.remaining())
  queue.bring_up(missed.id)
  queue = restored(queue)
  expect queue.upcoming(queue.remaining()) == [missed] + rows

  press_next(edit queue, 2)
  queue = restored(queue)
  queue.bring_up(missed.id)
  expect queue.upcoming(1)[0].origin == :queued
}
