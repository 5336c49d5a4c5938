import playqueue { Refusal }
import ./helpers/letters { Letters, picture, playing, press_next, spelled }

// Its picture is "[a]XYbcd".
fn mixed() -> Letters {
  var queue = playing("abcd")
  queue.add_to_queue('X')
  queue.add_to_queue('Y')
  queue
}

test "a dragged row lands where it was dropped" {
  (from, to, expected) = each(
    (0, 1, "YXbcd"),
    (1, 0, "YXbcd"),
    (2, 4, "XYcdb"),
    (4, 2, "XYdbc"),
    (3, 1, "XcYbd"),
    (3, 3, "XYbcd"),
  )

  var queue = mixed()
  queue.drag(from, to)
  expect press_next(edit queue, 9) == expected
  expect spelled(queue.source_entries()) == "abcd"
}

test "a source entry that's dragged among the hand-queued items is one of them" (seed: u64) {
  var queue = mixed()
  queue.drag(4, 0)
  queue.shuffle(seed)
  expect picture(queue, 3) == "[a]dXY"
  expect queue.upcoming(1)[0].origin == :queued
}

test "drags and removals last for one lap" {
  var queue = mixed()
  queue.set_repeat(:all)
  queue.drag(4, 2)
  queue.remove(3)
  queue.remove(0)
  expect picture(queue) == "[a]Ydcabcda"
  expect queue.remaining() == 3
}

test "Previous, and turning off a shuffle that isn't on, keep a lap as it was dragged" {
  var queue = playing("abcd")
  queue.set_repeat(:all)
  queue.drag(2, 0)
  queue.unshuffle()
  press_next(edit queue, 5)
  for _ in 0..5 { queue.previous() }
  expect picture(queue) == "[a]dbcabcda"
}

test "a refused drag or removal changes nothing" {
  var queue = mixed()
  expect queue.drag(1, 2) fails :behind_source
  expect queue.drag(-1, 0) fails :no_such_row(-1)
  expect queue.drag(2, 5) fails :no_such_row(5)
  expect queue.remove(5) fails :no_such_row(5)
  queue.set_repeat(:all)
  expect queue.drag(5, 2) fails :in_later_lap(5)
  expect queue.remove(6) fails :in_later_lap(6)
  expect picture(queue) == "[a]XYbcdabc"
}

test "a refusal says what was wrong" {
  expect "{Refusal.no_such_row(5)}" == "the upcoming list has no row 5"
  expect "{Refusal.no_such_position(-1)}" == "the source has no position -1"
  expect "{Refusal.in_later_lap(6)}" == "row 6 can't be changed until its lap begins"
  expect "{Refusal.behind_source}" == "a hand-queued item can't go behind an entry of the source"
  expect "{Refusal.latest_to_play(2)}" == "position 2 is the latest entry of the source to play"
}
