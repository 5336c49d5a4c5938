// Saves that leave out the older history.
import playqueue { PlayQueue }
import ./helpers/letters { Letters, picture, playing, press_next }
import ./helpers/saves { restored }

test "a limit trims the save's history, and not the live one" {
  live = playing("abcdef", 5)
  var queue = restored(live, max_history: 2)
  expect picture(live) == "abcd[e]f"
  expect picture(queue) == "cd[e]f"
  expect queue.previous() and queue.previous() and not queue.previous()
  expect picture(queue) == "[c]def"

  expect picture(restored(live, max_history: 0)) == "[e]f"
  expect live.save(max_history: each(4, 5, 1 << 56)) == live.save()
}

test "a limited save doesn't grow with the plays" {
  var queue = playing("abcdef", 0)
  queue.set_repeat(:all)
  press_next(edit queue, 10)
  early = queue.save(max_history: 2)
  for _ in 10..100_000 { queue.next() }
  expect (queue.save(max_history: 2).size - early.size).abs() <= 100
}

test "a limited save has no item that only a forgotten play had" {
  var queue = PlayQueue<Text>.new(["Removed", "Kept"])
  queue.add_to_queue("Queued")
  for _ in 0..3 { queue.next() }
  queue.remove_source(0)
  item = each("Removed", "Queued")
  expect queue.save().contains(item) and not queue.save(max_history: 0).contains(item)
}

fn numbers(size: Size) -> PlayQueue<Int> { PlayQueue<Int>.new(List.filled_by(size, item => item)) }

test "a limited save doesn't keep the way back from its oldest play" {
  var stepped = numbers(1000), skipped = numbers(1000), chosen = numbers(1000)
  for _ in 0..1000 { stepped.next() }
  skipped.next()
  skipped.skip_to(998)
  chosen.next()
  chosen.play_source(999)
  expect skipped.save(max_history: 0) == stepped.save(max_history: 0)
  expect chosen.save(max_history: 0) == stepped.save(max_history: 0)
}

// Plays a dragged lap to its end, and then goes on in some way.
fn after_drags(drags: Size, then: Str) -> PlayQueue<Int> {
  var queue = numbers(100)
  queue.set_repeat(:all)
  for row in 0..drags {
    for _ in 0..2 { queue.drag(row, row + 1) }
  }

  for _ in 0..100 { queue.next() }
  if then != "stay" { queue.next() }
  if then == "shuffle" { queue.shuffle(1) }
  queue
}

test "a limited save doesn't say which forgotten plays were dragged" {
  then = each("stay", "next lap", "shuffle")
  expect after_drags(90, then).save(max_history: 2) == after_drags(1, then).save(max_history: 2)
}

test "a limited save keeps the drag of an entry that Previous can bring back" {
  var queue = playing("abcdef", 2)
  queue.drag(3, 0)
  queue.next()
  queue = restored(queue, max_history: 1)
  queue.previous()
  queue.insert_source(6, ['X'])
  expect picture(queue) == "[b]fcdeX"
}

test "bringing up an entry whose drag a save forgot gives the same bytes" {
  var live = playing("abcdef")
  for row in [4, 3] { live.drag(row, 0) }
  live.remove(1)
  var queue = restored(live)
  live.bring_up(5)
  queue.bring_up(5)
  expect queue.save() == live.save()
}

test "a save keeps the drag of a removed row, if going back to before its lap can return it" {
  var queue = playing("abcdef")
  queue.play_source(1)
  queue.drag(0, 3)
  queue.remove(3)
  queue.move_source(2, 1)

  // The tenth of these makes a restart of the choice that began the dragged lap.
  for _ in 0..10 {
    queue.play_source(0)
    queue = restored(queue)
  }

  while queue.previous() {}
  queue.insert_source(1, ['X'])
  expect picture(queue) == "[a]cXbdef"
}
