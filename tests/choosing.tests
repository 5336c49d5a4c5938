// Going back from a chosen source entry.
import playqueue { PlayQueue }
import ./letters { Letters, picture, playing }

test "Previous undoes a stray tap late in a shuffled lap" (seed: u64, first: u8, second: u8) {
  var queue = PlayQueue<Int>.new(List.filled_by(50, item => item))
  queue.set_repeat(:all)
  queue.shuffle(seed)
  fortieth = queue.upcoming(40)[39]
  for _ in 0..40 { queue.next() }
  listed = queue.upcoming(120)

  queue.play_source(first % 50)
  queue.previous()
  expect queue.remaining() == 10
  expect queue.upcoming(120) == listed

  queue.play_source(first % 50)
  for _ in 0..2 { queue.next() }
  queue.play_source(second % 50)
  for _ in 0..4 { queue.previous() }
  expect queue.upcoming(120) == listed

  queue.previous()
  expect queue.upcoming(121) == [fortieth] + listed
}

// Its picture was "a[f]bcde" until a was chosen.
fn chosen_after_drag() -> Letters {
  var queue = playing("abcdef")
  queue.drag(4, 0)
  queue.next()
  queue.play_source(0)
  queue
}

test "Previous brings back the dragged lap that a choice ended, and goes back through it" {
  var queue = chosen_after_drag()
  for expected in ["a[f]bcde", "[a]fbcde"] {
    queue.previous()
    expect picture(queue) == expected
  }
}

test "the lap that a choice ended comes back with the edits that were made since" {
  var queue = chosen_after_drag()
  queue.remove_source(2)
  queue.insert_source(5, ['X'])
  queue.add_to_queue('Q')
  queue.previous()
  expect picture(queue) == "a[f]QbdeX"
}

test "going back from a chosen entry forgets the drags and removals in its lap" {
  var queue = playing("abcdefg")
  queue.play_source(4)
  if each(false, true) { queue.remove(0) } else { queue.drag(1, 0) }
  queue.previous()
  expect picture(queue) == "[a]bcdefg"
}

test "going back from a chosen entry to a removed one brings back the rest of its lap" {
  var queue = playing("abcdef", 2)
  queue.play_source(4)
  queue.remove_source(1)
  queue.move_source(1, 4)
  queue.previous()
  expect picture(queue) == "a[b]defc"
}
