// Choosing a source entry with `play_source`, and going back from it.
import playqueue { PlayQueue }
import ./helpers/letters {
  Letters, chosen_after_drag, current, picture, playing, press_next, sorted, spelled,
}

test "choosing a source entry carries on from there" {
  var queue = playing("abcd", 3)
  queue.add_to_queue('X')
  queue.play_source(1)
  expect picture(queue) == "abc[b]Xcd"
  queue.previous()
  expect picture(queue) == "ab[c]Xd"
}

test "choosing a source entry under shuffle begins a whole lap with it" (seed: u64) {
  var queue = playing("abcde", 0)
  queue.shuffle(seed)
  press_next(edit queue, 3)
  queue.play_source(3)
  expect current(queue) == "d"
  expect sorted(press_next(edit queue, 9)) == "abce"
}

test "Previous undoes a stray tap late in a shuffled lap" (seed: u64, first: u8, second: u8) {
  var queue = PlayQueue<Int>.new(List.filled_by(50, item => item))
  queue.set_repeat(:all)
  queue.shuffle(seed)
  fortieth = queue.upcoming(40)[39]
  for _ in 0..40 { queue.next() }
  listed = queue.upcoming(120)

  queue.play_source(first % 50)
  queue.previous()
  expect queue.remaining() == 10
  expect queue.upcoming(120) == listed

  queue.play_source(first % 50)
  for _ in 0..2 { queue.next() }
  queue.play_source(second % 50)
  for _ in 0..4 { queue.previous() }
  expect queue.upcoming(120) == listed

  queue.previous()
  expect queue.upcoming(121) == [fortieth] + listed
}

test "Previous brings back the dragged lap that a choice ended, and goes back through it" {
  var queue = chosen_after_drag()
  for expected in ["a[f]bcde", "[a]fbcde"] {
    queue.previous()
    expect picture(queue) == expected
  }
}

test "the lap that a choice ended comes back with the edits that were made since" {
  var queue = chosen_after_drag()
  queue.remove_source(2)
  queue.insert_source(5, ['X'])
  queue.add_to_queue('Q')
  queue.previous()
  expect picture(queue) == "a[f]QbdeX"
}

test "going back from a chosen entry forgets the drags and removals in its lap" {
  var queue = playing("abcdefg")
  queue.play_source(4)
  if each(false, true) { queue.remove(0) } else { queue.drag(1, 0) }
  queue.previous()
  expect picture(queue) == "[a]bcdefg"
}

test "going back from a chosen entry to a removed one brings back the rest of its lap" {
  var queue = playing("abcdef", 2)
  queue.play_source(4)
  queue.remove_source(1)
  queue.move_source(1, 4)
  queue.previous()
  expect picture(queue) == "a[b]defc"
}

// Chooses the first entry several times, and goes back over those choices.
fn choose_and_return(edit queue: Letters, choices: Size) {
  for _ in 0..choices { queue.play_source(0) }
  for _ in 0..choices { queue.previous() }
}

test "going back from a chosen entry to a removed first one leaves out one that was added behind" {
  var queue = playing("abcd")
  queue.remove_source(0)
  queue.play_source(1)
  expect current(queue) == "c"
  queue.insert_source(0, ['X'])
  queue.previous()
  expect picture(queue) == "[a]bcd"
}

test "only the latest ten choices bring their lap back" {
  (later, expected) = each((9, "a[f]bcde"), (10, "a[f]"), (25, "a[f]"))
  var queue = chosen_after_drag()
  choose_and_return(edit queue, later)
  queue.previous()
  expect picture(queue) == expected
}

test "a choice that was undone doesn't count toward the ten" {
  var queue = chosen_after_drag()
  for _ in 0..20 { choose_and_return(edit queue, 1) }
  queue.previous()
  expect picture(queue) == "a[f]bcde"
}

test "going back from an older choice skips nothing, even once its lap has been changed" {
  (change, expected) = each(("remove", "[a]bcdeg"), ("drag", "[a]bcdegf"))
  var queue = playing("abcdefg")
  queue.play_source(4)
  if change == "remove" { queue.remove(0) } else { queue.drag(1, 0) }
  choose_and_return(edit queue, 10)
  queue.previous()
  expect picture(queue) == expected
}

test "going back from an older choice under shuffle keeps the lap that it began" (seed: u64) {
  var queue = playing("abcdef")
  queue.shuffle(seed)
  queue.remove(0)
  queue.play_source(3)
  listed = spelled(queue.upcoming(9))
  choose_and_return(edit queue, 10)
  queue.previous()
  expect picture(queue) == "[a]d{listed.replace("a", "")}"
}

test "a trimmed history still has the laps of the choices that it kept" {
  var queue = playing("abcdef")
  for _ in 0..12 { queue.play_source(0) }
  queue.drag(4, 0)
  queue.play_source(2)
  queue.trim_history(1)
  choose_and_return(edit queue, 9)
  queue.previous()
  expect picture(queue) == "[a]fbcde"
}

test "a lap doesn't come back once shuffle has changed" (seed: u64) {
  var queue = chosen_after_drag()
  queue.shuffle(seed)
  var unshuffled = copy queue
  unshuffled.unshuffle()
  unshuffled.previous()
  expect picture(unshuffled) == "a[f]"
  queue.previous()
  expect queue.is_shuffled() and sorted(spelled(queue.upcoming(9))) == "abcde"
}

test "turning off a shuffle that isn't on doesn't stop a lap from coming back" {
  var queue = chosen_after_drag()
  queue.unshuffle()
  queue.previous()
  expect picture(queue) == "a[f]bcde"
}

test "a lap doesn't come back once the list has been switched" {
  var queue = chosen_after_drag()
  queue.switch_source(['x', 'y', 'z'])
  queue.drag(2, 0)
  queue.previous()
  expect picture(queue) == "a[f]zxy"
}
