// Edits of the source under shuffle.
import ./helpers/letters { playing, press_next, spelled }

test "edits don't reshuffle a lap" (seed: u64) {
  var queue = playing("abcdefg")
  queue.shuffle(seed)
  press_next(edit queue, 2)
  listed = spelled(queue.upcoming(9))
  queue.remove_source(3)
  queue.move_source(0, 4)
  queue.insert_source(0, ['x', 'x'])
  heard = press_next(edit queue, 9)
  expect heard.count("x") == 2
  expect heard.replace("x", "") == listed.replace("d", "")
}

test "a new entry is as likely at one row of a shuffled lap as at another" {
  var counts = [0; 4]
  for seed in 0..2000 {
    var queue = playing("abcdefghij", 0)
    queue.shuffle(seed)
    press_next(edit queue, 7)
    queue.insert_source(0, ['x'])
    counts[spelled(queue.upcoming(9)).find_or_end('x')] += 1
  }

  // Each should be 500, with a standard deviation of 19.
  expect counts.all(count => 424 <= count <= 576)
}

test "where one new entry lands in a shuffled lap says nothing about the next" {
  insertions = each("xy", "x y")
  var counts = Map<(Int, Int), Int>()
  for seed in 0..2000 {
    var queue = playing("abc", 0)
    queue.shuffle(seed)
    for letters in insertions.words() { queue.insert_source(0, letters.char_list()) }
    rows = spelled(queue.upcoming(9))
    counts.increment((rows.find_or_end('x'), rows.find_or_end('y')))
  }

  // Each of the 20 pairs of rows should come up 100 times, with a standard deviation of 10.
  expect counts.size == 20 and counts.all((_, count) => 60 <= count <= 140)
}

test "edits don't reshuffle the later laps, apart from how they open" (seed: u64) {
  var queue = playing("abcdefghij")
  queue.set_repeat(:all)
  queue.shuffle(seed)
  before = spelled(queue.upcoming(9 + 3 * 10)[9..])
  queue.remove_source(3)
  queue.move_source(0, 4)
  queue.insert_source(2, ['x'])
  after = spelled(queue.upcoming(9 + 3 * 10)[9..])
  for start in 0..30 by 10 {
    was = before[start..start + 10].replace("d", "")
    now = after[start..start + 10].replace("x", "")

    // Either lap may have had its first two swapped.
    expect now[2..] == was[2..]
  }
}

test "sorting the list another way changes no shuffled lap" (seed: u64) {
  var queue = playing("abcdef", 2)
  queue.set_repeat(:all)
  queue.shuffle(seed)
  listed = queue.upcoming(20)
  queue.update_source("fedcba".char_list())
  expect queue.upcoming(20) == listed
}
