import ./helpers/letters { current, picture, playing, press_next, sorted, spelled }

test "every shuffled lap plays each entry once, as it was listed" (seed: u64) {
  source = each("a", "ab", "aab", "aabbbcde")
  var queue = playing(source, 0)
  queue.set_repeat(:all)
  queue.shuffle(seed)
  listed = queue.upcoming(5 * source.size)
  for lap in listed.chunks(source.size) {
    expect lap.sorted_by(entry => entry.id) == queue.source_entries()
  }

  for entry in listed {
    expect queue.next()
    expect queue.current() == entry
  }
}

test "a shuffle partway through has every entry but the current one" (seed: u64) {
  var queue = playing("abcde", 3)
  queue.shuffle(seed)
  expect queue.is_shuffled()
  expect sorted(press_next(edit queue, 9)) == "abde"
}

test "shuffle leaves the current item and the hand-queued ones alone" (seed: u64) {
  var queue = playing("abcde", 2)
  for letter in "XYZ".chars { queue.add_to_queue(letter) }
  queue.next()
  queue.shuffle(seed)
  expect picture(queue, 2) == "ab[X]YZ"
  queue.unshuffle()
  expect picture(queue) == "ab[X]YZcde"
}

test "turning shuffle off carries on after the current entry" (seed: u64) {
  var queue = playing("abcde", 0)
  queue.shuffle(seed)
  press_next(edit queue, 3)
  queue.unshuffle()
  expect not queue.is_shuffled()
  expect "abcde".ends_with(current(queue) + spelled(queue.upcoming(9)))
}

test "a lap never opens with the entry that closed the last one" (seed: u64) {
  var queue = playing(each("ab", "abc", "abcd"))
  queue.set_repeat(:all)
  queue.shuffle(seed)
  heard = press_next(edit queue, 40)
  for at in 1..heard.size { expect heard[at] != heard[at - 1] }
}

test "each order is about as likely as any other, and later laps are shuffled afresh" {
  var first_laps = Map<Text, Int>(), second_laps = Map<Text, Int>(), alike = 0
  for seed in 0..4800 {
    var queue = playing("abcd", 0)
    queue.set_repeat(:all)
    queue.shuffle(seed)
    first = press_next(edit queue, 4)
    second = press_next(edit queue, 4)
    first_laps.increment(first)
    second_laps.increment(second)
    if first == second { alike += 1 }
  }

  // Each of the 24 orders should come up 200 times, with a standard deviation of 14.
  for counts in [first_laps, second_laps] {
    expect counts.size == 24 and counts.all((_, count) => 144 <= count <= 256)
  }

  expect alike < 400
}

test "shuffling again goes by the new random number alone" (first: u64, second: u64) {
  var once = playing("abcdefgh", 3)
  once.set_repeat(:all)
  var twice = copy once
  twice.shuffle(first)
  twice.shuffle(second)
  once.shuffle(second)
  expect twice.upcoming(24) == once.upcoming(24)
}

test "choosing the same source entry again deals a different lap" (seed: u64) {
  // With this many entries, two fresh laps are never alike by chance.
  var queue = playing("abcdefghijklmnopqrstuvwxyz", 0)
  queue.shuffle(seed)
  queue.play_source(0)
  listed = queue.upcoming(25)
  queue.play_source(0)
  expect queue.upcoming(25) != listed
}
