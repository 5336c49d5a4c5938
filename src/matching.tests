import random

type Song = one | two | three

test "as many items are paired as can be, each with an equal one" (
  before: List<Song>,
  after: List<Song>,
) {
  var used = Set<Size>()
  for now, index in old_indexes(before, after) {
    was = index else continue
    expect before[was] == after[now] and not used.has(was)
    used.add(was)
  }

  expect used.size == Song.all.sum(song => min(copies(before, song), copies(after, song)))
}

fn copies(songs: [Song], song: Song) -> Int { songs.count(other => other == song) }

test "however many items are removed or added, no more are taken to have moved than did" (
  seed: u64,
) {
  var rng = random.new(seed)
  kinds = [2, 50, 500][rng.below(3)]
  long = List.filled_by(1500, _ => rng.below(kinds))

  // The short list lacks a stretch of the long one, and some single items.
  from = rng.below(long.size)
  to = from + rng.below(long.size - from)
  percent_lost = rng.below(60)
  var short = (long[..from] + long[to..]).filter(_ => rng.below(100) >= percent_lost)
  unmoved = short.size

  // It gains up to 100 copies of the same items, and any number of others, which are negative.
  for _ in 0..[0, rng.below(4), 100][rng.below(3)] {
    short.insert(rng.below(short.size + 1), rng.below(kinds))
  }

  for _ in 0..rng.below(300) {
    short.insert(rng.below(short.size + 1), -1 - rng.below(kinds))
  }

  for indexes in [old_indexes(long, short), old_indexes(short, long)] {
    expect most_in_order(indexes.filter_map(index => index)) >= unmoved
  }
}

// Returns the size of the longest rising subsequence.
fn most_in_order(indexes: [Size]) -> Int {
  // For each size, the lowest index that such a subsequence ends on.
  var lowest_ends = List<Size>()
  for index in indexes {
    size = lowest_ends.partition_point(end => end < index)
    if size == lowest_ends.size { lowest_ends.push(index) } else { lowest_ends[size] = index }
  }

  lowest_ends.size
}
