import random

type Song = one | two | three

test "as many items are paired as can be, each with an equal one" (
  before: List<Song>,
  after: List<Song>,
) {
  check_all_are_paired(before, after)
}

// Checks that equal items are only left unpaired where landmarks say that they're different.
fn check_all_are_paired<Item: Key + Owned + Copy>(before: [Item], after: [Item]) {
  indexes = old_indexes(before, after)
  var used = Set<Size>()
  for now, index in indexes {
    was = index else continue
    expect before[was] == after[now] and not used.has(was)
    used.add(was)
  }

  landmarks = plain_landmarks(before, after)
  for was, item in before {
    if used.has(was) { continue }
    for now, index in indexes {
      if index is none and after[now] == item {
        expect goes_from_start_to_end((was, now), landmarks)
      }
    }
  }
}

fn copies<Item: Equal>(items: [Item], item: Item) -> Int { items.count(other => other == item) }

test "however many items are removed or added, no more are taken to have moved than did" (
  seed: u64,
) {
  var rng = random.new(seed)
  kinds = [2, 50, 500][rng.below(3)]
  long = List.filled_by(1500, _ => rng.below(kinds))

  // The short list lacks a stretch of the long one, and some single items.
  from = rng.below(long.size)
  to = from + rng.below(long.size - from)
  percent_lost = rng.below(60)
  var short = (long[..from] + long[to..]).filter(_ => rng.below(100) >= percent_lost)
  unmoved = short.size

  // It gains up to 100 copies of the same items, and any number of others, which are negative.
  kept = Set.of(short)
  for _ in 0..[0, rng.below(4), 100][rng.below(3)] {
    short.insert(rng.below(short.size + 1), rng.below(kinds))
  }

  for _ in 0..rng.below(300) {
    short.insert(rng.below(short.size + 1), -1 - rng.below(kinds))
  }

  // A landmark outranks the count of moves, even if it was really removed and then added elsewhere.
  if plain_landmarks(long, short).any(((was, _)) => not kept.has(long[was])) { return }

  for indexes in [old_indexes(long, short), old_indexes(short, long)] {
    expect most_in_order(indexes.filter_map(index => index)) >= unmoved
  }
}

// Returns the size of the longest rising subsequence.
fn most_in_order(indexes: [Size]) -> Int {
  // For each size, the lowest index that such a subsequence ends on.
  var lowest_ends = List<Size>()
  for index in indexes {
    size = lowest_ends.partition_point(end => end < index)
    if size == lowest_ends.size { lowest_ends.push(index) } else { lowest_ends[size] = index }
  }

  lowest_ends.size
}

test "landmarks that keep their order tell the copies apart" (seed: u64) {
  var rng = random.new(seed)
  for _ in 0..100 {
    (before, after) = random_update(edit rng)
    check_all_are_paired(before, after)
    landmarks = plain_landmarks(before, after)
    if landmarks.is_empty() { continue }
    pairs = pairs_of(old_indexes(before, after))

    // A copy that touches a landmark is paired as that landmark says, or else as another does.
    touching = landmarks.flat_map(landmark => run_through(landmark, before, after))
    for (was, now) in touching {
      expect pairs.any(pair => touching.has(pair) and (pair.0 == was or pair.1 == now))
    }

    expect not pairs.any(pair => goes_from_start_to_end(pair, landmarks))

    // No landmark has moved, and beyond that, as few copies have as can.
    bounds: List<(Int, Int)> = [(-1, -1)] + landmarks + [(before.size, after.size)]
    for at in 1..bounds.size {
      (from, to) = (bounds[at - 1], bounds[at])
      inside = pairs.filter(((was, now)) => from.0 < was < to.0 and from.1 < now < to.1)
      expect most_in_order(inside.map(((was, _)) => Size(was)))
        == common_size(before[from.0 + 1..to.0], after[from.1 + 1..to.1])
    }
  }
}

// Returns a list of jingles and songs, and the same after a few removals, additions and moves.
fn random_update(edit rng: random.Rng) -> (List<Int>, List<Int>) {
  before =
    List.filled_by(rng.below(14), at => if rng.chance(0.25) { 10 + at } else { rng.below(3) })
  var after = copy before
  for _ in 0..rng.below(7) {
    item = if rng.chance(0.6) and not after.is_empty() {
      after.remove(rng.below(after.size))
    } else {
      rng.below(5)
    }

    if rng.chance(0.6) { after.insert(rng.below(after.size + 1), item) }
  }

  (before, after)
}

// Returns the old and the new index of each item that was recognized.
fn pairs_of(indexes: [Size?]) -> List<(Int, Int)> {
  var pairs = List<(Int, Int)>()
  for now, index in indexes {
    if index is some(was) { pairs.push((was, now)) }
  }

  pairs
}

// Returns the items that are in each list once, unless they've changed their order.
fn plain_landmarks<Item: Equal>(before: [Item], after: [Item]) -> List<(Int, Int)> {
  var landmarks = List<(Int, Int)>()
  for was, item in before {
    now = after.find(item) else continue
    if copies(before, item) > 1 or copies(after, item) > 1 { continue }
    if landmarks.any(earlier => earlier.1 > now) { return [] }
    landmarks.push((was, now))
  }

  landmarks
}

// Returns a landmark, and the items on each side of it for as far as both lists have the same.
fn run_through(landmark: (Int, Int), before: [Int], after: [Int]) -> List<(Int, Int)> {
  var run = List<(Int, Int)>()
  for direction in [-1, 1] {
    var (was, now) = landmark
    while before.get(was) is some(item) and after.get(now) == item {
      run.push((was, now))
      was += direction
      now += direction
    }
  }

  run
}

fn goes_from_start_to_end(pair: (Int, Int), landmarks: [(Int, Int)]) -> Bool {
  not landmarks.is_empty() and landmarks.all(((was, now)) => pair.0 < was and pair.1 > now)
}

// Returns the size of the longest common subsequence.
fn common_size(first: [Int], second: [Int]) -> Int {
  most_in_order(first.flat_map(item => {
    List.filled_by(second.size, at => Size(at)).filter(at => second[at] == item).reversed()
  }))
}
