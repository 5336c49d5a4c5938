// Finds the most items that two lists have in the same order, by Nakatsu's algorithm. A diff takes
// longer with every difference, but this only does with each that the shorter list has.

// An item's index in the first list, and that of its equal in the second.
pub type Pair = (Size, Size)

// Each miss costs a pass through both lists, so this keeps the time in proportion to their size.
const max_misses = 100

// Returns a longest common subsequence. It returns none if that has no more than `to_beat` items,
// or if each list has more than `max_misses` items outside it that the other has an equal of.
pub fn longest<Item: Key + Owned + Copy>(
  first: [Item],
  second: [Item],
  to_beat: Size,
) -> List<Pair>? {
  in_first = shared_indexes(first, second)
  in_second = shared_indexes(second, first)
  first_items = in_first.map(index => first[index])
  second_items = in_second.map(index => second[index])
  pairs = if in_first.size <= in_second.size {
    try fit(first_items, second_items, to_beat)
  } else {
    (try fit(second_items, first_items, to_beat)).map(((a, b)) => (b, a))
  }

  pairs.map(((a, b)) => (in_first[a], in_second[b]))
}

// Returns the indexes of the items that the other list has an equal of.
fn shared_indexes<Item: Key + Owned + Copy>(items: [Item], other: [Item]) -> List<Size> {
  in_other = Set.of(other)
  List.filled_by(items.size, index => Size(index)).filter(index => in_other.has(items[index]))
}

// Finds the items of `short` in `long`, in order, allowing one more miss on each pass.
fn fit<Item: Key + Owned + Copy>(short: [Item], long: [Item], to_beat: Size) -> List<Pair>? {
  // ends[count] is the least of `long` that holds the first `count` items, with the misses that the
  // last pass allowed. It stops at the last count that fits.
  var ends = List<Size>(), missed_by_pass = List<List<Bool>>()
  for _ in 0..min(short.size - to_beat, max_misses + 1) {
    var new_ends: List<Size> = [0], missed = List<Bool>()
    for count, item in short {
      from = new_ends[count]
      end_if_missed = ends.get(count)
      offset = long[from..(end_if_missed else long.size)].find(item)
      end = offset.map(found => from + found + 1) else end_if_missed else break
      new_ends.push(end)
      missed.push(offset is none)
    }

    ends = new_ends
    missed_by_pass.push(missed)
    if ends.size > short.size { return trace_back(missed_by_pass, short, long) }
  }

  none
}

// Works back from the end of the last pass. Each miss leads to the pass before.
fn trace_back<Item: Key + Owned + Copy>(
  missed_by_pass: [List<Bool>],
  short: [Item],
  long: [Item],
) -> List<Pair> {
  var pairs = List<Pair>(), pass = missed_by_pass.size - 1, end: Size = long.size
  for index, item in reverse short {
    if missed_by_pass[pass][index] {
      pass -= 1
    } else {
      end = long[..end].find_last_where(other => other == item) else panic("the pass found it")
      pairs.push((index, end))
    }
  }

  pairs.reversed()
}
