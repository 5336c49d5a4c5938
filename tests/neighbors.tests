// Where new entries go in an unshuffled lap with dragged or removed rows, against plain lists.
// Every item is a different number.
import playqueue { PlayQueue }
import random

test "every new entry goes beside the nearest waiting one that wasn't dragged" (seed: u64) {
  var rng = random.new(seed), dragged = Set<Int>(), unused = 10
  var queue = PlayQueue<Int>.new(List.filled_by(unused, item => item))
  queue.remove(rng.below(unused))
  for _ in 0..40 {
    disturb(edit queue, edit dragged, edit rng)

    // This adds items at one spot, or else at several, with a move as well.
    before = source(queue)
    rows = lap(queue)
    var after = copy before
    spots = 1 + rng.below(3)
    for _ in 0..spots {
      position = rng.below(after.size + 1)
      items = List.filled_by(rng.below(3), offset => unused + offset)
      unused += items.size
      after.replace_range(position, position, items)
      if spots == 1 { queue.insert_source(position, items) }
    }

    if spots > 1 {
      moved = after.remove(rng.below(after.size))
      after.insert(rng.below(after.size + 1), moved)
      queue.update_source(after)
    }

    // Once the lap has an item, it takes every new one that follows it.
    first = after.find_where(item => lap(queue).has(item)) else after.size
    joining = after[first..].filter(item => not before.has(item))
    expect lap(queue) == placed(joining, rows, dragged, after)
  }
}

// Returns the rows with each joining item put in its place, one at a time.
fn placed(joining: [Int], rows: [Int], dragged: Set<Int>, items: [Int]) -> List<Int> {
  var expected = copy rows
  for item in joining {
    position = items.find(item) else panic("a joining item is in the source")
    neighbors = expected.filter(other => not dragged.has(other))
    row = if items[..position].last_where(other => neighbors.has(other)) is some(earlier) {
      row_of(earlier, expected) + 1
    } else if items[position..].first_where(other => neighbors.has(other)) is some(later) {
      row_of(later, expected)
    } else {
      expected.size
    }

    expected.insert(row, item)
  }

  expected
}

// Does a few things that stay within the lap.
fn disturb(edit queue: PlayQueue<Int>, edit dragged: Set<Int>, edit rng: random.Rng) {
  for _ in 0..rng.below(5) {
    rows = lap(queue)
    if rows.is_empty() { return }
    row = rng.below(rows.size)
    to = rng.below(rows.size)
    match rng.below(8) {
      0 => queue.remove(row)
      1 => queue.skip_to(row)
      2 => queue.previous()
      3 => if source(queue).size > 1 { queue.remove_source(rng.below(source(queue).size)) }
      else => {
        if row != to { dragged.add(rows[row]) }
        queue.drag(row, to)
      }
    }
  }
}

fn row_of(item: Int, rows: [Int]) -> Int { rows.find(item) else panic("a neighbor is waiting") }

fn source(queue: PlayQueue<Int>) -> List<Int> { queue.source_entries().map(entry => entry.item) }

fn lap(queue: PlayQueue<Int>) -> List<Int> {
  queue.upcoming(queue.remaining()).map(entry => entry.item)
}
