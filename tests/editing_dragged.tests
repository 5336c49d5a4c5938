// Edits of the source in an unshuffled lap with dragged or removed rows, and where new entries go.
import playqueue { PlayQueue }
import random
import ./helpers/letters { picture, playing }

test "a dragged lap keeps its order through edits" {
  var queue = playing("abcde")
  queue.drag(3, 0)
  queue.insert_source(5, ['x'])
  queue.insert_source(0, ['y'])
  queue.move_source(2, 4)
  expect picture(queue) == "[a]ebcdx"
}

test "in a dragged lap, a new entry goes beside a neighbor that wasn't dragged" {
  (position, expected) = each(
    (1, "a[b]fcde"),
    (2, "a[b]fXcde"),
    (3, "a[b]fcXde"),
    (4, "a[b]fcdXe"),
    (5, "a[b]fcdeX"),
    (6, "a[b]fcdeX"),
  )

  var queue = playing("abcdef", 2)
  queue.drag(3, 0)
  queue.insert_source(position, ['X'])
  expect picture(queue) == expected
}

test "new entries stay beside their neighbors through several edits" {
  var queue = playing("abcdef", 2)
  queue.drag(3, 0)
  queue.insert_source(4, ['X'])
  expect picture(queue) == "a[b]fcdXe"
  queue.insert_source(7, ['Y'])
  expect picture(queue) == "a[b]fcdXeY"
  queue.insert_source(2, ['Z'])
  expect picture(queue) == "a[b]fZcdXeY"
}

test "new entries don't follow a neighbor that was dragged to the end" {
  var queue = playing("abcdef")
  queue.drag(0, 4)
  if each(false, true) {
    queue.update_source("abXYcZdef".char_list())
  } else {
    queue.insert_source(2, ['X', 'Y'])
    expect picture(queue) == "[a]XYcdefb"
    queue.insert_source(5, ['Z'])
  }

  expect picture(queue) == "[a]XYcZdefb"
}

test "new entries go last if every waiting row was dragged" {
  var queue = playing("abc")
  queue.drag(0, 1)
  queue.drag(0, 1)
  queue.insert_source(each(1, 2, 3), ['X', 'Y'])
  expect picture(queue) == "[a]bcXY"
}

test "while a dragged entry plays, a new one joins the lap if it follows any that's waiting" {
  (position, expected) = each((2, "ab[f]cde"), (3, "ab[f]cXde"), (6, "ab[f]cdeX"))
  var queue = playing("abcdef", 2)
  queue.drag(3, 0)
  queue.next()
  queue.insert_source(position, ['X'])
  expect picture(queue) == expected
}

test "a new entry just after the current one joins a lap whose first rows were removed" {
  var queue = playing("abcde", 2)
  queue.remove(0)
  queue.insert_source(2, ['X'])
  expect picture(queue) == "a[b]Xde"
}

// This checks against plain lists, in which every item is a different number.
test "every new entry goes beside the nearest waiting one that wasn't dragged" (seed: u64) {
  var rng = random.new(seed), dragged = Set<Int>(), unused = 10
  var queue = PlayQueue<Int>.new(List.filled_by(unused, item => item))
  queue.remove(rng.below(unused))
  for _ in 0..40 {
    disturb(edit queue, edit dragged, edit rng)

    // This adds items at one spot, or else at several, with a move as well.
    before = source(queue)
    rows = lap(queue)
    var after = copy before
    spots = 1 + rng.below(3)
    for _ in 0..spots {
      position = rng.below(after.size + 1)
      items = List.filled_by(rng.below(3), offset => unused + offset)
      unused += items.size
      after.replace_range(position, position, items)
      if spots == 1 { queue.insert_source(position, items) }
    }

    if spots > 1 {
      moved = after.remove(rng.below(after.size))
      after.insert(rng.below(after.size + 1), moved)
      queue.update_source(after)
    }

    // Once the lap has an item, it takes every new one that follows it.
    first = after.find_where(item => lap(queue).has(item)) else after.size
    joining = after[first..].filter(item => not before.has(item))
    expect lap(queue) == placed(joining, rows, dragged, after)
  }
}

// Returns the rows with each joining item put in its place, one at a time.
fn placed(joining: [Int], rows: [Int], dragged: Set<Int>, items: [Int]) -> List<Int> {
  var expected = copy rows
  for item in joining {
    position = items.find(item) else panic("a joining item is in the source")
    neighbors = expected.filter(other => not dragged.has(other))
    row = if items[..position].last_where(other => neighbors.has(other)) is some(earlier) {
      row_of(earlier, expected) + 1
    } else if items[position..].first_where(other => neighbors.has(other)) is some(later) {
      row_of(later, expected)
    } else {
      expected.size
    }

    expected.insert(row, item)
  }

  expected
}

// Does a few things that stay within the lap.
fn disturb(edit queue: PlayQueue<Int>, edit dragged: Set<Int>, edit rng: random.Rng) {
  for _ in 0..rng.below(5) {
    rows = lap(queue)
    if rows.is_empty() { return }
    row = rng.below(rows.size)
    to = rng.below(rows.size)
    match rng.below(8) {
      0 => queue.remove(row)
      1 => queue.skip_to(row)
      2 => queue.previous()
      3 => if source(queue).size > 1 { queue.remove_source(rng.below(source(queue).size)) }
      else => {
        if row != to { dragged.add(rows[row]) }
        queue.drag(row, to)
      }
    }
  }
}

fn row_of(item: Int, rows: [Int]) -> Int { rows.find(item) else panic("a neighbor is waiting") }

fn source(queue: PlayQueue<Int>) -> List<Int> { queue.source_entries().map(entry => entry.item) }

fn lap(queue: PlayQueue<Int>) -> List<Int> {
  queue.upcoming(queue.remaining()).map(entry => entry.item)
}
