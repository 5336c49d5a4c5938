// Runs laps of a million entries. This takes seconds, and would take hours if Next were linear in
// the source, or an edit or a restore quadratic.
import playqueue { PlayQueue }

const size = 1_000_000

fn main() -> u8 {
  if not plays_shuffled_lap() {
    Log.line("the lap didn't play each entry once, as it was listed")
    return 1
  }

  if not reopens_dragged_lap() {
    Log.line("the dragged lap didn't come back with the new entries beside their neighbors")
    return 1
  }

  if not brings_up_entries() {
    Log.line("the entries that were brought up weren't on top of the rest of the lap")
    return 1
  }

  if not updates_among_jingles() {
    Log.line("an update didn't keep the waiting entries of a list with jingles")
    return 1
  }

  if not restores_after_choices() {
    Log.line("the lap from before ten choices didn't come back from a save")
    return 1
  }

  if not saves_after_every_play() {
    Log.line("a limited save grew with the history")
    return 1
  }

  0
}

// Plays a shuffled lap, with edits and a Previous partway through.
fn plays_shuffled_lap() -> Bool {
  var queue = PlayQueue<Int>.new(List.filled_by(size, item => item))
  queue.shuffle(1)
  for _ in 0..size / 2 { queue.next() }

  // The source ends up reversed, with one more item.
  queue.insert_source(0, [size, -1])
  queue.remove_source(1)
  queue.move_source(0, size)
  queue.update_source(List.filled_by(size + 1, position => size - position))
  queue.previous()
  listed = queue.upcoming(size).map(entry => entry.item)
  while queue.next() {}

  var heard = queue.history().map(entry => entry.item)
  if queue.current() is some(entry) { heard.push(entry.item) }
  is_whole = heard.sorted() == List.filled_by(size + 1, item => item)
  is_whole and heard[size / 2 - 1..] == listed
}

// Undoes ten choices in a dragged lap, and then doubles the source.
fn reopens_dragged_lap() -> Bool {
  var queue = PlayQueue<Int>.new(numbers(0, size))
  for _ in 0..100 { queue.play_source(0) }
  queue.drag(size - 2, 0)
  for position in 0..10 { queue.play_source(position) }
  for _ in 0..10 { queue.previous() }

  added = numbers(size, 2 * size)
  queue.insert_source(size / 2, added)
  expected = [size - 1] + numbers(1, size / 2) + added + numbers(size / 2, size - 1)
  queue.upcoming(2 * size).map(entry => entry.item) == expected
}

// Brings up the last row of a shuffled lap, an entry that it skipped and one that it played.
fn brings_up_entries() -> Bool {
  var queue = PlayQueue<Int>.new(numbers(0, size))
  queue.shuffle(1)
  lap = queue.upcoming(size).map(entry => entry.item)
  queue.next()
  queue.skip_to(size / 2)

  var restored = PlayQueue<Int>.restore(queue.save(max_history: 0))
  wanted: List<Int> = [lap[0], lap[size / 2], lap[size - 1]]
  for position in reverse wanted { restored.bring_up(position) }
  rows = restored.upcoming(size)
  rows.map(entry => entry.item) == wanted + lap[size / 2 + 2..size - 1]
    and rows.count(entry => entry.origin is :queued) == 1
}

// Drops the played half of a list in which every other item is a jingle, and appends as much.
fn updates_among_jingles() -> Bool {
  items = numbers(0, size + size / 2).map(item => if item % 2 == 0 { item } else { -1 })
  var queue = PlayQueue<Int>.new(items[..size])
  queue.skip_to(size / 2 + 1)
  queue.update_source(items[size / 2..])
  queue.upcoming(size).map(entry => entry.id) == numbers(size / 2 + 2, size + size / 2)
}

fn restores_after_choices() -> Bool {
  var queue = PlayQueue<Int>.new(numbers(0, size))
  queue.shuffle(1)
  for _ in 0..1000 { queue.next() }
  listed = queue.upcoming(100)
  for position in 0..10 { queue.play_source(position) }

  var restored = PlayQueue<Int>.restore(queue.save())
  for _ in 0..10 { restored.previous() }
  restored.upcoming(100) == listed and restored.remaining() == 999_000
}

// This would take hours if a limited save looked at the whole history.
fn saves_after_every_play() -> Bool {
  var queue = PlayQueue<Int>.new(numbers(0, 6))
  queue.set_repeat(:all)
  for _ in 0..size {
    queue.next()
    if queue.save(max_history: 2).size > 200 { return false }
  }

  true
}

fn numbers(from: Size, to: Size) -> List<Int> { List.filled_by(to - from, offset => from + offset) }
