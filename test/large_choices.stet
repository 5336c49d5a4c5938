// Undoes choices in a dragged lap of a million entries, and then adds as many again. This takes
// seconds, and would take hours if placing each new entry searched the lap.
import playqueue { PlayQueue }

const size = 1_000_000

fn main() -> u8 {
  var queue = PlayQueue<Int>.new(numbers(0, size))
  for _ in 0..100 { queue.play_source(0) }
  queue.drag(size - 2, 0)
  for position in 0..10 { queue.play_source(position) }
  for _ in 0..10 { queue.previous() }

  added = numbers(size, 2 * size)
  queue.insert_source(size / 2, added)
  expected = [size - 1] + numbers(1, size / 2) + added + numbers(size / 2, size - 1)
  if queue.upcoming(2 * size).map(entry => entry.item) == expected { return 0 }
  Log.line("the dragged lap didn't come back with the new entries beside their neighbors")
  1
}

fn numbers(from: Size, to: Size) -> List<Int> { List.filled_by(to - from, offset => from + offset) }
