// Plays a shuffled lap of a million entries, with edits and a Previous partway through. This takes
// seconds, and would take hours if Next were linear in the source, or an edit quadratic.
import playqueue { PlayQueue }

const size = 1_000_000

fn main() -> u8 {
  var queue = PlayQueue<Int>.new(List.filled_by(size, item => item))
  queue.shuffle(1)
  for _ in 0..size / 2 { queue.next() }

  // The source ends up reversed, with one more item.
  queue.insert_source(0, [size, -1])
  queue.remove_source(1)
  queue.move_source(0, size)
  queue.update_source(List.filled_by(size + 1, position => size - position))
  queue.previous()
  listed = queue.upcoming(size).map(entry => entry.item)
  while queue.next() {}

  var heard = queue.history().map(entry => entry.item)
  if queue.current() is some(entry) { heard.push(entry.item) }
  is_whole = heard.sorted() == List.filled_by(size + 1, item => item)
  if is_whole and heard[size / 2 - 1..] == listed { return 0 }
  Log.line("the lap didn't play each entry once, as it was listed")
  1
}
