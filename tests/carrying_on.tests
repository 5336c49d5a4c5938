// Where Previous leaves an unshuffled lap that follows the source, against plain lists.
import random
import ./helpers/letters { Letters, lap_ids, playing, source_ids }
import ./helpers/random_calls { edit_source }
import ./helpers/saves { restored }

// A play of an entry of the current list, which took these rows from the lap, itself last.
type Play { taken: List<Int> }

test "Previous carries on where the listener was, however the list has been edited" (seed: u64) {
  var rng = random.new(seed), queue = playing("abcdef", 0), plays = List<Play>()
  for _ in 0..100 {
    match rng.below(12) {
      0..=2 => {
        taken = copy lap_ids(queue).first_items(1 + rng.below(2))
        if taken.is_empty() { continue }
        queue.skip_to(queue.remaining() - lap_ids(queue).size + taken.size - 1)
        plays.push(Play { taken })
      }
      3..=5 => check_previous(edit queue, edit plays)
      6..=9 => if edit_source(edit queue, edit rng) is :switch { plays.clear() }
      else => change_no_row(edit queue, edit rng)
    }
  }
}

fn check_previous(edit queue: Letters, edit plays: List<Play>) {
  waiting = lap_ids(queue)
  left = queue.current()
  if not queue.previous() { return }
  undone = if left?.origin == :source { plays.pop() } else { none }
  ids = source_ids(queue)
  expect lap_ids(queue) == match (undone, plays.last()) {
    // Playback left a hand-queued item, or an entry of an earlier list.
    (none, _) => waiting
    // No entry of this list had played.
    (_, none) => ids
    (some(play), some(earlier)) => {
      first = ids.find_where(id => play.taken.has(id) or waiting.has(id)) else ids.size
      ids[(ids.find_where(id => earlier.taken.last() == id).map(at => at + 1) else first)..]
    }
  }
}

// Does something that hides what has played, and should make no difference to the lap.
fn change_no_row(edit queue: Letters, edit rng: random.Rng) {
  match rng.below(3) {
    0 => {
      queue.play_next('Q')
      queue.next()
    }
    1 => {
      queue.shuffle(rng.next())
      queue.unshuffle()
    }
    else => queue = restored(queue, max_history: rng.below(6))
  }
}
