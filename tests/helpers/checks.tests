// Checks that should hold of any queue, whatever led to it.
import random
import ./letters { Letters }
import ./random_calls { disturb_lap }

pub fn check_same(queue: Letters, other: Letters) {
  expect queue.history() == other.history() and queue.current() == other.current()
  expect queue.source_entries() == other.source_entries()
  expect queue.repeat == other.repeat and queue.is_shuffled() == other.is_shuffled()

  count = other.remaining() + 2 * other.source_entries().size
  expect queue.remaining() == other.remaining() and queue.upcoming(count) == other.upcoming(count)
}

// On a copy, presses Next through several laps, and then Previous all the way back.
pub fn check_upcoming_plays(queue: Letters) {
  count = queue.remaining() + 2 * queue.source_entries().size + 1
  rows = queue.upcoming(count)
  var trial = copy queue
  for entry in rows { expect trial.next() and trial.current() == entry }
  if rows.size < count { expect not trial.next() }
  if queue.current() is none { return }
  for _ in rows { expect trial.previous() }
  expect trial.current() == queue.current() and trial.upcoming(count) == rows
}

// On a copy, chooses ten entries, changing and playing each one's lap, and then goes all the way
// back.
pub fn check_choices_undo(queue: Letters, edit rng: random.Rng) {
  size = queue.source_entries().size
  if size == 0 or queue.current() is none { return }
  var trial = copy queue, before_choices = List<Letters>()
  for _ in 0..10 {
    before_choices.push(trial)
    trial.play_source(rng.below(size))
    for _ in 0..rng.below(4) { disturb_lap(edit trial, edit rng) }
  }

  for before in reverse before_choices {
    while trial.history().size > before.history().size { trial.previous() }
    count = before.remaining() + 2 * size
    expect trial.remaining() == before.remaining()
    expect trial.upcoming(count) == before.upcoming(count)
  }
}

pub fn are_distinct(ids: [Int]) -> Bool { Set.of(ids).size == ids.size }
