// Helpers for tests that go on from a save.
import bytes { Anywhere, Bytes }
import playqueue { PlayQueue }

// Returns the queue that's restored from a save of this one.
pub fn restored<Item: Bytes<Anywhere> + Owned + Copy>(
  queue: PlayQueue<Item>,
  max_history: Size? = none,
) -> PlayQueue<Item> {
  PlayQueue<Item>.restore(queue.save(max_history))
}
