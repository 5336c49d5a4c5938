// Saving a queue as bytes, and restoring one.

part of playqueue

// The contents of a save. Its items are a list that's encoded by itself, so that items of another
// kind can be told from damage.
data SavedQueue is Bytes {
  entries: SavedEntries,
  items: List<u8>,
  source: SavedSource,
  next_id: Id,
  repeat: Repeat,
}

// Returns bytes from which `restore` makes the same queue, in this version or any later one. A
// record can be an item if its type says `is Bytes`.
pub fn PlayQueue.save<Item: Bytes<Anywhere> + Owned + Copy>(self) -> List<u8> {
  (entries, items) = SavedEntries.of(@source.entries, @played, @queued.into_list())
  envelope.wrap(bytes.encode(SavedQueue {
    entries,
    items: bytes.encode(items),
    source: @source.saved(),
    next_id: @maker.next_id,
    repeat: @repeat,
  }))
}

// Returns the queue that was saved. It's safe to call with any bytes.
pub fn PlayQueue.restore<Item: Bytes<Anywhere> + Owned + Copy>(save: [u8]) -> PlayQueue<Item>
    fails BadSave {
  saved = bytes.try_decode<SavedQueue>(envelope.unwrap(save)) else fail :damaged

  // Empty lists of different kinds aren't all encoded alike, but none has a wrong item.
  items = if saved.entries.size() == 0 {
    List<Item>()
  } else {
    bytes.try_decode<List<Item>>(saved.items) else fail :wrong_items
  }

  saved.restore(items) else fail :damaged
}

// Returns none if the queue would break a rule.
fn SavedQueue.restore<Item: Owned + Copy>(take self, items: [Item]) -> PlayQueue<Item>? {
  entries = try @entries.restore(items, @next_id)
  restored = try (take @source).restore(take entries.source)
  if not restored.can_undo(entries.played.count(each => each.origin is :source)) { return none }
  PlayQueue {
    played: take entries.played,
    queued: Deque.of(take entries.queued),
    source: restored,
    maker: EntryMaker.new(@next_id),
    repeat: @repeat,
  }
}
