// Saving a queue as bytes, and restoring one.

part of playqueue

// A restored queue mustn't run out of ids. At one a nanosecond, it takes a century to get this far,
// and another to use up the rest.
const max_next_id = 1 << 62

// The contents of a save. Its items are a list that's encoded by itself, so that items of another
// kind can be told from damage. A change to any type in it needs a new `envelope.latest_format`,
// and the old formats still have to open. `SavedSource.convert_from` lists them.
data SavedQueue is Bytes {
  entries: SavedEntries,
  items: List<u8>,
  source: SavedSource,
  next_id: Id,
  repeat: Repeat,
}

// Returns bytes from which `restore` makes the same queue, in this version or any later one. A
// record can be an item if its type says `is Bytes`. With `max_history`, the queue is saved as
// `trim_history` would have left it.
pub fn PlayQueue.save<Item: Bytes<Anywhere> + Owned + Copy>(
  self,
  max_history: Size? = none,
) -> List<u8> {
  claim envelope.is_sealed(result)

  played = @played[@forgotten_by(max_history)..]
  (entries, items) = SavedEntries.of(@source.entries, played, (copy @queued).into_list())
  envelope.wrap(bytes.encode(SavedQueue {
    entries,
    items: bytes.encode(items),
    source: @source.saved(undoable_steps(played)),
    next_id: @maker.next_id,
    repeat: @repeat,
  }))
}

fn PlayQueue.forgotten_by(self, max_history: Size?) -> Size {
  if max_history is some(count) { max(@history().size - count, 0) } else { 0 }
}

// Returns the queue that was saved. It's safe to call with any bytes.
pub fn PlayQueue.restore<Item: Bytes<Anywhere> + Owned + Copy>(save: [u8]) -> PlayQueue<Item>
    fails BadSave {
  claim if not envelope.is_sealed(save) { fails :damaged }
  claim if succeeds { result.has_sound_entries() }

  var saved = bytes.try_decode<SavedQueue>(envelope.unwrap(save)) else fail :damaged
  saved.source.convert_from(envelope.format_of(save))

  // Empty lists of different kinds aren't all encoded alike, but none has a wrong item.
  items = if saved.entries.size() == 0 {
    List<Item>()
  } else {
    bytes.try_decode<List<Item>>(saved.items) else fail :wrong_items
  }

  saved.restore(items) else fail :damaged
}

// Returns none if the queue would break a rule.
fn SavedQueue.restore<Item: Bytes<Anywhere> + Owned + Copy>(
  take self,
  items: [Item],
) -> PlayQueue<Item>? {
  claim if result is some(queue) {
    queue.has_sound_entries() and (old self).describes(items, queue, 0)
  }

  if not 0 <= @next_id <= max_next_id { return none }
  entries = try @entries.restore(items, @next_id)
  if @source.step_count() != undoable_steps(entries.played) { return none }
  if entries.played.is_empty() and not @source.is_at_start() { return none }
  plays = entries.played.filter(each => each.origin is :source).map(each => each.id)
  restored = try (take @source).restore(take entries.source, plays, @next_id)
  PlayQueue {
    played: take entries.played,
    queued: Deque.of(take entries.queued),
    source: restored,
    maker: EntryMaker.new(@next_id),
    repeat: @repeat,
  }
}

// Counts the plays of source entries that Previous can undo. It stops at the oldest play, so that
// one's step, which may hold a whole lap, isn't saved.
fn undoable_steps<Item: Owned + Copy>(played: [Entry<Item>]) -> Size {
  if played.is_empty() { 0 } else { played[1..].count(each => each.origin is :source) }
}

pub spec fn PlayQueue.next_id(self) -> Id { @maker.next_id }

spec fn PlayQueue.has_sound_entries(self) -> Bool {
  saved_entries.are_sound(@source.entries, @played, @queued.items(), @maker.next_id)
}

// Whether this is a save of the queue, without its oldest plays. It says nothing of the way back.
spec fn SavedQueue.describes<Item: Owned + Copy>(
  self,
  items: [Item],
  queue: PlayQueue<Item>,
  forgotten: Size,
) -> Bool {
  forgotten <= queue.played.size
    and @entries.describe(
      items,
      queue.source.entries,
      queue.played[forgotten..],
      queue.queued.items(),
    )
    and @source.describes_lap_of(queue.source)
    and @next_id == queue.maker.next_id
    and @repeat == queue.repeat
}
