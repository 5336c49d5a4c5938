// A queue's entries as they're saved, apart from their items.
//
// Each play has its item saved again, since each gets its own copy in memory. Otherwise a small
// save could fill the memory, by having one large item play many times.

import bytes { Anywhere, Bytes }
import ./entry { Entry, Id, Origin }

// The items are saved in the order of these fields.
pub type SavedEntries { source: List<Id>, played: List<Play>, queued: List<Id> }

pub SavedEntries is Bytes

data Play { id: Id, origin: Origin }

pub data Entries<Item: Owned + Copy> {
  source: List<Entry<Item>>,
  played: List<Entry<Item>>,
  queued: List<Entry<Item>>,
}

// Splits a queue's entries into their ids and their items.
pub fn SavedEntries.of<Item: Owned + Copy>(
  source: [Entry<Item>],
  played: [Entry<Item>],
  queued: [Entry<Item>],
) -> (SavedEntries, List<Item>) {
  claim result.0.describe(result.1, source, played, queued)

  saved = SavedEntries {
    source: source.map(each => each.id),
    played: played.map(each => Play { id: each.id, origin: each.origin }),
    queued: queued.map(each => each.id),
  }

  (saved, items_of(source) + items_of(played) + items_of(queued))
}

pub fn SavedEntries.size(self) -> Int { @source.size + @played.size + @queued.size }

// Gives the entries their items back. Returns none unless each has an item, and an id of its own
// that won't be given out again.
pub fn SavedEntries.restore<Item: Bytes<Anywhere> + Owned + Copy>(
  self,
  items: [Item],
  next_id: Id,
) -> Entries<Item>? {
  claim if result is some(entries) {
    are_sound(entries.source, entries.played, entries.queued, next_id)
      and @describe(items, entries.source, entries.played, entries.queued)
  }

  if items.size != @size() or Set.of(@source).size != @source.size { return none }

  source =
    List.filled_by(@source.size, at => Entry { id: @source[at], origin: :source, item: items[at] })
  played = List.filled_by(@played.size, at => {
    Entry { id: @played[at].id, origin: @played[at].origin, item: items[source.size + at] }
  })

  queued = List.filled_by(@queued.size, at => {
    Entry { id: @queued[at], origin: :queued, item: items[source.size + played.size + at] }
  })

  if not have_own_ids(source + played + queued, next_id) { return none }
  Entries { source, played, queued }
}

// Whether every id has been given out, and is only repeated by copies of one source entry.
fn have_own_ids<Item: Bytes<Anywhere> + Owned + Copy>(entries: [Entry<Item>], next_id: Id) -> Bool {
  claim if result { have_sound_ids(entries, next_id) }

  index_of = entry.positions_by_id(entries)
  for at, each in entries {
    if not 0 <= each.id < next_id { return false }
    if index_of[each.id] == at { continue }
    other = entries[index_of[each.id]]
    if each.origin is :queued or other.origin is :queued { return false }

    // Items may have no `==`.
    if bytes.encode(each.item) != bytes.encode(other.item) { return false }
  }

  true
}

fn items_of<Item: Owned + Copy>(entries: [Entry<Item>]) -> List<Item> {
  entries.map(each => each.item)
}

pub spec fn are_sound<Item: Owned + Copy>(
  source: [Entry<Item>],
  played: [Entry<Item>],
  queued: [Entry<Item>],
  next_id: Id,
) -> Bool {
  source.all_distinct(each => each.id)
    and (every each in source { each.origin is :source })
    and (every each in queued { each.origin is :queued })
    and have_sound_ids(source + played + queued, next_id)
}

// Whether none of these ids will be given out again, and no hand-queued entry shares its id.
spec fn have_sound_ids<Item: Owned + Copy>(entries: [Entry<Item>], next_id: Id) -> Bool {
  every at, each in entries {
    each.id < next_id and every other_at, other in entries {
      if each.origin is :queued and other.id == each.id { other_at == at }
    }
  }
}

// Whether these ids and items are those of the entries.
pub spec fn SavedEntries.describe<Item: Owned + Copy>(
  self,
  items: [Item],
  source: [Entry<Item>],
  played: [Entry<Item>],
  queued: [Entry<Item>],
) -> Bool {
  @source == source.map(each => each.id)
    and @played == played.map(each => Play { id: each.id, origin: each.origin })
    and @queued == queued.map(each => each.id)
    and items.size == source.size + played.size + queued.size
    and (every at, each in source { identical(items[at], each.item) })
    and (every at, each in played { identical(items[source.size + at], each.item) })
    and every at, each in queued { identical(items[source.size + played.size + at], each.item) }
}
