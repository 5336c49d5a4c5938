// A queue's entries as they're saved. Each has its item saved once, however often it has played, so
// no save can give one id two items.

import bytes { Bytes }
import ./entry { Entry, Id }

// The first four lists have each entry once, in the order that their items are saved.
pub type SavedEntries {
  source: List<Id>,
  // Source entries that only the history still has.
  removed: List<Id>,
  played_by_hand: List<Id>,
  queued: List<Id>,
  // The history, and then the current entry.
  played: List<Id>,
}

pub SavedEntries is Bytes

pub data Entries<Item: Owned + Copy> {
  source: List<Entry<Item>>,
  played: List<Entry<Item>>,
  queued: List<Entry<Item>>,
}

// Splits a queue's entries into their ids and their items.
pub fn SavedEntries.of<Item: Owned + Copy>(
  source: [Entry<Item>],
  played: [Entry<Item>],
  queued: [Entry<Item>],
) -> (SavedEntries, List<Item>) {
  claim result.0.describe(result.1, source, played, queued)

  var seen = Set.of(ids_of(source))
  removed = played.filter(each => each.origin is :source and seen.add(each.id))
  played_by_hand = played.filter(each => each.origin is :queued)
  saved = SavedEntries {
    source: ids_of(source),
    removed: ids_of(removed),
    played_by_hand: ids_of(played_by_hand),
    queued: ids_of(queued),
    played: ids_of(played),
  }

  (saved, items_of(source) + items_of(removed) + items_of(played_by_hand) + items_of(queued))
}

pub fn SavedEntries.size(self) -> Int {
  @source.size + @removed.size + @played_by_hand.size + @queued.size
}

// Gives the entries their items back. Returns none unless each has an item, and an id of its own
// that won't be given out again.
pub fn SavedEntries.restore<Item: Owned + Copy>(
  self,
  items: [Item],
  next_id: Id,
) -> Entries<Item>? {
  claim if result is some(entries) {
    are_sound(entries.source, entries.played, entries.queued, next_id)
      and @describe(items, entries.source, entries.played, entries.queued)
  }

  ids = @source + @removed + @played_by_hand + @queued
  if items.size != ids.size or not ids.all(id => 0 <= id < next_id) { return none }

  first_by_hand = @source.size + @removed.size
  all = List.filled_by(ids.size, at => {
    Entry {
      id: ids[at],
      origin: if at < first_by_hand { :source } else { :queued },
      item: items[at],
    }
  })

  index_of = entry.positions_by_id(all)
  for at, id in ids {
    if index_of.get(id) != at { return none }
  }

  var played = List<Entry<Item>>()
  for id in @played { played.push(all[try index_of.get(id)]) }

  // A hand-queued entry plays once, and then isn't waiting.
  if ids_of(played.filter(each => each.origin is :queued)) != @played_by_hand { return none }
  Entries { source: all[..@source.size], played, queued: all[all.size - @queued.size..] }
}

fn ids_of<Item: Owned + Copy>(entries: [Entry<Item>]) -> List<Id> { entries.map(each => each.id) }

fn items_of<Item: Owned + Copy>(entries: [Entry<Item>]) -> List<Item> {
  entries.map(each => each.item)
}

// Whether each id names one entry and won't be given out again, and a hand-queued entry waits once,
// and only if it hasn't played.
pub spec fn are_sound<Item: Owned + Copy>(
  source: [Entry<Item>],
  played: [Entry<Item>],
  queued: [Entry<Item>],
  next_id: Id,
) -> Bool {
  all = source + queued + played
  source.all_distinct(each => each.id)
    and queued.all_distinct(each => each.id)
    and (every each in source { each.origin is :source })
    and (every each in queued {
      each.origin is :queued and every other in played { other.id != each.id }
    })
    and every each in all {
      each.id < next_id and every other in all { other.id != each.id or identical(other, each) }
    }
}

// Whether these ids and items are those of the entries. For `played`, it only covers the ids.
pub spec fn SavedEntries.describe<Item: Owned + Copy>(
  self,
  items: [Item],
  source: [Entry<Item>],
  played: [Entry<Item>],
  queued: [Entry<Item>],
) -> Bool {
  @source == source.map(each => each.id)
    and @played == played.map(each => each.id)
    and @queued == queued.map(each => each.id)
    and items.size == @source.size + @removed.size + @played_by_hand.size + @queued.size
    and (every at, each in source { identical(items[at], each.item) })
    and every at, each in queued { identical(items[items.size - queued.size + at], each.item) }
}
