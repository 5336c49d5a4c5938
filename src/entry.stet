// Tells the entries of one PlayQueue apart, even if they hold equal items.
pub type Id = Int

pub type Origin = queued | source

// One appearance of an item, in the source or among the hand-queued items. A source entry keeps
// its id through every lap and edit.
pub data Entry<Item: Owned + Copy> { id: Id, origin: Origin, item: Item }

// Makes entries, and never gives two of them the same id.
pub type EntryMaker { pub readonly next_id: Id }

pub fn EntryMaker.new(next_id: Id = 0) -> EntryMaker { EntryMaker { next_id } }

pub fn EntryMaker.make<Item: Owned + Copy>(
  edit self,
  origin: Origin,
  take item: Item,
) -> Entry<Item> {
  id = @next_id
  @next_id += 1
  Entry { id, origin, item }
}

// Makes a source entry for each item.
pub fn EntryMaker.make_all<Item: Owned + Copy>(edit self, items: [Item]) -> List<Entry<Item>> {
  claim result.size == items.size and @next_id == old @next_id + items.size
  claim every at, each in result {
    each.id == old @next_id + at and each.origin is :source and identical(each.item, items[at])
  }

  items.map(item => @make(:source, item))
}

pub fn positions_by_id<Item: Owned + Copy>(entries: [Entry<Item>]) -> Map<Id, Size> {
  claim every id, position in result { position < entries.size and entries[position].id == id }
  claim every each in entries { result.has(each.id) }

  var position_of = Map<Id, Size>()
  for position, each in entries { position_of[each.id] = position }
  position_of
}
