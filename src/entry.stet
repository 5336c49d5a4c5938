// Tells the entries of one PlayQueue apart, even if they hold equal items.
pub type Id = Int

pub type Origin = queued | source

// One appearance of an item, in the source or among the hand-queued items. A source entry keeps
// its id through every lap and edit.
pub data Entry<Item: Owned + Copy> { id: Id, origin: Origin, item: Item }

// Makes entries, and never gives two of them the same id.
pub type EntryMaker { pub readonly next_id: Id }

pub fn EntryMaker.new() -> EntryMaker { EntryMaker { next_id: 0 } }

pub fn EntryMaker.make<Item: Owned + Copy>(
  edit self,
  origin: Origin,
  take item: Item,
) -> Entry<Item> {
  id = @next_id
  @next_id += 1
  Entry { id, origin, item }
}

// Makes a source entry for each item.
pub fn EntryMaker.make_all<Item: Owned + Copy>(edit self, items: [Item]) -> List<Entry<Item>> {
  claim result.size == items.size and @next_id == old @next_id + items.size
  claim every at, each in result {
    each.id == old @next_id + at and each.origin is :source and identical(each.item, items[at])
  }

  items.map(item => @make(:source, item))
}
