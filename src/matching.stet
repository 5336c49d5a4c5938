// Works out which items of an edited list were already in it.

import diff

// Returns the index in `before` of each item of `after`, or none for one that's new. No index is
// used twice. Equal items are told apart by their neighbors, or failing that are paired in order.
pub fn old_indexes<Item: Key + Owned + Copy>(before: [Item], after: [Item]) -> List<Size?> {
  var indexes: List<Size?> = List.filled(after.size, none)
  var displaced = Map<Item, Deque<Size>>()
  for change in diff.items(before, after) {
    match change {
      :same(was, now) => indexes[now] = was
      :removed(was) => displaced.get_or_insert(before[was], Deque()).push_back(was)
      :added(_) => {}
    }
  }

  // To a diff, an item that moved was removed in one place and added in another.
  for now, item in after {
    if indexes[now] is none and edit displaced.get(item) is some(candidates) {
      indexes[now] = candidates.pop_front()
    }
  }

  indexes
}
