// Works out which items of an edited list were already in it.

import diff

// Returns the index in `before` of each item of `after`, or none for one that's new. No index is
// used twice. Equal items are told apart by their neighbors, or failing that are paired in order.
pub fn old_indexes<Item: Key + Owned + Copy>(before: [Item], after: [Item]) -> List<Size?> {
  claim is_pairing(result, before, after)

  var indexes: List<Size?> = List.filled(after.size, none)
  var displaced = Map<Item, Deque<Size>>()
  for change in diff.items(before, after) {
    match change {
      :same(was, now) => indexes[now] = was
      :removed(was) => displaced.get_or_insert(before[was], Deque()).push_back(was)
      :added(_) => {}
    }
  }

  // To a diff, an item that moved was removed in one place and added in another.
  for now, item in after {
    if indexes[now] is none and edit displaced.get(item) is some(candidates) {
      indexes[now] = candidates.pop_front()
    }
  }

  check_pairing(indexes, before, after)
  indexes
}

// The diff comes with no claims, and a pairing that used an index twice would give two entries the
// same id.
fn check_pairing<Item: Key + Owned + Copy>(indexes: [Size?], before: [Item], after: [Item]) {
  require indexes.size == after.size

  claim is_pairing(indexes, before, after)

  var is_used = List.filled(before.size, false)
  for now, index in indexes {
    was = index else continue
    if is_used[was] or before[was] != after[now] { panic("each item is paired with its own equal") }
    is_used[was] = true
  }
}

// Whether each item of `after` that has an index equals that item of `before`, and has it alone.
spec fn is_pairing<Item: Key>(indexes: [Size?], before: [Item], after: [Item]) -> Bool {
  indexes.size == after.size and every now, index in indexes {
    if index is some(was) {
      was < before.size
        and before[was] == after[now]
        and every other in 0..now { indexes[other] != was }
    }
  }
}
