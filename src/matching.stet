// Works out which items of an edited list were already in it.

import diff
import ./subsequence { Pair }

// Returns the index in `before` of each item of `after`, or none for one that's new. No index is
// used twice. Equal items are told apart by their neighbors, or failing that are paired in order.
pub fn old_indexes<Item: Key + Owned + Copy>(before: [Item], after: [Item]) -> List<Size?> {
  claim is_pairing(result, before, after)

  unmoved: List<Pair> = diff.items(before, after).filter_map(change => {
    if change is :same(was, now) { (was, now) } else { none }
  })

  var indexes = with_moves(unmoved, before, after)

  // The diff of a large edit isn't the shortest. With repeats, it can show moves that never were.
  has_moves = indexes.count(index => index is not none) > unmoved.size
  if has_moves and subsequence.longest(before, after, to_beat: unmoved.size) is some(more) {
    indexes = with_moves(more, before, after)
  }

  check_pairing(indexes, before, after)
  indexes
}

// Starts from the items that kept their order, and takes any others that are equal to have moved.
fn with_moves<Item: Key + Owned + Copy>(
  unmoved: [Pair],
  before: [Item],
  after: [Item],
) -> List<Size?> {
  var indexes: List<Size?> = List.filled(after.size, none)
  var is_unmoved = List.filled(before.size, false)
  for (was, now) in unmoved {
    indexes[now] = was
    is_unmoved[was] = true
  }

  var displaced = Map<Item, Deque<Size>>()
  for was, item in before {
    if not is_unmoved[was] { displaced.get_or_insert(item, Deque()).push_back(was) }
  }

  for now, item in after {
    if indexes[now] is none and edit displaced.get(item) is some(candidates) {
      indexes[now] = candidates.pop_front()
    }
  }

  indexes
}

// The diff comes with no claims, and a pairing that used an index twice would give two entries the
// same id.
fn check_pairing<Item: Key + Owned + Copy>(indexes: [Size?], before: [Item], after: [Item]) {
  require indexes.size == after.size

  claim is_pairing(indexes, before, after)

  var is_used = List.filled(before.size, false)
  for now, index in indexes {
    was = index else continue
    if is_used[was] or before[was] != after[now] { panic("each item is paired with its own equal") }
    is_used[was] = true
  }
}

// Whether each item of `after` that has an index equals that item of `before`, and has it alone.
spec fn is_pairing<Item: Key>(indexes: [Size?], before: [Item], after: [Item]) -> Bool {
  indexes.size == after.size and every now, index in indexes {
    if index is some(was) {
      was < before.size
        and before[was] == after[now]
        and every other in 0..now { indexes[other] != was }
    }
  }
}
