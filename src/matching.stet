// Works out which items of an edited list were already in it.
//
// A landmark is an item that's in each version exactly once. The other items are copies.

import diff
import ./subsequence { Pair }

// Stands for an item, so that each is only hashed and copied once. Equal items have the same key.
type ItemKey = Size

// Returns the index in `before` of each item of `after`, or none for one that's new. No index is
// used twice. Copies are told apart by landmarks, then by their other neighbors, and failing that
// are paired in order.
pub fn old_indexes<Item: Key + Owned + Copy>(before: [Item], after: [Item]) -> List<Size?> {
  claim is_pairing(result, before, after)

  var keys = Map<Item, ItemKey>()
  old_keys = before.map(item => keys.get_or_insert(item, keys.size))
  new_keys = after.map(item => keys.get_or_insert(item, keys.size))

  landmarks = landmarks_in_order(old_keys, new_keys, keys.size)
  unmoved = unmoved_around(landmarks, old_keys, new_keys)
  indexes = with_moves(unmoved, landmarks, old_keys, new_keys)
  check_pairing(indexes, before, after)
  indexes
}

// Returns the landmarks if they all keep their order, and otherwise an empty list.
fn landmarks_in_order(before: [ItemKey], after: [ItemKey], key_count: Size) -> List<Pair> {
  in_before = only_indexes(before, key_count)
  in_after = only_indexes(after, key_count)
  landmarks: List<Pair> = before.filter_map(key => (try in_before[key], try in_after[key]))
  if landmarks.map(((_, now)) => now).is_sorted() { landmarks } else { [] }
}

// Returns the index of each key that's in the list exactly once.
fn only_indexes(keys: [ItemKey], key_count: Size) -> List<Size?> {
  var indexes: List<Size?> = List.filled(key_count, none), is_seen = List.filled(key_count, false)
  for index, key in keys {
    indexes[key] = if is_seen[key] { none } else { index }
    is_seen[key] = true
  }

  indexes
}

// Returns the landmarks, the runs of copies that still touch them, and as many other copies as kept
// their order without passing a landmark.
fn unmoved_around(landmarks: [Pair], before: [ItemKey], after: [ItemKey]) -> List<Pair> {
  var unmoved = List<Pair>()
  for stretch in 0..=landmarks.size {
    // A stretch runs from a landmark or the list's start, up to the next landmark or the end.
    opening = landmarks.get(stretch - 1)
    closing = landmarks.get(stretch)
    var (was, now) = opening else (0, 0)
    var (was_end, now_end) = closing else (before.size, after.size)

    // If both landmarks touch a copy, the opening one has it.
    while opening is not none and was < was_end and now < now_end and before[was] == after[now] {
      unmoved.push((was, now))
      was += 1
      now += 1
    }

    while closing is not none
        and was < was_end
        and now < now_end
        and before[was_end - 1] == after[now_end - 1] {
      was_end -= 1
      now_end -= 1
      unmoved.push((was_end, now_end))
    }

    for (was_offset, now_offset) in kept_in_order(before[was..was_end], after[now..now_end]) {
      unmoved.push((was + was_offset, now + now_offset))
    }
  }

  unmoved
}

// Returns as many items as it can find that kept their order.
fn kept_in_order(before: [ItemKey], after: [ItemKey]) -> List<Pair> {
  if before.is_empty() or after.is_empty() { return [] }
  var unmoved = List<Pair>(), removed = Set<ItemKey>(), added = List<ItemKey>()
  for change in diff.items(before, after) {
    match change {
      :same(was, now) => unmoved.push((was, now))
      :removed(was) => removed.add(before[was])
      :added(now) => added.push(after[now])
    }
  }

  // The diff of a large edit isn't the shortest. With repeats, it can show moves that never were.
  has_moves = added.any(key => removed.has(key))
  if has_moves and subsequence.longest(before, after, to_beat: unmoved.size) is some(more) {
    return more
  }

  unmoved
}

// Starts from the items that kept their order, and takes any others that are equal to have moved.
fn with_moves(
  unmoved: [Pair],
  landmarks: [Pair],
  before: [ItemKey],
  after: [ItemKey],
) -> List<Size?> {
  var indexes: List<Size?> = List.filled(after.size, none)
  var is_unmoved = List.filled(before.size, false)
  for (was, now) in unmoved {
    indexes[now] = was
    is_unmoved[was] = true
  }

  var displaced = Map<ItemKey, Deque<Size>>()
  for was, key in before {
    if not is_unmoved[was] { displaced.get_or_insert(key, Deque()).push_back(was) }
  }

  for now, key in after {
    if indexes[now] is none and edit displaced.get(key) is some(candidates) {
      while candidates.first() is some(was) and passes_all(landmarks, was, now) {
        candidates.pop_front()
      }

      indexes[now] = candidates.pop_front()
    }
  }

  indexes
}

// Whether a copy would have gone from before the first landmark to after the last. That's how it
// looks when a list drops what has played and appends more, so they're taken for different entries.
fn passes_all(landmarks: [Pair], was: Size, now: Size) -> Bool {
  landmarks.first() is some((first, _))
    and was < first
    and landmarks.last() is some((_, last))
    and now > last
}

// The diff comes with no claims, and a pairing that used an index twice would give two entries the
// same id.
fn check_pairing<Item: Key + Owned + Copy>(indexes: [Size?], before: [Item], after: [Item]) {
  require indexes.size == after.size

  claim is_pairing(indexes, before, after)

  var is_used = List.filled(before.size, false)
  for now, index in indexes {
    was = index else continue
    if is_used[was] or before[was] != after[now] { panic("each item is paired with its own equal") }
    is_used[was] = true
  }
}

// Whether each item of `after` that has an index equals that item of `before`, and has it alone.
spec fn is_pairing<Item: Key>(indexes: [Size?], before: [Item], after: [Item]) -> Bool {
  indexes.size == after.size and every now, index in indexes {
    if index is some(was) {
      was < before.size
        and before[was] == after[now]
        and every other in 0..now { indexes[other] != was }
    }
  }
}
