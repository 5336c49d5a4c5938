// Works out which items of an edited list were already in it.
//
// A landmark is an item that's in each version exactly once. The other items are copies.

import diff
import ./subsequence { Pair }

// Stands for an item, so that each is only hashed and copied once. Equal items have the same key.
type ItemKey = Size

// Returns the index in `before` of each item of `after`, or none for one that's new. No index is
// used twice. Copies are told apart by landmarks, then by their other neighbors, and failing that
// are paired in order.
pub fn old_indexes<Item: Key + Owned + Copy>(before: [Item], after: [Item]) -> List<Size?> {
  claim is_pairing(result, before, after)

  var keys = Map<Item, ItemKey>()
  old_keys = before.map(item => keys.get_or_insert(item, keys.size))
  new_keys = after.map(item => keys.get_or_insert(item, keys.size))

  landmarks = landmarks_in_order(old_keys, new_keys, keys.size)
  unmoved = unmoved_around(landmarks, old_keys, new_keys)
  indexes = with_moves(unmoved, landmarks, old_keys, new_keys)
  check_pairing(indexes, before, after)
  indexes
}

// Returns the landmarks if they all keep their order, and otherwise an empty list.
fn landmarks_in_order(before: [ItemKey], after: [ItemKey], key_count: Size) -> List<Pair> {
  in_before = only_indexes(before, key_count)
  in_after = only_indexes(after, key_count)
  landmarks: List<Pair> = before.filter_map(key => (try in_before[key], try in_after[key]))
  if landmarks.map(((_, now)) => now).is_sorted() { landmarks } else { [] }
}

// Returns the index of each key that's in the list exactly once.
fn only_indexes(keys: [ItemKey], key_count: Size) -> List<Size?> {
  var indexes: List<Size?> = List.filled(key_count, none), is_seen = List.filled(key_count, false)
  for index, key in keys {
    indexes[key] = if is_seen[key] { none } else { index }
    is_seen[key] = true
  }

  indexes
}

// Returns the landmarks, the runs of copies that still touch them, and as many other copies as kept
// their order without passing a landmark.
fn unmoved_around(landmarks: [Pair], before: [ItemKey], after: [ItemKey]) -> List<Pair> {
  var unmoved = List<Pair>()
  unmoved.reserve(min(before.size, after.size))
  unmoved.extend(landmarks)
  for at in 0..=landmarks.size {
    stretch = Stretch.between(landmarks.get(at - 1), landmarks.get(at), before, after)
    stretch.add_unmoved(edit unmoved)
  }

  unmoved
}

// The copies that lie between two landmarks, or between one and an end of the list.
type Stretch {
  before: [ItemKey],
  after: [ItemKey],
  start: Pair,
  follows_landmark: Bool,
  precedes_landmark: Bool,
}

fn Stretch.between(opening: Pair?, closing: Pair?, before: [ItemKey], after: [ItemKey]) -> Stretch {
  start: Pair = if opening is some((was, now)) { (was + 1, now + 1) } else { (0, 0) }
  end = closing else (before.size, after.size)
  Stretch {
    before: before[start.0..end.0],
    after: after[start.1..end.1],
    start,
    follows_landmark: opening is not none,
    precedes_landmark: closing is not none,
  }
}

// Adds the run that still touches each landmark, and what kept its order between the two runs.
fn Stretch.add_unmoved(self, edit unmoved: List<Pair>) {
  // If both landmarks touch a copy, the opening one has it.
  opening = if @follows_landmark { @before.common_prefix(@after).size } else { 0 }
  for offset in 0..opening { unmoved.push(@pair(offset, offset)) }
  if opening == min(@before.size, @after.size) { return }

  closing = if @precedes_landmark {
    @before[opening..].common_suffix(@after[opening..]).size
  } else {
    0
  }

  was_end = @before.size - closing
  now_end = @after.size - closing
  for offset in 0..closing { unmoved.push(@pair(was_end + offset, now_end + offset)) }

  for (was, now) in kept_in_order(@before[opening..was_end], @after[opening..now_end]) {
    unmoved.push(@pair(opening + was, opening + now))
  }
}

// Turns indexes in the stretch into indexes in the whole lists.
fn Stretch.pair(self, was: Size, now: Size) -> Pair { (@start.0 + was, @start.1 + now) }

// Returns as many items as it can find that kept their order.
fn kept_in_order(before: [ItemKey], after: [ItemKey]) -> List<Pair> {
  if before.is_empty() or after.is_empty() { return [] }
  var unmoved = List<Pair>(), removed = Set<ItemKey>(), added = List<ItemKey>()
  for change in diff.items(before, after) {
    match change {
      :same(was, now) => unmoved.push((was, now))
      :removed(was) => removed.add(before[was])
      :added(now) => added.push(after[now])
    }
  }

  // The diff of a large edit isn't the shortest. With repeats, it can show moves that never were.
  has_moves = added.any(key => removed.has(key))
  if has_moves and subsequence.longest(before, after, to_beat: unmoved.size) is some(more) {
    return more
  }

  unmoved
}

// Starts from the items that kept their order, and takes any others that are equal to have moved.
fn with_moves(
  unmoved: [Pair],
  landmarks: [Pair],
  before: [ItemKey],
  after: [ItemKey],
) -> List<Size?> {
  var indexes: List<Size?> = List.filled(after.size, none)
  var is_unmoved = List.filled(before.size, false)
  for (was, now) in unmoved {
    indexes[now] = was
    is_unmoved[was] = true
  }

  var displaced = Map<ItemKey, Deque<Size>>()
  for was, key in before {
    if not is_unmoved[was] { displaced.get_or_insert(key, Deque()).push_back(was) }
  }

  for now, key in after {
    if indexes[now] is none and edit displaced.get(key) is some(candidates) {
      while candidates.first() is some(was) and passes_all(landmarks, was, now) {
        candidates.pop_front()
      }

      indexes[now] = candidates.pop_front()
    }
  }

  indexes
}

// Whether a copy would have gone from before the first landmark to after the last. That's how it
// looks when a list drops what has played and appends more, so they're taken for different entries.
fn passes_all(landmarks: [Pair], was: Size, now: Size) -> Bool {
  landmarks.first() is some((first, _))
    and was < first
    and landmarks.last() is some((_, last))
    and now > last
}

// The diff comes with no claims, and a pairing that used an index twice would give two entries the
// same id.
fn check_pairing<Item: Key + Owned + Copy>(indexes: [Size?], before: [Item], after: [Item]) {
  require indexes.size == after.size

  claim is_pairing(indexes, before, after)

  var is_used = List.filled(before.size, false)
  for now, index in indexes {
    was = index else continue
    if is_used[was] or before[was] != after[now] { panic("each item is paired with its own equal") }
    is_used[was] = true
  }
}

// Whether each item of `after` that has an index equals that item of `before`, and has it alone.
spec fn is_pairing<Item: Key>(indexes: [Size?], before: [Item], after: [Item]) -> Bool {
  indexes.size == after.size and every now, index in indexes {
    if index is some(was) {
      was < before.size
        and before[was] == after[now]
        and every other in 0..now { indexes[other] != was }
    }
  }
}
