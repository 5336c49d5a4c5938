// Absorbing an edit of the list, with as little change to the lap as it can.

part of source

// Replaces the list with an edited one. An entry is the same in both if its id is.
pub fn Source.absorb(edit self, take entries: List<Entry<Item>>) {
  proved require entries.all_distinct(each => each.id)

  claim identical(@entries, old entries)

  old_position_of = positions_by_id(@entries)
  came_from = entries.map(each => old_position_of.get(each.id))
  moved_to = inverse(came_from, @entries.size)
  kept = @waiting.filter_map(position => moved_to[position])
  added = positions(0, entries.size).filter(position => came_from[position] is none)

  proof moving_adds_no_repeats(@waiting.items(), moved_to, came_from)
  prove has_no_repeats(kept, entries.size)
  prove has_no_repeats(added, entries.size)
  prove every position in kept { came_from[position] is not none }
  prove has_no_repeats(kept + added, entries.size)

  @entries = entries
  @place = if @place is :on(was) and moved_to[was] is some(position) {
    :on(position)
  } else {
    :before(closest_gap(came_from, @place.following()))
  }

  rows = fill_slots(slots(kept, added, @place, @order, @entries), kept, came_from)
  @waiting = still_to_play(rows, @place, @order, @entries.size)
}

// Mixes the positions that are still waiting with the new ones that join this lap. In a shuffle
// they all join, at random. Otherwise they go by the list's order, unless playback is past them.
fn slots<Item: Owned + Copy>(
  kept: [Size],
  added: [Size],
  place: Place,
  order: Order,
  entries: [Entry<Item>],
) -> List<Size> {
  proved require has_no_repeats(kept + added, entries.size)

  claim has_no_repeats(result, entries.size)

  if order is :shuffled(seed) and added.first() is some(first) {
    var mixed = kept + added, rng = random.stream(seed, entries[first].id)
    rng.shuffle(edit mixed)
    return mixed
  }

  reached = place.first_ahead(kept)
  (kept + added.filter(position => position >= reached)).sorted()
}

// Leaves each new entry in its slot, and fills the other slots with the kept entries, in order.
fn fill_slots(slots: [Size], kept: [Size], came_from: [Size?]) -> List<Size> {
  proved require has_no_repeats(slots, came_from.size), has_no_repeats(kept, came_from.size)
  proved require every position in kept { came_from[position] is not none }

  claim has_no_repeats(result, came_from.size)

  var rows = List<Size>(), used = 0
  for at, slot in slots {
    invariant rows.size == at and 0 <= used <= kept.size and has_no_repeats(rows, came_from.size)
    invariant every row, position in rows {
      if came_from[position] is none { position == slots[row] } else { kept[..used].has(position) }
    }

    if came_from[slot] is none {
      rows.push(slot)
    } else {
      rows.push(kept[used])
      used += 1
    }
  }

  rows
}

// Turns each new position's old one into each old position's new one.
fn inverse(came_from: [Size?], old_size: Size) -> List<Size?> {
  claim result.size == old_size
  claim every was, now in result {
    if now is some(position) { position < came_from.size and came_from[position] == was }
  }

  var moved_to: List<Size?> = List.filled(old_size, none)
  for position, origin in came_from {
    if origin is some(was) { moved_to[was] = position }
  }

  moved_to
}

// Finds an old gap in the edited list, as the first one that leaves the most entries on the side
// where they were. Following a neighbor instead would go wrong whenever that neighbor was moved.
fn closest_gap(came_from: [Size?], old_gap: Size) -> Size {
  claim result <= came_from.size

  var best: Size = 0, best_score = 0, score = 0
  for position, origin in came_from {
    was = origin else continue
    score += if was < old_gap { 1 } else { -1 }
    if score > best_score {
      best = position + 1
      best_score = score
    }
  }

  best
}
