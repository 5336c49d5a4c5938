// Absorbing an edit of the list, with as little change to the lap as it can.

part of source

// Replaces the list with an edited one. An entry is the same in both if its id is.
pub fn Source.absorb(edit self, take entries: List<Entry<Item>>) {
  proved require entries.all_distinct(each => each.id)

  claim identical(@entries, old entries) and @has_absorbed_edit(old self)
  claim if every id in @id_list() { not (old self).id_list().has(id) } { @place.following() == 0 }
  claim (@place is :start) == (old @place is :start)

  old_position_of = positions_by_id(@entries)
  came_from = entries.map(each => old_position_of.get(each.id))
  moved_to = inverse(came_from, @entries.size)
  kept = @waiting.filter_map(position => moved_to[position])
  added = positions(0, entries.size).filter(position => came_from[position] is none)

  proof moving_adds_no_repeats(@waiting.items(), moved_to, came_from)
  prove every position, origin in came_from { added.has(position) == (origin is none) }
  prove is_matching(came_from, moved_to, @id_list(), entries.map(each => each.id))

  place: Place = if @place is :on(was) and moved_to[was] is some(position) {
    :on(position)
  } else if @place is :start {
    :start
  } else {
    :before(closest_gap(came_from, @place.following()))
  }

  mixed = slots(kept, added, place, @order, entries)
  rows = fill_slots(mixed, kept, came_from)
  @waiting = still_to_play(rows, place, @order, entries.size)
  @missed.retain(id => moved_to[old_position_of[id]] is not none)
  @place = place
  @entries = entries

  proof edit_keeps_lap(old self, self, came_from, moved_to, rows)
}

// Whether this is `before` after an edit that disturbed its lap no more than it had to.
pub spec fn Source.has_absorbed_edit(self, before: Source<Item>) -> Bool {
  old_ids = before.id_list()
  ids = @id_list()

  // Of the entries that are in both lists, the same ones are waiting, and in the same order.
  keeps_lap = within(@waiting_ids(), old_ids) == within(before.waiting_ids(), ids)
  takes_in_new = every id in ids { old_ids.has(id) or @waiting_ids().has(id) }

  @order == before.order and @is_on_or_has_lost(before.playing_id()) and match @order {
    :listed => true
    :rearranged(_) => keeps_lap
    :shuffled(_) => keeps_lap and takes_in_new
  }
}

// Mixes the positions that are still waiting with the new ones that join this lap. In a shuffle
// they all join, at random. Otherwise they go beside their neighbors, unless playback is past them.
fn slots<Item: Owned + Copy>(
  kept: [Size],
  added: [Size],
  place: Place,
  order: Order,
  entries: [Entry<Item>],
) -> List<Size> {
  proved require has_no_repeats(kept + added, entries.size)

  claim has_no_repeats(result, entries.size)
  claim if order is :shuffled(_) {
    every position in added { result.has(position) }
  }

  claim result.count(position => not added.has(position)) == kept.size

  prove every position in kept { not added.has(position) }
  prove kept.count(position => not added.has(position)) == kept.size
  if order is :shuffled(seed) and added.first() is some(first) {
    var mixed = kept + added, rng = random.stream(seed, entries[first].id)
    rng.shuffle(edit mixed)
    return mixed
  }

  reached = place.first_ahead(kept)
  joining = added.filter(position => position >= reached)
  var mixed = (kept + joining).sorted()
  if order is :rearranged(dragged) and not joining.is_empty() {
    // The sort is stable, so a kept entry and the new ones that share its row stay in list order.
    rows = nearest_rows(kept, dragged, entries)
    mixed.sort_by_int(position => rows[position])
  }

  mixed
}

// Returns a row of `kept` for each position. One that isn't kept gets the row of the nearest kept
// entry before it that wasn't dragged, or else of the nearest after it, or else a row past the end.
fn nearest_rows<Item: Owned + Copy>(
  kept: [Size],
  dragged: Set<Id>,
  entries: [Entry<Item>],
) -> List<Size> {
  own_rows = inverse(kept.map(position => some(position)), entries.size)
  first = kept.filter(position => not dragged.has(entries[position].id)).min()
  var neighbor = if first is some(position) { own_rows[position] } else { none }
  var rows = List<Size>()
  for position, own_row in own_rows {
    if own_row is not none and not dragged.has(entries[position].id) { neighbor = own_row }
    rows.push(own_row else neighbor else kept.size)
  }

  rows
}

// Leaves each new entry in its slot, and fills the other slots with the kept entries, in order.
fn fill_slots(slots: [Size], kept: [Size], came_from: [Size?]) -> List<Size> {
  proved require has_no_repeats(slots, came_from.size), has_no_repeats(kept, came_from.size)
  proved require every position in kept { came_from[position] is not none }

  proved require slots.count(slot => came_from[slot] is not none) == kept.size

  claim has_no_repeats(result, came_from.size)
  claim result.filter(position => came_from[position] is not none) == kept
  claim every slot in slots {
    if came_from[slot] is none { result.has(slot) }
  }

  var rows = List<Size>(), used = 0
  for at, slot in slots {
    invariant rows.size == at and 0 <= used <= kept.size and has_no_repeats(rows, came_from.size)
    invariant used == slots[..at].count(each => came_from[each] is not none)
    invariant rows.filter(position => came_from[position] is not none) == kept[..used]

    invariant every row, position in rows {
      if came_from[position] is none { position == slots[row] } else { kept[..used].has(position) }
    }

    if came_from[slot] is none {
      rows.push(slot)
    } else {
      rows.push(kept[used])
      used += 1
    }
  }

  rows
}

// Turns each new position's old one into each old position's new one.
fn inverse(came_from: [Size?], old_size: Size) -> List<Size?> {
  claim result.size == old_size
  claim every origin in came_from {
    if origin is some(was) { was < old_size and result[was] is not none }
  }

  claim every was, now in result {
    if now is some(position) { position < came_from.size and came_from[position] == was }
  }

  var moved_to: List<Size?> = List.filled(old_size, none)
  for position, origin in came_from {
    if origin is some(was) { moved_to[was] = position }
  }

  moved_to
}

// Finds an old gap in the edited list, as the first one that leaves the most entries on the side
// where they were. Following a neighbor instead would go wrong whenever that neighbor was moved.
fn closest_gap(came_from: [Size?], old_gap: Size) -> Size {
  claim result <= came_from.size and (result == 0 or came_from[result - 1] is not none)
  claim every gap in 0..result {
    balance(came_from[..gap], old_gap) < balance(came_from[..result], old_gap)
  }

  claim every gap in result..=came_from.size {
    balance(came_from[..gap], old_gap) <= balance(came_from[..result], old_gap)
  }

  var best: Size = 0, best_score = 0, score = 0
  for position, origin in came_from {
    invariant best <= position and score == balance(came_from[..position], old_gap)
    invariant best_score == balance(came_from[..best], old_gap)
    invariant every gap in best..=position { balance(came_from[..gap], old_gap) <= best_score }

    was = origin else continue
    score += if was < old_gap { 1 } else { -1 }
    if score > best_score {
      best = position + 1
      best_score = score
    }
  }

  best
}

// Returns how many more of these entries were before the old gap than were after it.
spec fn balance(came_from: [Size?], old_gap: Int) -> Int {
  came_from.count(origin => origin is some(was) and was < old_gap)
    - came_from.count(origin => origin is some(was) and was >= old_gap)
}
