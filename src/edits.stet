// Absorbing an edit of the list, with as little change to the lap as it can.

part of source

// Replaces the list with an edited one. An entry is the same in both if its id is.
pub fn Source.absorb(edit self, take entries: List<Entry<Item>>) {
  came_from = find_each(entries, @entries)
  moved_to = find_each(@entries, entries)
  kept = @waiting.filter_map(position => moved_to[position])
  added = positions(0, entries.size).filter(position => came_from[position] is none)

  @entries = entries
  @place = if @place is :on(was) and moved_to[was] is some(position) {
    :on(position)
  } else {
    :before(closest_gap(came_from, @place.following()))
  }

  // The slots say where the new entries go. The others fill the rest in the order that they had.
  var rows = @slots(kept, added), used = 0
  for edit position in rows {
    if came_from[position] is none { continue }
    position = kept[used]
    used += 1
  }

  @set_waiting(rows)
}

// Mixes the positions that are still waiting with the new ones that join this lap. In a shuffle
// they all join, at random. Otherwise they go by the list's order, unless playback is past them.
fn Source.slots(self, kept: [Size], added: [Size]) -> List<Size> {
  if @order is :shuffled(seed) and added.first() is some(first) {
    var slots = kept + added, rng = random.stream(seed, @entries[first].id)
    rng.shuffle(edit slots)
    return slots
  }

  reached = min(@place.following(), kept.min() else @entries.size)
  (kept + added.filter(position => position >= reached)).sorted()
}

// Returns the position in `among` of each of these entries.
fn find_each<Item: Owned + Copy>(entries: [Entry<Item>], among: [Entry<Item>]) -> List<Size?> {
  position_of = positions_by_id(among)
  entries.map(each => position_of.get(each.id))
}

// Finds an old gap in the edited list, as the first one that leaves the most entries on the side
// where they were. Following a neighbor instead would go wrong whenever that neighbor was moved.
fn closest_gap(came_from: [Size?], old_gap: Size) -> Size {
  var best: Size = 0, best_score = 0, score = 0
  for position, origin in came_from {
    was = origin else continue
    score += if was < old_gap { 1 } else { -1 }
    if score > best_score {
      best = position + 1
      best_score = score
    }
  }

  best
}
