// Facts that the proofs of source.stet and its parts use.

part of source

// Beginning the next lap changes no upcoming row.
proof fn rows_stand<Item: Owned + Copy>(before: Source<Item>, after: Source<Item>, row: Int) {
  require 0 <= row <= Int.max_value(), before.entries.size > 0, before.waiting.is_empty()
  require identical(after.entries, before.entries), after.order == before.order.next()
  require identical(after.waiting.items(), before.later_lap(0))

  claim after.position_at(row) == before.position_at(row)

  size = before.entries.size
  if row >= size {
    lap_order.later_laps_stand(before.order, row / size - 1, before.place.position(), before.ids())
  }
}

// No two old positions move to the same new one.
proof fn moving_adds_no_repeats(rows: [Size], moved_to: [Size?], came_from: [Size?]) {
  require has_no_repeats(rows, moved_to.size)
  require every was, now in moved_to {
    if now is some(position) { position < came_from.size and came_from[position] == was }
  }

  spec kept = rows.filter_map(position => moved_to[position])

  claim has_no_repeats(kept, came_from.size)
  claim every position in kept { came_from[position] is some(was) and rows.has(was) }

  if rows.size > 0 {
    moving_adds_no_repeats(rows[..rows.size - 1], moved_to, came_from)
  }
}
