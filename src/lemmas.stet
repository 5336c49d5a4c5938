// Facts that the proofs of source.stet and its parts use.

part of source

// Beginning the next lap changes no upcoming row.
proof fn rows_stand<Item: Owned + Copy>(before: Source<Item>, after: Source<Item>, row: Int) {
  require 0 <= row <= Int.max_value(), before.entries.size > 0, before.waiting.is_empty()
  require identical(after.entries, before.entries), after.order == before.order.next()
  require identical(after.waiting.items(), before.later_lap(0))

  claim after.position_at(row) == before.position_at(row)

  size = before.entries.size
  if row >= size {
    lap_order.later_laps_stand(before.order, row / size - 1, before.place.position(), before.ids())
  }
}

// Every entry that follows a listed lap's place is waiting.
proof fn listed_lap_has_rest<Item: Owned + Copy>(source: Source<Item>) {
  spec first = source.place.following()

  claim if source.order is :listed {
    every position in first..source.entries.size { source.waiting.items().has(position) }
  }

  prove if source.order is :listed {
    every position in first..source.entries.size {
      source.waiting.items()[position - first] == position
    }
  }
}

// No two old positions move to the same new one.
proof fn moving_adds_no_repeats(rows: [Size], moved_to: [Size?], came_from: [Size?]) {
  require has_no_repeats(rows, moved_to.size)
  require every was, now in moved_to {
    if now is some(position) { position < came_from.size and came_from[position] == was }
  }

  spec kept = rows.filter_map(position => moved_to[position])

  claim has_no_repeats(kept, came_from.size)
  claim every position in kept { came_from[position] is some(was) and rows.has(was) }

  if rows.size > 0 {
    moving_adds_no_repeats(rows[..rows.size - 1], moved_to, came_from)
  }
}

// Whether `came_from` and `moved_to` link just those positions of two lists that have the same id.
spec fn is_matching(came_from: [Size?], moved_to: [Size?], before: [Id], after: [Id]) -> Bool {
  came_from.size == after.size
    and moved_to.size == before.size
    and (every position, origin in came_from {
      match origin {
        some(was) => was < before.size and before[was] == after[position]
        none => not before.has(after[position])
      }
    })
    and every was, now in moved_to {
      match now {
        some(position) => position < after.size and came_from[position] == was
        none => not after.has(before[was])
      }
    }
}

// What `absorb` does to positions is what it claims about ids.
proof fn edit_keeps_lap<Item: Owned + Copy>(
  before: Source<Item>,
  after: Source<Item>,
  came_from: [Size?],
  moved_to: [Size?],
  rows: [Size],
) {
  require is_matching(came_from, moved_to, before.id_list(), after.id_list())
  require after.order == before.order, has_no_repeats(rows, after.entries.size)
  require after.place.position() == if before.place is :on(was) { moved_to[was] } else { none }
  require rows.filter(position => came_from[position] is not none)
    == before.waiting.items().filter_map(position => moved_to[position])
  require if after.order is :shuffled(_) {
    every position, origin in came_from { origin is not none or rows.has(position) }
  }

  require if after.order is not :listed {
    after.waiting.items() == rows.filter(position => after.place != :on(position))
  }

  claim after.has_absorbed_edit(before)

  moving_keeps_ids(before.waiting.items(), came_from, moved_to, before.id_list(), after.id_list())
  old_entries_by_id(rows, came_from, moved_to, before.id_list(), after.id_list())
  if after.order is not :listed { filter_all(rows, position => after.place != :on(position)) }
}

// Moving rows to their new positions keeps the ids that are still in the list, in order.
proof fn moving_keeps_ids(
  rows: [Size],
  came_from: [Size?],
  moved_to: [Size?],
  before: [Id],
  after: [Id],
) {
  require is_matching(came_from, moved_to, before, after)
  require every position in rows { position < before.size }

  claim rows.filter_map(position => moved_to[position]).map(position => after[position])
    == rows.map(position => before[position]).filter(id => after.has(id))

  if rows.size > 0 {
    moving_keeps_ids(rows[..rows.size - 1], came_from, moved_to, before, after)
  }
}

// The rows that came from the old list are those whose ids it had.
proof fn old_entries_by_id(
  rows: [Size],
  came_from: [Size?],
  moved_to: [Size?],
  before: [Id],
  after: [Id],
) {
  require is_matching(came_from, moved_to, before, after)
  require every position in rows { position < after.size }

  claim rows.filter(position => came_from[position] is not none).map(position => after[position])
    == rows.map(position => after[position]).filter(id => before.has(id))

  if rows.size > 0 {
    old_entries_by_id(rows[..rows.size - 1], came_from, moved_to, before, after)
  }
}

// A filter of positions can be stated as a filter of their ids.
proof fn filter_by_id(
  rows: [Size],
  ids: [Id],
  by_position: fn(Size) -> Bool,
  by_id: fn(Id) -> Bool,
) {
  require every position in rows { position < ids.size }
  require every position in rows { by_position(position) == by_id(ids[position]) }

  claim ids_at(rows.filter(by_position), ids) == ids_at(rows, ids).filter(by_id)

  if rows.size > 0 { filter_by_id(rows[..rows.size - 1], ids, by_position, by_id) }
}

// Looking ids up finds those that are still in the list, in order.
proof fn locating_keeps_ids(wanted: [Id], position_of: Map<Id, Size>, ids: [Id]) {
  require wanted.all_distinct(id => id)
  require every id, position in position_of { position < ids.size and ids[position] == id }
  require every id in ids { position_of.has(id) }

  spec found = wanted.filter_map(id => position_of.get(id))

  claim has_no_repeats(found, ids.size)
  claim every position in found { wanted.has(ids[position]) }
  claim ids_at(found, ids) == wanted.filter(id => ids.has(id))

  if wanted.size > 0 {
    locating_keeps_ids(wanted[..wanted.size - 1], position_of, ids)
  }
}

// Two edits are one edit, if the second doesn't bring back an id that the first removed.
pub proof fn edits_add_up<Item: Owned + Copy>(
  first: Source<Item>,
  second: Source<Item>,
  third: Source<Item>,
) {
  require second.has_absorbed_edit(first), third.has_absorbed_edit(second)
  require every id in first.id_list() { second.id_list().has(id) or not third.id_list().has(id) }

  claim third.has_absorbed_edit(first)

  if first.order is not :listed {
    laps_add_up(
      first.waiting_ids(),
      second.waiting_ids(),
      third.waiting_ids(),
      first.id_list(),
      second.id_list(),
      third.id_list(),
    )
  }
}

// The same, for the ids that are waiting in each of the three.
proof fn laps_add_up(lap_1: [Id], lap_2: [Id], lap_3: [Id], ids_1: [Id], ids_2: [Id], ids_3: [Id]) {
  require within(lap_2, ids_1) == within(lap_1, ids_2), within(lap_3, ids_2) == within(lap_2, ids_3)
  require every id in ids_1 { ids_2.has(id) or not ids_3.has(id) }
  require every id in lap_1 { ids_1.has(id) }
  require every id in lap_3 { ids_3.has(id) }

  claim within(lap_3, ids_1) == within(lap_1, ids_3)
  claim every id in lap_2 { lap_3.has(id) or not ids_3.has(id) }

  within_both(lap_3, ids_2, ids_1)
  within_both(lap_2, ids_3, ids_1)
  within_both(lap_1, ids_2, ids_3)
}

// Two filters by id can go in either order, and one that the other implies can be left out.
proof fn within_both(lap: [Id], outer: [Id], inner: [Id]) {
  claim within(within(lap, outer), inner) == within(within(lap, inner), outer)
  claim if every id in lap { outer.has(id) or not inner.has(id) } {
    within(within(lap, outer), inner) == within(lap, inner)
  }

  if lap.size > 0 { within_both(lap[..lap.size - 1], outer, inner) }
}

// Undoing a play after an edit leaves just the edit.
pub proof fn rewinding_leaves_edit<Item: Owned + Copy>(
  start: Source<Item>,
  row: Int,
  played: Source<Item>,
  edited: Source<Item>,
  rewound: Source<Item>,
) {
  require played.has_played_row(start, row), start.entries.size > 0
  require edited.has_absorbed_edit(played), edited.has_steps_of(played)
  require every id in edited.id_list() {
    start.id_list().has(id) or every older in start.id_list() { older < id }
  }

  require rewound.has_rewound(edited)

  claim rewound.has_absorbed_edit(start) and rewound.has_steps_of(start)

  old_ids = start.id_list()
  ids = edited.id_list()
  lap = start.waiting_ids()
  prove played.id_list() == old_ids and rewound.id_list() == ids
  prove rewound.has_steps_of(start)
  prove rewound.order == start.order and rewound.is_on_or_has_lost(start.playing_id())
  if start.order is :listed { return }
  prove every id in lap { old_ids.has(id) and start.playing_id() != id }
  if row < start.waiting.size {
    prove lap.all_distinct(id => id)
    prove lap == lap[..row + 1] + played.waiting_ids()
    returning_in_lap(
      lap[..row + 1],
      played.waiting_ids(),
      edited.waiting_ids(),
      old_ids,
      ids,
      rewound.playing_id(),
    )
  } else {
    reopening_leaves_edit(start, edited, rewound)
  }
}

// Whether the latest step ended the lap of `start`, and there's been no restart since.
pub spec fn Source.can_reopen(self, start: Source<Item>) -> Bool {
  step = @steps.last() else return false
  @steps_since_restart > 0
    and start.entries.size > 0
    and step.leads_back_to(start, start.waiting.size, ends_lap: true)
    and every id in @id_list() {
      start.id_list().has(id) or every older in start.id_list() { older < id }
    }
}

// Going back into a lap that had ended leaves just the edits, whatever became of the lap after it.
pub proof fn reopening_leaves_edit<Item: Owned + Copy>(
  start: Source<Item>,
  edited: Source<Item>,
  rewound: Source<Item>,
) {
  require edited.can_reopen(start), rewound.has_rewound(edited)

  claim rewound.has_absorbed_edit(start)

  old_ids = start.id_list()
  ids = edited.id_list()
  lap = start.waiting_ids()
  prove rewound.order == start.order and rewound.is_on_or_has_lost(start.playing_id())
  if start.order is :listed { return }
  returned = within(lap, ids)
  added = rewound.waiting_ids()[returned.size..]
  filter_all(returned, id => old_ids.has(id))
  filter_none(added, id => old_ids.has(id))
}

// Rows that were taken from a lap are still out of it after an edit, so putting them back in front
// displaces nothing.
proof fn returning_in_lap(
  taken: [Id],
  rest: [Id],
  edited: [Id],
  old_ids: [Id],
  ids: [Id],
  playing: Id?,
) {
  require (taken + rest).all_distinct(id => id)
  require every id in taken + rest { old_ids.has(id) and playing != id }
  require if playing is some(id) { old_ids.has(id) }
  require within(edited, old_ids) == within(rest, ids)

  spec returned = within(taken, ids)

  claim (returned + edited.filter(id => not returned.has(id))).filter(id => playing != id)
    == returned + edited
  claim within(returned + edited, old_ids) == within(taken + rest, ids)

  filter_all(edited, id => not returned.has(id))
  filter_all(returned + edited, id => playing != id)
  filter_all(returned, id => old_ids.has(id))
}

// Whether two sources have all the same rows ahead.
pub spec fn Source.plays_like(self, other: Source<Item>) -> Bool {
  identical(@entries, other.entries)
    and @order == other.order
    and @waiting.items() == other.waiting.items()
    and @place.position() == other.place.position()
}

// With no edit in between, undoing a play leaves the lap as it was.
pub proof fn rewinding_undoes_play<Item: Owned + Copy>(
  start: Source<Item>,
  row: Int,
  played: Source<Item>,
  rewound: Source<Item>,
) {
  require played.has_played_row(start, row), start.entries.size > 0
  require rewound.has_rewound(played), rewound.has_lost_no_turn(played)

  claim rewound.plays_like(start)

  rewinding_leaves_edit(start, row, played, played, rewound)
  rows_come_back(
    start,
    min(row + 1, start.waiting.size),
    row >= start.waiting.size,
    played,
    rewound,
  )
}

// The same, for a choice.
pub proof fn reopening_undoes_choice<Item: Owned + Copy>(
  start: Source<Item>,
  chosen: Source<Item>,
  rewound: Source<Item>,
) {
  require chosen.can_reopen(start), identical(chosen.entries, start.entries)
  require rewound.has_rewound(chosen), rewound.has_lost_no_turn(chosen)

  claim rewound.plays_like(start)

  reopening_leaves_edit(start, chosen, rewound)
  rows_come_back(start, start.waiting.size, true, chosen, rewound)
}

// If undoing a step leaves just an edit, and no entry has changed, then no row has.
proof fn rows_come_back<Item: Owned + Copy>(
  start: Source<Item>,
  taken: Int,
  ends_lap: Bool,
  played: Source<Item>,
  rewound: Source<Item>,
) {
  require played.steps.last() is some(step) and step.leads_back_to(start, taken, ends_lap)
  require played.steps_since_restart > 0, identical(played.entries, start.entries)
  require if ends_lap {
    taken == start.waiting.size and start.entries.size > 0
  } else {
    taken > 0 and every id in played.waiting_ids() { start.waiting_ids().has(id) }
  }

  require rewound.has_rewound(played), rewound.has_lost_no_turn(played)
  require rewound.has_absorbed_edit(start)

  claim rewound.plays_like(start)

  ids = start.id_list()
  prove rewound.id_list() == ids
  prove rewound.place.position() == start.place.position()
  if start.order is :listed {
    if start.place is :before(gap) {
      // The step took the entry after the gap, and none before it, so the gap can't have moved.
      prove if gap < ids.size { start.waiting_ids()[..taken][0] == ids[gap] }
      prove every position in 0..gap { not start.waiting_ids().has(ids[position]) }
      prove rewound.place.following() >= gap
    }
  } else {
    filter_all(start.waiting_ids(), id => ids.has(id))
    filter_all(rewound.waiting_ids(), id => ids.has(id))
    prove every at, position in start.waiting.items() {
      ids[rewound.waiting.items()[at]] == ids[position]
    }
  }
}
