// Facts about several calls, for proved.stet.

part of playqueue

// Two edits are one edit.
pub proof fn edits_add_up<Item: Owned + Copy>(
  first: PlayQueue<Item>,
  second: PlayQueue<Item>,
  third: PlayQueue<Item>,
) {
  require second.is_edit_of(first), third.is_edit_of(second)

  claim third.is_edit_of(first)

  source.edits_add_up(first.source, second.source, third.source)
}

// Going back after an edit leaves just the edit.
pub proof fn going_back_leaves_edit<Item: Owned + Copy>(
  start: PlayQueue<Item>,
  row: Int,
  played: PlayQueue<Item>,
  edited: PlayQueue<Item>,
  back: PlayQueue<Item>,
) {
  require start.entry_at(row) is not none, played.has_played_row(start, row)
  require edited.is_edit_of(played), back.has_gone_back(edited)
  require played.maker.next_id >= start.maker.next_id, back.maker.next_id >= edited.maker.next_id

  claim back.is_edit_of(start)

  if row >= start.queued.size {
    source.rewinding_leaves_edit(
      start.source,
      row - start.queued.size,
      played.source,
      edited.source,
      back.source,
    )
  }
}

// Going straight back leaves the source's rows as they were.
pub proof fn going_back_leaves_rows<Item: Owned + Copy>(
  start: PlayQueue<Item>,
  row: Int,
  played: PlayQueue<Item>,
  back: PlayQueue<Item>,
) {
  require start.entry_at(row) is not none,
    played.has_played_row(start, row),
    back.has_gone_back(played)

  claim back.source.plays_like(start.source)

  if row >= start.queued.size {
    source.rewinding_undoes_play(start.source, row - start.queued.size, played.source, back.source)
  }
}

// Going back from a choice after an edit leaves the old lap, with just the edit.
pub proof fn undoing_choice_leaves_edit<Item: Owned + Copy>(
  start: PlayQueue<Item>,
  position: Int,
  chosen: PlayQueue<Item>,
  edited: PlayQueue<Item>,
  back: PlayQueue<Item>,
) {
  require chosen.has_chosen(start, position), edited.is_edit_of(chosen), back.has_gone_back(edited)
  require chosen.maker.next_id >= start.maker.next_id, back.maker.next_id >= edited.maker.next_id

  claim back.has_lap_of(start)

  source.reopening_leaves_edit(start.source, edited.source, back.source)
}

// Going straight back from a choice leaves the source's rows as they were.
pub proof fn undoing_choice_leaves_rows<Item: Owned + Copy>(
  start: PlayQueue<Item>,
  position: Int,
  chosen: PlayQueue<Item>,
  back: PlayQueue<Item>,
) {
  require chosen.has_chosen(start, position), back.has_gone_back(chosen)

  claim back.source.plays_like(start.source)

  source.reopening_undoes_choice(start.source, chosen.source, back.source)
}
