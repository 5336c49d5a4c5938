// The rules that a saved source has to keep before it's restored, since its bytes may be crafted.
// `SavedSource.restore` checks each step by itself, and counts the choices, as it builds them.

part of source

// `ids` are those of the list's entries, and `plays` those that have played, oldest first.
fn SavedSource.passes_checks(self, ids: [Id], plays: [Id], next_id: Id) -> Bool {
  // The other checks index the list and the steps by these.
  if not @fits_list_of(ids.size) or @steps_since_restart > @steps.size { return false }

  in_list = Set.of(ids)
  @has_one_row_each()
    and @has_no_rows_if_listed()
    and @choices_keep_lap_until_restart()
    and @reopening_keeps_shuffle()
    and @names_only_ids_below(next_id)
    and @leads_back_through(plays, ids, in_list)
    and if @order.is_shuffled() {
      @gives_one_turn_each(ids, in_list)
        and @misses_none_twice()
        and @misses_only_entries_of(in_list)
        and @misses_none_waiting(ids)
        and @misses_none_played(ids)
    } else {
      @misses_nothing()
    }
}

fn SavedSource.fits_list_of(self, size: Size) -> Bool {
  is_in_list = match @place {
    :start => true
    :on(position) => position < size
    :before(position) => position <= size
  }

  is_in_list and @waiting.all(position => position < size)
}

// Whether no entry is waiting twice, or while playback is on it.
fn SavedSource.has_one_row_each(self) -> Bool {
  Set.of(@waiting).size == @waiting.size
    and not (@place is :on(position) and @waiting.has(position))
}

fn SavedSource.has_no_rows_if_listed(self) -> Bool { @order is not :listed or @waiting.is_empty() }

fn SavedSource.choices_keep_lap_until_restart(self) -> Bool {
  restart = @steps_before_restart()
  @steps[..restart].all(step => not step.is_choice or step.taken.is_empty())
    and @steps[restart..].all(step => not step.is_choice or step.ended is not none)
}

// Whether the laps that Previous can reopen are shuffled if this one is, and only then.
fn SavedSource.reopening_keeps_shuffle(self) -> Bool {
  @steps[@steps_before_restart()..].all(step => {
    lap = step.ended else return true
    lap.order.is_shuffled() == @order.is_shuffled()
  })
}

// An entry that's added later mustn't be taken for one that was played, dragged or in an old lap.
fn SavedSource.names_only_ids_below(self, next_id: Id) -> Bool {
  @order.has_drags_only_below(next_id) and @steps.all(step => {
    if step.on is some(id) and id >= next_id { return false }
    if step.following is some(id) and id >= next_id { return false }
    if step.taken.any(id => id >= next_id) { return false }
    lap = step.ended else return true
    lap.newest < next_id and lap.order.has_drags_only_below(next_id)
  })
}

// Whether playback is on the latest play, and each step returns its own play to the lap and leaves
// playback on the one before.
fn SavedSource.leads_back_through(self, plays: [Id], ids: [Id], in_list: Set<Id>) -> Bool {
  for at, step in @steps {
    play = plays.size - @steps.size + at
    if play > 0 and not is_on_play(step.on, plays[play - 1], in_list) { return false }
    is_within_lap = at >= @steps_before_restart() and step.ended is none
    if is_within_lap and step.taken.last() != plays[play] { return false }
  }

  latest = plays.last() else return true
  is_on_play(@place.position().map(position => ids[position]), latest, in_list)
}

// Whether playback is on the entry that played, or else neither is in the list.
fn is_on_play(on: Id?, played: Id, in_list: Set<Id>) -> Bool {
  on == played or not (in_list.has(played) or on is some(id) and in_list.has(id))
}

// Whether no entry can play twice in this lap, or in one that Previous can reopen. Only a shuffle
// needs that, since an unshuffled lap plays an entry again if it's moved ahead of playback.
fn SavedSource.gives_one_turn_each(self, ids: [Id], in_list: Set<Id>) -> Bool {
  var had_turn = Set<Id>()
  for step in @steps[@steps_before_restart()..] {
    if step.on is some(id) { had_turn.add(id) }
    if step.taken.any(id => had_turn.has(id)) { return false }

    // A step passed over all but the last entry that it took, so the others can be brought up.
    if step.taken.last() is some(id) { had_turn.add(id) }
    lap = step.ended else continue

    // Reopening a lap gives a turn to every entry that's newer than it.
    if had_turn.any(id => id > lap.newest and in_list.has(id)) { return false }
    had_turn = Set()
  }

  if @place is :on(position) { had_turn.add(ids[position]) }
  not @waiting.any(position => had_turn.has(ids[position]))
}

// The rules on missed entries begin here. Only a shuffled lap may have any.
fn SavedSource.misses_nothing(self) -> Bool {
  @missed.is_empty()
    and not @steps.any(step => step.ended is some(lap) and not lap.missed.is_empty())
}

fn SavedSource.misses_none_twice(self) -> Bool {
  not has_repeats(@missed)
    and not @steps.any(step => step.ended is some(lap) and has_repeats(lap.missed))
}

// This rule and the next are only for this lap. Previous sees to them for one that it reopens.
fn SavedSource.misses_only_entries_of(self, in_list: Set<Id>) -> Bool {
  @missed.all(id => in_list.has(id))
}

fn SavedSource.misses_none_waiting(self, ids: [Id]) -> Bool {
  not overlap(@missed, @waiting.map(position => ids[position]))
}

// Whether neither this lap, nor one that Previous can reopen, has missed an entry that it played.
fn SavedSource.misses_none_played(self, ids: [Id]) -> Bool {
  var played = List<Id>()
  for step in @steps[@steps_before_restart()..] {
    if step.on is some(id) { played.push(id) }
    if step.taken.last() is some(id) { played.push(id) }
    lap = step.ended else continue
    if overlap(lap.missed, played) { return false }
    played.clear()
  }

  if @place is :on(position) { played.push(ids[position]) }
  not overlap(@missed, played)
}

fn has_repeats(ids: [Id]) -> Bool { ids.size > 1 and Set.of(ids).size < ids.size }

// Whether two lists share an id. Either may be very long, and making a set is the costly part.
fn overlap(these: [Id], those: [Id]) -> Bool {
  (shorter, longer) = if these.size <= those.size { (these, those) } else { (those, these) }
  if shorter.size <= 8 { return shorter.any(id => longer.has(id)) }
  in_shorter = Set.of(shorter)
  longer.any(id => in_shorter.has(id))
}
