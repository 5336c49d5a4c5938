// Rules about several calls. This file is only here for its proofs, and can't be imported.
import ./playqueue { Entry, PlayQueue }
import ./src/envelope

// The upcoming list is exactly what repeated presses of Next play.
pub fn plays_as_listed(edit queue: PlayQueue<Text>, presses: Size) -> Bool {
  claim result

  listed = queue.upcoming(presses)
  var heard = List<Entry<Text>>()
  for press in 0..presses {
    invariant heard.size == press
    invariant every row in 0..presses - press {
      identical(queue.entry_at(row), (old queue).entry_at(row + press))
    }

    if not queue.next() { break }
    if queue.current() is some(entry) { heard.push(entry) }
  }

  prove every row in 0..heard.size { identical(heard.get(row), listed.get(row)) }
  prove listed.get(heard.size) is none
  heard == listed
}

// Previous undoes Next, or a skip to any row of the source, in this lap and all the later ones.
pub fn previous_undoes_play(edit queue: PlayQueue<Text>, row: Int) fails playqueue.Refusal {
  require queue.current() is not none

  claim if row == 0 or (old queue).entry_at(row)?.origin == :source {
    every any_row: Size {
      identical(queue.entry_at(any_row), (old queue).entry_at(any_row))
    }
  }

  claim identical(queue.history(), (old queue).history())
    and identical(queue.current(), (old queue).current())

  if row != 0 { queue.skip_to(row) } else if not queue.next() { return }
  spec played = queue
  queue.previous()
  proof playqueue.going_back_leaves_rows(old queue, row, played, queue)
}

// Previous undoes a choice, in this lap and all the later ones.
pub fn previous_undoes_choice(edit queue: PlayQueue<Text>, position: Int) fails playqueue.Refusal {
  require queue.current() is not none

  claim every row: Size { identical(queue.entry_at(row), (old queue).entry_at(row)) }
  claim queue.remaining() == (old queue).remaining()
  claim identical(queue.history(), (old queue).history())
    and identical(queue.current(), (old queue).current())

  queue.play_source(position)
  spec chosen = queue
  queue.previous()
  proof playqueue.undoing_choice_leaves_rows(old queue, position, chosen, queue)
}

// The song that's brought up is the next one that Next plays.
pub fn brought_up_plays_next(edit queue: PlayQueue<Text>, position: Int) fails playqueue.Refusal {
  claim if succeeds {
    queue.current() is some(heard) and heard.item == (old queue).source_entries()[position].item
  }

  queue.bring_up(position)
  queue.next()
}

pub type Action =
  | insert(position: Int, items: List<Text>)
  | remove(position: Int)
  | move(from: Int, to: Int)
  | update(items: List<Text>)
  // Plays an upcoming row, in any lap, and later presses Previous to undo that.
  | detour(row: Int, meanwhile: List<Action>)

// However plays, edits and presses of Previous are mixed, going back amounts to an edit. So a
// shuffled or dragged lap loses no entry that it had, gives none a second turn, and keeps their
// order.
pub fn detours_leave_only_edits(edit queue: PlayQueue<Text>, actions: [Action]) {
  require queue.current() is not none

  claim queue.is_edit_of(old queue)

  for action in actions {
    // Each action amounts to an edit, and edits add up.
    invariant queue.is_edit_of(old queue)

    spec before = queue
    act(edit queue, action) catch _ { continue }
    proof playqueue.edits_add_up(old queue, before, queue)
  }
}

// The same goes for the lap that a choice ended, whatever is played or edited before going back.
pub fn choice_leaves_only_edits(edit queue: PlayQueue<Text>, position: Int, meanwhile: [Action])
    fails playqueue.Refusal {
  require queue.current() is not none

  claim if succeeds { queue.has_lap_of(old queue) }

  queue.play_source(position)
  spec chosen = queue
  detours_leave_only_edits(edit queue, meanwhile)
  spec edited = queue
  queue.previous()
  proof playqueue.undoing_choice_leaves_edit(old queue, position, chosen, edited, queue)
}

fn act(edit queue: PlayQueue<Text>, action: Action) fails playqueue.Refusal {
  require queue.current() is not none

  claim if succeeds { queue.is_edit_of(old queue) } else { identical(queue, old queue) }

  match action {
    :insert(position, items) => queue.insert_source(position, items)
    :remove(position) => queue.remove_source(position)
    :move(from, to) => queue.move_source(from, to)
    :update(items) => queue.update_source(items)
    :detour(row, meanwhile) => {
      queue.skip_to(row)
      spec played = queue
      detours_leave_only_edits(edit queue, meanwhile)
      spec edited = queue
      queue.previous()
      proof playqueue.going_back_leaves_edit(old queue, row, played, edited, queue)
    }
  }
}

// A save that's cut short, added to or changed in one byte is refused as damaged.
pub fn damage_is_refused(
  queue: PlayQueue<Text>,
  max_history: Size?,
  found: [u8],
) -> ProofOnly<Bool> {
  claim result

  save = queue.save(max_history)
  spec is_damaged = envelope.is_damaged_copy(found, save)
  prove if is_damaged { not envelope.is_sealed(found) } by {
    envelope.damage_breaks_seal(save, found)
  }

  _ = PlayQueue<Text>.restore(found) catch reason {
    return proof_only(reason is :damaged or not is_damaged)
  }

  proof_only(not is_damaged)
}

// A restored queue has the same source, modes, upcoming list and next id as the one that was saved,
// and the newest of its history. That a save is never refused is only tested.
pub fn restores_as_it_was(queue: PlayQueue<Text>, max_history: Size?) -> PlayQueue<Text>
    fails playqueue.BadSave {
  spec history = queue.history()
  spec kept = min(max_history else history.size, history.size)

  claim if succeeds {
    identical(result.source_entries(), queue.source_entries())
      and result.repeat == queue.repeat
      and result.is_shuffled() == queue.is_shuffled()
      and result.next_id() == queue.next_id()
      and identical(result.history(), history[history.size - kept..])
      and identical(result.current(), queue.current())
      and result.remaining() == queue.remaining()
      and every row: Size { identical(result.entry_at(row), queue.entry_at(row)) }
  }

  PlayQueue<Text>.restore(queue.save(max_history))
}
