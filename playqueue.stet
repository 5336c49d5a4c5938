// Works out what a player of music, lessons or slides plays next, while a listener mixes
// hand-queued items with a source list that is itself being edited.
//
// A position is an index into the source, and a row is an index into the upcoming list. A lap is
// one pass through the source. Previous can reopen a lap that had ended, and a queue is
// restored from a save.

pub module

part src/laws, src/saving

import bytes { Anywhere, Bytes }
import ./src/entry { EntryMaker, Id }
import ./src/envelope
import ./src/lap_order
import ./src/matching
import ./src/saved_entries { SavedEntries }
import ./src/source { SavedSource, Source }

pub type Entry<Item: Owned + Copy> = entry.Entry<Item>
pub type Origin = entry.Origin
pub type BadSave = envelope.BadSave

// With `all`, a new lap begins whenever one ends. With `one`, an item that finishes plays again,
// but Next moves on as it does with `off`.
pub type Repeat = off | all | one

// Why a call failed. A call that fails changes nothing.
pub type Refusal =
  | no_such_row(Int)
  | no_such_position(Int)
  | in_later_lap(Int)
  | behind_source
  | latest_to_play(Int)

Refusal is Shown {
  fn text(self) -> Text {
    match self {
      :no_such_row(row) => "the upcoming list has no row {row}"
      :no_such_position(position) => "the source has no position {position}"
      :in_later_lap(row) => "row {row} can't be changed until its lap begins"
      :behind_source => "a hand-queued item can't go behind an entry of the source"
      :latest_to_play(position) => "position {position} is the latest entry of the source to play"
    }
  }
}

// Items are copied into the lists that a queue returns, so an id makes a better Item than a large
// record does.
pub type PlayQueue<Item: Owned + Copy> {
  // The history, and then the current entry.
  played: List<Entry<Item>> = [],
  queued: Deque<Entry<Item>> = Deque(),
  source: Source<Item>,
  maker: EntryMaker,
  pub readonly repeat: Repeat = :off,
}
  // A new entry's id is never one that the source already has.
  claim every each in @source.entries { each.origin is :source and each.id < @maker.next_id }
  claim every each in @queued.items() { each.origin is :queued }
  // Each play of a source entry that's remembered can be undone.
  claim @source.step_count() == @played.count(each => each.origin is :source)

  // Nothing else changes the history or the current entry: not shuffle, repeat, a drag or an edit.
  claim every pub method except [next, finish, previous, skip_to, play_source, trim_history] {
    identical(@history(), (old self).history()) and identical(@current(), (old self).current())
  }

  // Nothing else changes the hand-queued items or their order.
  claim every pub method except [
    next,
    finish,
    previous,
    skip_to,
    play_next,
    add_to_queue,
    drag,
    bring_up,
    remove,
  ] { identical(@queued, old @queued) }

  // Only an edit changes the source.
  claim every pub method except [
    insert_source,
    remove_source,
    move_source,
    update_source,
    switch_source,
  ] { identical(@source_entries(), (old self).source_entries()) }

  // Nothing else moves playback to another entry of the source.
  claim every pub method except [next, finish, previous, skip_to, play_source] {
    @source.is_on_or_has_lost(old @source.playing_id())
  }

  // An id is never used again.
  claim every pub method { @maker.next_id >= old @maker.next_id }

  // Nothing else changes a mode.
  claim every pub method except [set_repeat] { @repeat == old @repeat }
  claim every pub method except [shuffle, unshuffle] { @is_shuffled() == (old self).is_shuffled() }

  // Nothing else makes a lap stop following the source's order. Previous can reopen one that had.
  claim every pub method except [drag, bring_up, remove, previous] {
    old @source.order is :rearranged(_) or @source.order is not :rearranged(_)
  }

// Nothing is current until the first call of `next`.
pub fn PlayQueue.new(items: [Item]) -> PlayQueue<Item> {
  claim identical(items_of(result.source_entries()), items)
  claim identical(result.rows(), result.source_entries()) and result.played.is_empty()
  claim result.source.order is :listed

  var maker = EntryMaker.new()
  entries = maker.make_all(items)
  PlayQueue { source: Source.new(entries), maker }
}

// Returns what played before the current entry, oldest first.
pub fn PlayQueue.history(self) -> [Entry<Item>] { @played[..max(@played.size - 1, 0)] }

pub fn PlayQueue.current(self) -> Entry<Item>? { @played.last() }

// Returns what the next `count` calls of `next` would play. It's shorter if they'd reach the end.
pub fn PlayQueue.upcoming(self, count: Size) -> List<Entry<Item>> {
  claim result.size <= count
  claim every row in 0..count { identical(result.get(row), @entry_at(row)) }

  claim result.size >= min(count, @queued.size)
  claim every row in 0..min(count, @queued.size) { identical(result[row], @queued.items()[row]) }

  claim every row in 0..min(count, @remaining()) { identical(result.get(row), @rows().get(row)) }

  by_hand = List.filled_by(min(count, @queued.size), row => @queued[row])
  by_hand + @source.upcoming(count - by_hand.size, @repeat is :all)
}

// Returns how many upcoming rows there are before the next lap. Only these can be dragged or
// removed.
pub fn PlayQueue.remaining(self) -> Size {
  claim result == @rows().size

  @queued.size + @source.waiting.size
}

// Returns the source in its own order, whether or not shuffle is on.
pub fn PlayQueue.source_entries(self) -> [Entry<Item>] { @source.entries }

pub fn PlayQueue.is_shuffled(self) -> Bool { @source.order.is_shuffled() }

// Plays the first upcoming entry. If there isn't one, it returns false and changes nothing.
pub fn PlayQueue.next(edit self) -> ignorable Bool {
  claim result == ((old self).entry_at(0) is not none)
  claim every row: Size { identical(@entry_at(row), (old self).entry_at(row + 1)) }
  claim if result { @has_played_row(old self, 0) } else { identical(self, old self) }

  if not @has_row(0) { return false }
  @play_row(0)
  true
}

// Call this when the current item ends by itself. It returns true if the player should now start
// `current()`, and false if it should stop.
pub fn PlayQueue.finish(edit self) -> Bool {
  spec replays = old @repeat is :one and (old self).current() is not none

  claim result == (replays or (old self).entry_at(0) is not none)
  claim if result and not replays {
    @has_played_row(old self, 0)
  } else {
    identical(self, old self)
  }

  if @repeat is :one and not @played.is_empty() { return true }
  @next()
}

// Goes back to the last entry of the history, and returns the current one to the hand-queued items
// or to its lap. If the history is empty, it returns false and changes nothing.
pub fn PlayQueue.previous(edit self) -> ignorable Bool {
  claim result == ((old self).history().size > 0)
  claim if result { @has_gone_back(old self) } else { identical(self, old self) }
  claim identical(
    @queued.items(),
    if result and (old self).current() is some(was) and was.origin is :queued {
      [was] + old @queued.items()
    } else {
      old @queued.items()
    },
  )

  if @played.size < 2 { return false }
  left = @played.remove(@played.size - 1)
  match left.origin {
    :queued => @queued.push_front(left)
    :source => @source.rewind()
  }

  true
}

// Plays a row of the upcoming list. The source entries before it lose their turn, and don't enter
// the history. The hand-queued items before it stay queued.
pub fn PlayQueue.skip_to(edit self, row: Int) fails Refusal {
  claim fails == ((old self).entry_at(row) is none)
  claim if succeeds { @has_played_row(old self, row) } else { identical(self, old self) }

  if not @has_row(row) { fail :no_such_row(row) }
  @play_row(row)
}

// Plays an entry of the source, and begins a lap from it. For the latest ten choices, Previous
// brings back the lap that this ends.
pub fn PlayQueue.play_source(edit self, position: Int) fails Refusal {
  claim succeeds == (0 <= position < old @source.entries.size)
  claim if succeeds { @has_chosen(old self, position) } else { identical(self, old self) }

  @check_position(position)
  @played.push(@source.play_position(position))
}

// Queues an item ahead of everything that's upcoming.
pub fn PlayQueue.play_next(edit self, take item: Item) {
  claim @queued.size > 0 and identical(@queued.items()[0].item, old item)
  claim identical(@queued.items()[1..], old @queued.items())
  claim identical(@source, old @source)

  @queued.push_front(@maker.make(:queued, item))
}

// Queues an item behind the other hand-queued items, and ahead of the source.
pub fn PlayQueue.add_to_queue(edit self, take item: Item) {
  claim @queued.items().last() is some(added)
    and identical(added.item, old item)
    and identical(@queued.items(), old @queued.items() + [added])
  claim identical(@source, old @source)

  @queued.push_back(@maker.make(:queued, item))
}

// Moves a row of the upcoming list so that it becomes row `to`, and leaves the source as it is. A
// source entry that's dragged ahead of a hand-queued item leaves its lap, and is queued by hand.
pub fn PlayQueue.drag(edit self, from: Int, to: Int) fails Refusal {
  claim fails
    == (min(from, to) < 0 or max(from, to) >= old @remaining() or from < old @queued.size <= to)

  claim every was in old @queued.items() {
    any each in @queued.items() { identical(each, was) }
  }

  // The row lands where it was dropped, and the others keep their order.
  spec rows = old @rows()
  claim if succeeds {
    @rows().size == rows.size
      and identical(@rows().without(to), rows.without(from))
      and if to < old @queued.size <= from {
        @queued.size == old @queued.size + 1 and identical(@rows()[to].item, rows[from].item)
      } else {
        @queued.size == old @queued.size and identical(@rows()[to], rows[from])
      }
  }

  claim every position in @source.waiting.items() { (old @source.waiting.items()).has(position) }
  claim if from == to or from < old @queued.size { identical(@source, old @source) }
  claim if fails { identical(self, old self) }

  @check_editable(from)
  @check_editable(to)
  by_hand = @queued.size
  match (from < by_hand, to < by_hand) {
    (true, false) => fail :behind_source
    (false, false) => @source.move_row(from - by_hand, to - by_hand)
    (true, true) => {
      dragged = @queued.remove(from)
      @queued.insert(to, dragged)
    }
    (false, true) => @queued.insert(to, @maker.make(:queued, @source.remove_row(from - by_hand)))
  }
}

// Makes an entry of the source what Next plays, by dragging its row in this lap to the top. If it
// has no row, it gets one. But a shuffled lap plays an entry only once, so if it has played there,
// its item is queued by hand instead. If it's already next, even as the first of the next lap,
// nothing changes. This takes time in proportion to the source's size.
pub fn PlayQueue.bring_up(edit self, position: Int) fails Refusal {
  spec wanted = (old @source.entries).get(position)
  spec was_next = identical((old self).entry_at(0), wanted)

  claim succeeds == (wanted is some(each) and old @source.playing_id() != each.id)
  claim if fails or was_next {
    identical(self, old self)
  } else {
    @has_brought_up(old self, position)
  }

  // A shuffled lap gets back only an entry that it missed.
  claim if @is_shuffled() {
    every waiting in @source.waiting.items() { (old @source).is_waiting_or_missed(waiting) }
  }

  @check_position(position)
  if @source.is_on(position) { fail :latest_to_play(position) }
  if @is_next(position) { return }
  match @source.find_or_add_row(position) {
    some(row) => @drag(@queued.size + row, 0)
    none => @play_next(@source.entries[position].item)
  }
}

// Removes a row of the upcoming list. A source entry stays in the source, and only misses this lap.
pub fn PlayQueue.remove(edit self, row: Int) fails Refusal {
  spec queued = old @queued.items()

  claim identical(
    @queued.items(),
    if 0 <= row < queued.size { queued.without(row) } else { queued },
  )

  claim if row < queued.size { identical(@source, old @source) }
  claim succeeds == (0 <= row < old @remaining())
  claim if succeeds {
    identical(@rows(), (old @rows()).without(row))
  } else {
    identical(self, old self)
  }

  @check_editable(row)
  if row < @queued.size { @queued.remove(row) } else { @source.remove_row(row - @queued.size) }
}

pub fn PlayQueue.set_repeat(edit self, repeat: Repeat) {
  claim @repeat == repeat and identical(@source, old @source)

  @repeat = repeat
}

// Begins a shuffled lap, in which the latest source entry to play has had its turn. If shuffle is
// already on, it shuffles again. Pass a fresh random number, which decides the later laps too.
pub fn PlayQueue.shuffle(edit self, random_number: i128) {
  claim @is_shuffled() and @source.has_whole_lap_ahead()
  claim @source.order == lap_order.shuffle_from(random_number) and @source.has_restarted()

  @source.restart(lap_order.shuffle_from(random_number))
}

// Carries on in the source's order, after the latest source entry to play.
pub fn PlayQueue.unshuffle(edit self) {
  claim if (old self).is_shuffled() {
    @source.order is :listed and @source.has_restarted()
  } else {
    identical(self, old self)
  }

  if @is_shuffled() { @source.restart(:listed) }
}

// Adds items to the source, so that the first is at `position`. They join a shuffled lap at random
// rows. This and the other edits take time in proportion to the source's size.
pub fn PlayQueue.insert_source(edit self, position: Int, items: [Item]) fails Refusal {
  spec before = old @source.entries

  claim succeeds == (0 <= position <= before.size)
  claim if succeeds { @is_edit_of(old self) } else { identical(self, old self) }
  claim if succeeds {
    @source.entries.size == before.size + items.size
      and identical(@source.entries[..position], before[..position])
      and identical(items_of(@source.entries[position..position + items.size]), items)
      and identical(@source.entries[position + items.size..], before[position..])
  }

  entries = @source.entries
  if not 0 <= position <= entries.size { fail :no_such_position(position) }
  added = @maker.make_all(items)
  @source.absorb(entries[..position] + added + entries[position..])
}

// Removes an entry from the source. If it's current or in the history, it stays there.
pub fn PlayQueue.remove_source(edit self, position: Int) fails Refusal {
  spec before = old @source.entries

  claim succeeds == (0 <= position < before.size)
  claim if succeeds { @is_edit_of(old self) } else { identical(self, old self) }
  claim if succeeds { identical(@source.entries, before.without(position)) }

  @check_position(position)
  @source.absorb(@source.entries[..position] + @source.entries[position + 1..])
}

// Moves an entry of the source so that its position is `to`.
pub fn PlayQueue.move_source(edit self, from: Int, to: Int) fails Refusal {
  spec before = old @source.entries

  claim succeeds == (min(from, to) >= 0 and max(from, to) < before.size)
  claim if succeeds { @is_edit_of(old self) } else { identical(self, old self) }
  claim if succeeds {
    @source.entries.size == before.size
      and identical(@source.entries[to], before[from])
      and identical(@source.entries.without(to), before.without(from))
  }

  @check_position(from)
  @check_position(to)
  var entries = @source.entries
  moved = entries.remove(from)
  entries.insert(to, moved)
  @source.absorb(entries)
}

// Takes a new version of the same list, and works out what was added, removed and moved.
pub fn PlayQueue.update_source<Item: Key + Owned + Copy>(edit self, items: [Item]) {
  claim items_of(@source.entries) == items
  claim @is_edit_of(old self)

  indexes = matching.old_indexes(@source.entries.map(each => each.item), items)
  var entries = List<Entry<Item>>()
  for position, was in indexes {
    invariant every at, each in entries {
      each.item == items[at] and each.origin is :source and match indexes[at] {
        some(old_position) => identical(each, @source.entries[old_position])
        none => old @maker.next_id <= each.id < @maker.next_id
      }
    }

    entries.push(match was {
      some(old_position) => @source.entries[old_position]
      none => @maker.make(:source, items[position])
    })
  }

  @source.absorb(entries)
}

// Switches to another list, which plays from its start after the hand-queued items.
pub fn PlayQueue.switch_source(edit self, items: [Item]) {
  claim identical(items_of(@source.entries), items)
  claim @source.playing_id() is none and @source.has_restarted()
  claim if not @is_shuffled() { identical(@source.rest_of_lap(), @source.entries) }

  @source.switch_to(@maker.make_all(items))
}

// Forgets all but the last `count` entries of the history, which otherwise grows with every play.
pub fn PlayQueue.trim_history(edit self, count: Size) {
  spec history = (old self).history()

  claim identical(@history(), history[max(history.size - count, 0)..])
  claim identical(@current(), (old self).current())
  claim every row: Int { identical(@entry_at(row), (old self).entry_at(row)) }

  @played.remove_range(0, max(@history().size - count, 0))
  @source.keep_last_steps(@played.count(each => each.origin is :source))
}

fn PlayQueue.has_row(self, row: Int) -> Bool {
  row >= 0 and (row < @queued.size or @source.has_row(row - @queued.size, @repeat is :all))
}

// Whether the source's entry at this position is the top row, in this lap or the next.
fn PlayQueue.is_next(self, position: Int) -> Bool {
  proved require 0 <= position < @source.entries.size

  claim result == identical(@entry_at(0), @source.entries.get(position))

  @queued.is_empty() and @upcoming(1).first()?.id == @source.entries[position].id
}

fn PlayQueue.play_row(edit self, row: Int) {
  chosen = if row < @queued.size {
    @queued.remove(row)
  } else {
    @source.play_row(row - @queued.size)
  }

  @played.push(chosen)
}

fn PlayQueue.check_editable(self, row: Int) fails Refusal {
  if not @has_row(row) { fail :no_such_row(row) }
  if row >= @remaining() { fail :in_later_lap(row) }
}

fn PlayQueue.check_position(self, position: Int) fails Refusal {
  if not 0 <= position < @source.entries.size { fail :no_such_position(position) }
}

// Returns the entry at a row of the upcoming list, which may be endless.
pub spec fn PlayQueue.entry_at(self, row: Int) -> Entry<Item>? {
  if row < @queued.size { return @queued.items().get(row) }
  is_endless = @repeat is :all and @source.entries.size > 0
  if row >= @queued.size + @source.waiting.size and not is_endless { return none }
  @source.entries.get(@source.position_at(row - @queued.size))
}

spec fn items_of<Item: Owned + Copy>(entries: [Entry<Item>]) -> [Item] {
  entries.map(each => each.item)
}

// Returns the upcoming list as far as the end of this lap.
pub spec fn PlayQueue.rows(self) -> [Entry<Item>] { @queued.items() + @source.rest_of_lap() }

// Whether nothing has happened to the lap of `before`, or to what Previous will undo, but edits.
pub spec fn PlayQueue.is_edit_of(self, before: PlayQueue<Item>) -> Bool {
  @has_lap_of(before) and @source.has_steps_of(before.source)
}

// Whether nothing has happened to the lap or the history of `before`, apart from edits. An entry
// that's been added has an id that was never used.
pub spec fn PlayQueue.has_lap_of(self, before: PlayQueue<Item>) -> Bool {
  identical(@played, before.played)
    and @source.has_absorbed_edit(before.source)
    and @maker.next_id >= before.maker.next_id
    and every id in @source.id_list() {
      before.source.id_list().has(id) or id >= before.maker.next_id
    }
}

// Whether the history of `before` is all that has played, and its current entry's play is undone.
spec fn PlayQueue.has_gone_back(self, before: PlayQueue<Item>) -> Bool {
  identical(@played, before.history())
    and if before.current()?.origin == :source {
      @source.has_rewound(before.source)
        and @source.has_lost_no_turn(before.source)
        and @source.has_passed_nothing(before.source)
    } else {
      identical(@source, before.source)
    }
}

// Whether this row of `before` is now current, what was current has joined the history, and no
// other hand-queued item has gone. The lap has moved on only if the row was one of the source's.
spec fn PlayQueue.has_played_row(self, before: PlayQueue<Item>, row: Int) -> Bool {
  queued = before.queued.items()
  row >= 0
    and @played.size == before.played.size + 1
    and identical(@history(), before.played)
    and identical(@current(), before.entry_at(row))
    and identical(@queued.items(), if row < queued.size { queued.without(row) } else { queued })
    and if row < queued.size {
      identical(@source, before.source)
    } else {
      @source.has_played_row(before.source, row - queued.size)
        and @source.playing_id() == @current()?.id
    }
}

// Whether the item at this position is on top of all the other rows of `before`. It's the source's
// own entry, unless an item was hand-queued or a shuffled lap had played it.
spec fn PlayQueue.has_brought_up(self, before: PlayQueue<Item>, position: Int) -> Bool {
  wanted = before.source_entries().get(position) else return false
  top = @rows().get(0) else return false
  waiting = before.source.waiting.items()
  may_wait = not before.is_shuffled() or before.source.is_waiting_or_missed(position)
  identical(top.item, wanted.item)
    and (if may_wait and before.queued.is_empty() {
      identical(top, wanted)
    } else {
      top.origin is :queued
    })
    and match waiting.find_where(each => each == position) {
      some(row) => identical(@rows().without(0), before.rows().without(before.queued.size + row))
      none => identical(@rows().without(0), before.rows())
    }
}

// Whether the source entry at this position is now current, and has begun a lap. What was current
// in `before` has joined the history.
spec fn PlayQueue.has_chosen(self, before: PlayQueue<Item>, position: Int) -> Bool {
  chosen = @source_entries().get(position) else return false
  identical(@played, before.played + [chosen])
    and @source.playing_id() == chosen.id
    and @source.has_chosen(before.source)
}
