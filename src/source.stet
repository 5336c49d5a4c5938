// The source list, and how far playback has got through it. A lap is one pass through the list. A
// position counts entries in the list's own order, and a row counts them in the order they'll play.

part choices, edits, lemmas, restarts, rewind, saved_checks, saved_source

import bytes { Bytes }
import random
import ./entry { Entry, Id, positions_by_id }
import ./lap_order { Order, has_no_repeats, positions }

// Playback is on the entry that it played last. If there isn't one, it's in the gap before a
// position, which may be the end of the list. Until an entry of the list has played, it's at the
// start. Previous finds a gap by the entry that followed it, but the start is ahead of any entry.
type Place = start | on(Size) | before(Size)

fn Place.position(self) -> Size? {
  match self {
    :on(position) => position
    :start | :before(_) => none
  }
}

// Returns the position that comes next in the list's own order.
fn Place.following(self) -> Size {
  match self {
    :start => 0
    :on(position) => position + 1
    :before(position) => position
  }
}

// Returns the gap just before the entry that playback is on, or else the one that it's in.
fn Place.gap(self) -> Size { @position() else @following() }

// Returns the first position that an unshuffled lap isn't yet past. After a drag, an entry that's
// waiting may come before the one that playback is on.
fn Place.first_ahead(self, waiting: [Size]) -> Size {
  min(@following(), waiting.min() else @following())
}

spec fn Place.is_within(self, size: Int) -> Bool {
  match self {
    :start => true
    :on(position) => position < size
    :before(position) => position <= size
  }
}

pub type Source<Item: Owned + Copy> {
  pub readonly entries: List<Entry<Item>>,
  // The positions that this lap has yet to play, in the order that it will.
  pub readonly waiting: Deque<Size>,
  // The entries that a shuffled lap has lost without playing them, by a skip, a removal or a drag
  // among the hand-queued items. The history can't say which they are, since it may be trimmed.
  missed: List<Id> = [],
  place: Place = :start,
  pub readonly order: Order = :listed,
  // One for each play that can be undone. restarts.stet says what the two counts are for.
  steps: List<Step> = [],
  steps_since_restart: Size = 0,
  choices_since_restart: Size = 0,
}
  // An id names one entry, which is how edits and steps recognize it.
  claim @entries.all_distinct(each => each.id)
  // No entry is ever waiting twice in one lap.
  claim has_no_repeats(@waiting.items(), @entries.size)
  claim @place.is_within(@entries.size)
  // The entry that playback is on has had its turn.
  claim if @place is :on(position) { not @waiting.items().has(position) }
  // A listed lap has all that follows in the list, in order.
  claim if @order is :listed {
    @waiting.size == @entries.size - @place.following()
      and every row, position in @waiting.items() { position == @place.following() + row }
  }

  // The laps that Previous can reopen are shuffled if this one is.
  claim @steps_since_restart <= @steps.size
    and every at in @steps.size - @steps_since_restart..@steps.size {
      if @steps[at].ended is some(lap) { lap.order.is_shuffled() == @order.is_shuffled() }
    }

  // Only the latest few choices keep the lap that they ended.
  claim @choices_since_restart <= max_choices
  claim @steps_since_restart <= @steps.size
    and @choices_since_restart
      == @steps[@steps.size - @steps_since_restart..].count(step => step.is_choice)
  claim every at in 0..@steps.size - @steps_since_restart {
    if @steps[at].is_choice { @steps[at].taken.is_empty() }
  }

  // Nothing else changes what Previous will undo.
  claim every pub method except [
    play_row,
    play_position,
    restart,
    switch_to,
    rewind,
    keep_last_steps,
  ] { @has_steps_of(old self) }

pub fn Source.new(take entries: List<Entry<Item>>) -> Source<Item> {
  proved require entries.all_distinct(each => each.id)

  waiting = Deque.of(positions(0, entries.size))
  Source { entries, waiting }
}

// Returns the next `count` entries to play, or all of them if there are fewer.
pub fn Source.upcoming(self, count: Size, repeats: Bool) -> List<Entry<Item>> {
  claim result.size == if @is_endless(repeats) { count } else { min(count, @waiting.size) }
  claim every row, each in result { identical(each, @entries[@position_at(row)]) }

  var rows = List.filled_by(min(count, @waiting.size), row => @waiting[row])
  var laps = 0
  while rows.size < count and @has_row(rows.size, repeats) {
    decreases count - rows.size
    invariant laps >= 0 and rows.size == min(count, @waiting.size + laps * @entries.size)
    invariant every row, position in rows { position == @position_at(row) }

    rows.extend(@later_lap(laps).first_items(count - rows.size))
    laps += 1
  }

  rows.map(position => @entries[position])
}

pub fn Source.has_row(self, row: Int, repeats: Bool) -> Bool {
  row >= 0 and (row < @waiting.size or @is_endless(repeats))
}

fn Source.is_endless(self, repeats: Bool) -> Bool { repeats and not @entries.is_empty() }

// Plays an upcoming row, which may be in a later lap, and passes over those before it.
pub fn Source.play_row(edit self, row: Int) -> Entry<Item> {
  require @has_row(row, repeats: true)

  claim @has_played_row(old self, row)
  claim identical(result, @entries[(old self).position_at(row)]) and @playing_id() == result.id
  claim if row < old @waiting.size { @waiting.size == old @waiting.size - row - 1 }
  claim if row == 0 {
    every later: Size { @position_at(later) == (old self).position_at(later + 1) }
  }

  beyond = row - @waiting.size
  if beyond < 0 {
    @record_step(taken: row + 1, ends_lap: false)
    return @play_waiting(row)
  }

  @record_step(taken: @waiting.size, ends_lap: true)
  @begin_later_lap(beyond / @entries.size)
  @play_waiting(beyond % @entries.size)
}

pub fn Source.move_row(edit self, from: Size, to: Size) {
  require from < @waiting.size, to < @waiting.size

  if from == to { return }
  position = @take_row(from)
  @drop_at(to, position)
}

pub fn Source.is_on(self, position: Int) -> Bool { @place is :on(playing) and playing == position }

// Returns an entry's row in this lap. One that has none gets the first, as if it was dragged there,
// unless it has played in this shuffled lap.
pub fn Source.find_or_add_row(edit self, position: Size) -> Size? {
  proved require position < @entries.size, not @is_on(position)

  for row, waiting in @waiting {
    if waiting == position { return row }
  }

  id = @entries[position].id
  if @order.is_shuffled() and not @missed.has(id) { return none }
  @missed.retain(other => other != id)
  @order.rearrange()
  @drop_at(0, position)
  0
}

// Takes an entry out of this lap, and returns its item.
pub fn Source.remove_row(edit self, row: Size) -> ignorable Item {
  require row < @waiting.size

  @miss_rows(row, row + 1)
  position = @take_row(row)
  @entries[position].item
}

fn Source.take_row(edit self, row: Size) -> Size {
  @order.rearrange()
  @waiting.remove(row)
}

// Notes that these rows are about to leave the lap without playing.
fn Source.miss_rows(edit self, from: Size, to: Size) {
  if not @order.is_shuffled() { return }
  for row in from..to { @missed.push(@entries[@waiting[row]].id) }
}

// Ends the drag of an entry that has no row.
fn Source.drop_at(edit self, row: Size, position: Size) {
  proved require @order is not :listed, not @is_on(position)
  proved require position < @entries.size, not @waiting.items().has(position)

  @waiting.insert(row, position)
  if edit @order is :rearranged(dragged) { dragged.add(@entries[position].id) }
}

fn Source.play_waiting(edit self, row: Size) -> Entry<Item> {
  claim identical(@entries, old @entries) and @waiting.size == old @waiting.size - row - 1
  claim identical(result, @entries[(old self).position_at(row)]) and @playing_id() == result.id
  claim @waiting.items() == (old @waiting.items())[row + 1..]
  claim @waiting_ids() == (old self).waiting_ids()[row + 1..]
  claim every later: Size {
    @position_at(later) == (old self).position_at(later + row + 1)
  }

  @miss_rows(0, row)
  position = @waiting[row]
  for passed in 0..row + 1 {
    invariant identical(@waiting.items(), (old @waiting.items())[passed..])

    @waiting.pop_front()
  }

  @place = :on(position)
  @entries[position]
}

fn Source.begin_later_lap(edit self, skipped: Int) {
  require not @entries.is_empty()

  claim identical(@entries, old @entries)
  claim identical(@waiting.items(), (old self).later_lap(skipped))
  claim if skipped == 0 and old @waiting.is_empty() {
    every row: Int { row < 0 or @position_at(row) == (old self).position_at(row) }
  }

  @waiting = Deque.of(@later_lap(skipped))
  @missed = []
  @place = :before(0)
  @order = @order.next(skipped)
  prove every row: Int {
    if row >= 0 and skipped == 0 and old @waiting.is_empty() {
      @position_at(row) == (old self).position_at(row)
    }
  } by {
    if row >= 0 and skipped == 0 and old @waiting.is_empty() { rows_stand(old self, self, row) }
  }
}

fn Source.later_lap(self, skipped: Int) -> List<Size> {
  @order.later_lap(skipped, @waiting.last() else @place.position(), @ids())
}

// Changes to a list that has none of this one's entries, and begins a lap from its start.
pub fn Source.switch_to(edit self, take entries: List<Entry<Item>>) {
  proved require entries.all_distinct(each => each.id)
  proved require every each in entries { not @id_list().has(each.id) }

  claim identical(@entries, old entries) and @place is :start and @has_restarted()

  @absorb(entries)
  @place = :start
  @restart(@order.next())
}

// A shuffled lap begins with every other entry, and a listed one with the entries that follow.
fn Source.begin_lap(edit self, place: Place, order: Order) {
  proved require place.is_within(@entries.size)
  proved require @steps_since_restart == 0 or order.is_shuffled() == @order.is_shuffled()

  @waiting = still_to_play(order.lap(@ids()), place, order, @entries.size)
  @missed = []
  @place = place
  @order = order
}

// Returns these rows, apart from the entry that playback is on. A listed lap has no order of its
// own, so it takes whatever follows in a list of this size instead.
fn still_to_play(rows: [Size], place: Place, order: Order, size: Size) -> Deque<Size> {
  proved require has_no_repeats(rows, size)

  claim if order is not :listed {
    result.items() == rows.filter(position => place != :on(position))
  }

  Deque.of(
    if order is :listed {
      positions(place.following(), size)
    } else {
      rows.filter(position => place != :on(position))
    }
  )
}

fn Source.ids(self) -> List<Id> { @entries.map(each => each.id) }

// Returns the position that an upcoming row plays, if laps repeat.
pub spec fn Source.position_at(self, row: Int) -> Int {
  beyond = row - @waiting.size
  if beyond < 0 { return @waiting.items()[row] }
  @later_lap(beyond / @entries.size)[beyond % @entries.size]
}

// Returns the entries that this lap has yet to play, in the order that it will.
pub spec fn Source.rest_of_lap(self) -> [Entry<Item>] {
  @waiting.items().map(position => @entries[position])
}

pub spec fn Source.id_list(self) -> [Id] { @entries.map(each => each.id) }

pub spec fn Source.waiting_ids(self) -> [Id] { ids_at(@waiting.items(), @id_list()) }

spec fn ids_at(rows: [Size], ids: [Id]) -> [Id] {
  require every position in rows { position < ids.size }

  rows.map(position => ids[position])
}

// Returns those of a lap's ids that are in a list, in the lap's order.
spec fn within(lap: [Id], ids: [Id]) -> [Id] { lap.filter(id => ids.has(id)) }

// Returns the id of the entry that playback is on.
pub spec fn Source.playing_id(self) -> Id? {
  if @place is :on(position) { @entries[position].id } else { none }
}

// Whether playback is on this entry if it's in the list, and otherwise on none.
pub spec fn Source.is_on_or_has_lost(self, entry: Id?) -> Bool {
  @playing_id() == if entry is some(id) and @id_list().has(id) { entry } else { none }
}

pub spec fn Source.is_waiting_or_missed(self, position: Int) -> Bool {
  id = @id_list().get(position) else return false
  @missed.has(id) or any waiting in @waiting.items() { waiting == position }
}

// Whether a lap has just begun from where playback is, and none of it has been played or changed.
pub spec fn Source.has_begun_lap(self) -> Bool {
  @order is :listed or @order.is_shuffled() and @has_whole_lap_ahead()
}

// Whether every entry is waiting, apart from the one that playback is on.
pub spec fn Source.has_whole_lap_ahead(self) -> Bool {
  every position: Size {
    position >= @entries.size or @waiting.items().has(position) == (@place != :on(position))
  }
}
