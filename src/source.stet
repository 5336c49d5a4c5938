// The source list, and how far playback has got through it. A lap is one pass through the list. A
// position counts entries in the list's own order, and a row counts them in the order they'll play.

import ./entry { Entry }

pub type Source<Item: Owned + Copy> {
  pub readonly entries: List<Entry<Item>>,
  // The positions that this lap has yet to play, in the order that it will.
  pub readonly waiting: Deque<Size>,
}

pub fn Source.new(take entries: List<Entry<Item>>) -> Source<Item> {
  waiting = Deque.of(positions(0, entries.size))
  Source { entries, waiting }
}

// Returns the next `count` entries to play, or all of them if there are fewer.
pub fn Source.upcoming(self, count: Size, repeats: Bool) -> List<Entry<Item>> {
  var rows = List.filled_by(min(count, @waiting.size), row => @waiting[row])
  while rows.size < count and @has_row(rows.size, repeats) {
    decreases count - rows.size

    rows.extend(positions(0, @entries.size).first_items(count - rows.size))
  }

  rows.map(position => @entries[position])
}

pub fn Source.has_row(self, row: Int, repeats: Bool) -> Bool {
  row >= 0 and (row < @waiting.size or (repeats and not @entries.is_empty()))
}

// Moves on to the next entry and returns it, or returns none at the end.
pub fn Source.advance(edit self, repeats: Bool) -> Entry<Item>? {
  if repeats and @waiting.is_empty() { @waiting = Deque.of(positions(0, @entries.size)) }
  @entries[try @waiting.pop_front()]
}

fn positions(from: Size, to: Size) -> List<Size> {
  List.filled_by(to - from, offset => from + offset)
}
