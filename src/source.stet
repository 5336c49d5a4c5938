// The source list, and how far playback has got through it. A lap is one pass through the list. A
// position counts entries in the list's own order, and a row counts them in the order they'll play.

import ./entry { Entry }

pub type Source<Item: Owned + Copy> {
  pub readonly entries: List<Entry<Item>>,
  // The positions that this lap has yet to play, in the order that it will.
  pub readonly waiting: Deque<Size>,
}

pub fn Source.new(take entries: List<Entry<Item>>) -> Source<Item> {
  waiting = Deque.of(positions(0, entries.size))
  Source { entries, waiting }
}

// Returns the next `count` entries to play, or all of them if there are fewer.
pub fn Source.upcoming(self, count: Size) -> List<Entry<Item>> {
  List.filled_by(min(count, @waiting.size), row => @entries[@waiting[row]])
}

// Moves on to the next entry and returns it, or returns none at the end.
pub fn Source.advance(edit self) -> Entry<Item>? { @entries[try @waiting.pop_front()] }

fn positions(from: Size, to: Size) -> List<Size> {
  List.filled_by(to - from, offset => from + offset)
}
