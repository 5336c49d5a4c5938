// Helpers for queues whose items are letters.
import playqueue { Entry, PlayQueue }

pub type Letters = PlayQueue<Char>

// Returns a queue whose source is these letters, after some presses of Next.
pub fn playing(source: Str, presses: Size = 1) -> Letters {
  var queue = PlayQueue.new(source.char_list())
  press_next(edit queue, presses)
  queue
}

// Its picture was "a[f]bcde" until a was chosen.
pub fn chosen_after_drag() -> Letters {
  var queue = playing("abcdef", 0)
  drag_and_choose(edit queue)
  queue
}

// Plays the first of six entries, drags the last to the top, plays that, and chooses the first.
pub fn drag_and_choose<Item: Owned + Copy>(edit queue: PlayQueue<Item>) {
  queue.next()
  queue.drag(4, 0)
  queue.next()
  queue.play_source(0)
}

// Presses Next, and returns what played.
pub fn press_next(edit queue: Letters, presses: Size) -> ignorable Text {
  var heard = ""
  for _ in 0..presses {
    if queue.next() { heard.add(current(queue)) }
  }

  heard
}

pub fn spelled(entries: [Entry<Char>]) -> Text { entries.map(entry => "{entry.item}").join("") }

pub fn current(queue: Letters) -> Text { queue.current().map(entry => "{entry.item}") else "" }

// Draws the history, the current item and the first upcoming rows, as in "ab[c]de".
pub fn picture(queue: Letters, rows: Size = 8) -> Text {
  "{spelled(queue.history())}[{current(queue)}]{spelled(queue.upcoming(rows))}"
}

pub fn sorted(letters: Str) -> Text {
  letters.char_list().sorted().map(letter => "{letter}").join("")
}

pub fn items(entries: [Entry<Char>]) -> List<Char> { entries.map(entry => entry.item) }

pub fn source_ids(queue: Letters) -> List<Int> { queue.source_entries().map(entry => entry.id) }

// Returns the source entries that this lap has yet to play.
pub fn lap_ids(queue: Letters) -> List<Int> {
  queue.upcoming(queue.remaining()).filter(entry => entry.origin is :source).map(entry => entry.id)
}
