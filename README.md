# playqueue

A Stet package that works out what a player of music, lessons or slides plays next. It keeps hand-queued items ahead of a source list, remembers what really played, and absorbs edits to the source without reshuffling it. It has no effects of its own: you supply the items and the random numbers.

Add it with `stet add PATH/TO/THIS/FOLDER player/playqueue`, and then:

```stet
import player/playqueue { PlayQueue }

fn main() {
  var queue = PlayQueue<Text>.new(["Dawn", "Rain", "Tide", "Rain"])
  queue.next()  // Dawn is playing.
  queue.add_to_queue("News")
  queue.shuffle(Random.below(1 << 32))
  queue.insert_source(0, ["Snow"])

  // This prints News, and then Rain, Rain, Snow and Tide in some order.
  for entry in queue.upcoming(10) { Console.print(entry.item) }
}
```

demo/main.stet has a longer session.

## Calls
A *position* is an index into the source, a *row* is an index into the upcoming list, and a *lap* is one pass through the source. An `Entry` holds your `item`, its `origin` (`:queued` or `:source`), and an `id` that tells duplicates apart.

| Call | What it does |
|-|-|
| `history()`, `current()`, `upcoming(count)` | Return the entries to show. Under repeat-all the upcoming list is endless, so say how many you want. |
| `remaining()` | Counts the rows before the next lap, which are the ones that can be dragged or removed. |
| `next()`, `previous()` | The two buttons. They return false if there's nowhere to go. The first `next()` starts playback. |
| `finish()` | For an item that ends by itself. It returns true if you should now start `current()`. |
| `skip_to(row)`, `play_source(position)` | Play something that the listener picked. |
| `play_next(item)`, `add_to_queue(item)` | Queue an item before or after the other hand-queued ones. |
| `drag(from, to)`, `remove(row)` | Change the upcoming list, and not the source. |
| `shuffle(random_number)`, `unshuffle()`, `is_shuffled()` | One random number decides this lap and the later ones. |
| `set_repeat(mode)`, `repeat` | The modes are `:off`, `:all` and `:one`. |
| `source_entries()` | Returns the source in its own order. |
| `insert_source(position, items)`, `remove_source(position)`, `move_source(from, to)` | Edit the source. |
| `update_source(items)` | Takes a new version of the source, and works out the edits. Items have to be usable as a Map's keys. |
| `switch_source(items)` | Changes to another list, from its start. |
| `trim_history(count)` | Forgets older plays. Otherwise the history keeps growing. |

A bad row or position fails with a `Refusal`. Source edits, shuffling and Previous take time in proportion to the source: measured, under a millisecond for 10,000 entries, and about a tenth of a second for a million. `update_source` of a wholly reordered list takes five to ten times that.

## What's proved
These hold for calls that return, and are checked with items that are Ints or Texts.
- The upcoming list is exactly what repeated presses of Next play, through any number of laps, shuffled or not.
- Turning shuffle on lists every source entry once, counting duplicates separately, apart from the one that playback is on. Each later lap is dealt with every entry once. No action or edit leaves an entry waiting twice in a lap.
- Shuffle, repeat and source edits never change the history, the current item, or the hand-queued items and their order.
- Hand-queued items head the upcoming list, and one leaves it only when it's played or removed.
- A skip plays the row that was listed, and adds only what was current to the history. Previous makes the history's last entry current.
- A refused call changes nothing.

## What's only tested
By examples, and by random sessions that mix every call:
- An edit or a Previous leaves no entry out of a shuffled lap, and gives none a second turn. An edit keeps the order of the rest.
- Which source entry playback is on, where it carries on after an edit, a Previous or turning shuffle off, and that Previous undoes Next.
- Where a dragged row lands, what an edit does to the source, and how `update_source` pairs items.
- Shuffles are even, and a shuffled lap doesn't open with the entry that closed the one before.
- No call panics. Indexes that aren't proved to be in range are checked at run time.
