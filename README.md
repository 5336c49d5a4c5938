# playqueue

A Stet package that works out what a player of music, lessons or slides plays next. It keeps hand-queued items ahead of a source list, remembers what really played, and absorbs edits to the source without reshuffling it. It has no effects of its own: you supply the items and the random numbers.

Add it with `stet add PATH/TO/THIS/FOLDER player/playqueue`, and then:

```stet
import player/playqueue { PlayQueue }

fn main() {
  var queue = PlayQueue<Text>.new(["Dawn", "Rain", "Tide", "Rain"])
  queue.next()  // Dawn is playing.
  queue.add_to_queue("News")
  queue.shuffle(Random.below(1 << 32))
  queue.insert_source(0, ["Snow"])

  // This prints News, and then Rain, Rain, Snow and Tide in some order.
  for entry in queue.upcoming(10) { Console.print(entry.item) }
}
```

demo/main.stet has a longer session.

## Calls
A *position* is an index into the source, a *row* is an index into the upcoming list, and a *lap* is one pass through the source. An `Entry` holds your `item`, its `origin` (`:queued` or `:source`), and an `id` that tells duplicates apart.

| Call | What it does |
|-|-|
| `history()`, `current()`, `upcoming(count)` | Return the entries to show. Under repeat-all the upcoming list is endless, so ask only for the rows that you'll show. A huge count runs out of memory. |
| `remaining()` | Counts the rows before the next lap, which are the ones that can be dragged or removed. |
| `next()`, `previous()` | The two buttons. They return false if there's nowhere to go. The first `next()` starts playback. |
| `finish()` | For an item that ends by itself. It returns true if you should now start `current()`. |
| `skip_to(row)`, `play_source(position)` | Play something that the listener picked. |
| `play_next(item)`, `add_to_queue(item)` | Queue an item before or after the other hand-queued ones. |
| `drag(from, to)`, `remove(row)` | Change the upcoming list, and not the source. |
| `bring_up(position)` | Makes a source entry what Next plays, without interrupting this one. See below. |
| `shuffle(random_number)`, `unshuffle()`, `is_shuffled()` | One random number decides this lap and the later ones. |
| `set_repeat(mode)`, `repeat` | The modes are `:off`, `:all` and `:one`. |
| `source_entries()` | Returns the source in its own order. |
| `insert_source(position, items)`, `remove_source(position)`, `move_source(from, to)` | Edit the source. |
| `update_source(items)` | Takes a new version of the source, and works out the edits. Items have to be usable as a Map's keys. See below. |
| `switch_source(items)` | Changes to another list, from its start. |
| `trim_history(count)` | Forgets older plays. Otherwise the history keeps growing. |
| `save()`, `save(max_history: count)`, `PlayQueue<Item>.restore(bytes)` | Turn a queue into bytes, and back. See below. |

Previous from an entry that `play_source` chose brings back the lap that the choice ended, unless shuffle has changed or the list was switched since. Only the latest ten choices keep their lap, at 8 bytes for each entry that was waiting. Going back from an older one stays in the lap that it began.

`bring_up` drags an entry's row in this lap to the top, so ahead of a hand-queued item it becomes hand-queued too, with a new id. An entry that has no row, because it's behind playback or was skipped or removed, gets one. But a shuffled lap plays each entry only once, so if the entry has already played there, its item is queued by hand instead. If the entry is already the top row of the upcoming list, even as the first of the next lap, nothing changes. The latest source entry to play is refused, with `:latest_to_play(position)`.

A bad row or position fails with a `Refusal`. Source edits, shuffling, choosing and Previous take time in proportion to the source: measured, about a millisecond for 10,000 entries, and a tenth or two of a second for a million. `update_source` of a wholly reordered million takes about a second, or two if it's nearly all repeats. `bring_up` searches the lap, which takes about two milliseconds for a million. If no row is left in a shuffled lap under repeat-all, it works out the next lap as `upcoming` does, in under a tenth of a second.

## Updating a list with repeats
`update_source` sees only items, so it can't always tell the copies of one apart. It goes by *landmarks*, which are the items that are in each version exactly once. If there are landmarks, and they all keep their order:
- No landmark has moved, even if more copies then did.
- A copy that still touches the same landmark on the same side, directly or through a run of such copies, is the same entry. Where two landmarks disagree, either may win.
- A copy that was before the first landmark is never taken for one that's now after the last. The one is removed, and the other is new.

So dropping a played start of the list and appending more loses no waiting entry, if there are landmarks and they're all in the part that's kept.

Beyond that rule, it guesses that as few items as possible have moved, and recognizes as many as it can. **A wrong guess can move playback** to another copy's place, so that entries are skipped or play again. If you know what changed, `insert_source`, `remove_source` and `move_source` edit exactly.

## Saving
A restored queue goes on exactly as the saved one would have, with the same ids, later laps and way back. You store the bytes:

```stet
import io
import player/playqueue { PlayQueue }

fn main() {
  var queue = PlayQueue<Text>.new(["Dawn", "Rain", "Tide"])
  queue.next()
  io.save("queue.save", queue.save(max_history: 100))

  // In a later run:
  saved = io.read("queue.save")
  var reopened = PlayQueue<Text>.restore(saved) catch reason {
    Log.line("can't carry on: {reason}")
    if reason is :newer_format(_) { return }  // Leave it for the version that wrote it.
    PlayQueue<Text>.new([])
  }

  // The list may have changed meanwhile. This prints Snow and Tide.
  reopened.update_source(["Dawn", "Snow", "Tide"])
  for entry in reopened.upcoming(10) { Console.print(entry.item) }
}
```

Items can be texts, whole numbers, or your own records that say `is Bytes` and don't contain themselves, as in `data Song is Bytes { title: Text, length: Duration }`. Only these two calls ask for that. `stet doc SCHEMAS` says how such a record can change and still open.

`max_history` saves the queue as `trim_history` would have left it, and doesn't trim the live one. A queue that hasn't changed gives the same bytes, even after a restore from this version's format, so you can skip the write. A save opens in every later version, and tests/saves/ has samples that check this. This version writes format 3. Each entry that a shuffled lap has skipped or removed adds about 4 bytes.

`restore` takes any bytes, and fails with a `BadSave`:

| Reason | What it means |
|-|-|
| `:damaged` | It's damaged or isn't a save, or its queue would break a rule. |
| `:newer_format(number)` | It's intact, but a later version wrote it. |
| `:wrong_items` | Its items can't be read as the kind that you asked for. |

Both calls take time in proportion to the save. These were measured on a shuffled list of whole numbers, after 1,000 plays unless it says otherwise:

| Size, time to save, time to restore | 10,000 entries | A million |
|-|-|-|
| Shuffled | 79 KB, 0.3 ms, 1 ms | 12 MB, 0.15 s, 0.2 s |
| Unshuffled | 60 KB, 0.1 ms, 0.6 ms | 8 MB, 0.01 s, 0.1 s |
| Texts of 20 bytes | 288 KB, 0.5 ms, 1.3 ms | 29 MB, 0.2 s, 0.3 s |
| After a whole lap | 249 KB, 1 ms, 3 ms | 36 MB, 0.2 s, 0.8 s |
| The same, with `max_history: 100` | 42 KB, 0.1 ms, 0.6 ms | 8 MB, 0.01 s, 0.15 s |
| After ten choices, which each keep a lap | 279 KB, 0.5 ms, 4 ms | 52 MB, 0.1 s, 0.9 s |

## What's proved
These hold for calls that return, and are checked with items that are Ints or Texts. The claims on single calls are in playqueue.stet and src/saving.stet, and those on several are in proved.stet.

Playback is *on* the latest source entry to play, even if a hand-queued item has played since. A *choice* is a call of `play_source`. Wherever a rule says that `update_source` keeps an entry, that's proved for the old items that it recognized. Recognizing them is only tested.

**The upcoming list**
- It's exactly what repeated presses of Next play, through any number of laps, shuffled or not.
- Hand-queued items head it, and one leaves it only when it's played or removed.
- A drag puts its row where it was dropped, and a removal takes out just its row. The other rows of the lap keep their order, hand-queued or not.
- Straight after a song is brought up, it's the one that Next plays, and all the other rows of the lap stay, in order. If it was already the top row, even as the first of the next lap, nothing changes. A later call can displace it, such as a shuffle, or an insert under shuffle.
- A skip plays the row that was listed, and adds only what was current to the history. If it's a source row, the lap carries on with the rows that were listed after it.
- Unshuffled, and with no source row dragged, brought up or removed, the lap is all of the source after playback's place, in order.

**A shuffled lap plays each entry once**
- Turning shuffle on, or choosing an entry under shuffle, lists every source entry once, counting duplicates separately, apart from the one that playback is on. Each later lap is dealt with every entry once.
- Under shuffle, inserting, removing, moving or `update_source` drops no waiting entry that's still in the source, gives none a second turn, and keeps their order. Every new entry joins the lap. An unshuffled lap with a dragged or removed row also keeps its waiting entries, in order.
- Bringing up an entry that has no row in a shuffled lap gives it one only if the lap recorded that its row was skipped, removed or turned into a hand-queued item. Otherwise, unless it's already next, its song is queued by hand, and so is heard again. Keeping that record is only tested.
- However Next, skips, those edits and Previous are mixed, going back over those plays leaves a shuffled lap with the entries that it would have had after just the edits, even across the end of a lap. Those that it already had keep their order.
- Under shuffle, going back to before a shuffle, or a choice whose lap isn't restored, puts the source entry that was left at the front of the lap, and takes out only the one that playback returns to.

**The history, the source and the modes**
- Shuffle, repeat and source edits never change the history, the current item, or the hand-queued items and their order. Playback stays on its source entry unless that's removed.
- Bringing a song up never changes the history or the current item.
- Previous makes the history's last entry current. Straight after Next, a skip to a source row or a choice, it restores the whole upcoming list, unless that was the first play.
- Previous from a choice brings back the shuffled or dragged lap that the choice ended. In between, the list may be edited (but not switched), and presses of Next or skips may be made and undone. The lap's waiting entries keep their order, apart from those that have left the source, and none gets a second turn.
- No more than ten choices keep a lap. A choice gives up an older one's only if there were already ten, and then it's the oldest.
- Previous brings back the source entries that Next or a skip took, or that were waiting at a choice, if they're still in the source. Within a lap it drops none that's waiting. There are two exceptions: the entry that playback returns to loses its row if it had been brought up, and an unshuffled lap that follows the source leaves out what's now behind that entry.
- Less is proved about going back to before a change of shuffle, a switch of lists or a choice that no longer keeps its lap. Unshuffled:
  - If Previous goes to an earlier place in the list, the lap has every entry from there to the place that it left.
  - If it goes from a source entry to a removed one, playback carries on at or before all of these: the entry that followed the removed one, those that the undone Next or skip took, the one that Previous leaves, and those that are waiting.
- `trim_history` keeps the current entry, the newest of the history and the upcoming list.
- Each edit leaves the source with the items that were asked for, and nothing else changes it. Inserting, removing and moving keep the other entries' ids, and no two source entries share one.
- Only the calls for them change the repeat mode, or turn shuffle on or off.
- A refused call changes nothing. A call is refused only for a row or a position that isn't there, a change to a later lap, a hand-queued item dragged behind the source, or bringing up the source entry that playback is on.

**Saving**
- A queue that's restored from a save has the same current entry, source, modes and next id, the same upcoming list through any number of laps, and as much of the newest history as was asked for. That a save opens at all, and what Previous and edits do afterwards, are only tested.
- Saving only reads the queue, which the compiler enforces.
- A save that's cut short, has bytes added at its end, or has one byte changed is refused as damaged.

## What's checked on every call
- That a restored queue keeps these rules, whatever the bytes. The checks are proved to ensure them, and the other rules are only tested.
  - No entry is waiting twice in the lap.
  - No two source entries share an id, and each hand-queued entry has an id of its own.
  - No entry's id will be given out again.
  - Previous has a way back from each source entry in the history.
- That `update_source` pairs each item with an equal one, and uses none twice. The diff and the search that it relies on aren't proved.
- Indexes that aren't proved to be in range.

## What's only tested
By examples, by random sessions that mix every call, and by laps of a million entries:
- That `update_source` follows the rule on landmarks, so that dropping a played start and appending more loses no waiting entry.
- That within that rule, it recognizes as many old items as it can, and takes as few as it can to have moved, up to 100. Also which of two equal ones it picks.
- That an `update_source` that only adds items reorders no row of a lap that follows the source. For other laps, and for `insert_source`, that follows from what's proved.
- Whether a new entry joins an unshuffled lap with a dragged or removed row, and that it then goes beside its nearest waiting neighbor that wasn't dragged.
- Where an unshuffled lap carries on once the entry that playback is on has been removed, or once Previous has gone back to a removed one, beyond what's said above. That includes leaving out an entry that was added behind playback.
- That a shuffled lap knows which entries it skipped or removed and which it played, through edits, Previous, trimming and saves, so that `bring_up` never has it play one twice.
- That an entry that's brought up counts as dragged in later edits, and that the one that's refused is the latest source entry to play.
- Going back over several choices in a row, on through a restored lap, or from a choice whose own lap had a drag or a removal.
- That an edit, or a skip of more than one row, leaves the later laps in their order, and that drags and removals last for one lap.
- Shuffles and the rows of new entries are even, and a shuffled lap doesn't open with the entry that closed the one before.
- That a save is never refused when it's intact and its items are of the right kind, and that the other two reasons are given when they should be.
- That Previous and edits do in a restored queue what they would have in the saved one, with or without a limit. That saving it gives the same bytes, and that a limited save holds nothing that only forgotten plays needed.
- That the checks on a crafted save ensure the other rules: that its steps lead back through its history, that an id has one item, and that nothing that has played waits again in a shuffled lap.
- That whatever save opens, that queue's later saves open too, unless it has used over half of the ids that an Int can hold.
- That a hand-queued item's id is its own.
- No call panics.
