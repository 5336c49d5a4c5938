# playqueue

This Stet package works out what a player of music, lessons or slides plays next. You give it a *source* list, such as an album, and tell it what the listener does. It gives you back the history, the current item and the upcoming list. It keeps items that were queued by hand ahead of the source, remembers what really played, and absorbs edits to the source without reshuffling it. It has no effects of its own, so you supply the random numbers and store any saves.

Its main rules are proved. The upcoming list is exactly what Next will play, a shuffled lap lists each entry once, and neither shuffle nor an edit disturbs the current item or the hand-queued ones. Its guesses about an updated list, and much of what Previous does after an edit or a restore, are only tested. [The last section](#whats-proved-and-whats-only-tested) says where the line runs.

## Getting started
To see a listening session, run `stet run demo/main.stet` in this folder.

To write your own, make a project with `stet new player tool`. In its folder, run `stet add PATH/TO/THIS/FOLDER player/playqueue`. Then put this in src/main.stet, in place of the sample, and run it with `stet run`:

```stet
import player/playqueue { PlayQueue }

fn main() {
  var queue = PlayQueue<Text>.new(["Dawn", "Rain", "Tide", "Rain"])
  queue.next()  // Dawn is playing.
  queue.add_to_queue("News")
  queue.shuffle(Random.below(1 << 32))
  queue.insert_source(0, ["Snow"])

  // This prints News, and then Rain, Rain, Snow and Tide in some order.
  for entry in queue.upcoming(10) { Console.print(entry.item) }
}
```

## Calls
A *position* is an index into the source, a *row* is an index into the upcoming list, and a *lap* is one pass through the source. An `Entry` holds your `item`, its `origin` (`:queued` or `:source`), and an `id` that tells duplicates apart. Playback is *on* the latest source entry to play, even if a hand-queued item has played since. A *choice* is a call of `play_source`.

| Call | What it does |
|-|-|
| `history()`, `current()`, `upcoming(count)` | Return the entries to show. Under repeat-all the upcoming list is endless, so ask only for the rows that you'll show. A huge count runs out of memory. |
| `remaining()` | Counts the rows before the next lap, which are the ones that can be dragged or removed. |
| `next()`, `previous()` | The two buttons. They return false if there's nowhere to go. The first `next()` starts playback. |
| `finish()` | For an item that ends by itself. It returns true if you should now start `current()`. |
| `skip_to(row)`, `play_source(position)` | Play something that the listener picked. |
| `play_next(item)`, `add_to_queue(item)` | Queue an item before or after the other hand-queued ones. |
| `drag(from, to)`, `remove(row)` | Change the upcoming list, and not the source. |
| `bring_up(position)` | Makes a source entry what Next plays, without interrupting this one. See below. |
| `shuffle(random_number)`, `unshuffle()`, `is_shuffled()` | One random number decides this lap and the later ones. |
| `set_repeat(mode)`, `repeat` | The modes are `:off`, `:all` and `:one`. |
| `source_entries()` | Returns the source in its own order. |
| `insert_source(position, items)`, `remove_source(position)`, `move_source(from, to)` | Edit the source. |
| `update_source(items)` | Takes a new version of the source, and works out the edits. Items have to be usable as a Map's keys. See below. |
| `switch_source(items)` | Changes to another list, from its start. |
| `trim_history(count)` | Forgets older plays. Otherwise the history keeps growing. |
| `save()`, `save(max_history: count)`, `PlayQueue<Item>.restore(bytes)` | Turn a queue into bytes, and back. See below. |

Previous from an entry that `play_source` chose *reopens* the lap that the choice ended, unless shuffle has changed or the list was switched since. Only the latest ten choices keep their lap, at 8 bytes for each entry that was waiting. Going back from an older one stays in the lap that it began.

`bring_up` drags an entry's row in this lap to the top, so ahead of a hand-queued item it becomes hand-queued too, with a new id. An entry that has no row, because it's behind playback or was skipped or removed, gets one. But a shuffled lap plays each entry only once, so if the entry has already played there, its item is queued by hand instead. If the entry is already the top row of the upcoming list, even as the first of the next lap, nothing changes. The latest source entry to play is refused, with `:latest_to_play(position)`.

A bad row or position fails with a `Refusal`.

Source edits, shuffling, choosing and Previous take time in proportion to the source: measured, about a millisecond for 10,000 entries, and a tenth or two of a second for a million. `update_source` of a wholly reordered million takes about a second, or two if it's nearly all repeats. `bring_up` searches the lap, which takes about two milliseconds for a million. If no row is left in a shuffled lap under repeat-all, it works out the next lap as `upcoming` does, in under a tenth of a second.

## Updating a list with repeats
`update_source` sees only items, so it can't always tell the copies of one apart. It goes by *landmarks*, which are the items that are in each version exactly once. If there are landmarks, and they all keep their order:
- No landmark has moved, even if more copies then did.
- A copy that still touches the same landmark on the same side, directly or through a run of such copies, is the same entry. Where two landmarks disagree, either may win.
- A copy that was before the first landmark is never taken for one that's now after the last. The one is removed, and the other is new.

So dropping a played start of the list and appending more loses no waiting entry, if there are landmarks and they're all in the part that's kept.

Beyond that rule, it guesses that as few items as possible have moved, and recognizes as many as it can. **A wrong guess can move playback** to another copy's place, so that entries are skipped or play again. If you know what changed, `insert_source`, `remove_source` and `move_source` edit exactly.

## Saving
A restored queue goes on exactly as the saved one would have, with the same ids, later laps and way back. You store the bytes:

```stet
import io
import player/playqueue { PlayQueue }

fn main() {
  var queue = PlayQueue<Text>.new(["Dawn", "Rain", "Tide"])
  queue.next()
  io.save("queue.save", queue.save(max_history: 100))

  // In a later run:
  saved = io.read("queue.save")
  var restored = PlayQueue<Text>.restore(saved) catch reason {
    Log.line("can't carry on: {reason}")
    if reason is :newer_format(_) { return }  // Leave it for the version that wrote it.
    PlayQueue<Text>.new([])
  }

  // The list may have changed meanwhile. This prints Snow and Tide.
  restored.update_source(["Dawn", "Snow", "Tide"])
  for entry in restored.upcoming(10) { Console.print(entry.item) }
}
```

This example reads and writes a file, so it doesn't build until your package.stet grants access to that file. Run `stet needs --fix`, or add the `may` line under your program's `limits` yourself:

```
limits src/main.stet
  may edit queue.save
```

Items can be texts, whole numbers, or your own records that say `is Bytes` and don't contain themselves, as in `data Song is Bytes { title: Text, length: Duration }`. Only these two calls ask for that. `stet doc SCHEMAS` says how such a record can change and still open.

`max_history` saves the queue as `trim_history` would have left it, and doesn't trim the live one. A queue that hasn't changed gives the same bytes, even after a restore from this version's format, so you can skip the write. A save opens in every later version, and tests/saves/ has samples that check this. This version writes format 3. Each entry that a shuffled lap has skipped or removed adds about 4 bytes.

`restore` takes any bytes, and fails with a `BadSave`:

| Reason | What it means |
|-|-|
| `:damaged` | It's damaged or isn't a save, or its queue would break a rule. |
| `:newer_format(number)` | It's intact, but a later version wrote it. |
| `:wrong_items` | Its items can't be read as the kind that you asked for. |

Both calls take time in proportion to the save. These were measured on a shuffled list of whole numbers, after 1,000 plays unless it says otherwise:

| Size, time to save, time to restore | 10,000 entries | A million |
|-|-|-|
| Shuffled | 79 KB, 0.3 ms, 1 ms | 12 MB, 0.15 s, 0.2 s |
| Unshuffled | 60 KB, 0.1 ms, 0.6 ms | 8 MB, 0.01 s, 0.1 s |
| Texts of 20 bytes | 288 KB, 0.5 ms, 1.3 ms | 29 MB, 0.2 s, 0.3 s |
| After a whole lap | 249 KB, 1 ms, 3 ms | 36 MB, 0.2 s, 0.8 s |
| The same, with `max_history: 100` | 42 KB, 0.1 ms, 0.6 ms | 8 MB, 0.01 s, 0.15 s |
| After ten choices, which each keep a lap | 279 KB, 0.5 ms, 4 ms | 52 MB, 0.1 s, 0.9 s |

## Limits
- Updating the source to an empty list, as after a failed fetch, forgets the lap. When the items come back they're new entries, so those that had played are upcoming again. If a fetch fails, leave out the update.
- Under shuffle, Previous to a removed entry can lose its place in the source, if the entry after it has gone too. Turning shuffle off then may leave nothing upcoming.
- On a million entries, fifty rounds of a skip to near the end and a choice take about 440 MB, or 850 MB shuffled.
- On a million entries, near the end of a shuffled lap under repeat-all, `upcoming(20)` takes about 60 ms, since it has to work out the next lap.

## What's proved, and what's only tested
In short, it's proved that you hear what's listed, that nothing you queued is lost, that an edit doesn't reshuffle a shuffled lap, and that Previous straight after Next undoes it. Where an edit leaves room for judgment, such as which copy of a song is which or where to carry on from a removed entry, the judgment is mostly only tested. A save is proved to bring back the same lists if it opens, but that it opens is only tested.

The proofs hold for calls that return, and are checked with items that are Ints or Texts. That no call panics is only tested, and indexes that aren't proved to be in range are checked on every call. The claims on single calls are in playqueue.stet and src/saving.stet, and those on several are in proved.stet. The tests are examples, random sessions that mix every call, and laps of a million entries. To check it all, run `stet prove --thorough` and then `stet test --thorough --scripts`.

### The upcoming list
**Proved.** The list is exactly what repeated presses of Next play, through any number of laps, shuffled or not. Hand-queued items head it, and one leaves it only when it's played or removed. Unshuffled, and with no source row dragged, brought up or removed, the lap is all of the source after playback's place, in order.

A drag puts its row where it was dropped, and a removal takes out just its row. Straight after a song is brought up, it's the one that Next plays, though a later call can displace it, such as a shuffle, or an insert under shuffle. If its entry was already the top row, even as the first of the next lap, nothing changes. All three calls keep the lap's other rows in order, and leave the history and the current item alone.

A skip plays the row that was listed, and adds only what was current to the history. If it's a source row, the lap carries on with the rows that were listed after it.

A refused call changes nothing. A call is refused only for a row or a position that isn't there, a change to a later lap, a hand-queued item dragged behind the source, or bringing up the source entry that playback is on.

**Only tested.** Drags and removals last for one lap. An edit, or a skip of more than one row, leaves the later laps in their order. An entry that's brought up counts as dragged in later edits, and the one that's refused is the latest source entry to play. A hand-queued item's id is its own.

### Shuffle and repeat
**Proved.** Turning shuffle on, or choosing an entry under shuffle, lists every source entry once, counting duplicates separately, apart from the one that playback is on. Each later lap has every entry once. Only the calls for them change the two modes, and those calls never change the history, the current item, or the hand-queued items and their order.

Bringing up an entry that has no row in a shuffled lap gives it one only if the lap recorded that its row was skipped, removed or turned into a hand-queued item. Otherwise, unless it's already next, its song is queued by hand, and so is heard again.

**Only tested.** That record stays right through edits, Previous, trimming and saves, so `bring_up` never has a shuffled lap play an entry twice. Shuffles and the rows of new entries are even, and a shuffled lap doesn't open with the entry that closed the one before.

### Editing the source
**Proved.** Each edit leaves the source with the items that were asked for, and nothing else changes it. Inserting, removing and moving keep the other entries' ids, and no two source entries share one. An edit never changes the history, the current item, or the hand-queued items and their order. Playback stays on its source entry unless that's removed.

Under shuffle, inserting, removing, moving or updating drops no waiting entry that's still in the source, gives none a second turn, and keeps their order. Every new entry joins the lap. An unshuffled lap with a dragged or removed row also keeps its waiting entries, in order. For `update_source`, all this is proved of the old items that it recognized.

**Checked on every call.** `update_source` pairs each item with an equal one, and uses none twice. The diff and the search that it relies on aren't proved.

**Only tested.** `update_source` follows the rule on landmarks, so that dropping a played start and appending more loses no waiting entry. Within that rule, it recognizes as many old items as it can, and takes as few as it can to have moved, up to 100. If it only adds items, it reorders no row of a lap that follows the source. The tests also cover which of two equal items it picks, where an unshuffled lap carries on once the entry that playback is on has been removed, and whether and where a new entry joins an unshuffled lap with a dragged or removed row.

### Previous
**Proved.** Previous makes the history's last entry current. Straight after Next, a skip to a source row or a choice, it brings back the whole upcoming list, unless that was the first play. `trim_history` keeps the current entry, the newest of the history and the upcoming list.

Previous brings back the source entries that Next or a skip took, or that were waiting at a choice, if they're still in the source. Within a lap it drops none that's waiting. There are two exceptions: the entry that playback returns to loses its row if it had been brought up, and an unshuffled lap that follows the source leaves out what's now behind that entry.

However Next, skips, edits other than a switch, and Previous are mixed, going back over those plays leaves a shuffled lap with the entries that it would have had after just the edits, even across the end of a lap. Those that it already had keep their order. Previous from a choice reopens the shuffled or dragged lap that it ended, even if such edits were made in between, or such plays were made and undone. That lap's waiting entries keep their order, apart from those that have left the source, and none gets a second turn. No more than ten choices keep a lap, and a choice gives up an older one's only if there were already ten, and then it's the oldest.

Less is proved about going back to before a change of shuffle, a switch of lists or a choice that no longer keeps its lap:
- Under shuffle, Previous puts the source entry that it leaves at the front of the lap, and takes out only the one that playback returns to.
- Unshuffled, if it goes to an earlier place in the list, the lap has every entry from there to the place that it left.
- Unshuffled, if it goes from a source entry to a removed one, playback carries on at or before all of these: the entry that followed the removed one, those that the undone Next or skip took, the one that Previous leaves, and those that are waiting.

**Only tested.** Beyond that, only tests say where an unshuffled lap carries on after Previous to a removed entry, and that it leaves out one that was added behind playback. The same goes for going back over several choices in a row, on through a reopened lap, or from a choice whose own lap had a drag or a removal.

### Saves
**Proved.** A restored queue has the same current entry, source, modes and next id as the saved one, the same upcoming list through any number of laps, and as much of the newest history as was asked for. A save that's cut short, has bytes added at its end, or has one byte changed is refused as damaged. Saving only reads the queue, which the compiler enforces.

**Checked on every call.** Whatever the bytes, `restore` makes checks that are proved to ensure four rules. No entry is waiting twice in the lap. No two source entries share an id, and each hand-queued entry has one of its own. No entry's id will be given out again. Previous has a way back from each source entry in the history.

**Only tested.** An intact save with items of the right kind always opens, and `:newer_format` and `:wrong_items` are given when they should be. Previous and edits do in a restored queue what they would have in the saved one, with or without a limit, and saving it gives the same bytes. A limited save holds nothing that only forgotten plays needed.

The checks on a crafted save also ensure that its steps lead back through its history, that an id has one item, and that nothing that has played waits again in a shuffled lap, but that too is only tested. So is the rule that whatever save opens, that queue's later saves open too, unless it has used over half of the ids that an Int can hold.
