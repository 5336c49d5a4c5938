# Notes

## Open questions
None.

## Rules that must always hold
1. The upcoming list is exactly what I'll hear if I keep pressing Next.
2. A shuffled lap plays each entry of my list once, and a song that's in it twice plays twice.
3. Turning shuffle on or off never changes what's playing, or the order of what I queued.
4. What I queued by hand plays before the rest, and is never lost unless I remove it.
5. The history has only what really played, in order, and Previous goes back through it.
6. Editing my list never interrupts what's playing, and doesn't reshuffle the rest of the lap.
7. Previous straight after a choice gives me back exactly the upcoming list that I had, unless the choice was the first play.
8. Adding to my list never reorders the rows that were already waiting.
9. After I close the player and open it again, everything goes on exactly as if I hadn't, apart from history that I chose not to save.
10. A damaged save is refused, and whatever is restored keeps all the rules of a queue.
11. Saving never changes what's playing, what has played or what's to come.
12. The song that I bring up is the next one that Next plays.
13. Bringing a song up never interrupts what's playing, and never drops or reorders the other rows that were waiting.
14. Dropping a played start of my list and appending more loses no waiting entry, if it has landmarks, all in the part that's kept. A landmark is an item that's in each version exactly once.
15. Bringing up the entry that's already next changes nothing.
16. Whatever save opens, that queue's later saves open too, short of the limit on ids.

## Other rules
- The history is the way back: Previous makes its last entry current again, and what was current is upcoming again.
- When nothing is left to play, the last item stays current.
- Under repeat-one, Next moves on as it does with repeat off. Only an item that ends by itself plays again, and it's in the history once.
- Under repeat-all, each shuffled lap has a fresh order. Hand-queued items don't repeat.
- Turning shuffle on begins a new lap, in which only the latest source entry counts as played.
- Turning shuffle off carries on in the source's order, after the latest source entry to play.
- Choosing a source entry under shuffle begins a whole new lap with it.
- A skip passes over source entries, but hand-queued items stay queued.
- Source rows that are skipped over or removed wait for the next lap, shuffled or not.
- Previous returns a hand-queued item to the front of the queue, and a source entry to its lap, behind the hand-queued items. It also brings back what a skip passed over.
- Previous from a chosen entry restores the lap that the choice ended, with its order, drags and removals, and the same later laps. That counts as going back into the lap before, and further presses go back through it. It isn't restored if shuffle has changed, which includes shuffling again, or the list was switched, or ten later choices have been in the history at once.
- Going back to before a change of shuffle, or a choice whose lap isn't restored, makes the lap that it began begin earlier. Shuffled, the entry that Previous left goes to its front. Unshuffled, it carries on after the entry that's current again. If it has a dragged or removed row, it keeps its rows as they are, behind the entry that Previous left and, if Previous went to an earlier place, all those in between.
- Going back into the lap before forgets any drags and removals in the one that's left. Entries that were added since the lap before ended join it, unless it's unshuffled and they're behind playback. If it's shuffled or has a dragged or removed row, they come last.
- Going back to before a switch of lists leaves the new list's lap as it is, with its drags and removals.
- A source entry that's dragged ahead of a hand-queued item becomes hand-queued, with a new id. A hand-queued item can't be dragged behind a source entry.
- Bringing up an entry drags its row in this lap to the top, so it becomes hand-queued if any item is. If it's already the top row of the upcoming list, even as the first of the next lap, nothing changes.
- Any other entry that's brought up with no row in this lap gets one, and counts as dragged. The exception is one that has played in this shuffled lap, even in a play that's been trimmed, whose item is queued by hand instead.
- The latest source entry to play can't be brought up, even if a hand-queued item has played since, or it's the top row.
- Previous to an entry that's waiting again, because it was brought up, takes its row out of the lap.
- Drags and removals of source rows last until the lap ends or shuffle changes.
- Unshuffled, playback follows the current entry when it's moved, and an entry that's added behind it waits for the next lap. Once a source row has been dragged or removed, the lap keeps the listener's order, and moves in the source show from the next lap.
- A new entry joins such a lap if it comes after the current entry in the source, or after any that's waiting. One that's added just behind playback waits for the next lap, even after Previous.
- In such a lap, a new entry goes straight after the nearest entry before it in the source that's waiting and wasn't itself dragged in this lap. If there's none, it goes straight before the nearest such entry after it, or else last. Entries that are added together keep the source's order. A row that's dropped where it was hasn't been dragged.
- Shuffled, a new entry joins the current lap at a random row. Later laps keep their order through an edit too, apart from the swap at a lap's start that keeps an entry from playing twice running.
- An entry that's removed from the source plays on if it's current, and Previous can still reach it, but it's never upcoming again.
- Unshuffled, playback keeps a removed entry's place through later edits, as the gap that leaves the most entries on the side where they were. If several do, it's the first, since playing an entry again is better than missing one.
- Unshuffled, Previous to a removed entry carries on at whichever comes first in the source, of the entries that it brings back and those that were still waiting. From a later lap, if none of them is left, it carries on at those that were appended since.
- That goes for a removed first entry too. But going back to before any entry of the list had played carries on at its start, with whatever has been added there. Only `switch_source` begins a new list.
- If a lap that isn't restored has ended since, unshuffled Previous to a removed entry carries on at whichever comes first in the source, of the entry that followed the removed one then, the entries that the undone play took, the entry that Previous leaves, and those still waiting.
- A choice whose lap isn't restored took only the chosen entry.
- The rule for Previous to a removed entry also covers a lap with a dragged or removed row. That lap gains all that lies between the place where it carries on and the entry that Previous leaves.
- Where README.md's rule on landmarks doesn't say which of two equal items was removed, and nor does the count of moves, `update_source` picks one. Equal items that were moved keep their order.
- A copy that's now after the last landmark can't be one from before the first, but it's still taken for any other that has left its place.
- Within the rule on landmarks, `update_source` takes as few items to have moved as it can. Past 100 moves, where dropping one copy of a song and adding a copy of another counts as a move, it may read in more. If landmarks keep their order, that's 100 in each stretch that they mark off.
- Saving twice gives the same bytes, and so does saving a queue that was just restored from them, unless they're in an older format.
- A save with a limit restores as if the history had been trimmed to it, and holds nothing that only the forgotten plays needed.
- A save opens as any kind of item that can read its items. So a record can gain a field, a save of Chars also opens as whole numbers, and one with no items opens as any kind.
- A save is judged first on whether it's intact, then on its format, and then on its items. So a newer save with a changed byte is damaged.
- Bytes that look intact are refused as damaged unless their queue keeps every rule. That includes one that has used over half of the ids that an Int can hold, since it could run out.
- A save opens in every later version, with the same upcoming list, shuffled laps too.
- A save in format 1 doesn't say which rows a shuffled lap had skipped or removed, so bringing one of those up queues it by hand, as if it had played.
- A save in format 1 or 2 doesn't tell the place of a removed first entry from the start of the list, so Previous to a place that it recorded there carries on at the start.
- Saving takes time in proportion to what's saved, and restoring takes time and memory in proportion to the bytes given.
