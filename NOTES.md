# Notes

## Open questions
None.

## Rules that must always hold
1. The upcoming list is exactly what I'll hear if I keep pressing Next.
2. A shuffled lap plays each entry of my list once, and a song that's in it twice plays twice.
3. Turning shuffle on or off never changes what's playing, or the order of what I queued.
4. What I queued by hand plays before the rest, and is never lost unless I remove it.
5. The history has only what really played, in order, and Previous goes back through it.
6. Editing my list never interrupts what's playing, and doesn't reshuffle the rest of the lap.
7. Previous straight after a choice gives me back exactly the upcoming list that I had, unless the choice was the first play.
8. Adding to my list never reorders the rows that were already waiting.
9. After I close the player and open it again, everything goes on exactly as if I hadn't, apart from history that I chose not to save.
10. A damaged save is refused, and whatever is restored keeps all the rules of a queue.
11. Saving never changes what's playing, what has played or what's to come.
12. Straight after I bring a song up, it's the one that Next plays. A later call can displace it.
13. Bringing a song up never interrupts what's playing, and never drops or reorders the other rows that were waiting.
14. Dropping a played start of my list and appending more loses no waiting entry, if it has landmarks, all in the part that's kept. A landmark is an item that's in each version exactly once.
15. Bringing up the entry that's already next changes nothing.
16. Whatever save opens, that queue's later saves open too, short of the limit on ids.

## Other rules
These are the rules that neither SPEC.md nor README.md gives.

### Playing and repeating
- When nothing is left to play, the last item stays current.
- Under repeat-one, Next moves on as it does with repeat off. Only an item that ends by itself plays again, hand-queued or not, and it's in the history once.
- Under repeat-all, each shuffled lap has a fresh order. Hand-queued items don't repeat.

### Changing the upcoming list
- Source rows that are skipped over or removed wait for the next lap, shuffled or not. A change of shuffle begins a new lap, so it forgets drags and removals too.
- A source entry that's dragged ahead of a hand-queued item becomes hand-queued, with a new id. A row that's dropped where it was hasn't been dragged.
- The latest source entry to play can't be brought up even if it's the top row.

### Editing the source
- Unshuffled, an entry that's added behind playback waits for the next lap, even after Previous. Once a source row has been dragged or removed, moves in the source show only from the next lap, and a new entry joins this one if it comes after the current entry in the source, or after any that's waiting.
- In a lap with a dragged or removed row, a new entry goes straight after the nearest entry before it in the source that's waiting and wasn't itself dragged in this lap. If there's none, it goes straight before the nearest such entry after it, or else last. Entries that are added together keep the source's order.
- An edit can change which two entries swap at the start of a later shuffled lap, to keep one from playing twice running.
- An entry that's removed from the source is never upcoming again, though Previous can still reach it. If playback was on it, unshuffled playback keeps its place through later edits, as the gap that leaves the most entries on the side where they were. If several do, it's the first, since playing an entry again is better than missing one.
- `update_source` keeps equal items that were moved in their order. Past 100 moves it may read in more than there were. Dropping one copy of a song and adding a copy of another counts as a move, and if landmarks keep their order, the limit is for each stretch that they mark off.

### Previous
- Previous returns a hand-queued item to the front of the queue, and a source entry to its lap, behind the hand-queued items. But what was current isn't always upcoming again. It may have left the source, or have no turn left in the lap that Previous goes back into. And an unshuffled lap that follows the source leaves out whatever is now behind the entry that Previous returns to.
- Going back into the lap before, from a later lap or from a choice, forgets any drags and removals in the one that's left. Entries that were added since the lap before ended join it, unless it's unshuffled and they're behind playback. If it's shuffled or has a dragged or removed row, they come last.
- A *restart* is a change of shuffle, which includes shuffling again, a switch of lists, or a choice that no longer keeps its lap because ten later ones have been in the history at once. Going back past one makes the lap that it began begin earlier. A lap with a dragged or removed row keeps its rows as they are, behind the entry that Previous left and all that lies between that entry and the earlier place where it carries on. Going back past a switch leaves the new list's lap as it is.
- Unshuffled, Previous to a removed entry carries on at whichever comes first in the source, of the entries that the undone play took and those that were still waiting in its lap. From a later lap, if none of them is left, it carries on at those that were appended since. Past a restart, the entry that followed the removed one and the entry that Previous leaves count too, a choice took only the chosen entry, and the rule also covers a lap with a dragged or removed row.
- Going back to before any entry of the list had played carries on at its start, with whatever has been added there. An updated list is still the same list, even if none of its entries is left.

### Saving
- A save opens as any kind of item that can read its items. So a save of Chars also opens as whole numbers, and one with no items opens as any kind.
- A save is judged first on whether it's intact, then on its format, and then on its items. So a newer save with a changed byte is damaged.
- A save that has used over half of the ids that an Int can hold is refused as damaged, since it could run out.
- A save in format 1 doesn't say which rows a shuffled lap had skipped or removed, so bringing one of those up queues it by hand, as if it had played.
- A save in format 1 or 2 doesn't tell the place of a removed first entry from the start of the list, so Previous to a place that it recorded there carries on at the start.
- Restoring takes time and memory in proportion to the bytes given, whatever they are.
