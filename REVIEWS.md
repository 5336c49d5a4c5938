# Reviews

## 2027-01-08, of 572e086
One minor bug, which needs a crafted save. I found none that ordinary calls can reach.

### Bug
**1. A crafted save is accepted, and that queue's own later saves are refused as damaged.**
- Input: make a `PlayQueue<Text>` of "a" to "f". Call `next()`, `shuffle(1)`, `remove(0)`, `remove(0)`, `play_source(1)` and `save()`, which gives 164 bytes. Change the byte at offset 112 from 3 to 5, and put the CRC-32 of the first 160 bytes in the last four, little-endian. Restore those bytes, call `previous()`, and restore that queue's `save()`.
- Right answer: either the first restore fails with `:damaged`, or the second succeeds. NOTES.md's rules 9 and 10 say that whatever is restored keeps all the rules, which include reopening as it was. README.md says that an intact save with the right items is never refused.
- What it did: the first restore succeeds, and Previous makes a current, with b c e upcoming. The second restore, of bytes that nobody altered, fails with `:damaged`, so the listener loses the queue. It still fails after `next()` and `trim_history(0)`. Saves open again after another `shuffle`.

### For the owner to decide
Each of these follows the ticket or NOTES.md, but could hurt a listener. The source is a b c d e f, with a playing, unless it says otherwise. A star marks a hand-queued item.
1. **A friend's edit can get ahead of a song that was brought up.** `shuffle(3)`, bring up e, and append X: X e c b f d are upcoming. That happened for 98 of 600 seeds. Shuffling, unshuffling or choosing also forgets that a source row was brought up. Rule 12 reads as if the song would still play next.
2. **A double tap can queue a song twice.** Queue Q, and bring up d twice: d* d* Q* b c e f. With nothing queued, the second tap changes nothing.
3. **Bringing up what's already next can play it twice running.** With a b c under repeat-all and c playing, a is the top row. Bring up a, and Next plays a, a, b, c.
4. **A song that has played in this shuffled lap is queued by hand** (NOTES.md's open question), and so is each song that's brought up while it waits. `shuffle(1)`, Next, and bring up a, a again and e: e* a* a* f b c. Those three stay after a is removed from the source, and after a switch of lists.
5. **Previous can use up a song that was brought up.** With d playing, bring up c: c e f. Previous makes c current, with d e f upcoming.
6. **Previous doesn't quite undo a skip among hand-queued items.** Queue P and Q, skip to Q, and press Previous: Q* P* b c d e f.

### What I tried
All through callers that aren't committed. Nothing but the bug above went wrong.
- 300,000 sessions of 100 calls, each with its own mix of calls, beside a twin that was saved and restored after every call, with and without a limit.
- 20,000 sessions, with 72,000 calls of `bring_up`, checked for its refusals, its rows and the next lap. They also compared `update_source` on lists of repeats with a plain longest common subsequence.
- 8,000 saves written by the format 1 version (5d8c92a). Each opened, and gave that version's answers for 30 more calls.
- 430,000 saves with a byte changed and the checksum mended. About 11,000 that opened were played on, and reopened after every call.
- A million entries: 30 large updates with many repeats (under 2 s each), long skips, bringing up, 200,000 removals, twelve choices, a skip to the largest Int, and saving. Also a million hand-queued items.
- Sources of no entry and of one, and saves of empty texts, extreme Ints, and records with a NaN, lists and optionals.

## 2027-01-08, a second review, of 581233c
Three bugs, all from ordinary calls. The first two need a list with a repeated item, such as a jingle J between songs. Each queue is a `PlayQueue<Text>`, unshuffled and with repeat off, unless it says otherwise.

### Bugs
**1. An update that drops played songs and appends new ones can skip songs that haven't played.**
- Input: the source is a J b J c J d J e. Press Next eight times, so that the J between d and e is playing, and e is upcoming. Call `update_source` with d J e J f J g J h, which drops the first six entries and appends J f J g J h.
- Right answer: e J f J g J h are upcoming, as they are if the same edit is made in two updates. Nothing moved, and the playing J still has both its neighbors, which each appear once. README.md says that the call works out the edits, and NOTES.md lets playback jump to another copy's place only past 100 moves. By its way of counting, this edit has three.
- What it did: only h is upcoming. The playing entry's id is now on the J between g and h. Next plays h and then returns false, so e, f and g never play, and nothing warns the caller.

**2. `update_source` takes the wrong one of two equal items, even where their neighbors tell them apart.** This happens when an edit only removes one stretch, or only adds one.
- Input, in three cases:
  1. The source is a J b J c. Press Next three times, so that b is playing and J c are upcoming. Update it to J c.
  2. With the same source, call `shuffle(29)` and press Next twice, which plays the second J and then c. Update it to J c.
  3. The source is a b c, with a playing. Update it to X a Y a b c.
- Right answer: J c, nothing, and b c are upcoming. NOTES.md lets the call pick a copy only where it "can't tell from their neighbors". Here the second J still has c after it, and the first has lost both its neighbors. In case 3, only the second a is followed by b. `remove_source(0)` three times gives the right answer for case 1, and `insert_source` does for case 3.
- What it did:
  1. Only c is upcoming, so the J that was waiting loses its turn. The J in the source has the id of the one that was removed.
  2. J is upcoming, so the only J that's left plays twice in one shuffled lap. With `shuffle(33)` it loses its turn instead.
  3. Y a b c are upcoming, so playback has jumped back to the new copy, and a plays again.

**3. Minor: Previous to a removed first entry takes in an entry that was added behind playback.**
- Input: the source is a b c d e f. Call `next()`, `remove_source(0)`, `next()`, `insert_source(0, ["X"])` and `previous()`.
- Right answer: a is current, and b c d e f are upcoming. NOTES.md says that Previous to a removed entry carries on at the first "of the entries that it brings back and those that were still waiting", and X is neither. That's the answer if a is removed after the second `next()` instead.
- What it did: X b c d e f are upcoming. Nothing is lost, so the owner may prefer to change the rule.

### For the owner to decide
Each of these follows NOTES.md, but could hurt. The source is a b c d e f, with a playing, unless it says otherwise.
1. **Previous can end the lap.** Press Next, move a to the end of the source, and press Previous: a is current, and nothing is upcoming, though c d e f haven't played. README.md names this exception, but NOTES.md says that what was current is upcoming again.
2. **Shuffle on and off can drop the songs that were waiting behind one that was brought up.** Bring up f and press Next: b c d e are upcoming. After `shuffle(1)` and `unshuffle()`, nothing is.
3. **Removing the playing song while the played ones go to the back can end the lap.** With d playing, update the source to e f X a b c: nothing is upcoming, though e, f and X haven't played.
4. **A list that's empty for a moment, as after a failed fetch, forgets its lap.** `shuffle(1)` before the first play, and press Next four times. Update to no items and then to the same six: all six are upcoming with new ids, the playing song too.
5. **Two costs that README.md doesn't give,** measured on a million entries. Fifty rounds of skipping to near the end and choosing the first entry take 438 MB, or 855 MB shuffled, despite the limit of ten choices. Near the end of a shuffled lap under repeat-all, each `upcoming(20)` takes nearly a tenth of a second.

### What I tried
All from a separate project that took the package by `stet add`, and isn't committed. I left crafted and older saves to the first review.
- 40,000 updates built from a known answer, which drop a played start of the list, and in half of them append as many. Those without repeats were all right. The others led to bug 1.
- 100,000 unshuffled sessions under repeat-all (1.7 million calls), beside a model written from NOTES.md. They mixed skips, choices, Previous, drags, removals, bringing up, and inserting, removing and moving in the source. Bug 3 accounts for every difference. The model leaves out Previous to a removed entry in a lap with a dragged or removed row, or with nothing left to carry on at.
- 60,000 seeds in a row, for any link between the laps of neighboring seeds, or between a lap and the next. I found none beyond the swap at a lap's start.
- Saves of 15 more kinds of item, such as empty records, variants, optionals, tuples, Sets, Maps and a 20 MB item. A record that gains a field opens, and so does one with a new version and an `upgrade`, once its line says `is_saved = true`, as the compiler asks.
- A million each of Previous, choices, shuffles and trims on a short list, and half a million short skips on a long one. Each run took under 2 s.
- Both of README.md's examples, which build and print what they say.
