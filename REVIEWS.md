# Reviews

## 2027-01-08, of 572e086
One minor bug, which needs a crafted save. I found none that ordinary calls can reach.

### Bug
**1. A crafted save is accepted, and that queue's own later saves are refused as damaged.**
- Input: make a `PlayQueue<Text>` of "a" to "f". Call `next()`, `shuffle(1)`, `remove(0)`, `remove(0)`, `play_source(1)` and `save()`, which gives 164 bytes. Change the byte at offset 112 from 3 to 5, and put the CRC-32 of the first 160 bytes in the last four, little-endian. Restore those bytes, call `previous()`, and restore that queue's `save()`.
- Right answer: either the first restore fails with `:damaged`, or the second succeeds. NOTES.md's rules 9 and 10 say that whatever is restored keeps all the rules, which include reopening as it was. README.md says that an intact save with the right items is never refused.
- What it did: the first restore succeeds, and Previous makes a current, with b c e upcoming. The second restore, of bytes that nobody altered, fails with `:damaged`, so the listener loses the queue. It still fails after `next()` and `trim_history(0)`. Saves open again after another `shuffle`.

### For the owner to decide
Each of these follows the ticket or NOTES.md, but could hurt a listener. The source is a b c d e f, with a playing, unless it says otherwise. A star marks a hand-queued item.
1. **A friend's edit can get ahead of a song that was brought up.** `shuffle(3)`, bring up e, and append X: X e c b f d are upcoming. That happened for 98 of 600 seeds. Shuffling, unshuffling or choosing also forgets that a source row was brought up. Rule 12 reads as if the song would still play next.
2. **A double tap can queue a song twice.** Queue Q, and bring up d twice: d* d* Q* b c e f. With nothing queued, the second tap changes nothing.
3. **Bringing up what's already next can play it twice running.** With a b c under repeat-all and c playing, a is the top row. Bring up a, and Next plays a, a, b, c.
4. **A song that has played in this shuffled lap is queued by hand** (NOTES.md's open question), and so is each song that's brought up while it waits. `shuffle(1)`, Next, and bring up a, a again and e: e* a* a* f b c. Those three stay after a is removed from the source, and after a switch of lists.
5. **Previous can use up a song that was brought up.** With d playing, bring up c: c e f. Previous makes c current, with d e f upcoming.
6. **Previous doesn't quite undo a skip among hand-queued items.** Queue P and Q, skip to Q, and press Previous: Q* P* b c d e f.

### What I tried
All through callers that aren't committed. Nothing but the bug above went wrong.
- 300,000 sessions of 100 calls, each with its own mix of calls, beside a twin that was saved and restored after every call, with and without a limit.
- 20,000 sessions, with 72,000 calls of `bring_up`, checked for its refusals, its rows and the next lap. They also compared `update_source` on lists of repeats with a plain longest common subsequence.
- 8,000 saves written by the format 1 version (5d8c92a). Each opened, and gave that version's answers for 30 more calls.
- 430,000 saves with a byte changed and the checksum mended. About 11,000 that opened were played on, and reopened after every call.
- A million entries: 30 large updates with many repeats (under 2 s each), long skips, bringing up, 200,000 removals, twelve choices, a skip to the largest Int, and saving. Also a million hand-queued items.
- Sources of no entry and of one, and saves of empty texts, extreme Ints, and records with a NaN, lists and optionals.
