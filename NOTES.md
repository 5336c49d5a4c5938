# Notes

## Open questions
- Is the history a log, or the way back? It's taken to be the way back: Previous makes the last entry of the history current again, and what was current is upcoming again.
- What does Next do under repeat-one? It moves on, as it does with repeat off. Only an item that ends by itself plays again.
- Does a shuffle that's turned on partway through include what has already played? It does: it begins a new lap, in which only the latest source entry counts as played.
- Must a shuffled lap still play the entries that the listener skips over or removes from the upcoming list? It doesn't. They're back in the next lap.

## Rules that must always hold
1. The upcoming list is exactly what I'll hear if I keep pressing Next.
2. A shuffled lap plays each entry of my list once, and a song that's in it twice plays twice.
3. Turning shuffle on or off never changes what's playing, or the order of what I queued.
4. What I queued by hand plays before the rest, and is never lost unless I remove it.
5. The history has only what really played, in order, and Previous goes back through it.
6. Editing my list never interrupts what's playing, and doesn't reshuffle the rest of the lap.
