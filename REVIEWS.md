# Reviews
The bugs in both of these reviews have since been fixed. The points for the owner need no change.

## 2027-01-07, at a4d27e3
I found one bug, at the edge of rule 8 in NOTES.md. No block was lost or shared, and nothing panicked.

In the cases below, the heap is 100 and the alignment is 1. Stock 0, "small", has blocks of 1, and stock 1, "large", has blocks of 20. There are no minimums, and the helper serves before each period begins. "Pinned" means: ask for 50 small in period 0, take 100 in period 1, and give back every other one, starting with the first. "Scattered" then gives back the other 50, last first. In those cases, scenes are announced or booked after that, in period 1.

### Bug: a scene that's moved to exactly a full lead ahead can miss its blocks on an idle heap
- **Input.** Scattered. Announce A, which needs 50 small in period 20, and B, which needs 1 large and 10 small in period 21. End period 14 and serve. Before period 15 begins, move A to 24 and B to 23. Both moves are accepted. In period 23, ask for 1 large.
- **The right answer** is a block, by rule 8 and README.md's "Leave it a full lead". Periods 15 to 22 are a full default lead, and all come after the last move. Throughout them, callers hold nothing, nothing is booked, B is the earliest scene and the helper is never late.
- **What it did.** It refused. In period 23, large has 0 ready and the heap has 40 free. B's large block is listed as a shortage.
- **How far it goes.** It's the same if the moves are made just after period 15 begins. B does get its block if they're made just before that serve, if they're to 25 and 24, or if B is withdrawn and announced again for 23. So it's off by one period. The rule does hold here if a lead is counted from the answer before its first period, but it doesn't say that.

### For the owner to decide
I ran each of these. They follow from what's written, but could hurt a user.
1. **A longer lead can cost a scene its blocks.** Pinned, with `lead_periods` at 30. A scene needs 1 large and 30 small in period 40. In period 20, take 30 small, give back every other one of the 80 that are held, and then the rest. After 19 idle periods, the scene still lacks its large block, with 70 free, since it used its one fresh start while callers were in the way. With a lead of 8, it gets the block. Rule 8's "a full default lead" can be read as any 8 periods. I took it to mean a plan that has the default lead. Should a scene get another fresh start once the way is clear?
2. **Putting a scene off can leave its blocks in the way of one that's now earlier.** With A and B as in the bug, move only A, to 22, in period 16. In period 21, B lacks its large block, while A has all 50 and the heap has 40 free. B wasn't moved, so README.md's warning doesn't cover it, and its limits don't name a later scene's blocks. Should a change of order give a fresh start back?
3. **A booking can wait until it lapses, though callers hold nothing.** Scattered. Book 1 large and 10 small for period 100, and 1 small for period 120, both with start 10. Both are still waiting in period 91, behind idle forecast blocks, with no shortage listed. The first lapses in period 92, and gets only ordinary blocks.
4. **A scene's id from another allocator is accepted.** Two allocators each have one scene, and the second's is a secured booking for period 100. Giving the first's id to the second's `move`, with period 40, returns true. In period 100 that booking has ended, and gets nothing. Using a booking or a block with the wrong allocator panics. Should an id?
5. **A shortage can be missing, false or stale.** If the helper stalls from period 20 to 30, a scene for period 30 has nothing ready and no shortage. With 4 large secured for period 19 and never taken, a scene that needs 3 in period 20 is listed as 2 short in that period, though 5 are ready. If it's then moved to 90, it stays listed until the next answer.
6. **Many scenes that end together make one slow answer.** With 50,000 bookings, half of them for one period, the swap that ended those took 0.6 s. It took 0.3 ms when their periods all differed. With 10,000 it took 23 ms, and with 2,000, 1 ms. README.md only says that the helper's calls take time in proportion to the bookings.

### What I tried
All of it ran from a program outside the package, after `stet add`.
- README.md's two programs on real threads, the second with its move.
- 300,000 random shows of 300 periods, with 23 million moves. They mixed bookings, withdrawals, ties, stalls, minimums and alignments, with leads, memories and booking limits from 0 up. I checked that no samples were overwritten, the heap added up, a secured booking got just its blocks, moves and lapses followed the rules, and no shortage went unlisted while the helper kept up.
- A heap of 2^32 - 1 items, as one block and as blocks of 65,535 and 65,536. That had the largest period, window, lead, memory and headroom, and a stock's name in wide characters.
- Slips in a scratch copy, to see what the claims allow. The changed functions' claims were still proved when bookings were secured ahead of due scenes, when a secured booking was also stocked as an announced scene, when `withdraw_booking` ignored most bookings, and when `withdraw` returned the opposite answer. The committed code has none of those slips.

## 2027-01-07, second review, at be3a9a3
I looked mainly at what a scene gets when it can't have everything, and found three bugs there. A fourth is like the last review's bug, but needs no move. Nothing panicked.

The setup is the last review's. Bugs 1 to 3 add stock 2, "mid", whose blocks are 10 unless a case says otherwise. "Runs of N" means: ask for 50 small in period 0, take 100 in period 1, give back the first N of every 25, and keep the rest. That leaves four runs of N, each too short for a large block.

### Bug 1: a scene can get none of its small blocks, because a large need is listed first
- **Input.** Runs of 10. Announce a scene for period 20 that needs 2 large and 30 small, in that order.
- **The right answer** is 30 small ready in period 20, and a shortage of just the 2 large. They fit, and nothing else is using the memory. The ticket on fresh starts (dcdd723) has a scene that's still short "stocked with what fits", and README.md's limits only put a large block at risk.
- **What it did.** From period 13 to 20 nothing is ready, the heap has 40 free, and both needs are listed as wholly short. Small had 40 ready in period 12, so announcing the scene is what emptied it.
- **How far it goes.** It gets all 30 if small is listed first, or with runs of 11. It also happens at README.md's sizes: with room for just 40 voices, all apart, a scene that needs 4 delays and then 30 voices is refused all 30.

### Bug 2: a fresh start takes an earlier scene's block, and a later scene gets its place
- **Input.** Runs of 17. Announce A, which needs 4 mid and 3 large in period 20, and B, which needs 8 small in period 21. In period 20, ask for 4 mid.
- **The right answer** is 4. By rule 9, making room never takes an earlier scene's blocks for a later scene, and README.md says that they're placed again "earliest scene first". There's even room for B's 8 beside them.
- **What it did.** It gave 3. A has all 4 mid in period 13, and only 3 from period 14, after its fresh start, while B has its 8 small. Without B, A gets all 4.

### Bug 3: after a fresh start, a scene still lacks a block that there's a free run for
- **Input.** Mid has blocks of 15. Runs of 15. Announce a scene for period 20 that needs 1 large and 4 mid, in that order. In period 20, ask for 4 mid.
- **The right answer** is 4, one in each run. NOTES.md says that memory that its large blocks have no run for goes to its smaller ones.
- **What it did.** It gave 3, and listed 1 mid as short, with the fourth run of 15 free. With mid listed first, it gives 4.

### Bug 4: rule 8 fails when earlier scenes are withdrawn just as a scene's lead begins
- **Input.** Scattered. Announce A, which needs 50 small in period 20, B, which needs 1 large and 5 small in period 20, and C, which needs 1 large and 50 small in period 23. End period 14 and serve. Before period 15 begins, withdraw A and B. In period 23, ask for 1 large.
- **The right answer** is a block, by rule 8. Throughout periods 15 to 22, callers hold nothing, nothing is booked, C is the only scene and the helper is never late.
- **What it did.** It refused, with 50 free, and listed the shortage. C gets its block if they're withdrawn just before that serve. So mending moves alone won't make rule 8 true.

### For the owner to decide
I ran each of these. They follow from what's written, but could hurt a user.
1. **A scene that has had its blocks can starve another stock for the rest of its window.** Take 5 small and give them back in every period. A scene needs 3 large in period 20, and takes and keeps them then. By period 79, small has 5 refusals if the window is 1, and 245 if it's 50, with 20 free meanwhile. Withdrawing the scene once it has played looks like the remedy, but README.md doesn't say to.
2. **A scene whose blocks have no run starves the later scenes.** Runs of 10. One scene needs 2 large in period 20, and a second needs 4 mid then. Neither gets anything, though all four runs are free.
3. **Nothing clears the way for a forecast.** Scattered. From period 2, ask for 1 large in every period. It's refused 201 times, until period 203, though callers hold nothing and the heap has 40 free. Rule 5 reads as if it would be served, and README.md's limits don't name this.
4. **A helper that stalls for less than half the lead can still miss a scene.** Ask for 50 small in period 0, and announce 1 large for period 42. If the helper serves before every fourth period, the block isn't there. When scattered, every third period is enough to miss one for period 40. The shortage is listed.
5. **`alignment` counts from the heap's start, which isn't itself aligned to it.** With `u8` items and an alignment of 4,096, blocks' addresses ended in a00 and 3c0. Every address that I read was a multiple of 64. plan.stet only says that blocks "start at multiples of this".

### What I tried
All but the demo ran from programs outside the package, after `stet add`.
- 100,000 random heaps that callers had left in pieces. I compared a scene alone, with its needs reversed, and with a later scene. In 321, its own order did strictly worse than the reverse, and in 5, the later scene cost it a block.
- 1.2 million shows for rule 8 with no moves. Just before the lead, earlier scenes ended or were withdrawn, bookings ended, or the helper came out of a stall. It answered between periods, within them or both. Only the withdrawals broke the rule.
- 29 ways to lose a block, through lists, maps, optionals, early exits and failures. None compiled.
- `edit_two` on every pair of 20 blocks, with records as items and alignments of 1, 3 and 16. A report whose stocks' names were empty or repeated, or had a tab or a line break. Plans of up to 5,000 stocks, which took under 1 ms a period.
- The demo and README.md's two programs on a single core. All three finished, and the demo printed README.md's report.
