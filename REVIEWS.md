# Reviews

## 2027-01-07, at a4d27e3
I found one bug, at the edge of rule 8 in NOTES.md. No block was lost or shared, and nothing panicked.

In the cases below, the heap is 100 and the alignment is 1. Stock 0, "small", has blocks of 1, and stock 1, "large", has blocks of 20. There are no minimums, and the helper serves before each period begins. "Pinned" means: ask for 50 small in period 0, take 100 in period 1, and give back every other one, starting with the first. "Scattered" then gives back the other 50, last first. In those cases, scenes are announced or booked after that, in period 1.

### Bug: a scene that's moved to exactly a full lead ahead can miss its blocks on an idle heap
- **Input.** Scattered. Announce A, which needs 50 small in period 20, and B, which needs 1 large and 10 small in period 21. End period 14 and serve. Before period 15 begins, move A to 24 and B to 23. Both moves are accepted. In period 23, ask for 1 large.
- **The right answer** is a block, by rule 8 and README.md's "Leave it a full lead". Periods 15 to 22 are a full default lead, and all come after the last move. Throughout them, callers hold nothing, nothing is booked, B is the earliest scene and the helper is never late.
- **What it did.** It refused. In period 23, large has 0 ready and the heap has 40 free. B's large block is listed as a shortage.
- **How far it goes.** It's the same if the moves are made just after period 15 begins. B does get its block if they're made just before that serve, if they're to 25 and 24, or if B is withdrawn and announced again for 23. So it's off by one period. The rule does hold here if a lead is counted from the answer before its first period, but it doesn't say that.

### For the owner to decide
I ran each of these. They follow from what's written, but could hurt a user.
1. **A longer lead can cost a scene its blocks.** Pinned, with `lead_periods` at 30. A scene needs 1 large and 30 small in period 40. In period 20, take 30 small, give back every other one of the 80 that are held, and then the rest. After 19 idle periods, the scene still lacks its large block, with 70 free, since it used its one fresh start while callers were in the way. With a lead of 8, it gets the block. Rule 8's "a full default lead" can be read as any 8 periods. I took it to mean a plan that has the default lead. Should a scene get another fresh start once the way is clear?
2. **Putting a scene off can leave its blocks in the way of one that's now earlier.** With A and B as in the bug, move only A, to 22, in period 16. In period 21, B lacks its large block, while A has all 50 and the heap has 40 free. B wasn't moved, so README.md's warning doesn't cover it, and its limits don't name a later scene's blocks. Should a change of order give a fresh start back?
3. **A booking can wait until it lapses, though callers hold nothing.** Scattered. Book 1 large and 10 small for period 100, and 1 small for period 120, both with start 10. Both are still waiting in period 91, behind idle forecast blocks, with no shortage listed. The first lapses in period 92, and gets only ordinary blocks.
4. **A scene's id from another allocator is accepted.** Two allocators each have one scene, and the second's is a secured booking for period 100. Giving the first's id to the second's `move`, with period 40, returns true. In period 100 that booking has ended, and gets nothing. Using a booking or a block with the wrong allocator panics. Should an id?
5. **A shortage can be missing, false or stale.** If the helper stalls from period 20 to 30, a scene for period 30 has nothing ready and no shortage. With 4 large secured for period 19 and never taken, a scene that needs 3 in period 20 is listed as 2 short in that period, though 5 are ready. If it's then moved to 90, it stays listed until the next answer.
6. **Many scenes that end together make one slow answer.** With 50,000 bookings, half of them for one period, the swap that ended those took 0.6 s. It took 0.3 ms when their periods all differed. With 10,000 it took 23 ms, and with 2,000, 1 ms. README.md only says that the helper's calls take time in proportion to the bookings.

### What I tried
All of it ran from a program outside the package, after `stet add`.
- README.md's two programs on real threads, the second with its move.
- 300,000 random shows of 300 periods, with 23 million moves. They mixed bookings, withdrawals, ties, stalls, minimums and alignments, with leads, memories and booking limits from 0 up. I checked that no samples were overwritten, the heap added up, a secured booking got just its blocks, moves and lapses followed the rules, and no shortage went unlisted while the helper kept up.
- A heap of 2^32 - 1 items, as one block and as blocks of 65,535 and 65,536. That had the largest period, window, lead, memory and headroom, and a stock's name in wide characters.
- Slips in a scratch copy, to see what the claims allow. The changed functions' claims were still proved when bookings were secured ahead of due scenes, when a secured booking was also stocked as an announced scene, when `withdraw_booking` ignored most bookings, and when `withdraw` returned the opposite answer. The committed code has none of those slips.
