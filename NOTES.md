# Notes

## Open questions
SPEC.md is a short brief, so these were decided here.
- **May the audio thread take a lock between periods?** The spec only rules one out within a period, so it does. The lock covers the swap of one batch, and none of the helper's work.
- **Does a stock's minimum outrank an announcement?** Yes. A minimum isn't a forecast, and it's what keeps the scene that's playing alive while a large one is prepared.

## Rules that must always hold
1. Within a period, the audio thread never takes a lock, allocates or searches the shared heap. Taking or returning a block costs a few steps, however large the heap is.
2. An empty stock refuses at once, and every refusal is counted. A stock that has a block never refuses.
3. Every block is in exactly one place: the heap, a stock, the batch or a caller's hands. Nobody's samples are overwritten through another block, and no memory goes missing.
4. Announced needs are refilled before forecast ones. No stock gets a forecast block while an announced need is short.
5. Returned memory is merged, so what small blocks once used can serve a large one.
6. A late helper never stops the sound. The audio thread carries on with what it has.
7. The report tells the truth about how close each stock came to running dry.
