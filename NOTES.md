# Notes

## Open questions
None.

## Rules that must always hold
1. Within a period, the audio thread never takes a lock, allocates or searches the shared heap. Taking or returning a block costs a few steps, however large the heap is.
2. An empty stock refuses at once, and every refusal is counted. A stock that has a block never refuses.
3. Every block is in exactly one place: the heap, a stock, the batch or a caller's hands. Nobody's samples are overwritten through another block, and no memory goes missing.
4. Announced needs are refilled before forecast ones. No stock gets a forecast block while an announced need is short, and forecasts give up their memory if that would cover a block that a need or a minimum lacks.
5. Returned memory is merged, so what small blocks once used can serve a large one.
6. The audio thread never waits for the helper's answer. It carries on with what it has.
7. The report tells the truth about how close each stock came to running dry.
8. With no minimums in the plan, a scene has all its blocks by its period if, throughout a full default lead, callers hold nothing, no earlier scene is due and the helper answers every period.
9. Making room never takes a stock's minimum, or an earlier scene's blocks for a later scene.

## Other rules
- A returned block goes straight back to its stock. Only what's over the target goes to the helper, when a period ends.
- A burst is the rise in blocks in use between two swaps, plus the refusals. So it grows if the helper is slow, and a request that's retried counts each time. An announced scene's burst counts too.
- With `memory_periods` at 0, there are no forecasts.
- When the heap is tight, each stock's forecast gets an equal amount of memory, and what one doesn't need goes to the others. A stock whose block is larger than that amount may get no forecast.
- A scene calls back just the forecast blocks that it needs. If it's still short because callers hold the memory or the free space is in pieces, it calls back all of them, until it's met or over.
- If a scene still lacks a block because the free space is in pieces, it gets one fresh start. Its blocks and those of the later due scenes are called back, and are listed as shortages meanwhile. From then on, each of those scenes is stocked largest first, and memory that its large blocks have no run for goes to its smaller ones. The later ones keep their own fresh starts.
- A fresh start is only made if its refill would arrive by the scene's period, were the next swap to take as long as the last. It isn't used up while there's nothing to call back.
- If a stock lacks a block for its minimum because the free space is in pieces, every forecast block is called back, and the next answer restocks them. If that answer leaves the stock under its minimum, it causes no other such call for `memory_periods`. With no forecast blocks in stock, there's no call. Announced blocks stay.
- When the minimums don't all fit, each stock keeps what it has of its own, and they're refilled in the plan's order. Of two scenes for the same period, the one that was announced first is the earlier.
- An announcement is refused if it names an unknown stock, couldn't fit beside the minimums, or is over as of the last batch.
- Announced blocks aren't set aside within a stock, and any request can take them. Each swap replaces them until the scene's window ends.
- A scene is stocked by the first batch that's sent within its lead.
- `late_periods` counts period 0 if the helper hasn't served once by then.
