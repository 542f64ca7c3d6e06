# Notes

## Rules that must always hold
1. Within a period, the audio thread never takes a lock, allocates or searches the shared heap. Taking or returning a block costs a few steps, however large the heap is and however many bookings there are.
2. An empty stock refuses at once, and every refusal is counted. A stock that has a ready block never refuses. Booked blocks aren't ready ones.
3. Every block is in exactly one place: the heap, a stock, a booking, the batch or a caller's hands. Nobody's samples are overwritten through another block, and no memory goes missing.
4. Announced needs are refilled before forecast ones. No stock gets a forecast block while an announced need is short, and forecasts give up their memory if that would cover a block that a need or a minimum lacks.
5. Returned memory is merged, so what small blocks once used can serve a large one.
6. The audio thread never waits for the helper's answer. It carries on with what it has.
7. The report tells the truth about how close each stock came to running dry.
8. With no minimums in the plan, a scene has all its blocks by its period if, throughout a full default lead, callers hold nothing, no blocks are booked, no earlier scene is due and the helper answers every period. For a scene that's moved, that lead has to come after its last move. A withdrawal or a move can be at any moment before the lead's first period begins. A withdrawn booking's blocks count as booked until they become ready ones.
9. Making room never takes a stock's minimum. A later scene never gets an earlier scene's blocks that way, and its own never take a run that the earlier one could use for a block that it lacks.
10. Once a booking is secured, each of its blocks is there for it alone, in every period that begins afterward, until it's taken or the booking ends. That's so however late the helper is.
11. A move loses no scene, doubles none, and alters no other's period, needs or window. A refused one changes nothing.
12. The answer for a scene's period leaves it lacking no block that the heap has a free run for, however its needs were listed, unless a minimum or an earlier scene is short.

## Other rules
### Minimums and forecasts
- A burst is the rise in blocks in use between two swaps, plus the refusals. So it grows if the helper is slow, and a request that's retried counts each time. An announced scene's burst counts too.
- With `memory_periods` at 0, there are no forecasts.
- When the heap is tight, each stock's forecast gets an equal amount of memory, and what one doesn't need goes to the others. A stock whose block is larger than that amount may get no forecast.
- When the minimums don't all fit, each stock keeps what it has of its own, and they're refilled in the plan's order.
- The forecast blocks are only called back for a minimum if the free space is in pieces and there are some in stock. The next answer restocks them. If it leaves that stock under its minimum, the stock causes no other such call for `memory_periods`.

### Scenes
- A scene is stocked by the first batch that's sent within its lead.
- A scene calls back just the forecast blocks that it needs. If it's still short because callers hold the memory or the free space is in pieces, it calls back all of them, until it's met or over.
- A fresh start is only made if the free space is in pieces, and isn't used up while there's nothing to call back. The later scenes that it calls back keep their own. Each scene that it calls back is stocked largest first from then on, wherever it's moved.
- A scene that takes what fits takes its largest blocks first. If a minimum or an earlier scene is short, it only gets as many as its own share of the memory covers.
- A scene that's held back for an earlier one isn't even given a run that's too short for that one. It keeps the blocks that it has, and the rest are listed as shortages.

### Bookings
- A secured booking counts toward `max_bookings` even when all its blocks have been taken.
- A booking's blocks are placed largest first, and its needs for one stock add up. A try that fails leaves the heap as it was.
- The forecasts give up memory for the first booking that's left waiting, even when it's only waiting because a minimum or a scene is short.
- A booking is stocked by the answer in which it lapses, as a scene that was announced when it was booked.
- The rules on sharing memory and making room treat booked blocks as ones that callers hold. That includes the answer that makes them ready ones.
- A booking's blocks can be taken before its period, and after it has ended, until the answer that makes them ready arrives. One that's given back is like any other block.

### Moves
- Moving a booking's scene by its id, `booking.scene`, moves the booking too. A lapsed one is waiting again even if it's moved to the period that it had.
- Until the answer after a move, the shortages are those of the last answer.
- A move gives a scene its fresh start back just when it was used in answer to a batch from before the new lead, or the last batch is the new lead's first.
- Moving or withdrawing a scene gives one that was behind it its fresh start back, just when the last batch is the first of that one's lead.

### Reports
- `late_periods` counts period 0 if the helper hasn't served once by then.
- The report's text has a "booked" column only while some stock has untaken booked blocks. A stock whose requests all got booked blocks reads "only booked".
