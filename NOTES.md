# Notes

## Rules that must always hold
1. Within a period, the audio thread never takes a lock, allocates or searches the shared heap. Taking or returning a block costs a few steps, however large the heap is and however many bookings there are.
2. An empty stock refuses at once, and every refusal is counted. A stock that has a ready block never refuses. Booked blocks aren't ready ones.
3. Every block is in exactly one place: the heap, a stock, a booking, the batch or a caller's hands. Nobody's samples are overwritten through another block, and no memory goes missing.
4. Announced needs are refilled before forecast ones. No stock gets a forecast block while an announced need is short, and forecasts give up their memory if that would cover a block that a need or a minimum lacks.
5. Returned memory is merged, so what small blocks once used can serve a large one.
6. The audio thread never waits for the helper's answer. It carries on with what it has.
7. The report tells the truth about how close each stock came to running dry.
8. With no minimums in the plan, a scene has all its blocks by its period if, throughout a full default lead, callers hold nothing, no blocks are booked, no earlier scene is due and the helper answers every period. For a scene that's moved, that lead has to come after its last move. A withdrawal or a move can be at any moment before the lead's first period begins. A withdrawn booking's blocks count as booked until they become ready ones.
9. Making room never takes a stock's minimum. A later scene never gets an earlier scene's blocks that way, and its own never take a run that the earlier one could use for a block that it lacks.
10. Once a booking is secured, each of its blocks is there for it alone, in every period that begins afterward, until it's taken or the booking ends. That's so however late the helper is.
11. A move loses no scene, doubles none, and alters no other's period, needs or window. A refused one changes nothing.
12. The answer for a scene's period leaves it lacking no block that the heap has a free run for, however its needs were listed, unless a minimum or an earlier scene is short.

## Other rules
- A returned block goes straight back to its stock. Only what's over the target goes to the helper, when a period ends.
- A burst is the rise in blocks in use between two swaps, plus the refusals. So it grows if the helper is slow, and a request that's retried counts each time. An announced scene's burst counts too.
- With `memory_periods` at 0, there are no forecasts.
- When the heap is tight, each stock's forecast gets an equal amount of memory, and what one doesn't need goes to the others. A stock whose block is larger than that amount may get no forecast.
- A scene calls back just the forecast blocks that it needs. If it's still short because callers hold the memory or the free space is in pieces, it calls back all of them, until it's met or over.
- If a scene still lacks a block because the free space is in pieces, it gets one fresh start. Its blocks and those of the later due scenes are called back, and are listed as shortages meanwhile. From then on, each of those scenes is stocked largest first. The later ones keep their own fresh starts.
- Memory that a scene's large blocks have no run for is kept free for them at first, in case callers clear the way. It goes to the scene's smaller blocks once a fresh start has called its blocks back, or else when another answer would come after its period, were the next swap to take as long as the last. The scene then gets every block that there's a run for, largest first. If a minimum or an earlier scene is short, it only gets as many as its own share of the memory covers.
- While a scene lacks a block that the heap has a run for, no block is placed for a later scene, even in a shorter run. The later one keeps the blocks that it has, and the rest are listed as shortages.
- A fresh start is only made if its refill would arrive by the scene's period, were the next swap to take as long as the last. It isn't used up while there's nothing to call back.
- If a stock lacks a block for its minimum because the free space is in pieces, every forecast block is called back, and the next answer restocks them. If that answer leaves the stock under its minimum, it causes no other such call for `memory_periods`. With no forecast blocks in stock, there's no call. Announced blocks stay.
- When the minimums don't all fit, each stock keeps what it has of its own, and they're refilled in the plan's order. Of two scenes for the same period, the one that was first announced or booked is the earlier, whichever was moved.
- An announcement is refused if it names an unknown stock, couldn't fit beside the minimums, or is over as of the last batch.
- Announced blocks aren't set aside within a stock, and any request can take them. Each swap replaces them until the scene's window ends.
- A scene is stocked by the first batch that's sent within its lead.
- `late_periods` counts period 0 if the helper hasn't served once by then.

### Bookings
- A booking is refused for an announcement's reasons, or failing those, if `max_bookings` have yet to end. Lapsed ones count, and so do secured ones whose blocks have all been taken.
- Each answer to a batch for its start period or later tries to secure it, after minimums and due scenes and before forecasts. All its blocks are placed in free memory, largest first, or the heap is left as it was. Needs for one stock add up. None is secured while a minimum or a due scene is short.
- Bookings whose start has come are tried by their scenes' periods, and then in the order that they were made. The first that's left waiting holds up the rest.
- That one's size comes out of the memory that forecasts share, if that's enough to cover it, even when it's only waiting because a minimum or a scene is short. Nothing else is called back for it, and it lists no shortage.
- It lapses if it's still waiting when a batch falls within its scene's lead, and that answer stocks it as a scene that was announced when it was booked.
- The rules on sharing memory and making room treat booked blocks as ones that callers hold. That includes the answer that makes them ready ones, so it may list a shortage that they turn out to cover.
- A request on behalf of a booking gets one of its blocks if that stock has any left, even early, and is otherwise an ordinary request. A booked block isn't replaced, and taking it adds nothing to a burst and doesn't move the low point. Once it's given back, it's like any other that a caller returns.
- A booking ends when it's withdrawn, or a batch shows that its window is over. Its untaken blocks become ready ones when the next answer that the helper makes arrives, and until then it can still take them.
- Withdrawing a booking's scene by its id, `booking.scene`, ends the booking too.
- The report's text has a "booked" column only while some stock has untaken booked blocks. A stock whose requests all got booked blocks reads "only booked".

### Moves
- An announced or booked scene can be moved earlier or later, any number of times. It keeps its id, needs and window. A booking keeps its start, and the audio thread goes on using the one that it has.
- A move is refused if the scene was withdrawn, or if, as of the last batch, it's over or would be over at its new period.
- From the next answer, the scene's lead, window and turn go by its new period. Until then, the shortages are those of the last answer. If it's no longer within its lead, the ready blocks that were stocked for it go back like any surplus.
- A secured booking stays secured, with its untaken blocks, and a waiting one stays waiting. A lapsed one is waiting at once, even if it's moved to the period that it had, and may lapse again.
- Moving a booking's scene by its id, `booking.scene`, moves the booking too.
- A move gives a scene its fresh start back just when it was used in answer to a batch from before the new lead, or the last batch is the new lead's first. A scene that was being stocked largest first still is.
- Moving or withdrawing a scene gives one that was behind it its fresh start back, just when the last batch is the first of that one's lead.
