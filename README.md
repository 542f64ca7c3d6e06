# reserves

An allocator for a thread that can't pause, such as one that mixes live sound. The audio thread takes and returns blocks through private stocks. Between periods it swaps a batch with a helper thread, which merges returned blocks into the shared heap, sets each stock's target from recent bursts and announced scenes, and refills it.

## Using it
Add it to a program with `stet add FOLDER audio/reserves`, and put `may use tasks` under its entry in package.stet. It needs that only to give each allocator a unique id.

```stet
import audio/reserves { Exchange, Need, Plan, Scene, StockPlan }
import cores
import tasks

const voices = 0  // A stock's number is its position in the plan.

locked port Stage = Exchange<F32>

fn run_audio() {
  var audio = Stage.take_audio() else panic("there's one audio thread")
  for _ in 0..100 {
    audio.begin_period(Stage)
    if audio.take(voices) is some(block) {
      audio.items(block).fill(0.5)
      audio.give_back(take block)
    }

    audio.end_period(Stage)
    _ = tasks.sleep(2ms)  // A real program waits for its sound card.
  }

  Console.print("{audio.report()}")
}

fn run_helper() {
  var helper = Stage.take_helper() else panic("there's one helper thread")
  _ = helper.announce(Scene { period: 50, needs: [Need { stock: voices, blocks: 60 }] })
  for _ in 0..400 {
    _ = helper.serve(Stage)
    _ = tasks.sleep(500us)
  }
}

fn main() {
  stocks = [StockPlan { name: "voices", block_size: 4800, minimum: 4 }]
  with Stage = Exchange<F32>.new(Plan { heap_size: 1 << 20, stocks }, 0.0) {
    cores.each(2, core => if core == 0 { run_audio() } else { run_helper() })
  }
}
```

Sizes count items, which can be of any plain type: samples here, or `u8` for bytes. A heap holds fewer than 2^32.

| Where | Call | What it does |
|-|-|-|
| Within a period | `audio.take(stock)` | Returns a block, which isn't cleared, or counts a refusal and returns none |
| | `audio.take_for(booking, stock)` | Returns one of a booking's blocks, or if it has none left there, does what `take` does |
| | `audio.give_back(take block)` | Puts it back, ready to be taken again |
| | `audio.items(block)`, `audio.edit_two(a, b, work)` | Lends the contents of one block, or of two |
| | `audio.ready(stock)`, `audio.refusals(stock)` | Reads a stock's counts |
| Between periods | `audio.begin_period(port)`, `audio.end_period(port)` | Collects refills, and sends back the surplus. If the helper is late, the audio thread carries on |
| On the helper thread | `helper.serve(port)` | Answers the batch, if it has come. Call it a few times a period, with a sleep between |
| | `helper.announce(scene)`, `helper.withdraw(id)` | Has a scene's needs stocked ahead of it, or calls that off |
| | `helper.book(scene, start)`, `helper.withdraw_booking(booking)` | Has a scene's blocks set aside for it alone, or calls that off |
| | `helper.move(id, period)`, `helper.move_booking(booking, period)` | Moves a scene to another period, or returns false if it can't |
| | `helper.state(booking)` | Says whether it's `:waiting`, `:secured`, `:lapsed` or `:ended` |
| | `helper.shortages()` | Lists the announced needs that the heap couldn't meet, or whose blocks are being called back |
| | `helper.report()`, `helper.free_size()` | Shows how close each stock came to running dry, and what's left in the heap |
| After the show | `audio.report()` | The same report, up to the last period |

A stock's target is the larger of its `minimum` and its forecast, plus its announced needs. By default the forecast is twice the largest burst of the last 200 periods, and a scene is stocked 8 periods ahead. plan.stet has those options. When the heap is tight, minimums come first, then scenes in order of time, then waiting bookings, and forecasts share the rest. That decides how much memory each may have.

Blocks never move, so idle ones that are in a large block's way are called back and placed again. For a minimum, that's every forecast block, once. For a scene it's the forecast blocks, and if that isn't enough and there's time, one *fresh start*: its own blocks and the later scenes' are placed again, earliest scene first and largest first, and are listed as shortages meanwhile. NOTES.md has the details. There are limits:
- Blocks that callers hold, and those of a minimum, can still be in a large block's way. So can an earlier scene's, and for a minimum, any scene's.
- A helper that stalls for over half the lead, or during a fresh start, can make a scene's blocks late, with no shortage listed.

A scene that can't have everything gets what fits. Memory that its large blocks have no run for is kept free at first, in case callers clear the way, and then goes to its smaller ones. That's after a fresh start, or else in the last answer that can arrive by its period, going by how long the last swap took. It then lacks no block that the heap has a free run for, unless a minimum or an earlier scene is short. While it does lack one, later scenes are given no blocks. There are limits here too:
- If the helper is later with that last answer than it was with the one before, the smaller blocks can be late. They're listed as shortages until they're sent.
- Once the smaller blocks have that memory, they can be in the large ones' way, even if callers then clear it. After a fresh start, a scene passes that memory on at once.
- A scene that's put off by a single period, just before it's due, gets what fits each time. So it can end up with less than one that was never moved.

A `Block` can't be copied or dropped, so code that returns one twice, uses it afterward or loses it doesn't compile. To finish with a list of them, write `for block in take blocks { audio.give_back(take block) }`.

The calls between periods take a lock, which the helper only holds to move the batch in or out. If the system suspends the helper at just that moment, the audio thread waits for it there, so sleep between calls of `serve`, and give the helper a core or a priority that keeps it running.

## Booking a finale
An announced scene's blocks only come a few periods ahead, and any request can take them. A *booking*'s are set aside early, for it alone. Once it's secured, they're there in every period that begins afterward, however late the helper is. test/finale.stet runs this:

```stet
import audio/reserves { Block, Booking, Exchange, Need, Plan, Scene, StockPlan }
import cores
import tasks

const delays = 0

locked port Stage = Exchange<F32>

// The booking goes from one thread to the other through here.
locked type Desk { finale: Booking? = none }

fn Desk.post(edit self, finale: Booking) { @finale = finale }

fn Desk.posted(self) -> Booking? { @finale }

locked port Cues = Desk { post, posted }

fn run_helper() {
  var helper = Stage.take_helper() else panic("there's one helper thread")
  scene = Scene { period: 100, needs: [Need { stock: delays, blocks: 4 }] }
  finale = helper.book(scene, start: 0) catch e { panic("{e}") }
  _ = helper.serve(Stage)
  Console.print("The finale is {helper.state(finale).name}.")
  Cues.post(finale)

  // This stops long before the finale, which gets its blocks anyway.
  for _ in 0..40 {
    _ = helper.serve(Stage)
    _ = tasks.sleep(500us)
  }
}

fn run_audio() {
  var audio = Stage.take_audio() else panic("there's one audio thread")
  while Cues.posted() is none and tasks.sleep(1ms) is :woke {}
  finale = Cues.posted() else return

  var lines = List<Block>()
  lines.reserve(4)
  for period in 0..=100 {
    audio.begin_period(Stage)
    if period == 100 {
      for _ in 0..4 {
        lines.push(audio.take_for(finale, delays) else panic("it was secured"))
      }
    }

    audio.end_period(Stage)
    _ = tasks.sleep(2ms)
  }

  for line in take lines { audio.give_back(take line) }
}

fn main() {
  stocks = [StockPlan { name: "delays", block_size: 48_000, minimum: 0 }]
  with Stage = Exchange<F32>.new(Plan { heap_size: 1 << 20, stocks }, 0.0), Cues = Desk {} {
    cores.each(2, core => if core == 0 { run_audio() } else { run_helper() })
  }
}
```

From its `start` period, each answer tries to place all of a booking's blocks in free memory, unless a minimum or a due scene is short. Earlier scenes are tried first. One that has to wait holds up the rest, and the forecasts give up memory for it if theirs would cover it. If it's still waiting at its scene's lead, it *lapses*, and is stocked as an announced scene, whose shortages name `booking.scene`. So an operator who sees it waiting has until then to act.

Taking a booked block doesn't raise the forecast or move the low point, and the block isn't replaced. A booking ends when it's withdrawn or its window is over, and the next answer makes its untaken blocks ordinary ready ones. Until then, each stock's report counts them as `booked`, and the text has a column for them. There are limits:
- A booking that's made within the lead just lapses, and so does one whose start is within it.
- A secured booking keeps its blocks, so it can leave an earlier scene or a minimum short.
- Only forecasts give way to a waiting booking, and only by its size. So if the free space is in pieces, it can wait until it lapses, and lists no shortage meanwhile.
- At most `max_bookings` can have yet to end, counting lapsed ones. That's 256 unless the plan says otherwise, and one more is refused with `:too_many_bookings`.

## Moving a scene
When the band runs late, move the finale, and it keeps its blocks. The audio thread goes on using the booking that it has, so this can follow `Cues.post(finale)` above:

```stet
if not helper.move_booking(finale, 150) { Console.print("It's too late to move the finale.") }
```

`helper.move(id, period)` does the same for an announced scene. A scene can be moved earlier or later, any number of times, and keeps its id, needs and window. A move is refused, and changes nothing, if the scene was withdrawn, or if as of the last batch it's over or would be over at its new period. So put a scene off before its window ends.

From the next answer, the scene's lead, window and turn go by its new period. Of two scenes for the same period, the one that was first announced or booked is the earlier. If a scene is no longer within its lead, the ready blocks that were stocked for it go back like any surplus. If it used its fresh start with a full lead still to come, it gets another. The same goes for a scene that was behind one that's moved or withdrawn.

A booking keeps its `start`. A secured one stays secured, with the blocks that it hasn't taken, and a waiting one stays waiting. A lapsed one is waiting again at once, and may lapse again.

**A scene that's moved too close can get its blocks late,** unless it's a secured booking. They come with the next answer at the soonest, and when the heap is tight, it takes several swaps to make room for them. Leave it a full lead if you can.

## The demo
demo/main.stet mixes a two-second show. Build it with `stet build demo/main.stet -o tmp/demo`, and run tmp/demo. The first of two unannounced drum fills loses 8 voices. The second is forecast and the finale is announced, so they lose none.

    750 periods, helper late for 1
    stock    closest to dry       refusals  ready  in use
    buses    1 left in period 0   0         2      0
    voices   empty in period 200  8         98     0
    reverbs  empty in period 600  0         12     0

## Costs
bench/main.stet measured these on one x86-64 machine, with heaps from 64 MiB to 4 GiB.

| Work | Thread | Time |
|-|-|-|
| Take a block and give it back | audio | 3 to 5 ns |
| Collect a refill, or send a surplus | audio, between periods | 1 ns a block |
| Refill from one long free run | helper | under 1 ns a block |
| Merge blocks that came back in random order | helper | 25 to 95 ns a block |
| A whole swap of four stocks, with nothing to move | both | 100 to 150 ns |

festival/main.stet plays a set of 200,000 periods, with 12 stocks, a heap of 64 million samples and about 500 blocks a period. Build it with `stet build festival/main.stet -o tmp/festival`, and run `tmp/festival 5 200000 64000000` for five sets. A set takes 1.2 s, or 6 us a period, of which about a third is the caller's own lists of blocks. Both programs run the two ends on one thread, so their times leave out contention for the lock.

Apart from the lists of booked blocks, all of the memory that the audio thread uses is allocated and touched at the start, on several cores if the heap is large. Besides the heap's items, each stock takes 4 bytes for every block of its size that the heap could hold, and the batch takes as much as the largest of those. The heap takes 3 bits for each unit, which is the largest size that divides all the aligned block sizes, and the helper's lists grow with the number of free runs. For the festival that all comes to about 13 MB, beside 256 MB of samples.

The audio thread also has 40 bytes for each of `max_bookings`. A secured booking's lists take 4 bytes a block, and it's the helper that allocates, writes and frees them. The helper's calls take time in proportion to the bookings: with 50,000, a booking, a move, a withdrawal or an idle swap took under 1 ms. Securing one booking of 67 million blocks took 0.2 s. One that waits because the free space is in pieces may have most of its blocks placed and freed again by every answer.

## What's proved, and what's tested
An *answer* is what the helper sends back for a batch, in a `serve` that returns true. A scene's needs are *due* while the helper is trying to keep them in stock.

Proved, or checked by the compiler:
- **Within a period.** `take`, `take_for`, `give_back`, `items` and `edit_two` use no port, so they take no lock. They don't allocate or free, and the first three always end. What the `work` of `edit_two` does is up to its caller.
- **Refusals.** `take` refuses exactly when the stock has no ready block, and `take_for` when the booking has none there either. Both count each refusal.
- **Which block moves.** `take` hands out the block on top of the stock that was named, and `give_back` puts that very block on top of its own stock. Neither changes another stock or any samples.
- **Every block is in exactly one place.** From the start, and after any calls in any order, each piece of memory is in just one of the heap's free space, a stock, a booking, the batch and a caller's hands. No two blocks that callers hold share a sample, and writing to one changes no other samples. proved.stet has these claims.
- **A secured booking has its blocks.** After any calls in any order, each period begins with the audio thread holding all of them that the booking hasn't taken. `take_for` hands one out whenever that stock has one left, and touches no other booking or stock. No other call within a period moves a booked block.
- **Taking a booked block** adds nothing to a burst, and leaves the low point and the ready blocks alone.
- **A booking's state.** An answer ends a booking just when its window is over, and otherwise lapses it just when it's waiting and within the lead. Only a waiting one is secured, and not while a minimum is short. Withdrawing a scene by its id ends its booking, and no other.
- **A move** is refused just when the scene is no longer announced or booked, or as of the last batch is over at its old period or its new one. A refused move changes nothing. An accepted one gives the scene its new period and its turn there, with the same id, needs and window. It loses no scene and doubles none, and all that it can change of another is to give a fresh start back to one that was behind it. A booking keeps its start and its state, except that a lapsed one is waiting again.
- **Alignment.** Both ends measure the heap in the same unit, which is a multiple of the alignment, and a block's items fit in the space that it's given.
- **Merging.** The heap only fails to supply a block if it has no unbroken run of free space that's long enough, whatever blocks last used that space.
- **What's accepted.** A plan is refused just when it has no stocks, or an aligned block or the minimums don't fit in the heap. A scene is refused just when it's over, names an unknown stock or is larger than what the minimums leave. One that's accepted stays announced until it's over or withdrawn. A booking is refused for the same reasons, or failing those, with `:too_many_bookings` just when `max_bookings` have yet to end.
- **Minimums.** The helper never tells a stock to send back any of its minimum.
- **Which needs are due.** A scene's needs are due from the start of its lead to the end of its window, and at no other time. The earliest scene's come first. Only a secured booking's may be left out.
- **Needs come before forecasts.** While a due need is short, no stock is given a block for its forecast.
- **Needs that fit are stocked.** Suppose that the minimums and the due needs fit in the memory that callers and bookings don't hold. Then a stock only lacks one of those blocks if the heap has no run for it, and only a fresh start calls any of them back.
- **Making room.** Clearing a large block's way never takes a stock's minimum. It only takes a scene's blocks for that scene's fresh start, or an earlier one's.
- **A fresh start** happens at most once for a scene, unless that scene is then moved, or one that was ahead of it is moved or withdrawn. It only happens if one of the scene's stocks lacks an announced block that the heap has no run for, and another swap like the last would restock it by the scene's period.
- **Shortages.** Just after an answer, a stock's shortages add up to exactly what it lacks of its due needs, on top of its minimum, and each names a scene that's due. That goes by the ready blocks that the stock last reported, plus its refill, less any that are being called back. It leaves out an ended booking's blocks that the same answer makes ready, so those may cover a shortage that's listed.
- **The helper's shortcut,** for when no scene is due, no booking is to be tried and every forecast fits, gives the same answer as its full refill.
- **A late helper.** `begin_period` and `end_period` wait for nothing but the lock, and don't allocate or free. A period counts as late just when the helper has yet to answer.
- **The reports.** A stock's low point is the fewest ready blocks that any request has left it, with the first period in which that happened. Its count in use is the blocks that callers hold, and its booked count is those that the audio thread holds for bookings. The audio thread's report shows these as they are now, and the helper's as of the last batch. Each batch also tells the helper the true peak in use.

Where the proofs stop:
- They're about calls that return. That a correct program meets no panic, such as a stock or a batch that runs out of slots, is only tested.
- The proofs that span both ends make one call at a time, through an exchange without its lock, and with Ints as the items. Calls that overlap on two threads are tested, with simulated interleavings and on real threads.
- That a call takes only a few steps isn't proved, since this toolchain has no claim for it. test/steps.sh counts the instructions within a period, and fails if they average over 40 a call, or grow with the stocks or the bookings. They come to about 23. It needs valgrind and is skipped without it, so tests/steps.tests also catches a search of a large stock.

Only tested:
- The forecasts, the sharing of a tight heap among them, and that their blocks are called back for a minimum or a scene, and arrive in time.
- That a fresh start is made when it's called for, and what it then stocks. If the plan has no minimums and the default lead, a scene has all its blocks by its period if, throughout that lead, callers hold nothing, no blocks are booked, no earlier scene is due and the helper answers every period. For a moved scene, that lead has to come after its last move. A withdrawal or a move can be at any moment before the lead's first period begins. tests/changeovers.tests draws such shows.
- That by its period a scene lacks no block that has a free run, unless a minimum or an earlier scene is short, and that a later scene is given none while it does. turns.tests draws such shows.
- That a move or a withdrawal only gives back a fresh start that a full lead comes after, and that a scene that's put off gives its ready blocks back. That one that's put off in every period gets as much as one that's never moved, if callers hold the same blocks throughout.
- That a call for a minimum isn't repeated for `memory_periods` if it didn't help, and that making room adds at most 5% to the crowded festival's refusals.
- That a waiting booking is secured when it can be, from its start and in its turn, and what the forecasts give up for it. That due scenes are stocked first, so none is secured while one of them is short. That a secured one isn't stocked with ready blocks as well.
- That `withdraw_booking` ends a booking, that an ended one's blocks become ready, and what either kind of withdrawal returns.
- Which error a refused plan or scene gets, that an earlier scene gets memory before a later one, and how a stock's shortage is split among its scenes.
- Every answer, and where each block lies, against a plain allocator in tests/plain.tests.
- The report's text, and that the heap's pages are resident from the start.

Checked at run time, with a panic: a stock's number is in the plan, a block, a booking or an end is used with its own allocator, and `edit_two` gets two different blocks. test/misuse.sh checks that copying, changing or losing a block doesn't compile.
