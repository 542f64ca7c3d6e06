# reserves

This package is an allocator for a thread that can't pause, such as the one that mixes a festival stage's sound. That *audio thread* takes and returns blocks of memory in a few steps, from private stocks, and never searches a heap. A second thread, the *helper*, does the slow work. It merges the blocks that come back, works out what will be needed next, and refills the stocks.

## A first program
These commands make a program that uses the package. FOLDER is the folder that this file is in.

```sh
stet new show tool empty
cd show
stet add FOLDER audio/reserves
echo '  may use tasks' >> package.stet
```

The last line grants the package the one thing that it needs, which it only uses to give each allocator a unique id. Now replace src/main.stet with this:

```stet
import audio/reserves { Block, Exchange, Need, Plan, Scene, StockPlan }
import cores
import tasks

const voices = 0  // A stock's number is its position in the plan.
const periods = 100
const chorus = Scene { period: 50, needs: [Need { stock: voices, blocks: 60 }] }

locked port Stage = Exchange<F32>

fn run_audio() {
  var audio = Stage.take_audio() else panic("there's one audio thread")
  var playing = List<Block>()
  playing.reserve(60)
  for period in 0..periods {
    audio.begin_period(Stage)
    for _ in 0..if period == chorus.period { 60 } else { 1 } {
      block = audio.take(voices) else continue  // An empty stock refuses at once.
      audio.items(block).fill(0.5)
      playing.push(take block)
    }

    while playing.pop() is some(block) { audio.give_back(take block) }
    audio.end_period(Stage)
    _ = tasks.sleep(5ms)  // A real program waits for its sound card.
  }

  for block in take playing { audio.give_back(take block) }
  Console.print("{audio.refusals(voices)} requests were refused in {audio.period} periods.")
}

fn run_helper() {
  var helper = Stage.take_helper() else panic("there's one helper thread")
  _ = helper.announce(chorus) catch e { panic("{e}") }
  while helper.report().periods <= chorus.period and tasks.sleep(1ms) is :woke {
    _ = helper.serve(Stage)
  }
}

fn main() {
  stocks = [StockPlan { name: "voices", block_size: 4800, minimum: 4 }]
  with Stage = Exchange<F32>.new(Plan { heap_size: 1 << 20, stocks }, 0.0) {
    cores.each(2, core => if core == 0 { run_audio() } else { run_helper() })
  }
}
```

Run it with `stet run src/main.stet`. The stock starts with 4 blocks, but the chorus was announced, so its 60 are there in time:

    0 requests were refused in 100 periods.

## How it works
A *plan* gives the size of the shared heap and lists the *stocks*. Each stock holds *ready* blocks of one size. Sizes count items, which can be of any plain type, such as samples, or `u8` for bytes. A heap holds fewer than 2^32 items. plan.stet has all of a plan's options.

The audio thread works in *periods*, such as one for each buffer of sound. When a period ends, it sends the helper a *batch*, with each stock's counts and the blocks that are over the stock's *target*. The helper frees those blocks and sends the batch back with refills and new targets. That reply is an *answer*, and the whole round trip is a *swap*. If the helper is late, the audio thread carries on with what it has.

A stock's target is the larger of its `minimum` and its forecast, plus what scenes need from it.
- A *burst* is how far the stock would have had to fall, between two swaps, to serve every request. By default, the *forecast* is twice the largest burst of the last 200 periods.
- A *scene* is a change that you announce. It has a period, a list of the blocks that it *needs*, and a *window*, which is how many periods it may happen in, and is 1 by default. Its *lead* is the periods just before it, 8 by default. A scene is *due* from the start of its lead to the end of its window, and every answer in that time tries to have its needs in stock. What it lacks is listed as a *shortage*.

When the heap is tight, minimums get memory first, then the due scenes in order of time, and then any bookings that are waiting. The forecasts share the rest.

A block needs a *run*, which is an unbroken stretch of free memory that's long enough for it. Blocks never move, so idle ones that are in a large block's way are *called back* to the heap and placed again. For a minimum, every forecast block is called back, once. For a scene, the forecast blocks are called back first. If that isn't enough and there's time, the scene gets one *fresh start*. Its own blocks and those of the later due scenes are called back and placed again, earliest scene first and largest block first, and are listed as shortages meanwhile.

A scene that can't have everything gets what fits. Memory that its large blocks have no run for is kept free at first, in case callers clear the way, and then goes to its smaller ones. That happens after a fresh start, or else in the last answer that can arrive by its period, going by how long the last swap took. The scene then lacks no block that the heap has a run for, unless a minimum or an earlier scene is short. While it does lack one, later scenes are given no blocks. NOTES.md has the finer rules.

## The calls
| Where | Call | What it does |
|-|-|-|
| Within a period | `audio.take(stock)` | Returns a block, which isn't cleared, or counts a refusal and returns none |
| | `audio.take_for(booking, stock)` | Returns one of a booking's blocks, or if it has none left there, does what `take` does |
| | `audio.give_back(take block)` | Puts it back, ready to be taken again |
| | `audio.items(block)`, `audio.edit_two(a, b, work)` | Lends the contents of one block, or of two |
| | `audio.ready(stock)`, `audio.refusals(stock)` | Reads a stock's counts |
| Between periods | `audio.begin_period(port)`, `audio.end_period(port)` | Collects refills, and sends back the surplus. If the helper is late, the audio thread carries on |
| On the helper thread | `helper.serve(port)` | Answers the batch, if it has come. Call it a few times a period, with a sleep between |
| | `helper.announce(scene)`, `helper.withdraw(id)` | Has a scene's needs stocked ahead of it, or calls that off |
| | `helper.book(scene, start)`, `helper.withdraw_booking(booking)` | Has a scene's blocks set aside for it alone, or calls that off |
| | `helper.move(id, period)`, `helper.move_booking(booking, period)` | Moves a scene to another period, or returns false if it can't |
| | `helper.state(booking)` | Says whether it's `:waiting`, `:secured`, `:lapsed` or `:ended` |
| | `helper.shortages()` | Lists the announced needs that the heap couldn't meet, or whose blocks are being called back |
| | `helper.report()`, `helper.free_size()` | Shows how close each stock came to running dry, and what's left in the heap |
| After the show | `audio.report()` | The same report, up to the last period |

A `Block` can't be copied or dropped, so code that returns one twice, uses it afterward or loses it doesn't compile. To finish with a list of them, write `for block in take blocks { audio.give_back(take block) }`.

## Booking a finale
An announced scene's blocks only come a few periods ahead, and any request can take them. A *booking*'s blocks are set aside early, for it alone. A booking is *waiting* until that's done, and is then *secured*. From then on its blocks are there in every period that begins, however late the helper is. This program, which is also test/finale.stet, prints "The finale is secured."

```stet
import audio/reserves { Block, Booking, Exchange, Need, Plan, Scene, StockPlan }
import cores
import tasks

const delays = 0

locked port Stage = Exchange<F32>

// The booking goes from one thread to the other through here.
locked type Desk { finale: Booking? = none }

fn Desk.post(edit self, finale: Booking) { @finale = finale }

fn Desk.posted(self) -> Booking? { @finale }

locked port Cues = Desk { post, posted }

fn run_helper() {
  var helper = Stage.take_helper() else panic("there's one helper thread")
  scene = Scene { period: 100, needs: [Need { stock: delays, blocks: 4 }] }
  finale = helper.book(scene, start: 0) catch e { panic("{e}") }
  _ = helper.serve(Stage)
  Console.print("The finale is {helper.state(finale).name}.")
  Cues.post(finale)

  // This stops long before the finale, which gets its blocks anyway.
  for _ in 0..40 {
    _ = helper.serve(Stage)
    _ = tasks.sleep(500us)
  }
}

fn run_audio() {
  var audio = Stage.take_audio() else panic("there's one audio thread")
  while Cues.posted() is none and tasks.sleep(1ms) is :woke {}
  finale = Cues.posted() else return

  var lines = List<Block>()
  lines.reserve(4)
  for period in 0..=100 {
    audio.begin_period(Stage)
    if period == 100 {
      for _ in 0..4 {
        lines.push(audio.take_for(finale, delays) else panic("it was secured"))
      }
    }

    audio.end_period(Stage)
    _ = tasks.sleep(2ms)
  }

  for line in take lines { audio.give_back(take line) }
}

fn main() {
  stocks = [StockPlan { name: "delays", block_size: 48_000, minimum: 0 }]
  with Stage = Exchange<F32>.new(Plan { heap_size: 1 << 20, stocks }, 0.0), Cues = Desk {} {
    cores.each(2, core => if core == 0 { run_audio() } else { run_helper() })
  }
}
```

From its `start` period, each answer tries to place all of a booking's blocks in free memory, unless a minimum or a due scene is short. Earlier scenes are tried first. One that has to wait holds up the rest, and the forecasts give up memory for it if theirs would cover it. If it's still waiting at its scene's lead, it *lapses*, and is stocked as an announced scene, whose shortages name `booking.scene`. So an operator who sees it waiting has until then to act.

Taking a booked block doesn't raise the forecast or move the stock's *low point*, which is the closest that it has come to running dry. The block isn't replaced. A booking ends when it's withdrawn or its window is over, and the next answer makes its untaken blocks ordinary ready ones. Until then, each stock's report counts them as `booked`, and the report's text has a column for them.

## Moving a scene
When the band runs late, move the finale, and it keeps its blocks. The audio thread goes on using the booking that it has, so this can follow `Cues.post(finale)` above:

```stet
if not helper.move_booking(finale, 150) { Console.print("It's too late to move the finale.") }
```

`helper.move(id, period)` does the same for an announced scene. A scene can be moved earlier or later, any number of times, and keeps its id, needs and window. A move is refused, and changes nothing, if the scene was withdrawn, or if as of the last batch it's over or would be over at its new period. So put a scene off before its window ends.

From the next answer, the scene's lead, window and turn go by its new period. Of two scenes for the same period, the one that was first announced or booked is the earlier. If a scene is no longer within its lead, the ready blocks that were stocked for it go back like any surplus. If it used its fresh start with a full lead still to come, it gets another. The same goes for a scene that was behind one that's moved or withdrawn.

A booking keeps its `start`. A secured one stays secured, with the blocks that it hasn't taken, and a waiting one stays waiting. A lapsed one is waiting again at once, and may lapse again.

## Limits
Each of these says what can go wrong, and then what you can do about it. The surest remedy for a scene that mustn't be short is to book it early. tests/limits.tests shows several of them happening.

### When the free memory is in pieces
- **Some blocks are never cleared out of a large block's way.** Those are the blocks that callers hold, a minimum's and an earlier scene's, and for a minimum, any scene's. Give blocks back before a large scene's lead begins, or make the heap larger.
- **Nothing clears the way for a forecast.** A stock of large blocks can be refused until the other stocks' bursts are forgotten, though callers hold nothing. Give that stock a minimum, or announce its blocks as a scene.
- **A long lead can use up a fresh start while callers are still in the way.** Keep `lead_periods` short, or once the way is clear, withdraw the scene and announce it again, which gives it a new fresh start.
- **After a fresh start, a scene passes its memory on at once.** The helper can't know whether callers will clear the way. If they then do, the scene's small blocks can still be in its large ones' way, as they can whenever it has taken what fits. Withdraw it and announce it again, while it has a few periods left.
- **A scene whose blocks have no run holds up the later scenes' memory,** even if their blocks would fit. Watch `helper.shortages()`, and withdraw that scene or announce it again with fewer needs.
- **Largest first isn't always the best packing,** so a scene can lack a block that another arrangement would have fitted. Leave the heap some room to spare, or choose block sizes that are multiples of each other.

### When the helper is slow
- **On a tight heap, a helper that serves every third period can miss a scene,** since making room takes several swaps. Serve at least once a period, or raise `lead_periods`.
- **A helper that stalls can make a scene's blocks late, with no shortage listed.** That takes a stall of over half the lead, or one during a fresh start. A secured booking doesn't depend on the helper, so book what has to be there.
- **A scene's last answer is judged by the swap before it.** If the helper is later than that, the scene's smaller blocks can be late, and are listed as shortages until they're sent. Serve at a steady pace.
- **The calls between periods take a lock,** which the helper only holds to move the batch in or out. If the system suspends the helper at just that moment, the audio thread waits for it. Sleep between calls of `serve`, and give the helper a core or a priority that keeps it running.

### Windows and moves
- **A scene with a long window is restocked after it has played,** which can starve the other stocks. Withdraw it once its blocks have been taken.
- **A scene that's moved or announced too close can get its blocks late,** unless it's a secured booking. They come with the next answer at the soonest, and on a tight heap it takes several swaps to make room for them. Leave it a full lead.
- **A scene that's put off can be in the way of one that's now earlier,** if that one has had its fresh start. Withdraw the earlier one and announce it again.
- **A scene that's put off by a single period, just before it's due to play, gets what fits each time.** The helper can't know whether callers will clear the way, so the scene can end up with less than one that was never moved. Move it before its period begins, and to at least two periods ahead.

### Bookings
- **A booking that's made within its lead just lapses,** and so does one whose start is within it. Book it earlier, with an earlier start.
- **A secured booking keeps its blocks,** so it can leave an earlier scene or a minimum short. Give it a later start, or withdraw it.
- **Only forecasts give way to a waiting booking, and only by its size.** If the free memory is in pieces, it can wait until it lapses, and lists no shortage meanwhile. Watch `helper.state(booking)`, and start it before the heap gets busy.
- **At most `max_bookings` can have yet to end,** counting lapsed ones, and one more is refused with `:too_many_bookings`. That's 256 by default, so raise it in the plan if you need more.
- **Tens of thousands of bookings that end together make one slow answer.** With 50,000, of which half ended at once, it took about a second. Give them different periods or windows.

### What isn't checked for you
- **A scene's id isn't checked against its allocator.** Given to another allocator's helper, it can move or withdraw one of that helper's scenes. Keep each id with its own helper. For a booking, use `move_booking` and `withdraw_booking`, which do check.
- **`alignment` counts from the heap's start, and not from address 0.** So a block's address needn't be a multiple of it. If a device or an instruction needs an aligned address, copy the items to a buffer that has one.

## The demo
demo/main.stet mixes a two-second show. Build it with `stet build demo/main.stet -o tmp/demo`, and run tmp/demo. The first of two unannounced drum fills loses 8 voices. The second is forecast and the finale is announced, so they lose none.

    750 periods, helper late for 1
    stock    closest to dry       refusals  ready  in use
    buses    1 left in period 0   0         2      0
    voices   empty in period 200  8         98     0
    reverbs  empty in period 600  0         12     0

## Costs
bench/main.stet measured these on one x86-64 machine, with heaps from 64 MiB to 4 GiB.

| Work | Thread | Time |
|-|-|-|
| Take a block and give it back | audio | 3 to 5 ns |
| Collect a refill, or send a surplus | audio, between periods | 1 ns a block |
| Refill from one long free run | helper | under 1 ns a block |
| Merge blocks that came back in random order | helper | 25 to 95 ns a block |
| A whole swap of four stocks, with nothing to move | both | 100 to 150 ns |

festival/main.stet plays a set of 200,000 periods, with 12 stocks, a heap of 64 million samples and about 500 blocks a period. Build it with `stet build festival/main.stet -o tmp/festival`, and run `tmp/festival 5 200000 64000000` for five sets. A set takes 1.2 s, or 6 us a period, of which about a third is the caller's own lists of blocks. Both programs run the two ends on one thread, so their times leave out contention for the lock.

Apart from the lists of booked blocks, all of the memory that the audio thread uses is allocated and touched at the start, on several cores if the heap is large. Besides the heap's items, each stock takes 4 bytes for every block of its size that the heap could hold, and the batch takes as much as the largest of those. The heap takes 3 bits for each unit, which is the largest size that divides all the aligned block sizes, and the helper's lists grow with the number of free runs. For the festival that all comes to about 13 MB, beside 256 MB of samples.

The audio thread also has 40 bytes for each of `max_bookings`. A secured booking's lists take 4 bytes a block, and it's the helper that allocates, writes and frees them. The helper's calls take time in proportion to the bookings: with 50,000, a booking, a move, a withdrawal or an idle swap took under 1 ms. Securing one booking of 67 million blocks took 0.2 s. One that waits because the free space is in pieces may have most of its blocks placed and freed again by every answer.

## What's proved, and what's tested
`stet prove --thorough` checks the proofs, and `stet test --thorough --scripts` runs the tests.

### Proved, or checked by the compiler
#### Taking and returning blocks
- **Within a period.** `take`, `take_for`, `give_back`, `items` and `edit_two` use no port, so they take no lock. They don't allocate or free, and the first three always end. What the `work` of `edit_two` does is up to its caller.
- **Refusals.** `take` refuses exactly when the stock has no ready block, and `take_for` when the booking has none there either. Both count each refusal.
- **Which block moves.** `take` hands out the block on top of the stock that was named, and `give_back` puts that very block on top of its own stock. Neither changes another stock or any samples.
- **A late helper.** `begin_period` and `end_period` wait for nothing but the lock, and don't allocate or free. A period counts as late just when the helper has yet to answer.

#### Where the memory is
- **Every block is in exactly one place.** From the start, and after any calls in any order, each piece of memory is in just one of the heap's free space, a stock, a booking, the batch and a caller's hands. No two blocks that callers hold share a sample, and writing to one changes no other samples. proved.stet has these claims.
- **Alignment.** Both ends measure the heap in the same unit, which is a multiple of the alignment, and a block's items fit in the space that it's given.
- **Merging.** The heap only fails to supply a block if it has no unbroken run of free space that's long enough, whatever blocks last used that space.

#### Plans, minimums and scenes
- **What's accepted.** A plan is refused just when it has no stocks, or an aligned block or the minimums don't fit in the heap. A scene is refused just when it's over, names an unknown stock or is larger than what the minimums leave. One that's accepted stays announced until it's over or withdrawn. A booking is refused for the same reasons, or failing those, with `:too_many_bookings` just when `max_bookings` have yet to end.
- **Minimums.** The helper never tells a stock to send back any of its minimum.
- **Which needs are due.** A scene's needs are due from the start of its lead to the end of its window, and at no other time. The earliest scene's come first. Only a secured booking's may be left out.
- **Needs come before forecasts.** While a due need is short, no stock is given a block for its forecast.
- **Needs that fit are stocked.** Suppose that the minimums and the due needs fit in the memory that callers and bookings don't hold. Then a stock only lacks one of those blocks if the heap has no run for it, and only a fresh start calls any of them back.
- **Making room.** Clearing a large block's way never takes a stock's minimum. It only takes a scene's blocks for that scene's fresh start, or an earlier one's.
- **A fresh start** happens at most once for a scene, unless that scene is then moved, or one that was ahead of it is moved or withdrawn. It only happens if one of the scene's stocks lacks an announced block that the heap has no run for, and another swap like the last would restock it by the scene's period.
- **The helper's shortcut,** for when no scene is due, no booking is to be tried and every forecast fits, gives the same answer as its full refill.

#### Bookings and moves
- **A secured booking has its blocks.** After any calls in any order, each period begins with the audio thread holding all of them that the booking hasn't taken. `take_for` hands one out whenever that stock has one left, and touches no other booking or stock. No other call within a period moves a booked block.
- **Taking a booked block** adds nothing to a burst, and leaves the low point and the ready blocks alone.
- **A booking's state.** An answer ends a booking just when its window is over, and otherwise lapses it just when it's waiting and within the lead. Only a waiting one is secured, and not while a minimum is short. Withdrawing a scene by its id ends its booking, and no other.
- **A move** is refused just when the scene is no longer announced or booked, or as of the last batch is over at its old period or its new one. A refused move changes nothing. An accepted one gives the scene its new period and its turn there, with the same id, needs and window. It loses no scene and doubles none, and all that it can change of another is to give a fresh start back to one that was behind it. A booking keeps its start and its state, except that a lapsed one is waiting again.

#### What the operator sees
- **Shortages.** Just after an answer, a stock's shortages add up to exactly what it lacks of its due needs, on top of its minimum, and each names a scene that's due. That goes by the ready blocks that the stock last reported, plus its refill, less any that are being called back. It leaves out an ended booking's blocks that the same answer makes ready, so those may cover a shortage that's listed.
- **The reports.** A stock's low point is the fewest ready blocks that any request has left it, with the first period in which that happened. Its count in use is the blocks that callers hold, and its booked count is those that the audio thread holds for bookings. The audio thread's report shows these as they are now, and the helper's as of the last batch. Each batch also tells the helper the true peak in use.

### Where the proofs stop
- The proofs are about calls that return. That a correct program meets no panic, such as a stock or a batch that runs out of slots, is only tested.
- The proofs that span both ends make one call at a time, through an exchange without its lock, and with Ints as the items. Calls that overlap on two threads are tested, with simulated interleavings and on real threads.
- That a call takes only a few steps isn't proved, since this toolchain has no claim for it. test/steps.sh counts the instructions within a period, and fails if they average over 40 a call, or grow with the stocks or the bookings. They come to about 23. It needs valgrind and is skipped without it, so tests/steps.tests also catches a search of a large stock.

### Only tested
These rules have tests, and no proof.

#### Forecasts and minimums
- The forecasts are worked out as described, and share a tight heap. Their blocks are called back for a minimum or a scene, and arrive in time.
- A call for a minimum isn't repeated for `memory_periods` if it didn't help. Making room adds at most 5% to the crowded festival's refusals.

#### Scenes
- A fresh start is made when it's called for, and stocks the largest blocks first.
- If the plan has no minimums and the default lead, a scene has all its blocks by its period if, throughout that lead, callers hold nothing, no blocks are booked, no earlier scene is due and the helper answers every period. For a moved scene, that lead has to come after its last move. A withdrawal or a move can be at any moment before the lead's first period begins. tests/changeovers.tests draws such shows.
- By its period, a scene lacks no block that has a run, unless a minimum or an earlier scene is short. A later scene is given none while it does. turns.tests draws such shows.
- An earlier scene gets memory before a later one, and a stock's shortage falls on its latest scenes.

#### Bookings and moves
- A waiting booking is secured when it can be, from its start and in its turn, and the forecasts give up memory for it. Due scenes are stocked first, so none is secured while one of them is short. A secured one isn't stocked with ready blocks as well.
- `withdraw_booking` ends a booking, and an ended one's blocks become ready. Either kind of withdrawal returns whether there was anything to withdraw.
- A move or a withdrawal only gives back a fresh start that a full lead comes after. A scene that's put off gives its ready blocks back. One that's put off in every period gets as much as one that's never moved, if callers hold the same blocks throughout.

#### The whole allocator
- Every answer, and where each block lies, matches the plain allocator in tests/plain.tests.
- A refused plan or scene gets the right error, the report's text is as shown, and the heap's pages are resident from the start.

### Checked at run time
A call panics if a stock's number isn't in the plan, if a block, a booking or an end is used with another allocator, or if `edit_two` is given the same block twice. test/misuse.sh checks that copying, changing or losing a block doesn't compile.

## Finding your way in the code
reserves.stet is what a program imports, and audio.stet and helper.stet have the two ends' calls. An answer starts in answering.stet, and goes through refilling.stet, turns.stet, securing.stet and clearing.stet. schedule.stet keeps the scenes in order, with bookings.stet and fresh_starts.stet. src/ has the heap, the stocks and the sharing of memory. The tests share tests/rig.tests and tests/setups.tests.
