// A page that's first touched within a period would send the audio thread into the kernel, which
// takes locks and searches for memory. So using a whole large heap mustn't add to resident memory.
import reserves { Block, Exchange, Plan, StockPlan }
import runtime
import tasks

const heap_size = 128 << 20
const block_size = 64
const blocks = heap_size / block_size

locked port Link = Exchange<u8>

fn resident_bytes() -> Int {
  _ = tasks.sleep(100ms)  // The runtime only samples it now and then.
  runtime.read(:resident) else panic("a native program knows its resident memory")
}

fn main() -> u8 {
  plan = Plan { heap_size, stocks: [StockPlan { name: "all", block_size, minimum: blocks }] }
  with Link = Exchange<u8>.new(plan, 0) {
    var audio = Link.take_audio() else panic("the exchange is new")
    var held = List<Block>()
    while audio.take(0) is some(block) { held.push(take block) }

    before = resident_bytes()
    for block in held { audio.items(block).fill(1) }
    growth = resident_bytes() - before

    count = held.size
    for block in take held { audio.give_back(take block) }
    Console.print("Writing to {count} blocks added {growth} resident bytes.")
    if count == blocks and growth < 1 << 20 { 0 } else { 1 }
  }
}
