// Times each side's work on one thread. Its argument is the heap's size in MiB.
import random
import reserves { Audio, Block, Exchange, Helper, Need, Plan, Scene, StockPlan }

const block_sizes: List<u32> = [64, 512, 3840, 65_536]
const burst = 256

locked port Link = Exchange<u8>

fn print_time(label: Str, total: Duration, count: Int) {
  Console.print("{label}: {(total.float_seconds() * 1e9 / F64(count)).to_fixed(1)} ns")
}

fn time_of(work: fn()) -> Duration {
  start = Clock.monotonic()
  work()
  Clock.monotonic() - start
}

fn take_into(edit audio: Audio<u8>, stock: Int, edit held: List<Block>) {
  held.push(audio.take(stock) else panic("stock {stock} was meant to have enough"))
}

fn next_period(edit audio: Audio<u8>, edit helper: Helper) {
  audio.end_period(Link)
  _ = helper.serve(Link)
  audio.begin_period(Link)
}

fn time_takes(edit audio: Audio<u8>) {
  var held = List<Block>()
  rounds = 200_000
  total = time_of(
    () => for _ in 0..rounds {
      for n in 0..burst { take_into(edit audio, n % block_sizes.size, edit held) }
      while held.pop() is some(block) { audio.give_back(take block) }
    }
  )

  for block in take held { audio.give_back(take block) }
  print_time("take and give back a block", total, rounds * burst)
}

fn time_quiet_swaps(edit audio: Audio<u8>, edit helper: Helper) {
  rounds = 1_000_000
  total = time_of(() => for _ in 0..rounds { next_period(edit audio, edit helper) })
  print_time("a swap with nothing to move, both sides", total, rounds)
}

// Fills the heap with the smallest blocks, and returns them in random order, which is the most work
// that one swap can be given.
fn time_largest_swap(edit audio: Audio<u8>, edit helper: Helper) {
  blocks = helper.free_size() / block_sizes[0]
  scene = Scene { period: audio.period + 1, needs: [Need { stock: 0, blocks }] }
  _ = helper.announce(scene)
  audio.end_period(Link)
  print_time("helper: refill, per block", time_of(() => { _ = helper.serve(Link) }), blocks)
  print_time("audio: collect, per block", time_of(() => audio.begin_period(Link)), blocks)

  var held = List<Block>(), rng = random.new(1)
  for _ in 0..blocks { take_into(edit audio, 0, edit held) }
  while not held.is_empty() { audio.give_back(held.swap_remove(rng.below(held.size))) }
  for block in take held { audio.give_back(take block) }

  next_period(edit audio, edit helper)
  print_time("audio: send, per block", time_of(() => audio.end_period(Link)), blocks)
  print_time("helper: merge, per block", time_of(() => { _ = helper.serve(Link) }), blocks)
  if helper.free_size() != blocks * block_sizes[0] { panic("some blocks didn't come back") }
  Console.print("{blocks.with_commas()} blocks went out and came back")
}

fn main() -> u8 {
  [argument] = Env.args() else return usage()
  mebibytes = argument.to_int() else return usage()
  if not 8 <= mebibytes < 4096 { return usage() }

  stocks = block_sizes.map(block_size => {
    StockPlan { name: "{block_size} bytes", block_size, minimum: burst / block_sizes.size }
  })

  // With no forecast, what's moved is just what each part asks for.
  plan = Plan { heap_size: u32(mebibytes << 20), stocks, memory_periods: 0 }
  with Link = Exchange<u8>.new(plan, 0) {
    var audio = Link.take_audio() else panic("the exchange is new")
    var helper = Link.take_helper() else panic("the exchange is new")
    _ = helper.serve(Link)
    audio.begin_period(Link)
    time_takes(edit audio)
    time_quiet_swaps(edit audio, edit helper)
    time_largest_swap(edit audio, edit helper)
  }

  0
}

fn usage() -> u8 {
  Log.line("usage: bench MEBIBYTES, from 8 to 4095")
  2
}
