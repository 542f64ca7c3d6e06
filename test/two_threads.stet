// Runs both ends at speed on real threads, with a heap that's often full. Every block has to keep
// what was written in it, and all of the memory has to come back.
import cores
import random
import reserves { Audio, Block, Exchange, Need, Plan, Scene, StockPlan }
import tasks

const heap_size = 1 << 16
const block_sizes: List<u32> = [16, 40, 128, 1000]
const periods = 100_000
const max_held = 600

locked port Link = Exchange<Int>

locked type Progress { is_done: Bool = false }

fn Progress.finish(edit self) { @is_done = true }

fn Progress.has_finished(self) -> Bool { @is_done }

locked port Run = Progress { finish, has_finished }

type Stamped { block: Block, stamp: Int }

fn Stamped.release(take self, edit audio: Audio<Int>) {
  if audio.items(@block).any(item => item != @stamp) { panic("block {@stamp} was overwritten") }
  audio.give_back(take @block)
}

fn play() {
  var audio = Link.take_audio() else panic("there's one audio thread")
  var held = List<Stamped>(), rng = random.new(1), requests = 0, served = 0
  for _ in 0..periods {
    audio.begin_period(Link)
    stock = rng.below(block_sizes.size)
    for _ in 0..rng.below(20) {
      requests += 1
      block = audio.take(stock) else continue
      served += 1
      audio.items(block).fill(served)
      held.push(Stamped { block, stamp: served })
    }

    keep = if rng.below(50) == 0 { rng.below(max_held) } else { max_held }
    while held.size > keep { held.swap_remove(rng.below(held.size)).release(edit audio) }
    audio.end_period(Link)

    // The pause is about as long as the helper takes, so that it's sometimes late.
    next = Clock.monotonic() + 1us * rng.below(20)
    while Clock.monotonic() < next {}
  }

  for each in take held { each.release(edit audio) }
  deadline = Clock.monotonic() + 30s
  while not Run.has_finished() and tasks.sleep(100us) is :woke {
    if Clock.monotonic() > deadline { panic("some memory never came back") }
    audio.begin_period(Link)
    audio.end_period(Link)
  }

  report = audio.report()
  if report.stocks.sum(stock => stock.refusals) != requests - served { panic("a refusal was lost") }
  Console.print("{served} of {requests} requests were served in {report}")
}

fn help() {
  var helper = Link.take_helper() else panic("there's one helper thread")
  var rng = random.new(2)
  loop {
    if not helper.serve(Link) {
      _ = tasks.yield_now()
      continue
    }

    period = helper.report().periods
    if period > periods and helper.free_size() == heap_size { break }
    if period < periods and rng.below(30) == 0 {
      need = Need { stock: rng.below(block_sizes.size), blocks: rng.below(40) }
      _ = helper.announce(Scene { period: period + rng.below(20), needs: [need] })
    }
  }

  Run.finish()
}

fn main() {
  stocks =
    block_sizes.map(block_size => StockPlan { name: "size {block_size}", block_size, minimum: 0 })
  with Link = Exchange<Int>.new(Plan { heap_size, stocks }, 0), Run = Progress {} {
    cores.each(2, core => if core == 0 { play() } else { help() })
  }
}
