// Plays the festival set of TICKET.md, as a load to time. Both ends run on one thread, so that the
// helper gets exactly four turns a period and every run prints the same reports.
import random
import reserves { Audio, Block, Exchange, Helper, Need, Plan, Scene, StockPlan }

// `weight` is a stock's part of every 10,000 requests.
table Stock | block_size: u32 | minimum: Size | weight: Int {
  ramps     | 64              | 256           | 3400
  buses     | 128             | 256           | 2800
  grains    | 256             | 128           | 1800
  packets   | 480             | 64            | 900
  filters   | 512             | 64            | 500
  windows   | 1024            | 32            | 330
  spectra   | 2048            | 16            | 150
  voices    | 4800            | 8             | 70
  delays    | 9600            | 4             | 30
  echoes    | 24_000          | 2             | 12
  loops     | 48_000          | 2             | 5
  reverbs   | 96_000          | 2             | 3
}

const helper_turns = 4
const scratch_per_turn = 113
const held_per_turn = 12
const longest_hold = 3000
const scene_gap = 1000
const report_gap = 100

locked port Stage = Exchange<F32>

// The requests are drawn ahead of time, so that the run times the allocator and not the dice. Each
// turn plays a passage from a random place.
type Score { stocks: List<u8>, holds: List<u16> }

fn Score.new(edit rng: random.Rng) -> Score {
  tickets = Stock.all.flat_map(stock => List.filled(stock.weight, u8(Int(stock))))
  Score {
    stocks: List.filled_by(1 << 16, _ => tickets[rng.below(tickets.size)]),
    holds: List.filled_by(1 << 16, _ => u16(10 + rng.below(longest_hold - 9))),
  }
}

type Mixer {
  audio: Audio<F32>,
  rng: random.Rng,
  scratch: List<Block> = [],
  // The blocks that are held, under the period in which they go back, modulo the list's size.
  due: List<List<Block>> = [],
}

const due_periods = 4096

fn Mixer.hold(edit self, stock: Int, periods: Int) {
  block = @audio.take(stock) else return
  @due[(@audio.period + periods) % due_periods].push(take block)
}

fn Mixer.release(edit self, period: Size) {
  edit blocks = @due[period % due_periods]
  while blocks.pop() is some(block) { @audio.give_back(take block) }
}

fn Mixer.play_turn(edit self, score: Score) {
  at = @rng.below(score.stocks.size - scratch_per_turn - held_per_turn)
  for stock in score.stocks[at..at + scratch_per_turn] {
    if @audio.take(stock) is some(block) { @scratch.push(take block) }
  }

  for note in at + scratch_per_turn..at + scratch_per_turn + held_per_turn {
    @hold(score.stocks[note], score.holds[note])
  }

  while @scratch.pop() is some(block) { @audio.give_back(take block) }
}

fn Mixer.play_burst(edit self, score: Score) {
  count = 1800 + @rng.below(400)
  at = @rng.below(score.stocks.size - count)
  for stock in score.stocks[at..at + count] { @hold(stock, 1 + @rng.below(50)) }
}

fn Mixer.change_scene(edit self, scene: Scene) {
  for need in scene.needs {
    for _ in 0..need.blocks { @hold(need.stock, 10 + @rng.below(500)) }
  }
}

fn Mixer.finish(take self) {
  Console.print("{@audio.report()}")
  for block in take @scratch { @audio.give_back(take block) }
  for blocks in take @due {
    for block in take blocks { @audio.give_back(take block) }
  }
}

// A scene needs about 3,000 blocks: most from three of the small stocks, and a few from a large
// one.
fn any_scene(edit rng: random.Rng, period: Size) -> Scene {
  var needs =
    rng.sample([0, 1, 2, 3, 4, 5], 3).map(stock => { Need { stock, blocks: 900 + rng.below(180) } })

  large = 6 + rng.below(6)
  needs.push(Need { stock: large, blocks: min(60, 2_000_000 / Int(Stock.all[large].block_size)) })
  Scene { period, needs }
}

// Returns the total of the numbers that an operator would watch, to compare between builds.
fn watch(helper: Helper) -> Int {
  helper.report().stocks
      .sum(stock => stock.ready + stock.refusals + (stock.low_point?.blocks else 0))
    + helper.shortages().sum(shortage => shortage.blocks)
    + helper.free_size()
}

fn play_set(seed: Int, periods: Int, heap_size: u32) {
  var rng = random.new(seed)
  score = Score.new(edit rng)
  scenes = List.filled_by(periods / scene_gap, n => {
    any_scene(edit rng, n * scene_gap + rng.below(scene_gap))
  })

  stocks = Stock.all.map(stock => {
    StockPlan { name: stock.name, block_size: stock.block_size, minimum: stock.minimum }
  })

  with Stage = Exchange<F32>.new(Plan { heap_size, stocks }, 0.0) {
    var helper = Stage.take_helper() else panic("the exchange is new")
    for scene in scenes { _ = helper.announce(scene) }
    _ = helper.serve(Stage)

    audio = Stage.take_audio() else panic("the exchange is new")
    var mixer = Mixer { audio, rng }, watched = 0
    for _ in 0..due_periods { mixer.due.push([]) }
    for period in 0..periods {
      mixer.audio.begin_period(Stage)
      mixer.release(period)
      if mixer.rng.below(300) == 0 { mixer.play_burst(score) }
      if scenes.get(period / scene_gap) is some(scene) and scene.period == period {
        mixer.change_scene(scene)
      }

      for turn in 1..=helper_turns {
        mixer.play_turn(score)
        if turn == helper_turns { mixer.audio.end_period(Stage) }
        _ = helper.serve(Stage)
      }

      if period % report_gap == 0 { watched += watch(helper) }
    }

    mixer.finish()
    Console.print("The helper's reports added up to {watched}.")
  }
}

fn main() -> u8 {
  numbers = Env.args().filter_map(argument => argument.to_int())
  [sets, periods, samples] = numbers else return usage()
  heap_size = u32.of(samples) else return usage()
  if Env.args().size != 3 or periods < 0 { return usage() }

  for seed in 0..sets { play_set(seed, periods, heap_size) }
  0
}

fn usage() -> u8 {
  Log.line("usage: festival SETS PERIODS HEAP_SAMPLES, such as 10 200000 64000000")
  2
}
