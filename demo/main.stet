// Mixes a two-second show in real time. A drummer plays two fills that nobody announced, and the
// finale, which is announced, starts sixty voices and four reverbs at once.
import cores
import math { tau }
import reserves { Audio, Block, Exchange, Need, Plan, Scene, StockPlan }
import tasks

const period_frames = 128
const sample_rate = 48_000
const period_time = 1s * period_frames / sample_rate
const show_periods = 750
const finale_period = 600

table Stock | block_size: u32 | minimum: Size {
  buses     | period_frames   | 2
  voices    | 4800            | 4
  reverbs   | 48_000          | 0
}

locked port Stage = Exchange<F32>

locked type Show { is_over: Bool = false }

fn Show.end(edit self) { @is_over = true }

fn Show.has_ended(self) -> Bool { @is_over }

locked port Curtain = Show { end, has_ended }

// A sound plays its block from start to end, and then gives it back.
type Sound { block: Block, played: Int = 0 }

fn Sound.stop(take self, edit audio: Audio<F32>) { audio.give_back(take @block) }

fn voices_starting(period: Int) -> Int {
  if period == finale_period { return 60 }
  if period == 200 or period == 300 { return 12 }
  if period % 10 == 0 { 1 } else { 0 }
}

fn start_sound(edit audio: Audio<F32>, stock: Stock, edit sounds: List<Sound>) {
  // After a refusal, the show goes on without this sound.
  block = audio.take(Int(stock)) else return

  // A block holds whatever was last in it. This fills it with a few cycles of a tone, repeated.
  edit samples = audio.items(block)
  cycle = 40 + sounds.size
  for at in 0..samples.size {
    samples[at] = if at < cycle {
      F32(0.01 * (tau * F64(at) / F64(cycle)).sin())
    } else {
      samples[at - cycle]
    }
  }

  sounds.push(Sound { block })
}

// Returns the period's loudest sample, where a real mixer would hand the bus to its sound card.
fn mix(edit audio: Audio<F32>, edit sounds: List<Sound>) -> F32 {
  bus = audio.take(Int(Stock.buses)) else return 0.0
  audio.items(bus).fill(0.0)
  for index in reverse 0..sounds.size {
    edit sound = sounds[index]
    frames = min(period_frames, Int(sound.block.size) - sound.played)
    audio.edit_two(sound.block, bus, (edit from, edit to) => {
      for at in 0..frames { to[at] += from[sound.played + at] }
    })

    sound.played += frames
    if sound.played == sound.block.size { sounds.swap_remove(index).stop(edit audio) }
  }

  var loudest = F32(0)
  for sample in audio.items(bus) { loudest = max(loudest, sample.abs()) }
  audio.give_back(take bus)
  loudest
}

fn run_audio() {
  var audio = Stage.take_audio() else panic("there's one audio thread")
  var sounds = List<Sound>(), loudest = F32(0)
  sounds.reserve(100)  // The mixer mustn't allocate during the show either.
  for period in 0..show_periods {
    audio.begin_period(Stage)
    for _ in 0..voices_starting(period) { start_sound(edit audio, :voices, edit sounds) }
    if period == finale_period {
      for _ in 0..4 { start_sound(edit audio, :reverbs, edit sounds) }
    }

    loudest = max(loudest, mix(edit audio, edit sounds))
    audio.end_period(Stage)

    // This stands in for the wait for the sound card.
    _ = tasks.sleep(period_time)
  }

  for sound in take sounds { sound.stop(edit audio) }
  Curtain.end()
  Console.print("The loudest sample was {loudest.to_fixed(2)}.\n{audio.report()}")
}

fn run_helper() {
  var helper = Stage.take_helper() else panic("there's one helper thread")
  needs = [
    Need { stock: Int(Stock.voices), blocks: 60 },
    Need { stock: Int(Stock.reverbs), blocks: 4 },
  ]
  _ = helper.announce(Scene { period: finale_period, needs })
  _ = helper.serve(Stage)
  while not Curtain.has_ended() and tasks.sleep(period_time / 4) is :woke {
    _ = helper.serve(Stage)
  }
}

fn main() {
  stocks = Stock.all.map(stock => StockPlan {
    name: stock.name,
    block_size: stock.block_size,
    minimum: stock.minimum,
  })

  with Stage = Exchange<F32>.new(Plan { heap_size: 1 << 20, stocks }, 0.0), Curtain = Show {} {
    cores.each(2, core => if core == 0 { run_audio() } else { run_helper() })
  }
}
