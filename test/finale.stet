// README.md's booked finale, on real threads.
import cores
import reserves { Block, Booking, Exchange, Need, Plan, Scene, StockPlan }
import tasks

const delays = 0

locked port Stage = Exchange<F32>

// The booking goes from one thread to the other through here.
locked type Desk { finale: Booking? = none }

fn Desk.post(edit self, finale: Booking) { @finale = finale }

fn Desk.posted(self) -> Booking? { @finale }

locked port Cues = Desk { post, posted }

fn run_helper() {
  var helper = Stage.take_helper() else panic("there's one helper thread")
  scene = Scene { period: 100, needs: [Need { stock: delays, blocks: 4 }] }
  finale = helper.book(scene, start: 0) catch e { panic("{e}") }
  _ = helper.serve(Stage)
  Console.print("The finale is {helper.state(finale).name}.")
  Cues.post(finale)

  // This stops long before the finale, which gets its blocks anyway.
  for _ in 0..40 {
    _ = helper.serve(Stage)
    _ = tasks.sleep(500us)
  }
}

fn run_audio() {
  var audio = Stage.take_audio() else panic("there's one audio thread")
  while Cues.posted() is none and tasks.sleep(1ms) is :woke {}
  finale = Cues.posted() else return

  var lines = List<Block>()
  lines.reserve(4)
  for period in 0..=100 {
    audio.begin_period(Stage)
    if period == 100 {
      for _ in 0..4 {
        lines.push(audio.take_for(finale, delays) else panic("it was secured"))
      }
    }

    audio.end_period(Stage)
    _ = tasks.sleep(2ms)
  }

  for line in take lines { audio.give_back(take line) }
}

fn main() {
  stocks = [StockPlan { name: "delays", block_size: 48_000, minimum: 0 }]
  with Stage = Exchange<F32>.new(Plan { heap_size: 1 << 20, stocks }, 0.0), Cues = Desk {} {
    cores.each(2, core => if core == 0 { run_audio() } else { run_helper() })
  }
}
