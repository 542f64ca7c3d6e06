import cores
import reserves { Audio, Block, Booking, Need, Plan, Scene }
import tasks
import ./rig { Link, exchange_for, plan_of }

// Each block lives for two periods, and has to keep what was written in it.
fn play(periods: Int) {
  var audio = Link.take_audio() else panic("there's one audio thread")
  var playing = List<(Int, Block)>(), refusals = 0
  for period in 0..periods {
    audio.begin_period(Link)
    for stock in [0, 0, 1] {
      if audio.take(stock) is some(block) {
        audio.items(block).fill(period * 10 + playing.size)
        playing.push((period * 10 + playing.size, take block))
      } else {
        refusals += 1
      }
    }

    while playing.size > 4 { release(edit audio, playing.remove(0)) }
    audio.end_period(Link)
    _ = tasks.sleep(1ms)
  }

  for voice in take playing { release(edit audio, take voice) }
  expect audio.refusals(0) + audio.refusals(1) == refusals

  while not Done.get() {
    expect audio.period < 1000
    audio.begin_period(Link)
    audio.end_period(Link)
    _ = tasks.sleep(1ms)
  }
}

fn release(edit audio: Audio<Int>, take voice: (Int, Block)) {
  (stamp, block) = take voice
  expect audio.items(block).all(item => item == stamp)
  audio.give_back(take block)
}

locked type Flag { is_set: Bool = false }

fn Flag.set(edit self) { @is_set = true }

fn Flag.get(self) -> Bool { @is_set }

locked port Done = Flag { set, get }

// Serves until the show is over and the heap has everything back but the minimums.
fn help(periods: Int) {
  var helper = Link.take_helper() else panic("there's one helper thread")
  while helper.report().periods <= periods or helper.free_size() != 60 - 2 * 2 - 5 {
    _ = helper.serve(Link)
    _ = tasks.sleep(1ms)
  }

  Done.set()
}

test "however the two threads interleave, no block is shared or lost" {
  simulate(only: [], () => {
    plan = Plan { ..plan_of(60, [(2, 2), (5, 1)]), memory_periods: 2 }
    with Link = exchange_for(plan), Done = Flag {} {
      cores.each(2, core => if core == 0 { play(10) } else { help(10) })
    }
  })
}

locked type Desk { booking: Booking? = none }

fn Desk.post(edit self, booking: Booking) { @booking = booking }

fn Desk.posted(self) -> Booking? { @booking }

locked port Cues = Desk { post, posted }

// Ordinary requests take all that they can, until the booking is posted. It then gets its blocks in
// the very next period.
fn play_finale() {
  var audio = Link.take_audio() else panic("there's one audio thread")
  var playing = List<(Int, Block)>()
  while not Done.get() {
    expect audio.period < 1000
    posted = Cues.posted()
    audio.begin_period(Link)
    for stock in [0, 1] {
      while audio.take(stock) is some(block) { playing.push((playing.size, take block)) }
    }

    if posted is some(booking) {
      for stock in [0, 0, 0, 1, 1] {
        playing.push((playing.size, audio.take_for(booking, stock) else panic("it's secured")))
      }

      Done.set()
    }

    for (stamp, block) in playing { audio.items(block).fill(stamp) }
    while playing.pop() is some(voice) { release(edit audio, take voice) }
    audio.end_period(Link)
    _ = tasks.sleep(1ms)
  }

  for voice in take playing { release(edit audio, take voice) }
}

// Posts a booking once it's secured, and then never serves again.
fn book_and_stall() {
  var helper = Link.take_helper() else panic("there's one helper thread")
  needs = [Need { stock: 0, blocks: 3 }, Need { stock: 1, blocks: 2 }]
  booking = helper.book(Scene { period: 2000, needs }, start: 6) catch e { panic("{e}") }
  while helper.state(booking) is :waiting {
    _ = tasks.sleep(1ms)
    _ = helper.serve(Link)
  }

  Cues.post(booking)
}

test "however the two threads interleave, a secured booking has its blocks in the next period" {
  simulate(only: [], () => {
    with Link = exchange_for(plan_of(60, [(5, 2), (5, 1)])), Done = Flag {}, Cues = Desk {} {
      cores.each(2, core => if core == 0 { play_finale() } else { book_and_stall() })
    }
  })
}

// Puts a lapsed booking off, posts it once it's secured, and then goes on putting it off.
fn book_and_run_late() {
  var helper = Link.take_helper() else panic("there's one helper thread")
  needs = [Need { stock: 0, blocks: 3 }, Need { stock: 1, blocks: 2 }]
  booking = helper.book(Scene { period: 1, needs }, start: 0) catch e { panic("{e}") }
  expect helper.serve(Link) and helper.state(booking) is :lapsed
  expect helper.move_booking(booking, 2000)
  while helper.state(booking) is :waiting {
    _ = tasks.sleep(1ms)
    _ = helper.serve(Link)
  }

  Cues.post(booking)
  while not Done.get() {
    expect helper.move_booking(booking, 2000 + helper.report().periods)
    _ = helper.serve(Link)
    _ = tasks.sleep(1ms)
  }
}

test "however the two threads interleave, a booking that keeps being put off has its blocks" {
  simulate(only: [], () => {
    with Link = exchange_for(plan_of(60, [(5, 2), (5, 1)])), Done = Flag {}, Cues = Desk {} {
      cores.each(2, core => if core == 0 { play_finale() } else { book_and_run_late() })
    }
  })
}
