// Makes the same calls on the real allocator and the plain one, and compares all that they answer.
import random
import reserves { Audio, Block, Booking, Exchange, Helper, Need, Plan, Scene, SceneId }
import ./plain { PlainAllocator }
import ./rig { plan_of }
import ./setups { large, mid, scene, small }

locked port Link = Exchange<u8>

type Pair {
  audio: Audio<u8>,
  helper: Helper,
  plain: PlainAllocator,
  // Each block that's held, with the offset that the plain allocator gave for it.
  held: List<(Block, Int)> = [],
  // A block's first item is stamped when it's taken, and shows later where a block lies.
  stamps: Map<Int, u8> = Map(),
  scenes: List<SceneId> = [],
  bookings: List<Booking> = [],
}

fn Pair.take(edit self, stock: Int, edit rng: random.Rng) {
  @hold(@audio.take(stock), @plain.take(stock), edit rng)
}

fn Pair.take_for(edit self, booking: Booking, stock: Int, edit rng: random.Rng) {
  @hold(@audio.take_for(booking, stock), @plain.take_for(booking.scene, stock), edit rng)
}

fn Pair.hold(edit self, take taken: Block?, expected: Int?, edit rng: random.Rng) {
  block = take taken else {
    expect expected is none
    return
  }

  start = expected else panic("the plain allocator refused")
  stamp = u8(1 + rng.below(255))
  expect replace(edit @audio.items(block)[0], stamp) == (@stamps.get(start) else 0)
  @stamps[start] = stamp
  @held.push((take block, start))
}

fn Pair.give_back(edit self, at: Int) {
  (block, start) = @held.swap_remove(at)
  @plain.give_back(block.stock, start)
  @audio.give_back(take block)
}

fn Pair.begin_period(edit self) {
  @audio.begin_period(Link)
  @plain.begin_period()
}

fn Pair.end_period(edit self) {
  @audio.end_period(Link)
  @plain.end_period()
}

fn Pair.serve(edit self) { expect @helper.serve(Link) == @plain.serve() }

fn Pair.next_period(edit self) {
  @end_period()
  @serve()
  @begin_period()
}

fn Pair.announce(edit self, scene: Scene) {
  id = @helper.announce(scene) catch e {
    expect e is :too_large
    return
  }

  @plain.announce(id, scene)
  @scenes.push(id)
}

fn Pair.book(edit self, scene: Scene, start: Size) {
  booking = @helper.book(scene, start) catch e {
    expect e is :too_large or (e is :too_many_bookings and not @plain.can_book())
    return
  }

  expect @plain.can_book()
  @plain.book(booking.scene, scene, start)
  @bookings.push(booking)
}

fn Pair.compare(self) {
  for booking in @bookings { expect @plain.state(booking.scene) == @helper.state(booking) }
  expect @audio.report() == @plain.audio_report()
  expect @helper.report() == @plain.helper_report()
  expect @helper.shortages() == @plain.shortages
  expect @helper.free_size() == @plain.free_size()
}

fn Pair.finish(take self) {
  for (block, _) in take @held { @audio.give_back(take block) }
}

fn Pair.start(plan: Plan) -> Pair {
  Pair {
    audio: Link.take_audio() else panic("the exchange is new"),
    helper: Link.take_helper() else panic("the exchange is new"),
    plain: PlainAllocator.new(plan),
  }
}

// Sizes often tie, and the heap may be anything from one block to far more than is needed.
fn any_plan(edit rng: random.Rng) -> Plan {
  alignment = [1, 1, 2, 16][rng.below(4)]
  largest = [3, 12, 200][rng.below(3)]
  stocks = List.filled_by(1 + rng.below(5), _ => (u32(1 + rng.below(largest)), rng.below(4)))
  least = stocks.sum(((size, minimum)) => Int(size).round_up(alignment) * max(minimum, 1))
  Plan {
    ..plan_of(u32(least + rng.below(largest * [2, 30, 1000][rng.below(3)])), stocks),
    alignment: u32(alignment),
    memory_periods: [0, 1, 3, 10, 70, Size.largest()][rng.below(6)],
    headroom: u32([1, 2, 2, 3, 0xffff_ffff][rng.below(5)]),
    lead_periods: rng.below(5),
  }
}

fn Pair.any_step(edit self, stocks: Int, edit rng: random.Rng) {
  match rng.below(20) {
    0..=3 => {
      stock = rng.below(stocks)
      for _ in 0..rng.below(if rng.below(8) == 0 { 40 } else { 6 }) { @take(stock, edit rng) }
    }
    4..=6 => for _ in 0..min(rng.below(14), @held.size) { @give_back(rng.below(@held.size)) }
    7 => @begin_period()
    8 => @end_period()
    9 => @serve()
    10 => {
      needs =
        List.filled_by(rng.below(3), _ => Need { stock: rng.below(stocks), blocks: rng.below(9) })
      @announce(Scene {
        period: @audio.period + rng.below(12),
        needs,
        window: u32(1 + rng.below(3)),
      })
    }
    11 => if rng.choice(@scenes) is some(id) { expect @helper.withdraw(id) == @plain.withdraw(id) }
    else => @next_period()
  }
}

test "any plan and any order of calls get the plain allocator's answers" (seed: Int) {
  var rng = random.new(seed)
  plan = any_plan(edit rng)
  with Link = Exchange<u8>.new(plan, 0) {
    var pair = Pair.start(plan)
    for _ in 0..250 {
      pair.any_step(plan.stocks.size, edit rng)
      pair.compare()
    }

    pair.finish()
  }
}

// Small blocks are scattered over a heap that a few large ones would fill.
fn scattered_plan(edit rng: random.Rng) -> Plan {
  sizes = [1, 2 + rng.below(5), 8 + rng.below(8), 16 + rng.below(8)]
  most = rng.below(3)
  stocks = sizes.map(size => (u32(size), rng.below(most + 1)))
  Plan {
    ..plan_of(u32(100 + rng.below(60)), stocks),
    memory_periods: [3, 10, 200][rng.below(3)],
    lead_periods: 4 + rng.below(8),
  }
}

fn Pair.play_scattered_period(edit self, plan: Plan, edit rng: random.Rng) {
  if rng.below(4) == 0 {
    for _ in 0..rng.below(80) { @take(0, edit rng) }
    for _ in 0..rng.below(3) { @take(1 + rng.below(3), edit rng) }
    for _ in 0..rng.below(@held.size + 1) { @give_back(rng.below(@held.size)) }
  }

  if rng.below(3) == 0 {
    needs = List.filled_by(1 + rng.below(4), _ => {
      stock = rng.below(4)
      Need { stock, blocks: rng.below(45 / plan.stocks[stock].block_size + 1) }
    })

    @announce(Scene { period: @audio.period + rng.below(12), needs })
  }

  if rng.below(4) == 0 and rng.choice(@scenes.last_items(3)) is some(id) {
    expect @helper.withdraw(id) == @plain.withdraw(id)
  }

  @end_period()
  if rng.below(8) > 0 { @serve() }
  @begin_period()
}

test "overlapping scenes on a scattered heap get the plain allocator's answers" (seed: Int) {
  var rng = random.new(seed)
  plan = scattered_plan(edit rng)
  with Link = Exchange<u8>.new(plan, 0) {
    var pair = Pair.start(plan)
    for _ in 0..80 {
      pair.play_scattered_period(plan, edit rng)
      pair.compare()
    }

    pair.finish()
  }
}

fn Pair.any_booking_step(edit self, stocks: Int, edit rng: random.Rng) {
  if rng.below(3) == 0 {
    needs =
      List.filled_by(rng.below(4), _ => Need { stock: rng.below(stocks), blocks: rng.below(5) })
    scene = Scene { period: @audio.period + rng.below(30), needs, window: u32(1 + rng.below(3)) }
    @book(scene, start: rng.below(2) * (@audio.period + rng.below(8)))
  } else if rng.choice(@bookings.last_items(5)) is some(booking) {
    if rng.below(6) == 0 {
      expect @helper.withdraw_booking(booking) == @plain.withdraw_booking(booking.scene)
    } else {
      for _ in 0..rng.below(5) { @take_for(booking, rng.below(stocks), edit rng) }
    }
  }
}

test "bookings among any other calls get the plain allocator's answers" (seed: Int) {
  var rng = random.new(seed)
  var plan = if rng.below(2) == 0 { any_plan(edit rng) } else { scattered_plan(edit rng) }
  plan.max_bookings = [1, 3, 256][rng.below(3)]
  with Link = Exchange<u8>.new(plan, 0) {
    var pair = Pair.start(plan)
    for _ in 0..400 {
      if rng.below(4) == 0 {
        pair.any_booking_step(plan.stocks.size, edit rng)
      } else {
        pair.any_step(plan.stocks.size, edit rng)
      }

      pair.compare()
    }

    pair.finish()
  }
}

test "a fresh start leaves an earlier scene what its own fresh start stocked it with" {
  tiny = 3
  plan = plan_of(100, [(1, 0), (20, 0), (10, 0), (5, 0)])
  with Link = Exchange<u8>.new(plan, 0) {
    var pair = Pair.start(plan), rng = random.new(0)
    for count in [50, 100] {
      pair.next_period()
      for _ in 0..count { pair.take(small, edit rng) }
    }

    // This leaves four runs of 12.
    while pair.held.find_where(((_, start)) => start % 25 < 12) is some(at) { pair.give_back(at) }

    // The first scene's mid blocks only come with its fresh start, from its large ones' memory.
    // They leave no run for the second's tiny block, so that scene starts afresh too.
    pair.announce(scene(10, [(large, 2), (mid, 4)]))
    pair.announce(scene(10, [(tiny, 1), (small, 2)]))
    var levels = List<(Size, Size)>()
    while pair.audio.period < 10 {
      pair.end_period()
      levels.push((pair.audio.ready(mid), pair.audio.ready(small)))
      pair.serve()
      pair.begin_period()
      pair.compare()
    }

    // Each fresh start calls the small blocks back, and the second leaves the mid ones alone.
    expect levels == [(0, 48), (0, 2), (0, 0), (4, 0), (4, 2), (4, 2), (4, 2), (4, 2)]
    pair.finish()
  }
}

// The period may have passed, and the scene may be over or withdrawn.
fn Pair.any_move(edit self, edit rng: random.Rng) {
  period = max(@audio.period - 4 + rng.below([8, 16, 40][rng.below(3)]), 0)
  if rng.below(2) == 0 and rng.choice(@bookings.last_items(4)) is some(booking) {
    expect @helper.move_booking(booking, period) == @plain.move(booking.scene, period)
  } else if rng.choice(@scenes.last_items(4)) is some(id) {
    expect @helper.move(id, period) == @plain.move(id, period)
  }
}

test "moves among any other calls get the plain allocator's answers" (seed: Int) {
  var rng = random.new(seed)
  is_scattered = rng.below(2) == 0
  var plan = if is_scattered { scattered_plan(edit rng) } else { any_plan(edit rng) }
  plan.max_bookings = [1, 3, 256][rng.below(3)]
  with Link = Exchange<u8>.new(plan, 0) {
    var pair = Pair.start(plan)
    for _ in 0..400 {
      match rng.below(5) {
        0 => pair.any_move(edit rng)
        1 => pair.any_booking_step(plan.stocks.size, edit rng)
        _ if is_scattered => pair.play_scattered_period(plan, edit rng)
        else => pair.any_step(plan.stocks.size, edit rng)
      }

      pair.compare()
    }

    pair.finish()
  }
}

const festival_sizes: List<u32> = [
  64, 128, 256, 480, 512, 1024, 2048, 4800, 9600, 24_000, 48_000, 96_000,
]

// Each stock is asked half as often as the one before.
fn any_festival_stock(edit rng: random.Rng) -> Int {
  min(Int(rng.next().trailing_zeros()), festival_sizes.size - 1)
}

test "a festival gets the plain allocator's answers, on a roomy heap and on a crowded one" {
  set_time_limit(120s)
  plan = plan_of(each(64_000_000, 1_500_000), festival_sizes.map(size => (size, 2)))
  with Link = Exchange<u8>.new(plan, 0) {
    var pair = Pair.start(plan), rng = random.new(1)
    for period in [100, 400] {
      pair.announce(Scene { period, needs: [0, 2, 3, 5].map(stock => Need { stock, blocks: 300 }) })
    }

    for period in 0..500 {
      pair.begin_period()
      for _ in 0..if period % 300 == 20 { 2000 } else { 60 } {
        pair.take(any_festival_stock(edit rng), edit rng)
      }

      while pair.held.size > 3000 { pair.give_back(rng.below(pair.held.size)) }
      pair.end_period()
      if rng.below(20) > 0 { pair.serve() }
      pair.compare()
    }

    pair.finish()
  }
}
