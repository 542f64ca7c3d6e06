// Runs both ends on one thread, so that a test decides exactly when the helper gets a turn.
import reserves { Audio, Block, Booking, Exchange, Helper, Plan, Scene, SceneId, StockPlan }

pub locked port Link = Exchange<Int>

// Each pair is a stock's block size and its minimum.
pub fn plan_of(heap_size: u32, stocks: [(u32, Int)]) -> Plan {
  Plan {
    heap_size,
    stocks: stocks.map(((block_size, minimum)) => StockPlan {
      name: "size {block_size}",
      block_size,
      minimum,
    }),
    alignment: 1,
  }
}

pub fn exchange_for(plan: Plan) -> Exchange<Int> {
  Exchange<Int>.new(plan, 0) catch e { panic("{e}") }
}

pub type Rig { pub audio: Audio<Int>, pub helper: Helper, pub held: List<Block> = [] }

// Returns a rig whose helper has yet to serve.
pub fn Rig.new() -> Rig {
  Rig {
    audio: Link.take_audio() else panic("the exchange is new"),
    helper: Link.take_helper() else panic("the exchange is new"),
  }
}

pub fn Rig.begin(edit self) {
  expect @helper.serve(Link)
  @audio.begin_period(Link)
}

// Returns a rig that's inside period 0.
pub fn Rig.start() -> Rig {
  var rig = Rig.new()
  rig.begin()
  rig
}

pub fn Rig.finish(take self) {
  for block in take @held { @audio.give_back(take block) }
}

// Each stock's ready blocks.
pub fn Rig.ready(self) -> List<Size> { @audio.report().stocks.map(stock => stock.ready) }

pub fn Rig.booked(self) -> List<Size> { @audio.report().stocks.map(stock => stock.booked) }

// Asks for `count` blocks, and returns how many it got.
pub fn Rig.take(edit self, stock: Int, count: Int) -> Int {
  before = @held.size
  for _ in 0..count {
    if @audio.take(stock) is some(block) { @held.push(take block) }
  }

  @held.size - before
}

// The same, on behalf of a booking.
pub fn Rig.take_for(edit self, booking: Booking, stock: Int, count: Int) -> Int {
  before = @held.size
  for _ in 0..count {
    if @audio.take_for(booking, stock) is some(block) { @held.push(take block) }
  }

  @held.size - before
}

pub type Order = newest_first | oldest_first

pub fn Rig.give_all_back(edit self, order: Order = :newest_first) {
  if order is :oldest_first { @held.reverse() }
  while @held.pop() is some(block) { @audio.give_back(take block) }
}

// This starts with the oldest.
pub fn Rig.give_every_other_back(edit self) {
  for at in 0..@held.size / 2 { @audio.give_back(@held.remove(at)) }
}

// Ends a period and begins the next, with a helper that answers in between.
pub fn Rig.next_period(edit self) {
  @audio.end_period(Link)
  @begin()
}

pub fn Rig.run_to(edit self, period: Size) {
  while @audio.period < period { @next_period() }
}

// The same, with a helper that doesn't answer.
pub fn Rig.stall_to(edit self, period: Size) {
  while @audio.period < period {
    @audio.end_period(Link)
    @audio.begin_period(Link)
  }
}

// When the helper serves: after a period has ended and before the next begins, or during one.
pub type Timing = between_periods | within_periods

// Runs to a period with a helper that only serves for the multiples of `pace`. Returns the number
// of answers that it made.
pub fn Rig.run_at_pace(edit self, to: Size, pace: Int, timing: Timing = :between_periods) -> Int {
  var answers = 0
  while @audio.period < to {
    if timing is :within_periods and @audio.period % pace == 0 {
      answers += Int(@helper.serve(Link))
    }

    @audio.end_period(Link)
    if timing is :between_periods and @audio.period % pace == 0 {
      answers += Int(@helper.serve(Link))
    }

    @audio.begin_period(Link)
  }

  answers
}

pub fn Rig.announce(edit self, scene: Scene) -> SceneId {
  @helper.announce(scene) catch e { panic("{e}") }
}

pub fn Rig.book(edit self, scene: Scene, start: Size) -> Booking {
  @helper.book(scene, start) catch e { panic("{e}") }
}
