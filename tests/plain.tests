// The whole allocator, written as plainly as it can be. The real one has to give the same answers,
// down to where each block lies, since that decides what still fits when the heap is crowded.
import reserves {
  BookingState, LowPoint, Need, Plan, Report, Scene, SceneId, Shortage, StockReport,
}

type Run { start: Int, size: Int }

// The free runs are in the order that they last changed.
type FreeRuns { runs: List<Run>, block_sizes: List<Int> }

fn FreeRuns.free_size(self) -> Int { @runs.sum(run => run.size) }

// Cuts blocks from the newest of the runs that can hold the fewest of the sizes.
fn FreeRuns.allocate(edit self, size: Int, count: Int) -> List<Int> {
  var starts = List<Int>()
  while starts.size < count {
    var best: Int? = none, fewest = Int.max_value()
    for at, run in @runs {
      if run.size < size { continue }
      sizes = @block_sizes.count(each => each <= run.size)
      if sizes <= fewest { (best, fewest) = (some(at), sizes) }
    }

    var run = @runs.remove(best else break)
    while run.size >= size and starts.size < count {
      starts.push(run.start)
      run = Run { start: run.start + size, size: run.size - size }
    }

    if run.size > 0 { @runs.push(run) }
  }

  starts
}

fn FreeRuns.free(edit self, start: Int, size: Int) {
  var merged = Run { start, size }
  if @runs.find_where(run => run.start + run.size == start) is some(at) {
    left = @runs.remove(at)
    merged = Run { start: left.start, size: left.size + size }
  }

  if @runs.find_where(run => run.start == start + size) is some(at) {
    merged.size += @runs.remove(at).size
  }

  @runs.push(merged)
}

type Counts {
  ready: Int = 0,
  in_use: Int = 0,
  // How far the stock has fallen since the last batch, and the furthest that it did.
  fall: Int = 0,
  deepest_fall: Int = 0,
  refusals: Int = 0,
  low: LowPoint? = none,
  booked: Int = 0,
  booked_taken: Int = 0,
}

type Stock {
  footprint: Int,
  minimum: Int,
  blocks: List<Int> = [],
  counts: Counts = Counts {},
  // These are in the batch.
  parcel: List<Int> = [],
  sent: Counts = Counts {},
  target: Int = 0,
  // These are the helper's. A burst is a period and a number of blocks.
  seen: Counts = Counts {},
  bursts: List<(Int, Int)> = [],
  // Whether this answer found the free space in pieces, when it lacked a block for its minimum.
  is_blocked: Bool = false,
  // Whether the last answer called back the forecasts for it, and when it may next cause that.
  has_called: Bool = false,
  may_call_from: Int = 0,
}

fn Stock.level(self) -> Int { @seen.ready + @parcel.size }

type Reason = minimum | announced(SceneId) | forecast
type Share { stock: Int, reason: Reason, wanted: Int, blocks: Int = 0 }
type Place = with_audio | sent | answered
type Time { period: Int = 0, late_periods: Int = 0 }

// `number` only decides the order in which the blocks of bookings that end together become ready.
type Booking { id: SceneId, number: Int, scene: Scene, start: Int, state: BookingState = :waiting }
type BookedBlock { booking: SceneId, stock: Int, start: Int }

pub type PlainAllocator {
  plan: Plan,
  heap: FreeRuns,
  stocks: List<Stock>,
  scenes: List<(SceneId, Scene)> = [],
  pub shortages: List<Shortage> = [],
  // Whether the last answer called back every forecast block for a scene.
  is_fragmented: Bool = false,
  // The period of the batch whose answer gave each scene its fresh start.
  started_afresh: Map<SceneId, Int> = Map(),
  called_back: List<SceneId> = [],
  // Every booking that has ever been made, in their scenes' order.
  bookings: List<Booking> = [],
  booked: List<BookedBlock> = [],
  // These are in the batch.
  newly_booked: List<BookedBlock> = [],
  ended: List<SceneId> = [],
  batch: Place = :sent,
  now: Time = Time {},
  sent: Time = Time {},
  seen: Time = Time {},
}

pub fn PlainAllocator.new(plan: Plan) -> PlainAllocator {
  stocks = plan.stocks.map(stock => {
    Stock { footprint: Int(stock.block_size).round_up(plan.alignment), minimum: stock.minimum }
  })

  var unit = 0
  for stock in stocks { unit = unit.gcd(stock.footprint) }
  heap = FreeRuns {
    runs: [Run { start: 0, size: Int(plan.heap_size) / unit * unit }],
    block_sizes: stocks.map(stock => stock.footprint),
  }

  var plain = PlainAllocator { plan, heap, stocks }
  _ = plain.serve()
  plain.collect()
  plain.send()
  for edit stock in plain.stocks { stock.seen = stock.sent }
  plain
}

// Returns the block's offset.
pub fn PlainAllocator.take(edit self, number: Int) -> Int? {
  edit stock = @stocks[number]
  start = stock.blocks.pop()
  if start is none { stock.counts.refusals += 1 } else { stock.counts.in_use += 1 }
  if start is not none { stock.counts.fall += 1 }
  stock.counts.deepest_fall = max(stock.counts.deepest_fall, stock.counts.fall)
  if stock.blocks.size < (stock.counts.low?.blocks else Int.max_value()) {
    stock.counts.low = LowPoint { blocks: stock.blocks.size, period: @now.period }
  }

  start
}

pub fn PlainAllocator.take_for(edit self, id: SceneId, stock: Int) -> Int? {
  at = @booked.find_last_where(block => block.booking == id and block.stock == stock)
    else return @take(stock)
  @stocks[stock].counts.in_use += 1
  @stocks[stock].counts.booked_taken += 1
  @booked.remove(at).start
}

pub fn PlainAllocator.give_back(edit self, stock: Int, start: Int) {
  @stocks[stock].blocks.push(start)
  @stocks[stock].counts.in_use -= 1
  @stocks[stock].counts.fall -= 1
}

pub fn PlainAllocator.begin_period(edit self) {
  @collect()
  if @batch is :sent { @now.late_periods += 1 }
}

pub fn PlainAllocator.end_period(edit self) {
  @now.period += 1
  @collect()
  if @batch is :with_audio { @send() }
}

fn PlainAllocator.collect(edit self) {
  if @batch is not :answered { return }
  @batch = :with_audio
  for edit stock in @stocks { stock.blocks.append(replace(edit stock.parcel, [])) }
  for id in @ended {
    for block in @booked.filter(block => block.booking == id) {
      @stocks[block.stock].blocks.push(block.start)
    }
  }

  @booked.retain(block => not @ended.has(block.booking))
  @booked.append(replace(edit @newly_booked, []))
}

fn PlainAllocator.send(edit self) {
  @batch = :sent
  @sent = @now
  for number, edit stock in @stocks {
    stock.parcel = stock.blocks.split_off(min(stock.target, stock.blocks.size))
    booked = @booked.count(block => block.stock == number)
    stock.sent = Counts { ..stock.counts, ready: stock.blocks.size, booked }
    (stock.counts.fall, stock.counts.deepest_fall) = (0, 0)
  }
}

// It's only given the scenes that the real helper accepted, with their ids.
pub fn PlainAllocator.announce(edit self, id: SceneId, scene: Scene) {
  @scenes.push((id, scene))
  @scenes.sort_by(((_, each)) => each.period)
}

pub fn PlainAllocator.withdraw(edit self, id: SceneId) -> Bool {
  @make_way(id)
  before = @scenes.size
  @scenes.retain(((each, _)) => each != id)
  @scenes.size < before
}

// When a scene leaves its place, those behind it get another fresh start if their lead is all
// ahead.
fn PlainAllocator.make_way(edit self, id: SceneId) {
  booked = @bookings.first_where(booking => booking.id == id and booking.state is not :ended)
  period =
    booked?.scene.period else @scenes.first_where(((each, _)) => each == id)?.1.period else return
  for (other, scene) in @scenes + @bookings.map(booking => (booking.id, booking.scene)) {
    if (scene.period, Int(other)) > (period, Int(id)) and @has_full_lead(scene.period) {
      _ = @started_afresh.swap_remove(other)
    }
  }
}

fn PlainAllocator.has_full_lead(self, period: Int) -> Bool {
  period - @plan.lead_periods >= @seen.period
}

pub fn PlainAllocator.can_book(self) -> Bool {
  @bookings.count(booking => booking.state is not :ended) < @plan.max_bookings
}

pub fn PlainAllocator.book(edit self, id: SceneId, scene: Scene, start: Int) {
  var number = 0
  while @bookings.any(booking => booking.number == number and booking.state is not :ended) {
    number += 1
  }

  @bookings.push(Booking { id, number, scene, start })
  @bookings.sort_by(booking => booking.scene.period)
}

pub fn PlainAllocator.state(self, id: SceneId) -> BookingState? {
  @bookings.first_where(booking => booking.id == id)?.state
}

pub fn PlainAllocator.withdraw_booking(edit self, id: SceneId) -> Bool {
  _ = @withdraw(id)
  edit booking = @bookings.first_where(each => each.id == id) else panic("it was booked")
  replace(edit booking.state, :ended) is not :ended
}

pub fn PlainAllocator.move(edit self, id: SceneId, period: Size) -> Bool {
  if @bookings.find_where(each => each.id == id) is some(number) {
    was = @bookings[number]
    if was.state is :ended or period + was.scene.window <= @seen.period { return false }
    _ = @withdraw(id)
    edit booking = @bookings[number]
    booking.scene.period = period
    if booking.state is :lapsed { booking.state = :waiting }
  } else {
    at = @scenes.find_where(((each, _)) => each == id) else return false
    if period + @scenes[at].1.window <= @seen.period { return false }
    @make_way(id)
    @scenes[at].1.period = period
  }

  @bookings.sort_by(booking => (booking.scene.period, Int(booking.id)))
  @scenes.sort_by(((each, scene)) => (scene.period, Int(each)))
  @started_afresh.retain((each, used) => each != id or used >= period - @plan.lead_periods)
  if @has_full_lead(period) { _ = @started_afresh.swap_remove(id) }
  true
}

fn PlainAllocator.end_and_lapse_bookings(edit self) {
  for edit booking in @bookings {
    if @seen.period >= booking.scene.period + booking.scene.window { booking.state = :ended }
    if booking.state is :waiting and booking.scene.period <= @seen.period + @plan.lead_periods {
      booking.state = :lapsed
      @scenes.push((booking.id, booking.scene))
      @scenes.sort_by(((id, scene)) => (scene.period, Int(id)))
    }
  }

  ended = @bookings.filter(booking => booking.state is :ended)
  @ended = ended.sorted_by(booking => booking.number).map(booking => booking.id)
}

// `left` is the memory that the forecasts will share.
fn PlainAllocator.secure_bookings(edit self, is_scene_short: Bool, edit left: Int) {
  is_short = is_scene_short or @stocks.any(stock => stock.level() < stock.minimum)
  for edit booking in @bookings {
    if booking.state is not :waiting or booking.start > @seen.period { continue }

    // The blocks are tried one at a time, on a copy of the heap.
    var wanted = booking.scene.needs.flat_map(need => List.filled(need.blocks, need.stock))
    wanted.sort_by(stock => (-@stocks[stock].footprint, stock))
    var heap = copy @heap, placed = List<BookedBlock>()
    for stock in wanted {
      for start in heap.allocate(@stocks[stock].footprint, 1) {
        placed.push(BookedBlock { booking: booking.id, stock, start })
      }
    }

    size = wanted.sum(stock => @stocks[stock].footprint)
    if size <= left { left -= size }
    if is_short or placed.size < wanted.size { return }
    booking.state = :secured
    @heap = heap
    @newly_booked.append(placed)
  }
}

pub fn PlainAllocator.serve(edit self) -> Bool {
  if @batch is not :sent { return false }
  @batch = :answered
  before = replace(edit @seen, @sent)
  now = @seen.period
  @scenes.retain(((_, scene)) => now < scene.period + scene.window)
  for edit stock in @stocks {
    for start in replace(edit stock.parcel, []) { @heap.free(start, stock.footprint) }
    burst = stock.sent.deepest_fall + stock.sent.refusals - stock.seen.refusals
    stock.bursts.push((now, burst))
    stock.bursts.retain(((period, _)) => now - period < @plan.memory_periods)
    stock.seen = stock.sent
    stock.target = 0
  }

  @end_and_lapse_bookings()
  (shares, left) = @divide()
  was_fragmented = @is_fragmented

  // The next batch is sent one swap from now, and its answer is as late as the last.
  restocked = now + (now - before.period) + (@seen.late_periods - before.late_periods)
  blocked = @refill(shares, left, restocked)
  if was_fragmented or not @has_more_than(shares) { @start_afresh(shares, blocked, restocked) }

  @clear_way_for_minimums(shares)
  for edit stock in @stocks { stock.target = max(stock.target, stock.minimum) }
  true
}

// Returns the shares of the minimums and the scenes, and the memory that they leave.
fn PlainAllocator.divide(self) -> (List<Share>, Int) {
  var left = @heap.free_size() + @stocks.sum(stock => stock.seen.ready * stock.footprint)
  var shares = List.filled_by(@stocks.size, stock => {
    Share { stock, reason: :minimum, wanted: @stocks[stock].minimum }
  })

  // Each stock keeps what it has of its minimum.
  for edit share in shares {
    @grant(edit share, @stocks[share.stock].seen.ready, edit left)
  }

  for (id, scene) in @scenes {
    if scene.period > @seen.period + @plan.lead_periods { continue }
    for need in @in_stocking_order(id, scene.needs) {
      shares.push(Share { stock: need.stock, reason: :announced(id), wanted: need.blocks })
    }
  }

  for edit share in shares { @grant(edit share, share.wanted, edit left) }
  if shares.any(share => share.reason is :announced(_) and share.blocks < share.wanted) {
    return (shares, 0)
  }

  (shares, left)
}

fn PlainAllocator.in_stocking_order(self, id: SceneId, take needs: List<Need>) -> List<Need> {
  if @called_back.has(id) { needs.sort_by(need => -@stocks[need.stock].footprint) }
  needs
}

fn PlainAllocator.share_forecasts(self, edit left: Int) -> List<Share> {
  var forecasts = List.filled_by(@stocks.size, stock => {
    Share { stock, reason: :forecast, wanted: max(@forecast(stock) - @stocks[stock].minimum, 0) }
  })

  forecasts.sort_by(share => share.wanted * @stocks[share.stock].footprint)
  for done, edit share in forecasts {
    @grant(edit share, left / (@stocks.size - done) / @stocks[share.stock].footprint, edit left)
  }

  for edit share in forecasts { @grant(edit share, share.wanted, edit left) }
  forecasts.sorted_by(share => -@stocks[share.stock].footprint)
}

fn PlainAllocator.forecast(self, stock: Int) -> Int {
  burst = @stocks[stock].bursts.map(((_, blocks)) => blocks).max() else 0
  min(burst * @plan.headroom, Int(@plan.heap_size) / @stocks[stock].footprint)
}

fn PlainAllocator.grant(self, edit share: Share, limit: Int, edit left: Int) {
  footprint = @stocks[share.stock].footprint
  blocks = min(min(limit, share.wanted - share.blocks), left / footprint)
  share.blocks += blocks
  left -= blocks * footprint
}

// Returns the scenes that lack a block because the free space is in pieces.
fn PlainAllocator.refill(
  edit self,
  shares: [Share],
  unshared: Int,
  restocked: Int,
) -> List<SceneId> {
  @is_fragmented = false
  @shortages = []
  var blocked = List<SceneId>()
  for turn in shares.chunks_by(share => share.reason) {
    // No block is placed for a scene while an earlier one lacks a block that there's a run for.
    must_wait = @shortages.any(shortage => {
      @heap.runs.any(run => run.size >= @stocks[shortage.stock].footprint)
    })

    var short = List<(Share, Int)>()
    for granted in turn {
      var share = granted
      (footprint, target) = (@stocks[share.stock].footprint, @stocks[share.stock].target)
      if must_wait {
        share.blocks = (@stocks[share.stock].level() - target).clamp(0, share.blocks)
      }

      filled = @fill(share.stock, share.blocks)
      is_in_pieces = @heap.free_size() >= footprint
      if share.reason is :minimum {
        @stocks[share.stock].is_blocked = filled < share.blocks and is_in_pieces
      }

      if share.reason is :announced(scene) and filled < share.wanted {
        short.push((share, filled))
        if is_in_pieces { @is_fragmented = true }
        if is_in_pieces and filled < share.blocks { blocked.push(scene) }
      }
    }

    if turn[0].reason is :announced(scene) { @stock_what_fits(scene, short, restocked) }
  }

  var for_forecasts = unshared
  @secure_bookings(not @shortages.is_empty(), edit for_forecasts)
  for share in @share_forecasts(edit for_forecasts) {
    if @shortages.is_empty() {
      _ = @fill(share.stock, share.blocks)
    } else if not @is_fragmented {
      @stocks[share.stock].target += share.blocks
    }
  }

  blocked
}

// A scene that has been called back, or won't have another answer, is stocked with whatever fits in
// its part of the memory. That's all of it, unless a minimum or an earlier scene is short.
// `short` has each share that it's short of, with the blocks that it did get.
fn PlainAllocator.stock_what_fits(
  edit self,
  scene: SceneId,
  short: [(Share, Int)],
  restocked: Int,
) {
  is_first = @shortages.is_empty() and @stocks.all(stock => stock.level() >= stock.minimum)
  var left = 0, missing = short.map(((share, filled)) => share.wanted - filled)
  var order = List.filled_by(short.size, at => at)
  order.sort_by(at => -@stocks[short[at].0.stock].footprint)
  for at in order {
    (share, filled) = short[at]
    footprint = @stocks[share.stock].footprint
    if @stocks[share.stock].level() < @stocks[share.stock].target {
      left += (share.blocks - filled) * footprint
    } else if @called_back.has(scene) or @period_of(scene) < restocked {
      asked = if is_first { missing[at] } else { min(missing[at], left / footprint) }
      more = @fill(share.stock, asked)
      @stocks[share.stock].target -= asked - more
      missing[at] -= more
      left -= more * footprint
    }
  }

  for at, (share, _) in short {
    if missing[at] > 0 {
      @shortages.push(Shortage { scene, stock: share.stock, blocks: missing[at] })
    }
  }
}

fn PlainAllocator.period_of(self, id: SceneId) -> Int {
  @scenes.first_where(((each, _)) => each == id)?.1.period else panic("it's due")
}

// Raises a stock's target, and returns how many of those blocks it will have.
fn PlainAllocator.fill(edit self, number: Int, blocks: Int) -> Int {
  edit stock = @stocks[number]
  stock.target += blocks
  stock.parcel.append(@heap.allocate(stock.footprint, stock.target - stock.level()))
  (blocks - (stock.target - stock.level())).clamp(0, blocks)
}

// Whether any stock will have more blocks than these shares want.
fn PlainAllocator.has_more_than(self, shares: [Share]) -> Bool {
  any number, stock in @stocks {
    stock.level() > shares.filter(share => share.stock == number).sum(share => share.wanted)
  }
}

fn PlainAllocator.start_afresh(edit self, shares: [Share], blocked: [SceneId], restocked: Int) {
  first = @scenes.find_where(((id, scene)) => {
    blocked.has(id) and not @started_afresh.has(id) and restocked <= scene.period
  }) else return

  id = @scenes[first].0
  kept = shares[..shares.find_where(share => share.reason == :announced(id)) else panic("it's due")]
  if not @has_more_than(kept) { return }
  @started_afresh[id] = @seen.period
  for number, edit stock in @stocks {
    promised = kept.filter(share => share.stock == number).sum(share => share.wanted)
    stock.target = min(stock.target, promised)
  }

  for (later, scene) in @scenes[first..] {
    if scene.period > @seen.period + @plan.lead_periods { continue }
    @shortages.retain(shortage => shortage.scene != later)
    for need in @in_stocking_order(later, scene.needs).filter(need => need.blocks > 0) {
      @shortages.push(Shortage { scene: later, stock: need.stock, blocks: need.blocks })
    }

    @called_back.push(later)
  }
}

fn PlainAllocator.clear_way_for_minimums(edit self, kept: [Share]) {
  may_call = not @stocks.any(stock => stock.has_called) and @has_more_than(kept)
  for edit stock in @stocks {
    if stock.has_called and stock.level() < stock.minimum {
      stock.may_call_from = @seen.period + @plan.memory_periods
    }

    stock.has_called = may_call and stock.is_blocked and @seen.period >= stock.may_call_from
  }

  if not @stocks.any(stock => stock.has_called) { return }
  for number, edit stock in @stocks {
    promised = kept.filter(share => share.stock == number).sum(share => share.wanted)
    stock.target = min(stock.target, promised)
  }
}

pub fn PlainAllocator.free_size(self) -> Int { @heap.free_size() }

pub fn PlainAllocator.audio_report(self) -> Report {
  @report(@now, List.filled_by(@stocks.size, stock => Counts {
    ..@stocks[stock].counts,
    ready: @stocks[stock].blocks.size,
    booked: @booked.count(block => block.stock == stock),
  }))
}

pub fn PlainAllocator.helper_report(self) -> Report {
  @report(@seen, @stocks.map(stock => stock.seen))
}

fn PlainAllocator.report(self, time: Time, counts: [Counts]) -> Report {
  stocks = List.filled_by(counts.size, stock => {
    Counts { ready, in_use, refusals, low, booked, booked_taken, .. } = counts[stock]
    StockReport {
      name: @plan.stocks[stock].name,
      low_point: low,
      refusals,
      ready,
      in_use,
      booked,
      booked_taken,
    }
  })

  Report { periods: time.period, late_periods: time.late_periods, stocks }
}
