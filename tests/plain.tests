// The whole allocator, written as plainly as it can be. The real one has to give the same answers,
// down to where each block lies, since that decides what still fits when the heap is crowded.
import reserves { LowPoint, Plan, Report, Scene, SceneId, Shortage, StockReport }

type Run { start: Int, size: Int }

// The free runs are in the order that they last changed.
type FreeRuns { runs: List<Run>, block_sizes: List<Int> }

fn FreeRuns.free_size(self) -> Int { @runs.sum(run => run.size) }

// Cuts blocks from the newest of the runs that can hold the fewest of the sizes.
fn FreeRuns.allocate(edit self, size: Int, count: Int) -> List<Int> {
  var starts = List<Int>()
  while starts.size < count {
    var best: Int? = none, fewest = Int.max_value()
    for at, run in @runs {
      if run.size < size { continue }
      sizes = @block_sizes.count(each => each <= run.size)
      if sizes <= fewest { (best, fewest) = (some(at), sizes) }
    }

    var run = @runs.remove(best else break)
    while run.size >= size and starts.size < count {
      starts.push(run.start)
      run = Run { start: run.start + size, size: run.size - size }
    }

    if run.size > 0 { @runs.push(run) }
  }

  starts
}

fn FreeRuns.free(edit self, start: Int, size: Int) {
  var merged = Run { start, size }
  if @runs.find_where(run => run.start + run.size == start) is some(at) {
    left = @runs.remove(at)
    merged = Run { start: left.start, size: left.size + size }
  }

  if @runs.find_where(run => run.start == start + size) is some(at) {
    merged.size += @runs.remove(at).size
  }

  @runs.push(merged)
}

type Counts {
  ready: Int = 0,
  in_use: Int = 0,
  peak: Int = 0,
  refusals: Int = 0,
  low: LowPoint? = none,
}

type Stock {
  footprint: Int,
  minimum: Int,
  blocks: List<Int> = [],
  counts: Counts = Counts {},
  // These are in the batch.
  parcel: List<Int> = [],
  sent: Counts = Counts {},
  target: Int = 0,
  // These are the helper's. A burst is a period and a number of blocks.
  seen: Counts = Counts {},
  bursts: List<(Int, Int)> = [],
  // Whether this answer found the free space in pieces, when it lacked a block for its minimum.
  is_blocked: Bool = false,
  // Whether the last answer called back the forecasts for it, and when it may next cause that.
  has_called: Bool = false,
  may_call_from: Int = 0,
}

fn Stock.level(self) -> Int { @seen.ready + @parcel.size }

type Reason = minimum | announced(SceneId) | forecast
type Share { stock: Int, reason: Reason, wanted: Int, blocks: Int = 0 }
type Place = with_audio | sent | answered
type Time { period: Int = 0, late_periods: Int = 0 }

pub type PlainAllocator {
  plan: Plan,
  heap: FreeRuns,
  stocks: List<Stock>,
  scenes: List<(SceneId, Scene)> = [],
  pub shortages: List<Shortage> = [],
  // Whether the last answer called back every forecast block for a scene.
  is_fragmented: Bool = false,
  started_afresh: List<SceneId> = [],
  called_back: List<SceneId> = [],
  batch: Place = :sent,
  now: Time = Time {},
  sent: Time = Time {},
  seen: Time = Time {},
}

pub fn PlainAllocator.new(plan: Plan) -> PlainAllocator {
  stocks = plan.stocks.map(stock => {
    Stock { footprint: Int(stock.block_size).round_up(plan.alignment), minimum: stock.minimum }
  })

  var unit = 0
  for stock in stocks { unit = unit.gcd(stock.footprint) }
  heap = FreeRuns {
    runs: [Run { start: 0, size: Int(plan.heap_size) / unit * unit }],
    block_sizes: stocks.map(stock => stock.footprint),
  }

  var plain = PlainAllocator { plan, heap, stocks }
  _ = plain.serve()
  plain.collect()
  plain.send()
  for edit stock in plain.stocks { stock.seen = stock.sent }
  plain
}

// Returns the block's offset.
pub fn PlainAllocator.take(edit self, number: Int) -> Int? {
  edit stock = @stocks[number]
  start = stock.blocks.pop()
  if start is none { stock.counts.refusals += 1 } else { stock.counts.in_use += 1 }
  stock.counts.peak = max(stock.counts.peak, stock.counts.in_use)
  if stock.blocks.size < (stock.counts.low?.blocks else Int.max_value()) {
    stock.counts.low = LowPoint { blocks: stock.blocks.size, period: @now.period }
  }

  start
}

pub fn PlainAllocator.give_back(edit self, stock: Int, start: Int) {
  @stocks[stock].blocks.push(start)
  @stocks[stock].counts.in_use -= 1
}

pub fn PlainAllocator.begin_period(edit self) {
  @collect()
  if @batch is :sent { @now.late_periods += 1 }
}

pub fn PlainAllocator.end_period(edit self) {
  @now.period += 1
  @collect()
  if @batch is :with_audio { @send() }
}

fn PlainAllocator.collect(edit self) {
  if @batch is not :answered { return }
  @batch = :with_audio
  for edit stock in @stocks { stock.blocks.append(replace(edit stock.parcel, [])) }
}

fn PlainAllocator.send(edit self) {
  @batch = :sent
  @sent = @now
  for edit stock in @stocks {
    stock.parcel = stock.blocks.split_off(min(stock.target, stock.blocks.size))
    stock.sent = Counts { ..stock.counts, ready: stock.blocks.size }
    stock.counts.peak = stock.counts.in_use
  }
}

// It's only given the scenes that the real helper accepted, with their ids.
pub fn PlainAllocator.announce(edit self, id: SceneId, scene: Scene) {
  @scenes.push((id, scene))
  @scenes.sort_by(((_, each)) => each.period)
}

pub fn PlainAllocator.withdraw(edit self, id: SceneId) -> Bool {
  before = @scenes.size
  @scenes.retain(((each, _)) => each != id)
  @scenes.size < before
}

pub fn PlainAllocator.serve(edit self) -> Bool {
  if @batch is not :sent { return false }
  @batch = :answered
  before = replace(edit @seen, @sent)
  now = @seen.period
  @scenes.retain(((_, scene)) => now < scene.period + scene.window)
  for edit stock in @stocks {
    for start in replace(edit stock.parcel, []) { @heap.free(start, stock.footprint) }
    burst = stock.sent.peak - stock.seen.in_use + stock.sent.refusals - stock.seen.refusals
    stock.bursts.push((now, burst))
    stock.bursts.retain(((period, _)) => now - period < @plan.memory_periods)
    stock.seen = stock.sent
    stock.target = 0
  }

  shares = @divide()
  was_fragmented = @is_fragmented
  blocked = @refill(shares)
  if was_fragmented or not @has_more_than(shares.filter(share => share.reason is not :forecast)) {
    // The next batch is sent one swap from now, and its answer is as late as the last.
    restocked = now + (now - before.period) + (@seen.late_periods - before.late_periods)
    @start_afresh(shares, blocked, restocked)
  }

  @clear_way_for_minimums(shares.filter(share => share.reason is not :forecast))
  for edit stock in @stocks { stock.target = max(stock.target, stock.minimum) }
  true
}

fn PlainAllocator.divide(self) -> List<Share> {
  var left = @heap.free_size() + @stocks.sum(stock => stock.seen.ready * stock.footprint)
  var shares = List.filled_by(@stocks.size, stock => {
    Share { stock, reason: :minimum, wanted: @stocks[stock].minimum }
  })

  // Each stock keeps what it has of its minimum.
  for edit share in shares {
    @grant(edit share, @stocks[share.stock].seen.ready, edit left)
  }

  for (id, scene) in @scenes {
    if scene.period > @seen.period + @plan.lead_periods { continue }
    for need in scene.needs {
      shares.push(Share { stock: need.stock, reason: :announced(id), wanted: need.blocks })
    }
  }

  for edit share in shares { @grant(edit share, share.wanted, edit left) }
  if shares.any(share => share.reason is :announced(_) and share.blocks < share.wanted) {
    return shares
  }

  var forecasts = List.filled_by(@stocks.size, stock => {
    Share { stock, reason: :forecast, wanted: max(@forecast(stock) - @stocks[stock].minimum, 0) }
  })

  forecasts.sort_by(share => share.wanted * @stocks[share.stock].footprint)
  for done, edit share in forecasts {
    @grant(edit share, left / (@stocks.size - done) / @stocks[share.stock].footprint, edit left)
  }

  for edit share in forecasts { @grant(edit share, share.wanted, edit left) }
  shares + forecasts.sorted_by(share => -@stocks[share.stock].footprint)
}

fn PlainAllocator.forecast(self, stock: Int) -> Int {
  burst = @stocks[stock].bursts.map(((_, blocks)) => blocks).max() else 0
  min(burst * @plan.headroom, Int(@plan.heap_size) / @stocks[stock].footprint)
}

fn PlainAllocator.grant(self, edit share: Share, limit: Int, edit left: Int) {
  footprint = @stocks[share.stock].footprint
  blocks = min(min(limit, share.wanted - share.blocks), left / footprint)
  share.blocks += blocks
  left -= blocks * footprint
}

// Returns the scenes that lack a block because the free space is in pieces.
fn PlainAllocator.refill(edit self, shares: [Share]) -> List<SceneId> {
  @is_fragmented = false
  var blocked = List<SceneId>(), short = List<(SceneId, Share, Int)>()
  for share in shares {
    if share.reason is :forecast and not short.is_empty() {
      if not @is_fragmented { @stocks[share.stock].target += share.blocks }
      continue
    }

    filled = @fill(share.stock, share.blocks)
    if share.reason is :minimum {
      @stocks[share.stock].is_blocked =
        filled < share.blocks and @heap.free_size() >= @stocks[share.stock].footprint
    }

    if share.reason is :announced(scene) and filled < share.wanted {
      short.push((scene, share, filled))
      if @heap.free_size() < @stocks[share.stock].footprint { continue }
      @is_fragmented = true
      if filled < share.blocks { blocked.push(scene) }
    }
  }

  // A scene that has been called back is stocked with whatever fits in its part of the memory.
  @shortages = []
  var spare = Map<SceneId, Int>()
  for (scene, share, filled) in short {
    var missing = share.wanted - filled
    footprint = @stocks[share.stock].footprint
    edit left = spare.get_or_insert(scene, 0)
    if @stocks[share.stock].level() < @stocks[share.stock].target {
      left += (share.blocks - filled) * footprint
    } else if @called_back.has(scene) {
      more = @fill(share.stock, min(missing, left / footprint))
      missing -= more
      left -= more * footprint
    }

    if missing > 0 {
      @shortages.push(Shortage { scene, stock: share.stock, blocks: missing })
    }
  }

  blocked
}

// Raises a stock's target, and returns how many of those blocks it will have.
fn PlainAllocator.fill(edit self, number: Int, blocks: Int) -> Int {
  edit stock = @stocks[number]
  stock.target += blocks
  stock.parcel.append(@heap.allocate(stock.footprint, stock.target - stock.level()))
  (blocks - (stock.target - stock.level())).clamp(0, blocks)
}

// Whether any stock will have more blocks than these shares want.
fn PlainAllocator.has_more_than(self, shares: [Share]) -> Bool {
  any number, stock in @stocks {
    stock.level() > shares.filter(share => share.stock == number).sum(share => share.wanted)
  }
}

fn PlainAllocator.start_afresh(edit self, shares: [Share], blocked: [SceneId], restocked: Int) {
  first = @scenes.find_where(((id, scene)) => {
    blocked.has(id) and not @started_afresh.has(id) and restocked <= scene.period
  }) else return

  id = @scenes[first].0
  kept = shares[..shares.find_where(share => share.reason == :announced(id)) else panic("it's due")]
  if not @has_more_than(kept) { return }
  @started_afresh.push(id)
  for number, edit stock in @stocks {
    stock.target = kept.filter(share => share.stock == number).sum(share => share.blocks)
  }

  for edit (later, scene) in @scenes[first..] {
    if scene.period > @seen.period + @plan.lead_periods { continue }
    @called_back.push(later)
    @shortages.retain(shortage => shortage.scene != later)
    for need in scene.needs.filter(need => need.blocks > 0) {
      @shortages.push(Shortage { scene: later, stock: need.stock, blocks: need.blocks })
    }

    scene.needs.sort_by(need => -@stocks[need.stock].footprint)
  }
}

fn PlainAllocator.clear_way_for_minimums(edit self, kept: [Share]) {
  may_call = not @stocks.any(stock => stock.has_called) and @has_more_than(kept)
  for edit stock in @stocks {
    if stock.has_called and stock.level() < stock.minimum {
      stock.may_call_from = @seen.period + @plan.memory_periods
    }

    stock.has_called = may_call and stock.is_blocked and @seen.period >= stock.may_call_from
  }

  if not @stocks.any(stock => stock.has_called) { return }
  for number, edit stock in @stocks {
    promised = kept.filter(share => share.stock == number).sum(share => share.wanted)
    stock.target = min(stock.target, promised)
  }
}

pub fn PlainAllocator.free_size(self) -> Int { @heap.free_size() }

pub fn PlainAllocator.audio_report(self) -> Report {
  @report(@now, @stocks.map(stock => Counts { ..stock.counts, ready: stock.blocks.size }))
}

pub fn PlainAllocator.helper_report(self) -> Report {
  @report(@seen, @stocks.map(stock => stock.seen))
}

fn PlainAllocator.report(self, time: Time, counts: [Counts]) -> Report {
  stocks = List.filled_by(counts.size, stock => {
    Counts { ready, in_use, refusals, low, .. } = counts[stock]
    StockReport { name: @plan.stocks[stock].name, low_point: low, refusals, ready, in_use }
  })

  Report { periods: time.period, late_periods: time.late_periods, stocks }
}
