// The helper thread's end of the allocator. It owns the shared heap, and does all of the slow work.
import tasks
import ./scenes { CueList, Scene, SceneError, SceneId, Shortage }
import ./src/batch { Batch, Parcel }
import ./report { Report, StockReport }
import ./reserves { Exchange, trade }
import ./src/budget { Demand, Share }
import ./src/forecast { Forecast }
import ./src/heap { SharedHeap }
import ./plan { Plan, PlanError }

pub unique type Helper {
  id: tasks.Notify,
  plan: Plan,
  heap: SharedHeap,
  forecasts: List<Forecast>,
  cues: CueList,
  shortages: List<Shortage> = [],
  // These are from the last batch.
  period: Size = 0,
  late_periods: Size = 0,
}

internal fn Helper.new(id: tasks.Notify, take plan: Plan) -> Helper fails PlanError {
  cues = CueList.new(plan.spare_size())
  heap =
    SharedHeap.new(plan.heap_size, List.filled_by(plan.stocks.size, stock => plan.footprint(stock)))
  forecasts = List.filled(plan.stocks.size, Forecast.new())
  Helper { id, plan, heap, forecasts, cues }
}

// If the audio thread has sent the batch, this frees what's in it, refills it, sends it back and
// returns true. Call it at least once a period.
pub fn Helper.serve<T: Plain>(edit self, exchange: port Exchange<T>) -> Bool {
  var held: Batch? = none
  trade(exchange, @id, :helper, edit held)
  edit batch = held else return false
  @answer(edit batch)
  trade(exchange, @id, :audio, edit held)
  true
}

// Has a scene's needs stocked ahead of it, before any forecast ones.
pub fn Helper.announce(edit self, take scene: Scene) -> SceneId fails SceneError uses nothing {
  @cues.add(@plan, @period, scene)
}

// Calls a scene off. Returns false if it was already over or withdrawn.
pub fn Helper.withdraw(edit self, scene: SceneId) -> Bool uses nothing { @cues.remove(scene) }

// The announced needs that the last refill couldn't meet. Each later one tries again.
pub fn Helper.shortages(self) -> [Shortage] uses nothing { @shortages }

// A report as of the last batch that the audio thread sent, which costs that thread nothing.
pub fn Helper.report(self) -> Report uses nothing {
  stocks = List.filled_by(@forecasts.size, stock => {
    StockReport.of(@plan.stocks[stock].name, @forecasts[stock].last_tally)
  })

  Report { periods: @period, late_periods: @late_periods, stocks }
}

// The items in the shared heap that no block is using.
pub fn Helper.free_size(self) -> Int uses nothing { @heap.free_size }

// Turns the audio thread's batch into the answer to it.
internal fn Helper.answer(edit self, edit batch: Batch) {
  @period = batch.period
  @late_periods = batch.late_periods

  var stocked_size = 0
  for stock, edit parcel in batch.parcels {
    footprint = @plan.footprint(stock)
    @heap.free(footprint, parcel.blocks())
    @forecasts[stock].observe(batch.period, parcel.tally, @plan.memory_periods)
    stocked_size += parcel.tally.ready * footprint
    parcel.count = 0
    parcel.target = 0
  }

  demands =
    List.filled_by(batch.parcels.size, stock => @demand(stock, batch.parcels[stock].tally.ready))
  announced = @cues.advance(batch.period, @plan.lead_periods)
  @refill(budget.divide(@heap.free_size + stocked_size, demands, announced), edit batch.parcels)

  // A stock whose minimum didn't fit still keeps the blocks that callers return to it.
  for stock, edit parcel in batch.parcels {
    parcel.target = max(parcel.target, @plan.stocks[stock].minimum)
  }
}

fn Helper.refill(edit self, shares: [Share], edit parcels: [Parcel]) {
  // Once an announced need has gone short, the heap isn't asked for a forecast block.
  claim before Helper.fill(_, next, _) {
    every Helper.fill(_, earlier, _) returned filled {
      not (next.reason is :forecast and earlier.reason is :announced(_) and filled < earlier.wanted)
    }
  }

  claim never uses SharedHeap.allocate except [Helper.fill]

  @shortages.clear()
  var is_fragmented = false
  for share in shares {
    edit parcel = parcels[share.stock]
    match share.reason {
      :minimum => _ = @fill(share, edit parcel)
      :announced(scene) => {
        filled = @fill(share, edit parcel)
        if filled < share.wanted {
          @shortages.push(Shortage { scene, stock: share.stock, blocks: share.wanted - filled })
          if @heap.free_size >= @plan.footprint(share.stock) { is_fragmented = true }
        }
      }
      // While a scene is short, a stock gets no forecast blocks. It keeps those that it has, unless
      // the scene lacks an unbroken run, and they may be what's in the way.
      :forecast => if @shortages.is_empty() {
        _ = @fill(share, edit parcel)
      } else if not is_fragmented {
        parcel.target += share.blocks
      }
    }
  }
}

fn Helper.demand(self, stock: Int, ready: Size) -> Demand {
  // Refusals have no limit, so a burst can be more than the heap could ever hold.
  capacity = @plan.capacity(stock)
  burst = @forecasts[stock].largest_burst()
  Demand {
    footprint: @plan.footprint(stock),
    ready,
    minimum: @plan.stocks[stock].minimum,
    forecast: if burst > capacity / @plan.headroom { capacity } else { burst * @plan.headroom },
  }
}

// Raises a stock's target by a share, and adds as many of the blocks that it lacks as the heap has.
// Returns how much of the share the stock will then hold.
fn Helper.fill(edit self, share: Share, edit parcel: Parcel) -> Size {
  parcel.target += share.blocks
  end = parcel.target - parcel.tally.ready
  if end <= parcel.count { return share.blocks }

  footprint = @plan.footprint(share.stock)
  parcel.count += @heap.allocate(footprint, edit parcel.slots[parcel.count..end])
  max(share.blocks - (end - parcel.count), 0)
}
