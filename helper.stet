// The helper thread's end of the allocator. It owns the shared heap, and does all of the slow work.
import tasks
import ./src/batch { Batch, Parcel }
import ./reserves { Exchange, trade }
import ./src/budget { Demand, Share }
import ./src/forecast { Forecast }
import ./src/heap { SharedHeap }
import ./plan { Plan, PlanError }

pub unique type Helper { id: tasks.Notify, plan: Plan, heap: SharedHeap, forecasts: List<Forecast> }

internal fn Helper.new(id: tasks.Notify, take plan: Plan) -> Helper fails PlanError {
  _ = plan.spare_size()
  heap =
    SharedHeap.new(plan.heap_size, List.filled_by(plan.stocks.size, stock => plan.footprint(stock)))
  forecasts = List.filled(plan.stocks.size, Forecast.new())
  Helper { id, plan, heap, forecasts }
}

// If the audio thread has sent the batch, this frees what's in it, refills it, sends it back and
// returns true. Call it at least once a period.
pub fn Helper.serve<T: Plain>(edit self, exchange: port Exchange<T>) -> Bool {
  var held: Batch? = none
  trade(exchange, @id, :helper, edit held)
  edit batch = held else return false
  @answer(edit batch)
  trade(exchange, @id, :audio, edit held)
  true
}

// The items in the shared heap that no block is using.
pub fn Helper.free_size(self) -> Int uses nothing { @heap.free_size }

// Turns the audio thread's batch into the answer to it.
internal fn Helper.answer(edit self, edit batch: Batch) {
  var stocked_size = 0
  for stock, edit parcel in batch.parcels {
    footprint = @plan.footprint(stock)
    @heap.free(footprint, parcel.blocks())
    @forecasts[stock].observe(batch.period, parcel.tally, @plan.memory_periods)
    stocked_size += parcel.tally.ready * footprint
    parcel.count = 0
    parcel.target = 0
  }

  demands = List.filled_by(batch.parcels.size, stock => @demand(stock))
  for share in budget.divide(@heap.free_size + stocked_size, demands) {
    @fill(share, edit batch.parcels[share.stock])
  }
}

fn Helper.demand(self, stock: Int) -> Demand {
  // Refusals have no limit, so a burst can be more than the heap could ever hold.
  capacity = @plan.capacity(stock)
  burst = @forecasts[stock].largest_burst()
  Demand {
    footprint: @plan.footprint(stock),
    minimum: @plan.stocks[stock].minimum,
    forecast: if burst > capacity / @plan.headroom { capacity } else { burst * @plan.headroom },
  }
}

// Raises a stock's target by a share, and adds as many of the blocks that it lacks as the heap has.
fn Helper.fill(edit self, share: Share, edit parcel: Parcel) {
  parcel.target += share.blocks
  end = parcel.target - parcel.tally.ready
  if parcel.count < end {
    parcel.count += @heap.allocate(
      @plan.footprint(share.stock),
      edit parcel.slots[parcel.count..end],
    )
  }
}
