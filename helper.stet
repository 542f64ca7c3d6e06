// The helper thread's end of the allocator. It owns the shared heap, and does all of the slow work.
import tasks
import ./src/batch { Batch }
import ./reserves { Exchange, trade }
import ./src/heap { SharedHeap }
import ./plan { Plan, PlanError }

pub unique type Helper { id: tasks.Notify, plan: Plan, heap: SharedHeap }

internal fn Helper.new(id: tasks.Notify, take plan: Plan) -> Helper fails PlanError {
  _ = plan.spare_size()
  heap =
    SharedHeap.new(plan.heap_size, List.filled_by(plan.stocks.size, stock => plan.footprint(stock)))
  Helper { id, plan, heap }
}

// If the audio thread has sent the batch, this frees what's in it, refills it, sends it back and
// returns true. Call it at least once a period.
pub fn Helper.serve<T: Plain>(edit self, exchange: port Exchange<T>) -> Bool {
  var held: Batch? = none
  trade(exchange, @id, :helper, edit held)
  edit batch = held else return false
  @answer(edit batch)
  trade(exchange, @id, :audio, edit held)
  true
}

// The items in the shared heap that no block is using.
pub fn Helper.free_size(self) -> Int uses nothing { @heap.free_size }

internal fn Helper.answer(edit self, edit batch: Batch) {
  for stock, edit parcel in batch.parcels { @heap.free(@plan.footprint(stock), parcel.blocks()) }

  for stock, edit parcel in batch.parcels {
    parcel.target = @plan.stocks[stock].minimum
    wanted = max(parcel.target - parcel.tally.ready, 0)
    parcel.count = @heap.allocate(@plan.footprint(stock), edit parcel.slots[..wanted])
  }
}
