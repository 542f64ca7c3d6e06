// The batch is all that passes between the threads. There's exactly one, which goes back and
// forth, and it has room for every block, so the audio thread never allocates to fill it or has to
// leave any out.
import ../plan { Plan }
import ./pages { resident_list }
import ./stock { Tally }

// One stock's part of the batch.
pub data Parcel {
  // From the audio thread. The stocks' surpluses are in the slots one after another.
  tally: Tally = Tally {},
  surplus: Size = 0,
  // From the helper. `refill` is the number of blocks in all of the stock's lots.
  target: Size = 0,
  refill: Size = 0,
}

// Some of a stock's refill, which is in the slots up to `end` from the end of the lot before.
pub data Lot { stock: Int, end: Size }

pub unique type Batch {
  pub parcels: List<Parcel>,
  pub lots: List<Lot> = [],
  // There's one for each of the smallest blocks that the heap could hold.
  pub slots: List<u32>,
  // The number of periods that had ended when the audio thread sent it.
  pub period: Size = 0,
  pub late_periods: Size = 0,
}

pub fn Batch.new(plan: Plan) -> Batch {
  var capacity = 0
  for stock in 0..plan.stocks.size { capacity = max(capacity, plan.capacity(stock)) }
  Batch {
    parcels: List.filled(plan.stocks.size, Parcel {}),
    slots: resident_list(capacity, u32(0)),
  }
}

// How far the stock would be under its target with its refill. It's negative if it would be over.
pub fn Parcel.lacking(self) -> Int { @target - @tally.ready - @refill }
