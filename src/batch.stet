// The batch is all that passes between the threads. There's exactly one, which goes back and
// forth, and it has room for every block, so nobody allocates to fill it or has to leave any out.
import ../plan { Plan }
import ./pages { resident_list }
import ./stock { Tally }

// One stock's part of the batch.
pub data Parcel {
  // The first `count` are blocks: a surplus on the way to the helper, or a refill on the way back.
  slots: List<u32>,
  count: Size = 0,
  // From the audio thread.
  tally: Tally = Tally {},
  // From the helper.
  target: Size = 0,
}

pub unique type Batch {
  pub parcels: List<Parcel>,
  // The number of periods that had ended when the audio thread sent it.
  pub period: Size = 0,
  pub late_periods: Size = 0,
}

pub fn Batch.new(plan: Plan) -> Batch {
  Batch {
    parcels: List.filled_by(plan.stocks.size, stock => {
      Parcel { slots: resident_list(plan.capacity(stock), u32(0)) }
    }),
  }
}

pub fn Parcel.blocks(self) -> [u32] { @slots[..@count] }

// How far the stock would be under its target with this refill. It's negative if it would be over.
pub fn Parcel.lacking(self) -> Int { @target - @tally.ready - @count }
