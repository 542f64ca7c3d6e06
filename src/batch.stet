// The batch is all that passes between the threads. There's exactly one, which goes back and
// forth, and it has room for every block, so the audio thread never allocates to fill it or has to
// leave any out.
import ../plan { Plan }
import ./blocks { with_blocks }
import ./holding { Handover }
import ./pages { resident_list }
import ./stock { Tally }

part proofs/batch

// One stock's part of the batch.
pub data Parcel {
  // From the audio thread. The stocks' surpluses are in the slots one after another.
  tally: Tally = Tally {},
  surplus: Size = 0,
  // From the helper. `refill` is the number of blocks in all of the stock's lots.
  target: Size = 0,
  refill: Size = 0,
}

// Some of a stock's refill, which is in the slots up to `end` from the end of the lot before.
pub data Lot { stock: Int, end: Size }

pub unique type Batch {
  pub parcels: List<Parcel>,
  pub lots: List<Lot> = [],
  // There's one for each of the smallest blocks that the heap could hold.
  pub slots: List<u32>,
  // From the helper, to be made in this order. They come back with the holdings that they replaced.
  pub handovers: List<Handover> = [],
  // The number of periods that had ended when the audio thread sent it.
  pub period: Size = 0,
  pub late_periods: Size = 0,
}

// The blocks that each stock is sending back. This applies on the way to the helper.
pub spec fn Batch.surpluses(self) -> [[u32]] {
  split_by(@parcels.map(parcel => parcel.surplus), @slots)
}

// There's a parcel for each stock, and their surpluses are within the slots.
pub spec fn Batch.is_packed(self, stock_count: Int) -> Bool {
  @parcels.size == stock_count and @parcels.sum(parcel => parcel.surplus) <= @slots.size
}

// The blocks that each stock is being sent. This applies on the way back.
pub spec fn Batch.refills(self) -> [[u32]] { gather(@lots, @slots, @parcels.size) }

// The pieces of these sizes that the slots begin with.
pub spec fn split_by(sizes: [Size], slots: [u32]) -> [[u32]] {
  claim result.size == sizes.size

  if sizes.size == 0 { return [] }
  earlier = sizes[..sizes.size - 1]
  split_by(earlier, part(slots, 0, earlier.sum())) + [part(slots, earlier.sum(), sizes.sum())]
}

// Each stock's lots, joined in order.
pub spec fn gather(lots: [Lot], slots: [u32], stock_count: Size) -> [[u32]] {
  claim result.size == stock_count

  lot = lots.last() else return range_list(0, stock_count).map(_ => slots[..0])
  earlier = lots[..lots.size - 1]
  with_blocks(
    gather(earlier, part(slots, 0, end_of(earlier)), stock_count),
    lot.stock,
    part(slots, end_of(earlier), lot.end),
  )
}

pub spec fn end_of(lots: [Lot]) -> Int {
  if lots.size == 0 { 0 } else { lots[lots.size - 1].end }
}

spec fn part(slots: [u32], from: Int, to: Int) -> [u32] {
  if 0 <= from <= to <= slots.size { slots[from..to] } else { [] }
}

pub fn Batch.new(plan: Plan) -> Batch {
  claim result.is_packed(plan.stocks.size)
    and every starts in result.surpluses() { starts.size == 0 }

  var capacity = 0
  for stock in 0..plan.stocks.size { capacity = max(capacity, plan.capacity(stock)) }
  Batch {
    parcels: List.filled(plan.stocks.size, Parcel {}),
    slots: resident_list(capacity, u32(0)),
  }
}

// The blocks that the stock will have once its refill arrives, if it takes none first.
pub fn Parcel.level(self) -> Int { @tally.ready + @refill }

// The same, less the blocks that are being called back.
pub fn Parcel.lasting_level(self) -> Int { min(@level(), @target) }

// How far the stock would be under its target with its refill. It's negative if it would be over.
pub fn Parcel.lacking(self) -> Int { @target - @tally.ready - @refill }
