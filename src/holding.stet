// A secured booking's untaken blocks.
//
// The helper allocates a holding's lists, and the audio thread swaps it for the one that it had
// under that booking's number. That one goes back in the batch for the helper to free.
import ../scenes { SceneId }
import ./blocks {
  add_up, as_lists, total_copies, total_of_appended, total_with_blocks, with_blocks,
}
import ./stock { Stock, Tally, ready_in }

part proofs/holding

pub data Holding {
  // This is none if no booking has blocks here.
  scene: SceneId? = none,
  // The first units of each stock's blocks. With no booking there are no lists, to save memory.
  blocks: List<List<u32>> = [],
}

// Replaces the audio thread's holding for a booking number. An empty one ends the booking.
pub data Handover { number: Size, holding: Holding }

pub spec fn Holding.blocks_of(self, stock: Int) -> [u32] {
  if 0 <= stock < @blocks.size { @blocks[stock] } else { [] }
}

// What this scene can take from a stock.
pub spec fn Holding.blocks_for(self, scene: SceneId, stock: Int) -> [u32] {
  if @scene == scene { @blocks_of(stock) } else { [] }
}

pub spec fn Holding.lists(self) -> [[u32]] { as_lists(@blocks) }

// It's as it was, but for the last of one stock's blocks.
pub spec fn Holding.has_lost(self, before: Holding, stock: Int, start: u32) -> Bool {
  @scene == before.scene
    and 0 <= stock < @blocks.size
    and before.lists() == with_blocks(@lists(), stock, [start])
}

// The number of a holding's blocks that have this unit, given a length for each stock.
pub spec fn Holding.copies(self, lengths: [u32], unit: Int) -> Int {
  total_copies(@lists(), lengths, unit)
}

pub spec fn held_copies(holdings: [Holding], lengths: [u32], unit: Int) -> Int {
  claim result >= 0

  holdings.sum(holding => holding.copies(lengths, unit))
}

pub spec fn sent_copies(handovers: [Handover], lengths: [u32], unit: Int) -> Int {
  claim result >= 0

  handovers.sum(handover => handover.holding.copies(lengths, unit))
}

// The number of one stock's blocks in these holdings.
pub spec fn booked_from(holdings: [Holding], stock: Int) -> Int {
  holdings.sum(holding => holding.blocks_of(stock).size)
}

// The holding that these handovers leave under a number, or none if they don't touch it.
pub spec fn last_for(handovers: [Handover], number: Int) -> Holding? {
  last = try handovers.last()
  if last.number == number {
    last.holding
  } else {
    last_for(handovers[..handovers.size - 1], number)
  }
}

// Returns a block's first unit, if the holding is this scene's and has one left.
pub fn Holding.take(edit self, scene: SceneId, stock: Int) -> u32? {
  if @scene != scene { return none }
  @blocks[stock].pop()
}

// Makes these handovers. What was left in a holding that's replaced becomes ready.
pub fn hand_over(edit handovers: [Handover], edit holdings: [Holding], edit stocks: [Stock]) {
  claim never allocates
  claim never frees
  claim have_same_requests(stocks, old stocks)
  claim has_received(holdings, stocks, old handovers, old holdings, old stocks)

  for done, edit handover in handovers {
    invariant has_received(holdings, stocks, (old handovers)[..done], old holdings, old stocks)

    edit holding = holdings[handover.number]
    release(holding, edit stocks)
    swap(edit holding, edit handover.holding)
    count_as_booked(holding, edit stocks)
  }
}

// Only the stocks' ready and booked blocks differ.
pub spec fn have_same_requests(stocks: [Stock], before: [Stock]) -> Bool {
  stocks.size == before.size and every at, stock in stocks {
    stock.block_size == before[at].block_size
      and stock.is_settled() == before[at].is_settled()
      and every period: Size {
        stock.tally(period)
          == Tally { ..before[at].tally(period), ready: stock.ready, booked: stock.booked }
      }
  }
}

// The handovers' holdings are in place and counted, and no block was lost or repeated on the way.
pub spec fn has_received(
  holdings: [Holding],
  stocks: [Stock],
  handovers: [Handover],
  holdings_before: [Holding],
  stocks_before: [Stock],
) -> Bool {
  holdings.size == holdings_before.size
    and stocks.size == stocks_before.size
    and (every number, holding in holdings {
      holding == (last_for(handovers, number) else holdings_before[number])
    })
    and (every at, stock in stocks {
      stock.booked - booked_from(holdings, at)
        == stocks_before[at].booked - booked_from(holdings_before, at)
    })
    and every lengths: List<u32> {
      every unit: Int {
        total_copies(ready_in(stocks), lengths, unit) + held_copies(holdings, lengths, unit)
          == total_copies(ready_in(stocks_before), lengths, unit)
            + held_copies(holdings_before, lengths, unit)
            + sent_copies(handovers, lengths, unit)
      }
    }
}

fn release(holding: Holding, edit stocks: [Stock]) {
  claim have_same_requests(stocks, old stocks)
  claim every at, stock in stocks {
    stock.booked == (old stocks)[at].booked - holding.blocks_of(at).size
  }

  claim add_up(ready_in(old stocks), holding.lists(), ready_in(stocks))

  for stock, starts in holding.blocks {
    invariant stock <= stocks.size and have_same_requests(stocks, old stocks)
    invariant every at in 0..stock {
      stocks[at].ready_blocks() == (old stocks)[at].ready_blocks() + holding.blocks_of(at)
        and stocks[at].booked == (old stocks)[at].booked - holding.blocks_of(at).size
    }

    stocks[stock].release(starts)
  }

  proof total_of_appended(ready_in(old stocks), holding.lists(), ready_in(stocks))
}

fn count_as_booked(holding: Holding, edit stocks: [Stock]) {
  claim have_same_requests(stocks, old stocks) and ready_in(stocks) == ready_in(old stocks)
  claim every at, stock in stocks {
    stock.booked == (old stocks)[at].booked + holding.blocks_of(at).size
  }

  for stock, starts in holding.blocks { stocks[stock].book(starts.size) }
}
