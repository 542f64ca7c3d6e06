// The plans, scenes and heaps that the tests' examples share. The heap is 100 unless they say so.
import reserves { Need, Plan, Scene, StockPlan }
import ./rig { Order, Rig }

pub const small = 0
pub const large = 1
pub const mid = 2

pub const two_stocks = Plan {
  heap_size: 100,
  stocks: [
    StockPlan { name: "small", block_size: 1, minimum: 0 },
    StockPlan { name: "large", block_size: 20, minimum: 0 },
  ],
  alignment: 1,
}

pub fn three_stocks(mid_size: u32 = 10) -> Plan {
  stock = StockPlan { name: "mid", block_size: mid_size, minimum: 0 }
  Plan { ..two_stocks, stocks: two_stocks.stocks + [stock] }
}

// Each pair is a stock and a number of blocks.
pub fn scene(period: Size, needs: [(Int, Int)]) -> Scene {
  Scene { period, needs: needs.map(((stock, blocks)) => Need { stock, blocks }) }
}

pub const finale = scene(100, [(small, 30), (large, 2)])

// Asks for 50 small blocks, so that their forecast fills the heap in the next period.
pub fn stock_small_blocks(edit rig: Rig) {
  expect rig.take(small, 50) == 0
  rig.next_period()
}

// The same, and then takes all 100.
pub fn hold_small_blocks(edit rig: Rig) {
  stock_small_blocks(edit rig)
  expect rig.take(small, 100) == 100
}

// Returns a rig that's in period 1, whose callers hold every other one of 100 small blocks.
pub fn pinned() -> Rig {
  var rig = Rig.start()
  hold_small_blocks(edit rig)
  rig.give_every_other_back()
  rig
}

// The same, but with the rest given back too, so each half of the stock is full of holes.
pub fn scattered(order: Order = :oldest_first) -> Rig {
  var rig = pinned()
  rig.give_all_back(order)
  rig
}

// Returns a rig that's in period 1, whose callers hold all but the first `length` of every 25 small
// blocks.
pub fn runs_of(length: Int) -> Rig {
  var rig = Rig.start()
  hold_small_blocks(edit rig)
  for run in 0..4 {
    for _ in 0..length { rig.audio.give_back(rig.held.remove(run * (25 - length))) }
  }

  rig
}
