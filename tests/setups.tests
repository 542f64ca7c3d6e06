// The plans, scenes and heaps that the tests' examples share. The heap is 100 unless they say so.
import reserves { Need, Plan, Scene, StockPlan }
import ./rig { Rig }

pub const small = 0
pub const large = 1
pub const mid = 2

pub const two_stocks = Plan {
  heap_size: 100,
  stocks: [
    StockPlan { name: "small", block_size: 1, minimum: 0 },
    StockPlan { name: "large", block_size: 20, minimum: 0 },
  ],
  alignment: 1,
}

pub fn three_stocks(mid_size: u32 = 10) -> Plan {
  stock = StockPlan { name: "mid", block_size: mid_size, minimum: 0 }
  Plan { ..two_stocks, stocks: two_stocks.stocks + [stock] }
}

// Each pair is a stock and a number of blocks.
pub fn scene(period: Size, needs: [(Int, Int)]) -> Scene {
  Scene { period, needs: needs.map(((stock, blocks)) => Need { stock, blocks }) }
}

pub const finale = scene(100, [(small, 30), (large, 2)])
