// Why a division with room to spare gives every stock all that it wants, in one fixed order.
part of budget

spec fn footprint_of(demands: [Demand], stock: Int) -> Int {
  if 0 <= stock < demands.size { demands[stock].footprint } else { 0 }
}

spec fn extra_of(demands: [Demand], stock: Int) -> Int {
  if 0 <= stock < demands.size {
    max(demands[stock].forecast - demands[stock].minimum, 0)
  } else {
    0
  }
}

spec fn lists_each_once(stocks: [Int], count: Int) -> Bool {
  stocks.size == count
    and is_permutation(stocks, range_list(0, count))
    and (every stock in stocks { 0 <= stock < count })
    and every later in 0..stocks.size {
      every earlier in 0..later { stocks[earlier] != stocks[later] }
    }
}

spec fn fills_before(demands: [Demand], a: Int, b: Int) -> Bool {
  if footprint_of(demands, a) != footprint_of(demands, b) {
    return footprint_of(demands, a) > footprint_of(demands, b)
  }

  if extra_of(demands, a) != extra_of(demands, b) {
    return extra_of(demands, a) < extra_of(demands, b)
  }

  a < b
}

proof fn only_one_order(first: [Int], second: [Int], demands: [Demand]) {
  claim if is_fill_order(first, demands) and is_fill_order(second, demands) { first == second } by {
    permutation_sorted(first, second, (a, b) => fills_before(demands, a, b))
  }
}

spec fn minimum_units(demands: [Demand]) -> Int {
  demands.sum(demand => demand.minimum * demand.footprint)
}

spec fn kept_units(demands: [Demand]) -> Int {
  demands.sum(demand => min(demand.ready, demand.minimum) * demand.footprint)
}

spec fn extra_units(demands: [Demand]) -> Int {
  claim result >= 0

  demands.sum(demand => max(demand.forecast - demand.minimum, 0) * demand.footprint)
}

proof fn wanted_is_minimum_and_extra(demands: [Demand]) {
  claim total_wanted(demands) == minimum_units(demands) + extra_units(demands)
}

spec fn unmet_units(shares: [Share], demands: [Demand]) -> Int {
  shares.sum(share => (share.wanted - share.blocks) * footprint_of(demands, share.stock))
}

proof fn one_is_within_unmet(shares: [Share], demands: [Demand], at: Int) {
  require 0 <= at < shares.size, every share in shares { share.blocks <= share.wanted }
  claim (shares[at].wanted - shares[at].blocks) * footprint_of(demands, shares[at].stock)
    <= unmet_units(shares, demands)
}

spec fn are_forecasts(shares: [Share], demands: [Demand]) -> Bool {
  every share in shares {
    0 <= share.stock < demands.size
      and share.reason is :forecast
      and share.blocks <= share.wanted == extra_of(demands, share.stock)
  }
}

spec fn differ_only_in_blocks(shares: [Share], others: [Share]) -> Bool {
  shares.size == others.size and every at, share in shares {
    share == Share { ..others[at], blocks: share.blocks } and share.blocks <= share.wanted
  }
}

// Stocks whose blocks are the same size are already in the order that they're filled in.
spec fn ties_are_in_order(shares: [Share], demands: [Demand]) -> Bool {
  every later in 0..shares.size {
    every earlier in 0..later {
      a = shares[earlier].stock
      b = shares[later].stock
      footprint_of(demands, a) != footprint_of(demands, b) or fills_before(demands, a, b)
    }
  }
}

proof fn sorting_by_units_orders_ties(shares: [Share], demands: [Demand]) {
  require are_forecasts(shares, demands)
  require every later in 0..shares.size {
    every earlier in 0..later {
      a = shares[earlier].wanted * demands[shares[earlier].stock].footprint
      b = shares[later].wanted * demands[shares[later].stock].footprint
      a < b or (a == b and shares[earlier].stock < shares[later].stock)
    }
  }

  claim ties_are_in_order(shares, demands)
}
