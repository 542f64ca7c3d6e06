// Divides the memory that no caller holds among the stocks. A stock's shares add up to its target.
//
// The blocks that a stock has beyond its minimum count as free here. So when memory is tight, a
// stock with a weak claim gets a lower target, and its blocks come back for one with a stronger
// claim.
import ../scenes { Need, SceneId, needed_from }

part proofs/budget

// What a stock would like and what it has, in blocks. `footprint` is the units that one takes in
// the heap.
pub data Demand { footprint: u32, minimum: Size, forecast: Size, ready: Size = 0 }
  where footprint > 0

pub type Reason = minimum | announced(SceneId) | forecast

// `blocks` is as many of the `wanted` as there's room for.
pub data Share { stock: Int, reason: Reason, wanted: Size, blocks: Size = 0 }

pub spec fn Reason.rank(self) -> Int {
  match self {
    :minimum => 0
    :announced(_) => 1
    :forecast => 2
  }
}

pub spec fn are_ranked(shares: [Share]) -> Bool {
  (every share in shares { share.blocks <= share.wanted }) and every later in 0..shares.size {
    every earlier in 0..later { shares[earlier].reason.rank() <= shares[later].reason.rank() }
  }
}

// The blocks that these shares give a stock for its minimum, and for its announced needs.
pub spec fn for_minimum(shares: [Share], stock: Int) -> Int {
  claim result >= 0

  shares.sum(share => if share.stock == stock and share.reason is :minimum {
    share.blocks
  } else {
    0
  })
}

pub spec fn for_scenes(shares: [Share], stock: Int) -> Int {
  claim result >= 0

  shares.sum(share => if share.stock == stock and share.reason is :announced(_) {
    share.blocks
  } else {
    0
  })
}

pub spec fn wanted_for_scenes(shares: [Share], stock: Int) -> Int {
  shares.sum(share => if share.stock == stock and share.reason is :announced(_) {
    share.wanted
  } else {
    0
  })
}

// The units that the stocks would take up, if each had its minimum and its whole forecast.
pub spec fn total_wanted(demands: [Demand]) -> Int {
  demands.sum(demand => max(demand.forecast, demand.minimum) * demand.footprint)
}

// The units that the minimums and these needs would take up.
pub spec fn total_promised(demands: [Demand], announced: [(SceneId, Need)]) -> Int {
  minimum_units(demands)
    + announced.sum(((_, need)) => need.blocks * footprint_of(demands, need.stock))
}

// Each stock is listed once. Large blocks come first, then small forecasts, and then the plan's
// order.
pub spec fn is_fill_order(stocks: [Int], demands: [Demand]) -> Bool {
  lists_each_once(stocks, demands.size) and every later in 0..stocks.size {
    every earlier in 0..later { fills_before(demands, stocks[earlier], stocks[later]) }
  }
}

// These shares give each stock its minimum, in the plan's order.
pub spec fn are_full_minimums(shares: [Share], demands: [Demand]) -> Bool {
  shares.size == demands.size and every stock, share in shares {
    share.stock == stock and share.reason is :minimum and share.blocks == demands[stock].minimum
  }
}

// These give each stock the rest of its forecast, in this order.
pub spec fn are_full_forecasts(shares: [Share], demands: [Demand], order: [Int]) -> Bool {
  shares.map(share => share.stock) == order
    and every share in shares { share.blocks == extra_of(demands, share.stock) }
}

// `spare` is the units that the shares leave for bookings and forecasts.
pub data Division { shares: List<Share>, spare: Size }

// Gives out the shares that come first, in the order that they should be filled: minimums, and then
// announced needs in the order given.
pub fn divide(room: Size, demands: [Demand], announced: [(SceneId, Need)]) -> Division {
  // Every announced need has a share, and no forecast is ahead of it.
  spec promised = demands.size + announced.size

  claim result.shares.size == promised
  claim every share in result.shares { share.reason is not :forecast }
  claim every at, (scene, need) in announced {
    share = result.shares[demands.size + at]
    share.reason == :announced(scene) and share.stock == need.stock and share.wanted == need.blocks
  }

  claim every at, share in result.shares {
    if share.reason is :announced(scene) {
      demands.size <= at < promised
        and announced[at - demands.size]
          == (scene, Need { stock: share.stock, blocks: share.wanted })
    }
  }

  // If the minimums and the needs fit together, they're granted in full.
  spec can_promise = total_promised(demands, announced) <= room

  claim if can_promise {
    every share in result.shares { share.blocks == share.wanted }
  }

  claim if can_promise {
    every stock, demand in demands {
      for_minimum(result.shares, stock) == demand.minimum
        and for_scenes(result.shares, stock) == needed_from(announced, stock)
    }
  }

  // With no scene and room for everything, there's only one way to divide it.
  spec has_room = announced.is_empty() and total_wanted(demands) <= room

  claim if has_room {
    are_full_minimums(result.shares, demands) and extra_units(demands) <= result.spare
  }

  claim are_ranked(result.shares)
  claim every stock, demand in demands {
    wanted_for_scenes(result.shares, stock) == needed_from(announced, stock)
      and for_scenes(result.shares, stock) <= needed_from(announced, stock)
      and for_minimum(result.shares, stock) <= demand.minimum
  }

  // What a stock has of its minimum stays there, so it isn't promised to another.
  claim every stock, demand in demands {
    for_minimum(result.shares, stock) >= min(demand.ready, demand.minimum)
  }

  // A stock's minimum comes before its scenes, and every scene before any forecast.
  claim every stock, demand in demands {
    (for_minimum(result.shares, stock) == demand.minimum or for_scenes(result.shares, stock) == 0)
      and (for_scenes(result.shares, stock) == needed_from(announced, stock) or result.spare == 0)
  }

  var shares = List.filled_by(demands.size, stock => {
    Share { stock, reason: :minimum, wanted: demands[stock].minimum, blocks: demands[stock].kept() }
  })

  for (scene, need) in announced {
    shares.push(Share { stock: need.stock, reason: :announced(scene), wanted: need.blocks })
  }

  var left: Size = room - demands.sum(demand => demand.kept() * demand.footprint)
  spec asked = shares
  prove left == room - kept_units(demands)
  prove unmet_units(asked, demands) == total_promised(demands, announced) - kept_units(demands) by {
    prove every n in 0..=demands.size {
      unmet_units(asked[..n], demands) == minimum_units(demands[..n]) - kept_units(demands[..n])
    }

    prove every n in 0..=announced.size {
      unmet_units(asked[..demands.size + n], demands)
        == total_promised(demands, announced[..n]) - kept_units(demands)
    }
  }

  proof wanted_is_minimum_and_extra(demands)
  prove if has_room { can_promise }

  for done, edit share in shares {
    invariant shares.size == asked.size
    invariant every at, each in shares {
      each == Share { ..asked[at], blocks: each.blocks }
        and asked[at].blocks <= each.blocks <= each.wanted
    }

    invariant every stock in 0..min(done, demands.size) {
      shares[stock].blocks == demands[stock].minimum
        or (left < demands[stock].footprint and every at in demands.size..done {
          shares[at].stock != stock or shares[at].blocks == 0
        })
    }

    invariant every at in done..shares.size { shares[at].blocks == asked[at].blocks }
    invariant left - unmet_units(shares, demands) == room - total_promised(demands, announced)
    invariant if can_promise {
      every at in 0..done { shares[at].blocks == shares[at].wanted }
    }

    proof one_is_within_unmet(shares, demands, done)
    share.blocks += grant(edit left, demands[share.stock], share.wanted - share.blocks)
  }

  prove every stock, demand in demands {
    wanted_for_scenes(shares, stock) == needed_from(announced, stock)
      and for_scenes(shares, stock) <= needed_from(announced, stock)
      and for_minimum(shares, stock) == shares[stock].blocks
      and (shares[stock].blocks == demand.minimum or for_scenes(shares, stock) == 0)
  } by {
    prove every n in 0..=shares.size {
      for_minimum(shares[..n], stock) == if n > stock { shares[stock].blocks } else { 0 }
    }

    prove every n in 0..=shares.size {
      wanted_for_scenes(shares[..n], stock)
        == needed_from(announced[..max(n - demands.size, 0)], stock)
    }

    prove for_scenes(shares, stock) <= wanted_for_scenes(shares, stock)
  }

  // What's left is saved up for an announced need that didn't fit.
  if shares.any(share => share.reason is :announced(_) and share.blocks < share.wanted) {
    return Division { shares, spare: 0 }
  }

  prove if has_room {
    unmet_units(shares, demands) == 0 and extra_units(demands) <= left
  }

  prove every stock in 0..demands.size {
    for_scenes(shares, stock) == wanted_for_scenes(shares, stock)
  }

  Division { shares, spare: left }
}

// Returns as many of the wanted blocks as there's room for, and takes that room.
fn grant(edit room: Size, demand: Demand, wanted: Size) -> Size {
  claim result <= wanted and room == old room - result * demand.footprint
  claim result == wanted or room < demand.footprint

  fits = i128(wanted) * demand.footprint <= room
  blocks = if fits { wanted } else { room / demand.footprint }
  room -= blocks * demand.footprint
  blocks
}

// Gives each stock an equal part of the room, and passes on what a modest one doesn't need. A
// runaway forecast then can't starve another whose block fits in that part.
pub fn share_forecasts(room: Size, demands: [Demand]) -> List<Share> {
  spec has_room = extra_units(demands) <= room

  claim every share in result { share.reason is :forecast and share.blocks <= share.wanted }
  claim if has_room { is_fill_order(result.map(share => share.stock), demands) }
  claim if has_room {
    every share in result { share.blocks == extra_of(demands, share.stock) }
  }

  // With room for everything, there's only one way to share it.
  claim every order: List<Int> {
    if has_room and is_fill_order(order, demands) { are_full_forecasts(result, demands, order) }
  } by {
    only_one_order(order, result.map(share => share.stock), demands)
  }

  var left = room
  var shares = List.filled_by(demands.size, stock => {
    Share { stock, reason: :forecast, wanted: demands[stock].extra() }
  })

  spec unsorted = shares
  prove shares.map(share => share.stock) == range_list(0, demands.size)
  prove unmet_units(shares, demands) == extra_units(demands)
  prove every at, share in shares {
    not has_room or share.wanted * demands[share.stock].footprint <= room
  } by {
    one_is_within_unmet(shares, demands, at)
  }

  shares.sort_by_int(share => share.wanted * demands[share.stock].footprint)
  proof permutation_map(shares, unsorted, share => share.stock)
  spec by_size = shares
  prove are_forecasts(shares, demands)
  prove every share in shares {
    not has_room or share.wanted * demands[share.stock].footprint <= room
  }

  proof if has_room { sorting_by_units_orders_ties(shares, demands) }
  prove unmet_units(shares, demands) == extra_units(demands)
  for done, edit share in shares {
    invariant differ_only_in_blocks(shares, by_size)
    invariant every at in done..shares.size { shares[at].blocks == 0 }
    invariant if has_room { unmet_units(shares, demands) <= left }

    demand = demands[share.stock]
    equal_part = left / (demands.size - done) / demand.footprint
    share.blocks = grant(edit left, demand, min(share.wanted, equal_part))
  }

  // Rounding down to whole blocks leaves some room.
  for done, edit share in shares {
    invariant differ_only_in_blocks(shares, by_size)
    invariant if has_room {
      unmet_units(shares, demands) <= left
        and every at in 0..done { shares[at].blocks == shares[at].wanted }
    }

    proof one_is_within_unmet(shares, demands, done)
    share.blocks += grant(edit left, demands[share.stock], share.wanted - share.blocks)
  }

  spec granted = shares
  prove granted.map(share => share.stock) == by_size.map(share => share.stock)
  prove are_forecasts(shares, demands) and (not has_room or ties_are_in_order(shares, demands))

  // Large blocks are filled first, since small ones can make do with the gaps.
  shares.sort_by_int(share => -Int(demands[share.stock].footprint))
  proof permutation_map(shares, granted, share => share.stock)
  prove are_forecasts(shares, demands)
  prove every later in 0..shares.size {
    every earlier in 0..later {
      not has_room or fills_before(demands, shares[earlier].stock, shares[later].stock)
    }
  }

  shares
}

// A minimum is never called back.
fn Demand.kept(self) -> Size { min(@ready, @minimum) }

// The minimum already covers part of the forecast.
fn Demand.extra(self) -> Size { max(@forecast - @minimum, 0) }

// The stock's target when no scene is due and there's room to spare.
pub fn Demand.wanted(self) -> Size { max(@forecast, @minimum) }

// The order that `share_forecasts` gives. It's kept from one refill to the next, since it only
// changes among stocks whose blocks are the same size.
pub type FillOrder { pub readonly stocks: List<Int>, has_ties: Bool }

// Whether this order was made for stocks whose blocks have these lengths.
pub spec fn FillOrder.suits(self, lengths: [u32]) -> Bool {
  lists_each_once(@stocks, lengths.size)
    and (@has_ties or every later in 0..@stocks.size {
      every earlier in 0..later {
        (lengths.get(@stocks[earlier]) else 0) > (lengths.get(@stocks[later]) else 0)
      }
    })
}

pub fn FillOrder.new(demands: [Demand]) -> FillOrder {
  claim result.suits(demands.map(demand => demand.footprint))

  var stocks = List.filled_by(demands.size, stock => stock)
  prove stocks == range_list(0, demands.size)
  stocks.sort_by(stock => fill_rank(demands, stock))
  has_ties = any at in 1..stocks.size {
    demands[stocks[at - 1]].footprint == demands[stocks[at]].footprint
  }

  FillOrder { stocks, has_ties }
}

// Call this once the forecasts have changed.
pub fn FillOrder.update(edit self, demands: [Demand]) {
  spec lengths = demands.map(demand => demand.footprint)

  claim if (old self).suits(lengths) { @suits(lengths) and is_fill_order(@stocks, demands) }

  if @has_ties { @stocks.sort_by(stock => fill_rank(demands, stock)) }
}

fn fill_rank(demands: [Demand], stock: Int) -> (Int, Int, Int) {
  (-Int(demands[stock].footprint), demands[stock].extra(), stock)
}
