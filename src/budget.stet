// Divides the memory that no caller holds among the stocks. A stock's shares add up to its target.
//
// The blocks that are already in stocks count as free here. So when memory is tight, a stock with a
// weak claim gets a lower target, and its blocks come back for one with a stronger claim.
import ../scenes { Need, SceneId }

// What a stock would like, in blocks. `footprint` is the units that one takes in the heap.
pub data Demand { footprint: u32, minimum: Size, forecast: Size } where footprint > 0

pub type Reason = minimum | announced(SceneId) | forecast

// `blocks` is as many of the `wanted` as there's room for.
pub data Share { stock: Int, reason: Reason, wanted: Size, blocks: Size = 0 }

// Returns the shares in the order that they should be filled: minimums, then announced needs in the
// order given, and then forecasts.
pub fn divide(room: Size, demands: [Demand], announced: [(SceneId, Need)]) -> List<Share> {
  // Every announced need has a share, and no forecast is ahead of it.
  spec promised = demands.size + announced.size

  claim result.size >= promised
  claim every at in 0..promised { result[at].reason is not :forecast }
  claim every at, (scene, need) in announced {
    share = result[demands.size + at]
    share.reason == :announced(scene) and share.stock == need.stock and share.wanted == need.blocks
  }

  var shares = List.filled_by(demands.size, stock => {
    Share { stock, reason: :minimum, wanted: demands[stock].minimum }
  })

  for (scene, need) in announced {
    shares.push(Share { stock: need.stock, reason: :announced(scene), wanted: need.blocks })
  }

  var left = room
  for edit share in shares {
    share.blocks = grant(edit left, demands[share.stock], share.wanted)
  }

  // What's left is saved up for an announced need that didn't fit.
  if shares.any(share => share.reason is :announced(_) and share.blocks < share.wanted) {
    return shares
  }

  shares + share_forecasts(left, demands)
}

// Returns as many of the wanted blocks as there's room for, and takes that room.
fn grant(edit room: Size, demand: Demand, wanted: Size) -> Size {
  fits = i128(wanted) * demand.footprint <= room
  blocks = if fits { wanted } else { room / demand.footprint }
  room -= blocks * demand.footprint
  blocks
}

// Gives each stock an equal part of the room, and passes on what a modest one doesn't need. A
// runaway forecast then can't starve the others.
fn share_forecasts(room: Size, demands: [Demand]) -> List<Share> {
  var left = room
  var shares = List.filled_by(demands.size, stock => {
    Share { stock, reason: :forecast, wanted: demands[stock].extra() }
  })

  shares.sort_by_int(share => share.wanted * demands[share.stock].footprint)
  for done, edit share in shares {
    demand = demands[share.stock]
    equal_part = left / (demands.size - done) / demand.footprint
    share.blocks = grant(edit left, demand, min(share.wanted, equal_part))
  }

  // Rounding down to whole blocks leaves some room.
  for edit share in shares {
    share.blocks += grant(edit left, demands[share.stock], share.wanted - share.blocks)
  }

  // Large blocks are filled first, since small ones can make do with the gaps.
  shares.sort_by_int(share => -Int(demands[share.stock].footprint))
  shares
}

// The minimum already covers part of the forecast.
fn Demand.extra(self) -> Size { max(@forecast - @minimum, 0) }

// The stock's target when no scene is due and there's room to spare.
pub fn Demand.wanted(self) -> Size { max(@forecast, @minimum) }

// The order that `divide` gives the forecasts. It's kept from one refill to the next, since it only
// changes among stocks whose blocks are the same size.
pub type FillOrder { pub readonly stocks: List<Int>, has_ties: Bool }

pub fn FillOrder.new(demands: [Demand]) -> FillOrder {
  var stocks = List.filled_by(demands.size, stock => stock)
  stocks.sort_by(stock => fill_rank(demands, stock))
  FillOrder { stocks, has_ties: Set.of(demands.map(each => each.footprint)).size < demands.size }
}

// Call this once the forecasts have changed.
pub fn FillOrder.update(edit self, demands: [Demand]) {
  if @has_ties { @stocks.sort_by(stock => fill_rank(demands, stock)) }
}

fn fill_rank(demands: [Demand], stock: Int) -> (Int, Int, Int) {
  (-Int(demands[stock].footprint), demands[stock].extra(), stock)
}
