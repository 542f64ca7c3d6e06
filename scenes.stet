// A scene change, what it needs and what it's short of.
import ./plan { Plan, PositiveSize }

// The blocks that a scene will take from one stock, on top of the usual demand.
pub data Need { stock: Int, blocks: Size }

pub data Scene {
  // The period in which the change happens, or if that isn't certain, the earliest.
  period: Size,
  needs: List<Need>,
  // The needs are kept in stock for this many periods from then, even if they've been taken once.
  window: PositiveSize = 1,
}

pub type SceneId = distinct Int

// Only a booking is refused with `too_many_bookings`.
pub type SceneError = unknown_stock(Int) | too_large | already_over | too_many_bookings

SceneError is Shown {
  fn text(self) -> Text {
    match self {
      :unknown_stock(stock) => "the plan has no stock {stock}"
      :too_large => "the scene needs more of the heap than the stocks' minimums leave"
      :already_over => "the scene's last period has already passed"
      :too_many_bookings => "the plan's max_bookings have been made, and have yet to end"
    }
  }
}

// The blocks that a scene needs from a stock, and that the heap couldn't supply, or that are being
// called back for a minimum, an earlier scene or a fresh start.
pub data Shortage { scene: SceneId, stock: Int, blocks: Size }

// The blocks that these needs take from one stock.
internal spec fn needed_from(needs: [(SceneId, Need)], stock: Int) -> Int {
  claim result >= 0

  needs.sum(((_, need)) => if need.stock == stock { need.blocks } else { 0 })
}

// The blocks that these shortages are missing from one stock.
internal spec fn missing_from(shortages: [Shortage], stock: Int) -> Int {
  shortages.sum(shortage => if shortage.stock == stock { shortage.blocks } else { 0 })
}

// Each shortage is part of one of these needs.
internal spec fn are_part_of(shortages: [Shortage], needs: [(SceneId, Need)]) -> Bool {
  every shortage in shortages {
    any (scene, need) in needs {
      scene == shortage.scene
        and need.stock == shortage.stock
        and 0 < shortage.blocks <= need.blocks
    }
  }
}

// What's missing from these needs, if each stock has this many blocks for them and the earliest get
// those first.
internal fn shortages_of(needs: [(SceneId, Need)], stocked: [Size]) -> List<Shortage> {
  claim every stock, blocks in stocked {
    missing_from(result, stock) == max(needed_from(needs, stock) - blocks, 0)
  }

  claim are_part_of(result, needs)

  var shortages = List<Shortage>(), left = copy stocked
  for done, (scene, need) in needs {
    invariant left.size == stocked.size and every stock, blocks in stocked {
      needed = needed_from(needs[..done], stock)
      left[stock] == max(blocks - needed, 0)
        and missing_from(shortages, stock) == max(needed - blocks, 0)
    }

    met = min(need.blocks, left[need.stock])
    left[need.stock] -= met
    if met < need.blocks {
      shortages.push(Shortage { scene, stock: need.stock, blocks: need.blocks - met })
    }
  }

  shortages
}

// The items that these needs take up in the heap.
internal spec fn size_of_needs(needs: [Need], plan: Plan) -> Int {
  needs.sum(need => if plan.stocks.get(need.stock) is some(stock) {
    plan.size_of(stock, need.blocks)
  } else {
    0
  })
}

// The scene has a period left, its stocks are in the plan, and its needs fit in `spare_size`.
internal spec fn Scene.can_be_served(self, plan: Plan, now: Int, spare_size: Int) -> Bool {
  now <= @period + @window - 1
    and (every need in @needs { 0 <= need.stock < plan.stocks.size })
    and size_of_needs(@needs, plan) <= spare_size
}

// They differ at most in the order of their needs, which a fresh start changes.
internal spec fn Scene.is_same_as(self, other: Scene) -> Bool {
  @period == other.period and @window == other.window and is_permutation(@needs, other.needs)
}

// The blocks that the scene needs from one stock.
internal spec fn Scene.blocks_from(self, stock: Int) -> Int {
  @needs.sum(need => if need.stock == stock { need.blocks } else { 0 })
}

internal fn Scene.is_over(self, period: Size) -> Bool { period >= @period + @window }

internal fn Scene.put_largest_first(edit self, plan: Plan) {
  claim @is_same_as(old self)

  @needs.sort_by_int(need => -plan.footprint(need.stock))
}

// The blocks that the scene needs from each stock.
internal fn Scene.blocks_by_stock(self, stock_count: Size) -> List<Size> {
  claim result.size == stock_count
    and every stock: Int { (result.get(stock) else 0) == @blocks_from(stock) }

  var counts = List.filled(stock_count, Size(0))
  for need in @needs { counts[need.stock] += need.blocks }
  counts
}
