// Clears idle blocks out of a large block's way, once a refill has found no run for it.
//
// Blocks never move. They're called back by lowering their stocks' targets, so they stay in stock
// for one more period, and the next refill places them again.
part of helper

// Whether the refill left a scene or a minimum short, or a call for a minimum has yet to be judged.
inline fn Helper.may_need_room(self, parcels: [Parcel]) -> Bool {
  not @gaps.is_empty() or not @dry_stocks.is_empty() or not have_minimums(@demands, parcels)
}

// Settles the targets after a refill, calling back any blocks that are in the way. `free_units` is
// what was free before that refill.
fn Helper.make_room(
  edit self,
  announced: [(SceneId, Need)],
  free_units: Int,
  called_back_forecasts: Bool,
  restock_period: Int,
  edit parcels: [Parcel],
) {
  claim identical(self, Helper {
    ..old self,
    schedule: @schedule,
    dry_stocks: @dry_stocks,
    failed_calls: @failed_calls,
  })

  claim @has_only_started_gaps(old self, restock_period)

  // Making room never takes a minimum, or the blocks of a scene that's ahead of a fresh start.
  claim parcels.size <= @demands.size and every stock, parcel in parcels {
    was = (old parcels)[stock]
    minimum = @demands[stock].minimum
    kept = needed_from(@schedule.before_fresh_start(old @schedule, announced), stock)
    parcel == Parcel { ..was, target: parcel.target }
      and parcel.target >= max(min(was.target, minimum + kept), minimum)
  }

  claim if @gaps.is_empty() { identical(@schedule, old @schedule) }

  // For a scene, the forecast blocks are called back first, since that's often enough.
  if not @gaps.is_empty()
      and (called_back_forecasts or not has_blocks_over(@levels_for(announced), parcels)) {
    @start_afresh(announced, restock_period, edit parcels)
  }

  // After a call for a minimum, the forecasts are restocked before there can be another.
  if @dry_stocks.is_empty() {
    @clear_way_for_minimums(free_units, announced, edit parcels)
  } else {
    @note_failed_calls(parcels)
  }

  keep_minimums(@demands, edit parcels)
}

// Gives a fresh start to the earliest scene that may have one, by calling back its blocks and those
// of the later scenes. It isn't used up while there's nothing to call back.
fn Helper.start_afresh(
  edit self,
  announced: [(SceneId, Need)],
  restock_period: Int,
  edit parcels: [Parcel],
) {
  claim identical(self, Helper { ..old self, schedule: @schedule })
  claim @has_only_started_gaps(old self, restock_period)

  // It never takes a minimum, or an earlier scene's blocks.
  claim @keeps(@schedule.before_fresh_start(old @schedule, announced), parcels, old parcels)

  var blocked = Set<SceneId>()
  for gap in @gaps {
    invariant every id in blocked {
      any each in @gaps { each.scene == id and each.unplaced > 0 }
    }

    if gap.unplaced > 0 and gap.is_in_pieces { blocked.add(gap.scene) }
  }

  scene = @schedule.next_to_start_afresh(blocked, restock_period, @lead_end()) else return
  first = announced.find_where(((id, _)) => id == scene) else panic("a gap is in a due need")
  kept = @levels_for(announced[..first])
  if not has_blocks_over(kept, parcels) { return }
  call_back_to(kept, edit parcels)
  @schedule.start_afresh(scene, @lead_end(), @plan)
}

// Calls back every forecast block, if a stock lacks a block for its minimum because the free space
// is in pieces.
fn Helper.clear_way_for_minimums(
  edit self,
  free_units: Int,
  announced: [(SceneId, Need)],
  edit parcels: [Parcel],
) {
  claim identical(self, Helper { ..old self, dry_stocks: @dry_stocks })

  // It never takes a minimum, or any scene's blocks.
  claim @keeps(announced, parcels, old parcels)

  // The minimums were filled first, and in this order.
  var left = free_units, dry_stocks = List<Int>()
  for stock, parcel in parcels {
    demand = @demands[stock]
    left -= max(min(parcel.level(), demand.minimum) - demand.ready, 0) * demand.footprint
    has_no_run = parcel.level() < min(parcel.target, demand.minimum)
    if has_no_run and left >= demand.footprint and not @has_failed_lately(stock) {
      dry_stocks.push(stock)
    }
  }

  if dry_stocks.is_empty() { return }
  kept = @levels_for(announced)
  if not has_blocks_over(kept, parcels) { return }
  call_back_to(kept, edit parcels)
  @dry_stocks = dry_stocks
}

fn Helper.note_failed_calls(edit self, parcels: [Parcel]) {
  while @dry_stocks.pop() is some(stock) {
    if parcels[stock].level() < @demands[stock].minimum { @failed_calls[stock] = @period }
  }
}

fn Helper.has_failed_lately(self, stock: Int) -> Bool {
  @failed_calls[stock] is some(period) and @period - period < @plan.memory_periods
}

// The blocks that each stock needs for its minimum and these needs.
fn Helper.levels_for(self, needs: [(SceneId, Need)]) -> List<Int> {
  claim result.size == @demands.size and every stock, level in result {
    level == @demands[stock].minimum + needed_from(needs, stock)
  }

  var levels = @demands.map(demand => Int(demand.minimum))
  for (_, need) in needs { levels[need.stock] += need.blocks }
  levels
}

// A stock whose minimum didn't fit still keeps the blocks that callers return to it.
fn keep_minimums(demands: [Demand], edit parcels: [Parcel]) {
  claim parcels.size <= demands.size and every stock, parcel in parcels {
    parcel == Parcel {
      ..(old parcels)[stock],
      target: max((old parcels)[stock].target, demands[stock].minimum),
    }
  }

  for stock, edit parcel in parcels { parcel.target = max(parcel.target, demands[stock].minimum) }
}

fn has_blocks_over(levels: [Int], parcels: [Parcel]) -> Bool {
  any stock, parcel in parcels { parcel.level() > levels[stock] }
}

fn call_back_to(levels: [Int], edit parcels: [Parcel]) {
  claim parcels.size <= levels.size and every stock, parcel in parcels {
    parcel
      == Parcel { ..(old parcels)[stock], target: min((old parcels)[stock].target, levels[stock]) }
  }

  for stock, edit parcel in parcels { parcel.target = min(parcel.target, levels[stock]) }
}
