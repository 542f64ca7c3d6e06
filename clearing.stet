// Clears idle blocks out of a large block's way, once a refill has found no run for it.
//
// Blocks never move. They're called back by lowering their stocks' targets, so they stay in stock
// for one more period, and the next refill places them again.
part of helper

// A need that a refill left short.
type Gap {
  scene: SceneId,
  stock: Int,
  // The blocks that there wasn't enough memory for.
  unshared: Size,
  // The blocks that it had a share for, and that the heap had no run for.
  unplaced: Size,
  // Whether enough memory for another block was free.
  is_in_pieces: Bool,
}

// Gives a fresh start to the earliest scene that may have one, by calling back its blocks and those
// of the later scenes. It isn't used up while there's nothing to call back.
fn Helper.start_afresh(
  edit self,
  announced: [(SceneId, Need)],
  restock_period: Int,
  edit parcels: [Parcel],
) {
  var blocked = Set<SceneId>()
  for gap in @gaps {
    if gap.unplaced > 0 and gap.is_in_pieces { blocked.add(gap.scene) }
  }

  last_due = @period + @plan.lead_periods
  scene = @cues.next_to_start_afresh(blocked, restock_period, last_due) else return
  first = announced.find_where(((id, _)) => id == scene) else panic("a gap is in a due need")
  kept = @levels_for(announced[..first])
  if not has_blocks_over(kept, parcels) { return }
  call_back_to(kept, edit parcels)
  @cues.start_afresh(scene, last_due, @plan)
}

// After a fresh start, a scene's large needs have the first claim on its memory. What they've found
// no run for goes to its smaller ones, or the fresh start could leave it with less than it had.
fn Helper.stock_what_fits(edit self, edit batch: Batch) {
  called_back = @cues.called_back(@period + @plan.lead_periods)
  var spare_units = 0
  for at in 0..@gaps.size {
    Gap { scene, stock, unshared, unplaced, .. } = @gaps[at]
    if not called_back.has(scene) { continue }
    if at > 0 and @gaps[at - 1].scene != scene { spare_units = 0 }

    footprint = @demands[stock].footprint
    if batch.parcels[stock].lacking() > 0 {
      spare_units += unplaced * footprint
    } else {
      blocks = min(unshared, spare_units / footprint)
      share = Share { stock, reason: :announced(scene), wanted: unshared, blocks }
      spare_units -= @fill(share, edit batch) * footprint
    }
  }
}

// Calls back every forecast block, if a stock lacks a block for its minimum because the free space
// is in pieces. `free_units` is what was free before the refill.
fn Helper.clear_way_for_minimums(
  edit self,
  free_units: Int,
  announced: [(SceneId, Need)],
  edit parcels: [Parcel],
) {
  // After a call, the forecasts are restocked before there can be another.
  if not @dry_stocks.is_empty() {
    @note_failed_calls(parcels)
    return
  }

  // The minimums were filled first, and in this order.
  var left = free_units, dry_stocks = List<Int>()
  for stock, parcel in parcels {
    demand = @demands[stock]
    left -= max(min(parcel.level(), demand.minimum) - demand.ready, 0) * demand.footprint
    has_no_run = parcel.level() < min(parcel.target, demand.minimum)
    if has_no_run and left >= demand.footprint and not @has_failed_lately(stock) {
      dry_stocks.push(stock)
    }
  }

  if dry_stocks.is_empty() { return }
  kept = @levels_for(announced)
  if not has_blocks_over(kept, parcels) { return }
  call_back_to(kept, edit parcels)
  @dry_stocks = dry_stocks
}

fn Helper.note_failed_calls(edit self, parcels: [Parcel]) {
  while @dry_stocks.pop() is some(stock) {
    if parcels[stock].level() < @demands[stock].minimum { @failed_calls[stock] = @period }
  }
}

fn Helper.has_failed_lately(self, stock: Int) -> Bool {
  @failed_calls[stock] is some(period) and @period - period < @plan.memory_periods
}

// The blocks that each stock needs for its minimum and these needs.
fn Helper.levels_for(self, needs: [(SceneId, Need)]) -> List<Int> {
  var levels = @demands.map(demand => Int(demand.minimum))
  for (_, need) in needs { levels[need.stock] += need.blocks }
  levels
}

fn has_blocks_over(levels: [Int], parcels: [Parcel]) -> Bool {
  any stock, parcel in parcels { parcel.level() > levels[stock] }
}

fn call_back_to(levels: [Int], edit parcels: [Parcel]) {
  for stock, edit parcel in parcels { parcel.target = min(parcel.target, levels[stock]) }
}
