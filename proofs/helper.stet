// The terms in which an answer's claims are made, and then what holds partway through a refill.
part of helper

// The number of places that a unit is in, among the heap and these blocks of each stock.
internal spec fn Helper.copies_with(self, lists: [[u32]], unit: Int) -> Int {
  @heap.copies(unit) + total_copies(lists, @lengths, unit)
}

// The batch's surpluses are blocks of this heap, that aren't free and don't overlap.
internal spec fn Helper.can_take_in(self, batch: Batch) -> Bool {
  @heap.is_valid()
    and batch.is_packed(@lengths.size)
    and every unit: Int { @copies_with(batch.surpluses(), unit) <= @heap.extent(unit) }
}

// The units that are free, in a stock or on their way back from one.
spec fn Helper.unheld_units(self, batch: Batch) -> Int {
  @heap.free_units
    + units_in(batch.parcels.map(parcel => parcel.surplus), @lengths)
    + units_in(batch.parcels.map(parcel => parcel.tally.ready), @lengths)
}

spec fn units_in(counts: [Size], lengths: [u32]) -> Int {
  last = counts.size - 1
  if last < 0 {
    0
  } else {
    units_in(counts[..last], lengths) + counts[last] * (lengths.get(last) else 0)
  }
}

// The stock will hold this many blocks, or else the heap has no room for another of them.
spec fn Helper.has_reached(self, level: Int, stock: Int, parcel: Parcel) -> Bool {
  parcel.level() >= level or not @heap.has_room_for(@lengths.get(stock) else 0)
}

// This need's stock is under what it was promised, and the heap has no room for another block.
spec fn Helper.is_blocked(self, need: Need, due: [(SceneId, Need)], parcels: [Parcel]) -> Bool {
  need.blocks > 0
    and parcels.get(need.stock) is some(parcel)
    and parcel.level()
      < (@plan.stocks.get(need.stock)?.minimum else 0) + needed_from(due, need.stock)
    and not @heap.has_room_for(@lengths.get(need.stock) else 0)
}

// What a stock will lack of the needs that are due in `period`, on top of its minimum. Blocks that
// are over its target don't count, since they're being called back.
internal spec fn Helper.lack_of(self, period: Size, stock: Int, parcel: Parcel) -> Int {
  needed = needed_from(@schedule.due(period, @plan.lead_periods), stock)
  minimum = @plan.stocks.get(stock)?.minimum else 0
  max(min(minimum + needed - min(parcel.level(), parcel.target), needed), 0)
}

// A refill has yet to start.
spec fn Helper.is_blank(self, batch: Batch) -> Bool {
  @gaps.is_empty()
    and batch.parcels.size == @demands.size
    and every parcel in batch.parcels { parcel.target == 0 and parcel.refill == 0 }
}

spec fn Helper.can_add_to(self, batch: Batch) -> Bool {
  @heap.is_valid()
    and batch.parcels.size == @lengths.size
    and are_in_order(batch.lots)
    and end_of(batch.lots) <= batch.slots.size
    and every stock, parcel in batch.parcels { parcel.refill == batch.refills()[stock].size }
}

// Blocks have gone from the heap to the batch, and none has been lost or repeated on the way.
spec fn Helper.has_only_refilled(self, batch: Batch, before: Helper, batch_before: Batch) -> Bool {
  @lengths == before.lengths
    and @heap.has_same_shape(before.heap)
    and batch.parcels.size == batch_before.parcels.size
    and if before.can_add_to(batch_before) {
      @can_add_to(batch) and every unit: Int {
        @copies_with(batch.refills(), unit) == before.copies_with(batch_before.refills(), unit)
      }
    } else {
      true
    }
}

// The same, but some may have gone to bookings that were waiting. No scene is otherwise affected.
spec fn Helper.has_only_handed_out(
  self,
  batch: Batch,
  before: Helper,
  batch_before: Batch,
) -> Bool {
  @heap.has_same_shape(before.heap)
    and batch.parcels.size == batch_before.parcels.size
    and @has_only_secured_scenes(batch.handovers, before, batch_before.handovers)
    and if before.can_add_to(batch_before) {
      @can_add_to(batch) and every unit: Int {
        @copies_with(batch.refills(), unit) + sent_copies(batch.handovers, @lengths, unit)
          == before.copies_with(batch_before.refills(), unit)
            + sent_copies(batch_before.handovers, @lengths, unit)
      }
    } else {
      true
    }
}

// How the stocks stand once `room` units have been divided among them and refilled.
spec fn Helper.has_put_needs_first(
  self,
  needs: [(SceneId, Need)],
  room: Int,
  parcels: [Parcel],
) -> Bool {
  // Either every need is met, or there's a gap and no stock is given a block for its forecast.
  are_first = every stock, parcel in parcels {
    needed = needed_from(needs, stock)
    promised = (@demands.get(stock)?.minimum else 0) + needed
    if @gaps.is_empty() {
      needed == 0 or parcel.lasting_level() >= promised
    } else {
      parcel.refill == 0 or parcel.level() <= promised
    }
  }

  are_stocked = every stock, parcel in parcels {
    promised = (@demands.get(stock)?.minimum else 0) + needed_from(needs, stock)
    parcel.target >= promised and @has_reached(promised, stock, parcel)
  }

  are_first and (are_stocked or total_promised(@demands, needs) > room) and every gap in @gaps {
    gap.unplaced == 0
      or any (scene, need) in needs { scene == gap.scene and @is_blocked(need, needs, parcels) }
  }
}

// No target or refill has gone down, and the heap has gained no room.
spec fn Helper.has_only_added(self, batch: Batch, before: Helper, batch_before: Batch) -> Bool {
  batch.parcels.size == batch_before.parcels.size
    and (every length: u32 {
      if @heap.has_room_for(length) { before.heap.has_room_for(length) }
    })
    and every stock, parcel in batch.parcels {
      was = batch_before.parcels[stock]
      parcel.tally == was.tally and parcel.target >= was.target and parcel.refill >= was.refill
    }
}

// How a stock stands once these shares have been filled.
spec fn Helper.has_filled(self, shares: [Share], stock: Int, parcel: Parcel) -> Bool {
  wanted = wanted_for_scenes(shares, stock)
  parcel.target + untargeted_from(@gaps, stock) == for_minimum(shares, stock) + wanted
    and (not @gaps.is_empty()
      or (for_scenes(shares, stock) == wanted and (wanted == 0 or parcel.level() >= parcel.target)))
}

// Each stock has been sent what it lacks of its target, as far as the heap has room, and no more.
spec fn Helper.has_topped_up(self, parcels: [Parcel]) -> Bool {
  every stock, parcel in parcels {
    @has_reached(parcel.target, stock, parcel)
      and (parcel.refill == 0 or parcel.level() <= parcel.target)
      and @is_under_if_blocked(parcel.target, stock, parcel)
  }
}

spec fn are_in_full(shares: [Share]) -> Bool {
  every share in shares { share.blocks == share.wanted }
}

// If one of the stock's gaps has unplaced blocks, it's under this level and can't be topped up.
spec fn Helper.is_under_if_blocked(self, level: Int, stock: Int, parcel: Parcel) -> Bool {
  (every gap in @gaps { gap.stock != stock or gap.unplaced == 0 })
    or (parcel.level() < level and not @heap.has_room_for(@lengths.get(stock) else 0))
}

spec fn are_for_scenes(shares: [Share]) -> Bool {
  every share in shares {
    share.reason is :announced(_) and share.blocks <= share.wanted
  }
}

// The blocks that these gaps lack, and that a stock's target leaves out.
spec fn untargeted_from(gaps: [Gap], stock: Int) -> Int {
  claim result >= 0
  claim if are_all_targeted(gaps) { result == 0 }

  gaps.sum(gap => if gap.stock == stock { gap.unshared + gap.held_back } else { 0 })
}

spec fn are_all_targeted(gaps: [Gap]) -> Bool {
  every gap in gaps { gap.unshared == 0 and gap.held_back == 0 }
}

// Each block that these scenes' shares want has gone into its stock's target, or else into a gap.
spec fn Helper.has_served(
  self,
  shares: [Share],
  batch: Batch,
  before: Helper,
  batch_before: Batch,
) -> Bool {
  @has_only_refilled(batch, before, batch_before)
    and @gaps.size >= before.gaps.size
    and (every gap in @gaps {
      @is_gap_of(gap, shares)
        or any was in before.gaps { was.scene == gap.scene and was.stock == gap.stock }
    })
    and (not @gaps.is_empty() or are_in_full(shares))
    and if before.can_add_to(batch_before) and before.has_topped_up(batch_before.parcels) {
      @has_topped_up(batch.parcels) and every stock, parcel in batch.parcels {
        was = batch_before.parcels[stock]
        wanted = wanted_for_scenes(shares, stock)
        parcel.target + untargeted_from(@gaps, stock)
            == was.target + untargeted_from(before.gaps, stock) + wanted
          and (not @gaps.is_empty()
            or parcel.level() >= parcel.target
            or (wanted == 0 and was.level() < was.target))
      }
    } else {
      true
    }
}

// A stock has only been given more for its gaps, and no more than they had no share for.
spec fn Helper.has_passed_on(self, batch: Batch, before: Helper, batch_before: Batch) -> Bool {
  @has_topped_up(batch.parcels) and every stock, parcel in batch.parcels {
    parcel.target + untargeted_from(@gaps, stock)
      == (batch_before.parcels.get(stock)?.target else 0) + untargeted_from(before.gaps, stock)
  }
}

// These are the same gaps, though some may have been given more of a share.
spec fn have_only_narrowed(gaps: [Gap], before: [Gap]) -> Bool {
  gaps.size == before.size and every gap in gaps {
    any was in before {
      gap == Gap { ..was, unshared: gap.unshared } and gap.unshared <= was.unshared
    }
  }
}

// No fresh start has been given back, and a new one is for unplaced blocks that can be in time.
spec fn Helper.has_only_started_gaps(self, before: Helper, restock_period: Int) -> Bool {
  @schedule.has_same_scenes(before.schedule)
    and @schedule.bookings.has_only_reordered_needs(before.schedule.bookings)
    and every id: SceneId {
      if before.schedule.has_started_afresh(id) {
        @schedule.has_started_afresh(id)
      } else {
        not @schedule.has_started_afresh(id)
          or (@schedule.is_no_sooner_than(id, restock_period)
            and any gap in @gaps { gap.scene == id and gap.unplaced > 0 })
      }
    }
}

// Only targets have changed, and none was lowered below the stock's minimum and these needs.
spec fn Helper.keeps(self, needs: [(SceneId, Need)], parcels: [Parcel], before: [Parcel]) -> Bool {
  parcels.size == before.size and every stock, parcel in parcels {
    kept = (@demands.get(stock)?.minimum else 0) + needed_from(needs, stock)
    parcel == Parcel { ..before[stock], target: parcel.target }
      and min(before[stock].target, kept) <= parcel.target <= before[stock].target
  }
}

spec fn Helper.has_only_gaps_of(self, shares: [Share]) -> Bool {
  every gap in @gaps { @is_gap_of(gap, shares) }
}

spec fn Helper.is_gap_of(self, gap: Gap, shares: [Share]) -> Bool {
  0 <= gap.stock < @lengths.size and any share in shares {
    share.reason == :announced(gap.scene) and share.stock == gap.stock and share.wanted > 0
  }
}

// Blocks have gone from the heap to bookings that were waiting, and no other scene is affected.
spec fn Helper.has_only_secured(
  self,
  handovers: [Handover],
  before: Helper,
  sent_before: [Handover],
) -> Bool {
  @has_only_secured_scenes(handovers, before, sent_before)
    and @heap.has_same_shape(before.heap)
    and (not before.heap.is_valid()
      or (@heap.is_valid() and every unit: Int {
        @heap.copies(unit) + sent_copies(handovers, @lengths, unit)
            == before.heap.copies(unit) + sent_copies(sent_before, @lengths, unit)
          and @heap.copies(unit) <= before.heap.copies(unit)
      }))
}

// Waiting bookings may have been secured, and the schedule is otherwise as it was.
spec fn Helper.has_only_secured_scenes(
  self,
  handovers: [Handover],
  before: Helper,
  sent_before: [Handover],
) -> Bool {
  @schedule.bookings.has_only_secured(handovers, before.schedule.bookings, sent_before)
    and @schedule.has_same_scenes(before.schedule)
    and (every id: SceneId {
      @schedule.has_started_afresh(id) == before.schedule.has_started_afresh(id)
    })
}
