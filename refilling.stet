// Moves blocks from the heap to the batch: for the minimums, the due scenes, the waiting bookings
// and the forecasts, in that order.
part of helper

// Refills a blank batch, by the shortcut if there's nothing to divide.
inline fn Helper.refill(edit self, units: Units, due: Due, edit batch: Batch) {
  proved require @is_blank(batch) and units.wanted == total_wanted(@demands)
  claim identical(self, Helper {
    ..old self,
    heap: @heap,
    gaps: @gaps,
    schedule: @schedule,
    fill_order: @fill_order,
  })

  claim @has_only_handed_out(batch, old self, old batch)
  claim if (old @schedule.bookings.entries).is_empty() { batch.handovers == old batch.handovers }
  claim if (old self).can_add_to(old batch) {
    @has_put_needs_first(due.needs, units.free + units.stocked, batch.parcels)
  }

  room = units.free + units.stocked
  waiting = @schedule.bookings.to_try(@period)
  if due.needs.is_empty() and waiting.is_empty() and units.wanted <= room {
    prove @demands.map(demand => demand.footprint) == @lengths
    @fill_order.update(@demands)
    @refill_in_full(room, edit batch)
  } else {
    @divide_and_refill(room, due, waiting, edit batch)
  }
}

fn Helper.divide_and_refill(edit self, room: Size, due: Due, waiting: [Size], edit batch: Batch) {
  proved require @is_blank(batch)
  claim identical(self, Helper { ..old self, heap: @heap, gaps: @gaps, schedule: @schedule })
  claim @has_only_handed_out(batch, old self, old batch)
  claim if waiting.is_empty() { batch.handovers == old batch.handovers }
  claim if (old self).can_add_to(old batch) { @has_put_needs_first(due.needs, room, batch.parcels) }

  // Once an announced need has gone short, the heap isn't asked for a forecast block.
  claim before Helper.fill(_, next, _) {
    every Helper.fill(_, earlier, _) returned filled {
      not (next.reason is :forecast and earlier.reason is :announced(_) and filled < earlier.wanted)
    }
  }

  claim never uses SharedHeap.allocate except [Helper.fill, Helper.secure]

  Division { shares, spare } = budget.divide(room, @demands, due.needs)
  @refill_promised(shares, due.turns, edit batch)
  spec refilled = @heap
  for_forecasts = @secure_bookings(waiting, spare, batch.parcels, edit batch.handovers)
  proof if refilled.is_valid() { gains_no_room(refilled, @heap) }
  @refill_forecasts(budget.share_forecasts(for_forecasts, @demands), edit batch)
}

// Fills the minimums' shares, of which each stock has one, and then the scenes'.
fn Helper.refill_promised(edit self, shares: [Share], turns: [Turn], edit batch: Batch) {
  proved require @is_blank(batch) and shares.size == @demands.size + need_count_of(turns)
  proved require are_for_scenes(shares[@demands.size..])
    and every share in shares[..@demands.size] { share.reason is :minimum }

  // A need that has gone short is on the list.
  claim every Helper.fill(_, earlier, _) returned filled {
    earlier.reason is not :announced(_) or filled >= earlier.wanted or not @gaps.is_empty()
  }

  claim @has_only_refilled(batch, old self, old batch)

  claim identical(self, Helper { ..old self, heap: @heap, gaps: @gaps })
  claim if (old self).can_add_to(old batch) {
    @has_only_gaps_of(shares)
      and @has_topped_up(batch.parcels)
      and every stock, parcel in batch.parcels { @has_filled(shares, stock, parcel) }
  }

  claim if are_in_full(shares) { are_all_targeted(@gaps) }

  stock_count = @demands.size
  for done, share in shares[..stock_count] {
    invariant identical(self, Helper { ..old self, heap: @heap })
    invariant @has_only_refilled(batch, old self, old batch)
    invariant if (old self).can_add_to(old batch) { @has_topped_up(batch.parcels) }
    invariant every stock, parcel in batch.parcels {
      parcel.target == for_minimum(shares[..done], stock)
    }

    _ = @fill(share, edit batch)
  }

  prove shares == shares[..stock_count] + shares[stock_count..]
  prove every stock: Int {
    for_minimum(shares[stock_count..], stock) == 0
      and wanted_for_scenes(shares[..stock_count], stock) == 0
  }

  prove every stock: Int {
    for_minimum(shares, stock) == for_minimum(shares[..stock_count], stock)
      and wanted_for_scenes(shares, stock) == wanted_for_scenes(shares[stock_count..], stock)
  }

  prove if are_in_full(shares[stock_count..]) {
    every stock: Int {
      for_scenes(shares, stock) == wanted_for_scenes(shares, stock)
    }
  }

  @take_turns(shares[stock_count..], turns, edit batch)
}

inline fn have_minimums(demands: [Demand], parcels: [Parcel]) -> Bool {
  claim if result {
    parcels.size <= demands.size
      and every stock, parcel in parcels { parcel.lasting_level() >= demands[stock].minimum }
  }

  every stock, parcel in parcels { parcel.lasting_level() >= demands[stock].minimum }
}

// What `refill_in_full` has to match. Only its claim uses this.
fn Helper.refill_with_no_scene(edit self, room: Size, edit batch: Batch) {
  proved require @is_blank(batch)

  Division { shares, spare } = budget.divide(room, @demands, [])
  @refill_promised(shares, [], edit batch)
  @refill_forecasts(budget.share_forecasts(spare, @demands), edit batch)
}

// Most of the time no scene is due, no booking is to be tried and there's room for every forecast,
// so there's nothing to divide.
fn Helper.refill_in_full(edit self, room: Size, edit batch: Batch) {
  proved require @is_blank(batch)
    and total_wanted(@demands) <= room
    and is_fill_order(@fill_order.stocks, @demands)
  claim same as Helper.refill_with_no_scene
  claim identical(self, Helper { ..old self, heap: @heap })
  claim if (old self).can_add_to(old batch) {
    every stock, parcel in batch.parcels {
      parcel.target >= @demands[stock].minimum and @has_reached(parcel.target, stock, parcel)
    }
  }

  claim @has_only_refilled(batch, old self, old batch)

  spec has_division = budget.divide(room, @demands, []) returns _
  spec spare = if has_division { budget.divide(room, @demands, []).spare } else { 0 }
  spec divides = has_division and budget.share_forecasts(spare, @demands) returns _
  spec shares = if divides { budget.divide(room, @demands, []).shares } else { [] }
  spec forecasts = if divides { budget.share_forecasts(spare, @demands) } else { [] }
  spec count = @demands.size
  prove if divides {
    are_full_minimums(shares, @demands)
      and are_full_forecasts(forecasts, @demands, @fill_order.stocks)
  }

  for stock in 0..batch.parcels.size {
    invariant @has_only_refilled(batch, old self, old batch)
    invariant identical(self, Helper { ..old self, heap: @heap })
    invariant if (old self).can_add_to(old batch) {
      every each, parcel in batch.parcels { @has_reached(parcel.target, each, parcel) }
    }

    invariant if divides {
      identical(
        self,
        Helper.refill_promised.given(old self, shares, [], old batch).after(stock).self,
      )
    }

    invariant if divides {
      identical(
        batch,
        Helper.refill_promised.given(old self, shares, [], old batch).after(stock).batch,
      )
    }

    invariant every at, parcel in batch.parcels {
      parcel.target == if at < stock { @demands[at].minimum } else { 0 }
    }

    prove if divides {
      shares[stock].stock == stock and shares[stock].blocks == @demands[stock].minimum
    }

    prove if divides {
      Helper.refill_promised.given(old self, shares, [], old batch).reaches(stock + 1)
    }

    batch.parcels[stock].target = @demands[stock].minimum
    @top_up(stock, edit batch)
  }

  prove if divides {
    Helper.refill_promised.given(old self, shares, [], old batch).passes() == count
  }

  spec with_minimums = self
  spec batch_with_minimums = batch
  for at in 0..batch.parcels.size {
    invariant @has_only_refilled(batch, old self, old batch)
    invariant identical(self, Helper { ..old self, heap: @heap })
    invariant if (old self).can_add_to(old batch) {
      every each, parcel in batch.parcels { @has_reached(parcel.target, each, parcel) }
    }

    invariant if divides {
      identical(
        self,
        Helper.refill_forecasts.given(with_minimums, forecasts, batch_with_minimums).after(at).self,
      )
    }

    invariant if divides {
      identical(
        batch,
        Helper.refill_forecasts.given(with_minimums, forecasts, batch_with_minimums)
          .after(at).batch,
      )
    }

    invariant every later in at..count {
      batch.parcels[@fill_order.stocks[later]].target == @demands[@fill_order.stocks[later]].minimum
    }

    invariant every stock, parcel in batch.parcels { parcel.target >= @demands[stock].minimum }

    stock = @fill_order.stocks[at]
    prove if divides {
      share = forecasts[at]
      share.stock == stock
        and batch.parcels[stock].target + share.blocks == @demands[stock].wanted()
    }

    batch.parcels[stock].target = @demands[stock].wanted()
    @top_up(stock, edit batch)
  }

  prove if divides {
    Helper.refill_forecasts.given(with_minimums, forecasts, batch_with_minimums).passes() == count
  }
}

// While a scene is short, a stock gets no forecast blocks. It keeps those that it has, unless the
// scene lacks an unbroken run, and they may be what's in the way.
fn Helper.refill_forecasts(edit self, shares: [Share], edit batch: Batch) {
  claim identical(self, Helper { ..old self, heap: @heap })
  claim @has_only_refilled(batch, old self, old batch)
  claim if (old self).can_add_to(old batch) { @has_only_added(batch, old self, old batch) }
  claim if not @gaps.is_empty() {
    every stock, parcel in batch.parcels { parcel.refill == (old batch.parcels)[stock].refill }
  }

  if @gaps.any(gap => gap.is_in_pieces) { return }
  for share in shares {
    invariant @has_only_refilled(batch, old self, old batch)
    invariant if (old self).can_add_to(old batch) { @has_only_added(batch, old self, old batch) }

    if @gaps.is_empty() {
      _ = @fill(share, edit batch)
    } else {
      batch.parcels[share.stock].target += share.blocks
    }
  }
}

// Raises a stock's target by a share, and tops it up. Returns how much of the share the stock will
// then hold.
fn Helper.fill(edit self, share: Share, edit batch: Batch) -> Size {
  claim @has_only_refilled(batch, old self, old batch)

  batch.parcels[share.stock].target += share.blocks
  @top_up(share.stock, edit batch)
  (share.blocks - batch.parcels[share.stock].lacking()).clamp(0, share.blocks)
}

// Adds a lot with as many of the blocks that a stock lacks as the heap has.
inline fn Helper.top_up(edit self, stock: Int, edit batch: Batch) {
  claim @has_only_refilled(batch, old self, old batch)

  claim identical(self, Helper { ..old self, heap: @heap })
  claim 0 <= stock < batch.parcels.size
  claim every at, parcel in batch.parcels {
    parcel == Parcel {
      ..(old batch.parcels)[at],
      refill: if at == stock { parcel.refill } else { (old batch.parcels)[at].refill },
    }
  }

  // It gets no more than it lacks, and no less unless the heap has no room for another.
  claim (old batch.parcels)[stock].level()
    <= batch.parcels[stock].level()
    <= max((old batch.parcels)[stock].level(), batch.parcels[stock].target)
  claim if (old self).can_add_to(old batch) {
    (batch.parcels[stock].level() >= batch.parcels[stock].target
        or not @heap.has_room_for(@lengths[stock]))
      and (batch.parcels[stock].refill == (old batch.parcels)[stock].refill
        or (old @heap).has_room_for(@lengths[stock]))
      and every length: u32 {
        if @heap.has_room_for(length) { (old @heap).has_room_for(length) }
      }
  }

  edit parcel = batch.parcels[stock]
  lacking = parcel.lacking()
  if lacking <= 0 { return }

  // It may lack more blocks than the slots have room for, but the free units can't make that many.
  first = batch.lots.last()?.end else 0
  footprint = @demands[stock].footprint
  count = if first + lacking <= batch.slots.size {
    @heap.allocate(footprint, edit batch.slots[first..first + lacking])
  } else {
    most = min(lacking, @heap.free_units / footprint)
    @heap.allocate(footprint, edit batch.slots[first..first + most])
  }

  proof room_is_free(@heap, footprint)
  parcel.refill += count
  batch.lots.push(Lot { stock, end: first + count })
  proof if (old self).can_add_to(old batch) {
    gather_one_more(
      old batch.lots,
      Lot { stock, end: first + count },
      old batch.slots,
      batch.slots,
      batch.parcels.size,
    )
    total_with_blocks((old batch).refills(), @lengths, stock, batch.slots[first..first + count])
  }
}
