// How the helper answers a batch, and what every answer is proved to keep to.
part of helper

// Turns the audio thread's batch into the answer to it.
internal fn Helper.answer(edit self, edit batch: Batch) {
  require batch.parcels.size == @demands.size

  // While a need is due, blocks only leave the heap by `divide_and_refill`, which puts needs first.
  claim never uses SharedHeap.allocate except [Helper.divide_and_refill, Helper.refill_in_full]
  claim before Helper.refill_in_full(_, _, _) {
    last Schedule.list_due(_, _, _, _) returned listed and listed.needs.is_empty()
  }

  // The helper's report is now the audio thread's, as of this batch.
  claim @period == old batch.period and @late_periods == old batch.late_periods
  claim @forecasts.size == old @forecasts.size >= old batch.parcels.size
  claim every stock, parcel in old batch.parcels { @forecasts[stock].last_tally == parcel.tally }

  // Each unit that was in the heap or a surplus is now in the heap, a refill or a handover, just
  // once.
  claim @lengths == old @lengths
    and @heap.has_same_shape(old @heap)
    and batch.parcels.size == old batch.parcels.size
  claim if (old self).can_take_in(old batch) {
    @can_add_to(batch) and every unit: Int {
      @copies_with(batch.refills(), unit) + sent_copies(batch.handovers, @lengths, unit)
        == (old self).copies_with((old batch).surpluses(), unit)
    }
  }

  // A stock's shortages come to just what it will lack.
  claim if (old self).can_take_in(old batch) {
    every stock, parcel in batch.parcels {
      missing_from(@shortages, stock) == (old self).lack_of(old batch.period, stock, parcel)
    }
  }

  spec due_needs = (old @schedule).due(old batch.period, old @plan.lead_periods)

  // While a need is short, no stock is given a block that's just for its forecast.
  claim if (old self).can_take_in(old batch) and not @shortages.is_empty() {
    every stock, parcel in batch.parcels {
      parcel.refill == 0
        or parcel.level() <= @plan.stocks[stock].minimum + needed_from(due_needs, stock)
    }
  }

  // If the minimums and the due needs fit in what callers don't hold, a stock only lacks a block
  // for them when no free run is long enough.
  claim if (old self).can_take_in(old batch)
      and total_promised(@demands, due_needs) <= (old self).unheld_units(old batch) {
    every stock, parcel in batch.parcels {
      @has_reached(@plan.stocks[stock].minimum + needed_from(due_needs, stock), stock, parcel)
    }
  }

  // It's then told to keep them too, apart from those of a scene that starts afresh in this answer,
  // and of the scenes after that one.
  claim if (old self).can_take_in(old batch)
      and total_promised(@demands, due_needs) <= (old self).unheld_units(old batch) {
    kept = @schedule.before_fresh_start(old @schedule, due_needs)
    every stock, parcel in batch.parcels {
      parcel.target >= @plan.stocks[stock].minimum + needed_from(kept, stock)
    }
  }

  // A scene only starts afresh if it lacks a block that the heap has no run for, and another swap
  // like the last would restock it by its period.
  spec swap_periods = old batch.period - old @period
  spec late_periods = old batch.late_periods - old @late_periods
  claim every id: SceneId {
    if (old self).can_take_in(old batch) and @schedule.starts_afresh(old @schedule, id) {
      @schedule.is_no_sooner_than(id, @period + swap_periods + late_periods)
        and any (scene, need) in due_needs {
          scene == id and @is_blocked(need, due_needs, batch.parcels)
        }
    }
  }

  // So that only a move or a withdrawal can give it another, no answer forgets that.
  claim every id: SceneId {
    every scene: Scene {
      if @schedule.has(id, scene) and (old @schedule).has_started_afresh(id) {
        @schedule.has_started_afresh(id)
      }
    }
  }

  // No stock is told to send back any of its minimum.
  claim if (old self).can_take_in(old batch) {
    every stock, parcel in batch.parcels { parcel.target >= @plan.stocks[stock].minimum }
  }

  // A scene stays announced until its window has ended.
  claim every id: SceneId {
    every scene: Scene {
      @schedule.has(id, scene)
        == ((old @schedule).has(id, scene) and @period < scene.period + scene.window)
    }
  }

  // A scene only stops being stocked if it's a booking that's secured, and that's sent its blocks.
  claim never uses BookingList.secure except [Helper.secure]
  claim @schedule.bookings.is_served_by(batch.handovers, old @schedule.bookings)

  // A booking ends or lapses just when the batch's period says so. Only one that's left waiting can
  // be secured.
  claim every number, was in old @schedule.bookings.entries {
    state = was.state_in(@period, @plan.lead_periods)
    @schedule.bookings.entries[number].state == state
      or (state is :waiting and @schedule.bookings.entries[number].state is :secured)
  }

  claim if (old @schedule.bookings.entries).is_empty() { batch.handovers.is_empty() }

  // Each shortage is part of a need that's due.
  claim are_part_of(@shortages, due_needs)

  // These look back at the last answer, so they come before it's forgotten.
  restock_period = @restock_period(batch)
  called_back_forecasts = @gaps.any(gap => gap.is_in_pieces)

  units = @take_in(edit batch)
  due = @schedule.list_due(@period, @lead_end(), restock_period)
  batch.handovers = @schedule.advance(@period, @lead_end())
  prove every unit: Int { sent_copies(batch.handovers, @lengths, unit) == 0 }
  @refill(units, due, edit batch)

  // The bookings are settled now, and making room leaves the secured ones alone.
  prove @schedule.bookings.is_served_by(batch.handovers, old @schedule.bookings)
  spec advanced = @schedule
  if @may_need_room(batch.parcels) {
    @make_room(due.needs, units.free, called_back_forecasts, restock_period, edit batch.parcels)
  }

  @list_shortages(due.needs, batch.parcels)
  prove every (id, _) in due_needs {
    @schedule.starts_afresh(old @schedule, id) == @schedule.starts_afresh(advanced, id)
  }

  prove @schedule.before_fresh_start(old @schedule, due_needs)
    == @schedule.before_fresh_start(advanced, due_needs)
}

// If the next swap goes like the one that brought this batch, its refill can first be used in this
// period.
inline fn Helper.restock_period(self, batch: Batch) -> Int {
  batch.period + (batch.period - @period) + (batch.late_periods - @late_periods)
}

// The memory before a refill: what's in the heap, what's ready in the stocks, and what the stocks
// would like for their minimums and forecasts.
type Units { free: Int, stocked: Int, wanted: i128 }

// Reads the batch and frees its surpluses, which leaves it blank for the refill.
inline fn Helper.take_in(edit self, edit batch: Batch) -> Units {
  proved require batch.parcels.size == @demands.size
  claim identical(self, Helper {
    ..old self,
    period: old batch.period,
    late_periods: old batch.late_periods,
    heap: @heap,
    forecasts: @forecasts,
    demands: @demands,
    gaps: @gaps,
  })

  claim @is_blank(batch) and @heap.has_same_shape(old @heap)
  claim result.wanted == total_wanted(@demands)
  claim every stock, parcel in old batch.parcels {
    @forecasts[stock].last_tally == parcel.tally and batch.parcels[stock].tally == parcel.tally
  }

  claim if (old self).can_take_in(old batch) {
    result.free + result.stocked == (old self).unheld_units(old batch)
      and @can_add_to(batch)
      and every unit: Int {
        @copies_with(batch.refills(), unit) == (old self).copies_with((old batch).surpluses(), unit)
      }
  }

  @period = batch.period
  @late_periods = batch.late_periods

  // The heap's records arrive while the forecasts are worked out.
  @heap.prefetch(batch.slots[..batch.parcels.sum(parcel => parcel.surplus)])
  (stocked, wanted) = @read_tallies(edit batch.parcels)
  @free_surpluses(batch)
  batch.lots.clear()
  @gaps.clear()
  proof total_of_none(batch.refills(), @lengths)
  Units { free: @heap.free_units, stocked, wanted }
}

// Brings each stock's forecast and demand up to date, and clears the last answer from its parcel.
// Returns the units that are in the stocks, and those that they would like.
inline fn Helper.read_tallies(edit self, edit parcels: [Parcel]) -> (Int, i128) {
  proved require parcels.size == @demands.size

  spec levels = (old parcels).map(parcel => parcel.tally.ready)
  claim identical(self, Helper { ..old self, forecasts: @forecasts, demands: @demands })
  claim result.0 == units_in(levels, @lengths) and result.1 == total_wanted(@demands)
  claim every stock, parcel in parcels {
    parcel == Parcel { ..(old parcels)[stock], target: 0, refill: 0 }
      and @forecasts[stock].last_tally == parcel.tally
      and @demands[stock].ready == parcel.tally.ready
  }

  var stocked_units = 0, wanted_units = i128(0)
  for stock, edit parcel in parcels {
    invariant stocked_units == units_in(levels[..stock], @lengths)

    edit demand = @demands[stock]
    edit forecast = @forecasts[stock]
    forecast.observe(@period, parcel.tally, @plan.memory_periods)
    demand.forecast = forecast.blocks()
    demand.ready = parcel.tally.ready
    stocked_units += parcel.tally.ready * demand.footprint
    wanted_units += demand.wanted() * demand.footprint
    parcel.target = 0
    parcel.refill = 0
  }

  (stocked_units, wanted_units)
}

fn Helper.free_surpluses(edit self, batch: Batch) {
  spec is_sound = (old self).can_take_in(batch)
  spec sizes = batch.parcels.map(parcel => parcel.surplus)

  claim identical(self, Helper { ..old self, heap: @heap }) and @heap.has_same_shape(old @heap)
  claim if is_sound {
    @heap.free_units == old @heap.free_units + units_in(sizes, @lengths)
  }

  claim if is_sound {
    @heap.is_valid() and every unit: Int {
      @heap.copies(unit) == (old self).copies_with(batch.surpluses(), unit)
    }
  }

  var first = 0
  for stock, parcel in batch.parcels {
    invariant first == sizes[..stock].sum() and @heap.has_same_shape(old @heap)
    invariant if is_sound {
      @heap.free_units == old @heap.free_units + units_in(sizes[..stock], @lengths)
    }

    invariant if is_sound {
      @heap.is_valid() and every unit: Int {
        @heap.copies(unit) == (old self).copies_with(batch.surpluses()[..stock], unit)
      }
    }

    prove sizes[..stock + 1][..stock] == sizes[..stock]
    proof if is_sound { split_at(sizes, batch.slots, stock) }
    proof total_of_first(batch.surpluses(), @lengths, stock + 1)
    prove batch.surpluses()[..stock + 1][..stock] == batch.surpluses()[..stock]
    if parcel.surplus == 0 { continue }
    @heap.free(@demands[stock].footprint, batch.slots[first..first + parcel.surplus])
    first += parcel.surplus
  }
}

// Lists what the due needs will lack, once the targets are settled.
inline fn Helper.list_shortages(edit self, announced: [(SceneId, Need)], parcels: [Parcel]) {
  claim identical(self, Helper { ..old self, shortages: @shortages })
  claim if @gaps.is_empty() {
    @shortages.is_empty()
  } else {
    are_part_of(@shortages, announced) and every stock, parcel in parcels {
      stocked = max(parcel.lasting_level() - (@demands.get(stock)?.minimum else 0), 0)
      missing_from(@shortages, stock) == max(needed_from(announced, stock) - stocked, 0)
    }
  }

  if @gaps.is_empty() {
    @shortages.clear()
  } else {
    @shortages = shortages_of(announced, beyond_minimums(@demands, parcels))
  }
}

fn beyond_minimums(demands: [Demand], parcels: [Parcel]) -> List<Size> {
  List.filled_by(
    parcels.size,
    stock => max(parcels[stock].lasting_level() - demands[stock].minimum, 0),
  )
}
