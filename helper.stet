// The helper thread's end of the allocator. It owns the shared heap, and does all of the slow work.
//
// This file has the calls that users make. To follow what `serve` does, start at answering.stet.
import tasks
import ./bookings { Booking, BookingList, BookingState, Entry }
import ./scenes {
  Need, Scene, SceneError, SceneId, Shortage, are_part_of, missing_from, needed_from, shortages_of,
}
import ./schedule { Due, Schedule, Turn, need_count_of }
import ./src/batch { Batch, Lot, Parcel, are_in_order, end_of, gather_one_more, split_at }
import ./src/blocks {
  as_lists, copies_reversed, with_blocks, total_copies, total_of_first, total_of_none,
  total_with_blocks,
}
import ./report { Report, StockReport }
import ./reserves { Exchange, trade }
import ./src/budget {
  Demand, Division, FillOrder, Share, are_full_forecasts, are_full_minimums, are_ranked,
  is_fill_order, total_promised, total_wanted, for_minimum, for_scenes, wanted_for_scenes,
}
import ./src/forecast { Forecast }
import ./src/heap { SharedHeap, gains_no_room, room_is_free }
import ./src/holding { Handover, sent_copies }
import ./plan { Plan, PlanError }

part answering, refilling, turns, securing, clearing, proofs/helper

pub unique type Helper {
  id: tasks.Notify,
  plan: Plan,
  internal readonly unit_size: u32,
  // The units in each stock's blocks.
  internal readonly lengths: ProofOnly<List<u32>>,
  internal readonly heap: SharedHeap,
  forecasts: List<Forecast>,
  demands: List<Demand>,
  // The stocks, in the order that their forecasts are filled when there's room for them all.
  fill_order: FillOrder,
  internal readonly schedule: Schedule,
  // What the last refill left short, before any room was made.
  gaps: List<Gap> = [],
  shortages: List<Shortage> = [],
  // The stocks for whose minimums the last answer called back the forecasts.
  dry_stocks: List<Int> = [],
  // For each stock, the last period in which such a call turned out not to have helped.
  failed_calls: List<Size?>,
  // These are from the last batch.
  period: Size = 0,
  late_periods: Size = 0,
}
  claim @unit_size > 0
  claim @schedule.bookings.entries.size <= @plan.max_bookings
  claim @lengths.size == @demands.size and @fill_order.suits(@lengths)
  claim every stock, demand in @demands {
    demand.footprint == @lengths[stock] and @heap.serves(demand.footprint)
  }
  claim @demands.size == @forecasts.size == @plan.stocks.size
  claim every stock, demand in @demands { demand.minimum == @plan.stocks[stock].minimum }
  claim @schedule.spare_size == @plan.heap_size - @plan.minimums_size()
  // A block's units have room for its items.
  claim every stock, demand in @demands {
    demand.footprint * @unit_size >= @plan.stocks[stock].block_size
  }

internal fn Helper.new(id: tasks.Notify, take plan: Plan) -> Helper fails PlanError {
  claim succeeds == plan.can_work()
  claim if succeeds {
    not plan.stocks.is_empty()
      and result.unit_size == plan.unit_size()
      and result.schedule.bookings.entries.is_empty()
      and result.booking_limit() == plan.max_bookings
  }

  claim if succeeds {
    result.heap.is_valid()
      and every unit: Int { result.heap.copies(unit) == result.heap.extent(unit) }
  }

  claim if succeeds {
    0 <= plan.heap_size - result.heap.unit_count() * result.unit_size < result.unit_size
      and result.lengths.size == plan.stocks.size
      and every at, stock in plan.stocks {
        stock.block_size <= result.lengths[at] * result.unit_size
      }
  }

  schedule = Schedule.new(plan.spare_size())
  unit_size = plan.unit_size()
  lengths = List.filled_by(plan.stocks.size, stock => u32(plan.footprint(stock) / unit_size))
  heap = SharedHeap.new(plan.heap_size / unit_size, lengths)
  forecasts =
    List.filled_by(plan.stocks.size, stock => Forecast.new(plan.headroom, plan.capacity(stock)))
  demands = List.filled_by(plan.stocks.size, stock => {
    Demand { footprint: lengths[stock], minimum: plan.stocks[stock].minimum, forecast: 0 }
  })

  Helper {
    id,
    plan,
    unit_size,
    lengths: proof_only(lengths),
    heap,
    forecasts,
    fill_order: FillOrder.new(demands),
    failed_calls: List.filled(demands.size, none),
    demands,
    schedule,
  }
}

// Reads the stocks' starting tallies, so that a report is right before the first `serve`.
internal fn Helper.observe_start(edit self, batch: Batch) {
  proved require batch.parcels.size == @forecasts.size
  claim identical(self, Helper { ..old self, forecasts: @forecasts })
  claim every stock, parcel in batch.parcels { @forecasts[stock].last_tally == parcel.tally }

  for stock, edit forecast in @forecasts {
    forecast.observe(batch.period, batch.parcels[stock].tally, @plan.memory_periods)
  }
}

// If the audio thread has sent the batch, this frees what's in it, refills it, sends it back and
// returns true. Call it at least once a period.
pub fn Helper.serve<T: Plain>(edit self, exchange: port Exchange<T>) -> Bool {
  var held: Batch? = none
  trade(exchange, @id, :helper, edit held)
  edit batch = held else return false
  @answer(edit batch)
  trade(exchange, @id, :audio, edit held)
  true
}

// Has a scene's needs stocked ahead of it, before any forecast ones.
pub fn Helper.announce(edit self, take scene: Scene) -> SceneId fails SceneError uses nothing {
  claim succeeds
    == (old scene).can_be_served(@plan, @period, @plan.heap_size - @plan.minimums_size())
  claim if succeeds { @schedule.has(result, old scene) }
  claim every id: SceneId {
    every other: Scene {
      if (old @schedule).has(id, other) { @schedule.has(id, other) }
    }
  }

  @schedule.announce(@plan, @period, scene)
}

// Calls a scene off, booked or not. Returns false if it was already over or withdrawn.
pub fn Helper.withdraw(edit self, scene: SceneId) -> Bool uses nothing {
  claim every id: SceneId {
    every any_scene: Scene {
      @schedule.has(id, any_scene) == (id != scene and (old @schedule).has(id, any_scene))
    }
  }

  // Only a scene that was behind it can get its fresh start back.
  claim every id: SceneId {
    if id != scene and not (old @schedule).is_ahead(scene, of: id) {
      @schedule.has_started_afresh(id) == (old @schedule).has_started_afresh(id)
    }
  }

  claim every number, was in old @schedule.bookings.entries {
    @schedule.bookings.entries.get(number)?.state
      == if was.id == scene { BookingState.ended } else { was.state }
  }

  @schedule.withdraw(scene, @lead_end())
}

// Moves a scene to another period, booked or not. Returns false, and changes nothing, if it was
// withdrawn, or if as of the last batch it's over or would be over at that period.
pub fn Helper.move(edit self, scene: SceneId, period: Size) -> Bool uses nothing {
  claim result == (old @schedule).can_move(scene, period, @period)
  claim if result { @has_only_moved(old self, scene, period) } else { identical(self, old self) }

  // No scene is lost, and every other keeps its period, needs and window.
  claim every was: Scene {
    if result and (old @schedule).has(scene, was) { @schedule.has(scene, Scene { ..was, period }) }
  }

  claim every id: SceneId {
    every other: Scene {
      id == scene or @schedule.has(id, other) == (old @schedule).has(id, other)
    }
  }

  // A secured booking isn't stocked a second time.
  claim every id: SceneId { @schedule.is_secured(id) == (old @schedule).is_secured(id) }

  @schedule.move(scene, period, now: @period, lead_end: @lead_end())
}

// Has a scene's blocks set aside for it alone, in period `start` or as soon afterward as they fit.
pub fn Helper.book(edit self, take scene: Scene, start: Size) -> Booking fails SceneError
    uses nothing {
  spec plan = old @plan
  spec can_announce =
    (old scene).can_be_served(plan, old @period, plan.heap_size - plan.minimums_size())
  spec is_full = (old @schedule.bookings).open_count() >= plan.max_bookings

  claim succeeds == (can_announce and not is_full)
  claim (fails :too_many_bookings) == (can_announce and is_full)
  claim if succeeds {
    @schedule.has(result.scene, old scene)
      and @schedule.bookings.entries.get(result.number) is some(entry)
      and entry
        == Entry { id: result.scene, scene: old scene, start, has_holding: entry.has_holding }
  }

  // No scene is lost, and it only takes the place of a booking that has ended.
  claim every id: SceneId {
    every other: Scene {
      if (old @schedule).has(id, other) { @schedule.has(id, other) }
    }
  }

  claim every number, was in old @schedule.bookings.entries {
    was.state is :ended or @schedule.bookings.entries.get(number) == was
  }

  @schedule.book(@id, @plan, @period, scene, start)
}

// How a booking stands, as of the last answer, move or withdrawal.
pub fn Helper.state(self, booking: Booking) -> BookingState uses nothing {
  require booking.owner == @id
  claim every number, entry in @schedule.bookings.entries {
    if number == booking.number {
      result == if entry.id == booking.scene { entry.state } else { :ended }
    }
  }

  @schedule.bookings.state(booking)
}

// Calls a booking off. Returns false if it had already ended.
pub fn Helper.withdraw_booking(edit self, booking: Booking) -> Bool uses nothing {
  require booking.owner == @id

  @withdraw(booking.scene)
}

// Moves a booking's scene, as `move` does. A secured booking keeps its blocks, and a lapsed one is
// waiting again.
pub fn Helper.move_booking(edit self, booking: Booking, period: Size) -> Bool uses nothing {
  require booking.owner == @id
  claim result == (old @schedule).can_move(booking.scene, period, @period)
  claim if result {
    @has_only_moved(old self, booking.scene, period)
  } else {
    identical(self, old self)
  }

  @move(booking.scene, period)
}

// The announced needs that the last refill couldn't meet, or whose blocks it's calling back. Each
// later one tries again.
pub fn Helper.shortages(self) -> [Shortage] uses nothing { @shortages }

// A report as of the last batch that the audio thread sent, which costs that thread nothing.
pub fn Helper.report(self) -> Report uses nothing {
  claim result.periods == @period and result.late_periods == @late_periods
  claim result.stocks.size == @forecasts.size
  claim every stock, line in result.stocks { line.shows(@forecasts[stock].last_tally) }

  stocks = List.filled_by(@forecasts.size, stock => {
    StockReport.of(@plan.stocks[stock].name, @forecasts[stock].last_tally)
  })

  Report { periods: @period, late_periods: @late_periods, stocks }
}

// The items in the shared heap that no block is using.
pub fn Helper.free_size(self) -> Int uses nothing { @heap.free_units * @unit_size }

// The last period that's within the lead, as of the last batch.
fn Helper.lead_end(self) -> Int { @period + @plan.lead_periods }

internal spec fn Helper.booking_limit(self) -> Int { @plan.max_bookings }

spec fn Helper.has_only_moved(self, before: Helper, scene: SceneId, period: Size) -> Bool {
  identical(self, Helper { ..before, schedule: @schedule })
    and @schedule.has_only_moved(before.schedule, scene, period, @period + @plan.lead_periods)
}
