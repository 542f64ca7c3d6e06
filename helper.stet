// The helper thread's end of the allocator. It owns the shared heap, and does all of the slow work.
import tasks
import ./bookings { Booking, BookingList, BookingState, Entry }
import ./scenes {
  CueList, Need, Scene, SceneError, SceneId, Shortage, are_part_of, missing_from, needed_from,
  shortages_of,
}
import ./src/batch { Batch, Lot, Parcel, are_in_order, end_of, gather_one_more, split_at }
import ./src/blocks {
  as_lists, copies_reversed, with_blocks, total_copies, total_of_first, total_of_none,
  total_with_blocks,
}
import ./report { Report, StockReport }
import ./reserves { Exchange, trade }
import ./src/budget {
  Demand, Division, FillOrder, Share, are_full_forecasts, are_full_minimums, are_ranked,
  is_fill_order, total_promised, total_wanted, for_minimum, for_scenes, wanted_for_scenes,
}
import ./src/forecast { Forecast }
import ./src/heap { SharedHeap, gains_no_room, room_is_free }
import ./src/holding { Handover, sent_copies }
import ./plan { Plan, PlanError }

part clearing, securing, proofs/helper

pub unique type Helper {
  id: tasks.Notify,
  plan: Plan,
  internal readonly unit_size: u32,
  // The units in each stock's blocks.
  internal readonly lengths: ProofOnly<List<u32>>,
  internal readonly heap: SharedHeap,
  forecasts: List<Forecast>,
  demands: List<Demand>,
  // The stocks, in the order that their forecasts are filled when there's room for them all.
  fill_order: FillOrder,
  cues: CueList,
  internal readonly bookings: BookingList,
  // What the last refill left short, before any room was made.
  gaps: List<Gap> = [],
  shortages: List<Shortage> = [],
  // The stocks for whose minimums the last answer called back the forecasts.
  dry_stocks: List<Int> = [],
  // For each stock, the last period in which such a call turned out not to have helped.
  failed_calls: List<Size?>,
  // These are from the last batch.
  period: Size = 0,
  late_periods: Size = 0,
}
  claim @unit_size > 0
  claim @bookings.entries.size <= @plan.max_bookings
  claim @lengths.size == @demands.size and @fill_order.suits(@lengths)
  claim every stock, demand in @demands {
    demand.footprint == @lengths[stock] and @heap.serves(demand.footprint)
  }
  claim @demands.size == @forecasts.size == @plan.stocks.size
  claim every stock, demand in @demands { demand.minimum == @plan.stocks[stock].minimum }
  claim @cues.spare_size == @plan.heap_size - @plan.minimums_size()
  // A block's units have room for its items.
  claim every stock, demand in @demands {
    demand.footprint * @unit_size >= @plan.stocks[stock].block_size
  }

internal fn Helper.new(id: tasks.Notify, take plan: Plan) -> Helper fails PlanError {
  claim succeeds == plan.can_work()
  claim if succeeds {
    not plan.stocks.is_empty()
      and result.unit_size == plan.unit_size()
      and result.bookings.entries.is_empty()
      and result.booking_limit() == plan.max_bookings
  }

  claim if succeeds {
    result.heap.is_valid()
      and every unit: Int { result.heap.copies(unit) == result.heap.extent(unit) }
  }

  claim if succeeds {
    0 <= plan.heap_size - result.heap.unit_count() * result.unit_size < result.unit_size
      and result.lengths.size == plan.stocks.size
      and every at, stock in plan.stocks {
        stock.block_size <= result.lengths[at] * result.unit_size
      }
  }

  cues = CueList.new(plan.spare_size())
  unit_size = plan.unit_size()
  lengths = List.filled_by(plan.stocks.size, stock => u32(plan.footprint(stock) / unit_size))
  heap = SharedHeap.new(plan.heap_size / unit_size, lengths)
  forecasts =
    List.filled_by(plan.stocks.size, stock => Forecast.new(plan.headroom, plan.capacity(stock)))
  demands = List.filled_by(plan.stocks.size, stock => {
    Demand { footprint: lengths[stock], minimum: plan.stocks[stock].minimum, forecast: 0 }
  })

  Helper {
    id,
    plan,
    unit_size,
    lengths: proof_only(lengths),
    heap,
    forecasts,
    fill_order: FillOrder.new(demands),
    failed_calls: List.filled(demands.size, none),
    demands,
    cues,
    bookings: BookingList.new(),
  }
}

// Reads the stocks' starting tallies, so that a report is right before the first `serve`.
internal fn Helper.observe_start(edit self, batch: Batch) {
  proved require batch.parcels.size == @forecasts.size
  claim identical(self, Helper { ..old self, forecasts: @forecasts })
  claim every stock, parcel in batch.parcels { @forecasts[stock].last_tally == parcel.tally }

  for stock, edit forecast in @forecasts {
    forecast.observe(batch.period, batch.parcels[stock].tally, @plan.memory_periods)
  }
}

// If the audio thread has sent the batch, this frees what's in it, refills it, sends it back and
// returns true. Call it at least once a period.
pub fn Helper.serve<T: Plain>(edit self, exchange: port Exchange<T>) -> Bool {
  var held: Batch? = none
  trade(exchange, @id, :helper, edit held)
  edit batch = held else return false
  @answer(edit batch)
  trade(exchange, @id, :audio, edit held)
  true
}

// Has a scene's needs stocked ahead of it, before any forecast ones.
pub fn Helper.announce(edit self, take scene: Scene) -> SceneId fails SceneError uses nothing {
  claim succeeds
    == (old scene).can_be_served(@plan, @period, @plan.heap_size - @plan.minimums_size())
  claim if succeeds { @cues.has(result, old scene) }
  claim every id: SceneId {
    every other: Scene {
      if (old @cues).has(id, other) { @cues.has(id, other) }
    }
  }

  @cues.add(@plan, @period, scene)
}

// Calls a scene off, booked or not. Returns false if it was already over or withdrawn.
pub fn Helper.withdraw(edit self, scene: SceneId) -> Bool uses nothing {
  claim every id: SceneId {
    every any_scene: Scene {
      @cues.has(id, any_scene) == (id != scene and (old @cues).has(id, any_scene))
    }
  }

  // Only a scene that was behind it can get its fresh start back.
  claim every id: SceneId {
    if id != scene and not (old @cues).is_ahead(scene, of: id) {
      @cues.has_started_afresh(id) == (old @cues).has_started_afresh(id)
    }
  }

  claim every number, was in old @bookings.entries {
    @bookings.entries.get(number)?.state
      == if was.id == scene { BookingState.ended } else { was.state }
  }

  @bookings.end(scene)
  @cues.remove(scene, lead_end: @period + @plan.lead_periods)
}

// Moves a scene to another period, booked or not. Returns false, and changes nothing, if it was
// withdrawn, or if as of the last batch it's over or would be over at that period.
pub fn Helper.move(edit self, scene: SceneId, period: Size) -> Bool uses nothing {
  claim result == (old @cues).can_move(scene, period, @period)
  claim if result { @has_only_moved(old self, scene, period) } else { identical(self, old self) }

  // No scene is lost, and every other keeps its period, needs and window.
  claim every was: Scene {
    if result and (old @cues).has(scene, was) { @cues.has(scene, Scene { ..was, period }) }
  }

  claim every id: SceneId {
    every other: Scene {
      id == scene or @cues.has(id, other) == (old @cues).has(id, other)
    }
  }

  // A secured booking isn't stocked a second time.
  claim every id: SceneId { @cues.is_secured(id) == (old @cues).is_secured(id) }

  lead_end = @period + @plan.lead_periods
  if not @cues.move(scene, period, now: @period, lead_end: lead_end) { return false }
  @bookings.move(scene, period)
  true
}

// Has a scene's blocks set aside for it alone, in period `start` or as soon afterward as they fit.
pub fn Helper.book(edit self, take scene: Scene, start: Size) -> Booking fails SceneError
    uses nothing {
  spec plan = old @plan
  spec can_announce =
    (old scene).can_be_served(plan, old @period, plan.heap_size - plan.minimums_size())
  spec is_full = (old @bookings).open_count() >= plan.max_bookings

  claim succeeds == (can_announce and not is_full)
  claim (fails :too_many_bookings) == (can_announce and is_full)
  claim if succeeds {
    @cues.has(result.scene, old scene)
      and @bookings.entries.get(result.number) is some(entry)
      and entry
        == Entry { id: result.scene, scene: old scene, start, has_holding: entry.has_holding }
  }

  // No scene is lost, and it only takes the place of a booking that has ended.
  claim every id: SceneId {
    every other: Scene {
      if (old @cues).has(id, other) { @cues.has(id, other) }
    }
  }

  claim every number, was in old @bookings.entries {
    was.state is :ended or @bookings.entries.get(number) == was
  }

  @cues.check(@plan, @period, scene)
  if @bookings.free_number() >= @plan.max_bookings { fail :too_many_bookings }
  id = @announce(scene)
  @bookings.add(@id, Entry { id, scene, start })
}

// How a booking stands, as of the last answer, move or withdrawal.
pub fn Helper.state(self, booking: Booking) -> BookingState uses nothing {
  require booking.owner == @id
  claim every number, entry in @bookings.entries {
    if number == booking.number {
      result == if entry.id == booking.scene { entry.state } else { :ended }
    }
  }

  @bookings.state(booking)
}

// Calls a booking off. Returns false if it had already ended.
pub fn Helper.withdraw_booking(edit self, booking: Booking) -> Bool uses nothing {
  require booking.owner == @id

  @withdraw(booking.scene)
}

// Moves a booking's scene, as `move` does. A secured booking keeps its blocks, and a lapsed one is
// waiting again.
pub fn Helper.move_booking(edit self, booking: Booking, period: Size) -> Bool uses nothing {
  require booking.owner == @id
  claim result == (old @cues).can_move(booking.scene, period, @period)
  claim if result {
    @has_only_moved(old self, booking.scene, period)
  } else {
    identical(self, old self)
  }

  @move(booking.scene, period)
}

// The announced needs that the last refill couldn't meet, or whose blocks it's calling back. Each
// later one tries again.
pub fn Helper.shortages(self) -> [Shortage] uses nothing { @shortages }

// A report as of the last batch that the audio thread sent, which costs that thread nothing.
pub fn Helper.report(self) -> Report uses nothing {
  claim result.periods == @period and result.late_periods == @late_periods
  claim result.stocks.size == @forecasts.size
  claim every stock, line in result.stocks { line.shows(@forecasts[stock].last_tally) }

  stocks = List.filled_by(@forecasts.size, stock => {
    StockReport.of(@plan.stocks[stock].name, @forecasts[stock].last_tally)
  })

  Report { periods: @period, late_periods: @late_periods, stocks }
}

// The items in the shared heap that no block is using.
pub fn Helper.free_size(self) -> Int uses nothing { @heap.free_units * @unit_size }

internal spec fn Helper.booking_limit(self) -> Int { @plan.max_bookings }

spec fn Helper.has_only_moved(self, before: Helper, scene: SceneId, period: Size) -> Bool {
  identical(self, Helper { ..before, cues: @cues, bookings: @bookings })
    and @cues.has_only_moved(before.cues, scene, period, @period + @plan.lead_periods)
    and @bookings.has_only_moved(before.bookings, scene, period)
}

// The number of places that a unit is in, among the heap and these blocks of each stock.
internal spec fn Helper.copies_with(self, lists: [[u32]], unit: Int) -> Int {
  @heap.copies(unit) + total_copies(lists, @lengths, unit)
}

// The batch's surpluses are blocks of this heap, that aren't free and don't overlap.
internal spec fn Helper.can_take_in(self, batch: Batch) -> Bool {
  @heap.is_valid()
    and batch.is_packed(@lengths.size)
    and every unit: Int { @copies_with(batch.surpluses(), unit) <= @heap.extent(unit) }
}

// The units that are free, in a stock or on their way back from one.
spec fn Helper.unheld_units(self, batch: Batch) -> Int {
  @heap.free_units
    + units_in(batch.parcels.map(parcel => parcel.surplus), @lengths)
    + units_in(batch.parcels.map(parcel => parcel.tally.ready), @lengths)
}

spec fn units_in(counts: [Size], lengths: [u32]) -> Int {
  last = counts.size - 1
  if last < 0 {
    0
  } else {
    units_in(counts[..last], lengths) + counts[last] * (lengths.get(last) else 0)
  }
}

// The stock will hold this many blocks, or else the heap has no room for another of them.
spec fn Helper.has_reached(self, level: Int, stock: Int, parcel: Parcel) -> Bool {
  parcel.level() >= level or not @heap.has_room_for(@lengths.get(stock) else 0)
}

// This need's stock is under what it was promised, and the heap has no room for another block.
spec fn Helper.is_blocked(self, need: Need, due: [(SceneId, Need)], parcels: [Parcel]) -> Bool {
  need.blocks > 0
    and parcels.get(need.stock) is some(parcel)
    and parcel.level()
      < (@plan.stocks.get(need.stock)?.minimum else 0) + needed_from(due, need.stock)
    and not @heap.has_room_for(@lengths.get(need.stock) else 0)
}

// What a stock will lack of the needs that are due in `period`, on top of its minimum. Blocks that
// are over its target don't count, since they're being called back.
internal spec fn Helper.lack_of(self, period: Size, stock: Int, parcel: Parcel) -> Int {
  needed = needed_from(@cues.due(period, @plan.lead_periods), stock)
  minimum = @plan.stocks.get(stock)?.minimum else 0
  max(min(minimum + needed - min(parcel.level(), parcel.target), needed), 0)
}

// Turns the audio thread's batch into the answer to it.
internal fn Helper.answer(edit self, edit batch: Batch) {
  require batch.parcels.size == @demands.size

  // While a need is due, blocks only leave the heap by `divide_and_refill`, which puts needs first.
  claim never uses SharedHeap.allocate except [Helper.divide_and_refill, Helper.refill_in_full]
  claim before Helper.refill_in_full(_, _, _) {
    last CueList.advance(_, _, _) returned needs and needs.is_empty()
  }

  // The helper's report is now the audio thread's, as of this batch.
  claim @period == old batch.period and @late_periods == old batch.late_periods
  claim @forecasts.size == old @forecasts.size >= old batch.parcels.size
  claim every stock, parcel in old batch.parcels { @forecasts[stock].last_tally == parcel.tally }

  // Each unit that was in the heap or a surplus is now in the heap, a refill or a handover, just
  // once.
  claim @lengths == old @lengths
    and @heap.has_same_shape(old @heap)
    and batch.parcels.size == old batch.parcels.size
  claim if (old self).can_take_in(old batch) {
    @can_add_to(batch) and every unit: Int {
      @copies_with(batch.refills(), unit) + sent_copies(batch.handovers, @lengths, unit)
        == (old self).copies_with((old batch).surpluses(), unit)
    }
  }

  // A stock's shortages come to just what it will lack.
  claim if (old self).can_take_in(old batch) {
    every stock, parcel in batch.parcels {
      missing_from(@shortages, stock) == (old self).lack_of(old batch.period, stock, parcel)
    }
  }

  spec due = (old @cues).due(old batch.period, old @plan.lead_periods)

  // While a need is short, no stock is given a block that's just for its forecast.
  claim if (old self).can_take_in(old batch) and not @shortages.is_empty() {
    every stock, parcel in batch.parcels {
      parcel.refill == 0 or parcel.level() <= @plan.stocks[stock].minimum + needed_from(due, stock)
    }
  }

  // If the minimums and the due needs fit in what callers don't hold, a stock only lacks a block
  // for them when no free run is long enough.
  claim if (old self).can_take_in(old batch)
      and total_promised(@demands, due) <= (old self).unheld_units(old batch) {
    every stock, parcel in batch.parcels {
      @has_reached(@plan.stocks[stock].minimum + needed_from(due, stock), stock, parcel)
    }
  }

  // It's then told to keep them too, apart from those of a scene that starts afresh in this answer,
  // and of the scenes after that one.
  claim if (old self).can_take_in(old batch)
      and total_promised(@demands, due) <= (old self).unheld_units(old batch) {
    kept = @cues.before_fresh_start(old @cues, due)
    every stock, parcel in batch.parcels {
      parcel.target >= @plan.stocks[stock].minimum + needed_from(kept, stock)
    }
  }

  // A scene only starts afresh if it lacks a block that the heap has no run for, and another swap
  // like the last would restock it by its period.
  spec swap_periods = old batch.period - old @period
  spec late_periods = old batch.late_periods - old @late_periods
  claim every id: SceneId {
    if (old self).can_take_in(old batch) and @cues.starts_afresh(old @cues, id) {
      @cues.is_no_sooner_than(id, @period + swap_periods + late_periods)
        and any (scene, need) in due { scene == id and @is_blocked(need, due, batch.parcels) }
    }
  }

  // So that only a move or a withdrawal can give it another, no answer forgets that.
  claim every id: SceneId {
    every scene: Scene {
      if @cues.has(id, scene) and (old @cues).has_started_afresh(id) {
        @cues.has_started_afresh(id)
      }
    }
  }

  // No stock is told to send back any of its minimum.
  claim if (old self).can_take_in(old batch) {
    every stock, parcel in batch.parcels { parcel.target >= @plan.stocks[stock].minimum }
  }

  // A scene stays announced until its window has ended.
  claim every id: SceneId {
    every scene: Scene {
      @cues.has(id, scene) == ((old @cues).has(id, scene) and @period < scene.period + scene.window)
    }
  }

  // A scene only stops being stocked if it's a booking that's secured, and that's sent its blocks.
  claim never uses CueList.mark_secured except [Helper.secure]
  claim @bookings.is_served_by(batch.handovers, old @bookings)

  // A booking ends or lapses just when the batch's period says so. Only one that's left waiting can
  // be secured.
  claim every number, was in old @bookings.entries {
    state = was.state_in(@period, @plan.lead_periods)
    @bookings.entries[number].state == state
      or (state is :waiting and @bookings.entries[number].state is :secured)
  }

  claim if (old @bookings.entries).is_empty() { batch.handovers.is_empty() }

  // Each shortage is part of a need that's due.
  claim are_part_of(@shortages, due)

  // If the next swap goes like the last, its refill can first be used in this period.
  restock_period = batch.period + (batch.period - @period) + (batch.late_periods - @late_periods)
  @period = batch.period
  @late_periods = batch.late_periods

  // The heap's records arrive while the forecasts are worked out.
  @heap.prefetch(batch.slots[..batch.parcels.sum(parcel => parcel.surplus)])

  // These measure the blocks that are in stocks, and those that the stocks would like.
  spec levels = batch.parcels.map(parcel => parcel.tally.ready)
  var stocked_units = 0, wanted_units = i128(0)
  for stock, edit parcel in batch.parcels {
    invariant wanted_units == total_wanted(@demands[..stock])
    invariant stocked_units == units_in(levels[..stock], @lengths)

    prove levels[..stock + 1][..stock] == levels[..stock]
    spec earlier = @demands[..stock]
    edit demand = @demands[stock]
    edit forecast = @forecasts[stock]
    forecast.observe(batch.period, parcel.tally, @plan.memory_periods)
    demand.forecast = forecast.blocks()
    demand.ready = parcel.tally.ready
    stocked_units += parcel.tally.ready * demand.footprint
    wanted_units += demand.wanted() * demand.footprint
    parcel.target = 0
    parcel.refill = 0
    prove @demands[..stock + 1] == earlier + [@demands[stock]]
  }

  prove batch.parcels.map(parcel => parcel.surplus)
    == (old batch.parcels).map(parcel => parcel.surplus)
  prove batch.surpluses() == (old batch).surpluses()
  @free_surpluses(batch)
  batch.lots.clear()
  proof total_of_none(batch.refills(), @lengths)
  prove if (old self).can_take_in(old batch) { @can_add_to(batch) }
  called_back_forecasts = @gaps.any(gap => gap.is_in_pieces)
  @gaps.clear()
  @shortages.clear()
  free_units = @heap.free_units
  room = free_units + stocked_units
  announced = @cues.advance(batch.period, @plan.lead_periods)
  @bookings.advance(batch.period, @plan.lead_periods)
  batch.handovers = @bookings.release_ended()
  prove every unit: Int { sent_copies(batch.handovers, @lengths, unit) == 0 }
  waiting = @bookings.to_try(batch.period)
  if announced.is_empty() and waiting.is_empty() and wanted_units <= room {
    prove @demands.map(demand => demand.footprint) == @lengths
    @fill_order.update(@demands)
    @refill_in_full(room, edit batch)
  } else {
    @divide_and_refill(room, announced, waiting, restock_period, edit batch)
  }

  spec advanced = @cues
  if not @gaps.is_empty()
      or not @dry_stocks.is_empty()
      or not have_minimums(@demands, batch.parcels) {
    @make_room(announced, free_units, called_back_forecasts, restock_period, edit batch.parcels)
  }

  prove every (id, _) in due {
    @cues.starts_afresh(old @cues, id) == @cues.starts_afresh(advanced, id)
  }

  prove @cues.before_fresh_start(old @cues, due) == @cues.before_fresh_start(advanced, due)
}

fn Helper.divide_and_refill(
  edit self,
  room: Size,
  announced: [(SceneId, Need)],
  waiting: [Size],
  restock_period: Int,
  edit batch: Batch,
) {
  proved require @is_blank(batch)
  claim identical(self, Helper {
    ..old self,
    heap: @heap,
    gaps: @gaps,
    cues: @cues,
    bookings: @bookings,
  })

  claim @heap.has_same_shape(old @heap) and batch.parcels.size == old batch.parcels.size
  claim if (old self).can_add_to(old batch) {
    @can_add_to(batch) and every unit: Int {
      @copies_with(batch.refills(), unit) + sent_copies(batch.handovers, @lengths, unit)
        == (old self).copies_with((old batch).refills(), unit)
          + sent_copies(old batch.handovers, @lengths, unit)
    }
  }

  claim if waiting.is_empty() { batch.handovers == old batch.handovers }
  claim @bookings.has_only_secured(batch.handovers, old @bookings, old batch.handovers)
  claim @cues.has_same_scenes(old @cues) and every id: SceneId {
    @cues.has_started_afresh(id) == (old @cues).has_started_afresh(id)
  }

  // Once an announced need has gone short, the heap isn't asked for a forecast block.
  claim before Helper.fill(_, next, _) {
    every Helper.fill(_, earlier, _) returned filled {
      not (next.reason is :forecast and earlier.reason is :announced(_) and filled < earlier.wanted)
    }
  }

  claim never uses SharedHeap.allocate except [Helper.fill, Helper.secure]

  // Either every need is met, or there's a gap and no stock is given a block for its forecast.
  claim if (old self).can_add_to(old batch) {
    every stock, parcel in batch.parcels {
      needed = needed_from(announced, stock)
      if @gaps.is_empty() {
        needed == 0 or parcel.lasting_level() >= @demands[stock].minimum + needed
      } else {
        parcel.refill == 0 or parcel.level() <= @demands[stock].minimum + needed
      }
    }
  }

  claim if (old self).can_add_to(old batch) and total_promised(@demands, announced) <= room {
    every stock, parcel in batch.parcels {
      promised = @demands[stock].minimum + needed_from(announced, stock)
      parcel.target >= promised and @has_reached(promised, stock, parcel)
    }
  }

  claim if (old self).can_add_to(old batch) {
    every gap in @gaps {
      gap.unplaced == 0 or any (scene, need) in announced {
        scene == gap.scene and @is_blocked(need, announced, batch.parcels)
      }
    }
  }

  Division { shares, spare } = budget.divide(room, @demands, announced)
  @refill(shares, restock_period, edit batch)
  spec refilled = @heap
  for_forecasts = @secure_bookings(waiting, spare, batch.parcels, edit batch.handovers)
  proof if refilled.is_valid() { gains_no_room(refilled, @heap) }
  @refill_forecasts(budget.share_forecasts(for_forecasts, @demands), edit batch)
}

fn have_minimums(demands: [Demand], parcels: [Parcel]) -> Bool {
  claim if result {
    parcels.size <= demands.size
      and every stock, parcel in parcels { parcel.lasting_level() >= demands[stock].minimum }
  }

  every stock, parcel in parcels { parcel.lasting_level() >= demands[stock].minimum }
}

// A stock whose minimum didn't fit still keeps the blocks that callers return to it.
fn keep_minimums(demands: [Demand], edit parcels: [Parcel]) {
  claim parcels.size <= demands.size and every stock, parcel in parcels {
    parcel == Parcel {
      ..(old parcels)[stock],
      target: max((old parcels)[stock].target, demands[stock].minimum),
    }
  }

  for stock, edit parcel in parcels { parcel.target = max(parcel.target, demands[stock].minimum) }
}

fn Helper.free_surpluses(edit self, batch: Batch) {
  spec is_sound = (old self).can_take_in(batch)
  spec sizes = batch.parcels.map(parcel => parcel.surplus)

  claim identical(self, Helper { ..old self, heap: @heap }) and @heap.has_same_shape(old @heap)
  claim if is_sound {
    @heap.free_units == old @heap.free_units + units_in(sizes, @lengths)
  }

  claim if is_sound {
    @heap.is_valid() and every unit: Int {
      @heap.copies(unit) == (old self).copies_with(batch.surpluses(), unit)
    }
  }

  var first = 0
  for stock, parcel in batch.parcels {
    invariant first == sizes[..stock].sum() and @heap.has_same_shape(old @heap)
    invariant if is_sound {
      @heap.free_units == old @heap.free_units + units_in(sizes[..stock], @lengths)
    }

    invariant if is_sound {
      @heap.is_valid() and every unit: Int {
        @heap.copies(unit) == (old self).copies_with(batch.surpluses()[..stock], unit)
      }
    }

    prove sizes[..stock + 1][..stock] == sizes[..stock]
    proof if is_sound { split_at(sizes, batch.slots, stock) }
    proof total_of_first(batch.surpluses(), @lengths, stock + 1)
    prove batch.surpluses()[..stock + 1][..stock] == batch.surpluses()[..stock]
    if parcel.surplus == 0 { continue }
    @heap.free(@demands[stock].footprint, batch.slots[first..first + parcel.surplus])
    first += parcel.surplus
  }
}

// What `refill_in_full` has to match. Only its claim uses this.
fn Helper.refill_with_no_scene(edit self, room: Size, edit batch: Batch) {
  proved require @is_blank(batch)

  // The restock period only matters to a scene.
  Division { shares, spare } = budget.divide(room, @demands, [])
  @refill(shares, 0, edit batch)
  @refill_forecasts(budget.share_forecasts(spare, @demands), edit batch)
}

// Most of the time no scene is due, no booking is to be tried and there's room for every forecast,
// so there's nothing to divide.
fn Helper.refill_in_full(edit self, room: Size, edit batch: Batch) {
  proved require @is_blank(batch)
    and total_wanted(@demands) <= room
    and is_fill_order(@fill_order.stocks, @demands)
  claim same as Helper.refill_with_no_scene
  claim identical(self, Helper { ..old self, heap: @heap })
  claim if (old self).can_add_to(old batch) {
    every stock, parcel in batch.parcels {
      parcel.target >= @demands[stock].minimum and @has_reached(parcel.target, stock, parcel)
    }
  }

  claim @has_only_refilled(batch, old self, old batch)

  spec has_division = budget.divide(room, @demands, []) returns _
  spec spare = if has_division { budget.divide(room, @demands, []).spare } else { 0 }
  spec divides = has_division and budget.share_forecasts(spare, @demands) returns _
  spec shares = if divides { budget.divide(room, @demands, []).shares } else { [] }
  spec forecasts = if divides { budget.share_forecasts(spare, @demands) } else { [] }
  spec count = @demands.size
  prove if divides {
    are_full_minimums(shares, @demands)
      and are_full_forecasts(forecasts, @demands, @fill_order.stocks)
  }

  for stock in 0..batch.parcels.size {
    invariant @has_only_refilled(batch, old self, old batch)
    invariant identical(self, Helper { ..old self, heap: @heap })
    invariant if (old self).can_add_to(old batch) {
      every each, parcel in batch.parcels { @has_reached(parcel.target, each, parcel) }
    }

    invariant if divides {
      identical(self, Helper.refill.given(old self, shares, 0, old batch).after(stock).self)
    }

    invariant if divides {
      identical(batch, Helper.refill.given(old self, shares, 0, old batch).after(stock).batch)
    }

    invariant if divides {
      not Helper.refill.given(old self, shares, 0, old batch).after(stock).is_saving_runs
        and Helper.refill.given(old self, shares, 0, old batch).after(stock).first_gap == 0
    }

    invariant every at, parcel in batch.parcels {
      parcel.target == if at < stock { @demands[at].minimum } else { 0 }
    }

    prove if divides {
      shares[stock].stock == stock and shares[stock].blocks == @demands[stock].minimum
    }

    prove if divides {
      Helper.refill.given(old self, shares, 0, old batch).reaches(stock + 1)
    }

    batch.parcels[stock].target = @demands[stock].minimum
    @top_up(stock, edit batch)
  }

  prove if divides {
    Helper.refill.given(old self, shares, 0, old batch).passes() == count
  }

  spec with_minimums = self
  spec batch_with_minimums = batch
  for at in 0..batch.parcels.size {
    invariant @has_only_refilled(batch, old self, old batch)
    invariant identical(self, Helper { ..old self, heap: @heap })
    invariant if (old self).can_add_to(old batch) {
      every each, parcel in batch.parcels { @has_reached(parcel.target, each, parcel) }
    }

    invariant if divides {
      identical(
        self,
        Helper.refill_forecasts.given(with_minimums, forecasts, batch_with_minimums).after(at).self,
      )
    }

    invariant if divides {
      identical(
        batch,
        Helper.refill_forecasts.given(with_minimums, forecasts, batch_with_minimums)
          .after(at).batch,
      )
    }

    invariant every later in at..count {
      batch.parcels[@fill_order.stocks[later]].target == @demands[@fill_order.stocks[later]].minimum
    }

    invariant every stock, parcel in batch.parcels { parcel.target >= @demands[stock].minimum }

    stock = @fill_order.stocks[at]
    prove if divides {
      share = forecasts[at]
      share.stock == stock
        and batch.parcels[stock].target + share.blocks == @demands[stock].wanted()
    }

    batch.parcels[stock].target = @demands[stock].wanted()
    @top_up(stock, edit batch)
  }

  prove if divides {
    Helper.refill_forecasts.given(with_minimums, forecasts, batch_with_minimums).passes() == count
  }
}

// Fills the shares of the minimums and the scenes, and lists the needs that are left short.
fn Helper.refill(edit self, shares: [Share], restock_period: Int, edit batch: Batch) {
  proved require are_ranked(shares) and @is_blank(batch)
  proved require every share in shares { share.reason is not :forecast }

  // A need that has gone short is on the list.
  claim every Helper.fill(_, earlier, _) returned filled {
    earlier.reason is not :announced(_) or filled >= earlier.wanted or not @gaps.is_empty()
  }

  claim @has_only_refilled(batch, old self, old batch)

  claim identical(self, Helper { ..old self, heap: @heap, gaps: @gaps })
  claim if (old self).can_add_to(old batch) {
    @has_only_gaps_of(shares)
      and @has_topped_up(batch.parcels)
      and every stock, parcel in batch.parcels { @has_filled(shares, stock, parcel) }
  }

  claim if are_in_full(shares) {
    every gap in @gaps { gap.unshared == 0 }
  }

  // The gaps from `first_gap` on are those of the scene whose turn it is.
  var first_gap = 0, done_waiting = Set<SceneId>(), is_saving_runs = false
  for done, share in shares {
    invariant if (old self).can_add_to(old batch) { @has_only_gaps_of(shares) }
    invariant if (old self).can_add_to(old batch) { @has_topped_up(batch.parcels) }
    invariant if (old self).can_add_to(old batch) {
      every stock, parcel in batch.parcels { @has_filled(shares[..done], stock, parcel) }
    }

    invariant @has_only_refilled(batch, old self, old batch)
    invariant if is_saving_runs {
      not @gaps.is_empty() and done > 0 and shares[done - 1].reason is not :minimum
    }

    invariant if not @gaps.is_empty() { done > 0 and shares[done - 1].reason is not :minimum }

    // So when every need fits in memory, no scene has to wait for another.
    invariant if are_in_full(shares) {
      not is_saving_runs and every gap in @gaps { gap.unshared == 0 }
    }

    proof add_share(shares, done)

    // While free runs are saved for an earlier scene, a later one just keeps what it has.
    blocks = if is_saving_runs {
      min(share.blocks, max(-batch.parcels[share.stock].lacking(), 0))
    } else {
      share.blocks
    }

    filled = @fill(Share { ..share, blocks }, edit batch)
    if share.reason is :announced(scene) and filled < share.wanted {
      @gaps.push(Gap {
        scene,
        stock: share.stock,
        unshared: share.wanted - blocks,
        unplaced: blocks - filled,
        is_in_pieces: @heap.free_units >= @demands[share.stock].footprint,
      })
    }

    prove if (old self).can_add_to(old batch) { @has_topped_up(batch.parcels) }
    prove if (old self).can_add_to(old batch) {
      every stock, parcel in batch.parcels { @has_filled(shares[..done + 1], stock, parcel) }
    }

    // A scene that's short gets what else it can before the next has its turn.
    if first_gap < @gaps.size and shares.get(done + 1)?.reason != share.reason {
      if first_gap == 0 {
        done_waiting = @cues.done_waiting(restock_period, @period + @plan.lead_periods)
      }

      if done_waiting.has(@gaps[first_gap].scene) { @stock_what_fits(first_gap, edit batch) }
      is_saving_runs = is_saving_runs or @could_narrow(@gaps[first_gap..])
      first_gap = @gaps.size
    }
  }
}

// While a scene is short, a stock gets no forecast blocks. It keeps those that it has, unless the
// scene lacks an unbroken run, and they may be what's in the way.
fn Helper.refill_forecasts(edit self, shares: [Share], edit batch: Batch) {
  claim identical(self, Helper { ..old self, heap: @heap })
  claim @has_only_refilled(batch, old self, old batch)
  claim if (old self).can_add_to(old batch) { @has_only_added(batch, old self, old batch) }
  claim if not @gaps.is_empty() {
    every stock, parcel in batch.parcels { parcel.refill == (old batch.parcels)[stock].refill }
  }

  if @gaps.any(gap => gap.is_in_pieces) { return }
  for share in shares {
    invariant @has_only_refilled(batch, old self, old batch)
    invariant if (old self).can_add_to(old batch) { @has_only_added(batch, old self, old batch) }

    if @gaps.is_empty() {
      _ = @fill(share, edit batch)
    } else {
      batch.parcels[share.stock].target += share.blocks
    }
  }
}

// Raises a stock's target by a share, and tops it up. Returns how much of the share the stock will
// then hold.
fn Helper.fill(edit self, share: Share, edit batch: Batch) -> Size {
  claim @has_only_refilled(batch, old self, old batch)

  batch.parcels[share.stock].target += share.blocks
  @top_up(share.stock, edit batch)
  (share.blocks - batch.parcels[share.stock].lacking()).clamp(0, share.blocks)
}

// Adds a lot with as many of the blocks that a stock lacks as the heap has.
inline fn Helper.top_up(edit self, stock: Int, edit batch: Batch) {
  claim @has_only_refilled(batch, old self, old batch)

  claim identical(self, Helper { ..old self, heap: @heap })
  claim 0 <= stock < batch.parcels.size
  claim every at, parcel in batch.parcels {
    parcel == Parcel {
      ..(old batch.parcels)[at],
      refill: if at == stock { parcel.refill } else { (old batch.parcels)[at].refill },
    }
  }

  // It gets no more than it lacks, and no less unless the heap has no room for another.
  claim (old batch.parcels)[stock].level()
    <= batch.parcels[stock].level()
    <= max((old batch.parcels)[stock].level(), batch.parcels[stock].target)
  claim if (old self).can_add_to(old batch) {
    (batch.parcels[stock].level() >= batch.parcels[stock].target
        or not @heap.has_room_for(@lengths[stock]))
      and (batch.parcels[stock].refill == (old batch.parcels)[stock].refill
        or (old @heap).has_room_for(@lengths[stock]))
      and every length: u32 {
        if @heap.has_room_for(length) { (old @heap).has_room_for(length) }
      }
  }

  edit parcel = batch.parcels[stock]
  lacking = parcel.lacking()
  if lacking <= 0 { return }

  // It may lack more blocks than the slots have room for, but the free units can't make that many.
  first = batch.lots.last()?.end else 0
  footprint = @demands[stock].footprint
  count = if first + lacking <= batch.slots.size {
    @heap.allocate(footprint, edit batch.slots[first..first + lacking])
  } else {
    most = min(lacking, @heap.free_units / footprint)
    @heap.allocate(footprint, edit batch.slots[first..first + most])
  }

  proof room_is_free(@heap, footprint)
  parcel.refill += count
  batch.lots.push(Lot { stock, end: first + count })
  proof if (old self).can_add_to(old batch) {
    gather_one_more(
      old batch.lots,
      Lot { stock, end: first + count },
      old batch.slots,
      batch.slots,
      batch.parcels.size,
    )
    total_with_blocks((old batch).refills(), @lengths, stock, batch.slots[first..first + count])
  }
}
