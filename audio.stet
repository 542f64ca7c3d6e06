// The audio thread's end of the allocator. It owns the blocks' contents and the stocks, so nothing
// that it does within a period involves another thread.
import tasks
import ./src/batch {
  Batch, are_in_order, end_of, gather, gather_one_more, split_by, split_one_more,
}
import ./src/blocks { add_up, total_of_appended }
import ./bookings { Booking }
import ./src/holding { Holding, hand_over }
import ./report { Report, StockReport }
import ./reserves { Exchange, trade }
import ./plan { Plan }
import ./src/pages { resident_list }
import ./src/stock { Stock, Tally, ready_in }

// The right to a run of items. It can't be copied or dropped, so a program that returns a block
// twice, uses one that it has returned or loses one doesn't compile.
pub unique type Block {
  owner: tasks.Notify,
  pub readonly stock: Int,
  // This is in the heap's units.
  internal readonly start: u32,
  pub readonly size: u32,
} must finish

pub unique type Audio<T: Plain> {
  // Blocks carry this, so that one from another allocator can't get into a stock.
  id: tasks.Notify,
  internal readonly memory: List<T>,
  internal readonly unit_size: u32,
  internal readonly stocks: List<Stock>,
  names: List<Text>,
  // There's one for each booking number.
  internal readonly holdings: List<Holding>,
  // This is none while the helper has the batch.
  internal readonly batch: Batch? = none,
  // The number of the current period, or between periods, of the next. The first is 0.
  pub readonly period: Size = 0,
  // The number of periods that began before the helper had answered.
  pub readonly late_periods: Size = 0,
}
  claim @unit_size > 0
  claim every method except [items] { @stocks.size == old @stocks.size }
  // The allocator never writes to the samples itself.
  claim every method except [items, edit_two] { identical(@memory, old @memory) }
  // Within a period, only a request on behalf of a booking touches the booked blocks.
  claim every method except [take_for, begin_period, end_period, collect, items] {
    identical(@holdings, old @holdings)
  }
  // Only a request changes what's reported of the requests. So a low point keeps the number of the
  // period in which it happened, whenever the stock is settled.
  claim every method except [take, take_for, give_back, items] {
    every stock in 0..@stocks.size { @tally(stock).has_same_requests((old self).tally(stock)) }
  }

internal spec fn Audio.ready_blocks(self, stock: Int) -> [u32] {
  require 0 <= stock < @stocks.size

  @stocks[stock].ready_blocks()
}

// The blocks that a booking has yet to take from a stock.
internal spec fn Audio.booked_blocks(self, booking: Booking, stock: Int) -> [u32] {
  if @holdings.get(booking.number) is some(holding) {
    holding.blocks_for(booking.scene, stock)
  } else {
    []
  }
}

// Each stock's ready blocks.
internal spec fn Audio.stocked(self) -> [[u32]] { ready_in(@stocks) }

internal fn Audio.tally(self, stock: Int) -> Tally {
  require 0 <= stock < @stocks.size
  claim never panics

  @stocks[stock].tally(@period)
}

// The samples, the batch, the period and every other stock are as they were.
spec fn Audio.differs_only_in_stock(self, before: Audio<T>, stock: Int) -> Bool {
  0 <= stock < before.stocks.size == @stocks.size
    and @stocks[stock].block_size == before.stocks[stock].block_size
    and identical(self, Audio {
      ..before,
      stocks: before.stocks.with_item_at(stock, @stocks[stock]),
    })
}

spec fn Audio.keeps_peaks(self, before: Audio<T>) -> Bool {
  @stocks.size == before.stocks.size and every stock in 0..@stocks.size {
    @tally(stock).peak_in_use == before.tally(stock).peak_in_use
  }
}

// Takes its first blocks from the batch, and leaves that ready to go to the helper.
internal fn Audio.new(id: tasks.Notify, plan: Plan, blank: T, edit batch: Batch) -> Audio<T> {
  proved require not plan.stocks.is_empty()
  claim result.unit_size == plan.unit_size() and result.memory.size == plan.heap_size
  claim every stock in 0..result.stocks.size { result.tally(stock).has_same_requests(Tally {}) }
  claim result.holdings.size == plan.max_bookings
    and every holding in result.holdings { holding.blocks.is_empty() }
  claim every stock in result.stocks { stock.booked == 0 }
  claim result.batch is none and result.stocks.size == plan.stocks.size
  claim every at, stock in result.stocks { stock.block_size == plan.stocks[at].block_size }
  claim if old batch.parcels.size == plan.stocks.size {
    batch.is_packed(plan.stocks.size) and every at, starts in result.stocked() {
      starts + batch.surpluses()[at] == (old batch).refills()[at]
    }
  }

  var stocks = List.filled_by(plan.stocks.size, stock => {
    Stock.new(plan.stocks[stock].block_size, plan.capacity(stock))
  })

  unpack(batch, edit stocks)
  pack(edit batch, edit stocks)
  names = plan.stocks.map(stock => stock.name)
  memory = resident_list(plan.heap_size, blank)
  holdings = List.filled_by(plan.max_bookings, _ => Holding {})
  Audio { id, memory, unit_size: plan.unit_size(), stocks, names, holdings }
}

// Call this before a period. It collects the helper's refills and booked blocks, if they've
// arrived.
pub fn Audio.begin_period(edit self, exchange: port Exchange<T>) {
  // It looks for the batch once, and doesn't wait for a late helper.
  claim trade.calls.size <= 1
  claim @period == old @period
  claim @late_periods == old @late_periods + if @batch is none { 1 } else { 0 }
  claim @keeps_peaks(old self)

  @collect(exchange)
  if @batch is none { @late_periods += 1 }
}

// Call this after a period. It sends the helper each stock's surplus and tally. If the helper is
// still busy with the last batch, they go with the next.
pub fn Audio.end_period(edit self, exchange: port Exchange<T>) {
  claim trade.calls.size <= 2
  claim @period == old @period + 1 and @late_periods == old @late_periods

  // The helper is told the new period, and each stock's requests and peak as they were.
  claim before trade(_, _, side, held) {
    if side is :helper {
      held is some(batch)
        and batch.period == old @period + 1
        and batch.late_periods == old @late_periods
        and every stock, parcel in batch.parcels {
          stock < old @stocks.size
            and parcel.tally == Tally {
              ..(old self).tally(stock),
              ready: parcel.tally.ready,
              booked: parcel.tally.booked,
            }
        }
    }
  }

  // A peak is kept until it has been sent.
  claim @keeps_peaks(old self) or trade(side: :helper) called

  @settle()
  @period += 1
  @collect(exchange)
  edit batch = @batch else return
  batch.period = @period
  batch.late_periods = @late_periods
  pack(edit batch, edit @stocks)
  trade(exchange, @id, :helper, edit @batch)
}

fn Audio.collect(edit self, exchange: port Exchange<T>) {
  if @batch is not none { return }
  trade(exchange, @id, :audio, edit @batch)
  if @batch is none { return }
  @settle()
  if edit @batch is some(batch) {
    unpack(batch, edit @stocks)
    hand_over(edit batch.handovers, edit @holdings, edit @stocks)
  }
}

fn Audio.settle(edit self) {
  claim identical(self, Audio { ..old self, stocks: @stocks })
  claim @stocked() == (old self).stocked()
  claim every at, stock in @stocks {
    stock.is_settled() and every later: Size { stock.tally(later) == (old self).tally(at) }
  }

  for edit stock in @stocks { stock.settle(@period) }
}

fn unpack(batch: Batch, edit stocks: [Stock]) {
  claim never allocates
  claim never frees
  claim every at, stock in stocks {
    stock.is_settled() == (old stocks)[at].is_settled() and every period: Size {
      stock.tally(period) == Tally { ..(old stocks)[at].tally(period), ready: stock.ready }
    }
  }

  // Each stock gains just its own refill.
  claim if batch.parcels.size == stocks.size {
    every at, stock in stocks {
      stock.ready_blocks() == (old stocks)[at].ready_blocks() + batch.refills()[at]
    }
  }

  claim every at, stock in stocks { stock.block_size == (old stocks)[at].block_size }
  claim if batch.parcels.size == stocks.size {
    add_up(ready_in(old stocks), batch.refills(), ready_in(stocks))
  } by {
    total_of_appended(ready_in(old stocks), batch.refills(), ready_in(stocks))
  }

  var first = 0
  for done, lot in batch.lots {
    invariant first == end_of(batch.lots[..done]) and are_in_order(batch.lots[..done])

    // Each stock has gained its own part of the lots so far.
    invariant every at, stock in stocks {
      stock.ready_blocks()
        == (old stocks)[at].ready_blocks()
          + gather(batch.lots[..done], batch.slots, stocks.size)[at]
    }

    stocks[lot.stock].refill(batch.slots[first..lot.end])
    proof gather_one_more(batch.lots[..done], lot, batch.slots, batch.slots, stocks.size)
    first = lot.end
  }
}

fn pack(edit batch: Batch, edit stocks: [Stock]) {
  claim never allocates
  claim never frees
  claim batch.is_packed(old batch.parcels.size) and batch.parcels.size <= stocks.size
  claim every at, parcel in batch.parcels {
    every period: Size {
      parcel.tally == Tally { ..(old stocks)[at].tally(period), ready: stocks[at].ready }
        and stocks[at].tally(period) == Tally { ..parcel.tally, peak_in_use: parcel.tally.in_use }
    }
  }

  claim every at in batch.parcels.size..stocks.size { identical(stocks[at], (old stocks)[at]) }

  // Each stock loses just what the batch now has for it, and keeps as much of its target as it had.
  claim every at in 0..batch.parcels.size {
    (old stocks)[at].ready_blocks() == stocks[at].ready_blocks() + batch.surpluses()[at]
      and stocks[at].ready == min((old stocks)[at].ready, (old batch.parcels)[at].target)
  }

  claim every at, stock in stocks { stock.block_size == (old stocks)[at].block_size }
  claim batch.period == old batch.period and batch.late_periods == old batch.late_periods
  claim add_up(ready_in(stocks), batch.surpluses(), ready_in(old stocks)) by {
    total_of_appended(ready_in(stocks), batch.surpluses(), ready_in(old stocks))
  }

  var first = 0
  spec var sizes = List<Size>()
  for stock, edit parcel in batch.parcels {
    invariant sizes.size == stock and first == sizes.sum() and 0 <= first <= batch.slots.size
    invariant every at in 0..stock {
      sizes[at] == batch.parcels[at].surplus
        and (old stocks)[at].ready_blocks()
          == stocks[at].ready_blocks() + split_by(sizes, batch.slots)[at]
    }

    spec before = batch.slots
    parcel.surplus = stocks[stock].trim(parcel.target, edit batch.slots[first..])
    proof split_one_more(sizes, parcel.surplus, before, batch.slots)
    spec sizes = sizes + [parcel.surplus]
    first += parcel.surplus
    parcel.tally = stocks[stock].report_tally()
  }

  prove sizes == batch.parcels.map(parcel => parcel.surplus)
}

// An exact report, for when the sound has stopped. It allocates, so until then ask the helper.
pub fn Audio.report(self) -> Report uses nothing {
  claim result.periods == @period and result.late_periods == @late_periods
  claim result.stocks.size == @stocks.size
  claim every stock, line in result.stocks { line.shows(@tally(stock)) }

  stocks = List.filled_by(@stocks.size, stock => { StockReport.of(@names[stock], @tally(stock)) })

  Report { periods: @period, late_periods: @late_periods, stocks }
}

// The number of blocks that can be taken from a stock right now.
pub fn Audio.ready(self, stock: Int) -> Size uses nothing {
  require 0 <= stock < @stocks.size

  @stocks[stock].ready
}

// The number of requests that a stock has refused since the start.
pub fn Audio.refusals(self, stock: Int) -> Size uses nothing {
  require 0 <= stock < @stocks.size

  @stocks[stock].refusals
}

// Takes a block from a stock. If that's empty, it counts a refusal and returns none. The block
// holds whatever was last written there.
pub fn Audio.take(edit self, stock: Int) -> Block? uses nothing {
  require 0 <= stock < @stocks.size
  claim never allocates
  claim never frees
  claim terminates
  claim (result is none) == ((old self).ready(stock) == 0)
  claim @refusals(stock) == (old self).refusals(stock) + if result is none { 1 } else { 0 }
  claim @tally(stock).follows_request((old self).tally(stock), @period)

  // The block is the one that was on top of this stock, and nothing else moves.
  claim if result is some(block) {
    (old self).ready_blocks(stock) == @ready_blocks(stock) + [block.start]
      and block.owner == @id
      and block.stock == stock
      and block.size == @stocks[stock].block_size
  }

  claim @differs_only_in_stock(old self, stock)

  start = try @stocks[stock].take()
  Block { owner: @id, stock, start, size: @stocks[stock].block_size }
}

// Takes one of a booking's blocks from a stock. If it has none there, this is an ordinary request.
pub fn Audio.take_for(edit self, booking: Booking, stock: Int) -> Block? uses nothing {
  require booking.owner == @id, 0 <= stock < @stocks.size
  claim never allocates
  claim never frees
  claim terminates

  spec booked = (old self).booked_blocks(booking, stock)
  claim (result is none) == (booked.is_empty() and (old self).ready(stock) == 0)
  claim if result is some(block) {
    block.owner == @id and block.stock == stock and block.size == @stocks[stock].block_size
  }

  // It gets the booking's last block if there is one, and otherwise just what `take` would.
  claim if booked.is_empty() {
    @tally(stock).follows_request((old self).tally(stock), @period)
      and identical(@holdings, old @holdings)
      and (old self).ready_blocks(stock)
        == @ready_blocks(stock) + if result is some(block) { [block.start] } else { [] }
  } else {
    @tally(stock).follows_booked_request((old self).tally(stock))
      and @ready_blocks(stock) == (old self).ready_blocks(stock)
      and result is some(block)
      and @holdings[booking.number].has_lost((old @holdings)[booking.number], stock, block.start)
  }

  // No other booking or stock is touched.
  claim identical(self, Audio {
    ..old self,
    stocks: (old @stocks).with_item_at(stock, @stocks[stock]),
    holdings: (old @holdings).with_item_at(booking.number, @holdings[booking.number]),
  })

  start = @holdings[booking.number].take(booking.scene, stock) else return @take(stock)
  @stocks[stock].take_booked()
  Block { owner: @id, stock, start, size: @stocks[stock].block_size }
}

// Puts a block back in its stock, where it can be taken again at once.
pub fn Audio.give_back(edit self, take block: Block) uses nothing {
  require block.owner == @id
  claim never allocates
  claim never frees
  claim terminates
  claim @ready(old block.stock) == (old self).ready(old block.stock) + 1

  // This very block goes on top of its stock, and nothing else moves.
  claim @ready_blocks(block.stock) == (old self).ready_blocks(block.stock) + [block.start]
  claim @differs_only_in_stock(old self, block.stock)
  spec before = (old self).tally(old block.stock)
  claim @tally(block.stock)
    == Tally { ..before, ready: before.ready + 1, in_use: before.in_use - 1 }

  Block { stock, start, .. } = take block
  @stocks[stock].give_back(start)
}

// A block's contents, to read or to change in place.
pub fn Audio.items(self, block: Block) -> edit [T] uses nothing {
  require block.owner == @id

  start = @offset(block)
  @memory[start..start + block.size]
}

fn Audio.offset(self, block: Block) -> Int { block.start * @unit_size }

internal spec fn Audio.has_sample(self, block: Block, at: Int) -> Bool {
  0 <= at - block.start * @unit_size < block.size
}

// Lends the contents of two different blocks at once, as for mixing one into the other.
pub fn Audio.edit_two<T: Plain, R: Owned, E>(
  edit self,
  a: Block,
  b: Block,
  work: fn(edit [T], edit [T]) -> R fails E,
) -> R fails E uses nothing {
  require a.owner == @id, b.owner == @id, a.start != b.start

  a_start = @offset(a)
  b_start = @offset(b)
  if a_start < b_start {
    work(edit @memory[..b_start][a_start..a_start + a.size], edit @memory[b_start..][..b.size])
  } else {
    work(edit @memory[a_start..][..a.size], edit @memory[..a_start][b_start..b_start + b.size])
  }
}
