// One of the audio thread's private stocks: a stack of ready blocks, and a tally of its use.
//
// A request only notes how low the stack has been. The low point and the peak follow from that, and
// are worked out when the stock is settled, between periods.
import ./pages { resident_list }

// The fewest blocks that a request has left in a stock, and the first period in which it did.
pub data LowPoint { blocks: Size, period: Size }

pub data Tally {
  ready: Size = 0,
  in_use: Size = 0,
  // The most that have been in use since the last report to the helper. Booked blocks that have
  // been taken since then count as in use all along, so that they can be left out of the burst
  // exactly.
  peak_in_use: Size = 0,
  refusals: Size = 0,
  // This is none until the first request.
  low_point: LowPoint? = none,
  // The blocks that bookings have yet to take, and those that they've taken since the start.
  booked: Size = 0,
  booked_taken: Size = 0,
}

// Whether this is the tally that one request leaves, if it's made in `period`.
pub spec fn Tally.follows_request(self, before: Tally, period: Size) -> Bool {
  served = min(before.ready, 1)
  @ready == before.ready - served
    and @in_use == before.in_use + served
    and @refusals == before.refusals + 1 - served
    and @peak_in_use == max(before.peak_in_use, @in_use)
    and @booked == before.booked
    and @booked_taken == before.booked_taken
    and @low_point
      == if before.low_point is some(low) and low.blocks <= @ready {
        some(low)
      } else {
        some(LowPoint { blocks: @ready, period })
      }
}

// Whether this is the tally that taking one booked block leaves.
pub spec fn Tally.follows_booked_request(self, before: Tally) -> Bool {
  @booked == before.booked - 1
    and @booked_taken == before.booked_taken + 1
    and @in_use == before.in_use + 1
    and @peak_in_use == before.peak_in_use + 1
    and @ready == before.ready
    and @refusals == before.refusals
    and @low_point == before.low_point
}

// Whether two tallies tell the same story of the requests so far. Refills and trims don't change
// that.
pub spec fn Tally.has_same_requests(self, other: Tally) -> Bool {
  @in_use == other.in_use
    and @refusals == other.refusals
    and @low_point == other.low_point
    and @booked_taken == other.booked_taken
}

// No request can leave this many blocks.
const no_request: Size = Size.largest()

// There's a slot for every block that the heap could hold, so a returned block always has room.
pub type Stock {
  pub readonly block_size: u32,
  slots: List<u32>,
  pub readonly ready: Size = 0,
  // The blocks that are ready or in use.
  owned: Size = 0,
  // The fewest blocks that a request has left since the stock was settled.
  lowest: Size = no_request,
  pub readonly refusals: Size = 0,
  // The booked blocks themselves are kept with their bookings.
  pub readonly booked: Size = 0,
  booked_taken: Size = 0,
  // These are as of when it was settled.
  peak_in_use: Size = 0,
  low_point: LowPoint? = none,
} where ready <= owned <= slots.size
  // The peak covers the blocks that are in use now.
  claim max(@peak_in_use, @owned - @lowest) >= @owned - @ready
  claim every method { @block_size == old @block_size }

pub fn Stock.new(block_size: u32, capacity: Size) -> Stock {
  claim result.block_size == block_size and result.is_settled()
  claim every period: Size { result.tally(period) == Tally {} }

  Stock { block_size, slots: resident_list(capacity, u32(0)) }
}

// The first units of the ready blocks. The last is the next to be taken.
pub fn Stock.ready_blocks(self) -> [u32] { @slots[..@ready] }

pub spec fn ready_in(stocks: [Stock]) -> [[u32]] { stocks.map(stock => stock.ready_blocks()) }

// The tally so far, where `period` is that of any requests since the stock was settled.
pub fn Stock.tally(self, period: Size) -> Tally {
  is_lower = @lowest < (@low_point?.blocks else no_request)
  Tally {
    ..@settled_tally(),
    peak_in_use: max(@peak_in_use, @owned - @lowest),
    low_point: if is_lower { some(LowPoint { blocks: @lowest, period }) } else { @low_point },
  }
}

// The tally, with the peak and the low point as they were when the stock was settled.
fn Stock.settled_tally(self) -> Tally {
  Tally {
    ready: @ready,
    in_use: @owned - @ready,
    peak_in_use: @peak_in_use,
    refusals: @refusals,
    low_point: @low_point,
    booked: @booked,
    booked_taken: @booked_taken,
  }
}

// Returns a block's first unit, or counts a refusal.
pub fn Stock.take(edit self) -> u32? {
  claim terminates
  claim (result is none) == (old @ready == 0)
  claim @refusals == old @refusals + if result is none { 1 } else { 0 }
  claim @owned == old @owned
  claim if result is some(start) {
    (old self).ready_blocks() == @ready_blocks() + [start]
  } else {
    @ready == 0
  }

  claim every period: Size {
    @tally(period).follows_request((old self).tally(period), period)
  }

  if @ready > 0 {
    @ready -= 1
    @lowest = min(@lowest, @ready)
    return @slots[@ready]
  }

  @refusals += 1
  @lowest = 0
  none
}

// Counts a booked block that has been handed out. It's the stock's own from now on.
pub fn Stock.take_booked(edit self) {
  require @booked > 0
  claim terminates
  claim @ready_blocks() == (old self).ready_blocks()
  claim every period: Size {
    @tally(period).follows_booked_request((old self).tally(period))
  }

  @booked -= 1
  @booked_taken += 1
  @peak_in_use += 1
  @owned += 1
}

// The block goes on top, so it's used again while it's still in the cache.
pub fn Stock.give_back(edit self, start: u32) {
  require @ready < @owned
  claim terminates
  claim @ready_blocks() == (old self).ready_blocks() + [start]
  claim every period: Size {
    before = (old self).tally(period)
    @tally(period) == Tally { ..before, ready: before.ready + 1, in_use: before.in_use - 1 }
  }

  @slots[@ready] = start
  @ready += 1
}

// Fixes the tally of the requests so far, which were made in `period`. That has to be done before
// the period changes, and before any blocks come or go.
pub fn Stock.settle(edit self, period: Size) {
  claim @is_settled() and @ready_blocks() == (old self).ready_blocks()
  claim every later: Size { @tally(later) == (old self).tally(period) }

  @peak_in_use = max(@peak_in_use, @owned - @lowest)
  if @lowest < (@low_point?.blocks else no_request) {
    @low_point = LowPoint { blocks: @lowest, period }
  }

  @lowest = no_request
}

pub fn Stock.is_settled(self) -> Bool { @lowest == no_request }

pub fn Stock.refill(edit self, starts: [u32]) {
  require @is_settled()
  claim @ready_blocks() == (old self).ready_blocks() + starts
  claim every period: Size {
    @tally(period) == Tally { ..(old self).tally(period), ready: old @ready + starts.size }
  }

  @owned += starts.size
  @slots[@ready..@ready + starts.size].copy_from(starts)
  @ready += starts.size
}

// Counts blocks that have been set aside for a booking.
pub fn Stock.book(edit self, count: Size) { @booked += count }

// Makes booked blocks ordinary ready ones.
pub fn Stock.release(edit self, starts: [u32]) {
  require @is_settled(), starts.size <= @booked

  @booked -= starts.size
  @refill(starts)
}

// Moves the blocks that are over the target to the start of `surplus`, and returns their number.
pub fn Stock.trim(edit self, target: Size, edit surplus: [u32]) -> Size {
  require @is_settled()
  claim (old self).ready_blocks() == @ready_blocks() + surplus[..result]
  claim every period: Size {
    @tally(period) == Tally { ..(old self).tally(period), ready: min(old @ready, target) }
  }

  if @ready <= target { return 0 }
  count = @ready - target
  surplus[..count].copy_from(@slots[target..@ready])
  @ready = target
  @owned -= count
  count
}

// Returns the tally for a report to the helper, and starts to measure the next peak.
pub fn Stock.report_tally(edit self) -> Tally {
  require @is_settled()
  claim @is_settled() and @ready_blocks() == (old self).ready_blocks()
  claim every period: Size { result == (old self).tally(period) }
  claim every period: Size {
    @tally(period) == Tally { ..result, peak_in_use: result.in_use }
  }

  // `tally` would give the same, but working out the peak again would slow every swap.
  peak_in_use = replace(edit @peak_in_use, @owned - @ready)
  Tally { ..@settled_tally(), peak_in_use }
}
