// One of the audio thread's private stocks: a stack of ready blocks, and a tally of its use.
import ./pages { resident_list }

// The fewest blocks that a request has left in a stock, and the first period in which it did.
pub data LowPoint { blocks: Size, period: Size }

pub data Tally {
  ready: Size = 0,
  in_use: Size = 0,
  // The most that have been in use since the last report to the helper.
  peak_in_use: Size = 0,
  refusals: Size = 0,
  // This is none until the first request.
  low_point: LowPoint? = none,
}

// There's a slot for every block that the heap could hold, so a returned block always has room.
pub type Stock { pub readonly block_size: u32, slots: List<u32>, pub readonly tally: Tally }
  where tally.ready <= slots.size

pub fn Stock.new(block_size: u32, capacity: Size) -> Stock {
  Stock { block_size, slots: resident_list(capacity, u32(0)), tally: Tally {} }
}

// The offsets of the ready blocks. The last is the next to be taken.
pub fn Stock.ready_blocks(self) -> [u32] { @slots[..@tally.ready] }

// Returns a block's offset, or counts a refusal.
pub fn Stock.take(edit self, period: Size) -> u32? {
  claim terminates
  claim (result is none) == (old @tally.ready == 0)
  claim @tally.refusals == old @tally.refusals + if result is none { 1 } else { 0 }
  claim @tally.in_use == old @tally.in_use + if result is none { 0 } else { 1 }
  claim if result is some(start) {
    (old self).ready_blocks() == @ready_blocks() + [start]
  } else {
    @tally.ready == 0
  }

  // The low point is the lower of the old one and what this request left.
  claim @tally.low_point
    == if old @tally.low_point is some(low) and low.blocks <= @tally.ready {
      some(low)
    } else {
      some(LowPoint { blocks: @tally.ready, period })
    }

  if @tally.ready == 0 {
    @tally.refusals += 1
    @tally.note_level(period)
    return none
  }

  @tally.ready -= 1
  @tally.in_use += 1
  @tally.peak_in_use = max(@tally.peak_in_use, @tally.in_use)
  @tally.note_level(period)
  @slots[@tally.ready]
}

fn Tally.note_level(edit self, period: Size) {
  if @low_point is some(low) and low.blocks <= @ready { return }
  @low_point = LowPoint { blocks: @ready, period }
}

// The block goes on top, so it's used again while it's still in the cache.
pub fn Stock.give_back(edit self, start: u32) {
  claim terminates
  claim @ready_blocks() == (old self).ready_blocks() + [start]
  claim @tally == Tally { ..old @tally, ready: old @tally.ready + 1, in_use: old @tally.in_use - 1 }

  @slots[@tally.ready] = start
  @tally.ready += 1
  @tally.in_use -= 1
}

pub fn Stock.refill(edit self, starts: [u32]) {
  claim @ready_blocks() == (old self).ready_blocks() + starts
  claim @tally == Tally { ..old @tally, ready: old @tally.ready + starts.size }

  @slots[@tally.ready..@tally.ready + starts.size].copy_from(starts)
  @tally.ready += starts.size
}

// Moves the blocks that are over the target to the start of `surplus`, and returns their number.
pub fn Stock.trim(edit self, target: Size, edit surplus: [u32]) -> Size {
  claim (old self).ready_blocks() == @ready_blocks() + surplus[..result]
  claim @tally == Tally { ..old @tally, ready: min(old @tally.ready, target) }

  if @tally.ready <= target { return 0 }
  count = @tally.ready - target
  surplus[..count].copy_from(@slots[target..@tally.ready])
  @tally.ready = target
  count
}

// Returns the tally for a report to the helper, and starts to measure the next peak.
pub fn Stock.report_tally(edit self) -> Tally {
  tally = @tally
  @tally.peak_in_use = @tally.in_use
  tally
}
