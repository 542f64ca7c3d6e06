// Remembers the largest of a stock's recent bursts.
//
// A burst is how far the stock would have had to fall, between two reports, to serve every request.
// It's measured between reports and not per period, so a slow helper makes up for itself with
// larger stocks.
import ./stock { Tally }

type Burst { period: Size, blocks: Size }

// The list may always hold this many bursts before it's pruned.
const least_prune_size = 64

pub type Forecast {
  // The oldest is first. Some may be too old to count, until the next pruning.
  bursts: List<Burst> = [],
  prune_size: Size = least_prune_size,
  // The largest that counts, and of equals the newest.
  largest: Burst = Burst { period: 0, blocks: 0 },
  pub readonly last_tally: Tally = Tally {},
  headroom: u32,
  capacity: Size,
  // Any larger burst would have a forecast that's over the capacity.
  burst_limit: Size,
}

// `capacity` is the most blocks that the stock could ever hold.
pub fn Forecast.new(headroom: u32, capacity: Size) -> Forecast {
  Forecast { headroom, capacity, burst_limit: capacity / headroom }
}

// Takes in the tally that was sent before `period`, and forgets the bursts that were reported
// `memory` or more periods before that.
pub fn Forecast.observe(edit self, period: Size, tally: Tally, memory: Size) {
  claim @last_tally == tally

  blocks = burst_between(@last_tally, tally)
  @last_tally = tally

  @bursts.push(Burst { period, blocks })
  if blocks >= @largest.blocks { @largest = Burst { period, blocks } }
  if period - @largest.period >= memory or @bursts.size > @prune_size { @prune(period, memory) }
}

fn burst_between(last: Tally, next: Tally) -> Int {
  booked = next.booked_taken - last.booked_taken
  next.peak_in_use - last.in_use - booked + next.refusals - last.refusals
}

pub proof fn booked_blocks_add_nothing_to_a_burst(last: Tally, before: Tally, after: Tally) {
  require after.follows_booked_request(before)
  claim burst_between(last, after) == burst_between(last, before)
}

// Keeps just the recent bursts that are larger than all later ones, since no other can be the
// answer again. Doing that for many at once saves an unpredictable branch for each.
fn Forecast.prune(edit self, period: Size, memory: Size) {
  var first_kept = @bursts.size, largest = Burst { period, blocks: 0 }
  for at in reverse 0..@bursts.size {
    burst = @bursts[at]
    if burst.blocks <= largest.blocks { continue }
    if period - burst.period >= memory { break }
    largest = burst
    first_kept -= 1
    @bursts[first_kept] = burst
  }

  @bursts.remove_range(0, first_kept)
  @largest = largest
  @prune_size = 2 * @bursts.size + least_prune_size
}

pub fn Forecast.largest_burst(self) -> Size { @largest.blocks }

// The blocks that the stock should hold. Refusals have no limit, so a burst can be more than the
// heap could ever supply.
pub fn Forecast.blocks(self) -> Size {
  burst = @largest_burst()
  if burst > @burst_limit { @capacity } else { burst * @headroom }
}
