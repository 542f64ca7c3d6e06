// Remembers the largest of a stock's recent bursts.
//
// A burst is how far the stock would have had to fall, between two reports, to serve every request.
// It's measured between reports and not per period, so a slow helper makes up for itself with
// larger stocks.
import ./stock { Tally }

type Burst { period: Size, blocks: Size }

// Each burst here is smaller than those before it, since an older one that's no larger can never be
// the answer again.
pub type Forecast {
  bursts: Deque<Burst> = Deque(),
  pub readonly last_tally: Tally = Tally {},
  headroom: u32,
  capacity: Size,
  // Any larger burst would have a forecast that's over the capacity.
  burst_limit: Size,
}

// `capacity` is the most blocks that the stock could ever hold.
pub fn Forecast.new(headroom: u32, capacity: Size) -> Forecast {
  Forecast { headroom, capacity, burst_limit: capacity / headroom }
}

// Takes in the tally that was sent before `period`, and forgets the bursts that were reported
// `memory` or more periods before that.
pub fn Forecast.observe(edit self, period: Size, tally: Tally, memory: Size) {
  blocks = tally.peak_in_use - @last_tally.in_use + tally.refusals - @last_tally.refusals
  @last_tally = tally

  while @bursts.last() is some(burst) and burst.blocks <= blocks { @bursts.pop_back() }
  @bursts.push_back(Burst { period, blocks })
  while @bursts.first() is some(burst) and period - burst.period >= memory { @bursts.pop_front() }
}

pub fn Forecast.largest_burst(self) -> Size { @bursts.first()?.blocks else 0 }

// The blocks that the stock should hold. Refusals have no limit, so a burst can be more than the
// heap could ever supply.
pub fn Forecast.blocks(self) -> Size {
  burst = @largest_burst()
  if burst > @burst_limit { @capacity } else { burst * @headroom }
}
