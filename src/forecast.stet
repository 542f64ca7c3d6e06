// Remembers the largest of a stock's recent bursts.
//
// A burst is how far the stock would have had to fall, between two reports, to serve every request.
// It's measured between reports and not per period, so a slow helper makes up for itself with
// larger stocks.
import ./stock { Tally }

type Burst { period: Size, blocks: Size }

// Each burst here is smaller than those before it, since an older one that's no larger can never be
// the answer again.
pub type Forecast { bursts: Deque<Burst> = Deque(), pub readonly last_tally: Tally = Tally {} }

pub fn Forecast.new() -> Forecast { Forecast {} }

// Takes in the tally that was sent before `period`, and forgets the bursts that were reported
// `memory` or more periods before that.
pub fn Forecast.observe(edit self, period: Size, tally: Tally, memory: Size) {
  blocks = tally.peak_in_use - @last_tally.in_use + tally.refusals - @last_tally.refusals
  @last_tally = tally

  while @bursts.last() is some(burst) and burst.blocks <= blocks { @bursts.pop_back() }
  @bursts.push_back(Burst { period, blocks })
  while @bursts.first() is some(burst) and period - burst.period >= memory { @bursts.pop_front() }
}

pub fn Forecast.largest_burst(self) -> Size { @bursts.first()?.blocks else 0 }
