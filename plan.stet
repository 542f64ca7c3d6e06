// What a program says up front about its heap and its stocks. Sizes count items, such as samples.

pub type PositiveSize = u32 where it > 0

pub data StockPlan {
  name: Text,
  block_size: PositiveSize,
  // The stock starts with this many blocks, and is refilled to it before anything else is served.
  minimum: Size,
}

pub data Plan {
  heap_size: u32,
  // A stock's number is its position here.
  stocks: List<StockPlan>,
  // Blocks start at multiples of this, so each one's size is rounded up to it in the heap.
  alignment: PositiveSize = 16,
  // How many periods a burst counts as recent for.
  memory_periods: Size = 200,
  // A stock's forecast is this many times its largest recent burst. With 2, a stock that has just
  // had such a burst can take another before its refill arrives.
  headroom: PositiveSize = 2,
  // How many periods ahead of a scene its needs are stocked. When memory is tight, it takes the
  // helper several swaps to call blocks back from other stocks.
  lead_periods: Size = 8,
  // How many bookings there can be that have yet to end. The audio thread has room for them all
  // from the start.
  max_bookings: Size = 256,
}

pub type PlanError = no_stocks | block_too_large(Text) | minimums_too_large

PlanError is Shown {
  fn text(self) -> Text {
    match self {
      :no_stocks => "the plan has no stocks"
      :block_too_large(name) => "an aligned block of {name} is larger than heap_size"
      :minimums_too_large => "the stocks' minimums, once aligned, come to more than heap_size"
    }
  }
}

// The items that one of a stock's blocks takes up in the heap.
internal fn Plan.footprint(self, stock: Int) -> Int {
  require 0 <= stock < @stocks.size
  claim result % @alignment == 0 and 0 <= result - @stocks[stock].block_size < @alignment

  Int(@stocks[stock].block_size).round_up(@alignment)
}

// The heap is measured in units, of the most items that divide every footprint. That takes the
// fewest records.
internal fn Plan.unit_size(self) -> u32 {
  proved require not @stocks.is_empty()
  claim result > 0 and result % @alignment == 0
  claim every stock in 0..@stocks.size { @footprint(stock) % result == 0 }

  var size = 0
  for stock in 0..@stocks.size {
    invariant size >= 0 and (size > 0) == (stock > 0) and size % @alignment == 0
    invariant every earlier in 0..stock { @footprint(earlier) % size == 0 }

    size = size.gcd(@footprint(stock))
  }

  u32(size)
}

// The most blocks of this stock that could ever exist.
internal fn Plan.capacity(self, stock: Int) -> Size { Int(@heap_size) / @footprint(stock) }

// The items that this many of a stock's blocks take up, once they're aligned.
internal spec fn Plan.size_of(self, stock: StockPlan, blocks: Size) -> Int {
  claim result >= 0

  blocks * ((stock.block_size + @alignment - 1) / @alignment * @alignment)
}

internal spec fn Plan.minimums_size(self) -> Int {
  @stocks.sum(stock => @size_of(stock, stock.minimum))
}

// There's a stock, a block of each fits in the heap, and so do all of the minimums together.
internal spec fn Plan.can_work(self) -> Bool {
  not @stocks.is_empty()
    and @minimums_size() <= @heap_size
    and every stock in @stocks { @size_of(stock, 1) <= @heap_size }
}

// Returns how much of the heap the minimums leave, or fails if the plan can't work.
internal fn Plan.spare_size(self) -> Size fails PlanError {
  claim succeeds == @can_work()
  claim if succeeds { result == @heap_size - @minimums_size() }

  if @stocks.is_empty() { fail :no_stocks }

  var left = Int(@heap_size)
  for index, stock in @stocks {
    invariant left == @heap_size - @stocks[..index].sum(each => @size_of(each, each.minimum))

    footprint = @footprint(index)
    if footprint > @heap_size { fail :block_too_large(stock.name) }
    if stock.minimum > left / footprint { fail :minimums_too_large }
    left -= stock.minimum * footprint
  }

  left
}
