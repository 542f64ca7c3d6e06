fn stock_of(starts: [u32]) -> Stock {
  var stock = Stock.new(16, capacity: 8)
  stock.refill(starts)
  stock
}

test "an empty stock refuses, and counts each refusal" {
  var stock = stock_of([32])
  expect stock.take() == 32
  expect stock.take() is none
  stock.settle(0)
  expect stock.take() is none
  expect stock.refusals == 2 and stock.tally(1).in_use == 1
}

test "a returned block is the next one taken" {
  var stock = stock_of([0, 16, 32])
  expect stock.take() == 32 and stock.take() == 16
  stock.give_back(32)
  expect stock.take() == 32
}

test "the low point is the first time that the stock was at its lowest" {
  var stock = stock_of([0, 16, 32])
  expect stock.tally(4).low_point is none
  _ = stock.take()
  stock.settle(4)
  _ = stock.take()
  stock.give_back(16)
  stock.settle(5)
  _ = stock.take()
  expect stock.tally(6).low_point == LowPoint { blocks: 1, period: 5 }
}

test "a refusal by a stock that was never filled is a low point" {
  var stock = stock_of([])
  _ = stock.take()
  expect stock.tally(3).low_point == LowPoint { blocks: 0, period: 3 }
}

test "a trim gives up just the blocks that are over the target" {
  var stock = stock_of([0, 16, 32]), surplus = [u32(9); 3]
  expect stock.trim(4, edit surplus) == 0
  expect stock.trim(1, edit surplus) == 2
  expect surplus[..2] == [16, 32] and stock.ready_blocks() == [0]
}

test "each report has the peak since the one before" {
  var stock = stock_of([0, 16, 32])
  _ = stock.take()
  _ = stock.take()
  stock.give_back(16)
  stock.settle(0)
  expect stock.report_tally().peak_in_use == 2
  expect stock.report_tally().peak_in_use == 1
}

test "a booked block is in use once it's taken, and ready once it's returned or released" {
  var stock = stock_of([0])
  stock.book(3)
  stock.take_booked()
  expect stock.tally(0) == Tally { ready: 1, in_use: 1, peak_in_use: 1, booked: 2, booked_taken: 1 }
  stock.give_back(16)
  stock.release([32, 48])
  expect stock.ready_blocks() == [0, 16, 32, 48] and stock.booked == 0
}
