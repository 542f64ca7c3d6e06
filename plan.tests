fn plan_of(heap_size: u32, block_size: PositiveSize, minimum: Size) -> Plan {
  Plan { heap_size, stocks: [StockPlan { name: "voices", block_size, minimum }] }
}

expect plan_of(100, 10, 6).spare_size() == 4
expect plan_of(100, 10, 7).spare_size() fails :minimums_too_large
expect Plan { ..plan_of(100, 10, 10), alignment: 1 }.spare_size() == 0
expect plan_of(100, 97, 0).spare_size() fails :block_too_large("voices")
expect Plan { heap_size: 100, stocks: [] }.spare_size() fails :no_stocks

test "the unit is the most items that divide every aligned block" {
  stocks = [90, 64].map(size => StockPlan { name: "voices", block_size: u32(size), minimum: 0 })
  expect Plan { heap_size: 1000, stocks }.unit_size() == 32
  expect Plan { heap_size: 1000, stocks, alignment: 1 }.unit_size() == 2
}

test "any plan is either refused, or has room for its minimums" (plan: Plan) {
  spare = plan.spare_size() catch _ { return }
  expect spare + plan.stocks.sum(stock => stock.minimum * stock.block_size) <= plan.heap_size
}

test "huge numbers are refused without overflowing" {
  expect plan_of(0xffff_ffff, 0xffff_ffff, 0).spare_size() fails :block_too_large(_)
  expect plan_of(0xffff_ffff, 1 << 31, Size.largest()).spare_size() fails :minimums_too_large
}
