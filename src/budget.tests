fn demand(footprint: Int, minimum: Size, forecast: Size) -> Demand {
  Demand { footprint: u32(footprint), minimum, forecast }
}

fn all_shares(room: Size, demands: [Demand], announced: [(SceneId, Need)]) -> List<Share> {
  Division { shares, spare } = divide(room, demands, announced)
  shares + share_forecasts(spare, demands)
}

fn targets(shares: [Share], stocks: Int) -> List<Int> {
  List.filled_by(
    stocks,
    stock => shares.filter(each => each.stock == stock).sum(each => each.blocks),
  )
}

test "with room to spare, a target is the larger of the minimum and the forecast" {
  expect targets(all_shares(1000, [demand(10, 4, 2), demand(10, 4, 9)], []), 2) == [4, 9]
}

test "minimums come before forecasts" {
  expect targets(all_shares(50, [demand(10, 0, 99), demand(10, 4, 0)], []), 2) == [1, 4]
}

test "a runaway forecast gets only what the others leave" {
  demands = [demand(1, 0, 100), demand(10, 0, 2), demand(5, 0, 50)]
  expect targets(all_shares(100, demands, []), 3) == [40, 2, 8]
}

test "a block that's larger than an equal part can still use what's left" {
  expect targets(all_shares(100, [demand(60, 0, 1), demand(70, 0, 1)], []), 2) == [0, 1]
  expect targets(all_shares(100, [demand(60, 0, 1), demand(70, 0, 1), demand(80, 0, 1)], []), 3)
      .sum()
    == 1
}

fn need(scene: Int, stock: Int, blocks: Size) -> (SceneId, Need) {
  (SceneId(scene), Need { stock, blocks })
}

test "an announced need comes on top of a stock's minimum and forecast" {
  expect targets(all_shares(1000, [demand(10, 4, 9)], [need(0, 0, 20), need(1, 0, 1)]), 1) == [30]
}

test "announced needs come after minimums and before forecasts, in the order given" {
  demands = [demand(1, 10, 99), demand(20, 0, 0), demand(20, 0, 0)]
  expect targets(all_shares(75, demands, [need(0, 2, 2), need(1, 1, 1)]), 3) == [15, 1, 2]
  expect targets(all_shares(75, demands, [need(0, 2, 2), need(1, 1, 2)]), 3) == [10, 1, 2]
}

type Small = Int where 0 <= it <= 12

test "the shares fit, and leave no room that a stock wanted" (
  room: u8,
  wishes: List<(Small, Small, Small)>,
) {
  demands = wishes.map(((size, minimum, forecast)) => demand(size + 1, minimum, forecast))
  shares = all_shares(room, demands, [])
  left = Int(room) - shares.sum(share => share.blocks * demands[share.stock].footprint)
  expect left >= 0
  for stock, target in targets(shares, demands.size) {
    wanted = max(demands[stock].minimum, demands[stock].forecast)
    expect target == wanted or (target < wanted and left < demands[stock].footprint)
  }
}

test "the kept order is the one that the forecasts' shares are in" (
  wishes: List<(Small, Small, Small)>,
) {
  demands = wishes.map(((size, minimum, forecast)) => demand(size + 1, minimum, forecast))
  var order = FillOrder.new(demands.map(each => Demand { ..each, forecast: 0 }))
  order.update(demands)
  expect order.stocks
    == all_shares(1_000_000, demands, [])[demands.size..].map(share => share.stock)
}
