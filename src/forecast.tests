test "a burst is the rise in use since the last report, plus the new refusals" {
  var forecast = Forecast.new(2, 1000)
  forecast.observe(1, Tally { in_use: 5, peak_in_use: 5, refusals: 1 }, memory: 1)
  expect forecast.largest_burst() == 6
  forecast.observe(2, Tally { in_use: 2, peak_in_use: 8, refusals: 5 }, memory: 1)
  expect forecast.largest_burst() == 7
  forecast.observe(3, Tally { in_use: 2, peak_in_use: 2, refusals: 5 }, memory: 1)
  expect forecast.largest_burst() == 0
}

type Small = Int where 0 <= it <= 6

test "it agrees with a search of every burst" (reports: List<(Small, u8)>, memory: Small) {
  var forecast = Forecast.new(2, 1000), period = 0, all = List<(Int, Int)>()
  for (gap, blocks) in reports {
    period += gap
    forecast.observe(period, Tally { peak_in_use: blocks }, memory)
    all.push((period, blocks))

    var largest = 0
    for (when, size) in all {
      if when > period - memory { largest = max(largest, size) }
    }

    expect forecast.largest_burst() == largest
  }
}
