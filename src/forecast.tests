import random

test "a burst is the rise in use since the last report, plus the new refusals" {
  var forecast = Forecast.new(2, 1000)
  forecast.observe(1, Tally { in_use: 5, peak_in_use: 5, refusals: 1 }, memory: 1)
  expect forecast.largest_burst() == 6
  forecast.observe(2, Tally { in_use: 2, peak_in_use: 8, refusals: 5 }, memory: 1)
  expect forecast.largest_burst() == 7
  forecast.observe(3, Tally { in_use: 2, peak_in_use: 2, refusals: 5 }, memory: 1)
  expect forecast.largest_burst() == 0
}

type Small = Int where 0 <= it <= 6

fn check_against_search(reports: [(Small, u8)], memory: Size) {
  var forecast = Forecast.new(2, 1000), period = 0, all = List<(Int, Int)>()
  for (gap, blocks) in reports {
    period += gap
    forecast.observe(period, Tally { peak_in_use: blocks }, memory)
    all.push((period, blocks))

    var largest = 0
    for (when, size) in all {
      if when > period - memory { largest = max(largest, size) }
    }

    expect forecast.largest_burst() == largest
  }
}

test "it agrees with a search of every burst" (reports: List<(Small, u8)>, memory: Small) {
  check_against_search(reports, memory)
}

test "it still agrees once its list has filled up" (seed: Int, memory: u8) {
  var rng = random.new(seed)

  // Bursts that mostly fall are the ones that have to be kept.
  spread = 1 + rng.below(50)
  reports = List.filled_by(200, at => (Small(rng.below(3)), u8(200 - at + rng.below(spread))))
  check_against_search(reports, memory)
}

test "steady bursts don't pile up, however long the memory is" {
  var forecast = Forecast.new(2, 1000)
  for period in 0..1000 {
    forecast.observe(period, Tally { peak_in_use: 5 }, Size.largest())
  }

  expect forecast.blocks() == 10 and forecast.bursts.size < 100
}

test "booked blocks are left out of a burst" {
  var forecast = Forecast.new(2, 1000)
  forecast.observe(1, Tally { in_use: 5, peak_in_use: 5, booked_taken: 4 }, memory: 1)
  expect forecast.largest_burst() == 1
  forecast.observe(2, Tally { in_use: 8, peak_in_use: 8, booked_taken: 5 }, memory: 1)
  expect forecast.largest_burst() == 2
}
