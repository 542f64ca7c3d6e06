// How close each stock has come to running dry.
import unicode
import ./src/stock { LowPoint, Tally }

pub data StockReport {
  name: Text,
  // The fewest blocks that a request has left, or none if there hasn't been a request. Those that
  // got booked blocks don't count.
  low_point: LowPoint?,
  refusals: Size,
  ready: Size,
  in_use: Size,
  // The blocks that bookings have yet to take, and those that they've taken since the start.
  booked: Size = 0,
  booked_taken: Size = 0,
}

pub data Report {
  // The number of periods that had ended.
  periods: Size,
  // The number that began before the helper had answered.
  late_periods: Size,
  stocks: List<StockReport>,
}

internal fn StockReport.of(name: Str, tally: Tally) -> StockReport {
  Tally { low_point, refusals, ready, in_use, booked, booked_taken, .. } = tally
  StockReport { name, low_point, refusals, ready, in_use, booked, booked_taken }
}

internal spec fn StockReport.shows(self, tally: Tally) -> Bool {
  @low_point == tally.low_point
    and @refusals == tally.refusals
    and @ready == tally.ready
    and @in_use == tally.in_use
    and @booked == tally.booked
    and @booked_taken == tally.booked_taken
}

Report is Shown {
  fn text(self) -> Text {
    var rows: List<List<Text>> = [["stock", "closest to dry", "refusals", "ready", "in use"]]
    for stock in @stocks {
      rows.push([
        stock.name,
        describe(stock),
        "{stock.refusals}",
        "{stock.ready}",
        "{stock.in_use}",
      ])
    }

    if @stocks.any(stock => stock.booked > 0) {
      rows[0].push("booked")
      for at, stock in @stocks { rows[at + 1].push("{stock.booked}") }
    }

    heading = "{@periods.with_noun("period", "periods")}, helper late for {@late_periods}"
    "{heading}\n{unicode.format_table(rows, []).trim_end()}"
  }
}

fn describe(stock: StockReport) -> Text {
  low = stock.low_point
    else return if stock.booked_taken > 0 { "only booked" } else { "never used" }
  if low.blocks == 0 {
    "empty in period {low.period}"
  } else {
    "{low.blocks} left in period {low.period}"
  }
}
