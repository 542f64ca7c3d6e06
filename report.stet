// How close each stock has come to running dry.
import unicode
import ./src/stock { LowPoint, Tally }

pub data StockReport {
  name: Text,
  // The fewest blocks that a request has left, or none if there hasn't been a request.
  low_point: LowPoint?,
  refusals: Size,
  ready: Size,
  in_use: Size,
}

pub data Report {
  // The number of periods that had ended.
  periods: Size,
  // The number that began before the helper had answered.
  late_periods: Size,
  stocks: List<StockReport>,
}

internal fn StockReport.of(name: Str, tally: Tally) -> StockReport {
  Tally { low_point, refusals, ready, in_use, .. } = tally
  StockReport { name, low_point, refusals, ready, in_use }
}

internal spec fn StockReport.shows(self, tally: Tally) -> Bool {
  @low_point == tally.low_point
    and @refusals == tally.refusals
    and @ready == tally.ready
    and @in_use == tally.in_use
}

Report is Shown {
  fn text(self) -> Text {
    var rows: List<List<Text>> = [["stock", "closest to dry", "refusals", "ready", "in use"]]
    for stock in @stocks {
      rows.push([
        stock.name,
        describe(stock.low_point),
        "{stock.refusals}",
        "{stock.ready}",
        "{stock.in_use}",
      ])
    }

    heading = "{@periods.with_noun("period", "periods")}, helper late for {@late_periods}"
    "{heading}\n{unicode.format_table(rows, []).trim_end()}"
  }
}

fn describe(low_point: LowPoint?) -> Text {
  low = low_point else return "never used"
  if low.blocks == 0 {
    "empty in period {low.period}"
  } else {
    "{low.blocks} left in period {low.period}"
  }
}
