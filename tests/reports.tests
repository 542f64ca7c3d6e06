import reserves { LowPoint, Report, StockReport }
import ./rig { Link, Rig, exchange_for, plan_of }

test "the report shows how close each stock came to running dry" {
  with Link = exchange_for(plan_of(1000, [(10, 8), (20, 2), (30, 1)])) {
    var rig = Rig.start()
    _ = rig.take(0, 2)
    rig.next_period()
    _ = rig.take(0, 5)
    rig.next_period()
    _ = rig.take(1, 5)
    rig.next_period()
    expect "{rig.helper.report()}" == """
      3 periods, helper late for 0
      stock    closest to dry      refusals  ready  in use
      size 10  3 left in period 1  0         10     7
      size 20  empty in period 2   3         0      2
      size 30  never used          0         1      0
      """

    rig.finish()
  }
}

test "the text has a booked column only while some stock has booked blocks" {
  idle = StockReport { name: "idle", low_point: none, refusals: 0, ready: 1, in_use: 0 }
  delays = StockReport { ..idle, name: "delays", in_use: 3, booked: 4, booked_taken: 3 }
  var report = Report { periods: 9, late_periods: 0, stocks: [idle, delays] }
  expect "{report}" == """
    9 periods, helper late for 0
    stock   closest to dry  refusals  ready  in use  booked
    idle    never used      0         1      0       0
    delays  only booked     0         1      3       4
    """

  report.stocks[1].booked = 0
  expect "{report}" == """
    9 periods, helper late for 0
    stock   closest to dry  refusals  ready  in use
    idle    never used      0         1      0
    delays  only booked     0         1      3
    """
}

test "what happens while the helper is late reaches its report afterward" {
  with Link = exchange_for(plan_of(1000, [(10, 2)])) {
    var rig = Rig.start()
    rig.audio.end_period(Link)
    rig.audio.begin_period(Link)
    _ = rig.take(0, 3)
    rig.give_all_back()
    expect rig.helper.serve(Link)
    expect rig.helper.report().stocks[0].refusals == 0
      and rig.audio.report().stocks[0].refusals == 1

    rig.next_period()
    report = rig.helper.report()
    expect report.periods == 2 and report.late_periods == 1 and report.stocks[0].refusals == 1
    expect report.stocks[0].low_point == LowPoint { blocks: 0, period: 1 }
    rig.finish()
  }
}

test "the helper's report shows the starting stocks before it has served" {
  with Link = exchange_for(plan_of(100, [(10, 3), (5, 2)])) {
    helper = try Link.take_helper()
    expect helper.report().stocks.map(stock => stock.ready) == [3, 2]
  }
}

type Few = Int where 0 <= it <= 5
type Call = ask(Few) | give_all_back | begin | end | serve

test "the helper's report is always the audio thread's, as of the period that it names" (
  minimum: Few,
  calls: List<Call>,
) {
  with Link = exchange_for(plan_of(100, [(10, minimum)])) {
    var rig = Rig { audio: try Link.take_audio(), helper: try Link.take_helper() }
    var reports: List<Report> = [rig.audio.report()]
    for call in calls {
      match call {
        :ask(count) => _ = rig.take(0, count)
        :give_all_back => rig.give_all_back()
        :begin => rig.audio.begin_period(Link)
        :end => {
          rig.audio.end_period(Link)
          reports.push(rig.audio.report())
        }
        :serve => _ = rig.helper.serve(Link)
      }

      report = rig.helper.report()
      expect report == reports[report.periods]
    }

    rig.finish()
  }
}
