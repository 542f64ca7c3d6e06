import reserves { Need, Plan, Scene, Shortage, StockPlan }
import ./rig { Link, Rig, exchange_for }

const small = 0
const large = 1

const plan = Plan {
  heap_size: 100,
  stocks: [
    StockPlan { name: "small", block_size: 1, minimum: 0 },
    StockPlan { name: "large", block_size: 20, minimum: 0 },
  ],
  alignment: 1,
}

// Each pair is a stock and a number of blocks.
fn scene(period: Size, needs: [(Int, Int)]) -> Scene {
  Scene { period, needs: needs.map(((stock, blocks)) => Need { stock, blocks }) }
}

const finale = scene(100, [(small, 30), (large, 2)])

fn ready(rig: Rig) -> List<Size> { rig.audio.report().stocks.map(stock => stock.ready) }

fn booked(rig: Rig) -> List<Size> { rig.audio.report().stocks.map(stock => stock.booked) }

test "a booking is refused for an announcement's reasons before it is for the limit" {
  with Link = exchange_for(Plan { ..plan, max_bookings: each(0, 1) }) {
    var rig = Rig.start()
    rig.run_to(5)
    expect rig.helper.book(scene(4, []), start: 0) fails :already_over
    expect rig.helper.book(scene(100, [(2, 1)]), start: 0) fails :unknown_stock(2)
    expect rig.helper.book(scene(100, [(large, 3), (large, 3)]), start: 0) fails :too_large
    rig.finish()
  }
}

test "256 bookings can be open by default, and one that's refused isn't stocked" {
  with Link = exchange_for(plan) {
    var rig = Rig.start()
    _ = rig.announce(scene(50, []))
    for _ in 0..256 { _ = rig.book(scene(5, []), start: 0) }
    rig.run_to(5)
    expect rig.helper.book(scene(6, [(small, 1)]), start: 0) fails :too_many_bookings
    rig.run_to(6)
    expect rig.audio.ready(small) == 0
    expect rig.helper.book(finale, start: 10) succeeds
    rig.finish()
  }
}

test "a booking that's still waiting at its lead lapses, and that answer stocks it" {
  with Link = exchange_for(plan) {
    var rig = Rig.start()
    booking = rig.book(Scene { ..finale, window: 2 }, start: each(92, 500, Size.largest()))
    rig.run_to(91)
    expect rig.helper.state(booking) is :waiting and rig.audio.ready(small) == 0
    rig.run_to(92)
    expect rig.helper.state(booking) is :lapsed
    expect rig.audio.ready(small) == 30 and rig.audio.ready(large) == 2
    rig.run_to(101)
    expect rig.helper.state(booking) is :lapsed
    rig.run_to(102)
    expect rig.helper.state(booking) is :ended and not rig.helper.withdraw_booking(booking)
    rig.finish()
  }
}

test "a booking made within the lead takes its turn among the announced scenes" {
  with Link = exchange_for(plan) {
    var rig = Rig.start()
    _ = rig.announce(scene(5, [(large, 3)]))
    booking = rig.book(scene(5, [(large, 3)]), start: 0)
    last = rig.announce(scene(5, [(large, 3)]))
    rig.next_period()
    expect rig.helper.state(booking) is :lapsed
    expect rig.helper.shortages() == [
      Shortage { scene: booking.scene, stock: large, blocks: 1 },
      Shortage { scene: last, stock: large, blocks: 3 },
    ]

    rig.finish()
  }
}

test "a withdrawn booking stays ended, and can't withdraw the one that takes its place" {
  with Link = exchange_for(Plan { ..plan, max_bookings: 1 }) {
    var rig = Rig.start()
    first = rig.book(scene(5, [(small, 7)]), start: 0)
    expect if each(true, false) {
      rig.helper.withdraw_booking(first)
    } else {
      rig.helper.withdraw(first.scene)
    }

    second = rig.book(finale, start: 10)
    expect not rig.helper.withdraw_booking(first)
    rig.next_period()
    expect rig.helper.state(first) is :ended and rig.helper.state(second) is :waiting
    expect rig.audio.ready(small) == 0
    rig.finish()
  }
}

test "a finale's blocks are set aside from its start, for it alone" {
  with Link = exchange_for(plan) {
    var rig = Rig.new()
    booking = rig.book(finale, start: 10)
    rig.begin()
    rig.run_to(9)
    expect rig.helper.state(booking) is :waiting and rig.helper.free_size() == 100
    rig.run_to(10)
    expect rig.helper.state(booking) is :secured and rig.helper.free_size() == 30
    expect ready(rig) == [0, 0] and booked(rig) == [30, 2]
    rig.run_to(50)
    expect rig.helper.report().stocks.map(stock => stock.booked) == [30, 2]
    expect rig.take(large, 1) == 0 and rig.audio.refusals(large) == 1
    rig.run_to(100)
    expect rig.take_for(booking, small, 30) == 30 and rig.take_for(booking, large, 2) == 2
    rig.finish()
  }
}

test "only the requests beyond a booking count toward the low point and the forecast" {
  with Link = exchange_for(plan) {
    var rig = Rig.new()
    booking = rig.book(finale, start: 10)
    rig.begin()
    rig.run_to(100)
    expect rig.take_for(booking, small, 31) == 30 and rig.take_for(booking, large, 2) == 2
    rig.run_to(101)
    expect rig.helper.state(booking) is :ended
    expect "{rig.audio.report()}" == """
      101 periods, helper late for 0
      stock  closest to dry       refusals  ready  in use
      small  empty in period 100  1         2      30
      large  only booked          0         0      2
      """

    rig.finish()
  }
}

test "a block that's taken early isn't replaced, and the rest outlast a stalled helper" {
  with Link = exchange_for(plan) {
    var rig = Rig.new()
    booking = rig.book(finale, start: 10)
    rig.begin()
    rig.run_to(10)
    is_stalled = each(false, true)
    if is_stalled { rig.stall_to(50) } else { rig.run_to(50) }
    expect rig.take_for(booking, large, 1) == 1
    if is_stalled { rig.stall_to(100) } else { rig.run_to(100) }
    expect rig.take_for(booking, small, 30) == 30 and rig.take_for(booking, large, 2) == 1
    rig.finish()
  }
}

test "untaken and returned blocks are ordinary ones once the window is over" {
  with Link = exchange_for(plan) {
    var rig = Rig.new()
    booking = rig.book(finale, start: 10)
    rig.begin()
    rig.run_to(100)
    expect rig.take_for(booking, small, 10) == 10
    rig.run_to(101)
    expect booked(rig) == [0, 0] and ready(rig) == [20, 2]
    rig.run_to(103)
    expect booked(rig) == [0, 0] and ready(rig) == [0, 0] and rig.helper.free_size() == 90
    rig.give_all_back()
    expect ready(rig) == [10, 0]
    rig.finish()
  }
}

test "bookings are secured in their scenes' order, and then outrank an earlier scene" {
  with Link = exchange_for(plan) {
    var rig = Rig.new()
    a = rig.book(scene(100, [(large, 4)]), start: 0)
    b = rig.book(scene(90, [(large, 3)]), start: 0)
    c = rig.book(scene(110, [(small, 10)]), start: 0)
    rig.begin()
    rig.run_to(20)
    expect [a, b, c].map(booking => rig.helper.state(booking)) == [:waiting, :secured, :waiting]
    expect rig.helper.withdraw_booking(b)
    rig.run_to(23)
    expect rig.helper.state(a) is :secured and rig.helper.state(c) is :secured
    earlier = rig.announce(scene(50, [(large, 1)]))
    rig.run_to(50)
    expect rig.helper.shortages() == [Shortage { scene: earlier, stock: large, blocks: 1 }]
    expect booked(rig) == [10, 4]
    rig.run_to(100)
    expect rig.take_for(a, large, 4) == 4
    rig.finish()
  }
}

test "a withdrawal makes way for another booking, whose blocks the first can't take" {
  with Link = exchange_for(Plan { ..plan, max_bookings: 1 }) {
    var rig = Rig.new()
    first = rig.book(finale, start: 10)
    rig.begin()
    rig.run_to(20)
    expect rig.helper.book(finale, start: 10) fails :too_many_bookings
    expect rig.helper.book(scene(100, [(2, 1)]), start: 10) fails :unknown_stock(2)
    expect rig.helper.withdraw_booking(first)
    second = rig.book(finale, start: 10)
    rig.run_to(23)
    expect rig.helper.state(second) is :secured
    expect rig.take_for(first, large, 1) == 0 and rig.take_for(second, large, 2) == 2
    rig.finish()
  }
}
