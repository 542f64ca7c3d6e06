import reserves { Need, Plan, Scene, Shortage, StockPlan }
import ./rig { Link, Rig, exchange_for }

const small = 0
const large = 1

const plan = Plan {
  heap_size: 100,
  stocks: [
    StockPlan { name: "small", block_size: 1, minimum: 0 },
    StockPlan { name: "large", block_size: 20, minimum: 0 },
  ],
  alignment: 1,
}

// Each pair is a stock and a number of blocks.
fn scene(period: Size, needs: [(Int, Int)]) -> Scene {
  Scene { period, needs: needs.map(((stock, blocks)) => Need { stock, blocks }) }
}

const finale = scene(100, [(small, 30), (large, 2)])

test "a booking is refused for an announcement's reasons before it is for the limit" {
  with Link = exchange_for(Plan { ..plan, max_bookings: each(0, 1) }) {
    var rig = Rig.start()
    rig.run_to(5)
    expect rig.helper.book(scene(4, []), start: 0) fails :already_over
    expect rig.helper.book(scene(100, [(2, 1)]), start: 0) fails :unknown_stock(2)
    expect rig.helper.book(scene(100, [(large, 3), (large, 3)]), start: 0) fails :too_large
    rig.finish()
  }
}

test "256 bookings can be open by default, and one that's refused isn't stocked" {
  with Link = exchange_for(plan) {
    var rig = Rig.start()
    _ = rig.announce(scene(50, []))
    for _ in 0..256 { _ = rig.book(scene(5, []), start: 0) }
    rig.run_to(5)
    expect rig.helper.book(scene(6, [(small, 1)]), start: 0) fails :too_many_bookings
    rig.run_to(6)
    expect rig.audio.ready(small) == 0
    expect rig.helper.book(finale, start: 10) succeeds
    rig.finish()
  }
}

test "a booking that's still waiting at its lead lapses, and that answer stocks it" {
  with Link = exchange_for(plan) {
    var rig = Rig.start()
    booking = rig.book(Scene { ..finale, window: 2 }, start: each(92, 500, Size.largest()))
    rig.run_to(91)
    expect rig.helper.state(booking) is :waiting and rig.audio.ready(small) == 0
    rig.run_to(92)
    expect rig.helper.state(booking) is :lapsed
    expect rig.audio.ready(small) == 30 and rig.audio.ready(large) == 2
    rig.run_to(101)
    expect rig.helper.state(booking) is :lapsed
    rig.run_to(102)
    expect rig.helper.state(booking) is :ended and not rig.helper.withdraw_booking(booking)
    rig.finish()
  }
}

test "a booking made within the lead takes its turn among the announced scenes" {
  with Link = exchange_for(plan) {
    var rig = Rig.start()
    _ = rig.announce(scene(5, [(large, 3)]))
    booking = rig.book(scene(5, [(large, 3)]), start: 0)
    last = rig.announce(scene(5, [(large, 3)]))
    rig.next_period()
    expect rig.helper.state(booking) is :lapsed
    expect rig.helper.shortages() == [
      Shortage { scene: booking.scene, stock: large, blocks: 1 },
      Shortage { scene: last, stock: large, blocks: 3 },
    ]

    rig.finish()
  }
}

test "a withdrawn booking stays ended, and can't withdraw the one that takes its place" {
  with Link = exchange_for(Plan { ..plan, max_bookings: 1 }) {
    var rig = Rig.start()
    first = rig.book(scene(5, [(small, 7)]), start: 0)
    expect if each(true, false) {
      rig.helper.withdraw_booking(first)
    } else {
      rig.helper.withdraw(first.scene)
    }

    second = rig.book(finale, start: 10)
    expect not rig.helper.withdraw_booking(first)
    rig.next_period()
    expect rig.helper.state(first) is :ended and rig.helper.state(second) is :waiting
    expect rig.audio.ready(small) == 0
    rig.finish()
  }
}
