import reserves { Plan, Scene, Shortage }
import sim
import tasks
import ./rig { Link, Rig, exchange_for, plan_of }
import ./setups { finale, hold_small_blocks, large, scene, small, stock_small_blocks, two_stocks }

test "a booking is refused for an announcement's reasons before it is for the limit" {
  with Link = exchange_for(Plan { ..two_stocks, max_bookings: each(0, 1) }) {
    var rig = Rig.start()
    rig.run_to(5)
    expect rig.helper.book(scene(4, []), start: 0) fails :already_over
    expect rig.helper.book(scene(100, [(2, 1)]), start: 0) fails :unknown_stock(2)
    expect rig.helper.book(scene(100, [(large, 3), (large, 3)]), start: 0) fails :too_large
    rig.finish()
  }
}

test "256 bookings can be open by default, and one that's refused isn't stocked" {
  with Link = exchange_for(two_stocks) {
    var rig = Rig.start()
    _ = rig.announce(scene(50, []))
    for _ in 0..256 { _ = rig.book(scene(5, []), start: 0) }
    rig.run_to(5)
    expect rig.helper.book(scene(6, [(small, 1)]), start: 0) fails :too_many_bookings
    rig.run_to(6)
    expect rig.audio.ready(small) == 0
    expect rig.helper.book(finale, start: 10) succeeds
    rig.finish()
  }
}

test "a booking that's still waiting at its lead lapses, and that answer stocks it" {
  with Link = exchange_for(two_stocks) {
    var rig = Rig.start()
    booking = rig.book(Scene { ..finale, window: 2 }, start: each(92, 500, Size.largest()))
    rig.run_to(91)
    expect rig.helper.state(booking) is :waiting and rig.audio.ready(small) == 0
    rig.run_to(92)
    expect rig.helper.state(booking) is :lapsed
    expect rig.audio.ready(small) == 30 and rig.audio.ready(large) == 2
    rig.run_to(101)
    expect rig.helper.state(booking) is :lapsed
    rig.run_to(102)
    expect rig.helper.state(booking) is :ended and not rig.helper.withdraw_booking(booking)
    rig.finish()
  }
}

test "a booking made within the lead takes its turn among the announced scenes" {
  with Link = exchange_for(two_stocks) {
    var rig = Rig.start()
    _ = rig.announce(scene(5, [(large, 3)]))
    booking = rig.book(scene(5, [(large, 3)]), start: 0)
    last = rig.announce(scene(5, [(large, 3)]))
    rig.next_period()
    expect rig.helper.state(booking) is :lapsed
    expect rig.helper.shortages() == [
      Shortage { scene: booking.scene, stock: large, blocks: 1 },
      Shortage { scene: last, stock: large, blocks: 3 },
    ]

    rig.finish()
  }
}

test "a withdrawn booking stays ended, and can't withdraw the one that takes its place" {
  with Link = exchange_for(Plan { ..two_stocks, max_bookings: 1 }) {
    var rig = Rig.start()
    first = rig.book(scene(5, [(small, 7)]), start: 0)
    expect if each(true, false) {
      rig.helper.withdraw_booking(first)
    } else {
      rig.helper.withdraw(first.scene)
    }

    second = rig.book(finale, start: 10)
    expect not rig.helper.withdraw_booking(first)
    rig.next_period()
    expect rig.helper.state(first) is :ended and rig.helper.state(second) is :waiting
    expect rig.audio.ready(small) == 0
    rig.finish()
  }
}

test "a finale's blocks are set aside from its start, for it alone" {
  with Link = exchange_for(two_stocks) {
    var rig = Rig.new()
    booking = rig.book(finale, start: 10)
    rig.begin()
    rig.run_to(9)
    expect rig.helper.state(booking) is :waiting and rig.helper.free_size() == 100
    rig.run_to(10)
    expect rig.helper.state(booking) is :secured and rig.helper.free_size() == 30
    expect rig.ready() == [0, 0] and rig.booked() == [30, 2]
    rig.run_to(50)
    expect rig.helper.report().stocks.map(stock => stock.booked) == [30, 2]
    expect rig.take(large, 1) == 0 and rig.audio.refusals(large) == 1
    rig.run_to(100)
    expect rig.take_for(booking, small, 30) == 30 and rig.take_for(booking, large, 2) == 2
    rig.finish()
  }
}

test "only the requests beyond a booking count toward the low point and the forecast" {
  with Link = exchange_for(two_stocks) {
    var rig = Rig.new()
    booking = rig.book(finale, start: 10)
    rig.begin()
    rig.run_to(100)
    expect rig.take_for(booking, small, 31) == 30 and rig.take_for(booking, large, 2) == 2
    rig.run_to(101)
    expect rig.helper.state(booking) is :ended
    expect "{rig.audio.report()}" == """
      101 periods, helper late for 0
      stock  closest to dry       refusals  ready  in use
      small  empty in period 100  1         2      30
      large  only booked          0         0      2
      """

    rig.finish()
  }
}

test "a block that's taken early isn't replaced, and the rest outlast a stalled helper" {
  with Link = exchange_for(two_stocks) {
    var rig = Rig.new()
    booking = rig.book(finale, start: 10)
    rig.begin()
    rig.run_to(10)
    is_stalled = each(false, true)
    if is_stalled { rig.stall_to(50) } else { rig.run_to(50) }
    expect rig.take_for(booking, large, 1) == 1
    if is_stalled { rig.stall_to(100) } else { rig.run_to(100) }
    expect rig.take_for(booking, small, 30) == 30 and rig.take_for(booking, large, 2) == 1
    rig.finish()
  }
}

test "untaken and returned blocks are ordinary ones once the window is over" {
  with Link = exchange_for(two_stocks) {
    var rig = Rig.new()
    booking = rig.book(finale, start: 10)
    rig.begin()
    rig.run_to(100)
    expect rig.take_for(booking, small, 10) == 10
    rig.run_to(101)
    expect rig.booked() == [0, 0] and rig.ready() == [20, 2]
    rig.run_to(103)
    expect rig.booked() == [0, 0] and rig.ready() == [0, 0] and rig.helper.free_size() == 90
    rig.give_all_back()
    expect rig.ready() == [10, 0]
    rig.finish()
  }
}

test "bookings are secured in their scenes' order, and then outrank an earlier scene" {
  with Link = exchange_for(two_stocks) {
    var rig = Rig.new()
    a = rig.book(scene(100, [(large, 4)]), start: 0)
    b = rig.book(scene(90, [(large, 3)]), start: 0)
    c = rig.book(scene(110, [(small, 10)]), start: 0)
    rig.begin()
    rig.run_to(20)
    expect [a, b, c].map(booking => rig.helper.state(booking)) == [:waiting, :secured, :waiting]
    expect rig.helper.withdraw_booking(b)
    rig.run_to(23)
    expect rig.helper.state(a) is :secured and rig.helper.state(c) is :secured
    earlier = rig.announce(scene(50, [(large, 1)]))
    rig.run_to(50)
    expect rig.helper.shortages() == [Shortage { scene: earlier, stock: large, blocks: 1 }]
    expect rig.booked() == [10, 4]
    rig.run_to(100)
    expect rig.take_for(a, large, 4) == 4
    rig.finish()
  }
}

test "a withdrawal makes way for another booking, whose blocks the first can't take" {
  with Link = exchange_for(Plan { ..two_stocks, max_bookings: 1 }) {
    var rig = Rig.new()
    first = rig.book(finale, start: 10)
    rig.begin()
    rig.run_to(20)
    expect rig.helper.book(finale, start: 10) fails :too_many_bookings
    expect rig.helper.book(scene(100, [(2, 1)]), start: 10) fails :unknown_stock(2)
    expect rig.helper.withdraw_booking(first)
    second = rig.book(finale, start: 10)
    rig.run_to(23)
    expect rig.helper.state(second) is :secured
    expect rig.take_for(first, large, 1) == 0 and rig.take_for(second, large, 2) == 2
    rig.finish()
  }
}

test "the forecasts make way for a waiting booking" {
  with Link = exchange_for(two_stocks) {
    var rig = Rig.new()
    booking = rig.book(scene(100, [(small, 70)]), start: 10)
    rig.begin()
    stock_small_blocks(edit rig)
    rig.run_to(9)
    expect rig.ready() == [100, 0]
    rig.run_to(10)
    expect rig.helper.state(booking) is :waiting and rig.helper.shortages().is_empty()
    rig.run_to(11)
    expect rig.helper.state(booking) is :secured
    expect rig.ready() == [30, 0] and rig.booked() == [70, 0]
    rig.finish()
  }
}

test "a booking that has no run for its large block gets nothing until it lapses" {
  with Link = exchange_for(two_stocks) {
    var rig = Rig.new()
    booking = rig.book(scene(100, [(small, 10), (large, 1)]), start: 10)
    rig.begin()
    hold_small_blocks(edit rig)
    rig.give_every_other_back()
    for period in 11..=91 {
      rig.run_to(period)
      expect rig.helper.state(booking) is :waiting and rig.helper.shortages().is_empty()
      expect rig.booked() == [0, 0] and rig.ready() == [20, 0]
    }

    rig.run_to(92)
    expect rig.helper.state(booking) is :lapsed
    rig.run_to(100)
    expect rig.helper.shortages() == [Shortage { scene: booking.scene, stock: large, blocks: 1 }]
    expect rig.take_for(booking, small, 10) == 10
    rig.finish()
  }
}

test "the forecasts only make way if their memory would cover the booking" {
  with Link = exchange_for(two_stocks) {
    var rig = Rig.start()
    (blocks, left_ready) = each((60, 0), (61, 60))
    _ = rig.book(scene(100, [(small, 30), (small, blocks - 30)]), start: 10)
    stock_small_blocks(edit rig)
    expect rig.take(small, 40) == 40
    rig.run_to(20)
    expect rig.ready() == [left_ready, 0] and rig.booked() == [60 - left_ready, 0]
    rig.finish()
  }
}

test "no booking is secured while a due scene is short" {
  with Link = exchange_for(two_stocks) {
    var rig = Rig.start()
    _ = rig.book(scene(200, [(small, 90)]), start: 0)
    _ = rig.announce(scene(15, [(large, 1)]))
    booking = rig.book(scene(100, [(small, each(0, 5))]), start: 10)
    rig.run_to(15)
    expect rig.helper.state(booking) is :waiting and rig.helper.free_size() == 10
    rig.run_to(16)
    expect rig.helper.state(booking) is :secured
    rig.finish()
  }
}

test "a secured booking can leave a minimum short, and no other is secured meanwhile" {
  with Link = exchange_for(plan_of(100, [(1, 0), (20, 1)])) {
    var rig = Rig.start()
    _ = rig.book(scene(200, [(small, 70)]), start: 0)
    booking = rig.book(scene(100, [(small, 5)]), start: 10)
    rig.next_period()
    expect rig.take(large, 1) == 1
    rig.run_to(20)
    expect rig.helper.state(booking) is :waiting and rig.helper.free_size() == 10
    expect rig.ready() == [0, 0] and rig.booked() == [70, 0]
    rig.give_all_back()
    rig.next_period()
    expect rig.helper.state(booking) is :secured
    rig.finish()
  }
}

test "booked blocks neither add to a burst nor hide one, whichever is taken first" {
  with Link = exchange_for(plan_of(100, [(1, 5)])) {
    var rig = Rig.start()
    booking = rig.book(scene(100, [(small, 8)]), start: 0)
    rig.next_period()
    first = each(0, 3, 8)
    expect rig.take_for(booking, small, first) == first and rig.take(small, 4) == 4
    for _ in 0..4 { rig.audio.give_back(rig.held.remove(first)) }
    expect rig.take_for(booking, small, 8 - first) == 8 - first
    rig.run_to(5)
    expect rig.ready() == [2 * 4] and rig.audio.report().stocks[small].low_point?.blocks == 1
    rig.finish()
  }
}

test "a booking that's withdrawn with its blocks on their way is released by the next answer" {
  with Link = exchange_for(Plan { ..two_stocks, max_bookings: 1 }) {
    var rig = Rig.new()
    first = rig.book(finale, start: 0)
    expect rig.helper.serve(Link) and rig.helper.withdraw_booking(first)
    second = rig.book(scene(100, [(large, 1)]), start: 0)
    rig.audio.begin_period(Link)
    expect rig.booked() == [30, 2] and rig.take_for(second, small, 1) == 0
    rig.next_period()
    expect rig.booked() == [0, 1] and rig.ready() == [30 + 2, 2]
    rig.finish()
  }
}

type Misuse = take_block | ask_state | withdraw | move

test "using a booking with another allocator causes a panic" {
  misuse = each(Misuse.all)
  sim.allow_panics(1)
  theirs = with Link = exchange_for(two_stocks) {
    var helper = try Link.take_helper()
    helper.book(finale, start: 0)
  }

  expect tasks.isolated(() => with Link = exchange_for(two_stocks) {
    var rig = Rig.start()
    _ = rig.book(finale, start: 0)
    rig.next_period()
    match misuse {
      :take_block => _ = rig.take_for(theirs, small, 1)
      :ask_state => _ = rig.helper.state(theirs)
      :withdraw => _ = rig.helper.withdraw_booking(theirs)
      :move => _ = rig.helper.move_booking(theirs, 150)
    }

    rig.finish()
  }) fails tasks.StopReport { reason: :panic, .. }
}
