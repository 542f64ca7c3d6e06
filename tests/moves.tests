// Scenes and bookings that are moved to another period.
import reserves { Plan, Scene, Shortage }
import ./rig { Link, Rig, exchange_for }
import ./setups { finale, large, scene, small, two_stocks }

test "a scene that's put off gives its blocks back until its new lead, and keeps its id" {
  with Link = exchange_for(two_stocks) {
    var rig = Rig.new()
    id = rig.announce(scene(20, [(large, 2)]))
    rig.begin()
    rig.run_to(15)
    expect rig.ready() == [0, 2]
    expect rig.helper.move(id, 40)
    for period in 17..=31 {
      rig.run_to(period)
      expect rig.ready() == [0, 0] and rig.helper.free_size() == 100
    }

    for period in 32..=40 {
      rig.run_to(period)
      expect rig.ready() == [0, 2]
    }

    expect rig.helper.withdraw(id)
    expect not rig.helper.move(id, 60)
    rig.finish()
  }
}

test "a scene can only be moved while it has some of its window left, at both periods" {
  with Link = exchange_for(two_stocks) {
    var rig = Rig.new()
    id = rig.announce(Scene { ..scene(90, [(large, 2)]), window: 3 })
    rig.begin()
    rig.run_to(30)
    expect not rig.helper.move(id, 27)
    expect rig.helper.move(id, 29)
    rig.run_to(31)
    expect rig.ready() == [0, 2]
    rig.run_to(32)
    expect not rig.helper.move(id, 90)
    rig.run_to(90)
    expect rig.ready() == [0, 0]
    rig.finish()
  }
}

test "a moved scene takes its turn by its new period, and then by when it was announced" {
  with Link = exchange_for(two_stocks) {
    var rig = Rig.new()
    a = rig.announce(scene(20, [(large, 3)]))
    b = rig.announce(scene(22, [(large, 3)]))
    rig.begin()
    rig.run_to(15)
    expect rig.helper.shortages() == [Shortage { scene: b, stock: large, blocks: 1 }]
    expect rig.helper.move(a, 23)
    rig.run_to(16)
    expect rig.helper.shortages() == [Shortage { scene: a, stock: large, blocks: 1 }]
    expect rig.helper.move(a, 22)
    rig.run_to(17)
    expect rig.helper.shortages() == [Shortage { scene: b, stock: large, blocks: 1 }]
    rig.finish()
  }
}

test "a secured finale that's put off keeps its untaken blocks from an earlier encore" {
  with Link = exchange_for(two_stocks) {
    var rig = Rig.new()
    booking = rig.book(finale, start: 10)
    encore = rig.book(scene(120, [(large, 3)]), start: 10)
    rig.begin()
    rig.run_to(50)
    expect rig.take_for(booking, large, 1) == 1
    rig.run_to(100)
    expect if each(true, false) {
      rig.helper.move_booking(booking, 150)
    } else {
      rig.helper.move(booking.scene, 150)
    }

    rig.run_to(101)
    expect rig.helper.state(booking) is :secured and rig.booked() == [30, 1]
    expect rig.helper.state(encore) is :waiting
    rig.run_to(120)
    expect rig.helper.state(encore) is :lapsed
    expect rig.helper.shortages() == [Shortage { scene: encore.scene, stock: large, blocks: 2 }]
    rig.run_to(150)
    expect rig.ready() == [0, 0]
    expect rig.take_for(booking, small, 30) == 30 and rig.take_for(booking, large, 2) == 1
    rig.run_to(151)
    expect rig.helper.state(booking) is :ended
    rig.finish()
  }
}

test "a secured finale that's brought forward isn't stocked as well, and ends sooner" {
  with Link = exchange_for(two_stocks) {
    var rig = Rig.new()
    booking = rig.book(finale, start: 10)
    rig.begin()
    rig.run_to(20)
    expect rig.helper.move_booking(booking, 25)
    rig.run_to(25)
    expect rig.helper.state(booking) is :secured
    expect rig.ready() == [0, 0] and rig.helper.free_size() == 30
    rig.run_to(26)
    expect rig.helper.state(booking) is :ended
    expect not rig.helper.move_booking(booking, 100)
    rig.run_to(28)
    expect rig.helper.free_size() == 100
    rig.finish()
  }
}

test "a lapsed booking that's moved is waiting at once, and may lapse again or be secured" {
  with Link = exchange_for(two_stocks) {
    var rig = Rig.new()
    booking = rig.book(scene(5, [(large, 2)]), start: 0)
    rig.begin()
    rig.run_to(3)
    expect rig.helper.state(booking) is :lapsed and rig.ready() == [0, 2]
    expect rig.helper.move_booking(booking, 6)
    expect rig.helper.state(booking) is :waiting
    rig.run_to(4)
    expect rig.helper.state(booking) is :lapsed and rig.ready() == [0, 2]
    expect rig.helper.move_booking(booking, 50)
    rig.run_to(5)
    expect rig.helper.state(booking) is :secured
    rig.run_to(7)
    expect rig.booked() == [0, 2] and rig.ready() == [0, 0] and rig.helper.free_size() == 60
    rig.finish()
  }
}

test "a waiting booking is tried, and lapses, by its new period" {
  with Link = exchange_for(two_stocks) {
    var rig = Rig.new()
    a = rig.book(scene(100, [(large, 4)]), start: 0)
    b = rig.book(scene(110, [(large, 2)]), start: 0)
    c = rig.book(scene(120, [(small, 10)]), start: 0)
    rig.begin()
    rig.run_to(20)
    expect [a, b, c].map(booking => rig.helper.state(booking)) == [:secured, :waiting, :waiting]
    expect rig.helper.move_booking(b, 130)
    rig.run_to(21)
    expect [a, b, c].map(booking => rig.helper.state(booking)) == [:secured, :waiting, :secured]
    expect rig.helper.move_booking(b, 25)
    rig.run_to(22)
    expect [a, b, c].map(booking => rig.helper.state(booking)) == [:secured, :lapsed, :secured]
    expect rig.helper.shortages() == [Shortage { scene: b.scene, stock: large, blocks: 2 }]
    rig.finish()
  }
}

test "a booking keeps its start, however far it's moved" {
  with Link = exchange_for(two_stocks) {
    var rig = Rig.start()
    booking = rig.book(Scene { ..finale, window: each(1, 0xffff_ffff) }, start: 10)
    expect rig.helper.move_booking(booking, each(19, 100, Size.largest()))
    rig.run_to(9)
    expect rig.helper.state(booking) is :waiting
    rig.run_to(10)
    expect rig.helper.state(booking) is :secured and rig.booked() == [30, 2]
    rig.finish()
  }
}

test "a refused move leaves a lapsed booking lapsed, and due in its period" {
  with Link = exchange_for(two_stocks) {
    var rig = Rig.start()
    booking = rig.book(scene(5, [(large, 2)]), start: 0)
    rig.run_to(3)
    expect not rig.helper.move_booking(booking, 2)
    expect rig.helper.state(booking) is :lapsed
    rig.run_to(5)
    expect rig.helper.state(booking) is :lapsed and rig.ready() == [0, 2]
    rig.finish()
  }
}

test "a withdrawn booking can't be moved, and doesn't move the one that takes its place" {
  with Link = exchange_for(Plan { ..two_stocks, max_bookings: 1 }) {
    var rig = Rig.start()
    first = rig.book(finale, start: 0)
    expect rig.helper.withdraw_booking(first)
    second = rig.book(finale, start: 0)
    expect not rig.helper.move_booking(first, 20)
    rig.run_to(100)
    expect rig.helper.state(first) is :ended and rig.helper.state(second) is :secured
    rig.finish()
  }
}

test "a late helper can put off a booking whose period only the audio thread has passed" {
  with Link = exchange_for(two_stocks) {
    var rig = Rig.start()
    booking = rig.book(finale, start: 10)
    rig.run_to(100)
    rig.stall_to(110)
    expect rig.helper.move_booking(booking, 150)
    rig.run_to(150)
    expect rig.take_for(booking, small, 30) == 30 and rig.take_for(booking, large, 2) == 2
    rig.finish()
  }
}
