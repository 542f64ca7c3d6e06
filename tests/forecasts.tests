import reserves { Plan }
import ./rig { Link, Rig, exchange_for, plan_of }

test "a stock holds twice its largest recent burst, and then forgets it" {
  with Link = exchange_for(Plan { ..plan_of(1000, [(10, 4)]), memory_periods: 3 }) {
    var rig = Rig.start(), levels = List<Int>()
    expect rig.take(0, 3) == 3
    rig.give_all_back()
    for _ in 0..6 {
      rig.next_period()
      levels.push(rig.audio.ready(0))
    }

    expect levels == [6, 6, 6, 6, 4, 4]
    rig.finish()
  }
}

test "refused requests count toward the forecast" {
  with Link = exchange_for(plan_of(1000, [(10, 0)])) {
    var rig = Rig.start()
    expect rig.take(0, 7) == 0
    rig.next_period()
    expect rig.audio.ready(0) == 14
    rig.finish()
  }
}

test "a scratch block that's taken again and again is a burst of one" {
  with Link = exchange_for(plan_of(1000, [(10, 1)])) {
    var rig = Rig.start()
    for _ in 0..50 {
      expect rig.take(0, 1) == 1
      rig.give_all_back()
    }

    rig.next_period()
    expect rig.audio.ready(0) == 2
    rig.finish()
  }
}

test "steady demand is never refused once it's known, however slow the helper is" {
  gap = each(1, 2, 5)
  with Link = exchange_for(plan_of(10_000, [(10, 0)])) {
    var rig = Rig.start()
    for period in 0..100 {
      got = rig.take(0, 3)
      expect got == 3 or period <= 3 * gap
      rig.stall_to(period + 1)
      if period % gap == 0 { _ = rig.helper.serve(Link) }
    }

    rig.finish()
  }
}

test "a stock that has hoarded the heap gives up its part to another" {
  with Link = exchange_for(plan_of(100, [(1, 0), (10, 0)])) {
    var rig = Rig.start()
    _ = rig.take(0, 5000)
    rig.next_period()
    expect rig.audio.ready(0) == 100

    _ = rig.take(1, 2)
    rig.next_period()
    rig.next_period()
    expect rig.audio.ready(0) == 60 and rig.audio.ready(1) == 4
    rig.finish()
  }
}
