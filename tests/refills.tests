import reserves { Exchange, Need, Plan, Scene }
import sim
import tasks
import ./rig { Link, Rig, exchange_for, plan_of }

test "stocks start at their minimums, even if the helper never runs" {
  with Link = Exchange<Int>.new(plan_of(100, [(10, 3), (5, 2)]), 0) {
    audio = try Link.take_audio()
    expect audio.ready(0) == 3 and audio.ready(1) == 2
  }
}

test "each end can be taken only once" {
  with Link = Exchange<Int>.new(plan_of(100, [(10, 3)]), 0) {
    expect Link.take_audio() is not none and Link.take_audio() is none
    expect Link.take_helper() is not none and Link.take_helper() is none
  }
}

test "a plan that can't work is refused" {
  expect Exchange<Int>.new(plan_of(100, [(10, 11)]), 0) fails :minimums_too_large
}

test "what a period takes is replaced before the next" {
  with Link = exchange_for(plan_of(100, [(10, 3)])) {
    var rig = Rig.start()
    expect rig.take(0, 4) == 3
    rig.next_period()
    expect rig.audio.ready(0) >= 3 and rig.audio.late_periods == 0
    rig.finish()
  }
}

test "a surplus goes back to the heap" {
  with Link = exchange_for(plan_of(100, [(10, 3)])) {
    var rig = Rig.start()
    expect rig.take(0, 3) == 3
    rig.next_period()
    rig.give_all_back()
    for _ in 0..300 { rig.next_period() }
    expect rig.audio.ready(0) == 3 and rig.helper.free_size() == 70
    rig.finish()
  }
}

test "periods go on while the helper is late, and its answer is used when it comes" {
  with Link = exchange_for(plan_of(100, [(10, 3)])) {
    var rig = Rig.start()
    for _ in 0..5 {
      expect rig.take(0, 3) == 3
      rig.give_all_back()
      rig.audio.end_period(Link)
      rig.audio.begin_period(Link)
    }

    expect rig.audio.late_periods == 5
    expect rig.helper.serve(Link) and not rig.helper.serve(Link)
    expect rig.take(0, 3) == 3
    rig.next_period()
    expect rig.audio.ready(0) >= 3 and rig.audio.late_periods == 5
    rig.finish()
  }
}

test "an end that's used with another exchange panics" {
  sim.allow_panics(1)
  plan = plan_of(100, [(10, 3)])
  expect tasks.isolated(() => {
    var audio = with Link = exchange_for(plan) { Link.take_audio() else return }
    with Link = exchange_for(plan) { audio.begin_period(Link) }
  }) fails tasks.StopReport { reason: :panic, .. }
}

test "a stock that uses up the heap can't take another's minimum" {
  with Link = exchange_for(plan_of(100, [(10, 4), (10, 2)])) {
    var rig = Rig.start()
    for _ in 0..10 {
      _ = rig.take(0, 4)
      rig.next_period()
    }

    expect rig.audio.ready(0) == 0 and rig.audio.ready(1) == 2
    rig.finish()
  }
}

test "a stock that's under its minimum keeps the blocks that come back to it" {
  with Link = exchange_for(plan_of(60, [(10, 4), (10, 2)])) {
    var rig = Rig.start()
    expect rig.take(0, 4) == 4 and rig.take(1, 2) == 2
    rig.next_period()
    rig.audio.give_back(rig.held.remove(5))
    for _ in 0..3 { rig.next_period() }
    expect rig.audio.ready(0) == 0 and rig.audio.ready(1) == 1
    rig.finish()
  }
}

test "one batch can carry the whole heap, in the smallest blocks or in several sizes" {
  (small, large) = each((100, 0), (50, 25), (0, 50))
  with Link = exchange_for(Plan { ..plan_of(100, [(2, 0), (1, 0)]), memory_periods: 0 }) {
    var rig = Rig.start()
    needs = [Need { stock: 0, blocks: large }, Need { stock: 1, blocks: small }]
    _ = rig.announce(Scene { period: 1, needs })
    rig.next_period()
    expect rig.audio.ready(0) == large and rig.audio.ready(1) == small

    for _ in 0..2 { rig.next_period() }
    expect rig.helper.free_size() == 100
    rig.finish()
  }
}

test "forecast blocks are called back for a minimum, when a later stock is holding its own" {
  with Link = exchange_for(plan_of(170, [(20, 2), (100, 1), (1, 0)])) {
    var rig = Rig.start()
    _ = rig.take(2, 15)
    rig.next_period()
    expect rig.audio.ready(2) == 30 and rig.take(0, 2) == 2

    for _ in 0..2 { rig.next_period() }
    expect [0, 1, 2].map(stock => rig.audio.ready(stock)) == [1, 1, 10]
    rig.finish()
  }
}
