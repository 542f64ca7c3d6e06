// Idle blocks that are in a large block's way.
import random
import reserves { Plan, Shortage }
import ./rig { Link, Rig, Timing, exchange_for, plan_of }
import ./setups { large, pinned, scattered, scene, small, two_stocks }

test "a scene lists the large block that callers' blocks are in the way of" {
  with Link = exchange_for(two_stocks) {
    var rig = pinned()
    id = rig.announce(scene(20, [(large, 1), (small, 30)]))
    rig.run_to(20)
    expect rig.audio.ready(small) >= 30 and rig.audio.ready(large) == 0
    expect rig.helper.shortages() == [Shortage { scene: id, stock: large, blocks: 1 }]
    rig.finish()
  }
}

test "a scene gets its large block when its own small ones are in the way" {
  with Link = exchange_for(two_stocks) {
    var rig = scattered()
    needs = [(large, 1), (small, 50)]
    _ = rig.announce(scene(20, if each(true, false) { needs } else { needs.reversed() }))
    rig.run_to(20)
    expect rig.audio.ready(large) == 1 and rig.audio.ready(small) >= 50
    expect rig.helper.shortages().is_empty()
    rig.finish()
  }
}

test "a scene gets its large block when a later scene's small ones are in the way" {
  with Link = exchange_for(two_stocks) {
    var rig = scattered()
    _ = rig.announce(scene(20, [(large, 1)]))
    _ = rig.announce(scene(21, [(small, 50)]))
    rig.run_to(20)
    expect rig.audio.ready(large) == 1 and rig.helper.shortages().is_empty()

    rig.next_period()
    expect rig.audio.ready(small) >= 50
    rig.finish()
  }
}

test "an earlier scene keeps its blocks, though they're in a later one's way" {
  with Link = exchange_for(two_stocks) {
    var rig = scattered()
    _ = rig.announce(scene(20, [(small, 50)]))
    _ = rig.announce(scene(21, [(large, 1)]))
    for _ in 2..=20 {
      rig.next_period()
      expect rig.audio.ready(small) >= 50
    }

    rig.finish()
  }
}

test "a slow helper doesn't call back what it has no time to restock" {
  with Link = exchange_for(two_stocks) {
    var rig = scattered()
    _ = rig.announce(scene(20, [(large, 1), (small, 50)]))
    _ = rig.run_at_pace(20, pace: each(2, 3, 4))
    expect rig.audio.ready(small) >= 50
    rig.finish()
  }
}

test "the next act gets its delay lines once the last has given everything back" {
  with Link = exchange_for(plan_of(1_000_000, [(64, 0), (480, 0), (96_000, 0)])) {
    var rig = Rig.start(), rng = random.new(each(0..4))
    for burst in [0, 500, 1000, 2000, 4000] {
      rig.next_period()
      _ = rig.take(0, burst) + rig.take(1, burst / 8)
    }

    while not rig.held.is_empty() {
      rig.audio.give_back(rig.held.swap_remove(rng.below(rig.held.size)))
    }

    // These come to 565,760 samples.
    needs = [(0, 1340), (1, 200), (2, 4)]
    _ = rig.announce(scene(20, needs))
    rig.run_to(20)
    for (stock, blocks) in needs { expect rig.audio.ready(stock) >= blocks }
    rig.finish()
  }
}

// Runs to a period, and returns those on the way in which a stock's blocks were listed as short.
fn periods_short(edit rig: Rig, stock: Int, until: Size) -> List<Int> {
  var periods = List<Int>()
  while rig.audio.period < until {
    rig.next_period()
    if rig.helper.shortages().any(each => each.stock == stock) { periods.push(rig.audio.period) }
  }

  periods
}

test "a fresh start lists what it calls back, but not an earlier scene's blocks or a minimum" {
  with Link = exchange_for(plan_of(100, [(1, 5), (20, 0)])) {
    var rig = Rig.start()
    _ = rig.take(small, 50)
    rig.give_all_back()
    rig.next_period()
    expect rig.take(small, 100) == 100
    rig.give_every_other_back()
    _ = rig.announce(scene(7, [(small, 3)]))
    id = rig.announce(scene(7, [(small, 4), (large, 1)]))
    later = rig.announce(scene(8, [(small, 6)]))
    rig.run_to(4)
    expect rig.helper.shortages() == [
      Shortage { scene: id, stock: small, blocks: 4 },
      Shortage { scene: id, stock: large, blocks: 1 },
      Shortage { scene: later, stock: small, blocks: 6 },
    ]

    rig.audio.end_period(Link)
    expect rig.audio.ready(small) == 5 + 3
    rig.finish()
  }
}

test "a scene that's still short gets no second fresh start" {
  with Link = exchange_for(two_stocks) {
    var rig = pinned()
    _ = rig.announce(scene(20, [(large, 1), (small, 30)]))
    expect periods_short(edit rig, small, 20) == [13]
    rig.finish()
  }
}

test "a scene that's put off after its fresh start gets all its blocks from an idle heap" {
  with Link = exchange_for(two_stocks) {
    var rig = scattered()
    id = rig.announce(scene(20, [(large, 1), (small, 50)]))
    rig.run_to(19)
    expect rig.helper.move(id, 60)

    // The band plays on, and scatters the small blocks again.
    rig.run_to(30)
    expect rig.take(small, 100) == 100
    rig.give_every_other_back()
    rig.give_all_back()
    rig.run_to(60)
    expect rig.audio.ready(large) == 1 and rig.audio.ready(small) >= 50
    rig.finish()
  }
}

test "a moved scene only gets another fresh start if its last was before its new lead" {
  with Link = exchange_for(two_stocks) {
    var rig = pinned()
    id = rig.announce(scene(20, [(large, 1), (small, 30)]))
    expect periods_short(edit rig, small, 15) == [13]
    period = each(18..=22)
    expect rig.helper.move(id, period)
    calls = periods_short(edit rig, small, period)
    expect if period == 22 { calls == [16] } else { calls.is_empty() }
    rig.finish()
  }
}

// Has the helper answer for period 15, and then makes a change just before that begins, or after.
fn change_as_15_begins(edit rig: Rig, change: fn(edit Rig)) {
  rig.run_to(14)
  rig.audio.end_period(Link)
  expect rig.helper.serve(Link)
  is_before = each(true, false)
  if is_before { change(edit rig) }
  rig.audio.begin_period(Link)
  if not is_before { change(edit rig) }
}

test "a scene gets all its blocks if those ahead of it are withdrawn as its lead begins" {
  with Link = exchange_for(two_stocks) {
    var rig = scattered(:newest_first)
    a = rig.announce(scene(20, [(small, 50)]))
    b = rig.announce(scene(20, [(large, 1), (small, 5)]))
    _ = rig.announce(scene(23, [(large, 1), (small, 50)]))
    change_as_15_begins(edit rig, (edit live) => {
      for id in each([a, b], [b, a]) { expect live.helper.withdraw(id) }
    })

    rig.run_to(23)
    expect rig.audio.ready(large) == 1 and rig.audio.ready(small) >= 50
    expect rig.helper.shortages().is_empty()
    rig.finish()
  }
}

test "a scene gets all its blocks if it's moved to exactly a full lead ahead" {
  with Link = exchange_for(two_stocks) {
    var rig = scattered(:newest_first)
    a = rig.announce(scene(20, [(small, 50)]))
    b = rig.announce(scene(21, [(large, 1), (small, 10)]))
    change_as_15_begins(edit rig, (edit live) => {
      for (id, period) in each([(a, 24), (b, 23)], [(b, 23), (a, 24)]) {
        expect live.helper.move(id, period)
      }
    })

    rig.run_to(23)
    expect rig.audio.ready(large) == 1 and rig.audio.ready(small) >= 60
    expect rig.helper.shortages().is_empty()
    rig.finish()
  }
}

test "a scene that's put off in every period gets as much as one that's never moved" {
  with Link = exchange_for(two_stocks) {
    is_pinned = each(true, false)
    var rig = if is_pinned { pinned() } else { scattered() }
    id = rig.announce(scene(20, [(large, 1), (small, 50)]))
    ahead = each(1..=9)
    for period in 21..=40 {
      rig.run_to(period - ahead)
      expect rig.helper.move(id, period)
    }

    rig.run_to(40)
    expect rig.audio.ready(large) == Int(not is_pinned) and rig.audio.ready(small) >= 50
    rig.finish()
  }
}

test "a scene keeps its blocks if calling back the forecasts is enough" {
  with Link = exchange_for(two_stocks) {
    var rig = scattered()
    _ = rig.announce(scene(20, [(large, 1), (small, 10)]))
    expect periods_short(edit rig, small, 20).is_empty() and rig.audio.ready(large) == 1
    rig.finish()
  }
}

test "a fresh start is saved while there's nothing to call back" {
  with Link = exchange_for(two_stocks) {
    var rig = pinned()
    _ = rig.announce(scene(20, [(large, 1)]))
    rig.run_to(15)

    _ = rig.announce(scene(21, [(small, 30)]))
    expect periods_short(edit rig, small, 20) == [16]
    rig.finish()
  }
}

test "a fresh start is made just when there's time to restock" {
  pace = each(1..=4)
  timing = each(Timing.all)
  period = each(2..=20)
  with Link = exchange_for(Plan { ..two_stocks, lead_periods: 20 }) {
    var rig = scattered()
    _ = rig.announce(scene(period, [(large, 1), (small, 50)]))
    answers = rig.run_at_pace(period, pace, timing)

    // The answers call back some of the forecast, then the rest, then the scene's blocks, and the
    // fourth restocks.
    expect rig.audio.ready(small) >= 50 and rig.audio.ready(large) == Int(answers >= 4)
    rig.finish()
  }
}

test "a scene that's still short is stocked with what fits, however its needs were listed" {
  with Link = exchange_for(two_stocks) {
    var rig = pinned()
    needs = each([(large, 1), (small, 50)], [(large, 2), (small, 30)])
    id = rig.announce(scene(20, if each(true, false) { needs } else { needs.reversed() }))
    rig.run_to(16)
    for _ in 17..=20 {
      rig.next_period()
      expect rig.audio.ready(small) >= needs[1].1
      expect rig.helper.shortages() == [Shortage { scene: id, stock: large, blocks: needs[0].1 }]
    }

    rig.finish()
  }
}

fn large_minimum() -> Plan { plan_of(120, [(1, 0), (20, 1)]) }

test "a minimum is refilled from behind forecast blocks, and the forecasts come back" {
  with Link = exchange_for(large_minimum()) {
    var rig = scattered()
    expect rig.take(large, 1) == 1
    for period in 7..=20 {
      rig.run_to(period)
      expect rig.audio.ready(large) == 2 and rig.audio.ready(small) == 60
    }

    rig.finish()
  }
}

test "a minimum that callers' blocks are in the way of doesn't cost the others their forecasts" {
  with Link = exchange_for(large_minimum()) {
    var rig = pinned()
    expect rig.take(large, 1) == 1
    for period in 10..=190 {
      rig.run_to(period)
      expect rig.audio.ready(large) == 0 and rig.audio.ready(small) >= 30
    }

    rig.finish()
  }
}

// Runs to a period, and returns those on the way at whose end the small stock fell below a level.
fn periods_called_back(edit rig: Rig, level: Int, until: Size) -> List<Int> {
  var periods = List<Int>()
  while rig.audio.period < until {
    rig.audio.end_period(Link)
    if rig.audio.ready(small) < level { periods.push(rig.audio.period - 1) }
    rig.begin()
  }

  periods
}

test "after a call that didn't help, a minimum waits for memory_periods to make another" {
  with Link = exchange_for(Plan { ..large_minimum(), memory_periods: 10 }) {
    var rig = pinned(), calls = List<Int>()
    expect rig.take(large, 1) == 1
    while rig.audio.period < 30 {
      calls += periods_called_back(edit rig, 1, rig.audio.period + 1)

      // This keeps the forecast from being forgotten.
      for _ in 0..rig.take(small, 15) { rig.audio.give_back(rig.held.remove(rig.held.size - 1)) }
    }

    expect calls == [3, 14, 25]
    rig.finish()
  }
}

test "announced blocks stay, though they're in a minimum's way" {
  with Link = exchange_for(large_minimum()) {
    var rig = scattered()
    _ = rig.announce(scene(9, [(small, 50)]))
    expect rig.take(large, 1) == 1
    expect periods_called_back(edit rig, 50, 9).is_empty()
    expect rig.audio.ready(large) == 0 and rig.helper.shortages().is_empty()
    rig.finish()
  }
}
