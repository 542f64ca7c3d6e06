// The limits that README.md warns of. These show what a user meets today, and not what's wanted.
import reserves { Scene, SceneId, Shortage }
import ./rig { Link, Rig, exchange_for }
import ./setups { large, mid, runs_of, scattered, scene, small, stock_small_blocks, three_stocks }

fn large_ones(id: SceneId, blocks: Size) -> Shortage {
  Shortage { scene: id, stock: large, blocks }
}

test "after a fresh start, small blocks stay in the large ones' way, though callers clear it" {
  with Link = exchange_for(three_stocks()) {
    var rig = runs_of(11)
    id = rig.announce(scene(20, [(large, 2), (small, 40)]))
    rig.run_to(15)
    rig.give_all_back(:oldest_first)
    rig.run_to(20)
    expect rig.ready() == [40, 0, 0] and rig.helper.free_size() == 60
    expect rig.helper.shortages() == [large_ones(id, 2)]
    rig.finish()
  }
}

// Moves a scene for period 20 one period at a time to 40, and clears its way in period 30.
fn put_off_with_notice(edit rig: Rig, id: SceneId, notice: Int) {
  for period in 21..=40 {
    rig.run_to(period - notice)
    expect rig.helper.move(id, period)
    if rig.audio.period == 30 { rig.give_all_back(:oldest_first) }
  }

  rig.run_to(40)
}

test "a scene that's always put off to the very next period only gets what fits" {
  with Link = exchange_for(three_stocks()) {
    var rig = runs_of(10)
    id = rig.announce(scene(20, [(large, 2), (small, 40)]))
    put_off_with_notice(edit rig, id, notice: 1)
    expect rig.ready() == [40, 0, 0] and rig.helper.shortages() == [large_ones(id, 2)]
    rig.finish()
  }
}

test "a scene that's always put off to two periods ahead gets everything" {
  with Link = exchange_for(three_stocks()) {
    var rig = runs_of(10)
    id = rig.announce(scene(20, [(large, 2), (small, 40)]))
    put_off_with_notice(edit rig, id, notice: 2)
    expect rig.ready() == [60, 2, 0] and rig.helper.shortages().is_empty()
    rig.finish()
  }
}

test "a scene whose blocks have no run holds up a later scene's memory" {
  with Link = exchange_for(three_stocks()) {
    var rig = runs_of(10)
    a = rig.announce(scene(20, [(large, 2)]))
    b = rig.announce(scene(20, [(mid, 4)]))
    rig.run_to(20)
    expect rig.ready() == [0, 0, 0] and rig.helper.free_size() == 40
    expect rig.helper.shortages()
      == [large_ones(a, 2), Shortage { scene: b, stock: mid, blocks: 4 }]
    rig.finish()
  }
}

test "a scene that's put off can be in the way of one that's now earlier" {
  with Link = exchange_for(three_stocks()) {
    var rig = scattered(:newest_first)
    a = rig.announce(scene(20, [(small, 50)]))
    b = rig.announce(scene(21, [(large, 1), (small, 10)]))
    rig.run_to(16)
    expect rig.helper.move(a, 22)
    rig.run_to(21)
    expect rig.ready() == [60, 0, 0] and rig.helper.free_size() == 40
    expect rig.helper.shortages() == [large_ones(b, 1)]
    rig.finish()
  }
}

test "nothing clears the way for a forecast, until the one in its way is forgotten" {
  with Link = exchange_for(three_stocks()) {
    var rig = scattered(:newest_first)
    for period in 2..=202 {
      rig.run_to(period)
      expect rig.take(large, 1) == 0
    }

    expect rig.ready() == [60, 0, 0] and rig.helper.free_size() == 40
    rig.run_to(203)
    expect rig.take(large, 1) == 1 and rig.audio.refusals(large) == 201
    rig.finish()
  }
}

test "on a tight heap, a helper that serves every third period misses a scene" {
  with Link = exchange_for(three_stocks()) {
    var rig = scattered(:newest_first)
    id = rig.announce(scene(40, [(large, 1)]))
    pace = each(2, 3)
    _ = rig.run_at_pace(40, pace)
    if pace == 2 {
      expect rig.audio.ready(large) == 1 and rig.helper.shortages().is_empty()
    } else {
      expect rig.audio.ready(large) == 0 and rig.helper.shortages() == [large_ones(id, 1)]
    }

    rig.finish()
  }
}

test "a scene with a long window is restocked after it has played, until it's withdrawn" {
  with Link = exchange_for(three_stocks()) {
    var rig = Rig.start()
    id = rig.announce(Scene { ..scene(20, [(large, 3)]), window: 50 })
    is_withdrawn = each(false, true)
    for period in 0..80 {
      for _ in 0..rig.take(small, 5) { rig.audio.give_back(rig.held.remove(rig.held.size - 1)) }
      if period == 20 {
        expect rig.take(large, 3) == 3
        if is_withdrawn { expect rig.helper.withdraw(id) }
      }

      rig.next_period()
    }

    expect rig.audio.refusals(small) == if is_withdrawn { 5 } else { 245 }
    rig.finish()
  }
}

test "a scene that comes too soon for room to be made is only short of its large blocks" {
  with Link = exchange_for(three_stocks()) {
    var rig = Rig.start()
    stock_small_blocks(edit rig)
    expect rig.take(small, 40) == 40
    id = rig.announce(scene(2, [(large, 3), (small, 30)]))
    rig.run_to(2)
    expect rig.ready() == [60, 0, 0] and rig.helper.shortages() == [large_ones(id, 3)]
    rig.finish()
  }
}
