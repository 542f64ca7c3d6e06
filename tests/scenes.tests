import reserves { Plan, Scene, Shortage }
import ./rig { Link, Rig, exchange_for, plan_of }
import ./setups { hold_small_blocks, scene, stock_small_blocks, two_stocks }

test "a scene's needs are in stock from its lead until its window ends" {
  with Link = exchange_for(Plan { ..plan_of(1000, [(10, 1)]), lead_periods: 2 }) {
    var rig = Rig.start(), levels = List<Int>()
    _ = rig.announce(Scene { ..scene(4, [(0, 20)]), window: 2 })
    for _ in 0..8 {
      levels.push(rig.audio.ready(0))
      rig.next_period()
    }

    // The helper lowers the target for period 6, and the surplus leaves when that ends.
    expect levels == [1, 1, 21, 21, 21, 21, 21, 1]
    rig.finish()
  }
}

test "a scene can be prepared for the very first period" {
  with Link = exchange_for(plan_of(1000, [(10, 1)])) {
    var audio = try Link.take_audio(), helper = try Link.take_helper()
    _ = helper.announce(scene(0, [(0, 5)]))
    expect helper.serve(Link)
    audio.begin_period(Link)
    expect audio.ready(0) == 6
  }
}

test "a scene that can't be served is refused when it's announced" {
  with Link = exchange_for(plan_of(100, [(10, 4)])) {
    var rig = Rig.start()
    rig.next_period()
    expect rig.helper.announce(scene(0, [(0, 1)])) fails :already_over
    expect rig.helper.announce(scene(1, [(1, 1)])) fails :unknown_stock(1)
    expect rig.helper.announce(scene(1, [(-1, 1)])) fails :unknown_stock(-1)
    expect rig.helper.announce(scene(1, [(0, 7)])) fails :too_large
    expect rig.helper.announce(scene(1, [(0, Size.largest())])) fails :too_large
    expect rig.helper.announce(Scene {
      ..scene(Size.largest(), [(0, 6)]),
      window: 0xffff_ffff,
    }) succeeds

    rig.next_period()
    expect rig.audio.ready(0) == 4
    rig.finish()
  }
}

test "a withdrawn scene's blocks go back" {
  with Link = exchange_for(plan_of(100, [(10, 1)])) {
    var rig = Rig.start()
    id = rig.announce(scene(8, [(0, 5)]))
    rig.next_period()
    expect rig.audio.ready(0) == 6
    expect rig.helper.withdraw(id) and not rig.helper.withdraw(id)
    for _ in 0..2 { rig.next_period() }
    expect rig.audio.ready(0) == 1
    rig.finish()
  }
}

test "the earlier scene is served first, whenever it was announced" {
  with Link = exchange_for(plan_of(100, [(10, 0), (10, 0)])) {
    var rig = Rig.start()
    later = rig.announce(scene(6, [(0, 7)]))
    _ = rig.announce(scene(5, [(1, 7)]))
    rig.next_period()
    expect rig.audio.ready(0) == 3 and rig.audio.ready(1) == 7
    expect rig.helper.shortages() == [Shortage { scene: later, stock: 0, blocks: 4 }]
    rig.finish()
  }
}

test "a scene takes back just as much forecast stock as it needs" {
  with Link = exchange_for(two_stocks) {
    var rig = Rig.start()
    stock_small_blocks(edit rig)
    expect rig.audio.ready(0) == 100

    _ = rig.announce(scene(5, [(1, 3)]))
    while rig.audio.period < 5 {
      rig.next_period()
      expect rig.audio.ready(0) >= 40
    }

    expect rig.audio.ready(0) == 40 and rig.audio.ready(1) == 3
    expect rig.helper.shortages().is_empty()
    rig.finish()
  }
}

test "a scene gets its large block when forecast ones are scattered over the heap" {
  with Link = exchange_for(plan_of(100, [(1, 0), (50, 0)])) {
    var rig = Rig.start()
    hold_small_blocks(edit rig)

    // Every other block goes back first, so the top half of the stock is full of holes.
    for at in reverse 0..50 { rig.audio.give_back(rig.held.remove(2 * at)) }
    rig.give_all_back()

    _ = rig.announce(scene(6, [(1, 1)]))
    rig.run_to(6)
    expect rig.audio.ready(0) == 50 and rig.audio.ready(1) == 1
    rig.finish()
  }
}

test "a scene that's short never eats into a minimum, and forecasts resume after it" {
  with Link = exchange_for(plan_of(100, [(1, 5), (40, 1)])) {
    var rig = Rig.start()
    expect rig.take(1, 1) == 1 and rig.take(0, 5) == 5
    id = rig.announce(scene(4, [(1, 1)]))
    while rig.audio.period < 4 {
      rig.next_period()
      expect rig.audio.ready(0) == 5 and rig.audio.ready(1) == 1
      expect rig.helper.shortages() == [Shortage { scene: id, stock: 1, blocks: 1 }]
    }

    rig.next_period()
    expect rig.audio.ready(0) == 10 and rig.helper.shortages().is_empty()
    rig.finish()
  }
}

test "a shortage is reported as soon as a scene's blocks are called back for a minimum" {
  with Link = exchange_for(plan_of(100, [(10, 0), (40, 1)])) {
    var rig = Rig.start()
    id = rig.announce(scene(8, [(0, 6)]))
    rig.next_period()
    expect rig.take(1, 1) == 1
    rig.next_period()
    expect rig.audio.ready(0) == 6
    expect rig.helper.shortages() == [Shortage { scene: id, stock: 0, blocks: 4 }]
    rig.next_period()
    expect rig.audio.ready(0) == 2 and rig.audio.ready(1) == 1
    rig.finish()
  }
}

test "forecast blocks are called back for a scene, when the minimums don't all fit" {
  with Link = exchange_for(plan_of(170, [(40, 1), (100, 1), (1, 0), (10, 0)])) {
    var rig = Rig.start()
    _ = rig.take(2, 15)
    rig.next_period()
    expect rig.audio.ready(2) == 30 and rig.take(0, 1) == 1

    _ = rig.announce(scene(9, [(3, 2)]))
    rig.run_to(9)
    expect [0, 1, 2, 3].map(stock => rig.audio.ready(stock)) == [0, 1, 10, 2]
    expect rig.helper.shortages().is_empty()
    rig.finish()
  }
}
