// What a scene gets when it can't have all of its blocks. The drawn shows at the end make a user's
// calls, but they also try a copy of the heap, to see what it still has room for.
import random
import ./reserves { Need, Plan, Scene, SceneId, Shortage, StockPlan }
import ./src/heap { SharedHeap }
import ./tests/rig { Link, Rig, Timing, exchange_for, plan_of }
import ./tests/setups { large, mid, runs_of, scene, small, three_stocks }

fn announce_in_either_order(edit rig: Rig, period: Size, needs: [(Int, Int)]) -> SceneId {
  rig.announce(scene(period, if each(true, false) { needs } else { needs.reversed() }))
}

test "a scene gets its small blocks though its large ones have no run, at any steady pace" {
  with Link = exchange_for(three_stocks()) {
    var rig = runs_of(10)
    id = announce_in_either_order(edit rig, 20, [(large, 2), (small, 30)])
    _ = rig.run_at_pace(20, pace: each(1..=4), timing: each(Timing.all))
    expect rig.audio.ready(small) >= 30
    expect rig.helper.shortages() == [Shortage { scene: id, stock: large, blocks: 2 }]
    rig.finish()
  }
}

fn expect_all_once_cleared(edit rig: Rig, cleared_in: Size) {
  rig.run_to(cleared_in)
  rig.give_all_back()
  rig.run_to(20)
  expect rig.audio.ready(large) == 2 and rig.audio.ready(small) >= 40
  expect rig.helper.shortages().is_empty()
}

test "a scene's small blocks don't cost it the large ones if callers clear the way in time" {
  with Link = exchange_for(three_stocks()) {
    var rig = runs_of(10)
    _ = announce_in_either_order(edit rig, 20, [(large, 2), (small, 40)])
    expect_all_once_cleared(edit rig, each(12..=18))
    rig.finish()
  }
}

test "a scene that lists its large blocks first keeps their memory free until its last answer" {
  with Link = exchange_for(three_stocks()) {
    var rig = runs_of(10)
    _ = rig.announce(scene(20, [(large, 2), (small, 40)]))
    expect_all_once_cleared(edit rig, 19)
    rig.finish()
  }
}

test "after a fresh start, a scene gets every block that there's a free run for" {
  with Link = exchange_for(three_stocks(mid_size: 15)) {
    var rig = runs_of(15)
    id = announce_in_either_order(edit rig, 20, [(large, 1), (mid, 4)])
    for period in 15..=20 {
      rig.run_to(period)
      expect rig.audio.ready(mid) == 4
      expect rig.helper.shortages() == [Shortage { scene: id, stock: large, blocks: 1 }]
    }

    rig.finish()
  }
}

test "a later scene's blocks don't cost an earlier one a block when they're placed again" {
  with Link = exchange_for(three_stocks()) {
    var rig = runs_of(17)
    id = announce_in_either_order(edit rig, 20, [(mid, 4), (large, 3)])
    _ = rig.announce(scene(21, [(small, 8)]))
    rig.run_to(20)
    expect rig.audio.ready(mid) == 4
    expect rig.helper.shortages().filter(shortage => shortage.scene == id)
      == [Shortage { scene: id, stock: large, blocks: 3 }]

    rig.run_to(21)
    expect rig.audio.ready(small) >= 8
    rig.finish()
  }
}

test "a later scene stays out of the runs that an earlier one is keeping free" {
  with Link = exchange_for(three_stocks()) {
    var rig = runs_of(17)
    _ = rig.announce(scene(20, [(large, 3), (mid, 3)]))
    _ = rig.announce(scene(21, [(small, 8)]))
    rig.run_to(15)
    expect rig.audio.ready(small) == 0
    rig.give_all_back()
    rig.run_to(20)
    expect rig.audio.ready(large) == 3 and rig.audio.ready(mid) == 3 and rig.audio.ready(small) >= 8
    rig.finish()
  }
}

test "what a scene's large blocks have no run for goes to the largest of the rest first" {
  with Link = exchange_for(three_stocks(mid_size: 7)) {
    var rig = runs_of(10)
    rest = each([(small, 12), (mid, 4)], [(mid, 4), (small, 12)])
    id = rig.announce(scene(20, [(large, 2), rest[0], rest[1]]))
    rig.run_to(20)
    expect rig.helper.shortages() == [Shortage { scene: id, stock: large, blocks: 2 }]
    rig.finish()
  }
}

test "scenes that come at once get the whole heap, though they need more blocks than it holds" {
  with Link = exchange_for(three_stocks()) {
    var rig = Rig.start()
    _ = rig.announce(scene(1, [(small, 30)]))
    id = rig.announce(scene(1, [(small, 100)]))
    rig.next_period()
    expect rig.audio.ready(small) == 100
    expect rig.helper.shortages() == [Shortage { scene: id, stock: small, blocks: 30 }]
    rig.finish()
  }
}

// Stock 0 has blocks of 1, so the heap's units are items.
fn plan_with_unit_stock(stock_count: Int, largest_minimum: Int, edit rng: random.Rng) -> Plan {
  others = List.filled_by(stock_count - 1, _ => {
    (u32(1 + rng.below([4, 12, 24][rng.below(3)])), rng.below(largest_minimum + 1))
  })

  plan_of(u32(100 + rng.below(60)), [(u32(1), 0)] + others)
}

// Takes all of stock 0 that's ready, and asks for more. Stretches of what's held then go back,
// which are often just as long as one stock's blocks.
fn leave_in_pieces(edit rig: Rig, plan: Plan, edit rng: random.Rng) {
  _ = rig.take(0, 160)
  rig.held.sort_by_int(block => block.start)
  size = Int(plan.stocks[rng.below(plan.stocks.size)].block_size)
  spread = [1, 1, 4, 24][rng.below(4)]
  var at = 0
  while at < rig.held.size {
    for _ in 0..min(size + rng.below(spread), rig.held.size - at) {
      rig.audio.give_back(rig.held.remove(at))
    }

    at += 1 + rng.below(16)
  }
}

fn any_need(plan: Plan, stock: Int, edit rng: random.Rng) -> Need {
  Need { stock, blocks: rng.below(60 / plan.stocks[stock].block_size + 1) }
}

// This takes the block from a copy of the heap.
fn can_supply(take heap: SharedHeap, stock: StockPlan) -> Bool {
  var starts = [u32(0)]
  heap.allocate(stock.block_size, edit starts) == 1
}

test "by its period, the earliest scene that's short lacks nothing that has a run" (seed: Int) {
  var rng = random.new(seed)
  plan = plan_with_unit_stock(4, largest_minimum: rng.below(2), edit rng)
  pace = 1 + rng.below(3)
  with Link = exchange_for(plan) {
    var rig = Rig.start(), periods = Map<SceneId, Size>()
    for swap in 0..40 {
      if rng.below(6) == 0 { leave_in_pieces(edit rig, plan, edit rng) }
      if rng.below(6) == 0 { _ = rig.take(rng.below(4), 1) }
      if swap > 0 and rng.below(4) == 0 {
        needs = List.filled_by(1 + rng.below(4), _ => any_need(plan, rng.below(4), edit rng))
        period = rig.audio.period + rng.below(14)
        id = rig.helper.announce(Scene { period, needs, window: u32(1 + rng.below(2)) }) catch e {
          expect e is :too_large
          continue
        }

        periods[id] = period
      }

      rig.stall_to(rig.audio.period + pace - 1)
      rig.next_period()

      first = rig.helper.shortages().first()?.scene else continue
      is_last_answer = periods.get(first) is some(period) and period < rig.audio.period + pace
      has_minimums = every at, stock in plan.stocks { rig.audio.ready(at) >= stock.minimum }
      if not (is_last_answer and has_minimums) { continue }
      for shortage in rig.helper.shortages().filter(shortage => shortage.scene == first) {
        expect not can_supply(rig.helper.heap, plan.stocks[shortage.stock])
      }
    }

    rig.finish()
  }
}

// Frees the blocks on top of a stock in a copy of the heap, and leaves the stock as it was.
fn free_newest(edit heap: SharedHeap, edit rig: Rig, stock: Int, count: Int) {
  expect rig.take(stock, count) == count
  for _ in 0..count {
    block = rig.held.pop() else panic("it was just taken")
    heap.free(block.size, [block.start])
    rig.audio.give_back(take block)
  }
}

test "no scene is given blocks while an earlier one lacks a block that has a run" (seed: Int) {
  var rng = random.new(seed)
  plan = plan_with_unit_stock(10, largest_minimum: 0, edit rng)
  with Link = exchange_for(plan) {
    var rig = Rig.start()
    _ = rig.take(0, 160)
    rig.next_period()
    leave_in_pieces(edit rig, plan, edit rng)

    // Each scene has three stocks to itself, so it's plain whose a block is.
    var scenes = List<Scene>(), period = 12
    for first in [1, 4, 7] {
      var needs = [first, first + 1, first + 2].map(stock => any_need(plan, stock, edit rng))
      while needs.sum(need => need.blocks * plan.stocks[need.stock].block_size) > plan.heap_size {
        _ = needs.pop()
      }

      _ = rig.announce(Scene { period, needs })
      scenes.push(Scene { period, needs })
      period += rng.below(3)
    }

    while rig.audio.period < scenes[0].period {
      if rng.below(8) == 0 { leave_in_pieces(edit rig, plan, edit rng) }
      rig.audio.end_period(Link)
      before = List.filled_by(10, stock => rig.audio.ready(stock))
      rig.begin()

      // For each scene, this is the heap without the blocks that later ones have just been given.
      var heap = copy rig.helper.heap
      for scene in reverse scenes {
        if scene.period > rig.audio.period + plan.lead_periods { continue }
        if heap.free_units > rig.helper.free_size() {
          for need in scene.needs.filter(need => rig.audio.ready(need.stock) < need.blocks) {
            expect not can_supply(heap, plan.stocks[need.stock])
          }
        }

        for Need { stock, .. } in scene.needs {
          free_newest(edit heap, edit rig, stock, rig.audio.ready(stock) - before[stock])
        }
      }
    }

    rig.finish()
  }
}
