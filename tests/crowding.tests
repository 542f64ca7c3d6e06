// Who ends up with a crowded heap's memory. This looks only at the stocks' levels, so it shares no
// arithmetic with the helper, as the plain allocator does.
import random
import reserves { Need, Plan, Scene }
import ./rig { Link, Rig, exchange_for, plan_of }

// The heap has little more than the minimums, and no forecast is ever forgotten.
fn crowded_plan(edit rng: random.Rng) -> Plan {
  stocks = List.filled_by(2 + rng.below(4), _ => {
    (u32(1 + rng.below([2, 10, 40][rng.below(3)])), rng.below(3))
  })

  least = stocks.sum(((size, minimum)) => size * max(minimum, 1))
  Plan { ..plan_of(u32(least + rng.below(20)), stocks), memory_periods: Size.largest() }
}

// If the blocks that are over these levels would make room for a stock that's under its own, they
// have to be called back. That leaves the room free, though it may be in pieces.
fn check_nothing_is_hoarded(rig: Rig, plan: Plan, levels: [Int]) {
  var over = 0, lacked_sizes = List<Int>()
  for stock, level in levels {
    size = Int(plan.stocks[stock].block_size)
    over += max(rig.audio.ready(stock) - level, 0) * size
    if rig.audio.ready(stock) < level { lacked_sizes.push(size) }
  }

  smallest = lacked_sizes.min() else return
  free = rig.helper.free_size()
  if smallest <= free + over { expect smallest <= free }
}

test "memory goes to the minimums, and then to scenes, before a forecast keeps any" (seed: Int) {
  var rng = random.new(seed)
  plan = crowded_plan(edit rng)
  minimums = plan.stocks.map(stock => Int(stock.minimum))
  with Link = exchange_for(plan) {
    var rig = Rig.start()
    for _ in 0..20 {
      for _ in 0..min(rng.below(4), rig.held.size) {
        rig.audio.give_back(rig.held.swap_remove(rng.below(rig.held.size)))
      }

      _ = rig.take(rng.below(minimums.size), rng.below(6))
      need = Need { stock: rng.below(minimums.size), blocks: rng.below(3) }
      scene = Scene { period: rig.audio.period + 5, needs: [need] }
      _ = rig.helper.announce(scene) catch e {
        expect e is :too_large
        continue
      }

      while rig.audio.period < scene.period { rig.next_period() }

      var promised = copy minimums
      promised[need.stock] += need.blocks
      check_nothing_is_hoarded(rig, plan, minimums)
      check_nothing_is_hoarded(rig, plan, promised)
    }

    rig.finish()
  }
}

// The rest are the cases of NOTES.md's open questions, with what they get today.

// Has stock 0's forecast take 100 blocks, and leaves every other one at the bottom of the stock.
fn scatter_forecast(edit rig: Rig) {
  _ = rig.take(0, 50)
  rig.next_period()
  expect rig.take(0, 100) == 100
  for at in reverse 0..50 { rig.audio.give_back(rig.held.remove(2 * at)) }
  rig.give_all_back()
}

test "a minimum that has forecast blocks in its way waits until they're forgotten" {
  with Link = exchange_for(plan_of(120, [(1, 0), (20, 1)])) {
    var rig = Rig.start()
    scatter_forecast(edit rig)
    expect rig.take(1, 1) == 1
    for _ in 0..201 { rig.next_period() }
    expect rig.audio.ready(1) == 0 and rig.helper.free_size() == 40

    rig.next_period()
    expect rig.audio.ready(1) == 1
    rig.finish()
  }
}
