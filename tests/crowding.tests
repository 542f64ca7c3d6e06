// Who ends up with a crowded heap's memory. This looks only at the stocks' levels, so it shares no
// arithmetic with the helper, as the plain allocator does.
import random
import reserves { Need, Plan, Scene }
import ./rig { Link, Rig, exchange_for, plan_of }

// The heap has little more than the minimums, and no forecast is ever forgotten.
fn crowded_plan(edit rng: random.Rng) -> Plan {
  stocks = List.filled_by(2 + rng.below(4), _ => {
    (u32(1 + rng.below([2, 10, 40][rng.below(3)])), rng.below(3))
  })

  least = stocks.sum(((size, minimum)) => size * max(minimum, 1))
  Plan { ..plan_of(u32(least + rng.below(20)), stocks), memory_periods: Size.largest() }
}

// If the blocks that are over these levels would make room for a stock that's under its own, they
// have to be called back. That leaves the room free, though it may be in pieces.
fn check_nothing_is_hoarded(rig: Rig, plan: Plan, levels: [Int]) {
  var over = 0, lacked_sizes = List<Int>()
  for stock, level in levels {
    size = Int(plan.stocks[stock].block_size)
    over += max(rig.audio.ready(stock) - level, 0) * size
    if rig.audio.ready(stock) < level { lacked_sizes.push(size) }
  }

  smallest = lacked_sizes.min() else return
  free = rig.helper.free_size()
  if smallest <= free + over { expect smallest <= free }
}

test "memory goes to the minimums, and then to scenes, before a forecast keeps any" (seed: Int) {
  var rng = random.new(seed)
  plan = crowded_plan(edit rng)
  minimums = plan.stocks.map(stock => Int(stock.minimum))
  with Link = exchange_for(plan) {
    var rig = Rig.start()
    for _ in 0..20 {
      for _ in 0..min(rng.below(4), rig.held.size) {
        rig.audio.give_back(rig.held.swap_remove(rng.below(rig.held.size)))
      }

      _ = rig.take(rng.below(minimums.size), rng.below(6))
      need = Need { stock: rng.below(minimums.size), blocks: rng.below(3) }
      scene = Scene { period: rig.audio.period + 5, needs: [need] }
      _ = rig.helper.announce(scene) catch e {
        expect e is :too_large
        continue
      }

      rig.run_to(scene.period)

      var promised = copy minimums
      promised[need.stock] += need.blocks
      check_nothing_is_hoarded(rig, plan, minimums)
      check_nothing_is_hoarded(rig, plan, promised)
    }

    rig.finish()
  }
}
