// What a scene or a minimum can count on, whatever the act before did to the heap. This looks only
// at what a user sees.
import random
import reserves { Block, Need, Plan, Scene, SceneId, StockPlan }
import ./rig { Link, Rig, Timing, exchange_for, plan_of }

// The options are the defaults.
fn plan_without_minimums(edit rng: random.Rng) -> Plan {
  stocks = List.filled_by(2 + rng.below(4), _ => (u32(1 + rng.below([2, 10, 40][rng.below(3)])), 0))
  plan_of(u32(40 + rng.below(200)), stocks)
}

// The needs are in any order, may name a stock twice, and fit in the heap, often only just.
fn any_scene(plan: Plan, period: Size, edit rng: random.Rng) -> Scene {
  var left = Int(plan.heap_size), needs = List<Need>()
  for _ in 0..1 + rng.below(5) {
    stock = rng.below(plan.stocks.size)
    size = Int(plan.stocks[stock].block_size)
    blocks = rng.below(left / size + 1)
    needs.push(Need { stock, blocks })
    left -= blocks * size
  }

  Scene { period, needs }
}

fn give_some_back(edit rig: Rig, count: Int, edit rng: random.Rng) {
  for _ in 0..count {
    rig.audio.give_back(rig.held.swap_remove(rng.below(rig.held.size)))
  }
}

fn play_period(edit rig: Rig, plan: Plan, edit rng: random.Rng) {
  give_some_back(edit rig, rng.below(rig.held.size + 1), edit rng)
  for stock in 0..plan.stocks.size { _ = rig.take(stock, rng.below([1, 4, 40][rng.below(3)])) }
}

// Plays until a scene's lead, leaves the heap idle for that, and expects all the scene's blocks.
fn play_up_to(edit rig: Rig, plan: Plan, scene: Scene, edit rng: random.Rng) {
  while rig.audio.period < scene.period - plan.lead_periods {
    play_period(edit rig, plan, edit rng)
    rig.next_period()
  }

  // Later scenes come and go throughout the lead.
  give_some_back(edit rig, rig.held.size, edit rng)
  var later = List<SceneId>()
  timing = if rng.below(2) == 0 { Timing.within_periods } else { :between_periods }
  while rig.audio.period < scene.period {
    if rng.below(2) == 0 {
      later.push(rig.announce(any_scene(plan, scene.period + rng.below(4), edit rng)))
    }

    if rng.below(2) == 0 and not later.is_empty() { _ = rig.helper.withdraw(later.remove(0)) }
    _ = rig.run_at_pace(rig.audio.period + 1, 1, timing)
  }

  for need in scene.needs { expect rig.take(need.stock, need.blocks) == need.blocks }
  for id in later { _ = rig.helper.withdraw(id) }
  _ = rig.helper.serve(Link)
}

test "a scene gets all its blocks if it has an idle heap to itself for its lead" (seed: Int) {
  var rng = random.new(seed)
  plan = plan_without_minimums(edit rng)
  with Link = exchange_for(plan) {
    var rig = Rig.start()
    for _ in 0..6 {
      scene = any_scene(plan, rig.audio.period + plan.lead_periods + 2 + rng.below(6), edit rng)
      _ = rig.announce(scene)
      play_up_to(edit rig, plan, scene, edit rng)
    }

    rig.finish()
  }
}

test "a scene with an idle heap for its lead gets all its blocks after every move" (seed: Int) {
  var rng = random.new(seed)
  plan = plan_without_minimums(edit rng)
  with Link = exchange_for(plan) {
    var rig = Rig.start(), scene = any_scene(plan, 0, edit rng)
    id = rig.announce(scene)
    for _ in 0..6 {
      scene.period = rig.audio.period + plan.lead_periods + rng.below(12)
      expect rig.helper.move(id, scene.period)
      play_up_to(edit rig, plan, scene, edit rng)
    }

    rig.finish()
  }
}

test "a scene gets all its blocks, though others only make way just before its lead" (seed: Int) {
  var rng = random.new(seed)
  plan = plan_without_minimums(edit rng)
  with Link = exchange_for(plan) {
    var rig = Rig.start()
    for _ in 0..12 {
      scene = any_scene(plan, rig.audio.period + plan.lead_periods + 3 + rng.below(6), edit rng)
      first_period = scene.period - [0, 0, 1, 2][rng.below(4)]
      earlier = List.filled_by(1 + rng.below(2), _ => {
        rig.announce(any_scene(plan, first_period - rng.below(5), edit rng))
      })

      id = rig.announce(Scene { ..scene, period: first_period })
      while rig.audio.period < scene.period - plan.lead_periods - 1 {
        play_period(edit rig, plan, edit rng)
        rig.next_period()
      }

      // The changes are made in any order, each before or after the helper's last answer.
      give_some_back(edit rig, rig.held.size, edit rng)
      rig.audio.end_period(Link)
      var changed = earlier + if first_period == scene.period { [] } else { [id] }
      rng.shuffle(edit changed)
      for other in changed {
        if rng.below(2) == 0 { _ = rig.helper.serve(Link) }
        if other == id {
          expect rig.helper.move(id, scene.period)
        } else if rng.below(2) == 0 {
          expect rig.helper.withdraw(other)
        } else {
          expect rig.helper.move(other, scene.period + 1 + rng.below(3))
        }
      }

      _ = rig.helper.serve(Link)
      rig.audio.begin_period(Link)
      play_up_to(edit rig, plan, scene, edit rng)
      for other in earlier { _ = rig.helper.withdraw(other) }
    }

    rig.finish()
  }
}

test "a minimum is refilled within a few periods if only idle blocks are in its way" (seed: Int) {
  var rng = random.new(seed)
  act = Plan { ..plan_without_minimums(edit rng), heap_size: u32(150 + rng.below(200)) }
  (size, minimum) = (2 + rng.below(40), 1 + rng.below(2))
  kept = StockPlan { name: "kept", block_size: u32(size), minimum }
  stock = act.stocks.size
  with Link = exchange_for(Plan { ..act, stocks: act.stocks + [kept] }) {
    var rig = Rig.start(), taken = List<Block>()
    loop {
      // The act plays on the other stocks, and gives everything back.
      for _ in 0..1 + rng.below(6) {
        rig.next_period()
        play_period(edit rig, act, edit rng)
      }

      give_some_back(edit rig, rig.held.size, edit rng)
      taken.push(rig.audio.take(stock) else panic("it has its minimum"))

      // Wherever this stock's other blocks lie, one of the runs between them has to be long enough.
      others = taken.size + minimum - 1
      if act.heap_size - others * size <= (others + 1) * (size - 1) { break }
      for _ in 0..5 { rig.next_period() }
      expect rig.audio.ready(stock) >= minimum
    }

    rig.held.append(take taken)
    rig.finish()
  }
}
