// What a scene gets when it can't have all of its blocks.
import reserves { SceneId, Shortage }
import ./rig { Link, Rig, Timing, exchange_for }
import ./setups { large, mid, runs_of, scene, small, three_stocks }

fn announce_in_either_order(edit rig: Rig, period: Size, needs: [(Int, Int)]) -> SceneId {
  rig.announce(scene(period, if each(true, false) { needs } else { needs.reversed() }))
}

test "a scene gets its small blocks though its large ones have no run, at any steady pace" {
  with Link = exchange_for(three_stocks()) {
    var rig = runs_of(10)
    id = announce_in_either_order(edit rig, 20, [(large, 2), (small, 30)])
    _ = rig.run_at_pace(20, pace: each(1..=4), timing: each(Timing.all))
    expect rig.audio.ready(small) >= 30
    expect rig.helper.shortages() == [Shortage { scene: id, stock: large, blocks: 2 }]
    rig.finish()
  }
}

fn expect_all_once_cleared(edit rig: Rig, cleared_in: Size) {
  rig.run_to(cleared_in)
  rig.give_all_back()
  rig.run_to(20)
  expect rig.audio.ready(large) == 2 and rig.audio.ready(small) >= 40
  expect rig.helper.shortages().is_empty()
}

test "a scene's small blocks don't cost it the large ones if callers clear the way in time" {
  with Link = exchange_for(three_stocks()) {
    var rig = runs_of(10)
    _ = announce_in_either_order(edit rig, 20, [(large, 2), (small, 40)])
    expect_all_once_cleared(edit rig, each(12..=18))
    rig.finish()
  }
}

test "a scene that lists its large blocks first keeps their memory free until its last answer" {
  with Link = exchange_for(three_stocks()) {
    var rig = runs_of(10)
    _ = rig.announce(scene(20, [(large, 2), (small, 40)]))
    expect_all_once_cleared(edit rig, 19)
    rig.finish()
  }
}

test "after a fresh start, a scene gets every block that there's a free run for" {
  with Link = exchange_for(three_stocks(mid_size: 15)) {
    var rig = runs_of(15)
    id = announce_in_either_order(edit rig, 20, [(large, 1), (mid, 4)])
    for period in 15..=20 {
      rig.run_to(period)
      expect rig.audio.ready(mid) == 4
      expect rig.helper.shortages() == [Shortage { scene: id, stock: large, blocks: 1 }]
    }

    rig.finish()
  }
}

test "a later scene's blocks don't cost an earlier one a block when they're placed again" {
  with Link = exchange_for(three_stocks()) {
    var rig = runs_of(17)
    id = announce_in_either_order(edit rig, 20, [(mid, 4), (large, 3)])
    _ = rig.announce(scene(21, [(small, 8)]))
    rig.run_to(20)
    expect rig.audio.ready(mid) == 4
    expect rig.helper.shortages().filter(shortage => shortage.scene == id)
      == [Shortage { scene: id, stock: large, blocks: 3 }]

    rig.run_to(21)
    expect rig.audio.ready(small) >= 8
    rig.finish()
  }
}

test "a later scene stays out of the runs that an earlier one is keeping free" {
  with Link = exchange_for(three_stocks()) {
    var rig = runs_of(17)
    _ = rig.announce(scene(20, [(large, 3), (mid, 3)]))
    _ = rig.announce(scene(21, [(small, 8)]))
    rig.run_to(15)
    expect rig.audio.ready(small) == 0
    rig.give_all_back()
    rig.run_to(20)
    expect rig.audio.ready(large) == 3 and rig.audio.ready(mid) == 3 and rig.audio.ready(small) >= 8
    rig.finish()
  }
}

test "what a scene's large blocks have no run for goes to the largest of the rest first" {
  with Link = exchange_for(three_stocks(mid_size: 7)) {
    var rig = runs_of(10)
    rest = each([(small, 12), (mid, 4)], [(mid, 4), (small, 12)])
    id = rig.announce(scene(20, [(large, 2), rest[0], rest[1]]))
    rig.run_to(20)
    expect rig.helper.shortages() == [Shortage { scene: id, stock: large, blocks: 2 }]
    rig.finish()
  }
}

test "scenes that come at once get the whole heap, though they need more blocks than it holds" {
  with Link = exchange_for(three_stocks()) {
    var rig = Rig.start()
    _ = rig.announce(scene(1, [(small, 30)]))
    id = rig.announce(scene(1, [(small, 100)]))
    rig.next_period()
    expect rig.audio.ready(small) == 100
    expect rig.helper.shortages() == [Shortage { scene: id, stock: small, blocks: 30 }]
    rig.finish()
  }
}
