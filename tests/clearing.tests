// Idle blocks that are in a large block's way.
import reserves { Need, Plan, Scene, SceneId, Shortage }
import ./rig { Link, Rig, exchange_for, plan_of }

const small = 0
const large = 1

fn two_stocks() -> Plan { plan_of(100, [(1, 0), (20, 0)]) }

// Returns a rig that's in period 1, whose callers hold every other one of 100 small blocks.
fn pinned() -> Rig {
  var rig = Rig.start()
  expect rig.take(small, 50) == 0
  rig.next_period()
  expect rig.take(small, 100) == 100
  for at in 0..50 { rig.audio.give_back(rig.held.remove(at)) }
  rig
}

fn announce(edit rig: Rig, period: Size, needs: [(Int, Int)]) -> SceneId {
  rig.announce(Scene { period, needs: needs.map(((stock, blocks)) => Need { stock, blocks }) })
}

fn run_until(edit rig: Rig, period: Size) {
  while rig.audio.period < period { rig.next_period() }
}

test "a scene lists the large block that callers' blocks are in the way of" {
  with Link = exchange_for(two_stocks()) {
    var rig = pinned()
    scene = announce(edit rig, 20, [(large, 1), (small, 30)])
    run_until(edit rig, 20)
    expect rig.audio.ready(small) >= 30 and rig.audio.ready(large) == 0
    expect rig.helper.shortages() == [Shortage { scene, stock: large, blocks: 1 }]
    rig.finish()
  }
}
