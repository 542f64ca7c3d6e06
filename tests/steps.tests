import ./rig { Link, Rig, exchange_for, plan_of }

// This holds where test/steps.sh can't run. A call that searched the stock would make the test take
// some 10^12 steps, which is far past its time limit.
test "a stock of a million blocks is emptied and filled without a search" {
  blocks = 1 << 20
  with Link = exchange_for(plan_of(u32(blocks), [(1, blocks)])) {
    var rig = Rig.start()
    expect rig.take(0, blocks + 1) == blocks
    rig.give_all_back()
    expect rig.audio.ready(0) == blocks
    rig.finish()
  }
}
