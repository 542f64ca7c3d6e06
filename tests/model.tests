// Runs generated shows, with the helper's turns at any point, and checks the rules after each step.
// It sees only what a user of the package would.
import random
import reserves { LowPoint, Need, Plan, Scene, SceneId }
import ./rig { Link, Rig, exchange_for, plan_of }

const heap_size = 120
const lead_periods = 2

// The last stock's one block is the whole heap, which it can only get if everything has merged.
const sizes: List<u32> = [2, 3, 12, heap_size]

type Pick = Int where 0 <= it < 3
type Small = Int where 0 <= it <= 9
type Minimums = [Pick; 3]

type Step =
  | ask(Pick, Small)
  | give_back(u8)
  | begin
  | end
  | serve
  | announce(Pick, Small, Small)
  | withdraw(u8)

type Place = with_audio | sent | answered

type StockModel {
  minimum: Int,
  refusals: Int = 0,
  low_point: LowPoint? = none,
  // The level when the batch was sent, and the minimum plus announced needs when it was answered.
  sent_level: Int = 0,
  promised: Int = 0,
}

type Model {
  stocks: List<StockModel>,
  scenes: List<(SceneId, Scene)> = [],
  // What was written in each block that the rig holds.
  stamps: List<Int> = [],
  next_stamp: Int = 1,
  batch: Place = :with_audio,
  period: Int = 0,
  sent_period: Int = 0,
  late_periods: Int = 0,
}

fn Model.ask(edit self, edit rig: Rig, stock: Int) {
  before = rig.audio.ready(stock)
  got = rig.take(stock, 1)
  expect got == min(before, 1) and rig.audio.ready(stock) == before - got

  edit model = @stocks[stock]
  model.refusals += 1 - got
  if before - got < (model.low_point?.blocks else Int.max_value()) {
    model.low_point = LowPoint { blocks: before - got, period: @period }
  }

  if got == 1 {
    edit items = rig.audio.items(rig.held[rig.held.size - 1])
    expect items.size == sizes[stock]
    items.fill(@next_stamp)
    @stamps.push(@next_stamp)
    @next_stamp += 1
  }
}

fn Model.give_back(edit self, edit rig: Rig, at: Int) {
  block = rig.held.swap_remove(at)
  stamp = @stamps.swap_remove(at)
  expect rig.audio.items(block).all(item => item == stamp)
  rig.audio.give_back(take block)
}

fn Model.begin(edit self, edit rig: Rig) {
  before = rig.ready()
  rig.audio.begin_period(Link)
  refills = List.filled_by(sizes.size, stock => rig.audio.ready(stock) - before[stock])
  match @batch {
    :with_audio => expect refills.all(blocks => blocks == 0)
    :sent => @late_periods += 1
    :answered => {
      @batch = :with_audio
      @check_announced_came_first(refills, rig.helper.shortages().is_empty())
    }
  }
}

fn Model.check_announced_came_first(self, refills: [Int], has_no_shortages: Bool) {
  var is_short = false, is_any_stock_low = false, got_forecast_blocks = false
  for stock, model in @stocks {
    level = model.sent_level + refills[stock]
    if model.promised > model.minimum and level < model.promised { is_short = true }
    if level < model.promised { is_any_stock_low = true }
    if refills[stock] > 0 and level > model.promised { got_forecast_blocks = true }
  }

  expect not (is_short and got_forecast_blocks)

  // A scene's blocks also count as short if they're being called back for another stock's minimum.
  if is_short { expect not has_no_shortages }
  if not is_any_stock_low { expect has_no_shortages }
}

fn Model.end(edit self, edit rig: Rig) {
  before = rig.ready()
  rig.audio.end_period(Link)
  for stock, model in @stocks {
    expect rig.audio.ready(stock) >= min(before[stock], model.minimum)
  }

  @period += 1
  if @batch is :sent { return }
  @batch = :sent
  @sent_period = @period
  for stock, edit model in @stocks { model.sent_level = rig.audio.ready(stock) }
}

fn Model.serve(edit self, edit rig: Rig) {
  expect rig.helper.serve(Link) == (@batch is :sent)
  if @batch is not :sent { return }
  @batch = :answered
  for edit model in @stocks { model.promised = model.minimum }
  for (_, scene) in @scenes {
    if scene.period - lead_periods <= @sent_period <= scene.period {
      for need in scene.needs { @stocks[need.stock].promised += need.blocks }
    }
  }
}

fn Model.next_period(edit self, edit rig: Rig) {
  @end(edit rig)
  @serve(edit rig)
  @begin(edit rig)
}

fn Model.step(edit self, edit rig: Rig, step: Step) {
  match step {
    :ask(stock, count) => for _ in 0..count { @ask(edit rig, stock) }
    :give_back(pick) => if not @stamps.is_empty() { @give_back(edit rig, Int(pick) % @stamps.size) }
    :begin => @begin(edit rig)
    :end => @end(edit rig)
    :serve => @serve(edit rig)
    :announce(stock, blocks, delay) => {
      scene = Scene { period: @period + delay, needs: [Need { stock, blocks }] }
      id = rig.helper.announce(scene) catch _ {
        minimums = [0, 1, 2].sum(each => @stocks[each].minimum * sizes[each])
        expect minimums + blocks * sizes[stock] > heap_size
        return
      }

      @scenes.push((id, scene))
    }
    :withdraw(pick) => if not @scenes.is_empty() {
      _ = rig.helper.withdraw(@scenes.remove(Int(pick) % @scenes.size).0)
    }
  }
}

fn Model.check(self, rig: Rig) {
  report = rig.audio.report()
  expect report.periods == @period and report.late_periods == @late_periods

  var accounted = rig.helper.free_size()
  for stock, line in report.stocks {
    expect line.refusals == @stocks[stock].refusals and line.low_point == @stocks[stock].low_point
    expect line.in_use == rig.held.count(block => block.stock == stock)
    accounted += (line.ready + line.in_use) * sizes[stock]
  }

  // Otherwise the rest is in the batch.
  expect if @batch is :with_audio { accounted == heap_size } else { accounted <= heap_size }
}

fn run_show(minimums: Minimums, steps: [Step]) {
  stocks = List.filled_by(sizes.size, stock => (sizes[stock], minimums.get(stock) else 0))
  with Link = exchange_for(Plan { ..plan_of(heap_size, stocks), lead_periods, memory_periods: 4 }) {
    var rig = Rig.start()
    var model = Model { stocks: stocks.map(((_, minimum)) => StockModel { minimum }) }
    for step in steps {
      model.step(edit rig, step)
      model.check(rig)
    }

    // Writing to every block that's in stock shows whether any overlaps another.
    for stock, level in rig.ready() {
      for _ in 0..level { model.ask(edit rig, stock) }
    }

    while not model.stamps.is_empty() { model.give_back(edit rig, 0) }
    for _ in 0..16 { model.next_period(edit rig) }
    model.check(rig)
    expect rig.ready() == stocks.map(((_, minimum)) => minimum)

    if minimums == [0, 0, 0] {
      _ = rig.announce(Scene { period: model.period + 1, needs: [Need { stock: 3, blocks: 1 }] })
      rig.next_period()
      expect rig.audio.ready(3) == 1
    }

    rig.finish()
  }
}

test "the rules hold in any order of calls" (minimums: Minimums, steps: List<Step>) {
  run_show(minimums, steps)
}

test "the rules hold through a long show on a crowded heap" (has_minimums: Bool, seed: Int) {
  var rng = random.new(seed), steps = List<Step>()
  for _ in 0..40 {
    steps.push(:ask(rng.below(3), rng.below(10)))
    for _ in 0..rng.below(8) { steps.push(:give_back(u8(rng.below(256)))) }
    if rng.below(4) == 0 {
      steps.push(:announce(rng.below(3), rng.below(6), rng.below(10)))
    }

    steps.push(:end)
    if rng.below(4) > 0 { steps.push(:serve) }
    steps.push(:begin)
  }

  run_show(if has_minimums { [2, 1, 1] } else { [0, 0, 0] }, steps)
}
