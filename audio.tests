import sim
import ./bookings { BookingList, Entry }
import ./src/holding { Handover }
import ./scenes { Scene, SceneId }

// Stock 0 has two blocks of two items, and stock 1 has one of three.
fn small_audio() -> Audio<Int> {
  var pairs = Stock.new(2, capacity: 3), triples = Stock.new(3, capacity: 2)
  pairs.refill([0, 2])
  triples.refill([4])
  Audio {
    id: tasks.Notify.new(),
    memory: List.filled(7, 0),
    unit_size: 1,
    stocks: [pairs, triples],
    names: ["pairs", "triples"],
    holdings: [Holding {}],
  }
}

test "an empty stock refuses, and leaves the others alone" {
  var audio = small_audio()
  block = audio.take(1) else panic("the stock has a block")
  if audio.take(1) is some(_extra) { panic("the stock is empty") }
  expect audio.refusals(1) == 1 and audio.refusals(0) == 0 and audio.ready(0) == 2
  audio.give_back(take block)
  expect audio.ready(1) == 1
}

test "blocks keep their own contents, and two can be edited together" {
  var audio = small_audio()
  pair = audio.take(0) else panic("the stock has a block")
  triple = audio.take(1) else panic("the stock has a block")
  audio.items(pair).copy_from([1, 2])
  audio.items(triple).copy_from([10, 20, 30])
  audio.edit_two(pair, triple, (edit from, edit to) => { to[0] += from[1] })
  audio.edit_two(triple, pair, (edit from, edit to) => { to[0] += from[2] })
  expect audio.memory == [0, 0, 31, 2, 12, 20, 30]
  audio.give_back(take pair)
  audio.give_back(take triple)
}

// Each of these has the number 0.
fn booking_for(audio: Audio<Int>, scene: Int) -> Booking {
  var bookings = BookingList.new()
  bookings.add(audio.id, Entry {
    id: SceneId(scene),
    scene: Scene { period: 0, needs: [] },
    start: 0,
  })
}

test "a holding serves its own booking alone, until it's replaced and its blocks become ready" {
  var audio = small_audio(), pairs = List.filled(2, u32(0))
  _ = audio.stocks[0].trim(0, edit pairs)
  var handovers = [
    Handover { number: 0, holding: Holding { scene: SceneId(7), blocks: [pairs, []] } },
  ]
  hand_over(edit handovers, edit audio.holdings, edit audio.stocks)
  if audio.take(0) is some(_booked) { panic("the stock has no ready block") }
  if audio.take_for(booking_for(audio, 6), 0) is some(_booked) { panic("it's another's block") }
  block = audio.take_for(booking_for(audio, 7), 0) else panic("the booking has two")
  expect block.start == 2 and audio.tally(0).booked == 1 and audio.refusals(0) == 2

  expect handovers[0].holding == Holding {}
  audio.settle()
  hand_over(edit handovers, edit audio.holdings, edit audio.stocks)
  expect audio.ready(0) == 1 and audio.tally(0).booked == 0
  audio.give_back(take block)
}

test "a block from another allocator causes a panic, and can't get into a stock" {
  sim.allow_panics(1)
  expect tasks.isolated(() => {
    var ours = small_audio(), theirs = small_audio()
    Block { .. } = ours.take(0) else panic("the stock has a block")
    ours.give_back(theirs.take(0) else panic("the stock has a block"))
  }) fails tasks.StopReport { reason: :panic, .. }
}

type Misuse =
  | foreign_items
  | foreign_first
  | foreign_second
  | same_block_twice
  | stock_too_high
  | negative_stock

test "any other misuse that could reach the wrong samples causes a panic" {
  misuse = each(Misuse.all)
  sim.allow_panics(1)
  expect tasks.isolated(() => {
    var audio = small_audio(), other = small_audio()
    ours = audio.take(0) else panic("the stock has a block")
    theirs = other.take(1) else panic("the stock has a block")
    match misuse {
      :foreign_items => audio.items(theirs).fill(1)
      :foreign_first => audio.edit_two(theirs, ours, (edit a, edit b) => swap(edit a[0], edit b[0]))
      :foreign_second =>
        audio.edit_two(ours, theirs, (edit a, edit b) => swap(edit a[0], edit b[0]))
      :same_block_twice =>
        audio.edit_two(ours, ours, (edit a, edit b) => swap(edit a[0], edit b[0]))
      :stock_too_high => if audio.take(2) is some(block) { audio.give_back(take block) }
      :negative_stock => if audio.take(-1) is some(block) { audio.give_back(take block) }
    }

    audio.give_back(take ours)
    other.give_back(take theirs)
  }) fails tasks.StopReport { reason: :panic, .. }
}
