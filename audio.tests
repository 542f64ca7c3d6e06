import sim

// Stock 0 has two blocks of two items, and stock 1 has one of three.
fn small_audio() -> Audio<Int> {
  var pairs = Stock.new(2, capacity: 3), triples = Stock.new(3, capacity: 2)
  pairs.refill([0, 2])
  triples.refill([4])
  Audio {
    id: tasks.Notify.new(),
    memory: List.filled(7, 0),
    unit_size: 1,
    stocks: [pairs, triples],
    names: ["pairs", "triples"],
  }
}

test "an empty stock refuses, and leaves the others alone" {
  var audio = small_audio()
  block = audio.take(1) else panic("the stock has a block")
  if audio.take(1) is some(_extra) { panic("the stock is empty") }
  expect audio.refusals(1) == 1 and audio.refusals(0) == 0 and audio.ready(0) == 2
  audio.give_back(take block)
  expect audio.ready(1) == 1
}

test "blocks keep their own contents, and two can be edited together" {
  var audio = small_audio()
  pair = audio.take(0) else panic("the stock has a block")
  triple = audio.take(1) else panic("the stock has a block")
  audio.items(pair).copy_from([1, 2])
  audio.items(triple).copy_from([10, 20, 30])
  audio.edit_two(pair, triple, (edit from, edit to) => { to[0] += from[1] })
  audio.edit_two(triple, pair, (edit from, edit to) => { to[0] += from[2] })
  expect audio.memory == [0, 0, 31, 2, 12, 20, 30]
  audio.give_back(take pair)
  audio.give_back(take triple)
}

test "a block from another allocator causes a panic, and can't get into a stock" {
  sim.allow_panics(1)
  expect tasks.isolated(() => {
    var ours = small_audio(), theirs = small_audio()
    Block { .. } = ours.take(0) else panic("the stock has a block")
    ours.give_back(theirs.take(0) else panic("the stock has a block"))
  }) fails tasks.StopReport { reason: :panic, .. }
}

type Misuse =
  | foreign_items
  | foreign_first
  | foreign_second
  | same_block_twice
  | stock_too_high
  | negative_stock

test "any other misuse that could reach the wrong samples causes a panic" {
  misuse = each(Misuse.all)
  sim.allow_panics(1)
  expect tasks.isolated(() => {
    var audio = small_audio(), other = small_audio()
    ours = audio.take(0) else panic("the stock has a block")
    theirs = other.take(1) else panic("the stock has a block")
    match misuse {
      :foreign_items => audio.items(theirs).fill(1)
      :foreign_first => audio.edit_two(theirs, ours, (edit a, edit b) => swap(edit a[0], edit b[0]))
      :foreign_second =>
        audio.edit_two(ours, theirs, (edit a, edit b) => swap(edit a[0], edit b[0]))
      :same_block_twice =>
        audio.edit_two(ours, ours, (edit a, edit b) => swap(edit a[0], edit b[0]))
      :stock_too_high => if audio.take(2) is some(block) { audio.give_back(take block) }
      :negative_stock => if audio.take(-1) is some(block) { audio.give_back(take block) }
    }

    audio.give_back(take ours)
    other.give_back(take theirs)
  }) fails tasks.StopReport { reason: :panic, .. }
}
