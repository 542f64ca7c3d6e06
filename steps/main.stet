// Makes the calls of a period, for test/steps.sh to count their instructions.
import reserves { Audio, Block, Exchange, Plan, StockPlan }

locked port Link = Exchange<u8>

fn take_block(edit audio: Audio<u8>, stock: Int) -> Block {
  audio.take(stock) else panic("the stock was meant to have enough")
}

// The last two stocks are used. One has `depth` blocks ready and as many in use, and one is empty.
fn play(stock_count: Int, depth: Int, rounds: Int) {
  full = stock_count - 2
  empty = stock_count - 1
  stocks = List.filled_by(stock_count, stock => {
    minimum = if stock == full { 2 * depth } else { 0 }
    StockPlan { name: "stock {stock}", block_size: 16, minimum }
  })

  with Link = Exchange<u8>.new(Plan { heap_size: u32(32 * depth), stocks }, 0) {
    var audio = Link.take_audio() else panic("the exchange is new")
    var held = List<Block>()
    held.reserve(2 * depth)
    for _ in 0..depth { held.push(take_block(edit audio, full)) }
    audio.end_period(Link)
    audio.begin_period(Link)

    // A round reaches a new low point and is refused once. With the return of the block that it
    // keeps, it makes seven calls.
    for _ in 0..rounds {
      scratch = take_block(edit audio, full)
      voice = take_block(edit audio, full)
      if audio.take(empty) is some(block) { held.push(take block) }
      audio.items(scratch)[0] = 1
      audio.edit_two(scratch, voice, (edit from, edit to) => { to[0] = from[0] })
      audio.give_back(take scratch)
      held.push(take voice)
    }

    while held.pop() is some(block) { audio.give_back(take block) }
    for block in take held { audio.give_back(take block) }
    if audio.refusals(empty) != rounds { panic("the last stock was meant to be empty") }
  }
}

fn main() -> u8 {
  [stock_count, depth, rounds] = Env.args().filter_map(argument => argument.to_int()) else {
    Log.line("usage: steps STOCKS DEPTH ROUNDS")
    return 2
  }

  play(stock_count, depth, rounds)
  0
}
