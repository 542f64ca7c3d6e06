// Makes the calls of a period, for test/steps.sh to count their instructions.
import reserves { Audio, Block, Booking, Exchange, Need, Plan, Scene, StockPlan }

locked port Link = Exchange<u8>

fn take_block(edit audio: Audio<u8>, stock: Int) -> Block {
  audio.take(stock) else panic("the stock was meant to have enough")
}

// Secures this many bookings, and returns the last, which is the one that has blocks.
fn secure(bookings: Int, need: Need) -> Booking {
  var helper = Link.take_helper() else panic("the exchange is new")
  for _ in 1..bookings { _ = helper.book(Scene { period: 100, needs: [] }, start: 0) }
  booking = helper.book(Scene { period: 100, needs: [need] }, start: 0)
  _ = helper.serve(Link)
  booking
}

// The last two stocks are used. One has `depth` blocks each of ready, booked and in use, and one is
// empty.
fn play(stock_count: Int, depth: Int, bookings: Int, rounds: Int) {
  full = stock_count - 2
  empty = stock_count - 1
  stocks = List.filled_by(stock_count, stock => {
    minimum = if stock == full { 2 * depth } else { 0 }
    StockPlan { name: "stock {stock}", block_size: 16, minimum }
  })

  plan = Plan { heap_size: u32(48 * depth), stocks, max_bookings: bookings }
  with Link = Exchange<u8>.new(plan, 0) {
    booking = secure(bookings, Need { stock: full, blocks: depth })
    var audio = Link.take_audio() else panic("the exchange is new")
    var held = List<Block>()
    held.reserve(3 * depth)
    for _ in 0..depth { held.push(take_block(edit audio, full)) }
    audio.end_period(Link)
    audio.begin_period(Link)

    // A round reaches a new low point, takes a booked block and is refused twice. With the return
    // of the blocks that it keeps, it makes ten calls.
    for _ in 0..rounds {
      scratch = take_block(edit audio, full)
      voice = take_block(edit audio, full)
      if audio.take(empty) is some(block) { held.push(take block) }
      if audio.take_for(booking, empty) is some(block) { held.push(take block) }
      held.push(audio.take_for(booking, full) else panic("the booking was meant to have enough"))
      audio.items(scratch)[0] = 1
      audio.edit_two(scratch, voice, (edit from, edit to) => { to[0] = from[0] })
      audio.give_back(take scratch)
      held.push(take voice)
    }

    while held.pop() is some(block) { audio.give_back(take block) }
    for block in take held { audio.give_back(take block) }
    if audio.refusals(empty) != 2 * rounds { panic("the last stock was meant to be empty") }
    if audio.report().stocks[full].booked_taken != rounds { panic("the booking wasn't secured") }
  }
}

fn main() -> u8 {
  [stock_count, depth, bookings, rounds] = Env.args()
      .filter_map(argument => argument.to_int()) else {
    Log.line("usage: steps STOCKS DEPTH BOOKINGS ROUNDS")
    return 2
  }

  play(stock_count, depth, bookings, rounds)
  0
}
