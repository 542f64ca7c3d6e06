// The rules that span both ends. This file is only here for its proofs, and users can't import it.
//
// A `Show` makes the package's real calls, in any order but one at a time, and has to keep its
// claims through each of them.
import tasks
import ./reserves {
  Audio, Block, Booking, Exchange, Helper, Plan, Scene, SceneId, Side, ends_match,
}
import ./bookings { Entry }
import ./scenes { missing_from }
import ./src/batch { Batch }
import ./src/blocks { total_copies, total_with_blocks, with_blocks }
import ./src/holding { Holding, booked_from, held_copies, last_for, loses_one, sent_copies }
import ./src/stock { Tally }

port Link = Exchange<Int>

// This passes each call on to an exchange, as a locked port does, but a proof can see inside it.
type OpenExchange { exchange: Exchange<Int> }

OpenExchange is Link {
  fn take_audio(edit self) -> Audio<Int>? { @exchange.take_audio() }

  fn take_helper(edit self) -> Helper? { @exchange.take_helper() }

  fn trade(edit self, id: tasks.Notify, side: Side, edit held: Batch?) -> Bool {
    @exchange.trade(id, side, edit held)
  }
}

pub type Show {
  audio: Audio<Int>,
  helper: Helper,
  link: OpenExchange,
  held: List<Block>,
  // The booking and the stock of each booked block that has been taken.
  taken: List<(SceneId, Int)> = [],
}
  claim @has_one_batch() and ends_match(@audio, @helper) and @helper.heap.is_valid()
  claim every block in @held {
    0 <= block.stock < @audio.stocks.size and block.size == @audio.stocks[block.stock].block_size
  }
  // A stock's report counts just the blocks that callers hold.
  claim every stock in 0..@audio.stocks.size {
    @audio.tally(stock).in_use == @held.count(block => block.stock == stock)
  }
  // It counts as booked just the blocks that bookings hold.
  claim every stock in 0..@audio.stocks.size {
    @audio.tally(stock).booked == booked_from(@audio.holdings, stock)
  }
  // A secured booking has all the blocks that it hasn't taken, or will when the answer is
  // collected.
  claim every number, entry in @helper.schedule.bookings.entries {
    entry.state is not :secured
      or has_the_rest(entry, @sent_for(number) else @audio.holdings[number], @taken)
  }
  // Every unit of the heap is in exactly one place: the heap, a stock, a booking, the batch or a
  // caller's hands.
  claim every unit: Int {
    @helper.heap.copies(unit)
        + total_copies(@audio.stocked(), @helper.lengths, unit)
        + total_copies(@in_batch(), @helper.lengths, unit)
        + held_copies(@audio.holdings, @helper.lengths, unit)
        + @booked_in_batch(unit)
        + @held.count(block => has_unit(block, @helper.lengths, unit))
      == @helper.heap.extent(unit)
  }

// So the helper's claims, which all assume this of the batch, apply to every batch that it's sent.
pub proof fn helper_can_take_in_the_batch(show: Show) {
  claim if show.link.exchange.for_helper is some(batch) { show.helper.can_take_in(batch) }
}

spec fn has_unit(block: Block, lengths: [u32], unit: Int) -> Bool {
  block.start <= unit < block.start + (lengths.get(block.stock) else 0)
}

// Each stock's blocks that are on their way from one end to the other.
spec fn Show.in_batch(self) -> [[u32]] {
  if @link.exchange.for_helper is some(batch) { return batch.surpluses() }
  if @link.exchange.for_audio is some(batch) { return batch.refills() }
  []
}

// The number of booked blocks that have this unit, and are on their way to the audio thread.
spec fn Show.booked_in_batch(self, unit: Int) -> Int {
  batch = @link.exchange.for_audio else return 0
  sent_copies(batch.handovers, @helper.lengths, unit)
}

// The holding that's on its way for this booking number.
spec fn Show.sent_for(self, number: Int) -> Holding? {
  batch = try @link.exchange.for_audio
  last_for(batch.handovers, number)
}

spec fn has_the_rest(entry: Entry, holding: Holding, taken: [(SceneId, Int)]) -> Bool {
  holding.scene == entry.id and every stock: Int {
    holding.blocks_of(stock).size + taken.count_of((entry.id, stock))
      >= entry.scene.blocks_from(stock)
  }
}

spec fn Show.waits_for_helper(self) -> Bool { @link.exchange.for_helper is not none }

spec fn Show.has_one_batch(self) -> Bool {
  match (@audio.batch, @link.exchange.for_helper, @link.exchange.for_audio) {
    (some(batch), none, none) | (none, none, some(batch)) =>
      batch.parcels.size == @audio.stocks.size
    (none, some(batch), none) => batch.is_packed(@audio.stocks.size)
    else => false
  }
}

pub fn Show.new(plan: Plan) -> Show {
  var exchange = Exchange<Int>.new(plan, 0)
  audio = exchange.take_audio() else panic("the exchange is new")
  helper = exchange.take_helper() else panic("the exchange is new")
  prove every unit: Int { held_copies(audio.holdings, helper.lengths, unit) == 0 }
  Show { audio, helper, link: OpenExchange { exchange }, held: [] }
}

pub fn Show.take(edit self, stock: Int) {
  block = @audio.take(stock) else {
    prove @audio.stocked() == (old @audio).stocked()
    prove @in_batch() == (old self).in_batch()
    return
  }

  prove (old @audio).stocked() == with_blocks(@audio.stocked(), stock, [block.start])
  proof total_with_blocks(@audio.stocked(), @helper.lengths, stock, [block.start])
  @held.push(take block)
  prove @in_batch() == (old self).in_batch()
}

pub fn Show.take_for(edit self, booking: Booking, stock: Int) {
  booked = @audio.tally(stock).booked
  block = @audio.take_for(booking, stock) else {
    prove @audio.stocked() == (old @audio).stocked()
    prove @in_batch() == (old self).in_batch()
    return
  }

  if @audio.tally(stock).booked < booked {
    @taken.push((booking.scene, stock))
    prove @audio.stocked() == (old @audio).stocked()
    proof loses_one(
      old @audio.holdings,
      booking.number,
      @audio.holdings[booking.number],
      stock,
      block.start,
      @helper.lengths,
    )
  } else {
    prove (old @audio).stocked() == with_blocks(@audio.stocked(), stock, [block.start])
    proof total_with_blocks(@audio.stocked(), @helper.lengths, stock, [block.start])
  }

  @held.push(take block)
  prove @in_batch() == (old self).in_batch()
}

pub fn Show.give_back(edit self, at: Size) {
  block = @held.remove(at)
  spec stock = block.stock
  spec start = block.start
  @audio.give_back(take block)
  prove @audio.stocked() == with_blocks((old @audio).stocked(), stock, [start])
  proof total_with_blocks((old @audio).stocked(), @helper.lengths, stock, [start])
  prove @in_batch() == (old self).in_batch()
}

// Apart from the lock, the calls between periods wait for nothing, and don't touch the system's
// heap.
pub fn Show.begin_period(edit self) {
  claim never allocates
  claim never frees
  claim terminates

  // A period only counts as late if the helper has yet to answer.
  claim @audio.late_periods == old @audio.late_periods + Int((old self).waits_for_helper())
  claim @link.exchange.for_audio is none

  // However late the helper is, each secured booking begins the period with all that it hasn't
  // taken.
  claim every number, entry in @helper.schedule.bookings.entries {
    if entry.state is :secured { has_the_rest(entry, @audio.holdings[number], @taken) }
  }

  with Link = edit @link { @audio.begin_period(Link) }
}

pub fn Show.end_period(edit self) {
  claim never allocates
  claim never frees
  claim terminates

  // Unless the helper is late, it's sent each stock's tally, and the next peak starts from now.
  claim if not (old self).waits_for_helper() {
    @link.exchange.for_helper is some(batch) and every stock, parcel in batch.parcels {
      parcel.tally == Tally {
        ..(old @audio).tally(stock),
        ready: @audio.ready(stock),
        booked: @audio.tally(stock).booked,
      } and @audio.tally(stock).peak_in_use == parcel.tally.in_use
    }
  }

  with Link = edit @link { @audio.end_period(Link) }
  prove if (old self).waits_for_helper() {
    @audio.stocked() == (old @audio).stocked() and @in_batch() == (old self).in_batch()
  }
}

pub fn Show.serve(edit self) -> Bool {
  // A batch that has been sent is answered, and the helper then reports what was in it.
  claim result == (old self).waits_for_helper() and not @waits_for_helper()
  claim if result { @link.exchange.for_audio is not none }
  claim if old @link.exchange.for_helper is some(batch) and @helper.report() returns report {
    report.periods == batch.period
      and report.late_periods == batch.late_periods
      and every stock, parcel in batch.parcels { report.stocks[stock].shows(parcel.tally) }
  }

  // The shortages that a user then reads come to just what each stock will lack.
  claim if old @link.exchange.for_helper is some(sent)
      and @link.exchange.for_audio is some(answer) {
    every stock, parcel in answer.parcels {
      missing_from(@helper.shortages(), stock) == (old @helper).lack_of(sent.period, stock, parcel)
    }
  }

  proof helper_can_take_in_the_batch(self)
  with Link = edit @link { @helper.serve(Link) }
}

pub fn Show.announce(edit self, scene: Scene) -> SceneId { @helper.announce(scene) }

pub fn Show.withdraw(edit self, scene: SceneId) -> Bool { @helper.withdraw(scene) }

pub fn Show.book(edit self, scene: Scene, start: Size) -> Booking { @helper.book(scene, start) }

pub fn Show.withdraw_booking(edit self, booking: Booking) -> Bool {
  @helper.withdraw_booking(booking)
}

pub fn Show.move(edit self, scene: SceneId, period: Size) -> Bool { @helper.move(scene, period) }

pub fn Show.move_booking(edit self, booking: Booking, period: Size) -> Bool {
  @helper.move_booking(booking, period)
}

// Writing to a block changes its own samples, and no others.
pub fn Show.fill(edit self, at: Size, sample: Int) {
  claim never allocates
  claim never frees
  claim @audio.memory.size == old @audio.memory.size
  claim every item, value in @audio.memory {
    value == if @audio.has_sample(@held[at], item) { sample } else { (old @audio.memory)[item] }
  }

  @audio.items(@held[at]).fill(sample)
}

pub fn Show.fill_two(edit self, first: Size, second: Size, a: Int, b: Int) {
  claim never allocates
  claim never frees
  claim @audio.memory.size == old @audio.memory.size
  claim every item, value in @audio.memory {
    value
      == if @audio.has_sample(@held[first], item) {
        a
      } else if @audio.has_sample(@held[second], item) {
        b
      } else {
        (old @audio.memory)[item]
      }
  }

  @audio.edit_two(@held[first], @held[second], (edit one, edit other) => {
    one.fill(a)
    other.fill(b)
  })
}

// So nobody's samples are overwritten through another block.
pub proof fn blocks_share_no_sample(show: Show, first: Int, second: Int) {
  require 0 <= first < second < show.held.size

  spec a = show.held[first]
  spec b = show.held[second]
  claim every item: Int {
    not (show.audio.has_sample(a, item) and show.audio.has_sample(b, item))
  }

  unit = Int(max(a.start, b.start))
  lengths = show.helper.lengths
  prove if has_unit(a, lengths, unit) {
    show.held[..second].count(block => has_unit(block, lengths, unit)) >= 1
  }

  // The second block is counted among the rest, so a unit that's in both is counted twice.
  prove if has_unit(b, lengths, unit) {
    show.held[second..].count(block => has_unit(block, lengths, unit)) >= 1
  }

  // If the blocks overlapped, the later one's first unit would be in two places.
  prove not (has_unit(a, lengths, unit) and has_unit(b, lengths, unit))
}
