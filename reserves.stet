// An allocator for a thread that can't pause, such as one that renders audio.
//
// The audio thread takes and returns blocks through an `Audio`, which has private stocks of them.
// A `Helper`, on another thread, owns the shared heap and keeps those stocks filled. They swap one
// batch back and forth through an `Exchange`, and only between periods.

pub module

import tasks
import ./audio
import ./src/batch { Batch }
import ./src/blocks { total_copies, total_of_joined, total_of_none }
import ./bookings
import ./helper
import ./plan
import ./report
import ./scenes
import ./src/stock

pub type Plan = plan.Plan
pub type PlanError = plan.PlanError
pub type PositiveSize = plan.PositiveSize
pub type StockPlan = plan.StockPlan

pub type Need = scenes.Need
pub type Scene = scenes.Scene
pub type SceneError = scenes.SceneError
pub type SceneId = scenes.SceneId
pub type Shortage = scenes.Shortage

pub type Booking = bookings.Booking
pub type BookingState = bookings.BookingState

pub type LowPoint = stock.LowPoint
pub type Report = report.Report
pub type StockReport = report.StockReport

pub type Audio<T: Plain> = audio.Audio<T>
pub type Block = audio.Block
pub type Helper = helper.Helper

// Where the two threads meet. Its lock is only ever held to move one value in or out.
pub port type Exchange<T: Plain> {
  id: tasks.Notify,
  internal readonly audio: Audio<T>?,
  internal readonly helper: Helper?,
  internal readonly for_audio: Batch? = none,
  internal readonly for_helper: Batch?,
}

// Makes an allocator whose items start as `blank`, and fills each stock to its minimum.
pub fn Exchange.new(plan: Plan, blank: T) -> Exchange<T> fails PlanError uses tasks {
  claim succeeds == plan.can_work()

  // The ends match, and each unit of the heap starts in exactly one place.
  claim if succeeds {
    result.audio is some(audio)
      and result.helper is some(helper)
      and result.for_helper is some(batch)
      and audio.batch is none
      and result.for_audio is none
      and batch.is_packed(helper.lengths.size)
      and ends_match(audio, helper)
      and (every stock in 0..audio.stocks.size {
        audio.tally(stock).in_use == 0 and audio.tally(stock).booked == 0
      })
      and (every holding in audio.holdings { holding.blocks.is_empty() })
      and helper.schedule.bookings.entries.is_empty()
      and helper.heap.is_valid()
      and every unit: Int {
        helper.copies_with(batch.surpluses(), unit)
            + total_copies(audio.stocked(), helper.lengths, unit)
          == helper.heap.extent(unit)
      }
  }

  // Both ends report the same of each stock from the start.
  claim if succeeds and result.audio is some(audio) and result.helper is some(helper) {
    every stock, line in helper.report().stocks {
      stock < audio.stocks.size and line.shows(audio.tally(stock))
    }
  }

  id = tasks.Notify.new()
  var helper = Helper.new(id, plan), batch = Batch.new(plan)
  proof total_of_none(batch.surpluses(), helper.lengths)
  prove helper.can_take_in(batch)
  helper.answer(edit batch)
  spec refills = batch.refills()
  spec nothing = refills.map(starts => starts[..0])

  // The helper goes first, so that it can prepare for period 0.
  audio = Audio.new(id, plan, blank, edit batch)
  proof total_of_joined(refills, nothing, audio.stocked(), batch.surpluses(), helper.lengths)
  helper.observe_start(batch)
  Exchange { id, audio, helper, for_helper: batch }
}

// Both ends use the same unit, the samples cover the heap, and a block's items lie within its
// units.
internal spec fn ends_match<T: Plain>(audio: Audio<T>, helper: Helper) -> Bool {
  audio.unit_size == helper.unit_size
    and audio.stocks.size == helper.lengths.size
    and audio.holdings.size == helper.booking_limit()
    and helper.heap.unit_count() * audio.unit_size <= audio.memory.size
    and every at, stock in audio.stocks {
      0 < stock.block_size <= helper.lengths[at] * audio.unit_size
    }
}

// Returns the audio thread's end. There's only one, so later calls return none.
pub fn Exchange.take_audio(edit self) -> Audio<T>? uses nothing { @audio.take() }

// Returns the helper thread's end. There's only one, so later calls return none.
pub fn Exchange.take_helper(edit self) -> Helper? uses nothing { @helper.take() }

internal type Side = audio | helper

// Swaps what the caller holds with what's waiting for `side`. Since there's only one batch, that
// sends it if the caller has it, and otherwise collects it if it's there. It returns false, and
// does nothing, if the caller belongs to another exchange.
internal fn Exchange.trade(edit self, id: tasks.Notify, side: Side, edit held: Batch?) -> Bool {
  claim never allocates
  claim never frees

  if id != @id { return false }
  match side {
    :audio => swap(edit @for_audio, edit held)
    :helper => swap(edit @for_helper, edit held)
  }

  true
}

// The panic is outside the lock, where it needn't end the whole program.
internal fn trade<T: Plain>(
  exchange: port Exchange<T>,
  id: tasks.Notify,
  side: Side,
  edit held: Batch?,
) {
  if not exchange.trade(id, side, edit held) { panic("this end came from another exchange") }
}
