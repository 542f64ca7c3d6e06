// Scenes whose blocks are set aside early, and the helper's list of them.
//
// A booked scene is kept here alone. The schedule gives it a turn among the announced ones, so one
// that lapses is stocked like any other.
import tasks
import ./src/holding { Handover, Holding, last_for }
import ./plan { Plan }
import ./scenes { Scene, SceneId }

// Names a booking to both ends. It can be copied, and passed from one thread to the other.
pub type Booking {
  internal readonly owner: tasks.Notify,
  // Both ends find the booking by this, with no search. It's used again once the booking has ended.
  internal readonly number: Size,
  // If the booking lapses, its shortages have this id.
  pub readonly scene: SceneId,
}

pub type BookingState = waiting | secured | lapsed | ended

internal data Entry {
  id: SceneId,
  scene: Scene,
  start: Size,
  state: BookingState = :waiting,
  // Whether blocks have been sent under this number, and have yet to be released. They may be those
  // of an earlier booking, that has been withdrawn since the last answer.
  has_holding: Bool = false,
}

// A booking's entry is at its number.
internal type BookingList { internal readonly entries: List<Entry> = [] }

// The number of bookings that have yet to end.
internal spec fn BookingList.open_count(self) -> Int {
  @entries.count(entry => entry.state is not :ended)
}

// The holding is this booking's, and has all that its scene needs.
internal spec fn Entry.is_met_by(self, holding: Holding) -> Bool {
  holding.scene == @id
    and every stock: Int { holding.blocks_of(stock).size == @scene.blocks_from(stock) }
}

// Only a booking that isn't secured can have had its needs put in another order.
spec fn Entry.has_scene_of(self, was: Entry) -> Bool {
  @scene == was.scene or (@state is not :secured and @scene.is_same_as(was.scene))
}

internal spec fn BookingList.has_only_reordered_needs(self, before: BookingList) -> Bool {
  @entries.size == before.entries.size and every number, entry in @entries {
    was = before.entries[number]
    entry == Entry { ..was, scene: entry.scene } and entry.has_scene_of(was)
  }
}

// A booking that has been secured since `before` is sent all its blocks by these handovers, and one
// that still is has its holding left alone.
internal spec fn BookingList.is_served_by(
  self,
  handovers: [Handover],
  before: BookingList,
) -> Bool {
  @entries.size == before.entries.size and every number, entry in @entries {
    was = before.entries[number]
    entry.id == was.id
      and entry.has_scene_of(was)
      and (entry.state is not :secured
        or if was.state is :secured {
          last_for(handovers, number) is none
        } else {
          last_for(handovers, number) is some(holding) and entry.is_met_by(holding)
        })
  }
}

// How a booking stands once the batch for `period` has come, before it's tried.
internal spec fn Entry.state_in(self, period: Int, lead: Int) -> BookingState {
  if period > @scene.period + @scene.window - 1 { return :ended }
  if @state is :waiting and period + lead >= @scene.period { :lapsed } else { @state }
}

// Only waiting bookings have changed since `before`, by being secured and sent all their blocks.
internal spec fn BookingList.has_only_secured(
  self,
  handovers: [Handover],
  before: BookingList,
  sent_before: [Handover],
) -> Bool {
  @entries.size == before.entries.size and every number, entry in @entries {
    was = before.entries[number]
    entry.id == was.id
      and entry.scene == was.scene
      and if entry.state == was.state {
        last_for(handovers, number) == last_for(sent_before, number)
      } else {
        was.state is :waiting
          and entry.state is :secured
          and last_for(handovers, number) is some(holding)
          and entry.is_met_by(holding)
      }
  }
}

// This scene's booking now has this period, and is waiting if it had lapsed. Nothing else has
// changed.
internal spec fn BookingList.has_only_moved(
  self,
  before: BookingList,
  id: SceneId,
  period: Size,
) -> Bool {
  @entries.size == before.entries.size and every number, was in before.entries {
    state = if was.state is :lapsed { BookingState.waiting } else { was.state }
    moved = Entry { ..was, scene: Scene { ..was.scene, period }, state }
    @entries[number] == if was.id == id { moved } else { was }
  }
}

// This scene's booking has ended, if it has one. Nothing else has changed.
internal spec fn BookingList.has_only_ended(self, before: BookingList, id: SceneId) -> Bool {
  @entries.size == before.entries.size and every number, was in before.entries {
    @entries[number] == Entry { ..was, state: if was.id == id { :ended } else { was.state } }
  }
}

internal fn BookingList.new() -> BookingList { BookingList {} }

internal fn BookingList.state(self, booking: Booking) -> BookingState {
  entry = @entries[booking.number]
  if entry.id == booking.scene { entry.state } else { :ended }
}

// The lowest number that no booking is using.
internal fn BookingList.free_number(self) -> Size {
  claim result <= @entries.size and (result == @entries.size) == (@open_count() == @entries.size)

  @entries.find_where(entry => entry.state is :ended) else @entries.size
}

internal fn BookingList.add(edit self, owner: tasks.Notify, take entry: Entry) -> Booking {
  booking = Booking { owner, number: @free_number(), scene: entry.id }
  if booking.number < @entries.size {
    @entries[booking.number] = Entry { ..entry, has_holding: @entries[booking.number].has_holding }
  } else {
    @entries.push(entry)
  }

  booking
}

internal fn BookingList.end(edit self, number: Size) { @entries[number].state = :ended }

internal fn BookingList.move(edit self, number: Size, period: Size) {
  edit entry = @entries[number]
  entry.scene.period = period
  if entry.state is :lapsed { entry.state = :waiting }
}

// A secured booking has no needs left to stock, so it's left alone.
internal fn BookingList.put_largest_first(edit self, number: Size, plan: Plan) {
  edit entry = @entries[number]
  if entry.state is not :secured { entry.scene.put_largest_first(plan) }
}

// Ends the bookings that are over by `now`, and lapses the waiting ones that are within the lead.
internal fn BookingList.advance(edit self, now: Size, lead_end: Int) {
  claim @entries.size == old @entries.size and every number, was in old @entries {
    @entries[number] == Entry { ..was, state: was.state_in(now, lead_end - now) }
  }

  for edit entry in @entries {
    if entry.scene.is_over(now) {
      entry.state = :ended
    } else if entry.state is :waiting and entry.scene.period <= lead_end {
      entry.state = :lapsed
    }
  }
}

// The handovers that make ready blocks of what the bookings that have ended didn't take.
internal fn BookingList.release_ended(edit self) -> List<Handover> {
  claim result.size <= @entries.size
    and every handover in result { handover.holding.blocks.is_empty() }
  claim @entries.size == old @entries.size and every number, entry in @entries {
    entry == Entry { ..(old @entries)[number], has_holding: entry.has_holding }
      and (entry.state is not :secured or last_for(result, number) is none)
  }

  var handovers = List<Handover>()
  for number, edit entry in @entries {
    if entry.has_holding and entry.state is not :secured {
      entry.has_holding = false
      handovers.push(Handover { number, holding: Holding {} })
    }
  }

  handovers
}

// The numbers of the waiting bookings whose start has come, in their scenes' order.
internal inline fn BookingList.to_try(self, period: Size) -> List<Size> {
  claim result.size <= @entries.size and every number in result {
    @entries.get(number) is some(entry) and entry.state is :waiting and entry.start <= period
  }

  var numbers = List<Size>()
  for number, entry in @entries {
    if entry.state is :waiting and entry.start <= period { numbers.push(number) }
  }

  numbers.sort_by(number => (@entries[number].scene.period, Int(@entries[number].id)))
  numbers
}

internal fn BookingList.secure(
  edit self,
  number: Size,
  take blocks: List<List<u32>>,
  edit handovers: List<Handover>,
) {
  require @entries[number].state is :waiting

  edit entry = @entries[number]
  entry.state = :secured
  entry.has_holding = true
  handovers.push(Handover { number, holding: Holding { scene: entry.id, blocks } })
}
