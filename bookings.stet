// Scenes whose blocks are set aside early, and the helper's list of them.
//
// A booked scene is announced as well, so one that lapses is stocked like any other.
import tasks
import ./src/holding { Handover, Holding }
import ./scenes { Scene, SceneId }

// Names a booking to both ends. It can be copied, and passed from one thread to the other.
pub type Booking {
  internal readonly owner: tasks.Notify,
  // Both ends find the booking by this, with no search. It's used again once the booking has ended.
  internal readonly number: Size,
  // If the booking lapses, its shortages have this id.
  pub readonly scene: SceneId,
}

pub type BookingState = waiting | secured | lapsed | ended

internal data Entry {
  id: SceneId,
  scene: Scene,
  start: Size,
  state: BookingState = :waiting,
  // Whether blocks have been sent under this number, and have yet to be released. They may be those
  // of an earlier booking, that has been withdrawn since the last answer.
  has_holding: Bool = false,
}

// A booking's entry is at its number.
internal type BookingList { internal readonly entries: List<Entry> = [] }

// The number of bookings that have yet to end.
internal spec fn BookingList.open_count(self) -> Int {
  @entries.count(entry => entry.state is not :ended)
}

internal fn BookingList.new() -> BookingList { BookingList {} }

internal fn BookingList.state(self, booking: Booking) -> BookingState {
  entry = @entries[booking.number]
  if entry.id == booking.scene { entry.state } else { :ended }
}

// The lowest number that no booking is using.
internal fn BookingList.free_number(self) -> Size {
  @entries.find_where(entry => entry.state is :ended) else @entries.size
}

internal fn BookingList.add(edit self, owner: tasks.Notify, take entry: Entry) -> Booking {
  booking = Booking { owner, number: @free_number(), scene: entry.id }
  if booking.number < @entries.size {
    @entries[booking.number] = Entry { ..entry, has_holding: @entries[booking.number].has_holding }
  } else {
    @entries.push(entry)
  }

  booking
}

// Ends this scene's booking, if it has one.
internal fn BookingList.end(edit self, id: SceneId) {
  for edit entry in @entries {
    if entry.id == id { entry.state = :ended }
  }
}

// Ends the bookings that are over by `period`, and lapses the waiting ones that are within `lead`.
internal fn BookingList.advance(edit self, period: Size, lead: Size) {
  for edit entry in @entries {
    if entry.scene.is_over(period) {
      entry.state = :ended
    } else if entry.state is :waiting and entry.scene.period - period <= lead {
      entry.state = :lapsed
    }
  }
}

// The handovers that make ready blocks of what the bookings that have ended didn't take.
internal fn BookingList.release_ended(edit self) -> List<Handover> {
  var handovers = List<Handover>()
  for number, edit entry in @entries {
    if entry.has_holding and entry.state is not :secured {
      entry.has_holding = false
      handovers.push(Handover { number, holding: Holding {} })
    }
  }

  handovers
}

// The numbers of the waiting bookings whose start has come, in their scenes' order.
internal fn BookingList.to_try(self, period: Size) -> List<Size> {
  var numbers = List<Size>()
  for number, entry in @entries {
    if entry.state is :waiting and entry.start <= period { numbers.push(number) }
  }

  numbers.sort_by(number => (@entries[number].scene.period, Int(@entries[number].id)))
  numbers
}

internal fn BookingList.secure(
  edit self,
  number: Size,
  take blocks: List<List<u32>>,
  edit handovers: List<Handover>,
) {
  edit entry = @entries[number]
  entry.state = :secured
  entry.has_holding = true
  handovers.push(Handover { number, holding: Holding { scene: entry.id, blocks } })
}
