// The scenes that are still to come, announced or booked, in the order of their turns.
//
// `now` is the period of the last batch, and `lead_end` is the last period that's within the lead.
import tasks
import ./bookings { Booking, BookingList, BookingState, Entry }
import ./plan { Plan }
import ./scenes { Need, Scene, SceneError, SceneId, needed_from, size_of_needs }
import ./src/holding { Handover, last_for }

part fresh_starts, proofs/schedule

// A booked scene is kept with its booking, where both are found by the booking's number with no
// search. Its cue only has that number.
type Source = announced(Scene) | booked(Size)

// A scene's place in the order.
type Cue { id: SceneId, source: Source, fresh_start: FreshStart = :unused }

fn Cue.scene(self, bookings: BookingList) -> read Scene {
  match @source {
    :announced(scene) => scene
    :booked(number) => bookings.entries[number].scene
  }
}

// A secured booking has its blocks already, so it has no needs left to stock.
fn Cue.is_secured(self, bookings: BookingList) -> Bool {
  @source is :booked(number) and bookings.entries[number].state is :secured
}

internal type Schedule {
  cues: List<Cue> = [],
  internal readonly bookings: BookingList,
  next_id: Int = 0,
  internal readonly spare_size: Size,
}
  // The cues are in order of their periods, and then of when they were announced.
  claim every later in 0..@cues.size {
    every earlier in 0..later { @cues[earlier].comes_before(@cues[later], @bookings) }
  }
  claim every cue in @cues { Int(cue.id) < @next_id }
  claim every later in 0..@cues.size {
    every earlier in 0..later { @cues[earlier].id != @cues[later].id }
  }
  // A booking has a cue until it ends, and no other cue has its number.
  claim every cue in @cues {
    if cue.source is :booked(number) { number < @bookings.entries.size }
  }
  claim every cue in @cues {
    every number, entry in @bookings.entries {
      (cue.id == entry.id) == (cue.source == :booked(number))
        and (cue.id != entry.id or entry.state is not :ended)
    }
  }
  claim every entry in @bookings.entries {
    Int(entry.id) < @next_id and (entry.state is :ended or any cue in @cues { cue.id == entry.id })
  }

internal fn Schedule.new(spare_size: Size) -> Schedule {
  Schedule { bookings: BookingList.new(), spare_size }
}

fn Schedule.check(self, plan: Plan, now: Size, scene: Scene) fails SceneError {
  claim succeeds == scene.can_be_served(plan, now, @spare_size)

  if scene.is_over(now) { fail :already_over }

  // A scene that could never fit would only drain the other stocks.
  var left = @spare_size
  for done, need in scene.needs {
    invariant left == @spare_size - size_of_needs(scene.needs[..done], plan)

    if not 0 <= need.stock < plan.stocks.size { fail :unknown_stock(need.stock) }
    if need.blocks > left / plan.footprint(need.stock) { fail :too_large }
    left -= need.blocks * plan.footprint(need.stock)
  }
}

internal fn Schedule.announce(edit self, plan: Plan, now: Size, take scene: Scene) -> SceneId
    fails SceneError {
  claim succeeds == (old scene).can_be_served(plan, now, @spare_size)
  claim identical(@bookings, old @bookings)

  // A scene is kept as it was announced, under a new id, and no other is lost.
  claim if succeeds {
    @has_only_added(old self, Cue { id: result, source: :announced(old scene) })
  } else {
    identical(self, old self)
  }

  @check(plan, now, scene)
  id = SceneId(@next_id)
  @next_id += 1
  @cues.insert(@count_until(scene.period), Cue { id, source: :announced(scene) })
  id
}

internal fn Schedule.book(
  edit self,
  owner: tasks.Notify,
  plan: Plan,
  now: Size,
  take scene: Scene,
  start: Size,
) -> Booking fails SceneError {
  claim if succeeds {
    @has_only_added(old self, Cue { id: result.scene, source: :booked(result.number) })
  } else {
    identical(self, old self)
  }

  @check(plan, now, scene)
  if @bookings.free_number() >= plan.max_bookings { fail :too_many_bookings }
  at = @count_until(scene.period)
  id = SceneId(@next_id)
  @next_id += 1
  booking = @bookings.add(owner, Entry { id, scene, start })
  @cues.insert(at, Cue { id, source: :booked(booking.number) })
  booking
}

internal fn Schedule.withdraw(edit self, id: SceneId, lead_end: Int) -> Bool {
  claim result == (old @cues).any(cue => cue.id == id)
  claim @cues.size == old @cues.size - Int(result)
  claim every was in old @cues {
    was.id == id or @cues.has((old self).after_leaving(was, id, lead_end))
  }

  claim every cue in @cues {
    cue.id != id and any was in old @cues { cue == (old self).after_leaving(was, id, lead_end) }
  }

  claim @bookings.has_only_ended(old @bookings, id)

  at = @position_of(id) else return false
  @renew_behind(at, lead_end)
  if @cues.remove(at).source is :booked(number) { @bookings.end(number) }
  true
}

// Returns false if there's no such scene, or if it's over by `now` at either period.
internal fn Schedule.move(edit self, id: SceneId, period: Size, now: Size, lead_end: Int) -> Bool {
  claim result == (old self).can_move(id, period, now)
  claim if result {
    @has_only_moved(old self, id, period, lead_end)
  } else {
    identical(self, old self)
  }

  at = @position_of(id) else return false
  scene = @cues[at].scene(@bookings)
  if scene.is_over(now) or now >= period + scene.window { return false }

  @renew_behind(at, lead_end)
  var cue = @cues.remove(at)
  cue.renew_if_moved_far(period, lead_end)
  match edit cue.source {
    :announced(moved) => moved.period = period
    :booked(number) => @bookings.move(number, period)
  }

  prove cue == (old self).after_move((old @cues)[at], id, period, lead_end)
  prove cue.id == id and cue.scene_in(@bookings).period == period
  prove every other in @cues {
    other.id != id and other.scene_in(@bookings) == other.scene_in(old @bookings)
  }

  prove every later in 0..@cues.size {
    every earlier in 0..later { @cues[earlier].comes_before(@cues[later], @bookings) }
  }

  ahead = count_before(@cues, cue, @bookings)
  @cues.insert(ahead, cue)
  true
}

// Drops the scenes that are over by `now`, and ends or lapses the bookings whose time has come.
// Returns the handovers that make ready blocks of what the ended ones didn't take.
internal inline fn Schedule.advance(edit self, now: Size, lead_end: Int) -> List<Handover> {
  claim @cues == (old @cues).filter(cue => cue.is_live(now, old @bookings))
  claim every id: SceneId {
    every scene: Scene {
      @has(id, scene) == ((old self).has(id, scene) and now < scene.period + scene.window)
    }
  }

  claim identical(self, Schedule { ..old self, cues: @cues, bookings: @bookings })
  claim every handover in result { handover.holding.blocks.is_empty() }
  claim result.size <= @bookings.entries.size == old @bookings.entries.size
  claim every number, entry in @bookings.entries {
    was = (old @bookings.entries)[number]
    entry
        == Entry { ..was, state: was.state_in(now, lead_end - now), has_holding: entry.has_holding }
      and (entry.state is not :secured or last_for(result, number) is none)
  }

  // Only a scene that has started can be over, so a long show's later cues aren't looked at.
  for at in reverse 0..@count_until(now) {
    invariant @cues
      == (old @cues)[..at] + (old @cues)[at..].filter(cue => cue.is_live(now, old @bookings))

    if @cues[at].scene(@bookings).is_over(now) { @cues.remove(at) }
  }

  @bookings.advance(now, lead_end)
  @bookings.release_ended()
}

// Hands these blocks to a waiting booking. From then on, its scene's needs are never due.
internal fn Schedule.secure(
  edit self,
  number: Size,
  take blocks: List<List<u32>>,
  edit handovers: List<Handover>,
) {
  @bookings.secure(number, blocks, edit handovers)
}

// A due scene's turn to be stocked.
internal data Turn {
  need_count: Size,
  // Whether the memory that its large blocks have no run for goes to its smaller ones. Until then
  // it's kept free, in case callers clear the way.
  takes_what_fits: Bool,
}

// The due scenes' needs, in the order that they're to be stocked, and a turn for each scene.
internal type Due {
  internal readonly needs: List<(SceneId, Need)>,
  internal readonly turns: List<Turn>,
}
  claim need_count_of(@turns) == @needs.size

// `restock_period` is the first in which the next answer's blocks could be used.
internal inline fn Schedule.list_due(self, now: Size, lead_end: Int, restock_period: Int) -> Due {
  claim result.needs == @due(now, lead_end - now)

  // No need is left out in a period in which its scene could happen, unless it's booked already.
  claim every cue in @cues {
    scene = cue.scene_in(@bookings)
    if not cue.has_its_blocks(@bookings)
        and scene.period <= min(now, lead_end)
        and now < scene.period + scene.window {
      every need in scene.needs { result.needs.has((cue.id, need)) }
    }
  }

  near = @cues[..@count_until(lead_end)]
  proof only_near_cues_are_due(self, now, lead_end - now, near.size)
  var needs = List<(SceneId, Need)>(), turns = List<Turn>()
  if near.is_empty() { return Due { needs, turns } }
  needs.reserve(near.size)
  turns.reserve(near.size)
  for done, cue in near {
    invariant needs == @cues[..done].flat_map(each => @due_of(each, now, lead_end - now))
    invariant need_count_of(turns) == needs.size

    scene = cue.scene(@bookings)
    if cue.is_secured(@bookings) or scene.is_over(now) { continue }
    spec earlier = needs
    for at, need in scene.needs {
      invariant needs == earlier + scene.needs[..at].map(each => (cue.id, each))

      needs.push((cue.id, need))
    }

    takes_what_fits = cue.was_called_back() or scene.period < restock_period
    turns.push(Turn { need_count: scene.needs.size, takes_what_fits })
  }

  Due { needs, turns }
}

fn Schedule.position_of(self, id: SceneId) -> Size? { @cues.find_where(cue => cue.id == id) }

// The number of scenes whose period is no later than this.
inline fn Schedule.count_until(self, period: Int) -> Size {
  // Most answers come long before the next scene, and need no search.
  if @cues.is_empty() or @cues[0].scene(@bookings).period > period { return 0 }
  @cues.partition_point(cue => cue.scene(@bookings).period <= period)
}

// The number of these cues whose turns are before that of one that isn't among them.
fn count_before(cues: [Cue], cue: Cue, bookings: BookingList) -> Size {
  turn = (cue.scene(bookings).period, Int(cue.id))
  cues.partition_point(other => (other.scene(bookings).period, Int(other.id)) < turn)
}
