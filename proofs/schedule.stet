// The terms in which the schedule's claims are made.
part of schedule

spec fn Cue.scene_in(self, bookings: BookingList) -> Scene {
  match @source {
    :announced(scene) => scene
    :booked(number) => bookings.entries.get(number)?.scene else Scene { period: 0, needs: [] }
  }
}

spec fn Cue.has_its_blocks(self, bookings: BookingList) -> Bool {
  @source is :booked(number) and bookings.entries.get(number)?.state == BookingState.secured
}

// Whether a cue's window has yet to end.
spec fn Cue.is_live(self, now: Int, bookings: BookingList) -> Bool {
  now <= @scene_in(bookings).period + @scene_in(bookings).window - 1
}

// Whether a cue has started, or will within `lead` periods.
spec fn Cue.is_near(self, now: Int, lead: Int, bookings: BookingList) -> Bool {
  @scene_in(bookings).period - now <= lead
}

spec fn Cue.comes_before(self, other: Cue, bookings: BookingList) -> Bool {
  @scene_in(bookings).period < other.scene_in(bookings).period
    or (@scene_in(bookings).period == other.scene_in(bookings).period and Int(@id) < Int(other.id))
}

// The needs that have to be in stock in a period, earliest first.
internal spec fn Schedule.due(self, now: Int, lead: Int) -> [(SceneId, Need)] {
  @cues.flat_map(cue => @due_of(cue, now, lead))
}

internal spec fn need_count_of(turns: [Turn]) -> Int { turns.sum(turn => turn.need_count) }

// A secured booking's needs are never due.
spec fn Schedule.due_of(self, cue: Cue, now: Int, lead: Int) -> [(SceneId, Need)] {
  is_due = cue.is_live(now, @bookings) and cue.is_near(now, lead, @bookings)
  if not is_due or cue.has_its_blocks(@bookings) { return [] }
  cue.scene_in(@bookings).needs.map(need => (cue.id, need))
}

proof fn only_near_cues_are_due(schedule: Schedule, now: Int, lead: Int, count: Size) {
  require count <= schedule.cues.size
  require every at in count..schedule.cues.size {
    not schedule.cues[at].is_near(now, lead, schedule.bookings)
  }

  claim schedule.due(now, lead)
    == schedule.cues[..count].flat_map(cue => schedule.due_of(cue, now, lead))
  decreases schedule.cues.size - count

  if count < schedule.cues.size { only_near_cues_are_due(schedule, now, lead, count + 1) }
}

internal spec fn Schedule.has(self, id: SceneId, scene: Scene) -> Bool {
  any cue in @cues { cue.id == id and cue.scene_in(@bookings).is_same_as(scene) }
}

internal spec fn Schedule.has_started_afresh(self, id: SceneId) -> Bool {
  any cue in @cues { cue.id == id and cue.has_started_afresh() }
}

internal spec fn Schedule.is_secured(self, id: SceneId) -> Bool {
  any cue in @cues { cue.id == id and cue.has_its_blocks(@bookings) }
}

// Whether a scene has used its fresh start since the list was `before`.
internal spec fn Schedule.starts_afresh(self, before: Schedule, id: SceneId) -> Bool {
  @has_started_afresh(id) and not before.has_started_afresh(id)
}

// These needs, up to those of a scene that has done so.
internal spec fn Schedule.before_fresh_start(
  self,
  before: Schedule,
  needs: [(SceneId, Need)],
) -> [(SceneId, Need)] {
  claim every stock: Int { needed_from(result, stock) <= needed_from(needs, stock) }

  needs[..needs.find_where(((id, _)) => @starts_afresh(before, id)) else needs.size]
}

internal spec fn Schedule.is_no_sooner_than(self, id: SceneId, period: Int) -> Bool {
  every cue in @cues { cue.id != id or cue.scene_in(@bookings).period >= period }
}

// The same scenes are announced, for the same periods.
internal spec fn Schedule.has_same_scenes(self, other: Schedule) -> Bool {
  claim every id: SceneId {
    every scene: Scene { not result or @has(id, scene) == other.has(id, scene) }
  }

  @spare_size == other.spare_size and @cues.size == other.cues.size and every at, cue in @cues {
    cue.id == other.cues[at].id
      and cue.scene_in(@bookings).is_same_as(other.cues[at].scene_in(other.bookings))
  }
}

// There's just one more cue, and its id is new.
spec fn Schedule.has_only_added(self, before: Schedule, added: Cue) -> Bool {
  is_permutation(@cues, before.cues + [added]) and every cue in before.cues { cue.id != added.id }
}

// The scene is announced, and its window reaches `now` from its own period and from this one.
internal spec fn Schedule.can_move(self, id: SceneId, period: Int, now: Int) -> Bool {
  any cue in @cues {
    cue.id == id
      and cue.is_live(now, @bookings)
      and now <= period + cue.scene_in(@bookings).window - 1
  }
}

internal spec fn Schedule.is_ahead(self, id: SceneId, of: SceneId) -> Bool {
  any cue in @cues {
    cue.id == id and any other in @cues { other.id == of and cue.comes_before(other, @bookings) }
  }
}

// This scene now has this period. It and the scenes that were behind it may have their fresh starts
// back, and nothing else has changed.
internal spec fn Schedule.has_only_moved(
  self,
  before: Schedule,
  id: SceneId,
  period: Size,
  lead_end: Int,
) -> Bool {
  @spare_size == before.spare_size
    and @bookings.has_only_moved(before.bookings, id, period)
    and @cues.size == before.cues.size
    and (every was in before.cues { @cues.has(before.after_move(was, id, period, lead_end)) })
    and every cue in @cues {
      any was in before.cues { cue == before.after_move(was, id, period, lead_end) }
    }
}

// One of these cues, once a scene has been moved.
spec fn Schedule.after_move(self, cue: Cue, id: SceneId, period: Size, lead_end: Int) -> Cue {
  if cue.id != id { return @after_leaving(cue, id, lead_end) }
  moved = match cue.source {
    :announced(scene) => Cue { ..cue, source: :announced(Scene { ..scene, period }) }
    :booked(_) => cue
  }

  if cue.fresh_start is :used(was) and period <= was and period != lead_end {
    moved
  } else {
    moved.renewed()
  }
}

// One of these cues, once another scene has left its place.
spec fn Schedule.after_leaving(self, cue: Cue, id: SceneId, lead_end: Int) -> Cue {
  is_behind = any other in @cues { other.id == id and other.comes_before(cue, @bookings) }
  if is_behind and cue.scene_in(@bookings).period == lead_end { cue.renewed() } else { cue }
}

// The cue with its fresh start back. A scene that was called back still counts as one.
spec fn Cue.renewed(self) -> Cue {
  if @fresh_start is :unused { self } else { Cue { ..self, fresh_start: :called_back } }
}
