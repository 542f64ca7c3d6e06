// The helper's list of the scenes that are still to come, in the order of their turns.
//
// `now` is the period of the last batch, and `lead_end` is the last period that's within the lead.
import ./plan { Plan }
import ./scenes { Need, Scene, SceneError, SceneId, needed_from, size_of_needs }

part fresh_starts, proofs/schedule

type Cue {
  id: SceneId,
  scene: Scene,
  fresh_start: FreshStart = :unused,
  // A secured booking has its blocks already, so it has no needs left to stock.
  is_secured: Bool = false,
}

internal type Schedule {
  cues: List<Cue> = [],
  next_id: Int = 0,
  internal readonly spare_size: Size,
}
  // The cues are in order of their periods, and then of when they were announced.
  claim every later in 0..@cues.size {
    every earlier in 0..later { @cues[earlier].comes_before(@cues[later]) }
  }
  claim every cue in @cues { Int(cue.id) < @next_id }
  claim every later in 0..@cues.size {
    every earlier in 0..later { @cues[earlier].id != @cues[later].id }
  }

internal fn Schedule.new(spare_size: Size) -> Schedule { Schedule { spare_size } }

internal fn Schedule.check(self, plan: Plan, now: Size, scene: Scene) fails SceneError {
  claim succeeds == scene.can_be_served(plan, now, @spare_size)

  if scene.is_over(now) { fail :already_over }

  // A scene that could never fit would only drain the other stocks.
  var left = @spare_size
  for done, need in scene.needs {
    invariant left == @spare_size - size_of_needs(scene.needs[..done], plan)

    if not 0 <= need.stock < plan.stocks.size { fail :unknown_stock(need.stock) }
    if need.blocks > left / plan.footprint(need.stock) { fail :too_large }
    left -= need.blocks * plan.footprint(need.stock)
  }
}

internal fn Schedule.add(edit self, plan: Plan, now: Size, take scene: Scene) -> SceneId
    fails SceneError {
  claim succeeds == (old scene).can_be_served(plan, now, @spare_size)

  // A scene is kept as it was announced, under a new id, and no other is lost.
  claim if succeeds {
    is_permutation(@cues, old @cues + [Cue { id: result, scene: old scene }])
      and every cue in old @cues { cue.id != result }
  } else {
    identical(self, old self)
  }

  @check(plan, now, scene)
  id = SceneId(@next_id)
  @next_id += 1
  @cues.insert(@count_until(scene.period), Cue { id, scene })
  id
}

internal fn Schedule.remove(edit self, id: SceneId, lead_end: Int) -> Bool {
  claim result == (old @cues).any(cue => cue.id == id)
  claim @cues.size == old @cues.size - Int(result)
  claim every was in old @cues {
    was.id == id or @cues.has((old self).after_leaving(was, id, lead_end))
  }

  claim every cue in @cues {
    cue.id != id and any was in old @cues { cue == (old self).after_leaving(was, id, lead_end) }
  }

  at = @position_of(id) else return false
  @renew_behind(at, lead_end)
  @cues.remove(at)
  true
}

// Returns false if there's no such scene, or if it's over by `now` at either period.
internal fn Schedule.move(edit self, id: SceneId, period: Size, now: Size, lead_end: Int) -> Bool {
  claim result == (old self).can_move(id, period, now)
  claim if result {
    @has_only_moved(old self, id, period, lead_end)
  } else {
    identical(self, old self)
  }

  at = @position_of(id) else return false
  scene = Scene { ..@cues[at].scene, period }
  if @cues[at].scene.is_over(now) or scene.is_over(now) { return false }

  @renew_behind(at, lead_end)
  var cue = @cues.remove(at)
  cue.scene = scene
  cue.renew_if_moved_far(period, lead_end)
  @cues.insert(@count_before(id, period), cue)
  true
}

// Drops the scenes that are over by `now`.
internal fn Schedule.advance(edit self, now: Size) {
  claim @cues == (old @cues).filter(cue => cue.is_live(now))

  // Only a scene that has started can be over, so a long show's later cues aren't looked at.
  for at in reverse 0..@count_until(now) {
    invariant @cues == (old @cues)[..at] + (old @cues)[at..].filter(cue => cue.is_live(now))

    if @cues[at].scene.is_over(now) { @cues.remove(at) }
  }
}

// The needs of the scenes that are due, in the order that they're to be stocked.
internal fn Schedule.list_due(self, now: Size, lead_end: Int, plan: Plan) -> List<(SceneId, Need)> {
  claim result == @due(now, lead_end - now, plan)

  // No need is left out in a period in which its scene could happen, unless it's booked already.
  claim every cue in @cues {
    if not cue.is_secured and cue.scene.period <= min(now, lead_end) and cue.is_live(now) {
      every need in cue.scene.needs { result.has((cue.id, need)) }
    }
  }

  var needs = List<(SceneId, Need)>()
  for cue in @cues[..@count_until(lead_end)] {
    if cue.is_secured or cue.scene.is_over(now) { continue }
    first = needs.size
    for need in cue.scene.needs { needs.push((cue.id, need)) }
    if cue.was_called_back() {
      needs[first..].sort_by_int(((_, need)) => -plan.footprint(need.stock))
    }
  }

  needs
}

// Stops a booked scene's needs from ever being due. `period` is the scene's.
internal fn Schedule.mark_secured(edit self, id: SceneId, period: Size) {
  claim @has_same_scenes(old self)
  claim every other: SceneId {
    @has_started_afresh(other) == (old self).has_started_afresh(other)
      and @is_secured(other) == (other == id or (old self).is_secured(other))
  }

  edit cue = @cues[@count_before(id, period)]
  if cue.id != id { panic("a waiting booking's scene is announced") }
  cue.is_secured = true
}

// The scenes that no longer keep memory free for blocks that have no run. A fresh start has
// called theirs back, or the next refill would be too late.
internal fn Schedule.taking_what_fits(self, restock_period: Int, lead_end: Int) -> Set<SceneId> {
  var ids = Set<SceneId>()
  for cue in @cues[..@count_until(lead_end)] {
    if cue.was_called_back() or cue.scene.period < restock_period { ids.add(cue.id) }
  }

  ids
}

fn Schedule.position_of(self, id: SceneId) -> Size? { @cues.find_where(cue => cue.id == id) }

// The number of scenes whose period is no later than this.
fn Schedule.count_until(self, period: Int) -> Size {
  // Most answers come long before the next scene, and need no search.
  if @cues.is_empty() or @cues[0].scene.period > period { return 0 }
  @cues.partition_point(cue => cue.scene.period <= period)
}

// The number of scenes whose turn is before that of one with this id and period.
fn Schedule.count_before(self, id: SceneId, period: Size) -> Size {
  @cues.partition_point(cue => (cue.scene.period, Int(cue.id)) < (period, Int(id)))
}
