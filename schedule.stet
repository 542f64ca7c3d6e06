// The helper's list of the scenes that are still to come, in the order of their turns.
import ./plan { Plan }
import ./scenes { Need, Scene, SceneError, SceneId, needed_from, size_of_needs }

part proofs/schedule

type Cue {
  id: SceneId,
  scene: Scene,
  // The scene's needs in the order that they're stocked, which a fresh start changes.
  needs: List<Need>,
  // Whether its blocks have been called back, for its own fresh start or an earlier scene's.
  was_called_back: Bool = false,
  // If it has used its fresh start, the last period that was then within the lead.
  fresh_start_reach: Int? = none,
  // A secured booking has its blocks already, so it has no needs left to stock.
  is_secured: Bool = false,
}

fn Cue.has_started_afresh(self) -> Bool { @fresh_start_reach is not none }

internal type Schedule {
  cues: List<Cue> = [],
  next_id: Int = 0,
  internal readonly spare_size: Size,
}
  // The cues are in order of their periods, and then of when they were announced.
  claim every later in 0..@cues.size {
    every earlier in 0..later { @cues[earlier].comes_before(@cues[later]) }
  }
  claim every cue in @cues { Int(cue.id) < @next_id and cue.has_its_needs() }
  claim every later in 0..@cues.size {
    every earlier in 0..later { @cues[earlier].id != @cues[later].id }
  }

internal fn Schedule.new(spare_size: Size) -> Schedule { Schedule { spare_size } }

internal fn Schedule.check(self, plan: Plan, now: Size, scene: Scene) fails SceneError {
  claim succeeds == scene.can_be_served(plan, now, @spare_size)

  if scene.is_over(now) { fail :already_over }

  // A scene that could never fit would only drain the other stocks.
  var left = @spare_size
  for done, need in scene.needs {
    invariant left == @spare_size - size_of_needs(scene.needs[..done], plan)

    if not 0 <= need.stock < plan.stocks.size { fail :unknown_stock(need.stock) }
    if need.blocks > left / plan.footprint(need.stock) { fail :too_large }
    left -= need.blocks * plan.footprint(need.stock)
  }
}

internal fn Schedule.add(edit self, plan: Plan, now: Size, take scene: Scene) -> SceneId
    fails SceneError {
  claim succeeds == (old scene).can_be_served(plan, now, @spare_size)

  // A scene is kept as it was announced, under a new id, and no other is lost.
  claim if succeeds {
    is_permutation(
      @cues,
      old @cues + [Cue { id: result, scene: old scene, needs: (old scene).needs }],
    ) and every cue in old @cues { cue.id != result }
  } else {
    identical(self, old self)
  }

  @check(plan, now, scene)
  id = SceneId(@next_id)
  @next_id += 1
  @cues.insert(@count_until(scene.period), Cue { id, needs: scene.needs, scene })
  id
}

// `lead_end` is the last period that's within the lead, as of the last batch.
internal fn Schedule.remove(edit self, id: SceneId, lead_end: Int) -> Bool {
  claim result == (old @cues).any(cue => cue.id == id)
  claim @cues.size == old @cues.size - Int(result)
  claim every was in old @cues {
    was.id == id or @cues.has((old self).after_leaving(was, id, lead_end))
  }

  claim every cue in @cues {
    cue.id != id and any was in old @cues { cue == (old self).after_leaving(was, id, lead_end) }
  }

  at = @cues.find_where(cue => cue.id == id) else return false
  @renew_fresh_starts(behind: at, lead_end: lead_end)
  @cues.remove(at)
  true
}

// Returns false if there's no such scene, or if it's over by `now` at either period.
internal fn Schedule.move(edit self, id: SceneId, period: Size, now: Size, lead_end: Int) -> Bool {
  claim result == (old self).can_move(id, period, now)
  claim if result {
    @has_only_moved(old self, id, period, lead_end)
  } else {
    identical(self, old self)
  }

  at = @cues.find_where(cue => cue.id == id) else return false
  scene = Scene { ..@cues[at].scene, period }
  if @cues[at].scene.is_over(now) or scene.is_over(now) { return false }

  @renew_fresh_starts(behind: at, lead_end: lead_end)
  var cue = @cues.remove(at)
  cue.scene = scene

  // A fresh start doesn't count if a full lead comes after it, since the heap can be scattered
  // again by then.
  if cue.fresh_start_reach is some(reach) and (period > reach or period == lead_end) {
    cue.fresh_start_reach = none
  }

  @cues.insert(@count_before(id, period), cue)
  true
}

// The scenes at the end of the lead may have a full one still to come. A fresh start that they've
// had spared the blocks of the scene at `behind`, which is leaving its place, so they get another.
fn Schedule.renew_fresh_starts(edit self, behind: Size, lead_end: Int) {
  claim identical(self, Schedule { ..old self, cues: @cues }) and @cues.size == old @cues.size
  claim every at, was in old @cues {
    @cues[at]
      == if at > behind and was.scene.period == lead_end {
        Cue { ..was, fresh_start_reach: none }
      } else {
        was
      }
  }

  for at in max(behind + 1, @count_until(lead_end - 1))..@count_until(lead_end) {
    @cues[at].fresh_start_reach = none
  }
}

// Drops the scenes that are over by `period`, and returns the needs of those that have started or
// will within `lead` periods, earliest first.
internal fn Schedule.advance(edit self, period: Size, lead: Size) -> List<(SceneId, Need)> {
  claim result == (old self).due(period, lead)
  claim @cues == (old @cues).filter(cue => cue.is_live(period))

  claim every (id, _) in result {
    @has_started_afresh(id) == (old self).has_started_afresh(id)
  } by {
    keeps_fresh_starts(old self, self, period, lead)
  }

  // No need is left out in a period in which its scene could happen, unless it's booked already.
  claim every cue in old @cues {
    if not cue.is_secured and cue.scene.period <= period < cue.scene.period + cue.scene.window {
      every need in cue.scene.needs { result.has((cue.id, need)) }
    }
  }

  if @cues.is_empty() or @cues[0].scene.period > period + lead { return [] }

  // Only a scene that has started can be over, so a long show's later cues aren't looked at.
  started = @count_until(period)
  for at in reverse 0..started {
    invariant @cues == (old @cues)[..at] + (old @cues)[at..].filter(cue => cue.is_live(period))

    if @cues[at].scene.is_over(period) { @cues.remove(at) }
  }

  due = @count_until(period + lead)
  proof {
    filter_all(@cues[..due], cue => cue.is_near(period, lead))
    filter_none(@cues[due..], cue => cue.is_near(period, lead))
    filter_join(@cues[..due], @cues[due..], cue => cue.is_near(period, lead))
  }

  prove @cues[..due] == @cues.filter(cue => cue.is_near(period, lead))
  prove @cues == (old @cues).filter(cue => cue.is_live(period))
  proof has_every_need(@cues[..due])
  @cues[..due].flat_map(cue => cue.needs.map(need => (cue.id, need)))
}

// Stops a booked scene's needs from ever being due. `period` is the scene's.
internal fn Schedule.mark_secured(edit self, id: SceneId, period: Size) {
  claim @has_same_scenes(old self)
  claim every other: SceneId {
    @has_started_afresh(other) == (old self).has_started_afresh(other)
      and @is_secured(other) == (other == id or (old self).is_secured(other))
  }

  edit cue = @cues[@count_before(id, period)]
  if cue.id != id { panic("a waiting booking's scene is announced") }
  cue.is_secured = true
  cue.needs.clear()
}

// The first of these scenes that has yet to start afresh, and whose period is in this range.
internal fn Schedule.next_to_start_afresh(self, ids: Set<SceneId>, from: Int, to: Int) -> SceneId? {
  claim if result is some(id) {
    ids.has(id) and not @has_started_afresh(id) and @is_no_sooner_than(id, from)
  }

  @cues[..@count_until(to)].first_where(cue => {
    ids.has(cue.id) and not cue.has_started_afresh() and cue.scene.period >= from
  })?.id
}

// Uses up a scene's fresh start. From now on its needs are stocked largest first, and so are those
// of the later scenes, as far as period `to`.
internal fn Schedule.start_afresh(edit self, id: SceneId, to: Int, plan: Plan) {
  claim @has_same_scenes(old self)
  claim every other: SceneId {
    @has_started_afresh(other) == (other == id or (old self).has_started_afresh(other))
  }

  first = @cues.find_where(cue => cue.id == id) else panic("the scene is due")
  @cues[first].fresh_start_reach = to
  for at in first..@count_until(to) {
    edit cue = @cues[at]
    cue.was_called_back = true
    cue.needs.sort_by_int(need => -plan.footprint(need.stock))
  }
}

// The scenes as far as period `to` that no longer keep memory free for blocks that have no run.
// A fresh start has called theirs back, or the next refill, in period `from`, would be too late.
internal fn Schedule.done_waiting(self, from: Int, to: Int) -> Set<SceneId> {
  var ids = Set<SceneId>()
  for cue in @cues[..@count_until(to)] {
    if cue.was_called_back or cue.scene.period < from { ids.add(cue.id) }
  }

  ids
}

// The number of scenes whose period is no later than this.
fn Schedule.count_until(self, period: Int) -> Size {
  @cues.partition_point(cue => cue.scene.period <= period)
}

// The number of scenes whose turn is before that of one with this id and period.
fn Schedule.count_before(self, id: SceneId, period: Size) -> Size {
  @cues.partition_point(cue => (cue.scene.period, Int(cue.id)) < (period, Int(id)))
}
