// Announced scene changes, and the helper's list of those that are still to come.
import ./plan { Plan, PositiveSize }

// The blocks that a scene will take from one stock, on top of the usual demand.
pub data Need { stock: Int, blocks: Size }

pub data Scene {
  // The period in which the change happens, or if that isn't certain, the earliest.
  period: Size,
  needs: List<Need>,
  // The needs are kept in stock for this many periods from then, even if they've been taken once.
  window: PositiveSize = 1,
}

pub type SceneId = distinct Int

// Only a booking is refused with `too_many_bookings`.
pub type SceneError = unknown_stock(Int) | too_large | already_over | too_many_bookings

SceneError is Shown {
  fn text(self) -> Text {
    match self {
      :unknown_stock(stock) => "the plan has no stock {stock}"
      :too_large => "the scene needs more of the heap than the stocks' minimums leave"
      :already_over => "the scene's last period has already passed"
      :too_many_bookings => "the plan's max_bookings have been made, and have yet to end"
    }
  }
}

// The blocks that a scene needs from a stock, and that the heap couldn't supply, or that are being
// called back for a minimum, an earlier scene or a fresh start.
pub data Shortage { scene: SceneId, stock: Int, blocks: Size }

// The blocks that these needs take from one stock.
internal spec fn needed_from(needs: [(SceneId, Need)], stock: Int) -> Int {
  claim result >= 0

  needs.sum(((_, need)) => if need.stock == stock { need.blocks } else { 0 })
}

// The blocks that these shortages are missing from one stock.
internal spec fn missing_from(shortages: [Shortage], stock: Int) -> Int {
  shortages.sum(shortage => if shortage.stock == stock { shortage.blocks } else { 0 })
}

// Each shortage is part of one of these needs.
internal spec fn are_part_of(shortages: [Shortage], needs: [(SceneId, Need)]) -> Bool {
  every shortage in shortages {
    any (scene, need) in needs {
      scene == shortage.scene
        and need.stock == shortage.stock
        and 0 < shortage.blocks <= need.blocks
    }
  }
}

// What's missing from these needs, if each stock has this many blocks for them and the earliest get
// those first.
internal fn shortages_of(needs: [(SceneId, Need)], stocked: [Size]) -> List<Shortage> {
  claim every stock, blocks in stocked {
    missing_from(result, stock) == max(needed_from(needs, stock) - blocks, 0)
  }

  claim are_part_of(result, needs)

  var shortages = List<Shortage>(), left = copy stocked
  for done, (scene, need) in needs {
    invariant left.size == stocked.size and every stock, blocks in stocked {
      needed = needed_from(needs[..done], stock)
      left[stock] == max(blocks - needed, 0)
        and missing_from(shortages, stock) == max(needed - blocks, 0)
    }

    met = min(need.blocks, left[need.stock])
    left[need.stock] -= met
    if met < need.blocks {
      shortages.push(Shortage { scene, stock: need.stock, blocks: need.blocks - met })
    }
  }

  shortages
}

// The items that these needs take up in the heap.
spec fn size_of_needs(needs: [Need], plan: Plan) -> Int {
  needs.sum(need => if plan.stocks.get(need.stock) is some(stock) {
    plan.size_of(stock, need.blocks)
  } else {
    0
  })
}

// The scene has a period left, its stocks are in the plan, and its needs fit in `spare_size`.
internal spec fn Scene.can_be_served(self, plan: Plan, now: Int, spare_size: Int) -> Bool {
  now <= @period + @window - 1
    and (every need in @needs { 0 <= need.stock < plan.stocks.size })
    and size_of_needs(@needs, plan) <= spare_size
}

// The blocks that the scene needs from one stock.
internal spec fn Scene.blocks_from(self, stock: Int) -> Int {
  @needs.sum(need => if need.stock == stock { need.blocks } else { 0 })
}

type Cue {
  id: SceneId,
  scene: Scene,
  // The scene's needs in the order that they're stocked, which a fresh start changes.
  needs: List<Need>,
  // Whether its blocks have been called back, for its own fresh start or an earlier scene's.
  was_called_back: Bool = false,
  // If it has used its fresh start, the last period that was then within the lead.
  fresh_start_reach: Int? = none,
  // A secured booking has its blocks already, so it has no needs left to stock.
  is_secured: Bool = false,
}

fn Cue.has_started_afresh(self) -> Bool { @fresh_start_reach is not none }

spec fn Cue.has_its_needs(self) -> Bool {
  if @is_secured { @needs.is_empty() } else { is_permutation(@needs, @scene.needs) }
}

// Whether a cue's window has yet to end.
spec fn Cue.is_live(self, now: Int) -> Bool { now <= @scene.period + @scene.window - 1 }

// Whether a cue has started, or will within `lead` periods.
spec fn Cue.is_near(self, now: Int, lead: Int) -> Bool { @scene.period - now <= lead }

spec fn Cue.comes_before(self, other: Cue) -> Bool {
  @scene.period < other.scene.period
    or (@scene.period == other.scene.period and Int(@id) < Int(other.id))
}

internal type CueList { cues: List<Cue> = [], next_id: Int = 0, internal readonly spare_size: Size }
  // The cues are in order of their periods, and then of when they were announced.
  claim every later in 0..@cues.size {
    every earlier in 0..later { @cues[earlier].comes_before(@cues[later]) }
  }
  claim every cue in @cues { Int(cue.id) < @next_id and cue.has_its_needs() }
  claim every later in 0..@cues.size {
    every earlier in 0..later { @cues[earlier].id != @cues[later].id }
  }

// The needs that have to be in stock in a period, earliest first.
internal spec fn CueList.due(self, now: Int, lead: Int) -> [(SceneId, Need)] {
  needs_of(@cues.filter(cue => cue.is_live(now)).filter(cue => cue.is_near(now, lead)))
}

internal spec fn CueList.has(self, id: SceneId, scene: Scene) -> Bool {
  any cue in @cues { cue.id == id and cue.scene == scene }
}

internal spec fn CueList.has_started_afresh(self, id: SceneId) -> Bool {
  any cue in @cues { cue.id == id and cue.has_started_afresh() }
}

internal spec fn CueList.is_secured(self, id: SceneId) -> Bool {
  any cue in @cues { cue.id == id and cue.is_secured }
}

// Whether a scene has used its fresh start since the list was `before`.
internal spec fn CueList.starts_afresh(self, before: CueList, id: SceneId) -> Bool {
  @has_started_afresh(id) and not before.has_started_afresh(id)
}

// These needs, up to those of a scene that has done so.
internal spec fn CueList.before_fresh_start(
  self,
  before: CueList,
  needs: [(SceneId, Need)],
) -> [(SceneId, Need)] {
  claim every stock: Int { needed_from(result, stock) <= needed_from(needs, stock) }

  needs[..needs.find_where(((id, _)) => @starts_afresh(before, id)) else needs.size]
}

internal spec fn CueList.is_no_sooner_than(self, id: SceneId, period: Int) -> Bool {
  every cue in @cues { cue.id != id or cue.scene.period >= period }
}

// The same scenes are announced, for the same periods.
internal spec fn CueList.has_same_scenes(self, other: CueList) -> Bool {
  @spare_size == other.spare_size and @cues.size == other.cues.size and every at, cue in @cues {
    cue.id == other.cues[at].id and cue.scene == other.cues[at].scene
  }
}

// The scene is announced, and its window reaches `now` from its own period and from this one.
internal spec fn CueList.can_move(self, id: SceneId, period: Int, now: Int) -> Bool {
  any cue in @cues {
    cue.id == id and cue.is_live(now) and now <= period + cue.scene.window - 1
  }
}

internal spec fn CueList.is_ahead(self, id: SceneId, of: SceneId) -> Bool {
  any cue in @cues {
    cue.id == id and any other in @cues { other.id == of and cue.comes_before(other) }
  }
}

// This scene now has this period. It and the scenes that were behind it may have their fresh starts
// back, and nothing else has changed.
internal spec fn CueList.has_only_moved(
  self,
  before: CueList,
  id: SceneId,
  period: Size,
  lead_end: Int,
) -> Bool {
  @spare_size == before.spare_size
    and @cues.size == before.cues.size
    and (every was in before.cues { @cues.has(before.after_move(was, id, period, lead_end)) })
    and every cue in @cues {
      any was in before.cues { cue == before.after_move(was, id, period, lead_end) }
    }
}

// One of these cues, once a scene has been moved.
spec fn CueList.after_move(self, cue: Cue, id: SceneId, period: Size, lead_end: Int) -> Cue {
  if cue.id != id { return @after_leaving(cue, id, lead_end) }
  Cue {
    ..cue,
    scene: Scene { ..cue.scene, period },
    fresh_start_reach: if period <= (cue.fresh_start_reach else period) and period != lead_end {
      cue.fresh_start_reach
    } else {
      none
    },
  }
}

// One of these cues, once another scene has left its place.
spec fn CueList.after_leaving(self, cue: Cue, id: SceneId, lead_end: Int) -> Cue {
  is_behind = any other in @cues { other.id == id and other.comes_before(cue) }
  if is_behind and cue.scene.period == lead_end {
    Cue { ..cue, fresh_start_reach: none }
  } else {
    cue
  }
}

spec fn needs_of(cues: [Cue]) -> [(SceneId, Need)] {
  cues.flat_map(cue => cue.needs.map(need => (cue.id, need)))
}

proof fn has_every_need(cues: [Cue]) {
  claim every cue in cues {
    every need in cue.needs { needs_of(cues).has((cue.id, need)) }
  }

  if cues.last() is some(last) { has_every_need(cues[..cues.size - 1]) }
}

proof fn keeps_fresh_starts(before: CueList, after: CueList, now: Int, lead: Int) {
  require after.cues == before.cues.filter(cue => cue.is_live(now))
  claim every (id, _) in before.due(now, lead) {
    after.has_started_afresh(id) == before.has_started_afresh(id)
  }

  has_no_other_need(after.cues.filter(cue => cue.is_near(now, lead)))
}

proof fn has_no_other_need(cues: [Cue]) {
  claim every (id, _) in needs_of(cues) {
    any cue in cues { cue.id == id }
  }

  if cues.size > 0 { has_no_other_need(cues[..cues.size - 1]) }
}

internal fn CueList.new(spare_size: Size) -> CueList { CueList { spare_size } }

internal fn CueList.check(self, plan: Plan, now: Size, scene: Scene) fails SceneError {
  claim succeeds == scene.can_be_served(plan, now, @spare_size)

  if scene.is_over(now) { fail :already_over }

  // A scene that could never fit would only drain the other stocks.
  var left = @spare_size
  for done, need in scene.needs {
    invariant left == @spare_size - size_of_needs(scene.needs[..done], plan)

    if not 0 <= need.stock < plan.stocks.size { fail :unknown_stock(need.stock) }
    if need.blocks > left / plan.footprint(need.stock) { fail :too_large }
    left -= need.blocks * plan.footprint(need.stock)
  }
}

internal fn CueList.add(edit self, plan: Plan, now: Size, take scene: Scene) -> SceneId
    fails SceneError {
  claim succeeds == (old scene).can_be_served(plan, now, @spare_size)

  // A scene is kept as it was announced, under a new id, and no other is lost.
  claim if succeeds {
    is_permutation(
      @cues,
      old @cues + [Cue { id: result, scene: old scene, needs: (old scene).needs }],
    ) and every cue in old @cues { cue.id != result }
  } else {
    identical(self, old self)
  }

  @check(plan, now, scene)
  id = SceneId(@next_id)
  @next_id += 1
  @cues.insert(@count_until(scene.period), Cue { id, needs: scene.needs, scene })
  id
}

// `lead_end` is the last period that's within the lead, as of the last batch.
internal fn CueList.remove(edit self, id: SceneId, lead_end: Int) -> Bool {
  claim result == (old @cues).any(cue => cue.id == id)
  claim @cues.size == old @cues.size - Int(result)
  claim every was in old @cues {
    was.id == id or @cues.has((old self).after_leaving(was, id, lead_end))
  }

  claim every cue in @cues {
    cue.id != id and any was in old @cues { cue == (old self).after_leaving(was, id, lead_end) }
  }

  at = @cues.find_where(cue => cue.id == id) else return false
  @renew_fresh_starts(behind: at, lead_end: lead_end)
  @cues.remove(at)
  true
}

// Returns false if there's no such scene, or if it's over by `now` at either period.
internal fn CueList.move(edit self, id: SceneId, period: Size, now: Size, lead_end: Int) -> Bool {
  claim result == (old self).can_move(id, period, now)
  claim if result {
    @has_only_moved(old self, id, period, lead_end)
  } else {
    identical(self, old self)
  }

  at = @cues.find_where(cue => cue.id == id) else return false
  scene = Scene { ..@cues[at].scene, period }
  if @cues[at].scene.is_over(now) or scene.is_over(now) { return false }

  @renew_fresh_starts(behind: at, lead_end: lead_end)
  var cue = @cues.remove(at)
  cue.scene = scene

  // A fresh start doesn't count if a full lead comes after it, since the heap can be scattered
  // again by then.
  if cue.fresh_start_reach is some(reach) and (period > reach or period == lead_end) {
    cue.fresh_start_reach = none
  }

  @cues.insert(@count_before(id, period), cue)
  true
}

// The scenes at the end of the lead may have a full one still to come. A fresh start that they've
// had spared the blocks of the scene at `behind`, which is leaving its place, so they get another.
fn CueList.renew_fresh_starts(edit self, behind: Size, lead_end: Int) {
  claim identical(self, CueList { ..old self, cues: @cues }) and @cues.size == old @cues.size
  claim every at, was in old @cues {
    @cues[at]
      == if at > behind and was.scene.period == lead_end {
        Cue { ..was, fresh_start_reach: none }
      } else {
        was
      }
  }

  for at in max(behind + 1, @count_until(lead_end - 1))..@count_until(lead_end) {
    @cues[at].fresh_start_reach = none
  }
}

// Drops the scenes that are over by `period`, and returns the needs of those that have started or
// will within `lead` periods, earliest first.
internal fn CueList.advance(edit self, period: Size, lead: Size) -> List<(SceneId, Need)> {
  claim result == (old self).due(period, lead)
  claim @cues == (old @cues).filter(cue => cue.is_live(period))

  claim every (id, _) in result {
    @has_started_afresh(id) == (old self).has_started_afresh(id)
  } by {
    keeps_fresh_starts(old self, self, period, lead)
  }

  // No need is left out in a period in which its scene could happen, unless it's booked already.
  claim every cue in old @cues {
    if not cue.is_secured and cue.scene.period <= period < cue.scene.period + cue.scene.window {
      every need in cue.scene.needs { result.has((cue.id, need)) }
    }
  }

  if @cues.is_empty() or @cues[0].scene.period > period + lead { return [] }

  // Only a scene that has started can be over, so a long show's later cues aren't looked at.
  started = @count_until(period)
  for at in reverse 0..started {
    invariant @cues == (old @cues)[..at] + (old @cues)[at..].filter(cue => cue.is_live(period))

    if @cues[at].scene.is_over(period) { @cues.remove(at) }
  }

  due = @count_until(period + lead)
  proof {
    filter_all(@cues[..due], cue => cue.is_near(period, lead))
    filter_none(@cues[due..], cue => cue.is_near(period, lead))
    filter_join(@cues[..due], @cues[due..], cue => cue.is_near(period, lead))
  }

  prove @cues[..due] == @cues.filter(cue => cue.is_near(period, lead))
  prove @cues == (old @cues).filter(cue => cue.is_live(period))
  proof has_every_need(@cues[..due])
  @cues[..due].flat_map(cue => cue.needs.map(need => (cue.id, need)))
}

// Stops a booked scene's needs from ever being due. `period` is the scene's.
internal fn CueList.mark_secured(edit self, id: SceneId, period: Size) {
  claim @has_same_scenes(old self)
  claim every other: SceneId {
    @has_started_afresh(other) == (old self).has_started_afresh(other)
      and @is_secured(other) == (other == id or (old self).is_secured(other))
  }

  edit cue = @cues[@count_before(id, period)]
  if cue.id != id { panic("a waiting booking's scene is announced") }
  cue.is_secured = true
  cue.needs.clear()
}

// The first of these scenes that has yet to start afresh, and whose period is in this range.
internal fn CueList.next_to_start_afresh(self, ids: Set<SceneId>, from: Int, to: Int) -> SceneId? {
  claim if result is some(id) {
    ids.has(id) and not @has_started_afresh(id) and @is_no_sooner_than(id, from)
  }

  @cues[..@count_until(to)].first_where(cue => {
    ids.has(cue.id) and not cue.has_started_afresh() and cue.scene.period >= from
  })?.id
}

// Uses up a scene's fresh start. From now on its needs are stocked largest first, and so are those
// of the later scenes, as far as period `to`.
internal fn CueList.start_afresh(edit self, id: SceneId, to: Int, plan: Plan) {
  claim @has_same_scenes(old self)
  claim every other: SceneId {
    @has_started_afresh(other) == (other == id or (old self).has_started_afresh(other))
  }

  first = @cues.find_where(cue => cue.id == id) else panic("the scene is due")
  @cues[first].fresh_start_reach = to
  for at in first..@count_until(to) {
    edit cue = @cues[at]
    cue.was_called_back = true
    cue.needs.sort_by_int(need => -plan.footprint(need.stock))
  }
}

// The scenes as far as period `to` that no longer keep memory free for blocks that have no run.
// A fresh start has called theirs back, or the next refill, in period `from`, would be too late.
internal fn CueList.done_waiting(self, from: Int, to: Int) -> Set<SceneId> {
  var ids = Set<SceneId>()
  for cue in @cues[..@count_until(to)] {
    if cue.was_called_back or cue.scene.period < from { ids.add(cue.id) }
  }

  ids
}

// The number of scenes whose period is no later than this.
fn CueList.count_until(self, period: Int) -> Size {
  @cues.partition_point(cue => cue.scene.period <= period)
}

// The number of scenes whose turn is before that of one with this id and period.
fn CueList.count_before(self, id: SceneId, period: Size) -> Size {
  @cues.partition_point(cue => (cue.scene.period, Int(cue.id)) < (period, Int(id)))
}

internal fn Scene.is_over(self, period: Size) -> Bool { period >= @period + @window }

// The blocks that the scene needs from each stock.
internal fn Scene.blocks_by_stock(self, stock_count: Size) -> List<Size> {
  claim result.size == stock_count
    and every stock: Int { (result.get(stock) else 0) == @blocks_from(stock) }

  var counts = List.filled(stock_count, Size(0))
  for need in @needs { counts[need.stock] += need.blocks }
  counts
}
