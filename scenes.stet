// Announced scene changes, and the helper's list of those that are still to come.
import ./plan { Plan, PositiveSize }

// The blocks that a scene will take from one stock, on top of the usual demand.
pub data Need { stock: Int, blocks: Size }

pub data Scene {
  // The period in which the change happens, or if that isn't certain, the earliest.
  period: Size,
  needs: List<Need>,
  // The needs are kept in stock for this many periods from then, even if they've been taken once.
  window: PositiveSize = 1,
}

pub type SceneId = distinct Int

pub type SceneError = unknown_stock(Int) | too_large | already_over

SceneError is Shown {
  fn text(self) -> Text {
    match self {
      :unknown_stock(stock) => "the plan has no stock {stock}"
      :too_large => "the scene needs more of the heap than the stocks' minimums leave"
      :already_over => "the scene's last period has already passed"
    }
  }
}

// The blocks that a scene needs from a stock, and that the heap couldn't supply, or that are being
// called back for a minimum or an earlier scene.
pub data Shortage { scene: SceneId, stock: Int, blocks: Size }

type Cue { id: SceneId, scene: Scene }

// The cues are in order of their periods, and then of when they were announced.
internal type CueList { cues: List<Cue> = [], next_id: Int = 0, spare_size: Size }

internal fn CueList.new(spare_size: Size) -> CueList { CueList { spare_size } }

internal fn CueList.add(edit self, plan: Plan, now: Size, take scene: Scene) -> SceneId
    fails SceneError {
  if scene.is_over(now) { fail :already_over }

  // A scene that could never fit would only drain the other stocks.
  var left = @spare_size
  for need in scene.needs {
    if not 0 <= need.stock < plan.stocks.size { fail :unknown_stock(need.stock) }
    if need.blocks > left / plan.footprint(need.stock) { fail :too_large }
    left -= need.blocks * plan.footprint(need.stock)
  }

  id = SceneId(@next_id)
  @next_id += 1
  at = @cues.partition_point(cue => cue.scene.period <= scene.period)
  @cues.insert(at, Cue { id, scene })
  id
}

internal fn CueList.remove(edit self, id: SceneId) -> Bool {
  at = @cues.find_where(cue => cue.id == id) else return false
  @cues.remove(at)
  true
}

// Drops the scenes that are over by `period`, and returns the needs of those that have started or
// will within `lead` periods, earliest first.
internal fn CueList.advance(edit self, period: Size, lead: Size) -> List<(SceneId, Need)> {
  if @cues.is_empty() or @cues[0].scene.period > period + lead { return [] }

  // Only a scene that has started can be over, so a long show's later cues aren't looked at.
  started = @cues.partition_point(cue => cue.scene.period <= period)
  for at in reverse 0..started {
    if @cues[at].scene.is_over(period) { @cues.remove(at) }
  }

  due = @cues.partition_point(cue => cue.scene.period <= period + lead)
  @cues[..due].flat_map(cue => cue.scene.needs.map(need => (cue.id, need)))
}

fn Scene.is_over(self, period: Size) -> Bool { period >= @period + @window }
