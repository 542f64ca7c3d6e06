// A secured booking's untaken blocks.
//
// The helper allocates a holding's lists, and the audio thread swaps it for the one that it had
// under that booking's number. That one goes back in the batch for the helper to free.
import ../scenes { SceneId }

pub data Holding {
  // This is none if no booking has blocks here.
  scene: SceneId? = none,
  // The first units of each stock's blocks. With no booking there are no lists, to save memory.
  blocks: List<List<u32>> = [],
}

// Replaces the audio thread's holding for a booking number. An empty one ends the booking.
pub data Handover { number: Size, holding: Holding }

pub spec fn Holding.blocks_of(self, stock: Int) -> [u32] {
  if 0 <= stock < @blocks.size { @blocks[stock] } else { [] }
}

// What this scene can take from a stock.
pub spec fn Holding.blocks_for(self, scene: SceneId, stock: Int) -> [u32] {
  if @scene == scene { @blocks_of(stock) } else { [] }
}

// Returns a block's first unit, if the holding is this scene's and has one left.
pub fn Holding.take(edit self, scene: SceneId, stock: Int) -> u32? {
  if @scene != scene { return none }
  @blocks[stock].pop()
}
