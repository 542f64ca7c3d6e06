// Sets blocks aside for the bookings whose start has come.
//
// They leave the heap and join no stock, so the rest of the helper sees them just as it does the
// blocks that callers hold.
part of helper

// Secures these bookings in turn, until one has to wait. `spare` is the units that the minimums and
// the due scenes leave, and this returns what's left of it for the forecasts.
fn Helper.secure_bookings(edit self, numbers: [Size], spare: Size, edit batch: Batch) -> Size {
  var left = spare
  for number in numbers {
    units = @units_for(@bookings.entries[number].scene)
    is_short = not @gaps.is_empty() or not have_minimums(@demands, batch.parcels)
    if is_short or units > @heap.free_units or not @secure(number, edit batch.handovers) {
      // The forecasts make way for the one that waits, if that's enough to cover it.
      return if units <= left { left - units } else { left }
    }

    left -= units
  }

  left
}

fn Helper.units_for(self, scene: Scene) -> Size {
  scene.needs.sum(need => need.blocks * @demands[need.stock].footprint)
}

// Returns false, and changes nothing, if the booking's blocks can't all be placed.
fn Helper.secure(edit self, number: Size, edit handovers: List<Handover>) -> Bool {
  entry = @bookings.entries[number]
  blocks = @place(entry.scene.blocks_by_stock(@demands.size)) else return false
  @cues.mark_secured(entry.id, entry.scene.period)
  @bookings.secure(number, blocks, edit handovers)
  true
}

// Takes this many of each stock's blocks from the heap, largest first, or else takes none.
fn Helper.place(edit self, counts: [Size]) -> List<List<u32>>? {
  var order = List.filled_by(@demands.size, stock => stock)
  order.sort_by_int(stock => -Int(@demands[stock].footprint))

  var blocks = List.filled(@demands.size, List<u32>())
  for stock in order {
    var starts = List.filled(counts[stock], u32(0))
    placed = @heap.allocate(@demands[stock].footprint, edit starts)
    starts.truncate(placed)
    blocks[stock] = starts
    if placed < counts[stock] {
      @put_back(blocks, order)
      return none
    }
  }

  blocks
}

// Frees blocks that were just placed in this order. Going backward leaves the heap's runs listed as
// they were, so a failed try doesn't change where any later block goes.
fn Helper.put_back(edit self, take blocks: List<List<u32>>, order: [Int]) {
  for stock in reverse order {
    @heap.free(@demands[stock].footprint, replace(edit blocks[stock], []).reversed())
  }
}
