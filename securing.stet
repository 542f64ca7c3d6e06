// Sets blocks aside for the bookings whose start has come.
//
// They leave the heap and join no stock, so the rest of the helper sees them just as it does the
// blocks that callers hold.
part of helper

// Secures these bookings in turn, until one has to wait. `spare` is the units that the minimums and
// the due scenes leave, and this returns what's left of it for the forecasts.
fn Helper.secure_bookings(
  edit self,
  numbers: [Size],
  spare: Size,
  parcels: [Parcel],
  edit handovers: List<Handover>,
) -> Size {
  claim identical(self, Helper { ..old self, heap: @heap, schedule: @schedule })

  claim @has_only_secured(handovers, old self, old handovers)
  claim if numbers.is_empty() {
    result == spare and identical(self, old self) and identical(handovers, old handovers)
  }

  // None is secured while a minimum or a due scene is short.
  claim before Helper.secure(helper, _, _) {
    helper.gaps.is_empty() and every stock, parcel in parcels {
      parcel.level() >= (helper.plan.stocks.get(stock)?.minimum else 0)
    }
  }

  var left = spare
  for number in numbers {
    invariant @has_only_secured(handovers, old self, old handovers)

    units = @units_for(@schedule.bookings.entries[number].scene)
    is_short = not @gaps.is_empty() or not have_minimums(@demands, parcels)
    if is_short or units > @heap.free_units or not @secure(number, edit handovers) {
      // The forecasts make way for the one that waits, if that's enough to cover it.
      return if units <= left { left - units } else { left }
    }

    left -= units
  }

  left
}

fn Helper.units_for(self, scene: Scene) -> Size {
  scene.needs.sum(need => need.blocks * @demands[need.stock].footprint)
}

// Returns false, and changes nothing, if the booking's blocks can't all be placed.
fn Helper.secure(edit self, number: Size, edit handovers: List<Handover>) -> Bool {
  claim identical(self, Helper { ..old self, heap: @heap, schedule: @schedule })

  claim @has_only_secured(handovers, old self, old handovers)

  // Only this booking's scene stops being stocked, and only if it's secured.
  claim number < @schedule.bookings.entries.size and every id: SceneId {
    entry = @schedule.bookings.entries[number]
    if @schedule.is_secured(id) != (old @schedule).is_secured(id) {
      id == entry.id and entry.state is :secured
    }
  }

  entry = @schedule.bookings.entries[number]
  blocks = @place(entry.scene.blocks_by_stock(@demands.size)) else return false
  @schedule.secure(number, blocks, edit handovers)
  true
}

// Takes this many of each stock's blocks from the heap, largest first, or else takes none.
fn Helper.place(edit self, counts: [Size]) -> List<List<u32>>? {
  claim identical(self, Helper { ..old self, heap: @heap }) and @heap.has_same_shape(old @heap)
  claim if result is some(blocks) {
    blocks.size == @demands.size
      and every stock, starts in blocks { counts.get(stock) == starts.size }
  }

  claim if (old @heap).is_valid() {
    @heap.is_valid() and every unit: Int {
      (old @heap).copies(unit)
        == if result is some(blocks) {
          @copies_with(as_lists(blocks), unit)
        } else {
          @heap.copies(unit)
        }
    }
  }

  var order = List.filled_by(@demands.size, stock => stock)
  order.sort_by_int(stock => -Int(@demands[stock].footprint))

  var blocks = List.filled(@demands.size, List<u32>())
  for done, stock in order {
    invariant every at in 0..done { counts.get(order[at]) == blocks[order[at]].size }
    invariant every at in done..order.size { blocks[order[at]].is_empty() }
    invariant if (old @heap).is_valid() {
      @heap.is_valid() and every unit: Int {
        (old @heap).copies(unit) == @copies_with(as_lists(blocks), unit)
      }
    }

    spec earlier = as_lists(blocks)
    var starts = List.filled(counts[stock], u32(0))
    placed = @heap.allocate(@demands[stock].footprint, edit starts)
    starts.truncate(placed)
    blocks[stock] = starts
    prove as_lists(blocks) == with_blocks(earlier, stock, blocks[stock])
    proof total_with_blocks(earlier, @lengths, stock, blocks[stock])
    if placed < counts[stock] {
      @put_back(blocks, order)
      return none
    }
  }

  blocks
}

// Frees blocks that were just placed in this order. Going backward leaves the heap's runs listed as
// they were, so a failed try doesn't change where any later block goes.
fn Helper.put_back(edit self, take blocks: List<List<u32>>, order: [Int]) {
  proved require blocks.size == @demands.size and every stock in 0..blocks.size { order.has(stock) }

  spec is_sound = (old @heap).is_valid() and every unit: Int {
    (old self).copies_with(as_lists(old blocks), unit) <= (old @heap).extent(unit)
  }

  claim identical(self, Helper { ..old self, heap: @heap }) and @heap.has_same_shape(old @heap)
  claim if is_sound {
    @heap.is_valid() and every unit: Int {
      @heap.copies(unit) == (old self).copies_with(as_lists(old blocks), unit)
    }
  }

  for done, stock in reverse order {
    invariant identical(self, Helper { ..old self, heap: @heap })
      and @heap.has_same_shape(old @heap)
    invariant every at in done..order.size {
      blocks.get(order[at]) is some(starts) and starts.is_empty()
    }

    invariant if is_sound {
      @heap.is_valid() and every unit: Int {
        @copies_with(as_lists(blocks), unit) == (old self).copies_with(as_lists(old blocks), unit)
      }
    }

    spec earlier = as_lists(blocks)
    starts = replace(edit blocks[stock], [])
    prove earlier == with_blocks(as_lists(blocks), stock, starts)
    proof total_with_blocks(as_lists(blocks), @lengths, stock, starts)
    proof copies_reversed(starts, @lengths[stock])
    @heap.free(@demands[stock].footprint, starts.reversed())
  }

  proof total_of_none(as_lists(blocks), @lengths)
}
