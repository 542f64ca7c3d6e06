// Stocks the due scenes in turn, earliest first, and notes what each is left short of.
part of helper

// A need that a refill left short. Each block that it lacks is counted under one of three causes.
type Gap {
  scene: SceneId,
  stock: Int,
  // There wasn't enough memory for these.
  unshared: Size,
  // These had a share of the memory, but the free runs were being saved for an earlier scene.
  held_back: Size,
  // These had a share too, and the heap had no run for them.
  unplaced: Size,
  // Whether enough memory for another block was free.
  is_in_pieces: Bool,
}

// Fills the scenes' shares, a turn at a time. Once a scene is left lacking a block that the heap
// has a run for, the runs are saved for it, and the later scenes are held back.
fn Helper.take_turns(edit self, shares: [Share], turns: [Turn], edit batch: Batch) {
  proved require are_for_scenes(shares) and need_count_of(turns) == shares.size
  claim identical(self, Helper { ..old self, heap: @heap, gaps: @gaps })
  claim @has_served(shares, batch, old self, old batch)
  claim if turns.is_empty() { identical(self, old self) and identical(batch, old batch) }

  // When every need fits in memory, no scene has to wait for another.
  claim if are_in_full(shares) and are_all_targeted(old @gaps) { are_all_targeted(@gaps) }

  // A need that has gone short is on the list.
  claim every Helper.fill(_, earlier, _) returned filled {
    filled >= earlier.wanted or not @gaps.is_empty()
  }

  var done = 0
  for at, turn in turns {
    invariant done == need_count_of(turns[..at]) and done <= shares.size
    invariant @has_served(shares[..done], batch, old self, old batch)
    invariant if are_in_full(shares) and are_all_targeted(old @gaps) { are_all_targeted(@gaps) }

    earlier_gaps = @gaps.size
    @take_turn(shares[done..done + turn.need_count], turn.takes_what_fits, edit batch)
    done += turn.need_count
    if @gaps.size > earlier_gaps and @could_narrow(@gaps[earlier_gaps..]) { break }
  }

  @hold_back(shares[done..], edit batch)
}

// Fills one scene's shares. If that leaves it short, it may get what else fits before the next
// scene has its turn.
fn Helper.take_turn(edit self, shares: [Share], takes_what_fits: Bool, edit batch: Batch) {
  proved require are_for_scenes(shares)
  claim identical(self, Helper { ..old self, heap: @heap, gaps: @gaps })
  claim @has_served(shares, batch, old self, old batch)
  claim if are_in_full(shares) and are_all_targeted(old @gaps) { are_all_targeted(@gaps) }
  claim every Helper.fill(_, earlier, _) returned filled {
    filled >= earlier.wanted or not @gaps.is_empty()
  }

  earlier_gaps = @gaps.size
  for done, share in shares {
    invariant @has_served(shares[..done], batch, old self, old batch)
    invariant if are_in_full(shares) and are_all_targeted(old @gaps) { are_all_targeted(@gaps) }

    filled = @fill(share, edit batch)
    if filled < share.wanted {
      @note_gap(share, held_back: 0, unplaced: share.blocks - filled)
    }
  }

  if takes_what_fits and @gaps.size > earlier_gaps { @stock_what_fits(earlier_gaps, edit batch) }
}

// Lets these shares keep the blocks that their stocks already have, and places no more for them.
fn Helper.hold_back(edit self, shares: [Share], edit batch: Batch) {
  proved require are_for_scenes(shares)
  claim identical(self, Helper { ..old self, gaps: @gaps })
  claim @has_served(shares, batch, old self, old batch)
  claim if shares.is_empty() { identical(self, old self) and identical(batch, old batch) }

  for done, share in shares {
    invariant @has_served(shares[..done], batch, old self, old batch)

    edit parcel = batch.parcels[share.stock]
    kept = min(share.blocks, max(-parcel.lacking(), 0))
    parcel.target += kept
    if kept < share.wanted {
      @note_gap(share, held_back: share.blocks - kept, unplaced: 0)
    }
  }
}

inline fn Helper.note_gap(edit self, share: Share, held_back: Size, unplaced: Size) {
  :announced(scene) = share.reason else panic("only a scene has a turn")
  unshared = share.wanted - share.blocks
  is_in_pieces = @heap.free_units >= @demands[share.stock].footprint
  @gaps.push(Gap { scene, stock: share.stock, unshared, held_back, unplaced, is_in_pieces })
}

// Gives the memory that a scene's large blocks have no run for to its smaller ones, largest first.
// Its gaps come after those of the earlier scenes.
fn Helper.stock_what_fits(edit self, earlier_gaps: Size, edit batch: Batch) {
  spec is_sound = (old self).can_add_to(old batch) and (old self).has_topped_up(old batch.parcels)

  claim identical(self, Helper { ..old self, heap: @heap, gaps: @gaps })
  claim @has_only_refilled(batch, old self, old batch)
  claim if is_sound { @has_passed_on(batch, old self, old batch) }
  claim have_only_narrowed(@gaps, old @gaps)

  // If a minimum or an earlier scene is short, the scene only has its own shares to pass on.
  may_take_all = earlier_gaps == 0 and have_minimums(@demands, batch.parcels)
  @gaps[earlier_gaps..].sort_by_int(gap => -Int(@demands[gap.stock].footprint))
  var spare_units = 0
  for at in earlier_gaps..@gaps.size {
    invariant @has_only_refilled(batch, old self, old batch)
    invariant if is_sound { @has_passed_on(batch, old self, old batch) }

    Gap { scene, stock, unshared, unplaced, .. } = @gaps[at]
    footprint = @demands[stock].footprint
    if batch.parcels[stock].lacking() > 0 {
      spare_units += unplaced * footprint
      continue
    }

    blocks = if may_take_all { unshared } else { min(unshared, spare_units / footprint) }
    filled = @fill(Share { stock, reason: :announced(scene), wanted: unshared, blocks }, edit batch)
    spare_units -= filled * footprint
    @gaps[at].unshared -= filled

    // A higher target would keep the blocks that callers return, which may be in a large one's way.
    batch.parcels[stock].target -= blocks - filled
  }
}

// Whether the heap has a run for a block that one of these gaps has no share for.
fn Helper.could_narrow(self, gaps: [Gap]) -> Bool {
  gaps.any(gap => gap.unshared > 0 and @heap.can_allocate(@demands[gap.stock].footprint))
}
