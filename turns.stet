// Stocks the due scenes in turn, earliest first, and notes what each is left short of.
part of helper

// A need that a refill left short.
type Gap {
  scene: SceneId,
  stock: Int,
  // The blocks that there wasn't enough memory for, or that have to wait for an earlier scene.
  unshared: Size,
  // The blocks that it had a share for, and that the heap had no run for.
  unplaced: Size,
  // Whether enough memory for another block was free.
  is_in_pieces: Bool,
}

// Fills the shares of the minimums and the scenes, and lists the needs that are left short.
fn Helper.refill(edit self, shares: [Share], restock_period: Int, edit batch: Batch) {
  proved require are_ranked(shares) and @is_blank(batch)
  proved require every share in shares { share.reason is not :forecast }

  // A need that has gone short is on the list.
  claim every Helper.fill(_, earlier, _) returned filled {
    earlier.reason is not :announced(_) or filled >= earlier.wanted or not @gaps.is_empty()
  }

  claim @has_only_refilled(batch, old self, old batch)

  claim identical(self, Helper { ..old self, heap: @heap, gaps: @gaps })
  claim if (old self).can_add_to(old batch) {
    @has_only_gaps_of(shares)
      and @has_topped_up(batch.parcels)
      and every stock, parcel in batch.parcels { @has_filled(shares, stock, parcel) }
  }

  claim if are_in_full(shares) {
    every gap in @gaps { gap.unshared == 0 }
  }

  // The gaps from `first_gap` on are those of the scene whose turn it is.
  var first_gap = 0, taking_what_fits = Set<SceneId>(), is_saving_runs = false
  for done, share in shares {
    invariant if (old self).can_add_to(old batch) { @has_only_gaps_of(shares) }
    invariant if (old self).can_add_to(old batch) { @has_topped_up(batch.parcels) }
    invariant if (old self).can_add_to(old batch) {
      every stock, parcel in batch.parcels { @has_filled(shares[..done], stock, parcel) }
    }

    invariant @has_only_refilled(batch, old self, old batch)
    invariant if is_saving_runs {
      not @gaps.is_empty() and done > 0 and shares[done - 1].reason is not :minimum
    }

    invariant if not @gaps.is_empty() { done > 0 and shares[done - 1].reason is not :minimum }

    // So when every need fits in memory, no scene has to wait for another.
    invariant if are_in_full(shares) {
      not is_saving_runs and every gap in @gaps { gap.unshared == 0 }
    }

    proof add_share(shares, done)

    // While free runs are saved for an earlier scene, a later one just keeps what it has.
    blocks = if is_saving_runs {
      min(share.blocks, max(-batch.parcels[share.stock].lacking(), 0))
    } else {
      share.blocks
    }

    filled = @fill(Share { ..share, blocks }, edit batch)
    if share.reason is :announced(scene) and filled < share.wanted {
      @gaps.push(Gap {
        scene,
        stock: share.stock,
        unshared: share.wanted - blocks,
        unplaced: blocks - filled,
        is_in_pieces: @heap.free_units >= @demands[share.stock].footprint,
      })
    }

    prove if (old self).can_add_to(old batch) { @has_topped_up(batch.parcels) }
    prove if (old self).can_add_to(old batch) {
      every stock, parcel in batch.parcels { @has_filled(shares[..done + 1], stock, parcel) }
    }

    // A scene that's short gets what else it can before the next has its turn.
    if first_gap < @gaps.size and shares.get(done + 1)?.reason != share.reason {
      if first_gap == 0 {
        taking_what_fits = @schedule.taking_what_fits(restock_period, @lead_end())
      }

      if taking_what_fits.has(@gaps[first_gap].scene) { @stock_what_fits(first_gap, edit batch) }
      is_saving_runs = is_saving_runs or @could_narrow(@gaps[first_gap..])
      first_gap = @gaps.size
    }
  }
}

// Gives the memory that a scene's large blocks have no run for to its smaller ones, largest first.
// Its gaps are those from `first_gap` on.
fn Helper.stock_what_fits(edit self, first_gap: Size, edit batch: Batch) {
  spec is_sound = (old self).can_add_to(old batch) and (old self).has_topped_up(old batch.parcels)

  claim identical(self, Helper { ..old self, heap: @heap, gaps: @gaps })
  claim @has_only_refilled(batch, old self, old batch)
  claim if is_sound { @has_passed_on(batch, old self, old batch) }
  claim have_only_narrowed(@gaps, old @gaps)

  // If a minimum or an earlier scene is short, the scene only has its own shares to pass on.
  may_take_all = first_gap == 0 and have_minimums(@demands, batch.parcels)
  @gaps[first_gap..].sort_by_int(gap => -Int(@demands[gap.stock].footprint))
  var spare_units = 0
  for at in first_gap..@gaps.size {
    invariant @has_only_refilled(batch, old self, old batch)
    invariant if is_sound { @has_passed_on(batch, old self, old batch) }

    Gap { scene, stock, unshared, unplaced, .. } = @gaps[at]
    footprint = @demands[stock].footprint
    if batch.parcels[stock].lacking() > 0 {
      spare_units += unplaced * footprint
      continue
    }

    blocks = if may_take_all { unshared } else { min(unshared, spare_units / footprint) }
    filled = @fill(Share { stock, reason: :announced(scene), wanted: unshared, blocks }, edit batch)
    spare_units -= filled * footprint
    @gaps[at].unshared -= filled

    // A higher target would keep the blocks that callers return, which may be in a large one's way.
    batch.parcels[stock].target -= blocks - filled
  }
}

// Whether the heap has a run for a block that one of these gaps has no share for.
fn Helper.could_narrow(self, gaps: [Gap]) -> Bool {
  gaps.any(gap => gap.unshared > 0 and @heap.can_allocate(@demands[gap.stock].footprint))
}
