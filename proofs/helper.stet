// What holds partway through a refill.
part of helper

// A refill has yet to start.
spec fn Helper.is_blank(self, batch: Batch) -> Bool {
  @gaps.is_empty()
    and batch.parcels.size == @demands.size
    and every parcel in batch.parcels { parcel.target == 0 and parcel.refill == 0 }
}

spec fn Helper.can_add_to(self, batch: Batch) -> Bool {
  @heap.is_valid()
    and batch.parcels.size == @lengths.size
    and are_in_order(batch.lots)
    and end_of(batch.lots) <= batch.slots.size
    and every stock, parcel in batch.parcels { parcel.refill == batch.refills()[stock].size }
}

// Blocks have gone from the heap to the batch, and none has been lost or repeated on the way.
spec fn Helper.has_only_refilled(self, batch: Batch, before: Helper, batch_before: Batch) -> Bool {
  @lengths == before.lengths
    and @heap.has_same_shape(before.heap)
    and batch.parcels.size == batch_before.parcels.size
    and if before.can_add_to(batch_before) {
      @can_add_to(batch) and every unit: Int {
        @copies_with(batch.refills(), unit) == before.copies_with(batch_before.refills(), unit)
      }
    } else {
      true
    }
}

// How a stock stands once these shares have been filled.
spec fn Helper.has_filled(self, shares: [Share], stock: Int, parcel: Parcel) -> Bool {
  minimum = for_minimum(shares, stock)
  promised = minimum + for_scenes(shares, stock)
  (not @gaps.is_empty()
      or wanted_for_scenes(shares, stock) == max(min(parcel.level(), promised) - minimum, 0))
    and (parcel.target == promised or (parcel.target > promised and ends_with_forecast(shares)))
    and @has_reached(promised, stock, parcel)
    and (parcel.refill == 0
      or parcel.level() <= promised
      or (ends_with_forecast(shares) and @gaps.is_empty()))
}

spec fn ends_with_forecast(shares: [Share]) -> Bool {
  shares.size > 0 and shares[shares.size - 1].reason is :forecast
}

proof fn add_share(shares: [Share], done: Int) {
  require are_ranked(shares), 0 <= done < shares.size

  spec share = shares[done]
  spec before = shares[..done]
  spec after = shares[..done + 1]
  claim every stock: Int {
    for_minimum(after, stock)
        == for_minimum(before, stock)
          + (if share.stock == stock and share.reason is :minimum { share.blocks } else { 0 })
      and for_scenes(after, stock)
        == for_scenes(before, stock)
          + (if share.stock == stock and share.reason is :announced(_) { share.blocks } else { 0 })
      and wanted_for_scenes(after, stock)
        == wanted_for_scenes(before, stock)
          + (if share.stock == stock and share.reason is :announced(_) { share.wanted } else { 0 })
  }

  claim if share.reason is :minimum { for_scenes(before, share.stock) == 0 }
  claim ends_with_forecast(after) == (share.reason is :forecast)
  claim if ends_with_forecast(before) { share.reason is :forecast }
}
