// How a batch's blocks change as one more surplus or lot is added to it.
part of batch

pub proof fn split_one_more(sizes: [Size], size: Size, before: [u32], after: [u32]) {
  require 0 <= sizes.sum() <= before.size, sizes.sum() + size <= after.size
  require before[..sizes.sum()] == after[..sizes.sum()]
  claim split_by(sizes + [size], after)
    == split_by(sizes, before) + [after[sizes.sum()..sizes.sum() + size]]

  split_ignores_the_rest(sizes, before)
}

proof fn split_ignores_the_rest(sizes: [Size], slots: [u32]) {
  require 0 <= sizes.sum() <= slots.size
  claim split_by(sizes, slots[..sizes.sum()]) == split_by(sizes, slots)
}

pub proof fn gather_one_more(
  lots: [Lot],
  lot: Lot,
  before: [u32],
  after: [u32],
  stock_count: Size,
) {
  require are_in_order(lots), end_of(lots) <= before.size, end_of(lots) <= lot.end <= after.size
  require before[..end_of(lots)] == after[..end_of(lots)]
  claim gather(lots + [lot], after, stock_count)
    == with_blocks(gather(lots, before, stock_count), lot.stock, after[end_of(lots)..lot.end])

  prove gather(lots, before[..end_of(lots)], stock_count) == gather(lots, before, stock_count)
}

pub spec fn are_in_order(lots: [Lot]) -> Bool {
  every at in 1..lots.size { lots[at - 1].end <= lots[at].end }
}

pub proof fn split_at(sizes: [Size], slots: [u32], at: Int) {
  require 0 <= at < sizes.size, sizes.sum() <= slots.size
  claim 0 <= sizes[..at].sum() and sizes[..at].sum() + sizes[at] <= sizes.sum()
  claim split_by(sizes, slots)[at] == slots[sizes[..at].sum()..sizes[..at].sum() + sizes[at]]

  earlier = sizes[..sizes.size - 1]
  if at < earlier.size { split_at(earlier, slots[..earlier.sum()], at) }
}

proof fn split_into_empties(sizes: [Size], slots: [u32]) {
  about split_by(sizes, slots)
  claim if (every size in sizes { size == 0 }) {
    every starts in split_by(sizes, slots) { starts.size == 0 }
  }

  if sizes.size > 0 { split_into_empties(sizes[..sizes.size - 1], slots[..0]) }
}
