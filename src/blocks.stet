// How claims count the places that a unit of the heap is in.

// The number of these blocks that have this unit. Each is `length` units long.
pub spec fn copies(starts: [u32], length: Int, unit: Int) -> Int {
  claim result >= 0

  starts.count(start => start <= unit < start + length)
}

pub proof fn copies_join(first: [u32], second: [u32], length: Int) {
  claim every unit: Int {
    copies(first + second, length, unit)
      == copies(first, length, unit) + copies(second, length, unit)
  }
}

// A list of blocks for each stock, with more added to one of them.
pub spec fn with_blocks(lists: [[u32]], stock: Int, starts: [u32]) -> [[u32]] {
  if 0 <= stock < lists.size { lists.with_item_at(stock, lists[stock] + starts) } else { lists }
}
