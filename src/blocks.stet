// How claims count the places that a unit of the heap is in.

// The number of these blocks that have this unit. Each is `length` units long.
pub spec fn copies(starts: [u32], length: Int, unit: Int) -> Int {
  claim result >= 0

  starts.count(start => start <= unit < start + length)
}

pub proof fn copies_join(first: [u32], second: [u32], length: Int) {
  claim every unit: Int {
    copies(first + second, length, unit)
      == copies(first, length, unit) + copies(second, length, unit)
  }
}

pub proof fn copies_of_first(starts: [u32], length: Int) {
  require starts.size > 0
  claim every unit in starts[0]..starts[0] + length { copies(starts, length, unit) > 0 }
}

pub proof fn copies_reversed(starts: [u32], length: Int) {
  claim every unit: Int {
    copies(starts.reversed(), length, unit) == copies(starts, length, unit)
  }
}

pub spec fn as_lists(blocks: [List<u32>]) -> [[u32]] { blocks.map(starts => starts[..]) }

// A list of blocks for each stock, with more added to one of them.
pub spec fn with_blocks(lists: [[u32]], stock: Int, starts: [u32]) -> [[u32]] {
  if 0 <= stock < lists.size { lists.with_item_at(stock, lists[stock] + starts) } else { lists }
}

// The number of blocks that have this unit, given a list of them and a length for each stock.
pub spec fn total_copies(lists: [[u32]], lengths: [u32], unit: Int) -> Int {
  claim result >= 0

  last = lists.size - 1
  if last < 0 { return 0 }
  total_copies(lists[..last], lengths, unit) + copies(lists[last], lengths.get(last) else 0, unit)
}

pub proof fn total_of_none(lists: [[u32]], lengths: [u32]) {
  require every list in lists { list.size == 0 }
  claim every unit: Int { total_copies(lists, lengths, unit) == 0 }

  if lists.size > 0 { total_of_none(lists[..lists.size - 1], lengths) }
}

pub proof fn total_with_blocks(lists: [[u32]], lengths: [u32], stock: Int, starts: [u32]) {
  require 0 <= stock < lists.size, stock < lengths.size
  claim every unit: Int {
    total_copies(with_blocks(lists, stock, starts), lengths, unit)
      == total_copies(lists, lengths, unit) + copies(starts, lengths[stock], unit)
  }

  last = lists.size - 1
  if stock < last { total_with_blocks(lists[..last], lengths, stock, starts) }
}

pub proof fn total_of_first(lists: [[u32]], lengths: [u32], count: Int) {
  require 0 <= count <= lists.size
  claim every unit: Int {
    total_copies(lists[..count], lengths, unit) <= total_copies(lists, lengths, unit)
  }

  if count < lists.size { total_of_first(lists[..lists.size - 1], lengths, count) }
}

// Blocks that only move between two sets of lists add up to the same.
pub proof fn total_of_joined(a: [[u32]], b: [[u32]], c: [[u32]], d: [[u32]], lengths: [u32]) {
  require a.size == b.size == c.size == d.size, a.size <= lengths.size
  require every stock in 0..a.size { a[stock] + b[stock] == c[stock] + d[stock] }
  claim every unit: Int {
    total_copies(a, lengths, unit) + total_copies(b, lengths, unit)
      == total_copies(c, lengths, unit) + total_copies(d, lengths, unit)
  }

  last = a.size - 1
  if last >= 0 {
    total_of_joined(a[..last], b[..last], c[..last], d[..last], lengths)
    copies_join(a[last], b[last], lengths[last])
  }
}

// Whatever the stocks' lengths, each unit is in `after` as often as it's in the other two together.
pub spec fn add_up(before: [[u32]], added: [[u32]], after: [[u32]]) -> Bool {
  every lengths: List<u32> {
    every unit: Int {
      total_copies(after, lengths, unit)
        == total_copies(before, lengths, unit) + total_copies(added, lengths, unit)
    }
  }
}

pub proof fn total_of_appended(before: [[u32]], added: [[u32]], after: [[u32]]) {
  require added.size <= before.size == after.size
  require every stock, starts in after {
    starts == if stock < added.size { before[stock] + added[stock] } else { before[stock] }
  }

  claim add_up(before, added, after)

  last = before.size - 1
  if last >= 0 {
    total_of_appended(before[..last], added[..min(last, added.size)], after[..last])
  }
}
