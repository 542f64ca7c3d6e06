// How a holding's blocks are counted as they move.
part of holding

// One holding loses one block.
pub proof fn loses_one(
  before: [Holding],
  number: Int,
  holding: Holding,
  stock: Int,
  start: u32,
  lengths: [u32],
) {
  require 0 <= number < before.size, 0 <= stock < lengths.size
  require holding.has_lost(before[number], stock, start)

  spec after = before.with_item_at(number, holding)
  claim every each: Int {
    holding.blocks_of(each).size == before[number].blocks_of(each).size - Int(each == stock)
      and booked_from(after, each) == booked_from(before, each) - Int(each == stock)
  }

  claim every unit: Int {
    held_copies(after, lengths, unit)
      == held_copies(before, lengths, unit) - Int(start <= unit < start + lengths[stock])
  }

  total_with_blocks(holding.lists(), lengths, stock, [start])
}
