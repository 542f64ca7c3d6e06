// The shared heap, which only the helper touches. It deals in offsets, and keeps its records apart
// from the blocks' contents, so the audio thread can own those outright.
//
// Only a few sizes are ever asked for, so each free run is listed under the largest one that it can
// hold. Every run in a size's list, or in a later one, then fits without a search.

// No run starts here, since a heap has fewer than 2^32 units.
const no_run: u32 = 0xffff_ffff

// A free run has its length in its first and last units, which is how a freed neighbor finds it.
// `length` is 0 in all other units. The links are only used in a listed run's first unit.
type Unit { length: u32 = 0, next: u32 = no_run, previous: u32 = no_run }

// The free runs that have at least `length` units, and are too short for the next bin.
type Bin { length: Int, first: u32 = no_run }

pub type SharedHeap {
  unit_size: Int,
  units: List<Unit>,
  bins: List<Bin>,
  pub readonly free_size: Int,
} where unit_size > 0

// Returns an empty heap for blocks of the given sizes.
pub fn SharedHeap.new(size: u32, block_sizes: [Int]) -> SharedHeap {
  require not block_sizes.is_empty(), block_sizes.all(each => 0 < each <= size)

  // The largest unit that measures every block needs the fewest records.
  var unit_size = 0, sizes = block_sizes.sorted()
  sizes.dedup()
  for each in sizes { unit_size = unit_size.gcd(each) }

  unit_count = Int(size) / unit_size
  var heap = SharedHeap {
    unit_size,
    units: List.filled(unit_count, Unit {}),
    bins: sizes.map(each => Bin { length: each / unit_size }),
    free_size: unit_count * unit_size,
  }

  heap.add_run(0, unit_count)
  heap
}

// Fills `starts` with the offsets of new blocks, and returns how many there was room for.
// `block_size` has to be one of the heap's sizes.
pub fn SharedHeap.allocate(edit self, block_size: Int, edit starts: [u32]) -> Size {
  length = block_size / @unit_size
  var count = 0
  while count < starts.size {
    run = @run_that_holds(length) else break
    run_length = @remove_run(run)
    blocks = min(starts.size - count, run_length / length)
    for i in 0..blocks { starts[count + i] = u32((run + i * length) * @unit_size) }
    count += blocks

    used = blocks * length
    if used < run_length { @add_run(run + used, run_length - used) }
  }

  @free_size -= count * block_size
  count
}

// Frees blocks that `allocate` gave for this size, and merges each with its free neighbors.
pub fn SharedHeap.free(edit self, block_size: Int, starts: [u32]) {
  length = block_size / @unit_size
  for start in starts {
    var first = Int(start) / @unit_size
    var end = first + length
    if first > 0 and @units[first - 1].length > 0 {
      first -= @remove_run(first - Int(@units[first - 1].length))
    }

    if end < @units.size and @units[end].length > 0 { end += @remove_run(end) }
    @add_run(first, end - first)
  }

  @free_size += starts.size * block_size
}

// Returns a run from the smallest bin that will do, which saves the long runs for large blocks.
fn SharedHeap.run_that_holds(self, length: Int) -> Int? {
  Int(try @bins.first_where(bin => bin.length >= length and bin.first != no_run)?.first)
}

// A run that's too short for any block has no bin, and waits to be merged.
fn SharedHeap.bin_for(self, length: Int) -> Int? {
  fitting = @bins.partition_point(bin => bin.length <= length)
  if fitting > 0 { fitting - 1 } else { none }
}

fn SharedHeap.add_run(edit self, run: Int, length: Int) {
  @units[run].length = u32(length)
  @units[run + length - 1].length = u32(length)

  bin = @bin_for(length) else return
  next = replace(edit @bins[bin].first, u32(run))
  @units[run].next = next
  @units[run].previous = no_run
  if next != no_run { @units[next].previous = u32(run) }
}

// Returns the run's length.
fn SharedHeap.remove_run(edit self, run: Int) -> Int {
  Unit { length, next, previous } = @units[run]
  @units[run].length = 0
  @units[run + Int(length) - 1].length = 0

  bin = @bin_for(length) else return length
  if previous == no_run { @bins[bin].first = next } else { @units[previous].next = next }
  if next != no_run { @units[next].previous = previous }
  length
}
