// The shared heap, which only the helper touches. It deals in the plan's units, and keeps its
// records apart from the blocks' contents, so the audio thread can own those outright.
//
// Only a few lengths are ever asked for, so each free run is listed under the longest one that it
// can hold. Every run in a length's list, or in a later one, then fits without a search.
//
// Its functions are marked `simd` for the bit instructions that come with AVX2.
import ./runs { Run, RunMap }

// The runs that are shorter than this find their bins in a table.
const table_size = 4096

// A block's records are loaded this many blocks before it's freed.
const prefetch_distance = 32

// A bin may always list this many starts before it's swept.
const least_sweep_size = 64

// The free runs whose lengths are from `shortest` to `longest`.
//
// A run that's merged into another isn't taken off its list, which would need links. So a start
// only counts if the map still has a run of the right length there.
type Bin {
  shortest: u32,
  longest: u32,
  // The newest is last.
  starts: List<u32> = [],
  sweep_size: Size = least_sweep_size,
}

pub type SharedHeap {
  runs: RunMap,
  bins: List<Bin>,
  // For each length, the number of bins whose blocks it can hold.
  fitting_bins: List<u16>,
  pub readonly free_units: Int,
}

// Returns an empty heap for blocks of the given lengths.
pub fn SharedHeap.new(unit_count: u32, block_lengths: [u32]) -> SharedHeap {
  require not block_lengths.is_empty(), block_lengths.all(each => 0 < each <= unit_count)

  var lengths = block_lengths.sorted()
  lengths.dedup()
  var heap = SharedHeap {
    runs: RunMap.new(unit_count),
    bins: List.filled_by(lengths.size, bin => {
      Bin {
        shortest: lengths[bin],
        longest: if lengths.get(bin + 1) is some(next) { next - 1 } else { unit_count },
      }
    }),
    fitting_bins: List.filled_by(min(Int(unit_count) + 1, table_size), length => {
      u16(lengths.partition_point(each => each <= length))
    }),
    free_units: unit_count,
  }

  heap.list(heap.runs.merge(Run { start: 0, end: unit_count }))
  heap
}

// Fills `starts` with the first units of new blocks, and returns how many there was room for.
// `length` has to be one of the heap's lengths.
pub simd fn SharedHeap.allocate(edit self, length: u32, edit starts: [u32]) -> Size {
  var count = 0

  // The smallest bin that will do comes first, which saves the long runs for large blocks.
  for bin in @count_fitting_bins(length) - 1..@bins.size {
    while count < starts.size {
      run = @bins[bin].pop(@runs) else break
      starts[count] = run.start
      count += 1

      // Most runs only hold one block, and need no division.
      var used = length
      if run.length() - length >= length {
        more = min(starts.size - count, run.length() / length - 1)
        for at in 0..more { starts[count + at] = u32(run.start + length + at * length) }
        count += more
        used += u32(more * length)
      }

      @list(@runs.cut(run, used))
    }

    if count == starts.size { break }
  }

  @free_units -= count * length
  count
}

// Frees blocks that `allocate` gave for this length, and merges each with its free neighbors.
pub simd fn SharedHeap.free(edit self, length: u32, starts: [u32]) {
  for at, start in starts {
    if starts.get(at + prefetch_distance) is some(later) { @runs.prefetch(later) }
    @list(@runs.merge(Run { start, end: start + length }))
  }

  @free_units += starts.size * length
}

// Starts to load the records of the first few blocks that will soon be freed.
pub fn SharedHeap.prefetch(self, starts: [u32]) {
  for start in starts.first_items(prefetch_distance) { @runs.prefetch(start) }
}

inline fn SharedHeap.count_fitting_bins(self, length: u32) -> Int {
  if length < @fitting_bins.size { return @fitting_bins[length] }
  @bins.partition_point(bin => bin.shortest <= length)
}

// A run that's too short for any block has no bin, and waits to be merged.
inline fn SharedHeap.list(edit self, run: Run) {
  fitting = @count_fitting_bins(run.length())
  if fitting == 0 { return }
  edit bin = @bins[fitting - 1]
  bin.starts.push(run.start)
  if bin.starts.size > bin.sweep_size { bin.sweep(edit @runs) }
}

inline fn Bin.run_at(self, runs: RunMap, start: u32) -> Run? {
  run = try runs.run_at(start)
  if @shortest <= run.length() <= @longest { run } else { none }
}

// Takes the newest run off the list.
inline fn Bin.pop(edit self, runs: RunMap) -> Run? {
  while @starts.pop() is some(start) {
    if @run_at(runs, start) is some(run) { return run }
  }

  none
}

// Drops the starts that no longer count. The list has to double before the next sweep, so sweeping
// costs a few steps for each start that's listed.
fn Bin.sweep(edit self, edit runs: RunMap) {
  // A run may have been listed several times. It's hidden once its newest start has been kept.
  var first_kept = @starts.size
  for at in reverse 0..@starts.size {
    start = @starts[at]
    if @run_at(runs, start) is none { continue }
    runs.toggle_start(start)
    first_kept -= 1
    @starts[first_kept] = start
  }

  @starts.remove_range(0, first_kept)
  for start in @starts { runs.toggle_start(start) }
  @sweep_size = 2 * @starts.size + least_sweep_size
}
