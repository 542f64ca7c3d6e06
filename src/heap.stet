// The shared heap, which only the helper touches. It deals in the plan's units, and keeps its
// records apart from the blocks' contents, so the audio thread can own those outright.
//
// Only a few lengths are ever asked for, so each free run is listed under the longest one that it
// can hold. Every run in a length's list, or in a later one, then fits without a search.
//
// Its functions are marked `simd` for the bit instructions that come with AVX2.
import ./blocks { copies, copies_join, copies_of_first }
import ./runs { Run, RunMap, counts_free_units }

part proofs/heap

// The runs that are shorter than this find their bins in a table.
const table_size = 4096

// A block's records are loaded this many blocks before it's freed.
const prefetch_distance = 32

// A bin may always list this many starts before it's swept.
const least_sweep_size = 64

// The free runs whose lengths are from `shortest` to `longest`.
//
// A run that's merged into another isn't taken off its list, which would need links. So a start
// only counts if the map still has a run of the right length there.
type Bin {
  shortest: u32,
  longest: u32,
  // The newest is last.
  starts: List<u32> = [],
  sweep_size: Size = least_sweep_size,
}

pub type SharedHeap {
  runs: RunMap,
  bins: List<Bin>,
  // For each length, the number of bins whose blocks it can hold.
  fitting_bins: List<u16>,
  pub readonly free_units: Int,
}
  claim cover_lengths(@bins, @runs.unit_count())
  claim every length, fitting in @fitting_bins { is_fitting_count(@bins, length, fitting) }

// 1 if the heap has this unit at all, and otherwise 0.
pub spec fn SharedHeap.extent(self, unit: Int) -> Int { Int(0 <= unit < @unit_count()) }

pub spec fn SharedHeap.unit_count(self) -> Int { @runs.unit_count() }

// 1 if this unit is free, and otherwise 0.
pub spec fn SharedHeap.copies(self, unit: Int) -> Int { Int(@runs.is_free(unit)) }

pub spec fn SharedHeap.is_valid(self) -> Bool {
  @runs.is_valid() and @free_units == @runs.free_count() and lists_every_run(@bins, @runs)
}

// Whether this is one of the lengths that the heap was made for.
pub spec fn SharedHeap.serves(self, length: Int) -> Bool {
  any bin in @bins { bin.shortest == length }
}

pub spec fn SharedHeap.has_same_shape(self, other: SharedHeap) -> Bool {
  @unit_count() == other.unit_count() and have_same_lengths(@bins, other.bins)
}

// Whether there are this many free units in a row anywhere.
pub spec fn SharedHeap.has_room_for(self, length: Int) -> Bool {
  any start in 0..@unit_count() { @is_free_from(start, length) }
}

spec fn SharedHeap.is_free_from(self, start: Int, length: Int) -> Bool {
  every unit in start..start + length { @runs.is_free(unit) }
}

pub proof fn gains_no_room(before: SharedHeap, after: SharedHeap) {
  require after.unit_count() == before.unit_count()
  require every unit: Int { after.copies(unit) <= before.copies(unit) }
  claim every length: u32 {
    if after.has_room_for(length) { before.has_room_for(length) }
  }
}

pub proof fn room_is_free(heap: SharedHeap, length: Int) {
  claim if heap.is_valid() and heap.has_room_for(length) { heap.free_units >= length }

  prove every start in 0..heap.unit_count() {
    if heap.is_free_from(start, length) { heap.runs.free_count() >= length }
  } by {
    counts_free_units(heap.runs, start, start + length)
  }
}

// Returns an empty heap for blocks of the given lengths.
pub fn SharedHeap.new(unit_count: u32, block_lengths: [u32]) -> SharedHeap {
  require not block_lengths.is_empty(), block_lengths.all(each => 0 < each <= unit_count)
  claim result.is_valid() and result.unit_count() == unit_count
  claim every length in block_lengths { result.serves(length) }
  claim every unit: Int { result.copies(unit) == result.extent(unit) }

  var lengths = block_lengths.sorted()
  lengths.dedup()
  prove every later in 0..lengths.size {
    every earlier in 0..later { lengths[earlier] < lengths[later] }
  }

  prove every length in block_lengths { lengths.has(length) }
  var heap = SharedHeap {
    runs: RunMap.new(unit_count),
    bins: List.filled_by(lengths.size, bin => {
      Bin {
        shortest: lengths[bin],
        longest: if lengths.get(bin + 1) is some(next) { next - 1 } else { unit_count },
      }
    }),
    fitting_bins: List.filled_by(min(Int(unit_count) + 1, table_size), length => {
      u16(lengths.partition_point(each => each <= length))
    }),
    free_units: unit_count,
  }

  prove every at, length in lengths { heap.bins[at].shortest == length }
  prove every length in block_lengths { heap.serves(length) }
  heap.list(heap.runs.merge(Run { start: 0, end: unit_count }))
  heap
}

// Fills `starts` with the first units of new blocks, and returns how many there was room for.
// `length` has to be one of the heap's lengths.
pub simd fn SharedHeap.allocate(edit self, length: u32, edit starts: [u32]) -> Size {
  spec is_sound = (old self).is_valid() and (old self).serves(length)

  claim result <= starts.size and @has_same_shape(old self)
  claim @free_units == old @free_units - result * length

  // Each unit of the new blocks was free and no longer is, and no two of them share one.
  claim if is_sound {
    @is_valid() and every unit: Int {
      (old self).copies(unit) == @copies(unit) + copies(starts[..result], length, unit)
    }
  }

  // It only comes up short if there's no room for another block.
  claim if is_sound and result < starts.size { not @has_room_for(length) }

  claim if is_sound and result > 0 { (old self).has_room_for(length) } by {
    copies_of_first(starts[..result], length)
    prove (old self).copies(starts[0]) == 1
    prove (old self).is_free_from(starts[0], length)
  }

  claim every other: u32 {
    if is_sound and @has_room_for(other) { (old self).has_room_for(other) }
  }

  var count = 0

  // The smallest bin that will do comes first, which saves the long runs for large blocks.
  for bin in @count_fitting_bins(length) - 1..@bins.size {
    invariant if is_sound { @has_cut(old self, starts[..count], length) }
    invariant if is_sound { has_no_run_before(@bins, @runs, bin, length) }

    while count < starts.size {
      invariant count <= starts.size and @has_same_shape(old self)
      invariant if is_sound { @has_cut(old self, starts[..count], length) }
      invariant if is_sound and count < starts.size { has_no_run_before(@bins, @runs, bin, length) }

      run = @bins[bin].pop(@runs) else break
      spec earlier = starts[..count]
      starts[count] = run.start
      count += 1
      proof copies_join(earlier, [run.start], length)

      // Most runs only hold one block, and need no division.
      var used = length
      if run.length() - length >= length {
        more = min(starts.size - count, run.length() / length - 1)
        for at in 0..more { starts[count + at] = u32(run.start + length + at * length) }

        count += more
        used += u32(more * length)
      }

      prove used <= run.end - run.start and used == (count - earlier.size) * length
      prove every unit: Int {
        copies(starts[..count], length, unit)
          == copies(earlier, length, unit) + Int(run.start <= unit < run.start + used)
      }

      @list(@runs.cut(run, used))
    }

    if count == starts.size { break }
  }

  proof if is_sound and count < starts.size { no_run_means_no_room(self, length) }
  @free_units -= count * length
  count
}

// Frees blocks that `allocate` gave for this length, and merges each with its free neighbors.
pub simd fn SharedHeap.free(edit self, length: u32, starts: [u32]) {
  // The blocks have to be within the heap, apart from each other, and not free already.
  spec is_sound = (old self).is_valid() and length > 0 and every unit: Int {
    (old self).copies(unit) + copies(starts, length, unit) <= (old self).extent(unit)
  }

  claim @has_same_shape(old self) and @free_units == old @free_units + starts.size * length
  claim if is_sound {
    @is_valid() and every unit: Int {
      @copies(unit) == (old self).copies(unit) + copies(starts, length, unit)
    }
  }

  for at, start in starts {
    invariant @has_same_shape(old self) and @free_units == old @free_units
    invariant if is_sound {
      @runs.is_valid()
        and @runs.free_count() == @free_units + at * length
        and lists_every_run(@bins, @runs)
    }

    invariant if is_sound {
      every unit: Int {
        @copies(unit) == (old self).copies(unit) + copies(starts[..at], length, unit)
      }
    }

    proof copies_join(starts[..at], [start], length)
    prove starts[..at + 1] == starts[..at] + [start]
    prove starts == starts[..at + 1] + starts[at + 1..]
    proof copies_join(starts[..at + 1], starts[at + 1..], length)
    prove if is_sound {
      every unit in start..start + length {
        copies([start], length, unit) == 1 and @copies(unit) == 0 and unit < @unit_count()
      }
    }

    prove if is_sound {
      copies([start], length, start + length - 1) == 1 and start + length <= @unit_count()
    }

    if starts.get(at + prefetch_distance) is some(later) { @runs.prefetch(later) }
    @list(@runs.merge(Run { start, end: start + length }))
  }

  @free_units += starts.size * length
}

// Whether `allocate` would find room for a block of this length.
pub fn SharedHeap.can_allocate(self, length: u32) -> Bool {
  claim if @is_valid() and @serves(length) { result == @has_room_for(length) }

  spec is_sound = @is_valid() and @serves(length)
  for bin in @count_fitting_bins(length) - 1..@bins.size {
    // The bins that have been passed have no run that's long enough.
    invariant if is_sound { has_no_run_before(@bins, @runs, bin, length) }

    if @bins[bin].newest(@runs) is some(run) {
      prove if is_sound { @is_free_from(run.start, length) }
      return true
    }
  }

  proof if is_sound { no_run_means_no_room(self, length) }
  false
}

// Starts to load the records of the first few blocks that will soon be freed.
pub fn SharedHeap.prefetch(self, starts: [u32]) {
  for start in starts.first_items(prefetch_distance) { @runs.prefetch(start) }
}

inline fn SharedHeap.count_fitting_bins(self, length: u32) -> Int {
  claim is_fitting_count(@bins, length, result)

  if length < @fitting_bins.size { return @fitting_bins[length] }
  @bins.partition_point(bin => bin.shortest <= length)
}

// A run that's too short for any block has no bin, and waits to be merged.
inline fn SharedHeap.list(edit self, run: Run) {
  claim @runs.has_same_flags(old @runs) and @free_units == old @free_units
  claim if (old @runs).is_valid() { @runs.is_valid() }
  claim @has_same_shape(old self)
  claim if (old @runs).is_valid() and lists_other_runs(old @bins, old @runs, run) {
    lists_every_run(@bins, @runs)
  }

  fitting = @count_fitting_bins(run.length())
  if fitting == 0 { return }
  edit bin = @bins[fitting - 1]
  bin.starts.push(run.start)
  if bin.starts.size > bin.sweep_size { bin.sweep(edit @runs) }
}

inline fn Bin.run_at(self, runs: RunMap, start: u32) -> Run? {
  run = try runs.run_at(start)
  if @shortest <= run.length() <= @longest { run } else { none }
}

fn Bin.newest(self, runs: RunMap) -> Run? {
  claim if result is some(run) and runs.is_valid() { @holds(runs, run.start, run.end) }
  claim if result is none and runs.is_valid() {
    every start: u32 {
      every end: u32 { not (@holds(runs, start, end) and @starts.has(start)) }
    }
  }

  for start in reverse @starts {
    if @run_at(runs, start) is some(run) { return run }
  }

  none
}

// Takes the newest run off the list.
inline fn Bin.pop(edit self, runs: RunMap) -> Run? {
  claim @shortest == old @shortest and @longest == old @longest
  claim if result is some(run) and runs.is_valid() { @holds(runs, run.start, run.end) }
  claim if result is none { @starts.is_empty() }
  claim if runs.is_valid() {
    every start: u32 {
      every end: u32 {
        if @holds(runs, start, end) and (old @starts).has(start) {
          @starts.has(start) or result == Run { start, end }
        }
      }
    }
  }

  while @starts.pop() is some(start) {
    invariant if runs.is_valid() {
      every from: u32 {
        every to: u32 {
          if @holds(runs, from, to) and (old @starts).has(from) { @starts.has(from) }
        }
      }
    }

    if @run_at(runs, start) is some(run) { return run }
  }

  none
}

// Drops the starts that no longer count. The list has to double before the next sweep, so sweeping
// costs a few steps for each start that's listed.
fn Bin.sweep(edit self, edit runs: RunMap) {
  claim runs.has_same_flags(old runs)
  claim if (old runs).is_valid() { runs.is_valid() }
  claim @shortest == old @shortest and @longest == old @longest
  claim if (old runs).is_valid() {
    every start: u32 {
      every end: u32 {
        if @holds(old runs, start, end) and (old @starts).has(start) { @starts.has(start) }
      }
    }
  }

  // A run may have been listed several times. It's hidden once its newest start has been kept.
  var first_kept = @starts.size
  for at in reverse 0..@starts.size {
    invariant at <= first_kept <= @starts.size and runs.has_same_flags(old runs)
    invariant if (old runs).is_valid() { runs.is_valid_but_for_starts() }
    invariant every unit: u32 {
      Int((old runs).shows_start(unit))
        == Int(runs.shows_start(unit)) + @starts[first_kept..].count_of(unit)
    }

    invariant @starts.size == old @starts.size and @starts[..at] == (old @starts)[..at]
    invariant if (old runs).is_valid() {
      every seen in at..@starts.size {
        every end: u32 {
          if @holds(old runs, (old @starts)[seen], end) {
            not runs.shows_start((old @starts)[seen])
          }
        }
      }
    }

    start = @starts[at]
    if @run_at(runs, start) is none { continue }
    runs.toggle_start(start)
    first_kept -= 1
    @starts[first_kept] = start
  }

  @starts.remove_range(0, first_kept)
  for at, start in @starts {
    invariant if (old runs).is_valid() { runs.is_valid_but_for_starts() }
    invariant every unit: u32 {
      Int((old runs).shows_start(unit))
        == Int(runs.shows_start(unit)) + @starts[at..].count_of(unit)
    }

    runs.toggle_start(start)
  }

  // Every run that was hidden is shown again.
  prove every unit: u32 { runs.shows_start(unit) == (old runs).shows_start(unit) }
  @sweep_size = 2 * @starts.size + least_sweep_size
}
