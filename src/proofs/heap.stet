// How the heap's bins stand to its free runs.
part of heap

// The bins' lengths go up, with no gaps, as far as the whole heap.
spec fn cover_lengths(bins: [Bin], unit_count: Int) -> Bool {
  bins.size > 0
    and bins[bins.size - 1].longest == unit_count
    and (every bin in bins { 0 < bin.shortest <= bin.longest })
    and (every at in 1..bins.size { bins[at - 1].longest + 1 == bins[at].shortest })
    and every later in 0..bins.size {
      every earlier in 0..later { bins[earlier].longest < bins[later].shortest }
    }
}

spec fn have_same_lengths(bins: [Bin], others: [Bin]) -> Bool {
  bins.size == others.size and every at in 0..bins.size {
    bins[at].shortest == others[at].shortest and bins[at].longest == others[at].longest
  }
}

spec fn is_fitting_count(bins: [Bin], length: Int, count: Int) -> Bool {
  0 <= count <= bins.size
    and every at in 0..bins.size { (bins[at].shortest <= length) == (at < count) }
}

// Whether this is a free run that belongs in the bin.
spec fn Bin.holds(self, runs: RunMap, start: Int, end: Int) -> Bool {
  runs.has_run(start, end) and @shortest <= end - start <= @longest
}

spec fn lists_every_run(bins: [Bin], runs: RunMap) -> Bool {
  every bin in bins {
    every start: u32 {
      every end: u32 {
        if bin.holds(runs, start, end) { bin.starts.has(start) }
      }
    }
  }
}

spec fn lists_other_runs(bins: [Bin], runs: RunMap, run: Run) -> Bool {
  every bin in bins {
    every start: u32 {
      every end: u32 {
        if bin.holds(runs, start, end) {
          bin.starts.has(start) or (start == run.start and end == run.end)
        }
      }
    }
  }
}

// No run that's long enough belongs in a bin before this one.
spec fn has_no_run_before(bins: [Bin], runs: RunMap, bin: Int, length: Int) -> Bool {
  every start: u32 {
    every end: u32 {
      if runs.has_run(start, end) and end - start >= length {
        0 <= bin < bins.size and end - start >= bins[bin].shortest
      }
    }
  }
}

// Free units in a row are all in one run, so a search of the bins can't have missed them.
proof fn no_run_means_no_room(heap: SharedHeap, length: Int) {
  require heap.runs.is_valid() and length > 0
  require has_no_run_before(heap.bins, heap.runs, heap.bins.size, length)
  claim not heap.has_room_for(length)

  prove every start in 0..heap.unit_count() { not heap.is_free_from(start, length) } by {
    run = heap.runs.run_around(start, start + length)
    prove heap.runs.has_run(run.start, run.end) and run.end - run.start >= length
  }
}

// Partway through `allocate`, these blocks have been cut, and `free_units` has yet to be lowered.
spec fn SharedHeap.has_cut(self, before: SharedHeap, starts: [u32], length: Int) -> Bool {
  @runs.is_valid()
    and lists_every_run(@bins, @runs)
    and @runs.free_count() == @free_units - starts.size * length
    and every unit: Int {
      before.copies(unit) == @copies(unit) + copies(starts, length, unit)
    }
}
