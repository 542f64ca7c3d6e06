// A map of the heap's free runs, measured in units. It takes 3 bits a unit, so it stays in the
// cache, and finds a freed block's neighbors with no search and no branch that depends on them.

// The edges of the runs within 64 units. A run's end is the unit after its last.
type Group {
  starts: u64 = 0,
  ends: u64 = 0,
  // The far edges of a run that comes in from an earlier group and ends here, and of one that
  // starts here and goes on to a later group. Where there's no such run, they mean nothing.
  start_before: u32 = 0,
  end_after: u32 = 0,
}

pub data Run { start: u32, end: u32 }

pub fn Run.length(self) -> u32 { @end - @start }

// No two runs touch, since they're merged as they're added.
pub type RunMap { groups: List<Group> }

// Returns a map with no runs.
pub fn RunMap.new(unit_count: u32) -> RunMap {
  RunMap { groups: List.filled(Int(unit_count) / 64 + 1, Group {}) }
}

fn bit(unit: u32) -> u64 { u64(1) << (unit % 64) }

// Says that the runs around a unit will be looked at soon.
pub fn RunMap.prefetch(self, unit: u32) { @groups.prefetch(unit / 64) }

// Adds units that weren't free, and returns the run that they make with their free neighbors.
pub inline fn RunMap.merge(edit self, freed: Run) -> Run {
  edit first = @groups[freed.start / 64]
  left_end = first.ends & bit(freed.start)
  first.ends ^= left_end
  first.starts |= bit(freed.start) ^ left_end

  edit last = @groups[freed.end / 64]
  right_start = last.starts & bit(freed.end)
  last.starts ^= right_start
  last.ends |= bit(freed.end) ^ right_start

  run = Run { start: @start_up_to(freed.start), end: @end_from(freed.end) }
  @link(run)
  run
}

// Returns the run that starts at a unit, if one does.
pub inline fn RunMap.run_at(self, start: u32) -> Run? {
  if @groups[start / 64].starts & bit(start) == 0 { return none }
  Run { start, end: @end_from(start) }
}

// Takes the first `length` units of a run, and returns the rest, which may be empty.
pub inline fn RunMap.cut(edit self, run: Run, length: u32) -> Run {
  rest = Run { start: run.start + length, end: run.end }
  @groups[run.start / 64].starts ^= bit(run.start)
  if rest.start == rest.end {
    @groups[rest.end / 64].ends ^= bit(rest.end)
  } else {
    @groups[rest.start / 64].starts |= bit(rest.start)
    @link(rest)
  }

  rest
}

// Hides a run from `run_at`, or shows it again. Nothing else may be called while one is hidden.
pub fn RunMap.toggle_start(edit self, start: u32) { @groups[start / 64].starts ^= bit(start) }

// The start of the run that has this unit, and that starts or ends in the unit's group.
inline fn RunMap.start_up_to(self, unit: u32) -> u32 {
  Group { starts, start_before, .. } = @groups[unit / 64]
  below = starts <<% (63 - unit % 64)
  near = Int(unit) - below.leading_zeros()
  u32(if below == 0 { Int(start_before) } else { near })
}

// The first end at or after a unit, of a run that starts or ends in the unit's group.
inline fn RunMap.end_from(self, unit: u32) -> u32 {
  Group { ends, end_after, .. } = @groups[unit / 64]
  above = ends >> (unit % 64)
  near = Int(unit) + above.trailing_zeros()
  u32(if above == 0 { Int(end_after) } else { near })
}

// Lets each edge of a run find the other, if they're in different groups.
inline fn RunMap.link(edit self, run: Run) {
  if run.start / 64 != run.end / 64 {
    @groups[run.start / 64].end_after = run.end
    @groups[run.end / 64].start_before = run.start
  }
}
