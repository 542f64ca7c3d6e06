// A map of the heap's free runs, measured in units. It takes 3 bits a unit, so it stays in the
// cache, and finds a freed block's neighbors with no search and no branch that depends on them.
//
// Its claims are in terms of a flag for each unit, which only proofs keep.
part proofs/runs

// The edges of the runs within 64 units. A run's end is the unit after its last.
type Group {
  starts: u64 = 0,
  ends: u64 = 0,
  // The far edges of a run that comes in from an earlier group and ends here, and of one that
  // starts here and goes on to a later group. Where there's no such run, they mean nothing.
  start_before: u32 = 0,
  end_after: u32 = 0,
}

pub data Run { start: u32, end: u32 }

pub fn Run.length(self) -> u32 { @end - @start }

pub spec fn Run.has(self, unit: Int) -> Bool { @start <= unit < @end }

// No two runs touch, since they're merged as they're added.
pub type RunMap { groups: List<Group>, flags: ProofOnly<List<Bool>> }

pub spec fn RunMap.unit_count(self) -> Int { @flags.size }

pub spec fn RunMap.is_free(self, unit: Int) -> Bool { is_set(@flags, unit) }

pub spec fn RunMap.free_count(self) -> Int { @flags.count(flag => flag) }

// Whether these units are free, and those on both sides of them aren't.
pub spec fn RunMap.has_run(self, start: Int, end: Int) -> Bool { is_run(@flags, start, end) }

// Whether `run_at` finds a run here.
pub spec fn RunMap.shows_start(self, unit: Int) -> Bool { is_start(@groups, unit) }

// The bits and the far edges are just those of the flags' runs.
pub spec fn RunMap.is_valid(self) -> Bool {
  @is_valid_but_for_starts() and has_starts(@groups, @flags)
}

// This still holds while a run is hidden.
pub spec fn RunMap.is_valid_but_for_starts(self) -> Bool {
  @groups.size == @flags.size / 64 + 1
    and @flags.size <= u32.max_value()
    and has_ends(@groups, @flags)
    and has_links(@groups, @flags)
}

pub spec fn RunMap.has_same_flags(self, other: RunMap) -> Bool { @flags == other.flags }

pub spec fn RunMap.adds_no_run_but(self, before: RunMap, run: Run) -> Bool {
  every start: u32 {
    every end: u32 {
      if @has_run(start, end) {
        before.has_run(start, end) or (start == run.start and end == run.end)
      }
    }
  }
}

pub proof fn counts_free_units(runs: RunMap, from: Int, to: Int) {
  claim if every unit in from..to { runs.is_free(unit) } { runs.free_count() >= to - from }

  if from < to and (every unit in from..to { runs.is_free(unit) }) {
    prove every n in 0..=runs.flags.size {
      runs.flags[..n].count(flag => flag) >= min(n, to) - from
    }
  }
}

// Free units that are side by side are all in one run, since runs are merged.
pub spec fn RunMap.run_around(self, from: Int, to: Int) -> Run {
  claim if @is_valid() and from < to and (every unit in from..to { @is_free(unit) }) {
    @has_run(result.start, result.end) and result.start <= from and to <= result.end
  }

  prove if from < to and (every unit in from..to { @is_free(unit) }) {
    @is_free(from) and @is_free(to - 1)
  }

  Run { start: u32.of(run_start(@flags, from)) else 0, end: u32.of(run_end(@flags, to)) else 0 }
}

// Returns a map with no runs.
pub fn RunMap.new(unit_count: u32) -> RunMap {
  claim result.is_valid() and result.unit_count() == unit_count
  claim result.free_count() == 0 and every unit: Int { not result.is_free(unit) }

  RunMap {
    groups: List.filled(Int(unit_count) / 64 + 1, Group {}),
    flags: proof_only(range_list(0, unit_count).map(_ => false)),
  }
}

fn bit(unit: u32) -> u64 { u64(1) << (unit % 64) }

// Says that the runs around a unit will be looked at soon.
pub fn RunMap.prefetch(self, unit: u32) { @groups.prefetch(unit / 64) }

// Adds units that weren't free, and returns the run that they make with their free neighbors.
pub inline fn RunMap.merge(edit self, freed: Run) -> Run {
  spec is_sound = (old self).is_valid()
    and freed.start < freed.end <= (old self).unit_count()
    and every unit in freed.start..freed.end { not (old self).is_free(unit) }

  claim @unit_count() == (old self).unit_count()
  claim every unit in 0..@unit_count() {
    @is_free(unit) == ((old self).is_free(unit) or freed.has(unit))
  }

  claim if is_sound {
    @is_valid()
      and @has_run(result.start, result.end)
      and result.start <= freed.start
      and freed.end <= result.end
  }

  claim if is_sound {
    @free_count() == (old self).free_count() + freed.end - freed.start
  }

  claim if is_sound { @adds_no_run_but(old self, result) }

  proof marking_changes_count(@flags, freed, true)
  @flags = proof_only(marked(@flags, freed, true))
  @groups[freed.start / 64].join_left(freed.start)
  @groups[freed.end / 64].join_right(freed.end)
  prove if is_sound { has_starts(@groups, @flags) and has_ends(@groups, @flags) }

  spec start = run_start(old @flags, freed.start)
  spec end = run_end(old @flags, freed.end)
  prove if is_sound { is_run(@flags, start, end) }
  prove if is_sound and start < freed.start { is_run(old @flags, start, freed.start) }
  prove if is_sound and end > freed.end { is_run(old @flags, freed.end, end) }
  run = Run { start: @start_up_to(freed.start), end: @end_from(freed.end) }
  prove if is_sound { run.start == start and run.end == end }
  prove if is_sound { has_other_links(@groups, @flags, run) } by {
    prove every from in 0..@flags.size {
      every to in 0..=@flags.size {
        if is_run(@flags, from, to) and from != start { is_run(old @flags, from, to) }
      }
    }
  }

  @link(run)
  run
}

// The units from this one on have become free, so a run that ended here goes on, or one starts.
inline fn Group.join_left(edit self, unit: u32) {
  claim @start_before == old @start_before and @end_after == old @end_after
  claim every at in 0..64 {
    has_bit(@ends, at) == (has_bit(old @ends, at) and at != unit % 64)
  }

  claim every at in 0..64 {
    has_bit(@starts, at)
      == (has_bit(old @starts, at) or (at == unit % 64 and not has_bit(old @ends, at)))
  }

  left_end = @ends & bit(unit)
  @ends ^= left_end
  @starts |= bit(unit) ^ left_end
}

// The units before this one have become free, so a run that started here is joined, or one ends.
inline fn Group.join_right(edit self, unit: u32) {
  claim @start_before == old @start_before and @end_after == old @end_after
  claim every at in 0..64 {
    has_bit(@starts, at) == (has_bit(old @starts, at) and at != unit % 64)
  }

  claim every at in 0..64 {
    has_bit(@ends, at)
      == (has_bit(old @ends, at) or (at == unit % 64 and not has_bit(old @starts, at)))
  }

  right_start = @starts & bit(unit)
  @starts ^= right_start
  @ends |= bit(unit) ^ right_start
}

// Returns the run that starts at a unit, if one does.
pub inline fn RunMap.run_at(self, start: u32) -> Run? {
  claim (result is not none) == @shows_start(start)
  claim if result is some(run) and @is_valid() { run.start == start and @has_run(start, run.end) }
  claim every end: u32 {
    if result is some(run) and @is_valid_but_for_starts() and @has_run(start, end) {
      run == Run { start, end }
    }
  }

  prove if @is_valid() and @shows_start(start) { @has_run(start, run_end(@flags, start)) }
  if @groups[start / 64].starts & bit(start) == 0 { return none }
  Run { start, end: @end_from(start) }
}

// Takes the first `length` units of a run, and returns the rest, which may be empty.
pub inline fn RunMap.cut(edit self, run: Run, length: u32) -> Run {
  spec is_sound = (old self).is_valid()
    and (old self).has_run(run.start, run.end)
    and 0 < length <= run.end - run.start

  claim result.start == run.start + length and result.end == run.end
  claim @unit_count() == (old self).unit_count()
  claim every unit in 0..@unit_count() {
    @is_free(unit) == ((old self).is_free(unit) and not run.start <= unit < result.start)
  }

  claim if is_sound {
    @is_valid() and (result.start == result.end or @has_run(result.start, result.end))
  }

  claim if is_sound { @free_count() == (old self).free_count() - length }

  claim if is_sound { @adds_no_run_but(old self, result) }

  rest = Run { start: run.start + length, end: run.end }
  proof marking_changes_count(@flags, Run { start: run.start, end: rest.start }, false)
  @flags = proof_only(marked(@flags, Run { start: run.start, end: rest.start }, false))
  proof runs_are_apart(old @flags, run.start, run.end)
  prove if is_sound {
    every from in 0..@flags.size {
      every to in 0..=@flags.size {
        if is_run(@flags, from, to) {
          is_run(old @flags, from, to) or (from == rest.start and to == rest.end)
        }
      }
    }
  }

  @groups[run.start / 64].starts ^= bit(run.start)
  if rest.start == rest.end {
    @groups[rest.end / 64].ends ^= bit(rest.end)
  } else {
    @groups[rest.start / 64].starts |= bit(rest.start)
    @link(rest)
  }

  rest
}

// Hides a run from `run_at`, or shows it again. Nothing else may be called while one is hidden.
pub fn RunMap.toggle_start(edit self, start: u32) {
  claim @has_same_flags(old self)
  claim if (old self).is_valid_but_for_starts() { @is_valid_but_for_starts() }
  claim every unit: Int {
    @shows_start(unit) == ((old self).shows_start(unit) != (unit == start))
  }

  @groups[start / 64].starts ^= bit(start)
}

// The start of the run that has this unit, and that starts or ends in the unit's group.
inline fn RunMap.start_up_to(self, unit: u32) -> u32 {
  claim every start in 0..=unit {
    if is_start(@groups, start)
        and (start / 64 == unit / 64 or start == @groups[unit / 64].start_before)
        and every later in start + 1..=unit { not is_start(@groups, later) } {
      result == start
    }
  }

  Group { starts, start_before, .. } = @groups[unit / 64]
  below = starts <<% (63 - unit % 64)
  proof highest_bit(starts, unit % 64)
  near = Int(unit) - below.leading_zeros()
  prove if below != 0 {
    near / 64 == unit / 64
      and near % 64 == unit % 64 - below.leading_zeros()
      and is_start(@groups, near)
  }

  u32(if below == 0 { Int(start_before) } else { near })
}

// The first end at or after a unit, of a run that starts or ends in the unit's group.
inline fn RunMap.end_from(self, unit: u32) -> u32 {
  claim every end in unit..=u32.max_value() {
    if is_end(@groups, end)
        and (end / 64 == unit / 64 or end == @groups[unit / 64].end_after)
        and every earlier in unit..end { not is_end(@groups, earlier) } {
      result == end
    }
  }

  Group { ends, end_after, .. } = @groups[unit / 64]
  above = ends >> (unit % 64)
  near = Int(unit) + above.trailing_zeros()
  u32(if above == 0 { Int(end_after) } else { near })
}

// Lets each edge of a run find the other, if they're in different groups.
inline fn RunMap.link(edit self, run: Run) {
  claim @flags == old @flags and @groups.size == old @groups.size
  claim every at, group in @groups {
    group.starts == (old @groups)[at].starts and group.ends == (old @groups)[at].ends
  }

  claim if is_run(@flags, run.start, run.end)
      and @flags.size < @groups.size * 64
      and has_other_links(old @groups, @flags, run) {
    has_links(@groups, @flags)
  }

  if run.start / 64 != run.end / 64 {
    @groups[run.start / 64].end_after = run.end
    @groups[run.end / 64].start_before = run.start
  }
}
