// How the run map's bits stand for a flag for each unit.
part of runs

spec fn is_set(flags: [Bool], unit: Int) -> Bool { 0 <= unit < flags.size and flags[unit] }

spec fn marked(flags: [Bool], run: Run, flag: Bool) -> [Bool] {
  claim result.size == flags.size
  claim every unit in 0..flags.size {
    result[unit] == if run.has(unit) { flag } else { flags[unit] }
  }

  range_list(0, flags.size).map(unit => if run.has(unit) { flag } else { flags[unit] })
}

proof fn marking_changes_count(flags: [Bool], run: Run, flag: Bool) {
  claim if run.start <= run.end <= flags.size
      and (every unit in run.start..run.end { flags[unit] != flag }) {
    marked(flags, run, flag).count(each => each)
      == flags.count(each => each) + if flag { run.end - run.start } else { run.start - run.end }
  } by {
    after = marked(flags, run, flag)
    prove every n in 0..=flags.size {
      after[..n].count(each => each)
        == flags[..n].count(each => each)
          + if flag {
            max(min(n, run.end) - run.start, 0)
          } else {
            min(run.start - min(n, run.end), 0)
          }
    }
  }
}

spec fn is_run(flags: [Bool], start: Int, end: Int) -> Bool {
  0 <= start < end <= flags.size
    and not is_set(flags, start - 1)
    and not is_set(flags, end)
    and every unit in start..end { is_set(flags, unit) }
}

// Where the free units that lead up to this one start.
spec fn run_start(flags: [Bool], from: Int) -> Int {
  claim min(from, 0) <= result <= from and not is_set(flags, result - 1)
  claim every unit in result..from { is_set(flags, unit) }

  if is_set(flags, from - 1) { run_start(flags, from - 1) } else { from }
}

// Where the free units from this one on end.
spec fn run_end(flags: [Bool], from: Int) -> Int {
  decreases flags.size - from
  claim from <= result <= max(from, flags.size) and not is_set(flags, result)
  claim every unit in from..result { is_set(flags, unit) }

  if is_set(flags, from) { run_end(flags, from + 1) } else { from }
}

spec fn is_start(groups: [Group], unit: Int) -> Bool {
  0 <= unit < groups.size * 64 and has_bit(groups[unit / 64].starts, unit % 64)
}

spec fn is_end(groups: [Group], unit: Int) -> Bool {
  0 <= unit < groups.size * 64 and has_bit(groups[unit / 64].ends, unit % 64)
}

spec fn has_starts(groups: [Group], flags: [Bool]) -> Bool {
  every unit in 0..groups.size * 64 {
    is_start(groups, unit) == (is_set(flags, unit) and not is_set(flags, unit - 1))
  }
}

spec fn has_ends(groups: [Group], flags: [Bool]) -> Bool {
  every unit in 0..groups.size * 64 {
    is_end(groups, unit) == (is_set(flags, unit - 1) and not is_set(flags, unit))
  }
}

spec fn is_linked(groups: [Group], start: Int, end: Int) -> Bool {
  0 <= start < end < groups.size * 64
    and (start / 64 == end / 64
      or (groups[start / 64].end_after == end and groups[end / 64].start_before == start))
}

spec fn has_links(groups: [Group], flags: [Bool]) -> Bool {
  every start in 0..flags.size {
    every end in 0..=flags.size {
      if is_run(flags, start, end) { is_linked(groups, start, end) }
    }
  }
}

spec fn has_other_links(groups: [Group], flags: [Bool], run: Run) -> Bool {
  every start in 0..flags.size {
    every end in 0..=flags.size {
      if is_run(flags, start, end) and start != run.start { is_linked(groups, start, end) }
    }
  }
}

proof fn runs_are_apart(flags: [Bool], start: Int, end: Int) {
  claim every from in 0..flags.size {
    every to in 0..=flags.size {
      if is_run(flags, start, end) and is_run(flags, from, to) {
        (from == start and to == end) or to < start or end < from
      }
    }
  }
}

proof fn highest_bit(word: u64, from: Int) {
  require 0 <= from < 64

  below = word <<% (63 - from)
  claim if below != 0 {
    below.leading_zeros() <= from and has_bit(word, from - below.leading_zeros())
  } by bits

  claim every at in 0..64 {
    if at <= from and has_bit(word, at) { below != 0 and at <= from - below.leading_zeros() }
  } by bits
}
