import random

// The plain version has a flag for each unit, and walks from a free one to the edges of its run.
fn run_around(is_free: [Bool], unit: Int) -> Run {
  var start = unit, end = unit
  while start > 0 and is_free[start - 1] { start -= 1 }
  while end < is_free.size and is_free[end] { end += 1 }
  Run { start: u32(start), end: u32(end) }
}

test "it agrees with a flag for each unit, within a group and across several" (seed: Int) {
  var rng = random.new(seed)
  size = [63, 64, 65, 256, 300][rng.below(5)]
  var runs = RunMap.new(u32(size)), is_free = List.filled(size, false)
  for _ in 0..60 {
    unit = rng.below(size)
    limit = 1 + rng.below(if rng.below(3) == 0 { size } else { 8 })
    if is_free[unit] {
      run = run_around(is_free, unit)
      length = u32(min(limit, run.length()))
      expect runs.cut(run, length) == Run { start: run.start + length, end: run.end }
      is_free[run.start..run.start + length].fill(false)
    } else {
      end = unit + min(limit, is_free[unit..].find(true) else size - unit)
      is_free[unit..end].fill(true)
      expect runs.merge(Run { start: u32(unit), end: u32(end) }) == run_around(is_free, unit)
    }

    for start in 0..size {
      is_start = is_free[start] and (start == 0 or not is_free[start - 1])
      expect runs.run_at(u32(start))
        == if is_start { some(run_around(is_free, start)) } else { none }
    }
  }
}
