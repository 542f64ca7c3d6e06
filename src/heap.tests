import random

fn SharedHeap.allocate_list(edit self, block_size: Int, count: Int) -> List<u32> {
  var starts = List.filled(count, u32(0))
  starts.truncate(@allocate(u32(block_size), edit starts))
  starts
}

test "small blocks merge into a large one, whichever is freed last" {
  var heap = SharedHeap.new(30, [10, 30])
  starts = heap.allocate_list(10, 4)
  expect starts == [0, 10, 20]

  last = each(0..3)
  for i, start in starts {
    if i != last { heap.free(10, [start]) }
  }

  expect heap.allocate_list(30, 1) == []
  heap.free(10, [starts[last]])
  expect heap.allocate_list(30, 1) == [0]
}

test "a small block fills a gap before it breaks a long run" {
  var heap = SharedHeap.new(60, [10, 30])
  _ = heap.allocate_list(10, 6)
  heap.free(10, [50, 0, 10, 20])
  expect heap.allocate_list(10, 1) == [50]
  expect heap.allocate_list(30, 1) == [0]
}

test "offsets reach the end of the largest heap" {
  var heap = SharedHeap.new(0xffff_ffff, [0x5555_5555])
  starts = heap.allocate_list(0x5555_5555, 4)
  expect starts == [0, 0x5555_5555, 0xaaaa_aaaa]
  heap.free(0x5555_5555, starts)
  expect heap.free_units == 0xffff_ffff
}

test "a run that changes again and again doesn't pile up in its list, or lose its place there" {
  var heap = SharedHeap.new(1000, [1])
  _ = heap.allocate_list(1, 1000)
  heap.free(1, [0, 900])
  for start in 1..800 { heap.free(1, [u32(start)]) }
  heap.free(1, [950])
  expect heap.bins[0].starts.size < 100
  expect heap.allocate_list(1, 1000) == [950] + List.filled_by(800, at => u32(at)) + [900]
}

type Pick = Int where 0 <= it < 3
type Count = Int where 0 <= it <= 9
type Step = allocate(Pick, Count) | free(u8)

// The plain version has a flag for each item, and counts how many blocks fit between those in use.
fn blocks_that_fit(is_used: [Bool], block_size: Int) -> Int {
  var count = 0, gap = 0
  for used in is_used {
    gap = if used { 0 } else { gap + 1 }
    if gap == block_size {
      count += 1
      gap = 0
    }
  }

  count
}

fn check_against_flags(sizes: [Int], steps: [Step]) {
  var heap = SharedHeap.new(120, sizes.map(size => u32(size))), is_used = List.filled(120, false)
  var held = List<(Int, u32)>()
  for step in steps {
    match step {
      :allocate(pick, count) => {
        size = sizes[pick]
        room = blocks_that_fit(is_used, size)
        starts = heap.allocate_list(size, count)
        expect starts.size == min(count, room)
        for start in starts {
          expect not is_used[start..Int(start) + size].has(true)
          is_used[start..Int(start) + size].fill(true)
          held.push((size, start))
        }
      }
      :free(pick) => if not held.is_empty() {
        (size, start) = held.swap_remove(Int(pick) % held.size)
        heap.free(u32(size), [start])
        is_used[start..Int(start) + size].fill(false)
      }
    }

    expect heap.free_units == is_used.count(used => not used)
  }

  for (size, start) in held { heap.free(u32(size), [start]) }
  expect heap.runs.run_at(0) == Run { start: 0, end: 120 }
}

const size_sets: List<List<Int>> = [[2, 3, 7], [12, 4, 4], [1, 50, 9]]

test "it agrees with a flag for each item" (sizes: Pick, steps: List<Step>) {
  check_against_flags(size_sets[sizes], steps)
}

test "it still agrees after a long run has fragmented it" (sizes: Pick, seed: Int) {
  var rng = random.new(seed)
  steps = List.filled_by(200, _ => {
    if rng.below(4) == 0 {
      Step.allocate(rng.below(3), rng.below(10))
    } else {
      :free(u8(rng.below(256)))
    }
  })

  check_against_flags(size_sets[sizes], steps)
}
