// Compares the package's own count of bytes with what it asks of the heap.
import lfsr { Counter, Pattern }
import sim
import /src/maximal

const patterns: List<Pattern> = [
  Pattern { width: 3, taps: 0x3, form: :galois, shift: :left },
  Pattern { width: 31, taps: 0x9, form: :galois, shift: :left },
  Pattern { width: 60, taps: 0x3, form: :galois, shift: :left },  // Its period has 11 factors.
  Pattern { width: 64, taps: 0x1b, form: :galois, shift: :left },
]

// Planning makes small lists and frees them again. This is for all of them together.
const scratch_bytes = 48 * 1024

test "a counter holds no more than its allowance, and needs no second copy to build it" {
  pattern = each(patterns)
  allowance = each(40_000, 1 << 20)
  var counters = List<Counter>()
  counters.reserve(2)

  requested = sim.bytes_allocated(() => counters.push(Counter(pattern, 1, allowance)))
  held = sim.bytes_allocated(() => counters.push(copy counters[0]))
  expect held <= counters[1].table_bytes() <= allowance
  expect requested <= held + scratch_bytes
}

test "a refused plan builds no search table" {
  requested = sim.bytes_allocated(() => {
    expect Counter(patterns[1], 1, 1 << 30, work_limit: 10) fails :allowance_too_small(_)
  })

  expect requested <= scratch_bytes
}

test "each width's fastest tables are counted in full, and need no second copy either" {
  pattern = maximal.galois(each(2..=64))
  var counters = List<Counter>()
  counters.reserve(2)

  requested = sim.bytes_allocated(() => counters.push(Counter(pattern, 1, 2 << 20, 1 << 50)))
  held = sim.bytes_allocated(() => counters.push(copy counters[0]))
  expect held <= counters[1].table_bytes() <= 2 << 20
  expect requested <= held + scratch_bytes
}
