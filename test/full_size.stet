// Reads the hardest counters at their real size, and prints how long that takes.
import lfsr { Counter, Pattern }
import random

data Case { width: lfsr.Width, taps: u64, allowance: Size, work_limit: Size, readings: Int }

const kib = 1 << 10
const mib = 1 << 20

// Each is a primitive polynomial. The periods of 31 bits and of 49 have a very large prime factor.
const cases: List<Case> = [
  Case { width: 16, taps: 0x2d, allowance: 4 * kib, work_limit: 1_000_000, readings: 100_000 },
  Case { width: 23, taps: 0x21, allowance: 64 * kib, work_limit: 1_000_000, readings: 100_000 },
  Case { width: 31, taps: 0x9, allowance: mib, work_limit: 1_000_000, readings: 5000 },
  Case { width: 32, taps: 0xaf, allowance: 32 * kib, work_limit: 1_000_000, readings: 100_000 },
  Case { width: 32, taps: 0xaf, allowance: 64 * kib, work_limit: 1_000_000, readings: 100_000 },
  Case { width: 48, taps: 0xb7, allowance: 64 * kib, work_limit: 1_000_000, readings: 100_000 },
  Case { width: 49, taps: 0x71, allowance: 128 * mib, work_limit: 1_000_000, readings: 200 },
  Case { width: 64, taps: 0x1b, allowance: 16 * kib, work_limit: 1_000_000, readings: 10_000 },
  Case { width: 64, taps: 0x1b, allowance: mib, work_limit: 1_000_000, readings: 100_000 },
]

fn run(tried: Case) {
  pattern = Pattern { width: tried.width, taps: tried.taps, form: :galois, shift: :left }
  began = Clock.monotonic()
  counter = Counter(pattern, 1, tried.allowance, tried.work_limit)
  building = Clock.monotonic() - began

  var rng = random.new(tried.width)
  counts = List.filled_by(tried.readings, _ => rng.next() % counter.period)
  readings = counts.map(count => counter.state_after(count))

  ready = Clock.monotonic()
  answers = readings.map(reading => counter.ticks(reading))
  nanoseconds = (Clock.monotonic() - ready).micros() * 1000 / tried.readings
  if answers != counts { panic("the counter of {tried.width} bits was misread") }

  Console.print("{tried.width} bits: {counter.table_bytes()} bytes built in {building}")
  Console.print("  {nanoseconds} ns for a reading, of at most {counter.work()} lookups")
}

fn main() {
  for tried in cases { run(tried) }
}
