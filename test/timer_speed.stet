// Reads timers at their real size, and prints how long that takes beside their counters. It times
// changes of their lengths too.
import lfsr { Counter, Pattern, Timer }
import random

data Case { width: lfsr.Width, taps: u64, length: u64, allowance: Size, readings: Int }

const kib = 1 << 10
const mib = 1 << 20
const changes = 10_000

// Each is a primitive polynomial. The shorter timers can't keep their counters' tables.
const cases: List<Case> = [
  Case { width: 16, taps: 0x2d, length: 60_000, allowance: 4 * kib, readings: 1_000_000 },
  Case { width: 23, taps: 0x21, length: 100, allowance: 64 * kib, readings: 1_000_000 },
  Case { width: 30, taps: 0x53, length: 10_000, allowance: mib, readings: 1_000_000 },
  Case { width: 31, taps: 0x9, length: 1_000_000, allowance: mib, readings: 50_000 },
  Case { width: 31, taps: 0x9, length: 1_000_000_000, allowance: mib, readings: 50_000 },
  Case { width: 31, taps: 0x9, length: 4_000_000, allowance: 1024 * mib, readings: 100_000 },
  Case { width: 32, taps: 0xaf, length: 48_000, allowance: 64 * kib, readings: 1_000_000 },
  Case { width: 49, taps: 0x71, length: 1_000_000_000, allowance: 128 * mib, readings: 2000 },
  Case { width: 61, taps: 0x27, length: 1_000_000_000, allowance: mib, readings: 2000 },
  Case { width: 64, taps: 0x1b, length: 10_000, allowance: mib, readings: 1_000_000 },
  Case { width: 64, taps: 0x1b, length: 1 << 63, allowance: mib, readings: 100_000 },
]

// The best of three, since the first also pays for the memory that the answers go in.
fn nanoseconds_each(readings: [u64], counts: [u64], ticks_of: fn(u64) -> u64) -> Int {
  var best = 1h
  for _ in 0..3 {
    began = Clock.monotonic()
    answers = readings.map(reading => ticks_of(reading))
    best = min(best, Clock.monotonic() - began)
    if answers != counts { panic("a count was misread") }
  }

  best.micros() * 1000 / readings.size
}

// Changes among lengths up to the timer's own, and ends on that one.
fn time_changes(edit timer: Timer, edit rng: random.Rng) {
  (length, match_state) = (timer.period, timer.match_state)
  began = Clock.monotonic()
  for _ in 1..changes { timer.set_length(2 + rng.next() % (length - 1)) }
  timer.set_length(length)
  taken = Clock.monotonic() - began

  Console.print("  {taken.micros() * 1000 / changes} ns for a change of length")
  if timer.match_state != match_state { panic("the match state didn't come back") }
  if taken > 1s { panic("the changes took over a second") }
}

fn run(tried: Case) {
  pattern = Pattern { width: tried.width, taps: tried.taps, form: :galois, shift: :left }
  began = Clock.monotonic()
  var timer = Timer.with_length(pattern, 1, tried.length, tried.allowance)
  building = Clock.monotonic() - began
  Console.print(
    "{tried.width} bits, {tried.length} ticks: {timer.table_bytes()} bytes in {building}"
  )

  var rng = random.new(tried.width)
  counts = List.filled_by(tried.readings, _ => rng.next() % timer.period)
  readings = counts.map(count => timer.state_after(count))
  timed = nanoseconds_each(readings, counts, state => timer.ticks(state) catch _ { timer.period })
  Console.print("  {timed} ns for a reading, of at most {timer.work()} lookups")

  time_changes(edit timer, edit rng)
  timer.set_length(tried.length / 2)
  halved = counts.map(count => count % timer.period)
  states = halved.map(count => timer.state_after(count))
  shortened = nanoseconds_each(states, halved, state => timer.ticks(state) catch _ { timer.period })
  Console.print("  {shortened} ns for a reading at half the length")

  counter = Counter(pattern, 1, tried.allowance) catch _ { return }
  free =
    nanoseconds_each(readings, counts, state => counter.ticks(state) catch _ { counter.period })
  Console.print("  {free} ns with the counter's {counter.table_bytes()} bytes")
}

fn main() {
  for tried in cases { run(tried) }
}
