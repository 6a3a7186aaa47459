// Checks that a rising sweep takes no more than about 20 times as long as making its last timer.
import lfsr { Pattern, Timer }

data Sweep {
  width: lfsr.Width,
  taps: u64,
  last: u64,
  allowance: Size,
  work_limit: Size = 1_000_000,
}

const mib = 1 << 20

// Each is a primitive polynomial.
const sweeps: List<Sweep> = [
  Sweep { width: 61, taps: 0x27, last: 1_000_001_000, allowance: mib },
  Sweep { width: 49, taps: 0x71, last: 1_000_001_000, allowance: 16 * mib },
  Sweep { width: 64, taps: 0x1b, last: 51_000, allowance: mib },
  Sweep { width: 64, taps: 0x1b, last: 1002, allowance: mib },

  // These end at the longest that their limits can read.
  Sweep { width: 61, taps: 0x27, last: 65_219_000_000, allowance: mib },
  Sweep { width: 61, taps: 0x27, last: 65_536, allowance: mib, work_limit: 1 },

  // These change their kind of tables on the way.
  Sweep { width: 61, taps: 0x27, last: 1002, allowance: 5200 },
  Sweep { width: 61, taps: 0x27, last: 66_000, allowance: mib },
  Sweep { width: 64, taps: 0x1b, last: 62_000, allowance: mib },
  Sweep { width: 21, taps: 0x5, last: 131_200, allowance: 4 * mib },
  Sweep { width: 31, taps: 0x9, last: 131_200, allowance: 4 * mib },
  Sweep { width: 15, taps: 0x3, last: 1080, allowance: 1500 },
  Sweep { width: 31, taps: 0x9, last: 16_800_000, allowance: mib },

  // This has a mark on each tick.
  Sweep { width: 61, taps: 0x27, last: 4_000_000, allowance: 128 * mib, work_limit: 1 },
]

fn Sweep.timer(self, length: u64) -> Timer {
  pattern = Pattern { width: @width, taps: @taps, form: :galois, shift: :left }
  Timer.with_length(pattern, 1, length, @allowance, @work_limit)
}

// Returns false if the sweep was too slow.
fn Sweep.is_quick(self, changes: u64) -> Bool {
  made_at = Clock.monotonic()
  match_state = @timer(@last).match_state
  allowed = (Clock.monotonic() - made_at) * 20 + 3us * Int(changes)

  step = max(1000, @last / 100) / changes
  var timer = @timer(@last - changes * step)
  began = Clock.monotonic()
  for _ in 0..changes {
    timer.set_length(timer.period + step)
    if Clock.monotonic() - began > allowed { return false }
  }

  taken = Clock.monotonic() - began
  Console.print("{@width} bits, {changes} changes up to {@last} ticks: {taken} of {allowed}")
  if timer.match_state != match_state { panic("the sweep didn't end as a new timer does") }
  true
}

fn main() {
  for sweep in sweeps {
    for changes in [u64(1000), 25] {
      // A busy machine may slow any one try.
      if not (sweep.is_quick(changes) or sweep.is_quick(changes) or sweep.is_quick(changes)) {
        Console.print("{changes} changes took too long in {sweep}")
        panic("a sweep was too slow")
      }
    }
  }
}
