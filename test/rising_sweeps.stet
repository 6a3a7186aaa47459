// Checks that a rising sweep takes no more than about 20 times as long as making its last timer.
import lfsr { Timer }
import ./support/samples { galois, mib }
import ./support/timing { timed }

data Sweep { width: Int, last: u64, allowance: Size, work_limit: Size = lfsr.default_work_limit }

const sweeps: List<Sweep> = [
  Sweep { width: 61, last: 1_000_001_000, allowance: mib },
  Sweep { width: 49, last: 1_000_001_000, allowance: 16 * mib },
  Sweep { width: 64, last: 51_000, allowance: mib },
  Sweep { width: 64, last: 1002, allowance: mib },

  // These end at the longest that their limits can read.
  Sweep { width: 61, last: 65_219_000_000, allowance: mib },
  Sweep { width: 61, last: 65_536, allowance: mib, work_limit: 1 },

  // These change their kind of tables on the way.
  Sweep { width: 61, last: 1002, allowance: 5200 },
  Sweep { width: 61, last: 66_000, allowance: mib },
  Sweep { width: 64, last: 62_000, allowance: mib },
  Sweep { width: 21, last: 131_200, allowance: 4 * mib },
  Sweep { width: 31, last: 131_200, allowance: 4 * mib },
  Sweep { width: 15, last: 1080, allowance: 1500 },
  Sweep { width: 31, last: 16_800_000, allowance: mib },

  // This has a mark on each tick.
  Sweep { width: 61, last: 4_000_000, allowance: 128 * mib, work_limit: 1 },
]

fn Sweep.timer(self, length: u64) -> Timer {
  Timer.with_length(galois(@width), 1, length, @allowance, @work_limit)
}

// Returns false if the sweep was too slow.
fn Sweep.is_quick(self, changes: u64) -> Bool {
  (match_state, making) = timed(() => @timer(@last).match_state)
  allowed = making * 20 + 3us * Int(changes)

  step = max(1000, @last / 100) / changes
  var timer = @timer(@last - changes * step)
  began = Clock.monotonic()
  for _ in 0..changes {
    timer.set_length(timer.period + step)
    if Clock.monotonic() - began > allowed { return false }
  }

  taken = Clock.monotonic() - began
  Console.print("{@width} bits, {changes} changes up to {@last} ticks: {taken} of {allowed}")
  if timer.match_state != match_state { panic("the sweep didn't end as a new timer does") }
  true
}

fn main() {
  for sweep in sweeps {
    for changes in [u64(1000), 25] {
      // A busy machine may slow any one try.
      if not (sweep.is_quick(changes) or sweep.is_quick(changes) or sweep.is_quick(changes)) {
        Console.print("{changes} changes took too long in {sweep}")
        panic("a sweep was too slow")
      }
    }
  }
}
