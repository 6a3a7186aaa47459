// Steps through the whole of each table that a fast method has, and checks every reading.
import lfsr { Counter }
import ./support/samples { galois, mib }

// These have each kind of table at its largest sizes. Each width from 36 bits is here, since those
// factor their periods in different ways.
const widths: List<Int> = [19, 23, 30, 32, 36, 40, 44, 48, 52, 56, 60, 64]

// This is more than any of their factors, so each factor's remainders all come up.
const most_ticks: u64 = 1 << 24

fn main() {
  for width in widths {
    pattern = galois(width)
    counter = Counter(pattern, 1, 2 * mib)

    // From 36 bits, each factor divides 2^(width / 2) + 1 or 2^(width / 2) - 1.
    enough = if width >= 36 { (u64(1) << (width / 2)) + 1 } else { counter.period }
    var state: u64 = 1
    for ticks in 0..Int(min(enough, most_ticks)) {
      if counter.ticks(state) != ticks { panic("tick {ticks} of {width} bits was misread") }
      state = pattern.step(state)
    }
  }
}
