// Steps through the whole of each table that a fast method has, and checks every reading.
import lfsr { Counter, Pattern }

data Case { width: lfsr.Width, taps: u64 }

// One primitive polynomial for each kind of table at its largest sizes, and for each width from 36
// bits, since those factor their periods in different ways.
const cases: List<Case> = [
  Case { width: 19, taps: 0x27 },
  Case { width: 23, taps: 0x21 },
  Case { width: 30, taps: 0x53 },
  Case { width: 32, taps: 0xaf },
  Case { width: 36, taps: 0x77 },
  Case { width: 40, taps: 0x39 },
  Case { width: 44, taps: 0x65 },
  Case { width: 48, taps: 0xb7 },
  Case { width: 52, taps: 0x9 },
  Case { width: 56, taps: 0x95 },
  Case { width: 60, taps: 0x3 },
  Case { width: 64, taps: 0x1b },
]

// This is more than any of their factors, so each factor's remainders all come up.
const most_ticks: u64 = 1 << 24

fn main() {
  for tried in cases {
    pattern = Pattern { width: tried.width, taps: tried.taps, form: :galois, shift: :left }
    counter = Counter(pattern, 1, 2 << 20)

    // From 36 bits, each factor divides 2^(width / 2) + 1 or 2^(width / 2) - 1.
    enough = if tried.width >= 36 { (u64(1) << (tried.width / 2)) + 1 } else { counter.period }
    var state: u64 = 1
    for ticks in 0..Int(min(enough, most_ticks)) {
      if counter.ticks(state) != ticks { panic("tick {ticks} of {tried.width} bits was misread") }
      state = pattern.step(state)
    }
  }
}
