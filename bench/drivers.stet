// Times a simulator's timer drivers. The argument is how many times to repeat the whole load.
// Checksums of the answers go to standard output, and each driver's best times to standard error.
import lfsr { Counter, Pattern }
import random
import /test/support/samples { kib, mib, textbook, xnor_32 }
import /test/support/timing { timed }

data Driver { pattern: Pattern, allowance: Size, calls: Int }

fn fibonacci(width: lfsr.Width, taps: u64, inverted: u64 = 0) -> Pattern {
  Pattern { width, taps, form: :fibonacci, shift: :left, inverted }
}

const widest = Pattern { width: 64, taps: 0xd8 << 56, form: :galois, shift: :right }

const drivers: List<Driver> = [
  Driver { pattern: textbook, allowance: 4 * kib, calls: 2_000_000 },
  Driver { pattern: fibonacci(23, 0x42_0000), allowance: 64 * kib, calls: 1_000_000 },
  Driver { pattern: fibonacci(31, 0x4800_0000), allowance: mib, calls: 20_000 },
  Driver { pattern: xnor_32, allowance: 64 * kib, calls: 2_000_000 },
  Driver { pattern: fibonacci(48, 0xc000_0018_0000, 1), allowance: 64 * kib, calls: 300_000 },
  Driver { pattern: widest, allowance: mib, calls: 300_000 },
]

// Each counter has the longest period, so random bits are spread evenly over its cycle.
fn make_calls(counter: Counter, calls: Int) -> u64 {
  all_bits = counter.period
  stuck = if counter.pattern.inverted == 0 { 0 } else { all_bits }

  var rng = random.new(calls), checksum: u64 = 0
  for call in 0..calls {
    bits = rng.next()
    state = if bits < u64.max_value() / 1000 { stuck } else { bits & all_bits }
    checksum +%= (match call % 10 {
      0..=5 => counter.ticks(state)
      6..=8 => counter.ticks_between(state, rng.next() & all_bits)
      else => counter.start_for_delay(state, rng.next().mul_high(counter.period))
    }) catch _ {
      1
    }
  }

  checksum
}

fn main() {
  repeats = if Env.args() is [count] { count.to_int() else panic("not a count") } else { 1 }

  var total = 0s
  for driver in drivers {
    var building = 1h, calling = 1h, checksum: u64 = 0, bytes = 0
    for _ in 0..repeats {
      (counter, built_in) = timed(() => Counter(driver.pattern, 1, driver.allowance))
      (answers, called_in) = timed(() => make_calls(counter, driver.calls))
      (building, calling) = (min(building, built_in), min(calling, called_in))
      checksum = answers
      bytes = counter.table_bytes()
    }

    total += building + calling
    Console.print("{driver.pattern.width} bits: {checksum.hex(16)}")
    Log.line("{driver.pattern.width} bits: {bytes} bytes built in {building}, calls in {calling}")
  }

  Log.line("{total} in all")
}
