// Checks that a timer's readings take no more time than its present length calls for.
import lfsr { Pattern, Timer }

const kib = 1 << 10
const mib = 1 << 20

fn galois(width: lfsr.Width, taps: u64) -> Pattern {
  Pattern { width, taps, form: :galois, shift: :left }
}

// A rejected state counts as the period.
fn count_of(timer: Timer, state: u64) -> u64 {
  timer.ticks(state) catch _ { timer.period }
}

// The average time of a call, over enough of them for the clock to show.
fn nanoseconds_each(call: fn() -> u64) -> Int {
  answer = call()
  var calls = 1
  loop {
    began = Clock.monotonic()
    for _ in 0..calls {
      if call() != answer { panic("an answer changed") }
    }

    micros = (Clock.monotonic() - began).micros()
    if micros >= 50 { return micros * 1000 / calls }
    calls *= 4
  }
}

// A busy machine may slow any one try, so this gives it a few.
fn expect_within(nanoseconds: Int, what: Str, call: fn() -> u64) {
  var best = Int.max_value()
  for _ in 0..20 {
    best = min(best, nanoseconds_each(call))
    if best <= nanoseconds { return }
  }

  Console.print("{what} took {best} ns, and may take {nanoseconds}")
  panic("a call was too slow")
}

// README.md says about 10 ns a tick, plus 2 µs. This allows a slow machine half as much again.
fn most_nanoseconds(timer: Timer) -> Int { 15 * Int(timer.period) + 3000 }

fn expect_quick_readings(timer: Timer, states: [u64]) {
  for state in states {
    what = "reading 0x{state.hex(1)} at {timer.period} ticks of {timer.pattern}"
    expect_within(most_nanoseconds(timer), what, () => count_of(timer, state))
  }
}

fn check_after_long_waits() {
  var timer = Timer.with_length(galois(61, 0x27), 1, 1000, mib)
  timer.set_length(60_000_000_000)
  timer.set_length(1000)
  expect_quick_readings(timer, [
    0x551_4114_0000_0138, 0x1689_0f61_3d84_e5ce, 0x20, 0x101_3900_0100_0000, 0xa93_6194_8652_1fbc,
  ])

  expect_within(5000, "going to 60,000,000,000 ticks and back", () => {
    timer.set_length(60_000_000_000) catch _ { panic("it has had that length") }
    timer.set_length(1000) catch _ { panic("it has had that length") }
    timer.match_state
  })

  var wide = Timer.with_length(galois(64, 0x1b), 1, 10_000_000_000_000, 16 * kib)
  wide.set_length(100)
  expect_quick_readings(wide, [0xd8_0000_0000, 0x6c0, 0x1b0_0000_0000])
}

fn main() { check_after_long_waits() }
