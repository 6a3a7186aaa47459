// Checks that a timer's readings take no more time than its present length calls for, and that
// shortening it doesn't slow them. test/short_timers.sh builds and runs it.
import lfsr { Counter, Pattern, Timer }
import random
import /test/support/samples { galois, kib, mib, tapping_both_ends }
import /test/support/timing { nanoseconds_each }

// A rejected state counts as the period.
fn count_of(timer: Timer, state: u64) -> u64 {
  timer.ticks(state) catch _ { timer.period }
}

// A busy machine may slow any one try, so this gives it a few.
fn expect_within(nanoseconds: Int, what: Str, call: fn() -> u64) {
  var best = Int.max_value()
  for _ in 0..20 {
    best = min(best, nanoseconds_each(call))
    if best <= nanoseconds { return }
  }

  Console.print("{what} took {best} ns, and may take {nanoseconds}")
  panic("a call was too slow")
}

// README.md says about 10 ns a tick, plus 2 µs. This allows a slow machine half as much again.
fn most_nanoseconds(timer: Timer) -> Int { 15 * Int(timer.period) + 3000 }

fn expect_quick_readings(timer: Timer, states: [u64]) {
  for state in states {
    what = "reading 0x{state.hex(1)} at {timer.period} ticks of {timer.pattern}"
    expect_within(most_nanoseconds(timer), what, () => count_of(timer, state))
  }
}

fn check_after_long_waits() {
  var timer = Timer.with_length(galois(61), 1, 1000, mib)
  timer.set_length(60_000_000_000)
  timer.set_length(1000)
  expect_quick_readings(timer, [
    0x551_4114_0000_0138, 0x1689_0f61_3d84_e5ce, 0x20, 0x101_3900_0100_0000, 0xa93_6194_8652_1fbc,
  ])

  expect_within(5000, "going to 60,000,000,000 ticks and back", () => {
    timer.set_length(60_000_000_000) catch _ { panic("it has had that length") }
    timer.set_length(1000) catch _ { panic("it has had that length") }
    timer.match_state
  })

  var wide = Timer.with_length(galois(64), 1, 10_000_000_000_000, 16 * kib)
  wide.set_length(100)
  expect_quick_readings(wide, [0xd8_0000_0000, 0x6c0, 0x1b0_0000_0000])
}

// Reads the timer's own states, those just past them, and any others. At the longest period, 0 is
// the only one that's off the cycle.
fn expect_quick_calls(timer: Timer, edit rng: random.Rng) {
  (last, past) = (timer.match_state, timer.pattern.step(timer.match_state))
  shown = timer.state_after(rng.next())
  expect_quick_readings(timer, [timer.start, shown, last, past, 0, any_state(timer, edit rng)])

  most = most_nanoseconds(timer)
  expect_within(2 * most, "a difference", () => timer.ticks_between(last, shown) catch _ { 0 })
  expect_within(most + 3000, "a delay", () => timer.start_for_delay(last, 1) catch _ { 0 })
}

fn any_state(timer: Timer, edit rng: random.Rng) -> u64 { rng.next() >> (64 - timer.pattern.width) }

fn read_all(timer: Timer, states: [u64]) -> u64 {
  var mixed: u64 = 0
  for state in states { mixed ^= count_of(timer, state) }

  mixed
}

// The long timer's tables are the same, so it shows how fast they'd read these states.
fn expect_no_slower(timer: Timer, long: Timer, states: [u64]) {
  before = nanoseconds_each(() => read_all(long, states))
  what = "a batch at {timer.period} of {long.period} ticks of {timer.pattern}"
  expect_within(2 * before + 100 * states.size, what, () => read_all(timer, states))
}

fn check_shortened(long: Timer, edit rng: random.Rng) {
  var timer = copy long, length: u64 = 2
  while length <= min(long.period, 1_000_000) {
    timer.set_length(length)
    expect_quick_calls(timer, edit rng)

    // The other batches would take the long timer too long, and it's far slower for those.
    if long.work() <= 100_000 or length > 100_000 {
      expect_no_slower(timer, long, List.filled_by(16, _ => timer.state_after(rng.next())))
      expect_no_slower(timer, long, List.filled_by(16, _ => any_state(timer, edit rng)))
    }

    length = length * 2 + rng.next() % length
  }
}

// Makes a timer in each way that the limits allow.
fn check_timers(pattern: Pattern, allowance: Size, edit rng: random.Rng) {
  free = Counter(pattern, 1, 32 * kib, work_limit: 1 << 56) catch _ { return }
  length = 2 + (rng.next() >> rng.below(48)) % (free.period - 1)
  check_shortened(Timer.with_length(pattern, 1, length, allowance) catch _ { return }, edit rng)

  last = free.state_after(free.period - 1)
  check_shortened(Timer.with_match_state(pattern, 1, last, allowance) catch _ { return }, edit rng)
}

fn main() {
  check_after_long_waits()

  // Between them, these widths get every kind of tables.
  var rng = random.new(1)
  for width in [19, 31, 32, 37, 47, 60, 62, 64] {
    for allowance in [8 * kib, 64 * kib, mib, 16 * mib] {
      check_timers(galois(width), allowance, edit rng)
    }
  }

  for _ in 0..60 {
    (width, form) = (8 + rng.below(57), lfsr.Form.all[rng.below(2)])
    (taps, shift) = (rng.next() >> (64 - width), lfsr.Shift.all[rng.below(2)])
    pattern = tapping_both_ends(Pattern { width, taps, form, shift })
    check_timers(pattern, (8 * kib) << rng.below(9), edit rng)
  }

  // Only the first of these has a table that fits the cache.
  for (length, allowance) in [(1 << 30, mib), (1 << 28, 64 * mib), (1 << 38, 64 * mib)] {
    check_shortened(Timer.with_length(galois(61), 1, u64(length), allowance), edit rng)
  }
}
