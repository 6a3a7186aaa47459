// Rising sweeps of a timer's length. Only a change that builds tables takes long, and only such a
// change allocates. test/rising_sweeps.stet times them.
import lfsr { OffCycle, Pattern, Refusal, Timer }
import random
import sim
import ./support/limits { most_bytes, spare_bytes }
import ./support/samples { galois }
import ./support/timer_cases { Case, any_size, drawn_case, period_of }

// Lengthens a timer to `last`. At each step it has to keep to the limits that it was made with, and
// it may build tables no more than `most_builds` times.
fn expect_sweep(
  edit timer: Timer,
  last: u64,
  allowance: Size,
  work_limit: Size = lfsr.default_work_limit,
  step: u64 = 1,
  most_builds: Int = 1,
) {
  var builds = 0
  while timer.period < last {
    length = timer.period + min(step, last - timer.period)
    if sim.bytes_allocated(() => timer.set_length(length)) > 0 { builds += 1 }
    expect builds <= most_builds and timer.work() <= work_limit
    expect timer.table_bytes() <= min(allowance, 16 * i128(length) + spare_bytes)
  }
}

test "a 61-bit timer is lengthened by one tick, 1,000 times" {
  var timer = Timer.with_length(galois(61), 1, 1_000_000_000, 1 << 20)
  expect_sweep(edit timer, 1_000_001_000, 1 << 20, most_builds: 1)
  expect timer.match_state == 0x61b_cfc7_da00_a53c
  expect timer.ticks(0x14f8_0d8f_5340_a16e) == 1_000_000_000
  expect timer.ticks(0xc37_9f8f_b401_4a78) fails OffCycle { state: 0xc37_9f8f_b401_4a78 }
}

test "a listed timer keeps to 16 bytes a tick as it's lengthened" {
  var timer = Timer.with_length(galois(64), 1, 50_000, 1 << 20)
  expect_sweep(edit timer, 51_000, 1 << 20, most_builds: 1)
  expect timer.match_state == 0x4a41_df6e_7e4a_bbcb and timer.ticks(0xde32_ddde_6d32_aff6) == 50_000
  expect timer.ticks(0x9483_bedc_fc95_7796) fails OffCycle { state: 0x9483_bedc_fc95_7796 }
}

test "a sweep goes right up to the longest that the limits can read, and no further" {
  var timer = Timer.with_length(galois(61), 1, 65_218_999_000, 1 << 20)
  expect_sweep(edit timer, 65_219_000_000, 1 << 20, most_builds: 1)
  expect timer.set_length(65_219_000_001) fails :allowance_too_small(1_048_592)
  expect timer.match_state == 0x1a9f_9521_df54_308d
  expect timer.ticks(0x153f_2a43_bea8_613d) fails OffCycle { state: 0x153f_2a43_bea8_613d }
}

// A mark on each tick takes all of the 16 bytes, and 32 KiB more would be for too few ticks.
test "a long timer with a work limit of 1 is swept too" {
  var timer = Timer.with_length(galois(61), 1, 300_000, 1 << 30, work_limit: 1)
  expect_sweep(edit timer, 303_000, 1 << 30, work_limit: 1, most_builds: 1)
  expect timer.work() == 1 and timer.ticks(timer.match_state) == 302_999
}

test "a sweep keeps a listing for as long as a new timer would have one" {
  (last, allowance) = each((65_536, 1 << 20), (131_072, 1 << 30))
  var timer = Timer.with_length(galois(61), 1, u64(last - 1000), allowance)
  expect_sweep(edit timer, u64(last), allowance, most_builds: 1)
  expect timer.work() == 1
}

// The last timer takes a search, which is built in a fortieth of the time of such a listing.
test "a sweep that passes the longest listing builds no other listing first" {
  pattern = galois(21)
  var timer = Timer.with_length(pattern, 1, each(128_000, 129_000, 129_800), 4 << 20)
  timer.set_length(129_800)
  expect_sweep(edit timer, 131_100, 4 << 20, step: 100, most_builds: 1)
  expect timer.work() > 1
}

// Half of these end at the least allowance, which is about as far as those limits can read.
test "a rising sweep seldom builds tables, and ends about as a new timer would" (
  drawn: Pattern,
  is_longest: Bool,
  seed: u64,
) {
  var rng = random.new(seed)
  case = drawn_case(drawn, is_longest, edit rng) else return
  some(:allowance_too_small(least)) = case.refusal(0) else return
  allowance = least + rng.below(2) * Int(any_size(edit rng, 20))
  if allowance > most_bytes { return }

  span = min(max(1000, case.length / 100), case.length - 2)
  step = span / 100 + 1 + rng.next() % (span / 4 + 1)
  var timer = Case { ..case, length: case.length - span }.timer(allowance)

  // Only the shortest timers take more builds, and theirs are the quickest.
  most_builds = if case.length < 4000 { 10 } else { 2 }
  expect_sweep(edit timer, case.length, allowance, case.work_limit, step, most_builds)
  expect timer.work() <= case.timer(allowance).work() * 3 / 2 + 1
  case.expect_readings(timer, edit rng)

  if case.length == period_of(case.pattern) { return }
  if Case { ..case, length: case.length + 1 }.refusal(allowance) is some(refusal) {
    expect timer.set_length(case.length + 1) fails Refusal(same) and same == refusal
  } else {
    expect timer.set_length(case.length + 1) succeeds
  }
}
