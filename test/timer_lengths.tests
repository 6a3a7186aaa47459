// Changes of a timer's length.
import lfsr { BadLength, DelayTooLong, OffCycle, Pattern, Refusal, Timer }
import random
import /src/plain
import ./support/limits { most_bytes, spare_bytes }
import ./support/samples { galois, six_bits, xnor_32 }
import ./support/timer_cases { Case, any_size, drawn_case, most_work, period_of }

// The smaller allowance leaves no room for the counter's tables.
fn shortened_to_20() -> Timer {
  var timer = Timer.with_length(six_bits, 0, 57, each(4096, 1024))
  timer.set_length(20)
  timer
}

test "a shortened timer follows its new cycle" {
  timer = shortened_to_20()
  expect timer.period == 20 and timer.pattern == six_bits and timer.start == 0
  expect timer.match_state == 0x2b and timer.step(0x2b) == 0
  expect timer.ticks_between(0x2b, 0x20) == 2 and timer.state_after(1007) == 0x2f
  expect timer.start_for_delay(0x20, 3) == 0x17
  expect timer.start_for_delay(0x20, 20) fails DelayTooLong { longest: 19 }
  for state in [u64(0x35), 0x14] { expect timer.ticks(state) fails OffCycle { state } }
}

test "a timer goes back to its old length, and on to the free-running period" {
  var timer = shortened_to_20()
  timer.set_length(57)
  expect timer.match_state == 0x14 and timer.ticks(0x35) == 20
  expect timer.ticks(0x2a) fails OffCycle { state: 0x2a }

  timer.set_length(63)
  expect timer.match_state == 0x01 and timer.ticks(0x2a) == 57
}

test "a bad length is refused, and leaves the timer as it was" {
  var timer = shortened_to_20()
  for length in [u64(0), 64, 1] {
    if length == 1 {
      expect timer.set_length(length) fails :start_is_stuck
    } else {
      expect timer.set_length(length) fails BadLength { longest: 63 }
    }

    expect timer.period == 20 and timer.match_state == 0x2b
    expect timer.ticks(0x35) fails OffCycle { state: 0x35 }
  }
}

test "a timer that's given by its match state takes any length" {
  var timer = Timer.with_match_state(xnor_32, 0, 0xdcf2_b352, 64 * 1024, work_limit: 4)
  timer.set_length(44_100)
  expect timer.match_state == 0x3302_425f and timer.ticks_between(0x5e46_4adc, 0x0c76_a645) == 600
  expect timer.ticks(0x305f_f15b) fails OffCycle { state: 0x305f_f15b }

  timer.set_length(4_000_000_000)
  expect timer.match_state == 0x5246_601f and timer.ticks(0xb9e5_66a4) == 48_000
  expect timer.table_bytes() <= 64 * 1024 and timer.work() <= 4
}

test "a 61-bit timer changes among lengths up to its billion ticks" {
  var timer = Timer.with_length(galois(61), 1, 1_000_000_000, 1 << 20)
  timer.set_length(500_000_000)
  expect timer.match_state == 0x1e86_43ef_6464_dd59
  expect timer.ticks_between(0x0df4_fdef_f52e_e7ce, 0x20) == 1000
  expect timer.ticks(0x0a7c_06c7_a9a0_50b7) fails OffCycle { state: 0x0a7c_06c7_a9a0_50b7 }

  for change in 1..=10_000 { timer.set_length(u64(change) * 100_000) }
  expect timer.match_state == 0x0a7c_06c7_a9a0_50b7
}

test "a short timer pays only for the greatest length that it has had" {
  pattern = galois(49)
  var timer = Timer.with_length(pattern, 1, 1000, 128 << 20)
  timer.set_length(2000)
  expect timer.match_state == 0x4076_9ee9_2d4a and timer.ticks(0x1_028d_4401_49e8) == 1000
  expect timer.ticks(0x80ed_3dd2_5a94) fails OffCycle { state: 0x80ed_3dd2_5a94 }

  timer.set_length(100)
  expect timer.match_state == 0x2a02 and timer.table_bytes() <= 16 * 2000 + 32 * 1024
  expect timer.ticks(0x5404) fails OffCycle { state: 0x5404 }
}

test "a length that the limits can't read is refused, and leaves the timer as it was" {
  var timer = Timer.with_length(galois(61), 1, 1_000_000_000, 832_768, work_limit: 20_000)
  bytes = timer.table_bytes()
  expect timer.set_length(2_000_000_000) fails :allowance_too_small(least) and least > 1_600_000
  expect timer.set_length((1 << 61) - 1) fails :work_limit_too_low(536_870_912)

  expect timer.period == 1_000_000_000 and timer.match_state == 0x0a7c_06c7_a9a0_50b7
  expect timer.table_bytes() == bytes and timer.ticks(0x1c84_8564_c4ea_0d80) == 123_456_789
}

test "a timer goes from a long wait to 1,000 ticks, and back" {
  var timer = Timer.with_length(galois(61), 1, 1000, 1 << 20)
  timer.set_length(60_000_000_000)
  timer.set_length(1000)
  expect timer.match_state == 0x80_9c80_0080_0000 and timer.ticks(0x551_4114_0000_0138) == 400
  expect timer.ticks_between(0x1689_0f61_3d84_e5ce, 0x20) == 105
  expect timer.start_for_delay(0x20, 105) == 0x1689_0f61_3d84_e5ce
  for state in [u64(0x101_3900_0100_0000), 0xa93_6194_8652_1fbc] {
    expect timer.ticks(state) fails OffCycle { state }
  }

  timer.set_length(60_000_000_000)
  expect timer.match_state == 0xa93_6194_8652_1fbc and timer.ticks(0x101_3900_0100_0000) == 1000
}

test "a timer with its counter's search is shortened to 100 ticks" {
  var timer = Timer.with_length(galois(64), 1, 10_000_000_000_000, 16 << 10)
  timer.set_length(100)
  expect timer.match_state == 0xd8_0000_0000 and timer.ticks(0x6c0) == 70
  expect timer.ticks(0x1b0_0000_0000) fails OffCycle { state: 0x1b0_0000_0000 }
}

test "a Johnson timer is lengthened to its whole cycle, and no further" {
  pattern = Pattern { width: 64, taps: 1 << 63, form: :fibonacci, shift: :left, inverted: 1 }
  state: u64 = 0xffff_ffff_ffff_fffe
  var timer = Timer.with_match_state(pattern, 0, u64.max_value(), 16 << 10)
  expect timer.period == 65
  expect timer.ticks(state) fails OffCycle { state }

  timer.set_length(128)
  expect timer.ticks(state) == 65 and timer.match_state == 1 << 63
  expect timer.set_length(129) fails BadLength { longest: 128 }
}

test "a timer rejects the states in its room to grow, and is read as its tables change" {
  pattern = Pattern { width: 31, taps: 0x4800_0000, form: :fibonacci, shift: :left }
  var timer = Timer.with_length(pattern, 0x7fff_ffff, 1000, 1 << 20)
  timer.set_length(1001)
  expect timer.match_state == 0x7ff1_c700
  for state in [u64(0x7fe3_8e00), 0x1f1c_9001] {
    expect timer.ticks(state) fails OffCycle { state }
  }

  timer.set_length(1_000_000)
  expect timer.match_state == 0x7561_abde and timer.ticks(0x1f1c_9001) == 1500

  timer.set_length(1_000_000_000)
  expect timer.match_state == 0x5dad_7e32 and timer.ticks(0x6ac3_57bd) == 1_000_000

  timer.set_length(500)
  expect timer.match_state == 0x7f8f_fff8 and timer.ticks_between(0x7f8f_fff8, timer.start) == 1
  expect timer.ticks(0x7f1f_fff0) fails OffCycle { state: 0x7f1f_fff0 }
}

test "a timer that fills its allowance can be shortened, and go back, but not grow" {
  var timer = Timer.with_length(galois(64), 1, 10, 160)
  expect timer.set_length(11) fails :allowance_too_small(176)
  timer.set_length(2)
  timer.set_length(10)
  expect timer.match_state == 0x200 and timer.ticks(0x200) == 9
  expect timer.ticks(0x400) fails OffCycle { state: 0x400 }
}

test "each change of length is answered, or refused, as a new timer would be" (
  drawn: Pattern,
  is_longest: Bool,
  seed: u64,
) {
  var rng = random.new(seed)
  var case = drawn_case(drawn, is_longest, edit rng) else return
  case.length = 2 + case.length % min(period_of(case.pattern) - 1, 100)
  allowance = 2048 + Int(any_size(edit rng, 20))
  var timer = case.timer(allowance) catch _ { return }, greatest = case.length
  for _ in 0..6 {
    before = timer.table_bytes()
    next = Case { ..case, length: 2 + any_size(edit rng, 64) % (period_of(case.pattern) - 1) }
    if next.refusal(allowance) is some(refusal) {
      expect timer.set_length(next.length) fails Refusal(same) and same == refusal
    } else {
      timer.set_length(next.length)
      case = next
    }

    if case.length <= greatest { expect timer.table_bytes() == before }
    greatest = max(greatest, case.length)
    expect timer.table_bytes() <= min(allowance, 16 * i128(greatest) + spare_bytes)
    expect timer.work() <= case.work_limit
    case.expect_readings(timer, edit rng)
  }
}

// At these work limits, the least allowance is often that of the counter's faster tables.
test "a timer is lengthened in the least allowance that a new one takes, and in no less" {
  (pattern, work_limit) = (galois(each(3..=64)), each(3, 18))
  long = Case { pattern, length: min(period_of(pattern), 1 << 32), work_limit }
  some(:allowance_too_small(bytes)) = long.refusal(0) else panic("tables need some memory")
  short = Case { ..long, length: 2 }

  var tight = short.timer(bytes - 1)
  expect tight.set_length(long.length) fails :allowance_too_small(bytes)
  if bytes > most_bytes { return }

  var timer = short.timer(bytes), rng = random.new(pattern.width)
  timer.set_length(long.length)
  expect timer.table_bytes() == bytes and timer.work() == long.timer(bytes).work()
  long.expect_readings(timer, edit rng)
}

test "a timer that's given by its match state keeps its tables at every length" (
  drawn: Pattern,
  is_longest: Bool,
  seed: u64,
) {
  var rng = random.new(seed)
  case = drawn_case(drawn, is_longest, edit rng) else return
  match_state = plain.steps(case.pattern, 1, case.length - 1)
  var timer = Timer.with_match_state(case.pattern, 1, match_state, 1 << 16, most_work) catch _ {
    return
  }

  bytes = timer.table_bytes()
  for length in [2, period_of(case.pattern), case.length] {
    timer.set_length(length)
    expect timer.table_bytes() == bytes
    Case { ..case, length }.expect_readings(timer, edit rng)
  }
}
