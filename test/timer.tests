// A timer's answers and refusals, on known cases and against stepping.
import lfsr { BadLength, Counter, DelayTooLong, OffCycle, Pattern, Timer }
import random
import /src/plain
import ./support/limits { least_timer_allowance }
import ./support/samples { drops_a_bit, galois, six_bits, xnor_32 }

type SmallWidth = Int where 5 <= it <= 9

fn timer_of_57() -> Timer {
  if each(true, false) { return Timer.with_length(six_bits, 0, 57, 4096) }
  Timer.with_match_state(six_bits, 0, 0x14, 4096)
}

test "counts and differences follow the reload" {
  timer = timer_of_57()
  expect timer.period == 57 and timer.match_state == 0x14
  expect timer.ticks(0x20) == 1 and timer.ticks(0x14) == 56
  expect timer.step(0x14) == 0 and timer.step(0) == 0x20
  expect timer.ticks_between(0x14, 0x20) == 2
  expect Counter(six_bits, 0, 4096).ticks_between(0x14, 0x20) == 8
  expect timer.state_after(1000) == 0x0e
  for state in [u64(0x2a), 0x15, 0x0a, 0x05, 0x02, 0x01, 0x3f] {
    expect timer.ticks(state) fails OffCycle { state }
  }
}

test "delays follow the reload, and failures are reported in a counter's order" {
  timer = timer_of_57()
  expect timer.start_for_delay(0x20, 3) == 0x29 and timer.start_for_delay(0x14, 56) == 0
  expect timer.start_for_delay(each(0x20, 0x2a), 57) fails DelayTooLong { longest: 56 }
  expect timer.start_for_delay(0x2a, 0) fails OffCycle { state: 0x2a }
  expect timer.ticks_between(0x2a, 0x3f) fails OffCycle { state: 0x2a }
  expect timer.ticks_between(0x20, 0x3f) fails OffCycle { state: 0x3f }
}

test "a length runs from 2 to the free-running period, and is refused before the plan" {
  timer = Timer.with_length(six_bits, 0, 63, 4096)
  expect timer.match_state == 0x01 and timer.ticks(0x2a) == 57

  allowance = each(0, 4096)
  expect Timer.with_length(six_bits, 0, each(0, 64), allowance) fails BadLength { longest: 63 }
  expect Timer.with_length(six_bits, 0, 1, allowance) fails :start_is_stuck
  expect Timer.with_length(six_bits, 0x3f, 64, allowance) fails :start_is_stuck
  expect Timer.with_length(six_bits, 0x40, 1, allowance) fails :start_too_wide
  expect Timer.with_length(six_bits, 0, 2, 0) fails :allowance_too_small(_)
  expect "{BadLength { longest: 63 }}" == "the timer's length has to be from 2 to 63 ticks"
}

test "a state that only leads into the cycle is rejected" {
  pattern = drops_a_bit
  timer =
    Timer.with_length(pattern, 0x11, 10, each(4096, least_timer_allowance(pattern, 0x11, 10, 10)))
  expect timer.match_state == 0x0b and timer.ticks(0x09) == 3
  expect timer.step(0x19) == 0x13 and timer.ticks(0x13) == 4
  state: u64 = each(0x17, 0x18, 0x19)
  expect timer.ticks(state) fails OffCycle { state }
}

test "a timer can be one tick short of 64 bits' longest period" {
  pattern = galois(64)
  timer = Timer.with_length(pattern, 1, u64.max_value() - 1, 1 << 20)
  expect timer.match_state == 0xc000_0000_0000_000b
  expect timer.ticks(0x8000_0000_0000_000d) fails OffCycle { state: 0x8000_0000_0000_000d }
  expect timer.ticks_between(0x20, 0x08) == u64.max_value() - 3
  expect timer.state_after(u64.max_value()) == 0x02
}

test "a match state is refused after the start and the plan" {
  expect Timer.with_match_state(Pattern { ..six_bits, width: 5 }, 0, 0, 0) fails :pattern_too_wide
  expect Timer.with_match_state(six_bits, 0x40, 0x40, 0) fails :start_too_wide
  expect Timer.with_match_state(six_bits, 0x3f, 0x54, 0) fails :start_is_stuck
  expect Timer.with_match_state(six_bits, 0, 0, each(0, 4096)) fails :start_is_stuck

  state: u64 = each(0x3f, 0x54)
  expect Timer.with_match_state(six_bits, 0, state, 0) fails :allowance_too_small(_)
  expect Timer.with_match_state(six_bits, 0, state, 4096) fails OffCycle { state }
}

test "a 32-bit timer is read in four lookups" {
  timer = if each(true, false) {
    Timer.with_length(xnor_32, 0, 48_000, 64 * 1024, work_limit: 4)
  } else {
    Timer.with_match_state(xnor_32, 0, 0xdcf2_b352, 64 * 1024, work_limit: 4)
  }

  expect timer.period == 48_000 and timer.match_state == 0xdcf2_b352 and timer.work() <= 4
  expect timer.ticks_between(0x305f_f15b, 0x0c76_a645) == 1500
  expect timer.ticks(0xb9e5_66a4) fails OffCycle { state: 0xb9e5_66a4 }
}

test "a 61-bit timer pays only for its billion ticks" {
  timer = Timer.with_length(galois(61), 1, 1_000_000_000, 832_768, work_limit: 20_000)
  expect timer.table_bytes() <= 832_768 and timer.work() <= 20_000
  expect timer.match_state == 0x0a7c_06c7_a9a0_50b7
  expect timer.ticks(0x1c84_8564_c4ea_0d80) == 123_456_789
  expect timer.ticks_between(0x0be7_1fac_497c_53bb, 0x20) == 1000
  for state in [u64(0x14f8_0d8f_5340_a16e), 0x1000_0000_0000_0013] {
    expect timer.ticks(state) fails OffCycle { state }
  }
}

test "a refused length names the least allowance" {
  bytes = least_timer_allowance(galois(61), 1, 1_000_000_000, 20_000)
  expect Timer.with_length(
    galois(61),
    1,
    1_000_000_000,
    each(1000, bytes - 1),
    20_000,
  ) fails :allowance_too_small(bytes)
  expect Timer.with_length(galois(61), 1, 1_000_000_000, bytes, 20_000).table_bytes() == bytes
}

test "a short timer leaves a generous allowance unspent" {
  pattern = galois(49)
  timer = Timer.with_length(pattern, 1, 1000, 128 << 20)
  expect timer.table_bytes() <= 48_768 and timer.ticks(0x8146_a200_a4f4) == 999
  expect timer.ticks(0x1_028d_4401_49e8) fails OffCycle { state: 0x1_028d_4401_49e8 }
}

test "a timer that's given by its match state pays for the whole cycle" {
  expect Timer.with_match_state(
    galois(61),
    1,
    0x0a7c_06c7_a9a0_50b7,
    832_768,
    20_000,
  ) fails :work_limit_too_low(536_870_912)
}

// Compares every state's count with stepping, and its difference and delay to one other state.
fn expect_as_stepping(timer: Timer, pattern: Pattern, start: u64, match_state: u64, pick: u64) {
  last = plain.timer_ticks(pattern, start, match_state, start, match_state) else panic("it's shown")
  expect timer.period == last + 1 and timer.match_state == match_state

  other = timer.state_after(pick)
  expect plain.timer_ticks(pattern, start, match_state, start, other) == pick % (last + 1)
  for number in 0..=1 << pattern.width {
    state = u64(number)
    ticks = plain.timer_ticks(pattern, start, match_state, start, state) else {
      expect timer.ticks(state) fails OffCycle { state }
      expect timer.ticks_between(other, state) fails OffCycle { state }
      expect timer.start_for_delay(state, last) fails OffCycle { state }
      continue
    }

    expect timer.ticks(state) == ticks and timer.state_after(ticks) == state
    expect timer.step(state) == timer.state_after(ticks + 1)
    between = plain.timer_ticks(pattern, start, match_state, state, other) else panic("it's shown")
    expect timer.ticks_between(state, other) == between
    expect timer.start_for_delay(other, between) == state
  }
}

fn expect_both_ways(pattern: Pattern, start: u64, match_state: u64, pick: u64) {
  matched = Timer.with_match_state(pattern, start, match_state, 4096)
  expect_as_stepping(matched, pattern, start, match_state, pick)

  // The least allowance leaves no room for the counter's tables.
  (length, work_limit) = (matched.period, Int(pick % matched.period) + 1)
  roomy = Timer.with_length(pattern, start, length, 4096)
  tight = Timer.with_length(
    pattern,
    start,
    length,
    least_timer_allowance(pattern, start, length, work_limit),
    work_limit,
  )
  for timer in [roomy, tight] { expect_as_stepping(timer, pattern, start, match_state, pick) }
}

test "every timer of up to 3 bits reads as stepping does, or is refused" {
  (width, form, shift) = (each(1..=3), each(lfsr.Form.all), each(lfsr.Shift.all))
  for masks in 0..1 << (2 * width) {
    pattern =
      plain.trimmed(Pattern { width, taps: u64(masks >> width), form, shift, inverted: u64(masks) })
    for start in 0..1 << width { expect_every_timer(pattern, u64(start)) }
  }
}

fn expect_every_timer(pattern: Pattern, start: u64) {
  cycle = plain.cycle(pattern, start) else {
    expect Timer.with_match_state(pattern, start, start, 4096) fails :start_never_returns
    expect Timer.with_length(pattern, start, 1, 4096) fails :start_never_returns
    return
  }

  longest = u64(cycle.size)
  if longest > 1 {
    expect Timer.with_length(pattern, start, longest + 1, 4096) fails BadLength { longest }
  }

  for number in 0..=1 << pattern.width {
    state = u64(number)
    if cycle.size == 1 or state == start {
      expect Timer.with_match_state(pattern, start, state, 4096) fails :start_is_stuck
    } else if cycle.has(state) {
      expect_both_ways(pattern, start, state, pattern.taps)
    } else {
      expect Timer.with_match_state(pattern, start, state, 4096) fails OffCycle { state }
    }
  }
}

test "small timers read as stepping does" (
  drawn: Pattern,
  width: SmallWidth,
  seed: u64,
  pick: u64,
) {
  pattern = plain.trimmed(Pattern { ..drawn, width })

  // After as many ticks as it has bits, any counter is on a cycle.
  start = plain.steps(pattern, plain.low_bits(seed, width), 9)
  match_state = plain.steps(pattern, start, seed >> 9)
  if match_state != start { expect_both_ways(pattern, start, match_state, pick) }
}

test "small timers read as stepping does after each change of length" (
  drawn: Pattern,
  width: SmallWidth,
  seed: u64,
) {
  pattern = plain.trimmed(Pattern { ..drawn, width })
  start = plain.steps(pattern, plain.low_bits(seed, width), 9)
  cycle = plain.cycle(pattern, start) else panic("it's on a cycle by then")
  if cycle.size == 1 { return }

  // These limits take every length, but often leave no room for the counter's tables.
  var rng = random.new(seed)
  (first, work_limit) = (2 + rng.below(cycle.size - 1), 1 + rng.below(cycle.size))
  allowance = least_timer_allowance(pattern, start, u64(cycle.size), work_limit)
  var timer = if rng.below(4) == 0 {
    Timer.with_match_state(pattern, start, cycle[first - 1], 4096)
  } else {
    Timer.with_length(pattern, start, u64(first), allowance, work_limit)
  }

  for _ in 0..4 {
    length = 2 + rng.below(cycle.size - 1)
    timer.set_length(u64(length))
    expect_as_stepping(timer, pattern, start, cycle[length - 1], rng.next())
  }
}
