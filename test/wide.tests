// Counters too long to step through, compared with powers of their matrices.
import lfsr { Counter, OffCycle, Pattern }
import random
import /src/plain
import ./support/samples { galois }

type WideWidth = Int where 12 <= it <= 64

test "a maximal counter of each width is read, unless its period has a huge prime" {
  width = each(2..=64)
  pattern = galois(width)
  if width is 49 | 59 {
    expect Counter(pattern, 1, 1 << 20) fails :allowance_too_small(_)
    return
  }

  if width == 61 {
    expect Counter(pattern, 1, 1 << 20) fails :work_limit_too_low(536_870_912)
    return
  }

  counter = Counter(pattern, 1, 1 << 20)
  period = u64.max_value() >> (64 - width)
  expect counter.period == period

  var rng = random.new(width)
  for ticks in [period - 1, rng.next() % period] {
    reading = plain.steps(pattern, 1, ticks)
    expect counter.ticks(reading) == ticks
    expect counter.ticks_between(reading, 1) == (period - ticks) % period
    expect plain.steps(pattern, counter.start_for_delay(1, ticks), ticks) == 1
  }
}

test "any wide counter is read exactly" (
  drawn: Pattern,
  width: WideWidth,
  seed: u64,
  has_inverters: Bool,
  has_random_taps: Bool,  // The generated ones lean to odd cases, such as none or all.
) {
  var rng = random.new(seed)
  inverted = if has_inverters { rng.next() } else { 0 }
  taps = if has_random_taps { rng.next() } else { drawn.taps }
  pattern = plain.trimmed(Pattern { ..drawn, width, taps, inverted })

  // After as many ticks as it has bits, any counter is on a cycle.
  start = plain.steps(pattern, plain.low_bits(rng.next(), width), 64)
  if plain.step(pattern, start) == start {
    expect Counter(pattern, start, 1 << 20) fails :start_is_stuck
    return
  }

  // With no limit on work, any counter can be made, if not read.
  period = Counter(pattern, start, 1 << 14, work_limit: 1 << 56).period
  primes = plain.prime_factors(period)
  expect plain.steps(pattern, start, period) == start
  for prime in primes { expect plain.steps(pattern, start, period / prime) != start }

  if primes.last() is some(largest) and largest > 1 << 31 {
    expect_too_hard(pattern, start, primes)
    return
  }

  counter = Counter(pattern, start, 1 << 20)
  expect counter.period == period

  ticks = rng.next()
  reading = plain.steps(pattern, start, ticks)
  expect counter.state_after(ticks) == reading
  expect counter.ticks(reading) == ticks % period

  (stray, delay) = (plain.low_bits(rng.next(), width), rng.next() % period)
  if plain.is_on_cycle(pattern, start, period, stray) {
    (at_stray, between) = (counter.ticks(stray), counter.ticks_between(reading, stray))
    expect at_stray < period and plain.steps(pattern, start, at_stray) == stray
    expect between < period and plain.steps(pattern, reading, between) == stray
    expect counter.start_for_delay(stray, delay) == plain.steps(pattern, stray, period - delay)
  } else {
    expect counter.ticks(stray) fails OffCycle { state: stray }
    expect counter.ticks_between(reading, stray) fails OffCycle { state: stray }
    expect counter.start_for_delay(stray, delay) fails OffCycle { state: stray }
  }
}

// The last prime is too large for 1 MiB at the default work limit. A table has up to 2^32 entries
// of 16 bytes, and its entries times its lookups have to cover its prime.
fn expect_too_hard(pattern: Pattern, start: u64, primes: [u64]) {
  largest = primes[primes.size - 1]
  if largest == plain.huge_prime {
    lookups = (1 << 29) + primes.size - 1
    expect Counter(pattern, start, 1 << 20) fails :work_limit_too_low(lookups)
    return
  }

  // The other factors are so small that they take under 1% more.
  least = Int(largest / 1_000_000 * 16)
  expect Counter(pattern, start, 1 << 20) fails :allowance_too_small(bytes)
    and least < bytes < least + least / 100
}

// As powers of x, its states would take 65 bits.
test "a 64-bit Johnson counter has 128 states" {
  pattern = Pattern { width: 64, taps: 1 << 63, form: :fibonacci, shift: :left, inverted: 1 }
  counter = Counter(pattern, 0, 16_384)
  expect counter.period == 128
  for ticks, state in plain.cycle(pattern, 0) else [] { expect counter.ticks(state) == u64(ticks) }
  expect counter.ticks(0b101) fails OffCycle { state: 0b101 }
}

test "an XNOR counter starts at zero, and never reaches all ones" {
  pattern = Pattern { width: 64, taps: 0xd8 << 56, form: :fibonacci, shift: :left, inverted: 1 }
  counter = Counter(pattern, 0, 16_384)
  expect counter.period == u64.max_value()
  expect counter.ticks(plain.steps(pattern, 0, 1 << 63)) == 1 << 63
  expect counter.ticks(u64.max_value()) fails OffCycle { .. }
}

test "the periods with a huge prime are read, given the work limit" {
  width = each(49, 59, 61)
  counter = Counter(galois(width), 1, 1 << 20, work_limit: 1 << 50)
  expect counter.period == u64.max_value() >> (64 - width)

  // Most readings would take far too long, so these are on a mark, or a short walk before one.
  expect counter.ticks(1) == 0
  if width == 61 {
    ticks = counter.period - 1000
    expect counter.ticks(plain.steps(galois(width), 1, ticks)) == ticks
  }
}
