// Counters too long to step through, compared with powers of their matrices.
import lfsr { Counter, OffCycle, Pattern }
import random
import /src/maximal
import /src/plain

type WideWidth = Int where 12 <= it <= 64

fn prime_factors(number: u64) -> List<u64> {
  var found = List<u64>(), rest = number, divisor: u64 = 2
  while divisor <= rest / divisor {
    if rest % divisor == 0 { found.push(divisor) }
    while rest % divisor == 0 { rest /= divisor }
    divisor += 1
  }

  if rest > 1 { found.push(rest) }
  found
}

test "a maximal counter of each width is read, unless its period has a huge prime" {
  width = each(2..=64)
  pattern = maximal.galois(width)
  if width is 49 | 59 {
    expect Counter(pattern, 1, 1 << 20) fails :allowance_too_small(_)
    return
  }

  if width == 61 {
    expect Counter(pattern, 1, 1 << 20) fails :work_limit_too_low(536_870_912)
    return
  }

  counter = Counter(pattern, 1, 1 << 20)
  period = u64.max_value() >> (64 - width)
  expect counter.period == period

  var rng = random.new(width)
  for ticks in [period - 1, rng.next() % period] {
    reading = plain.steps(pattern, 1, ticks)
    expect counter.ticks(reading) == ticks
    expect counter.ticks_between(reading, 1) == (period - ticks) % period
    expect plain.steps(pattern, counter.start_for_delay(1, ticks), ticks) == 1
  }
}

test "any wide counter is read exactly" (
  drawn: Pattern,
  width: WideWidth,
  seed: u64,
  has_inverters: Bool,
) {
  var rng = random.new(seed)
  inverted = if has_inverters { rng.next() } else { 0 }
  pattern = plain.trimmed(Pattern { ..drawn, width, taps: rng.next(), inverted })

  // After as many ticks as it has bits, any counter is on a cycle.
  start = plain.steps(pattern, plain.low_bits(rng.next(), width), 64)
  counter = Counter(pattern, start, 1 << 20) catch refusal {
    is_too_hard = refusal is :allowance_too_small(_) | :work_limit_too_low(_)
    expect if plain.step(pattern, start) == start {
      refusal is :start_is_stuck
    } else {
      is_too_hard and width >= 49
    }

    return
  }

  expect plain.steps(pattern, start, counter.period) == start
  for prime in prime_factors(counter.period) {
    expect plain.steps(pattern, start, counter.period / prime) != start
  }

  ticks = rng.next()
  reading = plain.steps(pattern, start, ticks)
  expect counter.state_after(ticks) == reading
  expect counter.ticks(reading) == ticks % counter.period

  stray = plain.low_bits(rng.next(), width)
  stray_ticks = counter.ticks(stray) catch _ { return }
  expect plain.steps(pattern, start, stray_ticks) == stray
}

// As powers of x, its states would take 65 bits.
test "a 64-bit Johnson counter has 128 states" {
  pattern = Pattern { width: 64, taps: 1 << 63, form: :fibonacci, shift: :left, inverted: 1 }
  counter = Counter(pattern, 0, 16_384)
  expect counter.period == 128
  for ticks, state in plain.cycle(pattern, 0) else [] { expect counter.ticks(state) == u64(ticks) }
  expect counter.ticks(0b101) fails OffCycle { state: 0b101 }
}

test "an XNOR counter starts at zero, and never reaches all ones" {
  pattern = Pattern { width: 64, taps: 0xd8 << 56, form: :fibonacci, shift: :left, inverted: 1 }
  counter = Counter(pattern, 0, 16_384)
  expect counter.period == u64.max_value()
  expect counter.ticks(plain.steps(pattern, 0, 1 << 63)) == 1 << 63
  expect counter.ticks(u64.max_value()) fails OffCycle { .. }
}

test "the periods with a huge prime are read, given the work limit" {
  width = each(49, 59, 61)
  counter = Counter(maximal.galois(width), 1, 1 << 20, work_limit: 1 << 50)
  expect counter.period == u64.max_value() >> (64 - width)

  // Most readings would take far too long, so these are on a mark, or a short walk before one.
  expect counter.ticks(1) == 0
  if width == 61 {
    ticks = counter.period - 1000
    expect counter.ticks(plain.steps(maximal.galois(width), 1, ticks)) == ticks
  }
}
