// What a timer pays, and when it's refused.
import lfsr { Counter, OffCycle, Pattern, Refusal, Timer }
import random
import sim
import /src/plain
import /test/support/samples { galois, tapping_both_ends }

const spare_bytes = 32 * 1024

// Larger tables, or longer searches, would make these tests slow.
const most_bytes = 2 << 20
const most_work = 100_000

// The timers start at 1.
data Case { pattern: Pattern, length: u64, work_limit: Size }

// A number below 2^bits, whose size is about as likely to be any.
fn any_size(edit rng: random.Rng, bits: Int) -> u64 { rng.next() >> (63 - rng.below(bits)) }

fn period_of(pattern: Pattern) -> u64 { Counter(pattern, 1, 1 << 15, work_limit: 1 << 56).period }

// Returns none if the start is stuck.
fn drawn_case(drawn: Pattern, is_longest: Bool, edit rng: random.Rng) -> Case? {
  any_period = tapping_both_ends(Pattern { ..drawn, taps: rng.next() })
  pattern = if is_longest { galois(2 + rng.below(63)) } else { any_period }
  if plain.step(pattern, 1) == 1 { return none }
  length = 2 + any_size(edit rng, 64) % (period_of(pattern) - 1)
  Case { pattern, length, work_limit: Int(any_size(edit rng, 40)) }
}

fn Case.timer(self, allowance: Size) -> Timer {
  Timer.with_length(@pattern, 1, @length, allowance, @work_limit)
}

fn Case.refusal(self, allowance: Size) -> Refusal? {
  _ = @timer(allowance) catch Refusal(refusal) { return refusal }
  none
}

// Compares a timer with powers of its matrix, at its ends, just past them and in between.
fn Case.expect_readings(self, timer: Timer, edit rng: random.Rng) {
  expect timer.period == @length and timer.match_state == plain.steps(@pattern, 1, @length - 1)
  if timer.work() > most_work { return }

  ticks = rng.next() % @length
  state = plain.steps(@pattern, 1, ticks)
  expect timer.ticks(1) == 0 and timer.ticks(timer.match_state) == @length - 1
  expect timer.ticks(state) == ticks and timer.state_after(ticks) == state
  expect timer.ticks_between(timer.match_state, state) == (ticks + 1) % @length
  expect timer.start_for_delay(1, (@length - ticks) % @length) == state

  period = period_of(@pattern)
  if @length == period { return }
  for past in [@length, period - 1, @length + rng.next() % (period - @length)] {
    stray = plain.steps(@pattern, 1, past)
    expect timer.ticks(stray) fails OffCycle { state: stray }
  }
}

test "a refusal names the least that's accepted, and that pays only for the length" (
  drawn: Pattern,
  is_longest: Bool,
  seed: u64,
) {
  var rng = random.new(seed)
  var case = drawn_case(drawn, is_longest, edit rng) else return
  if case.refusal(0) is some(:work_limit_too_low(lookups)) {
    expect case.work_limit < lookups <= Int(case.length.ceil_div(1 << 32))
    expect Case { ..case, work_limit: lookups - 1 }.refusal(1 << 56) == :work_limit_too_low(lookups)
    case.work_limit = lookups
  }

  some(:allowance_too_small(bytes)) = case.refusal(0) else panic("tables need some memory")
  entries = case.length.ceil_div(u64(case.work_limit))
  if entries <= 1 << 32 { expect bytes <= 16 * Int(entries) + spare_bytes }
  expect case.refusal(bytes - 1) == :allowance_too_small(bytes)
  if bytes > most_bytes { return }

  timer = case.timer(bytes)
  expect timer.table_bytes() <= bytes and timer.work() <= case.work_limit
  case.expect_readings(timer, edit rng)
}

test "a timer is accepted if its counter is, and takes about as few lookups" (
  drawn: Pattern,
  is_longest: Bool,
  seed: u64,
) {
  var rng = random.new(seed)
  case = drawn_case(drawn, is_longest, edit rng) else return
  allowance = 4096 + Int(any_size(edit rng, 21))
  counter = Counter(case.pattern, 1, allowance, case.work_limit) catch _ { return }

  timer = case.timer(allowance)
  expect timer.table_bytes() <= allowance and timer.work() <= case.work_limit
  expect timer.table_bytes() <= 16 * i128(case.length) + spare_bytes
  expect timer.work() <= max(counter.work(), 64)
  case.expect_readings(timer, edit rng)
}

test "a timer that's given by its match state is planned as its counter is" (
  drawn: Pattern,
  is_longest: Bool,
  seed: u64,
) {
  var rng = random.new(seed)
  case = drawn_case(drawn, is_longest, edit rng) else return
  (allowance, work_limit) = (Int(any_size(edit rng, 21)), case.work_limit % most_work)
  match_state = plain.steps(case.pattern, 1, case.length - 1)
  counter = Counter(case.pattern, 1, allowance, work_limit) catch refusal {
    expect Timer.with_match_state(
      case.pattern,
      1,
      match_state,
      allowance,
      work_limit,
    ) fails Refusal(same) and same == refusal
    return
  }

  timer = Timer.with_match_state(case.pattern, 1, match_state, allowance, work_limit)
  expect timer.table_bytes() == counter.table_bytes() and timer.work() == counter.work()
  case.expect_readings(timer, edit rng)
}

// These counters' counts are only tested, and so is all that a timer makes of them.
test "a timer is read by each width's faster tables, up to the free-running period" {
  pattern = galois(each(3, 5, 7, 11, 13, 17, 19, 23, 36, 40, 44, 48, 52, 56, 60, 64))
  var rng = random.new(pattern.width)
  period = period_of(pattern)
  for length in [period / 2, period - 1, period] {
    case = Case { pattern, length, work_limit: 18 }
    case.expect_readings(case.timer(most_bytes), edit rng)
  }
}

test "however generous the allowance, a timer keeps 16 bytes a tick at most" {
  pattern = galois(each(2..=64))
  for ticks in [2, 1000, 200_000] {
    length = min(u64(ticks), plain.low_bits(u64.max_value(), pattern.width))
    timer = Timer.with_length(pattern, 1, length, 1 << 56, work_limit: 1 << 56)
    expect timer.table_bytes() <= 16 * Int(length) + spare_bytes and timer.work() <= 1024
  }
}

// Only a listing, which takes one lookup, is as fast as the faster tables.
test "a timer that's just too short for its counter's tables keeps their method, or is listed" {
  (pattern, work_limit) = (galois(each(2..=64)), each(3, 18))
  counter = Counter(pattern, 1, most_bytes, work_limit) catch _ { return }
  length = (counter.table_bytes() - spare_bytes - 1) / 16
  if length < 2 { return }

  timer = Timer.with_length(pattern, 1, u64(length), counter.table_bytes(), work_limit)
  expect timer.table_bytes() < counter.table_bytes()
  expect timer.work() == 1 or timer.work() == counter.work()
}

test "a short timer needs only 16 bytes a tick" {
  case = Case { pattern: galois(64), length: 10, work_limit: each(1, 1000) }
  expect case.refusal(159) == :allowance_too_small(160) and case.timer(160).work() == 1
  expect Case { ..case, work_limit: 0 }.refusal(160) == :work_limit_too_low(1)
}

test "a generous allowance doesn't make a long timer larger than its counter" {
  pattern = galois(each(32, 47, 63))
  timer = Timer.with_length(pattern, 1, 4_000_000_000, 1 << 56)
  expect timer.table_bytes() == Counter(pattern, 1, 1 << 56).table_bytes()
}

test "a generous work limit doesn't make a timer search its whole cycle" {
  timer = Timer.with_length(galois(61), 1, 1_000_000_000, 1 << 20, work_limit: 1 << 56)
  expect timer.work() < 16_000
}

test "a table has at most 2^32 entries" {
  case = Case { pattern: galois(61), length: 3 << 32, work_limit: 3 }
  expect case.refusal(0) is some(:allowance_too_small(bytes)) and bytes <= (16 << 32) + spare_bytes
  expect Case { ..case, length: case.length + 1 }.refusal(1 << 56) == :work_limit_too_low(4)
}

test "each change of length is answered, or refused, as a new timer would be" (
  drawn: Pattern,
  is_longest: Bool,
  seed: u64,
) {
  var rng = random.new(seed)
  var case = drawn_case(drawn, is_longest, edit rng) else return
  case.length = 2 + case.length % min(period_of(case.pattern) - 1, 100)
  allowance = 2048 + Int(any_size(edit rng, 20))
  var timer = case.timer(allowance) catch _ { return }, greatest = case.length
  for _ in 0..6 {
    before = timer.table_bytes()
    next = Case { ..case, length: 2 + any_size(edit rng, 64) % (period_of(case.pattern) - 1) }
    if next.refusal(allowance) is some(refusal) {
      expect timer.set_length(next.length) fails Refusal(same) and same == refusal
    } else {
      timer.set_length(next.length)
      case = next
    }

    if case.length <= greatest { expect timer.table_bytes() == before }
    greatest = max(greatest, case.length)
    expect timer.table_bytes() <= min(allowance, 16 * i128(greatest) + spare_bytes)
    expect timer.work() <= case.work_limit
    case.expect_readings(timer, edit rng)
  }
}

// Half of these end at the least allowance, which is about as far as those limits can read.
test "a rising sweep seldom builds tables, and ends about as a new timer would" (
  drawn: Pattern,
  is_longest: Bool,
  seed: u64,
) {
  var rng = random.new(seed)
  case = drawn_case(drawn, is_longest, edit rng) else return
  some(:allowance_too_small(least)) = case.refusal(0) else return
  allowance = least + rng.below(2) * Int(any_size(edit rng, 20))
  if allowance > most_bytes { return }

  span = min(max(1000, case.length / 100), case.length - 2)
  step = span / 100 + 1 + rng.next() % (span / 4 + 1)
  var timer = Case { ..case, length: case.length - span }.timer(allowance), builds = 0
  while timer.period < case.length {
    length = timer.period + min(step, case.length - timer.period)
    if sim.bytes_allocated(() => timer.set_length(length)) > 0 { builds += 1 }

    // Only the shortest timers take more, and theirs are the quickest to build.
    expect builds <= if case.length < 4000 { 10 } else { 2 }
    expect timer.table_bytes() <= min(allowance, 16 * i128(length) + spare_bytes)
    expect timer.work() <= case.work_limit
  }

  expect timer.work() <= case.timer(allowance).work() * 3 / 2 + 1
  case.expect_readings(timer, edit rng)

  if case.length == period_of(case.pattern) { return }
  if Case { ..case, length: case.length + 1 }.refusal(allowance) is some(refusal) {
    expect timer.set_length(case.length + 1) fails Refusal(same) and same == refusal
  } else {
    expect timer.set_length(case.length + 1) succeeds
  }
}

// At these work limits, the least allowance is often that of the counter's faster tables.
test "a timer is lengthened in the least allowance that a new one takes, and in no less" {
  (pattern, work_limit) = (galois(each(3..=64)), each(3, 18))
  long = Case { pattern, length: min(period_of(pattern), 1 << 32), work_limit }
  some(:allowance_too_small(bytes)) = long.refusal(0) else panic("tables need some memory")
  short = Case { ..long, length: 2 }

  var tight = short.timer(bytes - 1)
  expect tight.set_length(long.length) fails :allowance_too_small(bytes)
  if bytes > most_bytes { return }

  var timer = short.timer(bytes), rng = random.new(pattern.width)
  timer.set_length(long.length)
  expect timer.table_bytes() == bytes and timer.work() == long.timer(bytes).work()
  long.expect_readings(timer, edit rng)
}

test "a timer that's given by its match state keeps its tables at every length" (
  drawn: Pattern,
  is_longest: Bool,
  seed: u64,
) {
  var rng = random.new(seed)
  case = drawn_case(drawn, is_longest, edit rng) else return
  match_state = plain.steps(case.pattern, 1, case.length - 1)
  var timer = Timer.with_match_state(case.pattern, 1, match_state, 1 << 16, most_work) catch _ {
    return
  }

  bytes = timer.table_bytes()
  for length in [2, period_of(case.pattern), case.length] {
    timer.set_length(length)
    expect timer.table_bytes() == bytes
    Case { ..case, length }.expect_readings(timer, edit rng)
  }
}
