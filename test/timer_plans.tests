// What a new timer pays, and when it's refused.
import lfsr { Counter, Pattern, Refusal, Timer }
import random
import /src/plain
import ./support/limits { most_bytes, spare_bytes }
import ./support/samples { galois }
import ./support/timer_cases { Case, any_size, drawn_case, most_work, period_of }

test "a refusal names the least that's accepted, and that pays only for the length" (
  drawn: Pattern,
  is_longest: Bool,
  seed: u64,
) {
  var rng = random.new(seed)
  var case = drawn_case(drawn, is_longest, edit rng) else return
  if case.refusal(0) is some(:work_limit_too_low(lookups)) {
    expect case.work_limit < lookups <= Int(case.length.ceil_div(1 << 32))
    expect Case { ..case, work_limit: lookups - 1 }.refusal(1 << 56) == :work_limit_too_low(lookups)
    case.work_limit = lookups
  }

  some(:allowance_too_small(bytes)) = case.refusal(0) else panic("tables need some memory")
  entries = case.length.ceil_div(u64(case.work_limit))
  if entries <= 1 << 32 { expect bytes <= 16 * Int(entries) + spare_bytes }
  expect case.refusal(bytes - 1) == :allowance_too_small(bytes)
  if bytes > most_bytes { return }

  timer = case.timer(bytes)
  expect timer.table_bytes() <= bytes and timer.work() <= case.work_limit
  case.expect_readings(timer, edit rng)
}

test "a timer is accepted if its counter is, and takes about as few lookups" (
  drawn: Pattern,
  is_longest: Bool,
  seed: u64,
) {
  var rng = random.new(seed)
  case = drawn_case(drawn, is_longest, edit rng) else return
  allowance = 4096 + Int(any_size(edit rng, 21))
  counter = Counter(case.pattern, 1, allowance, case.work_limit) catch _ { return }

  timer = case.timer(allowance)
  expect timer.table_bytes() <= allowance and timer.work() <= case.work_limit
  expect timer.table_bytes() <= 16 * i128(case.length) + spare_bytes
  expect timer.work() <= max(counter.work(), 64)
  case.expect_readings(timer, edit rng)
}

test "a timer that's given by its match state is planned as its counter is" (
  drawn: Pattern,
  is_longest: Bool,
  seed: u64,
) {
  var rng = random.new(seed)
  case = drawn_case(drawn, is_longest, edit rng) else return
  (allowance, work_limit) = (Int(any_size(edit rng, 21)), case.work_limit % most_work)
  match_state = plain.steps(case.pattern, 1, case.length - 1)
  counter = Counter(case.pattern, 1, allowance, work_limit) catch refusal {
    expect Timer.with_match_state(
      case.pattern,
      1,
      match_state,
      allowance,
      work_limit,
    ) fails Refusal(same) and same == refusal
    return
  }

  timer = Timer.with_match_state(case.pattern, 1, match_state, allowance, work_limit)
  expect timer.table_bytes() == counter.table_bytes() and timer.work() == counter.work()
  case.expect_readings(timer, edit rng)
}

// These counters' counts are only tested, and so is all that a timer makes of them.
test "a timer is read by each width's faster tables, up to the free-running period" {
  pattern = galois(each(3, 5, 7, 11, 13, 17, 19, 23, 36, 40, 44, 48, 52, 56, 60, 64))
  var rng = random.new(pattern.width)
  period = period_of(pattern)
  for length in [period / 2, period - 1, period] {
    case = Case { pattern, length, work_limit: 18 }
    case.expect_readings(case.timer(most_bytes), edit rng)
  }
}

test "however generous the allowance, a timer keeps 16 bytes a tick at most" {
  pattern = galois(each(2..=64))
  for ticks in [2, 1000, 200_000] {
    length = min(u64(ticks), plain.low_bits(u64.max_value(), pattern.width))
    timer = Timer.with_length(pattern, 1, length, 1 << 56, work_limit: 1 << 56)
    expect timer.table_bytes() <= 16 * Int(length) + spare_bytes and timer.work() <= 1024
  }
}

// Only a listing, which takes one lookup, is as fast as the faster tables.
test "a timer that's just too short for its counter's tables keeps their method, or is listed" {
  (pattern, work_limit) = (galois(each(2..=64)), each(3, 18))
  counter = Counter(pattern, 1, most_bytes, work_limit) catch _ { return }
  length = (counter.table_bytes() - spare_bytes - 1) / 16
  if length < 2 { return }

  timer = Timer.with_length(pattern, 1, u64(length), counter.table_bytes(), work_limit)
  expect timer.table_bytes() < counter.table_bytes()
  expect timer.work() == 1 or timer.work() == counter.work()
}

test "a short timer needs only 16 bytes a tick" {
  case = Case { pattern: galois(64), length: 10, work_limit: each(1, 1000) }
  expect case.refusal(159) == :allowance_too_small(160) and case.timer(160).work() == 1
  expect Case { ..case, work_limit: 0 }.refusal(160) == :work_limit_too_low(1)
}

test "a generous allowance doesn't make a long timer larger than its counter" {
  pattern = galois(each(32, 47, 63))
  timer = Timer.with_length(pattern, 1, 4_000_000_000, 1 << 56)
  expect timer.table_bytes() == Counter(pattern, 1, 1 << 56).table_bytes()
}

test "a generous work limit doesn't make a timer search its whole cycle" {
  timer = Timer.with_length(galois(61), 1, 1_000_000_000, 1 << 20, work_limit: 1 << 56)
  expect timer.work() < 16_000
}

test "a table has at most 2^32 entries" {
  case = Case { pattern: galois(61), length: 3 << 32, work_limit: 3 }
  expect case.refusal(0) is some(:allowance_too_small(bytes)) and bytes <= (16 << 32) + spare_bytes
  expect Case { ..case, length: case.length + 1 }.refusal(1 << 56) == :work_limit_too_low(4)
}
