// The allowance and the work limit choose a counter's method, and never change its answers.
import lfsr { Counter, OffCycle }
import random
import /src/maximal
import ./support/limits { least_allowance }

test "a counter with room answers as one with none does" {
  drawn = maximal.Drawn { width: each(2..=64), seed: 1 }
  if drawn.width is 49 | 59 | 61 { return }  // These take too long, and wide.tests has them.

  (pattern, start) = drawn.counter()
  fast = Counter(pattern, start, 1 << 20)
  slow = Counter(pattern, start, least_allowance(pattern, start, 100_000), 100_000)
  var rng = random.new(drawn.width)
  for ticks in [0, fast.period / 3, rng.next()] {
    (state, delay) = (slow.state_after(ticks), rng.next() % fast.period)
    before = slow.start_for_delay(state, delay)
    expect fast.state_after(ticks) == state and fast.ticks(state) == ticks % fast.period
    expect fast.start_for_delay(state, delay) == before
      and fast.ticks_between(before, state) == delay
  }

  stuck = drawn.field().stuck
  for state in [stuck, if drawn.width < 64 { start | ~fast.period } else { stuck }] {
    expect fast.ticks(state) fails OffCycle { state }
    expect fast.ticks_between(start, state) fails OffCycle { state }
    expect fast.ticks_between(state, stuck) fails OffCycle { state }
    expect fast.start_for_delay(state, 1) fails OffCycle { state }
  }
}

test "any counter of the longest period is built, and read as stepping does" (
  drawn: maximal.Drawn,
) {
  if drawn.width is 49 | 59 | 61 { return }  // These are refused, as wide.tests expects.

  (pattern, start) = drawn.counter()
  counter = Counter(pattern, start, 2 << 20)
  expect counter.period == drawn.period()
  drawn.expect_readings(20, state => counter.ticks(state) catch _ { none })
}

test "a counter keeps to limits that are just short of what it would like" {
  drawn = maximal.Drawn { width: each(16, 18, 23, 32, 48), seed: 2 }
  (pattern, start) = drawn.counter()
  roomy = Counter(pattern, start, 1 << 16)
  state = roomy.state_after(54_321)

  var allowance = roomy.table_bytes() - 1
  least = least_allowance(pattern, start, lfsr.default_work_limit)
  for _ in 0..8 {
    counter = Counter(pattern, start, allowance)
    expect counter.table_bytes() <= allowance and counter.ticks(state) == 54_321
    expect counter.start_for_delay(state, 54_321) == start
    allowance = max(counter.table_bytes() - 1, least)
  }

  strict = Counter(pattern, start, 1 << 20, roomy.work() - 1) catch :work_limit_too_low(_) {
    return
  }

  expect strict.work() < roomy.work() and strict.ticks(state) == 54_321
}
