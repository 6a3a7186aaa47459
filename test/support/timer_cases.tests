// Drawn timers of any width, and a check of their readings.
import lfsr { Counter, OffCycle, Pattern, Refusal, Timer }
import random
import /src/plain
import ./samples { galois, tapping_both_ends }

// Longer searches would make the tests slow.
pub const most_work = 100_000

// The timers start at 1.
pub data Case { pattern: Pattern, length: u64, work_limit: Size }

// A number below 2^bits, whose size is about as likely to be any.
pub fn any_size(edit rng: random.Rng, bits: Int) -> u64 { rng.next() >> (63 - rng.below(bits)) }

pub fn period_of(pattern: Pattern) -> u64 {
  Counter(pattern, 1, 1 << 15, work_limit: 1 << 56).period
}

// Returns none if the start is stuck.
pub fn drawn_case(drawn: Pattern, is_longest: Bool, edit rng: random.Rng) -> Case? {
  any_period = tapping_both_ends(Pattern { ..drawn, taps: rng.next() })
  pattern = if is_longest { galois(2 + rng.below(63)) } else { any_period }
  if plain.step(pattern, 1) == 1 { return none }
  length = 2 + any_size(edit rng, 64) % (period_of(pattern) - 1)
  Case { pattern, length, work_limit: Int(any_size(edit rng, 40)) }
}

pub fn Case.timer(self, allowance: Size) -> Timer {
  Timer.with_length(@pattern, 1, @length, allowance, @work_limit)
}

pub fn Case.refusal(self, allowance: Size) -> Refusal? {
  _ = @timer(allowance) catch Refusal(refusal) { return refusal }
  none
}

// Compares a timer with powers of its matrix, at its ends, just past them and in between.
pub fn Case.expect_readings(self, timer: Timer, edit rng: random.Rng) {
  expect timer.period == @length and timer.match_state == plain.steps(@pattern, 1, @length - 1)
  if timer.work() > most_work { return }

  ticks = rng.next() % @length
  state = plain.steps(@pattern, 1, ticks)
  expect timer.ticks(1) == 0 and timer.ticks(timer.match_state) == @length - 1
  expect timer.ticks(state) == ticks and timer.state_after(ticks) == state
  expect timer.ticks_between(timer.match_state, state) == (ticks + 1) % @length
  expect timer.start_for_delay(1, (@length - ticks) % @length) == state

  period = period_of(@pattern)
  if @length == period { return }
  for past in [@length, period - 1, @length + rng.next() % (period - @length)] {
    stray = plain.steps(@pattern, 1, past)
    expect timer.ticks(stray) fails OffCycle { state: stray }
  }
}
