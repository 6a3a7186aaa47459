// A counter that reads its start again on the tick after its match state.

part of lfsr

// A timer can't have a length of 0, or one above its free-running counter's period.
pub data BadLength { longest: u64 }

BadLength is Shown {
  fn text(self) -> Text { "the timer's length has to be from 2 to {@longest} ticks" }
}

pub type Timer {
  pub readonly pattern: Pattern,
  pub readonly start: u64,
  pub readonly match_state: u64,
  pub readonly period: u64 where it >= 2,  // Its length, in ticks.
  counter: Counter,
}

// Builds a timer that reads `start` at tick 0, and again every `length` ticks. The limits mean what
// they do for `Counter.new`.
pub fn Timer.with_length(
  pattern: Pattern,
  start: u64,
  length: u64,
  allowance: Size,
  work_limit: Size = default_work_limit,
) -> Timer fails Refusal | BadLength {
  survey = Survey(pattern, start)
  if length == 1 { fail Refusal.start_is_stuck }
  if length == 0 or length > survey.period { fail BadLength { longest: survey.period } }

  counter = survey.with_tables(Cost { bytes: allowance, lookups: work_limit })
  Timer { pattern, start, match_state: counter.state_after(length - 1), period: length, counter }
}

// Builds a timer that reloads after it reads `match_state`. Its length isn't known until that's
// been read, so it needs the limits that `Counter.new` does.
pub fn Timer.with_match_state(
  pattern: Pattern,
  start: u64,
  match_state: u64,
  allowance: Size,
  work_limit: Size = default_work_limit,
) -> Timer fails Refusal | OffCycle {
  survey = Survey(pattern, start)
  if match_state == start { fail Refusal.start_is_stuck }

  counter = survey.with_tables(Cost { bytes: allowance, lookups: work_limit })
  period = counter.ticks(match_state) + 1
  Timer { pattern, start, match_state, period, counter }
}

// The memory that the tables take.
pub fn Timer.table_bytes(self) -> Int { @counter.table_bytes() }

// The most table lookups that one reading takes.
pub fn Timer.work(self) -> Int { @counter.work() }

// Returns the state that follows `state`, which is the start if it's the match state.
pub fn Timer.step(self, state: u64) -> u64 {
  if state == @match_state { @start } else { @pattern.step(state) }
}

// Returns the fewest ticks that take the timer from its start to `reading`.
pub inline fn Timer.ticks(self, reading: u64) -> u64 fails OffCycle {
  ticks = @counter.ticks(reading)
  if ticks >= @period { fail OffCycle { state: reading } }
  ticks
}

// Returns the fewest ticks that take the timer from one reading to another, even across a reload.
pub fn Timer.ticks_between(self, earlier: u64, later: u64) -> u64 fails OffCycle {
  (from, to) = (@ticks(earlier), @ticks(later))
  remainders.subtract(to, from, @period)
}

// Returns the state to load so that the timer first reads `target` after `delay` ticks.
pub fn Timer.start_for_delay(self, target: u64, delay: u64) -> u64 fails OffCycle | DelayTooLong {
  if delay >= @period { fail DelayTooLong { longest: @period - 1 } }
  @state_after(remainders.subtract(@ticks(target), delay, @period))
}

// Returns what the timer reads `ticks` ticks after its start.
pub fn Timer.state_after(self, ticks: u64) -> u64 { @counter.state_after(ticks % @period) }
