// Turns the scrambled states of feedback shift-register counters into elapsed ticks.
//
//     pattern = lfsr.Pattern { width: 16, taps: 0xb400, form: :galois, shift: :right }
//     counter = lfsr.Counter(pattern, start: 0xace1, allowance: 4096)
//     expect counter.ticks(0xe270) == 1
//
// A Timer is a counter that reloads at a match state. It's in src/timer.stet.

pub module

import ./src/cost { Cost }
import ./src/effort
import ./src/landmarks { Sought, most_probes }
import ./src/marks { Marks }
import ./src/method { Tables, blocks_scanned, lookups_made, slots_passed }
import ./src/orbit { Orbit }
import ./src/pattern as wiring
import ./src/planning { Request, Survey }
import ./src/remainders
import ./src/timer_tables { FreeRun, TimerTables, timer_lookups_made }

part src/promises, src/timer, src/proofs/lfsr, src/proofs/timer

pub type Pattern = wiring.Pattern
pub type Width = wiring.Width
pub type Form = wiring.Form
pub type Shift = wiring.Shift

// A few milliseconds for each reading.
pub const default_work_limit = 1_000_000

// Why a Counter or a Timer couldn't be made, or a Timer's length couldn't be changed.
pub type Refusal =
  | pattern_too_wide
  | start_too_wide
  | start_is_stuck            // Usually all zeros with XOR feedback, or all ones with XNOR.
  | start_never_returns       // The feedback drops a bit, and the start isn't on a cycle.
  | allowance_too_small(Int)  // Holds the fewest bytes that are accepted at this work limit.
  | work_limit_too_low(Int)   // Holds the lowest limit that any allowance could meet.

Refusal is Shown {
  fn text(self) -> Text {
    match self {
      :pattern_too_wide => "the pattern's taps or inverted bits don't fit its width"
      :start_too_wide => "the start doesn't fit the pattern's width"
      :start_is_stuck => "the counter never leaves its start"
      :start_never_returns => "the counter never comes back to its start"
      :allowance_too_small(bytes) => "meeting work_limit takes an allowance of {bytes} bytes"
      :work_limit_too_low(lookups) => "work_limit has to be at least {lookups} for this counter"
    }
  }
}

// The counter never reaches this state.
pub data OffCycle { state: u64 }

OffCycle is Shown {
  fn text(self) -> Text { "the counter never reaches the state 0x{@state.hex(1)}" }
}

// The counter would pass its target before the delay was over.
pub data DelayTooLong { longest: u64 }

DelayTooLong is Shown {
  fn text(self) -> Text {
    "the counter can't time a delay of more than {@longest} ticks"
  }
}

pub type Counter {
  pub readonly pattern: Pattern,
  pub readonly period: u64 where it >= 1,  // The ticks that it takes to come back to its start.
  pub readonly start: ProofOnly<u64>,
  tables: Tables,
}
  // Stepping first comes back to the start after `period` ticks.
  claim @pattern.has_period(@start, @period)
  claim @tables.serve(@pattern, @start, @period)

// Builds the tables for a counter that reads `start` at tick 0. They take at most `allowance`
// bytes, and let any reading be converted in at most `work_limit` lookups.
pub fn Counter.new(
  pattern: Pattern,
  start: u64,
  allowance: Size,
  work_limit: Size = default_work_limit,
) -> Counter fails Refusal {
  claim if succeeds {
    result.table_bytes() <= allowance and result.work() <= work_limit
  }

  claim if succeeds { result.pattern == pattern and result.start == start }

  // These are the only counters whose counts may be just tested.
  claim if succeeds and not result.is_proved() {
    is_tested_width(pattern.width) and result.period == (1 << pattern.width) - 1
  }

  // Each refusal of a pattern or a start is made just when its cause holds.
  claim if first_fault(pattern, start) is some(fault) {
    fails Refusal(refusal) and refusal == fault
  }

  claim if fails Refusal(refusal) { blames_rightly(refusal, pattern, start) }

  // A plan is refused only by naming more than was given, and never more than a whole table takes.
  claim if fails :allowance_too_small(bytes) {
    allowance < bytes and every period in 1..1 << 64 {
      not pattern.has_period(start, period) or bytes <= ample_allowance(period)
    }
  }

  claim if fails :work_limit_too_low(lookups) {
    work_limit < lookups and every period in 1..1 << 64 {
      not pattern.has_period(start, period) or lookups <= ample_work_limit(period)
    }
  }

  claim terminates

  survey = Survey(pattern, start)
  proof has_one_period(pattern, start, survey.period)
  Counter.of(survey, Cost { bytes: allowance, lookups: work_limit })
}

fn Counter.of(take survey: Survey, limits: Cost) -> Counter fails Refusal {
  spec start = survey.orbit.start
  (pattern, period) = (survey.pattern, survey.period)
  Counter { pattern, period, start: proof_only(start), tables: survey.counter_tables(limits) }
}

// The memory that the tables take.
pub fn Counter.table_bytes(self) -> Int { @tables.bytes() }

// The most table lookups that one reading takes.
pub fn Counter.work(self) -> Int { @tables.method.cost().lookups }

// Whether stepping from the start ever gets to this state.
pub spec fn Counter.reaches(self, state: u64) -> Bool { @pattern.reaches(@start, state) }

// Whether its counts and differences are proved to be right. `new` claims when that's so.
pub spec fn Counter.is_proved(self) -> Bool { @tables.method.is_proved() }

// Returns the fewest ticks that take the counter from its start to `reading`.
pub inline fn Counter.ticks(self, reading: u64) -> u64 fails OffCycle {
  claim if @reaches(reading) {
    succeeds and result < @period
  } else {
    fails OffCycle { state: reading }
  }

  claim if succeeds and @is_proved() { @pattern.first_reaches(@start, reading, result) }
  claim lookups_made() <= @work()
  claim Sought.confirms.calls.size <= most_probes * @work()
  claim slots_passed() <= most_probes * @work()
  claim blocks_scanned() <= @tables.method.most_blocks()
  claim never allocates
  claim never panics
  claim terminates

  @tables.method.ticks(reading, @period, proof_only(@pattern), @start)
    else fail OffCycle { state: reading }
}

// Returns the fewest ticks that take the counter from one reading to another, even past its start.
pub fn Counter.ticks_between(self, earlier: u64, later: u64) -> u64 fails OffCycle {
  claim if not @reaches(earlier) {
    fails OffCycle { state: earlier }
  } else if not @reaches(later) {
    fails OffCycle { state: later }
  } else {
    succeeds and result < @period
  }

  claim if succeeds and @is_proved() { @pattern.first_reaches(earlier, later, result) }
  claim lookups_made() <= 2 * @work()
  claim Sought.confirms.calls.size <= 2 * most_probes * @work()
  claim slots_passed() <= 2 * most_probes * @work()
  claim blocks_scanned() <= 2 * @tables.method.most_blocks()
  claim never allocates
  claim never panics
  claim terminates

  if @tables.method is :quarters(quarters)
      and quarters.ticks_between(earlier, later, @period) is some(ticks) {
    proof {
      quarters.field().reaches_all_but_one(earlier)
      quarters.field().reaches_all_but_one(later)
    }

    return ticks
  }

  if @tables.state_for_difference(earlier, later) is some(state) {
    ticks = @ticks(state)
    proof if @is_proved() { @is_first_between(earlier, later, state, ticks) }
    return ticks
  }

  (from, to) = (@ticks(earlier), @ticks(later))
  proof if @is_proved() { @counts_subtract(earlier, later, from, to) }
  remainders.subtract(to, from, @period)
}

// Returns the state to load so that the counter first reads `target` after `delay` ticks.
pub fn Counter.start_for_delay(self, target: u64, delay: u64) -> u64 fails OffCycle | DelayTooLong {
  claim (fails DelayTooLong) == (delay >= @period)
  claim if fails DelayTooLong { longest } { longest == @period - 1 }
  claim if delay < @period {
    if @reaches(target) {
      succeeds and @pattern.first_reaches(result, target, delay) and @reaches(result)
    } else {
      fails OffCycle { state: target }
    }
  }

  claim lookups_made() <= @work()
  claim Sought.confirms.calls.size <= most_probes * @work()
  claim slots_passed() <= most_probes * @work()
  claim blocks_scanned() <= @tables.method.most_blocks()
  claim never allocates
  claim never panics
  claim terminates

  if delay >= @period { fail DelayTooLong { longest: @period - 1 } }
  if @tables.powers is some(powers) {
    proof powers.field.reaches_all_but_one(target)
    if not powers.field.is_on_cycle(target) { fail OffCycle { state: target } }
    proof @goes_round(target, delay)
    return powers.advance(target, @period - delay)
  }

  ticks = @ticks(target)
  proof @counts_back(target, ticks, delay)
  @tables.state_after(
    remainders.subtract(ticks, delay, @period),
    @pattern,
    @start,
    proof_only(@period),
  )
}

// Returns what the counter reads `ticks` ticks after its start.
pub fn Counter.state_after(self, ticks: u64) -> u64 {
  claim result == @pattern.after(@start, ticks)
  claim never allocates
  claim never panics
  claim terminates

  proof @pattern.wraps(@start, @period, ticks)
  @tables.state_after(ticks % @period, @pattern, @start, proof_only(@period))
}
