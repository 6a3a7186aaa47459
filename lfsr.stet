// Turns the scrambled states of feedback shift-register counters into elapsed ticks.
//
//     pattern = lfsr.Pattern { width: 16, taps: 0xb400, form: :galois, shift: :right }
//     counter = lfsr.Counter(pattern, start: 0xace1, allowance: 4096)
//     expect counter.ticks(0xe270) == 1

pub module

import ./src/factor { Cycle, Factor }
import ./src/marks { Marks, bytes_per_mark }
import ./src/orbit { Orbit }
import ./src/pattern as wiring
import ./src/period as periods
import ./src/plan { Share }
import ./src/ring { Ring }

pub type Pattern = wiring.Pattern
pub type Width = wiring.Width
pub type Form = wiring.Form
pub type Shift = wiring.Shift

// A few milliseconds for each reading.
pub const default_work_limit = 1_000_000

// Why a Counter couldn't be made.
pub type Refusal =
  | pattern_too_wide
  | start_too_wide
  | start_is_stuck            // Usually all zeros with XOR feedback, or all ones with XNOR.
  | start_never_returns       // The feedback drops a bit, and the start isn't on a cycle.
  | allowance_too_small(Int)  // Holds the fewest bytes that would meet the work limit.
  | work_limit_too_low(Int)   // Holds the lowest limit that any allowance could meet.

Refusal is Shown {
  fn text(self) -> Text {
    match self {
      :pattern_too_wide => "the pattern's taps or inverted bits don't fit its width"
      :start_too_wide => "the start doesn't fit the pattern's width"
      :start_is_stuck => "the counter never leaves its start"
      :start_never_returns => "the counter never comes back to its start"
      :allowance_too_small(bytes) => "meeting work_limit takes an allowance of {bytes} bytes"
      :work_limit_too_low(lookups) => "work_limit has to be at least {lookups} for this counter"
    }
  }
}

// The counter never reaches this state.
pub data OffCycle { state: u64 }

OffCycle is Shown {
  fn text(self) -> Text { "the counter never reaches the state 0x{@state.hex(1)}" }
}

// The counter would pass its target before the delay was over.
pub data DelayTooLong { longest: u64 }

DelayTooLong is Shown {
  fn text(self) -> Text {
    "the counter can't time a delay of more than {@longest} ticks"
  }
}

pub type Counter {
  pub readonly pattern: Pattern,
  pub readonly period: u64 where it >= 1,  // The ticks that it takes to come back to its start.
  orbit: Orbit,
  ring: Ring,
  factors: List<Factor>,  // In increasing order.
}

// Builds the tables for a counter that reads `start` at tick 0. They take at most `allowance`
// bytes, and let any reading be converted in at most `work_limit` lookups.
pub fn Counter.new(
  pattern: Pattern,
  start: u64,
  allowance: Size,
  work_limit: Size = default_work_limit,
) -> Counter fails Refusal {
  claim if succeeds {
    result.bytes_held() <= allowance and result.most_lookups() <= work_limit
  }

  if not pattern.holds(pattern.taps | pattern.inverted) { fail :pattern_too_wide }
  if not pattern.holds(start) { fail :start_too_wide }

  orbit = Orbit.follow(start, state => pattern.step(state)) else fail :start_is_stuck
  ring = Ring(orbit.modulus)
  orders = periods.factors(ring) else fail :start_never_returns

  var period: u64 = 1
  for order in orders { period *= u64(order) }

  cycles = orders.map(order => cycle_of(ring, period, order))
  fixed_bytes = orbit.bytes() + ring.bytes() + cycles.sum(cycle => cycle.bytes())
  room = (allowance - fixed_bytes).floor_div(bytes_per_mark)
  shares = plan.divide(orders, room, work_limit) catch shortfall {
    match shortfall {
      :marks(marks) => fail :allowance_too_small(fixed_bytes + marks * bytes_per_mark)
      :lookups(lookups) => fail :work_limit_too_low(lookups)
    }
  }

  factors = build_factors(ring, cycles, shares)
  Counter { pattern, period, orbit, ring, factors }
}

fn build_factors(ring: Ring, take cycles: List<Cycle>, shares: [Share]) -> List<Factor> {
  require shares.size == cycles.size
  claim result.sum(factor => factor.stride) == shares.sum(share => share.stride)
  claim result.sum(factor => factor.bytes())
    == (old cycles).sum(cycle => cycle.bytes()) + shares.sum(share => share.marks) * bytes_per_mark

  spec all = cycles
  var factors = List<Factor>()
  factors.reserve(cycles.size)
  for at, cycle in take cycles {
    invariant factors.sum(factor => factor.bytes())
      == all[..at].sum(done => done.bytes())
        + shares[..at].sum(share => share.marks) * bytes_per_mark

    factors.push(Factor(ring, cycle, shares[at]))
  }

  factors
}

// Multiplying a position by the cofactor, period / order, takes it into this cycle. The generator
// has the cofactor twice, so a logarithm comes out already divided by it, which saves the modular
// inverse that the Chinese remainder theorem would otherwise need.
fn cycle_of(ring: Ring, period: u64, order: periods.Order) -> Cycle {
  cofactor = period / u64(order)
  Cycle(ring, ring.times(ring.after(cofactor), cofactor), order)
}

// The memory that the tables take.
pub fn Counter.table_bytes(self) -> Int {
  claim result == @bytes_held()

  @orbit.bytes() + @ring.bytes() + @factors.sum(factor => factor.bytes())
}

// The most table lookups that one reading takes.
pub fn Counter.work(self) -> Int {
  claim result == @most_lookups()

  @factors.sum(factor => factor.stride)
}

spec fn Counter.bytes_held(self) -> Int {
  @orbit.bytes() + @ring.bytes() + @factors.sum(factor => factor.bytes())
}

spec fn Counter.most_lookups(self) -> Int { @factors.sum(factor => factor.stride) }

// Returns the fewest ticks that take the counter from its start to `reading`.
pub fn Counter.ticks(self, reading: u64) -> u64 fails OffCycle {
  claim if succeeds { result < @period }
  claim Marks.find.calls.size <= @most_lookups()
  claim never allocates
  claim terminates

  // This is Pohlig and Hellman's method. Taking the largest factor out first leaves short
  // multipliers for the others, and `rest` is the reading times all the orders that are done.
  var rest = @orbit.position(reading) else fail OffCycle { state: reading }
  var smaller_orders = @period, ticks: u64 = 0
  for at, factor in reverse @factors {
    invariant Marks.find.calls.size <= @factors[at..].sum(done => done.stride)

    order = u64(factor.cycle.order)
    smaller_orders /= order
    (in_cycle, next) =
      @ring.times_both(rest, smaller_orders, if smaller_orders > 1 { order } else { 0 })
    multiple = factor.logarithm(in_cycle) else fail OffCycle { state: reading }
    ticks = @wrapping_add(ticks, u64(multiple) * (@period / order))
    rest = next
  }

  ticks
}

// Returns the fewest ticks that take the counter from one reading to another, even past its start.
pub fn Counter.ticks_between(self, earlier: u64, later: u64) -> u64 fails OffCycle {
  claim if succeeds { result < @period }
  claim never allocates

  from = @ticks(earlier)
  @wrapping_add(@ticks(later), @period - from)
}

// Returns the state to load so that the counter first reads `target` after `delay` ticks.
pub fn Counter.start_for_delay(self, target: u64, delay: u64) -> u64 fails OffCycle | DelayTooLong {
  claim (fails DelayTooLong) == (delay >= @period)
  claim never allocates

  if delay >= @period { fail DelayTooLong { longest: @period - 1 } }
  @state_after(@wrapping_add(@ticks(target), @period - delay))
}

// Returns what the counter reads `ticks` ticks after its start.
pub fn Counter.state_after(self, ticks: u64) -> u64 {
  @orbit.state(@ring.after(ticks), state => @pattern.step(state))
}

fn Counter.wrapping_add(self, a: u64, b: u64) -> u64 {
  require a < @period, b <= @period
  claim result == (a + b) % @period

  if a >= @period - b { a - (@period - b) } else { a + b }
}
