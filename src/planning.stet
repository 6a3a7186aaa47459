// Chooses the tables for a counter or a timer, and builds them.
//
// A Survey finds the period and its factors. A plan then says which tables keep to the limits, or
// is refused. Only building a plan takes much time or memory.

import ../lfsr {
  Refusal, ample_allowance, ample_work_limit, blames_rightly, first_fault, may_be_only_tested,
  names_allowance, names_work_limit,
}
import ./affine { Affine }
import ./cost { Cost }
import ./factor { Cycle }
import ./faster { FasterPlan }
import ./field { Field }
import ./listing { Listing }
import ./marks { bytes_per_mark }
import ./math/numbers { product }
import ./method { Method, Tables, powers_beside }
import ./orbit { Orbit }
import ./pattern { Pattern, all_bits }
import ./period as periods
import ./plan
import ./ring { Ring }
import ./search { Search, are_cycles_of, cycles_of, fixed_bytes, planned_bytes }
import ./stretch { Stretch }
import ./timer_tables { FreeRun, TimerTables }

part planning/counter, planning/timer, proofs/planning

// What's known of a counter before any tables are chosen for it.
pub type Survey {
  pub readonly pattern: Pattern,
  pub readonly orbit: Orbit,
  ring: Ring,
  pub readonly period: u64 where it >= 2,
  orders: List<periods.Order>,
  field: Field?,  // Only a longest cycle has one.
}
  claim @orbit.follows(@pattern) and @pattern.has_period(@orbit.start, @period)
  claim @ring.modulus == @orbit.modulus and @ring.modulus.after(@period) == 0
  claim @period == product(@orders) and numbers.is_factoring(@orders, @period)
  claim if @field is some(field) { field.is_of(@pattern, @orbit.start, @period) }

pub spec fn Survey.run(self) -> FreeRun {
  FreeRun { pattern: @pattern, start: @orbit.start, period: @period }
}

pub fn Survey.new(pattern: Pattern, start: u64) -> Survey fails Refusal {
  claim if succeeds { result.pattern == pattern and result.orbit.start == start }
  claim if first_fault(pattern, start) is some(fault) {
    fails Refusal(refusal) and refusal == fault
  }

  claim if fails Refusal(refusal) { blames_rightly(refusal, pattern, start) }
  claim never fails :allowance_too_small(_) | :work_limit_too_low(_)

  if not pattern.holds(pattern.taps | pattern.inverted) { fail :pattern_too_wide }
  if not pattern.holds(start) { fail :start_too_wide }

  prove pattern.suits(start)
  orbit = Orbit.follow(Affine.of(pattern), start) else fail :start_is_stuck
  ring = Ring(orbit.modulus)
  proof if orbit.modulus.lower_terms() & 1 == 0 { leaves_for_good(orbit, pattern) }
  orders = periods.factors(ring) else fail :start_never_returns

  period = periods.multiplied(orders)
  proof has_orbits_period(orbit, pattern, orders)

  field: Field? = if period == all_bits(pattern.width) { Field(pattern, start) } else { none }

  Survey { pattern, orbit, ring, period, orders, field }
}
