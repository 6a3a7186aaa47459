// Reads any counter, in any allowance that can meet the work limit, by a search in each prime power
// of its period.

import cost
import ./factor { Cycle, Factor }
import ./landmarks { Slots, Sought, most_probes }
import ./marks { Marks, bytes_per_mark }
import ./orbit { Orbit }
import ./pattern { Pattern }
import ./period { Order }
import ./plan { Share }
import ./remainders
import ./ring { Ring, multiplying_steps }

pub type Search {
  orbit: Orbit,
  ring: Ring,
  factors: List<Factor>,  // In increasing order.
}

// Multiplying a position by the cofactor, period / order, takes it into this cycle. The generator
// has the cofactor twice, so a logarithm comes out already divided by it, which saves the modular
// inverse that the Chinese remainder theorem would otherwise need.
pub fn cycle_of(ring: Ring, period: u64, order: Order) -> Cycle {
  cofactor = period / u64(order)
  Cycle(ring, ring.times(ring.after(cofactor), cofactor), order)
}

pub fn Search.new(
  take orbit: Orbit,
  take ring: Ring,
  take cycles: List<Cycle>,
  shares: [Share],
) -> Search {
  require shares.size == cycles.size
  proved require every at, share in shares { share.marks * share.stride >= cycles[at].order }
  claim result.lookups() == shares.sum(share => share.stride)
  claim result.bytes()
    <= fixed_bytes(old orbit, old ring, old cycles)
      + shares.sum(share => share.marks) * bytes_per_mark

  var factors = List<Factor>()
  factors.reserve(cycles.size)
  for at, cycle in take cycles { factors.push(Factor(ring, cycle, shares[at])) }
  Search { orbit, ring, factors }
}

// What a Search will take, apart from its marks.
pub fn fixed_bytes(orbit: Orbit, ring: Ring, cycles: [Cycle]) -> Int {
  orbit.bytes() + ring.bytes() + cycles.sum(cycle => cycle.bytes())
}

pub fn Search.bytes(self) -> Int {
  @orbit.bytes() + @ring.bytes() + @factors.sum(factor => factor.bytes())
}

pub fn Search.lookups(self) -> Int { @factors.sum(factor => factor.stride) }

pub spec fn Search.factor_count(self) -> Int { @factors.size }

// Returns none if the reading is off the cycle.
pub simd fn Search.ticks(self, reading: u64, period: u64) -> u64? {
  require period >= 1
  claim if result is some(ticks) { ticks < period }
  claim Marks.find.calls.size + Slots.first_slot.calls.size <= @lookups()
  claim Sought.confirms.calls.size <= most_probes * @lookups()
  claim if succeeds {
    cost.steps()
      <= 100
        + 200 * @lookups()
        + 5100 * @factor_count()
        + multiplying_steps * Sought.confirms.calls.size
  }

  // This is Pohlig and Hellman's method. Taking the largest factor out first leaves short
  // multipliers for the others, and `rest` is the reading times all the orders that are done.
  var rest = try @orbit.position(reading)
  var smaller_orders = period, ticks: u64 = 0
  for at, factor in reverse @factors {
    invariant Marks.find.calls.size + Slots.first_slot.calls.size
      <= @factors[at..].sum(done => done.stride)
    invariant Sought.confirms.calls.size <= most_probes * @factors[at..].sum(done => done.stride)
    invariant cost.steps()
      <= 100
        + 200 * @factors[at..].sum(done => done.stride)
        + 5100 * (@factors.size - at)
        + multiplying_steps * Sought.confirms.calls.size

    order = u64(factor.cycle.order)
    smaller_orders /= order
    (in_cycle, next) =
      @ring.times_both(rest, smaller_orders, if smaller_orders > 1 { order } else { 0 })
    multiple = try factor.logarithm(@ring, in_cycle)
    ticks = remainders.add(ticks, u64(multiple) * (period / order), period)
    rest = next
  }

  ticks
}

pub simd fn Search.state_after(self, ticks: u64, pattern: Pattern) -> u64 {
  @orbit.state(@ring.after(ticks), pattern)
}
