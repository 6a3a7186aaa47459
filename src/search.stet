// Reads any counter, in any allowance that can meet the work limit, by a search in each prime power
// of its period.

import ./effort
import ./factor { Cycle, Factor }
import ./landmarks { Slots, Sought, extra_blocks, most_probes }
import ./marks { Marks, bytes_per_mark }
import ./math/numbers { are_coprime, is_whole_factor, product }
import ./orbit { Orbit }
import ./pattern { Pattern }
import ./period { Order }
import ./plan { Share }
import ./remainders
import ./ring { Modulus, Position, Ring, one_tick }
import ./stream { Stream }

part proofs/search

pub type Search {
  pub readonly orbit: Orbit,
  ring: Ring,
  factors: List<Factor>,  // In increasing order.
  orders: ProofOnly<List<Int>>,
}
  claim @ring.modulus == @orbit.modulus and @orders.size == @factors.size
  claim every at, factor in @factors { factor.cycle.order == @orders[at] }

// Whether the factors are those of this period.
pub spec fn Search.is_for(self, period: Int) -> Bool {
  opaque
  period >= 1
    and @orbit.modulus.after(period) == 0
    and numbers.is_factoring(@orders, period)
    and every factor in @factors { is_cycle_of(factor.cycle, @orbit.modulus, period) }
}

// Multiplying a position by the cofactor, period / order, takes it into a cycle. The generator
// has the cofactor twice, so a logarithm comes out already divided by it, which saves the modular
// inverse that the Chinese remainder theorem would otherwise need.
pub spec fn generator_for(modulus: Modulus, period: Int, order: Int) -> Position {
  require order >= 1

  modulus.after(period / order * (period / order))
}

fn cycle_of(ring: Ring, period: u64, order: Order) -> Cycle {
  proved require period >= 1 and ring.modulus.after(period) == 0 and period % order == 0
  claim result.order == order and is_cycle_of(result, ring.modulus, period)

  proof generator_comes_back(ring.modulus, period, order)
  cofactor = period / u64(order)
  Cycle(ring, ring.times(ring.after(cofactor), cofactor), order)
}

pub spec fn is_cycle_of(cycle: Cycle, modulus: Modulus, period: Int) -> Bool {
  cycle.modulus == modulus and cycle.generator == generator_for(modulus, period, cycle.order)
}

pub spec fn are_cycles_of(cycles: [Cycle], modulus: Modulus, period: Int, orders: [Int]) -> Bool {
  cycles.size == orders.size and every at, cycle in cycles {
    cycle.order == orders[at] and is_cycle_of(cycle, modulus, period)
  }
}

pub fn cycles_of(ring: Ring, period: u64, orders: [Order]) -> List<Cycle> {
  proved require period >= 1
    and ring.modulus.after(period) == 0
    and numbers.is_factoring(orders, period)
  claim are_cycles_of(result, ring.modulus, period, orders)

  var cycles = List<Cycle>()
  cycles.reserve(orders.size)
  for order in orders { cycles.push(cycle_of(ring, period, order)) }

  cycles
}

pub fn Search.new(
  take orbit: Orbit,
  take ring: Ring,
  take cycles: List<Cycle>,
  shares: [Share],
  orders: ProofOnly<List<Int>>,
) -> Search {
  spec period = product(orders)
  require shares.size == cycles.size
  proved require every at, share in shares { share.covers(cycles[at].order) }
  proved require ring.modulus == orbit.modulus and period >= 1 and ring.modulus.after(period) == 0
  proved require numbers.is_factoring(orders, period)
    and are_cycles_of(cycles, ring.modulus, period, orders)
  claim result.orbit == old orbit and result.is_for(period)
  claim result.lookups() == shares.sum(share => share.stride)
  claim result.bytes() <= planned_bytes(old orbit, old ring, old cycles, shares)

  var factors = List<Factor>()
  factors.reserve(cycles.size)
  for at, cycle in take cycles {
    invariant factors.size == at
      and every done in 0..at { factors[done].cycle == (old cycles)[done] }

    invariant factors.sum(factor => factor.stride) == shares[..at].sum(share => share.stride)
    invariant factors.sum(factor => factor.bytes())
      <= (old cycles)[..at].sum(each_cycle => each_cycle.bytes())
        + shares[..at].sum(share => share.marks) * bytes_per_mark

    factors.push(Factor(cycle, shares[at]))
  }

  Search { orbit, ring, factors, orders }
}

// This doesn't call `fixed_bytes`, since an importer's prover may not see that it returns.
pub spec fn planned_bytes(orbit: Orbit, ring: Ring, cycles: [Cycle], shares: [Share]) -> Int {
  orbit.bytes()
    + ring.bytes()
    + cycles.sum(cycle => cycle.bytes())
    + shares.sum(share => share.marks) * bytes_per_mark
}

// What a Search will take, apart from its marks.
pub fn fixed_bytes(orbit: Orbit, ring: Ring, cycles: [Cycle]) -> Int {
  claim result <= 2048 * (3 + cycles.size)

  orbit.bytes() + ring.bytes() + cycles.sum(cycle => cycle.bytes())
}

pub fn Search.bytes(self) -> Int {
  @orbit.bytes() + @ring.bytes() + @factors.sum(factor => factor.bytes())
}

pub fn Search.lookups(self) -> Int { @factors.sum(factor => factor.stride) }

pub spec fn Search.baby_steps(self) -> Int { @factors.sum(factor => factor.baby_steps()) }

// About how many ticks can be stepped through in the time that a reading takes.
pub fn Search.effort(self) -> i128 {
  claim @has_effort(result)

  @factors.sum(factor => factor.effort(@ring))
}

// All that the proofs need to know about its effort.
pub spec fn Search.has_effort(self, ticks: Int) -> Bool {
  @baby_steps() <= ticks <= effort.most_per_lookup * @factors.sum(factor => factor.stride)
}

pub spec fn Search.factor_count(self) -> Int { @factors.size }

// Returns none if the reading is off the cycle.
pub simd fn Search.ticks(self, reading: u64, period: u64) -> u64? {
  proved require @is_for(period)
  claim if result is some(ticks) {
    ticks < period and @orbit.state_at(@orbit.modulus.after(ticks)) == reading
  }

  claim every ticks in 0..period {
    @orbit.state_at(@orbit.modulus.after(ticks)) != reading or result is not none
  } by {
    @orbit.modulus.ticks_on(ticks)
  }

  claim Marks.find.calls.size + Slots.first_slot.calls.size <= @lookups()
  claim Marks.find.calls.size <= @baby_steps()
  claim Sought.confirms.calls.size <= most_probes * @lookups()
  claim Slots.next_slot.calls.size <= most_probes * @lookups()
  claim Stream.block.calls.size <= @lookups() + extra_blocks * @factor_count()

  // This is Pohlig and Hellman's method. Taking the largest factor out first leaves short
  // multipliers for the others, and `rest` is the reading times all the orders that are done.
  var rest = try @orbit.position(reading)
  spec modulus = @orbit.modulus
  spec position = rest
  spec count = modulus.count_of(one_tick, position, period)
  spec var done = 1
  proof {
    modulus.multiple_holds(position, 1)
    modulus.ticks_on(0)
  }

  prove period >= 2
    and modulus.after(period) == 0
    and @left_at(@factors.size) == period
    and @left_at(0) == 1
  var smaller_orders = period, ticks: u64 = 0
  for at, factor in reverse @factors {
    invariant smaller_orders == @left_at(at)
      and smaller_orders >= 1
      and done >= 1
      and smaller_orders * done == period
    invariant modulus.holds(rest)
      and (smaller_orders == 1 or rest == modulus.multiple(position, done))
    invariant ticks < period and ticks % smaller_orders == 0
    invariant done == 1 or is_right_beside(modulus, position, ticks, smaller_orders)
    invariant Marks.find.calls.size + Slots.first_slot.calls.size
      <= @factors[at..].sum(searched => searched.stride)
    invariant Marks.find.calls.size <= @factors[at..].sum(searched => searched.baby_steps())
    invariant Sought.confirms.calls.size
      <= most_probes * @factors[at..].sum(searched => searched.stride)
    invariant Slots.next_slot.calls.size
      <= most_probes * @factors[at..].sum(searched => searched.stride)
    invariant Stream.block.calls.size
      <= @factors[at..].sum(searched => searched.stride) + extra_blocks * (@factors.size - at)

    proof @splits_period(period, at, done)
    order = u64(factor.cycle.order)
    smaller_orders /= order
    (in_cycle, next) =
      @ring.times_both(rest, smaller_orders, if smaller_orders > 1 { order } else { 0 })
    proof {
      modulus.multiples_multiply(position, done, smaller_orders)
      modulus.multiples_multiply(position, done, order)
    }

    prove in_cycle == modulus.multiple(position, period / order)
    proof if count >= 0 { lands_in_cycle(modulus, period, order, count) }
    multiple = try factor.logarithm(@ring, in_cycle)

    proof joins_factor(modulus, position, period, smaller_orders, order, done, ticks, multiple)
    prove multiple * (period / order) <= period
    ticks = remainders.add(ticks, u64(multiple) * (period / order), period)
    rest = next
    spec done *= order
  }

  prove position == modulus.after(ticks)
  ticks
}

// Reads the first `length` ticks with no tables. Returns none if the reading isn't one of them.
pub fn Search.step_to(
  self,
  reading: u64,
  length: u64,
  period: u64,
  pattern: ProofOnly<Pattern>,
) -> u64? {
  proved require @is_for(period) and @orbit.follows(pattern) and length <= period
  claim pattern.finds(@orbit.start, length, reading, result)
  claim never panics

  if length > effort.of_multiplying(@ring.modulus.degree)
      and not @may_be_on_cycle(reading, period) {
    spec count = pattern.count_to(@orbit.start, reading, length)
    proof if count >= 0 { @orbit.follows_pattern(pattern, count) }
    return none
  }

  @orbit.step_to(reading, length, pattern)
}

// The test that a search begins with, which soon rejects most states of other cycles.
simd fn Search.may_be_on_cycle(self, reading: u64, period: u64) -> Bool {
  proved require @is_for(period)
  claim every ticks in 0..period {
    @orbit.state_at(@orbit.modulus.after(ticks)) != reading or result
  } by {
    @orbit.modulus.ticks_on(ticks)
  }

  claim never panics

  position = @orbit.position(reading) else return false
  largest = @factors.last() else return true
  spec count = @orbit.modulus.count_of(one_tick, position, period)
  proof if count >= 0 {
    lands_in_cycle(@orbit.modulus, period, largest.cycle.order, count)
  }

  largest.cycle.may_hold(@ring.times(position, period / u64(largest.cycle.order)))
}

pub simd fn Search.state_after(self, ticks: u64, pattern: Pattern) -> u64 {
  proved require @orbit.follows(pattern)
  claim result == pattern.after(@orbit.start, ticks)

  proof @orbit.follows_pattern(pattern, ticks)
  @orbit.state(@ring.after(ticks), pattern)
}
