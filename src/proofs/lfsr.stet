part of lfsr

proof fn has_orbits_period(orbit: Orbit, pattern: Pattern, orders: [Int]) {
  spec period = product(orders)

  require orbit.follows(pattern), periods.are_orders(orbit.modulus, orders), period < 1 << 64

  claim pattern.has_period(orbit.start, period) and period >= 1
  claim orbit.modulus.after(period) == 0 and numbers.is_factoring(orders, period)

  orbit.modulus.ticks_on(0)
  orbit.follows_pattern(pattern, 0)
  prove every fewer in 1..period { pattern.after(orbit.start, fewer) != orbit.start } by {
    orbit.is_one_to_one(orbit.modulus.after(fewer), 0)
  }
}

proof fn Counter.counts_subtract(self, earlier: u64, later: u64, from: Int, to: Int) {
  require 0 <= from < @period, @pattern.first_reaches(@start, earlier, from)
  require 0 <= to < @period, @pattern.first_reaches(@start, later, to)

  spec ticks = (to + @period - from) % @period
  claim @pattern.first_reaches(earlier, later, ticks)

  @pattern.goes_between(@start, @period, from, ticks)
}

proof fn Counter.is_first_between(self, earlier: u64, later: u64, state: u64, ticks: Int) {
  require @tables.powers is some(powers) and powers.field.is_difference(state, earlier, later)
  require 0 <= ticks < @period, @pattern.first_reaches(@start, state, ticks)
  claim @pattern.first_reaches(earlier, later, ticks)

  @pattern.has_count(@start, @period, earlier)
  @pattern.shares_period(@start, @period, @pattern.count_to(@start, earlier, @period))
  @pattern.is_first(earlier, @period, ticks)
}

proof fn Counter.counts_back(self, target: u64, ticks: Int, delay: Int) {
  require 0 <= ticks < @period, @pattern.first_reaches(@start, target, ticks), 0 <= delay < @period

  spec from = (ticks + @period - delay) % @period
  claim @pattern.first_reaches(@pattern.after(@start, from), target, delay)
    and @reaches(@pattern.after(@start, from))

  @pattern.goes_between(@start, @period, from, delay)
}

// The rest of a period after the target is the same as the delay before it.
proof fn Counter.goes_round(self, target: u64, delay: Int) {
  require @reaches(target), 0 <= delay < @period

  spec before = @pattern.after(target, @period - delay)
  claim @pattern.first_reaches(before, target, delay) and @reaches(before)

  ticks = @pattern.count_to(@start, target, @period)
  @pattern.has_count(@start, @period, target)
  @pattern.is_first(@start, @period, ticks)
  @counts_back(target, ticks, delay)
  @pattern.ticks_add(@start, ticks, @period - delay)
  @pattern.wraps(@start, @period, ticks + @period - delay)
}

proof fn leaves_for_good(orbit: Orbit, pattern: Pattern) {
  require orbit.follows(pattern), orbit.modulus.lower_terms() & 1 == 0
  claim pattern.never_returns(orbit.start)

  orbit.modulus.ticks_on(0)
  orbit.follows_pattern(pattern, 0)
  prove every ticks in 1..1 << 65 { pattern.after(orbit.start, ticks) != orbit.start } by {
    orbit.modulus.never_returns(ticks)
    orbit.is_one_to_one(orbit.modulus.after(ticks), 0)
  }
}

proof fn has_one_period(pattern: Pattern, start: u64, period: Int) {
  require pattern.has_period(start, period)
  claim every other in 1..1 << 64 { not pattern.has_period(start, other) or other == period }
}
