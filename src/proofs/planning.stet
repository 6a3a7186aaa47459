part of planning

proof fn has_orbits_period(orbit: Orbit, pattern: Pattern, orders: [Int]) {
  spec period = product(orders)

  require orbit.follows(pattern), periods.are_orders(orbit.modulus, orders), period < 1 << 64

  claim pattern.has_period(orbit.start, period) and period >= 1
  claim orbit.modulus.after(period) == 0 and numbers.is_factoring(orders, period)

  orbit.modulus.ticks_on(0)
  orbit.follows_pattern(pattern, 0)
  prove every fewer in 1..period { pattern.after(orbit.start, fewer) != orbit.start } by {
    orbit.is_one_to_one(orbit.modulus.after(fewer), 0)
  }
}

proof fn leaves_for_good(orbit: Orbit, pattern: Pattern) {
  require orbit.follows(pattern), orbit.modulus.lower_terms() & 1 == 0
  claim pattern.never_returns(orbit.start)

  orbit.modulus.ticks_on(0)
  orbit.follows_pattern(pattern, 0)
  prove every ticks in 1..1 << 65 { pattern.after(orbit.start, ticks) != orbit.start } by {
    orbit.modulus.never_returns(ticks)
    orbit.is_one_to_one(orbit.modulus.after(ticks), 0)
  }
}

// A factor takes its marks, and the room of 128 more. So a search keeps little more than a full
// table for each lookup, and one that's too large for a timer leaves enough lookups for a Stretch.
proof fn few_orders_are_large(orders: [Int]) {
  require every order in orders { order >= 2 }

  spec period = product(orders)
  spec large = if period < 1 << 31 { 0 } else if period < 1 << 62 { 1 } else { 2 }
  claim period >= 1 << 64
    or plan.most_marks(orders) + 128 * orders.size <= (1 << 32) * orders.size + 128 * large

  last = orders.last() else return
  rest = orders[..orders.size - 1]
  few_orders_are_large(rest)
  prove period >= product(rest) and (last < 1 << 31 or period >= product(rest) * (1 << 31))
}
