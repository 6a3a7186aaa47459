part of search

proof fn same_turn(modulus: Modulus, period: Int, a: Int, b: Int, turns: Int) {
  require period >= 1, modulus.after(period) == 0, a >= 0, b >= 0, a == b + turns * period
  claim modulus.after(a) == modulus.after(b)

  modulus.multiples_wrap(one_tick, period, a)
  modulus.multiples_wrap(one_tick, period, b)
}

// Two multiples of a position fix it, if they share no prime.
proof fn fixed_by_two(
  modulus: Modulus,
  period: Int,
  position: Position,
  ticks: Int,
  a: Int,
  b: Int,
) {
  require period >= 1,
    modulus.after(period) == 0,
    modulus.holds(position),
    ticks >= 0,
    are_coprime(a, b)
  require modulus.multiple(position, a) == modulus.after(ticks * a),
    modulus.multiple(position, b) == modulus.after(ticks * b)
  claim position == modulus.after(ticks)

  (s, t) = (numbers.inverse(a, b).first, numbers.inverse(a, b).second)
  modulus.multiples_multiply(position, a, s)
  modulus.multiples_multiply(position, b, t)  // a * s is one more than b * t.
  modulus.multiples_multiply(one_tick, ticks * a, s)
  modulus.multiples_multiply(one_tick, ticks * b, t)
  modulus.multiples_add(position, 1, b * t)
  modulus.multiple_holds(position, 1)

  modulus.goes_back(position, ticks * b * t, ticks * a * s, period)
  modulus.multiples_wrap(one_tick, period, ticks)
}

// A cycle's generator comes back after its order.
proof fn generator_comes_back(modulus: Modulus, period: Int, order: Int) {
  require period >= 1, modulus.after(period) == 0, order >= 1, period % order == 0

  spec cofactor = period / order
  claim modulus.multiple(modulus.after(cofactor), cofactor) == generator_for(modulus, period, order)
  claim modulus.multiple(generator_for(modulus, period, order), order) == 0

  modulus.multiples_multiply(one_tick, cofactor * cofactor, order)
  same_turn(modulus, period, cofactor * cofactor * order, 0, cofactor)
}

// The cofactor takes any position that the counter reaches into a factor's cycle.
proof fn lands_in_cycle(modulus: Modulus, period: Int, order: Int, ticks: Int) {
  require period >= 1, modulus.after(period) == 0, is_whole_factor(order, period), ticks >= 0

  spec cofactor = period / order
  claim modulus.count_of(
    generator_for(modulus, period, order),
    modulus.multiple(modulus.after(ticks), cofactor),
    order,
  ) >= 0

  (s, t) = (numbers.inverse(cofactor, order).first, numbers.inverse(cofactor, order).second)
  generator = generator_for(modulus, period, order)
  modulus.multiples_multiply(one_tick, cofactor * cofactor, ticks * s)
  same_turn(modulus, period, cofactor * cofactor * (ticks * s), ticks * cofactor, ticks * t)
  generator_comes_back(modulus, period, order)
  modulus.multiples_wrap(generator, order, ticks * s)
}

// Whether `ticks` is right for the position, by each factor but those in `left`.
spec fn is_right_beside(modulus: Modulus, position: Position, ticks: Int, left: Int) -> Bool {
  opaque
  modulus.multiple(position, left) == modulus.after(left * ticks)
}

// The Chinese remainder theorem, for one more factor.
proof fn joins_factor(
  modulus: Modulus,
  position: Position,
  period: Int,
  left: Int,
  order: Int,
  done: Int,
  ticks: Int,
  multiple: Int,
) {
  spec cofactor = left * done
  spec joined = (ticks + multiple * cofactor) % period

  require left >= 1,
    done >= 1,
    order >= 1,
    period == left * order * done,
    period >= 1,
    modulus.after(period) == 0
  require modulus.holds(position),
    ticks >= 0,
    multiple >= 0,
    are_coprime(order, cofactor),
    ticks % (left * order) == 0
  require modulus.multiple(position, cofactor)
    == modulus.multiple(modulus.after(cofactor * cofactor), multiple)
  require done == 1 or is_right_beside(modulus, position, ticks, left * order)

  claim is_right_beside(modulus, position, joined, left) and joined % left == 0

  (whole, part) = (ticks + multiple * cofactor, ticks / (left * order))
  projected = modulus.multiple(position, left)
  modulus.multiple_holds(position, left)
  modulus.multiples_multiply(position, left, done)
  modulus.multiples_multiply(one_tick, cofactor * cofactor, multiple)
  same_turn(modulus, period, left * whole * done, cofactor * cofactor * multiple, left * part)
  if done > 1 {
    same_turn(modulus, period, left * whole * order, left * order * ticks, left * multiple)
    numbers.coprime_to_product(order, left, done)
    fixed_by_two(modulus, period, projected, left * whole, order, done)
  }

  same_turn(modulus, period, left * whole, left * joined, left * (whole / period))
}

// The product of the orders before `at`.
spec fn Search.left_at(self, at: Int) -> Int {
  opaque

  require 0 <= at <= @orders.size

  product(@orders[..at])
}

proof fn Search.splits_period(self, period: Int, at: Int, done: Int) {
  require @is_for(period), 0 <= at < @factors.size, done >= 1, @left_at(at + 1) * done == period

  spec order = @factors[at].cycle.order
  spec left = @left_at(at)
  claim left >= 1
    and @left_at(at + 1) == left * order
    and @left_at(at + 1) / order == left
    and period / order == left * done
  claim is_whole_factor(order, period) and is_cycle_of(@factors[at].cycle, @orbit.modulus, period)
}
