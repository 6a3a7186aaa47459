part of ring

// Adding positions adds their ticks.

// The textbook's x^k, for the position after k ticks.
spec fn Modulus.as_power(self, position: Position) -> u64 { 1 ^ position ^ @shifted(position) }

proof fn Modulus.sum_by_power(self, a: Position, b: Position) {
  require @holds(a), @holds(b)
  claim @sum(a, b) == a ^ @product(b, @as_power(a)) and @holds(@as_power(a))

  @holds_the_basics()
  @holds_shift(a)
  @distributes(1, a, b)
  @distributes(1 ^ a, @shifted(a), b)
  @one_is_neutral(b)
  @shifts_product(b, a)
  @commutes(a, b)
  @holds_sum(1 ^ a, @shifted(a))
}

pub proof fn Modulus.sum_commutes(self, a: Position, b: Position) {
  require @holds(a), @holds(b)
  claim @sum(a, b) == @sum(b, a) and @holds(@sum(a, b)) and @sum(a, 0) == a and @sum(0, a) == a

  @holds_the_basics()
  @commutes(a, b)
  @product_is_linear(a)
  @sum_by_power(a, b)
  @product_holds(b, @as_power(a))
  @holds_sum(a, @product(b, @as_power(a)))
}

proof fn Modulus.power_of_sum(self, a: Position, b: Position) {
  require @holds(a), @holds(b)
  claim @as_power(@sum(a, b)) == @product(@as_power(a), @as_power(b))

  power = @as_power(a)
  @sum_by_power(a, b)
  @commutes(b, power)
  @shifting_adds(a, @product(power, b))
  @distributes(1, b, power)
  @distributes(1 ^ b, @shifted(b), power)
  @one_is_neutral(power)
  @shifts_product(power, b)
}

pub proof fn Modulus.sum_associates(self, a: Position, b: Position, c: Position) {
  require @holds(a), @holds(b), @holds(c)
  claim @sum(@sum(a, b), c) == @sum(a, @sum(b, c))

  @sum_commutes(a, b)
  @sum_commutes(b, c)
  @sum_by_power(a, b)
  @sum_by_power(b, c)
  @sum_by_power(@sum(a, b), c)
  @sum_by_power(a, @sum(b, c))
  @power_of_sum(a, b)
  @distributes(b, @product(c, @as_power(b)), @as_power(a))
  @associates(c, @as_power(b), @as_power(a))
  @commutes(@as_power(a), @as_power(b))
}

// Adding a position is an affine function.
pub proof fn Modulus.sum_is_affine(self, a: Position, b: Position, other: Position) {
  claim @sum(a ^ b, other) == @sum(a, other) ^ @sum(b, other) ^ other

  @distributes(a, b, other)
  @shifting_adds(@product(a, other), @product(b, other))
}

pub proof fn Modulus.tick_is_sum(self, a: Position) {
  require @holds(a)
  claim @sum(a, one_tick) == @next(a) and @holds(one_tick) and @holds(@next(a))

  @one_is_neutral(a)
  @sum_commutes(a, 1)
}

pub proof fn Modulus.multiple_holds(self, a: Position, count: Int) {
  require @holds(a)
  claim @holds(@multiple(a, count)) and @multiple(a, 0) == 0 and @multiple(a, 1) == a

  if count <= 0 { return }
  @multiple_holds(a, count - 1)
  @sum_commutes(@multiple(a, count - 1), a)
}

pub proof fn Modulus.multiples_add(self, a: Position, j: Int, k: Int) {
  require @holds(a), j >= 0, k >= 0
  decreases k
  claim @sum(@multiple(a, j), @multiple(a, k)) == @multiple(a, j + k)

  @multiple_holds(a, j)
  @sum_commutes(@multiple(a, j), a)
  if k == 0 { return }
  @multiples_add(a, j, k - 1)
  @sum_associates(@multiple(a, j), @multiple(a, k - 1), a)
}

pub proof fn Modulus.multiples_multiply(self, a: Position, j: Int, k: Int) {
  require @holds(a), j >= 0, k >= 0
  decreases k
  claim @multiple(@multiple(a, j), k) == @multiple(a, j * k)

  if k == 0 { return }
  @multiples_multiply(a, j, k - 1)
  @multiples_add(a, j * (k - 1), j)
}

pub proof fn Modulus.multiple_of_zero(self, count: Int) {
  claim @multiple(0, count) == 0

  if count > 0 { @multiple_of_zero(count - 1) }
}

// A position that comes back to 0 goes round again.
pub proof fn Modulus.multiples_wrap(self, a: Position, order: Int, count: Int) {
  require @holds(a), order > 0, @multiple(a, order) == 0, count >= 0
  claim @multiple(a, count) == @multiple(a, count % order)
}

pub proof fn Modulus.both_return(self, a: Position, j: Int, k: Int) {
  require @holds(a), j >= 0, k >= 0, @multiple(a, j) == 0, @multiple(a, k) == 0
  decreases k
  claim @multiple(a, numbers.gcd(j, k)) == 0

  if k == 0 { return }
  @multiples_wrap(a, k, j)
  @both_return(a, k, j % k)
}

pub proof fn Modulus.ticks_on(self, ticks: Int) {
  require ticks >= 0
  claim @holds(@after(ticks)) and @after(ticks + 1) == @next(@after(ticks)) and @after(0) == 0
  claim @holds(one_tick) and @after(1) == one_tick

  @multiple_holds(one_tick, ticks)
  @tick_is_sum(@after(ticks))
}

pub proof fn Modulus.later_ticks_on(self, position: Position, ticks: Int) {
  require @holds(position), ticks >= 0
  claim @holds(@later(position, ticks)) and @later(position, 0) == position
  claim @later(position, ticks + 1) == @next(@later(position, ticks))

  @ticks_on(ticks)
  @sum_commutes(position, @after(ticks))
  @sum_associates(position, @after(ticks), one_tick)
  @tick_is_sum(@after(ticks))
}

pub proof fn Modulus.later_adds(self, position: Position, j: Int, k: Int) {
  require @holds(position), j >= 0, k >= 0
  claim @later(@later(position, j), k) == @later(position, j + k) and @holds(@later(position, j))

  @ticks_on(j)
  @later_ticks_on(position, j)
  @sum_associates(position, @after(j), @after(k))
  @multiples_add(one_tick, j, k)
}

pub proof fn Modulus.later_counts_on(self, j: Int, k: Int) {
  require j >= 0, k >= 0
  claim @later(@after(j), k) == @after(j + k) and @holds(@after(j))

  @multiples_add(one_tick, j, k)
}

pub proof fn Modulus.later_is_affine(self, a: Position, b: Position, c: Position, ticks: Int) {
  claim @later(a ^ b ^ c, ticks) == @later(a, ticks) ^ @later(b, ticks) ^ @later(c, ticks)

  @sum_is_affine(a, b, @after(ticks))
  @sum_is_affine(a ^ b, c, @after(ticks))
}

// On a cycle, ticks can be taken back.
pub proof fn Modulus.goes_back(self, position: Position, taken: Int, ticks: Int, order: Int) {
  require @holds(position), taken >= 0, ticks >= 0, order >= 1, @after(order) == 0
  require @later(position, taken) == @after(ticks)
  claim position == @after((ticks - taken).floor_mod(order))

  rest = taken * (order - 1)
  @later_adds(position, taken, rest)
  @later_counts_on(ticks, rest)
  @multiples_wrap(one_tick, order, taken * order)
  @multiples_wrap(one_tick, order, ticks + rest)
  @later_ticks_on(position, 0)
  prove @later(position, taken * order) == @later(position, 0)
}

pub proof fn Modulus.first_ticks(self, ticks: Int) {
  require 0 <= ticks < @degree
  claim @after(ticks + 1) == @after(ticks) ^ unit(ticks)

  @holds_the_basics()
  @ticks_on(ticks)
  if ticks == 0 { return }
  @first_ticks(ticks - 1)
  @ticks_on(ticks - 1)
  @shifting_adds(@after(ticks - 1), unit(ticks - 1))
  @shifts_unit(ticks - 1)
}

proof fn Modulus.doubling_adds(self, a: Position, b: Position) {
  require @holds(a), @holds(b)
  claim @sum(a ^ b, a ^ b) == @sum(a, a) ^ @sum(b, b)

  @distributes(a, b, a ^ b)
  @distributes(a, b, a)
  @distributes(a, b, b)
  @commutes(a, b)
  @shifting_adds(@product(a, a), @product(b, b))
}

proof fn Modulus.doubles_shift(self, a: Position) {
  require @holds(a)
  claim @sum(@shifted(a), @shifted(a)) == @shifted(@shifted(@sum(a, a)))

  @commutes(@shifted(a), a)
  @shifts_product(a, a)
  @shifting_adds(@product(a, a), @shifted(@product(a, a)))
  @shifting_adds(@shifted(@product(a, a)), @shifted(@shifted(@product(a, a))))
  prove @sum(a, a) == @product(a, a) ^ @shifted(@product(a, a))
  prove @product(@shifted(a), @shifted(a)) == @shifted(@shifted(@product(a, a)))
}

spec fn Modulus.doubled(self, bits: u64) -> Position {
  opaque
  @sum(low_bits(bits, @degree), low_bits(bits, @degree))
}

proof fn Modulus.doubles(self, doubling: Matrix, position: Position) {
  require @is_doubled_by(doubling), @holds(position)
  claim doubling.value(position) == @sum(position, position)

  prove every a: u64 {
    every b: u64 { @doubled(a ^ b) == @doubled(a) ^ @doubled(b) }
  } by {
    xor.low_bits_add(a, b, @degree)
    @doubling_adds(low_bits(a, @degree), low_bits(b, @degree))
  }

  prove every at in 0..@degree { doubling.columns[at] == @doubled(unit(at)) } by {
    @doubling_column(doubling, at)
    @shifts_unit(at)
    xor.low_bits_add(unit(at), 0, @degree)
  }

  doubling.is_function(bits => @doubled(bits), position)
  xor.low_bits_add(position, 0, @degree)
}

proof fn Modulus.doubling_column(self, doubling: Matrix, at: Int) {
  require @is_doubled_by(doubling), 0 <= at < @degree
  claim doubling.columns[at] == @sum(unit(at), unit(at))

  @tick_is_sum(one_tick)
  if at == 0 { return }
  @doubling_column(doubling, at - 1)
  @shifts_unit(at - 1)
  @doubles_shift(unit(at - 1))
}

pub proof fn Modulus.never_returns(self, ticks: Int) {
  require @lower_terms() & 1 == 0, ticks >= 1
  claim @after(ticks) != 0

  @ticks_on(ticks - 1)
}
