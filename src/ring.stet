// Arithmetic on a counter's states, without knowing how many ticks they stand for.
//
// The position after k ticks is the polynomial 1 + x + … + x^(k-1) over GF(2), modulo the ring's
// own polynomial. The textbook uses x^k, which is 1 + (x + 1) times this. But an XNOR counter can
// need one more bit for that than it has itself, and positions fit in 64 bits for every counter.

import ./carryless { quotient, remainder }
import ./linear { LinearMap }
import ./math/numbers
import ./math/xor { applied, fits, is_linear, low_bits, unit }
import ./matrix { Matrix }
import ./pattern { all_bits }

part proofs/positions, proofs/products

// Bit i is the coefficient of x^i. The position after no ticks is 0.
pub type Position = u64

pub const one_tick: Position = 1

pub type Degree = Int where 1 <= it <= 64

pub type Modulus {
  pub readonly degree: Degree,
  terms: u64,  // With the leading term, unless that's x^64.
}
  claim @terms == unit(@degree) ^ low_bits(@terms, @degree)

pub spec fn Modulus.lower_terms(self) -> u64 { low_bits(@terms, @degree) }

pub spec fn Modulus.holds(self, polynomial: u64) -> Bool {
  opaque
  fits(polynomial, @degree)
}

// A polynomial times x.
pub spec fn Modulus.shifted(self, polynomial: u64) -> u64 {
  opaque
  low_bits(polynomial <<% 1, @degree)
    ^ if has_bit(polynomial, @degree - 1) { @lower_terms() } else { 0 }
}

pub spec fn Modulus.product(self, a: u64, b: u64) -> u64 {
  opaque
  applied(a, bits => @shifted(bits), b)
}

pub spec fn Modulus.next(self, position: Position) -> Position { @shifted(position) ^ 1 }

pub spec fn Modulus.sum(self, a: Position, b: Position) -> Position {
  opaque
  a ^ b ^ @product(a, b) ^ @shifted(@product(a, b))
}

pub spec fn Modulus.multiple(self, position: Position, count: Int) -> Position {
  if count <= 0 { 0 } else { @sum(@multiple(position, count - 1), position) }
}

pub spec fn Modulus.after(self, ticks: Int) -> Position { @multiple(one_tick, ticks) }

pub spec fn Modulus.later(self, position: Position, ticks: Int) -> Position {
  opaque
  @sum(position, @after(ticks))
}

// The first multiple of `generator`, below `order`, that is `position`. If there's none, it's -1.
pub spec fn Modulus.count_of(self, generator: Position, position: Position, order: Int) -> Int {
  opaque

  decreases order
  claim -1 <= result < max(order, 0) and (result < 0 or @multiple(generator, result) == position)
  claim every count in 0..order { result >= 0 or @multiple(generator, count) != position }

  if order <= 0 { return -1 }
  earlier = @count_of(generator, position, order - 1)
  if earlier < 0 and @multiple(generator, order - 1) == position { order - 1 } else { earlier }
}

// Whether ticking first comes back to 0 after `period` ticks.
pub spec fn Modulus.has_period(self, period: Int) -> Bool {
  period >= 1 and @after(period) == 0 and every ticks in 1..period { @after(ticks) != 0 }
}

// Whether the matrix multiplies by x^degree.
pub spec fn Modulus.is_reduced_by(self, overflow: Matrix) -> Bool {
  opaque
  overflow.width == @degree
    and overflow.columns[0] == @lower_terms()
    and every at in 1..@degree { overflow.columns[at] == @shifted(overflow.columns[at - 1]) }
}

spec fn Modulus.is_doubled_by(self, doubling: Matrix) -> Bool {
  opaque
  doubling.width == @degree and doubling.columns[0] == @next(one_tick) and every at in 1..@degree {
    doubling.columns[at] == @shifted(@shifted(doubling.columns[at - 1]))
  }
}

// The polynomial x^degree + `lower_terms`.
pub fn Modulus.new(degree: Degree, lower_terms: u64) -> Modulus {
  require lower_terms <= all_bits(degree)
  claim result.degree == degree and result.lower_terms() == lower_terms

  Modulus { degree, terms: (u64(2) <<% (degree - 1)) | lower_terms }
}

// Whether x divides the modulus, so that ticking never comes back to 0.
pub fn Modulus.drops_a_bit(self) -> Bool {
  claim result == (@lower_terms() & 1 == 0)

  @terms & 1 == 0
}

// The polynomial x^at.
pub fn Modulus.term(self, at: Int) -> u64 {
  require 0 <= at < @degree
  claim result == unit(at) and @holds(result)

  u64(1) << at
}

// Returns the position one tick later.
pub inline fn Modulus.tick(self, position: Position) -> Position {
  claim if @holds(position) { result == @next(position) and @holds(result) }

  proof if @holds(position) { @tick_is_sum(position) }
  @times_x(position) ^ 1
}

inline fn Modulus.times_x(self, polynomial: u64) -> u64 {
  claim if @holds(polynomial) { result == @shifted(polynomial) and @holds(result) }

  proof if @holds(polynomial) { @shifts_by_terms(polynomial) }
  (polynomial <<% 1) ^ (@terms & (0 -% (polynomial >> (@degree - 1))))
}

// The matrix that reduces the terms of a product from x^degree up.
pub fn Modulus.overflow(self) -> Matrix {
  claim @is_reduced_by(result)

  proof @shifts_unit(@degree - 1)
  leading_term = @times_x(u64(1) << (@degree - 1))
  overflow = Matrix.of_sequence(@degree, leading_term, column => @times_x(column))
  prove every at in 0..@degree { @holds(overflow.columns[at]) }
  overflow
}

fn Modulus.doubling(self) -> Matrix {
  claim @is_doubled_by(result)

  proof @holds_the_basics()
  doubling = Matrix.of_sequence(@degree, @tick(one_tick), column => @times_x(@times_x(column)))
  prove every at in 0..@degree { @holds(doubling.columns[at]) }
  doubling
}

pub type Ring {
  pub readonly modulus: Modulus,
  doubling: LinearMap,  // Adds a position to itself, which multiplies its square by x + 1.
  overflow: LinearMap,
}
  claim @modulus.is_doubled_by(@doubling.matrix) and @modulus.is_reduced_by(@overflow.matrix)

pub fn Ring.new(modulus: Modulus) -> Ring {
  claim result.modulus == modulus

  Ring { modulus, doubling: LinearMap(modulus.doubling()), overflow: LinearMap(modulus.overflow()) }
}

pub fn Ring.bytes(self) -> Int { @doubling.bytes() + @overflow.bytes() }

// Given the positions after j and k ticks, returns the one after j + k.
pub simd fn Ring.add(self, a: Position, b: Position) -> Position {
  proved require @modulus.holds(a) and @modulus.holds(b)
  claim result == @modulus.sum(a, b) and @modulus.holds(result)
  claim never panics

  proof {
    @modulus.reduces_product(@overflow.matrix, a, b)
    @modulus.product_holds(a, b)
    @modulus.sum_commutes(a, b)
  }

  (excess, low) = carryless.split_product(a, b, @modulus.degree)
  product = low ^ @overflow.apply(excess)
  a ^ b ^ product ^ @modulus.times_x(product)
}

// Given the position after k ticks, returns the one after k * count.
pub fn Ring.times(self, position: Position, count: u64) -> Position {
  proved require @modulus.holds(position)
  claim result == @modulus.multiple(position, count) and @modulus.holds(result)

  @times_both(position, count, 0).0
}

// Returns `times` for two counts, which share their doublings.
pub fn Ring.times_both(self, position: Position, first: u64, second: u64) -> (Position, Position) {
  proved require @modulus.holds(position)
  claim result == (@modulus.multiple(position, first), @modulus.multiple(position, second))
  claim @modulus.holds(result.0) and @modulus.holds(result.1)
  claim never panics

  proof @modulus.multiple_holds(position, 1)
  var doubled = position, first_sum: Position = 0, second_sum: Position = 0
  for at in 0..(first | second).bit_width() {
    invariant doubled == @modulus.multiple(position, unit(max(0, at - 1)))
    invariant first_sum == @modulus.multiple(position, low_bits(first, at))
    invariant second_sum == @modulus.multiple(position, low_bits(second, at))

    proof {
      xor.next_bit(first, at)
      xor.next_bit(second, at)
      @modulus.multiples_add(position, unit(at - 1), unit(at - 1))
      @modulus.multiples_add(position, low_bits(first, at), unit(at))
      @modulus.multiples_add(position, low_bits(second, at), unit(at))
    }

    if at > 0 { doubled = @double(doubled) }
    if (first >> at) & 1 == 1 { first_sum = @accumulate(first_sum, doubled) }
    if (second >> at) & 1 == 1 { second_sum = @accumulate(second_sum, doubled) }
  }

  prove low_bits(first, (first | second).bit_width()) == first
    and low_bits(second, (first | second).bit_width()) == second
  (first_sum, second_sum)
}

// Returns the position after `ticks` ticks.
pub fn Ring.after(self, ticks: u64) -> Position {
  claim result == @modulus.after(ticks) and @modulus.holds(result)

  var position: Position = 0
  for at in reverse 0..ticks.bit_width() {
    invariant position == @modulus.after(xor.high_bits(ticks, at)) and @modulus.holds(position)

    spec half = xor.high_bits(ticks, at + 1)
    prove xor.high_bits(ticks, at) == 2 * half + ((ticks >> at) & 1)
    proof {
      @modulus.multiples_add(one_tick, half, half)
      @modulus.ticks_on(2 * half)
    }

    position = @double(position)
    if (ticks >> at) & 1 == 1 { position = @modulus.tick(position) }
  }

  position
}

inline fn Ring.double(self, position: Position) -> Position {
  proved require @modulus.holds(position)
  claim result == @modulus.sum(position, position) and @modulus.holds(result)

  proof {
    @modulus.doubles(@doubling.matrix, position)
    @modulus.sum_commutes(position, position)
  }

  @doubling.apply(position)
}

inline fn Ring.accumulate(self, sum: Position, term: Position) -> Position {
  proved require @modulus.holds(sum) and @modulus.holds(term)
  claim result == @modulus.sum(sum, term) and @modulus.holds(result)

  proof @modulus.sum_commutes(term, sum)
  if sum == 0 { term } else { @add(sum, term) }
}
