// Arithmetic on a counter's states, without knowing how many ticks they stand for.
//
// The position after k ticks is the polynomial 1 + x + … + x^(k-1) over GF(2), modulo the ring's
// own polynomial. The textbook uses x^k, which is 1 + (x + 1) times this. But an XNOR counter can
// need one more bit for that than it has itself, and positions fit in 64 bits for every counter.

import cost
import ./carryless
import ./linear { LinearMap }
import ./matrix { Matrix }

// Bit i is the coefficient of x^i. The position after no ticks is 0.
pub type Position = u64

pub const one_tick: Position = 1

// For each of 64 bits, a doubling and two sums.
pub const multiplying_steps = 64 * (1 + 3 * 16)

pub type Degree = Int where 1 <= it <= 64

pub type Modulus {
  pub readonly degree: Degree,
  terms: u64,  // With the leading term, unless that's x^64.
}

// The polynomial x^degree + `lower_terms`.
pub fn Modulus.new(degree: Degree, lower_terms: u64) -> Modulus {
  Modulus { degree, terms: (u64(2) <<% (degree - 1)) | lower_terms }
}

// Returns the position one tick later.
pub inline fn Modulus.tick(self, position: Position) -> Position { @times_x(position) ^ 1 }

inline fn Modulus.times_x(self, polynomial: u64) -> u64 {
  (polynomial <<% 1) ^ (@terms & (0 -% (polynomial >> (@degree - 1))))
}

pub type Ring {
  pub readonly modulus: Modulus,
  doubling: LinearMap,  // Adds a position to itself, which multiplies its square by x + 1.
  overflow: LinearMap,  // Reduces the terms of a product from x^degree up.
}

pub fn Ring.new(modulus: Modulus) -> Ring {
  degree = modulus.degree
  two_ticks = modulus.tick(one_tick)
  leading_term = modulus.times_x(u64(1) << (degree - 1))
  Ring {
    modulus,
    doubling: LinearMap(
      Matrix.of_sequence(degree, two_ticks, column => modulus.times_x(modulus.times_x(column)))
    ),
    overflow: LinearMap(
      Matrix.of_sequence(degree, leading_term, column => modulus.times_x(column))
    ),
  }
}

pub fn Ring.bytes(self) -> Int { @doubling.bytes() + @overflow.bytes() }

// Given the positions after j and k ticks, returns the one after j + k.
pub simd fn Ring.add(self, a: Position, b: Position) -> Position {
  claim cost.steps() <= 16

  (excess, low) = carryless.split_product(a, b, @modulus.degree)
  product = low ^ @overflow.apply(excess)
  a ^ b ^ product ^ @modulus.times_x(product)
}

// Given the position after k ticks, returns the one after k * count.
pub fn Ring.times(self, position: Position, count: u64) -> Position {
  @times_both(position, count, 0).0
}

// Returns `times` for two counts, which share their doublings.
pub fn Ring.times_both(self, position: Position, first: u64, second: u64) -> (Position, Position) {
  claim cost.steps() <= multiplying_steps

  var doubled = position, first_sum: Position = 0, second_sum: Position = 0
  for at in 0..(first | second).bit_width() {
    if at > 0 { doubled = @doubling.apply(doubled) }
    if (first >> at) & 1 == 1 { first_sum = @accumulate(first_sum, doubled) }
    if (second >> at) & 1 == 1 { second_sum = @accumulate(second_sum, doubled) }
  }

  (first_sum, second_sum)
}

// Returns the position after `ticks` ticks.
pub fn Ring.after(self, ticks: u64) -> Position {
  var position: Position = 0
  for at in reverse 0..ticks.bit_width() {
    position = @doubling.apply(position)
    if (ticks >> at) & 1 == 1 { position = @modulus.tick(position) }
  }

  position
}

inline fn Ring.accumulate(self, sum: Position, term: Position) -> Position {
  if sum == 0 { term } else { @add(sum, term) }
}
