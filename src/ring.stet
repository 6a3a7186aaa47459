// Arithmetic on a counter's states, without knowing how many ticks they stand for.
//
// The position after k ticks is the polynomial 1 + x + … + x^(k-1) over GF(2), modulo the ring's
// own polynomial. The textbook uses x^k, which is 1 + (x + 1) times this. But an XNOR counter can
// need one more bit for that than it has itself, and positions fit in 64 bits for every counter.

import ./carryless

// A polynomial whose highest possible term is in bit 63, so that no operation needs a mask. The
// position after no ticks is 0, and two positions are equal only if their bits are.
pub type Position = u64

pub type Degree = Int where 1 <= it <= 64

pub type Ring {
  padding: Int where 0 <= it <= 63,  // The number of unused bits at the bottom of a position.
  modulus: u64,                      // Aligned as a position is, and without its leading term.
  reciprocal: u64,                   // x^128 divided by the modulus, also without its leading term.
}

// The ring whose polynomial is x^degree + `lower_terms`.
pub fn Ring.new(degree: Degree, lower_terms: u64) -> Ring {
  padding = 64 - degree
  modulus = lower_terms << padding

  var remainder = modulus, reciprocal: u64 = 0
  for at in reverse 0..64 {
    reciprocal |= (remainder >> 63) << at
    remainder = times_x(remainder, modulus)
  }

  Ring { padding, modulus, reciprocal }
}

// Converts from a polynomial whose bit i is the coefficient of x^i.
pub fn Ring.position(self, coefficients: u64) -> Position { coefficients << @padding }

pub fn Ring.coefficients(self, position: Position) -> u64 { position >> @padding }

pub fn Ring.one_tick(self) -> Position { u64(1) << @padding }

// Returns the position one tick later.
pub inline fn Ring.tick(self, position: Position) -> Position {
  times_x(position, @modulus) ^ @one_tick()
}

// Given the positions after j and k ticks, returns the one after j + k.
pub fn Ring.add(self, a: Position, b: Position) -> Position {
  factor = @coefficients(a)
  product = @reduce(carryless.high(factor, b), carryless.low(factor, b))
  a ^ b ^ product ^ times_x(product, @modulus)
}

// The same as adding a position to itself, but faster.
fn Ring.double(self, position: Position) -> Position {
  // The square has the padding twice.
  (high, low) = carryless.square(position)
  square = @reduce(high >> @padding, (low >> @padding) | ((high <<% 1) <<% (63 - @padding)))
  square ^ times_x(square, @modulus)
}

// Given the position after k ticks, returns the one after k * count.
pub fn Ring.times(self, position: Position, count: u64) -> Position {
  @times_both(position, count, 0).0
}

// Returns `times` for two counts, which share their doublings.
pub fn Ring.times_both(self, position: Position, first: u64, second: u64) -> (Position, Position) {
  var doubled = position, first_sum: Position = 0, second_sum: Position = 0
  for at in 0..(first | second).bit_width() {
    if at > 0 { doubled = @double(doubled) }
    if (first >> at) & 1 == 1 { first_sum = @accumulate(first_sum, doubled) }
    if (second >> at) & 1 == 1 { second_sum = @accumulate(second_sum, doubled) }
  }

  (first_sum, second_sum)
}

// Returns the position after `ticks` ticks.
pub fn Ring.after(self, ticks: u64) -> Position {
  var position: Position = 0
  for at in reverse 0..ticks.bit_width() {
    position = @double(position)
    if (ticks >> at) & 1 == 1 { position = @tick(position) }
  }

  position
}

inline fn Ring.accumulate(self, sum: Position, term: Position) -> Position {
  if sum == 0 { term } else { @add(sum, term) }
}

// Barrett reduction, which is exact for polynomials.
inline fn Ring.reduce(self, high: u64, low: u64) -> u64 {
  quotient = high ^ carryless.high(high, @reciprocal)
  low ^ carryless.low(quotient, @modulus)
}

inline fn times_x(polynomial: u64, modulus: u64) -> u64 {
  (polynomial <<% 1) ^ (modulus & (0 -% (polynomial >> 63)))
}
