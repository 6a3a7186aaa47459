// Words as vectors of bits, which XOR adds. Only claims use this module.

// Whether nothing is set from bit `width` on.
pub spec fn fits(bits: u64, width: Int) -> Bool { width >= 64 or width >= 0 and bits >> width == 0 }

pub proof fn sum_fits(a: u64, b: u64, width: Int) {
  require fits(a, width), fits(b, width)
  claim fits(a ^ b, width)
}

pub proof fn regroups(a: u64, b: u64, c: u64, d: u64) {
  claim (a ^ b) ^ (c ^ d) == (a ^ c) ^ (b ^ d)
}

pub spec fn unit(at: Int) -> u64 {
  if 0 <= at < 64 { u64(1) <<% at } else { 0 }
}

// The bits below bit `count`.
pub spec fn low_bits(bits: u64, count: Int) -> u64 { bits & (unit(count) -% 1) }

// The bits from bit `at` on.
pub spec fn high_bits(bits: u64, at: Int) -> u64 {
  if 0 <= at < 64 { bits >> at } else { 0 }
}

pub proof fn low_bits_add(a: u64, b: u64, count: Int) {
  require 0 <= count <= 64
  claim low_bits(a ^ b, count) == low_bits(a, count) ^ low_bits(b, count)
  claim fits(low_bits(a, count), count) and fits(low_bits(b, count), count)
  claim fits(a, count) == (low_bits(a, count) == a)
}

pub proof fn lanes_part(low: u64, high: u64, lane_bits: Int) {
  require 1 <= lane_bits <= 32, low < 1 << lane_bits, high < 1 << lane_bits

  spec both = low ^ (high <<% lane_bits)
  claim fits(both, 2 * lane_bits) and low_bits(both, lane_bits) == low and both >> lane_bits == high
}

pub proof fn next_bit(bits: u64, at: Int) {
  require 0 <= at < 64
  claim low_bits(bits, at + 1)
    == low_bits(bits, at) + if (bits >> at) & 1 == 1 { unit(at) } else { 0 }
  claim low_bits(bits, at + 1)
    == if (bits >> at) & 1 == 1 { low_bits(bits, at) ^ unit(at) } else { low_bits(bits, at) }
  claim if at > 0 { unit(at) == 2 * unit(at - 1) }
}

pub proof fn bits_add(a: u64, b: u64, at: Int) {
  claim has_bit(a ^ b, at) == (has_bit(a, at) != has_bit(b, at)) and not has_bit(0, at)
}

pub proof fn bit_of_unit(place: Int, at: Int) {
  require 0 <= place < 64
  claim has_bit(unit(place), at) == (at == place)
}

pub proof fn bit_of_shift(bits: u64, places: Int, at: Int) {
  require 0 <= places < 64, 0 <= at < 64
  claim has_bit(bits >> places, at) == has_bit(bits, at + places)
}

pub proof fn bit_of_low_bits(bits: u64, count: Int, at: Int) {
  require 0 <= count <= 64
  claim has_bit(low_bits(bits, count), at) == (at < count and has_bit(bits, at))
}

pub proof fn lowest_bit(bits: u64) {
  require bits != 0
  claim bits.trailing_zeros() < 64 and has_bit(bits, bits.trailing_zeros())
  claim every at in 0..64 {
    if at < bits.trailing_zeros() { not has_bit(bits, at) }
  }
}

pub proof fn same_bits(a: u64, b: u64, count: Int) {
  require 0 <= count <= 64, every at in 0..count { has_bit(a, at) == has_bit(b, at) }
  claim low_bits(a, count) == low_bits(b, count) and (count < 64 or a == b)

  if count == 0 { return }
  same_bits(a, b, count - 1)
  next_bit(a, count - 1)
  next_bit(b, count - 1)
}

pub spec fn total(lanes: [u64; 8]) -> u64 {
  lanes[0] ^ lanes[1] ^ lanes[2] ^ lanes[3] ^ lanes[4] ^ lanes[5] ^ lanes[6] ^ lanes[7]
}

pub spec fn is_linear(f: fn(u64) -> u64) -> Bool {
  every a: u64 {
    every b: u64 { f(a ^ b) == f(a) ^ f(b) }
  }
}

// A linear function is fixed by its answers for single bits.
pub proof fn agree(f: fn(u64) -> u64, g: fn(u64) -> u64, width: Int, input: u64) {
  require is_linear(f), is_linear(g), 0 <= width <= 64, fits(input, width)
  require every at in 0..width { f(unit(at)) == g(unit(at)) }
  decreases width
  claim f(input) == g(input)

  prove f(0 ^ 0) == f(0) ^ f(0) and g(0 ^ 0) == g(0) ^ g(0)

  if width == 0 { return }

  rest = low_bits(input, width - 1)
  top = unit(width - 1)
  agree(f, g, width - 1, rest)
  prove input == rest or input == rest ^ top
  prove f(rest ^ top) == f(rest) ^ f(top)
  prove g(rest ^ top) == g(rest) ^ g(top)
}

// The XOR of those of the first `count` columns whose bits are set.
pub spec fn combined(columns: [u64], bits: u64, count: Int) -> u64 {
  require 0 <= count <= columns.size

  if count == 0 { return 0 }
  combined(columns, bits, count - 1) ^ if has_bit(bits, count - 1) { columns[count - 1] } else { 0 }
}

pub proof fn combining_adds(columns: [u64], a: u64, b: u64, count: Int) {
  require 0 <= count <= columns.size
  claim combined(columns, a ^ b, count) == combined(columns, a, count) ^ combined(columns, b, count)

  if count == 0 { return }
  combining_adds(columns, a, b, count - 1)
  prove has_bit(a ^ b, count - 1) == (has_bit(a, count - 1) != has_bit(b, count - 1))
}

pub proof fn combining_one(columns: [u64], at: Int, count: Int) {
  require 0 <= count <= columns.size, 0 <= at < 64
  claim combined(columns, unit(at), count) == if at < count { columns[at] } else { 0 }

  if count > 0 { combining_one(columns, at, count - 1) }
}

pub proof fn combining_fits(columns: [u64], bits: u64, count: Int, width: Int) {
  require 0 <= count <= columns.size, 0 <= width, every column in columns { fits(column, width) }
  claim fits(combined(columns, bits, count), width)

  if count > 0 { combining_fits(columns, bits, count - 1, width) }
}

// The polynomial's value at `f`, applied to `vector`. Bit i is the coefficient of x^i.
pub spec fn applied(polynomial: u64, f: fn(u64) -> u64, vector: u64) -> u64 {
  opaque

  decreases polynomial

  if polynomial == 0 { return 0 }
  f(applied(polynomial >> 1, f, vector)) ^ if polynomial & 1 == 1 { vector } else { 0 }
}

pub proof fn applying_unfolds(polynomial: u64, f: fn(u64) -> u64, vector: u64) {
  require is_linear(f)
  claim applied(polynomial, f, vector)
    == with_last_term(f(applied(polynomial >> 1, f, vector)), polynomial, vector)
}

pub proof fn applying_a_unit(at: Int, f: fn(u64) -> u64, vector: u64) {
  require is_linear(f), 0 <= at < 64
  claim applied(unit(at), f, vector)
    == if at == 0 { vector } else { f(applied(unit(at - 1), f, vector)) }

  prove unit(at) >> 1 == unit(at - 1) and (unit(at) & 1 == 1) == (at == 0)
}

pub proof fn applying_adds(a: u64, b: u64, f: fn(u64) -> u64, vector: u64) {
  require is_linear(f)
  decreases a
  claim applied(a ^ b, f, vector) == applied(a, f, vector) ^ applied(b, f, vector)

  if a == 0 {
    prove a ^ b == b
    return
  }

  applying_adds(a >> 1, b >> 1, f, vector)
  applying_unfolds(a, f, vector)
  applying_unfolds(b, f, vector)
  applying_unfolds(a ^ b, f, vector)
  prove (a ^ b) >> 1 == (a >> 1) ^ (b >> 1)
  (of_a, of_b) = (f(applied(a >> 1, f, vector)), f(applied(b >> 1, f, vector)))
  prove f(applied((a ^ b) >> 1, f, vector)) == of_a ^ of_b
  last_terms_add(a, b, of_a, of_b, vector)
}

// The last step of Horner's rule.
pub spec fn with_last_term(sum: u64, polynomial: u64, vector: u64) -> u64 {
  opaque
  sum ^ if polynomial & 1 == 1 { vector } else { 0 }
}

proof fn last_terms_add(a: u64, b: u64, of_a: u64, of_b: u64, vector: u64) {
  claim with_last_term(of_a ^ of_b, a ^ b, vector)
    == with_last_term(of_a, a, vector) ^ with_last_term(of_b, b, vector)
}

// A linear function that commutes with `f` commutes with any polynomial in it.
pub proof fn applying_commutes(polynomial: u64, f: fn(u64) -> u64, g: fn(u64) -> u64, vector: u64) {
  require is_linear(g), every input: u64 { g(f(input)) == f(g(input)) }
  decreases polynomial
  claim g(applied(polynomial, f, vector)) == applied(polynomial, f, g(vector))

  prove g(0 ^ 0) == g(0) ^ g(0)

  if polynomial == 0 { return }
  applying_commutes(polynomial >> 1, f, g, vector)
  rest = f(applied(polynomial >> 1, f, vector))
  prove g(rest ^ vector) == g(rest) ^ g(vector)
}

pub proof fn applying_to_a_sum(polynomial: u64, f: fn(u64) -> u64, a: u64, b: u64) {
  require is_linear(f)
  decreases polynomial
  claim applied(polynomial, f, a ^ b) == applied(polynomial, f, a) ^ applied(polynomial, f, b)

  if polynomial == 0 { return }
  applying_to_a_sum(polynomial >> 1, f, a, b)
  (of_a, of_b) = (f(applied(polynomial >> 1, f, a)), f(applied(polynomial >> 1, f, b)))
  last_vectors_add(polynomial, of_a, of_b, a, b)
}

proof fn last_vectors_add(polynomial: u64, of_a: u64, of_b: u64, a: u64, b: u64) {
  claim with_last_term(of_a ^ of_b, polynomial, a ^ b)
    == with_last_term(of_a, polynomial, a) ^ with_last_term(of_b, polynomial, b)
}
