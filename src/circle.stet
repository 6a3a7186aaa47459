// The factor Q + 1 of a period of Q^2 - 1, where each element is a + b * axis for pairs a and b.
//
// Multiplying an element by a pair doesn't change its ticks' remainder by Q + 1. So a remainder
// other than 0 is a point, ratio + axis, where the ratio is a / b.
//
// An element's trace is b, and its norm is the pair that's its power Q + 1. Its key is the
// logarithm of trace^2 / norm, which depends only on its point. Two points share a key just if
// their remainders are opposite, and doubling a remainder rotates its key.

import ./affine { Affine }
import ./basis { Pair, QuarterBasis }
import ./byte_map { ByteMap }
import ./field { Element, Field }
import ./pairs { Pairs }
import ./pattern { Width }

// The exponent 1 + 2^second, or 1 + 2^second + 2^third.
pub data SparseExponent { second: Int, third: Int? }

pub fn SparseExponent.value(self) -> u64 {
  1 + (u64(1) << @second) + if @third is some(third) { u64(1) << third } else { 0 }
}

pub data Point { ratio: Pair, key: u32 }

pub type Circle {
  pub readonly pairs: Pairs,
  to_pairs: ByteMap,  // From a state to a and b.
  exponent: u32,      // Modulo Q - 1.

  // From a ratio. The trace of a point's power is an affine term, plus the product of two more if
  // the exponent has a third bit.
  to_norm_and_term: ByteMap,
  to_factors: ByteMap?,
}

pub fn bytes_for(width: Width, exponent: SparseExponent) -> Int {
  ratio_maps = if exponent.third is none { 1 } else { 2 }
  pairs.bytes_for(width / 4)
    + byte_map.bytes_for(width)
    + ratio_maps * byte_map.bytes_for(width / 2)
}

pub fn Circle.bytes(self) -> Int {
  @pairs.bytes() + @to_pairs.bytes() + @to_norm_and_term.bytes() + (@to_factors?.bytes() else 0)
}

pub fn Circle.of(field: Field, exponent: SparseExponent) -> Circle? {
  claim if result is some(circle) { circle.bytes() == bytes_for(field.width, exponent) }

  basis = try QuarterBasis.of(field)
  to_pairs = ByteMap(basis.of_states(field, 16))
  to_norm_and_term = ratio_map(basis, point => {
    norm = change(field, point, 1)
    other = if exponent.third is some(third) { norm ^ change(field, point, third) } else { 0 }
    (norm, 1 ^ change(field, point, exponent.second) ^ other)
  })

  to_factors = exponent.third.map(third => ratio_map(basis, point => {
    (change(field, point, exponent.second), change(field, point, third))
  }))

  pairs = try Pairs.of(basis.pairs)
  reduced = u32(exponent.value() % pairs.order.value)
  Circle { pairs, to_pairs, exponent: reduced, to_norm_and_term, to_factors }
}

// What some doublings add to a point's ratio.
fn change(field: Field, point: Element, doublings: Int) -> Element {
  point ^ field.power(point, u64(1) << doublings)
}

fn ratio_map(basis: QuarterBasis, of_point: fn(Element) -> (Element, Element)) -> ByteMap {
  half = 2 * basis.pairs.digit_bits
  ByteMap(Affine.of_function(half, bits => {
    (first, second) = of_point(basis.pairs.to_element.apply(bits) ^ basis.axis)
    side_by_side((basis.pairs.pair(first), basis.pairs.pair(second)))
  }))
}

fn side_by_side(both: (Pair, Pair)) -> u64 { both.0.bits() | (both.1.bits() << 32) }

inline fn apart(bits: u64) -> (Pair, Pair) { (Pair.of_bits(bits), Pair.of_bits(bits >> 32)) }

// Returns a state's a and b.
pub inline fn Circle.split(self, state: u64) -> (Pair, Pair) { apart(@to_pairs.apply(state)) }

// The state's remainder can't be 0.
pub fn Circle.point(self, state: u64) -> Point {
  (a, b) = @split(state)
  ratio = @pairs.divide(a, b, @pairs.logarithm(b))
  Point { ratio, key: @key_by_norm(@norm_and_power_trace(ratio).0) }
}

// Returns a point's norm, and the trace of its power by the exponent.
pub inline fn Circle.norm_and_power_trace(self, ratio: Pair) -> (Pair, Pair) {
  packed = u64(ratio.low) | (u64(ratio.high) << @pairs.digit_bits)
  (norm, term) = apart(@to_norm_and_term.apply(packed))
  to_factors = @to_factors else return (norm, term)
  (first, second) = apart(to_factors.apply(packed))
  (norm, term.plus(@pairs.multiply(first, second)))
}

// A point's own trace is 1, so its key only takes its norm. This gives Q - 1 for 0.
pub inline fn Circle.key_by_norm(self, norm: Pair) -> u32 {
  @pairs.order.value - @pairs.order.reduce(@pairs.logarithm(norm))
}

// The key of a product of up to three points, given its trace and the sum of their keys.
pub inline fn Circle.product_key(self, product_trace: Pair, keys: u64) -> u32 {
  @pairs.order.reduce(2 * @pairs.logarithm(product_trace) + keys)
}

pub inline fn Circle.power_key(self, power_trace: Pair, key: u32) -> u32 {
  @product_key(power_trace, @pairs.order.reduce(u64(key) * @exponent))
}

// The trace of the product of two points.
pub inline fn Point.trace_with(self, other: Point) -> Pair {
  @ratio.plus(other.ratio).plus(Pair { low: 1, high: 1 })
}
