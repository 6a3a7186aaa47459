// The factor Q + 1 of a period of Q^2 - 1, where each element is a + b * axis for pairs a and b.
//
// Multiplying an element by a pair doesn't change its ticks' remainder by Q + 1. So a remainder
// other than 0 is a point, ratio + axis, where the ratio is a / b.
//
// An element's trace is b, and its norm is the pair that's its power Q + 1. Its key is the
// logarithm of trace^2 / norm, which depends only on its point. Two points share a key just if
// their remainders are opposite, and doubling a remainder rotates its key.

import ./affine { Affine }
import ./axes { Axes }
import ./basis { Pair, QuarterBasis }
import ./byte_map { ByteMap }
import ./field { Element, Field }
import ./math/xor { fits, low_bits }
import ./pairs { Pairs }
import ./pattern { Width }

// The exponent 1 + 2^second, or 1 + 2^second + 2^third.
pub data SparseExponent { second: Int, third: Int? }

pub fn SparseExponent.value(self) -> u64 {
  1 + (u64(1) << @second) + if @third is some(third) { u64(1) << third } else { 0 }
}

pub data Point { ratio: Pair, key: u32 }

pub type Circle {
  pub readonly pairs: Pairs,
  to_pairs: ByteMap,  // From a state to a and b.
  exponent: u32,      // Modulo Q - 1.

  // From a ratio. The trace of a point's power is an affine term, plus the product of two more if
  // the exponent has a third bit.
  to_norm_and_term: ByteMap,
  to_factors: ByteMap?,
}
  claim @pairs.is_full()
    and @pairs.axes.field.width == 4 * @pairs.digit_bits
    and @exponent < @pairs.order.value
  claim @pairs.order.value * (@pairs.order.value + 2) == @pairs.axes.field.period()
  claim 2 * @pairs.logarithm_limit() + 3 * @pairs.order.value
    < @pairs.order.value * (@pairs.order.value + 1)
  claim gives_pairs(@pairs.axes, @to_pairs.function)
    and finds_stuck(@pairs.axes.field, @to_pairs.function)
  claim gives_pairs(@pairs.axes, @to_norm_and_term.function)
  claim if @to_factors is some(map) { gives_pairs(@pairs.axes, map.function) }

pub spec fn Circle.field(self) -> Field { @pairs.axes.field }

// Q + 1
pub spec fn Circle.size(self) -> Int { @pairs.order.value + 2 }

pub spec fn Circle.holds(self, point: Point) -> Bool {
  @pairs.holds(point.ratio) and point.key <= @pairs.order.value
}

pub fn bytes_for(width: Width, exponent: SparseExponent) -> Int {
  ratio_maps = if exponent.third is none { 1 } else { 2 }
  pairs.bytes_for(width / 4)
    + byte_map.bytes_for(width)
    + ratio_maps * byte_map.bytes_for(width / 2)
}

pub fn Circle.bytes(self) -> Int {
  @pairs.bytes() + @to_pairs.bytes() + @to_norm_and_term.bytes() + (@to_factors?.bytes() else 0)
}

// Returns none if a check on the tables fails, which none should.
pub fn Circle.of(field: Field, exponent: SparseExponent) -> Circle? {
  proved require field.width >= 8
  claim if result is some(circle) {
    circle.field() == field and circle.bytes() == bytes_for(field.width, exponent)
  }

  basis = try QuarterBasis.of(field)
  to_pairs = ByteMap(basis.of_states(field, 16))
  proof splits_states(basis.pairs.axes, basis.axis, to_pairs.function)
  to_norm_and_term = ratio_map(basis, Affine.of_function(field.width / 2, bits => {
    point = point_at(basis, bits)
    norm = change(field, point, 1)
    other = if exponent.third is some(third) { norm ^ change(field, point, third) } else { 0 }
    packed(basis, norm, 1 ^ change(field, point, exponent.second) ^ other)
  }))

  var to_factors: ByteMap? = none
  if exponent.third is some(third) {
    to_factors = ratio_map(basis, Affine.of_function(field.width / 2, bits => {
      point = point_at(basis, bits)
      packed(basis, change(field, point, exponent.second), change(field, point, third))
    }))
  }

  pairs = try Pairs.of(basis.pairs)
  proof has_room(basis.pairs.axes)
  reduced = u32(exponent.value() % pairs.order.value)
  Circle { pairs, to_pairs, exponent: reduced, to_norm_and_term, to_factors }
}

pub proof fn Circle.has_size(self) { claim @size() == (1 << (@field().width / 2)) + 1 }

proof fn has_room(axes: Axes) {
  spec order = axes.order()

  require axes.digit_bits >= 2, axes.stride == order + 2

  claim order >= 15 and order * (order + 2) == axes.field.period()
  claim 2 * (order * axes.circle()) + 3 * order < order * (order + 1)
}

// What some doublings add to a point's ratio.
fn change(field: Field, point: Element, doublings: Int) -> Element {
  point ^ field.power(point, u64(1) << doublings)
}

fn point_at(basis: QuarterBasis, packed_ratio: u64) -> Element {
  basis.pairs.to_element.apply(packed_ratio) ^ basis.axis
}

fn packed(basis: QuarterBasis, first: Element, second: Element) -> u64 {
  pairs = basis.pairs
  pairs.pack(pairs.pair(first)) | (pairs.pack(pairs.pair(second)) << (2 * pairs.digit_bits))
}

// `function` gives two packed pairs.
fn ratio_map(basis: QuarterBasis, function: Affine) -> ByteMap {
  claim gives_pairs(basis.pairs.axes, result.function)
    and result.bytes() == byte_map.bytes_for(function.linear.width)

  spread = function.then(basis.spreading(16))
  prove every input: u64 { are_pairs(basis.pairs.axes, spread.next(input)) } by {
    is_apart(
      basis.pairs.axes,
      basis.axis,
      spread.next(input),
      basis.to_element.value(function.next(input)),
    )
  }

  ByteMap(spread)
}

inline fn apart(bits: u64) -> (Pair, Pair) { (Pair.of_bits(bits), Pair.of_bits(bits >> 32)) }

spec fn are_pairs(axes: Axes, bits: u64) -> Bool {
  (first, second) = apart(bits)
  max(max(first.low, first.high), max(second.low, second.high)) <= axes.scales()
}

spec fn gives_pairs(axes: Axes, function: Affine) -> Bool {
  opaque
  every input: u64 { are_pairs(axes, function.next(input)) }
}

spec fn finds_stuck(field: Field, function: Affine) -> Bool {
  opaque
  function.linear.width == field.width and every state: u64 {
    state > field.period() or (function.next(state) == 0) == (state == field.stuck)
  }
}

proof fn is_apart(axes: Axes, axis: Element, bits: u64, element: Element) {
  require axes.is_split(bits, 16, axis, element), axes.field.holds(axis)
  claim are_pairs(axes, bits) and (bits != 0 or element == 0)

  axes.is_stuck(0)
  axes.field.is_ring(axis, axis, axis)
}

proof fn splits_states(axes: Axes, axis: Element, function: Affine) {
  require function.linear.width == axes.field.width,
    function.next(axes.field.stuck) == 0,
    axes.field.holds(axis)
  require every state: u64 {
    axes.is_split(function.next(state), 16, axis, axes.field.element_of(state))
  }

  claim gives_pairs(axes, function) and finds_stuck(axes.field, function)

  prove every state: u64 {
    are_pairs(axes, function.next(state))
      and (state > axes.field.period() or function.next(state) != 0 or state == axes.field.stuck)
  } by {
    is_apart(axes, axis, function.next(state), axes.field.element_of(state))
    if state <= axes.field.period() { axes.is_stuck(state) }
  }
}

inline fn Circle.pairs_from(self, map: ByteMap, input: u64) -> (Pair, Pair) {
  proved require gives_pairs(@pairs.axes, map.function)
  claim @pairs.holds(result.0) and @pairs.holds(result.1)
  claim if fits(input, map.function.linear.width) { result == apart(map.function.next(input)) }
  claim never panics

  bits = map.apply(input)
  apart(bits)
}

// Returns a state's a and b.
pub inline fn Circle.split(self, state: u64) -> (Pair, Pair) {
  claim @pairs.holds(result.0) and @pairs.holds(result.1)
  claim if state <= @field().period() {
    (result.0.is_zero() and result.1.is_zero()) == (state == @field().stuck)
  }

  claim never panics

  spec bits = @to_pairs.function.next(state)
  prove (apart(bits).0.is_zero() and apart(bits).1.is_zero()) == (bits == 0)
  proof @field().holds_up_to_period(state)
  @pairs_from(@to_pairs, state)
}

// The state's remainder can't be 0.
pub fn Circle.point(self, state: u64) -> Point {
  claim @holds(result)

  (a, b) = @split(state)
  ratio = @pairs.divide(a, b, @pairs.logarithm(b))
  Point { ratio, key: @key_by_norm(@norm_and_power_trace(ratio).0) }
}

// Returns a point's norm, and the trace of its power by the exponent.
pub inline fn Circle.norm_and_power_trace(self, ratio: Pair) -> (Pair, Pair) {
  claim @pairs.holds(result.0) and @pairs.holds(result.1)
  claim never panics

  input = u64(ratio.low) | (u64(ratio.high) << @pairs.digit_bits)
  (norm, term) = @pairs_from(@to_norm_and_term, input)
  to_factors = @to_factors else return (norm, term)
  (first, second) = @pairs_from(to_factors, input)
  (norm, @pairs.add(term, @pairs.multiply(first, second)))
}

// A point's own trace is 1, so its key only takes its norm. This gives Q - 1 for 0.
pub inline fn Circle.key_by_norm(self, norm: Pair) -> u32 {
  proved require @pairs.holds(norm)
  claim result <= @pairs.order.value
  claim Pairs.logarithm.calls.size <= 1
  claim never panics

  @pairs.order.value - @pairs.order.reduce(@pairs.logarithm(norm))
}

// The key of a product of up to three points, given its trace and the sum of their keys.
pub inline fn Circle.product_key(self, trace: Pair, keys: u64) -> u32 {
  proved require @pairs.holds(trace) and keys <= 3 * @pairs.order.value
  claim Pairs.logarithm.calls.size <= 1
  claim never panics

  @pairs.order.reduce(2 * @pairs.logarithm(trace) + keys)
}

pub inline fn Circle.power_key(self, power_trace: Pair, key: u32) -> u32 {
  proved require @pairs.holds(power_trace) and key <= @pairs.order.value
  claim Pairs.logarithm.calls.size <= 1
  claim never panics

  @product_key(power_trace, @pairs.order.reduce(u64(key) * @exponent))
}

// The trace of the product of two points.
pub inline fn Circle.product_trace(self, first: Point, second: Point) -> Pair {
  proved require @holds(first) and @holds(second)
  claim @pairs.holds(result)
  claim never panics

  @pairs.add(@pairs.add(first.ratio, second.ratio), Pair { low: 1, high: 1 })
}
