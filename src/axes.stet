// What a pair of digits stands for, as src/basis.stet describes. Only claims read an Axes.

import ./field { Element, Field }
import ./math/numbers
import ./math/xor { fits, low_bits }
import ./matrix { Matrix }

// q is 2^digit_bits.
pub type DigitBits = Int where 1 <= it <= 16

pub type Axes {
  pub readonly field: Field,
  pub readonly stride: Int,  // The pairs' generator is x^stride.
  pub readonly digit_bits: DigitBits,
  pub readonly axis: Element,
  pub readonly digits: Matrix,  // From a digit to its element.
}
  claim is_stride(@field, @stride, @digit_bits)
  claim @field.holds(@axis) and @field.squared(@axis, @digit_bits) == @axis ^ 1
  claim @field.holds_all(@digits)

// Whether x^stride has the order q^2 - 1.
pub spec fn is_stride(field: Field, stride: Int, digit_bits: DigitBits) -> Bool {
  opaque
  stride >= 1 and stride * (((1 << digit_bits) + 1) * ((1 << digit_bits) - 1)) == field.period()
}

pub fn Axes.new(
  field: Field,
  stride: Int,
  digit_bits: DigitBits,
  axis: Element,
  digits: Matrix,
) -> Axes {
  proved require is_stride(field, stride, digit_bits) and field.holds_all(digits)
  proved require field.holds(axis) and field.squared(axis, digit_bits) == axis ^ 1

  Axes { field, stride, digit_bits, axis, digits }
}

// q - 1, which is also the last digit.
pub spec fn Axes.scales(self) -> Int { (1 << @digit_bits) - 1 }

pub spec fn Axes.circle(self) -> Int { @scales() + 2 }

pub spec fn Axes.order(self) -> Int { @circle() * @scales() }

pub spec fn Axes.times(self, a: Element, b: Element) -> Element { @field.times(a, b) }

pub spec fn Axes.power(self, logarithm: Int) -> Element {
  opaque
  @field.exp(@stride * logarithm)
}

// The digits other than 0 are these powers.
pub spec fn Axes.scale(self, logarithm: Int) -> Element {
  opaque
  @power(@circle() * logarithm)
}

pub spec fn Axes.digit(self, digit: u16) -> Element { @digits.value(digit) }

pub spec fn Axes.is_digit(self, digit: u16, logarithm: Int) -> Bool {
  1 <= digit <= @scales() and @digit(digit) == @scale(logarithm)
}

pub spec fn Axes.at(self, low: Element, high: Element) -> Element {
  opaque
  @times(low, @axis) ^ @times(high, @axis ^ 1)
}

pub spec fn Axes.value(self, low: u16, high: u16) -> Element { @at(@digit(low), @digit(high)) }

// Whether those are two digits, and they stand for the element.
pub spec fn Axes.is_pair(self, low: u16, high: u16, element: Element) -> Bool {
  low <= @scales() and high <= @scales() and @value(low, high) == element
}

// The same, for digits that lie side by side in lanes of a word.
pub spec fn Axes.is_in_lanes(self, bits: u64, lane_bits: DigitBits, element: Element) -> Bool {
  fits(bits, 2 * lane_bits)
    and @is_pair(u16.wrap(low_bits(bits, lane_bits)), u16.wrap(bits >> lane_bits), element)
}

pub spec fn Axes.in_lanes(self, bits: u64, lane_bits: DigitBits) -> Element {
  @value(u16.wrap(low_bits(bits, lane_bits)), u16.wrap(bits >> lane_bits))
}

// Whether four lanes hold pairs a and b, and the element is a + b * axis.
pub spec fn Axes.is_split(
  self,
  bits: u64,
  lane_bits: DigitBits,
  axis: Element,
  element: Element,
) -> Bool {
  opaque
  (a, b) = (low_bits(bits, 2 * lane_bits), bits >> (2 * lane_bits))
  @is_in_lanes(a, lane_bits, @in_lanes(a, lane_bits))
    and @is_in_lanes(b, lane_bits, @in_lanes(b, lane_bits))
    and element == @in_lanes(a, lane_bits) ^ @times(@in_lanes(b, lane_bits), axis)
}

pub spec fn Axes.norm(self) -> Element { @times(@axis, @axis ^ 1) }

pub spec fn Axes.is_norm(self, digit: u16) -> Bool {
  digit <= @scales() and @digit(digit) == @norm()
}

pub proof fn Axes.has_sizes(self) {
  claim @order() == (1 << (2 * @digit_bits)) - 1 and 1 <= @scales() <= 0xffff
  claim @stride >= 1 and @stride * @order() == @field.period()
}

pub proof fn Axes.power_is_exp(self, logarithm: Int) {
  claim @power(logarithm) == @field.exp(@stride * logarithm)
  claim @field.holds(@power(logarithm)) and @power(logarithm) != 0 and @power(0) == 1

  @field.exp_is_state(@stride * logarithm)
}

pub proof fn Axes.powers_multiply(self, j: Int, k: Int) {
  claim @times(@power(j), @power(k)) == @power(j + k)

  @field.exps_multiply(@stride * j, @stride * k)
}

pub proof fn Axes.power_wraps(self, logarithm: Int, other: Int, turns: Int) {
  require logarithm == other + turns * @order()
  claim @power(logarithm) == @power(other)

  @field.exp_wraps(@stride * logarithm, @stride * other, turns)
}

pub proof fn Axes.power_reduces(self, logarithm: Int) {
  claim @order() >= 3 and @power(logarithm.floor_mod(@order())) == @power(logarithm)

  @power_wraps(logarithm, logarithm.floor_mod(@order()), logarithm.floor_div(@order()))
}

pub proof fn Axes.scale_is_power(self, logarithm: Int) {
  claim @scale(logarithm) == @power(@circle() * logarithm)
  claim @field.holds(@scale(logarithm)) and @scale(logarithm) != 0 and @scale(0) == 1

  @power_is_exp(@circle() * logarithm)
}

pub proof fn Axes.scales_multiply(self, j: Int, k: Int) {
  claim @times(@scale(j), @scale(k)) == @scale(j + k)

  @powers_multiply(@circle() * j, @circle() * k)
}

pub proof fn Axes.scale_wraps(self, logarithm: Int, other: Int, turns: Int) {
  require logarithm == other + turns * @scales()
  claim @scale(logarithm) == @scale(other)

  @power_wraps(@circle() * logarithm, @circle() * other, turns)
}

pub proof fn Axes.scales_differ(self, j: Int, k: Int) {
  require 0 <= j < k < @scales()
  claim @scale(j) != @scale(k)

  @has_sizes()
  step = @stride * @circle()
  prove 0 <= step * j < step * k < @field.period()
  if @scale(j) == @scale(k) { @field.exp_is_one_to_one(step * j, step * k) }
}

pub proof fn Axes.scales_power(self, logarithm: Int, scale: Int) {
  claim @times(@power(logarithm), @scale(scale)) == @power(logarithm + @circle() * scale)

  @powers_multiply(logarithm, @circle() * scale)
}

// If an element, scaled, is a power, this is the power that it is.
pub proof fn Axes.unscales(self, element: Element, scale: Int, logarithm: Int) {
  require @field.holds(element), @times(element, @scale(scale)) == @power(logarithm)
  claim element == @power(logarithm - @circle() * scale)

  @scale_is_power(scale)
  @scale_is_power(-scale)
  @scales_multiply(scale, -scale)
  @scales_power(logarithm, -scale)
  @field.is_ring(element, @scale(scale), @scale(-scale))
}

pub proof fn Axes.digits_add(self, a: u16, b: u16) {
  claim @digit(a ^ b) == @digit(a) ^ @digit(b) and @digit(0) == 0
  claim @field.holds(@digit(a)) and @field.holds(@digit(b))
  claim if a <= @scales() and b <= @scales() { a ^ b <= @scales() }

  @digits.adds(a, b)
  @field.holds_answer(@digits, a)
}

pub proof fn Axes.holds_point(self, low: Element, high: Element) {
  claim @field.holds(@at(low, high)) and @at(0, 0) == 0 and @field.holds(@axis ^ 1)

  @field.x_is_exp()
  @field.modulus.holds_sum(@axis, 1)
  @field.modulus.product_holds(low, @axis)
  @field.modulus.product_holds(high, @axis ^ 1)
  @field.modulus.holds_sum(@times(low, @axis), @times(high, @axis ^ 1))
  @field.is_ring(@axis, @axis, @axis)
  @field.is_ring(@axis ^ 1, @axis, @axis)
}

pub proof fn Axes.points_add(self, a: Element, b: Element, c: Element, d: Element) {
  claim @at(a ^ c, b ^ d) == @at(a, b) ^ @at(c, d)

  @field.modulus.distributes(a, c, @axis)
  @field.modulus.distributes(b, d, @axis ^ 1)
}

pub proof fn Axes.point_scales(self, low: Element, high: Element, factor: Element) {
  require @field.holds(low), @field.holds(high), @field.holds(factor)
  claim @at(@times(low, factor), @times(high, factor)) == @times(@at(low, high), factor)

  @holds_point(low, high)
  @field.factors_trade(high, factor, @axis ^ 1)
  @field.modulus.distributes(@times(low, @axis), @times(high, @axis ^ 1), factor)
}

// The ratio of a pair's digits, and the high one as its scale.
pub proof fn Axes.splits(self, low: Int, high: Int, ratio: Int) {
  require low == ratio + high or low + @scales() == ratio + high
  claim @at(@scale(low), @scale(high)) == @times(@at(@scale(ratio), 1), @scale(high))

  @scale_is_power(ratio)
  @scale_is_power(high)
  @point_scales(@scale(ratio), 1, @scale(high))
  @scales_multiply(0, high)
  @scale_wraps(low + @scales(), low, 1)
}

pub proof fn Axes.splits_on_axes(self, scale: Int) {
  claim @at(@scale(scale), 0) == @times(@at(1, 0), @scale(scale))
  claim @at(0, @scale(scale)) == @times(@at(0, 1), @scale(scale))

  @scale_is_power(scale)
  @field.is_ring(@scale(scale), 1, 1)
  @point_scales(1, 0, @scale(scale))
  @point_scales(0, 1, @scale(scale))
}

pub proof fn Axes.has_one(self) { claim @at(1, 1) == 1 }

// There are as many scales as there are digits other than 0.
pub proof fn Axes.has_digit(self, digits: [u16], digit: Int) {
  require digits.size >= @scales(), 1 <= digit <= @scales()
  require every logarithm, each_digit in digits { @is_digit(each_digit, logarithm) }
  claim any logarithm in 0..@scales() { digits[logarithm] == digit }

  prove every k in 0..@scales() {
    every j in 0..k { digits[j] != digits[k] }
  } by {
    @scales_differ(j, k)
  }

  numbers.is_onto(at => Int(0) + (digits.get(at) else 0) - 1, @scales(), digit - 1)
}

pub proof fn Axes.is_not_zero(self, low: u16, high: u16, logarithm: Int) {
  require @value(low, high) == @power(logarithm)
  claim low != 0 or high != 0

  @digits_add(0, 0)
  @holds_point(0, 0)
  @power_is_exp(logarithm)
}

pub proof fn Axes.scales_zero(self, scale: Int) {
  claim @times(@digit(0), @scale(scale)) == 0 and @at(0, 0) == 0
}

pub proof fn Axes.scale_reduces(self, logarithm: Int) {
  claim @scales() >= 1 and @scale(logarithm.floor_mod(@scales())) == @scale(logarithm)

  @scale_wraps(logarithm, logarithm.floor_mod(@scales()), logarithm.floor_div(@scales()))
}

pub proof fn Axes.is_stuck(self, state: u64) {
  require state <= @field.period()
  claim (@field.element_of(state) == 0) == (state == @field.stuck) and @value(0, 0) == 0

  @field.names_state(state)
}

// Where the pairs are the whole field, a state's logarithm is its count.
pub proof fn Axes.counts(self, state: u64, logarithm: u64) {
  require @stride == 1, state <= @field.period(), @power(logarithm) == @field.element_of(state)
  claim @field.is_read_as(state, logarithm % @field.period())

  @power_is_exp(logarithm)
  @field.counts(state, logarithm)
}

// Karatsuba's three products, each times `factor`.
pub proof fn Axes.multiplies(
  self,
  a: Element,
  b: Element,
  c: Element,
  d: Element,
  factor: Element,
) {
  require @field.holds(a), @field.holds(b), @field.holds(c), @field.holds(d), @field.holds(factor)

  spec crossed = @times(@times(a ^ b, @times(c ^ d, @norm())), factor)
  claim @at(@times(@times(a, c), factor) ^ crossed, @times(@times(b, d), factor) ^ crossed)
    == @times(@times(@at(a, b), @at(c, d)), factor)

  shared = @times(a ^ b, @times(c ^ d, @norm()))
  @expands_product(a, b, c, d)
  @expands_sums(a, b, c, d)
  @points_add(@times(a, c), @times(b, d), shared, shared)
  @is_on_diagonal(shared)
  @field.modulus.holds_sum(@times(a, c), shared)
  @point_scales(@times(a, c) ^ shared, @times(b, d) ^ shared, factor)
  @field.modulus.distributes(@times(a, c), shared, factor)
  @field.modulus.distributes(@times(b, d), shared, factor)
}

proof fn Axes.is_on_diagonal(self, digit: Element) {
  require @field.holds(digit)
  claim @at(digit, digit) == digit

  @field.modulus.distributes(@axis, @axis ^ 1, digit)
  prove @axis ^ (@axis ^ 1) == 1
  @field.is_ring(digit, digit, digit)
}

// The product of two digits and the norm.
spec fn Axes.normed(self, a: Element, b: Element) -> Element { @times(@times(a, b), @norm()) }

spec fn Axes.all_normed(self, a: Element, b: Element, c: Element, d: Element) -> Element {
  (@normed(a, c) ^ @normed(a, d)) ^ (@normed(b, c) ^ @normed(b, d))
}

proof fn Axes.expands_sums(self, a: Element, b: Element, c: Element, d: Element) {
  require @field.holds(c), @field.holds(d)

  spec shared = @times(a ^ b, @times(c ^ d, @norm()))
  claim shared == @all_normed(a, b, c, d) and @field.holds(shared)

  @holds_point(0, 0)
  @field.modulus.associates(a ^ b, c ^ d, @norm())
  @field.modulus.product_holds(@times(a ^ b, c ^ d), @norm())
  @field.expands(a, b, c, d)
  @field.modulus.distributes(@times(a, c) ^ @times(a, d), @times(b, c) ^ @times(b, d), @norm())
  @field.modulus.distributes(@times(a, c), @times(a, d), @norm())
  @field.modulus.distributes(@times(b, c), @times(b, d), @norm())
}

proof fn Axes.expands_product(self, a: Element, b: Element, c: Element, d: Element) {
  require @field.holds(a), @field.holds(b), @field.holds(c), @field.holds(d)
  claim @times(@at(a, b), @at(c, d)) == @at(@times(a, c), @times(b, d)) ^ @all_normed(a, b, c, d)

  (first, second) = (@axis, @axis ^ 1)
  @field.is_ring(first, second, first)
  @field.is_ring(second, first, first)
  @field.modulus.distributes(second, 1, first)
  @field.modulus.distributes(first, 1, second)

  // The axes differ by 1, so an axis times itself is the norm plus that axis.
  prove @times(first, first) == @norm() ^ first and @times(second, second) == @norm() ^ second
  @field.expands(@times(a, first), @times(b, second), @times(c, first), @times(d, second))
  @field.pairs_trade(a, first, c, first)
  @field.pairs_trade(a, first, d, second)
  @field.pairs_trade(b, second, c, first)
  @field.pairs_trade(b, second, d, second)
  @field.modulus.distributes(@norm(), first, @times(a, c))
  @field.modulus.distributes(@norm(), second, @times(b, d))
}

pub proof fn Axes.digits_sum(self, low: u16, high: u16) {
  claim @value(low, high) == @value(low, 0) ^ @value(0, high)

  @digits_add(0, 0)
  @points_add(@digit(low), 0, 0, @digit(high))
}

proof fn Axes.squares_power(self, logarithm: Int) {
  claim @field.squared(@power(logarithm), @digit_bits) == @power(logarithm * (@scales() + 1))
  claim @field.squared(0, @digit_bits) == 0

  @field.squares_exp(@stride * logarithm, @digit_bits)
}

// A digit is its own q-th power.
proof fn Axes.squares_digit(self, digit: u16, logarithm: Int) {
  require digit == 0 or @is_digit(digit, logarithm)
  claim @field.squared(@digit(digit), @digit_bits) == @digit(digit) and @field.holds(@digit(digit))

  @digits_add(digit, 0)
  @squares_power(@circle() * logarithm)
  @power_wraps(@circle() * logarithm * (@scales() + 1), @circle() * logarithm, logarithm)
}

// Swapping a pair's digits takes it to the power q.
pub proof fn Axes.swaps(self, low: u16, high: u16, of_low: Int, of_high: Int, logarithm: Int) {
  require low == 0 or @is_digit(low, of_low), high == 0 or @is_digit(high, of_high)
  require @value(low, high) == @power(logarithm)
  claim @value(high, low) == @power(logarithm * (@scales() + 1))

  @squares_digit(low, of_low)
  @squares_power(logarithm)
  @squares_point(@digit(low), @digit(high))
}

proof fn Axes.squares_point(self, low: Element, high: Element) {
  require @field.holds(low), @field.holds(high)
  claim @field.squared(@at(low, high), @digit_bits)
    == @at(@field.squared(high, @digit_bits), @field.squared(low, @digit_bits))

  @field.x_is_exp()
  @field.squares_exp(0, @digit_bits)
  @field.squaring_keeps(@axis, 1, @digit_bits)
  prove (@axis ^ 1) ^ 1 == @axis
  @field.squaring_keeps(low, @axis, @digit_bits)
  @field.squaring_keeps(high, @axis ^ 1, @digit_bits)
  @field.modulus.product_holds(low, @axis)
  @field.modulus.product_holds(high, @axis ^ 1)
  @field.squaring_keeps(@times(low, @axis), @times(high, @axis ^ 1), @digit_bits)
}
