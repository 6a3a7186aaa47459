// Writes each element of a field of q^2 elements as a pair of digits, from its subfield of q.
//
// The pair (low, high) stands for low * axis + high * (axis + 1). The two axes are each other's
// q-th powers, so swapping the digits multiplies the logarithm by q. Scaling both digits adds a
// multiple of q + 1 to it. So the ratio of the digits, called the pair's direction, gives the
// logarithm's remainder by the factor q + 1, and their scale gives what's left, in the factor
// q - 1.

import ./affine { Affine }
import ./axes { Axes, DigitBits, is_stride }
import ./field { Element, Field, x }
import ./math/xor { fits, low_bits, unit }
import ./matrix { Matrix }
import ./pattern { all_bits }
import ./remainders { HalfWidth }

part proofs/basis

pub data Pair { low: u16, high: u16 }

// Reads a pair from the low 32 bits.
pub inline fn Pair.of_bits(bits: u64) -> Pair {
  Pair { low: u16.wrap(bits), high: u16.wrap(bits >> 16) }
}

pub inline fn Pair.is_zero(self) -> Bool { @low | @high == 0 }

pub type Basis {
  pub readonly digit_bits: DigitBits,
  pub readonly norm: u16,  // The product of the axes, which is a digit.
  feedback: u16,           // What a bit that's shifted out of a digit stands for.
  // The matrices' pairs are packed, with no gap between the digits.
  pub readonly to_element: Matrix,
  to_pair: Matrix,
  times_generator: Matrix,
  pub readonly axes: ProofOnly<Axes>,
}
  claim @axes.digit_bits == @digit_bits and @to_element.width == 2 * @digit_bits
  claim @axes.is_norm(@norm) and steps_digits(@axes, @feedback) and @axes.digit(1) == 1
  claim unpacks(@axes, @to_element) and @axes.field.holds_all(@to_element)
  claim inverts(@to_pair, @to_element)
  claim steps_powers(@axes, @to_element, @times_generator)

// For the whole of a field. Returns none if its width is odd or over 32.
pub fn Basis.whole(field: Field) -> Basis? {
  claim if result is some(basis) {
    2 * basis.digit_bits == field.width and basis.axes.field == field and basis.axes.stride == 1
  }

  if field.width % 2 == 1 or field.width > 32 { return none }
  Basis.of(field, 1, field.width / 2)
}

// The base of the pairs' logarithms is x^stride. That there are such axes isn't proved, so this
// returns none unless they pass its checks.
fn Basis.of(field: Field, stride: Size, digit_bits: DigitBits) -> Basis? {
  proved require stride * ((1 << (2 * digit_bits)) - 1) == field.period()
  claim if result is some(basis) {
    basis.digit_bits == digit_bits and basis.axes.field == field and basis.axes.stride == stride
  }

  proof has_stride(field, stride, digit_bits)
  generator = field.power(x, u64(stride))
  axis = axis_of(field, generator, digit_bits)
  if field.square(axis, digit_bits) != axis ^ 1 { return none }

  digit_generator = field.power(x, u64(stride) * ((u64(1) << digit_bits) + 1))
  digits = Matrix.of_sequence(digit_bits, 1, digit => field.multiply(digit, digit_generator))
  prove every at in 0..digit_bits { field.holds(digits.columns[at]) }
  proof { field.holds_columns(digits) }

  axes = Axes(field, stride, digit_bits, axis, digits)
  to_element = field.scaled(digits, axis).beside(field.scaled(digits, axis ^ 1))
  proof unpacks_by_axes(axes, to_element)
  to_pair = try to_element.inverse()

  product = field.multiply(axis, axis ^ 1)
  next_digits = field.scaled(digits, digit_generator)
  norm = high_digit(to_pair.apply(product), digit_bits)
  feedback = high_digit(to_pair.apply(next_digits.columns[digit_bits - 1]), digit_bits)
  if digits.apply(norm) != product { return none }
  if digit_step(digit_bits, feedback).then(digits) != next_digits { return none }

  next_powers = field.scaled(to_element, generator)
  times_generator = next_powers.then(to_pair)
  if times_generator.then(to_element) != next_powers { return none }

  proof {
    digits.has_column(0)
    axes.scale_is_power(1)
    steps_by_matrices(axes, to_element, to_pair, times_generator)
    steps_by_feedback(axes, feedback, digit_step(digit_bits, feedback))
  }

  Basis { digit_bits, norm, feedback, to_element, to_pair, times_generator, axes: proof_only(axes) }
}

// Given a generator of the field of 2^(2 * bits) elements, returns an element whose 2^bits-th power
// is itself plus 1.
fn axis_of(field: Field, generator: Element, bits: HalfWidth) -> Element {
  proved require field.holds(generator)
  claim field.holds(result)

  conjugate = field.square(generator, bits)
  proof field.modulus.holds_sum(generator, conjugate)
  field.multiply(generator, field.power(generator ^ conjugate, all_bits(bits) - 1))
}

fn high_digit(bits: u64, digit_bits: DigitBits) -> u16 {
  claim result < 1 << digit_bits

  u16((bits >> digit_bits) & all_bits(digit_bits))
}

fn digit_step(digit_bits: DigitBits, feedback: u16) -> Matrix {
  claim result.width == digit_bits
  claim every at in 0..digit_bits {
    result.columns[at] == shifted(unit(at), digit_bits, feedback)
  }

  Matrix(digit_bits, at => next_digit(u64(1) << at, digit_bits, feedback))
}

inline fn next_digit(digit: u64, digit_bits: DigitBits, feedback: u16) -> u64 {
  claim result == shifted(digit, digit_bits, feedback)

  ((digit <<% 1) & all_bits(digit_bits))
    ^ (u64(feedback) & (0 -% ((digit >> (digit_bits - 1)) & 1)))
}

pub fn Basis.pair(self, element: Element) -> Pair { @unpack(@to_pair.apply(element)) }

// Moves a packed pair's digits to lanes of their own.
pub fn Basis.spreading(self, lane_bits: DigitBits) -> Matrix {
  require @digit_bits <= lane_bits
  claim result.width == 2 * @digit_bits
  claim every bits: u64 {
    @axes.is_in_lanes(result.value(bits), lane_bits, @to_element.value(bits))
  } by {
    @spreads(bits, lane_bits)
  }

  Matrix.moving(@digit_bits, 0).beside(Matrix.moving(@digit_bits, lane_bits))
}

// From each state to its pair, if the pairs make up the whole field.
pub fn Basis.of_states(self, field: Field, lane_bits: DigitBits) -> Affine {
  proved require @axes.field == field
    and field.width == 2 * @digit_bits
    and @digit_bits <= lane_bits
  claim result.linear.width == field.width
  claim every state: u64 {
    @axes.is_in_lanes(result.next(state), lane_bits, field.element_of(state))
  } by {
    field.is_undone(@to_element, @to_pair, state)
  }

  field.elements().then(@to_pair.then(@spreading(lane_bits)))
}

// The digit for each logarithm, up to `count`.
pub fn Basis.digits(self, count: Size) -> List<u16> {
  claim result.size == count
    and every logarithm, digit in result { @axes.is_digit(digit, logarithm) }

  proof @axes.scale_is_power(0)
  var digits = List.filled(count, u16(0)), digit: u16 = 1
  for logarithm in 0..count {
    // Shifting a digit multiplies it by the digits' generator.
    invariant @axes.is_digit(digit, logarithm)

    digits[logarithm] = digit
    proof @steps_digit(digit, logarithm)
    digit = u16.wrap(next_digit(digit, @digit_bits, @feedback))
  }

  digits
}

// The logarithm of each digit, up to `count`. It's 0 for any that has none.
pub fn Basis.logarithms(self, digits: [u16], count: Size) -> List<u16> {
  proved require digits.size >= @axes.scales() and count > @axes.scales()
  proved require every logarithm, digit in digits { @axes.is_digit(digit, logarithm) }
  claim result.size == count and every logarithm in result { logarithm < @axes.scales() }
  claim every digit in 1..=@axes.scales() { @axes.is_digit(u16.wrap(digit), result[digit]) } by {
    @axes.has_digit(digits, digit)
  }

  var logarithms = List.filled(count, u16(0))
  for logarithm in 0..(1 << @digit_bits) - 1 { logarithms[digits[logarithm]] = u16(logarithm) }

  logarithms
}

pub inline fn Basis.pack(self, pair: Pair) -> u64 {
  claim if pair.low <= @axes.scales() and pair.high <= @axes.scales() {
    fits(result, 2 * @digit_bits) and @to_element.value(result) == @axes.value(pair.low, pair.high)
  } by {
    @packs(pair)
  }

  u64(pair.low) | (u64(pair.high) << @digit_bits)
}

// A power of the generator.
pub data Power { packed: u64 }

pub spec fn Basis.is_power(self, power: Power, logarithm: Int) -> Bool {
  fits(power.packed, 2 * @digit_bits) and @to_element.value(power.packed) == @axes.power(logarithm)
}

pub fn Basis.one(self) -> Power {
  claim @is_power(result, 0)

  proof @packs_one()
  Power { packed: (u64(1) << @digit_bits) | 1 }
}

pub inline fn Basis.next_power(self, power: Power, logarithm: ProofOnly<Int>) -> Power {
  proved require @is_power(power, logarithm)
  claim @is_power(result, logarithm + 1)

  proof @steps_power(power, logarithm)
  Power { packed: @times_generator.apply(power.packed) }
}

pub inline fn Basis.unpack(self, bits: u64) -> Pair {
  claim @axes.is_pair(result.low, result.high, @to_element.value(bits))

  proof @unpacks_bits(bits)
  Pair {
    low: u16.wrap(bits & all_bits(@digit_bits)),
    high: u16.wrap((bits >> @digit_bits) & all_bits(@digit_bits)),
  }
}

// For a width that 4 divides, writes each element as a + b * axis, where a and b are pairs. They're
// from the subfield of Q = q^2 elements, whose generator is x^(Q + 1).
pub type QuarterBasis {
  pub readonly pairs: Basis,
  pub readonly axis: Element,
  pub readonly to_element: ProofOnly<Matrix>,
  to_pairs: Matrix,
}
  claim @pairs.axes.field.width == 4 * @pairs.digit_bits and @pairs.axes.field.holds(@axis)
  claim @pairs.axes.stride == @pairs.axes.order() + 2
  claim @to_element.width == 4 * @pairs.digit_bits and @pairs.axes.field.holds_all(@to_element)
  claim inverts(@to_pairs, @to_element) and joins_pairs(@pairs, @axis, @to_element)

pub fn QuarterBasis.of(field: Field) -> QuarterBasis? {
  claim if result is some(basis) { basis.pairs.axes.field == field }

  if field.width % 4 != 0 { return none }
  half = field.width / 2
  stride = (1 << half) + 1
  pairs = try Basis.of(field, stride, half / 2)
  axis = axis_of(field, x, half)
  to_element = pairs.to_element.beside(field.scaled(pairs.to_element, axis))
  proof joins_by_axis(pairs, axis, to_element)
  to_pairs = try to_element.inverse()
  proof pairs.axes.has_sizes()
  QuarterBasis { pairs, axis, to_element: proof_only(to_element), to_pairs }
}

// From each state to its a and b, in four lanes.
pub fn QuarterBasis.of_states(self, field: Field, lane_bits: DigitBits) -> Affine {
  proved require @pairs.axes.field == field and @pairs.digit_bits <= lane_bits
  claim result.linear.width == field.width
  claim every state: u64 {
    @pairs.axes.is_split(result.next(state), lane_bits, @axis, field.element_of(state))
  } by {
    field.is_undone(@to_element, @to_pairs, state)
  }

  claim result.next(field.stuck) == 0

  to_lanes = @to_pairs.then(@spreading(lane_bits))
  proof { field.names_state(field.stuck) }

  field.elements().then(to_lanes)
}

// Moves the digits of two packed pairs to lanes of their own.
pub fn QuarterBasis.spreading(self, lane_bits: DigitBits) -> Matrix {
  proved require @pairs.digit_bits <= lane_bits
  claim every bits: u64 {
    @pairs.axes.is_split(result.value(bits), lane_bits, @axis, @to_element.value(bits))
  }

  one = @pairs.spreading(lane_bits)
  both = one.beside(one.then(Matrix.moving(2 * lane_bits, 2 * lane_bits)))
  prove every bits: u64 {
    @pairs.axes.is_split(both.value(bits), lane_bits, @axis, @to_element.value(bits))
  } by {
    @spreads(one, lane_bits, bits)
  }

  both
}
