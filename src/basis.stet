// Writes each element of a field of q^2 elements as a pair of digits, from its subfield of q.
//
// The pair (low, high) stands for low * axis + high * (axis + 1). The two axes are each other's
// q-th powers, so swapping the digits multiplies the logarithm by q. Scaling both digits adds a
// multiple of q + 1 to it. So the ratio of the digits, called the pair's direction, gives the
// logarithm's remainder by the factor q + 1, and their scale gives what's left, in the factor
// q - 1.

import ./field { Element, Field, x }
import ./matrix { Matrix }
import ./pattern { all_bits }

// q is 2^digit_bits.
pub type DigitBits = Int where 1 <= it <= 16

pub data Pair { low: u16, high: u16 }

// Reads a pair from the low 32 bits.
pub inline fn Pair.of_bits(bits: u64) -> Pair {
  Pair { low: u16.wrap(bits), high: u16.wrap(bits >> 16) }
}

pub fn Pair.bits(self) -> u64 { u64(@low) | (u64(@high) << 16) }

pub inline fn Pair.is_zero(self) -> Bool { @low | @high == 0 }

pub inline fn Pair.plus(self, other: Pair) -> Pair {
  Pair { low: @low ^ other.low, high: @high ^ other.high }
}

pub type Basis {
  pub readonly digit_bits: DigitBits,
  pub readonly norm: u16,  // The product of the axes, which is a digit.
  feedback: u16,           // What a bit that's shifted out of a digit stands for.
  // The matrices' pairs are packed, with no gap between the digits.
  pub readonly to_element: Matrix,
  to_pair: Matrix,
  times_generator: Matrix,
}

// `generator` has to have the order q^2 - 1. It's the base of the pairs' logarithms.
pub fn Basis.new(field: Field, generator: Element, digit_bits: DigitBits) -> Basis {
  claim result.digit_bits == digit_bits

  axis = axis_of(field, generator, digit_bits)
  digit_generator = field.power(generator, (u64(1) << digit_bits) + 1)

  var column = axis
  to_element = Matrix(2 * digit_bits, at => {
    if at == digit_bits { column = axis ^ 1 }
    replace(edit column, field.multiply(column, digit_generator))
  })

  to_pair = to_element.inverse() else panic("the axes are independent")
  Basis {
    digit_bits,
    norm: u16(to_pair.apply(field.multiply(axis, axis ^ 1)) >> digit_bits),
    feedback: u16(to_pair.apply(column) >> digit_bits),
    to_element,
    to_pair,
    times_generator: Matrix(2 * digit_bits, at => {
      to_pair.apply(field.multiply(to_element.apply(u64(1) << at), generator))
    }),
  }
}

// Given a generator of the field of 2^(2 * bits) elements, returns an element whose 2^bits-th power
// is itself plus 1.
pub fn axis_of(field: Field, generator: Element, bits: Int) -> Element {
  trace_value = generator ^ field.power(generator, u64(1) << bits)
  field.multiply(generator, field.power(trace_value, (u64(1) << bits) - 2))
}

pub fn Basis.pair(self, element: Element) -> Pair { @unpack(@to_pair.apply(element)) }

pub fn Basis.element(self, pair: Pair) -> Element {
  @to_element.apply(u64(pair.low) | (u64(pair.high) << @digit_bits))
}

// Visits each digit but 0, with its logarithm.
pub fn Basis.each_digit(self, visit: fn(Int, u16)) {
  modulus = (u32(1) << @digit_bits) | @feedback
  var digit: u32 = 1
  for logarithm in 0..(1 << @digit_bits) - 1 {
    visit(logarithm, u16(digit))
    digit = (digit << 1) ^ (modulus * (digit >> (@digit_bits - 1)))
  }
}

// Visits the generator's first `count` powers, with their logarithms.
pub simd fn Basis.each_power(self, count: Int, visit: fn(Int, Pair)) {
  var power = @to_pair.apply(1)
  for logarithm in 0..count {
    visit(logarithm, @unpack(power))
    power = @times_generator.apply(power)
  }
}

fn Basis.unpack(self, bits: u64) -> Pair {
  Pair { low: u16(bits & all_bits(@digit_bits)), high: u16(bits >> @digit_bits) }
}

// For a width that 4 divides, writes each element as a + b * axis, where a and b are pairs. They're
// from the subfield of Q = q^2 elements, whose generator is x^(Q + 1).
pub type QuarterBasis { pub readonly pairs: Basis, pub readonly axis: Element, to_pairs: Matrix }

pub fn QuarterBasis.new(field: Field) -> QuarterBasis {
  claim result.pairs.digit_bits == field.width / 4

  half = field.width / 2
  pairs = Basis(field, field.power(x, (u64(1) << half) + 1), half / 2)
  axis = axis_of(field, x, half)
  to_element = Matrix(field.width, at => {
    field.multiply(pairs.to_element.apply(u64(1) << (at % half)), if at < half { 1 } else { axis })
  })

  QuarterBasis { pairs, axis, to_pairs: to_element.inverse() else panic("the axis isn't a pair") }
}

// Returns a and b.
pub fn QuarterBasis.split(self, element: Element) -> (Pair, Pair) {
  bits = @to_pairs.apply(element)
  half = 2 * @pairs.digit_bits
  (@pairs.unpack(bits & all_bits(half)), @pairs.unpack(bits >> half))
}
