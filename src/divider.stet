// Divides pairs of bytes, with no branch.

import ./axes { Axes }
import ./basis { Basis }
import ./byte_pairs {
  BytePairs, Direction, are_first_powers, directions, first_powers, heading, is_direction,
}
import ./field { Element }

// The logarithm of a digit. A sum that includes the one for 0 is more than any that doesn't.
type Logarithm = u16 where it <= logarithm_of_zero

const logarithm_of_zero = 3 * 256

pub type Divider {
  logarithms: [Logarithm; 256],
  inverses: [[Logarithm; 4]; directions],     // What `divide` multiplies by, padded to 8 bytes.
  digits: [u8; 2 * logarithm_of_zero + 256],  // The digit for each sum of three logarithms.
  pub readonly axes: ProofOnly<Axes>,
}
  claim @axes.scales() <= 255
  claim are_logarithms(@axes, @logarithms)
    and are_inverses(@axes, @inverses)
    and are_digits(@axes, @digits)

spec fn worth(axes: Axes, logarithm: Int) -> Element {
  if logarithm >= logarithm_of_zero { 0 } else { axes.scale(logarithm) }
}

spec fn stands_for(axes: Axes, logarithm: Logarithm, element: Element) -> Bool {
  (logarithm < 255 or logarithm == logarithm_of_zero) and worth(axes, logarithm) == element
}

spec fn are_logarithms(axes: Axes, logarithms: [Logarithm; 256]) -> Bool {
  opaque
  every digit in 0..256 {
    digit > axes.scales() or stands_for(axes, logarithms[digit], axes.digit(u16(digit)))
  }
}

spec fn are_digits(axes: Axes, digits: [u8; 2 * logarithm_of_zero + 256]) -> Bool {
  opaque
  every sum, digit in digits {
    digit <= axes.scales() and axes.digit(digit) == worth(axes, sum)
  }
}

// The first two are an inverse's digits, and the third is their sum times the norm. They're all
// scaled by -255, which `product` takes back.
spec fn is_inverse(axes: Axes, direction: Int, inverse: [Logarithm; 4]) -> Bool {
  opaque
  (low, high) = (worth(axes, inverse[0]), worth(axes, inverse[1]))
  stands_for(axes, inverse[0], low)
    and stands_for(axes, inverse[1], high)
    and stands_for(axes, inverse[2], axes.times(low ^ high, axes.norm()))
    and axes.times(axes.at(low, high), heading(axes, direction)) == axes.scale(-255)
}

spec fn are_inverses(axes: Axes, inverses: [[Logarithm; 4]; directions]) -> Bool {
  opaque
  every direction, inverse in inverses {
    not is_direction(axes, direction) or is_inverse(axes, direction, inverse)
  }
}

pub fn Divider.new(basis: Basis, pairs: BytePairs) -> Divider {
  proved require basis.digit_bits <= 8 and pairs.axes == basis.axes and pairs.is_full()
  claim result.axes == basis.axes

  logarithms = logarithms_of(pairs)
  powers = first_powers(basis)
  var inverses: [[Logarithm; 4]; directions] = [[0; 4]; directions]
  for direction in 0..directions {
    if pairs.has_direction(direction) {
      inverses[direction] = inverse_of(pairs, logarithms, powers, basis.norm, direction)
    }
  }

  Divider { logarithms, inverses, digits: digits_of(basis), axes: basis.axes }
}

fn logarithms_of(pairs: BytePairs) -> [Logarithm; 256] {
  claim are_logarithms(pairs.axes, result)

  proof pairs.axes.digits_add(0, 0)
  var logarithms: [Logarithm; 256] = [logarithm_of_zero; 256]
  for digit in 1..Int(pairs.scales) + 1 { logarithms[digit] = pairs.digit_logarithms[digit] }

  logarithms
}

fn digits_of(basis: Basis) -> [u8; 2 * logarithm_of_zero + 256] {
  proved require basis.axes.scales() <= 255
  claim are_digits(basis.axes, result)

  proof basis.axes.digits_add(0, 0)
  var digits = [u8(0); 2 * logarithm_of_zero + 256]
  for sum, digit in basis.digits(logarithm_of_zero) { digits[sum] = u8(digit) }

  digits
}

inline fn inverse_of(
  pairs: BytePairs,
  logarithms: [Logarithm; 256],
  powers: [[u8; 2]; directions],
  norm: u16,
  direction: Direction,
) -> [Logarithm; 4] {
  spec axes = pairs.axes

  proved require pairs.is_full() and is_direction(axes, direction) and axes.is_norm(norm)
  proved require are_logarithms(axes, logarithms) and are_first_powers(axes, powers)
  claim is_inverse(axes, direction, result)

  // The inverse is one of the first powers, scaled.
  proof axes.has_sizes()
  (logarithm, circle) = (Int(pairs.logarithm(direction, 0)), Int(pairs.circle))
  rest = (-logarithm).floor_mod(circle)
  turns = (-logarithm).floor_div(circle)
  scale = u16((turns - 255).floor_mod(pairs.scales))
  (low, high) = (powers[rest][0], powers[rest][1])
  prove axes.is_pair(low, high, axes.power(rest))
  proof {
    axes.digits_add(low, high)
    axes.scale_reduces(turns - 255)
    finds_inverse(axes, direction, logarithm, rest, turns, axes.digit(low), axes.digit(high))
  }

  [
    multiplied(pairs, logarithms[low], scale),
    multiplied(pairs, logarithms[high], scale),
    multiplied(pairs, multiplied(pairs, logarithms[low ^ high], scale), logarithms[norm]),
    0,
  ]
}

proof fn finds_inverse(
  axes: Axes,
  direction: Int,
  logarithm: Int,
  rest: Int,
  turns: Int,
  low: Element,
  high: Element,
) {
  spec scale = axes.scale(turns - 255)

  require axes.power(logarithm) == axes.times(heading(axes, direction), axes.scale(0))
  require -logarithm == rest + axes.circle() * turns, axes.at(low, high) == axes.power(rest)
  require axes.field.holds(low), axes.field.holds(high)

  claim axes.times(
    axes.at(axes.times(low, scale), axes.times(high, scale)),
    heading(axes, direction),
  ) == axes.scale(-255)
  claim axes.times(low ^ high, scale) == axes.times(low, scale) ^ axes.times(high, scale)

  axes.scale_is_power(turns - 255)
  axes.field.is_ring(heading(axes, direction), low, high)
  axes.point_scales(low, high, scale)
  axes.scales_power(rest, turns - 255)
  axes.powers_multiply(rest + axes.circle() * (turns - 255), logarithm)
  axes.field.modulus.distributes(low, high, scale)
}

inline fn multiplied(pairs: BytePairs, a: Logarithm, b: Logarithm) -> Logarithm {
  spec axes = pairs.axes
  claim stands_for(axes, result, axes.times(worth(axes, a), worth(axes, b)))

  proof {
    worths_multiply(axes, a, b)
    axes.scale_reduces(a + b)
  }

  if a == logarithm_of_zero or b == logarithm_of_zero {
    logarithm_of_zero
  } else {
    (a + b) % pairs.scales
  }
}

proof fn worths_multiply(axes: Axes, a: Int, b: Int) {
  claim axes.field.holds(worth(axes, a)) and axes.field.holds(worth(axes, b))
  claim axes.times(worth(axes, a), worth(axes, b))
    == if a >= logarithm_of_zero or b >= logarithm_of_zero { 0 } else { axes.scale(a + b) }

  axes.scale_is_power(a)
  axes.scale_is_power(b)
  axes.scales_multiply(a, b)
  axes.field.is_ring(worth(axes, a), worth(axes, b), 0)
}

// Divides a pair by the one with that direction and scale, by Karatsuba's three products.
pub inline fn Divider.divide(self, low: u8, high: u8, direction: Direction, scale: u8) -> (u8, u8) {
  spec divisor = @axes.times(heading(@axes, direction), @axes.scale(scale))

  proved require low <= @axes.scales() and high <= @axes.scales() and is_direction(@axes, direction)
  claim result.0 <= @axes.scales() and result.1 <= @axes.scales()
  claim @axes.times(@axes.value(result.0, result.1), divisor) == @axes.value(low, high)
  claim never panics

  inverse = @inverses[direction]
  proof {
    divides(@axes, @axes.digit(low), @axes.digit(high), direction, inverse, scale)
  }

  crossed = @product(low ^ high, inverse[2], scale)
  (first, second) = (@product(low, inverse[0], scale), @product(high, inverse[1], scale))
  proof { @axes.digits_add(first, crossed) }

  (first ^ crossed, second ^ crossed)
}

spec fn term(axes: Axes, digit: Element, logarithm: Logarithm, scale: u8) -> Element {
  axes.times(axes.times(digit, worth(axes, logarithm)), axes.scale(255 - scale))
}

proof fn divides(
  axes: Axes,
  low: Element,
  high: Element,
  direction: Int,
  inverse: [Logarithm; 4],
  scale: u8,
) {
  spec crossed = term(axes, low ^ high, inverse[2], scale)
  spec quotient = axes.at(
    term(axes, low, inverse[0], scale) ^ crossed,
    term(axes, high, inverse[1], scale) ^ crossed,
  )

  require is_inverse(axes, direction, inverse), axes.field.holds(low), axes.field.holds(high)

  claim axes.times(quotient, axes.times(heading(axes, direction), axes.scale(scale)))
    == axes.at(low, high)
  claim every at in 0..3 { inverse[at] < 255 or inverse[at] == logarithm_of_zero }

  (first, second) = (worth(axes, inverse[0]), worth(axes, inverse[1]))
  (dividend, reciprocal) = (axes.at(low, high), axes.at(first, second))
  worths_multiply(axes, inverse[0], inverse[1])
  axes.scale_is_power(255 - scale)
  axes.scale_is_power(scale)
  axes.scale_is_power(255)
  axes.scale_is_power(-255)
  axes.holds_point(low, high)
  byte_pairs.holds_heading(axes, direction)
  axes.multiplies(low, high, first, second, axes.scale(255 - scale))
  prove quotient == axes.times(axes.times(dividend, reciprocal), axes.scale(255 - scale))
  axes.field.is_ring(dividend, reciprocal, heading(axes, direction))
  axes.field.pairs_trade(
    axes.times(dividend, reciprocal),
    axes.scale(255 - scale),
    heading(axes, direction),
    axes.scale(scale),
  )
  axes.scales_multiply(255 - scale, scale)
  axes.scales_multiply(-255, 255)
  axes.field.is_ring(dividend, axes.scale(-255), axes.scale(255))
}

inline fn Divider.product(self, digit: u8, logarithm: Logarithm, scale: u8) -> u8 {
  proved require digit <= @axes.scales() and (logarithm < 255 or logarithm == logarithm_of_zero)
  claim result <= @axes.scales()
    and @axes.digit(result) == term(@axes, @axes.digit(digit), logarithm, scale)
  claim never panics

  proof {
    worths_multiply(@axes, @logarithms[digit], logarithm)
    worths_multiply(@axes, @logarithms[digit] + logarithm, 255 - scale)
  }

  @digits[Int(@logarithms[digit]) + logarithm + (255 - scale)]
}
