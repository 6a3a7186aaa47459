// Takes logarithms of pairs whose digits fit in a byte. Both factors, q + 1 and q - 1, are so small
// that a giant step is a single tick, and their tables leave no baby steps to take.

import ./axes { Axes }
import ./basis { Basis }
import ./field { Element }

// The difference of the digits' logarithms, modulo q - 1, or else which digit is 0.
pub type Direction = Int where 0 <= it < directions

pub const directions = 257

const no_low_digit = 255
const no_high_digit = 256

// More than any logarithm.
const unset = 0xffff

// One for each digit, and one for their direction.
pub const lookups = 3

pub type BytePairs {
  pub readonly circle: u16,  // q + 1
  pub readonly scales: u8,   // q - 1
  pub readonly digit_logarithms: [u8; 256],
  by_direction: [u16; directions],  // The logarithm at scale 0.
  pub readonly axes: ProofOnly<Axes>,
}
  claim @circle == @axes.circle() and @scales == @axes.scales()
  claim are_logarithms(@axes, @digit_logarithms)

spec fn are_logarithms(axes: Axes, logarithms: [u8; 256]) -> Bool {
  opaque
  every digit in 1..256 {
    digit > axes.scales()
      or logarithms[digit] < axes.scales() and axes.is_digit(u16(digit), logarithms[digit])
  }
}

pub spec fn is_direction(axes: Axes, direction: Int) -> Bool {
  0 <= direction < axes.scales() or direction == no_low_digit or direction == no_high_digit
}

pub fn BytePairs.has_direction(self, direction: Direction) -> Bool {
  direction < @scales or direction >= no_low_digit
}

// The element that has this direction, at scale 0.
pub spec fn heading(axes: Axes, direction: Int) -> Element {
  opaque
  if direction == no_high_digit { return axes.at(1, 0) }
  axes.at(if direction == no_low_digit { 0 } else { axes.scale(direction) }, 1)
}

spec fn is_entry(axes: Axes, direction: Int, logarithm: Int) -> Bool {
  logarithm < axes.order() and axes.power(logarithm) == heading(axes, direction)
}

pub spec fn BytePairs.is_full(self) -> Bool {
  opaque
  every direction, logarithm in @by_direction {
    not is_direction(@axes, direction) or is_entry(@axes, direction, logarithm)
  }
}

// The first q + 1 powers have a direction each. That isn't proved, so this returns none if they
// miss one.
pub simd fn BytePairs.of(basis: Basis) -> BytePairs? {
  proved require basis.digit_bits <= 8
  claim if result is some(built) { built.axes == basis.axes and built.is_full() }

  spec axes = basis.axes
  scales = (1 << basis.digit_bits) - 1
  circle = scales + 2
  logarithms = basis.logarithms(basis.digits(scales), 256)
  var digit_logarithms = [u8(0); 256]
  for digit in 0..256 {
    invariant every done in 0..digit { digit_logarithms[done] == logarithms[done] }

    digit_logarithms[digit] = u8(logarithms[digit])
  }

  var by_direction = [u16(unset); directions], power = basis.one()
  pairs = BytePairs {
    circle: u16(circle),
    scales: u8(scales),
    digit_logarithms,
    by_direction,
    axes: basis.axes,
  }

  for logarithm in 0..circle {
    invariant every direction, entry in by_direction {
      entry == unset or is_entry(axes, direction, entry)
    }

    pair = basis.unpack(power.packed)
    proof axes.is_not_zero(pair.low, pair.high, logarithm)
    (direction, scale) = pairs.split(u8(pair.low), u8(pair.high))
    by_direction[direction] = unscaled(pairs, logarithm, proof_only(direction), scale)
    power = basis.next_power(power, proof_only(logarithm))
  }

  for direction in 0..directions {
    if by_direction[direction] == unset and pairs.has_direction(direction) { return none }
  }

  BytePairs { ..pairs, by_direction }
}

inline fn unscaled(pairs: BytePairs, logarithm: Size, direction: ProofOnly<Int>, scale: u8) -> u16 {
  spec axes = pairs.axes

  proved require axes.times(heading(axes, direction), axes.scale(scale)) == axes.power(logarithm)
  claim is_entry(axes, direction, result)

  proof {
    holds_heading(axes, direction)
    axes.unscales(heading(axes, direction), scale, logarithm)
    axes.power_reduces(logarithm - axes.circle() * scale)
  }

  u16((logarithm - Int(pairs.circle) * scale).floor_mod(Int(pairs.circle) * pairs.scales))
}

pub proof fn holds_heading(axes: Axes, direction: Int) {
  claim axes.field.holds(heading(axes, direction))

  axes.holds_point(1, 0)
}

pub proof fn BytePairs.has_logarithm(self, digit: u8) {
  require 1 <= digit <= @scales
  claim @digit_logarithms[digit] < @scales and @axes.is_digit(digit, @digit_logarithms[digit])
}

// Returns a pair's direction, and the logarithm of its scale.
pub inline fn BytePairs.split(self, low: u8, high: u8) -> (Direction, u8) {
  proved require low <= @scales and high <= @scales and (low != 0 or high != 0)
  claim is_direction(@axes, result.0) and result.1 < @scales
  claim @axes.value(low, high) == @axes.times(heading(@axes, result.0), @axes.scale(result.1))
  claim never panics

  (low_logarithm, high_logarithm) = (@digit_logarithms[low], @digit_logarithms[high])
  proof {
    if low != 0 { @has_logarithm(low) }
    if high != 0 { @has_logarithm(high) }
    @axes.digits_add(0, 0)
    @axes.splits_on_axes(low_logarithm)
    @axes.splits_on_axes(high_logarithm)
  }

  if high == 0 { return (no_high_digit, low_logarithm) }
  if low == 0 { return (no_low_digit, high_logarithm) }

  difference = Int(low_logarithm) - high_logarithm
  direction = u8.wrap(difference + ((difference >> 63) & @scales))
  proof @axes.splits(low_logarithm, high_logarithm, direction)
  (direction, high_logarithm)
}

// Joins the two factors' answers. This may be too large by q^2 - 1.
pub inline fn BytePairs.logarithm(self, direction: Direction, scale: u8) -> u64 {
  proved require @is_full() and is_direction(@axes, direction) and scale < @scales
  claim result < 2 * @axes.order()
  claim @axes.power(result) == @axes.times(heading(@axes, direction), @axes.scale(scale))
  claim never panics

  proof @axes.scales_power(@by_direction[direction], scale)
  u64(@by_direction[direction]) + u64(@circle) * scale
}

pub spec fn are_first_powers(axes: Axes, powers: [[u8; 2]; directions]) -> Bool {
  opaque
  every ticks, digits in powers {
    ticks >= axes.circle() or axes.is_pair(digits[0], digits[1], axes.power(ticks))
  }
}

// The digits of the generator's first q + 1 powers.
pub simd fn first_powers(basis: Basis) -> [[u8; 2]; directions] {
  proved require basis.digit_bits <= 8
  claim are_first_powers(basis.axes, result)

  var powers = [[u8(0); 2]; directions], power = basis.one()
  for ticks in 0..(1 << basis.digit_bits) + 1 {
    pair = basis.unpack(power.packed)
    powers[ticks] = [u8(pair.low), u8(pair.high)]
    power = basis.next_power(power, proof_only(ticks))
  }

  powers
}
