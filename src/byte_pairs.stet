// Takes logarithms of pairs whose digits fit in a byte. Both factors, q + 1 and q - 1, are so small
// that a giant step is a single tick, and their tables leave no baby steps to take.

import ./basis { Basis }

// The difference of the digits' logarithms, modulo q - 1, or else which digit is 0.
pub type Direction = Int where 0 <= it < directions

pub const directions = 257

const no_low_digit = 255
const no_high_digit = 256

// One for each digit, and one for their direction.
pub const lookups = 3

pub type BytePairs {
  pub readonly circle: u16,  // q + 1
  pub readonly scales: u8,   // q - 1
  pub readonly digit_logarithms: [u8; 256],
  by_direction: [u16; directions],  // The logarithm at scale 0.
}

pub fn BytePairs.new(basis: Basis) -> BytePairs {
  circle = (1 << basis.digit_bits) + 1
  var pairs = BytePairs {
    circle: u16(circle),
    scales: u8(circle - 2),
    digit_logarithms: [0; 256],
    by_direction: [0; directions],
  }

  basis.each_digit((logarithm, digit) => { pairs.digit_logarithms[digit] = u8(logarithm) })

  basis.each_power(circle, (logarithm, pair) => {
    (direction, scale) = pairs.split(u8(pair.low), u8(pair.high))
    pairs.by_direction[direction] =
      u16((logarithm - circle * scale).floor_mod(circle * pairs.scales))
  })

  pairs
}

// Returns a pair's direction, and the logarithm of its scale. One digit has to be other than 0.
pub inline fn BytePairs.split(self, low: u8, high: u8) -> (Direction, u8) {
  (low_logarithm, high_logarithm) = (@digit_logarithms[low], @digit_logarithms[high])
  if high == 0 { return (no_high_digit, low_logarithm) }
  if low == 0 { return (no_low_digit, high_logarithm) }

  difference = Int(low_logarithm) - high_logarithm
  (u8.wrap(difference + ((difference >> 63) & @scales)), high_logarithm)
}

// Joins the two factors' answers. This may be too large by q^2 - 1.
pub inline fn BytePairs.logarithm(self, direction: Direction, scale: u8) -> u64 {
  u64(@by_direction[direction]) + u64(@circle) * scale
}
