// Logarithms, products and quotients of pairs whose digits have up to 16 bits. It's BytePairs for
// larger digits, where the tables' size matters more.

import ./axes { DigitBits }
import ./basis { Basis, Pair }
import ./remainders { Mersenne }

// One for each digit, and one for their direction.
pub const logarithm_lookups = 3

// A sum of logarithms is folded just once, which can leave it this far past the last digit.
const overrun = 8

type SwapShift = Int where 0 <= it <= 16

pub type Pairs {
  pub readonly digit_bits: DigitBits,
  last_digit: u16,               // q - 1
  pub readonly order: Mersenne,  // q^2 - 1
  norm_logarithm: u16,
  digit_logarithms: List<u16>,
  digits: List<u16>,
  by_direction: List<u32>,  // The logarithm at scale 0. A swapped pair shares the entry.
}

pub fn bytes_for(digit_bits: DigitBits) -> Int { (6 << digit_bits) + 2 * overrun + 4 }

pub fn Pairs.bytes(self) -> Int {
  2 * (@digit_logarithms.size + @digits.size) + 4 * @by_direction.size
}

pub fn Pairs.new(basis: Basis) -> Pairs {
  claim result.bytes() == bytes_for(basis.digit_bits)

  q = 1 << basis.digit_bits
  var digit_logarithms = List.filled(q, u16(0)), digits = List.filled(q + overrun, u16(0))
  basis.each_digit((logarithm, digit) => {
    digit_logarithms[digit] = u16(logarithm)
    digits[logarithm] = digit
  })

  for at in 0..=overrun { digits[q - 1 + at] = digits[at] }

  var pairs = Pairs {
    digit_bits: basis.digit_bits,
    last_digit: u16(q - 1),
    order: Mersenne(2 * basis.digit_bits),
    norm_logarithm: digit_logarithms[basis.norm],
    digit_logarithms,
    digits,
    by_direction: List.filled(q / 2 + 1, u32(0)),
  }

  basis.each_power(q / 2 + 1, (logarithm, pair) => {
    (direction, swap_shift, scaled) = pairs.split(pair)
    unscaled = remainders.subtract(u64(logarithm), scaled, pairs.order.value)
    pairs.by_direction[direction] = pairs.order.reduce(unscaled << swap_shift)
  })

  pairs
}

// Joins the two factors' answers. The caller reduces this by `order`. The pair 0 has no logarithm,
// and gets a meaningless one.
pub inline fn Pairs.logarithm(self, pair: Pair) -> u64 {
  (direction, swap_shift, scaled) = @split(pair)
  (u64(@by_direction[direction]) << swap_shift) + scaled
}

pub inline fn Pairs.multiply(self, a: Pair, b: Pair) -> Pair { @scaled_product(a, b, 0) }

// Takes what `logarithm` gave for the divisor, which can't be 0.
pub inline fn Pairs.divide(self, a: Pair, divisor: Pair, logarithm: u64) -> Pair {
  // A pair times itself swapped is the digit that has the same logarithm.
  (bits, last) = (@digit_bits, u64(@last_digit))
  folded = (logarithm & last) + ((logarithm >> bits) & last) + ((logarithm >> bits) >> bits)
  @scaled_product(a, Pair { low: divisor.high, high: divisor.low }, u32(4 * last - folded))
}

// Returns a pair's direction, the shift that undoes a swap of its digits, and its scale's
// logarithm.
inline fn Pairs.split(self, pair: Pair) -> (Int, SwapShift, u32) {
  (bits, last) = (@digit_bits, Int(@last_digit))
  (low, high) = (Int(@digit_logarithms[pair.low]), Int(@digit_logarithms[pair.high]))

  // A branch for the swap would go each way half of the time.
  difference = low - high + (((low - high) >> 63) & last)
  var swap_mask = (last - 2 * difference) >> 63
  var direction = difference ^ (last & swap_mask)
  if Int(pair.low) * pair.high == 0 {
    (direction, swap_mask) = (last / 2 + 1, -Int(pair.high == 0))
  }

  scale = u32.wrap(high ^ ((low ^ high) & swap_mask))
  (direction, bits & swap_mask, scale | (scale <<% bits))
}

// Karatsuba's three products, each scaled by the digit whose logarithm is `scale`.
inline fn Pairs.scaled_product(self, a: Pair, b: Pair, scale: u32) -> Pair {
  crossed = @digit_product(a.low ^ a.high, b.low ^ b.high, Int(scale) + @norm_logarithm)
  Pair {
    low: @digit_product(a.low, b.low, scale) ^ crossed,
    high: @digit_product(a.high, b.high, scale) ^ crossed,
  }
}

inline fn Pairs.digit_product(self, a: u16, b: u16, scale: Size) -> u16 {
  if a == 0 or b == 0 { return 0 }
  sum = scale + @digit_logarithms[a] + @digit_logarithms[b]
  @digits[(sum & @last_digit) + (sum >> @digit_bits)]
}
