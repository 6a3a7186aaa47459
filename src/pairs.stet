// Logarithms, products and quotients of pairs whose digits have up to 16 bits. It's BytePairs for
// larger digits, where the tables' size matters more.

import ./axes { Axes, DigitBits }
import ./basis { Basis, Pair }
import ./field { Element }
import ./remainders { Mersenne }

part proofs/pairs

// One for each digit, and one for their direction.
pub const logarithm_lookups = 3

// A sum of logarithms is folded just once, which can leave it this far past the last digit.
const overrun = 8

// More than any logarithm.
const unset = 0xffff_ffff

type SwapShift = Int where 0 <= it <= 16

pub type Pairs {
  pub readonly digit_bits: DigitBits,
  last_digit: u16,               // q - 1
  pub readonly order: Mersenne,  // q^2 - 1
  norm_logarithm: u16,
  digit_logarithms: List<u16>,
  digits: List<u16>,
  by_direction: List<u32>,  // The logarithm at scale 0. A swapped pair shares the entry.
  pub readonly axes: ProofOnly<Axes>,
}
  claim @digit_bits == @axes.digit_bits
    and @last_digit == @axes.scales()
    and @norm_logarithm < @last_digit
  claim @order.bits == 2 * @digit_bits and @order.value == @axes.order() and @order.is_whole()
  claim @digit_logarithms.size == @last_digit + 1 and are_logarithms(@axes, @digit_logarithms)
  claim @digits.size == @last_digit + 1 + overrun and are_digits(@axes, @digits)

pub spec fn Pairs.holds(self, pair: Pair) -> Bool {
  pair.low <= @last_digit and pair.high <= @last_digit
}

pub spec fn Pairs.is_full(self) -> Bool {
  opaque
  @by_direction.size == @last_digit / 2 + 2
    and every direction, logarithm in @by_direction { is_entry(@axes, direction, logarithm) }
}

// `logarithm` always gives less than this.
pub spec fn Pairs.logarithm_limit(self) -> Int { @axes.order() * @axes.circle() }

pub fn bytes_for(digit_bits: DigitBits) -> Int { (6 << digit_bits) + 2 * overrun + 4 }

pub fn Pairs.bytes(self) -> Int {
  2 * (@digit_logarithms.size + @digits.size) + 4 * @by_direction.size
}

// The first q / 2 + 1 powers have a direction each. That isn't proved, so this returns none if they
// miss one.
pub simd fn Pairs.of(basis: Basis) -> Pairs? {
  claim if result is some(built) {
    built.axes == basis.axes and built.is_full() and built.bytes() == bytes_for(basis.digit_bits)
  }

  q = 1 << basis.digit_bits

  digits = basis.digits(q + overrun)
  digit_logarithms = basis.logarithms(digits, q)
  pairs = Pairs {
    digit_bits: basis.digit_bits,
    last_digit: u16(q - 1),
    order: Mersenne(2 * basis.digit_bits),
    norm_logarithm: digit_logarithms[basis.norm],
    digit_logarithms,
    digits,
    by_direction: [],
    axes: basis.axes,
  }

  var by_direction = List.filled(q / 2 + 1, u32(unset)), power = basis.one()
  for logarithm in 0..q / 2 + 1 {
    invariant every direction, entry in by_direction {
      entry == unset or is_entry(basis.axes, direction, entry)
    }

    (direction, entry) = pairs.entry_for(basis.unpack(power.packed), logarithm)
    by_direction[direction] = entry
    power = basis.next_power(power, proof_only(logarithm))
  }

  if by_direction.has(unset) { return none }
  Pairs { ..pairs, by_direction }
}

// Returns the direction of a power of the generator, and its logarithm at scale 0.
inline fn Pairs.entry_for(self, pair: Pair, logarithm: Size) -> (Int, u32) {
  proved require @axes.is_pair(pair.low, pair.high, @axes.power(logarithm))
    and logarithm <= @last_digit
  claim 0 <= result.0 <= @last_digit / 2 + 1 and is_entry(@axes, result.0, result.1)

  proof @axes.is_not_zero(pair.low, pair.high, logarithm)
  (direction, swap_shift, scale) = @split(pair)
  proof @unscales(pair, logarithm, direction, swap_shift, scale)
  (direction, u32(remainders.subtract(u64(logarithm) << swap_shift, @scaled(scale), @order.value)))
}

// Joins the two factors' answers. The caller reduces this by `order`. The pair 0 has no logarithm,
// and gets a meaningless one.
pub inline fn Pairs.logarithm(self, pair: Pair) -> u64 {
  proved require @is_full() and @holds(pair)
  claim result < @logarithm_limit()
  claim if pair.low != 0 or pair.high != 0 {
    @axes.power(result) == @axes.value(pair.low, pair.high)
  }

  claim never panics

  (direction, swap_shift, scale) = @split(pair)
  proof @rescales(pair, direction, swap_shift, scale)
  (u64(@by_direction[direction]) << swap_shift) + @scaled(scale)
}

pub inline fn Pairs.add(self, a: Pair, b: Pair) -> Pair {
  proved require @holds(a) and @holds(b)
  claim @holds(result)
  claim never panics

  Pair { low: a.low ^ b.low, high: a.high ^ b.high }
}

pub inline fn Pairs.multiply(self, a: Pair, b: Pair) -> Pair {
  proved require @holds(a) and @holds(b)
  claim @holds(result)
  claim never panics

  @scaled_product(a, b, 0)
}

// Takes what `logarithm` gave for the divisor, which can't be 0.
pub inline fn Pairs.divide(self, a: Pair, divisor: Pair, logarithm: u64) -> Pair {
  proved require @holds(a) and @holds(divisor) and logarithm < @logarithm_limit()
  claim @holds(result)
  claim never panics

  // A pair times itself swapped is the digit that has the same logarithm.
  (bits, last) = (@digit_bits, u64(@last_digit))
  folded = (logarithm & last) + ((logarithm >> bits) & last) + ((logarithm >> bits) >> bits)
  prove folded <= 4 * last by { cases bits }
  @scaled_product(a, Pair { low: divisor.high, high: divisor.low }, u32(4 * last - folded))
}

// Returns a pair's direction, the shift that undoes a swap of its digits, and its scale's
// logarithm as a digit.
inline fn Pairs.split(self, pair: Pair) -> (Int, SwapShift, u32) {
  proved require @holds(pair)
  claim @is_split(pair, result.0, result.1, result.2)
  claim never panics

  (bits, last) = (@digit_bits, Int(@last_digit))
  (low, high) = (Int(@digit_logarithms[pair.low]), Int(@digit_logarithms[pair.high]))

  // A branch for the swap would go each way half of the time.
  difference = low - high + (((low - high) >> 63) & last)
  prove difference == if low < high { low - high + last } else { low - high }
  var swap_mask = (last - 2 * difference) >> 63
  prove swap_mask == if 2 * difference > last { -1 } else { 0 }  // All ones for a swap.
  var direction = difference ^ (last & swap_mask)
  proof complements(difference, bits)

  // `last` is all ones, so the XOR subtracts from it.
  prove direction == if swap_mask == 0 { difference } else { last - difference }
  if Int(pair.low) * pair.high == 0 {
    (direction, swap_mask) = (last / 2 + 1, -Int(pair.high == 0))
  }

  scale = u32.wrap(high ^ ((low ^ high) & swap_mask))
  proof selects(low, high, bits, swap_mask)
  proof @splits(pair, direction, swap_mask == -1)
  (direction, bits & swap_mask, scale)
}

// A digit's logarithm as a pair, which is q + 1 times its own.
inline fn Pairs.scaled(self, scale: u32) -> u32 {
  proved require scale < @last_digit
  claim result == @axes.circle() * scale
  claim never panics

  scale | (scale <<% @digit_bits)
}

// Karatsuba's three products, each scaled by the digit whose logarithm is `scale`.
inline fn Pairs.scaled_product(self, a: Pair, b: Pair, scale: u32) -> Pair {
  proved require @holds(a) and @holds(b) and scale <= 4 * @last_digit
  claim @holds(result)
  claim never panics

  crossed = @digit_product(a.low ^ a.high, b.low ^ b.high, Int(scale) + @norm_logarithm)
  (low, high) = (@digit_product(a.low, b.low, scale), @digit_product(a.high, b.high, scale))
  proof {
    @axes.digits_add(low, crossed)
    @axes.digits_add(high, crossed)
  }

  Pair { low: low ^ crossed, high: high ^ crossed }
}

inline fn Pairs.digit_product(self, a: u16, b: u16, scale: Size) -> u16 {
  proved require a <= @last_digit and b <= @last_digit and scale <= 5 * @last_digit
  claim result <= @last_digit
  claim never panics

  if a == 0 or b == 0 { return 0 }
  proof @has_logarithms(Pair { low: a, high: b })
  sum = scale + @digit_logarithms[a] + @digit_logarithms[b]
  folded = (sum & @last_digit) + (sum >> @digit_bits)
  @digits[folded]
}
