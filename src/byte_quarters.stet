// Reads a longest cycle of 20, 24, 28 or 32 bits, whose elements are two pairs of bytes.
//
// The period's factors are Q + 1 and Q - 1. An element a + b * axis is b times (a / b + axis). The
// second of those gives the remainder by Q + 1, and the logarithm of the pair b gives what's left.
//
// The baby steps for Q + 1 are doublings, which rotate the normal basis's bits. Some rotation
// always begins with 1, 0, 0, since a half turn flips every bit, and the table holds just those.

import ./affine { Affine }
import ./array
import ./basis { Basis, Pair, QuarterBasis }
import ./byte_map
import ./byte_pairs { BytePairs, directions }
import ./classes { Classes }
import ./cost { Cost }
import ./pattern { Width, all_bits }
import ./period { Order }
import ./powers { Powers }
import ./remainders { HalfWidth, Mersenne }

// Room for a ByteQuarters, apart from its list.
const record_bytes = 13_376

// The logarithm of a digit. A sum that includes the one for 0 is more than any that doesn't.
type Logarithm = u16 where it <= logarithm_of_zero

const logarithm_of_zero = 3 * 256

pub type ByteQuarters {
  width: HalfWidth,
  stuck: u32,
  circle: u32,  // Q + 1
  to_pairs: [[u32; 256]; 4],
  pairs: BytePairs,
  divider: Divider,
  to_normal: [[u64; 256]; 2],  // From a / b to the bits of a / b + axis, written twice.
  giant_steps: List<u32>,      // The ticks for each rotation, by its bits after the first three.
}

type Divider {
  logarithms: [Logarithm; 256],
  inverses: [[Logarithm; 4]; directions],     // What `divide` multiplies by, padded to 8 bytes.
  digits: [u8; 2 * logarithm_of_zero + 256],  // The digit for each sum of three logarithms.
}

// Returns none if this method doesn't suit the width.
pub fn cost_for(width: Width) -> Cost? {
  if width is 20 | 24 | 28 | 32 { cost_of(table_size(width)) } else { none }
}

pub fn ByteQuarters.cost(self) -> Cost { cost_of(@giant_steps.size) }

fn cost_of(giant_steps: Size) -> Cost {
  Cost { bytes: record_bytes + 4 * giant_steps, lookups: byte_pairs.lookups + 1 }
}

fn table_size(width: Width) -> Size { (1 << (width / 2)) / 8 }

pub fn ByteQuarters.of(powers: Powers, orders: [Order]) -> ByteQuarters? {
  proved require powers.field.width is 20 | 24 | 28 | 32
  claim if result is some(quarters) { quarters.cost() == cost_of(table_size(powers.field.width)) }

  field = powers.field.value
  basis = try QuarterBasis.of(field)
  pairs_map = basis.of_states(field, 8)
  to_pairs: [[u32; 256]; 4] = array.filled_by(place => byte_map.narrow_row(pairs_map, place))

  normal_basis = field.to_normal_basis()
  last_digit = all_bits(basis.pairs.digit_bits)
  normal_map = Affine.of_function(16, bytes => {
    ratio = Pair { low: u16(bytes & last_digit), high: u16((bytes >> 8) & last_digit) }
    bits = normal_basis.apply(basis.pairs.to_element.apply(basis.pairs.pack(ratio)) ^ basis.axis)
    bits | (bits << field.width)
  })

  to_normal = [byte_map.row(normal_map, 0), byte_map.row(normal_map, 1)]

  pairs = try BytePairs.of(basis.pairs)
  var quarters = ByteQuarters {
    width: field.width,
    stuck: u32(field.stuck),
    circle: (u32(1) << (field.width / 2)) + 1,
    to_pairs,
    pairs,
    divider: Divider(basis.pairs, pairs),
    to_normal,
    giant_steps: List.filled(table_size(field.width), u32(0)),
  }

  quarters.take_giant_steps(powers, orders)
  quarters
}

fn ByteQuarters.take_giant_steps(edit self, powers: Powers, orders: [Order]) {
  period = Mersenne(powers.field.width)
  classes = Classes.of(@circle, orders, period.bits) else panic("Zsigmondy's theorem holds")
  classes.each(ticks => {
    (bits, scale_ticks) = @split(u32(powers.state_after(ticks)))
    unscaled = remainders.subtract(ticks, period.reduce(scale_ticks), period.value)
    var starts = rotation_starts(bits) & period.value
    while starts != 0 {
      doublings = starts.trailing_zeros()
      @giant_steps[@slot(bits, doublings)] = period.reduce(unscaled << (period.bits - doublings))
      starts &= starts - 1
    }
  })
}

// Returns none if the reading is off the cycle.
pub inline fn ByteQuarters.ticks(self, reading: u64, period: u32) -> u64? {
  if reading > period or reading == @stuck { return none }

  modulus = Mersenne { bits: @width, value: period }
  (bits, scale_ticks) = @split(u32(reading))
  if bits == 0 { return u64(modulus.reduce(scale_ticks)) }

  doublings = rotation_starts(bits).trailing_zeros()
  u64(modulus.reduce((u64(@giant_steps[@slot(bits, doublings)]) << doublings) + scale_ticks))
}

// Returns the bits of a / b + axis, and the ticks of b. If b is 0, returns 0 and the ticks of a.
inline fn ByteQuarters.split(self, state: u32) -> (u64, u64) {
  var digits: u32 = 0
  for place in 0..4 { digits ^= @to_pairs[place][u8.wrap(state >> (8 * place))] }

  (a_low, a_high) = (u8.wrap(digits), u8.wrap(digits >> 8))
  if digits >> 16 == 0 {
    (direction, scale) = @pairs.split(a_low, a_high)
    return (0, @circle * @pairs.logarithm(direction, scale))
  }

  (direction, scale) = @pairs.split(u8.wrap(digits >> 16), u8(digits >> 24))
  (low, high) = @divider.divide(a_low, a_high, direction, scale)
  (@to_normal[0][low] ^ @to_normal[1][high], @circle * @pairs.logarithm(direction, scale))
}

// Marks each place where the bits go 1, 0, 0.
inline fn rotation_starts(bits: u64) -> u32 { u32.wrap(bits & ~((bits >> 1) | (bits >> 2))) }

pub inline fn ByteQuarters.slot(self, bits: u64, doublings: Int) -> Int {
  Int(bits >> (doublings + 3)) & (@giant_steps.size - 1)
}

fn Divider.new(basis: Basis, pairs: BytePairs) -> Divider {
  var divider = Divider {
    logarithms: [logarithm_of_zero; 256],
    inverses: [[0; 4]; directions],
    digits: [0; 2 * logarithm_of_zero + 256],
  }

  order = Int(pairs.scales)
  basis.each_digit((logarithm, digit) => {
    divider.logarithms[digit] = u16(logarithm)
    for sum in logarithm..logarithm_of_zero by order { divider.digits[sum] = u8(digit) }
  })

  // A pair times itself swapped is the digit that has the same logarithm.
  basis.each_power(pairs.circle, (logarithm, pair) => {
    (direction, scale) = pairs.split(u8(pair.low), u8(pair.high))
    for at, digit in [pair.high, pair.low, pair.low ^ pair.high] {
      var sum = Int(divider.logarithms[digit]) - logarithm - (255 - scale)
      if at == 2 { sum += divider.logarithms[basis.norm] }
      divider.inverses[direction][at] = if digit == 0 {
        logarithm_of_zero
      } else {
        u16(sum.floor_mod(order))
      }
    }
  })

  divider
}

// Divides a pair by the one with that direction and scale, by Karatsuba's three products.
inline fn Divider.divide(
  self,
  low: u8,
  high: u8,
  direction: byte_pairs.Direction,
  scale: u8,
) -> (u8, u8) {
  inverse = @inverses[direction]
  crossed = @product(low ^ high, inverse[2], scale)
  (@product(low, inverse[0], scale) ^ crossed, @product(high, inverse[1], scale) ^ crossed)
}

inline fn Divider.product(self, digit: u8, logarithm: Logarithm, scale: u8) -> u8 {
  @digits[Int(@logarithms[digit]) + logarithm + (255 - scale)]
}
