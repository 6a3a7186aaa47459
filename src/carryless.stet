// Multiplies polynomials over GF(2), with no tables. Bit i of a number is the coefficient of x^i.
//
// An integer product is a carry-less one if its carries have somewhere to go. So each operand is
// split into four combs of every fourth bit, and the carries fall in the gaps, which are dropped.
// In a `simd fn`, the 16 products of a comb by a comb are made side by side.

import ./array
import ./math/xor { applied, fits, low_bits, total, unit }
import ./ring { Degree }

part proofs/carryless

type Lanes = [u64; 8]

// Product k takes comb k / 4 of one operand, and whichever comb of the other lands it on comb k.
const first_combs: [u64; 16] = array.filled_by(k => comb(k / 4))
const second_combs: [u64; 16] = array.filled_by(k => comb(k - k / 4))
const product_combs: Lanes = array.filled_by(k => comb(k))

fn comb(offset: Int) -> u64 { u64(0x1111_1111_1111_1111) << offset.floor_mod(4) }

// The low 64 bits of a product, by long multiplication.
spec fn low_product(a: u64, b: u64) -> u64 {
  opaque
  applied(a, bits => bits <<% 1, b)
}

spec fn low_half(bits: u64) -> u64 { bits & 0xffff_ffff }

// A whole product, from the four products of the halves.
spec fn middle_word(a: u64, b: u64) -> u64 {
  low_product(low_half(a), b >> 32) ^ low_product(a >> 32, low_half(b))
}

spec fn high_word(a: u64, b: u64) -> u64 {
  low_product(a >> 32, b >> 32) ^ (middle_word(a, b) >> 32)
}

spec fn low_word(a: u64, b: u64) -> u64 {
  low_product(low_half(a), low_half(b)) ^ (middle_word(a, b) <<% 32)
}

// The product's quotient by x^degree, and its remainder.
pub spec fn quotient(a: u64, b: u64, degree: Degree) -> u64 {
  opaque
  (high_word(a, b) <<% (64 - degree)) ^ ((low_word(a, b) >> 1) >> (degree - 1))
}

pub spec fn remainder(a: u64, b: u64, degree: Degree) -> u64 {
  opaque
  low_bits(low_word(a, b), degree)
}

pub inline fn narrow(a: u32, b: u32) -> u64 {
  claim result == low_product(a, b)

  sum(partial_products(a, b))
}

// Returns the high and the low 64 bits of the product, by Karatsuba's method.
pub inline fn wide(a: u64, b: u64) -> (u64, u64) {
  claim result == (high_word(a, b), low_word(a, b))

  proof karatsuba(a, b)
  var high = partial_products(a >> 32, b >> 32), low = partial_products(a, b)
  crossed = partial_products(a ^ (a >> 32), b ^ (b >> 32))
  spec (first_high, first_low) = (high, low)
  for k in 0..8 {
    middle = crossed[k] ^ high[k] ^ low[k]
    high[k] ^= middle >> 32
    low[k] ^= middle <<% 32
  }

  proof middles_add(first_high, first_low, crossed, high, low)
  (sum(high), sum(low))
}

// For operands below x^degree, returns the product's quotient by x^degree, and its remainder.
pub inline fn split_product(a: u64, b: u64, degree: Degree) -> (u64, u64) {
  claim if fits(a, degree) and fits(b, degree) {
    result == (quotient(a, b, degree), remainder(a, b, degree))
  }

  lower_terms = u64.max_value() >> (64 - degree)
  if degree <= 32 {
    proof {
      low_product_by_zero(a)
      low_product_by_zero(b)
      low_product_by_zero(0)
    }

    product = narrow(u32.wrap(a), u32.wrap(b))
    return (product >> degree, product & lower_terms)
  }

  (high, low) = wide(a, b)
  ((high <<% (64 - degree)) | ((low >> 1) >> (degree - 1)), low & lower_terms)
}

// Multiplies the low halves of the operands.
inline fn partial_products(a: u64, b: u64) -> Lanes {
  claim total(result) == low_product(low_half(a), low_half(b))

  var products = [u64(0); 8]
  for half in 0..2 {
    for k in 0..8 {
      invariant every lane in 0..8 {
        products[lane] == lane_product(a, b, lane, half + Int(lane < k))
      }

      first = u32.wrap(a & first_combs[8 * half + k])
      second = u32.wrap(b & second_combs[8 * half + k])
      prove first == teeth(a, 2 * half + k / 4) and second == teeth(b, k % 4 - 2 * half - k / 4)

      prove u64(first) * u64(second) == comb_product(a, b, 2 * half + k / 4, k % 4)
      products[k] ^= u64(first) * u64(second)
    }
  }

  spec unmasked = products
  for k in 0..8 { products[k] &= product_combs[k] }
  proof lanes_add_up(a, b, unmasked, products)
  products
}

inline fn sum(lanes: Lanes) -> u64 {
  claim result == total(lanes)

  var bits: u64 = 0
  for k in 0..8 { bits ^= lanes[k] }
  bits
}
