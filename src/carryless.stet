// Multiplies polynomials over GF(2), with no tables. Bit i of a number is the coefficient of x^i.
//
// An integer product is a carry-less one if its carries have somewhere to go. So each operand is
// split into four combs of every fourth bit, and the carries fall in the gaps, which are dropped.
// In a `simd fn`, the 16 products of a comb by a comb are made side by side.

import ./array

type Lanes = [u64; 8]

// Product k takes comb k / 4 of one operand, and whichever comb of the other lands it on comb k.
const first_combs: [u64; 16] = array.filled_by(k => comb(k / 4))
const second_combs: [u64; 16] = array.filled_by(k => comb(k - k / 4))
const product_combs: Lanes = array.filled_by(k => comb(k))

fn comb(offset: Int) -> u64 { u64(0x1111_1111_1111_1111) << offset.floor_mod(4) }

pub inline fn narrow(a: u32, b: u32) -> u64 { sum(partial_products(a, b)) }

// Returns the high and the low 64 bits of the product, by Karatsuba's method.
pub inline fn wide(a: u64, b: u64) -> (u64, u64) {
  var high = partial_products(a >> 32, b >> 32), low = partial_products(a, b)
  crossed = partial_products(a ^ (a >> 32), b ^ (b >> 32))
  for k in 0..8 {
    middle = crossed[k] ^ high[k] ^ low[k]
    high[k] ^= middle >> 32
    low[k] ^= middle <<% 32
  }

  (sum(high), sum(low))
}

// For operands below x^degree, returns the product's quotient by x^degree, and its remainder.
pub inline fn split_product(a: u64, b: u64, degree: Int) -> (u64, u64) {
  require 1 <= degree <= 64

  lower_terms = u64.max_value() >> (64 - degree)
  if degree <= 32 {
    product = narrow(u32(a), u32(b))
    return (product >> degree, product & lower_terms)
  }

  (high, low) = wide(a, b)
  ((high <<% (64 - degree)) | ((low >> 1) >> (degree - 1)), low & lower_terms)
}

// Multiplies the low halves of the operands.
inline fn partial_products(a: u64, b: u64) -> Lanes {
  var products = [u64(0); 8]
  for half in 0..2 {
    for k in 0..8 {
      first = u32.wrap(a & first_combs[8 * half + k])
      second = u32.wrap(b & second_combs[8 * half + k])
      products[k] ^= u64(first) * u64(second)
    }
  }

  for k in 0..8 { products[k] &= product_combs[k] }
  products
}

inline fn sum(lanes: Lanes) -> u64 {
  var total: u64 = 0
  for k in 0..8 { total ^= lanes[k] }
  total
}
