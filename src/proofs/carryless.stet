part of carryless

proof fn low_product_adds(a: u64, b: u64, other: u64) {
  claim low_product(a ^ b, other) == low_product(a, other) ^ low_product(b, other)
  claim low_product(other, a ^ b) == low_product(other, a) ^ low_product(other, b)

  xor.applying_adds(a, b, bits => bits <<% 1, other)
  xor.applying_to_a_sum(other, bits => bits <<% 1, a, b)
}

proof fn low_product_by_zero(b: u64) { claim low_product(0, b) == 0 and low_product(b, 0) == 0 }

proof fn low_product_by_unit(at: Int, b: u64) {
  require 0 <= at < 64
  claim low_product(unit(at), b) == b <<% at

  if at > 0 {
    low_product_by_unit(at - 1, b)
    prove unit(at) >> 1 == unit(at - 1) and unit(at) & 1 == 0
  }
}

// What one bit of `a` adds to a product.
spec fn term(a: u64, at: Int, b: u64) -> u64 {
  if has_bit(a, at) { b <<% at } else { 0 }
}

spec fn is_comb(bits: u64, offset: Int) -> Bool {
  0 <= offset < 4 and bits & ~(u64(0x1111_1111) <<% offset) == 0
}

// Both kinds of product take in one more tooth of a comb.
proof fn next_tooth(a: u64, b: u64, offset: Int, at: Int) {
  require is_comb(a, offset), b < 1 << 32, 0 <= at < 32, at % 4 == offset
  claim low_bits(a, at + 4) * b == low_bits(a, at) * b + term(a, at, b)
  claim low_product(low_bits(a, at + 4), b) == low_product(low_bits(a, at), b) ^ term(a, at, b)

  if not has_bit(a, at) {
    prove low_bits(a, at + 4) == low_bits(a, at) by bits
    return
  }

  prove low_bits(a, at + 4) == low_bits(a, at) ^ unit(at) by bits
  prove low_bits(a, at + 4) == low_bits(a, at) + unit(at) by bits
  prove unit(at) * b == b <<% at by { cases at }
  low_product_adds(low_bits(a, at), unit(at), b)
  low_product_by_unit(at, b)
}

spec fn full_comb(offset: Int) -> u64 { u64(0x1111_1111_1111_1111) <<% offset.floor_mod(4) }

// Whether each hex digit is at most `most`, counting them from bit `offset`.
spec fn has_small_digits(number: u64, offset: Int, most: Int) -> Bool {
  opaque
  0 <= offset < 4
    and low_bits(number, offset) == 0
    and every k in 0..16 { (number >> (offset + 4 * k)) & 15 <= most }
}

proof fn carries_fall_in_gaps(number: u64, added: u64, offset: Int, most: Int) {
  require 0 <= offset < 4,
    0 <= most < 8,
    has_small_digits(number, offset, most),
    added & ~full_comb(offset) == 0
  claim has_small_digits(number +% added, offset, most + 1)
  claim (number +% added) & full_comb(offset) == (number & full_comb(offset)) ^ added
}

proof fn shifted_comb(bits: u64, offset: Int, at: Int) {
  require is_comb(bits, offset), 0 <= at < 32
  claim (bits <<% at) & ~full_comb((at + offset) % 4) == 0
}

// This is about the first `count` teeth of `a`.
proof fn combs_multiply(a: u64, b: u64, i: Int, j: Int, count: Int) {
  require is_comb(a, i), is_comb(b, j), 0 <= count <= 8

  spec first = low_bits(a, i + 4 * count)
  claim has_small_digits(first *% b, (i + j) % 4, count)
  claim (first *% b) & full_comb(i + j) == low_product(first, b)

  if count == 0 {
    prove first == 0
    return
  }

  at = i + 4 * (count - 1)
  earlier = low_bits(a, at)
  prove first < 1 << 32 and earlier < 1 << 32 and b < 1 << 32
  prove first *% b == first * b and earlier *% b == earlier * b
  combs_multiply(a, b, i, j, count - 1)
  next_tooth(a, b, i, at)
  shifted_comb(b, j, at)
  carries_fall_in_gaps(earlier *% b, term(a, at, b), (i + j) % 4, count - 1)
}

spec fn teeth(bits: u64, offset: Int) -> u64 { bits & (u64(0x1111_1111) <<% offset.floor_mod(4)) }

// The integer product of comb i of `a`, and the comb of `b` that lands it on comb k.
spec fn comb_product(a: u64, b: u64, i: Int, k: Int) -> u64 {
  opaque
  teeth(a, i) *% teeth(b, k - i)
}

spec fn landed(a: u64, b: u64, i: Int, k: Int) -> u64 { comb_product(a, b, i, k) & full_comb(k) }

// What a lane holds after taking one or both of its products.
spec fn lane_product(a: u64, b: u64, lane: Int, taken: Int) -> u64 {
  first = if taken > 0 { comb_product(a, b, lane / 4, lane % 4) } else { 0 }
  first ^ if taken > 1 { comb_product(a, b, 2 + lane / 4, lane % 4) } else { 0 }
}

proof fn landed_is_carryless(a: u64, b: u64, i: Int, k: Int) {
  require 0 <= i < 4, 0 <= k < 4
  claim landed(a, b, i, k) == low_product(teeth(a, i), teeth(b, k - i))

  prove low_bits(teeth(a, i), i + 32) == teeth(a, i)

  combs_multiply(teeth(a, i), teeth(b, k - i), i, (k - i).floor_mod(4), 8)
}

// Comb i of `a`, times all of `b`.
spec fn by_comb(a: u64, b: u64, i: Int) -> u64 {
  landed(a, b, i, 0) ^ landed(a, b, i, 1) ^ landed(a, b, i, 2) ^ landed(a, b, i, 3)
}

proof fn four_terms(a: u64, b: u64, c: u64, d: u64, other: u64) {
  claim low_product(a ^ b ^ c ^ d, other)
    == low_product(a, other) ^ low_product(b, other) ^ low_product(c, other) ^ low_product(d, other)
  claim low_product(other, a ^ b ^ c ^ d)
    == low_product(other, a) ^ low_product(other, b) ^ low_product(other, c) ^ low_product(other, d)

  low_product_adds(a, b, other)
  low_product_adds(a ^ b, c, other)
  low_product_adds(a ^ b ^ c, d, other)
}

proof fn by_comb_is_carryless(a: u64, b: u64, i: Int) {
  require 0 <= i < 4
  claim by_comb(a, b, i) == low_product(teeth(a, i), low_half(b))

  landed_is_carryless(a, b, i, 0)
  prove low_half(b) == teeth(b, 0 - i) ^ teeth(b, 1 - i) ^ teeth(b, 2 - i) ^ teeth(b, 3 - i)

  four_terms(teeth(b, 0 - i), teeth(b, 1 - i), teeth(b, 2 - i), teeth(b, 3 - i), teeth(a, i))
}

proof fn all_combs(a: u64, b: u64) {
  claim by_comb(a, b, 0) ^ by_comb(a, b, 1) ^ by_comb(a, b, 2) ^ by_comb(a, b, 3)
    == low_product(low_half(a), low_half(b))

  by_comb_is_carryless(a, b, 0)
  prove low_half(a) == teeth(a, 0) ^ teeth(a, 1) ^ teeth(a, 2) ^ teeth(a, 3)
  four_terms(teeth(a, 0), teeth(a, 1), teeth(a, 2), teeth(a, 3), low_half(b))
}

proof fn lanes_add_up(a: u64, b: u64, unmasked: Lanes, lanes: Lanes) {
  require every k in 0..8 { unmasked[k] == lane_product(a, b, k, 2) }
  require every k in 0..8 { lanes[k] == unmasked[k] & product_combs[k] }
  claim total(lanes) == low_product(low_half(a), low_half(b))

  prove every k in 0..8 {
    lanes[k] == landed(a, b, k / 4, k % 4) ^ landed(a, b, 2 + k / 4, k % 4)
  }

  prove lanes[0] ^ lanes[1] ^ lanes[2] ^ lanes[3] == by_comb(a, b, 0) ^ by_comb(a, b, 2)
  prove lanes[4] ^ lanes[5] ^ lanes[6] ^ lanes[7] == by_comb(a, b, 1) ^ by_comb(a, b, 3)

  all_combs(a, b)
}

proof fn karatsuba(a: u64, b: u64) {
  claim low_product(low_half(a ^ (a >> 32)), low_half(b ^ (b >> 32)))
    == middle_word(a, b) ^ low_product(a >> 32, b >> 32) ^ low_product(low_half(a), low_half(b))

  prove low_half(a ^ (a >> 32)) == low_half(a) ^ (a >> 32)
    and low_half(b ^ (b >> 32)) == low_half(b) ^ (b >> 32)

  low_product_adds(low_half(a), a >> 32, low_half(b) ^ (b >> 32))
  low_product_adds(low_half(b), b >> 32, low_half(a))
  low_product_adds(low_half(b), b >> 32, a >> 32)
}

proof fn words_add(a: u64, b: u64, other: u64) {
  claim high_word(a ^ b, other) == high_word(a, other) ^ high_word(b, other)
  claim low_word(a ^ b, other) == low_word(a, other) ^ low_word(b, other)

  prove low_half(a ^ b) == low_half(a) ^ low_half(b) and (a ^ b) >> 32 == (a >> 32) ^ (b >> 32)

  low_product_adds(low_half(a), low_half(b), low_half(other))
  low_product_adds(low_half(a), low_half(b), other >> 32)
  low_product_adds(a >> 32, b >> 32, low_half(other))
  low_product_adds(a >> 32, b >> 32, other >> 32)
}

proof fn words_by_unit(at: Int, b: u64) {
  require 0 <= at < 64
  claim high_word(unit(at), b) == (b >> 1) >> (63 - at) and low_word(unit(at), b) == b <<% at

  low_product_by_zero(low_half(b))
  low_product_by_zero(b >> 32)
  if at < 32 {
    prove low_half(unit(at)) == unit(at) and unit(at) >> 32 == 0
    low_product_by_unit(at, low_half(b))
    low_product_by_unit(at, b >> 32)
  } else {
    prove low_half(unit(at)) == 0 and unit(at) >> 32 == unit(at - 32)
    low_product_by_unit(at - 32, low_half(b))
    low_product_by_unit(at - 32, b >> 32)
  }
}

pub proof fn split_adds(a: u64, b: u64, other: u64, degree: Degree) {
  claim quotient(a ^ b, other, degree) == quotient(a, other, degree) ^ quotient(b, other, degree)
  claim remainder(a ^ b, other, degree) == remainder(a, other, degree) ^ remainder(b, other, degree)

  words_add(a, b, other)
}

pub proof fn split_by_unit(at: Int, b: u64, degree: Degree) {
  require 0 <= at < degree, fits(b, degree)
  claim quotient(unit(at), b, degree) == (b >> 1) >> (degree - 1 - at)
  claim remainder(unit(at), b, degree) == low_bits(b <<% at, degree)

  words_by_unit(at, b)
  prove (((b >> 1) >> (63 - at)) <<% (64 - degree)) ^ (((b <<% at) >> 1) >> (degree - 1))
    == (b >> 1) >> (degree - 1 - at)
}

proof fn middles_add(high: Lanes, low: Lanes, crossed: Lanes, new_high: Lanes, new_low: Lanes) {
  require every k in 0..8 {
    new_high[k] == high[k] ^ ((crossed[k] ^ high[k] ^ low[k]) >> 32)
  }

  require every k in 0..8 {
    new_low[k] == low[k] ^ ((crossed[k] ^ high[k] ^ low[k]) <<% 32)
  }

  claim total(new_high) == total(high) ^ ((total(crossed) ^ total(high) ^ total(low)) >> 32)
  claim total(new_low) == total(low) ^ ((total(crossed) ^ total(high) ^ total(low)) <<% 32)
}

pub proof fn quotient_fits(a: u64, b: u64, degree: Degree) {
  require fits(a, degree), fits(b, degree)
  claim fits(quotient(a, b, degree), degree)

  prove every one: u64 {
    every other: u64 {
      quotient(one ^ other, b, degree) == quotient(one, b, degree) ^ quotient(other, b, degree)
        and low_bits(quotient(one ^ other, b, degree), degree)
          == low_bits(quotient(one, b, degree), degree)
            ^ low_bits(quotient(other, b, degree), degree)
    }
  } by {
    split_adds(one, other, b, degree)
  }

  prove every at in 0..degree {
    low_bits(quotient(unit(at), b, degree), degree) == quotient(unit(at), b, degree)
  } by {
    split_by_unit(at, b, degree)
  }

  xor.agree(
    bits => low_bits(quotient(bits, b, degree), degree),
    bits => quotient(bits, b, degree),
    degree,
    a,
  )
}
