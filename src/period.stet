// Finds a counter's period, already factored.

import ./ring { Position, Ring, one_tick }

// The length of a cycle whose size is a power of one prime. The largest is 2^61 - 1.
pub type Order = Int where 2 <= it < 1 << 61

// The prime factors of a number that every period divides: 128 times the least common multiple of
// 2^d - 1, for d up to 64. An irreducible factor of the modulus that has degree d gives a cycle
// that divides 2^d - 1, and repeated factors double it at most seven times.
const primes: List<Order> = [
  2, 2, 2, 2, 2, 2, 2, 3, 3, 3, 3, 5, 5, 7, 7, 11, 13, 17, 19, 23, 29, 31, 37, 41, 43, 47, 53, 59,
  61, 71, 73, 79, 89, 97, 103, 109, 113, 127, 151, 157, 223, 233, 241, 251, 257, 331, 337, 397, 431,
  601, 631, 641, 673, 683, 881, 1103, 1321, 1613, 1801, 2089, 2113, 2143, 2351, 2731, 3191, 4051,
  4513, 5419, 6361, 8191, 9719, 11119, 13367, 23311, 32377, 43691, 61681, 65537, 69431, 87211,
  92737, 121_369, 122_921, 131_071, 174_763, 178_481, 179_951, 201_961, 262_657, 524_287, 599_479,
  649_657, 1_212_847, 2_099_863, 2_796_203, 3_033_169, 6_700_417, 13_264_529, 15_790_321,
  20_394_401, 164_511_353, 616_318_177, 715_827_883, 2_147_483_647, 3_203_431_780_337,
  4_432_676_798_593, 2_305_843_009_213_693_951,
]

// Returns the prime powers whose product is the ring's period, in increasing order. Returns none if
// ticking never comes back to the start.
pub fn factors(ring: Ring) -> List<Order>? {
  var powers = List<Order>(), rest = one_tick, previous = 0, left = primes.size
  while rest != 0 {
    decreases left

    left = try largest_prime(ring, rest, left)
    prime = primes[left]
    if prime == previous { powers[powers.size - 1] *= prime } else { powers.push(prime) }
    previous = prime
    rest = ring.times(rest, u64(prime))
  }

  powers.sorted()
}

// Among the first `count` primes, the place of the largest that divides the number of times that
// `position` must be added up to give 0.
fn largest_prime(ring: Ring, position: Position, count: Size) -> Size? {
  require count <= primes.size
  claim if result is some(at) { at < count }

  var rest = position
  for at in 0..count {
    rest = ring.times(rest, u64(primes[at]))
    if rest == 0 { return at }
  }

  none
}
