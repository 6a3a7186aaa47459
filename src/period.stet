// Finds a counter's period, already factored.

import ./math/numbers { is_power_of, is_prime, product }
import ./math/primes as prime_tests { is_known_prime }
import ./ring { Modulus, Position, Ring, one_tick }

part proofs/period

// The length of a cycle whose size is a power of one prime. The largest is 2^61 - 1.
pub type Order = Int where 2 <= it < 1 << 61

// The prime factors of a number that every period divides: 128 times the least common multiple of
// 2^d - 1, for d up to 64. An irreducible factor of the modulus that has degree d gives a cycle
// that divides 2^d - 1, and repeated factors double it at most seven times.
const primes: List<Order> = [
  2, 2, 2, 2, 2, 2, 2, 3, 3, 3, 3, 5, 5, 7, 7, 11, 13, 17, 19, 23, 29, 31, 37, 41, 43, 47, 53, 59,
  61, 71, 73, 79, 89, 97, 103, 109, 113, 127, 151, 157, 223, 233, 241, 251, 257, 331, 337, 397, 431,
  601, 631, 641, 673, 683, 881, 1103, 1321, 1613, 1801, 2089, 2113, 2143, 2351, 2731, 3191, 4051,
  4513, 5419, 6361, 8191, 9719, 11119, 13367, 23311, 32377, 43691, 61681, 65537, 69431, 87211,
  92737, 121_369, 122_921, 131_071, 174_763, 178_481, 179_951, 201_961, 262_657, 524_287, 599_479,
  649_657, 1_212_847, 2_099_863, 2_796_203, 3_033_169, 6_700_417, 13_264_529, 15_790_321,
  20_394_401, 164_511_353, 616_318_177, 715_827_883, 2_147_483_647, 3_203_431_780_337,
  4_432_676_798_593, 2_305_843_009_213_693_951,
]

// No period has more than 64 bits, but that's left to be checked where they're multiplied.
pub spec fn are_orders(modulus: Modulus, orders: [Int]) -> Bool {
  opaque
  period = product(orders)
  numbers.is_factoring(orders, period) and (period >= 1 << 64 or modulus.has_period(period))
}

// Returns the prime powers whose product is the ring's period, in increasing order. Returns none if
// ticking never comes back to the start.
pub fn factors(ring: Ring) -> List<Order>? {
  claim if result is some(orders) { are_orders(ring.modulus, orders) }
  claim result is not none or ring.modulus.lower_terms() & 1 == 0

  if ring.modulus.drops_a_bit() { return none }

  proof takes_none(ring.modulus)
  var powers = List<Order>(), rest = one_tick, previous = 0, left = primes.size
  spec var bases: List<Int> = []
  while rest != 0 {
    // `rest` is where the powers' product of ticks leads, and that product divides the period.
    invariant has_taken(ring.modulus, powers, bases, rest)
    invariant powers.size == bases.size and previous == (bases.last() else 0)
    invariant 0 <= left <= primes.size
      and if bases.size > 0 { left < primes.size and previous == primes[left] }
    decreases left

    spec (before, last_left) = (powers[..], left)
    left = largest_prime(ring, rest, left) else panic("the table has every period's primes")
    prime = primes[left]
    proof table_has_primes(left, min(last_left, primes.size - 1))
    if prime == previous { powers[powers.size - 1] *= prime } else { powers.push(prime) }
    proof takes_prime(ring.modulus, before, bases, rest, prime, powers)
    spec bases = if prime == previous { bases } else { bases + [prime] }
    previous = prime
    rest = ring.times(rest, u64(prime))
  }

  spec unsorted = powers[..]
  orders = powers.sorted()
  proof has_taken_all(ring.modulus, unsorted, bases, orders)
  orders
}

// Among the first `count` primes, the place of the largest that divides the number of times that
// `position` must be added up to give 0.
fn largest_prime(ring: Ring, position: Position, count: Size) -> Size? {
  require count <= primes.size
  proved require ring.modulus.holds(position) and position != 0
  claim if result is some(at) {
    at < count and takes_multiple(ring.modulus, position, primes[at])
  }

  proof ring.modulus.multiple_holds(position, 1)
  var rest = position
  spec var times = 1
  for at in 0..count {
    invariant times >= 1 and rest == ring.modulus.multiple(position, times)

    rest = ring.times(rest, u64(primes[at]))
    if rest == 0 {
      proof {
        table_has_primes(at, at)
        finds_prime(ring.modulus, position, times, primes[at])
      }

      return at
    }

    proof ring.modulus.multiples_multiply(position, times, primes[at])
    spec times *= primes[at]
  }

  none
}

pub fn multiplied(orders: [Order]) -> u64 {
  claim result == product(orders)

  var period: u64 = 1
  for order in orders { period *= u64(order) }

  period
}
