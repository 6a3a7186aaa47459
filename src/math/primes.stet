// Tests for primes that the build can run, so that a claim can rely on a table of them.

import ./numbers { are_coprime, gcd, is_prime }

// Trial division would take a billion steps on this, so it has a test of its own.
const huge = (1 << 61) - 1

pub fn is_known_prime(number: Int) -> Bool {
  claim if result { is_prime(number) }

  if number == huge {
    if not passes_pocklington(61) or not passes_pocklington(151) { return false }
    if not passes_pocklington(331) or not passes_pocklington(1321) { return false }
    proof huge_is_prime()
    return true
  }

  if number < 2 { return false }
  root = number.isqrt()
  for divisor in 2..root + 1 {
    if number % divisor == 0 { return false }
  }

  proof no_divisor_to_root(number, root)
  true
}

proof fn no_divisor_to_root(number: Int, root: Int) {
  require number >= 2, root >= 0, number < (root + 1) * (root + 1)
  require every divisor in 2..root + 1 { number % divisor != 0 }
  claim is_prime(number)

  prove every divisor in 2..number { number % divisor != 0 } by {
    other_divisor(number, root, divisor)
  }
}

proof fn other_divisor(number: Int, root: Int, divisor: Int) {
  require 2 <= divisor < number, root >= 0, number < (root + 1) * (root + 1)
  claim if divisor > root and number % divisor == 0 {
    2 <= number / divisor <= root and number % (number / divisor) == 0
  }

  if divisor <= root or number % divisor != 0 { return }
}

const base = 3

// The base's power, by `modulus`.
spec fn power(exponent: Int, modulus: Int) -> Int {
  claim result >= 0 and (modulus < 2 or result < modulus)

  if exponent <= 0 or modulus < 2 { 1 } else { power(exponent - 1, modulus) * base % modulus }
}

proof fn powers_multiply(j: Int, k: Int, modulus: Int) {
  require j >= 0, k >= 0, modulus >= 2
  decreases k
  claim power(j, modulus) * power(k, modulus) % modulus == power(j + k, modulus)

  if k == 0 { return }
  powers_multiply(j, k - 1, modulus)
}

proof fn powers_wrap(exponent: Int, order: Int, modulus: Int) {
  require exponent >= 0, order >= 1, modulus >= 2, power(order, modulus) == 1
  decreases exponent
  claim power(exponent, modulus) == power(exponent % order, modulus)

  if exponent < order { return }
  powers_wrap(exponent - order, order, modulus)
}

proof fn power_by_divisor(exponent: Int, divisor: Int) {
  require divisor >= 2, huge % divisor == 0
  decreases exponent
  claim power(exponent, huge) % divisor == power(exponent, divisor)

  if exponent <= 0 { return }
  power_by_divisor(exponent - 1, divisor)
}

fn huge_power(exponent: Int) -> Int {
  require exponent >= 0
  decreases exponent
  claim result == power(exponent, huge)

  if exponent == 0 { return 1 }
  half = i128(huge_power(exponent / 2))
  proof powers_multiply(exponent / 2, exponent / 2, huge)
  square = half * half % huge
  Int(if exponent % 2 == 0 { square } else { square * base % huge })
}

// Whether the base comes back to 1 by every divisor of `huge`, and then only after a multiple of
// `prime` steps.
spec fn is_witnessed(prime: Int) -> Bool {
  prime >= 2
    and (huge - 1) % prime == 0
    and power(huge - 1, huge) == 1
    and are_coprime(power((huge - 1) / prime, huge) - 1, huge)
}

fn passes_pocklington(prime: Int) -> Bool {
  claim if result { is_witnessed(prime) }

  if prime < 2 or (huge - 1) % prime != 0 or huge_power(huge - 1) != 1 { return false }
  less_one = huge_power((huge - 1) / prime) - 1
  if less_one < 1 { return false }

  var a = less_one, b = huge
  while b != 0 {
    invariant a >= 0 and b >= 0 and gcd(a, b) == gcd(less_one, huge)
    decreases b

    (a, b) = (b, a % b)
  }

  a == 1
}

proof fn divides_the_order(prime: Int, divisor: Int, order: Int) {
  require is_prime(prime), is_witnessed(prime), divisor >= 2, huge % divisor == 0
  require order >= 1, power(order, divisor) == 1
  claim order % prime == 0

  numbers.prime_divides_or_is_coprime(prime, order)
  if order % prime == 0 { return }

  part = (huge - 1) / prime
  powers_wrap(order * part, order, divisor)
  both_come_back(part, prime, order, divisor)
  power_by_divisor(part, divisor)

  less_one = power(part, huge) - 1
  numbers.divides_one(
    divisor,
    less_one,
    huge,
    numbers.mix(less_one, huge).first,
    numbers.mix(less_one, huge).second,
  )
}

proof fn both_come_back(part: Int, a: Int, b: Int, modulus: Int) {
  require part >= 1,
    a >= 0,
    b >= 0,
    modulus >= 2,
    power(a * part, modulus) == 1,
    power(b * part, modulus) == 1
  decreases b
  claim power(gcd(a, b) * part, modulus) == 1

  if b == 0 { return }
  powers_wrap(a * part, b * part, modulus)
  both_come_back(part, b, a % b, modulus)
}

// If the powers come back to 1 at all, they do before the remainders run out.
proof fn comes_back_soon(modulus: Int) {
  require modulus >= 2, power(huge - 1, modulus) == 1
  claim any order in 1..modulus + 1 { power(order, modulus) == 1 }

  if any order in 1..modulus + 1 { power(order, modulus) == 1 } { return }
  prove every j in 0..modulus + 1 {
    every i in 0..j { power(i, modulus) != power(j, modulus) }
  } by {
    cancels(i, j, modulus)
  }

  pigeonhole_in_range(range_list(0, modulus + 1), exponent => power(exponent, modulus), 0, modulus)
}

proof fn cancels(i: Int, j: Int, modulus: Int) {
  require 0 <= i < j, modulus >= 2, power(huge - 1, modulus) == 1
  claim if power(i, modulus) == power(j, modulus) { power(j - i, modulus) == 1 }

  powers_multiply(i, i * (huge - 2), modulus)
  powers_multiply(j, i * (huge - 2), modulus)
  powers_wrap(i * (huge - 1), huge - 1, modulus)
  powers_multiply(j - i, i * (huge - 1), modulus)
}

// By a divisor, the base's order is a multiple of four primes whose product is past the root.
proof fn has_no_small_divisor(divisor: Int) {
  require is_witnessed(61), is_witnessed(151), is_witnessed(331), is_witnessed(1321)
  require 2 <= divisor <= 1 << 31
  claim huge % divisor != 0

  if huge % divisor != 0 { return }
  power_by_divisor(huge - 1, divisor)
  comes_back_soon(divisor)
  prove every order in 1..divisor + 1 { power(order, divisor) != 1 } by {
    divides_the_order(61, divisor, order)
    divides_the_order(151, divisor, order)
    divides_the_order(331, divisor, order)
    divides_the_order(1321, divisor, order)
    numbers.both_divide(order, 151, 61)
  }
}

proof fn huge_is_prime() {
  require is_witnessed(61), is_witnessed(151), is_witnessed(331), is_witnessed(1321)
  claim is_prime(huge)

  prove every divisor in 2..(1 << 31) + 1 { huge % divisor != 0 } by {
    has_no_small_divisor(divisor)
  }

  no_divisor_to_root(huge, 1 << 31)
}
