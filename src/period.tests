import ./ring { Modulus }

fn factors_of(degree: Int, lower_terms: u64) -> List<Order>? {
  factors(Ring(Modulus(degree, lower_terms)))
}

fn has_no_divisor(n: Int) -> Bool {
  for divisor in 2..=n.isqrt() {
    if n % divisor == 0 { return false }
  }

  true
}

// The Lucas-Lehmer test of 2^exponent - 1.
fn is_mersenne_prime(exponent: Int) -> Bool {
  var term: i128 = 4
  for _ in 2..exponent { term = (term * term - 2) % ((1 << exponent) - 1) }
  term == 0
}

test "the table holds only primes, in order" {
  expect primes.is_sorted()
  expect primes[..primes.size - 1].all(prime => has_no_divisor(prime))
  expect primes.last() == (1 << 61) - 1 and is_mersenne_prime(61)
}

test "the table has every prime factor of every 2^d - 1" {
  var rest = u64.max_value() >> each(0..64)
  for prime in primes {
    if rest % u64(prime) == 0 { rest /= u64(prime) }
  }

  expect rest == 1
}

test "the factors multiply to the period of every ring up to degree 8" {
  degree = each(1..=8)
  for lower_terms in 0..1 << degree {
    modulus = Modulus(degree, u64(lower_terms))
    var position = one_tick, period = 1
    while position != 0 and period <= 1 << degree {
      position = modulus.tick(position)
      period += 1
    }

    found = factors(Ring(modulus))
    expect (found is none) == (position != 0)

    powers = found else continue
    var product = 1
    for power in powers {
      expect product.gcd(power) == 1
      product *= power
    }

    expect product == period
  }
}

test factors_of {
  64, 0x1b            => [3, 5, 17, 257, 641, 65537, 6_700_417]
  61, 0x27            => [0x1fff_ffff_ffff_ffff]
  64, u64.max_value() => [5, 13]  // This times x + 1 is x^65 + 1.
  64, 1               => [128]
  64, 2               => none
}
