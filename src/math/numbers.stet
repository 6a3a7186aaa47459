// Divisors, primes and products. Only claims use this module.

pub spec fn gcd(a: Int, b: Int) -> Int {
  require a >= 0, b >= 0
  decreases b
  claim result >= 0

  if b == 0 { a } else { gcd(b, a % b) }
}

pub spec fn are_coprime(a: Int, b: Int) -> Bool { a >= 1 and b >= 1 and gcd(a, b) == 1 }

pub spec fn is_prime(number: Int) -> Bool {
  opaque
  number >= 2 and every divisor in 2..number { number % divisor != 0 }
}

pub proof fn gcd_divides(a: Int, b: Int) {
  require a >= 0, b >= 0, a + b > 0
  decreases b
  claim gcd(a, b) >= 1 and a % gcd(a, b) == 0 and b % gcd(a, b) == 0

  if b == 0 { return }
  gcd_divides(b, a % b)
}

// Bezout's numbers: `first` times a, plus `second` times b, is their greatest common divisor.
pub spec data Mix { first: Int, second: Int }

pub spec fn mix(a: Int, b: Int) -> Mix {
  require a >= 0, b >= 0
  decreases b
  claim result.first * a + result.second * b == gcd(a, b)

  if b == 0 { return Mix { first: 1, second: 0 } }
  rest = mix(b, a % b)
  Mix { first: rest.second, second: rest.first - a / b * rest.second }
}

// The same with no minus signs: `first` times a is one more than `second` times b.
pub spec fn inverse(a: Int, b: Int) -> Mix {
  opaque

  require are_coprime(a, b)
  claim result.first >= 0 and result.second >= 0 and result.first * a == result.second * b + 1

  both = mix(a, b)
  turns = both.first.abs() + both.second.abs()
  prove turns * b >= turns and turns * a >= turns
  Mix { first: both.first + turns * b, second: turns * a - both.second }
}

pub proof fn coprime_by_mix(a: Int, b: Int, first: Int, second: Int) {
  require a >= 1, b >= 1, first * a + second * b == 1
  claim are_coprime(a, b) and are_coprime(b, a)

  gcd_divides(a, b)
  divides_one(gcd(a, b), a, b, first, second)
}

pub proof fn divides_one(divisor: Int, a: Int, b: Int, first: Int, second: Int) {
  require divisor >= 1,
    a >= 0,
    b >= 0,
    a % divisor == 0,
    b % divisor == 0,
    first * a + second * b == 1
  claim divisor == 1

  times = first * (a / divisor) + second * (b / divisor)
  prove divisor * times == 1
}

pub proof fn coprime_commutes(a: Int, b: Int) {
  require are_coprime(a, b)
  claim are_coprime(b, a)
}

pub proof fn coprime_to_product(number: Int, a: Int, b: Int) {
  require a >= 1, b >= 1
  claim are_coprime(number, a * b) == (are_coprime(number, a) and are_coprime(number, b))

  if number < 1 { return }
  if are_coprime(number, a * b) {
    both = mix(number, a * b)
    coprime_by_mix(number, a, both.first, both.second * b)
    coprime_by_mix(number, b, both.first, both.second * a)
  } else if are_coprime(number, a) and are_coprime(number, b) {
    (with_a, with_b) = (mix(number, a), mix(number, b))
    coprime_by_mix(
      number,
      a * b,
      with_a.first + with_a.second * a * with_b.first,
      with_a.second * with_b.second,
    )
  }
}

pub proof fn prime_divides_or_is_coprime(prime: Int, number: Int) {
  require is_prime(prime), number >= 0
  claim prime >= 2 and (number % prime == 0 or are_coprime(prime, number))

  gcd_divides(prime, number)
}

pub proof fn both_divide(number: Int, prime: Int, other: Int) {
  require is_prime(prime), number >= 0, other >= 1, prime >= 1, other % prime != 0
  require number % prime == 0, number % other == 0
  claim number % (prime * other) == 0

  prime_divides_or_is_coprime(prime, other)
  both = mix(prime, other)
  prove number == both.first * prime * number + both.second * other * number
  division_is_unique(
    number,
    prime * other,
    both.first * (number / other) + both.second * (number / prime),
    0,
  )
}

pub spec fn is_power_of(number: Int, prime: Int) -> Bool {
  decreases number
  claim if result { number >= 1 }

  number == 1
    or number > 1 and prime > 1 and number % prime == 0 and is_power_of(number / prime, prime)
}

proof fn coprime_to_power(number: Int, power: Int, prime: Int) {
  require are_coprime(number, prime), is_power_of(power, prime)
  decreases power
  claim are_coprime(number, power)

  if power == 1 { return }

  coprime_to_power(number, power / prime, prime)
  coprime_to_product(number, power / prime, prime)
}

pub proof fn powers_are_coprime(a: Int, smaller: Int, b: Int, larger: Int) {
  require is_prime(smaller),
    is_prime(larger),
    smaller < larger,
    is_power_of(a, smaller),
    is_power_of(b, larger)
  claim are_coprime(a, b) and are_coprime(b, a)

  coprime_to_power(larger, a, smaller)
  coprime_commutes(larger, a)
}

pub spec fn product(numbers: [Int]) -> Int {
  claim if every number in numbers { number >= 1 } { result >= 1 }

  last = numbers.last() else return 1
  product(numbers[..numbers.size - 1]) * last
}

pub proof fn product_without(numbers: [Int], at: Int) {
  require 0 <= at < numbers.size
  claim product(numbers) == product(numbers.without(at)) * numbers[at]

  (last, rest) = (numbers.size - 1, numbers.without(at))
  if at == last { return }

  product_without(numbers[..last], at)
}

pub proof fn product_ignores_order(a: [Int], b: [Int]) {
  require is_permutation(a, b)
  decreases a.size
  claim product(a) == product(b)

  last = a.last() else return
  at = b.find(last) else return
  product_without(b, at)
  product_ignores_order(a[..a.size - 1], b.without(at))
}

pub proof fn coprime_to_all(number: Int, others: [Int]) {
  require number >= 1, every other in others { are_coprime(number, other) }
  claim are_coprime(number, product(others))

  if others.size == 0 { return }
  coprime_to_all(number, others[..others.size - 1])
  coprime_to_product(number, product(others[..others.size - 1]), others[others.size - 1])
}

// Whether `factor` divides `number`, and shares no prime with the rest of it.
pub spec fn is_whole_factor(factor: Int, number: Int) -> Bool {
  factor >= 1 and number % factor == 0 and are_coprime(factor, number / factor)
}

pub spec fn is_factoring(factors: [Int], number: Int) -> Bool {
  product(factors) == number and every factor in factors { is_whole_factor(factor, number) }
}

// A function from `count` numbers to the same ones misses none, unless two share an answer.
pub proof fn is_onto(f: fn(Int) -> Int, count: Int, answer: Int) {
  require 0 <= answer < count, every at in 0..count { 0 <= f(at) < count }
  require every j in 0..count {
    every i in 0..j { f(i) != f(j) }
  }

  claim any at in 0..count { f(at) == answer }

  pigeonhole_in_range(range_list(0, count), f, 0, count)
}

pub proof fn sum_is_within_product(numbers: [Int]) {
  require every number in numbers { number >= 2 }
  claim numbers.sum(number => number) <= product(numbers)
  claim numbers.size == 0 or product(numbers) >= 2
  claim product(numbers) >= 1 << min(numbers.size, 64)

  last = numbers.last() else return
  rest = numbers[..numbers.size - 1]
  sum_is_within_product(rest)
  prove product(rest) * last >= 2 * product(rest)
  prove rest.size == 0 or product(rest) * last >= product(rest) + last
  prove 1 << min(numbers.size, 64) <= 2 * (1 << min(rest.size, 64)) by { cases min(rest.size, 64) }
}
