part of period

type PrimeTable { numbers: List<Order> }
  claim is_prime_table(@numbers)

// The build works this out, and only proofs use it.
const checked_primes: PrimeTable = PrimeTable(primes)

fn PrimeTable.new(table: [Order]) -> PrimeTable {
  var kept = List<Order>()
  for number in table {
    if is_known_prime(number) and number >= (kept.last() else 0) { kept.push(number) }
  }

  PrimeTable { numbers: kept }
}

spec fn is_prime_table(table: [Order]) -> Bool {
  every j in 0..table.size {
    is_prime(table[j]) and every i in 0..j { table[i] <= table[j] }
  }
}

proof fn table_has_primes(i: Int, j: Int) {
  require 0 <= i <= j < primes.size
  claim is_prime(primes[i]) and is_prime(primes[j]) and primes[i] <= primes[j]

  prove checked_primes.numbers == primes
}

// Whether the position takes a multiple of `count` additions to come back to 0, if it ever does.
spec fn takes_multiple(modulus: Modulus, position: Position, count: Int) -> Bool {
  opaque
  count >= 1 and every times: u64 {
    if modulus.multiple(position, times) == 0 { times % count == 0 }
  }
}

proof fn prime_divides_return(modulus: Modulus, part: Position, prime: Int, times: Int) {
  require modulus.holds(part), is_prime(prime), times >= 0
  require part != 0, modulus.multiple(part, prime) == 0, modulus.multiple(part, times) == 0
  claim times % prime == 0

  numbers.prime_divides_or_is_coprime(prime, times)
  modulus.both_return(part, prime, times)
  modulus.multiple_holds(part, 1)
}

// If some multiple of a position needs `prime` additions, the position needs a multiple of that.
proof fn finds_prime(modulus: Modulus, position: Position, count: Int, prime: Int) {
  require modulus.holds(position), count >= 0, is_prime(prime)
  require modulus.multiple(position, count) != 0,
    modulus.multiple(modulus.multiple(position, count), prime) == 0
  claim takes_multiple(modulus, position, prime)

  modulus.multiple_holds(position, count)
  prove every times: u64 {
    if modulus.multiple(position, times) == 0 { times % prime == 0 }
  } by {
    modulus.multiples_multiply(position, times, count)
    modulus.multiple_of_zero(count)
    prime_divides_return(modulus, modulus.multiple(position, count), prime, times)
  }
}

proof fn multiples_compose(modulus: Modulus, period: Int, prime: Int) {
  require takes_multiple(modulus, one_tick, period),
    takes_multiple(modulus, modulus.after(period), prime)
  claim takes_multiple(modulus, one_tick, period * prime)

  prove every times: u64 {
    if modulus.after(times) == 0 { times % (period * prime) == 0 }
  } by {
    rest = u64(times / period)
    modulus.multiples_multiply(one_tick, period, rest)
  }
}

// Whether each power is of its own prime, and the primes go down.
spec fn are_powers(powers: [Int], bases: [Int]) -> Bool {
  powers.size == bases.size and every j in 0..powers.size {
    is_prime(bases[j])
      and is_power_of(powers[j], bases[j])
      and every i in 0..j { bases[i] > bases[j] }
  }
}

proof fn power_is_whole(powers: [Int], bases: [Int], at: Int) {
  require are_powers(powers, bases), 0 <= at < powers.size
  claim numbers.is_whole_factor(powers[at], product(powers))

  prove every other in 0..powers.size {
    other == at or numbers.are_coprime(powers[at], powers[other])
  } by {
    if other < at {
      numbers.powers_are_coprime(powers[at], bases[at], powers[other], bases[other])
    }
  }

  others = powers.without(at)
  numbers.coprime_to_all(powers[at], others)
  numbers.product_without(powers, at)
}

proof fn powers_are_factoring(powers: [Int], bases: [Int], sorted: [Int]) {
  require are_powers(powers, bases), is_permutation(sorted, powers)
  claim numbers.is_factoring(sorted, product(powers))

  numbers.product_ignores_order(sorted, powers)
  prove every at in 0..powers.size { numbers.is_whole_factor(powers[at], product(powers)) } by {
    power_is_whole(powers, bases, at)
  }
}

// What's known of the period, once these powers have been taken out of it.
spec fn has_taken(modulus: Modulus, powers: [Int], bases: [Int], rest: Position) -> Bool {
  opaque
  are_powers(powers, bases)
    and rest == modulus.after(product(powers))
    and takes_multiple(modulus, one_tick, product(powers))
}

proof fn takes_none(modulus: Modulus) {
  claim has_taken(modulus, [], [], one_tick) and modulus.holds(one_tick)
}

proof fn takes_prime(
  modulus: Modulus,
  powers: [Int],
  bases: [Int],
  rest: Position,
  prime: Int,
  more: [Int],
) {
  require has_taken(modulus, powers, bases, rest),
    is_prime(prime),
    takes_multiple(modulus, rest, prime)
  require if bases.last() is some(previous) { prime <= previous }

  spec last = powers.size - 1
  spec is_repeat = bases.last() == prime

  require powers.size == bases.size,
    more
      == if is_repeat { powers.with_item_at(last, powers[last] * prime) } else { powers + [prime] }

  claim has_taken(
    modulus,
    more,
    if is_repeat { bases } else { bases + [prime] },
    modulus.multiple(rest, prime),
  )

  numbers.prime_divides_or_is_coprime(prime, 0)
  prove are_powers(powers, bases) and product(powers) >= 1
  if is_repeat {} else {
    prove more[..last + 1] == powers and is_power_of(prime, prime)
  }

  modulus.multiples_multiply(one_tick, product(powers), prime)
  multiples_compose(modulus, product(powers), prime)
}

proof fn has_taken_all(modulus: Modulus, powers: [Int], bases: [Int], sorted: [Int]) {
  require has_taken(modulus, powers, bases, 0), is_permutation(sorted, powers)
  claim are_orders(modulus, sorted)

  powers_are_factoring(powers, bases, sorted)
}
