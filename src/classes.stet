// Groups a factor's remainders into classes, each of which is a remainder and all its doublings.
//
// Doubling a count squares its element, and in the right basis that only rotates the bits. So
// doublings make baby steps that can all be taken at once, and a table needs just one giant step in
// each class.

import ./pattern { Width, all_bits }
import ./period { Order }
import ./remainders

// The classes of the remainders by prime * cofactor, other than 0. It takes all of `width`
// doublings to bring a remainder by `prime` back to itself.
pub type Classes { prime: u32 where it >= 3, cofactor: u32 where it >= 1, width: Width }

// `factor` is a product of some `orders`, which are the prime powers of 2^width - 1. Returns none
// if it has no such prime.
pub fn Classes.of(factor: u32, orders: [Order], width: Width) -> Classes? {
  claim if result is some(classes) { classes.factor() <= factor }

  prime = try orders.last_where(order => {
    factor % order == 0 and order % width == 1 and not divides_a_shorter_period(order, width)
  })

  Classes { prime: u32(prime), cofactor: factor / u32(prime), width }
}

pub spec fn Classes.factor(self) -> Int { Int(0) + @prime * @cofactor }

pub fn Classes.count(self) -> Size {
  claim result <= @factor()

  var count: Size = (@prime - 1) / @width * @cofactor
  @each_multiple_of_prime(_ => { count += 1 })
  count
}

pub fn Classes.listed(self) -> List<u32> {
  var listed: List<u32> = []
  listed.reserve(@count())
  @each(remainder => listed.push(remainder))
  listed
}

// Visits one remainder from each class.
pub fn Classes.each(self, visit: fn(u32)) {
  root = primitive_root(@prime)
  var power: u32 = 1
  for _ in 0..(@prime - 1) / @width {
    for multiple in 0..Int(@cofactor) { visit(power + @prime * u32(multiple)) }
    power = product(power, root, @prime)
  }

  @each_multiple_of_prime(visit)
}

// Visits the least remainder of each class that the prime divides.
fn Classes.each_multiple_of_prime(self, visit: fn(u32)) {
  for multiple in 1..Int(@cofactor) by 2 {
    if is_least_of_class(u32(multiple), @cofactor, @width) { visit(@prime * u32(multiple)) }
  }
}

fn is_least_of_class(remainder: u32, modulus: u32, width: Width) -> Bool {
  var doubled = remainder
  for _ in 1..width {
    doubled = remainders.reduce_once(2 * u64(doubled), modulus)
    if doubled < remainder { return false }
  }

  true
}

fn divides_a_shorter_period(order: Order, width: Width) -> Bool {
  for shorter in 1..=width / 2 {
    if all_bits(shorter) % u64(order) == 0 { return true }
  }

  false
}

// The least number whose powers are all the remainders by `prime`, other than 0.
fn primitive_root(prime: u32) -> u32 {
  for root in 2..Int(prime) {
    if is_primitive(u32(root), prime) { return u32(root) }
  }

  panic("every prime has a primitive root")
}

fn is_primitive(root: u32, prime: u32) -> Bool {
  order = Int(prime) - 1
  for divisor in 2..=order.isqrt() {
    if order % divisor != 0 { continue }
    if power_of(root, divisor, prime) == 1 or power_of(root, order / divisor, prime) == 1 {
      return false
    }
  }

  true
}

fn power_of(base: u32, exponent: Size, modulus: u32) -> u32 {
  var power: u32 = 1
  for at in reverse 0..exponent.bit_width() {
    power = product(power, power, modulus)
    if (exponent >> at) & 1 == 1 { power = product(power, base, modulus) }
  }

  power
}

fn product(a: u32, b: u32, modulus: u32) -> u32 { u32(u64(a) * b % modulus) }
