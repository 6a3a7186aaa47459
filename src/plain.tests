// Slow and obvious versions for the tests to compare with. They call none of the package's code.
import ./pattern { Pattern }

pub fn low_bits(bits: u64, width: Int) -> u64 {
  if width == 64 { bits } else { bits % (u64(1) << width) }
}

fn bit(bits: u64, at: Int) -> Bool { (bits >> at) % 2 == 1 }

// Cuts a generated pattern's masks down to its width.
pub fn trimmed(pattern: Pattern) -> Pattern {
  taps = low_bits(pattern.taps, pattern.width)
  Pattern { ..pattern, taps, inverted: low_bits(pattern.inverted, pattern.width) }
}

// One tick, worked out for one flip-flop at a time.
pub fn step(pattern: Pattern, state: u64) -> u64 {
  top = pattern.width - 1
  (first, last, neighbor) = if pattern.shift is :left { (0, top, -1) } else { (top, 0, 1) }

  var next: u64 = 0
  for at in 0..=top {
    var input = at != first and bit(state, at + neighbor)
    if pattern.form is :galois and bit(pattern.taps, at) { input ^= bit(state, last) }
    if pattern.form is :fibonacci and at == first {
      for tap in 0..=top {
        if bit(pattern.taps, tap) { input ^= bit(state, tap) }
      }
    }

    if input != bit(pattern.inverted, at) { next += u64(1) << at }
  }

  next
}

// The states from `start` until one repeats, or none if that one isn't the start.
pub fn cycle(pattern: Pattern, start: u64) -> List<u64>? {
  var seen = Set<u64>(), state = start
  while not seen.has(state) {
    seen.add(state)
    state = step(pattern, state)
  }

  if state == start { seen.keys() } else { none }
}

// An affine function on states, as its answers for zero and for each single bit.
data Jump { from_zero: u64, from_bits: List<u64> }

fn Jump.of(width: Size, function: fn(u64) -> u64) -> Jump {
  Jump { from_zero: function(0), from_bits: List.filled_by(width, at => function(u64(1) << at)) }
}

fn Jump.apply(self, state: u64) -> u64 {
  var next = @from_zero
  for at, from_bit in @from_bits {
    if bit(state, at) { next ^= from_bit ^ @from_zero }
  }

  next
}

// Takes any number of steps, by squaring the matrix of one.
pub fn steps(pattern: Pattern, start: u64, count: u64) -> u64 {
  var jump = Jump.of(pattern.width, state => step(pattern, state)), reached = start
  for at in 0..count.bit_width() {
    if bit(count, at) { reached = jump.apply(reached) }
    jump = Jump.of(pattern.width, state => jump.apply(jump.apply(state)))
  }

  reached
}

// a * b, modulo x^degree + `terms`.
fn product(degree: Int, terms: u64, a: u64, b: u64) -> u64 {
  top = u64(1) << (degree - 1)
  var sum: u64 = 0, term = b, rest = a
  while rest != 0 {
    if rest % 2 == 1 { sum ^= term }
    term = if term < top { term * 2 } else { ((term - top) * 2) ^ terms }
    rest /= 2
  }

  sum
}

fn power_of_x(degree: Int, terms: u64, exponent: u64) -> u64 {
  var power: u64 = 1
  for at in reverse 0..exponent.bit_width() {
    power = product(degree, terms, power, power)
    if bit(exponent, at) { power = product(degree, terms, 2, power) }
  }

  power
}

// Whether x^degree + `terms` gives the longest period, whose prime factors are `primes`.
pub fn is_primitive(degree: Int, terms: u64, primes: [u64]) -> Bool {
  period = low_bits(u64.max_value(), degree)
  power_of_x(degree, terms, period) == 1
    and primes.all(prime => power_of_x(degree, terms, period / prime) != 1)
}
