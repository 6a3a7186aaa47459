// Slow and obvious versions for the tests to compare with. They call none of the package's code.
import ./pattern { Pattern }

pub fn low_bits(bits: u64, width: Int) -> u64 {
  if width == 64 { bits } else { bits % (u64(1) << width) }
}

fn bit(bits: u64, at: Int) -> Bool { (bits >> at) % 2 == 1 }

// Cuts a generated pattern's masks down to its width.
pub fn trimmed(pattern: Pattern) -> Pattern {
  taps = low_bits(pattern.taps, pattern.width)
  Pattern { ..pattern, taps, inverted: low_bits(pattern.inverted, pattern.width) }
}

// One tick, worked out for one flip-flop at a time.
pub fn step(pattern: Pattern, state: u64) -> u64 {
  top = pattern.width - 1
  (first, last, neighbor) = if pattern.shift is :left { (0, top, -1) } else { (top, 0, 1) }

  var next: u64 = 0
  for at in 0..=top {
    var input = at != first and bit(state, at + neighbor)
    if pattern.form is :galois and bit(pattern.taps, at) { input ^= bit(state, last) }
    if pattern.form is :fibonacci and at == first {
      for tap in 0..=top {
        if bit(pattern.taps, tap) { input ^= bit(state, tap) }
      }
    }

    if input != bit(pattern.inverted, at) { next += u64(1) << at }
  }

  next
}

// The states from `start` until one repeats, or none if that one isn't the start.
pub fn cycle(pattern: Pattern, start: u64) -> List<u64>? {
  var seen = Set<u64>(), state = start
  while not seen.has(state) {
    seen.add(state)
    state = step(pattern, state)
  }

  if state == start { seen.keys() } else { none }
}

// The ticks until a timer first reads `target`, or none if it comes back to `from` first.
pub fn timer_ticks(pattern: Pattern, start: u64, match_state: u64, from: u64, target: u64) -> u64? {
  var state = from, ticks: u64 = 0
  while state != target {
    state = if state == match_state { start } else { step(pattern, state) }
    ticks += 1
    if state == from { return none }
  }

  ticks
}

// An affine function on states, as its answers for zero and for each single bit.
data Jump { from_zero: u64, from_bits: List<u64> }

fn Jump.of(width: Size, function: fn(u64) -> u64) -> Jump {
  Jump { from_zero: function(0), from_bits: List.filled_by(width, at => function(u64(1) << at)) }
}

fn Jump.apply(self, state: u64) -> u64 {
  var next = @from_zero
  for at, from_bit in @from_bits {
    if bit(state, at) { next ^= from_bit ^ @from_zero }
  }

  next
}

// Makes a jump `count` times, by squaring its matrix.
fn Jump.repeated(self, count: u64) -> Jump {
  width = @from_bits.size
  var square = copy self, product = Jump.of(width, state => state)
  for at in 0..count.bit_width() {
    if bit(count, at) {
      product = Jump.of(width, state => square.apply(product.apply(state)))
    }

    square = Jump.of(width, state => square.apply(square.apply(state)))
  }

  product
}

fn Jump.tick(pattern: Pattern) -> Jump { Jump.of(pattern.width, state => step(pattern, state)) }

// Takes any number of steps.
pub fn steps(pattern: Pattern, start: u64, count: u64) -> u64 {
  Jump.tick(pattern).repeated(count).apply(start)
}

// Takes `bits` through the pairs' first words by Gaussian elimination. Returns what's left of it,
// and the XOR of the second words that went with those.
fn eliminate(pairs: [(u64, u64)], bits: u64) -> (u64, u64) {
  var rest = bits, image: u64 = 0
  for (from, to) in pairs {
    if bit(rest, from.trailing_zeros()) { (rest, image) = (rest ^ from, image ^ to) }
  }

  (rest, image)
}

// The jump that takes the states after `start` to those after `target`. If the target is k ticks
// on, that's k ticks. Returns none if the target isn't even an XOR of those states.
fn Jump.between(pattern: Pattern, start: u64, target: u64) -> Jump? {
  var pairs = List<(u64, u64)>(), from = start, to = target
  for _ in 0..pattern.width {
    (from, to) = (step(pattern, from), step(pattern, to))
    (rest, image) = eliminate(pairs, from ^ start)
    if rest != 0 { pairs.push((rest, image ^ to ^ target)) }
  }

  if eliminate(pairs, target ^ start).0 != 0 { return none }
  Jump.of(pattern.width, state => target ^ eliminate(pairs, state ^ start).1)
}

// Whether up to `count` of these jumps lead from one state to another, by meeting in the middle.
fn Jump.leads(self, from: u64, to: u64, count: u64) -> Bool {
  stride = count.isqrt() + 1
  var ahead = Set<u64>(), state = to
  for _ in 0..Int(stride) { ahead.add(replace(edit state, @apply(state))) }

  giant = @repeated(stride)
  state = from
  for _ in 0..=Int(stride) {
    if ahead.has(state) { return true }
    state = giant.apply(state)
  }

  false
}

// Whether `target` is on the cycle of `start`, which has to have this period. It is if the jump to
// it matches some ticks in each prime power of the period.
pub fn is_on_cycle(pattern: Pattern, start: u64, period: u64, target: u64) -> Bool {
  jump = Jump.between(pattern, start, target) else return false
  if jump.repeated(period).apply(start) != start { return false }

  prime_factors(period).all(prime => {
    // A prime this large takes over half of 64 bits, so there's no second cycle of its length.
    if prime > 1 << 32 { return true }

    var order = prime
    while period / order % prime == 0 { order *= prime }
    projected = jump.repeated(period / order).apply(start)
    Jump.tick(pattern).repeated(period / order).leads(start, projected, order)
  })
}

pub const huge_prime: u64 = (1 << 61) - 1

// Each prime that divides `number`, in increasing order.
pub fn prime_factors(number: u64) -> List<u64> {
  var found = List<u64>(), rest = number, divisor: u64 = 2

  // Trial division would take minutes to find these in 2^62 - 1 and 2^61 - 1.
  for known in [715_827_883, huge_prime] {
    if rest % known != 0 { continue }
    found.push(known)
    rest /= known
  }

  while divisor <= rest / divisor {
    if rest % divisor == 0 { found.push(divisor) }
    while rest % divisor == 0 { rest /= divisor }
    divisor += 1
  }

  if rest > 1 { found.push(rest) }
  found.sorted()
}

// a * b, modulo x^degree + `terms`.
fn product(degree: Int, terms: u64, a: u64, b: u64) -> u64 {
  top = u64(1) << (degree - 1)
  var sum: u64 = 0, term = b, rest = a
  while rest != 0 {
    if rest % 2 == 1 { sum ^= term }
    term = if term < top { term * 2 } else { ((term - top) * 2) ^ terms }
    rest /= 2
  }

  sum
}

fn power_of_x(degree: Int, terms: u64, exponent: u64) -> u64 {
  var power: u64 = 1
  for at in reverse 0..exponent.bit_width() {
    power = product(degree, terms, power, power)
    if bit(exponent, at) { power = product(degree, terms, 2, power) }
  }

  power
}

// Whether x^degree + `terms` gives the longest period, whose prime factors are `primes`.
pub fn is_primitive(degree: Int, terms: u64, primes: [u64]) -> Bool {
  period = low_bits(u64.max_value(), degree)
  power_of_x(degree, terms, period) == 1
    and primes.all(prime => power_of_x(degree, terms, period / prime) != 1)
}

test "the test for a state's cycle agrees with stepping" (drawn: Pattern, seed: u8) {
  pattern = trimmed(Pattern { ..drawn, width: drawn.width % 7 + 1 })
  start = steps(pattern, low_bits(seed, pattern.width), 8)
  states = cycle(pattern, start) else panic("any counter is on a cycle by then")
  for state in 0..1 << pattern.width {
    expect is_on_cycle(pattern, start, u64(states.size), u64(state)) == states.has(u64(state))
  }
}
