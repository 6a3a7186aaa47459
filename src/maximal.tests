// Counters with the longest period, for the tests.
import random
import ../test/support/samples { FieldWidth, galois }
import ./field { Field }
import ./pattern { Form, Pattern, Shift }
import ./period as periods
import ./plain
import ./powers { Powers }
import ./ring { Modulus, Ring }

// The lower terms of a polynomial that's drawn evenly from all the primitive ones of its degree.
fn drawn_terms(width: FieldWidth, edit rng: random.Rng) -> u64 {
  // Only these three primes are ever repeated in a period.
  primes = Drawn { width, seed: 0 }.orders().map(order => {
    u64([3, 5, 7].first_where(prime => order % prime == 0) else order)
  })

  loop {
    terms = plain.low_bits(rng.next(), width) | 1
    if terms.count_ones() % 2 == 0 and plain.is_primitive(width, terms, primes) { return terms }
  }
}

// The seed chooses the polynomial, the form, the shift, the inverters and the start.
pub data Drawn { width: FieldWidth, seed: u64 }

// Returns a pattern, and a start that isn't stuck.
pub fn Drawn.counter(self) -> (Pattern, u64) {
  var rng = random.new(@seed +% u64(@width))
  (form, shift) = (Form.all[rng.below(2)], Shift.all[rng.below(2)])
  terms = drawn_terms(@width, edit rng)
  is_mirrored = (form is :galois) == (shift is :right)
  taps = if is_mirrored { terms.reverse_bits() >> (64 - @width) } else { terms }
  inverted = plain.low_bits(rng.next(), @width)
  pattern = Pattern { width: @width, taps, form, shift, inverted }

  start = plain.low_bits(rng.next(), @width)
  (pattern, if plain.step(pattern, start) == start { start ^ 1 } else { start })
}

pub fn Drawn.period(self) -> u64 { plain.low_bits(u64.max_value(), @width) }

pub fn Drawn.field(self) -> Field {
  (pattern, start) = @counter()
  Field(pattern, start)
}

pub fn Drawn.powers(self) -> Powers { Powers(@field(), 8) }

pub fn Drawn.orders(self) -> List<periods.Order> {
  periods.factors(Ring(Modulus(@width, galois(@width).taps))) else panic("it's a cycle")
}

// Compares `ticks_of` with stepping, on up to `count` states from a drawn tick on. It has to reject
// the stuck state, and one that's too wide.
pub fn Drawn.expect_readings(self, count: u64, ticks_of: fn(u64) -> u64?) {
  (pattern, start) = @counter()
  period = @period()
  var rng = random.new(@seed)
  var ticks = rng.next() % period
  var state = plain.steps(pattern, start, ticks)
  for _ in 0..Int(min(count, period)) {
    expect ticks_of(state) == ticks
    state = pattern.step(state)
    ticks = (ticks + 1) % period
  }

  // Digits are 0, and tables are skipped, at multiples of the period's divisors.
  jumps = @powers()
  for divisor in @divisors() {
    for multiple in [divisor, period - divisor, rng.next() % (period / divisor) * divisor] {
      for near in [multiple % period, (multiple % period + 1) % period] {
        expect ticks_of(jumps.state_after(near)) == near
      }
    }
  }

  expect ticks_of(jumps.field.stuck) is none
  if @width < 64 { expect ticks_of(start + period + 1) is none }
}

// Each product of some of the period's prime powers.
fn Drawn.divisors(self) -> List<u64> {
  var divisors: List<u64> = [1]
  for order in @orders() { divisors += divisors.map(divisor => divisor * u64(order)) }
  divisors
}

test "the draws reach every primitive polynomial, and no other" {
  var rng = random.new(1)
  drawn = Set.of(List.filled_by(300, _ => drawn_terms(8, edit rng)))
  for terms in 0..256 {
    pattern = Pattern { width: 8, taps: u64(terms), form: :galois, shift: :left }
    expect drawn.has(u64(terms)) == (plain.cycle(pattern, 1)?.size == 255)
  }
}
