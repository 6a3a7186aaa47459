// The states of a counter with the longest period, as a finite field.
//
// Such a counter goes through every state but one, which is stuck. Call that state 0, and the one
// after k ticks x^k. Then XOR adds elements, and multiplying them adds their ticks.

import ./carryless
import ./matrix { Matrix }
import ./pattern { Pattern, Width, all_bits }

// A polynomial over GF(2), modulo the field's own. Bit i is the coefficient of x^i.
pub type Element = u64

pub const x: Element = 2

// Room for a Field, which is mostly its three matrices.
pub const field_bytes = 1600

pub type Field {
  pub readonly width: Width,
  pub readonly start: u64,
  pub readonly stuck: u64,
  to_state: Matrix,
  to_element: Matrix,
  overflow: Matrix,  // Reduces the terms of a product from x^width up.
}

// The counter's period has to be 2^width - 1.
pub fn Field.new(pattern: Pattern, start: u64) -> Field {
  width = pattern.width

  // What a tick changes is affine in the state, and the stuck state is where that comes to 0.
  change = Matrix(width, at => pattern.step(u64(1) << at) ^ (u64(1) << at) ^ pattern.step(0))
  stuck = (change.inverse() else panic("just one state is stuck")).apply(pattern.step(0))

  var state = start
  to_state = Matrix(width, _ => replace(edit state, pattern.step(state)) ^ stuck)
  to_element = to_state.inverse() else panic("the first states of a longest cycle are independent")

  leading_term = to_element.apply(state ^ stuck)
  top = u64(1) << (width - 1)
  overflow = Matrix.of_sequence(width, leading_term, term => {
    if term < top { term << 1 } else { ((term - top) << 1) ^ leading_term }
  })

  Field { width, start, stuck, to_state, to_element, overflow }
}

pub fn Field.period(self) -> u64 { all_bits(@width) }

pub fn Field.is_on_cycle(self, state: u64) -> Bool { state <= @period() and state != @stuck }

pub inline fn Field.element(self, state: u64) -> Element { @to_element.apply(state ^ @stuck) }

pub inline fn Field.state(self, element: Element) -> u64 { @to_state.apply(element) ^ @stuck }

pub simd fn Field.multiply(self, a: Element, b: Element) -> Element { @multiply_inline(a, b) }

// For the hot loop of a `simd fn`.
pub inline fn Field.multiply_inline(self, a: Element, b: Element) -> Element {
  (excess, low) = carryless.split_product(a, b, @width)
  low ^ @overflow.apply(excess)
}

pub fn Field.power(self, base: Element, exponent: u64) -> Element {
  var product: Element = 1
  for at in reverse 0..exponent.bit_width() {
    product = @multiply(product, product)
    if (exponent >> at) & 1 == 1 { product = @multiply(product, base) }
  }

  product
}

// Takes an element to its bits in a normal basis, where squaring rotates them to the left, and 1 is
// all ones.
pub fn Field.to_normal_basis(self) -> Matrix {
  // The step is odd, so this would try every element. About one in three will do.
  var first: Element = 0, untried = @period()
  while untried > 0 {
    untried -= 1
    first = (first +% 0x9e37_79b9_7f4a_7c15) & @period()
    squares = Matrix.of_sequence(@width, first, element => @multiply(element, element))
    if squares.inverse() is some(inverse) { return inverse }
  }

  panic("every finite field has a normal basis")
}

// The state that's as far from the start as `later` is from `earlier`, if both are on the cycle.
pub simd fn Field.state_for_difference(self, earlier: u64, later: u64) -> u64? {
  if not @is_on_cycle(earlier) or not @is_on_cycle(later) { return none }
  @state(@divide(@element(later), @element(earlier)))
}

// By Euclid's algorithm, which is many times faster than a power. `divisor` can't be 0.
fn Field.divide(self, dividend: Element, divisor: Element) -> Element {
  if divisor == 1 { return dividend }

  // Each remainder is its factor times the divisor. The first step cancels the modulus's leading
  // term, which may not fit in 64 bits.
  gap = @width + 1 - divisor.bit_width()
  var larger = @overflow.apply(1) ^ ((divisor <<% gap) & @period()), larger_factor = u64(1) << gap
  var smaller = divisor, smaller_factor: Element = 1
  for _ in 0..2 * @width {
    // A branch for this swap would go each way half of the time.
    swapped = (larger_factor ^ smaller_factor) & (0 -% u64(Int(larger < smaller)))
    (larger_factor, smaller_factor) = (larger_factor ^ swapped, smaller_factor ^ swapped)
    (larger, smaller) = (max(larger, smaller), min(larger, smaller))
    if smaller == 1 { return @multiply(dividend, smaller_factor) }

    shift = smaller.leading_zeros() - larger.leading_zeros()
    larger ^= smaller << shift
    larger_factor ^= smaller_factor << shift
  }

  panic("the modulus has no factors")
}
