// The states of a counter with the longest period, as a finite field.
//
// Such a counter goes through every state but one, which is stuck. Call that state 0, and the one
// after k ticks x^k. Then XOR adds elements, and multiplying them adds their ticks.

import ./affine { Affine }
import ./carryless
import ./math/numbers
import ./math/xor { fits, unit }
import ./matrix { Matrix }
import ./pattern { Pattern, Width, all_bits }
import ./ring { Modulus }

part proofs/field

// A polynomial over GF(2), modulo the field's own. Bit i is the coefficient of x^i.
pub type Element = u64

pub const x: Element = 2

// Room for a Field, which is mostly its three matrices.
pub const field_bytes = 1600

pub type Field {
  pub readonly width: Width,
  pub readonly start: u64,
  pub readonly stuck: u64,
  to_state: Matrix,
  to_element: Matrix,
  overflow: Matrix,  // Reduces the terms of a product from x^width up.
  pub readonly pattern: ProofOnly<Pattern>,
  pub readonly modulus: ProofOnly<Modulus>,
}
  claim @pattern.width == @width and @modulus.degree == @width and @modulus.is_reduced_by(@overflow)
  claim is_longest(@pattern, @start)
    and fits(@stuck, @width)
    and @to_state.value(1) ^ @stuck == @start
  claim @to_state.width == @width
    and @to_element.width == @width
    and @to_state.gives(@width)
    and @to_element.undoes(@to_state)
    and @to_element.gives(@width)
  claim ticks_by_x(@pattern, @modulus, @to_state, @stuck)

pub spec fn is_longest(pattern: Pattern, start: u64) -> Bool {
  pattern.suits(start)
    and pattern.step(start) != start
    and pattern.has_period(start, all_bits(pattern.width))
}

pub spec fn Field.is_of(self, pattern: Pattern, start: u64, period: u64) -> Bool {
  @pattern == pattern and @start == start and @period() == period
}

pub spec fn Field.holds(self, element: Element) -> Bool { @modulus.holds(element) }

pub spec fn Field.times(self, a: Element, b: Element) -> Element { @modulus.product(a, b) }

pub spec fn Field.state_of(self, element: Element) -> u64 { @to_state.value(element) ^ @stuck }

// What an element adds to a state.
pub spec fn Field.change(self, element: Element) -> u64 { @to_state.value(element) }

pub spec fn Field.element_of(self, state: u64) -> Element { @to_element.value(state ^ @stuck) }

spec fn Field.x_to(self, count: Int) -> Element {
  if count <= 0 { 1 } else { @modulus.shifted(@x_to(count - 1)) }
}

// x^ticks, which may be negative.
pub spec fn Field.exp(self, ticks: Int) -> Element {
  opaque
  @x_to(ticks.floor_mod(@period()))
}

pub spec fn Field.log(self, element: Element) -> Int {
  opaque
  range_list(0, @period()).find_where(ticks => @exp(ticks) == element) else 0
}

// Whether a method has read a state rightly. Only the stuck state and those too wide get none.
pub spec fn Field.is_read_as(self, state: u64, answer: u64?) -> Bool {
  ticks = answer else return not @is_on_cycle(state)
  ticks < @period() and @is_on_cycle(state) and @exp(ticks) == @element_of(state)
}

// The part of that which is proved of every method.
pub spec fn Field.is_in_range(self, state: u64, answer: u64?) -> Bool {
  ticks = answer else return not @is_on_cycle(state)
  ticks < @period() and @is_on_cycle(state)
}

pub fn Field.new(pattern: Pattern, start: u64) -> Field {
  proved require is_longest(pattern, start)
  claim result.pattern == pattern and result.start == start

  width = pattern.width
  machine = Affine.of(pattern)

  // What a tick changes is affine in the state, and the stuck state is where that comes to 0.
  change = Matrix(width, at => machine.linear.columns[at] ^ (u64(1) << at))
  unchange = change.inverse() else panic("just one state is stuck")
  stuck = unchange.apply(machine.offset)
  proof {
    finds_stuck_state(machine, change, unchange)
    xor.sum_fits(start, stuck, width)
  }

  to_state = Matrix.of_sequence(width, start ^ stuck, column => machine.linear.apply(column))
  prove every at in 0..width { fits(to_state.columns[at], width) } by {
    machine.linear.answer_fits(to_state.columns[max(0, at - 1)], width)
  }

  to_element =
    to_state.square_inverse() else panic("the first states of a longest cycle are independent")

  next_column = machine.linear.apply(to_state.columns[width - 1])
  proof {
    to_state.is_undone_both_ways(to_element, next_column)
    to_state.has_column(0)
  }

  modulus = Modulus(width, to_element.apply(next_column))
  proof states_tick_by_x(pattern, machine, modulus, to_state, stuck)
  Field {
    width,
    start,
    stuck,
    to_state,
    to_element,
    overflow: modulus.overflow(),
    pattern: proof_only(pattern),
    modulus: proof_only(modulus),
  }
}

pub fn Field.period(self) -> u64 { all_bits(@width) }

pub fn Field.is_on_cycle(self, state: u64) -> Bool { state <= @period() and state != @stuck }

pub inline fn Field.element(self, state: u64) -> Element {
  claim result == @element_of(state) and @holds(result)

  proof @to_element.answer_fits(state ^ @stuck, @width)
  @to_element.apply(state ^ @stuck)
}

// From each state to its element.
pub fn Field.elements(self) -> Affine {
  claim result.linear.width == @width
  claim every state: u64 { result.next(state) == @element_of(state) } by {
    @to_element.adds(state, @stuck)
  }

  Affine { linear: @to_element, offset: @to_element.apply(@stuck) }
}

pub fn Field.changes(self) -> Matrix {
  claim every element: Element { result.value(element) == @change(element) }

  @to_state
}

pub inline fn Field.state(self, element: Element) -> u64 {
  claim result == @state_of(element)

  @to_state.apply(element) ^ @stuck
}

pub simd fn Field.multiply(self, a: Element, b: Element) -> Element {
  claim if @holds(a) and @holds(b) { result == @times(a, b) and @holds(result) }

  @multiply_inline(a, b)
}

// For the hot loop of a `simd fn`.
pub inline fn Field.multiply_inline(self, a: Element, b: Element) -> Element {
  claim if @holds(a) and @holds(b) { result == @times(a, b) and @holds(result) }

  proof if @holds(a) and @holds(b) {
    @modulus.reduces_product(@overflow, a, b)
    @modulus.product_holds(a, b)
  }

  (excess, low) = carryless.split_product(a, b, @width)
  low ^ @overflow.apply(excess)
}

pub fn Field.power(self, base: Element, exponent: u64) -> Element {
  claim if @holds(base) { @holds(result) }
  claim if base == x { result == @exp(exponent) }

  proof @x_is_exp()
  var product: Element = 1
  for at in reverse 0..exponent.bit_width() {
    invariant base != x or product == @exp(xor.high_bits(exponent, at))

    spec done = Int(0) + xor.high_bits(exponent, at + 1)
    prove xor.high_bits(exponent, at) == 2 * done + ((exponent >> at) & 1)
    proof {
      @exps_multiply(done, done)
      @exps_multiply(2 * done, 1)
    }

    product = @multiply(product, product)
    if (exponent >> at) & 1 == 1 { product = @multiply(product, base) }
  }

  product
}

// Multiplies each of a matrix's answers by `factor`.
pub fn Field.scaled(self, matrix: Matrix, factor: Element) -> Matrix {
  proved require @holds_all(matrix) and @holds(factor)
  claim result.width == matrix.width and @holds_all(result)
  claim every input: u64 { result.value(input) == @times(matrix.value(input), factor) }

  scaled = Matrix(matrix.width, at => @multiply(matrix.columns[at], factor))
  proof @scales_by_columns(matrix, scaled, factor)
  scaled
}

// The element to the power 2^count.
pub spec fn Field.squared(self, element: Element, count: Int) -> Element {
  if count <= 0 { return element }
  @times(@squared(element, count - 1), @squared(element, count - 1))
}

pub fn Field.square(self, element: Element, count: Size) -> Element {
  claim if @holds(element) { result == @squared(element, count) and @holds(result) }

  var power = element
  for done in 0..count {
    invariant not @holds(element) or power == @squared(element, done) and @holds(power)

    power = @multiply(power, power)
  }

  power
}

// Whether each of a matrix's answers is an element.
pub spec fn Field.holds_all(self, matrix: Matrix) -> Bool {
  opaque
  matrix.gives(@width)
}

pub spec fn Field.is_difference(self, state: u64, earlier: u64, later: u64) -> Bool {
  @pattern.reaches(@start, earlier)
    and @pattern.reaches(@start, later)
    and @pattern.reaches(@start, state)
    and every ticks in 0..@period() {
      @pattern.after(@start, ticks) != state or @pattern.after(earlier, ticks) == later
    }
}

// The state that's as far from the start as `later` is from `earlier`, if both are on the cycle.
pub simd fn Field.state_for_difference(self, earlier: u64, later: u64) -> u64? {
  claim if result is some(state) { @is_difference(state, earlier, later) }

  if not @is_on_cycle(earlier) or not @is_on_cycle(later) { return none }
  quotient = try @divide(@element(later), @element(earlier))
  proof @quotient_is_difference(earlier, later, quotient)
  @state(quotient)
}

// Euclid's algorithm isn't proved, so its answer is checked. Only a divisor of 0 should fail.
fn Field.divide(self, dividend: Element, divisor: Element) -> Element? {
  proved require @holds(dividend) and @holds(divisor)
  claim if result is some(quotient) { @holds(quotient) and @times(divisor, quotient) == dividend }

  inverse = (try @guess_inverse(divisor)) & @period()
  prove @holds(inverse)
  quotient = @multiply(dividend, inverse)
  if @multiply(divisor, quotient) == dividend { quotient } else { none }
}

// By Euclid's algorithm, which is many times faster than a power.
fn Field.guess_inverse(self, divisor: Element) -> Element? {
  if divisor == 1 { return 1 }
  if divisor == 0 or divisor > @period() { return none }

  // Each remainder is its factor times the divisor. The first step cancels the modulus's leading
  // term, which may not fit in 64 bits.
  gap = @width + 1 - divisor.bit_width()
  var larger = @overflow.columns[0] ^ ((divisor <<% gap) & @period()), larger_factor = u64(1) << gap
  var smaller = divisor, smaller_factor: Element = 1
  for _ in 0..2 * @width {
    // A branch for this swap would go each way half of the time.
    swapped = (larger_factor ^ smaller_factor) & (0 -% u64(Int(larger < smaller)))
    (larger_factor, smaller_factor) = (larger_factor ^ swapped, smaller_factor ^ swapped)
    (larger, smaller) = (max(larger, smaller), min(larger, smaller))
    if smaller <= 1 { return smaller_factor }

    shift = smaller.leading_zeros() - larger.leading_zeros()
    larger ^= smaller <<% shift
    larger_factor ^= smaller_factor <<% shift
  }

  none
}
