part of field

// The linear part of a tick, as the states' matrix sees it.
proof fn commutes_with_tick(modulus: Modulus, linear: Matrix, to_state: Matrix, element: Element) {
  spec last = to_state.columns[modulus.degree - 1]

  require to_state.width == modulus.degree, modulus.holds(element)
  require every at in 1..modulus.degree {
    to_state.columns[at] == linear.value(to_state.columns[at - 1])
  }

  require to_state.value(modulus.lower_terms()) == linear.value(last)

  claim to_state.value(modulus.shifted(element)) == linear.value(to_state.value(element))

  prove every a: u64 {
    every b: u64 {
      to_state.value(modulus.shifted(a ^ b))
        == to_state.value(modulus.shifted(a)) ^ to_state.value(modulus.shifted(b))
    }
  } by {
    modulus.shifting_adds(a, b)
    to_state.adds(modulus.shifted(a), modulus.shifted(b))
  }

  prove every a: u64 {
    every b: u64 {
      linear.value(to_state.value(a ^ b))
        == linear.value(to_state.value(a)) ^ linear.value(to_state.value(b))
    }
  } by {
    linear.adds(to_state.value(a), to_state.value(b))
  }

  prove every at in 0..modulus.degree {
    to_state.value(modulus.shifted(unit(at))) == linear.value(to_state.value(unit(at)))
  } by {
    modulus.shifts_unit(at)
    to_state.has_column(min(at + 1, 63))
  }

  xor.agree(
    bits => to_state.value(modulus.shifted(bits)),
    bits => linear.value(to_state.value(bits)),
    modulus.degree,
    element,
  )
}

// Whether multiplying an element by x takes its state one tick on.
spec fn ticks_by_x(pattern: Pattern, modulus: Modulus, to_state: Matrix, stuck: u64) -> Bool {
  opaque
  every element: Element {
    if modulus.holds(element) {
      to_state.value(modulus.shifted(element)) ^ stuck
        == pattern.step(to_state.value(element) ^ stuck)
    }
  }
}

proof fn ticks_about_stuck(machine: Affine, bits: u64, stuck: u64) {
  require machine.next(stuck) == stuck
  claim machine.next(bits ^ stuck) == machine.linear.value(bits) ^ stuck

  machine.linear.adds(bits, stuck)
  (of_bits, of_stuck) = (machine.linear.value(bits), machine.linear.value(stuck))
  prove of_bits ^ of_stuck ^ machine.offset == of_bits ^ (of_stuck ^ machine.offset)
}

proof fn states_tick_by_x(
  pattern: Pattern,
  machine: Affine,
  modulus: Modulus,
  to_state: Matrix,
  stuck: u64,
) {
  spec width = pattern.width

  require machine.is_wired_as(pattern), machine.next(stuck) == stuck, fits(stuck, width)
  require to_state.width == width, modulus.degree == width, to_state.gives(width)
  require every at in 1..width {
    to_state.columns[at] == machine.linear.value(to_state.columns[at - 1])
  }

  require to_state.value(modulus.lower_terms()) == machine.linear.value(to_state.columns[width - 1])

  claim ticks_by_x(pattern, modulus, to_state, stuck)

  prove every element: Element {
    if modulus.holds(element) {
      to_state.value(modulus.shifted(element)) ^ stuck
        == pattern.step(to_state.value(element) ^ stuck)
    }
  } by {
    commutes_with_tick(modulus, machine.linear, to_state, element)
    ticks_about_stuck(machine, to_state.value(element), stuck)
    to_state.answer_fits(element, width)
    xor.sum_fits(to_state.value(element), stuck, width)
  }
}

proof fn finds_stuck_state(machine: Affine, change: Matrix, inverse: Matrix) {
  spec width = change.width
  spec stuck = inverse.value(machine.offset)

  require machine.linear.gives(width),
    fits(machine.offset, width),
    inverse.undoes(change),
    inverse.gives(width)
  require every at in 0..width { change.columns[at] == machine.linear.columns[at] ^ unit(at) }

  claim fits(stuck, width) and machine.next(stuck) == stuck

  prove every at in 0..width { fits(change.columns[at], width) } by {
    xor.sum_fits(machine.linear.columns[at], unit(at), width)
  }

  change.is_undone_both_ways(inverse, machine.offset)
  prove every a: u64 {
    every b: u64 {
      machine.linear.value(a ^ b) ^ (a ^ b)
        == (machine.linear.value(a) ^ a) ^ (machine.linear.value(b) ^ b)
    }
  } by {
    machine.linear.adds(a, b)
  }

  change.is_function(bits => machine.linear.value(bits) ^ bits, stuck)
}

pub proof fn Field.holds_up_to_period(self, bits: u64) {
  claim @holds(bits) == (bits <= @period()) and fits(bits, @width) == (bits <= @period())
}

pub proof fn Field.names_state(self, state: u64) {
  require fits(state, @width)
  claim @holds(@element_of(state)) and @state_of(@element_of(state)) == state
  claim (@element_of(state) == 0) == (state == @stuck)

  @to_state.is_undone_both_ways(@to_element, state ^ @stuck)
  @to_state.adds(0, 0)
  prove state != @stuck or state ^ @stuck == 0
}

pub proof fn Field.names_element(self, element: Element) {
  require @holds(element)
  claim fits(@state_of(element), @width) and @element_of(@state_of(element)) == element
  claim @state_of(@modulus.shifted(element)) == @pattern.step(@state_of(element))
    and @state_of(0) == @stuck

  @to_state.answer_fits(element, @width)
  xor.sum_fits(@to_state.value(element), @stuck, @width)
  prove fits(element, @width) and @state_of(element) ^ @stuck == @to_state.value(element)
}

proof fn Field.x_to_ticks(self, element: Element, ticks: Int) {
  require @holds(element), ticks >= 0
  claim @holds(@x_to(ticks)) and @holds(@times(element, @x_to(ticks)))
  claim @state_of(@times(element, @x_to(ticks))) == @pattern.after(@state_of(element), ticks)

  @modulus.holds_shift(@x_to(ticks - 1))
  @modulus.product_holds(element, @x_to(ticks))
  @modulus.one_is_neutral(element)
  if ticks == 0 { return }
  @x_to_ticks(element, ticks - 1)
  @modulus.shifts_product(element, @x_to(ticks - 1))
}

proof fn Field.x_to_state(self, ticks: Int) {
  require ticks >= 0
  claim @holds(@x_to(ticks)) and @state_of(@x_to(ticks)) == @pattern.after(@start, ticks)

  @x_to_ticks(1, ticks)
  @modulus.one_is_neutral(@x_to(ticks))
}

pub proof fn Field.exp_is_state(self, ticks: Int) {
  claim @holds(@exp(ticks)) and @exp(ticks) != 0 and @exp(0) == 1
  claim @state_of(@exp(ticks)) == @pattern.after(@start, ticks.floor_mod(@period()))

  rest = ticks.floor_mod(@period())
  @x_to_state(rest)
  @names_element(0)
  @pattern.ticks_add(@start, rest, @period() - rest)
  if @exp(ticks) == 0 { @pattern.stays_stuck(@stuck, @period() - rest) }
}

proof fn Field.x_to_wraps(self, ticks: Int) {
  require ticks >= 0
  claim @x_to(ticks) == @exp(ticks)

  @x_to_state(ticks)
  @pattern.wraps(@start, @period(), ticks)
  @names_element(@x_to(ticks))
  @names_element(@x_to(ticks % @period()))
}

pub proof fn Field.exp_wraps(self, ticks: Int, other: Int, turns: Int) {
  require ticks == other + turns * @period()
  claim @exp(ticks) == @exp(other)
}

pub proof fn Field.exp_is_one_to_one(self, j: Int, k: Int) {
  require @exp(j) == @exp(k)
  claim j.floor_mod(@period()) == k.floor_mod(@period())

  @exp_is_state(j)
  @pattern.states_differ(@start, @period(), j.floor_mod(@period()), k.floor_mod(@period()))
}

// Multiplying by x^ticks takes any state that many ticks on.
pub proof fn Field.exp_ticks(self, element: Element, ticks: Int) {
  require @holds(element), ticks >= 0
  claim @state_of(@times(element, @exp(ticks))) == @pattern.after(@state_of(element), ticks)

  @x_to_ticks(element, ticks)
  @x_to_wraps(ticks)
}

pub proof fn Field.exps_multiply(self, j: Int, k: Int) {
  claim @times(@exp(j), @exp(k)) == @exp(j + k)
    and @holds(@exp(j))
    and @holds(@exp(k))
    and @holds(@exp(j + k))

  (first, second) = (j.floor_mod(@period()), k.floor_mod(@period()))
  @x_to_state(first)
  @x_to_ticks(@exp(j), second)
  @pattern.ticks_add(@start, first, second)
  @names_element(@times(@exp(j), @exp(k)))
  @names_element(@x_to(first + second))
  @x_to_wraps(first + second)
  @exp_wraps(j + k, first + second, j.floor_div(@period()) + k.floor_div(@period()))
}

pub proof fn Field.x_is_exp(self) {
  claim @width >= 2
    and @exp(1) == x
    and @exp(0) == 1
    and @holds(x)
    and @holds(1)
    and @holds(0)
    and @period() >= 3

  prove @pattern.after(@start, 1) != @start

  @modulus.holds_the_basics()
  @modulus.shifts_unit(0)
  @x_to_wraps(1)
  @exp_is_state(1)
}

// There are as many powers of x as there are elements other than 0.
pub proof fn Field.has_logarithm(self, element: Element) {
  require @holds(element), element != 0
  claim 0 <= @log(element) < @period() and @exp(@log(element)) == element

  count = Int(0) + @period()
  prove every ticks in 0..count { 1 <= @exp(ticks) <= count } by { @exp_is_state(ticks) }
  prove every j in 0..count {
    every k in 0..j { @exp(j) != @exp(k) }
  } by {
    @exp_is_one_to_one(j, k)
  }

  numbers.is_onto(ticks => @exp(ticks) - 1, count, element - 1)
}

// The counter reaches each state that fits, apart from the stuck one.
pub proof fn Field.reaches_all_but_one(self, state: u64) {
  claim @pattern.reaches(@start, state) == @is_on_cycle(state)
  claim @is_on_cycle(state) == (fits(state, @width) and state != @stuck)

  if @is_on_cycle(state) {
    @names_state(state)
    @has_logarithm(@element_of(state))
    @exp_is_state(@log(@element_of(state)))
  } else {
    prove every ticks: u64 { @pattern.after(@start, ticks) != state } by {
      @x_to_state(ticks)
      @x_to_wraps(ticks)
      @exp_is_state(ticks)
      @names_element(@exp(ticks))
      @names_state(@state_of(@exp(ticks)))
    }
  }
}

// The quotient of two readings is as far from the start as they are from each other.
proof fn Field.quotient_is_difference(self, earlier: u64, later: u64, quotient: Element) {
  require @is_on_cycle(earlier), @is_on_cycle(later), @holds(quotient)
  require @times(@element_of(earlier), quotient) == @element_of(later)
  claim @is_difference(@state_of(quotient), earlier, later)

  @reaches_all_but_one(earlier)
  @reaches_all_but_one(later)
  @reaches_all_but_one(@state_of(quotient))
  @names_state(earlier)
  @names_state(later)
  @names_element(quotient)
  @names_state(@state_of(quotient))
  @modulus.distributes(0, 0, @element_of(earlier))
  prove @times(@element_of(earlier), 0) == 0
  prove every ticks in 0..@period() {
    @pattern.after(@start, ticks) != @state_of(quotient) or @pattern.after(earlier, ticks) == later
  } by {
    @exp_is_state(ticks)
    @names_element(@exp(ticks))
    @exp_ticks(@element_of(earlier), ticks)
  }
}

pub proof fn Field.is_ring(self, a: Element, b: Element, c: Element) {
  require @holds(a), @holds(b), @holds(c)
  claim @holds(@times(a, b)) and @holds(@times(b, c)) and @holds(a ^ b)
  claim @times(a, b) == @times(b, a) and @times(@times(a, b), c) == @times(a, @times(b, c))
  claim @times(a, 1) == a and @times(1, a) == a and @times(a, 0) == 0 and @times(0, a) == 0

  @modulus.product_holds(a, b)
  @modulus.holds_sum(a, b)
  @modulus.commutes(a, b)
  @modulus.associates(a, b, c)
  @modulus.one_is_neutral(a)
  @modulus.distributes(0, 0, a)
}

pub proof fn Field.factors_trade(self, a: Element, b: Element, c: Element) {
  require @holds(a), @holds(b), @holds(c)
  claim @times(@times(a, b), c) == @times(@times(a, c), b)

  @is_ring(a, b, c)
  @is_ring(a, c, b)
}

pub proof fn Field.holds_answer(self, matrix: Matrix, input: u64) {
  require @holds_all(matrix)
  claim @holds(matrix.value(input))

  matrix.answer_fits(input, @width)
}

pub proof fn Field.holds_columns(self, matrix: Matrix) {
  require every at in 0..matrix.width { @holds(matrix.columns[at]) }
  claim @holds_all(matrix) and matrix.gives(@width)
}

proof fn Field.scales_by_columns(self, matrix: Matrix, scaled: Matrix, factor: Element) {
  require @holds_all(matrix), @holds(factor), scaled.width == matrix.width
  require every at in 0..matrix.width {
    not @holds(matrix.columns[at]) or scaled.columns[at] == @times(matrix.columns[at], factor)
  }

  claim @holds_all(scaled)
  claim every input: u64 { scaled.value(input) == @times(matrix.value(input), factor) } by {
    scaled.is_everywhere(bits => @times(matrix.value(bits), factor), input)
  }

  prove every a: u64 {
    every b: u64 {
      @times(matrix.value(a ^ b), factor)
        == @times(matrix.value(a), factor) ^ @times(matrix.value(b), factor)
    }
  } by {
    matrix.adds(a, b)
    @modulus.distributes(matrix.value(a), matrix.value(b), factor)
  }

  prove every at in 0..64 {
    scaled.columns[at] == @times(matrix.value(unit(at)), factor) and @holds(scaled.columns[at])
  } by {
    matrix.has_column(at)
    @is_ring(factor, matrix.value(unit(at)), factor)
  }

  @holds_columns(scaled)
}

// A square matrix that has an inverse gives every element.
pub proof fn Field.is_undone(self, matrix: Matrix, inverse: Matrix, state: u64) {
  require matrix.width == @width, @holds_all(matrix), inverse.undoes(matrix)
  claim matrix.value(inverse.value(@element_of(state))) == @element_of(state)

  @to_element.answer_fits(state ^ @stuck, @width)
  matrix.is_undone_both_ways(inverse, @element_of(state))
}

pub proof fn Field.counts(self, state: u64, logarithm: u64) {
  require state <= @period(), @exp(logarithm) == @element_of(state)
  claim @is_read_as(state, logarithm % @period())

  @holds_up_to_period(state)
  @names_state(state)
  @exp_is_state(logarithm)
  @exp_wraps(logarithm, logarithm % @period(), logarithm / @period())
}

pub proof fn Field.changes_add(self, a: Element, b: Element) {
  claim @change(a ^ b) == @change(a) ^ @change(b) and @change(0) == 0 and fits(@change(a), @width)

  @to_state.adds(a, b)
  @to_state.answer_fits(a, @width)
}

pub proof fn Field.pairs_trade(self, a: Element, b: Element, c: Element, d: Element) {
  require @holds(a), @holds(b), @holds(c), @holds(d)
  claim @times(@times(a, b), @times(c, d)) == @times(@times(a, c), @times(b, d))

  @modulus.product_holds(b, d)
  @modulus.associates(a, b, @times(c, d))
  @modulus.factors_swap(b, c, d)
}

pub proof fn Field.expands(self, a: Element, b: Element, c: Element, d: Element) {
  claim @times(a ^ b, c ^ d) == (@times(a, c) ^ @times(a, d)) ^ (@times(b, c) ^ @times(b, d))

  @modulus.distributes(a, b, c ^ d)
  @modulus.distributes(c, d, a)
  @modulus.distributes(c, d, b)
}

pub proof fn Field.squares_add(self, a: Element, b: Element) {
  require @holds(a), @holds(b)
  claim @times(a ^ b, a ^ b) == @times(a, a) ^ @times(b, b)

  @expands(a, b, a, b)
  @is_ring(a, b, b)
}

pub proof fn Field.divides_exp(self, quotient: Element, divisor: Int, dividend: Int) {
  require @holds(quotient), @times(quotient, @exp(divisor)) == @exp(dividend)
  claim quotient == @exp(dividend - divisor)

  @exps_multiply(divisor, -divisor)
  @exps_multiply(dividend, -divisor)
  @is_ring(quotient, @exp(divisor), @exp(-divisor))
}

pub proof fn Field.squares_exp(self, ticks: Int, count: Int) {
  require 0 <= count <= 64
  claim @squared(@exp(ticks), count) == @exp(ticks * (1 << count)) and @squared(0, count) == 0

  if count == 0 { return }
  half = ticks * (1 << (count - 1))
  @squares_exp(ticks, count - 1)
  @exps_multiply(half, half)
  @modulus.product_unfolds(0, 0)
}

// Fermat's little theorem.
pub proof fn Field.squares_go_round(self, element: Element) {
  require @holds(element)
  claim @squared(element, @width) == element

  @squares_exp(@log(element), @width)
  if element == 0 { return }
  @has_logarithm(element)
  prove 1 << @width == @period() + 1
}

pub proof fn Field.is_state_after(self, ticks: u64) {
  require ticks < @period()
  claim @pattern.after(@start, ticks) <= @period()
    and @element_of(@pattern.after(@start, ticks)) == @exp(ticks)

  @exp_is_state(ticks)
  @names_element(@exp(ticks))
}

pub proof fn Field.has_count(self, state: u64) {
  require @is_on_cycle(state)
  claim @exp(@log(@element_of(state))) == @element_of(state)

  @holds_up_to_period(state)
  @names_state(state)
  @has_logarithm(@element_of(state))
}

pub proof fn Field.exp_subtracts(self, a: u64, b: u64) {
  claim @exp((a + @period() - b % @period()) % @period()) == @exp(a - b)
}

pub proof fn Field.squaring_keeps(self, a: Element, b: Element, count: Int) {
  require @holds(a), @holds(b), count >= 0
  claim @holds(@squared(a, count)) and @holds(@squared(b, count))
  claim @squared(a ^ b, count) == @squared(a, count) ^ @squared(b, count)
  claim @squared(@times(a, b), count) == @times(@squared(a, count), @squared(b, count))

  if count == 0 { return }
  @squaring_keeps(a, b, count - 1)
  (first, second) = (@squared(a, count - 1), @squared(b, count - 1))
  @modulus.product_holds(first, first)
  @modulus.product_holds(second, second)
  @squares_add(first, second)
  @pairs_trade(first, second, first, second)
}
