import random
import ./maximal
import ./plain

test "the state after k ticks is x^k, and the stuck one is 0" (drawn: maximal.Drawn) {
  (pattern, start) = drawn.counter()
  field = Field(pattern, start)
  expect plain.step(pattern, field.stuck) == field.stuck and field.element(field.stuck) == 0

  var state = start
  for ticks in 0..100 {
    element = field.power(x, u64(ticks))
    expect field.element(state) == element and field.state(element) == state
    state = plain.step(pattern, state)
  }
}

test "multiplying elements adds their ticks" (drawn: maximal.Drawn) {
  field = drawn.field()
  var rng = random.new(drawn.seed)
  (j, k) = (rng.next() / 2, rng.next() / 2)
  expect field.multiply(field.power(x, j), field.power(x, k)) == field.power(x, j + k)
}

test "dividing undoes multiplying" (drawn: maximal.Drawn, bits: u64) {
  field = drawn.field()
  quotient = plain.low_bits(drawn.seed, drawn.width)
  for divisor in [1, x, drawn.period(), bits % drawn.period() + 1] {
    expect field.divide(field.multiply(quotient, divisor), divisor) == quotient
  }
}
