import random
import ./maximal
import ./plain

test "a jump lands where stepping does" (drawn: maximal.Drawn, digit_bits: DigitBits, ticks: u8) {
  (pattern, start) = drawn.counter()
  steps = plain.low_bits(ticks, drawn.width)
  var state = start
  for _ in 0..Int(steps) { state = plain.step(pattern, state) }
  expect Powers(drawn.field(), digit_bits).advance(start, steps) == state
}

test "a jump of any length is a power of x" (drawn: maximal.Drawn, digit_bits: DigitBits) {
  field = drawn.field()
  var rng = random.new(drawn.seed)
  (from, ticks) = (plain.low_bits(rng.next(), drawn.width), plain.low_bits(rng.next(), drawn.width))
  expected = field.state(field.multiply(from, field.power(x, ticks)))
  expect Powers(field, digit_bits).advance(field.state(from), ticks) == expected
}

test widest_digits {
  64, 1600 + 16_384 => 8
  64, 1600 + 16_383 => 7
  18, 1 << 20       => 6
  64, 1600          => none
}
