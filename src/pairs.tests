import random
import ./field { x }
import ./maximal

test "pairs multiply and divide as their elements do" {
  drawn = maximal.Drawn { width: 2 * each(3..=16), seed: 0 }
  field = drawn.field()
  basis = try Basis.whole(field)
  pairs = try Pairs.of(basis)
  expect pairs.bytes() == bytes_for(basis.digit_bits)

  var rng = random.new(1)
  for _ in 0..500 {
    (first, second) = (rng.next() & drawn.period(), rng.next() % drawn.period() + 1)
    (a, b) = (basis.pair(first), basis.pair(second))
    product = basis.pair(field.multiply(first, second))
    expect pairs.multiply(a, b) == product
    expect pairs.divide(product, b, pairs.logarithm(b)) == a
    expect field.power(x, pairs.logarithm(b)) == second
  }
}
