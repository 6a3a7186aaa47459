import ./maximal
import ./plain

test "squaring is a rotation in the normal basis" (drawn: maximal.Drawn, bits: u64) {
  field = drawn.field()
  to_normal = try basis_of(field)
  element = plain.low_bits(bits, drawn.width)
  normal = to_normal.apply(element)
  rotated = plain.low_bits((normal <<% 1) | (normal >> (drawn.width - 1)), drawn.width)
  expect to_normal.apply(field.multiply(element, element)) == rotated
  expect to_normal.apply(1) == drawn.period()
}
