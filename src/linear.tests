test "a map is fixed by its answers for single bits" (input: u64) {
  rotation = LinearMap(64, 1 << 5, column => column.rotate_left(1))
  expect rotation.apply(input) == input.rotate_left(5)
}

test "a map has a row for each four bits, or part of four" {
  expect LinearMap(9, 1, column => column).bytes() == 3 * 16 * 8
}
