test "a map is fixed by its answers for single bits" (input: u64) {
  rotation = LinearMap(Matrix.of_sequence(64, 1 << 5, column => column.rotate_left(1)))
  expect rotation.apply(input) == input.rotate_left(5)
}

test "a map has a row for each four bits, or part of four" {
  expect LinearMap(Matrix(9, _ => 1)).bytes() == 3 * 16 * 8
}
