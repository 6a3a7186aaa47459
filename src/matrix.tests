import random
import ./plain

test "a matrix is fixed by its answers for single bits" (width: Width, input: u64) {
  rotation = Matrix.of_sequence(width, 1 << 5, column => column.rotate_left(1))
  expect rotation.apply(input) == plain.low_bits(input, width).rotate_left(5)
}

test "an inverse takes each output back to its input" (width: Width, seed: u64) {
  // No two columns have the same lowest bit, so they're independent.
  var rng = random.new(seed)
  matrix = Matrix(width, at => (rng.next() | 1) <<% (at * 37 % 64))
  inverse = matrix.inverse() else panic("its columns are independent")
  input = plain.low_bits(rng.next(), width)
  expect inverse.apply(matrix.apply(input)) == input
}

test "a column that's an XOR of others leaves no inverse" {
  columns: List<u64> = [0b011, 0b110, 0b101]
  expect Matrix(3, at => columns[at]).inverse() is none
}
