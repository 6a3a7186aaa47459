test "sums and differences agree with wide arithmetic" (first: u64, second: u64, modulus: u64) {
  if modulus == 0 { return }
  (a, b) = (first % modulus, second % modulus)
  expect add(a, b, modulus) == (i128(a) + b) % modulus
  expect subtract(a, b, modulus) == (i128(a) + modulus - b) % modulus
}
