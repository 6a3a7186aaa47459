test "sums and differences agree with wide arithmetic" (first: u64, second: u64, modulus: u64) {
  if modulus == 0 { return }
  (a, b) = (first % modulus, second % modulus)
  expect add(a, b, modulus) == (i128(a) + b) % modulus
  expect subtract(a, b, modulus) == (i128(a) + modulus - b) % modulus
}

test "folding gives the remainder by 2^bits - 1" (bits: HalfWidth, drawn: u64) {
  modulus = Mersenne(bits)
  limit = u64(modulus.value) << bits
  for number in [drawn % limit, limit - 1, u64(modulus.value)] {
    expect modulus.reduce(number) == number % modulus.value
  }
}
