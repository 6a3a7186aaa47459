// Arithmetic on remainders, with no division and no overflow.

pub inline fn add(a: u64, b: u64, modulus: u64) -> u64 {
  require a < modulus, b <= modulus
  claim result == (a + b) % modulus

  subtract(a, modulus - b, modulus)
}

pub inline fn subtract(a: u64, b: u64, modulus: u64) -> u64 {
  require a < modulus, b <= modulus
  claim result == (a + modulus - b) % modulus

  // A borrow wraps, and adding the modulus wraps back. A branch would often be mispredicted.
  (a -% b) +% (modulus & (0 -% u64(Int(a < b))))
}
