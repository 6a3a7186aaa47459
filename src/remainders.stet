// Arithmetic on remainders, with no division and no overflow.

pub inline fn add(a: u64, b: u64, modulus: u64) -> u64 {
  require a < modulus, b <= modulus
  claim result == (a + b) % modulus

  subtract(a, modulus - b, modulus)
}

pub inline fn subtract(a: u64, b: u64, modulus: u64) -> u64 {
  require a < modulus, b <= modulus
  claim result == (a + modulus - b) % modulus

  // A borrow wraps, and adding the modulus wraps back. A branch would often be mispredicted.
  (a -% b) +% (modulus & (0 -% u64(Int(a < b))))
}

pub inline fn reduce_once(number: u64, modulus: u32) -> u32 {
  require number < 2 * u64(modulus)
  claim result == number % modulus

  // If there's no modulus to take away, the difference wraps and isn't the smaller.
  u32(min(number, number -% u64(modulus)))
}

pub type HalfWidth = Int where 1 <= it <= 32

// The modulus 2^bits - 1. Doubling a remainder rotates its bits.
pub data Mersenne { bits: HalfWidth, value: u32 }

pub fn Mersenne.new(bits: HalfWidth) -> Mersenne { Mersenne { bits, value: u32((1 << bits) - 1) } }

pub spec fn Mersenne.is_whole(self) -> Bool { @value == (1 << @bits) - 1 }

pub inline fn Mersenne.reduce(self, number: u64) -> u32 {
  proved require @is_whole() and number < @value * (@value + 1)
  claim result == number % @value
  claim never panics

  proof folds(number, @bits)
  reduce_once((number & @value) + (number >> @bits), @value)
}

proof fn folds(number: u64, bits: HalfWidth) {
  spec last = u64((1 << bits) - 1)
  spec folded = (number & last) + (number >> bits)

  require number < last * (last + 1)

  claim folded < 2 * last and folded % last == number % last
}
