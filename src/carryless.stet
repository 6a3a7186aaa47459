// Multiplies polynomials over GF(2), with no tables. Bit i of a number is the coefficient of x^i.
//
// An integer product is a carry-less one if its carries have somewhere to go. So each operand is
// split into four lanes of every fourth bit, and the carries fall in the gaps, which are dropped.

const lanes: [u64; 4] = [
  0x1111_1111_1111_1111,
  0x2222_2222_2222_2222,
  0x4444_4444_4444_4444,
  0x8888_8888_8888_8888,
]

// Returns the low 64 bits of the product.
pub inline fn low(a: u64, b: u64) -> u64 { by_lanes(a, b, (x, y) => x *% y) }

// Returns the high 64 bits of the product.
pub inline fn high(a: u64, b: u64) -> u64 {
  // A gap has room for a sum of 15 bits and a lane has 16, so a's lowest four are done by shifts.
  var product = by_lanes(a & ~u64(15), b, (x, y) => x.mul_high(y))
  for at in 1..4 { product ^= ((a >> at) & 1) * (b >> (64 - at)) }
  product
}

inline fn by_lanes(a: u64, b: u64, multiply: fn(u64, u64) -> u64) -> u64 {
  var product: u64 = 0
  for lane in 0..4 {
    var sum: u64 = 0
    for at in 0..4 { sum ^= multiply(a & lanes[at], b & lanes[(lane - at) & 3]) }
    product |= sum & lanes[lane]
  }

  product
}
