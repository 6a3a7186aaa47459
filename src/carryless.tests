import random

fn long_multiplication(a: u64, b: u64) -> (u64, u64) {
  var upper: u64 = 0, lower: u64 = 0
  for at in 0..64 {
    if (a >> at) % 2 == 0 { continue }
    lower ^= b <<% at
    if at > 0 { upper ^= b >> (64 - at) }
  }

  (upper, lower)
}

test "products agree with long multiplication" (seed: u64) {
  var rng = random.new(seed)
  a = rng.next()
  b = rng.next()
  expect wide(a, b) == long_multiplication(a, b)
  expect narrow(u32(a >> 32), u32(b >> 32)) == long_multiplication(a >> 32, b >> 32).1
}

test "full lanes don't carry into their neighbors" {
  a = u64(each(0..16)) * 0x1111_1111_1111_1111
  b = u64(each(0..16)) * 0x1111_1111_1111_1111
  expect wide(a, b) == long_multiplication(a, b)
  expect narrow(u32(a >> 32), u32(b >> 32)) == long_multiplication(a >> 32, b >> 32).1
}
