import random
import ./plain

const reach = 5 * block_ticks

test "a scan meets the landmarks that ticking does" (degree: Degree, seed: u64) {
  var rng = random.new(seed)
  modulus = Modulus(degree, plain.low_bits(rng.next(), degree))
  start = plain.low_bits(rng.next(), degree)

  var expected = List<(Int, u64)>(), walker = start, window: u64 = 0
  for ticks in -63..reach {
    window = (window >> 1) | ((walker >> (degree - 1)) << 63)
    walker = modulus.tick(walker)
    if ticks >= 0 and window % 2048 == 0b111_1111_1110 { expected.push((ticks, window)) }
  }

  stream = Stream(modulus)
  var scan = Scan(stream, start), met = List<(Int, u64)>()
  while scan.next(stream, reach) is some(landmark) { met.push(landmark) }
  expect met == expected
}
