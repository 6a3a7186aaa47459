import random
import ./plain

fn drawn_ring(degree: Degree, seed: u64) -> Ring {
  var rng = random.new(seed)
  Ring(Modulus(degree, plain.low_bits(rng.next(), degree)))
}

fn Ring.by_ticking(self, ticks: Int) -> Position {
  var position: Position = 0
  for _ in 0..ticks { position = @modulus.tick(position) }
  position
}

test "ticks go round x^3 + x + 1 in seven" {
  ring = Ring(Modulus(3, 0b011))
  seen = List.filled_by(8, ticks => ring.by_ticking(ticks))
  expect seen == [0b000, 0b001, 0b011, 0b111, 0b100, 0b010, 0b101, 0b000]
}

test "adding positions adds their ticks" (degree: Degree, seed: u64, j: u8, k: u8) {
  ring = drawn_ring(degree, seed)
  expect ring.add(ring.by_ticking(j), ring.by_ticking(k)) == ring.by_ticking(Int(j) + k)
}

test "multiplying a position multiplies its ticks" (degree: Degree, seed: u64, j: u8, k: u8) {
  ring = drawn_ring(degree, seed)
  expected = (ring.by_ticking(Int(j) * 71), ring.by_ticking(Int(k) * 71))
  expect ring.times_both(ring.by_ticking(71), j, k) == expected
}

test "a jump lands where ticking does" (degree: Degree, seed: u64, ticks: u16) {
  ring = drawn_ring(degree, seed)
  expect ring.after(ticks) == ring.by_ticking(ticks)
}

test "both ways to jump agree on any count" (degree: Degree, seed: u64, ticks: u64) {
  ring = drawn_ring(degree, seed)
  expect ring.after(ticks) == ring.times(one_tick, ticks)
}
