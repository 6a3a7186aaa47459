import ./ring { Modulus }

// x^8 + x^4 + x^3 + x^2 + 1 has a period of 255, so 15 ticks make a cycle of 17.
test "every stride finds each multiple of the generator, and nothing else" {
  ring = Ring(Modulus(8, 0x1d))
  stride = each(1..=17)
  cycle = Cycle(ring, ring.after(15), 17)
  factor = Factor(ring, cycle, Share { marks: 17.ceil_div(stride), stride })

  var position: Position = 0
  for ticks in 0..255 {
    expect factor.logarithm(position) == if ticks % 15 == 0 { ticks / 15 } else { none }
    position = ring.modulus.tick(position)
  }
}
