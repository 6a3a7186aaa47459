import ./ring { Modulus }

// x^8 + x^4 + x^3 + x^2 + 1 has a period of 255, so 15 ticks make a cycle of 17.
test "every stride finds each multiple of the generator, and nothing else" {
  ring = Ring(Modulus(8, 0x1d))
  stride = each(1..=17)
  cycle = Cycle(ring, ring.after(15), 17)
  factor = Factor(cycle, Share { marks: 17.ceil_div(stride), stride })

  var position: Position = 0
  for ticks in 0..255 {
    expect factor.logarithm(ring, position) == if ticks % 15 == 0 { ticks / 15 } else { none }
    position = ring.modulus.tick(position)
  }
}

// The period of 37 bits is 223 times 616,318,177.
test "a long search finds multiples of the generator, and nothing else" {
  ring = Ring(Modulus(37, 0x3f))
  order = 616_318_177
  cycle = Cycle(ring, ring.after(223), order)
  factor = Factor(cycle, Share { marks: 8000, stride: order.ceil_div(8000) })
  expect factor.giant_steps is :landmarks(_)

  for multiple in 0..order by 9_999_991 {
    expect factor.logarithm(ring, ring.after(u64(223 * multiple))) == multiple
    expect factor.logarithm(ring, ring.after(u64(223 * multiple + 1))) is none
  }
}
