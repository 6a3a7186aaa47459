import ./maximal

test "readings agree with stepping, and with powers of x" {
  drawn = maximal.Drawn { width: each(3, 5, 7, 11, 13, 17, 19, 23), seed: u64(each(0..4)) }
  wheel = Wheel.of(drawn.powers(), drawn.orders()) else panic("it has a hash")
  drawn.expect_readings(10_000, state => wheel.ticks(state, u32(drawn.period())))
}
