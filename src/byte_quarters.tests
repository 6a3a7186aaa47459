import ./maximal

test "readings agree with stepping, and with powers of x" {
  drawn = maximal.Drawn { width: each(20, 24, 28, 32), seed: u64(each(0..4)) }
  quarters = try ByteQuarters.of(drawn.powers(), drawn.orders())
  drawn.expect_readings(20_000, state => quarters.ticks(state, u32(drawn.period())))
}
