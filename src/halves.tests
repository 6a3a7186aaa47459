import ./maximal

test "readings agree with stepping, and with powers of x" {
  drawn = maximal.Drawn { width: 2 * each(9..=16), seed: u64(each(0..2)) }
  halves = try Halves.of(drawn.field())
  drawn.expect_readings(20_000, state => halves.ticks(state, u32(drawn.period())))
}
