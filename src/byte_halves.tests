import ./maximal

test "every state reads as stepping does" {
  drawn = maximal.Drawn { width: 2 * each(1..=8), seed: u64(each(0..4)) }
  halves = try ByteHalves.of(drawn.field())
  drawn.expect_readings(1 << 16, state => {
    ticks = try halves.ticks(state, u16(drawn.period()))
    expect halves.state_after(u16(ticks)) == state
    ticks
  })
}
