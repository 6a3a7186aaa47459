import ./maximal

test "the keys of products and powers are those of their points" {
  drawn = maximal.Drawn { width: 20, seed: u64(each(0..2)) }
  exponent = SparseExponent { second: 4, third: each(none, 17) }
  (circle, powers) = (try Circle.of(drawn.field(), exponent), drawn.powers())
  points = List.filled_by(1024, at => circle.point(powers.state_after(u64(at + 1))))
  keys = [0] + points.map(point => point.key % 1023)
  expect Set.of(keys[1..]).size == 512

  for ticks in 1..1024 {
    point = points[ticks - 1]
    expect keys[1025 - ticks] == keys[ticks] and keys[2 * ticks % 1025] == 2 * keys[ticks] % 1023
    expect circle.product_key(circle.product_trace(point, points[0]), point.key + points[0].key)
      == keys[ticks + 1]

    power_ticks = ticks * Int(exponent.value()) % 1025
    (_, power_trace) = circle.norm_and_power_trace(point.ratio)
    expect power_trace.is_zero() == (power_ticks == 0)
    if power_ticks != 0 {
      expect circle.power_key(power_trace, point.key) == keys[power_ticks]
    }
  }
}
