import random
import ./maximal
import ../test/support/samples { FieldWidth }

fn factoring_of(width: FieldWidth) -> Factoring {
  Factoring.of(width, maximal.Drawn { width, seed: 0 }.orders()) else panic("the width suits")
}

fn factors_of(width: FieldWidth) -> (u32, u32) {
  factoring = factoring_of(width)
  (factoring.small, factoring.large)
}

test factors_of {
  48 => (257, 65_281)
  64 => (641, 6_700_417)
}

test "readings agree with stepping, and with powers of x" {
  drawn = maximal.Drawn { width: 4 * each(9..=16), seed: u64(each(0..2)) }
  factoring = factoring_of(drawn.width)
  quarters = Quarters.of(drawn.powers(), factoring) else panic("it has its hashes")
  expect quarters.cost() == factoring.cost()
  drawn.expect_readings(20_000, state => quarters.ticks(state, drawn.period()))

  (powers, period) = (drawn.powers(), drawn.period())
  var rng = random.new(drawn.seed)
  for _ in 0..1000 {
    (from, ticks) = (powers.state_after(rng.next() % period), rng.next() % period)
    has_points = [from, powers.advance(from, ticks)].all(
      state => not quarters.steps.circle.split(state).1.is_zero()
    )
    expect quarters.ticks_between(from, powers.advance(from, ticks), period)
      == if has_points { ticks } else { none }
  }
}
