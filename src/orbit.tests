import ./pattern { Pattern }
import ./plain

test "a tick of the counter is a tick of its position" (drawn: Pattern, bits: u64) {
  pattern = plain.trimmed(drawn)
  start = plain.low_bits(bits, pattern.width)
  found = Orbit.follow(start, state => pattern.step(state))
  expect (found is none) == (plain.step(pattern, start) == start)

  orbit = found else return
  var state = start, position: Position = 0
  for _ in 0..200 {
    expect orbit.position(state) == position
    expect orbit.state(position, each_state => pattern.step(each_state)) == state
    state = plain.step(pattern, state)
    position = orbit.modulus.tick(position)
  }
}

test "a state that no changes lead to has no position" {
  orbit = Orbit.follow(0b0101, state => state ^ 0b1111) else panic("it moves")
  expect orbit.position(0b1010) == 1
  expect orbit.position(0b0100) is none
}
