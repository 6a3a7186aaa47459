import ./matrix { Matrix }
import ./plain

test "a tick of the counter is a tick of its position" (drawn: Pattern, bits: u64) {
  pattern = plain.trimmed(drawn)
  start = plain.low_bits(bits, pattern.width)
  found = Orbit.follow(Affine.of(pattern), start)
  expect (found is none) == (plain.step(pattern, start) == start)

  orbit = found else return
  var state = start, position: Position = 0
  for _ in 0..200 {
    expect orbit.position(state) == position
    expect orbit.state(position, pattern) == state
    state = plain.step(pattern, state)
    position = orbit.modulus.tick(position)
  }
}

test "a state that no changes lead to has no position" {
  flipper = Affine { linear: Matrix(4, at => u64(1) << at), offset: 0b1111 }
  orbit = Orbit.follow(flipper, 0b0101) else panic("it moves")
  expect orbit.position(0b1010) == 1
  expect orbit.position(0b0100) is none
}

test "stepping finds each state of the first ticks, and no other" (drawn: Pattern, bits: u64) {
  pattern = plain.trimmed(Pattern { ..drawn, width: 5 })
  start = plain.low_bits(bits, 5)
  orbit = Orbit.follow(Affine.of(pattern), start) else return

  var states: List<u64> = [start]
  for length in 1..=32 {
    for state in 0..=32 {
      found = orbit.step_to(u64(state), u64(length), proof_only(pattern))
      expect found == states.find(u64(state)).map(at => u64(at))
    }

    states.push(plain.step(pattern, states[length - 1]))
  }
}
