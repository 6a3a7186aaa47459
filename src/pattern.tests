import ./plain

test "a step agrees with a row of flip-flops" (drawn: Pattern, bits: u64) {
  pattern = plain.trimmed(drawn)
  state = plain.low_bits(bits, pattern.width)
  expect pattern.step(state) == plain.step(pattern, state)
}

test "the textbook 16-bit counters take their first steps" {
  galois = Pattern { width: 16, taps: 0xb400, form: :galois, shift: :right }
  fibonacci = Pattern { width: 16, taps: 0x002d, form: :fibonacci, shift: :right }
  expect galois.step(0xace1) == 0xe270
  expect fibonacci.step(0xace1) == 0x5670
}

test "a Johnson counter fills with ones and then with zeros" {
  johnson = Pattern { width: 3, taps: 0b100, form: :fibonacci, shift: :left, inverted: 1 }
  states: List<u64> = [0b000, 0b001, 0b011, 0b111, 0b110, 0b100, 0b000]
  for at in 1..states.size { expect johnson.step(states[at - 1]) == states[at] }
}
