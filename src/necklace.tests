import ./plain

test "a necklace is the first of the least rotations" (bits: HalfWidth, drawn: u32) {
  word = plain.low_bits(drawn, bits)
  all = List.filled_by(bits, by => u32(plain.low_bits((word << by) | (word >> (bits - by)), bits)))
  (necklace, doublings) = Rotations(bits).least(u32(word))
  expect necklace == all.min() and doublings == all.find(necklace)
}

test "a table gives the logarithm of every word" {
  // Tripling a remainder by 2^13 - 1 makes a word that a doubling rotates.
  classes = Classes.of(8191, [8191], 13) else panic("8191 is prime")
  necklaces = NecklaceTable.of(classes, 13, 8191, class => (3 * class % 8191, class))
    else panic("it has a hash")
  for logarithm in 1..8191 {
    expect necklaces.logarithm(u32(3 * logarithm % 8191)) % 8191 == u64(logarithm)
  }
}
