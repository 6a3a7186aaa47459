import ./plain

test "a map agrees with the function that it was made from" (width: Width, drawn: u64, flips: u64) {
  input = plain.low_bits(drawn, width)
  expect ByteMap(Affine.of_function(width, bits => bits.rotate_left(5) ^ flips)).apply(input)
    == input.rotate_left(5) ^ flips
}
