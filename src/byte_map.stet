// An affine function on bits, stored as a table for each byte of its input.

// The table for the input's byte at `place`. An XOR of one entry from each place gives the answer.
pub fn row(place: Int, function: fn(u64) -> u64) -> [u64; 256] {
  constant = function(0)
  var entries = [if place == 0 { constant } else { 0 }; 256]
  for at in 0..8 {
    column = function(u64(1) << (8 * place + at)) ^ constant
    for lower in 0..1 << at { entries[(1 << at) + lower] = column ^ entries[lower] }
  }

  entries
}
