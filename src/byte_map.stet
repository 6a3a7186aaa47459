// An affine function on bits, stored as a table for each byte of its input.

const bytes_per_row = 2048

// The table for the input's byte at `place`. An XOR of one entry from each place gives the answer.
pub fn row(place: Int, function: fn(u64) -> u64) -> [u64; 256] {
  constant = function(0)
  var entries = [if place == 0 { constant } else { 0 }; 256]
  for at in 0..8 {
    column = function(u64(1) << (8 * place + at)) ^ constant
    for lower in 0..1 << at { entries[(1 << at) + lower] = column ^ entries[lower] }
  }

  entries
}

pub type ByteMap { rows: List<[u64; 256]> }

pub fn bytes_for(width: Size) -> Int { width.ceil_div(8) * bytes_per_row }

// For inputs of `width` bits.
pub fn ByteMap.new(width: Size, function: fn(u64) -> u64) -> ByteMap {
  ByteMap { rows: List.filled_by(width.ceil_div(8), place => row(place, function)) }
}

pub fn ByteMap.bytes(self) -> Int { @rows.size * bytes_per_row }

pub inline fn ByteMap.apply(self, input: u64) -> u64 {
  var output: u64 = 0
  for place in 0..8 {
    if place >= @rows.size { break }
    output ^= @rows[place][u8.wrap(input >> (8 * place))]
  }

  output
}
