// A linear function on bits, stored as a table for each four bits of its input.

import ./pattern { Width }

pub const bytes_per_row = 128

pub type LinearMap { rows: List<[u64; 16]> }
  claim @rows.size <= 16

// The function on inputs of `width` bits whose answer for bit i alone is `next` applied i times to
// `first`.
pub fn LinearMap.new(width: Width, first: u64, next: fn(u64) -> u64) -> LinearMap {
  var rows = List.filled(width.ceil_div(4), [u64(0); 16]), column = first
  for edit row in rows {
    for bit in [1, 2, 4, 8] {
      for lower in 0..bit { row[bit + lower] = column ^ row[lower] }
      column = next(column)
    }
  }

  LinearMap { rows }
}

pub inline fn LinearMap.apply(self, input: u64) -> u64 {
  var output: u64 = 0, rest = input
  for row in @rows {
    output ^= row[Int(rest & 15)]
    rest >>= 4
  }

  output
}

pub fn LinearMap.bytes(self) -> Int { @rows.size * bytes_per_row }
