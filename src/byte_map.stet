// An affine function on bits, stored as a table for each byte of its input.

import ./affine { Affine }
import ./array
import ./math/xor { fits, low_bits, unit }
import ./pattern { Width }

const bytes_per_row = 2048

// An XOR of one entry from each place gives the answer.
pub spec fn entry(function: Affine, place: Int, byte: Int) -> u64 {
  opaque
  function.linear.value(u64.wrap(byte) <<% (8 * place.clamp(0, 7)))
    ^ if place == 0 { function.offset } else { 0 }
}

// The table for the input's byte at `place`.
pub fn row(function: Affine, place: Int) -> [u64; 256] {
  require 0 <= place < 8
  claim every byte in 0..256 { result[byte] == entry(function, place, byte) }

  var entries = [if place == 0 { function.offset } else { 0 }; 256]
  for byte in 1..256 {
    invariant every done in 0..byte { entries[done] == entry(function, place, done) }

    proof adds_lowest_bit(function, place, byte)
    entries[byte] =
      function.linear.columns[8 * place + byte.trailing_zeros()] ^ entries[byte & (byte - 1)]
  }

  entries
}

// The low 32 bits of each entry.
pub fn narrow_row(function: Affine, place: Int) -> [u32; 256] {
  require 0 <= place < 8
  claim every byte in 0..256 { result[byte] == u32.wrap(entry(function, place, byte)) }

  entries = row(function, place)
  array.filled_by(byte => u32.wrap(entries[byte]))
}

proof fn adds_lowest_bit(function: Affine, place: Int, byte: Int) {
  require 0 <= place < 8, 1 <= byte < 256

  spec lowest = 8 * place + byte.trailing_zeros()
  spec rest = byte & (byte - 1)
  claim lowest < 64 and 0 <= rest < byte
  claim entry(function, place, byte)
    == function.linear.columns[lowest] ^ entry(function, place, rest)

  prove u64.wrap(byte) <<% (8 * place) == unit(lowest) ^ (u64.wrap(rest) <<% (8 * place))

  function.linear.adds(unit(lowest), u64.wrap(rest) <<% (8 * place))
  function.linear.has_column(lowest)
  column = function.linear.columns[lowest]
  others = function.linear.value(u64.wrap(rest) <<% (8 * place))
  offset = if place == 0 { function.offset } else { 0 }
  prove (column ^ others) ^ offset == column ^ (others ^ offset)
}

// The XOR of the entries for an input's first bytes.
pub spec fn looked_up(function: Affine, input: u64, places: Int) -> u64 {
  require places <= 8

  if places <= 0 { return 0 }
  looked_up(function, input, places - 1)
    ^ entry(function, places - 1, u8.wrap(input >> (8 * (places - 1))))
}

pub proof fn entries_add_up(function: Affine, input: u64, places: Int) {
  require 1 <= places <= 8
  claim looked_up(function, input, places) == function.next(low_bits(input, 8 * places))

  place = places - 1
  byte = u64(u8.wrap(input >> (8 * place))) <<% (8 * place)
  if place == 0 { return }

  entries_add_up(function, input, place)
  prove low_bits(input, 8 * places) == low_bits(input, 8 * place) ^ byte
  prove entry(function, place, u8.wrap(input >> (8 * place))) == function.linear.value(byte)
  function.linear.adds(low_bits(input, 8 * place), byte)
}

pub proof fn two_entries_add_up(function: Affine, input: u16) {
  claim entry(function, 0, u8.wrap(input)) ^ entry(function, 1, u8.wrap(input >> 8))
    == function.next(input)

  entries_add_up(function, input, 2)
  prove looked_up(function, input, 1) == entry(function, 0, u8.wrap(input))
}

pub proof fn four_entries_add_up(function: Affine, input: u32) {
  claim entry(function, 0, u8.wrap(input))
      ^ entry(function, 1, u8.wrap(input >> 8))
      ^ entry(function, 2, u8.wrap(input >> 16))
      ^ entry(function, 3, u8.wrap(input >> 24))
    == function.next(input)

  entries_add_up(function, input, 4)
}

pub type ByteMap { rows: List<[u64; 256]>, pub readonly function: ProofOnly<Affine> }
  claim @rows.size == @function.linear.width.ceil_div(8)
  claim every place, entries in @rows {
    every byte in 0..256 { entries[byte] == entry(@function, place, byte) }
  }

pub fn bytes_for(width: Width) -> Int { width.ceil_div(8) * bytes_per_row }

pub fn ByteMap.new(function: Affine) -> ByteMap {
  claim result.function == function and result.bytes() == bytes_for(function.linear.width)

  rows = List.filled_by(function.linear.width.ceil_div(8), place => row(function, place))
  ByteMap { rows, function: proof_only(function) }
}

pub fn ByteMap.bytes(self) -> Int { @rows.size * bytes_per_row }

pub inline fn ByteMap.apply(self, input: u64) -> u64 {
  claim result == @function.next(low_bits(input, 8 * @rows.size))
  claim if fits(input, @function.linear.width) { result == @function.next(input) }
  claim never panics

  proof entries_add_up(@function, input, @rows.size)
  prove not fits(input, @function.linear.width) or low_bits(input, 8 * @rows.size) == input
  var output: u64 = 0
  for place in 0..8 {
    invariant place <= @rows.size and output == looked_up(@function, input, place)

    if place >= @rows.size { break }
    output ^= @rows[place][u8.wrap(input >> (8 * place))]
  }

  output
}
