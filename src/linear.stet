// A linear function on bits, stored as a table for each four bits of its input.

import ./math/xor { fits, low_bits, unit }
import ./matrix { Matrix }

pub const bytes_per_row = 128

pub type LinearMap { rows: List<[u64; 16]>, pub readonly matrix: ProofOnly<Matrix> }
  claim @rows.size == @matrix.width.ceil_div(4)
  claim every place, row in @rows {
    every digit in 0..16 { row[digit] == @matrix.value(u64(digit) <<% (4 * place)) }
  }

pub fn LinearMap.new(matrix: Matrix) -> LinearMap {
  claim result.matrix == matrix

  rows = List.filled_by(matrix.width.ceil_div(4), place => row_at(matrix, place))
  LinearMap { rows, matrix: proof_only(matrix) }
}

fn row_at(matrix: Matrix, place: Int) -> [u64; 16] {
  require 0 <= place < 16
  claim every digit in 0..16 { result[digit] == matrix.value(u64(digit) <<% (4 * place)) }

  proof matrix.is_linear()
  var row = [u64(0); 16]
  for digit in 1..16 {
    invariant every done in 0..digit { row[done] == matrix.value(u64(done) <<% (4 * place)) }

    (lowest, rest) = (4 * place + digit.trailing_zeros(), digit & (digit - 1))
    prove u64(digit) <<% (4 * place) == unit(lowest) ^ (u64(rest) <<% (4 * place))
    proof matrix.adds(unit(lowest), u64(rest) <<% (4 * place))
    row[digit] = matrix.columns[lowest] ^ row[rest]
  }

  row
}

pub inline fn LinearMap.apply(self, input: u64) -> u64 {
  claim if fits(input, @matrix.width) { result == @matrix.value(input) }

  proof @matrix.is_linear()
  var output: u64 = 0, rest = input
  for place, row in @rows {
    invariant rest == if place < 16 { input >> (4 * place) } else { 0 }
    invariant output == @matrix.value(low_bits(input, 4 * place))

    prove low_bits(input, 4 * place + 4)
      == low_bits(input, 4 * place) ^ ((rest & 15) <<% (4 * place))
    output ^= row[Int(rest & 15)]
    rest >>= 4
  }

  output
}

pub fn LinearMap.bytes(self) -> Int { @rows.size * bytes_per_row }
