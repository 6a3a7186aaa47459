// A linear function on bits, stored as its answer for each single bit. It's small, and in a
// `simd fn` it takes a few vector instructions to apply.

import ./math/numbers
import ./math/xor { combined, fits, is_linear, low_bits, total, unit }
import ./pattern { Width }

part proofs/matrix

pub type Matrix { pub readonly width: Width, pub readonly columns: [u64; 64] }
  claim every at in @width..64 { @columns[at] == 0 }

pub spec fn Matrix.value(self, input: u64) -> u64 {
  opaque
  combined(@columns, input, 64)
}

// Whether every answer fits in `width` bits.
pub spec fn Matrix.gives(self, width: Int) -> Bool {
  every column in @columns { fits(column, width) }
}

pub spec fn Matrix.undoes(self, other: Matrix) -> Bool {
  every input: u64 {
    if fits(input, other.width) { @value(other.value(input)) == input }
  }
}

// Calls `column` for each bit of the input, in order.
pub fn Matrix.new(width: Width, column: fn(Int) -> u64) -> Matrix {
  claim result.width == width
  claim every at in 0..width { result.columns[at] == column(at) }

  var columns = [u64(0); 64]
  for at in 0..width { columns[at] = column(at) }
  Matrix { width, columns }
}

// The matrix whose columns are `first`, `next` of that, and so on.
pub fn Matrix.of_sequence(width: Width, first: u64, next: pure fn(u64) -> u64) -> Matrix {
  claim result.width == width and result.columns[0] == first
  claim every at in 1..width { result.columns[at] == next(result.columns[at - 1]) }

  var columns = [u64(0); 64]
  columns[0] = first
  for at in 1..width { columns[at] = next(columns[at - 1]) }
  Matrix { width, columns }
}

// Shifts the low `width` bits to the left.
pub fn Matrix.moving(width: Width, places: Int) -> Matrix {
  require 0 <= places < 64
  claim result.width == width
  claim every input: u64 { result.value(input) == low_bits(input, width) <<% places } by {
    moves(result, places, input)
  }

  Matrix(width, at => (u64(1) << at) <<% places)
}

pub fn Matrix.then(self, next: Matrix) -> Matrix {
  claim result.width == @width
  claim every input: u64 { result.value(input) == next.value(@value(input)) } by {
    composes(self, next, result, input)
  }

  Matrix(@width, at => next.apply(@columns[at]))
}

// Takes the input's low bits by this matrix, and the rest by `high`.
pub fn Matrix.beside(self, high: Matrix) -> Matrix {
  require @width + high.width <= 64
  claim result.width == @width + high.width
  claim every input: u64 {
    result.value(input) == @value(input) ^ high.value(input >> @width)
  } by {
    joins(self, high, result, input)
  }

  Matrix(@width + high.width, at => if at < @width {
    @columns[at]
  } else {
    high.columns[at - @width]
  })
}

pub inline fn Matrix.apply(self, input: u64) -> u64 {
  claim result == @value(input)

  var sums = [u64(0); 8]
  for byte in 0..4 {
    invariant total(sums) == combined(@columns, input, 8 * byte)

    @add_columns(edit sums, input, byte)
  }

  if @width > 32 {
    for byte in 4..8 {
      invariant total(sums) == combined(@columns, input, 8 * byte)

      @add_columns(edit sums, input, byte)
    }
  } else {
    prove every count in 32..65 { combined(@columns, input, count) == total(sums) }
  }

  var output: u64 = 0
  for k in 0..8 { output ^= sums[k] }
  output
}

inline fn Matrix.add_columns(self, edit sums: [u64; 8], input: u64, byte: Int) {
  proved require 0 <= byte < 8 and total(sums) == combined(@columns, input, 8 * byte)
  claim total(sums) == combined(@columns, input, 8 * byte + 8)

  for k in 0..8 {
    column = if (input >> (8 * byte + k)) & 1 != 0 { @columns[8 * byte + k] } else { 0 }
    spec before = total(sums)
    sums[k] ^= column
    prove total(sums) == before ^ column by { cases k }
  }
}

// Returns a function that takes each output back to its input, or none if two inputs share one.
pub fn Matrix.inverse(self) -> Matrix? {
  claim if result is some(inverse) { inverse.undoes(self) and inverse.gives(@width) }

  candidate = try @eliminated()
  for at in 0..@width {
    if candidate.apply(@columns[at]) != u64(1) << at { return none }
  }

  proof undoes_by_columns(candidate, self)
  candidate
}

// The same, for a matrix whose outputs are as wide as its inputs.
pub fn Matrix.square_inverse(self) -> Matrix? {
  claim if result is some(inverse) {
    inverse.width == @width and inverse.undoes(self) and inverse.gives(@width)
  }

  inverse = try @inverse()
  if inverse.width == @width { inverse } else { none }
}

// That this is the inverse isn't proved, so `inverse` tries it on each column.
fn Matrix.eliminated(self) -> Matrix? {
  claim if result is some(inverse) { inverse.gives(@width) }

  // This is Gauss-Jordan elimination. Each of `outputs` stays the answer for its one of `inputs`.
  var outputs = @columns, inputs = Matrix(@width, at => u64(1) << at).columns
  for at in 0..@width {
    invariant every each_input in inputs { fits(each_input, @width) }

    (output, input) = (outputs[at], inputs[at])
    if output == 0 { return none }

    pivot = output.trailing_zeros()
    for other in 0..@width {
      mask = 0 -% ((outputs[other] >> pivot) & 1)
      outputs[other] ^= output & mask
      proof xor.sum_fits(inputs[other], input & mask, @width)
      inputs[other] ^= input & mask
    }

    (outputs[at], inputs[at]) = (output, input)
  }

  var columns = [u64(0); 64], width: Width = 1
  for at in 0..@width {
    pivot = outputs[at].trailing_zeros()
    columns[pivot] = inputs[at]
    width = max(width, pivot + 1)
  }

  Matrix { width, columns }
}
