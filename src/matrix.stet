// A linear function on bits, stored as its answer for each single bit. It's small, and in a
// `simd fn` it takes a few vector instructions to apply.

import ./pattern { Width }

pub type Matrix {
  width: Width,
  columns: [u64; 64],  // Those from `width` on are 0.
}

// Calls `column` for each bit of the input, in order.
pub fn Matrix.new(width: Width, column: fn(Int) -> u64) -> Matrix {
  var columns = [u64(0); 64]
  for at in 0..width { columns[at] = column(at) }
  Matrix { width, columns }
}

// The matrix whose columns are `first`, `next` of that, and so on.
pub fn Matrix.of_sequence(width: Width, first: u64, next: fn(u64) -> u64) -> Matrix {
  var column = first
  Matrix(width, _ => replace(edit column, next(column)))
}

pub inline fn Matrix.apply(self, input: u64) -> u64 {
  var sums = [u64(0); 8]
  for byte in 0..4 { @add_columns(edit sums, input, byte) }
  if @width > 32 {
    for byte in 4..8 { @add_columns(edit sums, input, byte) }
  }

  var output: u64 = 0
  for k in 0..8 { output ^= sums[k] }
  output
}

inline fn Matrix.add_columns(self, edit sums: [u64; 8], input: u64, byte: Int) {
  for k in 0..8 {
    sums[k] ^= if (input >> (8 * byte + k)) & 1 != 0 { @columns[8 * byte + k] } else { 0 }
  }
}

// Returns a function that takes each output back to its input, or none if two inputs share one.
pub fn Matrix.inverse(self) -> Matrix? {
  // This is Gauss-Jordan elimination. Each of `outputs` stays the answer for its one of `inputs`.
  var outputs = @columns, inputs = Matrix(@width, at => u64(1) << at).columns
  for at in 0..@width {
    (output, input) = (outputs[at], inputs[at])
    if output == 0 { return none }

    pivot = output.trailing_zeros()
    for other in 0..@width {
      mask = 0 -% ((outputs[other] >> pivot) & 1)
      outputs[other] ^= output & mask
      inputs[other] ^= input & mask
    }

    (outputs[at], inputs[at]) = (output, input)
  }

  var inverse = Matrix { width: 1, columns: [0; 64] }
  for at in 0..@width {
    pivot = outputs[at].trailing_zeros()
    inverse.columns[pivot] = inputs[at]
    inverse.width = max(inverse.width, pivot + 1)
  }

  inverse
}
