part of matrix

pub proof fn Matrix.adds(self, a: u64, b: u64) {
  claim @value(a ^ b) == @value(a) ^ @value(b)

  xor.combining_adds(@columns, a, b, 64)
}

pub proof fn Matrix.is_linear(self) {
  claim is_linear(input => @value(input)) and @value(0) == 0
  claim every at in 0..64 { @value(unit(at)) == @columns[at] } by {
    xor.combining_one(@columns, at, 64)
  }

  prove every a: u64 {
    every b: u64 { @value(a ^ b) == @value(a) ^ @value(b) }
  } by {
    @adds(a, b)
  }

  @adds(0, 0)
}

pub proof fn Matrix.has_column(self, at: Int) {
  require 0 <= at < 64
  claim @value(unit(at)) == @columns[at]

  xor.combining_one(@columns, at, 64)
}

// A square matrix that loses nothing also reaches everything.
pub proof fn Matrix.is_undone_both_ways(self, inverse: Matrix, output: u64) {
  require inverse.undoes(self), @gives(@width), fits(output, @width)
  claim fits(inverse.value(output), @width) and @value(inverse.value(output)) == output

  count = 1 << @width
  prove every at in 0..count {
    0 <= @value(u64.wrap(at)) < count and inverse.value(@value(u64.wrap(at))) == at
  } by {
    prove fits(u64.wrap(at), @width)
    @answer_fits(u64.wrap(at), @width)
  }

  numbers.is_onto(at => @value(u64.wrap(at)), count, output)
}

pub proof fn Matrix.answer_fits(self, input: u64, width: Int) {
  require @gives(width), width >= 0
  claim fits(@value(input), width)

  xor.combining_fits(@columns, input, 64, width)
}

// A matrix is the linear function that gave it its columns.
pub proof fn Matrix.is_function(self, function: fn(u64) -> u64, input: u64) {
  require is_linear(function), fits(input, @width)
  require every at in 0..@width { @columns[at] == function(unit(at)) }
  claim @value(input) == function(input)

  @is_linear()
  xor.agree(bits => @value(bits), function, @width, input)
}

// If each column is `next` of the one before, the input is a polynomial in `next`.
pub proof fn Matrix.is_polynomial(self, next: fn(u64) -> u64, input: u64) {
  require is_linear(next), fits(input, @width)
  require every at in 1..@width { @columns[at] == next(@columns[at - 1]) }
  claim @value(input) == xor.applied(input, next, @columns[0])

  first = @columns[0]
  prove every a: u64 {
    every b: u64 {
      xor.applied(a ^ b, next, first) == xor.applied(a, next, first) ^ xor.applied(b, next, first)
    }
  } by {
    xor.applying_adds(a, b, next, first)
  }

  prove every at in 0..@width { @columns[at] == xor.applied(unit(at), next, first) } by {
    xor.applying_a_unit(at, next, first)
  }

  @is_function(bits => xor.applied(bits, next, first), input)
}

proof fn undoes_by_columns(inverse: Matrix, matrix: Matrix) {
  require every at in 0..matrix.width { inverse.value(matrix.columns[at]) == unit(at) }
  claim inverse.undoes(matrix)

  inverse.is_linear()
  matrix.is_linear()
  prove every input: u64 {
    if fits(input, matrix.width) { inverse.value(matrix.value(input)) == input }
  } by {
    xor.agree(bits => inverse.value(matrix.value(bits)), bits => bits, matrix.width, input)
  }
}
