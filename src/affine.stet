// A function made of XOR and NOT gates, such as what one tick does to a machine's state.

import ./math/xor { fits, unit }
import ./matrix { Matrix }
import ./pattern { Pattern, Width }

pub data Affine { linear: Matrix, offset: u64 }

pub spec fn Affine.next(self, state: u64) -> u64 { @linear.value(state) ^ @offset }

pub spec fn Affine.is_wired_as(self, pattern: Pattern) -> Bool {
  opaque
  every state: u64 {
    if fits(state, pattern.width) { @next(state) == pattern.step(state) }
  }
}

pub fn Affine.of(pattern: Pattern) -> Affine {
  claim result.is_wired_as(pattern) and result.linear.width == pattern.width
  claim if pattern.suits(0) {
    result.linear.gives(pattern.width) and fits(result.offset, pattern.width)
  }

  offset = pattern.step(0)
  linear = Matrix(pattern.width, at => pattern.step(u64(1) << at) ^ offset)
  proof is_wired_by_columns(Affine { linear, offset }, pattern)
  prove every at in 0..pattern.width {
    not pattern.suits(0) or fits(linear.columns[at], pattern.width) and fits(offset, pattern.width)
  } by {
    pattern.stays_within(unit(at), 1)
    xor.sum_fits(pattern.step(unit(at)), offset, pattern.width)
  }

  Affine { linear, offset }
}

// For inputs of `width` bits. `function` has to be affine.
pub fn Affine.of_function(width: Width, function: fn(u64) -> u64) -> Affine {
  claim result.linear.width == width

  offset = function(0)
  Affine { linear: Matrix(width, at => function(u64(1) << at) ^ offset), offset }
}

pub fn Affine.then(self, matrix: Matrix) -> Affine {
  claim result.linear.width == @linear.width
  claim every input: u64 { result.next(input) == matrix.value(@next(input)) } by {
    matrix.adds(@linear.value(input), @offset)
  }

  Affine { linear: @linear.then(matrix), offset: matrix.apply(@offset) }
}

pub fn Affine.step(self, state: u64) -> u64 {
  claim result == @next(state)

  @linear.apply(state) ^ @offset
}

proof fn is_wired_by_columns(machine: Affine, pattern: Pattern) {
  require machine.linear.width == pattern.width, machine.offset == pattern.step(0)
  require every at in 0..pattern.width {
    machine.linear.columns[at] == pattern.linear_part(unit(at))
  }

  claim machine.is_wired_as(pattern)

  pattern.is_affine()
  prove every state: u64 {
    if fits(state, pattern.width) { machine.next(state) == pattern.step(state) }
  } by {
    machine.linear.is_function(bits => pattern.linear_part(bits), state)
  }
}
