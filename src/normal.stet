// A normal basis, where squaring an element rotates its bits to the left, and 1 is all ones.

import ./field { Element, Field }
import ./math/xor { fits, unit }
import ./matrix { Matrix }
import ./pattern { Width, all_bits }

pub spec fn rotated(word: u64, places: Int, width: Width) -> u64 {
  opaque
  ((word <<% places.clamp(0, 63)) ^ (word >> (width - places).clamp(0, 63))) & all_bits(width)
}

// Whether `to_element` takes words to their elements, in a normal basis.
spec fn is_of_squares(field: Field, to_element: Matrix) -> Bool {
  to_element.width == field.width and field.holds_all(to_element) and every at in 0..field.width {
    to_element.columns[(at + 1) % field.width]
      == field.times(to_element.columns[at], to_element.columns[at])
  }
}

pub spec fn is_normal(field: Field, basis: Matrix) -> Bool {
  opaque
  (every element: Element {
    not field.holds(element) or squares_by_rotating(field, basis, element)
  })
    and every a: Element {
      every b: Element {
        not field.holds(a) or not field.holds(b) or basis.value(a) != basis.value(b) or a == b
      }
    }
}

spec fn squares_by_rotating(field: Field, basis: Matrix, element: Element) -> Bool {
  fits(basis.value(element), field.width)
    and basis.value(field.times(element, element)) == rotated(basis.value(element), 1, field.width)
}

// Takes an element to its bits. Every finite field has a normal basis, but that isn't proved.
pub fn basis_of(field: Field) -> Matrix? {
  claim if result is some(basis) { is_normal(field, basis) }

  // The step is odd, so this would try every element. About one in three will do.
  var first: Element = 0, untried = field.period()
  while untried > 0 {
    untried -= 1
    first = (first +% 0x9e37_79b9_7f4a_7c15) & field.period()
    if basis_from(field, first) is some(basis) { return basis }
  }

  none
}

fn basis_from(field: Field, first: Element) -> Matrix? {
  proved require field.holds(first)
  claim if result is some(basis) { is_normal(field, basis) }

  squares = Matrix.of_sequence(field.width, first, element => field.multiply(element, element))
  prove every at in 0..field.width { field.holds(squares.columns[at]) }
  prove every at in 0..field.width { squares.columns[at] == field.squared(first, at) }
  basis = try squares.inverse()
  proof {
    field.holds_columns(squares)
    field.squares_go_round(first)
  }

  proof is_inverse_of_squares(field, squares, basis)
  basis
}

proof fn rotations_add(a: u64, b: u64, width: Width) {
  claim rotated(a ^ b, 1, width) == rotated(a, 1, width) ^ rotated(b, 1, width)
  claim fits(rotated(a, 1, width), width)
}

proof fn rotates_unit(at: Int, width: Width) {
  require 0 <= at < width
  claim rotated(unit(at), 1, width) == unit(if at + 1 == width { 0 } else { at + 1 })
}

proof fn rotating_squares(field: Field, squares: Matrix, word: u64) {
  require is_of_squares(field, squares), fits(word, field.width)
  claim squares.value(rotated(word, 1, field.width))
    == field.times(squares.value(word), squares.value(word))

  width = field.width
  prove every a: u64 {
    every b: u64 {
      squares.value(rotated(a ^ b, 1, width))
        == squares.value(rotated(a, 1, width)) ^ squares.value(rotated(b, 1, width))
    }
  } by {
    rotations_add(a, b, width)
    squares.adds(rotated(a, 1, width), rotated(b, 1, width))
  }

  prove every a: u64 {
    every b: u64 {
      square_of(field, squares, a ^ b)
        == square_of(field, squares, a) ^ square_of(field, squares, b)
    }
  } by {
    field.holds_answer(squares, a)
    field.squares_add(squares.value(a), squares.value(b))
  }

  prove every at in 0..width {
    squares.value(rotated(unit(at), 1, width)) == square_of(field, squares, unit(at))
  } by {
    rotates_unit(at, width)
    squares.has_column((at + 1) % width)
  }

  xor.agree(
    bits => squares.value(rotated(bits, 1, width)),
    bits => square_of(field, squares, bits),
    width,
    word,
  )
}

spec fn square_of(field: Field, squares: Matrix, word: u64) -> Element {
  field.times(squares.value(word), squares.value(word))
}

proof fn is_inverse_of_squares(field: Field, squares: Matrix, basis: Matrix) {
  require is_of_squares(field, squares), squares.gives(field.width), basis.undoes(squares)
  claim is_normal(field, basis)

  prove every element: Element {
    not field.holds(element)
      or squares.value(basis.value(element)) == element
        and squares_by_rotating(field, basis, element)
  } by {
    squares.is_undone_both_ways(basis, element)
    rotating_squares(field, squares, basis.value(element))
    rotations_add(basis.value(element), 0, field.width)
  }
}

// The bits of x^ticks.
pub spec fn word_of(field: Field, basis: Matrix, ticks: Int) -> u64 {
  basis.value(field.exp(ticks))
}

pub proof fn words_differ(field: Field, basis: Matrix, j: Int, k: Int) {
  require is_normal(field, basis), word_of(field, basis, j) == word_of(field, basis, k)
  claim field.exp(j) == field.exp(k)

  field.exps_multiply(j, k)
}

proof fn rotates_on(word: u64, places: Int, width: Width) {
  require fits(word, width), 0 <= places < width <= 32
  claim rotated(rotated(word, places, width), 1, width) == rotated(word, places + 1, width)
  claim rotated(word, 0, width) == word
}

pub proof fn doubling_rotates(field: Field, basis: Matrix, ticks: Int, doublings: Int) {
  require is_normal(field, basis), 0 <= doublings <= field.width <= 32
  claim word_of(field, basis, ticks * (1 << doublings))
    == rotated(word_of(field, basis, ticks), doublings, field.width)

  field.exp_is_state(ticks)
  rotates_on(word_of(field, basis, ticks), max(0, doublings - 1), field.width)
  if doublings == 0 { return }
  half = ticks * (1 << (doublings - 1))
  doubling_rotates(field, basis, ticks, doublings - 1)
  field.exps_multiply(half, half)
  prove squares_by_rotating(field, basis, field.exp(half))
}
