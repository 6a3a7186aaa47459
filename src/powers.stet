// Moves a state of a longest cycle on by any number of ticks, with one multiplication for each
// digit of the number. A delay then needs no logarithm.

import ./field { Element, Field, field_bytes, x }
import ./pattern { Width }

pub type DigitBits = Int where 2 <= it <= 8

pub type Powers {
  pub readonly field: Box<Field>,
  digit_bits: DigitBits,
  by_digit: List<Element>,  // A row for each place, with the power of x for each digit there.
}

// The widest digits whose table fits in `room` bytes.
pub fn widest_digits(width: Width, room: Int) -> DigitBits? {
  claim if result is some(bits) { bytes_for(width, bits) <= room }

  for most_bits in reverse 2..=8 {
    // Narrower digits are as fast, if there are no more of them.
    digit_bits = max(2, width.ceil_div(width.ceil_div(most_bits)))
    if bytes_for(width, digit_bits) <= room { return digit_bits }
  }

  none
}

fn bytes_for(width: Width, digit_bits: DigitBits) -> Int {
  field_bytes + 8 * table_size(width, digit_bits)
}

fn table_size(width: Width, digit_bits: DigitBits) -> Size {
  width.ceil_div(digit_bits) << digit_bits
}

pub fn Powers.new(field: Field, digit_bits: DigitBits) -> Powers {
  claim result.field.width == field.width and result.bytes() == bytes_for(field.width, digit_bits)

  var power = x, unit = x
  by_digit = List.filled_by(table_size(field.width, digit_bits), at => {
    if at % (1 << digit_bits) == 0 { unit = replace(edit power, 1) }
    replace(edit power, field.multiply(power, unit))
  })

  Powers { field: Box.of(field), digit_bits, by_digit }
}

pub fn Powers.bytes(self) -> Int { field_bytes + 8 * @by_digit.size }

pub fn Powers.state_after(self, ticks: u64) -> u64 { @advance(@field.start, ticks) }

// `ticks` can't be more than the period.
pub simd fn Powers.advance(self, state: u64, ticks: u64) -> u64 {
  row_size = 1 << @digit_bits
  last_digit = u64(row_size - 1)

  // Two products take turns, so that a multiplication doesn't wait for the one before.
  var first = @field.element(state), second = @by_digit[Int(ticks & last_digit)]
  var rest = ticks, row = row_size
  while row < @by_digit.size {
    rest >>= @digit_bits
    (first, second) =
      (@field.multiply_inline(second, @by_digit[row + Int(rest & last_digit)]), first)
    row += row_size
  }

  @field.state(@field.multiply_inline(first, second))
}
