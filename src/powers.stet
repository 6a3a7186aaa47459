// Moves a state of a longest cycle on by any number of ticks, with one multiplication for each
// digit of the number. A delay then needs no logarithm.

import ./field { Element, Field, field_bytes, x }
import ./pattern { Width }

pub type DigitBits = Int where 2 <= it <= 8

pub type Powers {
  pub readonly field: Box<Field>,
  digit_bits: DigitBits,
  by_digit: List<Element>,  // A row for each place, with the power of x for each digit there.
}
  claim @by_digit.size == table_size(@field.width, @digit_bits)
  claim every at, power in @by_digit { power == @field.exp(ticks_at(at, @digit_bits)) }

spec fn ticks_at(at: Int, digit_bits: DigitBits) -> Int {
  opaque
  at % (1 << digit_bits) * place_value(at / (1 << digit_bits), digit_bits)
}

spec fn place_value(place: Int, digit_bits: DigitBits) -> Int {
  claim result >= 1

  if place <= 0 { 1 } else { place_value(place - 1, digit_bits) * (1 << digit_bits) }
}

proof fn digit_is_at(place: Int, digit: Int, digit_bits: DigitBits) {
  require place >= 0, 0 <= digit < 1 << digit_bits
  claim ticks_at(place * (1 << digit_bits) + digit, digit_bits)
    == digit * place_value(place, digit_bits)
}

proof fn places_cover_width(place: Int, digit_bits: DigitBits) {
  require 0 <= place * digit_bits <= 72, place >= 0
  claim place_value(place, digit_bits) == 1 << (place * digit_bits)

  if place > 0 { places_cover_width(place - 1, digit_bits) }
}

// The widest digits whose table fits in `room` bytes.
pub fn widest_digits(width: Width, room: Int) -> DigitBits? {
  claim if result is some(bits) { bytes_for(width, bits) <= room }

  for most_bits in reverse 2..=8 {
    // Narrower digits are as fast, if there are no more of them.
    digit_bits = max(2, width.ceil_div(width.ceil_div(most_bits)))
    if bytes_for(width, digit_bits) <= room { return digit_bits }
  }

  none
}

// The least room in which `widest_digits` finds any.
pub fn least_bytes(width: Width) -> Int { bytes_for(width, 2) }

fn bytes_for(width: Width, digit_bits: DigitBits) -> Int {
  field_bytes + 8 * table_size(width, digit_bits)
}

fn table_size(width: Width, digit_bits: DigitBits) -> Size {
  width.ceil_div(digit_bits) * (1 << digit_bits)
}

pub fn Powers.new(field: Field, digit_bits: DigitBits) -> Powers {
  claim result.field.value == field and result.bytes() == bytes_for(field.width, digit_bits)

  proof field.x_is_exp()
  (places, row_size) = (field.width.ceil_div(digit_bits), 1 << digit_bits)
  var by_digit = List<Element>(), place_power = x
  by_digit.reserve(table_size(field.width, digit_bits))
  for place in 0..places {
    invariant place_power == field.exp(place_value(place, digit_bits))
      and by_digit.size == place * row_size
    invariant every at, power in by_digit { power == field.exp(ticks_at(at, digit_bits)) }

    var digit_power: Element = 1
    for digit in 0..row_size {
      invariant digit_power == field.exp(digit * place_value(place, digit_bits))
        and by_digit.size == place * row_size + digit

      proof {
        digit_is_at(place, digit, digit_bits)
        field.exps_multiply(digit * place_value(place, digit_bits), place_value(place, digit_bits))
      }

      by_digit.push(digit_power)
      digit_power = field.multiply(digit_power, place_power)
    }

    place_power = digit_power
  }

  Powers { field: Box.of(field), digit_bits, by_digit }
}

pub fn Powers.bytes(self) -> Int { field_bytes + 8 * @by_digit.size }

pub fn Powers.state_after(self, ticks: u64) -> u64 {
  claim if ticks <= @field.period() { result == @field.pattern.after(@field.start, ticks) }

  @advance(@field.start, ticks)
}

// `ticks` can't be more than the period.
pub simd fn Powers.advance(self, state: u64, ticks: u64) -> u64 {
  claim if state <= @field.period() and ticks <= @field.period() {
    result == @field.pattern.after(state, ticks)
  }

  claim never panics

  spec field = @field.value
  spec element = field.element_of(state)
  row_size = 1 << @digit_bits
  last_digit = u64(row_size - 1)
  spec places = @field.width.ceil_div(@digit_bits)
  prove ticks & last_digit == ticks % row_size

  // Two products take turns, so that a multiplication doesn't wait for the one before.
  var first = @field.element(state), second = @power_at(0, proof_only(0), ticks & last_digit)
  var rest = ticks, row = row_size
  spec var place = 1
  spec var done: Int = ticks % row_size
  while row < @by_digit.size {
    invariant 1 <= place <= places and row == place * row_size
    invariant ticks == done + rest / row_size * place_value(place, @digit_bits) and done >= 0
    invariant field.holds(first)
      and field.holds(second)
      and field.times(first, second) == field.times(element, field.exp(done))
    decreases @by_digit.size - row

    prove rest >> @digit_bits == rest / row_size and place < places
    rest >>= @digit_bits
    prove rest & last_digit == rest % row_size
    spec added = rest % row_size * place_value(place, @digit_bits)
    prove rest * place_value(place, @digit_bits)
      == added + rest / row_size * place_value(place + 1, @digit_bits)
    power = @power_at(row, proof_only(place), rest & last_digit)
    proof takes_turn(field, element, first, second, done, added)

    (first, second) = (@field.multiply_inline(second, power), first)
    row += row_size
    spec done += added
    spec place += 1
  }

  proof if state <= field.period() and ticks <= field.period() {
    places_cover_width(places, @digit_bits)
    prove ticks < place_value(place, @digit_bits)
    prove done == ticks
    field.names_state(state)
    field.exp_ticks(element, ticks)
  }

  @field.state(@field.multiply_inline(first, second))
}

inline fn Powers.power_at(self, row: Int, place: ProofOnly<Int>, digit: u64) -> Element {
  proved require 0 <= place < @field.width.ceil_div(@digit_bits)
    and row == place * (1 << @digit_bits)
    and digit < 1 << @digit_bits
  claim result == @field.exp(digit * place_value(place, @digit_bits)) and @field.holds(result)
  claim never panics

  proof {
    digit_is_at(place, digit, @digit_bits)
    @field.exp_is_state(digit * place_value(place, @digit_bits))
  }

  @by_digit[row + Int(digit)]
}

proof fn takes_turn(
  field: Field,
  element: Element,
  first: Element,
  second: Element,
  done: Int,
  added: Int,
) {
  require field.holds(first),
    field.holds(second),
    field.times(first, second) == field.times(element, field.exp(done))
  claim field.times(field.times(second, field.exp(added)), first)
    == field.times(element, field.exp(done + added))

  field.exps_multiply(done, added)
  field.modulus.product_holds(second, field.exp(added))
  field.modulus.commutes(first, field.times(second, field.exp(added)))
  field.modulus.associates(first, second, field.exp(added))
  field.modulus.associates(element, field.exp(done), field.exp(added))
}
