// Reads a longest cycle of an even width up to 16, whose elements are pairs of bytes.

import ./affine { Affine }
import ./axes { Axes }
import ./basis { Basis, Pair }
import ./byte_map { entry }
import ./byte_pairs { BytePairs, are_first_powers, directions, first_powers }
import ./cost { Cost }
import ./field { Element, Field }
import ./linear { LinearMap }
import ./math/xor { fits, low_bits }
import ./pattern { Width }
import ./remainders

pub const fixed_cost = Cost { bytes: 3344, lookups: byte_pairs.lookups }

pub type ByteHalves {
  to_pair: [[u16; 256]; 2],
  pairs: BytePairs,
  stuck: u16,
  first_powers: [[u8; 2]; directions],  // The digits of x^0 to x^q.
  to_state: [[u16; 256]; 2],            // What each digit adds to a state, by its logarithm.
}
  claim @pairs.axes.field.width <= 16
  claim @pairs.is_full() and @pairs.axes.stride == 1 and @stuck == @pairs.axes.field.stuck
  claim finds_pairs(@pairs.axes, @to_pair) and are_first_powers(@pairs.axes, @first_powers)
  claim are_changes(@pairs.axes, 0, @to_state[0]) and are_changes(@pairs.axes, 1, @to_state[1])

pub spec fn ByteHalves.field(self) -> Field { @pairs.axes.field }

spec fn finds_pairs(axes: Axes, to_pair: [[u16; 256]; 2]) -> Bool {
  opaque
  every state: u16 {
    is_in_bytes(
      axes,
      to_pair[0][u8.wrap(state)] ^ to_pair[1][u8.wrap(state >> 8)],
      axes.field.element_of(state),
    )
  }
}

spec fn is_in_bytes(axes: Axes, digits: u16, element: Element) -> Bool {
  axes.is_pair(u8.wrap(digits), u8.wrap(digits >> 8), element)
}

// What a digit adds to a state, from its place in a pair.
spec fn change(axes: Axes, place: Int, digit: Element) -> u64 {
  axes.field.change(if place == 0 { axes.at(digit, 0) } else { axes.at(0, digit) })
}

spec fn are_changes(axes: Axes, place: Int, changes: [u16; 256]) -> Bool {
  opaque
  every logarithm, bits in changes {
    logarithm >= axes.scales() or bits == change(axes, place, axes.scale(logarithm))
  }
}

pub fn suits(width: Width) -> Bool { width % 2 == 0 and width <= 16 }

// Returns none if a check on the tables fails, which none should.
pub fn ByteHalves.of(field: Field) -> ByteHalves? {
  proved require suits(field.width)
  claim if result is some(halves) { halves.field() == field }

  basis = try Basis.whole(field)
  changes = LinearMap(basis.to_element.then(field.changes()))
  ByteHalves {
    to_pair: pair_rows(basis, field),
    pairs: try BytePairs.of(basis),
    stuck: u16(field.stuck),
    first_powers: first_powers(basis),
    to_state: [state_row(basis, changes, 0), state_row(basis, changes, 1)],
  }
}

fn pair_rows(basis: Basis, field: Field) -> [[u16; 256]; 2] {
  proved require basis.axes.field == field
    and field.width == 2 * basis.digit_bits
    and field.width <= 16
  claim finds_pairs(basis.axes, result)

  function = basis.of_states(field, 8)
  var rows = [[u16(0); 256]; 2]
  (low, high) = (byte_map.row(function, 0), byte_map.row(function, 1))
  for byte in 0..256 {
    invariant every done in 0..byte {
      rows[0][done] == u16.wrap(low[done]) and rows[1][done] == u16.wrap(high[done])
    }

    (rows[0][byte], rows[1][byte]) = (u16.wrap(low[byte]), u16.wrap(high[byte]))
  }

  prove every state: u16 {
    is_in_bytes(
      basis.axes,
      rows[0][u8.wrap(state)] ^ rows[1][u8.wrap(state >> 8)],
      field.element_of(state),
    )
  } by {
    entries_are_pair(basis.axes, function, state)
  }

  rows
}

proof fn entries_are_pair(axes: Axes, function: Affine, state: u16) {
  spec low = entry(function, 0, u8.wrap(state))
  spec high = entry(function, 1, u8.wrap(state >> 8))

  require axes.is_in_lanes(function.next(state), 8, axes.field.element_of(state))

  claim is_in_bytes(axes, u16.wrap(low) ^ u16.wrap(high), axes.field.element_of(state))

  byte_map.two_entries_add_up(function, state)
  (bits, digits) = (low ^ high, u16.wrap(low) ^ u16.wrap(high))
  prove u16.wrap(low_bits(bits, 8)) == u8.wrap(digits)
  prove not fits(bits, 16) or u16.wrap(bits >> 8) == u8.wrap(digits >> 8)
}

// `changes` takes a packed pair to what it adds to a state.
fn state_row(basis: Basis, changes: LinearMap, place: Int) -> [u16; 256] {
  spec axes = basis.axes

  proved require axes.field.width <= 16
    and basis.digit_bits <= 8
    and changes.matrix.width == 2 * basis.digit_bits
  proved require every bits: u64 {
    changes.matrix.value(bits) == axes.field.change(basis.to_element.value(bits))
  }

  claim are_changes(axes, place, result)

  proof axes.digits_add(0, 0)
  var row = [u16(0); 256]
  for logarithm, digit in basis.digits((1 << basis.digit_bits) - 1) {
    pair = if place == 0 { Pair { low: digit, high: 0 } } else { Pair { low: 0, high: digit } }
    bits = changes.apply(basis.pack(pair))
    row[logarithm] = u16(bits)
  }

  row
}

// Returns none if the reading is off the cycle.
pub inline fn ByteHalves.ticks(self, reading: u64, period: u16) -> u64? {
  proved require period == @field().period()
  claim @field().is_read_as(reading, result)
  claim BytePairs.split.calls.size <= 1
  claim never panics

  if reading > period { return none }
  digits = @to_pair[0][u8.wrap(reading)] ^ @to_pair[1][u8(reading >> 8)]
  proof @finds_pair(reading, digits)
  if digits == 0 { return none }

  (direction, scale) = @pairs.split(u8.wrap(digits), u8(digits >> 8))
  logarithm = @pairs.logarithm(direction, scale)
  proof @pairs.axes.counts(reading, logarithm)
  u64(remainders.reduce_once(logarithm, period))
}

proof fn ByteHalves.finds_pair(self, reading: u64, digits: u16) {
  require reading <= @field().period(), reading <= 0xffff
  require digits == @to_pair[0][u8.wrap(reading)] ^ @to_pair[1][u8(reading >> 8)]
  claim is_in_bytes(@pairs.axes, digits, @field().element_of(reading))
  claim digits != 0 or reading == @field().stuck
  claim @pairs.axes.order() == @field().period()

  @pairs.axes.has_sizes()
  @pairs.axes.is_stuck(reading)
}

pub fn ByteHalves.state_after(self, ticks: u16) -> u64 {
  proved require ticks < @field().period()
  claim result == @field().pattern.after(@field().start, ticks)
  claim never panics

  (scale, rest) = (ticks / @pairs.circle, ticks % @pairs.circle)
  digits = @first_powers[rest]
  proof @has_first_power(ticks)
  @stuck ^ @scaled_change(0, digits[0], scale) ^ @scaled_change(1, digits[1], scale)
}

inline fn ByteHalves.scaled_change(self, place: Int, digit: u8, scale: u16) -> u16 {
  spec axes = @pairs.axes

  proved require 0 <= place < 2 and digit <= @pairs.scales and scale < @pairs.scales
  claim result == change(axes, place, axes.times(axes.digit(digit), axes.scale(scale)))
  claim never panics

  proof {
    axes.scales_zero(scale)
    axes.field.changes_add(0, 0)
  }

  if digit == 0 { return 0 }
  sum = u64(@pairs.digit_logarithms[digit]) + scale
  proof {
    axes.scales_multiply(@pairs.digit_logarithms[digit], scale)
    axes.scale_reduces(sum)
  }

  @to_state[place][remainders.reduce_once(sum, @pairs.scales)]
}

proof fn ByteHalves.has_first_power(self, ticks: u16) {
  spec axes = @pairs.axes
  spec scale = ticks / @pairs.circle
  spec digits = @first_powers[ticks % @pairs.circle]
  spec low = axes.times(axes.digit(digits[0]), axes.scale(scale))
  spec high = axes.times(axes.digit(digits[1]), axes.scale(scale))

  require ticks < @field().period()

  claim scale < @pairs.scales and digits[0] <= @pairs.scales and digits[1] <= @pairs.scales
  claim @field().pattern.after(@field().start, ticks)
    == u64(@stuck) ^ change(axes, 0, low) ^ change(axes, 1, high)

  rest = ticks % @pairs.circle
  prove axes.is_pair(digits[0], digits[1], axes.power(rest))
  axes.digits_add(digits[0], digits[1])
  axes.scale_is_power(scale)
  axes.point_scales(axes.digit(digits[0]), axes.digit(digits[1]), axes.scale(scale))
  axes.scales_power(rest, scale)
  prove axes.at(low, high) == axes.power(ticks)
  axes.power_is_exp(ticks)
  @field().exp_is_state(ticks)
  axes.points_add(low, 0, 0, high)
  @field().changes_add(axes.at(low, 0), axes.at(0, high))
  (first, second) = (change(axes, 0, low), change(axes, 1, high))
  prove low ^ 0 == low and 0 ^ high == high
  prove axes.at(low, high) == axes.at(low, 0) ^ axes.at(0, high)
  prove axes.field.change(axes.at(low, high)) == first ^ second
  prove @field().state_of(axes.at(low, high)) == (first ^ second) ^ @field().stuck
  prove (first ^ second) ^ @field().stuck == @field().stuck ^ first ^ second
}
