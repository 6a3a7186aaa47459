// Reads a longest cycle of 20, 24, 28 or 32 bits, whose elements are two pairs of bytes.
//
// The period's factors are Q + 1 and Q - 1. An element a + b * axis is b times (a / b + axis). The
// second of those gives the remainder by Q + 1, and the logarithm of the pair b gives what's left.
//
// The baby steps for Q + 1 are doublings, which rotate the normal basis's bits. Some rotation
// always begins with 1, 0, 0, since a half turn flips every bit, and the table holds just those.

import ./affine { Affine }
import ./axes { Axes }
import ./basis { Basis, Pair, QuarterBasis }
import ./byte_map { entry }
import ./byte_pairs { BytePairs, heading }
import ./classes { Classes }
import ./cost { Cost }
import ./divider { Divider }
import ./field { Element, Field }
import ./linear { LinearMap }
import ./math/xor { fits, low_bits }
import ./matrix { Matrix }
import ./normal { is_normal, rotated, word_of }
import ./pattern { Width, all_bits }
import ./period { Order }
import ./powers { Powers }
import ./remainders { Mersenne }

part proofs/byte_quarters

// Room for a ByteQuarters, apart from its list.
const record_bytes = 13_376

type SuitedWidth = Int where 20 <= it <= 32 and it % 4 == 0

pub type ByteQuarters {
  width: SuitedWidth,
  stuck: u32,
  splitter: Splitter,
  giant_steps: List<u32>,  // The ticks for each rotation, by its bits after the first three.
}
  claim @width == @splitter.field().width and @stuck == @splitter.field().stuck
  claim @giant_steps.size == table_size(@width) and @splitter.are_giant_steps(@giant_steps)

type Splitter {
  circle: u32,  // Q + 1
  to_pairs: [[u32; 256]; 4],
  pairs: BytePairs,
  divider: Divider,
  to_normal: [[u64; 256]; 2],  // From a / b to the bits of a / b + axis, written twice.
  axis: ProofOnly<Element>,
  normal: ProofOnly<Matrix>,
}
  claim suits(@pairs.axes.field.width) and @circle == @pairs.axes.stride
  claim @pairs.is_full() and @divider.axes == @pairs.axes
  claim @pairs.axes.field.holds(@axis) and is_normal(@pairs.axes.field, @normal)
  claim finds_pairs(@pairs.axes, @axis, @to_pairs)
  claim is_normal_row(@pairs.axes, @normal, @axis, 0, @to_normal[0])
  claim is_normal_row(@pairs.axes, @normal, @axis, 1, @to_normal[1])

pub spec fn ByteQuarters.field(self) -> Field { @splitter.field() }

fn suits(width: Width) -> Bool { width is 20 | 24 | 28 | 32 }

// Returns none if this method doesn't suit the width.
pub fn cost_for(width: Width) -> Cost? {
  if suits(width) { cost_of(table_size(width)) } else { none }
}

pub fn ByteQuarters.cost(self) -> Cost { cost_of(@giant_steps.size) }

fn cost_of(giant_steps: Size) -> Cost {
  Cost { bytes: record_bytes + 4 * giant_steps, lookups: byte_pairs.lookups + 1 }
}

fn table_size(width: Width) -> Size { (1 << (width / 2)) / 8 }

// That the classes fill the table isn't proved, so this returns none if they don't.
pub fn ByteQuarters.of(powers: Powers, orders: [Order]) -> ByteQuarters? {
  claim if result is some(quarters) {
    quarters.field() == powers.field.value and cost_for(powers.field.width) == quarters.cost()
  }

  field = powers.field.value
  if not suits(field.width) { return none }
  splitter = try Splitter.of(field)
  classes = try Classes.of(splitter.circle, orders, field.width)
  var giant_steps = List.filled(table_size(field.width), u32(0))
  for class in classes.listed() {
    invariant every slot, ticks in giant_steps { ticks == 0 or splitter.is_giant_step(slot, ticks) }

    splitter.take_giant_steps(edit giant_steps, powers, class % u32(field.period()))
  }

  if giant_steps.has(0) { return none }
  ByteQuarters { width: field.width, stuck: u32(field.stuck), splitter, giant_steps }
}

// Fills the slot of each rotation of x^ticks.
fn Splitter.take_giant_steps(self, edit giant_steps: List<u32>, powers: Powers, ticks: u32) {
  proved require powers.field.value == @field() and ticks < @field().period()
  proved require giant_steps.size == table_size(@field().width)
  proved require every slot, held in giant_steps { held == 0 or @is_giant_step(slot, held) }
  claim giant_steps.size == table_size(@field().width)
  claim every slot, held in giant_steps { held == 0 or @is_giant_step(slot, held) }

  width = powers.field.width
  period = Mersenne(width)
  proof {
    has_sizes(width)
    @field().is_state_after(ticks)
  }

  (bits, scale_ticks) = @split(u32(powers.state_after(ticks)), proof_only(ticks))
  if bits == 0 { return }
  unscaled = remainders.subtract(ticks, period.reduce(scale_ticks), period.value)
  proof @field().exp_subtracts(ticks, scale_ticks)

  // The bits are those of x^unscaled, so each doubling of that count rotates them.
  prove @is_written(bits, unscaled)
  var starts = rotation_starts(bits) & period.value
  while starts != 0 {
    invariant starts & rotation_starts(bits) & period.value == starts

    doublings = starts.trailing_zeros()
    proof {
      first_start_begins(bits, starts, width)
      @turns_to_slot(bits, unscaled, doublings)
    }

    giant_steps[slot_in(giant_steps.size, bits, doublings)] =
      period.reduce(unscaled << (width - doublings))
    starts &= starts - 1
  }
}

// Returns none if the reading is off the cycle.
pub inline fn ByteQuarters.ticks(self, reading: u64, period: u32) -> u64? {
  proved require period == @field().period()
  claim @field().is_read_as(reading, result)
  claim BytePairs.split.calls.size <= 1 and ByteQuarters.slot.calls.size <= 1
  claim never panics

  if reading > period or reading == @stuck { return none }

  spec ticks = @field().log(@field().element_of(reading))
  proof {
    has_sizes(@width)
    @field().has_count(reading)
  }

  modulus = Mersenne { bits: @width, value: period }
  (bits, scale_ticks) = @splitter.split(u32(reading), proof_only(ticks))
  if bits == 0 {
    proof @field().counts(reading, scale_ticks)
    return u64(modulus.reduce(scale_ticks))
  }

  doublings = rotation_starts(bits).trailing_zeros()
  proof @splitter.turns_back(@giant_steps, bits, ticks, scale_ticks)
  sum = (u64(@giant_steps[@slot(bits, doublings)]) << doublings) + scale_ticks
  proof @field().counts(reading, sum)
  u64(modulus.reduce(sum))
}

// Marks each place where the bits go 1, 0, 0.
inline fn rotation_starts(bits: u64) -> u32 { u32.wrap(bits & ~((bits >> 1) | (bits >> 2))) }

pub inline fn ByteQuarters.slot(self, bits: u64, doublings: Int) -> Int {
  slot_in(@giant_steps.size, bits, doublings)
}

inline fn slot_in(slots: Size, bits: u64, doublings: Int) -> Int {
  Int(bits >> (doublings + 3)) & (slots - 1)
}

fn Splitter.of(field: Field) -> Splitter? {
  proved require suits(field.width)
  claim if result is some(splitter) { splitter.field() == field }

  basis = try QuarterBasis.of(field)
  pairs = try BytePairs.of(basis.pairs)
  normal_basis = try normal.basis_of(field)
  words = LinearMap(basis.pairs.to_element.then(normal_basis))
  prove (1 << (field.width / 2)) + 1 == basis.pairs.axes.stride

  Splitter {
    circle: u32((1 << (field.width / 2)) + 1),
    to_pairs: pair_rows(basis, field),
    pairs,
    divider: Divider(basis.pairs, pairs),
    to_normal: [
      try normal_row(basis, words, normal_basis, field.width, 0),
      try normal_row(basis, words, normal_basis, field.width, 1),
    ],
    axis: proof_only(basis.axis),
    normal: proof_only(normal_basis),
  }
}

fn pair_rows(basis: QuarterBasis, field: Field) -> [[u32; 256]; 4] {
  proved require basis.pairs.axes.field == field and field.width <= 32
  claim finds_pairs(basis.pairs.axes, basis.axis, result)

  function = basis.of_states(field, 8)
  rows = [
    byte_map.narrow_row(function, 0),
    byte_map.narrow_row(function, 1),
    byte_map.narrow_row(function, 2),
    byte_map.narrow_row(function, 3),
  ]

  prove every state: u32 {
    is_in_bytes(basis.pairs.axes, basis.axis, digits_of(rows, state), field.element_of(state))
  } by {
    entries_are_pairs(basis.pairs.axes, basis.axis, function, digits_of(rows, state), state)
  }

  rows
}

inline fn digits_of(rows: [[u32; 256]; 4], state: u32) -> u32 {
  rows[0][u8.wrap(state)]
    ^ rows[1][u8.wrap(state >> 8)]
    ^ rows[2][u8.wrap(state >> 16)]
    ^ rows[3][u8.wrap(state >> 24)]
}

// `words` takes a packed pair to its bits. That a half turn flips each bit of the axis, and none of
// a pair, isn't proved, so this returns none if it doesn't.
fn normal_row(
  basis: QuarterBasis,
  words: LinearMap,
  normal_basis: Matrix,
  width: SuitedWidth,
  place: Int,
) -> [u64; 256]? {
  spec axes = basis.pairs.axes

  proved require width == axes.field.width and words.matrix.width == 2 * basis.pairs.digit_bits
  proved require every bits: u64 {
    words.matrix.value(bits) == normal_basis.value(basis.pairs.to_element.value(bits))
  }

  claim if result is some(row) { is_normal_row(axes, normal_basis, basis.axis, place, row) }

  prove axes.scales() <= 255 by { cases width }
  (offset, flips) = if place == 0 {
    (normal_basis.apply(basis.axis), all_bits(width / 2))
  } else {
    (0, 0)
  }

  var row = [u64(0); 256]
  for digit in 0..1 << basis.pairs.digit_bits {
    invariant every done in 0..digit {
      is_normal_entry(axes, normal_basis, basis.axis, place, u16(done), row[done])
    }

    pair = if place == 0 {
      Pair { low: u16(digit), high: 0 }
    } else {
      Pair { low: 0, high: u16(digit) }
    }

    bits = try written(words.apply(basis.pairs.pack(pair)) ^ offset, flips, width)
    prove is_normal_entry(axes, normal_basis, basis.axis, place, u16(digit), bits)
    row[digit] = bits
  }

  row
}

inline fn written(word: u64, flips: u64, width: SuitedWidth) -> u64? {
  claim if result is some(bits) { is_word(bits, word, flips, width) }

  if word == from_low_half(word, flips, width) { twice(word, width) } else { none }
}

inline fn twice(word: u64, width: SuitedWidth) -> u64 { word ^ (word <<% width) }

// The word with this low half, in which a half turn flips just those bits.
inline fn from_low_half(word: u64, flips: u64, width: SuitedWidth) -> u64 {
  (word & all_bits(width / 2)) ^ (((word ^ flips) & all_bits(width / 2)) <<% (width / 2))
}

// Returns the bits of a / b + axis, and the ticks of b. If b is 0, returns 0 and the ticks of a.
inline fn Splitter.split(self, state: u32, ticks: ProofOnly<Int>) -> (u64, u64) {
  spec field = @field()

  proved require field.exp(ticks) == field.element_of(state)
  claim result.1 < 2 * field.period()
  claim if result.0 == 0 {
    field.exp(result.1) == field.exp(ticks)
  } else {
    @is_written(result.0, ticks - result.1)
  }

  claim BytePairs.split.calls.size <= 1
  claim never panics

  digits = digits_of(@to_pairs, state)
  proof @finds_digits(state, ticks)
  (a_low, a_high) = (u8.wrap(digits), u8.wrap(digits >> 8))
  if digits >> 16 == 0 {
    (direction, scale) = @pairs.split(a_low, a_high)
    return (0, @ticks_of(direction, scale))
  }

  (direction, scale) = @pairs.split(u8.wrap(digits >> 16), u8.wrap(digits >> 24))
  (low, high) = @divider.divide(a_low, a_high, direction, scale)
  scale_ticks = @ticks_of(direction, scale)
  proof @writes_point(low, high, scale_ticks, ticks)
  (@to_normal[0][low] ^ @to_normal[1][high], scale_ticks)
}

inline fn Splitter.ticks_of(self, direction: byte_pairs.Direction, scale: u8) -> u64 {
  spec axes = @pairs.axes

  proved require byte_pairs.is_direction(axes, direction) and scale < @pairs.scales
  claim result < 2 * @field().period()
  claim @field().exp(result) == axes.times(heading(axes, direction), axes.scale(scale))
  claim never panics

  logarithm = @pairs.logarithm(direction, scale)
  proof {
    axes.has_sizes()
    axes.power_is_exp(logarithm)
  }

  @circle * logarithm
}
