part of byte_quarters

spec fn Splitter.field(self) -> Field { @pairs.axes.field }

// Whether four bytes are pairs a and b, and the element is a + b * axis.
spec fn is_in_bytes(axes: Axes, axis: Element, digits: u32, element: Element) -> Bool {
  (a_low, a_high) = (u8.wrap(digits), u8.wrap(digits >> 8))
  (b_low, b_high) = (u8.wrap(digits >> 16), u8.wrap(digits >> 24))
  max(max(a_low, a_high), max(b_low, b_high)) <= axes.scales()
    and element == axes.value(a_low, a_high) ^ axes.times(axes.value(b_low, b_high), axis)
}

spec fn finds_pairs(axes: Axes, axis: Element, rows: [[u32; 256]; 4]) -> Bool {
  opaque
  every state: u32 {
    is_in_bytes(axes, axis, digits_of(rows, state), axes.field.element_of(state))
  }
}

spec fn is_word(bits: u64, word: u64, flips: u64, width: Width) -> Bool {
  opaque
  suits(width) and word == from_low_half(word, flips, width) and bits == twice(word, width)
}

spec fn is_normal_entry(
  axes: Axes,
  normal: Matrix,
  axis: Element,
  place: Int,
  digit: u16,
  bits: u64,
) -> Bool {
  opaque
  width = axes.field.width
  if place == 0 {
    is_word(
      bits,
      normal.value(axes.value(digit, 0)) ^ normal.value(axis),
      all_bits(max(1, width / 2)),
      width,
    )
  } else {
    is_word(bits, normal.value(axes.value(0, digit)), 0, width)
  }
}

spec fn is_normal_row(
  axes: Axes,
  normal: Matrix,
  axis: Element,
  place: Int,
  row: [u64; 256],
) -> Bool {
  opaque
  every digit in 0..256 {
    digit > axes.scales() or is_normal_entry(axes, normal, axis, place, u16(digit), row[digit])
  }
}

// Whether these are the bits of x^ticks, twice, and a half turn flips them all.
spec fn Splitter.is_written(self, bits: u64, ticks: Int) -> Bool {
  is_word(bits, word_of(@field(), @normal, ticks), all_bits(@field().width / 2), @field().width)
}

// The word that begins with 1, 0, 0 and the slot's bits, and goes on with those flipped.
spec fn word_at(slot: Int, width: SuitedWidth) -> u64 {
  opaque
  half = (u64.wrap(slot) <<% 3) | 1
  half | ((~half & all_bits(width / 2)) <<% (width / 2))
}

spec fn Splitter.is_giant_step(self, slot: Int, ticks: u32) -> Bool {
  opaque
  ticks < @field().period() and word_of(@field(), @normal, ticks) == word_at(slot, @field().width)
}

spec fn Splitter.are_giant_steps(self, giant_steps: [u32]) -> Bool {
  opaque
  every slot, ticks in giant_steps { @is_giant_step(slot, ticks) }
}

spec fn begins_at(bits: u64, doublings: Int, width: SuitedWidth) -> Bool {
  opaque
  0 <= doublings < width and (bits >> doublings) & 7 == 1
}

proof fn has_sizes(width: SuitedWidth) {
  claim all_bits(width) == (1 << width) - 1 and 0xf_ffff <= all_bits(width) <= 0xffff_ffff
}

proof fn entries_are_pairs(axes: Axes, axis: Element, function: Affine, digits: u32, state: u32) {
  spec first = entry(function, 0, u8.wrap(state))
  spec second = entry(function, 1, u8.wrap(state >> 8))
  spec third = entry(function, 2, u8.wrap(state >> 16))
  spec fourth = entry(function, 3, u8.wrap(state >> 24))

  require axes.is_split(function.next(state), 8, axis, axes.field.element_of(state))
  require digits == u32.wrap(first) ^ u32.wrap(second) ^ u32.wrap(third) ^ u32.wrap(fourth)

  claim is_in_bytes(axes, axis, digits, axes.field.element_of(state))

  byte_map.four_entries_add_up(function, state)
  prove digits == u32.wrap(first ^ second ^ third ^ fourth)
  lanes_are_bytes(axes, axis, function.next(state), axes.field.element_of(state))
}

proof fn lanes_are_bytes(axes: Axes, axis: Element, bits: u64, element: Element) {
  require axes.is_split(bits, 8, axis, element)
  claim is_in_bytes(axes, axis, u32.wrap(bits), element)
}

proof fn Splitter.finds_digits(self, state: u32, ticks: Int) {
  spec axes = @pairs.axes
  spec digits = digits_of(@to_pairs, state)

  require @field().exp(ticks) == @field().element_of(state)

  claim is_in_bytes(axes, @axis, digits, @field().exp(ticks))
  claim if digits >> 16 == 0 {
    axes.value(u8.wrap(digits), u8.wrap(digits >> 8)) == @field().exp(ticks)
      and (u8.wrap(digits) != 0 or u8.wrap(digits >> 8) != 0)
  } else {
    u8.wrap(digits >> 16) != 0 or u8.wrap(digits >> 24) != 0
  }

  prove (digits >> 16 == 0) == (u8.wrap(digits >> 16) == 0 and u8.wrap(digits >> 24) == 0)
  axes.is_stuck(0)
  @field().exp_is_state(ticks)
  @field().is_ring(@axis, @axis, @axis)
}

proof fn words_add(a: u64, b: u64, word_a: u64, word_b: u64, width: SuitedWidth) {
  require is_word(a, word_a, all_bits(width / 2), width), is_word(b, word_b, 0, width)
  claim is_word(a ^ b, word_a ^ word_b, all_bits(width / 2), width) and a ^ b != 0

  halves_add(word_a, word_b, width)
}

proof fn halves_add(a: u64, b: u64, width: SuitedWidth) {
  spec flips = all_bits(width / 2)
  claim from_low_half(a, flips, width) ^ from_low_half(b, 0, width)
    == from_low_half(a ^ b, flips, width)
  claim twice(a, width) ^ twice(b, width) == twice(a ^ b, width)
  claim twice(from_low_half(a ^ b, flips, width), width) != 0
}

proof fn Splitter.writes_point(self, low: u8, high: u8, scale_ticks: Int, ticks: Int) {
  spec axes = @pairs.axes
  spec scale = @field().exp(scale_ticks)
  spec bits = @to_normal[0][low] ^ @to_normal[1][high]

  require low <= axes.scales(), high <= axes.scales()
  require @field().exp(ticks) == axes.times(axes.value(low, high), scale) ^ axes.times(scale, @axis)

  claim @is_written(bits, ticks - scale_ticks) and bits != 0

  ratio = axes.value(low, high)
  axes.holds_point(axes.digit(low), axes.digit(high))
  @field().exp_is_state(scale_ticks)
  @field().is_ring(scale, @axis, @axis)
  @field().modulus.distributes(ratio, @axis, scale)
  @field().divides_exp(ratio ^ @axis, scale_ticks, ticks)
  @looks_up_point(low, high)
}

proof fn Splitter.looks_up_point(self, low: u8, high: u8) {
  spec axes = @pairs.axes
  spec width = @field().width
  spec bits = @to_normal[0][low] ^ @to_normal[1][high]

  require low <= axes.scales(), high <= axes.scales()

  claim is_word(bits, @normal.value(axes.value(low, high) ^ @axis), all_bits(width / 2), width)
    and bits != 0

  (first, second) = (axes.value(low, 0), axes.value(0, high))
  prove is_normal_entry(axes, @normal, @axis, 0, low, @to_normal[0][low])
  prove is_normal_entry(axes, @normal, @axis, 1, high, @to_normal[1][high])
  axes.digits_sum(low, high)
  @normal.adds(first, @axis)
  @normal.adds(first ^ @axis, second)
  prove (first ^ second) ^ @axis == (first ^ @axis) ^ second
  words_add(
    @to_normal[0][low],
    @to_normal[1][high],
    @normal.value(first ^ @axis),
    @normal.value(second),
    width,
  )
}

proof fn first_start_begins(bits: u64, starts: u32, width: SuitedWidth) {
  require starts != 0, starts & rotation_starts(bits) & u32(all_bits(width)) == starts
  claim begins_at(bits, starts.trailing_zeros(), width) and 0 <= starts.trailing_zeros() < width
}

proof fn has_a_start(bits: u64, word: u64, width: SuitedWidth) {
  require is_word(bits, word, all_bits(width / 2), width)
  claim begins_at(bits, rotation_starts(bits).trailing_zeros(), width)

  half_has_a_start(word, width)
  first_of_any_begins(bits, width)
}

proof fn half_has_a_start(half: u64, width: SuitedWidth) {
  spec word = from_low_half(half, all_bits(width / 2), width)
  claim rotation_starts(twice(word, width)) & u32(all_bits(width)) != 0
}

proof fn first_of_any_begins(bits: u64, width: SuitedWidth) {
  require rotation_starts(bits) & u32(all_bits(width)) != 0
  claim begins_at(bits, rotation_starts(bits).trailing_zeros(), width)
}

proof fn rotates_to_slot(bits: u64, word: u64, doublings: Int, width: SuitedWidth) {
  require is_word(bits, word, all_bits(width / 2), width),
    begins_at(bits, doublings, width),
    0 <= doublings < width

  spec slot = slot_in(table_size(width), bits, doublings)
  claim 0 <= slot < table_size(width)
  claim rotated(word, width - doublings, width) == word_at(slot, width)
  claim rotated(word_at(slot, width), doublings, width) == word

  half_rotates_to_slot(word, doublings, width)
}

proof fn half_rotates_to_slot(half: u64, doublings: Int, width: SuitedWidth) {
  spec word = from_low_half(half, all_bits(width / 2), width)

  require begins_at(twice(word, width), doublings, width), 0 <= doublings < width

  spec slot = slot_in(table_size(width), twice(word, width), doublings)
  claim 0 <= slot < table_size(width)
  claim rotated(word, width - doublings, width) == word_at(slot, width)
  claim rotated(word_at(slot, width), doublings, width) == word
}

proof fn shift_fits(ticks: u64, places: Int, width: SuitedWidth) {
  require ticks < all_bits(width), 0 <= places <= width
  claim ticks * (1 << places) < all_bits(width) * (all_bits(width) + 1) <= u64.max_value()
  claim ticks << places == ticks * (1 << places)
  claim places == width
    or ticks * (1 << places) + 2 * all_bits(width) < all_bits(width) * (all_bits(width) + 1)
}

proof fn Splitter.turns_to_slot(self, bits: u64, ticks: u64, doublings: Int) {
  spec width = @field().width

  require @is_written(bits, ticks),
    begins_at(bits, doublings, width),
    0 <= doublings < width,
    ticks < @field().period()

  spec slot = slot_in(table_size(width), bits, doublings)
  spec shifted = ticks << (width - doublings)
  claim 0 <= slot < table_size(width) and shifted < @field().period() * (@field().period() + 1)
  claim @is_giant_step(slot, u32(shifted % @field().period()))

  has_sizes(width)
  shift_fits(ticks, width - doublings, width)
  rotates_to_slot(bits, word_of(@field(), @normal, ticks), doublings, width)
  normal.doubling_rotates(@field(), @normal, ticks, width - doublings)
  @field().exp_wraps(shifted, shifted % @field().period(), shifted / @field().period())
}

proof fn Splitter.turns_back(self, giant_steps: [u32], bits: u64, ticks: Int, scale_ticks: u64) {
  spec width = @field().width
  spec doublings = rotation_starts(bits).trailing_zeros()

  require @is_written(bits, ticks - scale_ticks), scale_ticks < 2 * @field().period()
  require giant_steps.size == table_size(width), @are_giant_steps(giant_steps)

  spec slot = slot_in(giant_steps.size, bits, doublings)
  spec shifted = u64(giant_steps[slot]) << doublings
  claim doublings < width and 0 <= slot < giant_steps.size
  claim shifted + scale_ticks < @field().period() * (@field().period() + 1)
  claim @field().exp(shifted + scale_ticks) == @field().exp(ticks)

  word = word_of(@field(), @normal, ticks - scale_ticks)
  has_a_start(bits, word, width)
  rotates_to_slot(bits, word, doublings, width)
  prove @is_giant_step(slot, giant_steps[slot])
  shift_fits(giant_steps[slot], doublings, width)
  normal.doubling_rotates(@field(), @normal, giant_steps[slot], doublings)
  normal.words_differ(@field(), @normal, shifted, ticks - scale_ticks)
  @field().exps_multiply(shifted, scale_ticks)
  @field().exps_multiply(ticks - scale_ticks, scale_ticks)
}
