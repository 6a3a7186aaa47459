part of basis

spec fn inverts(inverse: Matrix, matrix: Matrix) -> Bool {
  inverse.undoes(matrix) and inverse.gives(matrix.width)
}

spec fn digit_at(bits: u64, digit_bits: DigitBits) -> u16 { u16.wrap(bits & all_bits(digit_bits)) }

spec fn shifted(digit: u64, digit_bits: DigitBits, feedback: u16) -> u64 {
  opaque
  ((digit <<% 1) & all_bits(digit_bits))
    ^ (u64(feedback) & (0 -% ((digit >> (digit_bits - 1)) & 1)))
}

spec fn unpacks(axes: Axes, to_element: Matrix) -> Bool {
  opaque
  every bits: u64 {
    to_element.value(bits) == axes.value(
      digit_at(bits, axes.digit_bits),
      digit_at(bits >> axes.digit_bits, axes.digit_bits),
    )
  }
}

spec fn steps_digits(axes: Axes, feedback: u16) -> Bool {
  opaque
  feedback <= axes.scales() and every digit: u64 {
    digit > axes.scales()
      or axes.digits.value(shifted(digit, axes.digit_bits, feedback))
        == axes.times(axes.digits.value(digit), axes.scale(1))
  }
}

spec fn steps_powers(axes: Axes, to_element: Matrix, times_generator: Matrix) -> Bool {
  opaque
  every bits: u64 {
    fits(times_generator.value(bits), to_element.width)
      and to_element.value(times_generator.value(bits))
        == axes.times(to_element.value(bits), axes.power(1))
  }
}

spec fn joins_pairs(pairs: Basis, axis: Element, to_element: Matrix) -> Bool {
  opaque
  every bits: u64 {
    to_element.value(bits)
      == pairs.to_element.value(bits)
        ^ pairs.axes.times(pairs.to_element.value(bits >> (2 * pairs.digit_bits)), axis)
  }
}

proof fn has_stride(field: Field, stride: Size, digit_bits: DigitBits) {
  require stride * ((1 << (2 * digit_bits)) - 1) == field.period()
  claim is_stride(field, stride, digit_bits) and field.holds(x) and field.holds(1)
  claim stride * ((u64(1) << digit_bits) + 1) <= field.period()

  field.x_is_exp()
}

proof fn names_digit(axes: Axes, bits: u64) {
  require axes.digits.width == axes.digit_bits
  claim axes.digit(digit_at(bits, axes.digit_bits)) == axes.digits.value(bits)

  axes.digits.ignores_high_bits(bits)
}

proof fn unpacks_by_axes(axes: Axes, to_element: Matrix) {
  require axes.digits.width == axes.digit_bits
  require every bits: u64 {
    to_element.value(bits)
      == axes.times(axes.digits.value(bits), axes.axis)
        ^ axes.times(axes.digits.value(bits >> axes.digit_bits), axes.axis ^ 1)
  }

  claim unpacks(axes, to_element) and axes.field.holds_all(to_element)

  prove every bits: u64 {
    to_element.value(bits) == axes.value(
      digit_at(bits, axes.digit_bits),
      digit_at(bits >> axes.digit_bits, axes.digit_bits),
    )
  } by {
    names_digit(axes, bits)
  }

  prove every at in 0..to_element.width { axes.field.holds(to_element.columns[at]) } by {
    to_element.has_column(at)
    axes.holds_point(axes.digits.value(unit(at)), axes.digits.value(unit(at) >> axes.digit_bits))
  }

  axes.field.holds_columns(to_element)
}

proof fn steps_by_matrices(
  axes: Axes,
  to_element: Matrix,
  to_pair: Matrix,
  times_generator: Matrix,
) {
  require to_pair.gives(to_element.width)
  require every bits: u64 {
    times_generator.value(bits) == to_pair.value(axes.times(to_element.value(bits), axes.power(1)))
      and to_element.value(times_generator.value(bits))
        == axes.times(to_element.value(bits), axes.power(1))
  }

  claim steps_powers(axes, to_element, times_generator)

  prove every bits: u64 { fits(times_generator.value(bits), to_element.width) } by {
    to_pair.answer_fits(axes.times(to_element.value(bits), axes.power(1)), to_element.width)
  }
}

proof fn steps_by_feedback(axes: Axes, feedback: u16, step: Matrix) {
  spec digit_bits = axes.digit_bits

  require feedback <= axes.scales(), step.width == digit_bits
  require every at in 0..digit_bits { step.columns[at] == shifted(unit(at), digit_bits, feedback) }

  require every digit: u64 {
    axes.digits.value(step.value(digit)) == axes.times(axes.digits.value(digit), axes.scale(1))
  }

  claim steps_digits(axes, feedback)

  prove every digit: u64 {
    digit > axes.scales() or step.value(digit) == shifted(digit, digit_bits, feedback)
  } by {
    step.is_function(bits => shifted(bits, digit_bits, feedback), digit)
  }
}

proof fn Basis.steps_digit(self, digit: u16, logarithm: Int) {
  require @axes.is_digit(digit, logarithm)

  spec next = shifted(digit, @digit_bits, @feedback)
  claim @axes.is_digit(u16.wrap(next), logarithm + 1)

  prove next <= @axes.scales() and u64(u16.wrap(next)) == next
  @axes.scales_multiply(logarithm, 1)
  @axes.scale_is_power(logarithm + 1)
  @axes.digits_add(0, 0)
}

proof fn Basis.steps_power(self, power: Power, logarithm: Int) {
  require @is_power(power, logarithm)
  claim @is_power(Power { packed: @times_generator.value(power.packed) }, logarithm + 1)

  @axes.powers_multiply(logarithm, 1)
}

proof fn Basis.unpacks_bits(self, bits: u64) {
  claim @axes.is_pair(
    digit_at(bits, @digit_bits),
    digit_at(bits >> @digit_bits, @digit_bits),
    @to_element.value(bits),
  )

  prove digit_at(bits, @digit_bits) <= @axes.scales()
  prove digit_at(bits >> @digit_bits, @digit_bits) <= @axes.scales()
}

proof fn Basis.packs_one(self) {
  spec one = (u64(1) << @digit_bits) | 1
  claim @is_power(Power { packed: one }, 0)

  prove fits(one, 2 * @digit_bits)
    and digit_at(one, @digit_bits) == 1
    and digit_at(one >> @digit_bits, @digit_bits) == 1

  @axes.has_one()
}

proof fn Basis.spreads(self, bits: u64, lane_bits: DigitBits) {
  require @digit_bits <= lane_bits

  spec spread =
    (low_bits(bits, @digit_bits) <<% 0) ^ (low_bits(bits >> @digit_bits, @digit_bits) <<% lane_bits)
  claim @axes.is_in_lanes(spread, lane_bits, @to_element.value(bits))

  @unpacks_bits(bits)
  (low, high) = (low_bits(bits, @digit_bits), low_bits(bits >> @digit_bits, @digit_bits))

  xor.lanes_part(low, high, lane_bits)
}

proof fn joins_by_axis(pairs: Basis, axis: Element, to_element: Matrix) {
  spec field = pairs.axes.field

  require field.holds(axis)
  require every bits: u64 {
    to_element.value(bits)
      == pairs.to_element.value(bits)
        ^ field.times(pairs.to_element.value(bits >> (2 * pairs.digit_bits)), axis)
  }

  claim joins_pairs(pairs, axis, to_element) and field.holds_all(to_element)

  prove every at in 0..to_element.width { field.holds(to_element.columns[at]) } by {
    to_element.has_column(at)
    high = pairs.to_element.value(unit(at) >> (2 * pairs.digit_bits))
    field.modulus.product_holds(high, axis)
    field.modulus.holds_sum(pairs.to_element.value(unit(at)), field.times(high, axis))
  }
}

proof fn QuarterBasis.spreads(self, spreading: Matrix, lane_bits: DigitBits, packed: u64) {
  spec a = spreading.value(packed)
  spec b = spreading.value(packed >> (2 * @pairs.digit_bits))

  require @pairs.axes.is_in_lanes(a, lane_bits, @pairs.to_element.value(packed))
  require @pairs.axes.is_in_lanes(
    b,
    lane_bits,
    @pairs.to_element.value(packed >> (2 * @pairs.digit_bits)),
  )

  claim @pairs.axes.is_split(
    a ^ (low_bits(b, 2 * lane_bits) <<% (2 * lane_bits)),
    lane_bits,
    @axis,
    @to_element.value(packed),
  )

  prove a < 1 << (2 * lane_bits)
      and b < 1 << (2 * lane_bits)
      and low_bits(b, 2 * lane_bits) == b by {
    cases lane_bits
  }

  xor.lanes_part(a, b, 2 * lane_bits)
}

proof fn Basis.packs(self, pair: Pair) {
  spec bits = u64(pair.low) | (u64(pair.high) << @digit_bits)

  claim if pair.low <= @axes.scales() and pair.high <= @axes.scales() {
    fits(bits, 2 * @digit_bits) and @to_element.value(bits) == @axes.value(pair.low, pair.high)
  }

  if pair.low > @axes.scales() or pair.high > @axes.scales() { return }
  prove fits(bits, 2 * @digit_bits)
    and digit_at(bits, @digit_bits) == pair.low
    and digit_at(bits >> @digit_bits, @digit_bits) == pair.high
}
