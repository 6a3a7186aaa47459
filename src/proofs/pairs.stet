part of pairs

spec fn are_logarithms(axes: Axes, logarithms: [u16]) -> Bool {
  opaque
  every digit, logarithm in logarithms {
    logarithm < axes.scales() and (digit == 0 or axes.is_digit(u16.wrap(digit), logarithm))
  }
}

spec fn are_digits(axes: Axes, digits: [u16]) -> Bool {
  opaque
  every digit in digits { digit <= axes.scales() }
}

// The element that has this direction, at scale 0.
spec fn heading(axes: Axes, direction: Int) -> Element {
  opaque
  axes.at(if 2 * direction > axes.scales() { 0 } else { axes.scale(direction) }, 1)
}

spec fn is_entry(axes: Axes, direction: Int, logarithm: Int) -> Bool {
  logarithm < axes.order() and axes.power(logarithm) == heading(axes, direction)
}

spec fn Pairs.is_split(self, pair: Pair, direction: Int, swap_shift: Int, scale: Int) -> Bool {
  value = if swap_shift == 0 {
    @axes.value(pair.low, pair.high)
  } else {
    @axes.value(pair.high, pair.low)
  }

  0 <= direction <= @last_digit / 2 + 1
    and (swap_shift == 0 or swap_shift == @digit_bits)
    and 0 <= scale < @last_digit
    and (pair.low == 0 and pair.high == 0
      or value == @axes.times(heading(@axes, direction), @axes.scale(scale)))
}

proof fn complements(number: Int, bits: DigitBits) {
  spec last = (1 << bits) - 1

  require 0 <= number <= last

  claim number ^ (last & -1) == last - number and number ^ (last & 0) == number
}

proof fn selects(low: Int, high: Int, bits: DigitBits, mask: Int) {
  require 0 <= low <= 0xffff, 0 <= high <= 0xffff, mask == 0 or mask == -1
  claim high ^ ((low ^ high) & mask) == if mask == 0 { high } else { low }
  claim bits & mask == if mask == 0 { 0 } else { bits }
}

proof fn Pairs.has_logarithms(self, pair: Pair) {
  spec low = @digit_logarithms[pair.low]
  spec high = @digit_logarithms[pair.high]

  require @holds(pair)

  claim low < @last_digit and (pair.low == 0 or @axes.is_digit(pair.low, low))
  claim high < @last_digit and (pair.high == 0 or @axes.is_digit(pair.high, high))
}

proof fn Pairs.splits(self, pair: Pair, direction: Int, is_swapped: Bool) {
  require @holds(pair)

  spec low = @digit_logarithms[pair.low]
  spec high = @digit_logarithms[pair.high]
  spec ratio = if is_swapped { high - low } else { low - high }

  require if pair.low == 0 or pair.high == 0 {
    direction == @last_digit / 2 + 1 and is_swapped == (pair.high == 0)
  } else {
    0 <= 2 * direction <= @last_digit and (direction == ratio or direction == ratio + @last_digit)
  }

  claim @is_split(
    pair,
    direction,
    if is_swapped { @digit_bits } else { 0 },
    if is_swapped { low } else { high },
  )

  @has_logarithms(pair)
  @axes.digits_add(0, 0)
  @axes.splits_on_axes(low)
  @axes.splits_on_axes(high)
  if pair.low == 0 or pair.high == 0 { return }
  if is_swapped { @axes.splits(high, low, direction) } else { @axes.splits(low, high, direction) }
}

proof fn Pairs.shifts(self, number: u64, swap_shift: Int) {
  require number < @axes.order(), swap_shift == 0 or swap_shift == @digit_bits
  claim number << swap_shift == number * if swap_shift == 0 { 1 } else { @axes.scales() + 1 }
  claim (number << swap_shift) + @axes.order() <= @logarithm_limit() <= 1 << 50
  claim number > @last_digit or number << swap_shift < @axes.order()
}

proof fn Pairs.unscales(
  self,
  pair: Pair,
  logarithm: Size,
  direction: Int,
  swap_shift: SwapShift,
  scale: u32,
) {
  require @axes.is_pair(pair.low, pair.high, @axes.power(logarithm)), logarithm <= @last_digit
  require @is_split(pair, direction, swap_shift, scale), pair.low != 0 or pair.high != 0

  spec shifted = u64(logarithm) << swap_shift
  spec scaled = @axes.circle() * scale
  claim shifted < @axes.order() and scaled < @axes.order()
  claim is_entry(@axes, direction, (shifted + @axes.order() - scaled) % @axes.order())

  @shifts(u64(logarithm), swap_shift)
  @axes.swaps(
    pair.low,
    pair.high,
    @digit_logarithms[pair.low],
    @digit_logarithms[pair.high],
    logarithm,
  )
  @axes.holds_point(0, 1)
  @axes.unscales(heading(@axes, direction), scale, shifted)
  @axes.power_wraps(shifted + @axes.order() - scaled, shifted - scaled, 1)
}

proof fn Pairs.rescales(self, pair: Pair, direction: Int, swap_shift: SwapShift, scale: u32) {
  require @is_full(),
    @holds(pair),
    @is_split(pair, direction, swap_shift, scale),
    direction < @by_direction.size

  spec entry = u64(@by_direction[direction])
  spec sum = (entry << swap_shift) + @axes.circle() * scale
  claim sum < @logarithm_limit() <= 1 << 50
  claim pair.low == 0 and pair.high == 0 or @axes.power(sum) == @axes.value(pair.low, pair.high)

  prove is_entry(@axes, direction, entry)
  @axes.scales_power(entry, scale)
  if swap_shift == 0 or pair.low == 0 and pair.high == 0 { return }

  unswapped = entry + @axes.circle() * scale
  @axes.swaps(
    pair.high,
    pair.low,
    @digit_logarithms[pair.high],
    @digit_logarithms[pair.low],
    unswapped,
  )
  @axes.power_wraps(unswapped * (@axes.scales() + 1), sum, scale)
}
