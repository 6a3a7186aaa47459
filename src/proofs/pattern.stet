part of pattern

pub spec fn Pattern.linear_part(self, state: u64) -> u64 { @step(state) ^ @step(0) }

proof fn Pattern.steps_add(self, a: u64, b: u64) {
  claim @step(a ^ b) == @step(a) ^ @step(b) ^ @step(0)

  @step_in_parts(a)
  @step_in_parts(b)
  @step_in_parts(a ^ b)
  @step_in_parts(0)
  @parts_add(a, b)
  @parts_add(0, 0)
}

spec fn Pattern.shifted(self, state: u64) -> u64 {
  opaque
  if @shift is :left { (state <<% 1) & all_bits(@width) } else { state >> 1 }
}

spec fn Pattern.feeds_back(self, state: u64) -> Bool {
  opaque
  if @form is :fibonacci { return (state & @taps).count_ones() & 1 == 1 }
  has_bit(state, if @shift is :left { @width - 1 } else { 0 })
}

spec fn Pattern.fed_bits(self) -> u64 {
  opaque
  if @form is :galois { @taps } else if @shift is :left { 1 } else { xor.unit(@width - 1) }
}

proof fn Pattern.step_in_parts(self, state: u64) {
  claim @step(state)
      == @shifted(state) ^ (if @feeds_back(state) { @fed_bits() } else { 0 }) ^ @inverted by {
    cases @form, @shift
  }
}

proof fn Pattern.parts_add(self, a: u64, b: u64) {
  claim @shifted(a ^ b) == @shifted(a) ^ @shifted(b)
  claim @feeds_back(a ^ b) == (@feeds_back(a) != @feeds_back(b))

  prove (a ^ b) & @taps == (a & @taps) ^ (b & @taps)

  parities_add(a & @taps, b & @taps)
}

proof fn parities_add(a: u64, b: u64) {
  claim (a ^ b).count_ones() & 1 == (a.count_ones() & 1) ^ (b.count_ones() & 1)
}

pub proof fn Pattern.is_affine(self) {
  claim is_linear(state => @linear_part(state))

  prove every a: u64 {
    every b: u64 { @linear_part(a ^ b) == @linear_part(a) ^ @linear_part(b) }
  } by {
    @steps_add(a, b)
  }
}

pub proof fn Pattern.stays_within(self, state: u64, ticks: Int) {
  require @suits(state)
  claim fits(@after(state, ticks), @width)

  if ticks <= 0 { return }
  @stays_within(state, ticks - 1)
  prove @holds(@after(state, ticks - 1)) and @holds(@taps) and @holds(@inverted)
  prove @holds(@step(@after(state, ticks - 1)))
}

pub proof fn Pattern.ticks_add(self, state: u64, j: Int, k: Int) {
  require j >= 0, k >= 0
  decreases k
  claim @after(@after(state, j), k) == @after(state, j + k)

  if k > 0 { @ticks_add(state, j, k - 1) }
}
