part of pattern

pub spec fn Pattern.linear_part(self, state: u64) -> u64 { @step(state) ^ @step(0) }

proof fn Pattern.steps_add(self, a: u64, b: u64) {
  claim @step(a ^ b) == @step(a) ^ @step(b) ^ @step(0)

  @step_in_parts(a)
  @step_in_parts(b)
  @step_in_parts(a ^ b)
  @step_in_parts(0)
  @parts_add(a, b)
  @parts_add(0, 0)
}

spec fn Pattern.shifted(self, state: u64) -> u64 {
  opaque
  if @shift is :left { (state <<% 1) & all_bits(@width) } else { state >> 1 }
}

spec fn Pattern.feeds_back(self, state: u64) -> Bool {
  opaque
  if @form is :fibonacci { return (state & @taps).count_ones() & 1 == 1 }
  has_bit(state, if @shift is :left { @width - 1 } else { 0 })
}

spec fn Pattern.fed_bits(self) -> u64 {
  opaque
  if @form is :galois { @taps } else if @shift is :left { 1 } else { xor.unit(@width - 1) }
}

proof fn Pattern.step_in_parts(self, state: u64) {
  claim @step(state)
    == @shifted(state) ^ (if @feeds_back(state) { @fed_bits() } else { 0 }) ^ @inverted
}

proof fn Pattern.parts_add(self, a: u64, b: u64) {
  claim @shifted(a ^ b) == @shifted(a) ^ @shifted(b)
  claim @feeds_back(a ^ b) == (@feeds_back(a) != @feeds_back(b))

  prove (a ^ b) & @taps == (a & @taps) ^ (b & @taps)

  parities_add(a & @taps, b & @taps)
}

proof fn parities_add(a: u64, b: u64) {
  claim (a ^ b).count_ones() & 1 == (a.count_ones() & 1) ^ (b.count_ones() & 1)
}

pub proof fn Pattern.is_affine(self) {
  claim is_linear(state => @linear_part(state))

  prove every a: u64 {
    every b: u64 { @linear_part(a ^ b) == @linear_part(a) ^ @linear_part(b) }
  } by {
    @steps_add(a, b)
  }
}

pub proof fn Pattern.stays_within(self, state: u64, ticks: Int) {
  require @suits(state)
  claim fits(@after(state, ticks), @width)

  if ticks <= 0 { return }
  @stays_within(state, ticks - 1)
}

pub proof fn Pattern.ticks_add(self, state: u64, j: Int, k: Int) {
  require j >= 0, k >= 0
  decreases k
  claim @after(@after(state, j), k) == @after(state, j + k)

  if k > 0 { @ticks_add(state, j, k - 1) }
}

pub proof fn Pattern.stays_stuck(self, state: u64, ticks: Int) {
  require @step(state) == state
  claim @after(state, ticks) == state

  if ticks > 0 { @stays_stuck(state, ticks - 1) }
}

pub proof fn Pattern.wraps(self, start: u64, period: Int, ticks: Int) {
  require @has_period(start, period), ticks >= 0
  decreases ticks
  claim period >= 1 and @after(start, ticks) == @after(start, ticks % period)

  if ticks < period { return }
  @wraps(start, period, ticks - period)
}

pub proof fn Pattern.states_differ(self, start: u64, period: Int, j: Int, k: Int) {
  require @has_period(start, period), 0 <= j < period, 0 <= k < period
  claim (@after(start, j) == @after(start, k)) == (j == k)

  @ticks_add(start, j, period - max(j, k))
  @ticks_add(start, k, period - max(j, k))
}

// Each state of a cycle has the same period.
pub proof fn Pattern.shares_period(self, start: u64, period: Int, ticks: Int) {
  require @has_period(start, period), 0 <= ticks < period
  claim @has_period(@after(start, ticks), period)

  from = @after(start, ticks)
  @ticks_add(start, ticks, period)
  prove every fewer in 1..period { @after(from, fewer) != from } by {
    @wraps(start, period, ticks + fewer)
    @states_differ(start, period, ticks, (ticks + fewer) % period)
  }
}

// A count that's less than the period is the first to reach its state.
pub proof fn Pattern.is_first(self, start: u64, period: Int, ticks: Int) {
  require @has_period(start, period), 0 <= ticks < period < 1 << 64
  claim @first_reaches(start, @after(start, ticks), ticks) and @reaches(start, @after(start, ticks))

  prove every fewer in 0..ticks { @after(start, fewer) != @after(start, ticks) } by {
    @states_differ(start, period, fewer, ticks)
  }
}

pub proof fn Pattern.is_never_reached(self, start: u64, period: Int, state: u64) {
  require @has_period(start, period), every ticks in 0..period { @after(start, ticks) != state }
  claim not @reaches(start, state)

  prove every ticks: u64 { @after(start, ticks) != state } by { @wraps(start, period, ticks) }
}

// From one count to another, even past the start.
pub proof fn Pattern.goes_between(self, start: u64, period: Int, from: Int, ticks: Int) {
  require @has_period(start, period), 0 <= from < period < 1 << 64, 0 <= ticks < period
  claim @first_reaches(@after(start, from), @after(start, (from + ticks) % period), ticks)

  @shares_period(start, period, from)
  @is_first(@after(start, from), period, ticks)
  @ticks_add(start, from, ticks)
}

// The first count that reaches a state, below `limit`, or else -1.
pub spec fn Pattern.count_to(self, start: u64, state: u64, limit: Int) -> Int {
  opaque

  decreases limit
  claim -1 <= result < max(limit, 0) and (result < 0 or @after(start, result) == state)
  claim every ticks in 0..limit { result >= 0 or @after(start, ticks) != state }

  if limit <= 0 { return -1 }
  earlier = @count_to(start, state, limit - 1)
  if earlier < 0 and @after(start, limit - 1) == state { limit - 1 } else { earlier }
}

pub proof fn Pattern.has_count(self, start: u64, period: Int, state: u64) {
  require @has_period(start, period), @reaches(start, state)
  claim @count_to(start, state, period) >= 0

  if @count_to(start, state, period) < 0 { @is_never_reached(start, period, state) }
}

// A step does to each bit what its flip-flop would.
pub proof fn Pattern.steps_as_wired(self, state: u64, at: Int) {
  require fits(state, @width), 0 <= at < @width
  claim has_bit(@step(state), at) == @input_at(state, at)

  fed = if @feeds_back(state) { @fed_bits() } else { 0 }
  @step_in_parts(state)
  xor.bits_add(@shifted(state), fed, at)
  xor.bits_add(@shifted(state) ^ fed, @inverted, at)
  xor.bit_of_unit(0, at)
  xor.bit_of_unit(@width - 1, at)
  @shifts_bit(state, at)
}

proof fn Pattern.shifts_bit(self, state: u64, at: Int) {
  require fits(state, @width), 0 <= at < @width
  claim has_bit(@shifted(state), at)
    == if @shift is :left {
      has_bit(state, at - 1)
    } else {
      at != @width - 1 and has_bit(state, at + 1)
    }
}
