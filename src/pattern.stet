// How a counter is wired, and what one tick does to its state.

import ./math/xor { fits, is_linear }

part proofs/pattern

pub type Width = Int where 1 <= it <= 64

// In the Fibonacci form, the tapped bits are XORed together to make the bit that's shifted in. In
// the Galois form, the bit that's shifted out is XORed into each tapped bit after the shift.
pub type Form = fibonacci | galois

// A left shift moves each bit to the next more significant place.
pub type Shift = left | right

// `taps` and `inverted` are masks, whose bit 0 is the state's least significant bit.
pub data Pattern {
  width: Width,
  taps: u64,
  form: Form,
  shift: Shift,
  inverted: u64 = 0,  // The bits that an XNOR gate or an inverter drives, which each tick flips.
}

// Whether `bits` has nothing set beyond the counter's width.
pub fn Pattern.holds(self, bits: u64) -> Bool {
  claim result == (bits < 1 << @width)

  bits <= all_bits(@width)
}

// Returns the state that follows `state`.
pub fn Pattern.step(self, state: u64) -> u64 {
  claim if @holds(state) and @holds(@taps) and @holds(@inverted) { @holds(result) }
  claim never panics

  top = @width - 1
  (shifted, leaving, entry) = match @shift {
    :left => ((state <<% 1) & all_bits(@width), state >> top, 0)
    :right => (state >> 1, state, top)
  }

  feedback = match @form {
    :fibonacci => u64((state & @taps).count_ones() & 1) << entry
    :galois => (leaving & 1) * @taps
  }

  shifted ^ feedback ^ @inverted
}

// What the flip-flop at `at` takes in at a tick.
pub spec fn Pattern.input_at(self, state: u64, at: Int) -> Bool {
  (first, last, neighbor) = if @shift is :left {
    (0, @width - 1, at - 1)
  } else {
    (@width - 1, 0, at + 1)
  }

  is_fed = match @form {
    :fibonacci => at == first and (state & @taps).count_ones() % 2 == 1
    :galois => has_bit(@taps, at) and has_bit(state, last)
  }

  ((at != first and has_bit(state, neighbor)) != is_fed) != has_bit(@inverted, at)
}

// 2^width - 1, which is also the longest period for that width.
pub inline fn all_bits(width: Width) -> u64 { u64.max_value() >> (64 - width) }

// The state after stepping `ticks` times. The package's rules are all stated by this.
pub spec fn Pattern.after(self, state: u64, ticks: Int) -> u64 {
  if ticks <= 0 { state } else { @step(@after(state, ticks - 1)) }
}

pub spec fn Pattern.reaches(self, from: u64, to: u64) -> Bool {
  opaque
  any ticks: u64 { @after(from, ticks) == to }
}

// Whether stepping gets from one state to the other in `ticks`, and in no fewer.
pub spec fn Pattern.first_reaches(self, from: u64, to: u64, ticks: Int) -> Bool {
  opaque
  @after(from, ticks) == to and every fewer in 0..ticks { @after(from, fewer) != to }
}

// Whether `found` is the count of a state, if that's less than `length`, and otherwise none.
pub spec fn Pattern.finds(self, start: u64, length: Int, state: u64, found: u64?) -> Bool {
  ticks = found else return every count in 0..length { @after(start, count) != state }
  ticks < length and @after(start, ticks) == state
}

pub spec fn Pattern.has_period(self, start: u64, period: Int) -> Bool {
  opaque
  period >= 1
    and @after(start, period) == start
    and every fewer in 1..period { @after(start, fewer) != start }
}

// No cycle of 64 bits can take longer than this tries.
pub spec fn Pattern.never_returns(self, start: u64) -> Bool {
  opaque
  every ticks in 1..1 << 65 { @after(start, ticks) != start }
}

// Whether the masks and a state all fit the width.
pub spec fn Pattern.suits(self, state: u64) -> Bool {
  fits(@taps, @width) and fits(@inverted, @width) and fits(state, @width)
}
