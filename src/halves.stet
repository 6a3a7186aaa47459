// Reads a longest cycle of an even width from 18 to 32, whose elements are pairs.

import ./affine { Affine }
import ./axes { Axes }
import ./basis { Basis, Pair }
import ./byte_map { ByteMap }
import ./cost { Cost }
import ./field { Field }
import ./math/xor { fits, low_bits }
import ./pairs { Pairs, logarithm_lookups }
import ./pattern { Width }
import ./remainders { Mersenne }

// Room for a Halves, apart from its lists.
const record_bytes = 160

pub type Halves { to_pair: ByteMap, pairs: Pairs }
  claim @pairs.is_full()
    and @pairs.axes.stride == 1
    and @pairs.axes.field.width == @to_pair.function.linear.width
  claim finds_pairs(@pairs.axes, @to_pair.function)

pub spec fn Halves.field(self) -> Field { @pairs.axes.field }

spec fn finds_pairs(axes: Axes, function: Affine) -> Bool {
  opaque
  every state: u64 {
    axes.is_in_lanes(function.next(state), 16, axes.field.element_of(state))
  }
}

// Returns none if this method doesn't suit the width.
pub fn cost_for(width: Width) -> Cost? {
  if width % 2 == 1 or width is not 18..=32 { return none }
  cost_of(byte_map.bytes_for(width) + pairs.bytes_for(width / 2))
}

pub fn Halves.cost(self) -> Cost { cost_of(@to_pair.bytes() + @pairs.bytes()) }

fn cost_of(list_bytes: Int) -> Cost {
  Cost { bytes: record_bytes + list_bytes, lookups: logarithm_lookups }
}

// Returns none if a check on the tables fails, which none should.
pub fn Halves.of(field: Field) -> Halves? {
  claim if result is some(halves) { halves.field() == field }
  claim if result is some(halves) and cost_for(field.width) is some(planned) {
    halves.cost() == planned
  }

  basis = try Basis.whole(field)
  Halves { to_pair: ByteMap(basis.of_states(field, 16)), pairs: try Pairs.of(basis) }
}

// Returns none if the reading is off the cycle.
pub simd fn Halves.ticks(self, reading: u64, period: u32) -> u64? {
  proved require period == @field().period()
  claim @field().is_read_as(reading, result)
  claim Pairs.logarithm.calls.size <= 1
  claim never panics

  bits = @to_pair.apply(reading)
  proof if reading <= period { @finds_pair(reading) }
  if reading > period or bits == 0 { return none }

  logarithm = @pairs.logarithm(Pair.of_bits(bits))
  proof @pairs.axes.counts(reading, logarithm)
  u64(Mersenne { ..@pairs.order, value: period }.reduce(logarithm))
}

proof fn Halves.finds_pair(self, reading: u64) {
  spec axes = @pairs.axes
  spec bits = @to_pair.function.next(reading)
  spec pair = Pair.of_bits(bits)

  require reading <= @field().period()

  claim fits(reading, @field().width)
    and axes.is_pair(pair.low, pair.high, @field().element_of(reading))
  claim (bits == 0) == (pair.low == 0 and pair.high == 0)
    and (bits != 0 or reading == @field().stuck)
  claim axes.order() == @field().period()
    and @pairs.logarithm_limit() <= axes.order() * (axes.order() + 1)

  prove axes.is_in_lanes(bits, 16, @field().element_of(reading))
  prove u16.wrap(low_bits(bits, 16)) == pair.low and fits(bits, 32)
  @field().holds_up_to_period(reading)
  axes.has_sizes()
  axes.is_stuck(reading)
}
