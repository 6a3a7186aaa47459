// Reads a longest cycle of an even width from 18 to 32, whose elements are pairs.

import ./basis { Basis, Pair }
import ./byte_map { ByteMap }
import ./cost { Cost }
import ./field { Field }
import ./pairs { Pairs, logarithm_lookups }
import ./pattern { Width }
import ./remainders { Mersenne }

// Room for a Halves, apart from its lists.
const record_bytes = 160

pub type Halves { to_pair: ByteMap, pairs: Pairs }

// Returns none if this method doesn't suit the width.
pub fn cost_for(width: Width) -> Cost? {
  if width % 2 == 1 or width is not 18..=32 { return none }
  cost_of(byte_map.bytes_for(width) + pairs.bytes_for(width / 2))
}

pub fn Halves.cost(self) -> Cost { cost_of(@to_pair.bytes() + @pairs.bytes()) }

fn cost_of(list_bytes: Int) -> Cost {
  Cost { bytes: record_bytes + list_bytes, lookups: logarithm_lookups }
}

pub fn Halves.of(field: Field) -> Halves? {
  claim if result is some(halves) and cost_for(field.width) is some(planned) {
    halves.cost() == planned
  }

  basis = try Basis.whole(field)
  Halves { to_pair: ByteMap(basis.of_states(field, 16)), pairs: Pairs(basis) }
}

// Returns none if the reading is off the cycle.
pub simd fn Halves.ticks(self, reading: u64, period: u32) -> u64? {
  bits = @to_pair.apply(reading)
  if reading > period or bits == 0 { return none }
  u64(Mersenne { ..@pairs.order, value: period }.reduce(@pairs.logarithm(Pair.of_bits(bits))))
}
