// The ways to read a counter, and the choice among them.
//
// They all find a count's remainder by each factor of the period in that factor's table, and join
// the answers. A Search reads any counter. The others are many times faster, but need the longest
// period, a width that suits them, and room for tables of a fixed size.

import ./byte_halves { ByteHalves }
import ./cost { Cost }
import ./field { Field }
import ./search { Search }

pub type Method = byte_halves(Box<ByteHalves>) | search(Search)

// Builds the fastest method that keeps to both limits, or returns none if it takes a Search.
pub fn fastest(field: Field, limits: Cost) -> Method? {
  if byte_halves.suits(field.width) and byte_halves.fixed_cost.is_within(limits) {
    return :byte_halves(Box.of(ByteHalves(field)))
  }

  none
}

pub fn Method.cost(self) -> Cost {
  match self {
    :byte_halves(_) => byte_halves.fixed_cost
    :search(search) => Cost { bytes: search.bytes(), lookups: search.lookups() }
  }
}

// Returns none if the reading is off the cycle.
pub inline fn Method.ticks(self, reading: u64, period: u64) -> u64? {
  match self {
    :byte_halves(halves) => halves.ticks(reading, u16(period))
    :search(search) => search.ticks(reading, period)
  }
}
