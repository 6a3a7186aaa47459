// The ways to read a counter, and the choice among them.
//
// They all find a count's remainder by each factor of the period in that factor's table, and join
// the answers. A Search reads any counter. The others are many times faster, but need the longest
// period, a width that suits them, and room for tables of a fixed size.

import ./byte_halves { ByteHalves }
import ./byte_quarters { ByteQuarters }
import ./cost { Cost }
import ./field { Field }
import ./halves { Halves }
import ./pattern { Pattern }
import ./period { Order }
import ./powers { Powers, widest_digits }
import ./quarters { Factoring, Quarters }
import ./search { Search }
import ./wheel { Wheel }

pub type Method =
  | byte_halves(Box<ByteHalves>)
  | byte_quarters(Box<ByteQuarters>)
  | halves(Box<Halves>)
  | quarters(Box<Quarters>)
  | wheel(Box<Wheel>)
  | search(Search)

// Only a longest cycle has `powers`. ByteHalves has no use for them, and a Search can do without.
pub data Tables { method: Method, powers: Powers? }

// Builds the fastest tables that keep to both limits, or returns none if it takes a Search.
pub fn fastest(field: Field, orders: [Order], limits: Cost) -> Tables? {
  claim if result is some(tables) {
    tables.bytes() <= limits.bytes and tables.method.cost().lookups <= limits.lookups
  }

  if byte_halves.suits(field.width) and byte_halves.fixed_cost.is_within(limits) {
    return Tables { method: :byte_halves(Box.of(ByteHalves(field))), powers: none }
  }

  if powers_beside(field, byte_quarters.cost_for(field.width), limits) is some(powers) {
    return Tables { method: :byte_quarters(Box.of(ByteQuarters(powers, orders))), powers }
  }

  if powers_beside(field, halves.cost_for(field.width), limits) is some(powers) {
    return Tables { method: :halves(Box.of(Halves(field))), powers }
  }

  if Factoring.of(field.width, orders) is some(factoring)
      and powers_beside(field, factoring.cost(), limits) is some(powers) {
    return Tables { method: :quarters(Box.of(try Quarters.of(powers, factoring))), powers }
  }

  if powers_beside(field, wheel.cost_for(field.width, orders), limits) is some(powers) {
    return Tables { method: :wheel(Box.of(try Wheel.of(powers, orders))), powers }
  }

  none
}

// Builds Powers in the room that a method leaves, unless it's over a limit or leaves too little.
pub fn powers_beside(field: Field, method_cost: Cost?, limits: Cost) -> Powers? {
  claim if result is some(powers) {
    powers.field.width == field.width
      and method_cost is some(planned)
      and planned.bytes + powers.bytes() <= limits.bytes
      and planned.lookups <= limits.lookups
  }

  used = try method_cost
  if not used.is_within(limits) { return none }
  Powers(field, try widest_digits(field.width, limits.bytes - used.bytes))
}

pub fn Method.cost(self) -> Cost {
  match self {
    :byte_halves(_) => byte_halves.fixed_cost
    :byte_quarters(quarters) => quarters.cost()
    :halves(halves) => halves.cost()
    :quarters(quarters) => quarters.cost()
    :wheel(wheel) => wheel.cost()
    :search(search) => Cost { bytes: search.bytes(), lookups: search.lookups() }
  }
}

// How many factors a reading has to take apart by arithmetic.
pub spec fn Method.searched_factors(self) -> Int {
  if self is :search(search) { search.factor_count() } else { 0 }
}

pub fn Tables.bytes(self) -> Int { @method.cost().bytes + (@powers?.bytes() else 0) }

// Returns none if the reading is off the cycle.
pub inline fn Method.ticks(self, reading: u64, period: u64) -> u64? {
  match self {
    :byte_halves(halves) => halves.ticks(reading, u16(period))
    :byte_quarters(quarters) => quarters.ticks(reading, u32(period))
    :halves(halves) => halves.ticks(reading, u32(period))
    :quarters(quarters) => quarters.ticks(reading, period)
    :wheel(wheel) => wheel.ticks(reading, u32(period))
    :search(search) => search.ticks(reading, period)
  }
}

// If it's quicker to divide two readings than to search for each, returns the state that's as far
// from the start as they are from each other.
pub inline fn Tables.state_for_difference(self, earlier: u64, later: u64) -> u64? {
  if @method is not :search(_) { return none }
  (try @powers).field.state_for_difference(earlier, later)
}

// `ticks` has to be less than the period.
pub fn Tables.state_after(self, ticks: u64, pattern: Pattern) -> u64 {
  if @powers is some(powers) { return powers.state_after(ticks) }
  match @method {
    :byte_halves(halves) => halves.state_after(u16(ticks))
    :search(search) => search.state_after(ticks, pattern)
    else => panic("the other methods have powers")
  }
}
