// The faster methods that a longest cycle can have: which suit its width, what each needs, and how
// it's built.

import ../lfsr { ample_allowance, is_tested_width }
import ./byte_halves { ByteHalves }
import ./byte_quarters { ByteQuarters }
import ./cost { Cost }
import ./field { Field }
import ./halves { Halves }
import ./method { Method, Tables, powers_beside }
import ./pattern { Width, all_bits }
import ./period { Order }
import ./powers { least_bytes }
import ./quarters { Factoring, Quarters }
import ./wheel { Wheel }

type Kind = byte_halves | byte_quarters | halves | quarters(Factoring) | wheel

// Faster tables that haven't been built yet.
pub type FasterPlan { kind: Kind, pub readonly least_limits: Cost }

// A plan for each method that suits this width, with the fastest first.
pub fn plans_for(width: Width, orders: [Order]) -> List<FasterPlan> {
  proved require every order in orders { order <= all_bits(width) }
  claim every plan in result { plan.least_limits.bytes <= ample_allowance(all_bits(width)) }
  claim every plan in result { plan.least_limits.lookups >= 1 }

  var kinds: List<Kind> = [:byte_halves, :byte_quarters, :halves, :wheel]
  if Factoring.of(width, orders) is some(factoring) { kinds.push(:quarters(factoring)) }

  var plans = List<FasterPlan>()
  for kind in kinds {
    least_limits = kind.least_limits(width, orders) else continue
    plans.push(FasterPlan { kind, least_limits })
  }

  plans
}

// What the method takes, apart from its Powers. Returns none if it doesn't suit the width.
fn Kind.cost(self, width: Width, orders: [Order]) -> Cost? {
  match self {
    :byte_halves => if byte_halves.suits(width) { byte_halves.fixed_cost } else { none }
    :byte_quarters => byte_quarters.cost_for(width)
    :halves => halves.cost_for(width)
    :quarters(factoring) => if factoring.width == width { factoring.cost() } else { none }
    :wheel => wheel.cost_for(width, orders)
  }
}

// That cost, with the smallest Powers if the method needs any.
fn Kind.least_limits(self, width: Width, orders: [Order]) -> Cost? {
  proved require every order in orders { order <= all_bits(width) }
  claim if result is some(least) { least.bytes <= ample_allowance(all_bits(width)) }
  claim if result is some(least) { least.lookups >= 1 }

  used = try @cost(width, orders)
  if self is :byte_halves { used } else { Cost { ..used, bytes: used.bytes + least_bytes(width) } }
}

// Spends any room above the least limits on wider Powers. Returns none if there's less, or if a
// check on the tables fails, which none should.
pub fn FasterPlan.build(self, field: Field, orders: [Order], limits: Cost) -> Tables? {
  claim if result is some(tables) {
    tables.bytes() <= limits.bytes and tables.method.cost().lookups <= limits.lookups
  }

  claim if result is some(tables) { tables.serve(field.pattern, field.start, field.period()) }
  claim if result is some(tables) and not tables.method.is_proved() { is_tested_width(field.width) }

  used = try @kind.cost(field.width, orders)
  if not used.is_within(limits) { return none }

  powers = if @kind is :byte_halves { none } else { some(try powers_beside(field, used, limits)) }
  built: Method = match @kind {
    :byte_halves => :byte_halves(Box.of(try ByteHalves.of(field)))
    :byte_quarters => :byte_quarters(Box.of(try ByteQuarters.of(try powers, orders)))
    :halves => :halves(Box.of(try Halves.of(field)))
    :quarters(factoring) => :quarters(Box.of(try Quarters.of(try powers, factoring)))
    :wheel => :wheel(Box.of(try Wheel.of(try powers, orders)))
  }

  Tables { method: built, powers }
}
