// A counter takes the fastest tables that keep to its limits, which may be a Search.

part of planning

pub fn Survey.counter_tables(take self, limits: Cost) -> Tables fails Refusal {
  if @plan_faster(limits) is some(planned) and @build_faster(planned, limits) is some(tables) {
    return tables
  }

  searched = @plan_search(limits)
  @build_search(searched, limits)
}

// The fastest tables that keep to both limits, or none if that takes a Search.
fn Survey.plan_faster(self, limits: Cost) -> FasterPlan? {
  if @field is none { return none }
  faster.plans_for(@pattern.width, @orders)
    .first_where(planned => planned.least_limits.is_within(limits))
}

// Returns none if a check on the tables fails, which none should.
fn Survey.build_faster(self, planned: FasterPlan, limits: Cost) -> Tables? {
  planned.build(try @field, @orders, limits)
}

// A Search that hasn't been built yet.
pub type SearchPlan { cycles: List<Cycle>, shares: List<plan.Share>, cost: Cost }

spec fn SearchPlan.suits(self, survey: Survey, limits: Cost) -> Bool {
  are_cycles_of(@cycles, survey.ring.modulus, survey.period, survey.orders)
    and @shares.size == @cycles.size
    and (every at, share in @shares { share.covers(@cycles[at].order) })
    and @cost.lookups == @shares.sum(share => share.stride)
    and @cost.bytes == planned_bytes(survey.orbit, survey.ring, @cycles, @shares)
    and @cost.is_within(limits)
}

fn Survey.plan_search(self, limits: Cost) -> SearchPlan fails Refusal {
  claim if succeeds { result.suits(self, limits) }
  claim if succeeds {
    result.cost.bytes <= 2048 * (3 + @orders.size) + bytes_per_mark * plan.most_marks(@orders)
      and result.cost.lookups >= @orders.size
  }

  claim succeeds or fails :allowance_too_small(_) | :work_limit_too_low(_)
  claim if fails :allowance_too_small(bytes) {
    limits.bytes < bytes <= ample_allowance(@period) and limits.lookups >= 1
  }

  claim if fails :work_limit_too_low(lookups) {
    limits.lookups < lookups <= ample_work_limit(@period)
  }

  proof numbers.sum_is_within_product(@orders)
  cycles = cycles_of(@ring, @period, @orders)
  fixed = fixed_bytes(@orbit, @ring, cycles)
  room = (limits.bytes - fixed).floor_div(bytes_per_mark)
  shares = plan.divide(@orders, room, limits.lookups) catch shortfall {
    var refusal: Refusal = match shortfall {
      :marks(marks) => :allowance_too_small(fixed + marks * bytes_per_mark)
      :lookups(lookups) => :work_limit_too_low(lookups)
    }

    if @field is not none {
      for other in faster.plans_for(@pattern.width, @orders) {
        refusal = lowered(refusal, other.least_limits, limits)
      }
    }

    fail refusal
  }

  bytes = fixed + shares.sum(share => share.marks) * bytes_per_mark
  lookups = shares.sum(share => share.stride)
  SearchPlan { cycles, shares, cost: Cost { bytes, lookups } }
}

fn Survey.build_search(take self, take planned: SearchPlan, limits: Cost) -> Tables {
  proved require planned.suits(self, limits)
  claim result.serve(old @pattern, old @orbit.start, old @period) and result.method.is_proved()
  claim result.bytes() <= limits.bytes and result.method.cost().lookups <= limits.lookups

  Survey { orbit, ring, orders, field, .. } = take self
  method: Method =
    :search(Search(orbit, ring, take planned.cycles, planned.shares, proof_only(orders)))
  powers = if field is some(longest) { powers_beside(longest, method.cost(), limits) } else { none }
  Tables { method, powers }
}

// Has a refused plan name what some other tables take, if that's less to ask for.
fn lowered(refusal: Refusal, cost: Cost, limits: Cost) -> Refusal {
  // These were tried, and failed a check as they were built.
  if cost.is_within(limits) { return refusal }

  meets_work_limit = cost.lookups <= limits.lookups
  match refusal {
    :allowance_too_small(bytes) if meets_work_limit => :allowance_too_small(min(bytes, cost.bytes))
    :work_limit_too_low(_) if meets_work_limit => :allowance_too_small(cost.bytes)
    :work_limit_too_low(lookups) => :work_limit_too_low(min(lookups, cost.lookups))
    else => refusal
  }
}
