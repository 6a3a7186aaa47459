// The tables for a timer that's given its length.

part of planning

// What a timer that's given by its length may keep, beside a mark for each tick.
const spare_bytes = 32 * 1024

// A search may pass over most of its lookups by scanning for landmarks. So a Stretch is only sure
// to be faster if it takes this many times fewer.
const landmark_speedup = 128

// What a timer wants tables for. One that has outgrown its old ones is given room to grow further.
pub data Request { length: u64, limits: Cost, is_growing: Bool }

// The limits on what a timer of this length keeps.
pub fn Request.kept(self) -> Cost {
  Cost { ..@limits, bytes: Int(min(i128(@length) * bytes_per_mark + spare_bytes, @limits.bytes)) }
}

// Whether a refusal is of the limits, and names no more than the length needs.
pub spec fn Request.may_be_refused(self, refusal: Refusal) -> Bool {
  match refusal {
    :allowance_too_small(bytes) => names_allowance(bytes, @length, @limits.bytes, @limits.lookups)
    :work_limit_too_low(lookups) => names_work_limit(lookups, @length, @limits.lookups)
    else => false
  }
}

// Tables that haven't been built yet.
pub type TimerPlan = faster(FasterPlan) | general(GeneralPlan)

// These suit any width, and can always be built. A Stretch's holds the limits that it keeps to.
pub type GeneralPlan = listing | stretch(Cost) | search(SearchPlan)

pub spec fn TimerPlan.suits(self, survey: Survey, request: Request) -> Bool {
  2 <= request.length <= survey.period
    and if self is :general(planned) { planned.suits(survey, request) } else { true }
}

spec fn GeneralPlan.suits(self, survey: Survey, request: Request) -> Bool {
  Request { length, limits, .. } = request
  match self {
    :listing => listing.cost_for(length) is some(cost) and cost.is_within(limits)
    :stretch(room) => room.is_within(limits)
      and stretch.least_cost(survey.orbit, survey.ring, length, room.lookups).is_within(room)
    :search(planned) => planned.suits(survey, request.kept())
  }
}

// Chooses the tables that the free-running counter would, unless they're refused, too large for the
// length, or slower than the timer's own. Room to grow has no say in that, so a timer that's
// lengthened is refused just when a new one would be.
pub fn Survey.plan_timer(self, request: Request) -> TimerPlan fails Refusal {
  proved require 2 <= request.length <= @period
  claim if succeeds { result.suits(self, request) }
  claim if fails Refusal(refusal) { request.may_be_refused(refusal) }

  if @plan_faster(request.kept()) is some(planned) { return :faster(planned) }
  :general(@plan_general(request))
}

fn Survey.plan_general(self, request: Request) -> GeneralPlan fails Refusal {
  proved require 2 <= request.length <= @period
  claim if succeeds { result.suits(self, request) }
  claim if fails Refusal(refusal) { request.may_be_refused(refusal) }

  Request { length, limits, .. } = request
  listed = listing.cost_for(length)
  if listed is some(cost) and cost.is_within(limits) { return :listing }

  planned = @plan_search(limits) catch refusal {
    stretched = stretch.least_cost(@orbit, @ring, length, limits.lookups)
    if stretched.is_within(limits) { return :stretch(limits) }

    least = lowered(refusal, stretched, limits)
    fail if listed is some(cost) { lowered(least, cost, limits) } else { least }
  }

  // With no more room than the search, a generous allowance can't make a timer the larger.
  same_room = Cost { ..limits, bytes: planned.cost.bytes }
  if stretch.share_for(@orbit, @ring, length, same_room) is some(share)
      and (planned.cost.bytes > request.kept().bytes
        or share.stride <= planned.cost.lookups / landmark_speedup) {
    return :stretch(same_room)
  }

  proof few_orders_are_large(@orders)
  :search(planned)
}

// How many ticks a plan's tables will read. This alone decides a timer's room to grow.
//
// They go no further than that kind can within the limits, so a new timer would be accepted at
// every length that they reach.
fn Survey.reach_of(self, planned: GeneralPlan, request: Request) -> u64 {
  proved require 2 <= request.length <= @period and planned.suits(self, request)
  claim request.length <= result <= @period

  // This is enough for a sweep over 1,000 ticks or a hundredth, and too little to slow readings.
  length = request.length
  ahead = if request.is_growing { min(max(1024, length / 80), @period - length) } else { 0 }

  match planned {
    :listing => {
      // No listing ends just short of the longest that fits. A sweep from there would have to list
      // its ticks again on the way to tables of another kind, which may be far quicker to build.
      longest = listing.longest_within(request.limits.bytes)
      well_short = longest - longest / 64
      is_near_longest = length + ahead >= longest or length > well_short
      if is_near_longest { min(longest, @period) } else { min(length + ahead, well_short) }
    }
    :stretch(room) => {
      // Its stride may grow with its reach, which would slow a short timer.
      wanted = length + min(ahead, length / 2)
      u64(min(wanted, stretch.longest_within(@orbit, @ring, room)))
    }
    :search(_) => @period
  }
}

// Only fails if a check on the faster tables does, which none should, and no others fit.
pub fn Survey.build_timer(take self, take planned: TimerPlan, request: Request) -> TimerTables
    fails Refusal {
  proved require planned.suits(self, request)
  claim if succeeds {
    result.run == (old self).run() and result.reach >= request.length
  }

  claim if succeeds { result.cost().is_within(request.kept()) }
  claim if succeeds and not result.is_proved() {
    may_be_only_tested(old @pattern, old @orbit.start)
  }

  claim if fails Refusal(refusal) {
    old planned is :faster(_) and request.may_be_refused(refusal)
  }

  general = match take planned {
    :general(chosen) => chosen
    :faster(chosen) => {
      if @build_faster(chosen, request.kept()) is some(tables) {
        return TimerTables(:counter(tables), @period, proof_only(@run()))
      }

      @plan_general(request)
    }
  }

  @build_general(general, request)
}

fn Survey.build_general(take self, take planned: GeneralPlan, request: Request) -> TimerTables {
  proved require 2 <= request.length <= @period and planned.suits(self, request)
  claim result.run == (old self).run() and result.reach >= request.length and result.is_proved()
  claim result.cost().is_within(request.kept())

  spec run = @run()
  (reach, kept) = (@reach_of(planned, request), request.kept())
  kind: timer_tables.Kind = match take planned {
    :listing => :listing(Listing(@pattern, @orbit.start, Int(reach)))
    :stretch(room) => {
      share = stretch.share_for(@orbit, @ring, reach, room) else panic("it's within reach")
      :stretch(Stretch(take @orbit, take @ring, reach, share, kept.bytes))
    }
    :search(searched) => :counter(@build_search(searched, kept))
  }

  TimerTables(kind, reach, proof_only(run))
}
