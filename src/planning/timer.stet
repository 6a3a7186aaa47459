// The tables for a timer that's given its length.

part of planning

// What a timer that's given by its length may keep, beside a mark for each tick.
const spare_bytes = 32 * 1024

// A search may pass over most of its lookups by scanning for landmarks. So a Stretch is only sure
// to be faster if it takes this many times fewer.
const landmark_speedup = 128

// Takes the tables that the free-running counter would, unless they're refused, too large for the
// length, or slower than the timer's own.
//
// The length chooses the kind of tables. A timer's own then go on toward `wanted` ticks, as far as
// that kind can within the limits, so a new timer would be accepted at every length that they
// reach.
pub fn Survey.for_length(take self, length: u64, wanted: u64, limits: Cost) -> TimerTables
    fails Refusal {
  proved require 2 <= length <= wanted <= min(@period, length + headroom(length))
  claim if succeeds { length <= result.reach <= old @period }
  claim if succeeds { result.run == (old self).run() }
  claim if succeeds {
    result.cost().is_within(limits) and result.cost().bytes <= bytes_per_mark * length + spare_bytes
  }

  claim if succeeds and not result.is_proved() {
    may_be_only_tested(old @pattern, old @orbit.start)
  }

  claim succeeds or fails :allowance_too_small(_) | :work_limit_too_low(_)
  claim if fails :allowance_too_small(bytes) {
    names_allowance(bytes, length, limits.bytes, limits.lookups)
  }

  claim if fails :work_limit_too_low(lookups) { names_work_limit(lookups, length, limits.lookups) }

  spec run = @run()
  (period, kept) = (@period, kept_for(length, limits))
  if @with_faster_tables(kept) is some(tables) {
    return TimerTables(:counter(tables), period, proof_only(run))
  }

  match @plan_length(length, limits) {
    :listing => {
      reach = min(listing.reach_within(length, wanted, limits.bytes), period)
      TimerTables(:listing(Listing(@pattern, @orbit.start, Int(reach))), reach, proof_only(run))
    }
    :stretch(room) => {
      // Its stride may grow with its reach, which would slow a short timer.
      ahead = min(wanted - length, length / 2)
      reach = stretch.reach_within(@orbit, @ring, length + ahead, room)
      share = stretch.share_for(@orbit, @ring, reach, room) else panic("it's within reach")
      own = Stretch(take @orbit, take @ring, reach, share, kept.bytes)
      TimerTables(:stretch(own), reach, proof_only(run))
    }
    :search(planned) => TimerTables(:counter(@with_search(planned, kept)), period, proof_only(run))
  }
}

// How far a lengthened timer's tables try to go past its length. That's enough for a sweep over
// 1,000 ticks or a hundredth, and too little to slow its readings.
pub fn headroom(length: u64) -> u64 { max(1024, length / 80) }

// The limits on what a timer of this length keeps.
pub fn kept_for(length: u64, limits: Cost) -> Cost {
  Cost { ..limits, bytes: Int(min(i128(length) * bytes_per_mark + spare_bytes, limits.bytes)) }
}

// Tables that haven't been built yet, for a timer that doesn't get its counter's faster ones. A
// Stretch's holds the limits that it has to keep to.
pub type TimerPlan = listing | stretch(Cost) | search(SearchPlan)

spec fn TimerPlan.suits(self, survey: Survey, length: u64, limits: Cost) -> Bool {
  match self {
    :listing => listing.cost_for(length) is some(cost) and cost.is_within(limits)
    :stretch(room) => room.is_within(limits)
      and stretch.least_cost(survey.orbit, survey.ring, length, room.lookups).is_within(room)
    :search(planned) => planned.suits(survey, kept_for(length, limits))
  }
}

pub fn Survey.plan_length(self, length: u64, limits: Cost) -> TimerPlan fails Refusal {
  proved require 2 <= length <= @period
  claim if succeeds { result.suits(self, length, limits) }

  claim succeeds or fails :allowance_too_small(_) | :work_limit_too_low(_)
  claim if fails :allowance_too_small(bytes) {
    names_allowance(bytes, length, limits.bytes, limits.lookups)
  }

  claim if fails :work_limit_too_low(lookups) { names_work_limit(lookups, length, limits.lookups) }

  listed = listing.cost_for(length)
  if listed is some(cost) and cost.is_within(limits) { return :listing }

  planned = @plan_search(limits) catch refusal {
    stretched = stretch.least_cost(@orbit, @ring, length, limits.lookups)
    if stretched.is_within(limits) { return :stretch(limits) }

    least = lowered(refusal, stretched, limits)
    fail if listed is some(cost) { lowered(least, cost, limits) } else { least }
  }

  // With no more room than the search, a generous allowance can't make a timer the larger.
  same_room = Cost { ..limits, bytes: planned.cost.bytes }
  if stretch.share_for(@orbit, @ring, length, same_room) is some(share)
      and (planned.cost.bytes > kept_for(length, limits).bytes
        or share.stride <= planned.cost.lookups / landmark_speedup) {
    return :stretch(same_room)
  }

  proof few_orders_are_large(@orders)
  :search(planned)
}
