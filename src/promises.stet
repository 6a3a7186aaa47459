// The wording that the public claims share. An importer's claims can use it too.
//
// It states its numbers for itself, so that a change to the code can't quietly change a promise.

part of lfsr

// Whether this counter's counts may be just tested, if it's read by its faster tables.
pub spec fn may_be_only_tested(pattern: Pattern, start: u64) -> Bool {
  is_tested_width(pattern.width) and pattern.has_period(start, (1 << pattern.width) - 1)
}

// Whether the faster tables of this width are tested, and not proved.
pub spec fn is_tested_width(width: Width) -> Bool {
  width is 3 | 5 | 7 | 11 | 13 | 17 | 19 | 23 or width >= 36 and width % 4 == 0
}

// What a pattern and a start are refused for at a glance, whatever else is asked. A start that
// passes may still never return.
pub spec fn first_fault(pattern: Pattern, start: u64) -> Refusal? {
  if not pattern.holds(pattern.taps) or not pattern.holds(pattern.inverted) {
    return :pattern_too_wide
  }

  if not pattern.holds(start) { return :start_too_wide }
  if pattern.step(start) == start { :start_is_stuck } else { none }
}

// Whether a refusal that blames the pattern or the start is right to.
pub spec fn blames_rightly(refusal: Refusal, pattern: Pattern, start: u64) -> Bool {
  match refusal {
    :pattern_too_wide | :start_too_wide | :start_is_stuck => first_fault(pattern, start) == refusal
    :start_never_returns => pattern.never_returns(start)
    :allowance_too_small(_) | :work_limit_too_low(_) => true
  }
}

// No counter of this period is refused for want of more bytes than these. They're 16 for each
// state, and 132 KiB for the rest of a search. That's 6 KiB, and 2 KiB for each of the period's
// factors, of which a u64 can't have more than 63.
pub spec fn ample_allowance(period: Int) -> Int { 16 * period + 132 * 1024 }

// Nor is it refused for want of more lookups than one for each factor, and one for each 2^32
// states, which is the most that a table holds.
pub spec fn ample_work_limit(period: Int) -> Int { 64 + period / (1 << 32) }

// The most bytes that a timer keeps for a length that it's given.
pub spec fn most_kept(length: Int) -> Int { 16 * length + 32 * 1024 }

// Whether a timer's refusal names more bytes than were given, and no more than its length needs.
pub spec fn names_allowance(bytes: Int, length: u64, allowance: Int, work_limit: Int) -> Bool {
  allowance < bytes
    and work_limit >= 1
    and (length > work_limit * (1 << 32)
      or bytes <= 16 * length.ceil_div(u64(work_limit)) + 32 * 1024)
}

// Whether a timer's refusal names more lookups than were given, and no more than its length needs.
pub spec fn names_work_limit(lookups: Int, length: u64, work_limit: Int) -> Bool {
  work_limit < lookups and (lookups - 1) * (1 << 32) < length
}
