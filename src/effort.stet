// How long each part of a reading takes, which tells a timer when stepping is quicker.
//
// An effort is about how many ticks can be stepped through in the same time. These were measured in
// optimized builds on x86-64, and test/short_timers.sh checks the choices that they lead to.

import ./ring { Degree }

// No reading's effort is more than this for each of its lookups. The worst is a factor with just
// one, which takes 85 for its arithmetic at 64 bits and 4 for its baby step. That's rounded up.
//
// It has nothing to do with `extra_blocks` in src/landmarks.stet, which is 90 by chance.
pub const most_per_lookup = 90

// Multiplying a position by a number.
pub inline fn of_multiplying(degree: Degree) -> Int { 8 * degree }

// The arithmetic that brings a reading into one factor's cycle.
pub inline fn of_arithmetic(degree: Degree) -> Int { degree * degree / 48 }

// Baby steps that each take a lookup, in a table that may not fit the processor's cache.
pub inline fn of_walk(steps: Int, is_cached: Bool) -> i128 {
  i128(steps) * if is_cached { 1 } else { 4 }
}

// A scan for landmarks, in place of that many baby steps.
pub inline fn of_scan(steps: Int) -> i128 { i128(steps / 64) }
