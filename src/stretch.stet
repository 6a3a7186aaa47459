// Reads the first ticks of a cycle by baby steps and giant steps, however long the rest of it is.
//
// The marks are spaced so that the last is on the last tick. So a walk from any of these ticks
// meets a mark before it leaves them, and no mark has wrapped past the start.

import ./cost { Cost }
import ./marks { Marks, bytes_per_mark, bytes_per_word }
import ./orbit { Orbit }
import ./pattern { Pattern }
import ./plan { Share, Stride, few_lookups, max_marks }
import ./ring { Position, Ring }

part proofs/stretch

pub type Length = u64 where it >= 1

pub type Stretch {
  pub readonly orbit: Orbit,
  ring: Ring,
  marks: Marks,
  first_mark: u64,  // In ticks.
  stride: Stride,
}
  claim @ring.modulus == @orbit.modulus and @first_mark < @stride
  claim every number, position in @marks.positions {
    position == @orbit.modulus.after(@first_mark + number * @stride)
  }

pub spec fn Stretch.serves(self, pattern: Pattern, start: u64, length: Int) -> Bool {
  @orbit.follows(pattern)
    and @orbit.start == start
    and @first_mark + (@marks.size() - 1) * @stride == length - 1
}

// Whether the marks go along all of these ticks, and no further.
pub spec fn spans(share: Share, length: Int) -> Bool {
  (share.marks - 1) * share.stride < length <= share.marks * share.stride
}

pub spec fn bytes_for(orbit: Orbit, ring: Ring, share: Share) -> Int {
  orbit.bytes() + ring.bytes() + share.marks * bytes_per_mark
}

// The fewest bytes that meet a work limit. If none do, it's the cost at the lowest that can be met.
pub fn least_cost(orbit: Orbit, ring: Ring, length: Length, work_limit: Int) -> Cost {
  lookups = max(work_limit, Int(length.ceil_div(max_marks)))
  marks = Int(length.ceil_div(u64(lookups)))
  Cost { bytes: orbit.bytes() + ring.bytes() + marks * bytes_per_mark, lookups }
}

// The most ticks that a table within the limits can read.
pub fn longest_within(orbit: Orbit, ring: Ring, limits: Cost) -> i128 {
  i128(most_marks(orbit, ring, limits)) * limits.lookups
}

fn most_marks(orbit: Orbit, ring: Ring, limits: Cost) -> Int {
  min((limits.bytes - orbit.bytes() - ring.bytes()) / bytes_per_mark, max_marks)
}

// Returns none if no table keeps to the limits. Spare room is spent until lookups are few.
pub fn share_for(orbit: Orbit, ring: Ring, length: Length, limits: Cost) -> Share? {
  claim (result is not none) == least_cost(orbit, ring, length, limits.lookups).is_within(limits)
  claim if result is some(share) {
    spans(share, length)
      and share.marks <= length
      and bytes_for(orbit, ring, share) <= limits.bytes
      and share.stride <= limits.lookups
  }

  if not least_cost(orbit, ring, length, limits.lookups).is_within(limits) { return none }

  wanted = length.ceil_div(u64(min(limits.lookups, few_lookups)))
  stride = length.ceil_div(min(wanted, u64(most_marks(orbit, ring, limits))))
  Share { marks: Int(length.ceil_div(stride)), stride: Int(stride) }
}

// If the share would take more than `most_bytes`, its filter gives up the difference.
pub fn Stretch.new(
  take orbit: Orbit,
  take ring: Ring,
  length: Length,
  share: Share,
  most_bytes: Int,
) -> Stretch {
  proved require ring.modulus == orbit.modulus and spans(share, length)
  proved require orbit.bytes() + ring.bytes() + marks.bytes_for(share.marks, words: 1) <= most_bytes
  claim every pattern: Pattern {
    not (old orbit).follows(pattern) or result.serves(pattern, (old orbit).start, length)
  }

  claim result.cost().bytes <= min(bytes_for(old orbit, old ring, share), most_bytes)
  claim result.cost().lookups == share.stride

  first_mark = (length - 1) % u64(share.stride)
  room = most_bytes - orbit.bytes() - ring.bytes() - marks.bytes_for(share.marks, words: 0)
  spaced = Marks.spaced(ring, first_mark, share, words: min(share.marks, room / bytes_per_word))
  Stretch { orbit, ring, marks: spaced, first_mark, stride: share.stride }
}

pub fn Stretch.cost(self) -> Cost {
  Cost { bytes: @orbit.bytes() + @ring.bytes() + @marks.bytes(), lookups: @stride }
}

// About how many ticks can be stepped through in the time that a reading takes.
pub fn Stretch.effort(self) -> i128 { @marks.effort(@stride) }

// Returns none if the reading isn't one of these ticks.
pub fn Stretch.ticks(
  self,
  reading: u64,
  pattern: ProofOnly<Pattern>,
  length: ProofOnly<u64>,
  period: ProofOnly<u64>,
) -> u64? {
  proved require @serves(pattern, @orbit.start, length)
  proved require pattern.has_period(@orbit.start, period) and length <= period
  claim pattern.finds(@orbit.start, length, reading, result)
  claim Marks.find.calls.size <= @stride
  claim never panics

  spec count = pattern.count_to(@orbit.start, reading, length)
  proof if count >= 0 { @meets_a_mark(pattern, length, count) }
  position = try @orbit.position(reading)
  (giant_steps, baby_steps) = try @marks.walk(@orbit.modulus, position, @stride)

  mark = @first_mark + u64(giant_steps) * u64(@stride)
  proof @counts_back(pattern, period, position, baby_steps, mark)
  proof if count >= 0 { @is_same_tick(pattern, period, count, baby_steps, mark) }

  // A walk from the end of the cycle may go past the start, and meet the first mark.
  mark.checked_sub(u64(baby_steps))
}

// Reads the first `length` ticks with no marks. Returns none if the reading isn't one of them.
pub inline fn Stretch.step_to(
  self,
  reading: u64,
  length: u64,
  pattern: ProofOnly<Pattern>,
) -> u64? {
  proved require @orbit.follows(pattern)

  @orbit.step_to(reading, length, pattern)
}

pub simd fn Stretch.state_after(self, ticks: u64, pattern: Pattern) -> u64 {
  proved require @orbit.follows(pattern)
  claim result == pattern.after(@orbit.start, ticks)

  proof @orbit.follows_pattern(pattern, ticks)
  @orbit.state(@ring.after(ticks), pattern)
}
