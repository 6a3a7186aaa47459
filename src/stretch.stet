// Reads the first ticks of a cycle by baby steps and giant steps, however long the rest of it is.
//
// The marks are spaced so that the last is on the last tick. So a walk from any of these ticks
// meets a mark before it leaves them, and no mark has wrapped past the start.

import ./cost { Cost }
import ./marks { Marks, bytes_per_mark }
import ./orbit { Orbit }
import ./pattern { Pattern }
import ./plan { Share, Stride, few_lookups, max_marks }
import ./ring { Ring }

pub type Length = u64 where it >= 1

pub type Stretch {
  orbit: Orbit,
  ring: Ring,
  marks: Marks,
  first_mark: u64,  // In ticks.
  stride: Stride,
}

// The fewest bytes that meet a work limit. If none do, it's the cost at the lowest that can be met.
pub fn least_cost(orbit: Orbit, ring: Ring, length: Length, work_limit: Int) -> Cost {
  lookups = max(work_limit, Int(length.ceil_div(max_marks)))
  marks = Int(length.ceil_div(u64(lookups)))
  Cost { bytes: orbit.bytes() + ring.bytes() + marks * bytes_per_mark, lookups }
}

// Returns none if no table keeps to the limits. Spare room is spent until lookups are few.
pub fn share_for(orbit: Orbit, ring: Ring, length: Length, limits: Cost) -> Share? {
  if not least_cost(orbit, ring, length, limits.lookups).is_within(limits) { return none }

  room = (limits.bytes - orbit.bytes() - ring.bytes()) / bytes_per_mark
  wanted = length.ceil_div(u64(min(limits.lookups, few_lookups)))
  stride = length.ceil_div(min(wanted, u64(min(room, max_marks))))
  Share { marks: Int(length.ceil_div(stride)), stride: Int(stride) }
}

// `length` can't be more than the period.
pub fn Stretch.new(take orbit: Orbit, take ring: Ring, length: Length, share: Share) -> Stretch {
  first_mark = (length - 1) % u64(share.stride)
  marks = Marks.spaced(ring, first_mark, share)
  Stretch { orbit, ring, marks, first_mark, stride: share.stride }
}

pub fn Stretch.cost(self) -> Cost {
  Cost { bytes: @orbit.bytes() + @ring.bytes() + @marks.size() * bytes_per_mark, lookups: @stride }
}

// Returns none if the reading isn't one of these ticks.
pub fn Stretch.ticks(self, reading: u64) -> u64? {
  (giant_steps, baby_steps) = try @marks.walk(@orbit.modulus, try @orbit.position(reading), @stride)

  // A walk from the end of the cycle may go past the start, and meet the first mark.
  (@first_mark + u64(giant_steps) * u64(@stride)).checked_sub(u64(baby_steps))
}

pub simd fn Stretch.state_after(self, ticks: u64, pattern: Pattern) -> u64 {
  @orbit.state(@ring.after(ticks), pattern)
}
