// A table of giant steps for a long search. Each is moved on to the next landmark, so a search
// takes its baby steps a block at a time, and only looks up the landmarks that it passes.

import ./marks { bytes_per_mark }
import ./math/xor { low_bits }
import ./period { Order }
import ./plan { Share, Stride }
import ./ring { Modulus, Position, Ring }
import ./stream { Scan, Stream, is_clear, is_landmark, landmark_bits, window_at, window_of }

part proofs/landmarks

// Room for a Landmarks, apart from its lists.
const record_bytes = 640

// Below this, single baby steps are about as fast.
const least_stride = 512

// From this order up, a share at that stride has room for landmarks, whatever the width.
const large_order = 1 << 22

// Giant steps that were any closer would mostly share their landmarks.
const least_spacing = 4096

// A giant step is moved by less than 2^16 ticks, which is 32 times the average.
const lead_bits = 16

// An entry is within this many slots of its first. Even millions of them seldom need half as many.
pub const most_probes = 128

// A scan takes at most this many blocks more than its factor has lookups. It may go 2^16 ticks and
// a block past a giant step, which is 82 blocks, and that's rounded up.
pub const extra_blocks = 90

const golden_ratio: u64 = 0x9e37_79b9_7f4a_7c15

pub type Landmarks {
  pub readonly stream: Stream,
  spacing: Int,  // The ticks in a giant step.
  slots: Slots,
  is_tag_whole: Bool,           // Whether a tag fixes the position.
  leads: ProofOnly<List<Int>>,  // The ticks that each giant step was moved by.
}

// A hash table that's half full. From the top, an entry has a tag from its window, its giant step's
// number from 1, and the ticks that it was moved by. An unused one is 0.
pub type Slots { entries: List<u64>, tag_shift: Int where 0 <= it < 64 }
  claim @entries.size > 0

// Whether the table is right for a cycle of this order, and a search needs at most `stride`
// lookups.
pub spec fn Landmarks.serves(self, order: Int, stride: Int) -> Bool {
  opaque
  modulus = @stream.modulus
  stride >= least_stride
    and 1 <= @spacing <= 8 * stride
    and @spacing < 1 << 61
    and order >= 1
    and @leads.size * @spacing >= order
    and modulus.after(order) == 0
    and @slots.has_steps(modulus, @spacing, @leads)
    and (not @is_tag_whole or modulus.degree <= landmark_bits + 64 - @slots.tag_shift)
}

// The position that a search is for, as it is in the counter's own ring.
pub data Sought { ring: read Ring, generator: Position, position: Position }

pub spec fn Sought.is_at(self, count: Int) -> Bool {
  @ring.modulus.multiple(@generator, count) == @position
}

// The claims about work count this function's calls.
pub fn Sought.confirms(self, count: Int) -> Bool {
  proved require @ring.modulus.holds(@generator) and count >= 0
  claim result == @is_at(count)

  @ring.times(@generator, u64(count)) == @position
}

// Whether landmarks would read this factor about as fast as plain marks in any room, or faster.
pub fn are_best_for(order: Order, share: Share) -> Bool {
  order >= large_order and share.stride >= least_stride
}

// Builds a table in the room for a share's marks. Returns none if that wouldn't pay, if some
// long part of the cycle has no landmark, or if too many entries crowd together.
pub simd fn Landmarks.of(modulus: Modulus, order: Order, share: Share) -> Landmarks? {
  proved require share.marks * share.stride >= order and modulus.after(order) == 0
  claim if result is some(built) { built.bytes() <= share.marks * bytes_per_mark }
  claim if result is some(built) {
    built.stream.modulus == modulus and built.serves(order, share.stride)
  }

  // A little is left over, so that the counter has room for its Powers.
  room = (share.marks - share.marks / 32) * bytes_per_mark
  most_steps = (room - record_bytes - stream.bytes_for(modulus.degree)) / 16
  if share.stride < least_stride or 2 * most_steps < share.marks { return none }

  // Landmarks don't overlap, so a search passes fewer of them than the share's stride.
  spacing = max(order.ceil_div(most_steps), least_spacing)
  steps = order.ceil_div(spacing)
  prove 1 <= steps <= most_steps and (steps - 1) * spacing < order <= steps * spacing

  bits = Stream(modulus)
  (slots, leads) = try Slots.of(modulus, bits, spacing, steps)
  is_tag_whole = modulus.degree <= landmark_bits + 64 - slots.tag_shift
  Landmarks { stream: bits, spacing, slots, is_tag_whole, leads }
}

inline fn Slots.of(
  modulus: Modulus,
  bits: Stream,
  spacing: Int,
  steps: Int,
) -> (Slots, ProofOnly<List<Int>>)? {
  proved require bits.modulus == modulus
  proved require 1 <= steps <= 1 << 32 and spacing >= 1 and (steps - 1) * spacing < 1 << 61
  claim if result is some((slots, leads)) {
    slots.entries.size == 2 * steps
      and leads.size == steps
      and slots.has_steps(modulus, spacing, leads)
  }

  var slots = Slots {
    entries: List.filled(2 * steps, u64(0)),
    tag_shift: lead_bits + steps.bit_width(),
  }

  ring = Ring(modulus)
  giant_step = ring.after(u64(spacing))
  var position: Position = 0
  spec var leads: List<Int> = []
  for step in 0..steps {
    invariant position == modulus.after(step * spacing) and modulus.holds(position)

    var scan = Scan(bits, position)
    (lead, window) = try scan.next(bits, 1 << lead_bits)
    if lead >= 1 << lead_bits { return none }

    spec before = slots
    rest = u64((step + 1) * (1 << lead_bits) + lead)
    if not slots.insert(window, rest) { return none }
    proof {
      before.takes_step(slots, modulus, spacing, leads, lead)
      modulus.multiples_add(1, step * spacing, spacing)
    }

    spec leads += [lead]
    position = ring.add(position, giant_step)
  }

  (slots, proof_only(leads))
}

pub fn Landmarks.bytes(self) -> Int { record_bytes + @stream.bytes() + 8 * @slots.entries.size }

// Returns the ticks to `position`, or none if it's off the cycle. `sought` is asked about a count
// that only part of a window has matched.
pub simd fn Landmarks.logarithm(
  self,
  position: Position,
  order: Order,
  most_lookups: Stride,
  sought: Sought,
) -> Int? {
  spec modulus = @stream.modulus
  spec count = sought.ring.modulus.count_of(sought.generator, sought.position, order)
  proved require @serves(order, most_lookups) and modulus.holds(position)
  proved require sought.ring.modulus.holds(sought.generator)
  proved require count < 0 or position == modulus.after(count)
  claim if result is some(ticks) {
    0 <= ticks < order and (position == modulus.after(ticks) or sought.is_at(ticks))
  }

  claim count < 0 or result is not none
  claim Slots.first_slot.calls.size <= most_lookups
  claim Sought.confirms.calls.size <= most_probes * most_lookups
  claim Slots.next_slot.calls.size <= most_probes * most_lookups
  claim Stream.block.calls.size <= most_lookups + extra_blocks

  proof if count >= 0 { @has_goal(count, order, most_lookups) }
  spec gap = @gap_from(count, order)
  spec goal = @goal_from(count, order)
  spec var passed = 0
  var scan = Scan(@stream, position)
  for lookups in 0..most_lookups {
    invariant count < 0 or scan.place(modulus) <= goal
    invariant count < 0
      or lookups == 0
      or landmark_bits * (lookups - 1) <= passed < gap
        and passed < scan.place(modulus)
        and is_landmark(modulus, position, passed)
    invariant Sought.confirms.calls.size <= most_probes * lookups
    invariant Slots.next_slot.calls.size <= most_probes * lookups

    // The scan ends within a block of the furthest that a giant step was moved to.
    invariant 0 <= scan.end <= @spacing + (1 << lead_bits) + 810
    invariant 810 * Stream.block.calls.size <= scan.end

    (baby_steps, window) = try scan.next(@stream, @spacing + (1 << lead_bits))
    proof {
      if count >= 0 and lookups > 0 {
        stream.landmarks_stay_apart(modulus, position, passed, baby_steps)
      }
    }

    found =
      @find(window, baby_steps, order, sought, proof_only(position), proof_only(@rest_from(count)))
    if found is not none { return found }
    spec passed = baby_steps
  }

  none
}

// Tries each landmark that has this window's tag, until one gives the count that's sought.
inline fn Landmarks.find(
  self,
  window: u64,
  baby_steps: Int,
  order: Order,
  sought: Sought,
  position: ProofOnly<Position>,
  wanted: ProofOnly<u64>,
) -> Int? {
  spec modulus = @stream.modulus
  spec is_there = @slots.has(window, wanted)
    and wanted >> @slots.tag_shift == 0
    and sought.is_at((ticks_in(wanted, @spacing) - baby_steps).floor_mod(order))
  proved require any stride: Stride { @serves(order, stride) }
  proved require modulus.holds(position)
    and sought.ring.modulus.holds(sought.generator)
    and baby_steps >= 0
  proved require is_landmark(modulus, position, baby_steps)
    and window == window_at(modulus, position, baby_steps)
  claim if result is some(ticks) {
    0 <= ticks < order and (position == modulus.after(ticks) or sought.is_at(ticks))
  }

  claim not is_there or result is not none
  claim Slots.first_slot.calls.size <= 1
  claim Sought.confirms.calls.size <= most_probes
  claim Slots.next_slot.calls.size <= most_probes

  proof if is_there { @slots.entry_splits(window, wanted) }
  var slot = @slots.first_slot(window)
  for probes in 0..most_probes {
    invariant 0 <= slot < @slots.entries.size and Sought.confirms.calls.size <= probes
    invariant not is_there
      or leads_to(@slots.entries, slot, @slots.tag_of(window) | wanted, most_probes - probes)
    invariant Slots.next_slot.calls.size <= probes

    if @slots.entries[slot] == 0 { break }

    rest = @slots.entries[slot] ^ @slots.tag(window)
    if rest >> @slots.tag_shift == 0 {
      proof @match_is_true(position, baby_steps, @slots.entries[slot], order)
      (number, lead) = (Int(rest / (1 << lead_bits)), Int(rest % (1 << lead_bits)))
      count = ((number - 1) * @spacing + lead - baby_steps).floor_mod(order)
      if @is_tag_whole or sought.confirms(count) { return count }
    }

    slot = @slots.next_slot(slot)
  }

  none
}

// Returns false if no slot that `find` would try is free.
inline fn Slots.insert(edit self, window: u64, rest: u64) -> Bool {
  proved require rest != 0
  claim not result or (old self).gains(self, window, rest)

  entry = @tag(window) | rest
  var slot = @first_slot(window)
  for probes in 0..most_probes {
    invariant 0 <= slot < @entries.size and self == old self
    invariant every free in 0..@entries.size {
      if @entries[free] == 0
          and leads_to(@entries.with_item_at(free, entry), slot, entry, most_probes - probes) {
        leads_to(
          @entries.with_item_at(free, entry),
          home(window, @entries.size),
          entry,
          most_probes,
        )
      }
    }

    if @entries[slot] == 0 {
      prove leads_to(@entries.with_item_at(slot, entry), slot, entry, most_probes - probes)
      @entries[slot] = entry
      return true
    }

    slot = @next_slot(slot)
  }

  false
}

inline fn Slots.tag(self, window: u64) -> u64 {
  claim result == @tag_of(window)

  (window >> landmark_bits) <<% @tag_shift
}

// Each lookup begins here, so the claims about work count its calls.
pub inline fn Slots.first_slot(self, window: u64) -> Int {
  claim result == home(window, @entries.size) and 0 <= result < @entries.size

  Int((window *% golden_ratio).mul_high(u64(@entries.size)))
}

pub inline fn Slots.next_slot(self, slot: Int) -> Int {
  if slot + 1 == @entries.size { 0 } else { slot + 1 }
}
