// A table of giant steps for a long search. Each is moved on to the next landmark, so a search
// takes its baby steps a block at a time, and only looks up the landmarks that it passes.

import cost
import ./marks { bytes_per_mark }
import ./period { Order }
import ./plan { Share, Stride }
import ./ring { Modulus, Position, Ring, multiplying_steps }
import ./stream { Scan, Stream, landmark_bits }

// Room for a Landmarks, apart from its lists.
const record_bytes = 640

// Below this, single baby steps are about as fast.
const least_stride = 512

// Giant steps that were any closer would mostly share their landmarks.
const least_spacing = 4096

// A giant step is moved by less than 2^16 ticks, which is 32 times the average.
const lead_bits = 16

// An entry is within this many slots of its first. Even millions of them seldom need half as many.
pub const most_probes = 128

const golden_ratio: u64 = 0x9e37_79b9_7f4a_7c15

pub type Landmarks {
  stream: Stream,
  pub readonly spacing: Int,  // The ticks in a giant step.

  // A hash table that's half full. From the top, an entry has a tag from its window, its giant
  // step's number from 1, and the ticks that it was moved by. An unused one is 0.
  entries: List<u64>,
  tag_shift: Int where 0 <= it < 64,
  is_tag_whole: Bool,  // Whether a tag fixes the position.
}

// The position that a search is for, as it is in the counter's own ring.
pub data Sought { ring: read Ring, generator: Position, position: Position }

// The claims about work count this function's calls.
pub fn Sought.confirms(self, count: Int) -> Bool {
  claim cost.steps() <= multiplying_steps

  @ring.times(@generator, u64(count)) == @position
}

// Builds a table in the room for a share's marks. Returns none if that wouldn't pay, if some
// long part of the cycle has no landmark, or if too many entries crowd together.
pub simd fn Landmarks.of(modulus: Modulus, order: Order, share: Share) -> Landmarks? {
  proved require share.marks * share.stride >= order
  claim if result is some(built) { built.bytes() <= share.marks * bytes_per_mark }
  claim if result is some(built) { 0 <= built.spacing <= 8 * share.stride }

  // A little is left over, so that the counter has room for its Powers.
  room = (share.marks - share.marks / 32) * bytes_per_mark
  most_steps = (room - record_bytes - stream.bytes_for(modulus.degree)) / 16
  if share.stride < least_stride or 2 * most_steps < share.marks { return none }

  // Landmarks don't overlap, so a search passes fewer of them than the share's stride.
  spacing = max(order.ceil_div(most_steps), least_spacing)
  steps = order.ceil_div(spacing)
  tag_shift = lead_bits + steps.bit_width()
  var landmarks = Landmarks {
    stream: Stream(modulus),
    spacing,
    entries: List.filled(2 * steps, u64(0)),
    tag_shift,
    is_tag_whole: modulus.degree <= landmark_bits + 64 - tag_shift,
  }

  ring = Ring(modulus)
  giant_step = ring.after(u64(spacing))
  var position: Position = 0
  for number in 1..=steps {
    var scan = Scan(landmarks.stream, position)
    position = ring.add(position, giant_step)
    (lead, window) = try scan.next(landmarks.stream, 1 << lead_bits)
    if lead >= 1 << lead_bits { return none }
    if not landmarks.insert(window, u64((number << lead_bits) + lead)) { return none }
  }

  landmarks
}

pub fn Landmarks.bytes(self) -> Int { record_bytes + @stream.bytes() + 8 * @entries.size }

// Returns the ticks to `position`, or none if it's off the cycle. `sought` is asked about a count
// that only part of a window has matched.
pub simd fn Landmarks.logarithm(
  self,
  position: Position,
  order: Order,
  most_lookups: Stride,
  sought: Sought,
) -> Int? {
  claim if result is some(ticks) { 0 <= ticks < order }
  claim Landmarks.first_slot.calls.size <= most_lookups
  claim Sought.confirms.calls.size <= most_probes * most_lookups
  claim if succeeds {
    cost.steps()
      <= (most_probes + 1) * most_lookups
        + max(0, @spacing) / 40
        + 1800
        + multiplying_steps * Sought.confirms.calls.size
  }

  var scan = Scan(@stream, position)
  for lookups in 0..most_lookups {
    invariant Sought.confirms.calls.size <= most_probes * lookups
    invariant 0 <= scan.end <= max(0, @spacing) + (1 << lead_bits) + 810
    invariant 40 * cost.steps()
      <= 40 * (most_probes + 1) * lookups
        + scan.end
        + 40 * multiplying_steps * Sought.confirms.calls.size

    (baby_steps, window) = try scan.next(@stream, @spacing + (1 << lead_bits))
    found = @find(window, ticks => {
      count = (ticks - baby_steps).floor_mod(order)
      if @is_tag_whole or sought.confirms(count) { count } else { none }
    })

    if found is not none { return found }
  }

  none
}

// Gives `answer` the ticks to each landmark that has this window's tag, until it has an answer.
inline fn Landmarks.find(self, window: u64, answer: fn(Int) -> Int?) -> Int? {
  var slot = @first_slot(window)
  for _ in 0..most_probes {
    if @entries[slot] == 0 { break }

    rest = @entries[slot] ^ @tag(window)
    if rest >> @tag_shift == 0 {
      (number, lead) = (Int(rest >> lead_bits), Int(rest % (1 << lead_bits)))
      if answer((number - 1) * @spacing + lead) is some(given) { return given }
    }

    slot = @next_slot(slot)
  }

  none
}

// Returns false if no slot that `find` would try is free.
inline fn Landmarks.insert(edit self, window: u64, rest: u64) -> Bool {
  var slot = @first_slot(window)
  for _ in 0..most_probes {
    if @entries[slot] == 0 {
      @entries[slot] = @tag(window) | rest
      return true
    }

    slot = @next_slot(slot)
  }

  false
}

inline fn Landmarks.tag(self, window: u64) -> u64 { (window >> landmark_bits) <<% @tag_shift }

// Each lookup begins here, so the claims about work count its calls.
pub inline fn Landmarks.first_slot(self, window: u64) -> Int {
  Int((window *% golden_ratio).mul_high(u64(@entries.size)))
}

inline fn Landmarks.next_slot(self, slot: Int) -> Int {
  if slot + 1 == @entries.size { 0 } else { slot + 1 }
}
