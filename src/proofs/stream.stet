part of stream

proof fn bit_shifted_out(modulus: Modulus, position: Position, count: Int, at: Int) {
  require 0 <= count <= 64, 0 <= at < 64
  claim has_bit(shifted_out(modulus, position, count), at)
    == (at < count and shifts_out_one(modulus, position, at))

  if count == 0 { return }
  bit_shifted_out(modulus, position, count - 1, at)
  xor.bits_add(shifted_out(modulus, position, count - 1), unit(count - 1), at)
  xor.bit_of_unit(count - 1, at)
}

proof fn window_bit(modulus: Modulus, position: Position, at: Int) {
  require 0 <= at < 64
  claim has_bit(window_of(modulus, position), at) == shifts_out_one(modulus, position, at)

  bit_shifted_out(modulus, position, 64, at)
}

// Some ticks later, a window has lost its first bits.
proof fn window_slides(modulus: Modulus, position: Position, ticks: Int) {
  require modulus.holds(position), 0 <= ticks < 64

  spec now = window_of(modulus, position)
  spec later = window_of(modulus, modulus.later(position, ticks))
  claim now >> ticks == low_bits(later, 64 - ticks)

  prove every at in 0..64 {
    has_bit(now >> ticks, at) == has_bit(low_bits(later, 64 - ticks), at)
  } by {
    xor.bit_of_shift(now, ticks, at)
    xor.bit_of_low_bits(later, 64 - ticks, at)
    window_bit(modulus, modulus.later(position, ticks), at)
    modulus.later_adds(position, ticks, at)
    if at + ticks < 64 { window_bit(modulus, position, at + ticks) }
  }

  xor.same_bits(now >> ticks, low_bits(later, 64 - ticks), 64)
}

proof fn window_is_affine(modulus: Modulus, a: Position, b: Position, c: Position) {
  spec sum = window_of(modulus, a) ^ window_of(modulus, b) ^ window_of(modulus, c)
  claim window_of(modulus, a ^ b ^ c) == sum

  prove every at in 0..64 {
    has_bit(window_of(modulus, a ^ b ^ c), at) == has_bit(sum, at)
  } by {
    window_bit(modulus, a, at)
    window_bit(modulus, b, at)
    window_bit(modulus, c, at)
    modulus.later_is_affine(a, b, c, at)
  }
}

// What a position adds to the first window.
spec fn window_change(modulus: Modulus, position: Position) -> u64 {
  opaque
  window_of(modulus, position) ^ window_of(modulus, 0)
}

proof fn window_changes_add(modulus: Modulus, a: Position, b: Position) {
  claim window_change(modulus, a ^ b) == window_change(modulus, a) ^ window_change(modulus, b)

  window_is_affine(modulus, a, b, 0)
  prove a ^ b ^ 0 == a ^ b
}

spec fn has_window_columns(modulus: Modulus, matrix: Matrix, bits: Int) -> Bool {
  matrix.width == modulus.degree and every at in 0..modulus.degree {
    matrix.columns[at] == low_bits(window_change(modulus, unit(at)), bits)
  }
}

proof fn gives_window(modulus: Modulus, matrix: Matrix, bits: Int, position: Position) {
  require 0 <= bits <= 64, has_window_columns(modulus, matrix, bits), modulus.holds(position)
  claim matrix.value(position) == low_bits(window_change(modulus, position), bits)

  prove every a: u64 {
    every b: u64 {
      low_bits(window_change(modulus, a ^ b), bits)
        == low_bits(window_change(modulus, a), bits) ^ low_bits(window_change(modulus, b), bits)
    }
  } by {
    window_changes_add(modulus, a, b)
    xor.low_bits_add(window_change(modulus, a), window_change(modulus, b), bits)
  }

  matrix.is_function(input => low_bits(window_change(modulus, input), bits), position)
}

// The position that a window's first bits fix.
spec fn position_of(modulus: Modulus, to_position: Matrix, window: u64) -> Position {
  opaque
  to_position.value(low_bits(window ^ window_of(modulus, 0), modulus.degree))
}

spec fn reads_windows(modulus: Modulus, to_position: Matrix) -> Bool {
  opaque
  every position: Position {
    if modulus.holds(position) {
      position_of(modulus, to_position, window_of(modulus, position)) == position
    }
  }
}

proof fn inverse_reads_windows(modulus: Modulus, first_bits: Matrix, to_position: Matrix) {
  require has_window_columns(modulus, first_bits, modulus.degree), to_position.undoes(first_bits)
  claim reads_windows(modulus, to_position)

  prove every position: Position {
    if modulus.holds(position) {
      position_of(modulus, to_position, window_of(modulus, position)) == position
    }
  } by {
    gives_window(modulus, first_bits, modulus.degree, position)
  }
}

proof fn first_bits_fix_position(modulus: Modulus, to_position: Matrix, a: u64, b: u64) {
  require low_bits(a, modulus.degree) == low_bits(b, modulus.degree)
  claim position_of(modulus, to_position, a) == position_of(modulus, to_position, b)

  xor.low_bits_add(a, window_of(modulus, 0), modulus.degree)
  xor.low_bits_add(b, window_of(modulus, 0), modulus.degree)
}

pub proof fn Stream.tells_apart(self, a: Position, b: Position) {
  require @modulus.holds(a), @modulus.holds(b)
  require low_bits(window_of(@modulus, a), @modulus.degree)
    == low_bits(window_of(@modulus, b), @modulus.degree)
  claim a == b

  first_bits_fix_position(@modulus, @to_position, window_of(@modulus, a), window_of(@modulus, b))
}

// One lane of the block that begins with a window.
spec fn lane_of(modulus: Modulus, to_position: Matrix, window: u64, lane: Int) -> u64 {
  opaque
  window_at(modulus, position_of(modulus, to_position, window), lane * lane_ticks)
}

proof fn lanes_are_affine(modulus: Modulus, to_position: Matrix, a: u64, b: u64, lane: Int) {
  claim lane_of(modulus, to_position, a ^ b, lane)
    == lane_of(modulus, to_position, a, lane)
      ^ lane_of(modulus, to_position, b, lane)
      ^ lane_of(modulus, to_position, 0, lane)

  (first, degree, ticks) = (window_of(modulus, 0), modulus.degree, lane * lane_ticks)
  (of_a, of_b, of_zero) =
    (low_bits(a ^ first, degree), low_bits(b ^ first, degree), low_bits(0 ^ first, degree))
  prove low_bits(a ^ b ^ first, degree) == of_a ^ of_b ^ of_zero
  to_position.adds(of_a ^ of_b, of_zero)
  (at_a, at_b, at_zero) = (
    position_of(modulus, to_position, a),
    position_of(modulus, to_position, b),
    position_of(modulus, to_position, 0),
  )
  modulus.later_is_affine(at_a, at_b, at_zero, ticks)
  window_is_affine(
    modulus,
    modulus.later(at_a, ticks),
    modulus.later(at_b, ticks),
    modulus.later(at_zero, ticks),
  )
}

spec fn lane_in(block: Block, lane: Int) -> u64 {
  require 0 <= lane < 16

  block[lane / 8][lane % 8]
}

// Whether a block is that of a window. If it isn't whole, the block of 0 is left out of it.
spec fn is_block(
  modulus: Modulus,
  to_position: Matrix,
  block: Block,
  window: u64,
  is_whole: Bool,
) -> Bool {
  opaque
  every lane in 0..16 {
    lane_in(block, lane)
      == lane_of(modulus, to_position, window, lane)
        ^ if is_whole { 0 } else { lane_of(modulus, to_position, 0, lane) }
  }
}

spec fn is_sum(total: Block, a: Block, b: Block) -> Bool {
  opaque
  every lane in 0..16 { lane_in(total, lane) == lane_in(a, lane) ^ lane_in(b, lane) }
}

proof fn blocks_add(
  modulus: Modulus,
  to_position: Matrix,
  total: Block,
  a: Block,
  b: Block,
  of_a: u64,
  of_b: u64,
  is_a_whole: Bool,
  is_b_whole: Bool,
) {
  require is_block(modulus, to_position, a, of_a, is_a_whole),
    is_block(modulus, to_position, b, of_b, is_b_whole),
    is_sum(total, a, b)
  claim is_block(modulus, to_position, total, of_a ^ of_b, is_a_whole != is_b_whole)

  prove every lane in 0..16 {
    lane_in(total, lane)
      == lane_of(modulus, to_position, of_a ^ of_b, lane)
        ^ if is_a_whole != is_b_whole { 0 } else { lane_of(modulus, to_position, 0, lane) }
  } by {
    lanes_are_affine(modulus, to_position, of_a, of_b, lane)
    zero = lane_of(modulus, to_position, 0, lane)
    prove lane_in(a, lane)
      == lane_of(modulus, to_position, of_a, lane) ^ if is_a_whole { 0 } else { zero }
    prove lane_in(b, lane)
      == lane_of(modulus, to_position, of_b, lane) ^ if is_b_whole { 0 } else { zero }
    prove lane_in(total, lane) == lane_in(a, lane) ^ lane_in(b, lane)
  }
}

proof fn zeros_are_a_block(modulus: Modulus, to_position: Matrix) {
  claim is_block(modulus, to_position, [[0; 8]; 2], 0, false)
}

spec fn has_lanes(modulus: Modulus, block: Block, position: Position) -> Bool {
  opaque
  every lane in 0..16 {
    lane_in(block, lane) == window_at(modulus, position, lane * lane_ticks)
  }
}

proof fn whole_block_has_lanes(modulus: Modulus, to_position: Matrix, block: Block, window: u64) {
  claim is_block(modulus, to_position, block, window, true)
    == has_lanes(modulus, block, position_of(modulus, to_position, window))
}

// The first row has the block of 0 in each of its entries, and the others don't.
spec fn is_row(modulus: Modulus, to_position: Matrix, row: [Block; 16], place: Int) -> Bool {
  0 <= place < 16 and every digit in 0..16 {
    is_block(modulus, to_position, row[digit], u64(digit) <<% (4 * place), place == 0)
  }
}

proof fn Stream.rows_give_block(self, block: Block, position: Position) {
  spec window = low_bits(window_of(@modulus, position), 4 * @blocks.size)

  require @modulus.holds(position), is_block(@modulus, @to_position, block, window, true)

  claim has_lanes(@modulus, block, position)

  first_bits_fix_position(@modulus, @to_position, window, window_of(@modulus, position))
  prove position_of(@modulus, @to_position, window_of(@modulus, position)) == position
  whole_block_has_lanes(@modulus, @to_position, block, window)
}

// A lane shows whether each of its ticks is a landmark.
proof fn lane_shows_landmark(modulus: Modulus, origin: Position, start: Int, place: Int) {
  require modulus.holds(origin), start >= 0, 0 <= place < 64
  claim has_bit(landmarks_in(window_at(modulus, origin, start)), place)
    == (place < lane_ticks and is_landmark(modulus, origin, start + place))

  modulus.later_adds(origin, start, place)
  window_slides(modulus, modulus.later(origin, start), place)
  marks_landmarks(
    window_at(modulus, origin, start),
    window_at(modulus, origin, start + place),
    place,
  )
}

proof fn marks_landmarks(lane: u64, window: u64, place: Int) {
  require 0 <= place < 64, lane >> place == low_bits(window, 64 - place)
  claim has_bit(landmarks_in(lane), place) == (place < lane_ticks and window & 0x7ff == 0x7fe) by {
    cases place
  }
}

proof fn lanes_give_window(modulus: Modulus, origin: Position, start: Int, place: Int) {
  require modulus.holds(origin), start >= 0, 0 <= place < lane_ticks

  spec lane = window_at(modulus, origin, start)
  spec next = window_at(modulus, origin, start + lane_ticks)
  claim (lane >> place) | (next <<% (lane_ticks - place))
    == window_at(modulus, origin, start + place)

  modulus.later_adds(origin, start, place)
  modulus.later_adds(origin, start + place, lane_ticks - place)
  window_slides(modulus, modulus.later(origin, start), place)
  window_slides(modulus, modulus.later(origin, start + place), lane_ticks - place)
  joins_lanes(lane, window_at(modulus, origin, start + place), next, place)
}

proof fn joins_lanes(lane: u64, window: u64, next: u64, place: Int) {
  require 0 <= place < lane_ticks, lane >> place == low_bits(window, 64 - place)
  require window >> (lane_ticks - place) == low_bits(next, 64 - (lane_ticks - place))
  claim (lane >> place) | (next <<% (lane_ticks - place)) == window
}

pub proof fn landmarks_stay_apart(modulus: Modulus, origin: Position, first: Int, second: Int) {
  require modulus.holds(origin),
    0 <= first < second,
    is_landmark(modulus, origin, first),
    is_landmark(modulus, origin, second)
  claim second - first >= landmark_bits

  if second - first >= landmark_bits { return }
  modulus.later_adds(origin, first, second - first)
  window_slides(modulus, modulus.later(origin, first), second - first)
  cannot_overlap(
    window_at(modulus, origin, first),
    window_at(modulus, origin, second),
    second - first,
  )
}

proof fn cannot_overlap(first: u64, second: u64, gap: Int) {
  require 0 < gap < landmark_bits, first >> gap == low_bits(second, 64 - gap)
  claim first & 0x7ff != 0x7fe or second & 0x7ff != 0x7fe by { cases gap }
}

// The places of a lane that aren't marked have no landmarks.
proof fn unmarked_is_clear(modulus: Modulus, origin: Position, start: Int, from: Int, to: Int) {
  require modulus.holds(origin), start >= 0, 0 <= from <= to <= lane_ticks
  require every place in from..to {
    not has_bit(landmarks_in(window_at(modulus, origin, start)), place)
  }

  claim is_clear(modulus, origin, start + from, start + to)

  prove every ticks in start + from..start + to { not is_landmark(modulus, origin, ticks) } by {
    lane_shows_landmark(modulus, origin, start, ticks - start)
  }
}

pub proof fn clear_parts_join(modulus: Modulus, origin: Position, from: Int, middle: Int, to: Int) {
  require is_clear(modulus, origin, from, middle), is_clear(modulus, origin, middle, to)
  claim is_clear(modulus, origin, from, to)
}

// Whether the lanes from `first` on are marked just if they have landmarks.
spec fn marks_lanes(modulus: Modulus, origin: Position, start: Int, mask: u16, first: Int) -> Bool {
  opaque
  mask < 0x8000 and every lane in 0..15 {
    has_bit(mask, lane)
      == (lane >= first
        and landmarks_in(window_at(modulus, origin, start + lane * lane_ticks)) != 0)
  }
}

// The ticks to the first landmark that isn't done in the lanes of a mask, or else to their end.
spec fn first_marked(modulus: Modulus, origin: Position, start: Int, mask: u16, done: u64) -> Int {
  if mask == 0 { return start + block_ticks }
  lane_start = start + mask.trailing_zeros() * lane_ticks
  lane_start + (landmarks_in(window_at(modulus, origin, lane_start)) & ~done).trailing_zeros()
}

proof fn lanes_are_clear(modulus: Modulus, origin: Position, start: Int, from: Int, to: Int) {
  require modulus.holds(origin), start >= 0, 0 <= from <= to <= 15
  require every lane in from..to {
    landmarks_in(window_at(modulus, origin, start + lane * lane_ticks)) == 0
  }

  decreases to
  claim is_clear(modulus, origin, start + from * lane_ticks, start + to * lane_ticks)

  if from == to { return }
  lanes_are_clear(modulus, origin, start, from, to - 1)
  last = start + (to - 1) * lane_ticks
  unmarked_is_clear(modulus, origin, last, 0, lane_ticks)
}

spec fn first_lane(mask: u16) -> Int {
  if mask == 0 { 15 } else { mask.trailing_zeros() }
}

proof fn first_lane_is_lowest(mask: u16, lane: Int) {
  require mask < 0x8000, 0 <= lane < 15
  claim 0 <= first_lane(mask) <= 15 and (mask == 0) == (first_lane(mask) == 15)
  claim if lane <= first_lane(mask) { has_bit(mask, lane) == (lane == first_lane(mask)) }
  claim if mask != 0 {
    mask & (mask -% 1) < 0x8000
      and has_bit(mask & (mask -% 1), lane) == (has_bit(mask, lane) and lane > first_lane(mask))
  }
}

// Whether a scan can go on from these masks: the first lane has a landmark left, and all that
// are done come before the rest.
spec fn can_resume(modulus: Modulus, origin: Position, start: Int, mask: u16, done: u64) -> Bool {
  opaque
  if mask == 0 { return done == 0 }
  marks_lanes(modulus, origin, start, mask, first_lane(mask))
    and done & (done +% 1) == 0
    and landmarks_in(window_at(modulus, origin, start + first_lane(mask) * lane_ticks)) & ~done != 0
}

proof fn starts_at_lane(modulus: Modulus, origin: Position, start: Int, mask: u16, first: Int) {
  require modulus.holds(origin),
    start >= 0,
    0 <= first <= 15,
    marks_lanes(modulus, origin, start, mask, first)

  spec next = first_marked(modulus, origin, start, mask, 0)
  claim can_resume(modulus, origin, start, mask, 0)
  claim start + first * lane_ticks <= next
    and is_clear(modulus, origin, start + first * lane_ticks, next)

  lane = first_lane(mask)
  lanes_are_clear(modulus, origin, start, first, lane)
  if mask == 0 { return }

  prove marks_lanes(modulus, origin, start, mask, lane)
  lane_start = start + lane * lane_ticks
  places = landmarks_in(window_at(modulus, origin, lane_start))
  xor.lowest_bit(places)
  unmarked_is_clear(modulus, origin, lane_start, 0, places.trailing_zeros())
  clear_parts_join(modulus, origin, start + first * lane_ticks, lane_start, next)
}

proof fn takes_lowest_place(marked: u64, done: u64) {
  require done & (done +% 1) == 0, marked & ~done != 0

  spec places = marked & ~done
  spec now_done = places ^ (places -% 1)
  spec place = places.trailing_zeros()
  claim place < 64 and has_bit(marked, place) and now_done & (now_done +% 1) == 0
  claim places.is_power_of_two() == (marked & ~now_done == 0)
  claim (marked & ~now_done).trailing_zeros() > place
  claim every other in 0..64 {
    if place < other < (marked & ~now_done).trailing_zeros() { not has_bit(marked, other) }
  }
}

// What `Scan.next` does to its masks passes just one landmark.
proof fn passes_one(
  modulus: Modulus,
  origin: Position,
  start: Int,
  mask: u16,
  done: u64,
  new_mask: u16,
  new_done: u64,
) {
  require modulus.holds(origin),
    start >= 0,
    mask != 0,
    can_resume(modulus, origin, start, mask, done)

  spec places =
    landmarks_in(window_at(modulus, origin, start + mask.trailing_zeros() * lane_ticks)) & ~done

  require new_mask == if places.is_power_of_two() { mask & (mask -% 1) } else { mask }
  require new_done == if places.is_power_of_two() { 0 } else { places ^ (places -% 1) }

  spec met = first_marked(modulus, origin, start, mask, done)
  spec next = first_marked(modulus, origin, start, new_mask, new_done)
  claim places.trailing_zeros() < lane_ticks and is_landmark(modulus, origin, met)
  claim can_resume(modulus, origin, start, new_mask, new_done)
  claim met < next and is_clear(modulus, origin, met + 1, next)

  lane = first_lane(mask)
  lane_start = start + lane * lane_ticks
  marked = landmarks_in(window_at(modulus, origin, lane_start))
  place = places.trailing_zeros()
  prove marks_lanes(modulus, origin, start, mask, lane) and mask < 0x8000
  first_lane_is_lowest(mask, 0)
  takes_lowest_place(marked, done)
  lane_shows_landmark(modulus, origin, lane_start, place)
  if places.is_power_of_two() {
    prove every other in 0..15 {
      has_bit(new_mask, other) == (has_bit(mask, other) and other > lane)
    }

    prove marks_lanes(modulus, origin, start, new_mask, lane + 1)
    starts_at_lane(modulus, origin, start, new_mask, lane + 1)
    unmarked_is_clear(modulus, origin, lane_start, place + 1, lane_ticks)
  } else {
    next_place = (marked & ~new_done).trailing_zeros()
    unmarked_is_clear(modulus, origin, lane_start, place + 1, next_place)
  }
}

proof fn resumes_in_block(modulus: Modulus, origin: Position, start: Int, mask: u16, done: u64) {
  require modulus.holds(origin), start >= 0, can_resume(modulus, origin, start, mask, done)
  claim mask < 0x8000 and (mask != 0 or done == 0)
  claim if mask != 0 {
    mask.trailing_zeros() < 15
      and landmarks_in(window_at(modulus, origin, start + mask.trailing_zeros() * lane_ticks))
          & ~done
        != 0
  }
}

proof fn lanes_are_later(modulus: Modulus, origin: Position, start: Int, block: Block) {
  require modulus.holds(origin), start >= 0, has_lanes(modulus, block, modulus.later(origin, start))
  claim every lane in 0..16 {
    lane_in(block, lane) == window_at(modulus, origin, start + lane * lane_ticks)
  } by {
    modulus.later_adds(origin, start, lane * lane_ticks)
  }
}

proof fn Stream.gives_window(self, position: Position) {
  require @modulus.holds(position)
  claim @to_window.value(position) ^ @first_window == window_of(@modulus, position)

  gives_window(@modulus, @to_window, 64, position)
}

pub proof fn clear_from_later(modulus: Modulus, origin: Position, gap: Int, lead: Int) {
  require modulus.holds(origin), gap >= 0, is_clear(modulus, modulus.later(origin, gap), 0, lead)
  claim is_clear(modulus, origin, gap, gap + lead)

  prove every ticks in gap..gap + lead { not is_landmark(modulus, origin, ticks) } by {
    modulus.later_adds(origin, gap, ticks - gap)
  }
}
