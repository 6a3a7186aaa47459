// The bits that a ring's ticks shift out, made and scanned hundreds at a time.
//
// The next 64 bits are called a position's window, and the first `degree` of them fix the position.
// A landmark is a position whose window begins with a 0 and ten 1s, which is about one in 2,048.

import masks
import ./math/xor { fits, low_bits, unit }
import ./matrix { Matrix }
import ./pattern { all_bits }
import ./ring { Degree, Modulus, Position }

part proofs/stream

pub const landmark_bits = 11

// A block's lanes overlap, so that each landmark's bits are within one of them. The last lane is
// the next block's first.
type Block = [[u64; 8]; 2]

const lane_ticks = 64 - landmark_bits + 1
const block_ticks = 15 * lane_ticks

const bytes_per_row = 16 * 128

spec fn shifts_out_one(modulus: Modulus, position: Position, ticks: Int) -> Bool {
  has_bit(modulus.later(position, ticks), modulus.degree - 1)
}

spec fn shifted_out(modulus: Modulus, position: Position, count: Int) -> u64 {
  if count <= 0 { return 0 }
  earlier = shifted_out(modulus, position, count - 1)
  if shifts_out_one(modulus, position, count - 1) { earlier ^ unit(count - 1) } else { earlier }
}

pub spec fn window_of(modulus: Modulus, position: Position) -> u64 {
  opaque
  shifted_out(modulus, position, 64)
}

pub spec fn window_at(modulus: Modulus, origin: Position, ticks: Int) -> u64 {
  window_of(modulus, modulus.later(origin, ticks))
}

pub spec fn is_landmark(modulus: Modulus, origin: Position, ticks: Int) -> Bool {
  window_at(modulus, origin, ticks) & 0x7ff == 0x7fe
}

pub spec fn is_clear(modulus: Modulus, origin: Position, from: Int, to: Int) -> Bool {
  opaque
  every ticks in from..to { not is_landmark(modulus, origin, ticks) }
}

pub type Stream {
  pub readonly modulus: ProofOnly<Modulus>,
  to_position: ProofOnly<Matrix>,
  first_window: u64,
  to_window: Matrix,
  blocks: List<[Block; 16]>,  // A row for each four bits of a window. Their XOR is its block.
}
  claim @first_window == window_of(@modulus, 0) and has_window_columns(@modulus, @to_window, 64)
  claim reads_windows(@modulus, @to_position) and @blocks.size == @modulus.degree.ceil_div(4)
  claim every place, row in @blocks { is_row(@modulus, @to_position, row, place) }

pub fn bytes_for(degree: Degree) -> Int { degree.ceil_div(4) * bytes_per_row }

pub fn Stream.bytes(self) -> Int { @blocks.size * bytes_per_row }

pub fn Stream.new(modulus: Modulus) -> Stream {
  claim result.modulus == modulus and result.bytes() == bytes_for(modulus.degree)

  proof modulus.holds_the_basics()
  degree = modulus.degree
  first_window = window_by_ticking(modulus, 0)
  to_window = Matrix(degree, at => window_by_ticking(modulus, modulus.term(at)) ^ first_window)
  prove has_window_columns(modulus, to_window, 64)
  first_bits = Matrix(degree, at => to_window.columns[at] & all_bits(degree))
  to_position = first_bits.inverse() else panic("each bit of a position is shifted out in turn")
  proof inverse_reads_windows(modulus, first_bits, to_position)

  blocks = List.filled_by(degree.ceil_div(4), place => row_at(modulus, to_position, place))
  Stream {
    modulus: proof_only(modulus),
    to_position: proof_only(to_position),
    first_window,
    to_window,
    blocks,
  }
}

fn row_at(modulus: Modulus, to_position: Matrix, place: Int) -> [Block; 16] {
  require 0 <= place < 16
  proved require to_position.gives(modulus.degree)
  claim is_row(modulus, to_position, result, place)

  constant = block_of(modulus, to_position, 0)
  proof zeros_are_a_block(modulus, to_position)
  var row = [if place == 0 { constant } else { [[u64(0); 8]; 2] }; 16]
  for at in 0..4 {
    bit = u64(1) << (4 * place + at)
    whole = block_of(modulus, to_position, bit)
    column = sum(whole, constant)
    prove is_block(modulus, to_position, column, bit, false)
    for lower in 0..1 << at {
      invariant every done in 0..(1 << at) + lower {
        is_block(modulus, to_position, row[done], u64(done) <<% (4 * place), place == 0)
      }

      entry = sum(row[lower], column)
      proof blocks_add(
        modulus,
        to_position,
        entry,
        row[lower],
        column,
        u64(lower) <<% (4 * place),
        bit,
        place == 0,
        false,
      )
      prove u64((1 << at) + lower) <<% (4 * place) == (u64(lower) <<% (4 * place)) ^ bit
      row[(1 << at) + lower] = entry
    }
  }

  row
}

pub inline fn Stream.window(self, position: Position) -> u64 {
  claim if @modulus.holds(position) { result == window_of(@modulus, position) }

  proof if @modulus.holds(position) { @gives_window(position) }

  @to_window.apply(position) ^ @first_window
}

// The block that begins with a position's window.
pub inline fn Stream.block(self, window: u64, position: ProofOnly<Position>) -> Block {
  proved require @modulus.holds(position) and window == window_of(@modulus, position)
  claim has_lanes(@modulus, result, position)

  var block = [[u64(0); 8]; 2], rest = window
  for place, row in @blocks {
    invariant rest == xor.high_bits(window, 4 * place)
    invariant is_block(@modulus, @to_position, block, low_bits(window, 4 * place), place > 0)

    total = sum(block, row[Int(rest & 15)])
    spec digit = (rest & 15) <<% (4 * place)
    prove low_bits(window, 4 * place + 4) == low_bits(window, 4 * place) ^ digit
    proof blocks_add(
      @modulus,
      @to_position,
      total,
      block,
      row[Int(rest & 15)],
      low_bits(window, 4 * place),
      digit,
      place > 0,
      place == 0,
    )
    block = total
    rest >>= 4
  }

  proof @rows_give_block(block, position)
  block
}

// Goes through a stream's landmarks in order.
pub type Scan {
  pub readonly origin: ProofOnly<Position>,
  lanes: [u64; 16],
  pub readonly end: Int,  // The ticks to the end of the block that's in `lanes`.
  lanes_left: u16,        // A mask of the lanes that have landmarks left.
  places_done: u64,       // A mask of the landmarks that are done, in the first of those lanes.
}

pub spec fn Scan.is_in(self, modulus: Modulus) -> Bool {
  opaque
  start = @end - block_ticks
  modulus.holds(@origin)
    and @end >= 0
    and @lanes[15] == window_at(modulus, @origin, @end)
    and can_resume(modulus, @origin, start, @lanes_left, @places_done)
    and (@lanes_left == 0
      or start >= 0 and every lane in 0..16 {
        @lanes[lane] == window_at(modulus, @origin, start + lane * lane_ticks)
      })
}

// The scan has given every landmark before this tick.
pub spec fn Scan.place(self, modulus: Modulus) -> Int {
  opaque
  first_marked(modulus, @origin, @end - block_ticks, @lanes_left, @places_done)
}

pub inline fn Scan.new(stream: Stream, origin: Position) -> Scan {
  proved require stream.modulus.holds(origin)
  claim result.is_in(stream.modulus) and result.origin == origin
  claim result.place(stream.modulus) == 0 and result.end == 0

  proof stream.modulus.later_ticks_on(origin, 0)
  Scan {
    origin: proof_only(origin),
    lanes: [stream.window(origin); 16],
    end: 0,
    lanes_left: 0,
    places_done: 0,
  }
}

// Returns the ticks to the next landmark, and its window. It gives up at the end of the first block
// that covers `reach` ticks.
pub inline fn Scan.next(edit self, stream: Stream, reach: Int) -> (Int, u64)? {
  spec modulus = stream.modulus
  spec from = (old self).place(stream.modulus)
  proved require @is_in(stream.modulus)
  claim @origin == old @origin and @is_in(modulus)
  claim if result is none { is_clear(modulus, @origin, from, reach) }
  claim if result is some((ticks, window)) {
    max(0, from) <= ticks < @place(modulus)
      and ticks < @end
      and is_clear(modulus, @origin, from, ticks)
      and is_clear(modulus, @origin, ticks + 1, @place(modulus))
      and is_landmark(modulus, @origin, ticks)
      and window == window_at(modulus, @origin, ticks)
  }

  claim if result is not none { block_ticks * Stream.block.calls.size <= @end - old @end }
  claim if result is none {
    block_ticks * Stream.block.calls.size <= max(0, reach + block_ticks - old @end)
  }

  claim @end <= max(old @end, reach + block_ticks)

  if @lanes_left == 0 and not @skip_blocks(stream, reach) { return none }
  @take_landmark(proof_only(modulus))
}

inline fn Scan.take_landmark(edit self, modulus: ProofOnly<Modulus>) -> (Int, u64) {
  proved require @is_in(modulus) and @lanes_left != 0
  claim @origin == old @origin and @end == old @end and @is_in(modulus)
  claim result.0 == (old self).place(modulus)
    and 0 <= result.0 < @place(modulus)
    and result.0 < @end
  claim is_clear(modulus, @origin, result.0 + 1, @place(modulus))
  claim is_landmark(modulus, @origin, result.0)
    and result.1 == window_at(modulus, @origin, result.0)

  spec (start, mask, done) = (@end - block_ticks, @lanes_left, @places_done)
  proof {
    unfold @is_in(modulus)
    resumes_in_block(modulus, @origin, start, mask, done)
  }

  lane = @lanes_left.trailing_zeros()
  places = landmarks_in(@lanes[lane]) & ~@places_done
  @places_done = places ^ (places - 1)
  if places.is_power_of_two() {
    (@lanes_left, @places_done) = (@lanes_left & (@lanes_left - 1), 0)
  }

  proof passes_one(modulus, @origin, start, mask, done, @lanes_left, @places_done)
  place = places.trailing_zeros()
  proof lanes_give_window(modulus, @origin, start + lane * lane_ticks, place)
  window = (@lanes[lane] >> place) | (@lanes[lane + 1] <<% (lane_ticks - place))
  (@end - block_ticks + lane * lane_ticks + place, window)
}

// Moves on to a block that has a landmark, or returns false. Only that block is stored.
inline fn Scan.skip_blocks(edit self, stream: Stream, reach: Int) -> Bool {
  spec modulus = stream.modulus
  spec from = (old self).place(stream.modulus)
  proved require @is_in(stream.modulus) and @lanes_left == 0
  claim @origin == old @origin and @is_in(modulus)
  claim if result {
    @lanes_left != 0
      and from <= @place(modulus)
      and is_clear(modulus, @origin, from, @place(modulus))
  }

  claim if not result { is_clear(modulus, @origin, from, reach) }
  claim if result { block_ticks * Stream.block.calls.size <= @end - old @end }
  claim if not result {
    block_ticks * Stream.block.calls.size <= max(0, reach + block_ticks - old @end)
  }

  claim @end <= max(old @end, reach + block_ticks)

  prove from == @end and @end >= 0 and modulus.holds(@origin) and @places_done == 0
  var window = @lanes[15], start = @end
  while start < reach {
    invariant window == window_at(modulus, @origin, start)
      and is_clear(modulus, @origin, from, start)
    decreases reach + block_ticks - start

    proof modulus.later_ticks_on(@origin, start)
    block = stream.block(window, proof_only(modulus.later(@origin, start)))
    proof lanes_are_later(modulus, @origin, start, block)
    with_landmarks = lanes_with_landmarks(block)
    proof { starts_at_lane(modulus, @origin, start, with_landmarks, 0) }

    prove block[1][7] == lane_in(block, 15)
    (window, start) = (block[1][7], start + block_ticks)
    if with_landmarks == 0 { continue }

    (@lanes, @end, @lanes_left) = (flattened(block), start, with_landmarks)
    return true
  }

  false
}

inline fn lanes_with_landmarks(block: Block) -> u16 {
  claim result < 0x8000
  claim every lane in 0..15 {
    has_bit(result, lane) == (landmarks_in(lane_in(block, lane)) != 0)
  }

  masks.bitmask_x16(k => landmarks_in(block[k / 8][k % 8]) != 0) & 0x7fff
}

inline fn flattened(block: Block) -> [u64; 16] {
  claim every lane in 0..16 { result[lane] == lane_in(block, lane) }

  var lanes = [u64(0); 16]
  for half in 0..2 {
    for k in 0..8 { lanes[8 * half + k] = block[half][k] }
  }

  lanes
}

// Marks each place where a 0 and ten 1s begin.
inline fn landmarks_in(bits: u64) -> u64 {
  threes = (bits >> 1) & (bits >> 2) & (bits >> 3)
  ~bits & threes & (threes >> 3) & (threes >> 6) & (bits >> 10)
}

inline fn sum(a: Block, b: Block) -> Block {
  claim is_sum(result, a, b)

  var total = a
  for half in 0..2 {
    for k in 0..8 { total[half][k] ^= b[half][k] }
  }

  total
}

fn window_by_ticking(modulus: Modulus, position: Position) -> u64 {
  claim if modulus.holds(position) { result == window_of(modulus, position) }

  var walker = position, bits: u64 = 0
  for at in 0..64 {
    invariant if modulus.holds(position) {
      walker == modulus.later(position, at) and bits == shifted_out(modulus, position, at)
    }

    proof if modulus.holds(position) { modulus.later_ticks_on(position, at) }
    bit = (walker >> (modulus.degree - 1)) & 1
    prove bit <<% at == if has_bit(walker, modulus.degree - 1) { unit(at) } else { 0 }
    bits ^= bit <<% at
    walker = modulus.tick(walker)
  }

  bits
}

fn block_of(modulus: Modulus, to_position: Matrix, window: u64) -> Block {
  proved require to_position.gives(modulus.degree)
  claim is_block(modulus, to_position, result, window, true)

  proof modulus.holds_the_basics()
  first_bits = (window ^ window_by_ticking(modulus, 0)) & all_bits(modulus.degree)
  position = to_position.apply(first_bits)
  proof to_position.answer_fits(first_bits, modulus.degree)
  prove position == position_of(modulus, to_position, window) and modulus.holds(position)

  var walker = position, block = [[u64(0); 8]; 2]
  for lane in 0..16 {
    invariant walker == modulus.later(position, lane * lane_ticks) and modulus.holds(walker)

    block[lane / 8][lane % 8] = window_by_ticking(modulus, walker)
    for ticks in 0..lane_ticks {
      invariant walker == modulus.later(position, lane * lane_ticks + ticks)
        and modulus.holds(walker)

      proof modulus.later_ticks_on(position, lane * lane_ticks + ticks)
      walker = modulus.tick(walker)
    }
  }

  block
}
