// The bits that a ring's ticks shift out, made and scanned hundreds at a time.
//
// The next 64 bits are called a position's window, and the first `degree` of them fix the position.
// A landmark is a position whose window begins with a 0 and ten 1s, which is about one in 2,048.

import cost
import masks
import ./matrix { Matrix }
import ./pattern { all_bits }
import ./ring { Degree, Modulus, Position }

pub const landmark_bits = 11

// A block's lanes overlap, so that each landmark's bits are within one of them. The last lane is
// the next block's first.
type Block = [[u64; 8]; 2]

const lane_ticks = 64 - landmark_bits + 1
const block_ticks = 15 * lane_ticks

const bytes_per_row = 16 * 128

pub type Stream {
  first_window: u64,
  to_window: Matrix,
  blocks: List<[Block; 16]>,  // A row for each four bits of a window. Their XOR is its block.
}
  claim @blocks.size <= 16

pub fn bytes_for(degree: Degree) -> Int { degree.ceil_div(4) * bytes_per_row }

pub fn Stream.bytes(self) -> Int { @blocks.size * bytes_per_row }

pub fn Stream.new(modulus: Modulus) -> Stream {
  degree = modulus.degree
  first_window = window_by_ticking(modulus, 0)
  to_window = Matrix(degree, at => window_by_ticking(modulus, u64(1) << at) ^ first_window)
  first_bits = Matrix(degree, at => to_window.apply(u64(1) << at) & all_bits(degree))
  to_position = first_bits.inverse() else panic("each bit of a position is shifted out in turn")

  constant = block_by_ticking(modulus, to_position.apply(first_window))
  var blocks = List.filled(degree.ceil_div(4), [[[u64(0); 8]; 2]; 16])
  blocks[0][0] = constant
  for at in 0..4 * blocks.size {
    position = to_position.apply(first_window ^ (u64(1) << at))
    column = sum(block_by_ticking(modulus, position), constant)
    edit row = blocks[at / 4]
    for lower in 0..1 << (at % 4) { row[(1 << (at % 4)) + lower] = sum(row[lower], column) }
  }

  Stream { first_window, to_window, blocks }
}

pub inline fn Stream.window(self, position: Position) -> u64 {
  @to_window.apply(position) ^ @first_window
}

// Goes through a stream's landmarks in order.
pub type Scan {
  lanes: [u64; 16],
  pub readonly end: Int,  // The ticks to the end of the block that's in `lanes`.
  lanes_left: u16,        // A mask of the lanes that have landmarks left.
  places_done: u64,       // A mask of the landmarks that are done, in the first of those lanes.
}

pub inline fn Scan.new(window: u64) -> Scan {
  Scan { lanes: [window; 16], end: 0, lanes_left: 0, places_done: 0 }
}

// Returns the ticks to the next landmark, and its window. It gives up at the end of the first block
// that covers `reach` ticks.
pub inline fn Scan.next(edit self, stream: Stream, reach: Int) -> (Int, u64)? {
  // A block of 810 ticks takes at most 17 steps.
  claim if result is not none { 40 * cost.steps() <= @end - old @end }
  claim if result is none { 40 * cost.steps() <= max(0, reach + block_ticks - old @end) }
  claim @end <= max(old @end, reach + block_ticks)

  if @lanes_left == 0 and not @skip_blocks(stream, reach) { return none }

  lane = @lanes_left.trailing_zeros()
  places = landmarks_in(@lanes[lane]) & ~@places_done
  @places_done = places ^ (places - 1)
  if places.is_power_of_two() {
    (@lanes_left, @places_done) = (@lanes_left & (@lanes_left - 1), 0)
  }

  place = places.trailing_zeros()
  window = (@lanes[lane] >> place) | (@lanes[lane + 1] <<% (lane_ticks - place))
  (@end - block_ticks + lane * lane_ticks + place, window)
}

// Moves on to a block that has a landmark, or returns false. Only that block is stored.
inline fn Scan.skip_blocks(edit self, stream: Stream, reach: Int) -> Bool {
  var window = @lanes[15]
  for start in @end..reach by block_ticks {
    invariant 40 * cost.steps() <= start - @end

    var block = [[u64(0); 8]; 2]
    for row in stream.blocks {
      block = sum(block, row[Int(window & 15)])
      window >>= 4
    }

    window = block[1][7]
    with_landmarks = masks.bitmask_x16(k => landmarks_in(block[k / 8][k % 8]) != 0) & 0x7fff
    if with_landmarks == 0 { continue }

    for half in 0..2 {
      for k in 0..8 { @lanes[8 * half + k] = block[half][k] }
    }

    (@end, @lanes_left) = (start + block_ticks, with_landmarks)
    return true
  }

  false
}

// Marks each place where a 0 and ten 1s begin.
inline fn landmarks_in(bits: u64) -> u64 {
  threes = (bits >> 1) & (bits >> 2) & (bits >> 3)
  ~bits & threes & (threes >> 3) & (threes >> 6) & (bits >> 10)
}

inline fn sum(a: Block, b: Block) -> Block {
  var total = a
  for half in 0..2 {
    for k in 0..8 { total[half][k] ^= b[half][k] }
  }

  total
}

fn window_by_ticking(modulus: Modulus, position: Position) -> u64 {
  var walker = position
  shift_out(modulus, edit walker, 64)
}

fn block_by_ticking(modulus: Modulus, position: Position) -> Block {
  var walker = position, block = [[u64(0); 8]; 2]
  var window = shift_out(modulus, edit walker, 64)
  for lane in 0..16 {
    block[lane / 8][lane % 8] = window
    window =
      (window >> lane_ticks) | (shift_out(modulus, edit walker, lane_ticks) << (64 - lane_ticks))
  }

  block
}

fn shift_out(modulus: Modulus, edit walker: Position, count: Int) -> u64 {
  var bits: u64 = 0
  for at in 0..count {
    bits |= (walker >> (modulus.degree - 1)) << at
    walker = modulus.tick(walker)
  }

  bits
}
