// The bits that a ring's ticks shift out, made and scanned hundreds at a time.
//
// The next 64 bits are called a position's window, and the first `degree` of them fix the position.
// A landmark is a position whose window begins with a 0 and ten 1s, which is about one in 2,048.

import masks
import ./matrix { Matrix }
import ./pattern { all_bits }
import ./ring { Degree, Modulus, Position }

pub const landmark_bits = 11

// A block's lanes overlap, so that each landmark's bits are within one of them. The last lane is
// the next block's first.
type Block = [[u64; 8]; 2]

const lane_ticks = 64 - landmark_bits + 1
const block_ticks = 15 * lane_ticks

const bytes_per_row = 16 * 128

pub type Stream {
  first_window: u64,
  to_window: Matrix,
  blocks: List<[Block; 16]>,  // A row for each four bits of a window. Their XOR is its block.
}

pub fn bytes_for(degree: Degree) -> Int { degree.ceil_div(4) * bytes_per_row }

pub fn Stream.bytes(self) -> Int { @blocks.size * bytes_per_row }

pub fn Stream.new(modulus: Modulus) -> Stream {
  degree = modulus.degree
  first_window = window_by_ticking(modulus, 0)
  to_window = Matrix(degree, at => window_by_ticking(modulus, u64(1) << at) ^ first_window)
  first_bits = Matrix(degree, at => to_window.apply(u64(1) << at) & all_bits(degree))
  to_position = first_bits.inverse() else panic("each bit of a position is shifted out in turn")

  constant = block_by_ticking(modulus, to_position.apply(first_window))
  var blocks = List.filled(degree.ceil_div(4), [[[u64(0); 8]; 2]; 16])
  blocks[0][0] = constant
  for at in 0..4 * blocks.size {
    position = to_position.apply(first_window ^ (u64(1) << at))
    column = sum(block_by_ticking(modulus, position), constant)
    edit row = blocks[at / 4]
    for lower in 0..1 << (at % 4) { row[(1 << (at % 4)) + lower] = sum(row[lower], column) }
  }

  Stream { first_window, to_window, blocks }
}

pub inline fn Stream.window(self, position: Position) -> u64 {
  @to_window.apply(position) ^ @first_window
}

// Gives `answer` the ticks to each landmark and its window, in order, until it has an answer. This
// covers at least the first `reach` ticks from `window`.
pub inline fn Stream.scan(self, window: u64, reach: Int, answer: fn(Int, u64) -> Int?) -> Int? {
  var next = window, lanes = [u64(0); 16]
  for ticks in 0..reach by block_ticks {
    var block = [[u64(0); 8]; 2]
    for row in @blocks {
      block = sum(block, row[Int(next & 15)])
      next >>= 4
    }

    for half in 0..2 {
      for k in 0..8 { lanes[8 * half + k] = block[half][k] }
    }

    var with_landmarks = masks.bitmask_x16(k => landmarks_in(lanes[k]) != 0) & 0x7fff
    while with_landmarks != 0 {
      decreases with_landmarks

      lane = with_landmarks.trailing_zeros()
      var places = landmarks_in(lanes[lane])
      while places != 0 {
        decreases places

        place = places.trailing_zeros()
        found = (lanes[lane] >> place) | (lanes[lane + 1] <<% (lane_ticks - place))
        if answer(ticks + lane * lane_ticks + place, found) is some(given) { return given }
        places &= places - 1
      }

      with_landmarks &= with_landmarks - 1
    }

    next = lanes[15]
  }

  none
}

// Marks each place where a 0 and ten 1s begin.
inline fn landmarks_in(bits: u64) -> u64 {
  threes = (bits >> 1) & (bits >> 2) & (bits >> 3)
  ~bits & threes & (threes >> 3) & (threes >> 6) & (bits >> 10)
}

inline fn sum(a: Block, b: Block) -> Block {
  var total = a
  for half in 0..2 {
    for k in 0..8 { total[half][k] ^= b[half][k] }
  }

  total
}

fn window_by_ticking(modulus: Modulus, position: Position) -> u64 {
  var walker = position
  shift_out(modulus, edit walker, 64)
}

fn block_by_ticking(modulus: Modulus, position: Position) -> Block {
  var walker = position, block = [[u64(0); 8]; 2]
  var window = shift_out(modulus, edit walker, 64)
  for lane in 0..16 {
    block[lane / 8][lane % 8] = window
    window =
      (window >> lane_ticks) | (shift_out(modulus, edit walker, lane_ticks) << (64 - lane_ticks))
  }

  block
}

fn shift_out(modulus: Modulus, edit walker: Position, count: Int) -> u64 {
  var bits: u64 = 0
  for at in 0..count {
    bits |= (walker >> (modulus.degree - 1)) << at
    walker = modulus.tick(walker)
  }

  bits
}
