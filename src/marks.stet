// A table that says which of some numbered positions a position is, if any.
//
// Nearly every lookup misses, and a Bloom filter answers those with one read. The rest go on to a
// binary search, so an answer is exact, and no choice of positions makes a lookup slow.

import sorted
import ./ring { Position }

// A Mark, and a word of the filter.
pub const bytes_per_mark = 12 + 4

const golden_ratio: u64 = 0x9e37_79b9_7f4a_7c15

// The position is in halves, since a u64 would pad the record to 16 bytes.
pub type Mark { high: u32, low: u32, pub readonly number: u32 }

pub inline fn Mark.new(position: Position, number: u32) -> Mark {
  claim result.position() == position and result.number == number

  Mark { high: u32(position >> 32), low: u32.wrap(position), number }
}

pub fn Mark.position(self) -> Position { (u64(@high) << 32) | @low }

pub type Marks {
  filter: List<u32>,
  by_position: List<Mark>,
  pub readonly positions: ProofOnly<List<Position>>,
} where filter.size == by_position.size and 1 <= filter.size <= 1 << 32
  claim @positions.size == @filter.size
  claim every mark in @by_position {
    @positions.get(mark.number) == mark.position() and passes(@filter, mark.position())
  }
  claim every position in @positions {
    any mark in @by_position { mark.position() == position }
  }
  claim are_in_order(@by_position)

spec fn passes(filter: [u32], position: Position) -> Bool {
  filter.size >= 1
    and filter.get(word_for(position, filter.size)) is some(word)
    and word & bits_for(position) == bits_for(position)
}

// The marks have to be numbered in order, from 0.
pub fn Marks.new(take marks: List<Mark>) -> Marks {
  require 1 <= marks.size <= 1 << 32
  proved require every at, mark in marks { mark.number == at }
  claim result.size() == (old marks).size
  claim every at, mark in old marks { result.positions[at] == mark.position() }

  spec numbered = marks[..]
  spec positions = numbered.map(mark => mark.position())

  // In a loop of their own, these cache misses overlap.
  var filter = List.filled(marks.size, u32(0))
  for at, mark in marks {
    invariant filter.size == marks.size
      and every done in 0..at { passes(filter, marks[done].position()) }

    (word, bits) = filter_bits(mark.position(), marks.size)
    filter[word] |= bits
    prove every done in 0..at { passes(filter, marks[done].position()) }
  }

  sorted.sort_unstable(edit marks, (a, b) => a.position() < b.position())
  if not is_in_order(marks) { panic("a sort puts its items in order") }

  Marks { filter, by_position: marks, positions: proof_only(positions) }
}

// The sort doesn't claim this, and the proof of a search needs it.
fn is_in_order(marks: [Mark]) -> Bool {
  claim not result or are_in_order(marks)

  for at in 1..marks.size {
    if marks[at - 1].position() > marks[at].position() { return false }
  }

  true
}

spec fn are_in_order(marks: [Mark]) -> Bool {
  every j in 0..marks.size {
    every i in 0..j { marks[i].position() <= marks[j].position() }
  }
}

pub fn Marks.size(self) -> Size {
  claim result == @positions.size and 1 <= result <= 1 << 32

  @filter.size
}

// Returns the number of the mark at `position`.
pub inline fn Marks.find(self, position: Position) -> u32? {
  claim if result is some(number) { @positions.get(number) == position }
  claim if @positions.has(position) { result is not none }

  (word, bits) = filter_bits(position, @filter.size)
  if @filter[word] & bits == bits { @search(position) } else { none }
}

// Starts to load what `find` will read.
pub inline fn Marks.prefetch(self, position: Position) {
  @filter.prefetch(filter_bits(position, @filter.size).0)
}

fn Marks.search(self, position: Position) -> u32? {
  claim if result is some(number) { @positions.get(number) == position }
  claim if @positions.has(position) { result is not none }

  mark =
    try @by_position.get(@by_position.partition_point(each_mark => each_mark.position() < position))
  if mark.position() == position { mark.number } else { none }
}

// Chooses one of the filter's words, and three bits in it. About one miss in 200 gets through.
inline fn filter_bits(position: Position, words: Size) -> (Int, u32) {
  proved require words >= 1
  claim result == (word_for(position, words), bits_for(position)) and 0 <= result.0 < words

  word = (position *% golden_ratio).mul_high(u64(words))
  hash = position.mul_high(golden_ratio)
  (Int(word), bit(hash) | bit(hash >> 5) | bit(hash >> 10))
}

spec fn word_for(position: Position, words: Int) -> Int {
  opaque
  (position *% golden_ratio) * words / (1 << 64)
}

spec fn bits_for(position: Position) -> u32 {
  opaque
  hash = position.mul_high(golden_ratio)
  bit(hash) | bit(hash >> 5) | bit(hash >> 10)
}

inline fn bit(hash: u64) -> u32 { u32(1) << (hash & 31) }
