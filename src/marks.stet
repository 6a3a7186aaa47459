// A table that says which of some numbered positions a position is, if any.
//
// Nearly every lookup misses, and a Bloom filter answers those with one read. The rest go on to a
// binary search, so an answer is exact, and no choice of positions makes a lookup slow.

import cost
import sorted
import ./plan { MarkCount }
import ./ring { Position }

// A Mark, and a word of the filter.
pub const bytes_per_mark = 12 + 4

const golden_ratio: u64 = 0x9e37_79b9_7f4a_7c15

// The position is in halves, since a u64 would pad the record to 16 bytes.
type Mark { high: u32, low: u32, number: u32 }

fn Mark.position(self) -> Position { (u64(@high) << 32) | @low }

pub type Marks { filter: List<u32>, by_position: List<Mark> }
  where filter.size == by_position.size >= 1

// Numbers `count` positions from 0, by calling `next` for each in turn. They have to differ.
pub fn Marks.new(count: MarkCount, next: fn() -> Position) -> Marks {
  claim result.size() == count

  var filter = List.filled(count, u32(0))
  var by_position = List.filled(count, Mark { high: 0, low: 0, number: 0 })
  for number in 0..count {
    position = next()
    by_position[number] = Mark {
      high: u32(position >> 32),
      low: u32.wrap(position),
      number: u32(number),
    }
  }

  // In a loop of their own, these cache misses overlap.
  for mark in by_position {
    (word, bits) = filter_bits(mark.position(), count)
    filter[word] |= bits
  }

  sorted.sort_unstable(edit by_position, (a, b) => a.position() < b.position())
  Marks { filter, by_position }
}

pub fn Marks.size(self) -> Size { @filter.size }

// Returns the number of the mark at `position`.
pub inline fn Marks.find(self, position: Position) -> u32? {
  (word, bits) = filter_bits(position, @filter.size)
  if @filter[word] & bits == bits { @search(position) } else { none }
}

// Starts to load what `find` will read.
pub inline fn Marks.prefetch(self, position: Position) {
  @filter.prefetch(filter_bits(position, @filter.size).0)
}

fn Marks.search(self, position: Position) -> u32? {
  claim cost.steps() <= 70

  mark =
    try @by_position.get(@by_position.partition_point(each_mark => each_mark.position() < position))
  if mark.position() == position { mark.number } else { none }
}

// Chooses one of the filter's words, and three bits in it. About one miss in 200 gets through.
inline fn filter_bits(position: Position, words: Size) -> (Int, u32) {
  word = (position *% golden_ratio).mul_high(u64(words))
  hash = position.mul_high(golden_ratio)
  (Int(word), bit(hash) | bit(hash >> 5) | bit(hash >> 10))
}

inline fn bit(hash: u64) -> u32 { u32(1) << (hash & 31) }
