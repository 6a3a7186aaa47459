// A table that says which of some numbered positions a position is, if any.
//
// Nearly every lookup misses, and a Bloom filter answers those with one read. The rest go on to a
// binary search, so an answer is exact, and no choice of positions makes a lookup slow.

import sorted
import ./effort
import ./plan { Share, Stride }
import ./ring { Modulus, Position, Ring }

// A Mark, and a word of the filter. A table that's short of room may have fewer words than marks.
pub const bytes_per_mark = 12 + bytes_per_word
pub const bytes_per_word = 4

const golden_ratio: u64 = 0x9e37_79b9_7f4a_7c15

const max_cached_marks = 1 << 19
const scout_lead = 32

// The position is in halves, since a u64 would pad the record to 16 bytes.
pub type Mark { high: u32, low: u32, pub readonly number: u32 }

pub inline fn Mark.new(position: Position, number: u32) -> Mark {
  claim result.position() == position and result.number == number

  Mark { high: u32(position >> 32), low: u32.wrap(position), number }
}

pub fn Mark.position(self) -> Position { (u64(@high) << 32) | @low }

pub type Marks {
  filter: List<u32>,
  by_position: List<Mark>,
  pub readonly positions: ProofOnly<List<Position>>,
} where 1 <= filter.size <= by_position.size <= 1 << 32
  claim @positions.size == @by_position.size
  claim every mark in @by_position {
    @positions.get(mark.number) == mark.position() and passes(@filter, mark.position())
  }
  claim every position in @positions {
    any mark in @by_position { mark.position() == position }
  }
  claim are_in_order(@by_position)

spec fn passes(filter: [u32], position: Position) -> Bool {
  filter.size >= 1
    and filter.get(word_for(position, filter.size)) is some(word)
    and word & bits_for(position) == bits_for(position)
}

// The marks have to be numbered in order, from 0.
pub fn Marks.new(take marks: List<Mark>, words: Size) -> Marks {
  require 1 <= words <= marks.size <= 1 << 32
  proved require every at, mark in marks { mark.number == at }
  claim result.size() == (old marks).size and result.bytes() == bytes_for((old marks).size, words)
  claim every at, mark in old marks { result.positions[at] == mark.position() }

  spec numbered = marks[..]
  spec positions = numbered.map(mark => mark.position())

  // In a loop of their own, these cache misses overlap.
  var filter = List.filled(words, u32(0))
  for at, mark in marks {
    (word, bits) = filter_bits(mark.position(), words)
    filter[word] |= bits
    prove every done in 0..at { passes(filter, marks[done].position()) }
  }

  sorted.sort_unstable(edit marks, (a, b) => a.position() < b.position())
  if not is_in_order(marks) { panic("a sort puts its items in order") }

  Marks { filter, by_position: marks, positions: proof_only(positions) }
}

// Marks the position after `first` ticks, and then one for each giant step of a share's stride.
pub fn Marks.spaced(ring: Ring, first: u64, share: Share, words: Size) -> Marks {
  claim result.size() == share.marks and result.bytes() == bytes_for(share.marks, words)
  claim every number, position in result.positions {
    position == ring.modulus.after(first + number * share.stride)
  }

  Marks(giant_steps_in(ring, first, share), words)
}

fn giant_steps_in(ring: Ring, first: u64, share: Share) -> List<Mark> {
  claim result.size == share.marks
  claim every at, mark in result {
    mark.number == at and mark.position() == ring.modulus.after(first + at * share.stride)
  }

  giant_step = ring.after(u64(share.stride))
  var marks = List.filled(share.marks, Mark(0, 0)), position = ring.after(first)
  for number in 0..share.marks {
    invariant position == ring.modulus.after(first + number * share.stride)
      and ring.modulus.holds(position)

    marks[number] = Mark(position, u32(number))
    proof ring.modulus.multiples_add(1, first + number * share.stride, share.stride)
    position = ring.add(position, giant_step)
  }

  marks
}

// The sort doesn't claim this, and the proof of a search needs it.
fn is_in_order(marks: [Mark]) -> Bool {
  claim not result or are_in_order(marks)

  for at in 1..marks.size {
    if marks[at - 1].position() > marks[at].position() { return false }
  }

  true
}

spec fn are_in_order(marks: [Mark]) -> Bool {
  every j in 0..marks.size {
    every i in 0..j { marks[i].position() <= marks[j].position() }
  }
}

pub fn Marks.size(self) -> Size {
  claim result == @positions.size and 1 <= result <= 1 << 32

  @by_position.size
}

pub fn Marks.bytes(self) -> Int { bytes_for(@by_position.size, @filter.size) }

pub fn bytes_for(marks: Size, words: Size) -> Int {
  marks * bytes_per_mark - (marks - words) * bytes_per_word
}

// Returns the number of the mark at `position`.
pub inline fn Marks.find(self, position: Position) -> u32? {
  claim if result is some(number) { @positions.get(number) == position }
  claim if @positions.has(position) { result is not none }

  (word, bits) = filter_bits(position, @filter.size)
  if @filter[word] & bits == bits { @search(position) } else { none }
}

// Takes baby steps from `start` to the first mark, if there's one within a stride. Returns its
// number, and the steps that it took.
pub inline fn Marks.walk(self, modulus: Modulus, start: Position, stride: Stride) -> (u32, Int)? {
  proved require modulus.holds(start)
  claim if result is some((number, steps)) {
    0 <= steps < stride and @positions.get(number) == modulus.later(start, steps)
  }

  claim every steps in 0..stride {
    not @positions.has(modulus.later(start, steps)) or result is some((_, taken)) and taken <= steps
  }

  claim Marks.find.calls.size <= stride

  var walker = start

  // A scout runs ahead and prefetches. That only pays if the filter is too large for the cache.
  has_scout = @size() > max_cached_marks
  var scout = walker
  if has_scout {
    for _ in 0..scout_lead { scout = modulus.tick(scout) }
  }

  proof modulus.later_ticks_on(start, 0)
  for baby_steps in 0..stride {
    // The walker is this many ticks on.
    invariant walker == modulus.later(start, baby_steps) and modulus.holds(walker)

    // It has passed no mark, so the one that it finds is the first.
    invariant every steps in 0..baby_steps { not @positions.has(modulus.later(start, steps)) }

    if has_scout {
      @prefetch(scout)
      scout = modulus.tick(scout)
    }

    if @find(walker) is some(number) { return (number, baby_steps) }

    proof modulus.later_ticks_on(start, baby_steps)
    walker = modulus.tick(walker)
  }

  none
}

// The effort of a walk.
pub fn Marks.effort(self, stride: Stride) -> i128 {
  effort.of_walk(stride, is_cached: @size() <= max_cached_marks)
}

// Starts to load what `find` will read.
inline fn Marks.prefetch(self, position: Position) {
  @filter.prefetch(filter_bits(position, @filter.size).0)
}

fn Marks.search(self, position: Position) -> u32? {
  claim if result is some(number) { @positions.get(number) == position }
  claim if @positions.has(position) { result is not none }

  mark =
    try @by_position.get(@by_position.partition_point(each_mark => each_mark.position() < position))
  if mark.position() == position { mark.number } else { none }
}

// Chooses one of the filter's words, and three bits in it. About one miss in 200 gets through.
inline fn filter_bits(position: Position, words: Size) -> (Int, u32) {
  proved require words >= 1
  claim result == (word_for(position, words), bits_for(position)) and 0 <= result.0 < words

  word = (position *% golden_ratio).mul_high(u64(words))
  hash = position.mul_high(golden_ratio)
  (Int(word), bit(hash) | bit(hash >> 5) | bit(hash >> 10))
}

spec fn word_for(position: Position, words: Int) -> Int {
  opaque
  (position *% golden_ratio) * words / (1 << 64)
}

spec fn bits_for(position: Position) -> u32 {
  opaque
  hash = position.mul_high(golden_ratio)
  bit(hash) | bit(hash >> 5) | bit(hash >> 10)
}

inline fn bit(hash: u64) -> u32 { u32(1) << (hash & 31) }
