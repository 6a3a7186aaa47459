import random

fn marks_at(positions: [Position], words: Size) -> Marks {
  Marks(List.filled_by(positions.size, at => Mark(positions[at], u32(at))), words)
}

test "a table finds what a search of a list does" (drawn: List<u64>, first: u64, other: u64) {
  positions = Set.of([first] + drawn).keys()
  marks = marks_at(positions, each(1, positions.size))
  for number, position in positions { expect marks.find(position) == u32(number) }
  expect marks.find(other).map(number => Int(number)) == positions.find(other)
}

test "few misses get through the filter, and none is taken for a mark" {
  var rng = random.new(1)
  marks = marks_at(List.filled_by(1000, _ => rng.next() | 1), 1000)

  var got_through = 0
  for _ in 0..100_000 {
    miss = rng.next() & ~u64(1)
    (word, bits) = filter_bits(miss, marks.size())
    if marks.filter[word] & bits == bits { got_through += 1 }
    expect marks.find(miss) is none
  }

  expect 0 < got_through < 1000
}

test "a walk stops at the first mark, unless that's a whole stride away" {
  ring = Ring(Modulus(8, 0x1d))
  marks = Marks.spaced(ring, 3, Share { marks: 2, stride: 5 }, 2)
  walks = List.filled_by(10, ticks => marks.walk(ring.modulus, ring.after(u64(ticks)), 4))
  expect walks[0] == (0, 3) and walks[3] == (0, 0) and walks[5] == (1, 3) and walks[8] == (1, 0)
  expect walks[4] is none and walks[9] is none
}
