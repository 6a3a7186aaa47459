// The patterns and units that the tests, the scripts and the benchmarks share.
import /src/pattern { Pattern }

pub const kib = 1 << 10
pub const mib = 1 << 20

pub type FieldWidth = Int where 2 <= it <= 64

pub const textbook = Pattern { width: 16, taps: 0xb400, form: :galois, shift: :right }

// These two have XNOR feedback, so they can start at 0.
pub const six_bits = Pattern {
  width: 6,
  taps: 0x03,
  form: :fibonacci,
  shift: :right,
  inverted: 0x20,
}

pub const xnor_32 = Pattern {
  width: 32,
  taps: 0x8020_0003,
  form: :fibonacci,
  shift: :left,
  inverted: 1,
}

// Some of its states only lead into a cycle, such as 0x19. 0x11 is on one.
pub const drops_a_bit = Pattern { width: 5, taps: 0x0c, form: :fibonacci, shift: :left }

// The lower terms of the first primitive polynomial of each degree from 2 to 64.
const primitive_taps: List<u64> = [
  0x3, 0x3, 0x3, 0x5, 0x3, 0x3, 0x1d, 0x11, 0x9, 0x5, 0x53, 0x1b, 0x2b, 0x3, 0x2d, 0x9, 0x27, 0x27,
  0x9, 0x5, 0x3, 0x21, 0x1b, 0x9, 0x47, 0x27, 0x9, 0x5, 0x53, 0x9, 0xaf, 0x53, 0xe7, 0x5, 0x77,
  0x3f, 0x63, 0x11, 0x39, 0x9, 0x3f, 0x59, 0x65, 0x1b, 0x12f, 0x21, 0xb7, 0x71, 0x1d, 0x4b, 0x9,
  0x47, 0x7d, 0x47, 0x95, 0x2d, 0x63, 0x7b, 0x3, 0x27, 0x69, 0x3, 0x1b,
]

// A pattern with the longest period for its width.
pub fn galois(width: FieldWidth) -> Pattern {
  Pattern { width, taps: primitive_taps[width - 2], form: :galois, shift: :left }
}

// Fits drawn masks to the width, and taps both ends. That keeps every bit, so each state is on a
// cycle.
pub fn tapping_both_ends(drawn: Pattern) -> Pattern {
  (top, all_bits) = (u64(1) << (drawn.width - 1), u64.max_value() >> (64 - drawn.width))
  Pattern { ..drawn, taps: (drawn.taps & all_bits) | top | 1, inverted: drawn.inverted & all_bits }
}
