// Slow and obvious versions for the tests to compare with. They call none of the package's code.
import ./pattern { Pattern }

pub fn low_bits(bits: u64, width: Int) -> u64 {
  if width == 64 { bits } else { bits % (u64(1) << width) }
}

fn bit(bits: u64, at: Int) -> Bool { (bits >> at) % 2 == 1 }

// Cuts a generated pattern's masks down to its width.
pub fn trimmed(pattern: Pattern) -> Pattern {
  taps = low_bits(pattern.taps, pattern.width)
  Pattern { ..pattern, taps, inverted: low_bits(pattern.inverted, pattern.width) }
}

// One tick, worked out for one flip-flop at a time.
pub fn step(pattern: Pattern, state: u64) -> u64 {
  top = pattern.width - 1
  (first, last, neighbor) = if pattern.shift is :left { (0, top, -1) } else { (top, 0, 1) }

  var next: u64 = 0
  for at in 0..=top {
    var input = at != first and bit(state, at + neighbor)
    if pattern.form is :galois and bit(pattern.taps, at) { input ^= bit(state, last) }
    if pattern.form is :fibonacci and at == first {
      for tap in 0..=top {
        if bit(pattern.taps, tap) { input ^= bit(state, tap) }
      }
    }

    if input != bit(pattern.inverted, at) { next += u64(1) << at }
  }

  next
}

// The states from `start` until one repeats, or none if that one isn't the start.
pub fn cycle(pattern: Pattern, start: u64) -> List<u64>? {
  var seen = Set<u64>(), state = start
  while not seen.has(state) {
    seen.add(state)
    state = step(pattern, state)
  }

  if state == start { seen.keys() } else { none }
}
