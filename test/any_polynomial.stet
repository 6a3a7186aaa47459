// Builds the faster tables for many polynomials of each width, and reads them.
//
// Building them rests on facts about the field, and on finding a perfect hash, which aren't proved.
import lfsr { Counter, Form, Pattern, Shift, Width }
import random
import ./support/samples { kib, mib }

// Up to this width every polynomial is tried.
const exhaustive_width = 14

// The polynomials to try at each greater width.
const draws = 60

const allowance = 2 * mib

// The faster tables take no more lookups than this, and a Search of these widths takes more.
const fast_work = 18

fn has_fast_tables(width: Width) -> Bool {
  width % 4 == 0 or width % 2 == 0 and width <= 32 or width is 3 | 5 | 7 | 11 | 13 | 17 | 19 | 23
}

fn longest_period(width: Width) -> u64 { u64.max_value() >> (64 - width) }

// Returns false if these taps don't give the longest period.
fn check(width: Width, taps: u64, edit rng: random.Rng) -> Bool {
  longest = longest_period(width)
  (form, shift) = (Form.all[rng.below(2)], Shift.all[rng.below(2)])
  is_mirrored = (form is :galois) == (shift is :right)
  wired = if is_mirrored { taps.reverse_bits() >> (64 - width) } else { taps }
  pattern = Pattern { width, taps: wired, form, shift, inverted: rng.next() & longest }
  drawn = rng.next() & longest
  start = if pattern.step(drawn) == drawn { drawn ^ 1 } else { drawn }

  // The smallest tables find the period quickly.
  small = Counter(pattern, start, 16 * kib, work_limit: 1 << 56) catch _ { return false }
  if small.period != longest { return false }

  counter = Counter(pattern, start, allowance) catch e { panic("{pattern} was refused: {e}") }
  if counter.work() > fast_work { panic("{pattern} didn't get the faster tables") }

  var ticks = rng.next() % longest, state = counter.state_after(ticks)
  for _ in 0..Int(min(longest, 2000)) {
    if (counter.ticks(state) catch _ { none }) != ticks { panic("{pattern} misread {state}") }
    (state, ticks) = (pattern.step(state), (ticks + 1) % longest)
  }

  true
}

fn main() {
  var rng = random.new(1), checked = 0
  for width in 2..=exhaustive_width {
    if not has_fast_tables(width) { continue }
    for taps in 1..1 << width by 2 { checked += Int(check(width, u64(taps), edit rng)) }
  }

  // This is the sum of phi(2^n - 1) / n.
  if checked != 1817 { panic("found {checked} primitive polynomials") }

  for width in exhaustive_width + 1..=64 {
    if not has_fast_tables(width) { continue }

    var found = 0
    while found < draws {
      found += Int(check(width, rng.next() & longest_period(width) | 1, edit rng))
    }
  }
}
