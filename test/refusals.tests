// A plan is refused only if the package has no tables for it, and a refusal names the least to ask.
import lfsr { Counter, Pattern, Refusal }
import random
import /src/plain
import ./support/limits { most_bytes }
import ./support/samples { drops_a_bit, galois, tapping_both_ends, textbook }

// A search for landmarks takes this many lookups or more. Its table may turn out smaller than was
// planned, and then the memory that it takes isn't enough to ask for.
const landmark_work = 512

fn refusal_of(pattern: Pattern, allowance: Size, work_limit: Size) -> Refusal? {
  _ = Counter(pattern, 1, allowance, work_limit) catch refusal { return refusal }
  none
}

// Follows the refusals, from no memory at all, to a plan that's accepted.
fn expect_least_named(pattern: Pattern, work_limit: Size) {
  refusal = refusal_of(pattern, 0, work_limit)
  if refusal is some(:work_limit_too_low(lookups)) {
    expect refusal_of(pattern, 1 << 56, lookups - 1) == refusal
    expect refusal_of(pattern, 0, lookups) is some(:allowance_too_small(_))
    return
  }

  some(:allowance_too_small(bytes)) = refusal else panic("tables need some memory")
  expect refusal_of(pattern, bytes - 1, work_limit) == refusal
  if bytes <= most_bytes { expect refusal_of(pattern, bytes, work_limit) is none }
}

// An allowance of one byte less than a counter took picks the next smaller tables.
test "the memory and the work that a counter takes are enough to ask for" {
  pattern = galois(each(2..=64))
  var allowance = most_bytes
  for _ in 0..12 {
    counter = Counter(pattern, 1, allowance) catch :allowance_too_small(_)
        | :work_limit_too_low(_) {
      return
    }

    if counter.work() >= landmark_work { return }
    expect refusal_of(pattern, counter.table_bytes(), counter.work()) is none
    allowance = counter.table_bytes() - 1
  }
}

test "a longest cycle's refusal names the least that's accepted" {
  pattern = galois(each(2..=64))
  for work_limit in [0, 1, 2, 3, 4, 5, 17, 18, 100, 1_000_000] {
    expect_least_named(pattern, work_limit)
  }
}

test "any counter's refusal names the least that's accepted" (
  drawn: Pattern,
  seed: u64,
  work_limit: u16,
) {
  var rng = random.new(seed)
  pattern = tapping_both_ends(Pattern { ..drawn, taps: rng.next() })
  if plain.step(pattern, 1) != 1 { expect_least_named(pattern, work_limit) }
}

fn refusal_text(pattern: Pattern, start: u64, work_limit: Size = lfsr.default_work_limit) -> Text {
  _ = Counter(pattern, start, 4096, work_limit) catch refusal { return "{refusal}" }
  panic("it's refused")
}

test "a refusal's text says what's wrong" {
  expect refusal_text(Pattern { ..textbook, width: 15 }, 1)
    == "the pattern's taps or inverted bits don't fit its width"
  expect refusal_text(textbook, 0x1_0000) == "the start doesn't fit the pattern's width"
  expect refusal_text(textbook, 0) == "the counter never leaves its start"
  expect refusal_text(textbook, 1, work_limit: 2)
    == "work_limit has to be at least 3 for this counter"
  expect refusal_text(drops_a_bit, 0x19) == "the counter never comes back to its start"
}
