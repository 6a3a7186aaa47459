// Compares the package's own count of bytes with what it asks of the heap.
import lfsr { Counter, Pattern, Timer }
import random
import runtime
import sim
import tasks
import /src/plain
import ./support/limits { least_allowance, spare_bytes }
import ./support/samples { galois, tapping_both_ends }

// Planning makes small lists and frees them again. This is for all of them together.
const scratch_bytes = 48 * 1024

// None of the faster tables takes more lookups.
const fast_work = 18

// What `work` adds to the memory in use, with the allocator's overhead. This only works inside
// `tasks.isolated`.
fn bytes_added(work: fn()) -> Int {
  before = runtime.read(:memory_left) else panic("there's a limit")
  work()
  before - (runtime.read(:memory_left) else panic("there's a limit"))
}

// A copy's lists have no spare capacity, so what's made mustn't hold more than its copy does. It's
// measured as it's dropped, since the task's own memory may grow while it's built.
fn expect_no_spare_capacity<T: Owned + Copy>(make: fn() -> T) {
  (copied, freed) = tasks.isolated(limits: tasks.Limits { memory: 1 << 30 }, () => {
    var made = List<T>()
    made.reserve(2)
    made.push(make())
    added = bytes_added(() => made.push(copy made[0]))
    removed = -bytes_added(() => made.remove_range(0, 1))
    expect made.size == 1
    (added, removed)
  })

  expect freed <= copied
}

// Returns a counter or a timer, with the bytes that it holds. Making it may take only those, and
// the scratch space.
fn expect_built_once<T: Owned + Copy>(make: fn() -> T) -> (T, Int) {
  var made = List<T>()
  made.reserve(2)

  requested = sim.bytes_allocated(() => made.push(make()))
  held = sim.bytes_allocated(() => made.push(copy made[0]))
  expect requested <= held + scratch_bytes
  (made.remove(1), held)
}

fn expect_no_table_built(work: fn()) { expect sim.bytes_allocated(() => work()) <= scratch_bytes }

fn expect_counted_in_full(pattern: Pattern, allowance: Size, work_limit: Size) -> Counter {
  (counter, held) = expect_built_once(() => Counter(pattern, 1, allowance, work_limit))
  expect held <= counter.table_bytes() <= allowance
  expect_no_spare_capacity(() => Counter(pattern, 1, allowance, work_limit))
  counter
}

test "a counter holds no more than its allowance, and needs no second copy to build it" {
  pattern = galois(each(3, 31, 60, 64))  // The period of 60 bits has 11 factors.
  _ = expect_counted_in_full(pattern, each(40_000, 1 << 20), lfsr.default_work_limit)
}

test "a refused plan builds no search table" {
  expect_no_table_built(() => {
    expect Counter(galois(31), 1, 1 << 30, work_limit: 10) fails :allowance_too_small(_)
  })
}

// An allowance of one byte less than a counter took picks the next smaller tables.
test "each width's faster tables are counted in full, at every size that they come in" {
  pattern = galois(each(2..=64))
  least = least_allowance(pattern, 1, 1 << 50)
  var allowance = 2 << 20
  while allowance >= least {
    counter = expect_counted_in_full(pattern, allowance, 1 << 50)
    if counter.work() > fast_work { break }
    allowance = counter.table_bytes() - 1
  }
}

test "the larger tables that a work limit of 3 picks are counted in full" {
  expect expect_counted_in_full(galois(each(20, 24, 28, 32)), 1 << 20, 3).work() == 3
}

test "a search is counted in full, from the least allowance up" {
  pattern = galois(each(2..=64))
  least = least_allowance(pattern, 1, 1 << 50)

  // Among these are searches with and without Powers, and with Landmarks.
  for spare in [0, 1, 16, 1000, 2000, 3000, 4000, 8000, 16_000, 32_000, 64_000] {
    _ = expect_counted_in_full(pattern, least + spare, 1 << 50)
  }
}

test "a counter of any period is counted in full" (drawn: Pattern, seed: u64, spare: u16) {
  var rng = random.new(seed)
  pattern = tapping_both_ends(Pattern { ..drawn, taps: rng.next() })
  if plain.step(pattern, 1) == 1 { return }
  _ = expect_counted_in_full(pattern, least_allowance(pattern, 1, 1 << 50) + spare, 1 << 50)
}

test "a timer is counted in full, and builds no tables that it doesn't keep" {
  pattern = galois(each(31, 49, 60, 61, 64))
  (length, allowance) =
    each((2, 128 << 20), (1000, 128 << 20), (200_000, 1 << 30), (1 << 30, 1 << 16))
  (timer, held) = expect_built_once(() => Timer.with_length(pattern, 1, u64(length), allowance))
  expect held <= timer.table_bytes() <= allowance
}

test "a timer's own tables have no spare capacity" {
  length: u64 = each(1000, 1 << 30)
  expect_no_spare_capacity(() => Timer.with_length(galois(61), 1, length, 1 << 20))
}

test "a refused timer builds no table" {
  expect_no_table_built(() => {
    expect Timer.with_length(galois(31), 1, 1 << 30, 1 << 30, 10) fails :allowance_too_small(_)
  })
}

// Each of these nearly fills the allowance, before and after. They go from a listing to each kind
// of tables, and from a Stretch to another and to a search.
test "a timer never holds its old tables beside its new ones" {
  (width, from, to) = each(
    (61, 60_000, 65_000),
    (61, 60_000, 1 << 30),
    (64, 60_000, 1 << 30),
    (31, 60_000, 1 << 30),
    (61, 1 << 30, 1 << 31),
    (31, 4_000_000, 1 << 30),
  )

  (pattern, allowance) = (galois(width), 1 << 20)
  held = tasks.isolated(limits: tasks.Limits { memory: allowance + allowance / 4 }, () => {
    var timer = Timer.with_length(pattern, 1, u64(from), allowance)
    before = timer.table_bytes()
    timer.set_length(u64(to))
    before + timer.table_bytes()
  })

  expect held > allowance + allowance * 3 / 4
}

// The last has a mark on each tick, and a smaller filter.
test "a lengthened timer's room to grow is counted in full" {
  (length, work_limit) = each((50_000, 1), (1 << 24, 1000), (200_000, 1))
  (timer, held) = expect_built_once(() => {
    var growing = Timer.with_length(galois(61), 1, 2, 8 << 20, work_limit)
    growing.set_length(u64(length))
    growing
  })

  expect held <= timer.table_bytes() <= 16 * length + spare_bytes
}

test "going back to any length up to the greatest allocates nothing" {
  (width, greatest) = each((61, 1000), (61, 1 << 30), (31, 1 << 30), (64, 1 << 30))
  var timer = Timer.with_length(galois(width), 1, 100, 1 << 20)
  timer.set_length(u64(greatest))
  for length in [greatest, 2, 100, greatest - 1, greatest] {
    expect sim.bytes_allocated(() => timer.set_length(u64(length))) == 0
  }
}

test "a refused change of length builds no table" {
  var timer = Timer.with_length(galois(31), 1, 100_000, 1 << 30, 10)
  expect_no_table_built(() => {
    expect timer.set_length(1 << 30) fails :allowance_too_small(_)
  })
}
