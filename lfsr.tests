import ./src/faster
import ./src/maximal
import ./src/plain
import ./test/support/limits { least_allowance }
import ./test/support/samples { galois, textbook }

type SmallWidth = Int where 5 <= it <= 11

// Compares every state's answer with a list of the states that stepping reaches.
fn expect_all_readings(pattern: Pattern, start: u64, spare_bytes: Size) {
  cycle = plain.cycle(pattern, start) else {
    expect Counter(pattern, start, 1 << 20) fails :start_never_returns
    return
  }

  if cycle.size == 1 {
    expect Counter(pattern, start, 1 << 20) fails :start_is_stuck
    return
  }

  counter = Counter(pattern, start, least_allowance(pattern, start, 1 << 20) + spare_bytes)
  expect counter.period == u64(cycle.size)
  for ticks, state in cycle {
    expect counter.ticks(state) == u64(ticks) and counter.state_after(u64(ticks)) == state
  }

  reached = Set.of(cycle)
  for number in 0..=1 << pattern.width {
    state = u64(number)
    if not reached.has(state) { expect counter.ticks(state) fails OffCycle { state } }
  }
}

test "every counter of up to 4 bits reads as stepping does, from every start" {
  width = each(1..=4)
  form = each(Form.all)
  shift = each(Shift.all)
  for taps in 0..1 << width {
    for inverted in 0..1 << width {
      pattern = Pattern { width, taps: u64(taps), form, shift, inverted: u64(inverted) }
      for start in 0..1 << width { expect_all_readings(pattern, u64(start), 0) }
    }
  }
}

test "small counters read as stepping does" (
  drawn: Pattern,
  width: SmallWidth,
  start: u16,
  spare_bytes: u8,
) {
  pattern = plain.trimmed(Pattern { ..drawn, width })
  expect_all_readings(pattern, plain.low_bits(start, width), spare_bytes)
}

test "the textbook counter has 65,535 states, and zero isn't one" {
  counter = Counter(textbook, start: 0xace1, allowance: 4096)
  expect counter.period == 65_535
  expect counter.ticks(0xace1) == 0 and counter.ticks(0xe270) == 1
  expect counter.ticks(0) fails OffCycle { state: 0 }
  expect counter.ticks(0x1_ace1) fails OffCycle { state: 0x1_ace1 }
}

test "a counter of one bit has two states" {
  pattern = Pattern { width: 1, taps: 1, form: :fibonacci, shift: :left, inverted: 1 }
  counter = Counter(pattern, 0, 4096)
  expect counter.period == 2 and counter.ticks_between(1, 0) == 1
  expect counter.start_for_delay(target: 0, delay: 1) == 1
  expect counter.start_for_delay(target: 0, delay: 2) fails DelayTooLong { longest: 1 }
}

test "a ring counter whose start repeats has a shorter period" {
  counter = Counter(Pattern { width: 8, taps: 0x80, form: :fibonacci, shift: :left }, 0x11, 4096)
  expect counter.period == 4 and counter.ticks(0x88) == 3 and counter.ticks_between(0x88, 0x22) == 2
  expect counter.start_for_delay(target: 0x11, delay: 3) == 0x22
  for state in [u64(0x01), 0x33] { expect counter.ticks(state) fails OffCycle { state } }
}

test "a pattern or a start that makes no counter is refused" {
  expect Counter(Pattern { ..textbook, width: 15 }, 1, 4096) fails :pattern_too_wide
  expect Counter(Pattern { ..textbook, inverted: 1 << 16 }, 1, 4096) fails :pattern_too_wide
  expect Counter(textbook, 1 << 16, 4096) fails :start_too_wide
  expect Counter(textbook, 0, 4096) fails :start_is_stuck
}

test "a refusal names the least allowance that meets the work limit" {
  work_limit = each(4, 5, 20, 100, 282, 1_000_000)
  allowance = least_allowance(textbook, 1, work_limit)
  counter = Counter(textbook, 1, allowance, work_limit)
  expect counter.table_bytes() == allowance and counter.work() <= work_limit
  expect Counter(textbook, 1, allowance - 1, work_limit) fails :allowance_too_small(allowance)
}

test "a work limit that no tables can meet is refused" {
  expect Counter(textbook, 1, 1 << 30, work_limit: 2) fails :work_limit_too_low(3)

  // Only a search reads 15 bits, and it takes a lookup for each of 7, 31 and 151.
  searched = Pattern { ..textbook, width: 15, taps: 0x6000 }
  expect Counter(searched, 1, 1 << 30, work_limit: 2) fails :work_limit_too_low(3)
}

test "limits that only the faster tables can meet are accepted" {
  counter = Counter(textbook, 0xace1, allowance: 4096, work_limit: each(3, 4))
  expect counter.work() == 3 and counter.ticks(0x1c4e) == 4
}

// The ticks until the counter first reads `target`, which has to be on its cycle.
fn ticks_until(pattern: Pattern, start: u64, target: u64) -> u64 {
  var state = start, ticks: u64 = 0
  while state != target {
    state = plain.step(pattern, state)
    ticks += 1
  }

  ticks
}

test "differences and delays are the first time that stepping gets there" (
  drawn: Pattern,
  width: SmallWidth,
  start: u16,
  first: u16,
  second: u16,
) {
  pattern = plain.trimmed(Pattern { ..drawn, width })
  cycle = plain.cycle(pattern, plain.low_bits(start, width)) else return
  if cycle.size == 1 { return }

  counter = Counter(pattern, cycle[0], 4096)
  (earlier, later) = (cycle[first % cycle.size], cycle[second % cycle.size])
  expect counter.ticks_between(earlier, later) == ticks_until(pattern, earlier, later)

  delay = u64(first % cycle.size)
  expect ticks_until(pattern, counter.start_for_delay(later, delay), later) == delay
}

test "a delay runs from no ticks to one short of the period" {
  counter = Counter(textbook, 0xace1, 4096)
  expect counter.start_for_delay(target: 0xace1, delay: 0) == 0xace1
  expect counter.start_for_delay(target: 0xace1, delay: 65_534) == 0xe270
  expect counter.start_for_delay(0xace1, each(65_535, u64.max_value())) fails DelayTooLong {
    longest: 65_534,
  }
}

test "a difference or a delay rejects a state that's off the cycle" {
  counter = Counter(textbook, 0xace1, 4096)
  expect counter.ticks_between(0, 1) fails OffCycle { state: 0 }
  expect counter.ticks_between(1, 0) fails OffCycle { state: 0 }
  expect counter.ticks_between(0, 0) fails OffCycle { state: 0 }
  expect counter.start_for_delay(0, 5) fails OffCycle { state: 0 }
}

// The period of 47 bits is 2,351 times 4,513 times 13,264,529.
test "a generous allowance doesn't swap a table of landmarks for a larger and slower one" {
  pattern = galois(47)
  expect Counter(pattern, 1, allowance: each(1 << 18, 1 << 22)).table_bytes() < 1 << 17
}

const readme: [u8] = embed "README.md"

// What README.md says that a width's faster tables take.
data Listed { width: Int, bytes: Size, lookups: Size }

fn numbers_in(cell: Str) -> List<F64> {
  cell.split(',').map(word => word.trim().to_float() else panic("a cell lists numbers"))
}

// A row has widths, their sizes in KiB or one size for them all, and the lookups.
fn listed_tables() -> List<Listed> {
  text = readme.utf8() else panic("it's text")
  table_text = text.cut_text("| Widths | KiB | Lookups |").1 else panic("README.md has the table")

  var listed = List<Listed>()
  for row in table_text.cut_text("\n\n").0.lines()[2..] {
    cells = row.split('|').list()
    (widths, sizes, lookups) = (numbers_in(cells[1]), numbers_in(cells[2]), numbers_in(cells[3]))
    expect sizes.size == 1 or sizes.size == widths.size
    for at, width in widths {
      bytes = whole(sizes[at % sizes.size] * 1024.0)
      listed.push(Listed { width: whole(width), bytes, lookups: whole(lookups[0]) })
    }
  }

  listed
}

fn whole(number: F64) -> Int { number.floor().to_int() else panic("it's small") }

test "README.md's sizes are enough for the faster tables, and within a KiB of what they take" {
  listed = each(listed_tables())
  (pattern, start) = maximal.Drawn { width: listed.width, seed: 1 }.counter()
  expect Counter(pattern, start, listed.bytes).tables.method is not :search(_)

  counter = Counter(pattern, start, listed.bytes, listed.lookups)
  expect counter.tables.method is not :search(_) and counter.work() == listed.lookups
  expect counter.table_bytes() > listed.bytes - 1024
  expect Counter(pattern, start, 1 << 30, listed.lookups).table_bytes() == counter.table_bytes()
}

test "README.md lists just the widths that have faster tables" {
  width = each(2..=64)
  orders = maximal.Drawn { width, seed: 1 }.orders()
  expect listed_tables().count(listed => listed.width == width)
    == faster.plans_for(width, orders).size
}

test "a 19-bit counter gets the faster tables in the allowance that README.md gives" {
  pattern = galois(19)
  allowance =
    listed_tables().first_where(listed => listed.width == 19)?.bytes else panic("it's listed")
  expect Counter(pattern, 1, allowance, work_limit: 2).ticks(0x7b9a5) == 500_000
}
