// The ways to read a counter.
//
// They all find a count's remainder by each factor of the period in that factor's table, and join
// the answers. A Search reads any counter. The others are many times faster, but need the longest
// period, a width that suits them, and room for tables of a fixed size. src/faster.stet chooses
// among those.

import ./byte_halves { ByteHalves }
import ./byte_pairs { BytePairs }
import ./byte_quarters { ByteQuarters }
import ./cost { Cost }
import ./field { Field }
import ./halves { Halves }
import ./landmarks { Slots, Sought, extra_blocks, most_probes }
import ./marks { Marks }
import ./pairs { Pairs }
import ./pattern { Pattern }
import ./perfect { PerfectHash }
import ./powers { Powers, widest_digits }
import ./quarters { Quarters }
import ./search { Search }
import ./stream { Stream }
import ./wheel { Wheel }

pub type Method =
  | byte_halves(Box<ByteHalves>)
  | byte_quarters(Box<ByteQuarters>)
  | halves(Box<Halves>)
  | quarters(Box<Quarters>)
  | wheel(Box<Wheel>)
  | search(Search)

// Only a longest cycle has `powers`. ByteHalves has no use for them, and a Search can do without.
pub data Tables { method: Method, powers: Powers? }

// Whether these are the tables of this counter, and that's its period.
pub spec fn Tables.serve(self, pattern: Pattern, start: u64, period: u64) -> Bool {
  pattern.suits(start)
    and pattern.has_period(start, period)
    and @method.serves(pattern, start, period)
    and match @powers {
      some(powers) => powers.field.is_of(pattern, start, period)
      none => @method is :byte_halves(_) | :search(_)
    }
}

pub spec fn Method.serves(self, pattern: Pattern, start: u64, period: u64) -> Bool {
  opaque
  match self {
    :search(search) =>
      search.orbit.follows(pattern) and search.orbit.start == start and search.is_for(period)
    :byte_halves(halves) => halves.field().is_of(pattern, start, period)
    :byte_quarters(quarters) => quarters.field().is_of(pattern, start, period)
    :halves(halves) => halves.field().is_of(pattern, start, period)
    :quarters(quarters) => quarters.field().is_of(pattern, start, period)
    :wheel(wheel) => wheel.field.is_of(pattern, start, period)
  }
}

// The other methods are only tested.
pub spec fn Method.is_proved(self) -> Bool { self is not :quarters(_) | :wheel(_) }

// Builds Powers in the room that a method leaves, unless that's too little.
pub fn powers_beside(field: Field, used: Cost, limits: Cost) -> Powers? {
  claim if result is some(powers) {
    powers.field.value == field and used.bytes + powers.bytes() <= limits.bytes
  }

  Powers(field, try widest_digits(field.width, limits.bytes - used.bytes))
}

pub fn Method.cost(self) -> Cost {
  match self {
    :byte_halves(_) => byte_halves.fixed_cost
    :byte_quarters(quarters) => quarters.cost()
    :halves(halves) => halves.cost()
    :quarters(quarters) => quarters.cost()
    :wheel(wheel) => wheel.cost()
    :search(search) => Cost { bytes: search.bytes(), lookups: search.lookups() }
  }
}

// How many factors a reading has to take apart by arithmetic.
pub spec fn Method.searched_factors(self) -> Int {
  if self is :search(search) { search.factor_count() } else { 0 }
}

// The most that a reading takes one at a time, with a lookup for each.
pub spec fn Method.baby_steps(self) -> Int {
  if self is :search(search) { search.baby_steps() } else { 0 }
}

// A pair's logarithm is three lookups.
pub spec fn lookups_made() -> Int {
  Marks.find.calls.size
    + Slots.first_slot.calls.size
    + PerfectHash.slot.calls.size
    + ByteQuarters.slot.calls.size
    + 3 * (BytePairs.split.calls.size + Pairs.logarithm.calls.size)
}

// The slots that lookups among landmarks have passed over.
pub spec fn slots_passed() -> Int { Slots.next_slot.calls.size }

// A scan for landmarks takes 810 ticks at a time.
pub spec fn blocks_scanned() -> Int { Stream.block.calls.size }

pub spec fn Method.most_blocks(self) -> Int { @cost().lookups + extra_blocks * @searched_factors() }

pub fn Tables.bytes(self) -> Int { @method.cost().bytes + (@powers?.bytes() else 0) }

// Returns none if the reading is off the cycle.
pub inline fn Method.ticks(
  self,
  reading: u64,
  period: u64,
  pattern: ProofOnly<Pattern>,
  start: ProofOnly<u64>,
) -> u64? {
  proved require pattern.has_period(start, period) and @serves(pattern, start, period)
  claim if result is some(ticks) { ticks < period }
  claim (result is not none) == pattern.reaches(start, reading)
  claim never panics
  claim if @is_proved() { is_answer(pattern, start, reading, result) }
  claim lookups_made() <= @cost().lookups
  claim Marks.find.calls.size <= @baby_steps()
  claim Sought.confirms.calls.size <= most_probes * @cost().lookups
  claim slots_passed() <= most_probes * @cost().lookups
  claim blocks_scanned() <= @most_blocks()

  match self {
    :byte_halves(halves) => {
      answer = halves.ticks(reading, u16(period))
      proof field_answers(halves.field(), reading, answer)
      answer
    }
    :byte_quarters(quarters) => {
      answer = quarters.ticks(reading, u32(period))
      proof field_answers(quarters.field(), reading, answer)
      answer
    }
    :halves(halves) => {
      answer = halves.ticks(reading, u32(period))
      proof field_answers(halves.field(), reading, answer)
      answer
    }
    :quarters(quarters) => {
      proof quarters.field().reaches_all_but_one(reading)
      quarters.ticks(reading, period)
    }
    :wheel(wheel) => {
      proof wheel.field.reaches_all_but_one(reading)
      wheel.ticks(reading, u32(period))
    }
    :search(search) => {
      answer = search.ticks(reading, period)
      proof search_answers(search, pattern, start, period, reading, answer)
      answer
    }
  }
}

// About how many ticks can be stepped through in the time that a reading takes. Stepping never
// pays beside a faster method.
pub fn Method.effort(self) -> i128 {
  if self is :search(search) { search.effort() } else { 0 }
}

pub spec fn Method.has_effort(self, ticks: Int) -> Bool {
  if self is :search(search) { search.has_effort(ticks) } else { ticks == 0 }
}

// Steps from the start to the reading. Returns none if it isn't among the first `length` ticks.
pub inline fn Method.step_to(
  self,
  reading: u64,
  length: u64,
  period: u64,
  pattern: ProofOnly<Pattern>,
  start: ProofOnly<u64>,
) -> u64? {
  proved require @serves(pattern, start, period) and length <= period and self is :search(_)
  claim pattern.finds(start, length, reading, result)
  claim never panics

  :search(search) = self else never
  search.step_to(reading, length, period, pattern)
}

pub spec fn is_answer(pattern: Pattern, start: u64, reading: u64, answer: u64?) -> Bool {
  ticks = answer else return not pattern.reaches(start, reading)
  pattern.reaches(start, reading)
    and pattern.first_reaches(start, reading, ticks)
    and pattern.after(start, ticks) == reading
}

proof fn field_answers(field: Field, reading: u64, answer: u64?) {
  require field.is_read_as(reading, answer)
  claim is_answer(field.pattern, field.start, reading, answer)

  field.reaches_all_but_one(reading)
  ticks = answer else return
  field.names_state(reading)
  field.pattern.is_first(field.start, field.period(), ticks)
}

proof fn search_answers(
  search: Search,
  pattern: Pattern,
  start: u64,
  period: u64,
  reading: u64,
  answer: u64?,
) {
  spec orbit = search.orbit

  require pattern.has_period(start, period), orbit.follows(pattern), orbit.start == start
  require if answer is some(ticks) {
    ticks < period and orbit.state_at(orbit.modulus.after(ticks)) == reading
  }

  require every ticks in 0..period {
    orbit.state_at(orbit.modulus.after(ticks)) != reading or answer is not none
  }

  claim is_answer(pattern, start, reading, answer)

  if answer is some(ticks) {
    orbit.follows_pattern(pattern, ticks)
    pattern.is_first(start, period, ticks)
  } else {
    pattern.is_never_reached(start, period, reading)
  }
}

// If it's quicker to divide two readings than to search for each, returns the state that's as far
// from the start as they are from each other.
pub inline fn Tables.state_for_difference(self, earlier: u64, later: u64) -> u64? {
  claim if result is some(state) {
    @powers is some(powers) and powers.field.is_difference(state, earlier, later)
  }

  if @method is not :search(_) { return none }
  (try @powers).field.state_for_difference(earlier, later)
}

// `ticks` has to be less than the period.
pub fn Tables.state_after(
  self,
  ticks: u64,
  pattern: Pattern,
  start: ProofOnly<u64>,
  period: ProofOnly<u64>,
) -> u64 {
  proved require @serve(pattern, start, period) and ticks < period
  claim result == pattern.after(start, ticks)

  if @powers is some(powers) { return powers.state_after(ticks) }
  match @method {
    :byte_halves(halves) => halves.state_after(u16(ticks))
    :search(search) => search.state_after(ticks, pattern)
    else => panic("the other methods have powers")
  }
}
