// A counter that reads its start again on the tick after its match state.

part of lfsr

// A timer can't have a length of 0, or one above its free-running counter's period.
pub data BadLength { longest: u64 }

BadLength is Shown {
  fn text(self) -> Text { "the timer's length has to be from 2 to {@longest} ticks" }
}

pub type Timer {
  pub readonly pattern: Pattern,
  pub readonly start: u64,
  pub readonly match_state: u64,
  pub readonly period: u64 where it >= 2,  // Its length, in ticks.
  free_period: u64,
  limits: Cost,
  tables: TimerTables,  // Their reach never falls.
}
  claim @pattern.has_period(@start, @free_period) and @period <= @tables.reach <= @free_period
  claim @match_state == @pattern.after(@start, @period - 1)
  claim @tables.run == FreeRun { pattern: @pattern, start: @start, period: @free_period }

// Builds a timer that reads `start` at tick 0, and again every `length` ticks. The limits mean what
// they do for `Counter.new`, but the timer only has to pay for its length.
pub fn Timer.with_length(
  pattern: Pattern,
  start: u64,
  length: u64,
  allowance: Size,
  work_limit: Size = default_work_limit,
) -> Timer fails Refusal | BadLength {
  claim if succeeds {
    result.table_bytes() <= allowance and result.work() <= work_limit
  }

  claim if succeeds {
    result.limits == Cost { bytes: allowance, lookups: work_limit }
  }

  claim if succeeds { result.table_bytes() <= most_kept(length) }
  claim if succeeds {
    result.pattern == pattern and result.start == start and result.period == length
  }

  claim if succeeds and not result.is_proved() { may_be_only_tested(pattern, start) }

  // A pattern or a start is refused as a counter's is, whatever the length.
  claim if first_fault(pattern, start) is some(fault) {
    fails Refusal(refusal) and refusal == fault
  }

  claim if fails Refusal(refusal) {
    blames_rightly(refusal, pattern, start) or refusal is :start_is_stuck and length == 1
  }

  // Then the length is, whatever the limits.
  claim every period in 2..1 << 64 {
    if first_fault(pattern, start) is none and pattern.has_period(start, period) {
      (fails :start_is_stuck) == (length == 1)
        and (fails BadLength) == (length == 0 or length > period)
        and if fails BadLength { longest } { longest == period }
    }
  }

  // A plan is refused only by naming more than was given, and no more than the length needs.
  claim if fails :allowance_too_small(bytes) {
    names_allowance(bytes, length, allowance, work_limit)
  }

  claim if fails :work_limit_too_low(lookups) { names_work_limit(lookups, length, work_limit) }
  claim terminates

  survey = Survey(pattern, start)
  proof has_one_period(pattern, start, survey.period)  // So it's the one that the claim is about.
  (free_period, limits) = (survey.period, Cost { bytes: allowance, lookups: work_limit })
  check_length(length, free_period)

  request = Request { length, limits, is_growing: false }
  planned = survey.plan_timer(request)
  tables = survey.build_timer(planned, request)
  match_state = tables.state_after(length - 1, pattern)
  Timer { pattern, start, match_state, period: length, free_period, limits, tables }
}

fn check_length(length: u64, free_period: u64) fails Refusal | BadLength {
  if length == 1 { fail Refusal.start_is_stuck }
  if length == 0 or length > free_period { fail BadLength { longest: free_period } }
}

// Builds a timer that reloads after it reads `match_state`. Its length isn't known until that's
// been read, so it needs the limits that `Counter.new` does.
pub fn Timer.with_match_state(
  pattern: Pattern,
  start: u64,
  match_state: u64,
  allowance: Size,
  work_limit: Size = default_work_limit,
) -> Timer fails Refusal | OffCycle {
  claim if succeeds {
    result.table_bytes() <= allowance and result.work() <= work_limit
  }

  claim if succeeds {
    result.limits == Cost { bytes: allowance, lookups: work_limit }
      and result.tables.reach == result.free_period
  }

  claim if succeeds {
    result.pattern == pattern and result.start == start and result.match_state == match_state
  }

  claim if succeeds and not result.is_proved() { may_be_only_tested(pattern, start) }

  // A pattern or a start is refused as a counter's is, and then a match state that's the start.
  claim if first_fault(pattern, start) is some(fault) {
    fails Refusal(refusal) and refusal == fault
  }

  claim if fails Refusal(refusal) {
    blames_rightly(refusal, pattern, start) or refusal is :start_is_stuck and match_state == start
  }

  claim every period in 2..1 << 64 {
    if first_fault(pattern, start) is none and pattern.has_period(start, period) {
      (fails :start_is_stuck) == (match_state == start)
    }
  }

  claim if fails :allowance_too_small(bytes) { allowance < bytes }
  claim if fails :work_limit_too_low(lookups) { work_limit < lookups }
  claim if fails OffCycle { state } { state == match_state and not pattern.reaches(start, state) }
  claim terminates

  survey = Survey(pattern, start)
  if match_state == start { fail Refusal.start_is_stuck }

  limits = Cost { bytes: allowance, lookups: work_limit }
  counter = Counter.of(survey, limits)
  last = counter.ticks(match_state)

  // Some counters' counts are only tested, and all that the timer does rests on this one.
  if counter.state_after(last) != match_state { panic("a count reaches its reading") }
  free_period = counter.period
  spec run = FreeRun { pattern, start, period: free_period }
  tables = TimerTables(:counter(take counter.tables), free_period, proof_only(run))
  Timer { pattern, start, match_state, period: last + 1, free_period, limits, tables }
}

// Has the timer reload every `length` ticks from now on, within the limits that it was made with.
// That's quick unless it outgrows its tables. Its new ones then leave it room to grow further.
pub fn Timer.set_length(edit self, length: u64) fails Refusal | BadLength {
  spec before = old self
  claim if fails or length == before.period { identical(self, before) }
  claim @pattern == before.pattern and @start == before.start and @limits == before.limits
  claim if succeeds {
    @period == length and @tables.reach >= max(before.tables.reach, length)
  }

  // If it gets new tables, they're within what a new timer may keep.
  claim identical(@tables, before.tables)
    or @table_bytes() <= min(@limits.bytes, most_kept(length)) and @work() <= @limits.lookups
  claim if before.is_proved() and not @is_proved() { may_be_only_tested(@pattern, @start) }

  // A length that it has had, or a shorter one, is accepted and builds nothing.
  claim if 2 <= length <= before.tables.reach {
    succeeds and identical(@tables, before.tables) and Timer.extend_tables never called
  }

  // A length is refused as it is when a timer is made, and so is a plan.
  claim (fails :start_is_stuck) == (length == 1)
  claim (fails BadLength) == (length == 0 or length > @free_period)
  claim if fails BadLength { longest } { @pattern.has_period(@start, longest) }
  claim never fails :pattern_too_wide | :start_too_wide | :start_never_returns
  claim if fails :allowance_too_small(bytes) {
    names_allowance(bytes, length, @limits.bytes, @limits.lookups)
  }

  claim if fails :work_limit_too_low(lookups) { names_work_limit(lookups, length, @limits.lookups) }
  claim terminates

  check_length(length, @free_period)
  if length > @tables.reach { @extend_tables(length) }

  match_state = @tables.state_after(length - 1, @pattern)
  (@period, @match_state) = (length, match_state)
}

fn Timer.extend_tables(edit self, length: u64) fails Refusal {
  proved require @tables.reach < length <= @free_period

  spec before = old self
  claim identical(self, if fails { before } else { Timer { ..before, tables: @tables } })
  claim if succeeds { @tables.reach >= length }
  claim fails or @tables.cost().is_within(@limits) and @table_bytes() <= most_kept(length)
  claim if before.is_proved() and not @is_proved() { may_be_only_tested(@pattern, @start) }

  claim succeeds or fails :allowance_too_small(_) | :work_limit_too_low(_)
  claim if fails :allowance_too_small(bytes) {
    names_allowance(bytes, length, @limits.bytes, @limits.lookups)
  }

  claim if fails :work_limit_too_low(lookups) { names_work_limit(lookups, length, @limits.lookups) }

  survey = Survey(@pattern, @start) catch _ { panic("the timer was made from these") }
  proof has_one_period(@pattern, @start, survey.period)
  request = Request { length, limits: @limits, is_growing: true }
  planned = survey.plan_timer(request)

  // It's too late to refuse now. The old tables go first, since both may not fit the allowance.
  @tables.clear()

  // This only fails if a check on the faster tables does, which none should.
  @tables = survey.build_timer(planned, request) catch _ { panic("tables that fit can be built") }
}

// The memory that the tables take.
pub fn Timer.table_bytes(self) -> Int { @tables.cost().bytes }

// The most table lookups that one reading takes.
pub fn Timer.work(self) -> Int { @tables.cost().lookups }

// Returns the state that follows `state`, which is the start if it's the match state.
pub fn Timer.step(self, state: u64) -> u64 {
  if state == @match_state { @start } else { @pattern.step(state) }
}

// The state after stepping `ticks` times, reloads included. A timer's rules are all stated by this.
pub spec fn Timer.after(self, state: u64, ticks: Int) -> u64 {
  if ticks <= 0 { state } else { @step(@after(state, ticks - 1)) }
}

// Whether stepping from the start ever gets to this state.
pub spec fn Timer.reaches(self, state: u64) -> Bool {
  opaque
  any ticks: u64 { @after(@start, ticks) == state }
}

// Whether stepping gets from one state to the other in `ticks`, and in no fewer.
pub spec fn Timer.first_reaches(self, from: u64, to: u64, ticks: Int) -> Bool {
  opaque
  @after(from, ticks) == to and every fewer in 0..ticks { @after(from, fewer) != to }
}

// Whether its readings are proved to be right. Making one claims when that's so.
pub spec fn Timer.is_proved(self) -> Bool { @tables.is_proved() }

// Stepping first comes back to the start after `period` ticks, and the last state is the match.
pub proof fn Timer.has_its_period(self) {
  claim @after(@start, @period) == @start and @after(@start, @period - 1) == @match_state
  claim every fewer in 1..@period { @after(@start, fewer) != @start } by { @goes_round(0, fewer) }

  @goes_round(0, @period)
}

// Whether two timers have the same pattern, start and length.
pub spec fn Timer.is_set_as(self, other: Timer) -> Bool {
  @pattern == other.pattern and @start == other.start and @period == other.period
}

// A timer's answers don't depend on how it was made, or on the lengths that it had before.
pub proof fn Timer.answers_as(self, other: Timer, state: u64, later: u64, ticks: u64) {
  require @is_set_as(other)
  claim @match_state == other.match_state and @step(state) == other.step(state)
  claim @state_after(ticks) == other.state_after(ticks)
  claim if @is_proved() and other.is_proved() {
    @answers(state, later, ticks) == other.answers(state, later, ticks)
  }

  prove every from: u64 {
    every count: u64 { @after(from, count) == other.after(from, count) }
  } by {
    @steps_as(other, from, count)
  }
}

// Returns the fewest ticks that take the timer from its start to `reading`.
pub inline fn Timer.ticks(self, reading: u64) -> u64 fails OffCycle {
  claim if succeeds { result < @period } else { fails OffCycle { state: reading } }
  claim if @is_proved() { succeeds == @reaches(reading) }
  claim if succeeds and @is_proved() { @first_reaches(@start, reading, result) }
  claim timer_lookups_made() <= @work()
  claim Marks.find.calls.size <= @period  // Its baby steps never outnumber its present ticks.

  // It steps only in place of a slower reading, and by the measurements in src/effort.stet, a
  // reading takes as long as 90 ticks for each lookup at most.
  claim Orbit.step_to.calls.size <= 1
  claim before Orbit.step_to(length: ticks) { ticks <= 90 * @work() }

  claim never allocates
  claim never panics
  claim terminates

  found = @find(reading)
  proof if @is_proved() { @is_read_as(reading, found) }
  found else fail OffCycle { state: reading }
}

// Returns none if the timer never shows the reading. Its tables may be for far more ticks than it
// has, so it steps through them if that's quicker.
inline fn Timer.find(self, reading: u64) -> u64? {
  claim if result is some(ticks) { ticks < @period }
  claim if @is_proved() { @pattern.finds(@start, @period, reading, result) }
  claim timer_lookups_made() <= @work()
  claim Marks.find.calls.size <= @period
  claim Orbit.step_to.calls.size <= 1
  claim before Orbit.step_to(length: ticks) { ticks <= effort.most_per_lookup * @work() }
  claim never panics

  if @period < @tables.effort { return @tables.step_to(reading, @period) }

  ticks = try @tables.ticks(reading)
  proof if @is_proved() { @pattern.is_first(@start, @free_period, ticks) }
  if ticks < @period { ticks } else { none }
}

// Returns the fewest ticks that take the timer from one reading to another, even across a reload.
pub fn Timer.ticks_between(self, earlier: u64, later: u64) -> u64 fails OffCycle {
  claim if succeeds { result < @period }
  claim if @is_proved() {
    if not @reaches(earlier) {
      fails OffCycle { state: earlier }
    } else if not @reaches(later) {
      fails OffCycle { state: later }
    } else {
      succeeds and @first_reaches(earlier, later, result)
    }
  }

  claim timer_lookups_made() <= 2 * @work()
  claim never allocates
  claim never panics
  claim terminates

  (from, to) = (@ticks(earlier), @ticks(later))
  ticks = remainders.subtract(to, from, @period)
  proof if @is_proved() {
    // Each reading is the free-running counter's state at its count.
    @is_at(earlier, from)
    @is_at(later, to)
    @goes_between(from, ticks, to)
  }

  ticks
}

// Returns the state to load so that the timer first reads `target` after `delay` ticks.
pub fn Timer.start_for_delay(self, target: u64, delay: u64) -> u64 fails OffCycle | DelayTooLong {
  claim (fails DelayTooLong) == (delay >= @period)
  claim if fails DelayTooLong { longest } { longest == @period - 1 }
  claim if delay < @period and @is_proved() {
    if @reaches(target) {
      succeeds and @first_reaches(result, target, delay) and @reaches(result)
    } else {
      fails OffCycle { state: target }
    }
  }

  claim timer_lookups_made() <= @work()
  claim never allocates
  claim never panics
  claim terminates

  if delay >= @period { fail DelayTooLong { longest: @period - 1 } }
  to = @ticks(target)
  from = remainders.subtract(to, delay, @period)
  proof if @is_proved() {
    @is_at(target, to)
    @goes_between(from, delay, to)
  }

  @state_after(from)
}

// Returns what the timer reads `ticks` ticks after its start.
pub fn Timer.state_after(self, ticks: u64) -> u64 {
  claim result == @after(@start, ticks)
  claim never allocates
  claim never panics
  claim terminates

  proof @goes_round(0, ticks)
  @tables.state_after(ticks % @period, @pattern)
}
