part of lfsr

// The timer shows the free-running counter's first states, over and over.
proof fn Timer.goes_round(self, from: Int, ticks: Int) {
  require 0 <= from < @period, ticks >= 0
  decreases ticks
  claim @after(@pattern.after(@start, from), ticks)
    == @pattern.after(@start, (from + ticks) % @period)

  if ticks == 0 { return }
  @goes_round(from, ticks - 1)
  before = (from + ticks - 1) % @period
  @pattern.states_differ(@start, @free_period, before, @period - 1)

  // Only the last tick has the match state, so the timer reloads just when the count wraps.
  prove (from + ticks) % @period == if before == @period - 1 { 0 } else { before + 1 }
}

// From one count to another, even across a reload.
proof fn Timer.goes_between(self, from: Int, ticks: Int, to: Int) {
  require 0 <= from < @period, 0 <= ticks < @period, to == (from + ticks) % @period

  spec (earlier, later) = (@pattern.after(@start, from), @pattern.after(@start, to))
  claim @first_reaches(earlier, later, ticks) and @reaches(earlier)

  @goes_round(0, from)

  // Stepping adds to the count, and different counts have different states.
  @goes_round(from, ticks)
  prove every fewer in 0..ticks { @after(earlier, fewer) != later } by {
    @goes_round(from, fewer)  // Fewer ticks lead to another count.
    @pattern.states_differ(@start, @free_period, (from + fewer) % @period, to)
  }
}

proof fn Timer.is_read_as(self, reading: u64, found: u64?) {
  require @pattern.finds(@start, @period, reading, found)
  claim (found is not none) == @reaches(reading)
  claim if found is some(ticks) { @first_reaches(@start, reading, ticks) }

  if found is some(ticks) {
    @goes_between(0, ticks, ticks)
  } else {
    prove every ticks: u64 { @after(@start, ticks) != reading } by { @goes_round(0, ticks) }
  }
}

proof fn Timer.is_at(self, reading: u64, ticks: Int) {
  require 0 <= ticks < @period, @first_reaches(@start, reading, ticks)
  claim reading == @pattern.after(@start, ticks)

  @goes_round(0, ticks)
}

proof fn Timer.steps_as(self, other: Timer, state: u64, ticks: Int) {
  require @is_set_as(other)
  decreases ticks
  claim @after(state, ticks) == other.after(state, ticks)

  if ticks > 0 { @steps_as(other, state, ticks - 1) }
}

// A count, a difference and a state for a delay, each of which is none if it's refused.
fn Timer.answers(self, state: u64, later: u64, delay: u64) -> (u64?, u64?, u64?) {
  (
    some(@ticks(state)) catch _ { none },
    some(@ticks_between(state, later)) catch _ { none },
    some(@start_for_delay(state, delay)) catch _ { none },
  )
}
