part of lfsr

proof fn Counter.counts_subtract(self, earlier: u64, later: u64, from: Int, to: Int) {
  require 0 <= from < @period, @pattern.first_reaches(@start, earlier, from)
  require 0 <= to < @period, @pattern.first_reaches(@start, later, to)

  spec ticks = (to + @period - from) % @period
  claim @pattern.first_reaches(earlier, later, ticks)

  @pattern.goes_between(@start, @period, from, ticks)
}

proof fn Counter.is_first_between(self, earlier: u64, later: u64, state: u64, ticks: Int) {
  require @tables.powers is some(powers) and powers.field.is_difference(state, earlier, later)
  require 0 <= ticks < @period, @pattern.first_reaches(@start, state, ticks)
  claim @pattern.first_reaches(earlier, later, ticks)

  @pattern.shares_period(@start, @period, @pattern.count_to(@start, earlier, @period))
  @pattern.is_first(earlier, @period, ticks)
}

proof fn Counter.counts_back(self, target: u64, ticks: Int, delay: Int) {
  require 0 <= ticks < @period, @pattern.first_reaches(@start, target, ticks), 0 <= delay < @period

  spec from = (ticks + @period - delay) % @period
  claim @pattern.first_reaches(@pattern.after(@start, from), target, delay)
    and @reaches(@pattern.after(@start, from))

  @pattern.goes_between(@start, @period, from, delay)
}

// The rest of a period after the target is the same as the delay before it.
proof fn Counter.goes_round(self, target: u64, delay: Int) {
  require @reaches(target), 0 <= delay < @period

  spec before = @pattern.after(target, @period - delay)
  claim @pattern.first_reaches(before, target, delay) and @reaches(before)

  ticks = @pattern.count_to(@start, target, @period)
  @pattern.has_count(@start, @period, target)
  @pattern.is_first(@start, @period, ticks)
  @counts_back(target, ticks, delay)
  @pattern.ticks_add(@start, ticks, @period - delay)
  @pattern.wraps(@start, @period, ticks + @period - delay)
}

proof fn has_one_period(pattern: Pattern, start: u64, period: Int) {
  require pattern.has_period(start, period)
  claim every other in 1..1 << 64 { not pattern.has_period(start, other) or other == period }
}
