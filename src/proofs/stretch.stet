part of stretch

// The baby steps from one of these ticks to the next mark.
spec fn Stretch.steps_to_mark(self, length: Int, count: Int) -> Int {
  opaque
  (length - 1 - count) % @stride
}

proof fn Stretch.meets_a_mark(self, pattern: Pattern, length: Int, count: Int) {
  require @serves(pattern, @orbit.start, length), 0 <= count < length

  spec modulus = @orbit.modulus
  spec steps = @steps_to_mark(length, count)
  claim 0 <= steps < @stride and count + steps < length
  claim @marks.positions.has(modulus.later(modulus.after(count), steps))
  claim modulus.holds(modulus.after(count))
    and @orbit.state_at(modulus.after(count)) == pattern.after(@orbit.start, count)

  number = @marks.size() - 1 - (length - 1 - count) / @stride
  @orbit.follows_pattern(pattern, count)
  modulus.later_counts_on(count, steps)
  prove @marks.positions[number] == modulus.after(count + steps)
}

// On a cycle, baby steps can be taken back.
proof fn Stretch.counts_back(
  self,
  pattern: Pattern,
  period: Int,
  position: Position,
  steps: Int,
  mark: Int,
) {
  spec modulus = @orbit.modulus

  require @orbit.follows(pattern), pattern.has_period(@orbit.start, period), modulus.holds(position)
  require steps >= 0, 0 <= mark < period, modulus.later(position, steps) == modulus.after(mark)

  claim mark < steps or @orbit.state_at(position) == pattern.after(@orbit.start, mark - steps)

  if mark < steps { return }

  // The pattern's period is the ring's too.
  @orbit.follows_pattern(pattern, period)
  @orbit.follows_pattern(pattern, 0)
  @orbit.is_one_to_one(modulus.after(period), 0)
  modulus.goes_back(position, steps, mark, period)
}

// A walk that stays within the period meets a mark at the mark's own tick.
proof fn Stretch.is_same_tick(
  self,
  pattern: Pattern,
  period: Int,
  count: Int,
  steps: Int,
  mark: Int,
) {
  spec modulus = @orbit.modulus

  require @orbit.follows(pattern), pattern.has_period(@orbit.start, period)
  require count >= 0, steps >= 0, count + steps < period, 0 <= mark < period
  require modulus.later(modulus.after(count), steps) == modulus.after(mark)

  claim count + steps == mark

  modulus.later_counts_on(count, steps)
  @orbit.follows_pattern(pattern, count + steps)
  @orbit.follows_pattern(pattern, mark)
  pattern.states_differ(@orbit.start, period, count + steps, mark)
}
