// Checks the readings of the hardest counters and timers at their real size, and that changes of
// length are quick.
import lfsr { Counter, Timer }
import random
import ./support/real_sizes { CounterCase, TimerCase, change_lengths, drawn_counts }
import ./support/timing { timed }

fn check_counter(case: CounterCase) {
  counter = case.counter()
  var rng = random.new(case.width)
  for count in drawn_counts(case.readings, counter.period, edit rng) {
    if counter.ticks(counter.state_after(count)) != count { panic("{case} misread tick {count}") }
  }
}

fn check_timer(case: TimerCase) {
  var timer = case.timer(), rng = random.new(case.width)
  counts = drawn_counts(case.readings, timer.period, edit rng)
  check_readings(timer, counts)
  check_beside_counter(timer, case.allowance, counts)

  before = timer.match_state
  (after, taken) = timed(() => change_lengths(edit timer, edit rng))
  if after != before { panic("the match state of {case} didn't come back") }
  if taken > 1s { panic("the changes of {case} took over a second") }

  timer.set_length(case.length / 2)
  check_readings(timer, counts.map(count => count % timer.period))
}

fn check_readings(timer: Timer, counts: [u64]) {
  for count in counts {
    if timer.ticks(timer.state_after(count)) != count {
      panic("a timer of {timer.pattern.width} bits misread tick {count} of {timer.period}")
    }
  }
}

// The free-running counter has to give the same counts, if it fits the allowance.
fn check_beside_counter(timer: Timer, allowance: Size, counts: [u64]) {
  counter = Counter(timer.pattern, timer.start, allowance) catch _ { return }
  for count in counts {
    if counter.ticks(timer.state_after(count)) != count {
      panic("the counter of {timer.pattern.width} bits misread its timer's tick {count}")
    }
  }
}

fn main() {
  for case in real_sizes.counters { check_counter(case) }
  for case in real_sizes.timers { check_timer(case) }
}
